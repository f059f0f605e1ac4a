FEEDS = ["news", "weather", "closings"]
