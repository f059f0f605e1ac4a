import argparse

from station import FEEDS

parser = argparse.ArgumentParser(description="Restarts the ticker.")
parser.add_argument("--feed", choices=FEEDS, required=True, help="what to show")
parser.add_argument("--keyer", required=True)
print(parser.parse_args())
