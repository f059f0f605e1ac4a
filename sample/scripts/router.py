import argparse

parser = argparse.ArgumentParser(description="Puts a source on air.")
for source in open("sources.txt"):
    parser.add_argument(f"--{source.strip()}", action="store_true")
print(parser.parse_args())
