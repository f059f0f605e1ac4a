import argparse


def main():
    parser = argparse.ArgumentParser(description="Controls the caption encoder.")
    commands = parser.add_subparsers(dest="command", required=True)
    commands.add_parser("status")
    restart = commands.add_parser("restart")
    restart.add_argument("--channel", type=int, choices=[4, 7], required=True)
    restart.add_argument("--charset", choices=["cea608", "cea708"])
    mode = restart.add_mutually_exclusive_group()
    mode.add_argument("--force", action="store_true")
    mode.add_argument("--dry-run", action="store_true")
    print(parser.parse_args())


if __name__ == "__main__":
    main()
