// Scripts whose options come from the files that they import.
import server/scenarios { CommandResult, run_command, write_file }
import ../main { all_clear, captions, expect_report, helpers, with_files }
import ../newsroom

// ## Which file an import means

test "a --lib has to be a folder" with scenarios {
  with_files("", [captions, helpers], () => {
    (name, reason) = each(("nowhere", "no such file or folder"), ("book.md", "it isn't a folder"))
    expect run_command("book.md s --lib s --lib {name}")
      == CommandResult { exit_code: 2, stderr: "runbook-check: \"{name}\": {reason}\n" }
  })
}

test "a file that's only in a --lib is no script, and one that's given both ways is one"
    with scenarios {
  with_files("$ ticker.py --channel 4", [captions, helpers], () => {
    write_file("lib/ticker.py", newsroom.ticker)
    write_file("lib/router.py", newsroom.router)
    expect run_command("book.md s --lib lib") == run_command("book.md s")
    expect run_command("--lib lib book.md lib/ticker.py") == CommandResult { stdout: all_clear }
  })
}

test "an import means the script's folder first, and then each --lib in order" with scenarios {
  text = """
    ```
    ticker.py --feed news
    ticker.py --feed closings
    crawl.py --feed closings
    crawl.py --feed traffic
    ```
    """

  files: List<(Str, Str)> = [
    (
      "east/ticker.py",
      """
        import argparse
        from common import FEEDS
        p = argparse.ArgumentParser()
        p.add_argument("--feed", choices=FEEDS)
        p.parse_args()
        """,
    ),
    ("east/common.py", `FEEDS = ["news", "weather"]`),
    (
      "west/crawl.py",
      """
        import argparse
        from common import FEEDS
        p = argparse.ArgumentParser()
        p.add_argument("--feed", choices=FEEDS)
        p.parse_args()
        """,
    ),
    ("new/common/__init__.py", `FEEDS = ["closings", "polls"]`),
    ("new/common.py", `FEEDS = ["traffic", "stocks"]`),
    ("old/common.py", `FEEDS = ["traffic", "sport"]`),
  ]

  stdout = """
    Stale examples
      book.md:3: ticker.py --feed closings
        --feed can't be "closings": it takes one of news, weather
      book.md:5: crawl.py --feed traffic
        --feed can't be "traffic": it takes one of closings, polls

    4 examples: 2 current, 2 stale, 0 unverified.

    """
  expect_report(text, files, 1, stdout, scripts: "east west --lib new --lib old")
}

test "a change to sys.path puts a file with a rival in doubt" with scenarios {
  text = """
    ```
    ticker.py --feed news
    crawl.py --feed news
    ```
    """

  files: List<(Str, Str)> = [
    ("s/common.py", `FEEDS = ["news", "weather"]`),
    ("lib/common.py", `FEEDS = ["traffic", "sport"]`),
    (
      "s/ticker.py",
      """
        import argparse
        from common import FEEDS
        p = argparse.ArgumentParser()
        p.add_argument("--feed", choices=FEEDS)
        p.parse_args()
        """,
    ),
    (
      "s/crawl.py",
      """
        import argparse
        import sys
        sys.path.insert(0, "lib")
        from common import FEEDS
        p = argparse.ArgumentParser()
        p.add_argument("--feed", choices=FEEDS)
        p.parse_args()
        """,
    ),
  ]

  stdout = """
    Unverified examples
      book.md:3: crawl.py --feed news
        the options of crawl.py are unverified

    Unverified scripts
      s/crawl.py: line 6: choices= is only known when the script runs

    2 examples: 1 current, 0 stale, 1 unverified.

    """
  expect_report(text, files, 3, stdout, scripts: "s --lib lib")
}

test "a file that wasn't given isn't read" with scenarios {
  text = """
    ```
    ticker.py --feed traffic
    ```
    """

  files: List<(Str, Str)> = [
    ("s/common.py", `FEEDS = ["news", "weather"]`),
    ("other/common.py", `FEEDS = ["traffic", "sport"]`),
    (
      "s/ticker.py",
      """
        import argparse
        from common import FEEDS
        p = argparse.ArgumentParser()
        p.add_argument("--feed", choices=FEEDS)
        p.parse_args()
        """,
    ),
  ]

  stdout = """
    Unverified examples
      book.md:2: ticker.py --feed traffic
        the options of ticker.py are unverified

    Unverified scripts
      s/ticker.py: line 4: choices= is only known when the script runs

    1 example: 0 current, 0 stale, 1 unverified.

    """
  expect_report(text, files, 3, stdout, scripts: "s/ticker.py other")
}

// ## What's followed

test "constants, helpers and parents are followed through shared files" with scenarios {
  text = """
    ```
    captions.py --chan main --charset utf8 --quiet
    captions.py --cha main
    captions.py --channel wether
    captions.py --verbose --quiet
    ```
    """

  files: List<(Str, Str)> = [
    ("s/station.py", `NAMES = ["main", "weather"]`),
    (
      "s/common.py",
      """
        import argparse
        from station import NAMES
        def base():
            p = argparse.ArgumentParser(add_help=False)
            p.add_argument("--channel", choices=NAMES)
            return p
        def add_logging(p):
            g = p.add_mutually_exclusive_group()
            g.add_argument("--verbose", action="store_true")
            g.add_argument("--quiet", action="store_true")
        """,
    ),
    (
      "s/captions.py",
      """
        import argparse
        import common as c
        from common import add_logging as logs
        NAMES = ["utf8", "latin1"]
        p = argparse.ArgumentParser(parents=[c.base()])
        logs(p)
        p.add_argument("--charset", choices=NAMES)
        p.parse_args()
        """,
    ),
  ]

  expect_report(text, files, 1, """
    Stale examples
      book.md:3: captions.py --cha main
        --cha could mean --channel or --charset
        try: captions.py --channel main
      book.md:4: captions.py --channel wether
        --channel can't be "wether": it takes one of main, weather
        try: captions.py --channel weather
      book.md:5: captions.py --verbose --quiet
        --verbose and --quiet can't be used together

    4 examples: 1 current, 3 stale, 0 unverified.

    """)
}

test "a script that only calls a main in a --lib is checked" with scenarios {
  text = """
    ```
    eas.py --county lake
    ```
    """

  files: List<(Str, Str)> = [
    (
      "s/eas.py",
      """
        import os, sys
        sys.path.insert(0, os.path.join(os.path.dirname(__file__), "..", "lib"))
        from tv.alerts import main
        if __name__ == "__main__":
            sys.exit(main())
        """,
    ),
    ("lib/tv/__init__.py", ""),
    ("lib/tv/places.py", `COUNTIES = ["lake", "porter"]`),
    (
      "lib/tv/alerts.py",
      """
        import argparse
        from .places import COUNTIES
        def main(argv=None):
            p = argparse.ArgumentParser()
            p.add_argument("--county", choices=COUNTIES)
            p.parse_args(argv)
        if __name__ == "__main__":
            main()
        """,
    ),
    ("lib/probe.py", "import sys\nprint(sys.argv[1])"),
  ]

  stdout = "1 example: 1 current, 0 stale, 0 unverified.\n"
  expect_report(text, files, 0, stdout, scripts: "s --lib lib")
}

test "each script has its own copy of a shared parser" with scenarios {
  text = """
    # Captions
    Set `--studio` to the one on air.
    ```
    captions.py --studio A --user ops --force
    ```
    # Ticker
    ```
    ticker.py --studio A --user ops
    ticker.py --studio A --user ops --force
    ```
    """

  files: List<(Str, Str)> = [
    (
      "s/common.py",
      """
        import argparse
        p = argparse.ArgumentParser()
        p.add_argument("--studio", required=True)
        p.add_argument("--user", required=True, help="your login")
        """,
    ),
    (
      "s/captions.py",
      """
        import common
        from common import p
        p.add_argument("--force", action="store_true")
        common.p.parse_args()
        """,
    ),
    ("s/ticker.py", "from common import p\np.parse_args()"),
  ]

  expect_report(text, files, 1, """
    Stale examples
      book.md:9: ticker.py --studio A --user ops --force
        ticker.py has no option --force

    Required options that nobody has explained
      s/ticker.py: --studio

    3 examples: 2 current, 1 stale, 0 unverified.

    """)
}

test "a dynamic part of a shared file only counts for the scripts that use it" with scenarios {
  text = """
    ```
    ticker.py --feed news
    router.py --backup 1
    ```
    """

  files: List<(Str, Str)> = [
    ("sources.txt", "backup"),
    (
      "s/common.py",
      """
        def add_feed(p):
            p.add_argument("--feed")
        def add_sources(p):
            for name in open("sources.txt"): p.add_argument("--" + name.strip())
        """,
    ),
    (
      "s/ticker.py",
      """
        import argparse
        import common
        p = argparse.ArgumentParser()
        common.add_feed(p)
        p.parse_args()
        """,
    ),
    (
      "s/router.py",
      """
        import argparse
        import common

        p = argparse.ArgumentParser()
        common.add_sources(p)
        p.parse_args()
        """,
    ),
  ]

  expect_report(text, files, 3, """
    Unverified examples
      book.md:3: router.py --backup 1
        the options of router.py are unverified

    Unverified scripts
      s/router.py: s/common.py line 4: its options depend on a loop, a condition or other code that may not run

    2 examples: 1 current, 0 stale, 1 unverified.

    """)
}

test "a script is unverified if a module that it imports parses too" with scenarios {
  with_files("$ captions.py status\n\n--channel is the one on air.", [captions, helpers], () => {
    (module, reason) = each(
      ("s/settings.py", "line 3: it may parse the command line a second time"),
      ("s/more/settings.py", "it imports s/more/settings.py, which may use the command line too"),
    )

    write_file(module, "import argparse\nargs = argparse.ArgumentParser().parse_args()")
    write_file("s/captions.py", "import settings\n{newsroom.captions}")
    expect run_command("book.md s").stdout.contains("s/captions.py: {reason}")
  })
}
