// The corrections that are offered for a stale example.
import server/scenarios
import ../catalog { Catalog }
import ../main { expect_report, ticker }
import ../report { check, station }

// ## What's shown

test "a word processor's dashes and quotes are corrected" with scenarios {
  text = """
    ```
    ticker.py –channel 4
    ticker.py --channel 4 --text “Snow – ice”
    ```
    """

  expect_report(text, [ticker], 1, """
    Stale examples
      book.md:2: ticker.py –channel 4
        "–channel" isn't expected here
        try: ticker.py --channel 4
      book.md:3: ticker.py --channel 4 --text “Snow – ice”
        "–" isn't expected here
        try: ticker.py --channel 4 --text "Snow – ice"

    2 examples: 0 current, 2 stale, 0 unverified.

    """)
}

fn printed_suggestions(text: Str, scripts: Catalog) -> List<Text> {
  report = check(text, scripts).render("book")
  report.lines().filter_map(line => line.strip_prefix("    try: ").map(rest => "{rest}"))
}

test "a suggestion that can't be shown as it is isn't offered" {
  expect printed_suggestions("$ captions.py --studoi A\u{7} status", station()) == []
}

test "a suggestion keeps its tabs" {
  expect printed_suggestions("$ ticker.py\twether", station()) == ["ticker.py\tweather"]
}

// ## Opposites

test "stop isn't corrected to start" with scenarios {
  text = """
    ```
    captions.py stop-captions
    captions.py strat-captions
    ```
    """

  files: List<(Str, Str)> = [
    (
      "s/captions.py",
      """
        import argparse
        p = argparse.ArgumentParser()
        s = p.add_subparsers(dest="action")
        s.add_parser("start-captions")
        s.add_parser("stop")
        p.parse_args()
        """,
    ),
  ]

  expect_report(text, files, 1, """
    Stale examples
      book.md:2: captions.py stop-captions
        there's no subcommand stop-captions (choose from start-captions, stop)
        try: captions.py stop
      book.md:3: captions.py strat-captions
        there's no subcommand strat-captions (choose from start-captions, stop)
        try: captions.py start-captions

    2 examples: 0 current, 2 stale, 0 unverified.

    """)
}

test "an option or a script isn't corrected to its opposite" with scenarios {
  text = """
    ```
    go.py --hide-lower-third
    go.py --disable-emergency-alerts
    go.py --enable-emergency-alerts
    download_captions.py
    ```
    """

  files: List<(Str, Str)> = [
    (
      "s/go.py",
      """
        import argparse
        p = argparse.ArgumentParser()
        p.add_argument("--show-lower-third", action="store_true")
        p.add_argument("--enable-emergency-alert", action="store_true")
        p.parse_args()
        """,
    ),
    (
      "s/upload_captions.py",
      """
        import argparse
        p = argparse.ArgumentParser()
        p.add_argument("--file")
        p.parse_args()
        """,
    ),
  ]

  expect_report(text, files, 1, """
    Stale examples
      book.md:2: go.py --hide-lower-third
        go.py has no option --hide-lower-third
      book.md:3: go.py --disable-emergency-alerts
        go.py has no option --disable-emergency-alerts
      book.md:4: go.py --enable-emergency-alerts
        go.py has no option --enable-emergency-alerts
        try: go.py --enable-emergency-alert
      book.md:5: download_captions.py
        download_captions.py isn't among the scripts

    4 examples: 0 current, 4 stale, 0 unverified.

    """)
}

test "without and non aren't corrected to their opposites" with scenarios {
  text = """
    ```
    go.py --without-station-logo
    go.py --non-interactive-mode
    go.py --with-staton-logo
    ```
    """

  script = """
    import argparse
    p = argparse.ArgumentParser()
    p.add_argument("--with-station-logo", action="store_true")
    p.add_argument("--interactive-mode", action="store_true")
    p.parse_args()
    """

  expect_report(text, [("s/go.py", script)], 1, """
    Stale examples
      book.md:2: go.py --without-station-logo
        go.py has no option --without-station-logo
      book.md:3: go.py --non-interactive-mode
        go.py has no option --non-interactive-mode
      book.md:4: go.py --with-staton-logo
        go.py has no option --with-staton-logo
        try: go.py --with-station-logo

    3 examples: 0 current, 3 stale, 0 unverified.

    """)
}

// ## Subcommands

test "an option isn't moved to where it would swallow the subcommand" with scenarios {
  text = """
    ```
    captions.py restart --channels 2 4
    captions.py restart --log
    captions.py restart --host east
    ```
    """

  files: List<(Str, Str)> = [
    (
      "s/captions.py",
      """
        import argparse
        p = argparse.ArgumentParser()
        p.add_argument("--channels", nargs="+")
        p.add_argument("--log", nargs="?")
        p.add_argument("--host")
        p.add_subparsers(dest="action").add_parser("restart")
        p.parse_args()
        """,
    ),
  ]

  expect_report(text, files, 1, """
    Stale examples
      book.md:2: captions.py restart --channels 2 4
        restart has no option --channels
      book.md:3: captions.py restart --log
        restart has no option --log
      book.md:4: captions.py restart --host east
        restart has no option --host
        try: captions.py --host east restart

    3 examples: 0 current, 3 stale, 0 unverified.

    """)
}
