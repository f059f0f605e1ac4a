// These tests run the real main on a simulated machine. Those of one topic, such as prompts, are in
// topics/.
import server/scenarios { CommandResult, run_command, write_file }
import ./newsroom

pub const ticker = ("s/ticker.py", newsroom.ticker)
pub const captions = ("s/captions.py", newsroom.captions)
pub const helpers = ("s/helpers.py", "")

// The runbook is book.md. Each other file is a path and its text.
pub fn with_files(runbook: Str, files: [(Str, Str)], scene: fn()) {
  disk = [("book.md", runbook.bytes)] + files.map(((path, text)) => (path, text.bytes))
  scenarios.run(main, autostart: false, files: disk, scene)
}

pub fn expect_report(
  runbook: Str,
  files: [(Str, Str)],
  exit_code: u8,
  stdout: Str,
  scripts: Str = "s",
) {
  with_files(runbook, files, () => {
    expect run_command("book.md {scripts}") == CommandResult { exit_code, stdout }
  })
}

pub const all_clear = "1 example: 1 current, 0 stale, 0 unverified.\n"

test "a current runbook passes, however its scripts are named" with scenarios {
  text = "Run `captions.py restart --chan 4`, where --channel is the one on air."
  with_files(text, [captions, helpers], () => {
    expect run_command(each("book.md s", "book.md s/captions.py", "book.md s s/captions.py"))
      == CommandResult { stdout: all_clear }
  })
}

test "the report has a section for each kind of finding" with scenarios {
  text = "captions.py restart --chanel 4\nrouter.py --to 2\ncaptions.py status"
  with_files(text, [captions, helpers], () => {
    write_file("s/router.py", newsroom.router)
    stdout = """
      Stale examples
        book.md:1: captions.py restart --chanel 4
          restart has no option --chanel
          try: captions.py restart --channel 4

      Unverified examples
        book.md:2: router.py --to 2
          the options of router.py are unverified

      Unverified scripts
        s/router.py: line 3: the parser reaches code that may change it

      Required options that nobody has explained
        s/captions.py restart: --channel

      3 examples: 1 current, 1 stale, 1 unverified.

      """
    expect run_command("book.md s") == CommandResult { exit_code: 1, stdout }
  })
}

test "a runbook that can't be fully checked gets no all-clear" with scenarios {
  text = each("", "python helpers.py", "Then run captions.py status again.")
  with_files("In captions.py, --channel is the one on air.\n{text}", [captions, helpers], () => {
    expect run_command("book.md s").exit_code == 3
  })
}

test "a folder's scripts include those with a #! line, but not hidden ones" with scenarios {
  text = "./crawl status\nFor crawl and captions.py, --channel is the one on air."
  with_files(text, [captions, helpers], () => {
    write_file("s/more/crawl", "#!/usr/bin/env python3\n{newsroom.captions}")
    write_file("s/.old/router.py", newsroom.router)
    write_file("s/backup", "#!/bin/sh\npython (")
    expect run_command("book.md s") == CommandResult { stdout: all_clear }
  })
}

test "a runbook can't send escapes to the terminal" with scenarios {
  with_files("captions.py \u{1b}c", [captions, helpers], () => {
    expect run_command("book.md s").stdout.contains("captions.py \u{fffd}c")
  })
}

test "a missing file or operand is an error" with scenarios {
  with_files("", [captions, helpers], () => {
    expect run_command(each("x s", "book.md x"))
      == CommandResult { exit_code: 2, stderr: "runbook-check: \"x\": no such file or folder\n" }
    expect run_command("book.md").exit_code == 2
  })
}

test "whatever #! line runs Python, the file's commands are checked" with scenarios {
  program = each(
    "/usr/bin/python3 -u",
    "/usr/bin/env python3.11",
    "/opt/pypy3",
    "/usr/bin/env -S uv run --script",
  )
  with_files("$ ./crawl stats", [captions, helpers], () => {
    write_file("s/crawl", "#!{program}\n{newsroom.captions}")
    expect run_command("book.md s").stdout.contains("try: ./crawl status")
  })
}

test "a script with a relative import needs python -m" with scenarios {
  text = "```\npython tv/go.py --channel 2\npython -m tv.go --channel 2\n```\n"
  files: List<(Str, Str)> = [
    ("s/tv/__init__.py", ""),
    ("s/tv/lists.py", "CHANNELS = [2, 4, 7]\n"),
    (
      "s/tv/go.py",
      """
        import argparse
        from .lists import CHANNELS
        p = argparse.ArgumentParser()
        p.add_argument("--channel", type=int, choices=CHANNELS)
        p.parse_args()
        """,
    ),
  ]

  expect_report(text, files, 3, """
    Unverified examples
      book.md:2: python tv/go.py --channel 2
        go.py has a relative import, so it needs python -m

    2 examples: 1 current, 0 stale, 1 unverified.

    """)
}

test "stop isn't corrected to start" with scenarios {
  text = """
    ```
    captions.py stop-captions
    captions.py strat-captions
    ```
    """

  files: List<(Str, Str)> = [
    (
      "s/captions.py",
      """
        import argparse
        p = argparse.ArgumentParser()
        s = p.add_subparsers(dest="action")
        s.add_parser("start-captions")
        s.add_parser("stop")
        p.parse_args()
        """,
    ),
  ]

  expect_report(text, files, 1, """
    Stale examples
      book.md:2: captions.py stop-captions
        there's no subcommand stop-captions (choose from start-captions, stop)
        try: captions.py stop
      book.md:3: captions.py strat-captions
        there's no subcommand strat-captions (choose from start-captions, stop)
        try: captions.py start-captions

    2 examples: 0 current, 2 stale, 0 unverified.

    """)
}

test "an option or a script isn't corrected to its opposite" with scenarios {
  text = """
    ```
    go.py --hide-lower-third
    go.py --disable-emergency-alerts
    go.py --enable-emergency-alerts
    download_captions.py
    ```
    """

  files: List<(Str, Str)> = [
    (
      "s/go.py",
      """
        import argparse
        p = argparse.ArgumentParser()
        p.add_argument("--show-lower-third", action="store_true")
        p.add_argument("--enable-emergency-alert", action="store_true")
        p.parse_args()
        """,
    ),
    (
      "s/upload_captions.py",
      """
        import argparse
        p = argparse.ArgumentParser()
        p.add_argument("--file")
        p.parse_args()
        """,
    ),
  ]

  expect_report(text, files, 1, """
    Stale examples
      book.md:2: go.py --hide-lower-third
        go.py has no option --hide-lower-third
      book.md:3: go.py --disable-emergency-alerts
        go.py has no option --disable-emergency-alerts
      book.md:4: go.py --enable-emergency-alerts
        go.py has no option --enable-emergency-alerts
        try: go.py --enable-emergency-alert
      book.md:5: download_captions.py
        download_captions.py isn't among the scripts

    4 examples: 0 current, 4 stale, 0 unverified.

    """)
}

test "an option isn't moved to where it would swallow the subcommand" with scenarios {
  text = """
    ```
    captions.py restart --channels 2 4
    captions.py restart --log
    captions.py restart --host east
    ```
    """

  files: List<(Str, Str)> = [
    (
      "s/captions.py",
      """
        import argparse
        p = argparse.ArgumentParser()
        p.add_argument("--channels", nargs="+")
        p.add_argument("--log", nargs="?")
        p.add_argument("--host")
        p.add_subparsers(dest="action").add_parser("restart")
        p.parse_args()
        """,
    ),
  ]

  expect_report(text, files, 1, """
    Stale examples
      book.md:2: captions.py restart --channels 2 4
        restart has no option --channels
      book.md:3: captions.py restart --log
        restart has no option --log
      book.md:4: captions.py restart --host east
        restart has no option --host
        try: captions.py --host east restart

    3 examples: 0 current, 3 stale, 0 unverified.

    """)
}

test "python -m is judged by the file that it runs" with scenarios {
  text = """
    ```
    python3 -m crawl --station 4
    python3 -m crawl --channel 4
    python3 -m crawl.crawl --station 4
    python3 -m http.server 8000
    ```
    """

  files: List<(Str, Str)> = [
    ("s/crawl/__init__.py", ""),
    (
      "s/crawl/__main__.py",
      """
        import argparse
        p = argparse.ArgumentParser()
        p.add_argument("--channel")
        p.parse_args()
        """,
    ),
    (
      "s/crawl/crawl.py",
      """
        import argparse
        p = argparse.ArgumentParser()
        p.add_argument("--station")
        p.parse_args()
        """,
    ),
    (
      "s/server.py",
      """
        import argparse
        p = argparse.ArgumentParser()
        p.add_argument("--port")
        p.parse_args()
        """,
    ),
  ]

  expect_report(text, files, 1, """
    Stale examples
      book.md:2: python3 -m crawl --station 4
        crawl has no option --station

    Unverified examples
      book.md:5: python3 -m http.server 8000
        no script's folders match http.server

    4 examples: 2 current, 1 stale, 1 unverified.

    """)
}

test "a Windows path is unverified" with scenarios {
  text = """
    ```
    python C:\\tools\\ticker.py --channel 4
    py .\\ticker.py --channel 9
    python my\\ tools/ticker.py --channel 4
    ```
    """

  stdout = """
    Unverified examples
      book.md:2: python C:\\tools\\ticker.py --channel 4
        Windows paths aren't checked
      book.md:3: py .\\ticker.py --channel 9
        Windows paths aren't checked

    3 examples: 1 current, 0 stale, 2 unverified.

    """
  expect_report(text, [ticker], 3, stdout)
}

test "python -m is unverified if it could run a file or a package" with scenarios {
  text = """
    ```
    python3 -m crawl --station 4
    python3 -m old.crawl --station 4
    python3 old/crawl.py --station 4
    ```
    """

  files: List<(Str, Str)> = [
    ("s/crawl/__init__.py", ""),
    (
      "s/crawl/__main__.py",
      """
        import argparse
        p = argparse.ArgumentParser()
        p.add_argument("--channel")
        p.parse_args()
        """,
    ),
    (
      "s/old/crawl.py",
      """
        import argparse
        p = argparse.ArgumentParser()
        p.add_argument("--station")
        p.parse_args()
        """,
    ),
  ]

  expect_report(text, files, 3, """
    Unverified examples
      book.md:2: python3 -m crawl --station 4
        crawl could be a file or a package

    3 examples: 2 current, 0 stale, 1 unverified.

    """)
}

test "a required group takes exactly one of its options" with scenarios {
  text = """
    # Router
    Use `--main` unless the main feed is down.
    ```
    router.py --main
    router.py
    router.py --main --backup
    router.py --b
    ```
    """

  script = """
    import argparse
    p = argparse.ArgumentParser()
    g = p.add_mutually_exclusive_group(required=True)
    g.add_argument("--main", action="store_true")
    g.add_argument("--backup", action="store_true")
    p.parse_args()
    """

  expect_report(text, [("s/router.py", script)], 1, """
    Stale examples
      book.md:5: router.py
        --main or --backup is required
      book.md:6: router.py --main --backup
        --main and --backup can't be used together

    Required options that nobody has explained
      s/router.py: --backup (one of a required group)

    4 examples: 2 current, 2 stale, 0 unverified.

    """)
}

test "--help excuses a missing argument, and a blank has to suit its option" with scenarios {
  text = """
    ```
    ticker.py --help
    ticker.py --feed sport --help
    ticker.py --channel <channel> --feed <news|weather>
    ticker.py --channel 4 --feed <news|sport>
    ```
    """

  expect_report(text, [ticker], 1, """
    Stale examples
      book.md:3: ticker.py --feed sport --help
        --feed can't be "sport": it takes one of news, weather

    Unverified examples
      book.md:5: ticker.py --channel 4 --feed <news|sport>
        <news|sport> may not suit --feed, which takes one of news, weather

    4 examples: 2 current, 1 stale, 1 unverified.

    """)
}

test "a command is judged behind ssh, sh -c and other launchers" with scenarios {
  text = """
    ```
    ssh playout "cd /opt/tv && ./ticker.py --chanel 4"
    sh -c 'ticker.py --channel 2'
    ssh playout ticker.py --channel 4 --text "Snow in town"
    timeout 30 sudo -u ops python3 -u ticker.py --channel 7
    less ticker.py
    ```
    """

  expect_report(text, [ticker], 1, """
    Stale examples
      book.md:2: ./ticker.py --chanel 4
        ./ticker.py has no option --chanel
        try: ./ticker.py --channel 4

    Unverified examples
      book.md:4: ssh playout ticker.py --channel 4 --text "Snow in town"
        ssh passes "Snow in town" on to another shell without its quotes

    4 examples: 2 current, 1 stale, 1 unverified.

    """)
}

test "a word processor's dashes and quotes are corrected" with scenarios {
  text = """
    ```
    ticker.py –channel 4
    ticker.py --channel 4 --text “Snow – ice”
    ```
    """

  expect_report(text, [ticker], 1, """
    Stale examples
      book.md:2: ticker.py –channel 4
        "–channel" isn't expected here
        try: ticker.py --channel 4
      book.md:3: ticker.py --channel 4 --text “Snow – ice”
        "–" isn't expected here
        try: ticker.py --channel 4 --text "Snow – ice"

    2 examples: 0 current, 2 stale, 0 unverified.

    """)
}

test "a script may have no extension, but a shell script or a hidden one isn't read"
    with scenarios {
  text = """
    ```
    ./crawl --channel 4
    ./crawl --channel 4 --feed wether
    ./backup --all
    eas.py --channel 4
    ```
    """

  crawl = "#!/usr/bin/env python3\n{newsroom.ticker}"
  files: List<(Str, Str)> = [
    ("s/crawl", crawl),
    ("s/backup", "#!/bin/sh\necho done\n"),
    ("s/.old/eas.py", newsroom.ticker),
  ]

  expect_report(text, files, 1, """
    Stale examples
      book.md:3: ./crawl --channel 4 --feed wether
        --feed can't be "wether": it takes one of news, weather
        try: ./crawl --channel 4 --feed weather
      book.md:5: eas.py --channel 4
        eas.py isn't among the scripts

    3 examples: 1 current, 2 stale, 0 unverified.

    """)
}

test "without and non aren't corrected to their opposites" with scenarios {
  text = """
    ```
    go.py --without-station-logo
    go.py --non-interactive-mode
    go.py --with-staton-logo
    ```
    """

  script = """
    import argparse
    p = argparse.ArgumentParser()
    p.add_argument("--with-station-logo", action="store_true")
    p.add_argument("--interactive-mode", action="store_true")
    p.parse_args()
    """

  expect_report(text, [("s/go.py", script)], 1, """
    Stale examples
      book.md:2: go.py --without-station-logo
        go.py has no option --without-station-logo
      book.md:3: go.py --non-interactive-mode
        go.py has no option --non-interactive-mode
      book.md:4: go.py --with-staton-logo
        go.py has no option --with-staton-logo
        try: go.py --with-station-logo

    3 examples: 0 current, 3 stale, 0 unverified.

    """)
}
