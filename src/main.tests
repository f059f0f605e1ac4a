// These tests run the real main on a simulated machine. Those of one topic, such as prompts, are in
// topics/.
import server/scenarios { CommandResult, run_command, write_file }
import ./newsroom

pub const ticker = ("s/ticker.py", newsroom.ticker)
pub const captions = ("s/captions.py", newsroom.captions)
pub const helpers = ("s/helpers.py", "")

// The runbook is book.md. Each other file is a path and its text.
pub fn with_files(runbook: Str, files: [(Str, Str)], scene: fn()) {
  disk = [("book.md", runbook.bytes)] + files.map(((path, text)) => (path, text.bytes))
  scenarios.run(main, autostart: false, files: disk, scene)
}

pub fn expect_report(
  runbook: Str,
  files: [(Str, Str)],
  exit_code: u8,
  stdout: Str,
  scripts: Str = "s",
) {
  with_files(runbook, files, () => {
    expect run_command("book.md {scripts}") == CommandResult { exit_code, stdout }
  })
}

pub const all_clear = "1 example: 1 current, 0 stale, 0 unverified.\n"

// ## The report

test "the report has a section for each kind of finding" with scenarios {
  text = "captions.py restart --chanel 4\nrouter.py --to 2\ncaptions.py status"
  with_files(text, [captions, helpers], () => {
    write_file("s/router.py", newsroom.router)
    stdout = """
      Stale examples
        book.md:1: captions.py restart --chanel 4
          restart has no option --chanel
          try: captions.py restart --channel 4

      Unverified examples
        book.md:2: router.py --to 2
          the options of router.py are unverified

      Unverified scripts
        s/router.py: line 3: the parser reaches code that may change it

      Required options that nobody has explained
        s/captions.py restart: --channel

      3 examples: 1 current, 1 stale, 1 unverified.

      """
    expect run_command("book.md s") == CommandResult { exit_code: 1, stdout }
  })
}

test "a required group takes exactly one of its options" with scenarios {
  text = """
    # Router
    Use `--main` unless the main feed is down.
    ```
    router.py --main
    router.py
    router.py --main --backup
    router.py --b
    ```
    """

  script = """
    import argparse
    p = argparse.ArgumentParser()
    g = p.add_mutually_exclusive_group(required=True)
    g.add_argument("--main", action="store_true")
    g.add_argument("--backup", action="store_true")
    p.parse_args()
    """

  expect_report(text, [("s/router.py", script)], 1, """
    Stale examples
      book.md:5: router.py
        --main or --backup is required
      book.md:6: router.py --main --backup
        --main and --backup can't be used together

    Required options that nobody has explained
      s/router.py: --backup (one of a required group)

    4 examples: 2 current, 2 stale, 0 unverified.

    """)
}

test "--help excuses a missing argument, and a blank has to suit its option" with scenarios {
  text = """
    ```
    ticker.py --help
    ticker.py --feed sport --help
    ticker.py --channel <channel> --feed <news|weather>
    ticker.py --channel 4 --feed <news|sport>
    ```
    """

  expect_report(text, [ticker], 1, """
    Stale examples
      book.md:3: ticker.py --feed sport --help
        --feed can't be "sport": it takes one of news, weather

    Unverified examples
      book.md:5: ticker.py --channel 4 --feed <news|sport>
        <news|sport> may not suit --feed, which takes one of news, weather

    4 examples: 2 current, 1 stale, 1 unverified.

    """)
}

test "a runbook that can't be fully checked gets no all-clear" with scenarios {
  text = each("", "python helpers.py", "Then run captions.py status again.")
  with_files("In captions.py, --channel is the one on air.\n{text}", [captions, helpers], () => {
    expect run_command("book.md s").exit_code == 3
  })
}

test "a runbook can't send escapes to the terminal" with scenarios {
  with_files("captions.py \u{1b}c", [captions, helpers], () => {
    expect run_command("book.md s").stdout.contains("captions.py \u{fffd}c")
  })
}

// ## Finding the scripts

test "a current runbook passes, however its scripts are named" with scenarios {
  text = "Run `captions.py restart --chan 4`, where --channel is the one on air."
  with_files(text, [captions, helpers], () => {
    expect run_command(each("book.md s", "book.md s/captions.py", "book.md s s/captions.py"))
      == CommandResult { stdout: all_clear }
  })
}

test "a missing file or operand is an error" with scenarios {
  with_files("", [captions, helpers], () => {
    expect run_command(each("x s", "book.md x"))
      == CommandResult { exit_code: 2, stderr: "runbook-check: \"x\": no such file or folder\n" }
    expect run_command("book.md").exit_code == 2
  })
}

test "a folder's scripts include those with a #! line, but not hidden ones" with scenarios {
  text = "./crawl status\nFor crawl and captions.py, --channel is the one on air."
  with_files(text, [captions, helpers], () => {
    write_file("s/more/crawl", "#!/usr/bin/env python3\n{newsroom.captions}")
    write_file("s/.old/router.py", newsroom.router)
    write_file("s/backup", "#!/bin/sh\npython (")
    expect run_command("book.md s") == CommandResult { stdout: all_clear }
  })
}

test "a script may have no extension, but a shell script or a hidden one isn't read"
    with scenarios {
  text = """
    ```
    ./crawl --channel 4
    ./crawl --channel 4 --feed wether
    ./backup --all
    eas.py --channel 4
    ```
    """

  crawl = "#!/usr/bin/env python3\n{newsroom.ticker}"
  files: List<(Str, Str)> = [
    ("s/crawl", crawl),
    ("s/backup", "#!/bin/sh\necho done\n"),
    ("s/.old/eas.py", newsroom.ticker),
  ]

  expect_report(text, files, 1, """
    Stale examples
      book.md:3: ./crawl --channel 4 --feed wether
        --feed can't be "wether": it takes one of news, weather
        try: ./crawl --channel 4 --feed weather
      book.md:5: eas.py --channel 4
        eas.py isn't among the scripts

    3 examples: 1 current, 2 stale, 0 unverified.

    """)
}

test "whatever #! line runs Python, the file's commands are checked" with scenarios {
  program = each(
    "/usr/bin/python3 -u",
    "/usr/bin/env python3.11",
    "/opt/pypy3",
    "/usr/bin/env -S uv run --script",
  )
  with_files("$ ./crawl stats", [captions, helpers], () => {
    write_file("s/crawl", "#!{program}\n{newsroom.captions}")
    expect run_command("book.md s").stdout.contains("try: ./crawl status")
  })
}
