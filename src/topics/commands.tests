// Which script a command runs, and which words that script gets.
import server/scenarios
import ../main { expect_report, ticker }
import ../report { station, verdicts_on }
import ../verdicts { Verdict }

// ## Launchers and shells

test "a command is judged behind ssh, sh -c and other launchers" with scenarios {
  text = """
    ```
    ssh playout "cd /opt/tv && ./ticker.py --chanel 4"
    sh -c 'ticker.py --channel 2'
    ssh playout ticker.py --channel 4 --text "Snow in town"
    timeout 30 sudo -u ops python3 -u ticker.py --channel 7
    less ticker.py
    ```
    """

  expect_report(text, [ticker], 1, """
    Stale examples
      book.md:2: ./ticker.py --chanel 4
        ./ticker.py has no option --chanel
        try: ./ticker.py --channel 4

    Unverified examples
      book.md:4: ssh playout ticker.py --channel 4 --text "Snow in town"
        ssh passes "Snow in town" on to another shell without its quotes

    4 examples: 2 current, 1 stale, 1 unverified.

    """)
}

test "a script isn't judged by words that it doesn't get" {
  line = each(
    "cat extras | xargs python3 ticker.py news",
    "python3 --force ticker.py news",
    "ssh -t playout less ticker.py",
    "sudo -E vim ticker.py",
    `ps aux | grep -c "ticker.py"`,
  )

  expect verdicts_on("$ {line}", station()).all(verdict => verdict is :unverified(_))
}

test "a user or a host may have a script's name" {
  launcher = each("sudo -u crawl", "ssh crawl")
  expect verdicts_on("$ {launcher} captions.py status", station()) == [:current]
}

table Launcher     | text: Str {
  with_setting     | "env -i -u crawl TZ=UTC"
  with_flag        | "sudo -E"
  as_user          | "sudo -Eu crawl"
  as_attached_user | "sudo -ugit"
  as_long_user     | "sudo --user git --preserve-env"
  remote           | "ssh -t -o Port=22 crawl"
  timed            | "timeout -s KILL 30"
  repeated         | "watch -d -n 5"
  in_project       | "uv run --frozen"
}

test "launchers don't change which program a command runs" (launchers: List<Launcher>) {
  scripts = station()
  start = "$ {launchers.map(launcher => "{launcher.text}").join(" ")}"
  for program in ["ticker.py news", "python3 -uW ignore ticker.py news", `sh -c "ticker.py news"`] {
    expect verdicts_on("{start} {program}", scripts) == [:current]
  }

  others = [
    "less ticker.py",
    `grep -c "ticker.py"`,
    "grep python ticker.py",
    "xargs python ticker.py",
  ]
  for program in others {
    expect verdicts_on("{start} {program}", scripts).all(verdict => verdict is :unverified(_))
  }
}

test "a command doesn't end at a parenthesis that a shell would refuse" {
  line = each("ticker.py news (--fast | --slow)", "captions.py status (as root) --all")
  expect verdicts_on("$ {line}", station()) is [:stale(_) | :unverified(_)]
}

// ## python -m

test "python -m is judged by the file that it runs" with scenarios {
  text = """
    ```
    python3 -m crawl --station 4
    python3 -m crawl --channel 4
    python3 -m crawl.crawl --station 4
    python3 -m http.server 8000
    ```
    """

  files: List<(Str, Str)> = [
    ("s/crawl/__init__.py", ""),
    (
      "s/crawl/__main__.py",
      """
        import argparse
        p = argparse.ArgumentParser()
        p.add_argument("--channel")
        p.parse_args()
        """,
    ),
    (
      "s/crawl/crawl.py",
      """
        import argparse
        p = argparse.ArgumentParser()
        p.add_argument("--station")
        p.parse_args()
        """,
    ),
    (
      "s/server.py",
      """
        import argparse
        p = argparse.ArgumentParser()
        p.add_argument("--port")
        p.parse_args()
        """,
    ),
  ]

  expect_report(text, files, 1, """
    Stale examples
      book.md:2: python3 -m crawl --station 4
        crawl has no option --station

    Unverified examples
      book.md:5: python3 -m http.server 8000
        no script's folders match http.server

    4 examples: 2 current, 1 stale, 1 unverified.

    """)
}

test "python -m is unverified if it could run a file or a package" with scenarios {
  text = """
    ```
    python3 -m crawl --station 4
    python3 -m old.crawl --station 4
    python3 old/crawl.py --station 4
    ```
    """

  files: List<(Str, Str)> = [
    ("s/crawl/__init__.py", ""),
    (
      "s/crawl/__main__.py",
      """
        import argparse
        p = argparse.ArgumentParser()
        p.add_argument("--channel")
        p.parse_args()
        """,
    ),
    (
      "s/old/crawl.py",
      """
        import argparse
        p = argparse.ArgumentParser()
        p.add_argument("--station")
        p.parse_args()
        """,
    ),
  ]

  expect_report(text, files, 3, """
    Unverified examples
      book.md:2: python3 -m crawl --station 4
        crawl could be a file or a package

    3 examples: 2 current, 0 stale, 1 unverified.

    """)
}

test "a script with a relative import needs python -m" with scenarios {
  text = "```\npython tv/go.py --channel 2\npython -m tv.go --channel 2\n```\n"
  files: List<(Str, Str)> = [
    ("s/tv/__init__.py", ""),
    ("s/tv/lists.py", "CHANNELS = [2, 4, 7]\n"),
    (
      "s/tv/go.py",
      """
        import argparse
        from .lists import CHANNELS
        p = argparse.ArgumentParser()
        p.add_argument("--channel", type=int, choices=CHANNELS)
        p.parse_args()
        """,
    ),
  ]

  expect_report(text, files, 3, """
    Unverified examples
      book.md:2: python tv/go.py --channel 2
        go.py has a relative import, so it needs python -m

    2 examples: 1 current, 0 stale, 1 unverified.

    """)
}

// ## Windows paths

test "a Windows path is unverified" with scenarios {
  text = """
    ```
    python C:\\tools\\ticker.py --channel 4
    py .\\ticker.py --channel 9
    python my\\ tools/ticker.py --channel 4
    ```
    """

  stdout = """
    Unverified examples
      book.md:2: python C:\\tools\\ticker.py --channel 4
        Windows paths aren't checked
      book.md:3: py .\\ticker.py --channel 9
        Windows paths aren't checked

    3 examples: 1 current, 0 stale, 2 unverified.

    """
  expect_report(text, [ticker], 3, stdout)
}

test "a Windows path is never judged, however it's written" {
  scripts = station()
  folder = each("", ".", "..", `C:\tools`, `C:\`, "C:/tools", `\\box\tv`, "%TOOLS%", "$TOOLS")
  for name in ["ticker.py", "removed.py", "_old.py", "crawl"] {
    path = "{folder}\\{name}"
    for written in [path, "'{path}'", "\"{path}\"", "\"My Files{path}\""] {
      for launcher in ["", "python ", "py -u "] {
        text = "$ {launcher}{written} news"
        expect (text, verdicts_on(text, scripts))
          == (text, [Verdict.unverified("Windows paths aren't checked")])
      }
    }
  }
}

test "a backslash anywhere else in a path is the shell's" {
  path = each(`my\ tools/ticker.py`, `C:\tools/ticker.py`, `ticker\.py`, `tick\er.py`)
  expect verdicts_on("$ python {path} news", station()) == [:current]
  expect verdicts_on("$ python {each(`old\.py`, `old\(1\).py`)}", station()) is [:stale(_)]
}
