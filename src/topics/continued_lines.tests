// Commands that go on in the next line, with a backslash or without one.
import server/scenarios
import ../main { expect_report, ticker }
import ../report { station, verdicts_on }
import ../verdicts { Verdict }

// ## With or without a backslash

test "a stale option on a command's second line holds back the all-clear" {
  text = each(
    "```\nops@playout:~$ ticker.py news \\\n> --fast\n```",
    "    $ ticker.py news \\\n    > --fast",
    "ticker.py news\n    --fast",
    "```\nticker.py news\n    --fast\n```",
    "ticker.py news\n    --speed is no longer needed.",
  )

  expect verdicts_on(text, station()) is [:stale(_) | :unverified(_)]
}

test "no option is lost, however a command is continued" {
  scripts = station()
  (fence, margin) = (each("", "```"), each("", "    ", "> "))
  for prompt in ["", "$ ", "ops@playout:~$ ", "[root@playout ~]# ", "% "] {
    for joint in [" \\\n", " \\\n  ", " \\\n> ", " \\\n>   ", "\n  ", "\n\t"] {
      start = "\n{fence}\n{prompt}captions.py restart -c 4{joint}".replace("\n", "\n{margin}")
      for rest in ["--hard", "--charset=klingon", "--charset klingon", `--note "the end."`] {
        text = "{start}{rest}"
        expect (text, verdicts_on(text, scripts)) is (_, [:stale(_) | :unverified(_)])
      }

      if joint.has('\\') {
        expect verdicts_on("{start}--charset latin", scripts) == [:current]
      }
    }
  }
}

test "output and explanations don't continue a command" {
  text = each(
    "```\n$ ticker.py news\n-bash: warning\n```",
    "ticker.py news\n    --speed   rows per minute",
    "```\n$ ticker.py news\n--speed is no longer needed.\n```",
    ">     ticker.py news\n> --speed is no longer needed.",
    "Run `ticker.py news`\n--speed is no longer needed.",
    "- Run `ticker.py news`. These days\n  --speed is no longer needed.",
    "```\nticker.py news\nls\n-rw-r--r-- log\n```",
  )

  expect verdicts_on(text, station()) == [:current]
}

// ## Options under a command

test "an indented option that reads as English holds back the all-clear" with scenarios {
  expect_report("```\nticker.py --channel 4\n  --scroll on\n```\n", [ticker], 3, """
    Unverified examples
      book.md:2: ticker.py --channel 4   --scroll on
        a backslash seems to be missing between its lines

    1 example: 0 current, 0 stale, 1 unverified.

    """)
}

test "a backslash may be missing after a prompt too" with scenarios {
  text = """
    $ ticker.py --channel 4
      --text Snow in town.

    $ ticker.py --channel 7
      --scroll off
    """

  expect_report(text, [ticker], 3, """
    Unverified examples
      book.md:1: ticker.py --channel 4   --text Snow in town.
        a backslash seems to be missing between its lines
      book.md:4: ticker.py --channel 7   --scroll off
        a backslash seems to be missing between its lines

    2 examples: 0 current, 0 stale, 2 unverified.

    """)
}

test "columns, a dash or a colon under a command explain its option" with scenarios {
  script = """
    import argparse
    p = argparse.ArgumentParser()
    p.add_argument("--feed", choices=["news", "weather"], required=True, help="what to show")
    p.add_argument("--keyer", required=True)
    p.add_argument("--layer", required=True)
    p.add_argument("--studio", required=True)
    p.parse_args()
    """

  command = "    ticker.py --feed news --keyer 2 --layer 1 --studio A"
  notes = ["--keyer   The number on the panel", "--layer - 1 is the top one", "--studio: A or B"]
  text = notes.map(note => "{command}\n        {note}\n").join("\n")
  expect_report(
    text,
    [("s/ticker.py", script)],
    0,
    "3 examples: 3 current, 0 stale, 0 unverified.\n",
  )
}

// Ways to set out a command that's current, with a line indented under it in place of @.
const above_indented_line: List<Text> = [
  "ticker.py news\n  @",
  "```\nticker.py news\n\t@\n```",
  "    $ ticker.py news\n      @",
  "1. ticker.py news\n   @",
  "> ```\n> ticker.py news\n>   @\n> ```",
  "$ ticker.py \\\n  news\n  @",
  "    ticker.py news\n\t@",
  "> ticker.py news\n  @",
  "$ ticker.py news  # don`t wait\n  @",
  "```\nticker.py news  # the usual \\\n  @\n```",
  "$ ticker.py \\\n  news  # the usual \\\n  @",
  "```ticker.py news\n  @\n```",
  "Run `ticker.py news`\n  @",
]

// However these follow each other, they don't lay a line out as an explanation.
table Argument      | text: Str {
  linking_word      | " on"
  english           | " is the one"
  full_stop         | " town."
  label             | " Note:"
  attached_label    | "=Note:"
  time              | " 12:30"
  apostrophe        | " won't"
  hyphen            | " on-air"
  option            | " --fast"
  end_of_options    | " -- x"
  after_tab         | "\tx"
  quoted            | ` "a  b - c"`
  quoted_apart      | `  "a"`
  quoted_after_dash | " - 'a'"
  single_quoted     | "='a  b - c'"
  attached_quote    | " -t'a  b'"
  curly_quoted      | " “a  b - c”"
  comment           | "  # a  b - c"
  comment_after_tab | "\t# a  b"
}

const lacks_backslash = Verdict.unverified("a backslash seems to be missing between its lines")

test "no words let an indented option be passed over" (arguments: List<Argument>) {
  (scripts, words) = (station(), arguments.map(argument => argument.text).join(""))
  for layout in above_indented_line {
    for line in ["--scroll{words}", "-s{words}", "–scroll{words}", "--scroll{words}  \\"] {
      text = layout.replace("@", line)
      expect (text, verdicts_on(text, scripts)) == (text, [lacks_backslash])
    }
  }
}

test "no words keep a line from being laid out as an explanation" (arguments: List<Argument>) {
  (scripts, words) = (station(), arguments.map(argument => argument.text).join(""))
  for layout in above_indented_line {
    for start in ["--speed N  rows", "-s - rows", "--speed it's — rows", "--speed: rows"] {
      text = layout.replace("@", "{start}{words}")
      expect (text, verdicts_on(text, scripts)) == (text, [:current])
    }
  }
}

test "a command of plain words isn't judged together with options that it's cut off from" {
  text = "retry.py sport today at noon sharp\n{each("", "  ")}--fast"
  expect verdicts_on(text, station()) == [lacks_backslash]
}

// ## Comments in between

test "comments don't hide a command's later options" with scenarios {
  text = """
    ```
    ticker.py --channel 4 \\
      # pick the feed that the
      # producer asked for
      --dry-run

    ticker.py --channel 4
      # pick the feed
      --feed wether

    ticker.py --channel 2
      # wait ten seconds
    ticker.py --channel 7
    ```
    """

  stdout = """
    Unverified examples
      book.md:2: ticker.py --channel 4 # pick the feed that the   # producer asked for   --dry-run
        a backslash seems to be missing between its lines
      book.md:7: ticker.py --channel 4   # pick the feed   --feed wether
        a backslash seems to be missing between its lines

    4 examples: 2 current, 0 stale, 2 unverified.

    """
  expect_report(text, [ticker], 3, stdout)
}

table Comment | text: Str {
  words       | "# pick the feed"
  empty       | "#"
  doubled     | "## note"
  option      | "#--slow"
  apostrophe  | "# it's the producer"
  backtick    | "# don`t wait"
  code        | "# see `--help`"
  backslash   | `# or else \`
  script_name | "# ticker.py hangs without it."
}

test "comments don't change what the line under them means for a command" (
  comments: List<Comment>,
) {
  scripts = station()
  continued: List<Text> = ["```\nticker.py news \\\n  @", "    ticker.py news \\\n      @"]
  for layout in above_indented_line + continued {
    margin = (layout.cut('@').0.cut_last('\n').1 else "")
    start = comments.map(comment => "{comment.text}\n{margin}").join("")
    text = layout.replace("@", "{start}# then\n{margin}--fast")
    expect (text, verdicts_on(text, scripts)) == (text, [lacks_backslash])
    if continued.has(layout) { continue }
    explained = layout.replace("@", "{start}# then\n{margin}--speed: rows")
    expect (explained, verdicts_on(explained, scripts)) == (explained, [:current])
  }
}

test "a heading, a blank line or another command parts a command from the options below" {
  text = each(
    "ticker.py news\n# Options\n  --fast",
    "> ticker.py news\n> ## Options\n>   --fast",
    "```\nticker.py news\n  # wait\n\n  --fast",
    "```\nticker.py news\n# wait \\\nls\n  --all",
    "```\nticker.py news\n# wait\n```\n  --fast",
    "```\n$ ticker.py news\n# it prints\n--fast is gone",
  )

  expect verdicts_on(text, station()) == [:current]
}

test "a # line that's an example has the options under it to itself" {
  text = "```\nticker.py news\n# ticker.py weather\n{each("", "# or\n")}  --fast"
  expect verdicts_on(text, station()) == [:current, lacks_backslash]
}

test "a # line that's joined to a command still sets a value for others like it" {
  text = "```\n# FEED=news\n# ticker.py news\n# FEED=sport\n  --fast\n# ticker.py $FEED"
  expect verdicts_on(text, station()) is [:unverified(_), :stale(_)]
}

test "spaces after a comment don't hide the options under it" {
  text = "- ticker.py news \\\n  # see `--help`  \n  --fast"
  expect verdicts_on(text, station()) == [lacks_backslash]
}
