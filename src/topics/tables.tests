// Commands in a Markdown table, where a pipe has to be escaped.
import server/scenarios
import ../main { all_clear, expect_report, ticker }
import ../report { check, example_texts, station, verdicts_on }

test "a pipe in a table is written with a backslash" with scenarios {
  expect_report(
    "| Symptom | Command |\n|-|-|\n| Frozen | `ticker.py --channel 4 \\| tee log` |\n",
    [ticker],
    0,
    all_clear,
  )
}

test "a table's pipe is shown plainly, and one elsewhere is read as written" with scenarios {
  text = """
    | Symptom | Command |
    |-|-|
    | Blank | `ticker.py --channel 4 \\|\\| ticker.py --channel 4 --feed wether --text "Snow \\| Ice"` |

    Or run `ticker.py --channel 4 \\| tee log`.
    """

  expect_report(text, [ticker], 1, """
    Stale examples
      book.md:3: ticker.py --channel 4 --feed wether --text "Snow | Ice"
        --feed can't be "wether": it takes one of news, weather
        try: ticker.py --channel 4 --feed weather --text "Snow | Ice"
      book.md:5: ticker.py --channel 4 \\| tee log
        "|" isn't expected here

    3 examples: 1 current, 2 stale, 0 unverified.

    """)
}

table Stage      | text: Str {
  current        | "ticker.py news"
  stale          | "ticker.py wether"
  name_alone     | "ticker.py"
  other_program  | "tee"
  quoted_pipe    | `captions.py --studoi "A | B" status`
  escaped_pipe   | `captions.py --studio A\|B status`
  with_backticks | "captions.py --studio `hostname` status --old"
}

table Pipe   | text: Str {
  spaced     | " | "
  tight      | "|"
  on_failure | " || "
  with_error | " 2>&1 | "
}

test "a pipeline in a table is reported as it is in a fence" (
  stages: List<(Stage, Pipe)>,
  last: Stage,
) {
  scripts = station()
  pipeline = stages.map(((stage, pipe)) => "{stage.text}{pipe.text}").join("") + last.text
  if pipeline == Stage.name_alone.text { return }  // In backticks, that only names a file.

  expected = check("```\n{pipeline}\n```", scripts).render("book")
  for mark in ["`", "``", "```"] {
    if mark == "`" and pipeline.has('`') { continue }
    for row in ["| Frozen | @ |", "|@", "  > | `--a` \\| `--b` | Run @ now. |"] {
      text = row.replace("@", "{mark}{pipeline.replace("|", "\\|")}{mark}")
      expect (text, check("\n{text}", scripts).render("book")) == (text, expected)
    }
  }
}

test "anywhere else, a backslash keeps a pipe from being one" {
  layout = each("`@`", "Frozen | `@`", "- | `@` |", "$ @", "| @ |", "```\n| @ # `a`\n```")
  text = layout.replace("@", `ticker.py news \| tee`)
  expect example_texts(text, station()) == [`ticker.py news \| tee`]
}

test "between double backticks, a single one doesn't end the command" {
  layout = each("| Frozen | ``@`` |", "Run `ls`, and then `` @ ``.")
  text = layout.replace("@", "ticker.py news `cat extras` --fast")
  expect verdicts_on(text, station())
    == [:unverified("`cat extras` may stand for any number of words")]
}
