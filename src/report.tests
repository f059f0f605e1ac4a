// The helpers that the tests in topics/ share, and the test that no layout hides a stale command.
import ./catalog { Script }
import ./newsroom

// Unlike the newsroom's ticker, this takes a word that could pass for English.
const feed_as_operand = """
  import argparse
  parser = argparse.ArgumentParser()
  parser.add_argument("feed", choices=["news", "weather"])
  parser.parse_args()
  """

const retry = """
  import argparse
  parser = argparse.ArgumentParser()
  parser.add_argument("command", nargs=argparse.REMAINDER)
  parser.parse_args()
  """

pub fn station() -> Catalog {
  reading = newsroom.read_script(feed_as_operand)
  paths: List<Text> = ["ticker.py", "crawl", "tv/alerts/__main__.py"]
  launcher = Script { path: "retry.py", reading: newsroom.read_script(retry) }
  Catalog(newsroom.scripts().scripts + paths.map(path => Script { path, reading }) + [launcher])
}

pub fn verdicts_on(text: Str, scripts: Catalog) -> List<Verdict> {
  check(text, scripts).findings.map(finding => finding.verdict)
}

pub fn verdicts_and_suggestions(text: Str, scripts: Catalog) -> List<(Verdict, List<Text>)> {
  check(text, scripts).findings.map(finding => (finding.verdict, finding.suggestions))
}

pub fn example_texts(text: Str, scripts: Catalog) -> List<Text> {
  check(text, scripts).findings.map(finding => finding.example.text)
}

// Has none for each example that's judged as a command.
pub fn doubts_on(text: Str, scripts: Catalog) -> List<runbook.Doubt?> {
  check(text, scripts).findings.map(finding => finding.example.doubt)
}

// ## A stale command in every layout

pub table StaleCommand   | text: Str {
  old_option             | "captions.py restart --chanel 4"
  old_subcommand         | "captions.py reboot --hard"
  missing_option         | "/opt/tv/captions.py restart"
  old_choice             | "ticker.py sport"
  missing_value          | "./ticker.py"
  no_extension           | "crawl --fast"
  as_module              | "python3 -m ticker sport"
  removed_script         | "bug.py --off"
  removed_with_word      | "bug.py logos"
  no_extension_with_word | "./crawl sports"
  module_after_flag      | "python3 -um ticker sport"
  module_attached        | "python3 -mticker sport"
  as_package             | "python3 -m alerts sport"
}

// In both tables, the row before goes in place of @. `is_clear` says that it can still be judged.
pub table ShellLine | text: Str                               | is_clear: Bool {
  alone             | "@"                                     | true
  launched          | "sudo -u ops @"                         | true
  after_cd          | "cd /opt && @"                          | true
  after_current     | "captions.py status; @"                 | true
  piped             | "@ 2>&1 | tee log"                      | true
  remote            | `ssh playout "cd /opt && @"`            | true
  remote_pair       | `ssh playout "@; ./captions.py status"` | true
  after_other       | "systemctl stop keyer && @"             | false
  in_comment        | "captions.py status  # or else run @"   | false
  in_assignment     | "STATE=$(@) captions.py status"         | false
  in_redirection    | `captions.py status > "$(@)"`           | false
  retried           | `retry 3 @ -c "two words"`              | false
  behind_script     | "./retry.py 3 @"                        | false
  in_subshell       | "(cd /opt; @)"                          | true
  in_aside          | "less log (then run @)"                 | false
  in_case           | "frozen) @ ;;"                          | false
  in_process        | "captions.py status > >(@)"             | false
  in_host           | `ssh $(@) "captions.py status"`         | false
}

table Layout       | text: Str                                    | is_clear: Bool {
  fenced           | "```sh\n@\n```"                              | true
  quoted_fence     | "> ~~~\r\n> ops@playout:~$ @\r\n> ~~~"       | true
  prompt           | "$ @"                                        | true
  inline           | "Then run `@`, and wait."                    | true
  table_cell       | "| Frozen | ``@`` |"                         | true
  heading          | "## `@`"                                     | true
  nested_fence     | "````\n```sh\n@\n```\n````"                  | true
  unclosed_fence   | "```\nls\n```sh\n@\n```"                     | true
  listed_prompt    | "- $ @"                                      | true
  continued        | "```\ntrue && \\\n  @\n```"                  | true
  after_comment    | "```\n# Look in C:\\TV\\\n@\n```"            | true
  after_hard_break | "Do this\\\n$ @"                             | true
  old_mac_lines    | "```\rcaptions.py --studio A status\r@\r```" | true
  indented         | "    @"                                      | false
  sentence         | "Then run @ and wait."                       | false
  quoted           | "Type “@”."                                  | false
  bold             | "1. Run **@**"                               | false
  html             | "<p>Run <code>@</code></p>"                  | false
  link             | "Run [@](wiki)"                              | false
  on_fence_line    | "~~~ @\n~~~"                                 | false
  after_stray_tick | "Don`t wait.\nRun `@` now."                  | false
}

data Step { command: StaleCommand, line: ShellLine, layout: Layout }

fn Step.text(self) -> Text {
  (before, after) = @layout.text.cut_last('@')
  "{before}{@line.text.replace("@", @command.text)}{after else ""}\n\n"
}

fn expect_verdict_for_each(steps: [Step], scripts: Catalog) {
  report = check(steps.map(step => step.text()).join(""), scripts)
  var start = 1
  for step in steps {
    end = start + step.text().replace("\r\n", "\n").replace("\r", "\n").count("\n")
    noticed = report.findings.filter(
      finding => start <= finding.example.line < end and finding.verdict is not :current
    )

    expect (step.text(), noticed.size) == (step.text(), 1)
    if step.line.is_clear and step.layout.is_clear {
      expect noticed[0].verdict is :stale(_) and noticed[0].example.text.contains(step.command.text)
    }

    start = end
  }
}

test "a stale command gets a verdict, however it's laid out" {
  (command, scripts) = (each(StaleCommand.all), station())
  for line in ShellLine.all {
    for layout in Layout.all {
      expect_verdict_for_each([Step { command, line, layout }], scripts)
    }
  }
}

test "in code, a name with no folder or extension is enough" {
  line = each(ShellLine.all).text.replace("@", each("crawl sport", "crawl sports"))
  expect check("```\n{line}\n```", station()).findings.count(each => each.verdict is not :current)
    == 1
}

test "no step of a runbook hides the ones after it" (steps: List<Step>) {
  expect_verdict_for_each(steps, station())
}
