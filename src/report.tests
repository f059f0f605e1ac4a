import ./catalog { Script }
import ./newsroom
import ./reader

const ticker = """
  import argparse
  parser = argparse.ArgumentParser()
  parser.add_argument("feed", choices=["news", "weather"])
  parser.parse_args()
  """

fn station() -> Catalog {
  reading = reader.read_script(ticker)
  Catalog(
    newsroom.scripts().scripts
      + [Script { path: "ticker.py", reading }, Script { path: "crawl", reading }]
  )
}

table StaleCommand | text: Str {
  old_option       | "captions.py restart --chanel 4"
  old_subcommand   | "captions.py reboot --hard"
  missing_option   | "/opt/tv/captions.py restart"
  old_choice       | "ticker.py sport"
  missing_value    | "./ticker.py"
  no_extension     | "crawl --fast"
  as_module        | "python3 -m ticker sport"
  removed_script   | "bug.py --off"
}

// In both tables, the row before goes in place of @. `is_clear` says that it can still be judged.
table ShellLine  | text: Str                               | is_clear: Bool {
  alone          | "@"                                     | true
  launched       | "sudo -u ops @"                         | true
  after_cd       | "cd /opt && @"                          | true
  after_current  | "captions.py status; @"                 | true
  piped          | "@ 2>&1 | tee log"                      | true
  remote         | `ssh playout "cd /opt && @"`            | true
  remote_pair    | `ssh playout "@; ./captions.py status"` | true
  after_other    | "systemctl stop keyer && @"             | false
  in_comment     | "captions.py status  # or else run @"   | false
  in_assignment  | "STATE=$(@) captions.py status"         | false
  in_redirection | `captions.py status > "$(@)"`           | false
  in_host        | `ssh $(@) "captions.py status"`         | false
}

table Layout   | text: Str                              | is_clear: Bool {
  fenced       | "```sh\n@\n```"                        | true
  quoted_fence | "> ~~~\r\n> ops@playout:~$ @\r\n> ~~~" | true
  prompt       | "$ @"                                  | true
  inline       | "Then run `@`, and wait."              | true
  table_cell   | "| Frozen | ``@`` |"                   | true
  heading      | "## `@`"                               | true
}

data Step { command: StaleCommand, line: ShellLine, layout: Layout }

fn Step.text(self) -> Text {
  (before, after) = @layout.text.cut_last('@')
  "{before}{@line.text.replace("@", @command.text)}{after else ""}\n\n"
}

fn expect_verdict_for_each(steps: [Step], scripts: Catalog) {
  report = check(steps.map(step => step.text()).join(""), scripts)
  var start = 1
  for step in steps {
    end = start + step.text().replace("\r\n", "\n").replace("\r", "\n").count("\n")
    noticed = report.findings.filter(
      finding => start <= finding.example.line < end and finding.verdict is not :current
    )

    expect (step.text(), noticed.size) == (step.text(), 1)
    if step.line.is_clear and step.layout.is_clear {
      expect noticed[0].verdict is :stale(_) and noticed[0].example.text.contains(step.command.text)
    }

    start = end
  }
}

test "a stale command gets a verdict, however it's laid out" {
  scripts = station()
  for layout in Layout.all {
    for line in ShellLine.all {
      for command in StaleCommand.all {
        expect_verdict_for_each([Step { command, line, layout }], scripts)
      }
    }
  }
}

test "no step of a runbook hides the ones after it" (steps: List<Step>) {
  expect_verdict_for_each(steps, station())
}
