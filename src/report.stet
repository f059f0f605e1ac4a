// Checks a whole runbook, and words the result.
import printf
import ./catalog { Catalog }
import ./corrections
import ./explanations { Requirement }
import ./runbook { Example }
import ./verdicts { Verdict }

data Finding { example: Example, verdict: Verdict, suggestions: List<Text> = [] }
data UnverifiedScript { path: Text, reason: Text }

pub type Report {
  findings: List<Finding>,
  unverified_scripts: List<UnverifiedScript>,
  unexplained: List<Requirement>,
}

pub fn check(text: Str, scripts: Catalog) -> Report {
  // Each example that's found gets a verdict: its own, or unverified if it isn't clear.
  claim result.findings.map(finding => finding.example) == runbook.examples(text, scripts)
  claim every finding in result.findings { is_judged(finding, scripts) }

  // No unverified script or unexplained option is left out.
  claim every script in scripts.scripts {
    if script.reading is :unverified(_) {
      any listed in result.unverified_scripts { listed.path == script.path }
    }
  }

  claim every each: Requirement {
    result.unexplained.has(each)
      == explanations.is_unexplained(each, runbook.sections(text, scripts), scripts.scripts)
  }

  Report {
    findings: runbook.examples(text, scripts).map(example => check_example(example, scripts)),
    unverified_scripts: unverified_scripts(scripts),
    unexplained: explanations.unexplained(text, scripts),
  }
}

// Whether the verdict is the example's own, and each suggestion passes the same check.
spec fn is_judged(finding: Finding, scripts: Catalog) -> Bool {
  variables = finding.example.variables
  has_own_verdict = if finding.example.doubt is some(doubt) {
    finding.verdict is :unverified(reason) and reason == doubt.reason
  } else {
    finding.verdict == verdicts.judge(scripts, finding.example.text, variables)
  }

  has_own_verdict
    and finding.suggestions.all(
      suggestion => verdicts.judge(scripts, suggestion, variables) is :current
    )
}

fn check_example(example: Example, scripts: Catalog) -> Finding {
  claim result.example == example and is_judged(result, scripts)

  // What the reader copies from the terminal still passes.
  claim every suggestion in result.suggestions {
    verdicts.judge(scripts, printable(suggestion), example.variables) is :current
  }

  if example.doubt is some(doubt) {
    return Finding { example, verdict: :unverified(doubt.reason) }
  }

  verdict = verdicts.judge(scripts, example.text, example.variables)
  if verdict is not :stale(_) { return Finding { example, verdict } }
  suggestions = corrections.suggest(scripts, example.text, example.variables)
    .filter(text => printable(text) == text)
  Finding { example, verdict, suggestions }
}

// A file with no parser is usually a helper module, so it's only reported where an example runs it.
fn unverified_scripts(scripts: Catalog) -> List<UnverifiedScript> {
  scripts.scripts.filter_map(script => {
    :unverified(reason) = script.reading else return none
    some(UnverifiedScript { path: script.path, reason })
  })
}

pub table Outcome   | exit_code: u8 {
  all_current       | 0
  needs_mending     | 1
  partly_unverified | 3
}

pub fn Report.outcome(self) -> Outcome {
  // The all-clear is given only when there were examples, and every one is current.
  claim if result is :all_current {
    @findings.size > 0 and every finding in @findings { finding.verdict is :current }
  }

  claim if result is :all_current { @unverified_scripts.size == 0 }

  // Mending is called for just when something is known to be wrong.
  claim (result is :needs_mending)
    == (@unexplained.size > 0 or any finding in @findings { finding.verdict is :stale(_) })

  // The all-clear isn't held back without a reason.
  claim if result is :partly_unverified {
    @findings.size == 0
      or @unverified_scripts.size > 0
      or any finding in @findings { finding.verdict is :unverified(_) }
  }

  if @findings.any(finding => finding.verdict is :stale(_)) { return :needs_mending }
  if not @unexplained.is_empty() { return :needs_mending }
  is_incomplete = @findings.is_empty()
    or not @unverified_scripts.is_empty()
    or @findings.any(finding => finding.verdict is :unverified(_))
  if is_incomplete { :partly_unverified } else { :all_current }
}

// What someone who gets the all-clear relies on.
pub proof fn all_clear_hides_nothing(text: Str, scripts: Catalog) {
  claim if check(text, scripts) returns report {
    if report.outcome() is :all_current {
      every example in runbook.examples(text, scripts) {
        example.doubt is none
          and verdicts.judge(scripts, example.text, example.variables) is :current
      }
    }
  }

  claim if check(text, scripts) returns report {
    if report.outcome() is :all_current {
      every script in scripts.scripts { script.reading is not :unverified(_) }
    }
  }
}

pub fn Report.render(self, runbook_name: Str) -> Text {
  stale = @findings.filter(finding => finding.verdict is :stale(_))
  unverified = @findings.filter(finding => finding.verdict is :unverified(_))
  current = @findings.count(finding => finding.verdict is :current)
  summary = if @findings.is_empty() {
    "No examples were found."
  } else {
    total = @findings.size.with_noun("example", "examples")
    "{total}: {current.with_commas()} current, {stale.size.with_commas()} stale, "
      + "{unverified.size.with_commas()} unverified."
  }

  section("Stale examples", stale.flat_map(finding => finding.lines(runbook_name)))
    + section("Unverified examples", unverified.flat_map(finding => finding.lines(runbook_name)))
    + section("Unverified scripts", @unverified_scripts.map(each => "{each.path}: {each.reason}"))
    + section(
      "Required options that nobody has explained",
      @unexplained.map(each => each.describe()),
    )
    + "{summary}\n"
}

fn Finding.lines(self, runbook_name: Str) -> List<Text> {
  detail: Text = match @verdict {
    :current => "current"
    :stale(problem) => problem.message()
    :unverified(reason) => reason
  }

  lines: List<Text> = ["{runbook_name}:{@example.line}: {@example.text}", "  {detail}"]
  lines + @suggestions.map(suggestion => "  try: {suggestion}")
}

// A tab is safe to show, and may stand between a command's words.
fn printable(text: Str) -> Text {
  text.split('\t').map(piece => printf.replace_control_chars(piece)).join("\t")
}

fn section(title: Str, lines: [Text]) -> Text {
  if lines.is_empty() { return "" }
  "{title}\n{lines.map(line => "  {printable(line)}\n").join("")}\n"
}
