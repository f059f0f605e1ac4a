// runbook-check RUNBOOK SCRIPT... [--lib FOLDER]...
import cli
import io
import ./report
import ./script_files

// No example or script is ever started.
claim never uses programs

// Checks the commands in a runbook against the options that its Python scripts accept.
data Options {
  runbook: cli.File,          // the instructions, in Markdown or plain text
  scripts: Places,            // a Python script, or a folder of them
  libraries: List<cli.File>,  // a folder of shared code that the scripts import
}

type Places = List<cli.File> where it.size > 0

Options is cli.Cli {
  runbook as "RUNBOOK", scripts as "SCRIPT", libraries as "--lib FOLDER"
}

fn run(options: Options) -> report.Outcome {
  runbook = io.read_text(options.runbook.path())
  scripts = script_files.load(
    options.scripts.map(place => place.path()),
    options.libraries.map(folder => folder.path()),
  )
  checked = report.check(runbook, scripts)
  io.write_stdout(checked.render(options.runbook.path().display()))
  checked.outcome()
}

fn main() -> u8 {
  options = cli.read<Options>("runbook-check") catch e { return cli.report(e) }
  outcome = run(options) catch e { return io.report(2, "runbook-check: {e}") }
  outcome.exit_code
}
