// The one check that both examples and suggested corrections go through.
import ./catalog { Catalog }
import ./file_paths
import ./invocations { Invocation }
import ./matching
import ./problems { Problem }
import ./reader { Reading }
import ./shell { Variables, Word }

pub type Verdict = current | stale(Problem) | unverified(reason: Text)

pub fn judge(scripts: Catalog, text: Str, variables: Variables = Variables()) -> Verdict {
  // A current command runs one known script, and every abbreviation in it has exactly one match.
  claim if result is :current {
    shell.split(text) is [only]
      and invocations.of(only.words, scripts) is some(run)
      and scripts.find(run.path) is [index]
      and scripts.scripts[index].reading is :understood(parser)
      and matching.names_options_exactly(parser, only.words_from(run.at, variables))
  }

  // A command that may run an unverified script is never called current or stale.
  claim if shell.split(text) is [only] and invocations.of(only.words, scripts) is some(run) {
    every index in scripts.find(run.path) {
      if scripts.scripts[index].reading is :unverified(_) { result is :unverified(_) }
    }
  }

  // Nor is one whose file is in doubt.
  claim if shell.split(text) is [only] and invocations.of(only.words, scripts) is some(run) {
    run.doubt is none or result is :unverified(_)
  }

  commands = shell.split(text)
  [command] = commands else return :unverified("it isn't a single command")
  if command.has_open_quote { return :unverified("a quote isn't closed on this line") }
  invocation = invocations.of(command.words, scripts) else return :unverified("it runs no script")
  words = command.words_from(invocation.at, variables)
  doubt = relay_doubt(command.words[..invocation.at], words[1..])
  judge_invocation(scripts, invocation, words, doubt)
}

// `words` begins with the script's name.
fn judge_invocation(scripts: Catalog, run: Invocation, words: [Word], doubt: Text?) -> Verdict {
  require words.size > 0

  // A command is current only if it names just one script, whose options are known.
  claim if result is :current {
    scripts.find(run.path) is [index]
      and scripts.scripts[index].reading is :understood(parser)
      and matching.names_options_exactly(parser, words)
  }

  if run.doubt is some(reason) { return :unverified(reason) }
  name = file_paths.file_name(run.path)
  match scripts.find(run.path) {
    [index] if scripts.scripts[index].has_relative_import and not run.is_module =>
      :unverified("{name} has a relative import, so it needs python -m")
    [index] => judge_words(scripts.scripts[index].reading, words, doubt)
    [] if words[0].kind is :literal => :stale(:unknown_script(words[0], scripts.file_names()))
    [] => :unverified("the script {run.path} isn't spelled out")
    else => :unverified("several scripts are named {name}")
  }
}

fn judge_words(reading: Reading, words: [Word], earlier_doubt: Text?) -> Verdict {
  require words.size > 0

  // Nothing is called current or stale unless its script's options are known.
  claim if reading is not :understood(_) { result is :unverified(_) }

  // Nor is a command called current when the shell could still change its words.
  claim if result is :current {
    every word in words[1..] { word.kind is not :expansion }
  }

  claim if result is :current and reading is :understood(known) {
    matching.names_options_exactly(known, words)
  }

  parser = match reading {
    :understood(parser) => parser
    :unverified(_) => return :unverified("the options of {words[0].text} are unverified")
    :unreadable => return :unverified("{words[0].text} {reader.why_unreadable}")
    :no_parser => return :unverified("no argparse parser was found in {words[0].text}")
  }

  shell_doubt = expansion_doubt(words[1..]) else earlier_doubt
  found = matching.check(parser, words) catch problem {
    is_certain =
      problem is :unknown_option(word, _, _) | :ambiguous_option(word, _) and word.kind is :literal
    if not is_certain and shell_doubt is some(doubt) { return :unverified(doubt) }
    return :stale(problem)
  }

  if (shell_doubt else found.doubt) is some(doubt) { :unverified(doubt) } else { :current }
}

fn expansion_doubt(arguments: [Word]) -> Text? {
  word = try arguments.first_where(each => each.kind is :expansion)
  "{word.text} may stand for any number of words"
}

// ssh and watch join their words and give them to another shell, so one layer of quotes is lost.
fn relay_doubt(launchers: [Word], arguments: [Word]) -> Text? {
  relay = try launchers.first_where(word => file_paths.file_name(word.text) is "ssh" | "watch")
  word = try arguments.first_where(each => each.kind is :literal and shell.needs_quotes(each.text))
  "{relay.text} passes \"{word.text}\" on to another shell without its quotes"
}
