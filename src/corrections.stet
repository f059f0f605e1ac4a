// Suggests corrections for a stale command. Guesses are proposed freely, and only those that
// `verdicts.judge` calls current are offered. None drops a word, which could be a --dry-run.
import shlex
import ./catalog { Catalog }
import ./file_paths
import ./interface { Argument, Parser }
import ./invocations
import ./near_names
import ./outlines { Outline }
import ./problems { Problem }
import ./shell { Variables, Word }
import ./verdicts

const max_suggestions = 3

// Each problem can multiply the guesses, so the search has to give up somewhere.
const max_guesses = 100

pub fn suggest(scripts: Catalog, stale: Str, variables: Variables = Variables()) -> List<Text> {
  // Every suggestion, exactly as it's worded, passes the same check as the examples.
  claim every suggestion in result { verdicts.judge(scripts, suggestion, variables) is :current }

  var suggestions = List<Text>(), waiting: List<Text> = [stale], tried = Set<Text>()
  while suggestions.size < max_suggestions and tried.size < max_guesses {
    guess = waiting.pop() else break
    if not tried.add(guess) { continue }
    match verdicts.judge(scripts, guess, variables) {
      :current => suggestions.push(guess)
      :stale(problem) => waiting.append(safe_guesses(scripts, guess, variables, problem).reversed())
      :unverified(_) => {}
    }
  }

  suggestions
}

// A guess can pass and still mean something else. Two checks prevent that, and neither can do the
// other's job:
// - `keeps_subcommands` is for every guess. It has to be loose, since mending a word may rightly
//   change which words are options, values and subcommands.
// - `is_only_moved` is for a move, which may change none of that. It can be exact, since it's known
//   which option was meant, and so which values are its own.
fn safe_guesses(scripts: Catalog, text: Str, variables: Variables, problem: Problem) -> List<Text> {
  found = guesses(scripts, text, variables, problem)
  run = run_of(scripts, text, variables) else return found
  if run.root.subcommands.is_empty() { return found }
  meant = run.outline().subcommands
  found.filter(
    guess => run_of(scripts, guess, variables) is some(mended)
      and keeps_subcommands(meant, mended.outline(), problem)
  )
}

// No option may swallow a subcommand, as it would if `--hots restart` became `--host restart`.
fn keeps_subcommands(meant: [Text], guess: Outline, problem: Problem) -> Bool {
  if problem is :missing_argument(_, _) { return guess.subcommands == meant }

  // Nothing is lost if what looked like a subcommand was a value, as in `--hots status restart`.
  guess.subcommands.size >= meant.size or not meant.any(name => guess.has_value(name))
}

// An option mustn't take up a word that wasn't its own, or leave one behind, as it would if
// `-v restart --channels 2 4` became `--channels 2 -v restart 4`.
fn is_only_moved(option: Argument, before: Run, after: Run) -> Bool {
  after.outline(option).is_same_as(before.outline(option))
}

// A command of a script that's understood. `words` begins with the script's name.
data Run { root: read Parser, words: List<Word> }

fn run_of(scripts: Catalog, text: Str, variables: Variables) -> Run? {
  [command] = shell.split(text) else return none
  invocation = try invocations.of(command.words, scripts)
  [index] = scripts.find(invocation.path) else return none
  :understood(root) = scripts.scripts[index].reading else return none
  Run { root, words: command.words_from(invocation.at, variables) }
}

fn Run.outline(self, misplaced: Argument? = none) -> Outline {
  outlines.of(@root, @words[1..].map(word => word.text), misplaced)
}

// Ways to mend this one problem, likeliest first.
fn guesses(scripts: Catalog, text: Str, variables: Variables, problem: Problem) -> List<Text> {
  plain = without_typography(text)
  retyped: List<Text> = if plain == text { [] } else { [plain] }
  var moves = relocations(scripts, text, variables, problem)
  if with_mistake_written_out(text, variables, problem) is some(spelled)
      and verdicts.judge(scripts, spelled, variables) is :stale(same_problem) {
    if moves.is_empty() {
      moves = relocations(scripts, spelled, variables, same_problem)
    }

    return retyped + moves + rewordings(spelled, same_problem)
  }

  retyped + moves + rewordings(text, problem)
}

fn rewordings(text: Str, problem: Problem) -> List<Text> {
  match problem {
    :unknown_script(word, known) => respellings(text, word, file_paths.file_name(word.text), known)
    :unknown_subcommand(word, known) => respellings(text, word, word.text, known)
    :unknown_option(word, known, _) => respellings(text, word, word.text.cut('=').0, known)
    :ambiguous_option(word, matches) =>
      matches.map(name => replaced(text, word, word.text.cut('=').0, name))
    :bad_value(word, argument) => if argument.accepts is :text_in(choices) {
      respellings(text, word, word.text, choices)
    } else {
      []
    }
    :missing_values(argument, count, at) => [inserted(text, at, placeholders(argument, count))]
    :missing_argument(argument, at) => [inserted(text, at, blank_form(argument))]
    // These take a decision that only a person can make.
    :conflict(_, _) | :missing_one_of(_) | :missing_subcommand(_) => []
    :extra_word(_) | :unwanted_value(_, _) => []
  }
}

// The same command, with values in place of the variables that hold the mistake, if any do.
fn with_mistake_written_out(text: Str, variables: Variables, problem: Problem) -> Text? {
  if variables.is_empty() { return none }
  (at, command) = (try problem.offset(), shell.split(text)[0])
  word = try command.words.first_where(each => each.start <= at < each.end)
  if word.kind is not :expansion { return none }
  written = command.written(word)
  parts = try shell.expand(written, variables)

  // In --name=value, the side that's right keeps its variables.
  one_side: Text? = match (problem, written.cut('=')) {
    (:unknown_option(_, _, _) | :ambiguous_option(_, _), (name, some(value))) if at == word.start =>
      written_out(name, variables).map(spelled => "{spelled}={value}")
    (:bad_value(bad, _), (name, some(value))) if parts is [whole] and whole.text != bad.text =>
      written_out(value, variables).map(spelled => "{name}={spelled}")
    else => none
  }

  "{text[..word.start]}{try (one_side else written_out(written, variables))}{text[word.end..]}"
}

const special_in_double_quotes = ascii_set("\"$`\\!")

fn written_out(written: Str, variables: Variables) -> Text? {
  if not written.has('$') { return written }
  words = try shell.expand(written, variables)
  if written.bytes is ['"', .., '"']
      and words is [word]
      and word.text.find_in(special_in_double_quotes) is none {
    return "\"{word.text}\""
  }

  words.map(word => shlex.quote(word.text)).join(" ")
}

// Undoes what a word processor does to dashes, quotes and spaces. What's inside quotes may be meant
// for the air, so it's left alone.
fn without_typography(text: Str) -> Text {
  var plain = "", closing_quote: Char? = none
  characters = text.char_list()
  for at, character in characters {
    if plain.ends_with("\\") {
      plain.push_char(character)
    } else if closing_quote is some(quote) {
      if character == quote { closing_quote = none }
      plain.push_char(if character == quote and quote == '”' { '"' } else { character })
    } else {
      if character is '"' | '\'' { closing_quote = character }
      if character is '“' | '”' { closing_quote = '”' }
      begins_word = plain.ends_with(" ") and characters.get(at + 1) is not (none | some(' '))
      match character {
        '“' | '”' => plain.push('"')
        '\u{a0}' => plain.push(' ')
        '–' | '—' if begins_word => plain.add("--")
        else => plain.push_char(character)
      }
    }
  }

  plain
}

fn respellings(text: Str, word: Word, typed: Str, known: [Text]) -> List<Text> {
  near_names.closest(typed, known).map(name => replaced(text, word, typed, name))
}

// Changes the part of a word that has the mistake, and keeps any folder, option or value around it.
fn replaced(text: Str, word: Word, typed: Str, name: Str) -> Text {
  written = text[word.start..word.end]
  (before, after) = if word.text.ends_with(typed) {
    written.cut_last_text(typed)
  } else {
    written.cut_text(typed)
  }

  rest = after else return text
  is_quoted = rest.starts_with("\"") or rest.starts_with("'")
  spelled: Text = if is_quoted { name } else { shlex.quote(name) }
  "{text[..word.start]}{before}{spelled}{rest}{text[word.end..]}"
}

fn inserted(text: Str, at: Int, words: Str) -> Text { "{text[..at]}{words}{text[at..]}" }

// A value is never made up. The reader gets a blank to fill in.
fn placeholders(argument: Argument, count: Int) -> Text {
  " <{argument.name().trim_start_chars("-")}>".repeat(count)
}

fn blank_form(argument: Argument) -> Text {
  fewest = argument.arity.fewest()
  if not argument.is_option() { return placeholders(argument, max(fewest, 1)) }
  " {argument.name()}{placeholders(argument, fewest)}"
}

// Moves an option, with its values, to just after the script or the subcommand that has it.
fn relocations(scripts: Catalog, text: Str, variables: Variables, problem: Problem) -> List<Text> {
  :unknown_option(option, _, _) = problem else return []
  run = run_of(scripts, text, variables) else panic("only an understood script has unknown options")
  run.owners().filter_map(((owner, target)) => {
    argument = try owner.option_named(option.text.cut('=').0)
    guess = try moved(text, run.words, option, argument, target)
    if is_only_moved(argument, run, try run_of(scripts, guess, variables)) {
      some(guess)
    } else {
      none
    }
  })
}

// The parsers of the script and its subcommands, each with the offset at which its name ends.
fn Run.owners(self) -> List<(read Parser, Int)> {
  var parser: read Parser = @root, found: List<(read Parser, Int)> = [(@root, @words[0].end)]
  for word in @words[1..] {
    at = parser.subcommands.find_where(each => each.names.has(word.text)) else continue
    parser = parser.subcommands[at].parser
    found.push((parser, word.end))
  }

  found
}

fn moved(text: Str, words: [Word], option: Word, argument: Argument, target: Int) -> Text? {
  at = words.find(option) else panic("the option is one of the words")
  last = try words.get(if option.text.has('=') { at } else { at + argument.arity.fewest() })
  (start, end) = (words[at - 1].end, last.end)
  if start < target <= end { return none }

  // Words only touch inside a variable, which can't be cut in two.
  if words.any(word => [start, end, target].has(word.start)) { return none }
  rest = "{text[..start]}{text[end..]}"
  inserted(rest, if target <= start { target } else { target - (end - start) }, text[start..end])
}
