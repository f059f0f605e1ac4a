// Finds the examples and the explanations in a runbook, which is Markdown or plain text.
import ./catalog { Catalog }
import ./loose_commands
import ./shell { SimpleCommand }

pub data Example {
  line: Int,
  text: Text,
  is_clear: Bool = true,  // If not, `text` seems to have a command somewhere among other words.
}

pub fn examples(runbook: Str, scripts: Catalog) -> List<Example> {
  lines_of(runbook).flat_map(line => examples_on(line, scripts))
}

// What lies between two headings: the scripts that it names, and the options in its prose.
pub data Section { file_names: Set<Text> = Set(), options: Set<Text> = Set() }

const around_names = ascii_set(" \t\"'`()[]<>*|,;:!?=/")

pub fn sections(runbook: Str, scripts: Catalog) -> List<Section> {
  var found: List<Section> = [Section {}]
  for line in lines_of(runbook) {
    if line.is_heading() { found.push(Section {}) }
    edit section = found[found.size - 1]
    section.file_names.extend(names_in(line.text).filter(name => scripts.is_script_name(name)))
    if is_code(line, scripts) { continue }
    for piece in line.text.split('`') {
      if not examples_in_code(line.number, piece, scripts).is_empty() { continue }
      section.options.extend(names_in(piece).filter(name => name.starts_with("-")))
    }
  }

  found
}

fn names_in(text: Str) -> List<Text> {
  text.split_in(around_names).map(word => "{word.trim_end_chars(".")}")
}

// A line, joined with those that continue it.
data Line { number: Int, text: Text, is_fenced: Bool, quote_marks: Text }

const margin = ascii_set(" \t>")
const backtick_or_tilde = ascii_set("`~")
const list_number = ascii_set("0123456789")

fn lines_of(runbook: Str) -> List<Line> {
  var lines = List<Line>(), fence: Str? = none, can_continue = false
  for index, whole_line in runbook.trim_prefix("\u{feff}").lines() {
    text = whole_line.trim_start_chars(margin)
    if fence_mark(text) is some(mark) and mark.starts_with(fence else "") {
      fence = if fence is none { mark } else { none }
      can_continue = false
    } else if not (can_continue and lines[lines.size - 1].continue_with(whole_line)) {
      quote_marks = whole_line.trim_suffix(text).trim_end()
      lines.push(Line { number: index + 1, text, is_fenced: fence is not none, quote_marks })
      can_continue = true
    }
  }

  lines
}

fn fence_mark(line: Str) -> Str? {
  text = without_marker(line)
  if not (text.starts_with("```") or text.starts_with("~~~")) { return none }
  length = text.bytes.skip(0, backtick_or_tilde)
  if text[length..].has('`') { none } else { text[..length] }
}

// Joins the next line on after a backslash, or if inline code was wrapped across the two.
fn Line.continue_with(edit self, whole_line: Str) -> Bool {
  next = whole_line.trim_prefix(@quote_marks)
  if @text.ends_with("\\") {
    _ = @text.pop()

    // A > here is a redirection, except in a transcript, where it's the shell's second prompt.
    rest = if @text.starts_with("$ ") { next.trim_prefix(">") } else { next }
    if rest != rest.trim_start() and not @text.ends_with(" ") { @text.push(' ') }
    @text.add(rest.trim_start())
  } else if not @is_fenced and next.has('`') and @text.count("`") % 2 == 1 {
    @text.add(" {next}")
  } else {
    return false
  }

  true
}

// Removes a bullet, a step's number, the # of a heading or a comment, and a shell's prompt.
fn without_marker(line: Str) -> Str {
  if line.starts_with("[") and line.cut(']').1 is some(after) and after.bytes is ['$' | '#', ..] {
    return after[1..].trim_start()
  }

  var text = line
  while text.words_n(2) is [first, rest] and is_marker(first) { text = rest }
  text
}

fn is_marker(word: Str) -> Bool {
  word.trim_start_chars(list_number) is "-" | "*" | "+" | "•" | "." | ")"
    or word.bytes.last() is some('$' | '#' | '%')
}

fn examples_on(line: Line, scripts: Catalog) -> List<Example> {
  text = without_marker(line.text)
  if is_code(line, scripts) {
    examples_in_code(line.number, text, scripts)
  } else {
    examples_in_prose(line.number, text, scripts)
  }
}

fn examples_in_prose(line: Int, text: Str, scripts: Catalog) -> List<Example> {
  var found = List<Example>()
  for index, piece in text.replace("``", "`").split('`').list() {
    if index % 2 == 1 {
      if not is_bare_name(piece) {
        found.append(examples_in_code(line, without_marker(piece), scripts))
      }
    } else if loose_commands.is_in_prose(piece, scripts) {
      found.push(Example { line, text: piece.trim(), is_clear: false })
    }
  }

  found
}

// Outside a fence or in a comment, a line is code if it begins with a command and doesn't read as a
// sentence.
fn is_code(line: Line, scripts: Catalog) -> Bool {
  if line.is_fenced and not line.text.starts_with("#") { return true }
  if line.is_heading() { return false }
  if line.text.starts_with("$ ") { return true }
  text = without_marker(line.text)
  commands = shell.split(text)
  first = commands.first_where(command => command.words.first()?.text != "cd") else return false
  if scripts.invocation(first.words) is none and inner_line(first) is none { return false }
  program = first.words[0].text
  begins_as_command = scripts.is_script_name(program) or catalog.is_surely_launcher(program)
  begins_as_command and not text.has('`') and not is_bare_name(text) and not is_sentence(first)
}

fn Line.is_heading(self) -> Bool { not @is_fenced and @text.starts_with("#") }

// In prose, `ticker.py` names a file, while `./ticker.py` runs it.
fn is_bare_name(text: Str) -> Bool { text.words().count() == 1 and not text.starts_with("./") }

fn is_sentence(command: SimpleCommand) -> Bool {
  command.words.get(1)?.text is some("-" | "–" | "—")
    or command.words.any(
      word => command.text[word.start..word.end].last_bytes(2).bytes
          is [before, '.' | ',' | ':' | '!']
        and (before.is_letter() or before.is_digit())
    )
}

fn examples_in_code(line: Int, code: Str, scripts: Catalog) -> List<Example> {
  found = shell.split(code).flat_map(command => examples_in_command(line, command, scripts))
  comment = shell.comment_of(code) else return found
  found + examples_in_prose(line, comment, scripts)
}

fn examples_in_command(line: Int, command: SimpleCommand, scripts: Catalog) -> List<Example> {
  var found = List<Example>()
  invocation = scripts.invocation(command.words)
  var unread = command.text

  // A quoted line that ends in a script's path mustn't be taken for that path.
  if (invocation is none or invocation?.at == command.words.size - 1)
      and inner_line(command) is some(inner) {
    found = examples_in_code(line, inner, scripts)
    unread = substitutions(command.text[..command.words[command.words.size - 1].start])
  } else if invocation is not none {
    found.push(Example { line, text: command.text })
    unread = substitutions(command.text)
  }

  if loose_commands.is_in_code(unread, scripts) {
    found.push(Example { line, text: command.text, is_clear: false })
  }

  found
}

// What's inside each $(…) or `…`.
fn substitutions(text: Str) -> Text {
  var inside = ""
  for rest in text.split_text("$(").list()[1..] { inside.add("$({rest.cut(')').0} ") }
  for index, piece in text.split('`').list() {
    if index % 2 == 1 { inside.add("$({piece} ") }
  }

  inside
}

// The quoted line in `ssh host "…"` or `sh -c "…"`.
fn inner_line(command: SimpleCommand) -> Text? {
  last = try command.words.last()
  is_quoted = command.text[last.start] is '"' | '\''
  if is_quoted and command.words.any(word => word.text is "ssh" | "-c") { last.text } else { none }
}
