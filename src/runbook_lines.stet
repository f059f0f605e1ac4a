// Reads a runbook as lines, and tells code from prose.
part of runbook

// A line, joined with those that continue it.
data Line {
  number: Int,
  text: Text,
  margin: Text,
  is_fenced: Bool,
  is_doubtful: Bool = false,  // It may be one command that was wrapped, or else two lines.
  last_part: Text = "",  // The latest line to be joined on after a backslash, if any.
  is_prose: Bool = false,  // It's read as a sentence, even if it looks like code.
  has_open_backtick: Bool = false,  // Counting them again at each join would take quadratic time.
  block: Int,  // How many fence marks come before it, even ones that don't close a fence.
  variables: Variables = Variables(),
  breaks: List<Size> = [],  // Where a shell would begin a new line, after a comment's backslash.
}

const margin_marks = ascii_set(" \t>")
const backtick_or_tilde = ascii_set("`~")

fn lines_of(runbook: Str, scripts: Catalog) -> List<Line> {
  var lines = List<Line>(), fence: Str? = none, can_continue = false, is_in_backticks = false
  var block = 0, trailing_comments = 0
  plain = runbook.trim_prefix("\u{feff}").replace("\r\n", "\n").replace("\r", "\n")
  for index, whole_line in plain.lines() {
    text = whole_line.trim_start_chars(margin_marks)
    margin = whole_line.trim_suffix(text)
    var line = Line { number: index + 1, text, margin, is_fenced: fence is not none, block }
    marked = fence_mark(text)
    if marked is not none { block += 1 }
    if marked is some((mark, rest))
        and (fence is none or (mark.starts_with(fence else "") and rest.is_empty())) {
      fence = if fence is none { mark } else { none }
      label = Line { ..line, text: rest }
      can_continue = not is_python_label(rest) and is_code(label, scripts)
      is_in_backticks = false
      trailing_comments = 0
      if not is_python_label(rest) { lines.push(label) }
      continue
    }

    if not line.is_fenced and is_table_row(text) { line.text = backticks.unescaped_row(text) }
    line.is_prose = not is_in_backticks and line.is_sentence_about_script(scripts)
    if backticks.is_open(text.replace("``", "`")) { is_in_backticks = not is_in_backticks }
    if text.is_blank() { is_in_backticks = false }
    line.has_open_backtick = backticks.is_open(line.text)
    above = lines.size - 1 - trailing_comments
    if trailing_comments > 0 and lines[above].may_lack_backslash(line, scripts) {
      for part in lines.split_off(above + 1) + [line] { lines[above].add_cut_off(part) }
      trailing_comments = 0
    } else if can_continue and lines[lines.size - 1].continue_with(line, scripts) {
      if not line.is_comment_under(lines[above], scripts) { trailing_comments = 0 }
      edit joined = lines[lines.size - 1]
      joined.has_open_backtick = joined.has_open_backtick != line.has_open_backtick
    } else {
      is_comment = can_continue and line.is_comment_under(lines[above], scripts)
      trailing_comments = if is_comment { trailing_comments + 1 } else { 0 }
      lines.push(line)
      can_continue = true
    }
  }

  add_variables(edit lines)
  lines
}

// Each block is read by itself, so that no value can carry over to the next.
fn add_variables(edit lines: List<Line>) {
  var start = 0
  for end in 1..=lines.size {
    if lines.get(end)?.block == lines[start].block { continue }
    if lines[start].is_fenced and lines[start..end].any(line => line.text.has('=')) {
      known = assignments.known_on_each(lines[start..end].flat_map(line => line.shell_lines()))
      var at = 0
      for edit line in lines[start..end] {
        line.variables = known[at]
        at += 1 + line.breaks.size
      }
    }

    start = end
  }
}

fn Line.shell_lines(self) -> List<Text> {
  bounds: List<Size> = [0] + @breaks + [@text.size]
  List.filled_by(bounds.size - 1, at => "{@text[bounds[at]..bounds[at + 1]].trim_start()}")
}

// As in "ticker.py has lost its feed and must", where a paragraph happens to be wrapped.
fn Line.is_sentence_about_script(self, scripts: Catalog) -> Bool {
  [name, rest] = without_markers(@text).words_n(2) else return false
  not @is_fenced
    and @prompt() is :absent
    and scripts.is_script_name(name)
    and not (name.has('/') or name.has('\\'))
    and wording.begins_with_plain_words(rest)
    and not wording.has_option(rest)
}

// Returns the mark, and the rest of its line.
fn fence_mark(line: Str) -> (Str, Str)? {
  text = without_markers(line)
  if not (text.starts_with("```") or text.starts_with("~~~")) { return none }
  length = text.bytes.skip(0, backtick_or_tilde)
  if text[length..].has('`') { none } else { (text[..length], text[length..].trim()) }
}

// After a fence's mark, `python ticker.py` names a listing.
fn is_python_label(text: Str) -> Bool {
  text.words().first() is some("python" | "py") and not text.contains(" -")
}

fn Line.prompt(self) -> Prompt { prompts.cut(@text).prompt }

fn is_code(line: Line, scripts: Catalog) -> Bool {
  not line.is_prose and looks_like_code(line, scripts)
}

// Outside a fence or in a comment, that takes a command at the start and no sentence punctuation.
fn looks_like_code(line: Line, scripts: Catalog) -> Bool {
  if line.is_fenced and not line.text.starts_with("#") { return true }
  if line.is_heading() { return false }
  Cut { prompt, rest: text } = prompts.cut(line.text)
  if prompt is :sure { return true }
  if text.has('`') { return false }
  commands = shell.split(text)
  first = commands.first_where(command => command.words.first()?.text != "cd") else return false
  if scripts.invocation(first.words) is none and inner_line(first) is none { return false }
  is_program(first.words[0].text, scripts) and not is_bare_name(text) and not is_punctuated(first)
}

fn Line.is_heading(self) -> Bool { not @is_fenced and @text.starts_with("#") }

fn is_program(word: Str, scripts: Catalog) -> Bool {
  scripts.is_script_name(word) or catalog.is_surely_launcher(word)
}

fn is_table_row(line: Str) -> Bool { line.starts_with("|") }

fn is_punctuated(command: SimpleCommand) -> Bool {
  command.words.get(1)?.text is some("-" | "–" | "—")
    or command.words.any(
      word => command.text[word.start..word.end].last_bytes(2).bytes
          is [before, '.' | ',' | ':' | '!']
        and (before.is_letter() or before.is_digit())
    )
}
