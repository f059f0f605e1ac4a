// Reads a runbook as lines, and tells code from prose.
part of runbook

// A line, joined with those that continue it.
data Line {
  number: Int,
  text: Text,
  margin: Text,
  is_fenced: Bool,
  is_doubtful: Bool = false,  // It may be one command that was wrapped, or else two lines.
  last_part: Text = "",  // The latest line to be joined on after a backslash, if any.
  is_prose: Bool = false,  // It's read as a sentence, even if it looks like code.
  has_open_backtick: Bool = false,  // Counting them again at each join would take quadratic time.
  block: Int,  // How many fence marks come before it, even ones that don't close a fence.
  variables: Variables = Variables(),
  breaks: List<Size> = [],  // Where a shell would begin a new line, after a comment's backslash.
}

fn lines_of(runbook: Str, scripts: Catalog) -> List<Line> {
  var markup = Markup {}, joiner = Joiner {}
  plain = runbook.trim_prefix("\u{feff}").replace("\r\n", "\n").replace("\r", "\n")
  for index, whole_line in plain.lines() {
    var line = markup.new_line(index + 1, whole_line)
    if markup.pass_fence_mark(line.text) is some(label) {
      line.text = label
      joiner.add_label(line, scripts)
    } else {
      markup.pass_text(edit line, scripts)
      joiner.add(line, scripts)
    }
  }

  var lines = take joiner.lines
  add_variables(edit lines)
  lines
}

// What the lines so far have left open.
type Markup {
  fence: Text? = none,  // The mark that opened it.
  block: Int = 0,
  is_in_backticks: Bool = false,
}

const margin_marks = ascii_set(" \t>")

fn Markup.new_line(self, number: Int, whole_line: Str) -> Line {
  text = whole_line.trim_start_chars(margin_marks)
  margin = whole_line.trim_suffix(text)
  Line { number, text, margin, is_fenced: @fence is not none, block: @block }
}

// If the line opens or closes a fence, returns its label, which is whatever follows the mark.
fn Markup.pass_fence_mark(edit self, text: Str) -> Text? {
  (mark, label) = try fence_mark(text)
  @block += 1
  if @fence is some(opening) and not (mark.starts_with(opening) and label.is_empty()) {
    return none
  }

  @fence = if @fence is none { "{mark}" } else { none }
  @is_in_backticks = false
  label
}

fn Markup.pass_text(edit self, edit line: Line, scripts: Catalog) {
  was_in_backticks = @is_in_backticks
  if backticks.is_open(line.text.replace("``", "`")) { @is_in_backticks = not @is_in_backticks }
  if line.text.is_blank() { @is_in_backticks = false }

  if not line.is_fenced and is_table_row(line.text) {
    line.text = backticks.unescaped_row(line.text)
  }

  line.is_prose = not was_in_backticks and line.is_sentence_about_script(scripts)
  line.has_open_backtick = backticks.is_open(line.text)
}

// Each block is read by itself, so that no value can carry over to the next.
fn add_variables(edit lines: List<Line>) {
  var start = 0
  for end in 1..=lines.size {
    if lines.get(end)?.block == lines[start].block { continue }
    if lines[start].is_fenced and lines[start..end].any(line => line.text.has('=')) {
      known = assignments.known_on_each(lines[start..end].flat_map(line => line.shell_lines()))
      var at = 0
      for edit line in lines[start..end] {
        line.variables = known[at]
        at += 1 + line.breaks.size
      }
    }

    start = end
  }
}

fn Line.shell_lines(self) -> List<Text> {
  bounds: List<Size> = [0] + @breaks + [@text.size]
  List.filled_by(bounds.size - 1, at => "{@text[bounds[at]..bounds[at + 1]].trim_start()}")
}

// As in "ticker.py has lost its feed and must", where a paragraph happens to be wrapped.
fn Line.is_sentence_about_script(self, scripts: Catalog) -> Bool {
  [name, rest] = without_markers(@text).words_n(2) else return false
  not @is_fenced
    and @prompt() is :absent
    and scripts.is_script_name(name)
    and not (name.has('/') or name.has('\\'))
    and wording.begins_with_plain_words(rest)
    and not wording.has_option(rest)
}

const backtick_or_tilde = ascii_set("`~")

// Returns the mark, and the rest of its line.
fn fence_mark(line: Str) -> (Str, Str)? {
  text = without_markers(line)
  if not (text.starts_with("```") or text.starts_with("~~~")) { return none }
  length = text.bytes.skip(0, backtick_or_tilde)
  if text[length..].has('`') { none } else { (text[..length], text[length..].trim()) }
}

fn Line.prompt(self) -> Prompt { prompts.cut(@text).prompt }

fn is_code(line: Line, scripts: Catalog) -> Bool {
  not line.is_prose and looks_like_code(line, scripts)
}

// Outside a fence or in a comment, that takes a command at the start and no sentence punctuation.
fn looks_like_code(line: Line, scripts: Catalog) -> Bool {
  if line.is_fenced and not line.text.starts_with("#") { return true }
  if line.is_heading() { return false }
  Cut { prompt, rest: text } = prompts.cut(line.text)
  if prompt is :sure { return true }
  if text.has('`') { return false }
  commands = shell.split(text)
  first = commands.first_where(command => command.words.first()?.text != "cd") else return false
  if invocations.of(first.words, scripts) is none and inner_line(first) is none { return false }
  is_program(first.words[0].text, scripts) and not is_bare_name(text) and not is_punctuated(first)
}

fn Line.is_heading(self) -> Bool { not @is_fenced and @text.starts_with("#") }

fn is_program(word: Str, scripts: Catalog) -> Bool {
  scripts.is_script_name(word) or launchers.is_surely_launcher(word)
}

fn is_table_row(line: Str) -> Bool { line.starts_with("|") }

fn is_punctuated(command: SimpleCommand) -> Bool {
  command.words.get(1)?.text is some("-" | "–" | "—")
    or command.words.any(
      word => command.text[word.start..word.end].last_bytes(2).bytes
          is [before, '.' | ',' | ':' | '!']
        and (before.is_letter() or before.is_digit())
    )
}

fn begins_as_command(text: Str, scripts: Catalog) -> Bool {
  text.words().first() is some(word) and (word == "cd" or is_program(word, scripts))
}

fn Line.has_example(self, scripts: Catalog) -> Bool { not examples_on(self, scripts).is_empty() }

fn Line.begins_with_option(self) -> Bool {
  @text.words().first() is some(word) and word.starts_with("-") and wording.is_option(word)
}

// Any other indentation counts, since there's no telling how wide a tab is.
fn Line.is_indented_under(self, above: Line) -> Bool {
  has_indentation = not @margin.replace("> ", "").replace(">", "").is_empty()
  @margin != above.margin and (has_indentation or @margin.starts_with(above.margin))
}

// The text and its indentation, without the quotation marks that it shares with the line above.
fn Line.unquoted_under(self, above: Line) -> Text {
  "{@margin.trim_prefix(above.margin.trim_end())}{@text}"
}
