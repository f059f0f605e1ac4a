// Finds the examples in a runbook, which is Markdown or plain text.
import ./assignments
import ./backticks
import ./catalog { Catalog }
import ./loose_commands
import ./prompts { Cut, Prompt, without_markers }
import ./shell { SimpleCommand, Variables }
import ./wording

part runbook_sections

// Why an example's text can't be judged as one command.
pub table Doubt   | reason: Str {
  among_words     | "a command seems to be among these words: put it alone in backticks or on a line"
  lacks_backslash | "a backslash seems to be missing between its lines"
}

pub data Example { line: Int, text: Text, doubt: Doubt? = none, variables: Variables = Variables() }

pub fn examples(runbook: Str, scripts: Catalog) -> List<Example> {
  // On a line of code, each command that runs a script is an example, unless it ends in a quoted
  // line, which is searched in its turn.
  claim every line in lines_of(runbook, scripts) {
    if is_code(line, scripts) and not line.is_doubtful {
      every command in shell.split(without_markers(line.text)) {
        if runs_script_directly(command, scripts) {
          result.has(Example { line: line.number, text: command.text, variables: line.variables })
        }
      }
    }
  }

  // A command that may have lost its backslash isn't passed over.
  claim every line in lines_of(runbook, scripts) {
    if line.is_doubtful {
      result.has(Example {
        line: line.number,
        text: without_markers(line.text),
        doubt: :lacks_backslash,
      })
    }
  }

  lines_of(runbook, scripts).flat_map(line => examples_on(line, scripts))
}

spec fn runs_script_directly(command: SimpleCommand, scripts: Catalog) -> Bool {
  scripts.invocation(command.words) is some(invocation)
    and (invocation.at < command.words.size - 1 or inner_line(command) is none)
}

// A line, joined with those that continue it.
data Line {
  number: Int,
  text: Text,
  margin: Text,
  is_fenced: Bool,
  is_doubtful: Bool = false,  // It may be one command that was wrapped, or else two lines.
  last_part: Text = "",  // The latest line to be joined on after a backslash, if any.
  is_prose: Bool = false,  // It's read as a sentence, even if it looks like code.
  has_open_backtick: Bool = false,  // Counting them again at each join would take quadratic time.
  block: Int,  // How many fence marks come before it, even ones that don't close a fence.
  variables: Variables = Variables(),
  breaks: List<Size> = [],  // Where a shell would begin a new line, after a comment's backslash.
}

// Each join reads the joined line again, so without a limit a long paragraph would take quadratic
// time.
const max_joined_prose = 2000

const margin_marks = ascii_set(" \t>")
const backtick_or_tilde = ascii_set("`~")
const blanks_and_emphasis = ascii_set(" \t*_")

fn lines_of(runbook: Str, scripts: Catalog) -> List<Line> {
  var lines = List<Line>(), fence: Str? = none, can_continue = false, is_in_backticks = false
  var block = 0, trailing_comments = 0
  plain = runbook.trim_prefix("\u{feff}").replace("\r\n", "\n").replace("\r", "\n")
  for index, whole_line in plain.lines() {
    text = whole_line.trim_start_chars(margin_marks)
    margin = whole_line.trim_suffix(text)
    var line = Line { number: index + 1, text, margin, is_fenced: fence is not none, block }
    marked = fence_mark(text)
    if marked is not none { block += 1 }
    if marked is some((mark, rest))
        and (fence is none or (mark.starts_with(fence else "") and rest.is_empty())) {
      fence = if fence is none { mark } else { none }
      label = Line { ..line, text: rest }
      can_continue = not is_python_label(rest) and is_code(label, scripts)
      is_in_backticks = false
      trailing_comments = 0
      if not is_python_label(rest) { lines.push(label) }
      continue
    }

    if not line.is_fenced and is_table_row(text) { line.text = backticks.unescaped_row(text) }
    line.is_prose = not is_in_backticks and line.is_sentence_about_script(scripts)
    if backticks.is_open(text.replace("``", "`")) { is_in_backticks = not is_in_backticks }
    if text.is_blank() { is_in_backticks = false }
    line.has_open_backtick = backticks.is_open(line.text)
    above = lines.size - 1 - trailing_comments
    if trailing_comments > 0 and lines[above].may_lack_backslash(line, scripts) {
      for part in lines.split_off(above + 1) + [line] { lines[above].add_cut_off(part) }
      trailing_comments = 0
    } else if can_continue and lines[lines.size - 1].continue_with(line, scripts) {
      if not line.is_comment_under(lines[above], scripts) { trailing_comments = 0 }
      edit joined = lines[lines.size - 1]
      joined.has_open_backtick = joined.has_open_backtick != line.has_open_backtick
    } else {
      is_comment = can_continue and line.is_comment_under(lines[above], scripts)
      trailing_comments = if is_comment { trailing_comments + 1 } else { 0 }
      lines.push(line)
      can_continue = true
    }
  }

  add_variables(edit lines)
  lines
}

// Each block is read by itself, so that no value can carry over to the next.
fn add_variables(edit lines: List<Line>) {
  var start = 0
  for end in 1..=lines.size {
    if lines.get(end)?.block == lines[start].block { continue }
    if lines[start].is_fenced and lines[start..end].any(line => line.text.has('=')) {
      known = assignments.known_on_each(lines[start..end].flat_map(line => line.shell_lines()))
      var at = 0
      for edit line in lines[start..end] {
        line.variables = known[at]
        at += 1 + line.breaks.size
      }
    }

    start = end
  }
}

// As in "ticker.py has lost its feed and must", where a paragraph happens to be wrapped.
fn Line.is_sentence_about_script(self, scripts: Catalog) -> Bool {
  [name, rest] = without_markers(@text).words_n(2) else return false
  not @is_fenced
    and @prompt() is :absent
    and scripts.is_script_name(name)
    and not (name.has('/') or name.has('\\'))
    and wording.begins_with_plain_words(rest)
    and not wording.has_option(rest)
}

// Returns the mark, and the rest of its line.
fn fence_mark(line: Str) -> (Str, Str)? {
  text = without_markers(line)
  if not (text.starts_with("```") or text.starts_with("~~~")) { return none }
  length = text.bytes.skip(0, backtick_or_tilde)
  if text[length..].has('`') { none } else { (text[..length], text[length..].trim()) }
}

// After a fence's mark, `python ticker.py` names a listing.
fn is_python_label(text: Str) -> Bool {
  text.words().first() is some("python" | "py") and not text.contains(" -")
}

// Joins the next line on after a backslash, or if a command was wrapped across the two.
fn Line.continue_with(edit self, next: Line, scripts: Catalog) -> Bool {
  unquoted = next.unquoted_under(self)
  if @may_lack_backslash(next, scripts) {
    @is_doubtful = true
    @text.add(" {unquoted}")
    return true
  }

  if @text.ends_with("\\") {
    typed = next.after_second_prompt(self)
    is_in_session = typed is not none and not @text.starts_with("#")

    // In prose or a comment, a backslash may only break the line, or end a folder's name.
    if not (is_in_session or examples_on(next, scripts).is_empty() or @may_be_code(scripts)) {
      return false
    }

    _ = @text.pop()

    // A line that's empty, or begins with an option or a backslash, can't be a setting.
    if typed is none and next.text.bytes is not ([] | ['-' | '\\', ..]) and @ends_in_comment() {
      @breaks.push(@text.size)
    }

    @last_part = next.text
    if wording.has_option(next.text) { @is_prose = false }

    // A word may be split, but a command would go unnoticed if its script's name ran on.
    rest = if typed is some(text) {
      if scripts.is_script_name(@text.cut_last(' ').1 else "") { " {text}" } else { copy text }
    } else if next.begins_with_option() and next.margin.starts_with("{@margin}>") {
      " {next.text}"  // Nobody redirects to an option, so this > is a prompt of some kind too.
    } else {
      copy unquoted
    }

    if rest != rest.trim_start() and not @text.ends_with(" ") { @text.push(' ') }
    @text.add(rest.trim_start())
    return true
  }

  if next.text.is_blank() { return false }
  is_wrapped = if not @is_fenced and @has_open_backtick {
    next.text.has('`') or begins_as_command(last_piece(@text), scripts)
  } else {
    not (@is_fenced or @is_doubtful or is_code(self, scripts))
      and @has_command_running_into(next, scripts)
  }

  if not is_wrapped { return false }
  @text.add(" {unquoted}")
  if next.is_prose { @is_prose = true }
  true
}

// What was typed, if this line has a shell's second prompt and no option comes first. Any other >
// is a redirection.
fn Line.after_second_prompt(self, command: Line) -> Text? {
  line = "{@margin}{@text}"
  rest = try line.strip_prefix("{command.margin}>")
  if not (rest.starts_with(" ") or rest.is_blank()) or @begins_with_option() { return none }
  if command.prompt() is :absent or not command.ends_with_backslash() { return none }
  "{rest.trim_prefix(" ")}"
}

// The text and its indentation, without the quotation marks that it shares with the line above.
fn Line.unquoted_under(self, above: Line) -> Text {
  "{@margin.trim_prefix(above.margin.trim_end())}{@text}"
}

// Joins on a comment, or the options after it. To a shell, each is still a line of its own.
fn Line.add_cut_off(edit self, next: Line) {
  @is_doubtful = true
  @text.add(" {next.unquoted_under(self)}")
  @breaks.push(@text.size - next.text.size)
}

// Outside a fence, a # begins a heading unless it's indented under the command, or as code is.
fn Line.is_comment_under(self, above: Line, scripts: Catalog) -> Bool {
  @text.starts_with("#")
    and (@is_fenced or @is_indented_under(above) or @margin.ends_with("    ") or @margin.has('\t'))
    and examples_on(self, scripts).is_empty()
}

// Options on the next line are the command's, unless they're its output or are being explained.
fn Line.may_lack_backslash(self, next: Line, scripts: Catalog) -> Bool {
  is_indented = next.is_indented_under(self)
  has_options = if is_indented {
    wording.is_line_of_options(next.text)
  } else {
    next.margin == @margin and next.begins_with_option() and @prompt() is not :sure
  }

  if not has_options or @ends_with_backslash() { return false }
  if @is_doubtful { return true }
  if looks_like_code(self, scripts) { return not examples_on(self, scripts).is_empty() }

  // A backtick in a comment after a backslash makes the whole line look like prose.
  if @last_part.starts_with("#") and shell.comment_of(without_markers(@text)) is some(comment) {
    command = Line { ..self, text: @text.trim_end().trim_suffix(comment.trim_end()), last_part: "" }
    return command.may_lack_backslash(next, scripts)
  }

  is_indented and not @has_open_backtick and ends_with_command_in_backticks(@text, scripts)
}

// Any other indentation counts, since there's no telling how wide a tab is.
fn Line.is_indented_under(self, above: Line) -> Bool {
  has_indentation = not @margin.replace("> ", "").replace(">", "").is_empty()
  @margin != above.margin and (has_indentation or @margin.starts_with(above.margin))
}

// A shell ignores one in a comment. Asking about the last part first saves reading all of a long
// command again at each of its lines.
fn Line.ends_with_backslash(self) -> Bool {
  @text.ends_with("\\")
    and ((not @last_part.is_empty() and shell.comment_of(@last_part) is none)
      or shell.comment_of(without_markers(@text)) is none)
}

fn Line.ends_in_comment(self) -> Bool {
  shell.comment_of(if @last_part.is_empty() { @text[..] } else { @last_part[..] }) is not none
}

fn Line.shell_lines(self) -> List<Text> {
  bounds: List<Size> = [0] + @breaks + [@text.size]
  List.filled_by(bounds.size - 1, at => "{@text[bounds[at]..bounds[at + 1]].trim_start()}")
}

fn ends_with_command_in_backticks(text: Str, scripts: Catalog) -> Bool {
  pieces = backticks.pieces(text)
  pieces.size % 2 == 1
    and pieces is [.., code, after]
    and after.trim_chars(blanks_and_emphasis).is_empty()
    and may_be_command(code, text)
    and not examples_in_code(0, without_markers(code), Variables(), scripts).is_empty()
}

fn Line.may_be_code(self, scripts: Catalog) -> Bool {
  is_code(self, scripts) or (not @is_prose and begins_as_command(without_markers(@text), scripts))
}

// For prose: whether a command shows when the lines are read together, or goes on in the next.
fn Line.has_command_running_into(self, next: Line, scripts: Catalog) -> Bool {
  (tail, head) = (last_piece(@text), next.text.cut('`').0)
  @text.size <= max_joined_prose
    and not (@is_heading() or is_bare_name(without_markers(@text)) or without_markers(head) != head)
    and loose_commands.is_in_prose("{tail} {head}", scripts)
    and not (loose_commands.is_in_prose(head, scripts) or is_code(next, scripts))
    and (next.begins_with_option() or not loose_commands.is_in_prose(tail, scripts))
}

fn Line.begins_with_option(self) -> Bool {
  @text.words().first() is some(word) and word.starts_with("-") and wording.is_option(word)
}

fn Line.prompt(self) -> Prompt { prompts.cut(@text).prompt }

fn last_piece(text: Str) -> Str { text.cut_last('`').1 else text }

fn begins_as_command(text: Str, scripts: Catalog) -> Bool {
  text.words().first() is some(word) and (word == "cd" or is_program(word, scripts))
}

fn is_program(word: Str, scripts: Catalog) -> Bool {
  scripts.is_script_name(word) or catalog.is_surely_launcher(word)
}

fn examples_on(line: Line, scripts: Catalog) -> List<Example> {
  text = without_markers(line.text)
  if line.is_doubtful {
    [Example { line: line.number, text, doubt: :lacks_backslash }]
  } else if is_code(line, scripts) {
    examples_in_code(line.number, text, line.variables, scripts)
  } else {
    examples_in_prose(line.number, text, line.variables, scripts)
  }
}

fn examples_in_prose(
  line: Int,
  text: Str,
  variables: Variables,
  scripts: Catalog,
) -> List<Example> {
  pieces = backticks.pieces(text)

  // With a backtick missing, there's no telling which pieces are code or where a command ends.
  if pieces.size % 2 == 0
      and pieces.any(
        piece => not is_bare_name(piece)
          and not examples_in_code(line, piece, variables, scripts).is_empty()
      ) {
    return [Example { line, text: text.trim(), doubt: :among_words }]
  }

  var found = List<Example>()
  for index, piece in pieces {
    if index % 2 == 1 {
      if may_be_command(piece, text) {
        found.append(examples_in_code(line, without_markers(piece), variables, scripts))
      } else if scripts.is_script_name(piece)
          and pieces.get(index + 1) is some(rest)
          and wording.begins_with_arguments(rest) {
        found.push(Example { line, text: "{piece}{rest.trim_end()}", doubt: :among_words })
      }
    } else if loose_commands.is_in_prose(piece, scripts) {
      found.push(Example { line, text: piece.trim(), doubt: :among_words })
    }
  }

  found
}

fn is_code(line: Line, scripts: Catalog) -> Bool {
  not line.is_prose and looks_like_code(line, scripts)
}

// Outside a fence or in a comment, that takes a command at the start and no sentence punctuation.
fn looks_like_code(line: Line, scripts: Catalog) -> Bool {
  if line.is_fenced and not line.text.starts_with("#") { return true }
  if line.is_heading() { return false }
  Cut { prompt, rest: text } = prompts.cut(line.text)
  if prompt is :sure { return true }
  if text.has('`') { return false }
  commands = shell.split(text)
  first = commands.first_where(command => command.words.first()?.text != "cd") else return false
  if scripts.invocation(first.words) is none and inner_line(first) is none { return false }
  is_program(first.words[0].text, scripts) and not is_bare_name(text) and not is_punctuated(first)
}

fn Line.is_heading(self) -> Bool { not @is_fenced and @text.starts_with("#") }

// In prose, `ticker.py` names a file, while `./ticker.py` runs it.
fn is_bare_name(text: Str) -> Bool { text.words().count() == 1 and not text.starts_with("./") }

// For what's in backticks on that line. In a table, a pipeline counts even if it has no spaces.
fn may_be_command(code: Str, line: Str) -> Bool {
  not is_bare_name(code) or (is_table_row(line) and code.has('|'))
}

fn is_table_row(line: Str) -> Bool { line.starts_with("|") }

fn is_punctuated(command: SimpleCommand) -> Bool {
  command.words.get(1)?.text is some("-" | "–" | "—")
    or command.words.any(
      word => command.text[word.start..word.end].last_bytes(2).bytes
          is [before, '.' | ',' | ':' | '!']
        and (before.is_letter() or before.is_digit())
    )
}

fn examples_in_code(line: Int, code: Str, variables: Variables, scripts: Catalog) -> List<Example> {
  claim every command in shell.split(code) {
    if runs_script_directly(command, scripts) {
      result.has(Example { line, text: command.text, variables })
    }
  }

  found =
    shell.split(code).flat_map(command => examples_in_command(line, command, variables, scripts))
  comment = shell.comment_of(code) else return found
  found + examples_in_prose(line, comment, variables, scripts)
}

fn examples_in_command(
  line: Int,
  command: SimpleCommand,
  variables: Variables,
  scripts: Catalog,
) -> List<Example> {
  claim if runs_script_directly(command, scripts) {
    result.has(Example { line, text: command.text, variables })
  }

  var found = List<Example>()
  invocation = scripts.invocation(command.words)
  var unread = without_users_and_hosts(command)

  // A quoted line that ends in a script's path mustn't be taken for that path.
  if (invocation is none or invocation?.at == command.words.size - 1)
      and inner_line(command) is some(inner) {
    quoted = command.words[command.words.size - 1]
    passed = if passes_values_on(command, quoted, variables) { copy variables } else { Variables() }
    found = examples_in_code(line, inner, passed, scripts)
    for edit example in found {
      if quoted.kind is :expansion and has_quoted_variable(example.text) {
        example.doubt = :among_words
      }
    }

    unread = "{unread[..quoted.start]}{unread[quoted.end..]}"
  } else if invocation is some(run) {
    found.push(Example { line, text: command.text, variables })
    unread = "{passed_command(command, run.at, scripts)} {substitutions(command.text)}"
  }

  if loose_commands.is_in_code(unread, scripts) {
    found.push(Example { line, text: command.text, doubt: :among_words })
  }

  found
}

// The first shell fills in a quoted line, if it can, and the second reads the result again. The
// values only count if that gives the words that the line would have by itself.
fn passes_values_on(command: SimpleCommand, quoted: shell.Word, variables: Variables) -> Bool {
  if variables.is_empty() { return false }
  some([filled]) = shell.expand(command.written(quoted), variables) else return false
  words_run(filled.text, Variables()) == words_run(quoted.text, variables)
}

fn words_run(code: Str, variables: Variables) -> List<List<(Text, shell.Kind)>> {
  shell.split(code).map(command => {
    words =
      command.words.flat_map(word => shell.expand(command.written(word), variables) else [word])
    words.map(word => (word.text, word.kind))
  })
}

// Quotes inside a quoted line don't keep the first shell from filling this in.
fn has_quoted_variable(text: Str) -> Bool {
  words = shell.split(text).flat_map(command => command.words)
  words.any(word => word.kind is :literal and (word.text.has('$') or word.text.has('`')))
}

// A launcher's plain words may be a script's name too. They're blanked, so that offsets still hold.
fn without_users_and_hosts(command: SimpleCommand) -> Text {
  var text = ""
  for word in command.words[..catalog.program_of(command.words) else 0] {
    if word.text.bytes.all(byte => byte.is_letter()) {
      text.add(command.text[text.size..word.start])
      text.add(" ".repeat(word.end - word.start))
    }
  }

  text + command.text[text.size..]
}

// The rest of a command, from an operand of the script at `script` that may start another script.
fn passed_command(command: SimpleCommand, script: Size, scripts: Catalog) -> Text {
  for at in script + 1..command.words.size {
    (previous, word) = (command.words[at - 1], command.words[at])
    is_operand = not wording.is_option(previous.text)
    if catalog.is_python(word.text) or (is_operand and scripts.is_script_name(word.text)) {
      return command.text[word.start..]
    }
  }

  ""
}

// What's inside each $(…), <(…) or `…`.
fn substitutions(text: Str) -> Text {
  var inside = ""
  for rest in text.replace("<(", "$(").replace(">(", "$(").split_text("$(").list()[1..] {
    inside.add("$({rest.cut(')').0} ")
  }

  for index, piece in text.split('`').list() {
    if index % 2 == 1 { inside.add("$({piece} ") }
  }

  inside
}

// The quoted line in `ssh host "…"` or `sh -c "…"`.
fn inner_line(command: SimpleCommand) -> Text? {
  if catalog.program_of(command.words) is some(at)
      and catalog.handles_files(command.words[at].text) {
    return none
  }

  last = try command.words.last()
  is_quoted = command.text[last.start] is '"' | '\''
  if is_quoted and command.words.any(word => word.text is "ssh" | "-c") { last.text } else { none }
}
