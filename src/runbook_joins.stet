// Joins the lines that one command runs across.
part of runbook

type Joiner {
  lines: List<Line> = [],

  // The latest line that isn't a comment under another. It's none if no line can be continued.
  anchor: Size? = none,
}

// Nothing is joined across a fence's mark, but a command may begin on its line.
fn Joiner.add_label(edit self, take label: Line, scripts: Catalog) {
  @anchor = none
  if is_python_label(label.text) { return }
  if is_code(label, scripts) { @anchor = @lines.size }
  @lines.push(label)
}

// After a fence's mark, `python ticker.py` names a listing.
fn is_python_label(text: Str) -> Bool {
  text.words().first() is some("python" | "py") and not text.contains(" -")
}

fn Joiner.add(edit self, take line: Line, scripts: Catalog) {
  anchor = @anchor else {
    @anchor = @lines.size
    return @lines.push(line)
  }

  last = @lines.size - 1
  if anchor < last and @lines[anchor].may_lack_backslash(line, scripts) {
    for part in @lines.split_off(anchor + 1) + [line] { @lines[anchor].add_cut_off(part) }
    return
  }

  is_comment = line.is_comment_under(@lines[anchor], scripts)
  if @lines[last].continue_with(line, scripts) {
    @lines[last].has_open_backtick = @lines[last].has_open_backtick != line.has_open_backtick
  } else {
    @lines.push(line)
  }

  if not is_comment { @anchor = @lines.size - 1 }
}

// Joins the next line on after a backslash, or if a command was wrapped across the two.
fn Line.continue_with(edit self, next: Line, scripts: Catalog) -> Bool {
  unquoted = next.unquoted_under(self)
  if @may_lack_backslash(next, scripts) {
    @is_doubtful = true
    @text.add(" {unquoted}")
    return true
  }

  if @text.ends_with("\\") {
    typed = next.after_second_prompt(self)
    is_in_session = typed is not none and not @text.starts_with("#")

    // In prose or a comment, a backslash may only break the line, or end a folder's name.
    if not (is_in_session or examples_on(next, scripts).is_empty() or @may_be_code(scripts)) {
      return false
    }

    _ = @text.pop()

    // A line that's empty, or begins with an option or a backslash, can't be a setting.
    if typed is none and next.text.bytes is not ([] | ['-' | '\\', ..]) and @ends_in_comment() {
      @breaks.push(@text.size)
    }

    @last_part = next.text
    if wording.has_option(next.text) { @is_prose = false }

    // A word may be split, but a command would go unnoticed if its script's name ran on.
    rest = if typed is some(text) {
      if scripts.is_script_name(@text.cut_last(' ').1 else "") { " {text}" } else { copy text }
    } else if next.begins_with_option() and next.margin.starts_with("{@margin}>") {
      " {next.text}"  // Nobody redirects to an option, so this > is a prompt of some kind too.
    } else {
      copy unquoted
    }

    if rest != rest.trim_start() and not @text.ends_with(" ") { @text.push(' ') }
    @text.add(rest.trim_start())
    return true
  }

  if next.text.is_blank() { return false }
  is_wrapped = if not @is_fenced and @has_open_backtick {
    next.text.has('`') or begins_as_command(last_piece(@text), scripts)
  } else {
    not (@is_fenced or @is_doubtful or is_code(self, scripts))
      and @has_command_running_into(next, scripts)
  }

  if not is_wrapped { return false }
  @text.add(" {unquoted}")
  if next.is_prose { @is_prose = true }
  true
}

// What was typed, if this line has a shell's second prompt and no option comes first. Any other >
// is a redirection.
fn Line.after_second_prompt(self, command: Line) -> Text? {
  line = "{@margin}{@text}"
  rest = try line.strip_prefix("{command.margin}>")
  if not (rest.starts_with(" ") or rest.is_blank()) or @begins_with_option() { return none }
  if command.prompt() is :absent or not command.ends_with_backslash() { return none }
  "{rest.trim_prefix(" ")}"
}

// The text and its indentation, without the quotation marks that it shares with the line above.
fn Line.unquoted_under(self, above: Line) -> Text {
  "{@margin.trim_prefix(above.margin.trim_end())}{@text}"
}

// Joins on a comment, or the options after it. To a shell, each is still a line of its own.
fn Line.add_cut_off(edit self, next: Line) {
  @is_doubtful = true
  @text.add(" {next.unquoted_under(self)}")
  @breaks.push(@text.size - next.text.size)
}

// Outside a fence, a # begins a heading unless it's indented under the command, or as code is.
fn Line.is_comment_under(self, above: Line, scripts: Catalog) -> Bool {
  @text.starts_with("#")
    and (@is_fenced or @is_indented_under(above) or @margin.ends_with("    ") or @margin.has('\t'))
    and examples_on(self, scripts).is_empty()
}

// Options on the next line are the command's, unless they're its output or are being explained.
fn Line.may_lack_backslash(self, next: Line, scripts: Catalog) -> Bool {
  is_indented = next.is_indented_under(self)
  has_options = if is_indented {
    wording.is_line_of_options(next.text)
  } else {
    next.margin == @margin and next.begins_with_option() and @prompt() is not :sure
  }

  if not has_options or @ends_with_backslash() { return false }
  if @is_doubtful { return true }
  if looks_like_code(self, scripts) { return not examples_on(self, scripts).is_empty() }

  // A backtick in a comment after a backslash makes the whole line look like prose.
  if @last_part.starts_with("#") and shell.comment_of(without_markers(@text)) is some(comment) {
    command = Line { ..self, text: @text.trim_end().trim_suffix(comment.trim_end()), last_part: "" }
    return command.may_lack_backslash(next, scripts)
  }

  is_indented and not @has_open_backtick and ends_with_command_in_backticks(@text, scripts)
}

// Any other indentation counts, since there's no telling how wide a tab is.
fn Line.is_indented_under(self, above: Line) -> Bool {
  has_indentation = not @margin.replace("> ", "").replace(">", "").is_empty()
  @margin != above.margin and (has_indentation or @margin.starts_with(above.margin))
}

// A shell ignores one in a comment. Asking about the last part first saves reading all of a long
// command again at each of its lines.
fn Line.ends_with_backslash(self) -> Bool {
  @text.ends_with("\\")
    and ((not @last_part.is_empty() and shell.comment_of(@last_part) is none)
      or shell.comment_of(without_markers(@text)) is none)
}

fn Line.ends_in_comment(self) -> Bool {
  shell.comment_of(if @last_part.is_empty() { @text[..] } else { @last_part[..] }) is not none
}

const blanks_and_emphasis = ascii_set(" \t*_")

fn ends_with_command_in_backticks(text: Str, scripts: Catalog) -> Bool {
  pieces = backticks.pieces(text)
  pieces.size % 2 == 1
    and pieces is [.., code, after]
    and after.trim_chars(blanks_and_emphasis).is_empty()
    and may_be_command(code, text)
    and not examples_in_code(0, without_markers(code), Variables(), scripts).is_empty()
}

fn Line.may_be_code(self, scripts: Catalog) -> Bool {
  is_code(self, scripts) or (not @is_prose and begins_as_command(without_markers(@text), scripts))
}

// Each join reads the joined line again, so without a limit a long paragraph would take quadratic
// time.
const max_joined_prose = 2000

// For prose: whether a command shows when the lines are read together, or goes on in the next.
fn Line.has_command_running_into(self, next: Line, scripts: Catalog) -> Bool {
  (tail, head) = (last_piece(@text), next.text.cut('`').0)
  @text.size <= max_joined_prose
    and not (@is_heading() or is_bare_name(without_markers(@text)) or without_markers(head) != head)
    and loose_commands.is_in_prose("{tail} {head}", scripts)
    and not (loose_commands.is_in_prose(head, scripts) or is_code(next, scripts))
    and (next.begins_with_option() or not loose_commands.is_in_prose(tail, scripts))
}

fn Line.begins_with_option(self) -> Bool {
  @text.words().first() is some(word) and word.starts_with("-") and wording.is_option(word)
}

fn last_piece(text: Str) -> Str { text.cut_last('`').1 else text }

fn begins_as_command(text: Str, scripts: Catalog) -> Bool {
  text.words().first() is some(word) and (word == "cd" or is_program(word, scripts))
}
