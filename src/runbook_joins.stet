// Joins the lines that one command runs across.
part of runbook

type Joiner {
  lines: List<Line> = [],

  // The latest line that isn't a comment under another. It's none if no line can be continued.
  anchor: Size? = none,
}

// Nothing is joined across a fence's mark, but a command may begin on its line.
fn Joiner.add_label(edit self, take label: Line, scripts: Catalog) {
  @anchor = none
  if is_python_label(label.text) { return }
  if is_code(label, scripts) { @anchor = @lines.size }
  @lines.push(label)
}

// After a fence's mark, `python ticker.py` names a listing.
fn is_python_label(text: Str) -> Bool {
  text.words().first() is some("python" | "py") and not text.contains(" -")
}

fn Joiner.add(edit self, take line: Line, scripts: Catalog) {
  anchor = @anchor else {
    @anchor = @lines.size
    return @lines.push(line)
  }

  last = @lines.size - 1
  if anchor < last and @lines[anchor].may_lack_backslash(line, scripts) {
    parts = @lines.split_off(anchor + 1) + [line]
    return @lines[anchor].add_past_comments(parts)
  }

  is_comment = line.is_comment_under(@lines[anchor], scripts)
  if @lines[last].join_with(line, scripts) is some(join) {
    @lines[last].add(line, join, scripts)
  } else {
    @lines.push(line)
  }

  if not is_comment { @anchor = @lines.size - 1 }
}

type Join =
  | cut_off                     // Options follow, and a backslash seems to be missing.
  | backslash                   // The next line continues this one, as in a shell.
  | second_prompt(typed: Text)  // The same, but it was pasted with the shell's >.
  | wrapped                     // A paragraph was wrapped in the middle of a command.

fn Line.join_with(self, next: Line, scripts: Catalog) -> Join? {
  if @may_lack_backslash(next, scripts) { return :cut_off }
  if @text.ends_with("\\") { return @join_at_backslash(next, scripts) }
  if @is_wrapped_into(next, scripts) { :wrapped } else { none }
}

fn Line.add(edit self, next: Line, join: Join, scripts: Catalog) {
  match join {
    :cut_off => @add_cut_off(next)
    :backslash => @add_after_backslash(next)
    :second_prompt(typed) => @add_at_second_prompt(next, typed, scripts)
    :wrapped => @add_wrapped(next)
  }

  @has_open_backtick = @has_open_backtick != next.has_open_backtick
}

// ## Options that are cut off

// Options on the next line are the command's, unless they're its output or are being explained.
fn Line.may_lack_backslash(self, next: Line, scripts: Catalog) -> Bool {
  if not next.has_options_for(self) or @ends_with_backslash() { return false }
  if @is_doubtful { return true }
  if looks_like_code(self, scripts) { return @has_example(scripts) }

  // A backtick in a comment after a backslash makes the whole line look like prose.
  if @without_joined_comment() is some(command) {
    return next.has_options_for(command)
      and looks_like_code(command, scripts)
      and command.has_example(scripts)
  }

  next.is_indented_under(self)
    and not @has_open_backtick
    and ends_with_command_in_backticks(@text, scripts)
}

fn Line.has_options_for(self, command: Line) -> Bool {
  if @is_indented_under(command) { return wording.is_line_of_options(@text) }
  @margin == command.margin and @begins_with_option() and command.prompt() is not :sure
}

fn Line.without_joined_comment(self) -> Line? {
  if not @last_part.starts_with("#") { return none }
  comment = try shell.comment_of(without_markers(@text))
  Line { ..self, text: @text.trim_end().trim_suffix(comment.trim_end()), last_part: "" }
}

const blanks_and_emphasis = ascii_set(" \t*_")

fn ends_with_command_in_backticks(text: Str, scripts: Catalog) -> Bool {
  pieces = backticks.pieces(text)
  pieces.size % 2 == 1
    and pieces is [.., code, after]
    and after.trim_chars(blanks_and_emphasis).is_empty()
    and may_be_command(code, text)
    and not examples_in_code(0, without_markers(code), Variables(), scripts).is_empty()
}

// Outside a fence, a # begins a heading unless it's indented under the command, or as code is.
fn Line.is_comment_under(self, above: Line, scripts: Catalog) -> Bool {
  @text.starts_with("#")
    and (@is_fenced or @is_indented_under(above) or @margin.ends_with("    ") or @margin.has('\t'))
    and not @has_example(scripts)
}

fn Line.add_cut_off(edit self, next: Line) {
  @is_doubtful = true
  @text.add(" {next.unquoted_under(self)}")
}

// Joins on comments, and the options after them. To a shell, each is still a line of its own.
fn Line.add_past_comments(edit self, parts: [Line]) {
  for part in parts {
    @add_cut_off(part)
    @breaks.push(@text.size - part.text.size)
  }
}

// ## A backslash, with or without the second prompt

fn Line.join_at_backslash(self, next: Line, scripts: Catalog) -> Join? {
  typed = next.after_second_prompt(self)

  // A bare # may begin a comment, and then the > may quote an example of its own.
  is_in_session = typed is not none and not @text.starts_with("#")
  if not (is_in_session or @may_take_in(next, scripts)) { return none }

  // An option stays a word of its own, as it does after any backslash.
  if typed is some(text) and not next.begins_with_option() {
    :second_prompt(text)
  } else {
    :backslash
  }
}

// In prose or a comment, a backslash may only break the line, or end a folder's name. So it mustn't
// swallow an example.
fn Line.may_take_in(self, next: Line, scripts: Catalog) -> Bool {
  not next.has_example(scripts)
    or is_code(self, scripts)
    or (not @is_prose and begins_as_command(without_markers(@text), scripts))
}

// What was typed, if this line has a shell's second prompt. Any other > is a redirection.
fn Line.after_second_prompt(self, command: Line) -> Text? {
  line = "{@margin}{@text}"
  rest = try line.strip_prefix("{command.margin}>")
  if not (rest.starts_with(" ") or rest.is_blank()) { return none }
  if command.prompt() is :absent or not command.ends_with_backslash() { return none }
  "{rest.trim_prefix(" ")}"
}

fn Line.add_after_backslash(edit self, next: Line) {
  _ = @text.pop()

  // A line that's empty, or begins with an option or a backslash, can't be a setting.
  if next.text.bytes is not ([] | ['-' | '\\', ..]) and @ends_in_comment() {
    @breaks.push(@text.size)
  }

  // Nobody redirects to an option, so a > before one is a prompt of some kind too.
  has_prompt = next.begins_with_option() and next.margin.starts_with("{@margin}>")
  @add_rest(next, if has_prompt { " {next.text}" } else { next.unquoted_under(self) })
}

fn Line.add_at_second_prompt(edit self, next: Line, typed: Str, scripts: Catalog) {
  _ = @text.pop()

  // A word may be split, but a command would go unnoticed if its script's name ran on.
  if scripts.is_script_name(@text.cut_last(' ').1 else "") { @text.push(' ') }
  @add_rest(next, typed)
}

// `rest` is what counts of the next line. Its indentation comes down to one space.
fn Line.add_rest(edit self, next: Line, rest: Str) {
  if rest != rest.trim_start() and not @text.ends_with(" ") { @text.push(' ') }
  @text.add(rest.trim_start())
  @last_part = next.text
  if wording.has_option(next.text) { @is_prose = false }
}

// A shell ignores one in a comment. Asking about the last part first saves reading all of a long
// command again at each of its lines.
fn Line.ends_with_backslash(self) -> Bool {
  @text.ends_with("\\")
    and ((not @last_part.is_empty() and shell.comment_of(@last_part) is none)
      or shell.comment_of(without_markers(@text)) is none)
}

fn Line.ends_in_comment(self) -> Bool {
  shell.comment_of(if @last_part.is_empty() { @text[..] } else { @last_part[..] }) is not none
}

// ## A wrapped paragraph

fn Line.is_wrapped_into(self, next: Line, scripts: Catalog) -> Bool {
  if @is_fenced or next.text.is_blank() { return false }
  if @has_open_backtick {
    return next.text.has('`') or begins_as_command(last_piece(@text), scripts)
  }

  not (@is_doubtful or is_code(self, scripts)) and @has_command_running_into(next, scripts)
}

// Each join reads the joined line again, so without a limit a long paragraph would take quadratic
// time.
const max_joined_prose = 2000

// For prose: whether a command shows when the lines are read together, or goes on in the next.
fn Line.has_command_running_into(self, next: Line, scripts: Catalog) -> Bool {
  (tail, head) = (last_piece(@text), next.text.cut('`').0)
  @text.size <= max_joined_prose
    and not (@is_heading() or is_bare_name(without_markers(@text)) or without_markers(head) != head)
    and loose_commands.is_in_prose("{tail} {head}", scripts)
    and not (loose_commands.is_in_prose(head, scripts) or is_code(next, scripts))
    and (next.begins_with_option() or not loose_commands.is_in_prose(tail, scripts))
}

fn last_piece(text: Str) -> Str { text.cut_last('`').1 else text }

fn Line.add_wrapped(edit self, next: Line) {
  @text.add(" {next.unquoted_under(self)}")
  if next.is_prose { @is_prose = true }
}
