// Works out which values the lines of one fenced block can rely on. A value that's forgotten only
// leaves an example unverified, but one that's kept too long gives it the wrong verdict.
import ./shell { SimpleCommand, Variables }

// For each line, the known values of the variables that it uses.
pub fn known_on_each(block: [Text]) -> List<Variables> {
  // A # may begin a comment or be root's prompt, so such a line only counts for others like it.
  var known = follow(block.map(line => if line.starts_with("#") { "" } else { "{line}" }))
  if block.any(line => line.starts_with("#") and line.has('$')) {
    for at, variables in follow(block) {
      if block[at].starts_with("#") { known[at] = variables }
    }
  }

  known
}

fn follow(block: [Text]) -> List<Variables> {
  var session = Session {}
  for line in block { session.read_line(line) }
  session.used.map(settings => Map.of_pairs(settings.map((name, setting) => (name, setting.value))))
}

data Setting { value: Text, line: Size }

type Session {
  known: Map<Text, Setting> = Map(),
  used: List<Map<Text, Setting>> = [],  // By each line so far.
  expects_output: Bool = false,         // The latest prompt ran a command.
}

fn Session.line(self) -> Size { @used.size - 1 }

fn Session.read_line(edit self, line: Str) {
  @used.push(Map())
  code = without_prompt(line)
  may_be_output = @expects_output and code == line
  setting = setting_in(code)
  if code != line { @expects_output = setting is none }
  if setting is some((name, value)) and not may_be_output { return @set(name, value) }

  for command in shell.split(code) { @run(command) }
  if shell.comment_of(code) is some(comment) { @use(comment) }
}

// In `LEVEL=50% # loud`, the % isn't one.
fn without_prompt(line: Str) -> Str {
  if line.starts_with("[") and line.cut(']').1 is some(after) and after.bytes is ['$' | '#', ..] {
    return after[1..].trim_start()
  }

  [first, rest] = line.words_n(2) else return line
  if first.bytes.last() is some('$' | '#' | '%') and not first.has('=') { rest } else { line }
}

// The name and the value, if the code is just NAME=value or export NAME=value, and that's plain
// text.
fn setting_in(code: Str) -> (Text, Text)? {
  [command] = shell.split(code) else return none
  rest = try code.strip_prefix(command.text)
  if command.has_open_quote or not rest.cut('#').0.is_blank() { return none }

  word = try command.words.last()
  written = command.written(word)
  if (try command.text.strip_suffix(written)).trim() is not "" | "export" { return none }
  name = try shell.leading_name(written)
  if not written.starts_with("{name}=") { return none }

  // In a setting, a shell expands a ~ but not a glob.
  is_plain = shell.split(written.replace("*", "x").replace("?", "x"))[0].words[0].kind is :literal
    and not (written.contains("=~") or written.contains(":~"))
  if is_plain { (name, word.text[name.size + 1..]) } else { none }
}

fn Session.set(edit self, name: Str, value: Str) { @known[name] = Setting { value, line: @line() } }

fn Session.forget(edit self, name: Str) { _ = @known.swap_remove(name) }

// A line's commands share one set of values, so one that's unknown to any is unknown to all.
fn Session.use(edit self, text: Str) {
  line = @line()
  for after_sign in text.split('$').list()[1..] {
    name = shell.leading_name(after_sign.trim_prefix("\{")) else continue
    if @known.get(name) is some(setting) {
      @used[line][name] = setting
    } else {
      _ = @used[line].swap_remove(name)
    }
  }
}

fn Session.run(edit self, command: SimpleCommand) {
  @use(command.text)

  // Before a program, an assignment is for that program alone.
  assigned = command.words.filter_map(word => assigned_name(word.text))
  if assigned.size == command.words.size {
    for name in assigned { @forget(name) }
  }
}

// As in CH=4, CH+=0 or CH[0]=4.
fn assigned_name(word: Str) -> Text? {
  name = try shell.leading_name(word)
  if word[name.size..].bytes is ['=' | '+' | '[', ..] { name } else { none }
}
