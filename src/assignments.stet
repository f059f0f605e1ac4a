// Works out which values the lines of one fenced block can rely on. A value that's forgotten only
// leaves an example unverified, but one that's kept too long gives it the wrong verdict.
import ./file_paths
import ./launchers
import ./prompts
import ./shell { SimpleCommand, Variables, Word }

part assignments_nesting

// For each line, the known values of the variables that it uses.
pub fn known_on_each(block: [Text]) -> List<Variables> {
  // A # may begin a comment or be root's prompt, so such a line only counts for others like it.
  var known = follow(block.map(line => if line.starts_with("#") { "" } else { "{line}" }))
  if block.any(line => line.starts_with("#") and line.has('$')) {
    for at, variables in follow(block) {
      if block[at].starts_with("#") { known[at] = variables }
    }
  }

  known
}

fn follow(block: [Text]) -> List<Variables> {
  var session = Session {}
  for line in block { session.read_line(line) }
  session.used.map(settings => Map.of_pairs(settings.map((name, setting) => (name, setting.value))))
}

data Setting { value: Text, line: Size, may_be_output: Bool }

type Session {
  known: Map<Text, Setting> = Map(),
  used: List<Map<Text, Setting>> = [],  // By each line so far.
  expects_output: Bool = false,         // The latest prompt ran a command.
  untracked: Set<Text> = Set(),         // A setting may not give these its value, or not for long.
  is_lost: Bool = false,                // The same goes for every name.
  compounds: List<Compound> = [],       // Those that are open, outermost first.
  functions: Set<Text> = Set(),
  open_quote: Text? = none,
  is_chained: Bool = false,              // The latest command ended with &&, || or |.
  document_ends: Deque<Text> = Deque(),  // The lines that will end the open here-documents.
}

fn Session.line(self) -> Size { @used.size - 1 }

fn Session.read_line(edit self, line: Str) {
  @used.push(Map())
  code = prompts.without_prompt(line)
  if @document_ends.first() is some(end) {
    if code == end { _ = @document_ends.pop_front() }
  } else if @open_quote.take() is some(quote) {
    // Another shell may fill in what's quoted. After the quote, more assignments may follow.
    @run_line("_={quote}{line}")
    @used[@line()] = Map()
  } else {
    may_be_output = @expects_output and code == line
    setting = setting_in(code)
    if code != line { @expects_output = setting is none }
    if setting is some((name, value)) and not @is_chained {
      return @set(name, value, may_be_output)
    }

    @run_line(code)
    if shell.split(code).last() is some(last) { @allow_for_unknown_prompt(last) }

    // Where commands have prompts, a line without one may be what an earlier command printed.
    if code != line { @used[@line()].retain((_, used) => not used.may_be_output) }

    // In output such as "Can't connect", it's an apostrophe.
    if may_be_output and not ["\"", " '", "='"].any(mark => code.contains(mark)) {
      @open_quote = none
    }
  }
}

fn Session.run_line(edit self, code: Str) {
  @allow_for_arithmetic(code)
  commands = shell.split(code)
  var rest = code
  for command in commands {
    (operators, after) = rest.cut_text(command.text)
    @pass_operators(operators)
    @run(command)
    rest = after else panic("a command is part of its line")
  }

  (last_operators, comment) = rest.cut('#')
  @pass_operators(last_operators)
  if comment is some(text) { @use(text) }
  if @compounds.is_empty() and code.words().first() is some("exit" | "logout") { @forget_all() }

  last = commands.last() else return
  @is_chained = last_operators.trim_end().bytes is [.., '&', '&'] | [.., '|']
  if last.has_open_quote {
    @open_quote = if shell.split("{code}'").any(each => each.has_open_quote) { "\"" } else { "'" }
  }
}

// Any words before a setting may be a prompt, as in `➜ tv CH=9`. What looks like a redirection, or
// an open quote or parenthesis, may be part of it too.
fn Session.allow_for_unknown_prompt(edit self, command: SimpleCommand) {
  if not command.text.has('=') { return }
  var plain = command.text.trim_prefix("$").replace(">", " ")
  if command.has_open_quote { plain = plain.replace("'", "") }
  if plain.count("(") > plain.count(")") { plain = plain.replace("(", " ") }
  for reading in [command] + shell.split(plain).last_items(1) {
    for name in names_set_at_end(reading) { @forget(name) }
  }
}

fn names_set_at_end(command: SimpleCommand) -> List<Text> {
  var names = List<Text>()
  if command.words.last()?.end != command.text.size { return names }
  for word in reverse command.words { names.push(name_set_by(command.written(word)) else break) }

  names
}

// The word may begin with a prompt, as `tv$CH=9` does. But `$KEY=9` sets nothing.
fn name_set_by(written: Str) -> Text? {
  (start, some(_)) = written.cut('=') else return none
  if start.bytes is ['$' | '-' | '"' | '\'', ..] { return none }
  assigned_name("{prompts.after_any_prompt(start)}=")
}

// The name and the value, if the code is just NAME=value or export NAME=value, and that's plain
// text.
fn setting_in(code: Str) -> (Text, Text)? {
  [command] = shell.split(code) else return none
  rest = try code.strip_prefix(command.text)
  if command.has_open_quote or not rest.cut('#').0.is_blank() { return none }

  word = try command.words.last()
  written = command.written(word)
  if (try command.text.strip_suffix(written)).trim() is not "" | "export" { return none }
  name = try shell.leading_name(written)
  if not written.starts_with("{name}=") { return none }

  // In a setting, a shell expands a ~ but not a glob.
  is_plain = shell.split(written.replace("*", "x").replace("?", "x"))[0].words[0].kind is :literal
    and not (written.contains("=~") or written.contains(":~"))
  if is_plain { (name, word.text[name.size + 1..]) } else { none }
}

fn Session.set(edit self, name: Str, value: Str, may_be_output: Bool) {
  @forget(name)
  if @is_lost or @untracked.has(name) or belongs_to_shell(name) { return }
  @known[name] = Setting { value, line: @line(), may_be_output }
  if not @compounds.is_empty() { @compounds[@compounds.size - 1].names.push(name) }
}

fn belongs_to_shell(name: Str) -> Bool {
  name.starts_with("BASH")
    or name is "_" | "EPOCHSECONDS" | "EUID" | "GROUPS" | "LINENO" | "OLDPWD" | "OPTARG" | "OPTIND"
      | "PPID" | "PWD" | "RANDOM" | "REPLY" | "SECONDS" | "UID"
}

fn Session.forget(edit self, name: Str) {
  _ = @known.swap_remove(name)
  if name == "IFS" { @lose_track() }  // It says where values are split.
}

fn Session.forget_all(edit self) { @known = Map() }

fn Session.lose_track(edit self) {
  @forget_all()
  @is_lost = true
}

// A line's commands share one set of values, so one that's unknown to any is unknown to all.
fn Session.use(edit self, text: Str) {
  line = @line()
  for after_sign in text.split('$').list()[1..] {
    name = shell.leading_name(after_sign.trim_prefix("\{")) else continue
    if after_sign.starts_with("\{{name}:=") and @known.get(name)?.value == "" { @forget(name) }
    if @known.get(name) is some(setting) {
      @used[line][name] = setting
    } else {
      _ = @used[line].swap_remove(name)
    }
  }
}

// As in ((CH++)) or $((CH = 9)).
fn Session.allow_for_arithmetic(edit self, code: Str) {
  inside = (code.cut_text("((").1 else return).cut_last_text("))").0
  if ["=", "++", "--"].any(operator => inside.contains(operator)) {
    for name in shell.names_in(inside) { @forget(name) }
  }
}

fn Session.run(edit self, command: SimpleCommand) {
  start = @pass_keywords(command.words)
  @use(command.text)
  @run_words(command.words[start..])
  if start > 0 and not command.words[0].text.is_ascii() { @allow_for_unknown_prompt(command) }
  for end in document_ends_in(command) { @document_ends.push_back(end) }
  for word in command.words {
    if word.kind is not :expansion { continue }
    @pass_parentheses(word.text)
    after_pattern = word.text.cut(')').1 else continue  // As in a case's `a)CH=9`.
    if assigned_name(after_pattern) is some(name) { @forget(name) }
  }
}

fn Session.run_words(edit self, words: [Word]) {
  // Before a program, an assignment is for that program alone.
  program = words.find_where(word => assigned_name(word.text) is none) else {
    for name in words.filter_map(word => assigned_name(word.text)) { @forget(name) }
    return
  }

  @run_builtin(words[program].text, words[program + 1..])
  if starts_another_shell(words[program..]) { @forget_all() }

  // A function's body can't rely on the values around it, and a call may change any of them.
  if function_defined(words[program..]) is some(name) {
    @functions.add(name)
    if words.any(word => word.text.ends_with("\{")) { @open(:group) }
    if words.any(word => word.text.contains("IFS")) { @lose_track() }
    @forget_all()
  } else if @functions.has(words[program].text) {
    @forget_all()
  }
}

// As in `f() {`, `f () {` or `function f {`.
fn function_defined(words: [Word]) -> Text? {
  if words is [keyword, name, ..] and keyword.text == "function" { return name.text.cut('(').0 }
  has_parentheses =
    words.first_items(2).any(word => word.kind is :expansion and word.text.contains("()"))
  if has_parentheses { words[0].text.cut('(').0 } else { none }
}

fn Session.run_builtin(edit self, program: Str, arguments: [Word]) {
  has_option = arguments.any(word => word.text.starts_with("-"))
  match program {
    "source" | "." | "eval" => @forget_all()
    "for" | "select" => @change(arguments.first_items(1))
    "printf" if arguments.first()?.text == "-v" => @change(arguments.first_items(2))
    "export" => @change(arguments.filter(word => shell.leading_name(word.text) != word.text))
    "read" | "unset" | "let" | "getopts" | "mapfile" | "readarray" | "set" | "setenv" =>
      @change(arguments)
    "declare" | "typeset" | "local" => @change(arguments, is_lasting: has_option)
    "readonly" | "alias" | "trap" => @change(arguments, is_lasting: true)
    else => {}
  }
}

// Any of these words may name a variable that's changed.
fn Session.change(edit self, words: [Word], is_lasting: Bool = false) {
  for word in words {
    if word.kind is not :literal and assigned_name(word.text) is none { @forget_all() }
    for name in shell.names_in(word.text) {
      @forget(name)
      if is_lasting { @untracked.add(name) }
    }
  }
}

// Whether the next lines may be typed into another shell, as after `ssh playout` or `sudo -i`.
fn starts_another_shell(words: [Word]) -> Bool {
  at = launchers.program_of(words) else return words.any(word => word.text is "ssh" | "sudo")
  last = words.last_where(word => not word.text.starts_with("-")) else return false
  file_paths.file_name(last.text) is "sh" | "bash" | "dash" | "ksh" | "zsh"
    or (words[at].text is "su" | "login" | "newgrp" | "chroot" | "mosh" | "screen" | "tmux"
      and not words.any(word => word.text == "-c"))
}

// As in CH=4, CH+=0 or CH[0]=4.
fn assigned_name(word: Str) -> Text? {
  name = try shell.leading_name(word)
  if word[name.size..].bytes is ['=' | '+' | '[', ..] { name } else { none }
}
