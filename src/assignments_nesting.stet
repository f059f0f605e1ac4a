// How values fare in commands that span several lines, such as an if or a loop.
part of assignments

type Form = choice | repetition | group | subshell

// `names` are those that its current branch has set.
type Compound { form: Form, line: Size, names: List<Text> = [] }

// Returns where the command itself begins.
fn Session.pass_keywords(edit self, words: [Word]) -> Size {
  var is_in_pattern = false
  for at, word in words {
    match word.text {
      "if" | "case" => @open(:choice)
      "for" | "select" | "while" | "until" => @open(:repetition)
      "\{" => @open(:group)
      "elif" | "else" => @end_branch()
      "fi" | "esac" => @close(:choice)
      "done" => @close(:repetition)
      "}" => @close(:group)
      "then" | "in" | "do" | "time" | "command" | "builtin" => {}
      else => if not (is_in_pattern
          or words.get(at + 1)?.text == ")"
          or may_precede_command(word.text)) {
        return at
      }
    }

    if word.text is "for" | "select" { return at }
    is_in_pattern = (is_in_pattern or word.text == "case") and not word.text.has(')')
  }

  words.size
}

// A case's pattern may, and so may a bullet or an unusual prompt.
fn may_precede_command(word: Str) -> Bool {
  if word == "." or word.contains("()") or assigned_name(word) is not none { return false }
  word.ends_with(")") or prompts.may_be_marker(word)
}

fn Session.pass_operators(edit self, operators: Str) {
  @pass_parentheses(operators)
  if operators.contains(";;") or operators.contains(";&") { @end_branch() }
}

fn Session.pass_parentheses(edit self, text: Str) {
  for byte in text.bytes {
    if byte == '(' { @open(:subshell) }
    if byte == ')' and @compounds.last()?.form is some(:subshell) { @close(:subshell) }
  }
}

fn Session.open(edit self, form: Form) { @compounds.push(Compound { form, line: @line() }) }

// What comes after a branch may run without it.
fn Session.end_branch(edit self) {
  if @compounds.is_empty() { return @forget_all() }
  for name in replace(edit @compounds[@compounds.size - 1].names, []) { @forget(name) }
}

fn Session.close(edit self, form: Form) {
  loop {
    @end_branch()
    compound = @compounds.pop() else return
    if compound.form is :repetition { @allow_for_next_round(compound.line) }
    if compound.form == form { return }
  }
}

// A value from before a loop only holds inside it if the loop leaves it alone.
fn Session.allow_for_next_round(edit self, first_line: Size) {
  for line in first_line..@used.size {
    @used[line].retain((name, setting) => setting.line > first_line or @known.get(name) == setting)
  }
}

// The END of each <<END, which is a redirection and so lies between the command's words.
fn document_ends_in(command: SimpleCommand) -> List<Text> {
  var ends = List<Text>(), start = 0
  for at in 0..=command.words.size {
    end = command.words.get(at)?.start else command.text.size
    while command.text[start..end].find_bytes("<<") is some(offset) {
      start += offset + 2
      rest = command.text[start..].trim_prefix("-")
      if not rest.starts_with("<")
          and shell.split(rest).first() is some(next)
          and next.words is [word, ..] {
        ends.push(word.text)
      }
    }

    start = command.words.get(at)?.end else end
  }

  ends
}
