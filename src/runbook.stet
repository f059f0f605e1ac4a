// Finds the examples in a runbook, which is Markdown or plain text.
import ./assignments
import ./backticks
import ./catalog { Catalog }
import ./file_paths
import ./invocations
import ./launchers
import ./loose_commands
import ./prompts { Cut, Prompt, without_markers }
import ./python_commands
import ./shell { SimpleCommand, Variables }
import ./wording

part runbook_joins, runbook_lines, runbook_sections

// Why an example's text can't be judged as one command.
pub table Doubt   | reason: Str {
  among_words     | "a command seems to be among these words: put it alone in backticks or on a line"
  lacks_backslash | "a backslash seems to be missing between its lines"
}

pub data Example { line: Int, text: Text, doubt: Doubt? = none, variables: Variables = Variables() }

pub fn examples(runbook: Str, scripts: Catalog) -> List<Example> {
  // On a line of code, each command that runs a script is an example, unless it ends in a quoted
  // line, which is searched in its turn.
  claim every line in lines_of(runbook, scripts) {
    if is_code(line, scripts) and not line.is_doubtful {
      every command in shell.split(without_markers(line.text)) {
        if runs_script_directly(command, scripts) {
          result.has(Example { line: line.number, text: command.text, variables: line.variables })
        }
      }
    }
  }

  // A command that may have lost its backslash isn't passed over.
  claim every line in lines_of(runbook, scripts) {
    if line.is_doubtful {
      result.has(Example {
        line: line.number,
        text: without_markers(line.text),
        doubt: :lacks_backslash,
      })
    }
  }

  lines_of(runbook, scripts).flat_map(line => examples_on(line, scripts))
}

spec fn runs_script_directly(command: SimpleCommand, scripts: Catalog) -> Bool {
  invocations.of(command.words, scripts) is some(invocation)
    and (invocation.at < command.words.size - 1 or inner_line(command) is none)
}

fn examples_on(line: Line, scripts: Catalog) -> List<Example> {
  text = without_markers(line.text)
  if line.is_doubtful {
    [Example { line: line.number, text, doubt: :lacks_backslash }]
  } else if is_code(line, scripts) {
    examples_in_code(line.number, text, line.variables, scripts)
  } else {
    examples_in_prose(line.number, text, line.variables, scripts)
  }
}

fn examples_in_prose(
  line: Int,
  text: Str,
  variables: Variables,
  scripts: Catalog,
) -> List<Example> {
  pieces = backticks.pieces(text)

  // With a backtick missing, there's no telling which pieces are code or where a command ends.
  if pieces.size % 2 == 0
      and pieces.any(
        piece => not is_bare_name(piece)
          and not examples_in_code(line, piece, variables, scripts).is_empty()
      ) {
    return [Example { line, text: text.trim(), doubt: :among_words }]
  }

  var found = List<Example>()
  for index, piece in pieces {
    if index % 2 == 1 {
      if may_be_command(piece, text) {
        found.append(examples_in_code(line, without_markers(piece), variables, scripts))
      } else if scripts.is_script_name(piece)
          and pieces.get(index + 1) is some(rest)
          and wording.begins_with_arguments(rest) {
        found.push(Example { line, text: "{piece}{rest.trim_end()}", doubt: :among_words })
      }
    } else if loose_commands.is_in_prose(piece, scripts) {
      found.push(Example { line, text: piece.trim(), doubt: :among_words })
    }
  }

  found
}

// In prose, `ticker.py` names a file, while `./ticker.py` runs it.
fn is_bare_name(text: Str) -> Bool { text.words().count() == 1 and not text.starts_with("./") }

// For what's in backticks on that line. In a table, a pipeline counts even if it has no spaces.
fn may_be_command(code: Str, line: Str) -> Bool {
  not is_bare_name(code) or (is_table_row(line) and code.has('|'))
}

fn examples_in_code(line: Int, code: Str, variables: Variables, scripts: Catalog) -> List<Example> {
  claim every command in shell.split(code) {
    if runs_script_directly(command, scripts) {
      result.has(Example { line, text: command.text, variables })
    }
  }

  found =
    shell.split(code).flat_map(command => examples_in_command(line, command, variables, scripts))
  comment = shell.comment_of(code) else return found
  found + examples_in_prose(line, comment, variables, scripts)
}

fn examples_in_command(
  line: Int,
  command: SimpleCommand,
  variables: Variables,
  scripts: Catalog,
) -> List<Example> {
  claim if runs_script_directly(command, scripts) {
    result.has(Example { line, text: command.text, variables })
  }

  var found = List<Example>()
  invocation = invocations.of(command.words, scripts)
  var unread = without_users_and_hosts(command)

  // A quoted line that ends in a script's path mustn't be taken for that path.
  if (invocation is none or invocation?.at == command.words.size - 1)
      and inner_line(command) is some(inner) {
    quoted = command.words[command.words.size - 1]
    passed = if passes_values_on(command, quoted, variables) { copy variables } else { Variables() }
    found = examples_in_code(line, inner, passed, scripts)
    for edit example in found {
      if quoted.kind is :expansion and has_quoted_variable(example.text) {
        example.doubt = :among_words
      }
    }

    unread = "{unread[..quoted.start]}{unread[quoted.end..]}"
  } else if invocation is some(run) {
    found.push(Example { line, text: command.text, variables })
    unread = "{passed_command(command, run.at, scripts)} {substitutions(command.text)}"
  }

  if loose_commands.is_in_code(unread, scripts) {
    found.push(Example { line, text: command.text, doubt: :among_words })
  }

  found
}

// The first shell fills in a quoted line, if it can, and the second reads the result again. The
// values only count if that gives the words that the line would have by itself.
fn passes_values_on(command: SimpleCommand, quoted: shell.Word, variables: Variables) -> Bool {
  if variables.is_empty() { return false }
  some([filled]) = shell.expand(command.written(quoted), variables) else return false
  words_run(filled.text, Variables()) == words_run(quoted.text, variables)
}

fn words_run(code: Str, variables: Variables) -> List<List<(Text, shell.Kind)>> {
  shell.split(code).map(command => {
    words =
      command.words.flat_map(word => shell.expand(command.written(word), variables) else [word])
    words.map(word => (word.text, word.kind))
  })
}

// Quotes inside a quoted line don't keep the first shell from filling this in.
fn has_quoted_variable(text: Str) -> Bool {
  words = shell.split(text).flat_map(command => command.words)
  words.any(word => word.kind is :literal and (word.text.has('$') or word.text.has('`')))
}

// A launcher's plain words may be a script's name too. They're blanked, so that offsets still hold.
fn without_users_and_hosts(command: SimpleCommand) -> Text {
  var text = ""
  for word in command.words[..launchers.program_of(command.words) else 0] {
    if word.text.bytes.all(byte => byte.is_letter()) {
      text.add(command.text[text.size..word.start])
      text.add(" ".repeat(word.end - word.start))
    }
  }

  text + command.text[text.size..]
}

// The rest of a command, from an operand of the script at `script` that may start another script.
fn passed_command(command: SimpleCommand, script: Size, scripts: Catalog) -> Text {
  for at in script + 1..command.words.size {
    (previous, word) = (command.words[at - 1], command.words[at])
    is_operand = not wording.is_option(previous.text)
    if python_commands.is_python(word.text) or (is_operand and scripts.is_script_name(word.text)) {
      return command.text[word.start..]
    }
  }

  ""
}

// What's inside each $(…), <(…) or `…`.
fn substitutions(text: Str) -> Text {
  var inside = ""
  for rest in text.replace("<(", "$(").replace(">(", "$(").split_text("$(").list()[1..] {
    inside.add("$({rest.cut(')').0} ")
  }

  for index, piece in text.split('`').list() {
    if index % 2 == 1 { inside.add("$({piece} ") }
  }

  inside
}

// The quoted line in `ssh host "…"` or `sh -c "…"`.
fn inner_line(command: SimpleCommand) -> Text? {
  if launchers.program_of(command.words) is some(at)
      and launchers.handles_files(command.words[at].text) {
    return none
  }

  last = try command.words.last()
  is_quoted = command.text[last.start] is '"' | '\''
  if is_quoted and command.words.any(word => word.text is "ssh" | "-c") { last.text } else { none }
}
