// Knows the programs that may come before a script in a command, and what each does with it.
import ./file_paths { file_name }
import ./python_commands { is_python }
import ./shell { Word }

// A program that runs the command which follows its options and this many operands.
data Launcher { operands: Int = 0, letters_with_value: Text = "" }

table launcher_named(name: Str) -> Launcher? {
  "if" or "then" or "else" or "do" or "while" or "until" or "!" or "nohup" => Launcher {}
  "sudo"                       => Launcher { letters_with_value: "CDghpRrTtUu" }
  "env"                        => Launcher { letters_with_value: "Cu" }
  "nice" or "watch"            => Launcher { letters_with_value: "n" }
  "time"                       => Launcher { letters_with_value: "fo" }
  "exec"                       => Launcher { letters_with_value: "a" }
  "ssh"                        => Launcher { operands: 1, letters_with_value: "BbcDEeFIiJLlmOopQRSWw" }
  "timeout"                    => Launcher { operands: 1, letters_with_value: "ks" }
  "uv" or "poetry" or "pipenv" => Launcher { operands: 1, letters_with_value: "Cp" }
  else                         => none
}

fn Launcher.takes_next_word(self, option: Str) -> Bool {
  if option.starts_with("--") {
    return option is "--user" | "--group" | "--chdir" | "--interval" | "--signal" | "--kill-after"
      | "--with" | "--python" | "--directory" | "--project"
  }

  option.bytes.find_where(letter => @letters_with_value.bytes.has(letter)) == option.size - 1
}

// The position of the word that names the program, after any settings and launchers.
pub fn program_of(words: [Word]) -> Size? {
  var launcher = Launcher {}, is_value = false
  for at, word in words {
    if is_value {
      is_value = false
    } else if at > 0 and word.text.starts_with("-") {
      is_value = launcher.takes_next_word(word.text)
    } else if launcher.operands > 0 {
      launcher.operands -= 1
    } else if not word.text.has('=') {
      launcher = launcher_named(file_name(word.text)) else return at
    }
  }

  none
}

// These programs do something with a script's file or its process, and don't run it.
pub fn handles_files(program: Str) -> Bool {
  file_name(program) is "cat" | "less" | "more" | "head" | "tail" | "grep" | "diff" | "ls" | "which"
    | "git" | "vi" | "vim" | "nano" | "cp" | "scp" | "mv" | "rm" | "ln" | "chmod" | "chown"
    | "pgrep" | "pkill" | "killall"
}

// This leaves out the launchers that could begin a line of prose, such as `if` and `watch`.
pub fn is_surely_launcher(word: Str) -> Bool {
  word.has('=')
    or is_python(word)
    or file_name(word) is "sudo" | "env" | "nohup" | "ssh" | "timeout" | "uv" | "poetry" | "pipenv"
}

// The script gets other words from these programs than the ones that are written.
pub fn changes_words(program: Str) -> Bool {
  file_name(program) is "xargs" | "parallel" | "eval" | "echo"
}
