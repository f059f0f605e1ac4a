// Works out which script a command runs, and which of its words names it.
import ./catalog { Catalog }
import ./file_paths { file_name }
import ./launchers
import ./python_commands { is_python }
import ./shell { Word }

pub data Invocation {
  at: Size,  // The position of the word that names the script.
  path: Text,
  is_module: Bool = false,  // It's run by `python -m`.
  doubt: Text? = none,      // Why it can't be judged by the script at that path.
}

// Returns none if the command runs no script, even if it names one, as `less ticker.py` does.
pub fn of(words: [Word], scripts: Catalog) -> Invocation? {
  at = try launchers.program_of(words)
  program = words[at].text
  if not is_python(program) and of_file(words, at, scripts) is some(run) { return run }

  // Whatever starts Python, such as `docker exec`, it's Python that runs the script.
  python = at + try words[at..].find_where(word => is_python(word.text))
  if launchers.handles_files(program)
      or words[at..python].any(word => launchers.changes_words(word.text)) {
    return none
  }

  match try python_commands.target(words, python) {
    :file(file_at) => of_file(words, file_at, scripts)
    :module(name_at, name) => {
      file = try scripts.module_file(name)
      Invocation { at: name_at, path: file.path, is_module: true, doubt: file.doubt }
    }
  }
}

fn of_file(words: [Word], at: Size, scripts: Catalog) -> Invocation? {
  if windows_file_name(words[at], scripts) is some(name) {
    return Invocation { at, path: name, doubt: "Windows paths aren't checked" }
  }

  if scripts.is_script_name(words[at].text) {
    Invocation { at, path: words[at].text }
  } else {
    none
  }
}

// The script's name, if a backslash is written just before it.
fn windows_file_name(word: Word, scripts: Catalog) -> Text? {
  tail = word.text[word.last_escape else 0..]
  if word.last_escape is none and not tail.has('\\') { return none }
  name = tail.cut_last('\\').1 else tail
  if name.has('/') or not scripts.is_script_name(name) { return none }

  // In `my\_ticker.py` or `old\(1\).py`, it only escapes a character of a longer name.
  whole = file_name(word.text)
  is_escape =
    (whole != name and scripts.has_file_name(whole)) or name.bytes is ['.' | '-' | ')', ..]
  if is_escape { none } else { name }
}
