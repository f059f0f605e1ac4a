// Reads Python's own command line, as far as the file or the module that it runs.
import ./file_paths { file_name }
import ./shell { Word }

pub fn is_python(word: Str) -> Bool {
  file_name(word).trim_end_chars(version_characters) is "python" | "py"
}

const version_characters = ascii_set("0123456789.")

// `at` is the position of the word that names it.
pub type Target = file(at: Size) | module(at: Size, name: Text)

// What the Python at that position runs. Returns none after an option that isn't known, such as -c.
pub fn target(words: [Word], python: Size) -> Target? {
  for at in python + 1..words.size {
    (previous, word) = (words[at - 1].text, words[at].text)
    if module_name(previous, word) is some(name) and not name.is_empty() {
      return :module(at, name)
    }

    if after_flags(previous) is some("W" | "X") { continue }
    rest = after_flags(word) else return :file(at)
    if not (rest is "" | "m" | "-" or rest.bytes is ['W' | 'X', ..]) { return none }
  }

  none
}

// Which module the word names, if it follows Python's -m or -um, or has that attached.
pub fn module_name(previous: Str, word: Str) -> Text? {
  if after_flags(previous) == "m" { return word }
  "{try (try after_flags(word)).strip_prefix("m")}"
}

// The options that take no value.
const flags = ascii_set("bBdEiIOPqsSuvx")

fn after_flags(word: Str) -> Str? { (try word.strip_prefix("-")).trim_start_chars(flags) }
