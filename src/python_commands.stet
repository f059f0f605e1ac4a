// Reads Python's own command line, as far as the file or the module that it runs.
import ./file_paths { file_name }

pub fn is_python(word: Str) -> Bool {
  file_name(word).trim_end_chars(version_characters) is "python" | "py"
}

const version_characters = ascii_set("0123456789.")

// Which module the word names, if it follows Python's -m or -um, or has that attached.
pub fn module_name(previous: Str, word: Str) -> Text? {
  if after_flags(previous) == "m" { return word }
  "{try (try after_flags(word)).strip_prefix("m")}"
}

// The options that take no value.
const flags = ascii_set("bBdEiIOPqsSuvx")

pub fn after_flags(word: Str) -> Str? { (try word.strip_prefix("-")).trim_start_chars(flags) }
