// Tells English from a command by its words and punctuation, without knowing the scripts.
import unicode

const quote_marks = ascii_set("\"'*_`")
const opening_marks = ascii_set("\"'*_`([#")
const closing_marks = ascii_set("\"'*_`)].,:!?")

// Whether the prose after a script's name in backticks is the rest of a command.
pub fn begins_with_arguments(text: Str) -> Bool {
  words = words_of(text)
  arguments = leading_arguments(words)
  arguments.any(argument => is_option(argument)) and not goes_on_as_sentence(arguments[0])
}

// Few commands go on for this long with nothing but letters and digits.
const plain_words_in_sentence = 5

pub fn begins_with_plain_words(text: Str) -> Bool {
  words = text.words().list().first_items(plain_words_in_sentence)
  words.size == plain_words_in_sentence and words.all(word => is_plain(word))
}

// It has only letters and digits, with perhaps apostrophes or hyphens between them.
fn is_plain(word: Str) -> Bool {
  parts = unicode.nfc(word).replace("’", "-").replace("'", "-").split('-').list()
  parts.all(
    part => not part.is_empty()
      and part.char_list().all(mark => unicode.is_letter(mark) or unicode.is_digit(mark))
  )
}

pub fn has_option(text: Str) -> Bool {
  text.words().any(word => is_option(word.trim_start_chars(opening_marks)))
}

// Whether a line begins with an option, and isn't laid out as an explanation. Its words are no
// guide, since any of them may be an option's value.
pub fn is_line_of_options(line: Str) -> Bool {
  first = line.words().first() else return false
  if not (is_option(first) and dashes.any(dash => first.starts_with(dash))) { return false }

  plain = before_quote_or_comment(line.trim_end().trim_suffix("\\")).trim_end()
  has_colon = first.ends_with(":") and not first.has('=') and plain.starts_with(first)
  words = plain.words().list()
  has_dash = words.size > 2 and words[1..words.size - 1].any(word => dashes.has(word))
  not (plain.contains("  ") or has_dash or has_colon)
}

const dashes: List<Text> = ["-", "–", "—"]

// After a letter, ' is an apostrophe, except in an option such as -t'two words'.
fn before_quote_or_comment(line: Str) -> Str {
  var previous: Char = ' ', is_in_option = false
  for (at, mark) in unicode.char_indices(line) {
    if previous.is_space() { is_in_option = dashes.has("{mark}") }
    if mark is '"' | '“' | '‘'
        or (mark == '\'' and (is_in_option or not unicode.is_letter(previous)))
        or (mark == '#' and previous.is_space()) {
      return line[..at]
    }

    previous = mark
  }

  line
}

// Whether a line is a sentence or has columns, going by what comes before any quote or comment.
fn reads_as_prose(line: Str) -> Bool {
  plain = line.cut('"').0.cut_text(" '").0.cut_text(" #").0.trim()
  plain.contains("  ") or plain.words().any(word => is_linking_word(word) or ends_clause(word))
}

// Whether a whole line may be some program's command, going by its looks alone.
pub fn reads_as_command(line: Str) -> Bool {
  line.bytes is ['a'..='z' | '/' | '.', ..] and not (line.has('`') or reads_as_prose(line))
}

// Leaves out what may be the command of a program that isn't a script, as in "try grep -c error".
pub fn without_other_commands(text: Str) -> Text {
  words = words_of(text)
  var kept = "", is_in_command = false
  for at, word in words {
    is_run = words.get(at - 1) is some("run" | "Run") and not goes_on_as_sentence(word)
    if not is_option(word) and (is_run or names_program(bare(word))) { is_in_command = true }
    if is_linking_word(word) or word == ";" { is_in_command = false }
    if not is_in_command { kept.add(" {word}") }
    if ends_clause(word) { is_in_command = false }
  }

  kept
}

// None of these is an ordinary word.
const common_programs = """
  awk chmod chown cp curl df docker du ffmpeg ffprobe git grep journalctl killall ls mv netstat nc
  pgrep ping pkill ps rm rsync scp sed ssh sudo systemctl tar wc wget
  """

fn names_program(word: Str) -> Bool {
  is_path = (word.starts_with("/") or word.starts_with("./")) and not word.ends_with(".py")
  (is_path and word.size > 1) or word.ends_with(".sh") or common_programs.words().has(word)
}

pub fn is_cue(word: Str) -> Bool {
  word is "run" | "rerun" | "type" | "enter" | "execute" | "try" | "use" | "do" | "running"
    | "typing" | "using" | "with" | "via" | "$"
}

// Whether a word after a script's name is likelier to be English, as in "captions.py hangs", than
// an argument. What the script takes is no guide, since a stale argument is one that it doesn't.
pub fn goes_on_as_sentence(word: Str) -> Bool {
  plain = bare(word).lower_ascii()
  not is_option(word)
    and (plain.is_empty()
      or is_linking_word(plain)
      or common_words.words().has(plain)
      or ["s", "ed", "ly", "n't", "n’t"].any(ending => plain.ends_with(ending)))
}

const common_words = """
  about after also always at because before by cannot command could did file had instead into it
  itself just may might must never now of once process program ran script should since so still
  than that then there tool until usage which while would you
  """

pub fn opens_quotation(word: Str) -> Bool {
  word != word.trim_start_chars(quote_marks) and word == word.trim_end_chars(quote_marks)
}

// As in "Step 1:", "b)", "[ ]", an arrow or a table's bar.
pub fn ends_label(word: Str) -> Bool {
  ends_clause(word) or not word.bytes.any(byte => byte.is_letter())
}

// Whether that word ends its line or its table cell, with no full stop.
pub fn ends_cell(words: [Text], at: Int) -> Bool {
  not ends_clause(words[at]) and words.get(at + 1) is none | some(";")
}

// Whatever may start or end a command becomes a word of its own: a prompt, ; or &&.
pub fn words_of(text: Str) -> List<Text> {
  var plain = text.replace("“", "\"").replace("”", "\"")
  for tag in ["code", "kbd", "pre"] {
    plain = plain.replace("<{tag}>", " $ ").replace("</{tag}>", " ; ")
  }

  for mark in ["\u{a0}", "<", ">"] { plain = plain.replace(mark, " ") }
  for mark in [";", "|", "](", " (", "`"] { plain = plain.replace(mark, " ; ") }
  for mark in ["&&", "$("] { plain = plain.replace(mark, " && ") }
  plain.words().map(word => "{word}")
}

// A setting such as ExecStart=ticker.py is left with its value.
pub fn bare(word: Str) -> Str {
  (word.cut_last('=').1 else word).trim_start_chars(opening_marks).trim_end_chars(closing_marks)
}

pub fn ends_clause(word: Str) -> Bool {
  word.trim_end_chars(quote_marks) != word.trim_end_chars(closing_marks)
}

// A word processor may have changed its dashes. Brackets, as in [-h], belong to a usage message.
pub fn is_option(word: Str) -> Bool {
  plain = word.trim_start_chars(quote_marks).replace("–", "-").replace("—", "-")
  plain.starts_with("-") and not plain.trim_chars("-").is_empty()
}

// The words up to where the sentence plainly goes on, or ends.
pub fn leading_arguments(words: [Text]) -> [Text] {
  for at, word in words {
    if word is ";" | "&&" or word.starts_with("[") or is_linking_word(word) { return words[..at] }
    if ends_clause(word) { return words[..at + 1] }
  }

  words
}

// The same, looking back.
pub fn trailing_words(words: [Text]) -> [Text] {
  stop = words.find_last_where(
    word => word is ";" | "&&" or is_linking_word(word) or ends_clause(word)
  ) else return words
  words[stop + 1..]
}

fn is_linking_word(word: Str) -> Bool {
  bare(word) is "a" | "an" | "the" | "its" | "and" | "or" | "but" | "if" | "when" | "again"
    | "first" | "to" | "for" | "from" | "in" | "on" | "as" | "with" | "without" | "is" | "has"
    | "can" | "will" | "takes" | "needs" | "requires" | "accepts" | "expects" | "uses" | "-" | "–"
    | "—"
}
