// Decides which option a word stands for, by the rules of Python 3.11's argparse.
import unicode

pub type Lookup = found(Text) | ambiguous(List<Text>) | unknown

// Finds the real name for one that was typed, in full or abbreviated.
pub fn look_up(names: [Text], typed: Str, allows_abbreviations: Bool) -> Lookup {
  // A full name always works. An abbreviation works just when it matches exactly one real name.
  claim (result is :found(_))
    == (names.has(typed)
      or (allows_abbreviations and names.count(name => name.starts_with(typed)) == 1))
  claim if names.has(typed) { result is :found(name) and name == typed }

  // Nobody gets an option that doesn't exist, or one option when they may have meant another.
  claim if result is :found(name) { names.has(name) and name.starts_with(typed) }
  claim if result is :found(name) and name != typed {
    every other in names {
      if other.starts_with(typed) { other == name }
    }
  }

  if names.has(typed) { return :found(typed) }
  if not allows_abbreviations { return :unknown }
  only_match(names.filter(name => name.starts_with(typed)))
}

fn only_match(take matches: List<Text>) -> Lookup {
  match matches.size {
    0 => :unknown
    1 => :found(matches[0])
    else => :ambiguous(matches)
  }
}

pub type Meaning =
  | value
  | option(name: Text, attached: Text?)  // `--channel=4` and `-c4` have a value attached.
  | ambiguous(List<Text>)
  | unknown_option

// How many real options a word may stand for. A name that's typed in full stands for itself alone.
pub spec fn match_count(names: [Text], word: Str, allows_abbreviations: Bool) -> Int {
  typed = word.cut('=').0
  if not word.starts_with("-") or word == "-" {
    0
  } else if names.has(word) or names.has(typed) {
    1
  } else if not word.starts_with("--") {
    names.count(name => name == word.first_chars(2) or name.starts_with(word))
  } else if allows_abbreviations {
    names.count(name => name.starts_with(typed))
  } else {
    0
  }
}

// This leaves out what argparse may take for a value: a negative number, or text with a space.
pub spec fn looks_like_option(word: Str) -> Bool {
  word.starts_with("-") and word != "-" and not word.has(' ') and not is_negative_number(word)
}

pub fn meaning_of(names: [Text], word: Str, allows_abbreviations: Bool) -> Meaning {
  claim (result is :option(_, _)) == (match_count(names, word, allows_abbreviations) == 1)
  claim (result is :ambiguous(_)) == (match_count(names, word, allows_abbreviations) > 1)
  claim if result is :option(name, _) { names.has(name) }
  claim if looks_like_option(word) { result is not :value }

  if not word.starts_with("-") or word == "-" { return :value }
  if names.has(word) { return :option(word, none) }
  (typed, attached) = word.cut('=')
  if names.has(typed) { return :option(typed, attached) }

  if word.starts_with("--") {
    return match look_up(names, typed, allows_abbreviations) {
      :found(name) => :option(name, attached)
      :ambiguous(matches) => :ambiguous(matches)
      :unknown => unmatched_meaning(names, word)
    }
  }

  // `-fo` may be `-f` with a value or the start of `-force`, even if abbreviations are turned off.
  letter = word.first_chars(2)
  match only_match(names.filter(name => name == letter or name.starts_with(word))) {
    :found(name) => :option(name, if name == letter { word.strip_prefix(letter) } else { none })
    :ambiguous(matches) => :ambiguous(matches)
    :unknown => unmatched_meaning(names, word)
  }
}

fn unmatched_meaning(names: [Text], word: Str) -> Meaning {
  is_number = is_negative_number(word) and not names.any(name => is_negative_number(name))
  if is_number or word.has(' ') { :value } else { :unknown_option }
}

// argparse only knows the forms -5, -.5 and -1.5, in any alphabet's digits.
fn is_negative_number(word: Str) -> Bool {
  claim if result { word.size > 1 and word[1] is '0'..='9' | '.' | 128..=255 }

  number = word.strip_prefix("-") else return false
  (whole, fraction) = number.cut('.')
  last_part = fraction else whole
  not last_part.is_empty() and is_all_digits(whole) and is_all_digits(last_part)
}

// Testing the bytes first settles most words without a look in Unicode's tables.
fn is_all_digits(text: Str) -> Bool {
  text.bytes.all(byte => byte.is_digit() or byte >= 128)
    and text.char_list().all(mark => unicode.is_digit(mark))
}
