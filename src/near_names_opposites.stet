// Whether two names that are spelled alike mean the opposite of each other.
part of near_names

// How the first side of a pair stands in a name.
type Form =
  | part        // It's a word or part of one, as en is in enable.
  | negation    // It's a word that negates the next one.
  | whole_word  // It's listed whole, since its other side would pass for the same word cut short.

// Swapping one side for the other reverses a name's meaning.
table Pair        | one: Str  | other: Str | form: Form {
  no_word         | "no-"     | ""         | :negation
  non_word        | "non-"    | ""         | :negation
  no_prefix       | "no"      | ""         | :part
  un_prefix       | "un"      | ""         | :part
  dis_prefix      | "dis"     | ""         | :part
  de_prefix       | "de"      | ""         | :part
  in_prefix       | "in"      | ""         | :part
  out_prefix      | "out"     | ""         | :part
  in_ex           | "in"      | "ex"       | :part
  in_de           | "in"      | "de"       | :part
  in_out          | "in"      | "out"      | :part
  en_de           | "en"      | "de"       | :part
  en_dis          | "en"      | "dis"      | :part
  min_max         | "min"     | "max"      | :part
  on_off          | "on"      | "off"      | :part
  start_stop      | "start"   | "stop"     | :part
  show_hide       | "show"    | "hide"     | :part
  upload_download | "upload"  | "download" | :part
  open_close      | "open"    | "close"    | :part
  add_remove      | "add"     | "remove"   | :part
  pause_resume    | "pause"   | "resume"   | :part
  without_with    | "without" | "with"     | :whole_word
}

const negations: List<Text> =
  Pair.all.filter(pair => pair.form is :negation).map(pair => "{pair.one.trim_suffix("-")}")

fn is_negation(word: Str) -> Bool { negations.has(word) }

fn are_opposites(first: Str, second: Str) -> Bool {
  (ours, theirs) = (first.replace(".", "-"), second.replace(".", "-"))

  // No pair is one slip apart.
  slips_between(ours, theirs) > 1 and (is_reversed_in(ours, theirs) or is_reversed_in(theirs, ours))
}

// Whether `first` has the left side of a pair where `second` has the right.
fn is_reversed_in(first: Str, second: Str) -> Bool {
  if Pair.all.any(pair => differ_by(first, second, pair.one, pair.other)) { return true }
  var start = 0
  for word in first.split('-') {
    place = Place { before: first[..start], word, after: first[start + word.size..] }
    if place.is_swapped_in(second) or place.is_negation_lost_in(second) { return true }
    start += word.size + 1
  }

  false
}

// One word of a name, with the rest of the name around it.
data Place { before: Str, word: Str, after: Str }

fn Place.name(self) -> Text { "{@before}{@word}{@after}" }

fn Place.is_swapped_in(self, second: Str) -> Bool {
  theirs = second.split('-').list()
  for pair in Pair.all {
    for rival in theirs.filter(each => pair.turns(@word, each)) {
      name = @name()
      if not (pair.is_kept_in(theirs) or theirs.has(@word) or name.split('-').has(rival)) {
        return true
      }

      // A name may have both, as start-stop and un-mute do. Then it depends on where they stand.
      if not is_resized(name, second)
          and slips_between("{@before}{rival}{@after}", second) < slips_between(name, second) {
        return true
      }
    }
  }

  false
}

// Whether its first side is one of these words. One negation is as good as another.
fn Pair.is_kept_in(self, words: [Str]) -> Bool {
  words.has(@one) or (is_negation(@one) and words.any(word => is_negation(word)))
}

fn Pair.turns(self, word: Str, rival: Str) -> Bool {
  match @form {
    :part => is_part_swapped(word, rival, @one, @other)
    :whole_word => word == @one and rival == @other
    :negation => false  // It has no rival word, so `is_negation_lost_in` looks for it.
  }
}

// If the part begins the word, the rest only has to be alike, as in excluded and include.
fn is_part_swapped(word: Str, rival: Str, one: Str, other: Str) -> Bool {
  // A word that's cut short isn't reversed, as time is for timeout.
  if word.starts_with(rival) { return false }
  if differ_by(word, rival, one, other) { return true }
  turned = "{other}{word.strip_prefix(one) else return false}"
  rival.starts_with(other)
    and spelling_gap(turned, rival) is not none
    and slips_between(turned, rival) < slips_between(word, rival)
}

// As a last word, "no" is a number. And feed-no-audio doesn't negate feed.
fn Place.is_negation_lost_in(self, second: Str) -> Bool {
  if not is_negation(@word) or @after.is_empty() or is_resized(@name(), second) { return false }

  // It may be mistyped, or run together with another word.
  may_be_kept = second.split('-').any(
    each => negations.any(negation => each.starts_with(negation))
      or each.ends_with(@word)
      or slips_between(each, @word) <= 1
  )

  saved = slips_between(@name(), second) - slips_between("{@before}{@after[1..]}", second)
  not may_be_kept or saved > @word.size
}

// Whether `second` is `first` with one of its `removed` parts changed to `added`.
fn differ_by(first: [u8], second: [u8], removed: [u8], added: [u8]) -> Bool {
  for at in 0..=min(first.size, second.size) {
    if first[..at] != second[..at] { break }
    rest = first[at..].strip_prefix(removed) else continue
    if second[at..].strip_prefix(added) == rest { return true }
  }

  false
}
