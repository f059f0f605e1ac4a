// Whether two names that are spelled alike mean the opposite of each other.
part of near_names

// Swapping one of these for its partner reverses a name's meaning.
const opposite_parts: List<(Text, Text)> = [
  ("no-", ""),
  ("no", ""),
  ("non-", ""),
  ("un", ""),
  ("dis", ""),
  ("de", ""),
  ("in", ""),
  ("out", ""),
  ("in", "ex"),
  ("in", "de"),
  ("in", "out"),
  ("en", "de"),
  ("en", "dis"),  // As in enable and disable.
  ("min", "max"),
  ("on", "off"),
  ("start", "stop"),
  ("show", "hide"),
  ("upload", "download"),
  ("open", "close"),
  ("add", "remove"),
  ("pause", "resume"),
]

fn are_opposites(first: Str, second: Str) -> Bool {
  (ours, theirs) = (first.replace(".", "-"), second.replace(".", "-"))

  // No pair is one slip apart.
  slips_between(ours, theirs) > 1 and (is_reversed_in(ours, theirs) or is_reversed_in(theirs, ours))
}

// Whether `first` has the left side of a pair where `second` has the right.
fn is_reversed_in(first: Str, second: Str) -> Bool {
  if opposite_parts.any(((one, other)) => differ_by(first, second, one, other)) { return true }
  var start = 0
  for word in first.split('-') {
    place = Place { before: first[..start], word, after: first[start + word.size..] }
    if place.is_swapped_in(second) or place.is_negation_lost_in(second) { return true }
    start += word.size + 1
  }

  false
}

// One word of a name, with the rest of the name around it.
data Place { before: Str, word: Str, after: Str }

fn Place.name(self) -> Text { "{@before}{@word}{@after}" }

fn Place.is_swapped_in(self, second: Str) -> Bool {
  theirs = second.split('-').list()
  for (one, other) in opposite_parts {
    for rival in theirs.filter(each => turns_into(@word, each, one, other)) {
      name = @name()
      has_part = theirs.has(one) or (one == "no" and theirs.has("non"))
      if not (has_part or theirs.has(@word) or name.split('-').has(rival)) { return true }

      // A name may have both, as start-stop and un-mute do. Then it depends on where they stand.
      if not is_resized(name, second)
          and slips_between("{@before}{rival}{@after}", second) < slips_between(name, second) {
        return true
      }
    }
  }

  false
}

// If the part begins the word, the rest only has to be alike, as in excluded and include.
fn turns_into(word: Str, rival: Str, one: Str, other: Str) -> Bool {
  // A word that's cut short isn't reversed, as time is for timeout.
  if word.starts_with(rival) { return word == "without" and rival == "with" }
  if differ_by(word, rival, one, other) { return true }
  turned = "{other}{word.strip_prefix(one) else return false}"
  rival.starts_with(other)
    and spelling_gap(turned, rival) is not none
    and slips_between(turned, rival) < slips_between(word, rival)
}

// As a last word, "no" is a number. And feed-no-audio doesn't negate feed.
fn Place.is_negation_lost_in(self, second: Str) -> Bool {
  if @word is not "no" | "non" or @after.is_empty() or is_resized(@name(), second) { return false }

  // It may be mistyped, or run together with another word.
  may_be_kept = second.split('-')
    .any(each => each.starts_with("no") or each.ends_with(@word) or slips_between(each, @word) <= 1)

  saved = slips_between(@name(), second) - slips_between("{@before}{@after[1..]}", second)
  not may_be_kept or saved > @word.size
}

// Whether `second` is `first` with one of its `removed` parts changed to `added`.
fn differ_by(first: [u8], second: [u8], removed: [u8], added: [u8]) -> Bool {
  for at in 0..=min(first.size, second.size) {
    if first[..at] != second[..at] { break }
    rest = first[at..].strip_prefix(removed) else continue
    if second[at..].strip_prefix(added) == rest { return true }
  }

  false
}
