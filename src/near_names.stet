// Which real names someone may have meant.

// Returns those that tie for closest, or nothing if none is close.
pub fn closest(typed: Str, known: [Text]) -> List<Text> {
  scored = known.filter_map(name => gap(plain(typed), plain(name)).map(size => (size, name)))
  least = scored.map(((size, _)) => size).min()
  scored.filter(((size, _)) => size == least).map(((_, name)) => name)
}

fn plain(name: Str) -> Text {
  name.trim_suffix(".py").lower_ascii().replace("_", "-").trim_start_chars("-")
}

fn gap(typed: Str, name: Str) -> Int? {
  if typed == name { return 0 }

  // On air, mute for unmute or studio 5 for studio 4 is worse than no suggestion at all.
  if are_opposites(typed, name) or digits_of(typed) != digits_of(name) { return none }

  // About one slip in four letters is a typo. Failing that, a name may have grown or shrunk.
  shorter = min(typed.size, name.size)
  slips = edit_distance(typed.char_list(), name.char_list())
  if slips <= (shorter + 1) / 4 { return slips }
  is_resized = shorter >= 3 and (name.starts_with(typed) or typed.starts_with(name))
  if is_resized { typed.size } else { none }
}

// A slip adds, drops or changes a letter, or swaps two neighbors.
fn edit_distance(first: [Char], second: [Char]) -> Int {
  // slips[i][j] is the distance between first[..i] and second[..j].
  var slips = List.filled_by(first.size + 1, i => List.filled_by(second.size + 1, j => max(i, j)))
  for i, ours in first {
    for j, theirs in second {
      changed = slips[i][j] + if ours == theirs { 0 } else { 1 }
      var best = min(changed, min(slips[i][j + 1], slips[i + 1][j]) + 1)
      if i > 0 and j > 0 and ours == second[j - 1] and theirs == first[i - 1] {
        best = min(best, slips[i - 1][j - 1] + 1)
      }

      slips[i + 1][j + 1] = best
    }
  }

  slips[first.size][second.size]
}

// Swapping one of these for its partner reverses a name's meaning.
const opposite_parts: List<(Text, Text)> = [
  ("no-", ""),
  ("no", ""),
  ("non-", ""),
  ("un", ""),
  ("dis", ""),
  ("de", ""),
  ("in", ""),
  ("out", ""),
  ("in", "ex"),
  ("in", "de"),
  ("in", "out"),
  ("en", "de"),
  ("en", "dis"),
  ("min", "max"),
  ("on", "off"),
]

fn are_opposites(first: Str, second: Str) -> Bool {
  opposite_parts.any(
    ((one, other)) => differ_by(first, second, one, other) or differ_by(first, second, other, one)
  )
}

// Whether `second` is `first` with one of its `removed` parts changed to `added`.
fn differ_by(first: [u8], second: [u8], removed: [u8], added: [u8]) -> Bool {
  for at in 0..=min(first.size, second.size) {
    if first[..at] != second[..at] { break }
    rest = first[at..].strip_prefix(removed) else continue
    if second[at..].strip_prefix(added) == rest { return true }
  }

  false
}

fn digits_of(name: Str) -> List<u8> { name.bytes.filter(byte => byte.is_digit()) }
