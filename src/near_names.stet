// Which real names someone may have meant.
part near_names_opposites

// Returns those that tie for closest, or nothing if none is close.
pub fn closest(typed: Str, known: [Text]) -> List<Text> {
  scored = known.filter_map(name => gap(plain(typed), plain(name)).map(size => (size, name)))
  least = scored.map(((size, _)) => size).min()
  scored.filter(((size, _)) => size == least).map(((_, name)) => name)
}

fn plain(name: Str) -> Text {
  name.trim_suffix(".py").lower_ascii().replace("_", "-").trim_start_chars("-")
}

fn gap(typed: Str, name: Str) -> Int? {
  if typed == name { return 0 }

  // On air, mute for unmute or studio 5 for studio 4 is worse than no suggestion at all.
  if digits_of(typed) != digits_of(name) { return none }
  size = try spelling_gap(typed, name)
  if are_opposites(typed, name) { none } else { size }
}

// About one slip in four letters is a typo. Failing that, a name may have grown or shrunk.
fn spelling_gap(typed: Str, name: Str) -> Int? {
  shorter = min(typed.size, name.size)
  slips = slips_between(typed, name)
  if slips <= (shorter + 1) / 4 { return slips }
  if shorter >= 3 and is_resized(typed, name) { typed.size } else { none }
}

fn is_resized(first: Str, second: Str) -> Bool {
  first.starts_with(second) or second.starts_with(first)
}

fn slips_between(first: Str, second: Str) -> Int {
  edit_distance(first.char_list(), second.char_list())
}

// A slip adds, drops or changes a letter, or swaps two neighbors.
fn edit_distance(first: [Char], second: [Char]) -> Int {
  // slips[i][j] is the distance between first[..i] and second[..j].
  var slips = List.filled_by(first.size + 1, i => List.filled_by(second.size + 1, j => max(i, j)))
  for i, ours in first {
    for j, theirs in second {
      changed = slips[i][j] + if ours == theirs { 0 } else { 1 }
      var best = min(changed, min(slips[i][j + 1], slips[i + 1][j]) + 1)
      if i > 0 and j > 0 and ours == second[j - 1] and theirs == first[i - 1] {
        best = min(best, slips[i - 1][j - 1] + 1)
      }

      slips[i + 1][j + 1] = best
    }
  }

  slips[first.size][second.size]
}

fn digits_of(name: Str) -> List<u8> { name.bytes.filter(byte => byte.is_digit()) }
