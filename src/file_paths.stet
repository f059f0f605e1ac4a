// Takes apart and compares paths as text, without looking at the disk.

pub fn file_name(path: Str) -> Str { path.cut_last('/').1 else path }

pub fn folder_of(path: Str) -> Str {
  if path.has('/') { path.cut_last('/').0 } else { "" }
}

pub fn folders_above(path: Str) -> List<Text> {
  parts = folder_of(path).split('/').list()
  List.filled_by(parts.size, last => parts[..last + 1].join("/"))
}

// How many names the two paths end with in common.
pub fn shared_ending(first: Str, second: Str) -> Int {
  (ours, theirs) = (last_names(first), last_names(second))
  var count = 0
  while count < min(ours.size, theirs.size) and ours[count] == theirs[count] { count += 1 }
  count
}

// From the end, as far as a . or .., since nobody knows which folder the reader is in.
pub fn last_names(path: Str) -> List<Str> {
  var names = path.split('/').list().reversed()
  if names.find_where(name => name is "" | "." | "..") is some(stop) { names.truncate(stop) }
  names
}
