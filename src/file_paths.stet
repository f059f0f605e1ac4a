// Takes apart and compares paths as text, without looking at the disk.

pub fn file_name(path: Str) -> Str { path.cut_last('/').1 else path }

pub fn folder_of(path: Str) -> Str {
  if path.has('/') { path.cut_last('/').0 } else { "" }
}

pub fn folders_above(path: Str) -> List<Text> {
  parts = folder_of(path).split('/').list()
  List.filled_by(parts.size, last => parts[..last + 1].join("/"))
}

// How many names two paths end with in common, and whether both go on, with different folders.
pub data Overlap { size: Int, then_differs: Bool }

pub fn overlap_of(first: Str, second: Str) -> Overlap {
  (ours, theirs) = (last_names(first), last_names(second))
  shorter = min(ours.size, theirs.size)
  var size = 0
  while size < shorter and ours[size] == theirs[size] { size += 1 }
  Overlap { size, then_differs: size < shorter }
}

// From the end, as far as a . or .., since nobody knows which folder the reader is in.
fn last_names(path: Str) -> List<Str> {
  var names = path.split('/').list().reversed()
  if names.find_where(name => name is "" | "." | "..") is some(stop) { names.truncate(stop) }
  names
}
