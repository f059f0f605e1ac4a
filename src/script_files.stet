// Reads the Python files that the command line names, and those in the folders that it names.
import io
import ./catalog { Catalog }
import ./file_paths { file_name, folder_of }
import ./studies
import ./sources { SourceFile, Sources }

pub fn load(places: [Path], libraries: [Path]) -> Catalog {
  for folder in libraries {
    stat = io.stat(folder) else fail io.error(folder, :missing)
    if stat.kind is not :folder { fail io.error(folder, :not_folder) }
  }

  var files = List<SourceFile>()
  for at, place in places + libraries {
    for (path, location) in python_files(place, places) {
      files.push(read_file(path, location, at < places.size))
    }
  }

  Catalog(studies.read_scripts(Sources(files, libraries.map(folder => io.real_path(folder)))))
}

fn read_file(path: Path, location: Str, is_script: Bool) -> SourceFile {
  unread = SourceFile {
    path: path.display(),
    location,
    home: folder_of(location),
    identity: (0, 0, location),
    source: none,
    is_script,
  }

  file = io.open(path) catch io.Error { reason: :denied, .. } { return unread }
  stat = file.stat()

  // A pipe has no real path.
  target = io.real_path(path) catch io.Error { reason: :missing, .. } { location }
  SourceFile {
    ..unread,
    home: folder_of(target),
    identity: (stat.device, stat.inode, file_name(location)),
    source: file.read_all(),
  }
}

// Returns each file's path and location.
fn python_files(place: Path, places: [Path]) -> List<(Path, Text)> {
  if io.stat(place)?.kind is not some(:folder) { return [(place, location_of(place, places))] }
  folder = io.real_path(place)
  io
    .walk(place, enter: below => may_hold_scripts(file_name(below)))
    .filter(entry => is_python(entry))
    .map(entry => (entry.path, "{folder}/{entry.name}"))
}

// The folder of a file that's named by itself may not be looked at. So where a link lies can only
// be learned from a file that's named beside it.
fn location_of(file: Path, places: [Path]) -> Text {
  if is_plain_file(file) { return io.real_path(file) }
  name = file.display()
  neighbor = places.first_where(
    other => folder_of(other.display()) == folder_of(name) and is_plain_file(other)
  ) else return name
  "{folder_of(io.real_path(neighbor))}/{file_name(name)}"
}

fn is_plain_file(path: Path) -> Bool { io.stat_no_follow(path)?.kind is some(:file) }

fn may_hold_scripts(folder: Str) -> Bool {
  not folder.starts_with(".") and folder is not "__pycache__" | "venv" | "site-packages"
}

fn is_python(entry: io.WalkEntry) -> Bool {
  name = file_name(entry.name)
  if name.starts_with(".") or (name.has('.') and not name.ends_with(".py")) { return false }

  // What can't be looked at may be a script too.
  (io.stat(entry.path)?.kind is some(:file)
      and (name.ends_with(".py")
        or has_python_shebang(entry.path))) catch io.Error { reason: :denied, .. } {
    true
  }
}

fn has_python_shebang(path: Path) -> Bool {
  var start = [u8(0); 256]  // Linux reads no more of a #! line.
  size = io.open(path).read_at(0, edit start)
  line = start[..size].cut('\n').0
  line.starts_with("#!") and ["python", "pypy", "uv run"].any(program => line.contains(program))
}
