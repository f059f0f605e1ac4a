// Reads the Python files that the command line names, and those in the folders that it names.
import io
import ./catalog { Catalog, Script }
import ./imports { SourceFile }
import ./reader { Reading }

pub fn load(places: [Path], libraries: [Path]) -> Catalog {
  for folder in libraries {
    stat = io.stat(folder) else fail io.error(folder, :missing)
    if stat.kind is not :folder { fail io.error(folder, :not_folder) }
  }

  var files = List<SourceFile>(), unread = List<Script>(), seen = Set<(Int, Int, Text)>()
  for at, place in places + libraries {
    is_script = at < places.size
    for path in script_paths(place) {
      name = path.display()
      file = io.open(path) catch io.Error { reason: :denied, .. } {
        if is_script {
          unread.push(Script { path: name, reading: unreadable(name) })
        }

        continue
      }

      // A script that's named twice, perhaps once through its folder, mustn't be its own rival.
      stat = file.stat()
      if seen.add((stat.device, stat.inode, catalog.file_name(name))) {
        files.push(SourceFile { path: name, source: file.read_all(), is_script })
      }
    }
  }

  Catalog(imports.read_scripts(files) + unread)
}

fn unreadable(name: Str) -> Reading {
  if name.ends_with(".py") { :unverified("it {reader.why_unreadable}") } else { :unreadable }
}

fn script_paths(place: Path) -> List<Path> {
  if io.stat(place)?.kind is not some(:folder) { return [place] }
  io
    .walk(place, enter: below => may_hold_scripts(catalog.file_name(below)))
    .filter(entry => is_python(entry))
    .map(entry => entry.path)
}

fn may_hold_scripts(folder: Str) -> Bool {
  not folder.starts_with(".") and folder is not "__pycache__" | "venv" | "site-packages"
}

fn is_python(entry: io.WalkEntry) -> Bool {
  name = catalog.file_name(entry.name)
  if name.starts_with(".") or (name.has('.') and not name.ends_with(".py")) { return false }

  // What can't be looked at may be a script too.
  (io.stat(entry.path)?.kind is some(:file)
      and (name.ends_with(".py")
        or has_python_shebang(entry.path))) catch io.Error { reason: :denied, .. } {
    true
  }
}

fn has_python_shebang(path: Path) -> Bool {
  var start = [u8(0); 256]  // Linux reads no more of a #! line.
  size = io.open(path).read_at(0, edit start)
  line = start[..size].cut('\n').0
  line.starts_with("#!") and ["python", "pypy", "uv run"].any(program => line.contains(program))
}
