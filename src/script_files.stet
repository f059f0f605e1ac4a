// Reads the scripts that the command line names, and those in the folders that it names.
import io
import ./catalog { Catalog, Script }
import ./imports { SourceFile }

pub fn load(places: [Path]) -> Catalog {
  var files = List<SourceFile>(), unread = List<Script>(), seen = Set<(Int, Int, Text)>()
  for place in places {
    for path in script_paths(place) {
      name = path.display()
      file = io.open(path) catch io.Error { reason: :denied, .. } {
        reason = "it may not be read, or is a link that leads out of its folder"
        unread.push(Script { path: name, reading: :unverified(reason) })
        continue
      }

      // A script that's named twice, perhaps once through its folder, mustn't be its own rival.
      stat = file.stat()
      if seen.add((stat.device, stat.inode, catalog.file_name(name))) {
        files.push(SourceFile { path: name, source: file.read_all() })
      }
    }
  }

  Catalog(imports.read_scripts(files) + unread)
}

fn script_paths(place: Path) -> List<Path> {
  if io.stat(place)?.kind is not some(:folder) { return [place] }
  io
    .walk(place, enter: below => may_hold_scripts(catalog.file_name(below)))
    .filter(entry => is_script(entry))
    .map(entry => entry.path)
}

fn may_hold_scripts(folder: Str) -> Bool {
  not folder.starts_with(".") and folder is not "__pycache__" | "venv" | "site-packages"
}

fn is_script(entry: io.WalkEntry) -> Bool {
  name = catalog.file_name(entry.name)
  if name.starts_with(".") or (name.has('.') and not name.ends_with(".py")) { return false }

  has_extension = name.ends_with(".py")
  (io.stat(entry.path)?.kind is some(:file)
      and (has_extension
        or has_python_shebang(entry.path))) catch io.Error { reason: :denied, .. } {
    has_extension
  }
}

fn has_python_shebang(path: Path) -> Bool {
  var start = [u8(0); 256]  // Linux reads no more of a #! line.
  size = io.open(path).read_at(0, edit start)
  line = start[..size].cut('\n').0
  line.starts_with("#!") and line.contains("python")
}
