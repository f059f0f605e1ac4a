// Follows each script's imports into the other files that were given, since a module may parse or
// change the command line too.
import ./catalog { Script }
import ./reader { Import, Reading }

pub data SourceFile { path: Text, source: List<u8>, is_script: Bool }

pub fn read_scripts(files: [SourceFile]) -> List<Script> {
  var modules = Modules(files), scripts = List<Script>()
  for index, file in files {
    if file.is_script {
      scripts.push(Script { path: file.path, reading: modules.read_script(index) })
    }
  }

  scripts
}

// An import of one file. Its `path` is the name that's taken from the file, or empty for all of
// them.
data Visit { file: Size, member: Import }

type Modules {
  files: [SourceFile],
  by_name: Map<Text, List<Size>>,
  visited: Map<Visit, reader.Study> = Map(),
}

// A script may put any folder in sys.path, so tv/lib/cli.py answers to cli, lib.cli and tv.lib.cli.
fn Modules.new(files: [SourceFile]) -> Modules {
  var by_name = Map<Text, List<Size>>()
  for index, file in files {
    stem = file.path.strip_suffix(".py") else continue
    parts = stem.trim_suffix("/__init__").split('/').list()
    for start in 0..parts.size {
      by_name.get_or_insert(parts[start..].join("."), []).push(index)
    }
  }

  Modules { files, by_name }
}

fn Modules.read_script(edit self, script: Size) -> Reading {
  study = reader.study_script(@files[script].source)
  if study.reading is not :understood(_) { return study.reading }
  var waiting = @visits(study.imports), seen = Set<Visit>()
  while waiting.pop() is some(visit) {
    if visit.file == script or not seen.add(visit) { continue }
    file = @files[visit.file]
    found =
      copy @visited.get_or_insert_by(visit, () => reader.study_module(file.source, visit.member))
    if found.reading is not :no_parser {
      return :unverified("it imports {file.path}, which may use the command line too")
    }

    waiting.append(@visits(found.imports))
  }

  study.reading
}

// In a.b.c, each of a, a.b and a.b.c may be a file.
fn Modules.visits(self, imports: Set<Import>) -> List<Visit> {
  var visits = List<Visit>()
  for each in imports {
    parts = each.path.split('.').filter(part => not part.is_empty())
    for end in 1..=parts.size {
      files = @by_name.get(parts[..end].join(".")) else continue
      member = Import { ..each, path: if each.is_used { parts.get(end) else "" } else { "" } }
      visits.append(files.map(file => Visit { file, member }))
    }
  }

  visits
}
