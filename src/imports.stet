// Follows each script's imports into the other files that were given, since a module may parse or
// change the command line too.
import ./catalog { Script }
import ./reader { Import, Reading }
import ./sources { Sources }

pub fn read_scripts(sources: Sources) -> List<Script> {
  var modules = Modules { sources }, scripts = List<Script>(), unread = List<Script>()
  var seen = Map<(Int, Int, Text), List<Size>>()
  for index, file in sources.files {
    if not file.is_script { continue }
    if file.source is none {
      unread.push(Script { path: file.path, reading: unreadable(file.path) })
      continue
    }

    // A link to a script mustn't be its rival, unless it's a hard link that imports other options.
    reading = modules.read_script(index)
    edit twins = seen.get_or_insert(file.identity, [])
    if twins.any(twin => scripts[twin].reading == reading) { continue }
    twins.push(scripts.size)
    scripts.push(Script { path: file.path, reading })
  }

  scripts + unread
}

fn unreadable(name: Str) -> Reading {
  if name.ends_with(".py") { :unverified("it {reader.why_unreadable}") } else { :unreadable }
}

// An import of one file. Its `path` is the name that's taken from the file, or empty for all of
// them.
data Visit { file: Size, member: Import }

type Modules { sources: read Sources, visited: Map<Visit, reader.Study> = Map() }

fn Modules.read_script(edit self, script: Size) -> Reading {
  study = reader.study_script(@sources.files[script].source else panic("it was read"))
  if study.reading is not :understood(_) { return study.reading }
  var waiting = @visits(study.imports), seen = Set<Visit>()
  while waiting.pop() is some(visit) {
    if visit.file == script or not seen.add(visit) { continue }
    file = @sources.files[visit.file]
    source = file.source else continue
    found = copy @visited.get_or_insert_by(visit, () => reader.study_module(source, visit.member))
    if found.reading is not :no_parser {
      return :unverified("it imports {file.path}, which may use the command line too")
    }

    waiting.append(@visits(found.imports))
  }

  study.reading
}

// In a.b.c, each of a, a.b and a.b.c may be a file.
fn Modules.visits(self, imports: Set<Import>) -> List<Visit> {
  var visits = List<Visit>()
  for each in imports {
    parts = each.path.split('.').filter(part => not part.is_empty())
    for end in 1..=parts.size {
      files = @sources.answering_to(parts[..end].join("."))
      member = Import { ..each, path: if each.is_used { parts.get(end) else "" } else { "" } }
      visits.append(files.map(file => Visit { file, member }))
    }
  }

  visits
}
