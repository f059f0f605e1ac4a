// Reads each script, and looks into the given files that it imports and the reader doesn't follow.
// One of those may parse the command line too, or change a file that is followed.
import ./catalog { Script }
import ./reader { Doubts, Import, Reading }
import ./sources { Sources }

pub fn read_scripts(sources: Sources) -> List<Script> {
  var modules = Modules { sources }, scripts = List<Script>(), unread = List<Script>()
  var seen = Map<(Int, Int, Text), List<Size>>()
  for index, file in sources.files {
    if not file.is_script { continue }
    if file.source is none {
      unread.push(Script { path: file.path, reading: unreadable(file.path) })
      continue
    }

    // A link to a script mustn't be its rival, unless it's a hard link that imports other options.
    reading = modules.read_script(index)
    edit twins = seen.get_or_insert(file.identity, [])
    if twins.any(twin => scripts[twin].reading == reading) { continue }
    twins.push(scripts.size)
    scripts.push(Script { path: file.path, reading })
  }

  scripts + unread
}

fn unreadable(name: Str) -> Reading {
  if name.ends_with(".py") { :unverified("it {reader.why_unreadable}") } else { :unreadable }
}

// An import of one file. Its `path` is the name that's taken from the file, or empty for all of
// them.
data Visit { file: Size, member: Import }

type Modules { sources: Sources, visited: Map<Visit, reader.Study> = Map() }

fn Modules.read_script(edit self, script: Size, take doubts: Doubts = Doubts {}) -> Reading {
  loop {
    var study = reader.study_script(edit @sources, script, doubts)
    visits = if study.reading is :understood(_) {
      @reach(script, @visits(study.imports))
    } else {
      []
    }

    used = Set.of(visits.filter(visit => visit.member.is_used).map(visit => visit.file))
    study.doubts.unfollowed.extend(
      study.followed.filter(found => found.file is some(file) and used.has(file))
    )
    if visits.any(visit => not visit.member.is_late and @visited[visit].changes_path) {
      study.doubts.is_order_unknown = true
    }

    if study.doubts == doubts { return @objection(visits) else study.reading }
    doubts = study.doubts
  }
}

fn Modules.objection(self, visits: [Visit]) -> Reading? {
  visit = try visits.first_where(each => @visited[each].reading is not :no_parser)
  Reading.unverified(
    "it imports {@sources.files[visit.file].path}, which may use the command line too"
  )
}

// Studies these visits and all that they lead to, and returns them.
fn Modules.reach(edit self, script: Size, take waiting: List<Visit>) -> List<Visit> {
  var seen = Set<Visit>()
  while waiting.pop() is some(visit) {
    if visit.file == script or @sources.files[visit.file].source is none or not seen.add(visit) {
      continue
    }

    if not @visited.has(visit) {
      @visited[visit] = reader.study_module(edit @sources, visit.file, visit.member)
    }

    waiting.append(@visits(@visited[visit].imports))
  }

  seen.keys()
}

// In a.b.c, each of a, a.b and a.b.c may be a file.
fn Modules.visits(self, imports: Set<Import>) -> List<Visit> {
  var visits = List<Visit>()
  for each in imports {
    parts = each.path.split('.').filter(part => not part.is_empty())
    for end in 1..=parts.size {
      files = @sources.answering_to(parts[..end].join("."))
      member = Import { ..each, path: if each.is_used { parts.get(end) else "" } else { "" } }
      visits.append(files.map(file => Visit { file, member }))
    }
  }

  visits
}
