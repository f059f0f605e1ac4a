// Studies each script with the reader, and then the given files that it imports but the reader
// doesn't follow. One of those may parse the command line too, or change a file that is followed.
import ./catalog { Script }
import ./file_paths { folder_of }
import ./reader { Restrictions, Import, Reading, Study }
import ./sources { Sources }

pub fn read_scripts(sources: Sources) -> List<Script> {
  var studies = Studies { sources }, scripts = List<Script>(), unread = List<Script>()
  var seen = Map<(Int, Int, Text), List<Size>>()
  for index, file in sources.files {
    if not file.is_script { continue }
    if file.source is none {
      unread.push(Script {
        path: file.path,
        location: file.location,
        reading: unreadable(file.path),
      })

      continue
    }

    // A link to a script mustn't be its rival, unless it's a hard link that imports other options.
    study = studies.read_script(index)
    edit twins = seen.get_or_insert(file.identity, [])
    if twins.any(twin => scripts[twin].reading == study.reading) { continue }
    twins.push(scripts.size)
    scripts.push(Script {
      path: file.path,
      location: file.location,
      reading: study.reading,
      has_relative_import: study.has_relative_import,
    })
  }

  scripts + unread
}

fn unreadable(name: Str) -> Reading {
  if name.ends_with(".py") { :unverified("it {reader.why_unreadable}") } else { :unreadable }
}

// An import of one file. Its `path` is the name that's taken from the file, or empty for all of
// them.
data Visit { file: Size, member: Import }

type Studies { sources: Sources, visited: Map<Visit, reader.Study> = Map() }

// What a module only may do is judged more closely if it's studied by itself. That serves a script
// whose options are all its own.
fn Studies.read_script(edit self, script: Size) -> Study {
  study = @study_script(script, Restrictions {})
  if study.is_precaution and not study.followed.is_empty() {
    alone = @study_script(script, Restrictions { follows_nothing: true })
    if alone.reading is :understood(_) { return alone }
  }

  study
}

fn Studies.study_script(edit self, script: Size, take restrictions: Restrictions) -> Study {
  loop {
    var study = reader.study_script(edit @sources, script, restrictions)
    if study.reading is :understood(_) and study.restrictions == restrictions {
      @allow_for_unfollowed(script, edit study)
    }

    if study.restrictions == restrictions or study.reading is :no_parser { return study }
    restrictions = study.restrictions
  }
}

fn Studies.allow_for_unfollowed(edit self, script: Size, edit study: Study) {
  imported = @reach(script, study, @visits(study.imports))
  for visit in imported + @reach(script, study, @possible_visits(script, study, imported)) {
    if visit.member.is_late { continue }
    if study.followed.get(visit.file) is some(found) { study.restrictions.unfollowed.add(found) }
    if @visited[visit].changes_path { study.restrictions.is_order_unknown = true }
  }

  if @objection(imported) is some(reading) { study.reading = reading }
}

// No import names these files, but they may be loaded: by `python -m`, or as plugins.
fn Studies.possible_visits(
  edit self,
  script: Size,
  study: Study,
  imported: [Visit],
) -> List<Visit> {
  loading = Import { path: "", is_used: false, is_late: false }
  var visits = @sources.inits_around(folder_of(@sources.files[script].location))
    .map(file => Visit { file, member: loading })
  if study.loads_any_file or imported.any(visit => @visited[visit].loads_any_file) {
    for file in 0..@sources.files.size {
      visit = Visit { file, member: loading }
      @study_once(visit)
      if @visited[visit].reading is :no_parser { visits.push(visit) }
    }
  }

  visits
}

fn Studies.objection(self, visits: [Visit]) -> Reading? {
  visit = try visits.first_where(each => @visited[each].reading is not :no_parser)
  Reading.unverified(
    "it imports {@sources.files[visit.file].path}, which may use the command line too"
  )
}

// Returns these visits and all that they lead to, but for those that the script's study covers.
fn Studies.reach(edit self, script: Size, study: Study, take waiting: List<Visit>) -> List<Visit> {
  var seen = Set<Visit>()
  while waiting.pop() is some(visit) {
    if visit.file == script or @sources.files[visit.file].source is none { continue }
    @study_once(visit)
    if study.followed.has(visit.file) and not @visited[visit].has_member { continue }
    if seen.add(visit) { waiting.append(@visits(@visited[visit].imports)) }
  }

  seen.keys()
}

fn Studies.study_once(edit self, visit: Visit) {
  if not @visited.has(visit) {
    @visited[visit] = reader.study_module(edit @sources, visit.file, visit.member)
  }
}

// In a.b.c, each of a, a.b and a.b.c may be a file.
fn Studies.visits(self, imports: Set<Import>) -> List<Visit> {
  var visits = List<Visit>()
  for each in imports {
    parts = each.path.split('.').filter(part => not part.is_empty())
    for end in 1..=parts.size {
      files = @sources.answering_to(parts[..end].join("."))
      member = Import { ..each, path: if each.is_used { parts.get(end) else "" } else { "" } }
      visits.append(files.map(file => Visit { file, member }))
    }
  }

  visits
}
