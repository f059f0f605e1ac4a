// Works out which script `python -m` runs. A name may mean a file, or a package's __main__.py.
part of catalog

// `doubt` says why `python -m` may not run the script at that path.
pub data ModuleFile { path: Text, doubt: Text? = none }

// Returns none if no script has the name, since it may be one of Python's own modules.
pub fn Catalog.module_file(self, name: Str) -> ModuleFile? {
  stem = name.replace(".", "/")
  (file, package) = (@as_file(stem), @as_package(stem))
  if not (file.is_given() or package.is_given()) { return none }
  if package.fit() > file.fit() { return ModuleFile { path: package.path } }
  if file.fit() > 0 { return @file_or_package(name, stem, file, package) }
  path = if file.is_given() { file.path } else { package.path }
  ModuleFile { path, doubt: "no script's folders match {name}" }
}

// For when a file fits the name, and no package fits it better.
fn Catalog.file_or_package(
  self,
  name: Str,
  stem: Str,
  file: Meaning,
  package: Meaning,
) -> ModuleFile {
  // A path such as ./__main__.py doesn't show its package's name, but its location does.
  fit = file.fit()
  rivals = package.candidates.filter(
    main => main.fit() == fit or main.script.location.ends_with("/{package.path}")
  )

  package_wins = file.candidates.all(each => @loses_to_package(each.script, stem))
  if package_wins and rivals.is_empty() {
    doubt = "{name} is a package, and its __main__.py wasn't found"
    return ModuleFile { path: file.path, doubt }
  }

  // A tie between scripts of one name gets its own reason, when the command is judged.
  winner = if package_wins { package } else { file }
  if winner.is_tied() { return ModuleFile { path: winner.path } }

  could_be_either = file.candidates.any(
    each => each.fit() == fit and rivals.any(main => lies_apart(each.script, main.script))
  )

  if not could_be_either { return ModuleFile { path: winner.path } }
  ModuleFile { path: winner.path, doubt: "{name} could be a file or a package" }
}

// One way to read a module's name, with the scripts that `find` gives for its path.
data Meaning { path: Text, candidates: List<Candidate> }

// The overlap is with the parts of the module's name, so it leaves out a package's __main__.py.
data Candidate { script: read Script, overlap: Overlap }

fn Catalog.as_file(self, stem: Str) -> Meaning {
  path = "{stem}.py"
  var candidates = List<Candidate>()
  for index in @find(path) {
    script = @scripts[index]
    candidates.push(Candidate { script, overlap: overlap_of(script.path, path) })
  }

  Meaning { path, candidates }
}

fn Catalog.as_package(self, stem: Str) -> Meaning {
  path = "{stem}/__main__.py"
  var candidates = List<Candidate>()
  if not @may_have_package(file_name(stem)) { return Meaning { path, candidates } }
  for index in @find(path) {
    script = @scripts[index]
    candidates.push(Candidate { script, overlap: overlap_of(folder_of(script.path), stem) })
  }

  Meaning { path, candidates }
}

// This saves ranking every __main__.py for each command.
fn Catalog.may_have_package(self, name: Str) -> Bool {
  ending = "{name}/__main__.py"
  (@by_file_name.get("__main__.py") else return false).any(
    index => @scripts[index].path.ends_with(ending) or @scripts[index].location.ends_with(ending)
  )
}

// Whether a script's path shows at least the last part of the name.
fn Meaning.is_given(self) -> Bool { @candidates.any(each => each.overlap.size > 0) }

fn Meaning.is_tied(self) -> Bool { @candidates.size > 1 }

fn Meaning.fit(self) -> Int { @candidates.map(each => each.fit()).max() else 0 }

// How many of the name's parts the script's path shows, or 0 if it shows other folders.
fn Candidate.fit(self) -> Int {
  if @overlap.then_differs { 0 } else { @overlap.size }
}

// A package wins over a file inside it. To win over one beside it, it needs an __init__.py.
fn Catalog.loses_to_package(self, file: Script, stem: Str) -> Bool {
  @locations.has("{file.location.trim_suffix(".py")}/__init__.py")
    or folders_above(file.location).any(
      folder => folder.ends_with("/{stem}")
        and (@locations.has("{folder}/__init__.py") or @locations.has("{folder}/__main__.py"))
    )
}

// Whether the file is neither inside that __main__.py's package nor beside it.
fn lies_apart(file: Script, main: Script) -> Bool {
  folder = folder_of(main.location)
  not (file.location.starts_with("{folder}/") or file.location == "{folder}.py")
}
