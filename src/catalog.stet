// The scripts that were read, and which of them a path or a module's name means.
import ./file_paths { file_name, folder_of, folders_above, last_names, shared_ending }
import ./reader { Reading }

pub data Script {
  path: Text,           // As it was given.
  location: Text = "",  // Where it really lies, however that was spelled.
  reading: Reading,
  has_relative_import: Bool = false,
}

pub type Catalog {
  pub readonly scripts: List<Script>,
  by_file_name: Map<Text, List<Size>>,
  locations: Set<Text>,
}
  claim every name, indexes in @by_file_name {
    every index in indexes {
      index < @scripts.size and file_name(@scripts[index].path) == name
    }
  }

  claim every index, script in @scripts {
    @by_file_name.get(file_name(script.path)) is some(indexes) and indexes.has(index)
  }

pub fn Catalog.new(take scripts: List<Script>) -> Catalog {
  var by_file_name = Map<Text, List<Size>>()
  for index, script in scripts {
    by_file_name.get_or_insert(file_name(script.path), []).push(index)
  }

  locations = Set.of(scripts.map(script => script.location))
  Catalog { scripts, by_file_name, locations }
}

// `doubt` says why `python -m` may not run the script at that path.
pub data ModuleFile { path: Text, doubt: Text? = none }

// The script that `python -m` runs. Any other module may be one of Python's own.
pub fn Catalog.module_file(self, name: Str) -> ModuleFile? {
  stem = name.replace(".", "/")
  (file, main) = ("{stem}.py", "{stem}/__main__.py")
  files = @find(file)
  mains = if @may_have_package(file_name(stem)) { @find(main) } else { [] }
  if files.is_empty() and mains.all(index => shared_ending(@scripts[index].path, main) == 1) {
    return none
  }

  // How many of the name's parts each kind of script accounts for.
  (file_parts, package_parts) = (@best_fit(files, file), max(@best_fit(mains, main) - 1, 0))
  if package_parts > file_parts { return ModuleFile { path: main } }
  if file_parts == 0 {
    path = if files.is_empty() { main } else { file }
    return ModuleFile { path, doubt: "no script's folders match {name}" }
  }

  // A path such as ./__main__.py doesn't show its package's name.
  packages = mains.filter(
    index => @best_fit([index], main) - 1 == file_parts
      or @scripts[index].location.ends_with("/{main}")
  )

  is_package = files.all(index => @loses_to_package(@scripts[index], stem))
  if is_package and packages.is_empty() {
    return ModuleFile { path: file, doubt: "{name} is a package, and its __main__.py wasn't found" }
  }

  // A tie between scripts of one name gets its own reason, when the command is judged.
  (path, count) = if is_package { (main, mains.size) } else { (file, files.size) }
  could_be_either = count == 1
    and files.any(
      index => @best_fit([index], file) == file_parts
        and packages.any(other => lies_apart(@scripts[index], @scripts[other]))
    )

  if could_be_either {
    return ModuleFile { path, doubt: "{name} could be a file or a package" }
  }

  ModuleFile { path }
}

// Whether the file is neither inside that __main__.py's package nor beside it.
fn lies_apart(file: Script, main: Script) -> Bool {
  folder = folder_of(main.location)
  not (file.location.starts_with("{folder}/") or file.location == "{folder}.py")
}

// This saves ranking every __main__.py for each command.
fn Catalog.may_have_package(self, name: Str) -> Bool {
  ending = "{name}/__main__.py"
  (@by_file_name.get("__main__.py") else return false).any(
    index => @scripts[index].path.ends_with(ending) or @scripts[index].location.ends_with(ending)
  )
}

// The most of a path's names that one of these scripts shows, without showing other folders.
fn Catalog.best_fit(self, indexes: [Size], path: Str) -> Int {
  fits = indexes.map(index => {
    shown = @scripts[index].path
    size = min(last_names(shown).size, last_names(path).size)
    if shared_ending(shown, path) == size { size } else { 0 }
  })

  fits.max() else 0
}

// A package wins over a file inside it. To win over one beside it, it needs an __init__.py.
fn Catalog.loses_to_package(self, file: Script, stem: Str) -> Bool {
  @locations.has("{file.location.trim_suffix(".py")}/__init__.py")
    or folders_above(file.location).any(
      folder => folder.ends_with("/{stem}")
        and (@locations.has("{folder}/__init__.py") or @locations.has("{folder}/__main__.py"))
    )
}

pub fn Catalog.file_names(self) -> List<Text> { @by_file_name.keys() }

pub fn Catalog.has_file_name(self, name: Str) -> Bool { @by_file_name.has(name) }

// Any .py file counts, so that a script which has been removed is noticed.
pub fn Catalog.is_script_name(self, path: Str) -> Bool {
  name = file_name(path)
  @has_file_name(name) or (name.ends_with(".py") and not name.has(' '))
}

// Scripts are often installed in another folder than they're checked in, so the file's name
// decides, and folders only break ties. Returns the positions of all that fit equally well.
pub fn Catalog.find(self, path: Str) -> List<Size> {
  // A command is never judged by a script of another name.
  claim every index in result {
    index < @scripts.size and file_name(@scripts[index].path) == file_name(path)
  }

  // A script that was given is never said to be missing.
  claim every script in @scripts {
    if file_name(script.path) == file_name(path) { result.size > 0 }
  }

  named = @by_file_name.get(file_name(path)) else return []
  best = named.map(index => shared_ending(@scripts[index].path, path)).max()
  named.filter(index => shared_ending(@scripts[index].path, path) == best)
}
