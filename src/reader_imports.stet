// How the reader follows an import into another given file.
part of reader

// What the reader mustn't rely on. It often finds that out too late, so the script is read again
// until a reading adds nothing to these.
pub data Restrictions {
  follows_nothing: Bool = false,
  unfollowed: Set<ImportTarget> = Set(),
  // Another file may rebind these at any time.
  unstable_names: Map<ImportTarget, Set<Text>> = Map(),
  is_order_unknown: Bool = false,  // From the start, Python may search other folders first.
}

// The script, or a module that it has loaded.
type Loaded {
  found: ImportTarget,
  name: Text,
  package: Size?,  // The one that it lies in.
  scope: Size,
  tree: Frozen<Module>,
  unstable_names: Set<Text>,
  is_sure: Bool,                // Otherwise it may really be loaded later, or never.
  loading_depth: Size?,         // The count of cutoffs at its first line, until its last.
  has_two_names: Bool = false,  // Python would load it once for each.
  has_rival: Bool = false,
  exported: Int? = none,  // The collection that `import *` took for its __all__.
  is_lost: Bool = false,
}

const the_script: Size = 0

// Python has these before it looks in any folder, but for argparse, which the reader has itself.
fn is_built_in(name: Str) -> Bool {
  name is "__main__" | "abc" | "argparse" | "atexit" | "builtins" | "codecs" | "encodings" | "errno"
    | "faulthandler" | "gc" | "genericpath" | "io" | "itertools" | "marshal" | "ntpath" | "os"
    | "posix" | "posixpath" | "pwd" | "runpy" | "site" | "stat" | "sys" | "time" | "zipimport"
}

fn Reader.distrust(edit self, module: Size) { @restrictions.unfollowed.add(@modules[module].found) }

fn Reader.import_module(edit self, path: Str) -> Value {
  module = @find_module(path) else return @import_unfollowed(@with_package_name(path))
  :module(module)
}

fn Reader.import_from(edit self, path: Str, name: Str) -> Value {
  module = @find_module(path) else return @import_unfollowed("{@with_package_name(path)}.{name}")
  scope = @modules[module].scope
  if not @scopes[scope].variables.has(name) {
    if @find_in(module, name, path.starts_with(".")) is some(inner) { return :module(inner) }

    // Either the script crashes here, or Python finds another module.
    is_missing = not @scopes[scope].may_have(name) and not @modules[module].found.is_package()
    if is_missing and @is_sure() { @distrust(module) }
  }

  @member(module, name)
}

// The module may lack a name that it only imports sometimes, so none is sure to be replaced.
fn Reader.import_all(edit self, path: Str) {
  source = @import_module(path)
  if source is :module(module) and @exports(module) is some(names) {
    was_uncertain = replace(edit @cursor.is_uncertain, true)
    for name in names { @bind(name, @import_from(path, name), is_import: true) }
    @cursor.is_uncertain = was_uncertain
    if not @scopes[@modules[module].scope].is_open { return }
  } else {
    @lose(source)
  }

  @scopes[@cursor.scope].is_open = true
  for name, value in copy @scopes[@cursor.scope].variables {
    if value is not :named(_) { @bind_either(name, value, :unknown) }
  }
}

// The names that `import *` takes, where they're known.
fn Reader.exports(edit self, module: Size) -> List<Text>? {
  if @modules[module].loading_depth is not none { return none }
  variables = @scopes[@modules[module].scope].variables
  listed =
    variables.get("__all__") else return variables.keys().filter(name => not name.starts_with("_"))
  :collection(id, items) = listed else return none
  names = definitions.names_from(items) catch Unverifiable(_) { return none }
  @modules[module].exported = id
  names
}

fn Reader.import_unfollowed(edit self, path: Str) -> Value {
  @imports.roots.add(path.cut('.').0)
  @imports.unfollowed.add(Import { path, is_used: false, is_late: @is_late() })
  named(path)
}

// An import that isn't followed is matched by name, and `from . import x` gives none.
fn Reader.with_package_name(self, path: Str) -> Text {
  if path.ends_with(".") { ".{file_name(@folder_above(path.size))}" } else { path }
}

fn Reader.folder_above(self, levels: Int) -> Text {
  file = @modules[@module()].found.file else panic("only a file has code")
  var folder: Str = @sources.files[file].location
  for _ in 0..levels { folder = folder_of(folder) }
  folder
}

fn Reader.note_import(edit self, importer: Size, path: Str) {
  if importer == the_script
      and path.starts_with(".")
      and @is_sure()
      and @cursor.stopped_at is none {
    @imports.has_relative = true
  }
}

// A call isn't followed after parsing, but the start of its function is as sure to run as it is.
fn Reader.note_first_imports(edit self, closure: Closure) {
  tree = @tree_of(closure.scope)
  for statement in tree.blocks[tree.functions[closure.function].body] {
    match statement.step {
      :import_from(path, _, _) | :import_all(path) =>
        @note_import(@scopes[closure.scope].module, path)
      :evaluate(_) | :assign(_, _) => {}
      :branch(_, _, _) | :attempt(_) | :sometimes(_) | :leave(_) | :throw => return
    }
  }
}

// Loads the module, after the packages that it lies in. Returns none if it isn't followed.
fn Reader.find_module(edit self, path: Str) -> Size? {
  @note_import(@module(), path)
  if @restrictions.follows_nothing { return none }
  names = path.trim_start_chars(".")
  levels = path.size - names.size
  var module: Size? = none
  if levels > 0 { module = try @package_above(levels) }
  for name in names.split('.') {
    if not name.is_empty() { module = try @find_in(module, name, levels > 0) }
  }

  module
}

fn Reader.find_in(edit self, package: Size?, name: Str, is_relative: Bool) -> Size? {
  full_name = @name_in(package, name)
  if is_built_in(full_name) { return none }
  folders = if package is some(outer) {
    @modules[outer].found.folders
  } else {
    @imports.search_path
  }

  found = try @sources.find(name, folders)
  has_rival = (not is_relative or folders.size > 1) and @sources.has_rival(full_name, found)
  is_in_doubt =
    @restrictions.is_order_unknown or (@imports.has_changed_path and not @imports.loaded.has(found))
  if has_rival and is_in_doubt { return none }
  @load(found, package, name, has_rival)
}

fn loads_files(path: Str) -> Bool {
  path.cut('.').0 is "__import__" | "imp" | "importlib" | "pkgutil" | "runpy"
}

fn steers_imports(path: Str) -> Bool {
  match path.trim_prefix("os.").cut('.') {
    ("sys" | "site", none) => true
    ("sys", some(member)) => member.starts_with("path")
      or member.starts_with("meta_path")
      or member.starts_with("__dict__")
    ("site", some(member)) => member.starts_with("add")
    else => false
  }
}

// A lost closure is read long after it may have run, so modules may have been loaded since.
fn Reader.change_path(edit self) {
  @imports.has_changed_path = true
  if @is_late() { return }
  since = @earliest_module_count()
  for module in 0..@modules.size {
    may_come_later = module >= since or not @modules[module].is_sure
    if @modules[module].has_rival and may_come_later { @distrust(module) }
  }
}

// How many modules there were when this code could first have run.
fn Reader.earliest_module_count(self) -> Size {
  if @lost.being_read is some(closure) { @lost.since[closure] } else { @modules.size }
}

fn Reader.name_in(self, package: Size?, name: Str) -> Text {
  if package is some(outer) { "{@modules[outer].name}.{name}" } else { name }
}

// Where a relative import with this many dots starts.
fn Reader.package_above(edit self, levels: Int) -> Size? {
  if @module() == the_script {
    @restrictions.is_order_unknown = true  // It takes itself to be in a package.
    return @load_folder(@folder_above(levels))
  }

  var package = @module()
  steps = if @modules[package].found.is_package() { levels - 1 } else { levels }
  for _ in 0..steps {
    package = @modules[package].package else {
      if @is_sure() { @distrust(@module()) }  // Python refuses to go above the outermost package.
      return none
    }
  }

  package
}

fn Reader.load_folder(edit self, folder: Str) -> Size? fails Unverifiable {
  if folder.is_empty() { return none }
  var package: Size? = none
  if not @sources.inits_around(folder_of(folder)).is_empty() {
    package = try @load_folder(folder_of(folder))
  }

  @load(
    ImportTarget { file: @sources.init_of(folder), folders: [folder] },
    package,
    file_name(folder),
  )
}

fn Reader.load(
  edit self,
  found: ImportTarget,
  package: Size?,
  name: Str,
  has_rival: Bool = false,
) -> Size? {
  if @restrictions.unfollowed.has(found) { return none }
  full_name = @name_in(package, name)
  if @imports.loaded.get(found) is some(module) {
    if module != the_script and @modules[module].name != full_name {
      @modules[module].has_two_names = true
    }

    return module
  }

  tree = @sources.tree(found) catch Unparsable(_) { return none }

  // Such a package may look for its modules anywhere.
  if found.is_package() and tree.expressions.has(:variable("__path__")) { return none }

  // Its own code runs once, even if the import is in a loop. But like a try block, it may not run.
  (importer, first_draft, was_late) = (@cursor.bookmark(), @argparse.drafts.count(), @is_late())
  @cursor.is_uncertain = false
  if importer.is_uncertain { @cursor.cutoffs.push(first_draft) }

  module = @enter_module(found, full_name, package, tree)
  @imports.loaded[found] = module
  @modules[module].has_rival = has_rival
  @cursor.running_loads += 1
  _ = @run_block(tree.body)
  @cursor.running_loads -= 1
  @modules[module].loading_depth = none
  for draft in first_draft..@argparse.drafts.count() { @sharing.drafts.add(draft) }

  @go_back(importer)
  if importer.is_uncertain and @is_late() != was_late { fail may_not_run() }
  if package is some(outer) { @set_member(outer, name, :module(module)) }
  module
}

fn Reader.enter_script(edit self, file: Size, take tree: Frozen<Module>) {
  folder = copy folder_of(@sources.files[file].location)
  @imports.search_path = [@sources.files[file].home] + @sources.libraries
  if not @sources.inits_around(folder).is_empty() { @restrictions.is_order_unknown = true }
  var found = ImportTarget { file }

  // A script that's imported is loaded again, but nobody runs an __init__.py as well as loading it.
  if @sources.init_of(folder) == file {
    found.folders = [folder]
    @imports.loaded[found] = the_script
  }

  _ = @enter_module(found, if @imported_for is none { "__main__" } else { "a module" }, none, tree)
}

fn Reader.enter_module(
  edit self,
  found: ImportTarget,
  name: Str,
  package: Size?,
  take tree: Frozen<Module>,
) -> Size {
  module = @modules.size
  unstable_names =
    Set.of(tree.unstable_names).union(@restrictions.unstable_names.get(found) else Set())
  variables = Map.of(unstable_names.keys(), each => (each, Value.unknown))
  @cursor.scope = @scopes.size
  @scopes.push(Scope { module, variables })
  @modules.push(Loaded {
    found,
    name,
    package,
    scope: @cursor.scope,
    tree,
    unstable_names,
    is_sure: @is_sure(),
    loading_depth: @cursor.cutoffs.size,
  })

  module
}

// module.name
fn Reader.member(edit self, module: Size, name: Str) -> Value {
  scope = @modules[module].scope
  known = @variable_in(scope, name)

  // In a circle of imports, the module may have got further by the time that this code really runs.
  if @modules[module].loading_depth is some(depth) and module != @module() {
    if known is none or @cursor.cutoffs.size > depth { @distrust(module) }
  }

  if known is some(value) { return value }
  if name is "__dict__" | "__path__" | "__getattribute__" | "__setattr__" { @lose_module(module) }
  if @variable_in(scope, "__getattr__") is some(fallback) { @lose(fallback) }

  // It may be a module inside this one, whose import wasn't followed.
  found = @modules[module].found
  if found.file is not none and @sources.find(name, found.folders) is none { return :unknown }
  @import_unfollowed(@name_in(module, name))
}

// Code that can't be followed may rebind the module's names, which matters until it has parsed.
fn Reader.lose_module(edit self, module: Size) {
  if not @is_late() { return @distrust(module) }
  if replace(edit @modules[module].is_lost, true) { return }
  for value in @scopes[@modules[module].scope].variables.values() { @lose(value) }
}

// module.name = value
fn Reader.set_member(edit self, module: Size, name: Str, value: Value) {
  scope = @modules[module].scope
  @scopes[scope].note_binding(name, value, false)
  if value is :module(_) and not @scopes[scope].variables.has(name) {
    return @overwrite(scope, name, value)
  }

  if name == "__path__" { @distrust(module) }

  // A module that may really be loaded later could see either value.
  is_sure = @is_sure() and @modules.all(each => each.is_sure)
  if is_sure and not @modules[module].unstable_names.has(name) {
    @note_shared_change()
    return @overwrite(scope, name, value)
  }

  if not @is_late() {
    @restrictions.unstable_names.get_or_insert(@modules[module].found, Set()).add(name)
  }

  @overwrite(scope, name, @merge([@scopes[scope].variables.get(name) else Value.unknown, value]))
}

fn Reader.note_shared_change(edit self) {
  if @sharing.change?.depth != @cursor.cutoffs.size {
    @sharing.change = SharedChange { place: @cursor.place, depth: @cursor.cutoffs.size }
  }
}

// Code that may have been cut short leaves its own variables in doubt, but not a module's. So it
// mustn't have changed what a module holds.
fn Reader.require_no_change_below(edit self, depth: Size) {
  if copy @sharing.change is some(change) and change.depth > depth and not @is_late() {
    @cursor.place = change.place
    fail may_not_run()
  }
}

fn Reader.distrust_changed_modules(edit self) {
  for module in @modules {
    // Two copies of a module are as good as one, unless one of them may have been changed.
    if (module.has_two_names and @sharing.change is not none)
        or (module.exported is some(id) and @lost.collections.has(id)) {
      @restrictions.unfollowed.add(module.found)
    }
  }
}
