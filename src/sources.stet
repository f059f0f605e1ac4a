// The Python files that were given, and which of them an import means.
import ./file_paths { folders_above }
import ./syntax { Module, Python, Unparsable }

pub data SourceFile {
  path: Text,                  // As the report spells it.
  location: Text,              // The same however it's spelled. Only its last name may be a link.
  home: Text,                  // The folder that Python searches first if it runs this file.
  identity: (Int, Int, Text),  // Links to one file share this, if they have the same name.
  source: List<u8>?,           // This is none if it may not be read.
  is_script: Bool,
}

pub type Sources {
  pub readonly files: List<SourceFile>,
  pub readonly libraries: List<Text>,  // The location of each --lib.
  by_location: Map<Text, Size> = Map(),
  by_name: Map<Text, List<Size>> = Map(),
  folders: Set<Text> = Set(),  // Those with a given file at any depth.
  trees: Map<Size, Frozen<Module>> = Map(),
  refusals: Map<Size, Unparsable> = Map(),
}

// A plain file has no folders. A package has one and its __init__.py, or any number and no file.
pub data ImportTarget { file: Size?, folders: List<Text> = [] }

pub fn ImportTarget.is_package(self) -> Bool { not @folders.is_empty() }

pub fn Sources.new(take files: List<SourceFile>, take libraries: List<Text> = []) -> Sources {
  var sources = Sources { files: [], libraries }
  for file in take files {
    if not sources.by_location.has(file.location) { sources.add(file) }
  }

  sources
}

fn Sources.add(edit self, take file: SourceFile) {
  index = @files.size
  @by_location[file.location] = index
  @folders.extend(folders_above(file.location))
  for name in names_of(file.path) + names_of(file.location) {
    @by_name.get_or_insert(name, []).push_unique(index)
  }

  @files.push(file)
}

// A script may put any folder in sys.path, so tv/lib/cli.py answers to cli, lib.cli and tv.lib.cli.
fn names_of(path: Str) -> List<Text> {
  stem = path.strip_suffix(".py") else return []
  parts = stem.trim_suffix("/__init__").split('/').list()
  List.filled_by(parts.size, start => parts[start..].join("."))
}

pub fn Sources.answering_to(self, name: Str) -> List<Size> { @by_name.get(name) else [] }

// Whether another given file could be meant, if Python looked elsewhere first.
pub fn Sources.has_rival(self, name: Str, found: ImportTarget) -> Bool {
  @answering_to(name).any(
    other => not (found.file is some(file) and @files[file].identity == @files[other].identity)
  )
}

// Looks for one part of a dotted name, as Python does. Folders with no __init__.py come last, and
// make one package together.
pub fn Sources.find(self, name: Str, folders: [Text]) -> ImportTarget? {
  var portions = List<Text>()
  for folder in folders {
    inner = "{folder}/{name}"
    if @init_of(inner) is some(file) { return ImportTarget { file, folders: [inner] } }
    if @by_location.get("{inner}.py") is some(file) { return ImportTarget { file } }
    if @folders.has(inner) { portions.push_unique(inner) }
  }

  if portions.is_empty() { none } else { ImportTarget { file: none, folders: portions } }
}

pub fn Sources.init_of(self, folder: Str) -> Size? { @by_location.get("{folder}/__init__.py") }

// The __init__.py of each package that the folder is, or lies in.
pub fn Sources.inits_around(self, folder: Str) -> List<Size> {
  folders_above("{folder}/").filter_map(each => @init_of(each))
}

// Each file is parsed once, however many scripts import it.
pub fn Sources.tree(edit self, found: ImportTarget) -> Frozen<Module> {
  file = found.file else return Frozen.of(syntax.empty_module)
  if @refusals.get(file) is some(refusal) { fail refusal }
  source = @files[file].source else fail Unparsable { reason: "it may not be read" }
  if not @trees.has(file) {
    tree = Python.parse(source) catch refusal {
      @refusals[file] = refusal
      fail refusal
    }

    @trees[file] = Frozen.of(tree)
  }

  @trees[file]
}
