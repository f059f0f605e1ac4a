// The scripts that were read, and which of them a path or a module's name means.
import ./file_paths { Overlap, file_name, folder_of, folders_above, overlap_of }
import ./reader { Reading }

part catalog_modules

pub data Script {
  path: Text,           // As it was given.
  location: Text = "",  // Where it really lies, however that was spelled.
  reading: Reading,
  has_relative_import: Bool = false,
}

pub type Catalog {
  pub readonly scripts: List<Script>,
  by_file_name: Map<Text, List<Size>>,
  locations: Set<Text>,
}
  claim every name, indexes in @by_file_name {
    every index in indexes {
      index < @scripts.size and file_name(@scripts[index].path) == name
    }
  }

  claim every index, script in @scripts {
    @by_file_name.get(file_name(script.path)) is some(indexes) and indexes.has(index)
  }

pub fn Catalog.new(take scripts: List<Script>) -> Catalog {
  var by_file_name = Map<Text, List<Size>>()
  for index, script in scripts {
    by_file_name.get_or_insert(file_name(script.path), []).push(index)
  }

  locations = Set.of(scripts.map(script => script.location))
  Catalog { scripts, by_file_name, locations }
}

pub fn Catalog.file_names(self) -> List<Text> { @by_file_name.keys() }

pub fn Catalog.has_file_name(self, name: Str) -> Bool { @by_file_name.has(name) }

// Any .py file counts, so that a script which has been removed is noticed.
pub fn Catalog.is_script_name(self, path: Str) -> Bool {
  name = file_name(path)
  @has_file_name(name) or (name.ends_with(".py") and not name.has(' '))
}

// Scripts are often installed in another folder than they're checked in, so the file's name
// decides, and folders only break ties. Returns the positions of all that fit equally well.
pub fn Catalog.find(self, path: Str) -> List<Size> {
  // A command is never judged by a script of another name.
  claim every index in result {
    index < @scripts.size and file_name(@scripts[index].path) == file_name(path)
  }

  // A script that was given is never said to be missing.
  claim every script in @scripts {
    if file_name(script.path) == file_name(path) { result.size > 0 }
  }

  named = @by_file_name.get(file_name(path)) else return []
  best = named.map(index => overlap_of(@scripts[index].path, path).size).max()
  named.filter(index => overlap_of(@scripts[index].path, path).size == best)
}
