// What the reader keeps track of as it goes through a script.
part of reader

type Reader {
  // What it was asked to read.
  sources: Sources,
  imported_for: Import?,  // This is none for the script that's run.
  restrictions: Restrictions,

  // What the code has made so far. Values refer to these by number.
  modules: List<Loaded> = [],
  scopes: List<Scope> = [],
  closures: List<Closure> = [],
  collection_count: Int = 0,

  cursor: Cursor = Cursor {},
  argparse: Argparse = Argparse {},
  imports: Imports = Imports {},
  sharing: Sharing = Sharing {},
  lost: Lost = Lost {},
}

type Scope {
  module: Size,
  variables: Map<Text, Value> = Map(),
  former_values: Map<Text, List<Value>> = Map(),  // A lost closure may have seen these too.
  imported: Set<Text> = Set(),                    // The names that have only ever meant one import.
  before_attempt: Map<Text, Value?>? = none,      // What the innermost try block has overwritten.
  parent: Size? = none,
  is_class: Bool = false,
  is_open: Bool = false,  // An `import *` may have added any name.
}

type Closure { function: Size, scope: Size, defaults: List<Value?> }

type Place { module: Size, line: Int }

// Where the reader is, and how sure it is that the script gets there.
type Cursor {
  place: Place = Place { module: the_script, line: 1 },
  scope: Size = 0,
  running_loads: Size = 0,
  running_calls: List<(Size, Size)> = [],  // The module and function of each that's being followed.
  returned: List<Value> = [],              // What the innermost one may have returned so far.
  is_uncertain: Bool = false,              // This code may run any number of times.
  // The count of drafts at each point where this code may have been left.
  cutoffs: List<Size> = [],
  stopped_at: Place? = none,  // A line that surely exits before this code is reached.
}

// Where the reader goes on from, after a call, a module's own code or the lost closures.
//
// `returned` isn't here, since only a function has returns of its own, and sets its caller's aside.
// A module keeps its importer's, which say that an exit in it may never be reached.
type Bookmark { place: Place, scope: Size, is_uncertain: Bool, depth: Size, stopped_at: Place? }

fn Cursor.bookmark(self) -> Bookmark {
  Bookmark {
    place: @place,
    scope: @scope,
    is_uncertain: @is_uncertain,
    depth: @cutoffs.size,
    stopped_at: @stopped_at,
  }
}

fn Reader.go_back(edit self, bookmark: Bookmark) {
  // The code from here on runs whether or not the code since the bookmark was cut short.
  @require_no_change_below(bookmark.depth)
  @cursor.cutoffs.truncate(bookmark.depth)
  @cursor.place = bookmark.place
  @cursor.scope = bookmark.scope
  @cursor.is_uncertain = bookmark.is_uncertain

  // An exit since the bookmark only counts if one here would.
  if not @cursor.can_stop() { @cursor.stopped_at = bookmark.stopped_at }
}

// An exit isn't sure under a condition, or after its function may have returned.
fn Cursor.can_stop(self) -> Bool { not @is_uncertain and @returned.is_empty() }

// What argparse has been told.
type Argparse {
  drafts: Drafts = Drafts.new(),
  relied_on: Map<Int, List<Use>> = Map(),  // The collections whose items it was given.
  kept: List<Value> = [],                  // Such as set_defaults(run=restart), for after parsing.
  parsed: Size? = none,                    // The draft that has parsed the command line.
}

type Use { label: Text, place: Place, draft: Size? }

// Where an import looks, and what has been imported.
type Imports {
  search_path: List<Text> = [],
  has_changed_path: Bool = false,
  loaded: Map<ImportTarget, Size> = Map(),  // The modules that an import can find.
  unfollowed: Set<Import> = Set(),
  roots: Set<Text> = Set(),  // A name that begins with none of these is a builtin.
  loads_any_file: Bool = false,
  has_relative: Bool = false,
}

// What belongs to the modules that have been loaded, which the script may or may not use.
type Sharing {
  drafts: Set<Size> = Set(),
  flaws: Map<Size, Flaw> = Map(),  // Why each of these drafts would be unverified, if it's used.
  change: SharedChange? = none,    // The first of the deepest.
}

type Flaw { place: Place, failure: Unverifiable }

// A change to a name or a parser of a module's, from outside. `depth` is the count of cutoffs.
type SharedChange { place: Place, depth: Size }

// What has gone where it can't be followed.
type Lost {
  closures: List<Size> = [],
  since: Map<Size, Size> = Map(),  // The count of modules when each closure could first have run.
  being_read: Size? = none,        // One of the closures.
  collections: Set<Int> = Set(),
  exposed_at: Place? = none,  // A line that may look up the script's variables by their names.
}
