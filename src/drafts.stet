// The parsers that a script has built so far, and what argparse's calls do to them.
import ./defaults
import ./definitions { Call, Object, Unverifiable, Value, computed, unsupported }
import ./interface { Argument, ExclusiveGroup, Names, Parser, Subcommand }

pub type Drafts {
  all: List<Draft>,
  definitions: List<Definition> = [],
  outer_defaults: List<OuterDefault> = [],
  has_conflict_handler: Bool = false,
}

type Definition { draft: Size, call: Call, group: ExclusiveGroup? }

// It comes from set_defaults, or else from argument_default=, which names no dest.
type OuterDefault { draft: Size?, dest: Text?, value: Value }

// A subcommand is still changed after it's added, so `finish` is what puts it in `parser`.
type Draft {
  parser: Parser,
  has_subparsers: Bool = false,
  children: List<(Names, Size)> = [],
  argument_names: Set<Text> = Set(),
  subcommand_names: Set<Text> = Set(),
  parents: List<Size> = [],
  is_part_of_another: Bool = false,  // It's a subcommand, or was given in parents=.
}

const help_settings = "prog usage description epilog formatter_class help title metavar"

const parser_settings =
  "parents add_help allow_abbrev argument_default conflict_handler exit_on_error aliases"

pub fn Drafts.new() -> Drafts { Drafts { all: [] } }

pub fn Drafts.count(self) -> Size { @all.size }

pub fn Drafts.is_part_of_another(self, id: Size) -> Bool { @all[id].is_part_of_another }

// The draft itself, its parents and its subcommands, and theirs.
pub fn Drafts.parts_of(self, id: Size) -> Set<Size> {
  var parts = Set.of([id]), done = 0
  while done < parts.size {
    draft = @all[parts.key_at(done)]
    parts.extend(draft.parents + draft.children.map(child => child.1))
    done += 1
  }

  parts
}

// ArgumentParser(…)
pub fn Drafts.create(edit self, call: Call) -> Size {
  call.allow_only("{help_settings} {parser_settings}")
  if call.arguments.size > 4 {
    fail unsupported("a parser's settings without their keywords")
  }

  @note_argument_default(@all.size, call)
  if call.keywords.has("conflict_handler") { @has_conflict_handler = true }
  var draft = Draft { parser: Parser { allows_abbreviations: call.flag("allow_abbrev", true) } }
  if call.flag("add_help", true) {
    draft.add(Argument {
      names: ["-h", "--help"],
      arity: :exactly(0),
      has_help: true,
      ends_run: true,
    })
  }

  for parent in items_of(call, "parents") {
    :object(:parser(id)) = parent else fail computed("parents=")
    draft.inherit(@all[id])
    draft.parents.push(id)
    @all[id].is_part_of_another = true
  }

  @all.push(draft)
  @all.size - 1
}

fn items_of(call: Call, label: Str) -> List<Value> {
  given = call.get(label) else return []
  :collection(_, items) = given else fail computed("{label}=")
  items.value
}

// Carries out one of the add_ methods, and returns the object that argparse would.
pub fn Drafts.define(edit self, object: Object, method: Str, call: Call) -> Object {
  match (object, method) {
    (:parser(id), "add_argument") => @define(:group(id, none), method, call)
    (:group(id, group), "add_argument") => {
      definition = Definition {
        draft: id,
        call: copy call,
        group: group.map(index => @all[id].parser.groups[index]),
      }

      @all[id].add(Argument { ..definition.argument(), group })
      @definitions.push(definition)
      :argument
    }
    (:parser(id), "add_argument_group") => {
      call.allow_only("title description argument_default")
      @note_argument_default(id, call)
      :group(id, none)
    }
    (:parser(id) | :group(id, none), "add_mutually_exclusive_group") => {
      edit groups = @all[id].parser.groups
      groups.push(ExclusiveGroup { is_required: call.flag("required", false) })
      :group(id, groups.size - 1)
    }
    (:parser(id), "add_subparsers") => {
      @all[id].add_subparsers(call)
      :subparsers(id)
    }
    (:subparsers(id), "add_parser") => {
      names = definitions.names_from((copy call.arguments) + items_of(call, "aliases"))
      reserve(names, edit @all[id].subcommand_names)
      child = @create(call)
      @all[child].is_part_of_another = true
      @all[id].children.push((names, child))
      :parser(child)
    }
    else => fail unsupported("this use of {method}")
  }
}

// Whether a call leaves other parsers alone, whatever its values. Resolving a conflict may take an
// option away from a parent.
pub fn Drafts.only_extends(self, method: Str, call: Call) -> Bool {
  method.starts_with("add_")
    and not @has_conflict_handler
    and not call.keywords.has("conflict_handler")
}

fn Drafts.note_argument_default(edit self, draft: Size, call: Call) {
  value = call.get("argument_default") else return
  @outer_defaults.push(OuterDefault { draft, dest: none, value })
}

pub fn Drafts.set_defaults(edit self, draft: Size?, call: Call) {
  for dest, given in call.keywords {
    // Here argparse.SUPPRESS has no special meaning, and is converted like any other string.
    value: Value = if defaults.text_of(call, dest) is some(text) {
      :constant(:string(text))
    } else {
      given
    }

    @outer_defaults.push(OuterDefault { draft, dest, value })
  }
}

// Which parser a default reaches, and when, isn't followed. So none may make any difference.
pub fn Drafts.check_outer_defaults(self, unused: Set<Size>) {
  if @outer_defaults.is_empty() { return }
  var by_route = Map<Route, List<Size>>()
  for index, definition in @definitions {
    if unused.has(definition.draft) { continue }
    for route in definition.routes() {
      edit known = by_route.get_or_insert(route, [])
      if not (known.last() is some(last) and @definitions[last].is_like(definition)) {
        known.push(index)
      }
    }
  }

  for default in @outer_defaults {
    // A parser shares its parents' arguments, so it sets their defaults too.
    if default.draft is some(draft) and unused.has(draft) and unused.has_all(@parts_of(draft)) {
      continue
    }

    routes: List<Route> = if default.dest is some(dest) {
      [:dest(dest), :any_dest]
    } else {
      [:argument_default]
    }

    for index in routes.flat_map(route => copy (by_route.get(route) else [])).sorted() {
      definition = @definitions[index]
      var changed = copy definition
      changed.call.keywords["default"] = default.value
      if changed.argument() != definition.argument() {
        fail unsupported("a default that's set outside add_argument and makes a difference")
      }
    }
  }
}

// object.field = value
pub fn Drafts.set_field(edit self, object: Object, field: Str, value: Value) {
  if object is :subparsers(id) and field == "required" {
    @all[id].parser.needs_subcommand = value.truth() else fail computed("required")
  } else if object is :argument and field == "help" {
    fail unsupported("a change to an argument's help")
  } else if not "{help_settings} dest completer".words().has(field) {
    fail unsupported("a change to {field}")
  }
}

pub fn Drafts.finish(self, id: Size) -> Parser {
  draft = @all[id]
  subcommands = draft.children.map(((names, child)) => Subcommand { names, parser: @finish(child) })
  Parser { ..draft.parser, subcommands }
}

fn reserve(names: [Text], edit taken: Set<Text>) {
  for name in names {
    if taken.has(name) { fail Unverifiable { reason: "{name} is defined twice" } }
  }

  taken.extend(names)
}

fn Draft.takes_all_later_words(self) -> Bool {
  @has_subparsers or @parser.positionals.any(positional => positional.arity is :remainder)
}

fn Draft.add_subparsers(edit self, call: Call) {
  call.allow_only("{help_settings} dest required")
  if @takes_all_later_words() {
    fail unsupported("subcommands after other subcommands or a remainder")
  }

  @has_subparsers = true
  @parser.needs_subcommand = call.flag("required", false)
}

fn Definition.argument(self) -> Argument {
  argument = definitions.argument_from(@call)
  if @group is some(group) {
    if argument.is_required {
      fail unsupported("a required argument in an exclusive group")
    }

    defaults.check_member(argument, @call, group)
  }

  argument
}

fn Definition.is_like(self, other: Definition) -> Bool {
  @call == other.call and @group == other.group
}

// How a default that's set outside add_argument may become an argument's.
type Route = dest(Text) | any_dest | argument_default

fn Definition.routes(self) -> List<Route> {
  var routes = List<Route>()
  if not @call.keywords.has("default") { routes.push(:argument_default) }
  match @call.get("dest") {
    some(:constant(:string(name))) => routes.push(:dest(name))
    some(_) => routes.push(:any_dest)
    none => for given in @call.arguments {
      :constant(:string(name)) = given else continue
      routes.push(:dest(name))
      routes.push(:dest(name.trim_start_chars("-").replace("-", "_")))
    }
  }

  routes
}

fn Draft.add(edit self, take argument: Argument) {
  if argument.is_option() {
    reserve(argument.names, edit @argument_names)
    @parser.options.push(argument)
  } else {
    if @takes_all_later_words() {
      fail unsupported("a positional after subcommands or a remainder")
    }

    reserve(argument.names, edit @argument_names)
    @parser.positionals.push(argument)
  }
}

fn Draft.inherit(edit self, parent: Draft) {
  if parent.has_subparsers { fail unsupported("a parent parser that has subcommands") }
  first_group = @parser.groups.size
  @parser.groups.extend(parent.parser.groups)
  for argument in parent.parser.options + parent.parser.positionals {
    @add(Argument { ..argument, group: argument.group.map(group => Size(first_group + group)) })
  }
}
