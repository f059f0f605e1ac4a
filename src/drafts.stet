// The parsers that a script has built so far, and what argparse's calls do to them.
import ./definitions { Call, Object, Unverifiable, Value, computed, unsupported }
import ./interface { Argument, ExclusiveGroup, Names, Parser, Subcommand }

pub type Drafts { all: List<Draft> }

// A subcommand is still changed after it's added, so `finish` is what puts it in `parser`.
type Draft {
  parser: Parser,
  has_subparsers: Bool = false,
  children: List<(Names, Size)> = [],
  is_part_of_another: Bool = false,  // It's a subcommand, or was given in parents=.
}

const help_settings = "prog usage description epilog formatter_class help title metavar"

const parser_settings =
  "parents add_help allow_abbrev argument_default conflict_handler exit_on_error aliases"

pub fn Drafts.new() -> Drafts { Drafts { all: [] } }

pub fn Drafts.count(self) -> Size { @all.size }

pub fn Drafts.is_part_of_another(self, id: Size) -> Bool { @all[id].is_part_of_another }

// ArgumentParser(…)
pub fn Drafts.create(edit self, call: Call) -> Size {
  call.allow_only("{help_settings} {parser_settings}")
  if call.arguments.size > 4 {
    fail unsupported("a parser's settings without their keywords")
  }

  var draft = Draft { parser: Parser { allows_abbreviations: call.flag("allow_abbrev", true) } }
  if call.flag("add_help", true) {
    draft.add(Argument {
      names: ["-h", "--help"],
      arity: :exactly(0),
      has_help: true,
      ends_run: true,
    })
  }

  for parent in items_of(call, "parents") {
    :object(:parser(id)) = parent else fail computed("parents=")
    draft.inherit(@all[id])
    @all[id].is_part_of_another = true
  }

  @all.push(draft)
  @all.size - 1
}

fn items_of(call: Call, label: Str) -> List<Value> {
  given = call.get(label) else return []
  :collection(_, items) = given else fail computed("{label}=")
  items
}

// Carries out one of the add_ methods, and returns the object that argparse would.
pub fn Drafts.define(edit self, object: Object, method: Str, call: Call) -> Object {
  match (object, method) {
    (:parser(id), "add_argument") => @define(:group(id, none), method, call)
    (:group(id, group), "add_argument") => {
      @all[id].add_defined(call, group)
      :argument
    }
    (:parser(id), "add_argument_group") => :group(id, none)
    (:parser(id) | :group(id, none), "add_mutually_exclusive_group") => {
      edit groups = @all[id].parser.groups
      groups.push(ExclusiveGroup { is_required: call.flag("required", false) })
      :group(id, groups.size - 1)
    }
    (:parser(id), "add_subparsers") => {
      @all[id].add_subparsers(call)
      :subparsers(id)
    }
    (:subparsers(id), "add_parser") => {
      names = definitions.names_from((copy call.arguments) + items_of(call, "aliases"))
      for (taken, _) in @all[id].children { refuse_repeats(names, taken) }
      child = @create(call)
      @all[child].is_part_of_another = true
      @all[id].children.push((names, child))
      :parser(child)
    }
    else => fail unsupported("this use of {method}")
  }
}

// object.field = value
pub fn Drafts.set_field(edit self, object: Object, field: Str, value: Value) {
  if object is :subparsers(id) and field == "required" {
    @all[id].parser.needs_subcommand = value.truth() else fail computed("required")
  } else if not "{help_settings} dest completer".words().has(field) {
    fail unsupported("a change to {field}")
  }
}

pub fn Drafts.finish(self, id: Size) -> Parser {
  draft = @all[id]
  subcommands = draft.children.map(((names, child)) => Subcommand { names, parser: @finish(child) })
  Parser { ..draft.parser, subcommands }
}

fn refuse_repeats(names: [Text], taken: [Text]) {
  for name in names {
    if taken.has(name) { fail Unverifiable { reason: "{name} is defined twice" } }
  }
}

fn Draft.takes_all_later_words(self) -> Bool {
  @has_subparsers or @parser.positionals.any(positional => positional.arity is :remainder)
}

fn Draft.add_subparsers(edit self, call: Call) {
  call.allow_only("{help_settings} dest required")
  if @takes_all_later_words() {
    fail unsupported("subcommands after other subcommands or a remainder")
  }

  @has_subparsers = true
  @parser.needs_subcommand = call.flag("required", false)
}

fn Draft.add_defined(edit self, call: Call, group: Size?) {
  argument = Argument { ..definitions.argument_from(call), group }
  if group is some(index) {
    if argument.is_required {
      fail unsupported("a required argument in an exclusive group")
    }

    if @parser.groups[index].is_required and may_pass_for_omitted(argument, call) {
      fail unsupported("an argument in a required group that can be given its own default")
    }
  }

  @add(argument)
}

// A group overlooks a member whose value is the very object that's its default.
fn may_pass_for_omitted(argument: Argument, call: Call) -> Bool {
  default = call.get("default")
  (default is some(:constant(:integer(_))) and call.get("type") is some(:named("int")))
    or (argument.is_option() and argument.arity is :optional and call.get("const") == default)
}

fn Draft.add(edit self, take argument: Argument) {
  if argument.is_option() {
    for option in @parser.options { refuse_repeats(argument.names, option.names) }
    @parser.options.push(argument)
  } else {
    if @takes_all_later_words() {
      fail unsupported("a positional after subcommands or a remainder")
    }

    @parser.positionals.push(argument)
  }
}

fn Draft.inherit(edit self, parent: Draft) {
  if parent.has_subparsers { fail unsupported("a parent parser that has subcommands") }
  first_group = @parser.groups.size
  @parser.groups.extend(parent.parser.groups)
  for argument in parent.parser.options + parent.parser.positionals {
    @add(Argument { ..argument, group: argument.group.map(group => Size(first_group + group)) })
  }
}
