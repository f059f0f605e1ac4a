// Turns the values in one add_argument call into an Argument. What can't be known for sure from
// them fails with Unverifiable.
import ./defaults
import ./interface { Accepts, Argument, Arity, Names }
import ./syntax { Constant }

pub data Unverifiable { reason: Text }

// What's known about a Python value without running the script.
pub type Value =
  | unknown
  | constant(Constant)
  | collection(id: Int, items: Frozen<List<Value>>)  // A list, a tuple, a set or a dict's keys.
  | range(start: Int, stop: Int)
  | named(Text)  // A builtin, or an import that isn't followed, by its dotted path.
  | module(Size)
  | function(Size)
  | object(Object)

// One of argparse's objects. `draft` says which parser it belongs to.
pub type Object =
  | parser(draft: Size)
  | group(draft: Size, exclusive: Size?)
  | subparsers(draft: Size)
  | argument

pub fn Object.draft(self) -> Size? {
  match self {
    :parser(draft) | :group(draft, _) | :subparsers(draft) => draft
    :argument => none
  }
}

pub data Call { arguments: List<Value> = [], keywords: Map<Text, Value> = Map() }

// What `if` would make of it, where that's known.
pub fn Value.truth(self) -> Bool? {
  match self {
    :constant(:boolean(truth)) => truth
    :constant(:integer(number)) => number != 0
    :constant(:string(text)) => not text.is_empty()
    :constant(:null) => false
    :module(_) | :function(_) | :object(_) => true
    :unknown | :collection(_, _) | :range(_, _) | :named(_) => none
  }
}

pub fn computed(what: Str) -> Unverifiable {
  Unverifiable { reason: "{what} is only known when the script runs" }
}

pub fn unsupported(what: Str) -> Unverifiable {
  Unverifiable { reason: "the checker can't follow {what}" }
}

// A keyword's value, unless it's left out or None.
pub fn Call.get(self, label: Str) -> Value? {
  value = try @keywords.get(label)
  if value is :constant(:null) { none } else { value }
}

pub fn Call.flag(self, label: Str, otherwise: Bool) -> Bool {
  value = @keywords.get(label) else return otherwise
  value.truth() else fail computed("{label}=")
}

// `labels` has spaces between them.
pub fn Call.allow_only(self, labels: Str) {
  for label, _ in @keywords {
    if not labels.words().has(label) { fail unsupported("{label}= here") }
  }
}

pub fn names_from(given: [Value]) -> Names {
  var names = List<Text>()
  for value in given {
    :constant(:string(name)) = value else fail computed("a name")
    names.push(name)
  }

  Names.of(names) else fail unsupported("a definition with no name")
}

table Action   | takes_values: Bool | keywords: Str {
  store        | true               | "nargs const type choices metavar required"
  append       | true               | "nargs const type choices metavar required"
  extend       | true               | "nargs const type choices metavar required"
  store_const  | false              | "const metavar required"
  append_const | false              | "const metavar required"
  store_true   | false              | "required"
  store_false  | false              | "required"
  count        | false              | "required"
  help         | false              | ""
  version      | false              | "version"
}

pub fn argument_from(call: Call) -> Argument {
  is_negatable = call.get("action") is some(:named("argparse.BooleanOptionalAction"))
  action = if is_negatable { Action.store_true } else { action_of(call) }
  call.allow_only("action default dest help {action.keywords}")
  names = if call.arguments.is_empty() and call.get("dest") is some(dest) {
    names_from([dest])
  } else {
    names_from(call.arguments)
  }

  var argument = Argument {
    names: if is_negatable { with_negations(names) } else { names },
    arity: if action.takes_values { arity_of(call) } else { :exactly(0) },
    accepts: accepts_of(call),
    has_help: has_help(call),
    ends_run: action is :help | :version,
  }

  if action.takes_values and argument.arity is not :optional and call.get("const") is not none {
    fail unsupported("const= without nargs='?'")
  }

  if call.get("metavar") is some(:collection(_, labels)) and not can_label(argument, labels.size) {
    fail unsupported("a metavar= that doesn't fit its argument")
  }

  if names.all(name => name.starts_with("-") and name.size > 1) {
    argument.is_required = call.flag("required", false)
    defaults.check_option(argument, call)
  } else if names.size == 1
      and names[0] != "-"
      and action.takes_values
      and not call.keywords.has("required")
      and (call.arguments.is_empty() or not call.keywords.has("dest")) {
    argument.is_required =
      argument.arity.fewest() > 0 or defaults.refuses_own_default(argument, call)
  } else {
    fail unsupported("this definition of {names[0]}")
  }

  argument
}

// Whether argparse takes a metavar with this many parts. On a positional, it breaks the help
// and the error messages.
fn can_label(argument: Argument, count: Int) -> Bool {
  if not argument.is_option() { return false }
  match argument.arity {
    :exactly(size) => count == size
    :optional => count == 1
    :any_number => count is 1 | 2
    :at_least_one => count == 2
    :remainder => true
  }
}

fn action_of(call: Call) -> Action {
  given = call.get("action") else return :store
  if given is :constant(:string(name)) and Action.from_name(name) is some(action) { return action }
  fail unsupported("a custom action")
}

fn with_negations(names: Names) -> Names {
  names + names.filter_map(name => name.strip_prefix("--").map(rest => "--no-{rest}"))
}

fn arity_of(call: Call) -> Arity {
  nargs = call.get("nargs") else return :exactly(1)
  match nargs {
    :constant(:integer(count)) => if Size.of(count) is some(size) and size > 0 {
      :exactly(size)
    } else {
      fail unsupported("nargs={count}")
    }
    :constant(:string("?")) | :named("argparse.OPTIONAL") => :optional
    :constant(:string("*")) | :named("argparse.ZERO_OR_MORE") => :any_number
    :constant(:string("+")) | :named("argparse.ONE_OR_MORE") => :at_least_one
    :constant(:string("...")) | :named("argparse.REMAINDER") => :remainder
    else => fail computed("nargs=")
  }
}

// Types that take any word. Whether a file exists isn't a matter of the command's form.
const file_types: List<Text> = ["pathlib.Path", "open", "os.path.abspath", "os.path.expanduser"]

fn accepts_of(call: Call) -> Accepts {
  given_type = call.get("type") else Value.named("str")
  if given_type is :constant(_) | :named("argparse.FileType") {
    fail unsupported("a type= that isn't a function")
  }

  :named(converter) = given_type else return :custom

  // argparse doesn't hold a remainder to its choices.
  enforced = if arity_of(call) is :remainder { none } else { call.get("choices") }
  choices = enforced else {
    return match converter {
      "str" => :any_text
      "int" => :any_integer
      "float" => :any_float
      else => if file_types.has(converter) { :any_text } else { :custom }
    }
  }

  // A choice of the wrong type can never be chosen, as in choices=[1, 2] with no type=int.
  match choices {
    :range(start, stop) if converter == "int" => :integer_range(start, stop)
    :collection(_, items) if items.all(item => item is :constant(_)) => match converter {
      "str" => :text_in(items.filter_map(item => if item is :constant(:string(text)) {
        some(text)
      } else {
        none
      }))
      "int" => :integer_in(items.filter_map(item => if item is :constant(:integer(number)) {
        some(number)
      } else {
        none
      }))
      else => :custom
    }
    else => fail computed("choices=")
  }
}

fn has_help(call: Call) -> Bool {
  help = call.get("help") else return false
  if help is :constant(:string(text)) {
    not text.is_blank()
  } else {
    help != :named("argparse.SUPPRESS")
  }
}
