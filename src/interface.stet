// What a script accepts on its command line, in argparse's terms.

pub data Parser {
  options: List<Argument> = [],
  positionals: List<Argument> = [],
  groups: List<ExclusiveGroup> = [],
  subcommands: List<Subcommand> = [],  // One of these may follow the positionals.
  needs_subcommand: Bool = false,
  allows_abbreviations: Bool = true,
}

pub type Names = List<Text> where it.size > 0

pub data Argument {
  names: Names,
  arity: Arity = :exactly(1),
  accepts: Accepts = :any_text,
  is_required: Bool = false,
  has_help: Bool = false,
  ends_run: Bool = false,  // Like --help, it answers at once, so nothing else is required.
  group: Size? = none,     // A position in its parser's `groups`.
}

pub data ExclusiveGroup { is_required: Bool }
pub data Subcommand { names: Names, parser: Parser }

// How many values an argument takes: argparse's `nargs`.
pub type Arity = exactly(Size) | optional | any_number | at_least_one | remainder

// What each value may be: argparse's `type` and `choices`.
pub type Accepts =
  | any_text
  | text_in(List<Text>)
  | any_integer
  | integer_in(List<Int>)
  | integer_range(start: Int, stop: Int)  // As in Python, `stop` is left out.
  | any_float
  | custom  // The script's own code decides.

pub fn Arity.fewest(self) -> Size {
  match self {
    :exactly(count) => count
    :at_least_one => 1
    :optional | :any_number | :remainder => 0
  }
}

// How many values it takes when it may have up to `available`.
pub fn Arity.most(self, available: Int) -> Int {
  match self {
    :exactly(count) => min(count, available)
    :optional => min(1, available)
    :any_number | :at_least_one | :remainder => available
  }
}

pub fn Argument.is_option(self) -> Bool { @names[0].starts_with("-") }

// The name to show: the first long one, if there is one.
pub fn Argument.name(self) -> Text {
  @names[@names.find_where(name => name.starts_with("--")) else 0]
}

pub fn Parser.option_names(self) -> List<Text> { @options.flat_map(option => option.names) }

pub fn Parser.option_named(self, name: Str) -> Argument? {
  @options.first_where(option => option.names.has(name))
}

pub fn Parser.subcommand_names(self) -> List<Text> {
  @subcommands.flat_map(subcommand => subcommand.names)
}
