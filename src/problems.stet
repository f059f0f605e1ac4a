// The reasons why a command is stale. Each keeps what's needed to propose a correction.
import ./interface { Argument }
import ./shell { Word }
import ./values

pub type Problem =
  | unknown_script(word: Word, known: List<Text>)
  | unknown_subcommand(word: Word, known: List<Text>)
  | unknown_option(word: Word, known: List<Text>, owner: Text)
  | ambiguous_option(word: Word, matches: List<Text>)
  | bad_value(word: Word, argument: Argument)
  | unwanted_value(option: Text, value: Text)
  | extra_word(word: Word)
  | conflict(first: Text, second: Text)
  | missing_subcommand(known: List<Text>)
  // In these, `at` is the offset in the command's text where the missing words belong.
  | missing_values(option: Argument, count: Int, at: Int)
  | missing_argument(argument: Argument, at: Int)
  | missing_one_of(arguments: List<Argument>)

pub fn Problem.message(self) -> Text {
  match self {
    :unknown_script(word, _) => "{word.text} isn't among the scripts"
    :unknown_subcommand(word, known) =>
      "there's no subcommand {word.text} (choose from {known.join(", ")})"
    :unknown_option(word, _, owner) => "{owner} has no option {word.text.cut('=').0}"
    :ambiguous_option(word, matches) => "{word.text.cut('=').0} could mean {matches.join(" or ")}"
    :bad_value(word, argument) =>
      "{argument.name()} can't be \"{word.text}\": it takes {values.describe(argument.accepts)}"
    :unwanted_value(option, value) => "{option} can't have \"{value}\" attached to it"
    :extra_word(word) => "\"{word.text}\" isn't expected here"
    :conflict(first, second) => "{first} and {second} can't be used together"
    :missing_subcommand(known) => "a subcommand is required (choose from {known.join(", ")})"
    :missing_values(option, _, _) =>
      "{option.name()} needs {option.arity.fewest().with_noun("value", "values")}"
    :missing_argument(argument, _) => "{argument.name()} is required"
    :missing_one_of(arguments) =>
      "{arguments.map(argument => argument.name()).join(" or ")} is required"
  }
}

// Where in the command's text the mistake begins, if that's kept.
pub fn Problem.offset(self) -> Int? {
  match self {
    :unknown_script(word, _)
      | :unknown_subcommand(word, _)
      | :unknown_option(word, _, _)
      | :ambiguous_option(word, _)
      | :bad_value(word, _)
      | :extra_word(word) => word.start
    :missing_values(_, _, at) | :missing_argument(_, at) => at
    :unwanted_value(_, _) | :conflict(_, _) | :missing_subcommand(_) | :missing_one_of(_) => none
  }
}
