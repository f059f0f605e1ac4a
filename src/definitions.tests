fn string(text: Str) -> Value { :constant(:string(text)) }

fn define(name: Str, take keywords: List<(Text, Value)>) -> Argument {
  argument_from(Call { arguments: [string(name)], keywords: Map.of_pairs(keywords) })
}

test "an option takes one value, and a positional is required" {
  expect define("--to", []) == Argument { names: ["--to"] }
  expect define("feed", []) == Argument { names: ["feed"], is_required: true }
  expect define("feed", [("nargs", string("?"))]) == Argument { names: ["feed"], arity: :optional }
}

test "an action decides whether there's a value" {
  expect define("-v", [("action", string("count"))]).arity == :exactly(0)
  expect define("-V", [("action", string("version"))]).ends_run
  expect define("--live", [("action", :named("argparse.BooleanOptionalAction"))])
    == Argument { names: ["--live", "--no-live"], arity: :exactly(0) }
}

test "choices have to be of the argument's type" {
  numbers = Value.collection(0, Frozen.of([:constant(:integer(4))]))
  expect define("-c", [("choices", numbers), ("type", :named("int"))]).accepts == :integer_in([4])
  expect define("-c", [("choices", numbers)]).accepts == :text_in([])
  expect define("-c", [("type", :function(0))]).accepts == :custom
}

test "blank or hidden help explains nothing" {
  expect not define("-c", [("help", each(string(" "), Value.named("argparse.SUPPRESS")))]).has_help
  expect define("-c", [("help", each(string("the channel"), Value.unknown))]).has_help
}

test "whatever shapes an option has to be known" {
  label = each("nargs", "choices", "required")
  expect define("-c", [(label, :unknown)]) fails Unverifiable { .. }
  expect define("-c", [("action", :unknown)]) fails Unverifiable { .. }
  expect define("-c", [("action", string("count")), ("type", :named("int"))]) fails Unverifiable {
    ..,
  }

  expect argument_from(Call { arguments: [:unknown] }) fails Unverifiable { .. }
}

test "a remainder's choices are ignored" {
  expect define("rest", [
    ("nargs", string("...")),
    ("choices", :collection(0, Frozen.of([]))),
  ]).accepts == :any_text
}

test "a positional may be named by dest alone" {
  expect argument_from(Call { keywords: Map.of_pairs([("dest", string("feed"))]) })
    == define("feed", [])
}
