// The ways in which an argument's default= or const= changes the commands that argparse accepts.
// One that's only known when the script runs is taken to be valid.
import ./definitions { Call, Value, unsupported }
import ./interface { Argument, ExclusiveGroup }
import ./values

// A keyword's value if it's a string, which argparse.SUPPRESS is too.
pub fn text_of(call: Call, label: Str) -> Text? {
  match try call.get(label) {
    :constant(:string(text)) => text
    :named("argparse.SUPPRESS") => "==SUPPRESS=="
    else => none
  }
}

fn misfits(argument: Argument, text: Str) -> Bool { values.fit(argument.accepts, text) is :misfits }

// When a positional is left out, argparse checks its default in its place.
pub fn refuses_own_default(positional: Argument, call: Call) -> Bool {
  if positional.arity is :optional {
    return text_of(call, "default") is some(text) and misfits(positional, text)
  }

  // For nargs='*', the default is looked for among the choices without being converted.
  (:any_number, some(choices)) = (positional.arity, call.get("choices")) else return false
  default = call.get("default") else return true
  match (default, choices) {
    (:constant(:integer(number)), :range(start, stop)) => not start <= number < stop
    (:constant(_), :collection(_, items)) => not items.has(default)
    (:constant(_) | :collection(_, _) | :named("argparse.SUPPRESS"), _) => true
    else => false
  }
}

// argparse converts a default that's a string, and checks such a const like a value that was typed.
pub fn check_option(option: Argument, call: Call) {
  if option.arity is :optional and text_of(call, "const") is some(text) and misfits(option, text) {
    fail unsupported("a const= that its own option refuses")
  }

  some(:constant(:string(default))) = call.get("default") else return
  is_refused = match call.get("type") {
    some(:named("int")) => values.fit(:any_integer, default) is :misfits
    some(:named("float")) => values.fit(:any_float, default) is :misfits
    else => false
  }

  if is_refused { fail unsupported("a default that its own type= refuses") }
}

// A group counts a member as given unless its value is the very object that's its default.
pub fn check_member(member: Argument, call: Call, group: ExclusiveGroup) {
  if group.is_required and may_pass_for_omitted(member, call) {
    fail unsupported("an argument in a required group that can be given its own default")
  }

  if not member.is_option() and may_pass_for_given(member, call) {
    fail unsupported("a positional in an exclusive group that counts even when it's left out")
  }
}

// Python shares small numbers, and strings of one character.
fn may_pass_for_omitted(member: Argument, call: Call) -> Bool {
  default = call.get("default")
  (default is some(:constant(:integer(_))) and call.get("type") is some(:named("int")))
    or (text_of(call, "default") is some(text) and text.char_count() <= 1)
    or (member.is_option() and member.arity is :optional and call.get("const") == default)
}

fn may_pass_for_given(positional: Argument, call: Call) -> Bool {
  match positional.arity {
    :optional =>
      text_of(call, "default") is not none and call.get("type") is not (none | some(:named("str")))
    :any_number => call.get("default") is none
    else => true
  }
}
