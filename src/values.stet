// Decides whether an argument's `type` and `choices` would take a value.
import unicode
import ./interface { Accepts }

pub type Fit = fits | misfits | unknown

pub fn fit(accepts: Accepts, value: Str) -> Fit {
  as_written = plain_fit(accepts, value)
  if as_written is not :misfits or accepts is :text_in(_) { return as_written }

  // Python reads other alphabets' digits too, but which ones depends on its version of Unicode.
  if plain_fit(accepts, with_ascii_digits(value)) is :fits { :unknown } else { :misfits }
}

fn with_ascii_digits(text: Str) -> Text {
  var plain = ""
  for mark in text.chars {
    if unicode.digit_value(mark) is some(digit) {
      plain.add_int(digit)
    } else {
      plain.push_char(mark)
    }
  }

  plain
}

fn plain_fit(accepts: Accepts, value: Str) -> Fit {
  is_fit = match accepts {
    :custom => return :unknown
    :any_text => true
    :text_in(choices) => choices.has(value)
    :any_integer => is_integer(value.trim())
    :any_float => is_float(value.trim().lower_ascii())
    :integer_in(choices) => to_integer(value) is some(number) and choices.has(number)
    :integer_range(start, stop) => to_integer(value) is some(number) and start <= number < stop
  }

  if is_fit { :fits } else { :misfits }
}

// For a value with a <blank> in it. The reader can fill in a whole one, but the text around a
// blank, or one of the choices in <news|sport>, may be stale.
pub fn can_be_filled_in(accepts: Accepts, value: Str) -> Bool {
  if accepts is :any_text { return true }
  ("", some(rest)) = value.cut('<') else return false
  (name, some("")) = rest.cut('>') else return false
  not name.has('|') or name.split('|').all(choice => fit(accepts, choice.trim()) is :fits)
}

// Completes the sentence "It takes …".
pub fn describe(accepts: Accepts) -> Text {
  match accepts {
    :any_text | :custom => "a value"
    :text_in(choices) => one_of(choices)
    :any_integer => "a whole number"
    :any_float => "a number"
    :integer_in(choices) => one_of(choices.map(choice => "{choice}"))
    :integer_range(start, stop) => if start < stop {
      "a whole number from {start} to {stop - 1}"
    } else {
      one_of([])
    }
  }
}

fn one_of(choices: [Text]) -> Text {
  if choices.is_empty() { "no value at all" } else { "one of {choices.join(", ")}" }
}

fn to_integer(value: Str) -> Int? {
  if is_integer(value.trim()) { value.trim().replace("_", "").to_int() } else { none }
}

fn is_integer(text: Str) -> Bool { is_digits(without_sign(text)) }

fn is_float(text: Str) -> Bool {
  number = without_sign(text)
  if number is "inf" | "infinity" | "nan" { return true }
  (mantissa, exponent) = number.cut('e')
  if exponent is some(power) and not is_integer(power) { return false }
  parts = mantissa.split_n('.', 2).filter(part => not part.is_empty())
  not parts.is_empty() and parts.all(part => is_digits(part))
}

fn without_sign(text: Str) -> Str { text.strip_prefix("-") else text.trim_prefix("+") }

// Python allows single underscores between digits.
fn is_digits(text: Str) -> Bool {
  text.split('_').all(group => not group.is_empty() and group.bytes.all(byte => byte.is_digit()))
}
