// Knows each shape of a shell's prompt, and the other markers that may come before a command.
//
// How much is taken for a prompt depends on what a mistake would cost:
// - To find a command, `cut` drops every marker, or the command could go unnoticed.
// - To learn a value, `without_prompt` drops just one prompt, or a comment could set it.
// - To forget a value, `may_be_marker` and `after_any_prompt` allow for prompts of no known shape.

// In bash, a prompt ends in $, or in # for root. In zsh, % takes the place of $.
fn is_sign(byte: u8) -> Bool { byte is '$' | '#' | '%' }

fn ends_in_sign(word: Str) -> Bool { word.bytes.last() is some(byte) and is_sign(byte) }

pub type Prompt =
  | absent
  | possible  // It may also be a heading, a comment or a percentage.
  | sure

// A line without its markers. Only the last of them counts as its prompt.
pub data Cut { prompt: Prompt, rest: Str }

// Removes bullets, steps' numbers, the # of a heading or a comment, and prompts.
pub fn cut(line: Str) -> Cut {
  if cut_bracketed(line) is some(found) { return found }
  var found = Cut { prompt: :absent, rest: line }
  while (cut_long(found.rest) else cut_word(found.rest)) is some(next) { found = next }
  found
}

pub fn without_markers(line: Str) -> Str { cut(line).rest }

pub fn without_prompt(line: Str) -> Str {
  if (cut_bracketed(line) else cut_long(line)) is some(found) { return found.rest }
  [first, rest] = line.words_n(2) else return line

  // In `LEVEL=50% # loud`, the % belongs to the value.
  if ends_in_sign(first) and not first.has('=') { rest } else { line }
}

// Such as a bullet, or an arrow that serves as a prompt.
pub fn may_be_marker(word: Str) -> Bool {
  ends_in_sign(word) or not word.bytes.any(byte => byte.is_letter())
}

// A prompt needn't end in a space or a known sign, as in `tv$CH` or `❯CH`.
pub fn after_any_prompt(word: Str) -> Str {
  last = word.bytes.find_last_where(byte => is_sign(byte) or byte >= 128) else return word
  word[last + 1..]
}

// Only a $ is sure to be a prompt, unless it's a long one.
fn prompt_ending_in(sign: u8) -> Prompt {
  if sign == '$' { :sure } else { :possible }
}

const list_number = ascii_set("0123456789")

// A marker of one word, as in `me@box:~$`, `##`, `-` or `2.`.
fn cut_word(line: Str) -> Cut? {
  [first, rest] = line.words_n(2) else return none
  if ends_in_sign(first) {
    return Cut { prompt: prompt_ending_in(first[first.size - 1]), rest }
  }

  is_bullet = first.trim_start_chars(list_number) is "-" | "*" | "+" | "•" | "." | ")"
  if is_bullet { Cut { prompt: :absent, rest } } else { none }
}

// As in `[me@box ~]$`, which is bash's. With zsh's %, it can only be a long prompt.
fn cut_bracketed(line: Str) -> Cut? {
  after = try (try line.strip_prefix("[")).cut(']').1
  sign = try after.get(0)
  if not is_sign(sign) or sign == '%' { return none }
  Cut { prompt: prompt_ending_in(sign), rest: after[1..].trim_start() }
}

// As in `me@mac ~ %` or `(tv) #`. Like a $, these can't be a heading or a comment.
fn cut_long(line: Str) -> Cut? {
  var text = line
  while after_environment(text) is some(rest) { text = rest }
  has_environment = text.size < line.size
  first = try text.words().first()
  if not (has_environment or first.has('@')) { return none }

  // In `(cd tv) # why`, a subshell has a comment.
  if first == "#" and line.cut(')').0.has(' ') { return none }

  // A user, a folder and a sign make three words at most.
  count = 1 + try text.words_n(4).first_items(3).find_where(word => may_end_long_prompt(word))
  words = text.words_n(count + 1)
  if not words[..count].all(word => may_be_in_prompt(word)) { return none }
  if count > 1
      and words[count - 1].ends_with("#")
      and not words[..count].any(word => word.contains("root")) {
    return none
  }

  is_prompt = if has_environment {
    count == 1 or first.trim_suffix(":").find_in(place_marks) is not none
  } else {
    count > 1
  }

  if is_prompt { Cut { prompt: :sure, rest: try words.get(count) } } else { none }
}

const place_marks = ascii_set("@:~/[")
const code_marks = ascii_set("`'\"*=<>|;&")

// A name in parentheses, as conda and venv put before a prompt.
fn after_environment(text: Str) -> Str? {
  (name, some(rest)) = (try text.strip_prefix("(")).cut(')') else return none
  if name.words().all(word => may_be_in_prompt(word)) { rest.trim_start() } else { none }
}

// A percentage doesn't count.
fn may_end_long_prompt(word: Str) -> Bool {
  ends_in_sign(word) and word.trim_suffix("%").to_float() is none
}

// A command or a setting mustn't be dropped as part of a prompt.
fn may_be_in_prompt(word: Str) -> Bool {
  word.find_in(code_marks) is none and not (word.starts_with("./") or word.ends_with(".py"))
}
