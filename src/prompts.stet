// Recognizes the shell prompts that have several parts. Each function returns what follows one.

// As in `[me@box ~]$`.
pub fn after_bracketed(line: Str) -> Str? {
  after = try (try line.strip_prefix("[")).cut(']').1
  if after.bytes is ['$' | '#', ..] { after[1..].trim_start() } else { none }
}

// As in `me@mac ~ %` or `(tv) #`. Like a $, these can't be a heading or a comment.
pub fn after_long(line: Str) -> Str? {
  var text = line
  while after_environment(text) is some(rest) { text = rest }
  has_environment = text.size < line.size
  first = try text.words().first()
  if not (has_environment or first.has('@')) { return none }

  // In `(cd tv) # why`, a subshell has a comment.
  if first == "#" and line.cut(')').0.has(' ') { return none }

  // A user, a folder and a sign make three words at most.
  count = 1 + try text.words_n(4).first_items(3).find_where(word => ends_in_sign(word))
  words = text.words_n(count + 1)
  if not words[..count].all(word => may_be_in_prompt(word)) { return none }
  if count > 1
      and words[count - 1].ends_with("#")
      and not words[..count].any(word => word.contains("root")) {
    return none
  }

  is_prompt = if has_environment {
    count == 1 or first.trim_suffix(":").find_in(place_marks) is not none
  } else {
    count > 1
  }

  if is_prompt { words.get(count) } else { none }
}

const place_marks = ascii_set("@:~/[")
const code_marks = ascii_set("`'\"*=<>|;&")

// A name in parentheses, as conda and venv put before a prompt.
fn after_environment(text: Str) -> Str? {
  (name, some(rest)) = (try text.strip_prefix("(")).cut(')') else return none
  if name.words().all(word => may_be_in_prompt(word)) { rest.trim_start() } else { none }
}

// A percentage doesn't count.
fn ends_in_sign(word: Str) -> Bool {
  word.bytes.last() is some('$' | '#' | '%') and word.trim_suffix("%").to_float() is none
}

// A command or a setting mustn't be dropped as part of a prompt.
fn may_be_in_prompt(word: Str) -> Bool {
  word.find_in(code_marks) is none and not (word.starts_with("./") or word.ends_with(".py"))
}
