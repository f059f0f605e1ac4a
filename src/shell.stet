// Splits a line into commands and words as a POSIX shell would, but expands and runs nothing.
import scan

pub type Kind =
  | literal
  | placeholder  // Like <channel>: the reader fills in one value.
  | expansion    // Like $FLAGS, *.srt, (-a | -b) or [--force]: it may become any number of words.

// `text` has its quotes removed. `start` and `end` are byte offsets in its command's text.
pub data Word { text: Text, kind: Kind = :literal, start: Int, end: Int }

// One command of a pipeline or a list. Its redirections are in `text`, and not in `words`.
pub data SimpleCommand { text: Text, words: List<Word>, has_open_quote: Bool }

const blanks = ascii_set(" \t")
const separators = ascii_set(";&|\n")
const between_commands = ascii_set(" \t;&|()\n")
const word_ends = ascii_set(" \t;&|\n<>")
const digits = ascii_set("0123456789")
const redirection_signs = ascii_set("<>&|")

pub fn split(line: Str) -> List<SimpleCommand> {
  var lexer = Lexer { input: scan.new(line), line }
  lexer.commands()
}

// What follows the # that `split` stops at.
pub fn comment_of(line: Str) -> Text? {
  if not line.has('#') { return none }
  var lexer = Lexer { input: scan.new(line), line }
  _ = lexer.commands()
  "{try lexer.rest().strip_prefix("#")}"
}

// Whether a shell would read the text as something other than that one word.
pub fn needs_quotes(text: Str) -> Bool {
  not (split(text) is [command]
    and command.words is [word]
    and word.text == text
    and word.kind is :literal)
}

type Lexer { input: scan.Scanner, line: Str, has_open_quote: Bool = false, open_subshells: Int = 0 }

fn Lexer.rest(self) -> Str { @line[@input.offset()..] }

fn Lexer.commands(edit self) -> List<SimpleCommand> {
  var commands = List<SimpleCommand>()
  loop {
    start = @input.offset()
    @input.skip_while(between_commands)
    skipped = @line[start..@input.offset()]
    @open_subshells = max(@open_subshells + skipped.count("(") - skipped.count(")"), 0)
    if @input.peek_byte() is none | some('#') { return commands }
    commands.push(@command())
  }
}

fn Lexer.command(edit self) -> SimpleCommand {
  start = @input.offset()
  var words = List<Word>(), end = start
  while @input.peek_byte() is some(byte) and byte != '#' {
    if starts_redirection(@rest()) {
      @input.skip_while(digits)
      @input.skip_while(redirection_signs)
      @input.skip_while(blanks)
      _ = @word(start)
    } else if separators.has(byte) or @closes_subshell(byte) {
      break
    } else {
      words.push(@word(start))
    }

    end = @input.offset()
    @input.skip_while(blanks)
  }

  SimpleCommand { text: @line[start..end], words, has_open_quote: @has_open_quote }
}

fn Lexer.closes_subshell(self, byte: u8) -> Bool { byte == ')' and @open_subshells > 0 }

fn starts_redirection(text: Str) -> Bool {
  sign = text.trim_start_chars(digits)
  if starts_process_substitution(sign) { return false }
  text.starts_with("&>")
    or sign.starts_with(">")
    or (sign.starts_with("<") and leading_placeholder(sign) is none)
}

fn starts_process_substitution(text: Str) -> Bool { text.bytes is ['<' | '>', '(', ..] }

fn leading_placeholder(text: Str) -> Text? {
  (name, some(rest)) = (try text.strip_prefix("<")).cut('>') else return none
  if name.is_empty() or name != name.trim() or name.has('<') { return none }

  // Unlike `<file 2>`, `<in.txt 2> log` and `<in 2>log` are two redirections.
  is_redirection = name.last_bytes(2).bytes is [' ', '0'..='9' | '&']
    and (name.has('.') or name.has('/') or rest.bytes is not ([] | [' ' | '"' | '\'', ..]))
  if is_redirection { none } else { "<{name}>" }
}

fn Lexer.word(edit self, command_start: Int) -> Word {
  var word = Word { text: "", start: @input.offset() - command_start, end: 0 }
  while @input.peek_byte() is some(byte) {
    if @eat_substitution(edit word) or @eat_placeholder(edit word) { continue }
    if word_ends.has(byte) or @closes_subshell(byte) { break }
    if byte is '\'' | '"' {
      @quoted(edit word, if byte == '"' { "\"" } else { "'" })
      continue
    }

    if byte is '*' | '?' | '[' | '{' | ')' { word.kind = :expansion }
    _ = @input.eat("\\")
    if @input.next() is some(character) { word.text.push_char(character) }
  }

  if word.text is "..." | "…" or (word.kind is :placeholder and not stands_for_value(word.text)) {
    word.kind = :expansion
  }

  word.end = @input.offset() - command_start
  word
}

// Angle brackets may also be HTML, or stand for part of an option's name.
fn stands_for_value(word: Str) -> Bool {
  is_html = ["</", "<!", "/>", "<br>"].any(mark => word.lower_ascii().contains(mark))
  not (is_html or (word.starts_with("--") and word.cut('=').0.has('<')))
}

fn Lexer.quoted(edit self, edit word: Word, quote: Str) {
  _ = @input.eat(quote)
  while not @input.eat(quote) {
    if quote == "\"" {
      if @rest().bytes is ['$' | '`', ..] and @eat_substitution(edit word) { continue }
      if @rest().bytes is ['\\', '$' | '`' | '"' | '\\', ..] { _ = @input.eat("\\") }
    }

    if word.kind == :literal
        and leading_placeholder(@rest()) is some(name)
        and not name.contains(quote) {
      word.kind = :placeholder
    }

    character = @input.next() else {
      @has_open_quote = true
      return
    }

    word.text.push_char(character)
  }
}

fn Lexer.eat_placeholder(edit self, edit word: Word) -> Bool {
  placeholder = leading_placeholder(@rest()) else return false
  word.text.add(placeholder)
  if word.kind == :literal { word.kind = :placeholder }
  @input.eat(placeholder)
}

// Keeps the start of $NAME, or all of $(command), <(command), (a | b) or `command`, as written.
fn Lexer.eat_substitution(edit self, edit word: Word) -> Bool {
  start = @input.offset()
  if @input.eat("$(") or @input.eat("<(") or @input.eat(">(") or @input.eat("(") {
    var depth = 1
    while depth > 0 and @input.next() is some(character) {
      if character == '(' { depth += 1 } else if character == ')' { depth -= 1 }
    }
  } else if @input.eat("`") {
    _ = @input.eat_until('`')
    _ = @input.eat("`")
  } else if not @input.eat("$") {
    return false
  }

  word.text.add(@input.text_since(start))
  word.kind = :expansion
  true
}
