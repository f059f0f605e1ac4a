// Splits a line into commands and words as a POSIX shell would. It runs nothing, and only expands
// the variables whose values it's given.
import scan

pub type Kind =
  | literal
  | placeholder  // Like <channel>: the reader fills in one value.
  | expansion    // Like $FLAGS, *.srt, (-a | -b) or [--force]: it may become any number of words.

// `text` has its quotes removed. `start` and `end` are byte offsets in its command's text.
pub data Word {
  text: Text,
  kind: Kind = :literal,
  start: Int,
  end: Int,
  last_escape: Size? = none,  // Where in `text` the last backslash outside quotes was removed.
}

// One command of a pipeline or a list. Its redirections are in `text`, and not in `words`.
pub data SimpleCommand { text: Text, words: List<Word>, has_open_quote: Bool }

// The variables whose values are known, by name.
pub type Variables = Map<Text, Text>

const blanks = ascii_set(" \t")
const separators = ascii_set(";&|\n")
const between_commands = ascii_set(" \t;&|()\n")
const word_ends = ascii_set(" \t;&|\n<>")
const digits = ascii_set("0123456789")
const redirection_signs = ascii_set("<>&|")
const glob_signs = ascii_set("*?[")
const name_characters = ascii_set_where(byte => byte is 'a'..='z' | 'A'..='Z' | '0'..='9' | '_')

pub fn split(line: Str) -> List<SimpleCommand> {
  var lexer = Lexer { input: scan.new(line), line }
  lexer.commands()
}

// What follows the # that `split` stops at.
pub fn comment_of(line: Str) -> Text? {
  if not line.has('#') { return none }
  var lexer = Lexer { input: scan.new(line), line }
  _ = lexer.commands()
  "{try lexer.rest().strip_prefix("#")}"
}

// Whether a shell would read the text as something other than that one word.
pub fn needs_quotes(text: Str) -> Bool {
  not (split(text) is [command]
    and command.words is [word]
    and word.text == text
    and word.kind is :literal)
}

// The word at `program` as it's written, and then the arguments that it gets.
pub fn SimpleCommand.words_from(self, program: Size, variables: Variables) -> List<Word> {
  claim result.size > 0 and result[0] == @words[program]

  // No value changes a command that has no variable.
  claim if @words.all(word => not word.text.has('$')) or variables.size == 0 {
    result == @words[program..]
  }

  var words: List<Word> = [@words[program]]
  for word in @words[program + 1..] {
    if word.text.has('$')
        and variables.size > 0
        and expand(@written(word), variables, word.start) is some(parts) {
      words.append(parts)
    } else {
      words.push(word)
    }
  }

  words
}

pub fn SimpleCommand.written(self, word: Word) -> Text { @text[word.start..word.end] }

// The words that one written word becomes, or none if any part of it isn't known. Together they
// span the written word, which begins at `start`. Two of them meet inside a variable's name.
pub fn expand(written: Str, variables: Variables, start: Int = 0) -> List<Word>? {
  var lexer = Lexer { input: scan.new(written), line: written, variables }
  last = lexer.word(0)
  lexer.split_off(last)
  var words = take lexer.parts
  if lexer.has_open_quote or words.any(word => word.kind is :expansion) { return none }
  for at in 0..words.size {
    words[at].start = if at == 0 { start } else { words[at - 1].end }
    words[at].end = start + if at == words.size - 1 { written.size } else { words[at].end }
  }

  words
}

// The name of a variable, if the text begins with one.
pub fn leading_name(text: Str) -> Str? {
  name = text[..text.bytes.skip(0, name_characters)]
  if name.bytes is [] | ['0'..='9', ..] { none } else { name }
}

// Each name in the text, but for those that only give their value, as in $NAME.
pub fn names_in(text: Str) -> List<Text> {
  var names = List<Text>(), input = scan.new(text)
  while not input.is_at_end() {
    is_value = input.eat_until_one_of(name_characters).trim_suffix("\{").ends_with("$")
    name = input.eat_while(name_characters)
    if not (is_value or name.is_empty()) { names.push(name) }
  }

  names
}

const no_variables = Variables()

type Lexer {
  input: scan.Scanner,
  line: Str,
  variables: read Variables = no_variables,
  has_open_quote: Bool = false,
  open_subshells: Int = 0,
  parts: List<Word> = [],    // What the blanks in values have split off the word that's being read.
  has_quotes: Bool = false,  // The rest of that word has some, so it counts even if it's empty.
}

fn Lexer.rest(self) -> Str { @line[@input.offset()..] }

fn Lexer.commands(edit self) -> List<SimpleCommand> {
  var commands = List<SimpleCommand>()
  loop {
    start = @input.offset()
    @input.skip_while(between_commands)
    skipped = @line[start..@input.offset()]
    @open_subshells = max(@open_subshells + skipped.count("(") - skipped.count(")"), 0)
    if @input.peek_byte() is none | some('#') { return commands }
    commands.push(@command())
  }
}

fn Lexer.command(edit self) -> SimpleCommand {
  start = @input.offset()
  var words = List<Word>(), end = start
  while @input.peek_byte() is some(byte) and byte != '#' {
    if starts_redirection(@rest()) {
      @input.skip_while(digits)
      @input.skip_while(redirection_signs)
      @input.skip_while(blanks)
      _ = @word(start)
    } else if separators.has(byte) or @closes_subshell(byte) {
      break
    } else {
      words.push(@word(start))
    }

    end = @input.offset()
    @input.skip_while(blanks)
  }

  SimpleCommand { text: @line[start..end], words, has_open_quote: @has_open_quote }
}

fn Lexer.closes_subshell(self, byte: u8) -> Bool { byte == ')' and @open_subshells > 0 }

fn starts_redirection(text: Str) -> Bool {
  sign = text.trim_start_chars(digits)
  if starts_process_substitution(sign) { return false }
  text.starts_with("&>")
    or sign.starts_with(">")
    or (sign.starts_with("<") and leading_placeholder(sign) is none)
}

fn starts_process_substitution(text: Str) -> Bool { text.bytes is ['<' | '>', '(', ..] }

fn leading_placeholder(text: Str) -> Text? {
  (name, some(rest)) = (try text.strip_prefix("<")).cut('>') else return none
  if name.is_empty() or name != name.trim() or name.has('<') { return none }

  // Unlike `<file 2>`, `<in.txt 2> log` and `<in 2>log` are two redirections.
  is_redirection = name.last_bytes(2).bytes is [' ', '0'..='9' | '&']
    and (name.has('.') or name.has('/') or rest.bytes is not ([] | [' ' | '"' | '\'', ..]))
  if is_redirection { none } else { "<{name}>" }
}

fn Lexer.word(edit self, command_start: Int) -> Word {
  var word = Word { text: "", start: @input.offset() - command_start, end: 0 }
  while @input.peek_byte() is some(byte) {
    if @eat_variable(edit word, is_quoted: false) { continue }
    if @eat_substitution(edit word) or @eat_placeholder(edit word) { continue }
    if word_ends.has(byte) or @closes_subshell(byte) { break }
    if byte is '\'' | '"' {
      @quoted(edit word, if byte == '"' { "\"" } else { "'" })
      continue
    }

    if byte is '*' | '?' | '[' | '{' | ')' { word.kind = :expansion }
    if @input.eat("\\") { word.last_escape = word.text.size }
    if @input.next() is some(character) { word.text.push_char(character) }
  }

  if word.text is "..." | "…" or (word.kind is :placeholder and not stands_for_value(word.text)) {
    word.kind = :expansion
  }

  word.end = @input.offset() - command_start
  word
}

// Angle brackets may also be HTML, or stand for part of an option's name.
fn stands_for_value(word: Str) -> Bool {
  is_html = ["</", "<!", "/>", "<br>"].any(mark => word.lower_ascii().contains(mark))
  not (is_html or (word.starts_with("--") and word.cut('=').0.has('<')))
}

fn Lexer.quoted(edit self, edit word: Word, quote: Str) {
  _ = @input.eat(quote)
  @has_quotes = true
  while not @input.eat(quote) {
    if quote == "\"" {
      if @eat_variable(edit word, is_quoted: true) { continue }
      if @rest().bytes is ['$' | '`', ..] and @eat_substitution(edit word) { continue }
      if @rest().bytes is ['\\', '$' | '`' | '"' | '\\', ..] { _ = @input.eat("\\") }
    }

    if word.kind == :literal
        and leading_placeholder(@rest()) is some(name)
        and not name.contains(quote) {
      word.kind = :placeholder
    }

    character = @input.next() else {
      @has_open_quote = true
      return
    }

    word.text.push_char(character)
  }
}

fn Lexer.eat_placeholder(edit self, edit word: Word) -> Bool {
  placeholder = leading_placeholder(@rest()) else return false
  word.text.add(placeholder)
  if word.kind == :literal { word.kind = :placeholder }
  @input.eat(placeholder)
}

// Fills in $NAME or ${NAME}. Outside quotes, a shell splits the value at its blanks, and takes any
// glob in it for the names of files.
fn Lexer.eat_variable(edit self, edit word: Word, is_quoted: Bool) -> Bool {
  if @input.peek_byte() is not some('$') { return false }
  name: Text = leading_name(@rest()[1..].trim_prefix("\{")) else return false
  value = @variables.get(name) else return false
  if not is_quoted and value.find_in(glob_signs) is not none { return false }
  if not (@input.eat("${name}") or @input.eat("$\{{name}}")) { return false }
  for character in value.chars {
    if is_quoted or character is not ' ' | '\t' {
      word.text.push_char(character)
    } else {
      word.end = @input.offset() - 1
      @split_off(replace(edit word, Word { text: "", start: word.end, end: 0 }))
    }
  }

  true
}

fn Lexer.split_off(edit self, take word: Word) {
  if replace(edit @has_quotes, false) or not word.text.is_empty() { @parts.push(word) }
}

// Keeps the start of $NAME, or all of $(command), <(command), (a | b) or `command`, as written.
fn Lexer.eat_substitution(edit self, edit word: Word) -> Bool {
  start = @input.offset()
  if @input.eat("$(") or @input.eat("<(") or @input.eat(">(") or @input.eat("(") {
    var depth = 1
    while depth > 0 and @input.next() is some(character) {
      if character == '(' { depth += 1 } else if character == ')' { depth -= 1 }
    }
  } else if @input.eat("`") {
    _ = @input.eat_until('`')
    _ = @input.eat("`")
  } else if not @input.eat("$") {
    return false
  }

  word.text.add(@input.text_since(start))
  word.kind = :expansion
  true
}
