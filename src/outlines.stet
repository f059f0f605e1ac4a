// Which of a command's words are subcommands, and which are an option's values. Unlike
// `matching.check`, this reads on past mistakes, so a stale command can be compared with a guess.
import ./interface { Argument, Parser }
import ./option_names

// Each option is as it's typed, and has the values that follow it.
pub data Outline { subcommands: List<Text> = [], options: List<(Text, List<Text>)> = [] }

// An unknown option is given no values, unless it's the `misplaced` one.
pub fn of(root: Parser, words: [Text], misplaced: Argument? = none) -> Outline {
  var outline = Outline {}, level = Level(root), at = 0, is_after_separator = false
  while words.get(at) is some(word) {
    at += 1
    if level.parser.subcommands.first_where(each => each.names.has(word)) is some(subcommand) {
      outline.subcommands.push(word)
      level = Level(subcommand.parser)
      is_after_separator = false
    } else if word == "--" {
      is_after_separator = true
    } else if not is_after_separator and level.meaning_of(word) is not :value {
      count = level.value_count(word, words[at..], misplaced)
      outline.options.push((word, words[at..at + count]))
      at += count
    }
  }

  outline
}

// The options may come in another order.
pub fn Outline.is_same_as(self, other: Outline) -> Bool {
  @subcommands == other.subcommands and @options.sorted() == other.options.sorted()
}

pub fn Outline.has_value(self, word: Str) -> Bool {
  @options.any(((_, values)) => values.has(word))
}

// The script's parser or a subcommand's, with the names of its options.
data Level { parser: read Parser, names: List<Text> }

fn Level.new(parser: Parser) -> Level { Level { parser, names: parser.option_names() } }

fn Level.meaning_of(self, word: Str) -> option_names.Meaning {
  option_names.meaning_of(@names, word, @parser.allows_abbreviations)
}

// How many of the words ahead belong to the option in `word`.
fn Level.value_count(self, word: Str, ahead: [Text], misplaced: Argument?) -> Int {
  if @meaning_of(word) is :option(name, attached) {
    return @share_of(@option_left_open(name, attached) else return 0, ahead)
  }

  option = misplaced else return 0
  if not option.names.has(word) { return 0 }

  // A subcommand's name is only its value if it needs one, and another subcommand follows.
  (names, fewest) = (@parser.subcommand_names(), min(option.arity.fewest(), ahead.size))
  end = ahead[fewest..].find_where(each => names.has(each)).map(at => fewest + at)
    else ahead.find_where(each => names.has(each))
  @share_of(option, ahead[..end else ahead.size])
}

// The option that may take the next words, which is the last of short ones such as -vc.
fn Level.option_left_open(self, name: Str, attached: Text?) -> Argument? {
  var option = try @parser.option_named(name)
  for letter in (attached else return option).chars {
    if option.arity != :exactly(0) { return none }
    option = try @parser.option_named("-{letter}")
  }

  if name.starts_with("--") { none } else { option }
}

fn Level.share_of(self, option: Argument, ahead: [Text]) -> Int {
  end = ahead.find_where(
    word => word == "--" or (option.arity is not :remainder and @meaning_of(word) is not :value)
  )
  option.arity.most(end else ahead.size)
}
