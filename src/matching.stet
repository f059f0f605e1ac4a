// Matches a command's words to a parser, in the order that Python 3.11's argparse does.
import ./interface { Argument, Parser }
import ./option_names
import ./problems { Problem }
import ./shell { Word }
import ./values

pub data Match {
  doubt: Text? = none,     // What had to be left unchecked.
  ends_run: Bool = false,  // It has an option such as --help.
}

// No word could mean two of the parser's options, each of its own words that looks like an option
// means exactly one, and the same goes for the subcommand that the rest belong to.
pub spec fn names_options_exactly(parser: Parser, words: [Word]) -> Bool {
  decreases words.size

  has_no_ambiguous_word(parser, words) and any end in 1..=words.size {
    has_only_real_options(parser, words, end)
      and (end == words.size or any subcommand in parser.subcommands {
        subcommand.names.has(words[end].text)
          and names_options_exactly(subcommand.parser, words[end..])
      })
  }
}

spec fn has_no_ambiguous_word(parser: Parser, words: [Word]) -> Bool {
  every at in 1..words.size {
    if comes_before_separator(words, at) { match_count(parser, words[at]) <= 1 }
  }
}

// A remainder takes words as they come, whatever they look like.
spec fn has_only_real_options(parser: Parser, words: [Word], end: Int) -> Bool {
  has_remainder(parser) or every at in 1..min(end, words.size) {
    if comes_before_separator(words, at) and option_names.looks_like_option(words[at].text) {
      match_count(parser, words[at]) == 1
    }
  }
}

spec fn match_count(parser: Parser, word: Word) -> Int {
  option_names.match_count(parser.option_names(), word.text, parser.allows_abbreviations)
}

spec fn comes_before_separator(words: [Word], at: Int) -> Bool {
  every earlier in 1..min(at + 1, words.size) { words[earlier].text != "--" }
}

spec fn has_remainder(parser: Parser) -> Bool {
  parser.options.any(option => option.arity is :remainder)
    or parser.positionals.any(positional => positional.arity is :remainder)
}

// `words` begins with the name of the script or subcommand. Fails with the first problem found.
pub fn check(parser: Parser, words: [Word], so_far: Match = Match {}) -> Match fails Problem {
  require words.size > 0
  claim if succeeds and result.doubt is none { names_options_exactly(parser, words) }

  var matcher = Matcher { parser, words, tokens: tokens_of(parser, words), found: so_far }
  matcher.take_own_words()
  spec end = min(matcher.at, words.size)
  prove end >= 1
  prove has_only_real_options(parser, words, end)
  if matcher.at < words.size { matcher.check_subcommand() }
  if not matcher.found.ends_run { matcher.check_required() }
  matcher.found
}

type Token = value | separator | option(name: Text, attached: Text?) | unknown_option

// This includes a subcommand's words, since argparse refuses one that's ambiguous to its parent.
fn tokens_of(parser: Parser, words: [Word]) -> List<Token> {
  claim if succeeds {
    result.size == words.size and has_no_ambiguous_word(parser, words)
  }

  claim if succeeds {
    every at in 1..words.size {
      if comes_before_separator(words, at) and option_names.looks_like_option(words[at].text) {
        result[at] is :unknown_option or match_count(parser, words[at]) == 1
      }
    }
  }

  names = parser.option_names()
  var tokens: List<Token> = [:value]
  for word in words[1..] {
    if word.text == "--" {
      tokens.push(:separator)
      break
    }

    tokens.push(match option_names.meaning_of(names, word.text, parser.allows_abbreviations) {
      :value => :value
      :option(name, attached) => :option(name, attached)
      :unknown_option => :unknown_option
      :ambiguous(matches) => fail Problem.ambiguous_option(word, matches)
    })
  }

  tokens.grow_to(words.size, :value)
  tokens
}

type Matcher {
  parser: read Parser,
  words: [Word],
  tokens: List<Token>,
  at: Int = 1,
  positionals_done: Int = 0,
  given: List<Argument> = [],
  found: Match = Match {},
}
  claim @at >= 1
  // Only a remainder gets past an option that doesn't exist.
  claim has_remainder(@parser)
    or every passed in 1..min(@at, @tokens.size) { @tokens[passed] is not :unknown_option }

// Stops at the end, or at the word that names a subcommand.
fn Matcher.take_own_words(edit self) {
  while @at < @words.size {
    word = @words[@at]
    match @tokens[@at] {
      :option(name, attached) => @take_option(name, attached)
      :unknown_option => fail Problem.unknown_option(word, @parser.option_names(), @words[0].text)
      :value | :separator => {
        @take_positionals()
        if @tokens.get(@at) is not some(:value | :separator) { continue }
        if @parser.positionals.get(@positionals_done) is some(short) {
          fail @missing_values(short, @values_ahead())
        }

        if @parser.subcommands.is_empty() { fail Problem.extra_word(@words[@at]) }
        return
      }
    }
  }
}

fn Matcher.take_option(edit self, take name: Text, take attached: Text?) {
  proved require @tokens.get(@at) is some(:option(_, _))

  word = @words[@at]
  @at += 1
  loop {
    option = @parser.option_named(name) else panic("only a real option's name gets here")
    @record(option)
    value = attached else return @take_values_of(option)
    if option.arity.fewest() <= 1 and option.arity.most(1) == 1 {
      return @check_value(option, Word { ..word, text: value })
    }

    // What's attached to a short flag may be more short options, as in -vf.
    letter = value.first_chars(1)
    is_short_flag = option.arity == :exactly(0) and not name.starts_with("--")
    if not is_short_flag or @parser.option_named("-{letter}") is none {
      fail Problem.unwanted_value(name, value)
    }

    name = "-{letter}"
    attached = if value == letter { none } else { value.strip_prefix(letter) }
  }
}

fn Matcher.take_values_of(edit self, option: Argument) {
  proved require if option.arity is :remainder { has_remainder(@parser) }

  available = @run_length(
    token => token is :value or (option.arity is :remainder and token is not :separator)
  )
  if available < option.arity.fewest() { fail @missing_values(option, available) }
  for _ in 0..option.arity.most(available) { @take_value(option) }
}

// Shares the values before the next option among as many positionals as they can satisfy. Earlier
// ones are greedy. One that needs no value is used up even if it gets none, as it is in argparse.
fn Matcher.take_positionals(edit self) {
  waiting = @parser.positionals[@positionals_done..]
  var spare = @values_ahead(), count = 0
  while count < waiting.size and waiting[count].arity.fewest() <= spare {
    // Each value ahead is either spare, or needed by a positional that has been counted.
    invariant spare >= 0 and spare + values_needed(waiting[..count]) == values_from(@tokens, @at)

    spare -= waiting[count].arity.fewest()
    count += 1
  }

  leaves_subcommand = count == waiting.size and spare > 0 and not @parser.subcommands.is_empty()
  if leaves_subcommand { spare -= 1 }
  for done, positional in waiting[..count] {
    invariant spare >= 0
    invariant has_remainder(@parser)
      or spare + values_needed(waiting[done..count]) <= values_from(@tokens, @at)

    fewest = positional.arity.fewest()
    share = positional.arity.most(fewest + spare)
    spare -= share - fewest
    @take_positional(positional, share)
  }
}

spec fn values_needed(positionals: [Argument]) -> Int {
  claim result >= 0

  positionals.sum(positional => positional.arity.fewest())
}

fn Matcher.take_positional(edit self, positional: Argument, share: Int) {
  proved require if positional.arity is :remainder { has_remainder(@parser) }
  proved require has_remainder(@parser) or share <= values_from(@tokens, @at)
  claim if succeeds and not has_remainder(@parser) {
    values_from(@tokens, @at) >= values_from(@tokens, old @at) - max(share, 0)
  }

  @positionals_done += 1
  if share > 0 {
    @record(positional)
  } else if positional.is_required and not @found.ends_run {
    // It refuses its own default here and now, so a later --help is too late.
    fail Problem.missing_argument(positional, @words[@at - 1].end)
  }

  if positional.arity is :remainder {
    while @at < @words.size { @take_value(positional) }
    return
  }

  @skip_separator()
  for _ in 0..share {
    @take_value(positional)
    @skip_separator()
  }
}

fn Matcher.run_length(self, belongs: fn(Token) -> Bool) -> Int {
  ahead = @tokens[@at..]
  ahead.find_where(token => not belongs(token)) else ahead.size
}

// How many values lie between `at` and the next option.
spec fn values_from(tokens: [Token], at: Int) -> Int {
  decreases tokens.size - at
  claim result >= 0

  match tokens.get(at) {
    some(:value) => 1 + values_from(tokens, at + 1)
    some(:separator) => values_from(tokens, at + 1)
    else => 0
  }
}

fn Matcher.values_ahead(self) -> Int {
  claim result == values_from(@tokens, @at)

  length = @run_length(token => token is :value | :separator)
  @tokens[@at..@at + length].count(token => token is :value)
}

fn Matcher.missing_values(self, argument: Argument, available: Int) -> Problem {
  :missing_values(argument, argument.arity.fewest() - available, @words[@at + available - 1].end)
}

fn Matcher.skip_separator(edit self) {
  if @tokens.get(@at) is some(:separator) { @at += 1 }
}

fn Matcher.take_value(edit self, argument: Argument) {
  proved require has_remainder(@parser) or @tokens.get(@at) is some(:value | :separator)

  @check_value(argument, @words[@at])
  @at += 1
}

fn Matcher.check_value(edit self, argument: Argument, word: Word) {
  if word.kind is :placeholder and not values.can_be_filled_in(argument.accepts, word.text) {
    @found.doubt =
      "{word.text} may not suit {argument.name()}, which takes {values.describe(argument.accepts)}"
  }

  if word.kind is not :literal { return }
  match values.fit(argument.accepts, word.text) {
    :fits => {}
    :misfits => fail Problem.bad_value(word, argument)
    :unknown => @found.doubt = "only the script's own code can check the value of {argument.name()}"
  }
}

fn Matcher.record(edit self, argument: Argument) {
  if @given.has(argument) { return }
  if argument.group is not none
      and @given.first_where(other => other.group == argument.group) is some(rival) {
    fail Problem.conflict(rival.name(), argument.name())
  }

  if argument.ends_run { @found.ends_run = true }
  @given.push(argument)
}

fn Matcher.check_subcommand(edit self) fails Problem {
  claim if succeeds and @found.doubt is none {
    any subcommand in @parser.subcommands {
      subcommand.names.has(@words[@at].text)
        and names_options_exactly(subcommand.parser, @words[@at..])
    }
  }

  word = @words[@at]
  if word.kind is not :literal {
    @found.doubt = "the subcommand {word.text} isn't spelled out"
    return
  }

  subcommand = @parser.subcommands.first_where(each => each.names.has(word.text))
    else fail Problem.unknown_subcommand(word, @parser.subcommand_names())
  @found = check(subcommand.parser, @words[@at..], @found)
}

fn Matcher.check_required(self) {
  arguments = @parser.positionals + @parser.options
  if arguments.first_where(each => each.is_required and not @given.has(each)) is some(missing) {
    fail Problem.missing_argument(missing, @words[@at - 1].end)
  }

  for index, group in @parser.groups {
    if group.is_required and not @given.any(each => each.group == index) {
      fail Problem.missing_one_of(arguments.filter(each => each.group == index))
    }
  }

  if @parser.needs_subcommand and @at == @words.size {
    fail Problem.missing_subcommand(@parser.subcommand_names())
  }
}
