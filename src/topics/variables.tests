// Examples that use the values which their block sets.
import server/scenarios
import ../main { expect_report, ticker }
import ../report { ShellLine, StaleCommand, check, station, verdicts_on }
import ../verdicts { Verdict }

// ## Filling in values

test "a block's values are used further down" with scenarios {
  text = """
    ```sh
    CH=4
    export FEED=weather
    MSG="Snow in town"  # goes on air
    ticker.py --channel $CH --feed "$FEED"
    ticker.py --channel $\{CH} --text "$MSG"
    ```
    """

  stdout = "2 examples: 2 current, 0 stale, 0 unverified.\n"
  expect_report(text, [ticker], 0, stdout)
}

test "a later setting replaces an earlier one" with scenarios {
  text = """
    ```
    CH=9
    ticker.py --channel $CH
    CH=7
    ticker.py --channel $CH
    ```
    """

  stdout = """
    Stale examples
      book.md:3: ticker.py --channel $CH
        --channel can't be "9": it takes one of 2, 4, 7

    2 examples: 1 current, 1 stale, 0 unverified.

    """
  expect_report(text, [ticker], 1, stdout)
}

test "a variable may be part of a word" with scenarios {
  text = """
    ```
    $ CH='2'
    $ ROOM=b
    $ python3 ticker.py --channel=$CH --studio studio-$\{ROOM}
    ```
    """

  stdout = "1 example: 1 current, 0 stale, 0 unverified.\n"
  expect_report(text, [ticker], 0, stdout)
}

test "an example with variables gets suggestions" with scenarios {
  text = """
    ```
    CH=4
    FEED=wether
    ticker.py --channel $CH --fed news
    ticker.py --channel $CH --feed $FEED
    FEED=news
    ticker.py --feed $FEED
    ```
    """

  stdout = """
    Stale examples
      book.md:4: ticker.py --channel $CH --fed news
        ticker.py has no option --fed
        try: ticker.py --channel $CH --feed news
      book.md:5: ticker.py --channel $CH --feed $FEED
        --feed can't be "wether": it takes one of news, weather
        try: ticker.py --channel $CH --feed weather
      book.md:7: ticker.py --feed $FEED
        --channel is required
        try: ticker.py --feed $FEED --channel <channel>

    3 examples: 0 current, 3 stale, 0 unverified.

    """
  expect_report(text, [ticker], 1, stdout)
}

test "an unknown variable or another form is still unverified" with scenarios {
  text = """
    ```
    CH=4
    ticker.py --channel $CH --feed $FEED
    ticker.py --channel $CHANNEL
    ticker.py --channel $\{CH:-4}
    ```
    """

  stdout = """
    Unverified examples
      book.md:3: ticker.py --channel $CH --feed $FEED
        $FEED may stand for any number of words
      book.md:4: ticker.py --channel $CHANNEL
        $CHANNEL may stand for any number of words
      book.md:5: ticker.py --channel $\{CH:-4}
        $\{CH:-4} may stand for any number of words

    3 examples: 0 current, 0 stale, 3 unverified.

    """
  expect_report(text, [ticker], 3, stdout)
}

test "settings don't change the report on an example with no variable" {
  (command, scripts) = (each(StaleCommand.all), station())
  for line in ShellLine.all {
    text = "echo $FEED; {line.text.replace("@", command.text)}"
    expect check("```\nFEED=news\n{text}", scripts).render("book")
      == check("```\n\n{text}", scripts).render("book")
  }
}

// ## Where a value holds

test "a value holds neither above its line nor outside its block" with scenarios {
  text = """
    ```
    ticker.py --channel $CH
    CH=4
    ticker.py --channel $CH
    ```

    ```
    ticker.py --channel $CH
    ```

    Or run `ticker.py --channel $CH` later.
    """

  stdout = """
    Unverified examples
      book.md:2: ticker.py --channel $CH
        $CH may stand for any number of words
      book.md:8: ticker.py --channel $CH
        $CH may stand for any number of words
      book.md:11: ticker.py --channel $CH
        $CH may stand for any number of words

    4 examples: 1 current, 0 stale, 3 unverified.

    """
  expect_report(text, [ticker], 3, stdout)
}

const unknown_feed = Verdict.unverified("$FEED may stand for any number of words")

test "a value never carries from one block to another" {
  scripts = station()
  for first in ["```\n@\n```", "```\n@", "````\n```\n@\n```", "> ~~~\n> @\n> ~~~", "@", "```@"] {
    for second in ["```", "```sh", "```python", "~~~", "- ```", "```\n```"] {
      text = "{first.replace("@", "FEED=news")}\n{second}\n$ ticker.py $FEED"
      expect (text, verdicts_on(text, scripts)) == (text, [unknown_feed])
    }
  }
}

test "a setting outside a fence sets nothing" {
  expect verdicts_on("{each("", "```\n```\n")}    $ FEED=news\n    $ ticker.py $FEED", station())
    == [unknown_feed]
}

test "a backslash in a comment doesn't hide the setting under it" {
  comment = each("# Look in C:\\TV\\", "ls  # and then \\", "FEED=weather  # or \\")
  expect verdicts_on("```\nFEED=news\n{comment}\nFEED=sport\nticker.py \\\n  $FEED", station())
    is [:stale(_)]
}

test "a comment may end with several backslashes" {
  text = "```\nFEED=news\nls # \\\\\\\n\n\n\nticker.py $FEED"
  expect verdicts_on(text, station()) == [:current]
}

// ## Lines that are quoted for another shell

test "a variable that the first shell fills in isn't judged as it's written" {
  (start, scripts) = (each("$ ssh playout", "$ sh -c"), station())
  variable = each("$FEED", "$\{FEED}", "$(cat feed)", "`cat feed`")
  for quote in ["", "'", `\"`] {
    expect verdicts_on("{start} \"ticker.py {quote}{variable}{quote}\"", scripts)
      is [:unverified(_)]
  }

  expect verdicts_on("{start} \"ticker.py {variable} --fast\"", scripts) is [:stale(_)]
}

fn verdicts_with(value: Str, line: Str) -> List<Verdict> {
  verdicts_on("```\nFEED={value}\n{line}\n```", station())
}

test "a quoted line only has the values that the first shell fills in" {
  start = each("ssh playout", "sh -c")
  expect verdicts_with("news", "{start} \"cd $FEED && ticker.py $FEED\"") == [:current]
  expect verdicts_with("sport", "{start} \"ticker.py $FEED\"") is [:stale(_)]
  expect verdicts_with("news", "{start} 'ticker.py $FEED'") == [unknown_feed]
  expect verdicts_with("news", "{start} \"cd $FEED; ticker.py \\$FEED\"") == [unknown_feed]
  expect verdicts_with("'news; ls'", "{start} \"ticker.py $FEED\"") == [unknown_feed]
}
