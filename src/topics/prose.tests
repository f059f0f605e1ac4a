// Commands among other words, and sentences that only name a script.
import server/scenarios
import ../main { all_clear, expect_report, ticker }
import ../report { StaleCommand, doubts_on, example_texts, station, verdicts_on }

// ## Commands in a sentence

// Nothing here says that the command in place of @ is to be run.
const uncued_layouts: List<Text> = [
  "Step 1: @",
  "Frozen - @",
  "Frozen → @",
  "| Frozen | @ |",
  "- [ ] @",
  "b) @",
  "git pull; @",
  "Then “@” will do it.",
  "Then **@** will do it.",
  "Mend it with @.",
  "Mend it by running @.",
]

test "a command is noticed whatever word its script has stopped taking" {
  scripts = station()
  word = each("sport", "sports", "closed", "hourly", "Storm", "7", "all", "log", "/tmp/feed.xml")
  for layout in uncued_layouts {
    text = layout.replace("@", "ticker.py {word}")
    expect verdicts_on(text, scripts).map(verdict => verdict is :current) == [false]
  }
}

// ## Wrapped paragraphs

fn wrapped(paragraph: Str, width: Int) -> Text {
  var text = "", start = 0
  for word in paragraph.words() {
    if text.size - start + word.size >= width and not text.is_empty() {
      text.add("\n")
      start = text.size
    } else if not text.is_empty() {
      text.add(" ")
    }

    text.add(word)
  }

  text
}

test "a command in backticks is whole however narrowly it's wrapped" {
  scripts = station()
  for command in StaleCommand.all {
    for width in 1..60 {
      text = wrapped("Then run `sudo -E {command.text}` now.", width)
      expect example_texts(text, scripts) == ["sudo -E {command.text}"]
    }
  }
}

test "a command in a sentence is noticed wherever the line breaks" {
  scripts = station()
  for command in StaleCommand.all {
    words = "Then run {command.text} now.".words().map(word => "{word}")
    for at in 1..words.size {
      text = "{words[..at].join(" ")}\n{words[at..].join(" ")}"
      expect verdicts_on(text, scripts).size == 1
    }
  }
}

test "the start of a command that was cut short isn't called current" {
  text = each(
    "Then run\ncaptions.py status\n--verbose and wait.",
    "Then run `captions.py status\n\n--verbose` and wait.",
    "Then run `captions.py --studio A\nstatus\nnow` and wait.",
  )

  expect verdicts_on(text, station()).map(verdict => verdict is :current) == [false]
}

// ## Sentences about a script

test "a script's name alone is no example" with scenarios {
  text = """
    # Ticker
    If `ticker.py` hangs, call the engineer.
    """

  expect_report(text, [ticker], 3, "No examples were found.\n")
}

test "a sentence that begins with a script's name is no example" with scenarios {
  text = """
    Run `ticker.py --channel 4`.

    If the crawl is frozen, it may be that
    ticker.py has lost its feed and must be started again by the
    producer on duty.

    - ticker.py controls the station's on-air crawl in studio 2
    """

  expect_report(text, [ticker], 0, all_clear)
}

test "a sentence takes five plain words, and no prompt or fence" with scenarios {
  text = """
    ticker.py sport today at noon sharp

    ticker.py sport today at noon

    $ ticker.py has lost its feed again

    ```
    ticker.py has lost its feed again
    ```
    """

  expect_report(text, [ticker], 1, """
    Stale examples
      book.md:3: ticker.py sport today at noon
        "sport" isn't expected here
      book.md:5: ticker.py has lost its feed again
        "has" isn't expected here
      book.md:8: ticker.py has lost its feed again
        "has" isn't expected here

    Unverified examples
      book.md:1: ticker.py sport today at noon sharp
        a command seems to be among these words: put it alone in backticks or on a line

    4 examples: 0 current, 3 stale, 1 unverified.

    """)
}

table PlainWord | text: Str {
  verb          | "hangs"
  linking_word  | "the"
  old_choice    | "sport"
  choice        | "news"
  number        | "2"
  capitals      | "HD2"
  apostrophe    | "station's"
  curly         | "won’t"
  hyphens       | "out-of-date"
  accent        | "café"
}

fn spelled(words: [PlainWord]) -> Text { words.map(word => word.text).join(" ") }

test "plain words read the same whether or not a script's name begins their line" (
  five: [PlainWord; 5],
  more: List<PlainWord>,
) {
  scripts = station()
  for name in ["ticker.py", "removed.py", "crawl"] {
    for ending in ["", " (see log)", " \\\nor so", " \\\n$ ticker.py news", "\nunless --fast"] {
      sentence = "{name} {spelled(five)} {spelled(more)}{ending}"
      expected = verdicts_on("Perhaps {sentence}", scripts)
      for start in ["", "Perhaps\n", "    ", "> ", "- ", "12. ", "Don`t wait.\n\n"] {
        text = "{start}{sentence}"
        expect (text, verdicts_on(text, scripts)) == (text, expected)
      }
    }
  }
}

test "a command of plain words is judged wherever it's marked as one" (five: [PlainWord; 5]) {
  scripts = station()
  layouts = [
    "```\n@\n```",
    "```\n# @\n```",
    "~~~ @\n~~~",
    "`@`",
    "Run `\n@\n`",
    "Run ``true &&\n@\n``",
    "- $ @",
    "% @",
    "root@playout:~# @",
    "[root@playout ~]# @",
    "./@",
    "/opt/@",
    "sudo @",
    "@ --fast",
    "@ \\\n  --fast",
  ]

  for layout in layouts {
    (before, after) = layout.cut_last('@')
    text = "{before}ticker.py {spelled(five)}{after else ""}"
    expect (text, doubts_on(text, scripts)) == (text, [none])
  }
}

test "one word of the five that isn't plain leaves a line a command" {
  var words: List<Text> = ["has", "lost", "its", "feed", "again"]
  words[each(0..5)] = each("a_b", "1.5", "/tmp", "'a'", "a-", "<a>", "$A", "a=b", "a\\ b", "&")
  expect doubts_on("ticker.py {words.join(" ")}", station()) == [none]
}

test "a sentence doesn't become a command by being joined to the line before" {
  expect doubts_on("timeout means\nticker.py has lost its feed again", station())
    == [some(:among_words)]
}
