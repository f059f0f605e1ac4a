// Commands behind a shell's prompt, as they are in text that's pasted from a terminal.
import server/scenarios
import ../catalog { Catalog }
import ../main { captions, expect_report, ticker }
import ../report { check, station, verdicts_and_suggestions }

// ## Which prompts are known

test "a setting counts behind a common prompt, and a suggestion leaves the prompt out"
    with scenarios {
  text = """
    ```
    [me@box ~]$ CH=4
    [me@box ~]$ conda activate tv
    (tv) [me@box ~]$ CH=9
    (tv) [me@box ~]$ python3 ticker.py --channel $CH
    ```

    ```
    (venv) $ CH=7
    (venv) $ ./ticker.py --channel $CH
    ```

    ```
    me@mac ~ % CH=2
    me@mac ~ % python3 ticker.py --chanel $CH
    ```
    """

  stdout = """
    Stale examples
      book.md:5: python3 ticker.py --channel $CH
        --channel can't be "9": it takes one of 2, 4, 7
      book.md:15: python3 ticker.py --chanel $CH
        ticker.py has no option --chanel
        try: python3 ticker.py --channel $CH

    3 examples: 1 current, 2 stale, 0 unverified.

    """
  expect_report(text, [ticker], 1, stdout)
}

test "a % or a # is a prompt for a setting, but a percentage isn't" with scenarios {
  text = """
    ```
    MSG=50% # loud
    ticker.py --channel 4 --text $MSG
    ```
    ```
    % CH=2
    % ticker.py --channel $CH
    ```
    ```
    # CH=9
    # ticker.py --channel $CH
    ticker.py --channel $CH
    ```

    1. $ ticker.py --chanel 7
    """

  expect_report(text, [ticker], 1, """
    Stale examples
      book.md:11: ticker.py --channel $CH
        --channel can't be "9": it takes one of 2, 4, 7
      book.md:15: ticker.py --chanel 7
        ticker.py has no option --chanel
        try: ticker.py --channel 7

    Unverified examples
      book.md:12: ticker.py --channel $CH
        $CH may stand for any number of words

    5 examples: 2 current, 2 stale, 1 unverified.

    """)
}

test "a setting behind any other prompt leaves its value unknown" with scenarios {
  text = """
    ```
    CH=4
    ➜ tv CH=9
    ticker.py --channel $CH
    ```
    """

  stdout = """
    Unverified examples
      book.md:4: ticker.py --channel $CH
        $CH may stand for any number of words

    1 example: 0 current, 0 stale, 1 unverified.

    """
  expect_report(text, [ticker], 3, stdout)
}

const known_prompts: List<Text> = [
  "$",
  "%",
  "me@box:~$",
  "root@box:~#",
  "[me@box ~]$",
  "[root@box ~]#",
  "me@mac ~ %",
  "root@box ~ #",
  "(tv) $",
  "(tv) #",
]

// The prompt goes in place of @.
table SessionLine | text: Str {
  fence           | "```"
  good_setting    | "@ FEED=news"
  bad_setting     | "@ export FEED=wether  # why"
  use_of_value    | "@ python3 ticker.py $FEED"
  stale           | "@ ticker.py wether"
  name_alone      | "@ crawl # why"
  plain_words     | "@ ticker.py has lost its feed again"
  other_program   | "@ cat settings"
  continued       | "@ ticker.py \\\n> news"
  listed          | "- @ ticker.py wether"
  inline          | "Run `@ ticker.py wether`."
  printed_setting | "FEED=sport"
  printed_option  | "--fast is gone"
  indented_option | "  --fast"
  launched        | "@ time ./ticker.py sport"
  ends_in_sign    | "- ticker.py has lost its feed again, by 5%"
  commented       | "- ticker.py news \\\n  # see `--help`\n  --fast"
}

test "a session gets the same report with a common prompt as with $" (lines: List<SessionLine>) {
  scripts = station()
  text = lines.map(line => line.text).join("\n")
  expected = verdicts_and_suggestions(text.replace("@", "$"), scripts)
  for prompt in ["me@mac ~ %", "me@mac tv %", "pi@box:~ $", "root@box ~ #"] {
    expect verdicts_and_suggestions(text.replace("@", prompt), scripts) == expected
  }

  for name in ["(tv) ", "(.venv)", "(my env) ", "(base) (tv-3.11) "] {
    for prompt in ["$", "%", "me@mac ~ %", "[me@box ~]$", "root@box:~#", "mac:~ me$"] {
      expect verdicts_and_suggestions(text.replace("@", "{name}{prompt}"), scripts) == expected
    }
  }
}

// ## Spaces at the end of a line

test "spaces at the end of a line don't hide its prompt" with scenarios {
  text = """
    $ captions.py status

    $ ticker.py \u{20}

    $ time ./captions.py reboot \u{20}

    $ git pull && captions.py status\t

    --channel is the one on air.
    """

  expect_report(text, [captions, ticker], 1, """
    Stale examples
      book.md:3: ticker.py
        --channel is required
        try: ticker.py --channel <channel>
      book.md:5: time ./captions.py reboot
        there's no subcommand reboot (choose from status, restart)

    4 examples: 2 current, 2 stale, 0 unverified.

    """)
}

test "spaces and tabs at the ends of its lines don't change a session's verdicts" (
  lines: List<(SessionLine, Bool)>,
) {
  scripts = station()
  plain = lines.map(((line, _)) => line.text).join("\n")
  for blanks in [" ", "  ", "\t"] {
    // After a backslash, they would keep it from continuing the line.
    padded = lines
      .map(((line, is_padded)) => if is_padded {
        "{line.text}\n".replace("\n", "{blanks}\n").replace("\\" + blanks, "\\")
      } else {
        "{line.text}\n"
      })
      .join("")
    for prompt in known_prompts + ["#"] {
      expect (prompt, verdicts_and_suggestions(padded.replace("@", prompt), scripts))
        == (prompt, verdicts_and_suggestions(plain.replace("@", prompt), scripts))
    }
  }
}

// ## The second prompt

test "what follows the second prompt belongs to the command" with scenarios {
  text = """
    ```
    $ captions.py --studio A \\
    > reboot
    $ captions.py --studio A \\
    > restart --channel 4
    $ ticker.py --channel 4 --text \\
    > "Snow in town"
    ```

    --channel is the one on air.
    """

  expect_report(text, [captions, ticker], 1, """
    Stale examples
      book.md:2: captions.py --studio A reboot
        there's no subcommand reboot (choose from status, restart)

    3 examples: 2 current, 1 stale, 0 unverified.

    """)
}

test "any known prompt has a second prompt, on any number of lines" with scenarios {
  text = """
    ```
    me@mac ~ % captions.py \\
    > --studio A \\
    > restrat --channel \\
    > 4
    (tv) $ captions.py \\
    > reboot
    root@box:~# sudo -u ops \\
    > ./captions.py status
    ```

    --channel is the one on air.
    """

  expect_report(text, [captions, ticker], 1, """
    Stale examples
      book.md:2: captions.py --studio A restrat --channel 4
        there's no subcommand restrat (choose from status, restart)
        try: captions.py --studio A restart --channel 4
      book.md:6: captions.py reboot
        there's no subcommand reboot (choose from status, restart)

    3 examples: 1 current, 2 stale, 0 unverified.

    """)
}

test "the second prompt is at the command's own margin" with scenarios {
  text = """
        $ captions.py \\
        > reboot

    > $ captions.py \\
    > > reboot

    > $ captions.py \\
    > status

    --channel is the one on air.
    """

  expect_report(text, [captions, ticker], 1, """
    Stale examples
      book.md:1: captions.py reboot
        there's no subcommand reboot (choose from status, restart)
      book.md:4: captions.py reboot
        there's no subcommand reboot (choose from status, restart)

    3 examples: 1 current, 2 stale, 0 unverified.

    """)
}

test "any other > after a backslash is a redirection" with scenarios {
  text = """
    ```
    $ captions.py status \\
        > status.log
    $ captions.py status \\
    >status.log
    [me@box ~]$ captions.py status \\
    >> status.log
    [me@box ~]$ captions.py statsu \\
    > > status.log
    captions.py status \\
    > status.log
    ```

    --channel is the one on air.
    """

  expect_report(text, [captions, ticker], 1, """
    Stale examples
      book.md:8: captions.py statsu > status.log
        there's no subcommand statsu (choose from status, restart)
        try: captions.py status > status.log

    5 examples: 4 current, 1 stale, 0 unverified.

    """)
}

// What comes above a pasted session, and the margin of each of its lines.
table Paste | above: Str | margin: Str {
  fenced    | "```"      | ""
  bare      | ""         | ""
  indented  | ""         | "    "
  quoted    | ""         | "> "
  nested    | "> ```"    | "> \t"
}

fn Paste.report_on(self, session: Str, scripts: Catalog) -> Text {
  check(@above + "\n{session}".replace("\n", "\n{@margin}"), scripts).render("book")
}

table Typed     | text: Str {
  current       | "captions.py --studio A restart -c 4"
  stale         | "./captions.py --studio A restrat -c 4"
  missing_value | "./ticker.py"
  quoted        | `captions.py --studio "A > B" status`
  variable      | "python3 -m ticker $FEED"
  redirected    | "ticker.py > log wether >> errors 2>&1"
  launched      | "time sudo -u ops ./ticker.py news"
  chained       | "git pull && ticker.py news | tee log"
  remote        | `ssh playout "cd /opt && ticker.py sport"`
}

// A backslash may split a word, but an option or a script's name is taken to be a word of its own.
fn may_split(command: Str, at: Size) -> Bool {
  (before, after) = (command[..at], command[at..])
  before.ends_with(" ")
    or after.starts_with(" ")
    or not (after.starts_with("-") or before.ends_with(".py"))
}

test "a command that goes on at the second prompt is reported as it is on one line" (
  command: Typed,
  paste: Paste,
  cuts: List<u8>,
) {
  scripts = station()
  var continued = ""
  for at, byte in command.text.bytes {
    is_cut = cuts.any(cut => Int(cut) % command.text.size == at)
    if is_cut and may_split(command.text, at) { continued.add("\\\n> ") }
    continued.push_char(Char(byte))
  }

  for prompt in known_prompts {
    start = "{prompt} FEED=wether\n{prompt} "
    expect (prompt, continued, paste.report_on(start + continued, scripts))
      == (prompt, continued, paste.report_on(start + command.text, scripts))
  }
}

test "options at the second prompt stay with a command that reads as prose" {
  (start, rest) = each(("time sudo", "-u ops ./ticker.py news"), ("less", "-N ./ticker.py"))
  (paste, scripts) = (each(Paste.all), station())
  for prompt in known_prompts {
    expect (prompt, paste.report_on("{prompt} {start} \\\n> {rest}", scripts))
      == (prompt, paste.report_on("{prompt} {start} {rest}", scripts))
  }
}

test "a > that isn't the second prompt is reported as it is on the command's line" {
  (paste, scripts) = (each(Paste.all), station())
  for prompt in known_prompts + [""] {
    start = "{prompt} ticker.py wether ".trim_start()
    for line in ["  > log", "\t> log", ">> log", ">log", ">\tlog", "> log"] {
      if line == "> log" and not prompt.is_empty() { continue }
      expect (start, line, paste.report_on("{start}\\\n{line}", scripts))
        == (start, line, paste.report_on("{start}{line.trim_start()}", scripts))
    }
  }
}
