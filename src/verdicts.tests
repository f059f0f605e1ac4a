import ./newsroom

fn verdict(text: Str) -> Verdict { judge(newsroom.scripts(), text) }

test "a command is judged by its script's options" {
  expect verdict("sudo $BIN/captions.py restart --chan <number> >> log") == :current
  expect verdict("captions.py restart --cha 4") is :stale(:ambiguous_option(_, _))
  expect verdict("python crawl.py") is :stale(:unknown_script(_, _))
}

test "no example of a dynamic script is judged" {
  expect verdict(each("router.py", "router.py --any"))
    == :unverified("the options of router.py are unverified")
}

test "what the shell or the script's own code decides is unverified" {
  text = each(
    "captions.py restart $FLAGS",
    "captions.py restart -c $N",
    "captions.py status --since 9",
    "captions.py --studio 'A status",
    "$TOOL.py",
  )

  expect verdict(text) is :unverified(_)
}

test "a variable doesn't hide an option that's gone" {
  expect verdict("captions.py restart -c $N --hard") is :stale(:unknown_option(_, _, _))
}

test "a word that a second shell would split or drop is unverified" {
  launcher = each("ssh playout", "sudo watch -n 5")
  studio = each(`"Studio A"`, "''", "'A;B'", "'$A'")
  expect verdict("captions.py --studio {studio} status") == :current
  expect verdict("{launcher} captions.py --studio {studio} status") is :unverified(_)
  expect verdict("{launcher} captions.py --studio 'A' status") == :current
  expect verdict("{launcher} captions.py --room {studio} status") is :stale(_)
}

test "angle brackets don't excuse a stale value" {
  words = each(
    "--charset klingon</pre>",
    "--charset <br>",
    "--charset <!-- ask the engineer -->",
    "--charset <latin|klingon>",
    "--charset <in.txt &>log",
    "--channel ch<number>",
  )

  expect verdict("captions.py restart -c 4 {words}") is not :current
}

test "a blank in an option's name doesn't make it stale" {
  expect verdict("captions.py restart -c 4 --<mode>") is :unverified(_)
}

test "the blanks in a current command can be filled in so that it works" {
  scripts = newsroom.scripts()
  start = "captions.py restart -c 4 {each("--channel ", "--channel=", "-c", "--charset ")}"
  parts = ["", "x", "4", "latin", ".", "<a>", "' '"]
  for before in parts {
    for after in parts {
      text = "{start}{before}<a>{after}"
      works = ["4", "latin"].any(value => judge(scripts, text.replace("<a>", value)) is :current)
      expect works or judge(scripts, text) is not :current
    }
  }
}

test "a blank is current if it's free text, a whole value or a list of real choices" {
  expect verdict("captions.py --studio /tv/<name>.cfg restart -c <4|7> --charset <latin|unicode>")
    == :current
}

test "values count in a script's arguments, and not in its name" {
  scripts = newsroom.scripts()
  variables: Variables = Map.of_pairs([("N", "4"), ("TOOL", "captions"), ("ROOM", "Studio A")])
  expect judge(scripts, `captions.py --studio "$ROOM" restart -c $N`, variables) == :current
  expect judge(scripts, "captions.py --studio $ROOM status", variables) is :stale(_)
  expect judge(scripts, `ssh tv captions.py --studio "$ROOM" status`, variables) is :unverified(_)
  expect judge(scripts, "$TOOL.py status", variables) == verdict("$TOOL.py status")
}

test "an Arabic digit doesn't make a whole number stale" {
  expect verdict("captions.py restart -c ٣") is :unverified(_)
}
