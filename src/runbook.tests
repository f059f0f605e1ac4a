import ./newsroom

fn found(runbook: Str) -> List<Example> { examples(runbook, newsroom.scripts()) }

test "an example is found however it's set out" {
  runbook = each(
    "```sh\ncaptions.py status\n```",
    "> ~~~\r\n> ops@playout:~$ captions.py status  # look first\r\n> ~~~",
    "```\n[ops@playout ~]$ cd /opt && captions.py status | less\n```",
    "```\n# captions.py status\n```",
    "````\n```\ncaptions.py status\n````",
    "\u{feff}captions.py status",
    "  2. $ captions.py status",
    "    cd /opt; captions.py status",
    "Don't panic: run `captions.py status`, then see `captions.py`.",
    "captions.py answers to `captions.py status`",
    "| Look | ``captions.py status`` |",
    "First run `captions.py\nstatus` and wait.",
    `ssh playout "cd /opt && captions.py status"`,
  )

  expect found(runbook).map(example => (example.text, example.doubt))
    == [("captions.py status", none)]
}

test "a continued line is one example, at its first line" {
  expect found("\ncaptions.py restart\\\n  -c 4\n./router.py") == [
    Example { line: 2, text: "captions.py restart -c 4" },
    Example { line: 4, text: "./router.py" },
  ]
}

test "prose, output and other commands aren't examples" {
  runbook = each(
    "",
    "captions.py",
    "## captions.py for beginners",
    "captions.py restarts the encoder.",
    "if captions.py hangs or",
    "- captions.py - the encoder",
    "Run captions.py again if it hangs.",
    "```python captions.py\nimport argparse\n```",
    "captions.py\n--channel  the one on air",
    "See how captions.py takes --channel.",
    "See captions.py router.py",
    "## When captions.py crashes",
    "## captions.py options",
    "Note: captions.py restarts the encoder.",
    "The captions.py script stopped, and captions.py doesn't say why.",
    "Here **captions.py** should be left alone.",
    "`captions.py` wants --channel.",
    "Restart captions.py before the news, but without --force.",
    "```\nchmod +x ./captions.py  # captions.py has to be executable\n```",
    "```\n  File \"/opt/captions.py\", line 3, in <module>\n```",
    "```\nless captions.py\nusage: captions.py [-h]\ncaptions.py: error: --x\n```",
  )

  expect found(runbook).is_empty()
}

test "a command among other words is noticed, but isn't clear" {
  runbook = each(
    "Then run captions.py restart and wait.",
    "Type python captions.py and wait",
    "captions.py --force is dangerous.",
    "```\nSTATE=$(captions.py status)\n```",
    "```\nretry 3 captions.py status\n```",
    "```\n0 4 * * * /opt/router.py\n```",
    "```\nExecStart=/opt/router.py backup\n```",
    "Then type router.py backup and wait.",
    "Then **captions.py** –force will do it.",
    "```\ncaptions.py\u{a0}status\n```",
  )

  expect found(runbook).map(example => example.doubt) == [some(:among_words)]
}

test "any runbook can be read" (picks: List<u8>) {
  pieces = [
    "x.py", "é", " ", "\n", "```", "`", "\\", "\"", "'", "ssh ", "$", "#", "[", "]", "-c ", ">",
    ".",
  ]
  runbook = picks.map(pick => pieces[Int(pick) % pieces.size]).join("")
  expect examples(runbook, Catalog([])).all(example => 1 <= example.line <= runbook.lines().size)
}

test "a continued line keeps its redirection, but not a quotation mark or a prompt" {
  runbook = each("a.py -c\\\n > log", "> a.py -c\\\n> > log", "$ a.py\\\n> -c > log")
  expect found(runbook) == [Example { line: 1, text: "a.py -c > log" }]
}

test "a stale command is noticed without a verb such as run before it" {
  runbook = each(
    "Step 1: captions.py reboot",
    "Restart it with captions.py reboot.",
    "Then captions.py hello will do it",
    "| Frozen | captions.py stats |",
    "# captions.py reboot",
    "    captions.py Tornado warning, take cover",
    "Run `captions.py` reboot --hard",
  )

  expect found(runbook).map(example => example.doubt) == [some(:among_words)]
}

test "a command in code is noticed whatever starts it" {
  code = each(
    "0 4 * * * /opt/removed.py",
    "retry 3 removed.py go",
    "python3 -um captions reboot",
    "python3 -mcaptions reboot",
    "router.py -- captions.py reboot",
  )

  expect found("```\n{code}\n```").size == if code.starts_with("router.py") { 2 } else { 1 }
}

test "a script's name, or an option, is a word of its own at the second prompt" {
  runbook = each(
    "$ a.py\\\n> x -c",
    "$ a.py x\\\n> -c",
    "$ a.py x \\\n>> -c",
    "$ a.py x -c \\\n>",
    "```\n# a.py \\\n> x -c",
  )

  expect found(runbook).map(example => example.text) == ["a.py x -c"]
}

test "a backslash in a comment or a heading doesn't swallow a quoted command" {
  above = each("```\n# Look in C:\\TV\\", "## In C:\\TV\\")
  expect found("{above}\n> captions.py status").map(example => (example.text, example.doubt))
    == [("captions.py status", none)]
}
