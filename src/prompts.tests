test "a command, a setting or a sentence isn't taken for a prompt" {
  line = each(
    "me@box:~$ crawl # why",
    "(cd tv) # why",
    "(./crawl) # why",
    "(ticker.py) # why",
    "(tv) LEVEL=50% # loud",
    "ADMIN=root@box crawl # why",
    "/opt/tv@2/crawl news # why",
    "(a) 50% of the time",
    "(1) Type: $ ticker.py news",
    "`me@mac ~ % ticker.py news` will do",
    "me@mac ~ %",
    "",
  )

  expect cut_long(line) is none
}

test "the last marker says whether a line has a prompt" {
  (markers, prompt) = each(
    ("", Prompt.absent),
    ("- 2. ", :absent),
    ("$ - ", :absent),
    ("# ", :possible),
    ("50% ", :possible),
    ("$ # ", :possible),
    ("[root@box ~]# ", :possible),
    ("1. $ ", :sure),
    ("[me@box ~]$ ", :sure),
    ("[me@box ~]% ", :sure),
    ("(tv) # ", :sure),
  )

  line = "{markers}ls -l{each("", " \t")}"
  found = cut(line)
  expect (found.prompt, found.rest.trim_end()) == (prompt, "ls -l")
}

test "before a setting, only one prompt is dropped" {
  expect without_prompt("$ # CH=9") == "# CH=9"
  line = each("- CH=9", "LEVEL=50% # loud")
  expect without_prompt(line) == line
}
