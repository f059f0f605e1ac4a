test "a command, a setting or a sentence isn't taken for a prompt" {
  line = each(
    "me@box:~$ crawl # why",
    "(cd tv) # why",
    "(./crawl) # why",
    "(ticker.py) # why",
    "(tv) LEVEL=50% # loud",
    "ADMIN=root@box crawl # why",
    "/opt/tv@2/crawl news # why",
    "(a) 50% of the time",
    "(1) Type: $ ticker.py news",
    "`me@mac ~ % ticker.py news` will do",
    "me@mac ~ %",
    "",
  )

  expect after_long(line) is none
}
