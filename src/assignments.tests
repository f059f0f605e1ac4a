// The value of CH on the line that has @, which stands for a command that uses it.
fn channel_in(block: Str) -> Text? {
  lines = block.lines()
  at = lines.find_where(line => line.ends_with("@")) else panic("the block has no @")
  text = "{block}\n".replace("@\n", "ticker.py -c $CH\n")
  known = known_on_each(text.lines().map(line => "{line}"))
  known[at].get("CH")
}

test "a setting may have a prompt, export, quotes and a comment" {
  prompt = each("", "$ ", "% ", "playout:~# ", "[playout ~]$ ", "(venv) $ ", "me@mac ~ % ")
  (written, value) =
    each(("4", "4"), ("", ""), ("50%", "50%"), (`"9% #1"`, "9% #1"), (`'$A'\ *`, "$A *"))
  line = "{prompt}{each("", "export ")}CH={written}{each("", "  # it's on air")}"
  expect channel_in("CH=9\n{line}\n@\nCH=7") == value
}

test "a value that isn't plain text replaces a known one" {
  value = each("$A", `"$(cat a)"`, "`cat a`", "<channel>", "'<a>'", "[a]", "(4 7)", "~/a", "'4")
  expect channel_in("CH=4\nCH={value}\n@") is none
}

test "a setting that shares its line leaves the value unknown" {
  line = each("CH=9; ls", "ls && CH=9", "CH=9 &", "(CH=9)", "A=1 CH=9", "CH=9 >log", "CH+=0")
  expect channel_in("CH=4\n{line}\n@") is none
  expect channel_in("CH=4\nCH=9; @") is none
}

test "other commands leave a value alone" {
  line = each(
    "CH=9 ticker.py",
    "env CH=9 ls",
    "echo 'CH=9'",
    "echo CH=9 >log",
    "echo $CH=9",
    "ls --CH=9",
    "export CH",
    "ch=9",
    "ls # CH=9",
    "➜ tv ls # CH=9",
    "",
  )
  expect channel_in("CH=4\n{line}\n@") == "4"
  expect channel_in("CH=4\nCH=9 @") == "4"
}

test "a line that begins with # only counts for others that do" {
  expect channel_in("CH=4\n{each("# ", "#", "$ # ")}CH=9\n@") == "4"
  expect channel_in("CH=4\n# CH=9\n# @") == "9"
  expect channel_in("CH=4\n# @") == "4"
}

test "what may be a command's output sets nothing for a line with a prompt" {
  expect channel_in("$ cd tv\nCH=9\n@") == "9"
  expect channel_in("$ cat settings\nCH=9\n$ @") is none
  expect channel_in("$ FEED=news\nCH=9\n$ @") == "9"
}

test "a value that a command may change is unknown until it's set again" {
  line = each(
    "read -r CH",
    "unset CH",
    "export A=1 CH=9",
    "export $(cat a)",
    "declare CH=9",
    "let CH+=1",
    "printf -v CH 9",
    "((CH++))",
    "echo $((CH = 9))",
    "ls && source a",
    ". a",
    "A=1 eval $B",
    "if ls; then CH=9; fi",
    "for CH in 2 7; do ls; done",
    "echo CH=9",
    "$CH=9",
    "tv :( CH=9",
    "➜ tv CH=$(cat a)",
    "➜ tv CH=<the channel>",
    "➜ tv CH=9; ls",
    "- CH=9",
    "ssh -t tv",
    "sudo -iu ops",
    "sudo su - ops",
    "docker exec -it tv /bin/bash -l",
    "exit",
  )

  expect channel_in("CH=4\n{line}\n@") is none
  expect channel_in("CH=4\n{line}\nCH=7\n@") == "7"
}

test "a command that only reads a value, or changes another, leaves it known" {
  line = each(
    "IFS= read -r FEED",
    "export A=$CH",
    "readonly A=$\{CH}",
    "echo $((CH + 1)) $\{CH:=9}",
    "for A in $CH; do ls; done",
    "ssh tv ls",
    "sudo ls",
    "bash a.sh",
    "ls || exit 1",
    "set -eu",
  )

  expect channel_in("CH=4\n{line}\n@") == "4"
}

test "a setting doesn't count if it may not take effect, or may not last" {
  line = each("readonly CH", "declare -n A=CH", "IFS=,")
  expect channel_in("{line}\nCH=4\n@") is none
  expect channel_in("CH=\n: $\{CH:=9}\n@") is none
  expect known_on_each(["SECONDS=4", "ticker.py $SECONDS"])[1].is_empty()
}

const compounds: List<Text> = [
  "if ls; then\nBODY\nfi",
  "if ls\nthen ls\nelse\nBODY\nls; fi",
  "case $A in\na|b)\nBODY\n;;\nesac",
  "for A in $(ls); do\nBODY\ndone",
  "ls | while read A\ndo\nBODY\ndone",
  "ls || \{\nBODY\n}",
  "(cd tv\nBODY\nls)",
  "A=$(\nBODY\n)",
]

test "a setting that may not run only holds as far as the end of its branch" {
  text = each(compounds).replace("BODY", each(compounds + ["BODY"]))
  expect channel_in("CH=4\n{text.replace("BODY", "CH=9")}\n@") is none
  expect channel_in("CH=4\n{text.replace("BODY", "CH=9\n@")}") == "9"
  expect channel_in("CH=4\n{text.replace("BODY", "FEED=news\n@")}") == "4"
  expect channel_in("CH=4\n{text.replace("BODY", "FEED=news")}\n@") == "4"
}

test "one branch's setting doesn't hold in the next" {
  expect channel_in("if ls; then\nCH=9\n{each("else", "elif ls; then")} @\nfi") is none
  expect channel_in("case $A in\na)\nCH=9\n;;\n*) @\nesac") is none
  expect channel_in("CH=4\ncase $(ls) in {each("a) ", "a)", "a ) ")}CH=9;; esac\n@") is none
  expect channel_in("CH=4\nls {each("&&", "||", "|")}  # or\n\nCH=9\n@") is none
}

test "a loop may change a value for the lines above" {
  expect channel_in("CH=4\nwhile ls; do\n@\n{each("CH=9", "read CH", ". a")}\ndone") is none
}

test "a here-document or a quote neither sets a value nor uses one" {
  text = each(
    "cat <<END >a\nBODY\nEND",
    "cat <<- 'A' <<B\nA\nBODY\nB",
    "a '\nBODY\n'",
    "a \"'\nBODY\n\"",
  )
  expect channel_in("CH=4\n{text.replace("BODY", "CH=9")}\n@") == "4"
  expect channel_in("CH=4\n{text.replace("BODY", "@")}") is none
  expect channel_in("CH=4\n{each("cat <<<a", "echo '<<a'", "$ ls\nCan't connect")}\n$ @") == "4"
}

test "any block can be followed" (picks: List<u8>) {
  pieces = [
    "CH=",
    "é",
    " ",
    "\n",
    "$CH",
    "$\{",
    "'",
    "\"",
    "\\",
    "(",
    ")",
    "<<",
    ">",
    ";",
    "&",
    "#",
    "`",
    "if ",
    "fi",
    "for ",
    "done",
    "export ",
  ]
  lines = picks.map(pick => pieces[Int(pick) % pieces.size]).join("").lines().map(line => "{line}")
  expect known_on_each(lines).size == lines.size
}

test "a value is unknown in a function, and after a call" {
  start = each("f() \{", "f()\{", "f ()\n\{", "function f \{", "function f() \{")
  expect channel_in("CH=4\n{start}\n@\n}") is none
  expect channel_in("{start}\nCH=9\n}\n@") is none
  expect channel_in("{start}\nCH=9\n}\nCH=4\nls && f\n@") is none
  expect channel_in("{start}\nCH=9\n}\nCH=4\n@") == "4"
  expect channel_in("(\n{start}\nls\n}\nCH=4\n)\n@") is none
}

table PromptPiece | text: Str {
  name            | "(tv)"
  user            | "me@mac"
  folder          | "~/tv"
  word            | "news"
  brackets        | "[me@box ~]"
  branch          | "git:(main)"
  drive           | `C:\tv`
  arrow           | "➜"
  dollar          | "tv$"
  percent         | "%"
  hash            | "tv#"
  angle           | ">"
  space           | " "
}

test "no prompt lets a replaced value stand" (pieces: List<PromptPiece>) {
  prompt = pieces.map(piece => piece.text).join("")
  for ending in [" ", " $ ", " % ", "> ", ">", "❯", "tv$", " bob's mac$ "] {
    for setting in ["CH=9", "export CH=9", "CH=9  # why", `CH="9"`, "CH=9 FEED=news", "CH=9;"] {
      line = "{prompt}{ending}{setting}".trim_start()
      expect (line, channel_in("$ CH=4\n$ ls\n{line}\n$ @")) is (_, none | some("9"))
    }
  }
}
