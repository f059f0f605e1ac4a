import shlex

fn words_of(line: Str) -> List<List<Text>> {
  split(line).map(command => command.words.map(word => word.text))
}

fn kind_of(word: Str) -> Kind { split(word)[0].words[0].kind }

test "quotes and backslashes are removed" {
  expect words_of(`a 'b c' "d \"e\" \n" f\ g ''`) == [["a", "b c", `d "e" \n`, "f g", ""]]
}

test "operators separate commands, and a comment ends the line" {
  expect words_of("cd x && a 1|b; (c) & # d") == [["cd", "x"], ["a", "1"], ["b"], ["c"]]
  expect words_of("a b#c ';'") == [["a", "b#c", ";"]]
}

test "redirections aren't arguments" {
  expect words_of("a > log 2>&1 4 <in.txt 2>err &>>all b < in > out") == [["a", "4", "b"]]
  expect split("x; a  b >log  # why")[1].text == "a  b >log"
}

test "placeholders and expansions are told from literal words" {
  expect words_of("a <channel number> --to=<on|off>")
    == [["a", "<channel number>", "--to=<on|off>"]]
  expect kind_of(each("<n>", `"<the headline>"`, "--to=<n>")) == :placeholder
  expect kind_of(each("$N", `"$N"`, "*.srt", "[--force]", "...", "`date`")) == :expansion
  expect kind_of(each("'$N'", `\$N`, `"*"`, "é")) == :literal
  expect words_of("a $(b $(c) | d) e") == [["a", "$(b $(c) | d)", "e"]]
}

test "a process substitution is a word, and doesn't end its command" {
  expect words_of("a <(b | c) d > >(tee log) e") == [["a", "<(b | c)", "d", "e"]]
  expect kind_of("<(b)") == :expansion and kind_of(`"a >(b)"`) == :literal
}

test "a quote that's left open is noticed" {
  expect split("a; b 'c").map(command => command.has_open_quote) == [false, true]
}

test "words that are quoted for a shell read back the same" (words: List<Text>) {
  line = "run " + words.map(word => shlex.quote(word)).join(" ")
  expect words_of(line)[0][1..] == words
}

test "any line splits, into words that lie in order inside their command" (picks: List<u8>) {
  pieces = ["a", "é", " ", "'", "\"", "\\", "$(", ")", "`", "<", ">", "2", "&", "|", "#", "$"]
  for command in split(picks.map(pick => pieces[Int(pick) % pieces.size]).join("")) {
    var reached = 0
    for word in command.words {
      expect reached <= word.start < word.end <= command.text.size
      reached = word.end
    }
  }
}

test "only an operator or a comment ends a command" (picks: List<u8>) {
  pieces = ["a", "é", " ", "(", ")", "$(", "[", "]", "\{", "}", "'", "\"", "`", "=", "!", "\\"]
  line = "run it {picks.map(pick => pieces[Int(pick) % pieces.size]).join("")} --last"
  expect split(line).map(command => command.text) == [line]
}

test "a numbered placeholder isn't a redirection" {
  number = each(0..10)
  expect words_of("a <file {number}> --old") == [["a", "<file {number}>", "--old"]]
  expect words_of("a <in.txt {number}>{each("", " ")}log --old") == [["a", "--old"]]
}

fn arguments_of(written: Str) -> List<Text> {
  variables: Variables = Map.of_pairs([
    ("CH", "4"),
    ("MSG", " a  b"),
    ("NONE", ""),
    ("ALL", "*.srt"),
    ("ODD", `'$CH';\<x>`),
  ])

  split("run {written}")[0].words_from(0, variables)[1..].map(word => word.text)
}

test "a known variable is filled in, bare or in double quotes" {
  expect arguments_of(`$CH "$CH" -c${CH}x "a $CH.$CH" '$CH' \$CH "\$CH"`)
    == ["4", "4", "-c4x", "a 4.4", "$CH", "$CH", "$CH"]
}

test "only a bare value is split or dropped" {
  expect arguments_of(`$MSG x$MSG"$MSG"`) == ["a", "b", "x", "a", "b a  b"]
  expect arguments_of(`$NONE "$NONE" ''$MSG`) == ["", "", "a", "b"]
}

test "a value isn't read again, except as a glob" {
  expect arguments_of(`$ODD "$ALL" $ALL`) == [`'$CH';\<x>`, "*.srt", "$ALL"]
}

test "a word with an unknown part stays as it's written" {
  word = each("$CHANNEL", "$CH$FEED", `${CH:-4}`, `${#CH}`, "$$CH", "$CH*", "$(echo $CH)")
  expect arguments_of(word) == [word]
}
