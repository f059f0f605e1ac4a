const names: List<Text> = ["-c", "--channel", "--charset", "--force", "--force-all", "-legacy"]

fn meaning(word: Str) -> Meaning { meaning_of(names, word, true) }

test "an abbreviation has to match exactly one option" {
  expect meaning("--chan") == :option("--channel", none)
  expect meaning("--chan=4") == :option("--channel", "4")
  expect meaning("--cha") == :ambiguous(["--channel", "--charset"])
  expect meaning("--channels") == :unknown_option
  expect meaning_of([], "--c", true) == :unknown_option
}

test "a full name wins over a longer one that it begins" {
  expect meaning("--force") == :option("--force", none)
  expect meaning("--forc") == :ambiguous(["--force", "--force-all"])
}

test "a script can turn abbreviations off" {
  expect meaning_of(names, "--chan", false) == :unknown_option
  expect meaning_of(names, "--channel=4", false) == :option("--channel", "4")
}

test "a word with one dash is a letter and its value, or an abbreviation" {
  expect meaning("-c4") == :option("-c", "4")
  expect meaning("-leg") == :option("-legacy", none)
  expect meaning_of(["-l", "-legacy"], "-leg", true) == :ambiguous(["-l", "-legacy"])
  expect meaning("-é") == :unknown_option
}

test "some words that begin with a dash are values" {
  expect meaning(each("-", "-5", "-.5", "-1.5", "-- breaking --", "")) == :value
  expect meaning(each("-5.", "-1e3")) == :unknown_option
  expect meaning_of(["-1"], "-5", true) == :unknown_option
}
