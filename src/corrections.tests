import ./newsroom

fn suggested(arguments: Str) -> List<Text> {
  suggest(newsroom.scripts(), "captions.py {arguments}")
    .map(text => "{text.trim_prefix("captions.py ")}")
}

test "each kind of slip is corrected" {
  (stale, corrected) = each(
    ("restart --chanel=4 >log", "restart --channel=4 >log"),
    ("restrat -c 4", "restart -c 4"),
    ("restart -c4 --charset='Latin'", "restart -c4 --charset='latin'"),
    ("restart --force", "restart --force --channel <channel>"),
    ("restart -c --force", "restart -c <channel> --force"),
    ("restart --studio 'A 1' -c4", "--studio 'A 1' restart -c4"),
    ("--channel 4 restart", "restart --channel 4"),
    ("--studio “A – B” restart –channel 4", `--studio "A – B" restart --channel 4`),
    ("restrat --chanel 4 --dry_run", "restart --channel 4 --dry-run"),
  )

  expect suggested(stale) == [corrected]
}

test "a misspelled script keeps its folder" {
  expect suggest(newsroom.scripts(), "sudo ~/bin/caption.py status")
    == ["sudo ~/bin/captions.py status"]
}

test "of an abbreviation's meanings, only those that pass are offered" {
  expect suggested("restart --cha 4") == ["restart --channel 4"]
  expect suggested("restart -c4 --cha <x>")
    == ["restart -c4 --channel <x>", "restart -c4 --charset <x>"]
}

test "nothing is offered if it would fail, be unverified or drop a word" {
  stale = each(
    "restart -c4 --forse --dry-run",
    "status --sinse 9",
    "status --dry-run",
    "restart --chanel x",
  )
  expect suggested(stale) == []
}

test "a suggestion has at least as many words as the command" (picks: List<u8>) {
  pieces = [
    "restart", "statsu", "--studio", "--cha", "--force", "--dry_run", "-c", "4", "'a b'", ">x",
    "–c",
  ]
  stale = picks.map(pick => pieces[Int(pick) % pieces.size]).join(" ")
  for suggestion in suggested(stale) {
    expect shell.split(suggestion)[0].words.size >= shell.split(stale)[0].words.size
  }
}

test "mending an option doesn't reword a quoted value" {
  expect suggested(`--studoi "Mayor: “Stay” home —now" status`)
    == [`--studio "Mayor: “Stay” home —now" status`]
}

test "every suggestion keeps a value that was properly quoted" (picks: List<u8>, is_double: Bool) {
  pieces = ["a", " ", "\u{a0}", "“", "”", " –", " —", `\"`, "’"]
  quote = if is_double { "\"" } else { "'" }
  value = "{quote}a{picks.map(pick => pieces[Int(pick) % pieces.size]).join("")}{quote}"
  expect suggested("--studio {value} restart –channel\u{a0}4")
    == ["--studio {value} restart --channel 4"]
}

test "a suggestion keeps the variables, but writes out one that it corrects" {
  (stale, value, corrected) = each(
    ("restart --chanel=$X", "4", "restart --channel=$X"),
    (`restart "--chanel=$X"`, "4", `restart "--channel=$X"`),
    ("restart $X", "--force ", "restart $X --channel <channel>"),
    ("restart -c $CH $X", "--studio A", "$X restart -c $CH"),
    ("restart -c $CH --studio=$X", "A", "--studio=$X restart -c $CH"),
    ("$X -c $CH", "restrat", "restart -c $CH"),
    ("restart --$X=$CH", "cha", "restart --channel=$CH"),
    ("restart -c4 --$X=$LATIN", "charset", "restart -c4 --$X=latin"),
    (`--studio $X restart -c4 --charset "$X"`, "latn", `--studio $X restart -c4 --charset "latin"`),
    (`restart -c4 --charset uni"$X"`, "cod", "restart -c4 --charset unicode"),
    (`restart -c4 "--charset=$X"`, "latn", `restart -c4 "--charset=latin"`),
    ("restart $X", "-c 4 --forse", "restart -c 4 --force"),
    ("restart $X", "-c --force", "restart -c <channel> --force"),
    ("restart $X", "-c 4 --studio A", "--studio A restart -c 4"),
  )

  variables: Variables = Map.of_pairs([("X", value), ("CH", "4"), ("LATIN", "LATIN")])
  expect suggest(newsroom.scripts(), "captions.py {stale}", variables)
    == ["captions.py {corrected}"]
}

// What's offered for a script, a subcommand, an option and a value, where only `real` exists.
fn suggested_in_each_place(typed: Str, real: Str) -> List<List<Text>> {
  parser = Parser {
    options: [
      Argument { names: ["--{real}"], arity: :exactly(0) },
      Argument { names: ["-m"], accepts: :text_in([real]) },
    ],
    subcommands: [interface.Subcommand { names: [real], parser: Parser {} }],
    allows_abbreviations: false,
  }

  scripts = Catalog([catalog.Script { path: "{real}.py", reading: :understood(parser) }])
  ["{typed}.py", "{real}.py {typed}", "{real}.py --{typed}", "{real}.py -m {typed}"].map(
    stale => suggest(scripts, stale)
  )
}

const opposites = """
  start/stop show/hide enable/disable on/off upload/download open/close add/remove pause/resume
  logo/no-logo logo/nologo live/non-live mute/unmute connect/disconnect activate/deactivate
  active/inactive with/without include/exclude increase/decrease in/out login/logout encode/decode
  min/max
  """

// Ways in which two names may differ besides the word in place of @.
table Difference | typed: Str    | real: Str {
  nothing        | "@-alerts"    | "@-alerts"
  plural         | "@-alerts"    | "@-alert"
  typo_before    | "sond-@"      | "sound-@"
  extra_word     | "@-tv-alerts" | "@-alerts"
  order          | "@-tv"        | "tv-@"
  same_word      | "@-if-on"     | "@-is-on"
}

// It's so long that any of these differences would pass for a typo.
const long_name = "east-studio-emergency-weather-graphics-for-the-late-bulletin"

test "no suggestion swaps a word for its opposite, whatever else differs" {
  (first, some(second)) = each(opposites.words().list()).cut('/') else panic("it isn't a pair")
  (word, opposite) = each((first, second), (second, first))
  for difference in Difference.all {
    written = "{difference.typed.replace("@", word)}-{long_name}"
    for typed in [written.upper_ascii(), written.replace("-", "_"), written.replace("-", ".")] {
      for (real_word, count) in [(word, 1), (opposite, 0)] {
        real = "{difference.real.replace("@", real_word)}-{long_name}"
        for suggestions in suggested_in_each_place(typed, real) {
          expect (typed, real, suggestions.size) == (typed, real, count)
        }
      }
    }
  }
}

const greedy_options = """
  import argparse
  parser = argparse.ArgumentParser()
  parser.add_argument("--channels", nargs="+")
  parser.add_argument("--chatty", "-v", action="store_true")
  parser.add_argument("--log", "-l", nargs="?")
  parser.add_argument("--host")
  parser.add_argument("--exec", nargs=argparse.REMAINDER)
  commands = parser.add_subparsers()
  commands.add_parser("status")
  restart = commands.add_parser("restart")
  restart.add_argument("--feeds", nargs="+")
  restart.add_argument("studio", nargs="?")
  parser.parse_args()
  """

fn suggested_with_greedy_options(arguments: Str) -> List<Text> {
  script = catalog.Script { path: "go.py", reading: newsroom.read_script(greedy_options) }
  suggest(Catalog([script]), "go.py {arguments}", Map.of_pairs([("X", "restart --log")]))
    .map(text => "{text.trim_prefix("go.py ")}")
}

test "no kind of correction turns the subcommand into a value" {
  stale = each("--chanels 2 4 restart", "--hots restart", "–log restart", "restart --exec ls", "$X")
  expect suggested_with_greedy_options(stale) == []
}

test "a move that keeps the subcommand isn't offered if it leaves a value behind" {
  expect suggested_with_greedy_options("-v restart --channels 2 4") == []
}

test "a correction that keeps the subcommand and the values is still offered" {
  (stale, corrected) = each(
    ("--cha restart", "--chatty restart"),
    ("restart --log=a", "--log=a restart"),
    ("-v restart --channels 2", "--channels 2 -v restart"),
    ("--feeds news restart", "restart --feeds news"),
    ("restart --host status", "--host status restart"),
    ("--hots status restart", "--host status restart"),
    ("-vl restart --hots a", "-vl restart --host a"),
    ("--host “please restart it now”", `--host "please restart it now"`),
  )

  expect suggested_with_greedy_options(stale) == [corrected]
}
