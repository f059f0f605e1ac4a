import ./interface { ExclusiveGroup, Subcommand }

fn flag(take names: interface.Names) -> Argument { Argument { names, arity: :exactly(0) } }

fn captions() -> Parser {
  restart = Parser {
    options: [
      Argument { ..flag(["--help"]), ends_run: true },
      Argument { names: ["-c", "--channel"], accepts: :any_integer, is_required: true },
      Argument { names: ["--charset"], accepts: :custom },
      Argument { ..flag(["-f", "--force"]), group: 0 },
      Argument { ..flag(["--dry-run"]), group: 0 },
    ],
    groups: [ExclusiveGroup { is_required: false }],
  }

  Parser {
    options: [flag(["--verbose"])],
    subcommands: [Subcommand { names: ["restart", "rs"], parser: restart }],
    needs_subcommand: true,
  }
}

fn outcome(parser: Parser, arguments: Str) -> Text {
  found = check(parser, shell.split("x.py {arguments}")[0].words) catch e { return e.message() }
  found.doubt else "ok"
}

test "options are accepted in each of their spellings" {
  line =
    each("rs -c4", "--verb restart --chan=4", "rs -fc 4", "rs -fc4 -f", "rs -c <n>", "rs --help")
  expect outcome(captions(), line) == "ok"
}

test "each problem is named" {
  (line, message) = each(
    ("", "a subcommand is required (choose from restart, rs)"),
    ("rest", "there's no subcommand rest (choose from restart, rs)"),
    ("rs", "--channel is required"),
    ("rs -c", "--channel needs 1 value"),
    ("rs -c four", `--channel can't be "four": it takes a whole number`),
    ("rs --cha 4", "--cha could mean --channel or --charset"),
    ("rs -c4 --verbose", "rs has no option --verbose"),
    ("rs -c4 -f --dry", "--force and --dry-run can't be used together"),
    ("rs -c4 --force=yes", `--force can't have "yes" attached to it`),
    ("rs -c4 -fx", `-f can't have "x" attached to it`),
    ("rs -c4 now", `"now" isn't expected here`),
  )

  expect outcome(captions(), line) == message
}

test "what can't be checked is reported as a doubt" {
  expect outcome(captions(), "<action> --any") == "the subcommand <action> isn't spelled out"
  expect outcome(captions(), "rs -c4 --charset x")
    == "only the script's own code can check the value of --charset"
}

test "a required group needs one of its members" {
  parser = Parser {
    options: [Argument { ..flag(["--all"]), group: 0 }],
    positionals: [Argument { names: ["feed"], arity: :optional, group: 0 }],
    groups: [ExclusiveGroup { is_required: true }],
  }

  expect outcome(parser, each("--all", "news")) == "ok"
  expect outcome(parser, "") == "feed or --all is required"
  expect outcome(parser, "news --all") == "feed and --all can't be used together"
}

test "positionals share the values, and -- ends the options" {
  parser = Parser {
    positionals: [
      Argument { names: ["files"], arity: :at_least_one, is_required: true },
      Argument { names: ["count"], accepts: :any_integer, is_required: true },
    ],
  }

  expect outcome(parser, each("a b 3", "-- --a 3", "a -3")) == "ok"
  expect outcome(parser, "a") == "count is required"
}

test "a remainder takes options too" {
  parser = Parser { positionals: [Argument { names: ["rest"], arity: :remainder }] }
  expect outcome(parser, "ls --all") == "ok"
  expect outcome(parser, "--all") == "x.py has no option --all"
}

test "a number is refused in other digits just when it is in 0 to 9" {
  accepts = each(
    interface.Accepts.any_integer,
    interface.Accepts.any_float,
    interface.Accepts.integer_in([3, 13]),
    interface.Accepts.integer_range(-5, 5),
  )

  parser = Parser { options: [Argument { names: ["--n"], accepts }] }
  for form in ["@", "1@", "@@", "-@", "+0@", "1_@", "@.5", "-.@", "1e@", "@x", "_@"] {
    for three in ["٣", "۳", "३", "๓", "３", "𝟑"] {
      expect is_refused(parser, form.replace("@", three))
        == is_refused(parser, form.replace("@", "3"))
    }

    for no_digit in ["³", "③", "三"] { expect is_refused(parser, form.replace("@", no_digit)) }
  }
}

fn is_refused(parser: Parser, number: Str) -> Bool {
  _ = check(parser, shell.split("x.py --n {number}")[0].words) catch _ { return true }
  false
}
