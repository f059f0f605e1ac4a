fn naming(name: Str) -> Call { Call { arguments: [:constant(:string(name))] } }

test "a subcommand has the options that it's given after it's added" {
  var drafts = Drafts.new()
  root = drafts.create(Call {})
  commands = drafts.define(:parser(root), "add_subparsers", Call {})
  restart = drafts.define(commands, "add_parser", naming("restart"))
  _ = drafts.define(restart, "add_argument", naming("--channel"))
  drafts.set_field(commands, "required", :constant(:boolean(true)))

  parser = drafts.finish(root)
  expect parser.needs_subcommand and parser.subcommand_names() == ["restart"]
  expect parser.subcommands[0].parser.option_names() == ["-h", "--help", "--channel"]
}

test "the groups of two parents stay apart" {
  var drafts = Drafts.new(), parents = List<Value>()
  for name in ["--a", "--b"] {
    id = drafts.create(Call { keywords: Map.of_pairs([("add_help", :constant(:boolean(false)))]) })
    group = drafts.define(:parser(id), "add_mutually_exclusive_group", Call {})
    _ = drafts.define(group, "add_argument", naming(name))
    parents.push(:object(:parser(id)))
  }

  child = drafts.create(Call {
    keywords: Map.of_pairs([("parents", :collection(0, Frozen.of(parents)))]),
  })

  expect drafts.finish(child).options.map(option => option.group) == [none, 0, 1]
}

test "a repeated name, an unknown method or a changed field can't be verified" {
  var drafts = Drafts.new()
  parser = Object.parser(drafts.create(Call {}))
  expect drafts.define(parser, "add_argument", naming("-h")) fails Unverifiable {
    reason: "-h is defined twice",
  }

  expect drafts.define(parser, "register", Call {}) fails Unverifiable { .. }
  expect drafts.set_field(parser, "allow_abbrev", :unknown) fails Unverifiable { .. }
}
