// Finds the required options that neither their script nor the runbook explains.
import ./catalog { Catalog, Script }
import ./file_paths
import ./interface { Argument, Parser }
import ./runbook { Section }

// `route` has the subcommands that lead to the option.
pub data Requirement { script: Text, route: List<Text> = [], option: Argument }

pub fn Requirement.describe(self) -> Text {
  note = if @option.is_required { "" } else { " (one of a required group)" }
  "{@script}{@route.map(name => " {name}").join("")}: {@option.name()}{note}"
}

// One of the scripts requires the option, and neither its help nor the prose about it explains it.
pub spec fn is_unexplained(each: Requirement, sections: [Section], scripts: [Script]) -> Bool {
  not each.option.has_help
    and not (any name in each.option.names {
      is_mentioned(sections, file_paths.file_name(each.script), name)
    })
    and any script in scripts {
      script.path == each.script
        and script.reading is :understood(parser)
        and requires(parser, each.route, each.option)
    }
}

spec fn requires(parser: Parser, route: [Text], option: Argument) -> Bool {
  decreases route.size

  if route.size == 0 {
    parser.options.has(option)
      and (option.is_required
        or (option.group is some(at) and at < parser.groups.size and parser.groups[at].is_required))
  } else {
    any subcommand in parser.subcommands {
      subcommand.names[0] == route[0] and requires(subcommand.parser, route[1..], option)
    }
  }
}

spec fn is_mentioned(sections: [Section], file_name: Str, name: Str) -> Bool {
  any at in 0..sections.size {
    sections[at].options.has(name) and ends_on_topic(sections[..at + 1], file_name)
  }
}

// The latest section to name any script names this one, or else none has been named yet.
spec fn ends_on_topic(sections: [Section], file_name: Str) -> Bool {
  last = sections.last() else return true
  if last.file_names.size > 0 { return last.file_names.has(file_name) }
  ends_on_topic(sections[..sections.size - 1], file_name)
}

pub fn unexplained(text: Str, scripts: Catalog) -> List<Requirement> {
  // Every required option that nobody has explained is listed, and nothing else is.
  claim every each: Requirement {
    result.has(each) == is_unexplained(each, runbook.sections(text, scripts), scripts.scripts)
  }

  sections = runbook.sections(text, scripts)
  var found = List<Requirement>()
  for done, script in scripts.scripts {
    invariant every each: Requirement {
      found.has(each) == is_unexplained(each, sections, scripts.scripts[..done])
    }

    :understood(parser) = script.reading else continue
    mentioned = mentioned_options(sections, file_paths.file_name(script.path))
    found.append(without_explanation(requirements(script.path, [], parser), mentioned))
  }

  found
}

fn without_explanation(required: [Requirement], mentioned: Set<Text>) -> List<Requirement> {
  required.filter(
    each => not each.option.has_help and not each.option.names.any(name => mentioned.has(name))
  )
}

// `parser` is the one that `route` leads to.
fn requirements(script: Str, route: [Text], parser: Parser) -> List<Requirement> {
  claim every each: Requirement {
    result.has(each) == (each.script == script and lies_below(each, route, parser))
  }

  var found = parser.options
    .filter(
      option => option.is_required or (option.group is some(at) and parser.groups[at].is_required)
    )
    .map(option => Requirement { script, route, option })
  for done, subcommand in parser.subcommands {
    invariant every each: Requirement {
      found.has(each)
        == (each.script == script
          and ((each.route == route and requires(parser, [], each.option))
            or any earlier in parser.subcommands[..done] {
              lies_below(each, route + [earlier.names[0]], earlier.parser)
            }))
    }

    found.append(requirements(script, route + [subcommand.names[0]], subcommand.parser))
  }

  found
}

spec fn lies_below(each: Requirement, route: [Text], parser: Parser) -> Bool {
  route.size <= each.route.size
    and each.route[..route.size] == route
    and requires(parser, each.route[route.size..], each.option)
}

// Two scripts' --channel may differ, so prose only speaks for the scripts that its section names.
// A section that names none goes on from the one before, and an introduction speaks for all.
fn mentioned_options(sections: [Section], file_name: Str) -> Set<Text> {
  claim every name: Text { result.has(name) == is_mentioned(sections, file_name, name) }

  var mentioned = Set<Text>(), applies = true
  for done, section in sections {
    invariant applies == ends_on_topic(sections[..done], file_name)
    invariant every name: Text {
      mentioned.has(name) == is_mentioned(sections[..done], file_name, name)
    }

    if not section.file_names.is_empty() { applies = section.file_names.has(file_name) }
    if applies { mentioned.add_all(section.options) }
  }

  mentioned
}
