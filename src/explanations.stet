// Finds the required options that neither their script nor the runbook explains.
import ./catalog { Catalog }
import ./interface { Argument, Parser }
import ./runbook { Section }

// `command` is the script's path, followed by any subcommands.
pub data Requirement { command: Text, option: Argument }

pub fn Requirement.describe(self) -> Text {
  note = if @option.is_required { "" } else { " (one of a required group)" }
  "{@command}: {@option.name()}{note}"
}

pub fn unexplained(text: Str, scripts: Catalog) -> List<Requirement> {
  sections = runbook.sections(text, scripts)
  var found = List<Requirement>()
  for script in scripts.scripts {
    :understood(parser) = script.reading else continue
    mentioned = mentioned_options(sections, catalog.file_name(script.path))
    found.append(without_explanation(requirements(script.path, parser), mentioned))
  }

  found
}

fn without_explanation(required: [Requirement], mentioned: Set<Text>) -> List<Requirement> {
  required.filter(
    each => not each.option.has_help and not each.option.names.any(name => mentioned.has(name))
  )
}

fn requirements(command: Str, parser: Parser) -> List<Requirement> {
  own = parser.options
    .filter(
      option => option.is_required or (option.group is some(at) and parser.groups[at].is_required)
    )
    .map(option => Requirement { command, option })
  own + parser.subcommands.flat_map(each => requirements("{command} {each.names[0]}", each.parser))
}

// Two scripts' --channel may differ, so prose only speaks for the scripts that its section names.
// A section that names none goes on from the one before, and an introduction speaks for all.
fn mentioned_options(sections: [Section], file_name: Str) -> Set<Text> {
  var mentioned = Set<Text>(), applies = true
  for section in sections {
    if not section.file_names.is_empty() { applies = section.file_names.has(file_name) }
    if applies { mentioned.add_all(section.options) }
  }

  mentioned
}
