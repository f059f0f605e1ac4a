// Finds a runbook's sections, with the scripts that each names and the options that it explains.
part of runbook

// What lies between two headings: the scripts that it names, and the options in its prose.
pub data Section { file_names: Set<Text> = Set(), options: Set<Text> = Set() }

const around_names = ascii_set(" \t\"'`()[]<>*|,;:!?=/")

pub fn sections(runbook: Str, scripts: Catalog) -> List<Section> {
  var found: List<Section> = [Section {}], is_in_comment = false
  lines = lines_of(runbook, scripts)
  for at, line in lines {
    if line.is_heading() or (lines.get(at + 1) is some(next) and next.underlines(line)) {
      found.push(Section {})
    }

    edit section = found[found.size - 1]
    section.file_names.extend(scripts_named(line.text, scripts))
    if line.is_doubtful or is_code(line, scripts) {
      if line.text.contains("-->") { is_in_comment = false }
    } else {
      prose = without_html_comments(without_markers(line.text), edit is_in_comment)
      section.options.extend(options_mentioned(prose, scripts))
    }
  }

  found
}

fn without_html_comments(line: Str, edit is_in_comment: Bool) -> Text {
  var shown = "", rest = line
  loop {
    (before, after) = rest.cut_text(if is_in_comment { "-->" } else { "<!--" })
    if not is_in_comment { shown.add(before) }
    rest = after else return shown
    is_in_comment = not is_in_comment
  }
}

fn options_mentioned(prose: Str, scripts: Catalog) -> List<Text> {
  if wording.reads_as_command(prose) { return [] }
  var names = List<Text>()
  for index, piece in backticks.pieces(prose) {
    if index % 2 == 1 {
      // In backticks, `--channel N` mentions an option, while `grep -c error` only uses one.
      if piece.trim_start_chars(around_names).starts_with("-") { names.append(names_in(piece)) }
    } else if not loose_commands.is_in_prose(piece, scripts) {
      names.append(names_in(wording.without_other_commands(piece)))
    }
  }

  names.filter(name => name.starts_with("-"))
}

fn scripts_named(text: Str, scripts: Catalog) -> List<Text> {
  names = names_in(text)
  var found = names.filter(name => scripts.is_script_name(name))
  for at in 1..names.size {
    name = python_commands.module_name(names[at - 1], names[at]) else continue
    if scripts.module_file(name) is some(file) { found.push(file_paths.file_name(file.path)) }
  }

  found
}

fn names_in(text: Str) -> List<Text> {
  text.split_in(around_names).map(word => "{word.trim_end_chars(".")}")
}

fn Line.underlines(self, title: Line) -> Bool {
  rule = @text.trim()
  not (@is_fenced or title.text.is_blank())
    and rule.size >= 3
    and (rule.trim_chars("=").is_empty() or rule.trim_chars("-").is_empty())
}
