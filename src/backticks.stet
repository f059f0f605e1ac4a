// Tells what's in backticks from the rest of a line of Markdown.

// The pieces at odd positions are in backticks, so their count is even if one isn't closed.
pub fn pieces(line: Str) -> List<Text> {
  parts = line.split_text("``")
  if parts.size % 2 == 0 or parts.any(part => is_open(part)) {
    return line.replace("``", "`").split('`').map(piece => "{piece}")
  }

  // Between double backticks, a single one belongs to the command.
  var found = List<Text>()
  for index, part in parts {
    if index % 2 == 1 {
      found.push(part)
    } else {
      found.append(part.split('`').map(piece => "{piece}"))
    }
  }

  found
}

pub fn is_open(text: Str) -> Bool { text.count("`") % 2 == 1 }

// A table needs \| for a pipe in backticks. It can't hold a fence, so three are as good as two.
pub fn unescaped_row(row: Str) -> Text {
  var parts = List<Text>()
  for index, part in row.replace("```", "``").split_text("``") {
    parts.push(if index % 2 == 1 { part.replace(`\|`, "|") } else { unescaped_in_single(part) })
  }

  parts.join("``")
}

fn unescaped_in_single(text: Str) -> Text {
  var parts = List<Text>()
  for index, part in text.split('`').list() {
    parts.push(if index % 2 == 1 { part.replace(`\|`, "|") } else { "{part}" })
  }

  parts.join("`")
}
