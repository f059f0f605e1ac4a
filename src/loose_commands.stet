// Notices a command that stands among other words, where it can't be picked out and judged. A false
// alarm only leaves a line unverified, but a command that's missed lets the all-clear through.
import ./catalog { Catalog }
import ./launchers
import ./python_commands
import ./wording

// How many words on each side of a name are looked at, so that a long line takes linear time.
const reach = 30

// In code, a script's name counts unless there's reason to think that it isn't being run.
pub fn is_in_code(text: Str, scripts: Catalog) -> Bool {
  if is_in_prose(text, scripts) { return true }
  words = wording.words_of(text)
  var is_only_named = false
  for at, word in words {
    if word is ";" | "&&" { is_only_named = false }
    if launchers.handles_files(word) or word == "usage:" { is_only_named = true }

    name = wording.bare(word)
    if is_only_named or wording.ends_clause(word) or not scripts.is_script_name(name) { continue }
    is_service = words.get(at - 1) is some("service")
    has_argument = not wording.leading_arguments(words[at + 1..].first_items(1)).is_empty()
    if looks_like_file(name) or (has_argument and not is_service) { return true }
  }

  false
}

// In prose, it takes a sign that the script is being run, before its name or after it.
pub fn is_in_prose(text: Str, scripts: Catalog) -> Bool {
  words = wording.words_of(text)
  for at, word in words {
    (name, before) = (wording.bare(word), words[..at].last_items(reach))
    if is_run_by_python(before, name, scripts) { return true }
    if not scripts.is_script_name(name) { continue }
    arguments = if wording.ends_clause(word) {
      words[..0]
    } else {
      wording.leading_arguments(words[at + 1..].first_items(reach))
    }

    if arguments.first() is some(first) and wording.is_option(first) { return true }

    // Without a folder or an extension, as in "the captions restart", it's likely just a word.
    previous = wording.bare(before.last() else "").lower_ascii()
    if not looks_like_file(name) and previous is not "run" | "sudo" | "$" | "&&" { continue }
    if previous == "&&"
        or (before.last_items(3) is [program, _, ";"] and wording.bare(program) == "cd") {
      return true
    }

    lead = wording.trailing_words(before)
    if lead.any(earlier => launchers.handles_files(wording.bare(earlier))) { continue }
    if name.starts_with("./")
        or lead.any(earlier => launchers.is_surely_launcher(wording.bare(earlier))) {
      return true
    }

    first = arguments.first() else continue
    if wording.is_cue(previous)
        or not (wording.goes_on_as_sentence(first) or wording.bare(first).ends_with(".py"))
        or wording.opens_quotation(word)
        or (before.last() is some(label)
          and wording.ends_label(label)
          and wording.ends_cell(words, at + 1))
        or arguments.any(argument => wording.is_option(argument))
        or is_first_word_of(scripts, name, wording.bare(first)) {
      return true
    }
  }

  false
}

fn looks_like_file(name: Str) -> Bool { name.has('.') or name.has('/') }

fn is_run_by_python(before: [Text], name: Str, scripts: Catalog) -> Bool {
  is_script = if python_commands.module_name(before.last() else "", name) is some(module_name) {
    scripts.module_file(module_name) is not none
  } else {
    scripts.is_script_name(name)
  }

  is_script
    and before.last_where(word => not word.starts_with("-")) is some(program)
    and python_commands.is_python(wording.bare(program))
}

// Whether the word is one of the script's subcommands, or a choice for its first positional.
fn is_first_word_of(scripts: Catalog, path: Str, word: Str) -> Bool {
  scripts.find(path).any(index => {
    :understood(parser) = scripts.scripts[index].reading else return false
    parser.subcommand_names().has(word)
      or (parser.positionals.first()?.accepts is some(:text_in(choices)) and choices.has(word))
  })
}
