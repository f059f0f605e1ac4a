#!/usr/bin/env python3
"""Checks the list of unexplained options against real parsers and a generated runbook.

argparse says what's required, and the runbook's writer knows what it explained. An argument sets
the seed.
"""
import argparse
import re

from judges import accepts, run_checker, skip_unless_python_3_11
from script_maker import OPTIONS, SECOND_NAMES, Script, chance, rng

SCRIPTS, SECTIONS = 600, 1500
HEADINGS = ["# Trouble", "### Trouble", "Trouble\n=======", "Trouble\n---"]
NAMINGS = ["See `{script}.py`.", "This is about /opt/{script}.py.", "```\npython3 -m {script}\n```", "$ {script}.py"]
EXPLANATIONS = [
    "Set {option} to what's on air.",
    "Set “{option}” to what's on air.",
    "Check with grep, and then set {option} to what's on air.",
    "<!-- Checked in May. --> Use {option} for what's on air.",
    "Run it with {option} set to what's on air.",
    "If it's wrong,\nset {option} to the\none on air.",
    "    {option} N   what's on air",
    "- `{option} N`: what's on air",
    "| **{option}** | what's on air |",
    "It's required ({option}=4 for the main service).",
    "```\n# {option} is what's on air\n```",
]
EXPLANATIONS_BY_NAME = ["{script}.py needs {option} for what's on air."]
DECOYS = [
    "Set {option}-name to anything.",
    "Count them with `grep {option} errors.log`.",
    "```\nother-tool {option} 4\n```",
    "$ other-tool {option} 4",
    "    other-tool {option} 4",
    "1. other-tool list | sort {option}",
    "Count them with grep -i {option} errors.log.",
    "Then run other-tool {option} 4 and wait.",
    "If that fails, /opt/tv/reset now {option} will do.",
    "If that fails, reset.sh {option} will do.",
    "<!-- Somebody should explain {option}. -->",
    "<!--\nSet {option} to what's on air.\n-->",
]
DECOYS_BY_NAME = [
    "Run `{script}.py {option} 4`.",
    "    ./{script}.py \\\n      {option} 4",
    "Then run {script}.py reboot {option} 4 and wait.",
    "Then run {script}.py\n{option} 4 and wait.",
    "{script}.py start\n{option} 4",
]


def write_runbook(scripts):
    """Returns its text, and the names that it explains for each script."""
    paragraphs, explained = ["Every script takes --delay."], {script: {"--delay"} for script in scripts}
    topic = scripts
    for _ in range(SECTIONS):
        named = rng.sample(scripts, rng.choice([0, 1, 1, 2]))
        topic = named or topic
        section = [rng.choice(NAMINGS).format(script=script) for script in named]
        for option in rng.sample(OPTIONS + SECOND_NAMES, 4):
            if chance(0.4):
                forms = EXPLANATIONS + (EXPLANATIONS_BY_NAME if named else [])
                for script in topic:
                    explained[script].add(option)
            else:
                forms = DECOYS + (DECOYS_BY_NAME if named else [])
            section.append(rng.choice(forms).format(option=option, script=named and named[0]))
        paragraphs += [rng.choice(HEADINGS), *rng.sample(section, len(section))]
    return "\n\n".join(paragraphs), explained


def parser_of(source):
    parsers = []
    argparse.ArgumentParser.parse_args = lambda parser, _=None: parsers.append(parser)
    accepts(source, "script.py")
    return parsers[0]


def required_options(command, parser):
    groups = [group for group in parser._mutually_exclusive_groups if group.required]
    for action in parser._actions:
        if action.nargs == argparse.PARSER:
            for name, child in action.choices.items():
                if child.prog.endswith(f" {name}"):  # An alias isn't listed again.
                    yield from required_options(f"{command} {name}", child)
        elif action.option_strings and (action.required or any(action in group._group_actions for group in groups)):
            yield command, action


def main():
    skip_unless_python_3_11()
    sources = {f"s{number}": Script().source() for number in range(SCRIPTS)}
    runbook, explained = write_runbook(list(sources))
    expected, excused = [], 0
    for script, source in sources.items():
        for command, action in required_options(f"scripts/{script}.py", parser_of(source)):
            has_help = action.help not in (None, "", argparse.SUPPRESS)
            if has_help or explained[script] & set(action.option_strings):
                excused += 1
            else:
                name = min(action.option_strings, key=lambda name: not name.startswith("--"))
                expected.append(f"{command}: {name}")

    _, sections = run_checker({f"{script}.py": source for script, source in sources.items()}, runbook)
    listed = re.findall(r"^  (.*?: \S+)", sections["Required options that nobody has explained"], re.MULTILINE)
    differences = set(listed) ^ set(expected)
    assert sorted(listed) == sorted(expected), {each: "listed" if each in listed else "missed" for each in differences}
    print({"listed": len(listed), "explained": excused})
    assert len(listed) > 100 and excused > 100


main()
