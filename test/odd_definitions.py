#!/usr/bin/env python3
"""Tries the corners of add_argument, where a default or a const makes argparse refuse a command.

$PROGRAM may give up on such a script, but a verdict that it does give has to be right.
An argument sets the seed.
"""
import collections

from judges import accepts, check, skip_unless_python_3_11
from script_maker import chance, rng, spelled

SCRIPTS = 3000
KINDS = ["", "type=int", "type=float", "choices=['a', 'news']", "type=int, choices=[4, 7]", "type=pathlib.Path"]
METAVARS = ["'A'", "('A',)", "('A', 'B')", "('A', 'B', 'C')"]
DEFAULTS = ["None", "'a'", "'news'", "'auto'", "'4'", "4", "5", "[]", "argparse.SUPPRESS"]


def definition():
    """Returns a script, and the lists of words to try on it."""
    name = rng.choice(["feed", "--feed"])
    keywords = {"nargs": repr(rng.choice([None, "?", "?", "*", "*", "+", "..."]))}
    keywords |= {"const": rng.choice(DEFAULTS)} if chance(0.5 if keywords["nargs"] == "'?'" else 0.05) else {}
    keywords |= {"dest": "'source'"} if chance(0.1) else {}
    keywords |= {"metavar": rng.choice(METAVARS)} if chance(0.1) else {}
    kind = "type=argparse.FileType" if chance(0.01) else rng.choice(KINDS)
    default, place = rng.choice(DEFAULTS), rng.choice(["keyword", "keyword", "parser", "before", "after", None])
    keywords |= {"default": default} if place == "keyword" else {}
    set_default = f"p.set_defaults({'source' if 'dest' in keywords else 'feed'}={default})"
    owner = rng.choice(["p", "p", "p.add_mutually_exclusive_group()", "p.add_mutually_exclusive_group(required=True)"])
    add = f"owner.add_argument({name!r}, {', '.join(spelled(keywords))}, {kind})"
    lines = [
        "import argparse, pathlib",
        f"p = argparse.ArgumentParser(argument_default={default if place == 'parser' else None})",
        set_default if place == "before" else "",
        f"owner = {owner}",
        "owner.add_argument('--all', action='store_true')",
        "p.add_argument('first')" if chance(0.2) else "",
        add,
        add if chance(0.05) else "",
        set_default if place == "after" else "",
        "p.parse_args()",
    ]
    start = "--feed " if name == "--feed" else ""
    uses = ["", "--all", "4 --help", "4 4", start, f"{start}a", f"{start}news", f"{start}4", f"--all {start}7"]
    return "\n".join(lines), uses


def runs(source, command):
    try:
        return accepts(source, command)
    except ValueError:  # argparse objects to the definition itself.
        return False


def main():
    skip_unless_python_3_11()
    sources, examples = {}, []
    for number in range(SCRIPTS):
        source, uses = definition()
        sources[f"s{number}.py"] = source
        examples += [(source, f"./s{number}.py {words}") for words in uses]

    findings, _ = check(sources, [command for _, command in examples])
    for (source, command), (verdict, _) in zip(examples, findings):
        if verdict == "current":
            assert runs(source, command), f"called current: {command}\n{source}"
        # --help doesn't excuse a wrong word, though argparse may print the help before it sees one.
        elif verdict == "stale" and "--help" not in command:
            assert not runs(source, command), f"called stale: {command}\n{source}"
    counts = collections.Counter(finding.verdict for finding in findings)
    print(dict(counts))
    assert counts["unverified"] < counts["current"] + counts["stale"] and counts["current"] > SCRIPTS


main()
