#!/usr/bin/env python3
"""Spoils good commands, and checks that the real argparse reads each suggestion as it was meant.

An argument sets the seed.
"""
import re

from judges import check, skip_unless_python_3_11
from script_maker import chance, rng

SCRIPTS, EXAMPLES_EACH = 300, 20

# The options of the script, of its subcommand and of that one's subcommand.
LEVELS = [["--channels", "--logfile"], ["--studio", "--verbose"], ["--weather", "--quality"]]
SUBCOMMANDS = ["ticker", "restart"]
COUNTS = {0: [0], 1: [1], 2: [2], "?": [0, 1], "*": [0, 1, 2], "+": [1, 2]}
VALUES = {name: [f"{at}0", f"{at}1"] for at, name in enumerate(sum(LEVELS, []))}

# Any option can swallow any word but one with a long dash, which would then be no mistake.
CHOICES = [*sum(VALUES.values(), []), *SUBCOMMANDS, "99"]


def source(arities, required):
    lines = ["import argparse", "p = root = argparse.ArgumentParser()"]
    for level, options in enumerate(LEVELS):
        if level:
            lines.append(f"p = p.add_subparsers(dest='level{level}').add_parser({SUBCOMMANDS[level - 1]!r})")
        for name in options:
            kind = f"nargs={arities[name]!r}, choices={CHOICES}" if arities[name] else "action='store_true'"
            lines.append(f"p.add_argument({name!r}, {kind}, required={name == required})")
    return "\n".join([*lines, "p.add_argument('slots', nargs='*', type=int)", ""])


def spoiled(name):
    return rng.choice([name, name, name, name[:3] + name[4:], "–" + name[2:]])


def example(arities, required):
    """Returns each option's values, and words in which options are misspelled, misplaced or left out."""
    meant, words = {}, [[], [], []]
    for level, options in enumerate(LEVELS):
        for name in rng.sample(options, 2):
            if name == required:
                meant[name] = VALUES[name][:1] * COUNTS[arities[name]][0]
            elif chance(0.4):
                meant[name] = VALUES[name][: rng.choice(COUNTS[arities[name]])]
                place, typed = (words[level], spoiled(name)) if chance(0.5) else (rng.choice(words), name)
                place += [typed, *meant[name]]
    slots = ["99"] if chance(0.3) else []
    return meant, [*words[0], SUBCOMMANDS[0], *words[1], SUBCOMMANDS[1], *slots, *words[2]]


def is_swallowed_as_written(words, arities):
    """Whether an option that's spelled and placed correctly takes a subcommand for its value."""
    for options, subcommand in zip(LEVELS, SUBCOMMANDS):
        before = words[: words.index(subcommand)][::-1]
        count, name = next(((at, word) for at, word in enumerate(before) if word.startswith("--")), (0, ""))
        if name in options and (arities[name] in ("*", "+") or (arities[name], count) == ("?", 0)):
            return True
    return False


def main():
    skip_unless_python_3_11()
    sources, examples = {}, []
    for number in range(SCRIPTS):
        arities = {name: rng.choice([0, 1, *COUNTS]) for name in VALUES}
        required = rng.choice(list(arities)) if chance(0.2) else None
        script = {}
        exec(source(arities, required), script)
        sources[f"s{number}.py"] = source(arities, required) + "root.parse_args()\n"
        for _ in range(EXAMPLES_EACH):
            meant, words = example(arities, required)
            if not is_swallowed_as_written(words, arities):
                examples.append((script["root"], meant, " ".join([f"./s{number}.py", *words])))

    findings, _ = check(sources, [command for _, _, command in examples])
    count = 0
    for (parser, meant, command), (_, suggestions) in zip(examples, findings):
        for suggestion in suggestions:
            filled_in = re.sub("<(.*?)>", lambda blank: VALUES[f"--{blank[1]}"][0], suggestion)
            got = vars(parser.parse_args(filled_in.split()[1:]))
            why = f"{command}\nsuggested: {suggestion}\n{got}"
            assert [got["level1"], got.get("level2")] == SUBCOMMANDS, why
            for name in VALUES:
                value = got[name[2:]]
                values = value if isinstance(value, list) else [value] if isinstance(value, str) else []
                assert values == meant.get(name, []), why
            count += 1
    print(count, "suggestions for", len(examples), "commands")
    assert count > 1000


main()
