#!/usr/bin/env python3
"""Compares $PROGRAM with the real argparse, on generated scripts and examples.

Only this test runs the scripts, which it wrote itself. An argument sets the seed.
"""
import collections
import os
import random
import re
import shlex
import subprocess
import sys
from argparse import ArgumentParser
from pathlib import Path

SCRIPTS, EXAMPLES_EACH = 500, 80
OPTIONS = ["-c", "-f", "-v", "-1", "-fast", "--channel", "--charset", "--force", "--force-all", "--delay"]
SUBCOMMANDS = ["start", "stop", "status"]
VALUES = ["news", "sport", "4", "4", "07", "-1", "-2.5", "1_0", "a b", "-x y", "", "-", "spotr"]
ODD_WORDS = ["--", "--ch", "--f", "--chanel", "--no-force", "-fv", "-vc4", "-fa", "--nope", "strat"]
KINDS = ["", "", "", "type=int", "type=float", "choices=['news', 'sport']", "type=int, choices=range(1, 8)"]
FLAGS = ["'store_true'", "'count'", "argparse.BooleanOptionalAction"]
rng = random.Random(sys.argv[1] if len(sys.argv) > 1 else "1")


def define(parser, depth):
    """Returns lines that add to the named parser, and a function that makes plausible words for it."""
    lines, makers, children = [], [], {}
    names = rng.sample(OPTIONS, rng.randint(0, 4))
    grouped = names[:2] if len(names) > 1 and rng.random() < 0.4 else []
    if grouped:
        lines.append(f"group = {parser}.add_mutually_exclusive_group(required={rng.random() < 0.4})")
    for name in names:
        nargs = rng.choice([0, 0, 0, None, None, None, 1, 2, "?", "*", "+", "..."])
        shape = f"action={rng.choice(FLAGS)}" if nargs == 0 else f"nargs={nargs!r}, {rng.choice(KINDS)}"
        if nargs == "?":
            shape = f"const=4, {shape}"
        owner, is_required = ("group", False) if name in grouped else (parser, rng.random() < 0.15)
        lines.append(f"{owner}.add_argument({name!r}, required={is_required}, {shape})")
        makers.append(lambda name=name, nargs=nargs: option_words(name, nargs))
    has_children = depth < 2 and rng.random() < 0.4
    shapes = rng.choices([None, None, 2, "?", "*", "+"], k=rng.choice([0, 0, 1, 1, 2, 3]))
    if not has_children and rng.random() < 0.1:
        shapes.append("...")
    for index, nargs in enumerate(shapes):
        lines.append(f"{parser}.add_argument('item{index}', nargs={nargs!r}, {rng.choice(KINDS)})")
        makers.append(lambda nargs=nargs: values(nargs))
    if has_children:
        lines.append(f"{parser}_sub = {parser}.add_subparsers(dest='{parser}', required={rng.random() < 0.6})")
        for name in rng.sample(SUBCOMMANDS, 2):
            lines.append(f"{parser}_{name} = {parser}_sub.add_parser({name!r})")
            child_lines, children[name] = define(f"{parser}_{name}", depth + 1)
            lines += child_lines

    def make_words():
        words = [word for maker in rng.sample(makers, len(makers)) for word in maker()]
        if children and rng.random() < 0.9:
            name = rng.choice(list(children))
            words += [name, *children[name]()]
        return words

    return lines, make_words


def values(nargs):
    return rng.choices(VALUES, k=rng.randint(0, 2) if isinstance(nargs, str) else 1 if nargs is None else nargs)


def option_words(name, nargs):
    if rng.random() < 0.4:
        return []
    typed = name[: rng.randint(2, len(name))] if rng.random() < 0.3 else name
    given = values(nargs)
    if len(given) == 1 and rng.random() < 0.3:
        return [typed + rng.choice(["=", "=", ""]) + given[0]]
    return [typed, *given]


def refuse(_parser, message):
    raise ValueError(message)


def accepts(parser, command):
    try:
        parser.parse_args(shlex.split(command)[1:])
    except ValueError:
        return False
    return True


def generate():
    Path("scripts").mkdir()
    for number in range(SCRIPTS):
        lines, make_words = define("p", 0)
        source = "\n".join(["import argparse", f"p = argparse.ArgumentParser(allow_abbrev={rng.random() < 0.8})", *lines])
        Path(f"scripts/s{number}.py").write_text(source + "\np.parse_args()\n")
        variables = {}
        exec(source, variables)
        for _ in range(EXAMPLES_EACH):
            words = make_words()
            if rng.random() < 0.35:
                words.insert(rng.randint(0, len(words)), rng.choice(ODD_WORDS + OPTIONS + VALUES))
            yield source, variables["p"], shlex.join([f"./s{number}.py", *words])


def main():
    if sys.version_info[:2] != (3, 11):
        Path(os.environ["SKIP_FILE"]).write_text("the checker follows the argparse of Python 3.11")
        return
    ArgumentParser.error = refuse
    examples = list(generate())
    Path("book").write_text("".join(f"$ {command}\n" for _, _, command in examples))
    report = subprocess.run([os.environ["PROGRAM"], "book", "scripts"], capture_output=True, text=True)
    summary = rf"\n{len(examples):,} examples: .* 0 unverified\.\n$"
    assert report.returncode == 1 and re.search(summary, report.stdout), report.stderr + report.stdout[-500:]

    stale = {
        int(line): re.findall(r"try: (.*)", details)
        for line, details in re.findall(r"^  book:(\d+): .*\n((?:    .*\n)+)", report.stdout, re.MULTILINE)
    }
    counts = collections.Counter()
    for line, (source, parser, command) in enumerate(examples, 1):
        verdict = "stale" if line in stale else "current"
        assert accepts(parser, command) == (verdict == "current"), f"called {verdict}: {command}\n{source}"
        counts[verdict] += 1
        for suggestion in stale.get(line, []):
            if "<" not in suggestion:  # A placeholder is for the reader to fill in.
                assert accepts(parser, suggestion), f"suggested: {suggestion}\n{source}"
                counts["suggestions"] += 1
    print(dict(counts))
    assert all(counts[kind] > 100 for kind in ["current", "stale", "suggestions"])


main()
