#!/usr/bin/env python3
"""Compares $PROGRAM with the real bash, on generated blocks that set and use variables.

Only this test runs a block, and only one that it wrote. An argument sets the seed.
"""
import collections
import itertools
import re
import shlex
import subprocess

from judges import accepts, run_checker, skip_unless_python_3_11
from script_maker import rng

BLOCKS = 1000
TICKER = """import argparse
p = argparse.ArgumentParser()
p.add_argument("-c", "--channel", type=int, choices=[2, 4, 7, 44])
p.add_argument("--feed", choices=["news", "weather", "top news"])
p.add_argument("--text")
p.parse_args()
"""

# Each example has its own ID, and prints that and the words that it gets.
PRELUDE = r"""ticker.py() { printf '%s\037' "$ID" "$@" >&3; echo >&3; }
export -f ticker.py
exec 3>&1 >/dev/null 2>&1
echo A=9 > settings
"""

VALUES = ["4", "4", "'7'", "9", "news", "wether", '"top news"', "", "--fed", "'-c 4'", "' 4 '", "'-c 2 --fed news'"]
ODD_VALUES = ["$B", "$(echo 9)", "'$B'", "'4;'", "'\"4\"'", "*", "~", "(9 4)", "50%", r"4\ "]
WORDS = ["$@", "${@}", '"$@"', '"${@}"', "4$@", '"$@"$@', "'$@'"]
ARGUMENTS = ["--channel @", "--chanel @", "-c@", "--feed @", "--feed=@", "--fed=@", "--text @", "--txet=@", "@", "@ news"]
CHANGES = [
    "unset @", "read @ <<<9", "@+=9", "@=9; true", "test $YES && @=9", "@=9 true", "@=9 | true", "(@=9)",
    "export C=1 @=9", "export @", "declare @=9", "declare -u @", "((@++))", ": ${@:=9}", "printf -v @ 9",
    ". ./settings", "eval @=9", "IFS=4", "# @=9", "true # \\\n@=9", "test $YES &&\n@=9", "@=9 \\\n true",
    "cat <<END\n@=9\nEND", "echo '\n@=9\n'",
]
COMPOUNDS = [
    "if test $YES; then\n@\nfi", "if test $YES\nthen\n@\nelse\n@\nfi", "case $YES in\n1)\n@\n;;\n*)\n@\nesac",
    "for C in 1 2; do\n@\ndone", "for A in 4 9\ndo\n@\ndone", "echo | while read C; do\n@\ndone",
    "(\n@\n)", "C=$(\n@\n)", "test $YES || {\n@\n}", "f{depth}() {\n@\n}\n@\nf{depth}", "bash <<'E{depth}'\n@\nE{depth}",
]
ids = itertools.count()


def example(is_plain):
    word = lambda: rng.choice(WORDS).replace("@", rng.choice("AAB"))
    arguments = [rng.choice(ARGUMENTS).replace("@", word()) for _ in range(rng.choice([1, 1, 2]))]
    command = f"ID={next(ids)} ticker.py {' '.join(arguments)}"
    if is_plain or "'" in command or rng.random() < 0.9:
        return command
    return "bash -c " + rng.choice([f"'{command}'", '"' + command.replace('"', r"\"") + '"'])


def setting(name, values):
    return f"{rng.choice(['', 'export '])}{name}={rng.choice(values)}{rng.choice(['', ' # why'])}"


def lines(is_plain, depth=0):
    def line():
        kind = rng.randrange(5 if is_plain else 7)
        if kind < 3:
            return example(is_plain)
        if kind < 5:
            return setting(rng.choice("AB"), VALUES if is_plain else VALUES * 3 + ODD_VALUES)
        if kind == 5 or depth == 2:
            return rng.choice(CHANGES).replace("@", rng.choice("AB"))
        compound = rng.choice(COMPOUNDS).replace("{depth}", str(depth))
        return re.sub("@", lambda _: "true\n" + lines(False, depth + 1), compound)

    return "\n".join(line() for _ in range(rng.randint(1, 3) if depth else 8))


def real_verdicts(blocks):
    """Returns what became of each example, every time that it ran, with conditions met and unmet."""
    script = PRELUDE + "".join(f"(YES={yes}\n{block}\n) </dev/null\n" for block in blocks for yes in ["", "1"])
    output = subprocess.run(["bash"], input=script + "exit 0", capture_output=True, text=True, check=True)
    verdicts = collections.defaultdict(set)
    for line in set(output.stdout.split("\n")[:-1]):
        number, *words, _ = line.split("\x1f")
        verdicts[number].add("current" if accepts(TICKER, shlex.join(["ticker.py", *words])) else "stale")
    return verdicts


def compare(is_plain):
    blocks = [f"{setting('A', VALUES)}\n{setting('B', VALUES)}\n{lines(is_plain)}" for _ in range(BLOCKS)]
    run, sections = run_checker({"ticker.py": TICKER}, "".join(f"```\n{block}\n```\n" for block in blocks))
    block_of = {number: block for block in blocks for number in re.findall(r"ID=(\d+)", block)}
    assert f"\n{len(block_of):,} examples: " in run.stdout, run.stdout[-100:]
    unverified = set(re.findall(r"ID=(\d+)", sections.get("Unverified examples", "")))
    assert not (is_plain and unverified), sections["Unverified examples"]

    stale = set(re.findall(r"ID=(\d+)", sections["Stale examples"]))
    counts = collections.Counter()
    for number, real in real_verdicts(blocks).items():
        verdict = "unverified" if number in unverified else "stale" if number in stale else "current"
        assert verdict == "unverified" or real == {verdict}, f"{number} called {verdict}:\n{block_of[number]}"
        counts[verdict] += 1

    mended = {}
    for command, number, suggestion in re.findall(r"(ID=(\d+) .*)\n.*\n    try: ID=\d+ (.*)", sections["Stale examples"]):
        if "<" not in suggestion:  # A placeholder is for the reader to fill in.
            mended[f"m{number}"] = block_of[number].replace(command, f"ID=m{number} {suggestion}")
    for number, real in real_verdicts(mended.values()).items():
        if number in mended:
            assert real == {"current"}, f"suggested {number}:\n{mended[number]}"
            counts["suggestions"] += 1
    print(dict(counts))
    assert all(counts[kind] > 100 for kind in ["current", "stale", "suggestions"])


skip_unless_python_3_11()
compare(is_plain=True)
compare(is_plain=False)
