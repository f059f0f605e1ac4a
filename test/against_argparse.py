#!/usr/bin/env python3
"""Compares $PROGRAM with the real argparse, on generated scripts and examples.

An argument sets the seed.
"""
import collections

from judges import accepts, check, skip_unless_python_3_11
from script_maker import Script

SCRIPTS, EXAMPLES_EACH = 500, 80


def main():
    skip_unless_python_3_11()
    sources, examples = {}, []
    for number in range(SCRIPTS):
        script, name = Script(), f"s{number}.py"
        sources[name] = script.source()
        examples += [(sources[name], script.command(name)) for _ in range(EXAMPLES_EACH)]

    findings, _ = check(sources, [command for _, command in examples])
    counts = collections.Counter()
    for (source, command), (verdict, suggestions) in zip(examples, findings):
        expected = "current" if accepts(source, command) else "stale"
        assert verdict == expected, f"called {verdict}: {command}\n{source}"
        counts[verdict] += 1
        for suggestion in suggestions:
            if "<" not in suggestion:  # A placeholder is for the reader to fill in.
                assert accepts(source, suggestion), f"suggested: {suggestion}\n{source}"
                counts["suggestions"] += 1
    print(dict(counts))
    assert all(counts[kind] > 100 for kind in ["current", "stale", "suggestions"])


main()
