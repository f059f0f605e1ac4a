#!/usr/bin/env python3
"""Checks that no verdict is wrong where scripts and modules change what they share.

Some changes only happen on air, so each script is really run both on and off the air. An argument
sets the seed.
"""
import collections
import sys
import types

from judges import accepts_with_imports, check, skip_unless_python_3_11
from script_maker import chance, rng

STATIONS, SCRIPTS_EACH = 300, 3

# The module that the scripts import, and the checker can't see.
world = sys.modules["world"] = types.ModuleType("world")
exec(
    """
def run(job, *arguments): return job(*arguments)
def maybe(job): return job() if on_air else None
def same(value): return value
def require_air():
    if not on_air: raise OSError
""",
    vars(world),
)

# A % makes a name unique to its station, and a # to its statement.
BASE = """import argparse
p = argparse.ArgumentParser(conflict_handler='resolve')
FEEDS = ['news']
NAME = '--old'
def add(): p.add_argument('--site')
def grow(): FEEDS.append('sport')
def parse():
    p.add_argument(NAME, choices=FEEDS)
    p.parse_args()
"""
IMPORTS = ["import tv%.base as b", "from tv% import base as b", "import tv%.base; b = tv%.base"]
STATEMENTS = [
    "IMPORT",
    "IMPORT; b.p.add_argument('--site')",
    "IMPORT; b.add()",
    "IMPORT; b.grow()",
    "IMPORT; b.NAME = '--new'",
    "IMPORT; b.FEEDS = ['sport']",
    "IMPORT; b.FEEDS += ['sport']",
    "IMPORT; b.DEBUG = True",
    "IMPORT; b.add = b.grow",
    "IMPORT; b.p = argparse.ArgumentParser(conflict_handler='resolve')",
    "IMPORT; setattr(b, 'NAME', '--new')",
    "IMPORT; world.run(setattr, b, 'NAME', '--new')",
    "IMPORT; vars(b)['NAME'] = '--new'",
    "IMPORT; import early%; b.NAME = early%.NAME",
    "import early%",
    "from tv%.base import p; p.add_argument('--site')",
    "from tv%.base import FEEDS; FEEDS = ['sport']",
    "sys.path.insert(0, 'scripts/other')",
]
PLUGIN_IMPORTS = ["import PLUGIN"] * 4 + ["__import__('PLUGIN')", "__import__(world.same('PLUGIN'))"]
LAYERS = [
    "if world.on_air:\n BODY",
    "if not world.on_air:\n BODY",
    "for _ in range(world.on_air):\n BODY",
    "try:\n world.require_air()\n BODY\nexcept OSError: pass",
    "try:\n BODY\nexcept ImportError: pass",
    "def job#():\n BODY\njob#()",
    "def job#():\n BODY",
    "def job#():\n if not world.on_air: return\n BODY\njob#()",
    "def job#():\n try: return world.require_air()\n except OSError: pass\n BODY\njob#()",
    "@world.maybe\ndef job#():\n BODY",
    "class Job#:\n def __init__(self):\n  BODY\nworld.maybe(Job#)",
]
COMMANDS = ["--old news", "--old sport", "--new news", "--new sport", "--site east"]


def statements(plugins):
    lines = ["import argparse, sys, world"]
    for _ in range(rng.randint(0, 3)):
        if plugins and chance(0.3):
            text = rng.choice(PLUGIN_IMPORTS).replace("PLUGIN", rng.choice(plugins))
        else:
            text = rng.choice(STATEMENTS).replace("IMPORT", rng.choice(IMPORTS))
        for layer in rng.choices(LAYERS, k=rng.choice([0, 0, 1, 1, 2])):
            before, after = layer.replace("#", str(rng.getrandbits(32))).split("BODY")
            text = before + text.replace("\n", "\n" + before.rpartition("\n")[2]) + after
        lines.append(text)
    return "\n".join(lines) + "\n"


def station():
    package = rng.choice(["tv%/__init__.py", "tv%/unused.py"])
    files = {package: rng.choice(["", "from . import base", "from .base import *"]), "tv%/base.py": BASE}
    if chance(0.3):
        files |= {f"other/{name}": source.replace("news", "sport") for name, source in files.items()}
    files |= {"early%.py": "from tv%.base import NAME", "one%.py": statements([]), "two%.py": statements(["one%"])}
    for number in range(SCRIPTS_EACH):
        files[f"run%_{number}.py"] = f"{statements(['one%', 'two%'])}{rng.choice(IMPORTS)}\nb.parse()"
    return files


def main():
    skip_unless_python_3_11()
    sources = {}
    for number in map(str, range(STATIONS)):
        sources |= {name.replace("%", number): text.replace("%", number) for name, text in station().items()}

    examples = [(name, f"{name} {words}") for name in sources if name.startswith("run") for words in COMMANDS]
    findings, _ = check(sources, [command for _, command in examples])
    for (name, command), (verdict, _) in zip(examples, findings):
        for world.on_air in [] if verdict == "unverified" else [False, True]:
            is_accepted = accepts_with_imports(sources[name], command)
            assert is_accepted == (verdict == "current"), f"called {verdict}: {command}\n{sources[name]}"

    counts = collections.Counter(verdict for verdict, _ in findings)
    print(dict(counts))
    assert min(counts["current"], counts["stale"]) > STATIONS


main()
