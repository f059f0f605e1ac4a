#!/usr/bin/env python3
"""Checks that $PROGRAM gives no verdict on a script whose options depend on how it's run.

Each generated script gets one change that only happens on air, hidden under random layers. Running
it both on and off the air shows that it really is dynamic. An argument sets the seed.
"""
import argparse
import sys
import types

from judges import accepts, check, skip_unless_python_3_11
from script_maker import Script, chance, rng

SCRIPTS, EXAMPLES_EACH = 3000, 3

# The module that the scripts import, and the checker can't see.
station = sys.modules["station"] = types.ModuleType("station")
exec(
    """
def run(job, *arguments): job(*arguments)
def maybe(job): return job() if on_air else None
def shows(): return ["news"] if on_air else []
def require_air():
    if not on_air: raise OSError
def extend(parser): on_air and parser.add_argument("--site")
def scan(names): extend(names["p"])
""",
    vars(station),
)

# Each is (setup, change, use). X is the thing that's changed, and PARSER is any of the parsers.
CHANGES_IN_PLACE = [
    ("X = PARSER", "X.add_argument('--site', required=True)", ""),
    ("X = PARSER.add_mutually_exclusive_group()", "X.add_argument('--site')", ""),
    ("X = PARSER.add_argument('--site')", "X.required = True", ""),
    ("X = PARSER.add_argument('--site', required=True, help='where')", "X.help = None", ""),
    ("X = PARSER", "X.allow_abbrev = not X.allow_abbrev", ""),
    ("X = ['east']", "X.append('west')", "PARSER.add_argument('--site', choices=X)"),
    ("X = ['east']; PARSER.add_argument('--site', choices=X)", "X[0] = 'west'", ""),
    ("X = {'east': 1}; PARSER.add_argument('--site', choices=X.keys())", "del X['east']", ""),
    ("X = {'required': False}", "X.update(required=True)", "PARSER.add_argument('--site', **X)"),
    ("X = ['--site']", "X.append('-s')", "PARSER.add_argument(*X)"),
    ("X = sys.argv", "X.append('--site')", ""),
    ("X = None", "setattr(sys, 'argv', ['script.py', '--site'])", ""),
    ("X = SUBCOMMANDS", "X.add_parser('reload')", ""),
    ("X = SUBCOMMANDS; X.required = False", "X.required = True", ""),
    ("X = ['again']", "X.clear()", "SUBCOMMANDS.add_parser('reload', aliases=X)"),
]
CHANGES_OF_VARIABLE = [
    ("X = '--site'", "X = '--place'", "PARSER.add_argument(X)"),
    ("X = None", "X = 2", "PARSER.add_argument('--site', nargs=X)"),
    ("X = False", "X = True", "PARSER.add_argument('--site', required=X)"),
    ("X = False", "X = True", "if X: PARSER.add_argument('--site')"),
    ("X = 3", "X += 1", "PARSER.add_argument('--site', type=int, choices=range(X))"),
    ("X = argparse.ArgumentParser()", "X = PARSER", "X.add_argument('--site')"),
    ("X = lambda: None", "X = lambda: PARSER.add_argument('--site')", "X()"),
]
WHOLE_CHANGES = [
    "station.extend(PARSER)",
    "station.scan(locals())",
    "station.scan(vars())",
    "station.scan(sys._getframe().f_locals)",
    "import builtins; station.scan(builtins.locals())",
    "import builtins; builtins.eval('station.extend(p)')",
    "def typed(_: station.extend(PARSER)): pass",
    "def typed() -> station.extend(PARSER): pass",
    "PARSER.add_argument('--site', choices=station.shows())",
    "PARSER.add_argument(f'--site-{station.on_air}')",
    "PARSER.add_argument('--site', required=station.on_air)",
    "PARSER.add_argument('--site', action=['store', 'count'][station.on_air])",
    "[PARSER.add_argument('--site') for _ in station.shows()]",
]

# Each finds a variable of the script's top level by its name, NAME.
LOOKUPS = [
    "getattr(sys.modules[__name__], 'NAME')",
    "vars(sys.modules.get('__main__'))['NAME']",
    "__main__.NAME",
    "__import__(__name__).NAME",
    "importlib.import_module('__main__').NAME",
    "sys._getframe().f_globals['NAME']",
    "(lambda: 0).__globals__['NAME']",
]

# In these layers, BODY is what they wrap, and N makes a name unique.
CONDITIONS = [
    "if station.on_air:\n    BODY",
    "if not station.on_air: pass\nelif True:\n    BODY",
    "for _ in station.shows():\n    BODY",
    "while station.on_air:\n    BODY\n    break",
    "on_N = True\nfor _ in station.shows(): break\nelse: on_N = False\nif on_N:\n    BODY",
    "try:\n    station.require_air()\n    BODY\nexcept OSError: pass",
    "try: station.require_air()\nexcept OSError: pass\nelse:\n    BODY",
    "import contextlib\nwith contextlib.suppress(OSError):\n    station.require_air()\n    BODY",
    "match station.on_air:\n    case True:\n        BODY",
]
CONDITIONAL_CALLS = [
    "def job_N():\n    if not station.on_air: return\n    BODY\njob_N()",
    "def job_N():\n    BODY\nstation.on_air and job_N()",
    "def job_N():\n    BODY\njob_N() if station.on_air else None",
    "def job_N():\n    BODY\nstation.maybe(job_N)",
    "def job_N():\n    BODY\nstation.maybe(lambda: job_N())\njob_N = None",
    "kept_N = X\ndef job_N():\n    X = kept_N\n    BODY\nstation.maybe(job_N)\nkept_N = None",
    "@station.maybe\ndef job_N():\n    BODY",
    "def job_N():\n    BODY\n    yield\nstation.on_air and list(job_N())",
]
DISGUISES = [
    "def job_N(X):\n    BODY\njob_N(X)",
    "def job_N(X=X):\n    BODY\njob_N()",
    "def job_N(*all):\n    X = all[0]\n    BODY\njob_N(X)",
    "def job_N(X):\n    BODY\nstation.run(job_N, X)",
    "def job_N(X):\n    BODY\n{'job': job_N}['job'](X)",
    "def job_N(box):\n    X, = box\n    BODY\njob_N([X])",
    "def get_N(): return X\ndef job_N():\n    X = get_N()\n    BODY\njob_N()",
    "class Job_N:\n    def __init__(self, X):\n        BODY\nJob_N(X)",
    "class Job_N:\n    X = None\n    def __init__(self):\n        BODY\nJob_N()",
    "def job_N():\n    BODY\nclass Job_N:\n    def job_N(self): job_N()\nJob_N().job_N()",
    "def job_N():\n    BODY\nclass Job_N:\n    job_N = None\n    class Inner: job_N()",
    "def job_N():\n    BODY\ntry: raise OSError\nexcept job_N() or OSError: pass",
    "if True:\n    BODY",
]


def wrapped(change, layers):
    lines = [change]
    for number, layer in enumerate(layers):
        wrapping = []
        for line in layer.replace("_N", f"_{number}").splitlines():
            margin, is_body, _ = line.partition("BODY")
            wrapping += [margin + inner for inner in lines] if is_body else [line]
        lines = wrapping
    return lines


def dynamic_source(script):
    script.top.append("import station")
    if chance(0.15):
        second = ["X = argparse.ArgumentParser()", "X.add_argument('--site', required=True)"]
        is_built_early = chance(0.5)
        script.body += second if is_built_early else []
        parsing = wrapped(rng.choice(["X.parse_args()", "station.run(X.parse_args)"]), random_layers())
        return script.source(after_parsing=parsing if is_built_early else second + parsing)

    if chance(0.05):
        lookup = rng.choice(LOOKUPS)
        change = rng.choice([f"station.extend({lookup.replace('NAME', 'p')})", f"{lookup.replace('NAME', 'add')}()"])
        script.top.append("import __main__, importlib")
        script.body += ["def add(): station.extend(p)", change]
        script.indirection = 0  # This keeps the body at the top level.
        return script.source()

    if chance(0.1):
        lines = [rng.choice(WHOLE_CHANGES)]
    elif chance(0.3):
        setup, change, use = rng.choice(CHANGES_OF_VARIABLE)
        lines = [setup, *wrapped(change, rng.choices(CONDITIONS, k=rng.randint(1, 2))), use]
    else:
        usable = [each for each in CHANGES_IN_PLACE if script.subparsers or "SUBCOMMANDS" not in str(each)]
        setup, change, use = rng.choice(usable)
        lines = [setup, *wrapped(change, random_layers()), use]
    parser, subparsers = rng.choice(script.parsers), rng.choice(script.subparsers or [""])
    script.body += [line.replace("PARSER", parser).replace("SUBCOMMANDS", subparsers) for line in lines]
    return script.source()


def random_layers():
    layers = [rng.choice(CONDITIONS + CONDITIONAL_CALLS), *rng.choices(DISGUISES, k=rng.randint(0, 2))]
    return rng.sample(layers, len(layers))


def describe(parser):
    return parser.allow_abbrev, [
        {name: describe(child) for name, child in action.choices.items()} | {"required": action.required}
        if action.nargs == argparse.PARSER
        else repr(action)
        for action in parser._actions
    ]


def parsing_done(source, on_air):
    """What each of the script's calls of parse_args would have been given."""
    calls = []
    station.on_air = on_air
    argparse.ArgumentParser.parse_args = lambda parser, _=None: calls.append((describe(parser), list(sys.argv)))
    accepts(source, "script.py")
    return calls


def main():
    skip_unless_python_3_11()
    sources, examples = {}, []
    for number in range(SCRIPTS):
        script, name = Script(), f"s{number}.py"
        source = sources[name] = dynamic_source(script)
        assert parsing_done(source, True) != parsing_done(source, False), f"isn't dynamic:\n{source}"
        examples += [(name, script.command(name)) for _ in range(EXAMPLES_EACH)]

    findings, unverified_scripts = check(sources, [command for _, command in examples])
    for (name, command), finding in zip(examples, findings):
        assert finding == ("unverified", []), f"called {finding.verdict}: {command}\n{sources[name]}"
        assert name in unverified_scripts, f"isn't listed as unverified:\n{sources[name]}"


main()
