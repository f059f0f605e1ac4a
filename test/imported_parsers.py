#!/usr/bin/env python3
"""Checks that a script is unverified just when a module that it imports has a say in its command line.

Each script is really run, with every way of importing each kind of module. A module is
either beside the script, or in a folder where the checker doesn't follow it.
"""
import importlib
import itertools
import sys

from judges import accepts, check, skip_unless_python_3_11

PARSE = "argparse.ArgumentParser().parse_args()"
MODULES = [
    f"{PARSE}\ndef job(): pass",
    f"def job(): {PARSE}",
    f"def settings(): return {PARSE}\ndef job(): settings()",
    "p = argparse.ArgumentParser()\ndef job(): p.parse_args()",
    "def job(): sys.argv.append('--site')",
    "def job():\n    from __main__ import p\n    p.add_argument('site')",
    "def job(): pass",
    f"def job(): pass\ndef main(): {PARSE}\nif __name__ == '__main__': main()",
    "p = argparse.ArgumentParser()\ndef job(): pass\nif __name__ == '__main__': p.parse_args()",
]

# Each is (the module's file, other files, the import, the call). M makes a name unique.
IMPORTS = [
    ("M.py", {}, "import M", "M.job()"),
    ("M.py", {}, "import M as other", "other.job()"),
    ("M.py", {}, "from M import job as work", "work()"),
    ("M.py", {}, "import importlib", "importlib.import_module('M').job()"),
    ("M/__init__.py", {}, "from M import job", "job()"),
    ("M/cli.py", {}, "import M.cli", "M.cli.job()"),
    ("M/cli.py", {}, "from M import cli", "cli.job()"),
    ("M/M_cli.py", {"M/__init__.py": "from .M_cli import job"}, "import M", "M.job()"),
    ("M_far.py", {"M.py": "import M_far, M\ndef job(): M_far.job()"}, "import M", "M.job()"),
]
USES = ["p.parse_args()", "CALL\np.parse_args()", "p.parse_args()\nCALL"]


def main():
    skip_unless_python_3_11()
    sources, scripts = {}, []
    cases = itertools.product(MODULES, IMPORTS, USES, ["", "far/"])
    for module, (path, others, statement, call), use, folder in cases:
        name = f"m{len(scripts)}"
        script = f"import argparse\n{statement}\np = argparse.ArgumentParser()\np.add_argument('--feed')\n"
        files = {folder + file: text for file, text in {path: f"import argparse, sys\n{module}", **others}.items()}
        files["M_run.py"] = script + use.replace("CALL", call)
        sources |= {file.replace("M", name): text.replace("M", name) for file, text in files.items()}
        scripts.append((f"{name}_run.py", module))

    findings, _ = check(sources, [f"{script} --feed news" for script, _ in scripts])
    sys.path[:0] = ["scripts", "scripts/far"]
    importlib.invalidate_caches()
    for (script, module), (verdict, _) in zip(scripts, findings):
        expected = "current" if accepts(sources[script], f"{script} --feed news") else "unverified"
        assert verdict == expected, f"called {verdict}:\n{sources[script]}\nwith the module:\n{module}"


main()
