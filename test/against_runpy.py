#!/usr/bin/env python3
"""Compares $PROGRAM with the real `python -m`, for every mix of a package and files of its name."""
import itertools
import re
import subprocess
import sys
from pathlib import Path

from judges import check, skip_unless_python_3_11

# Each file only accepts the option that's named here.
FILES = {
    "@.py": "--beside", "@/__main__.py": "--main", "@/@.py": "--inside", "@/old/@.py": "--deep",
    "@/__init__.py": None, "west/@.py": "--apart",
}
MODULES = ["@", "@.@", "@.old.@", "http.@"]
SOURCE = """import argparse
print({0!r})
p = argparse.ArgumentParser()
p.add_argument({0!r}, action="store_true")
p.parse_args()
"""


def layouts():
    for size in range(1, len(FILES) + 1):
        for files in itertools.combinations(FILES, size):
            if any("__" in file for file in files):
                yield from [("", files), ("tv/", files)]


def path_of(file, folder, name):
    """west/ is another place to run Python from, so it has the same folders as the first."""
    _, west, rest = file.replace("@", name).rpartition("west/")
    return west + folder + rest


def option_accepted(module, start):
    run = subprocess.run([sys.executable, "-SBm", module], cwd=start, capture_output=True, text=True)
    named = Path(start, module.replace(".", "/") + ".py")
    if named.exists() and re.search("is not a package|__path__ attribute not found", run.stderr):
        # A file hides its folder, which has no __init__.py. README.md says that it's judged anyway.
        run = subprocess.run([sys.executable, "-S", named], capture_output=True, text=True)
    return "" if run.returncode else run.stdout.strip()


def main():
    skip_unless_python_3_11()
    sources, modules = {}, []
    for number, (folder, files) in enumerate(layouts()):
        for file in files:
            sources[path_of(file, folder, f"m{number}")] = SOURCE.format(FILES[file]) if FILES[file] else ""
        if any(FILES[file] for file in files):
            modules += [folder.replace("/", ".") + module.replace("@", f"m{number}") for module in MODULES]

    examples = list(itertools.product(modules, filter(None, FILES.values())))
    findings, _ = check(sources, [f"python3 -m {module} {option}" for module, option in examples])
    accepted = {module: {option_accepted(module, "scripts")} - {""} for module in modules}
    for module in modules:
        if f"west/{module.replace('.', '/')}.py" in sources:
            accepted[module].add(option_accepted(module, "scripts/west"))

    for (module, option), (verdict, _) in zip(examples, findings):
        real = accepted[module]
        namesakes = sum(f"/{path}".endswith(f"/{module.replace('.', '/')}.py") for path in sources)
        is_tie = len(real) > 1 or (real <= {"--beside", "--apart"} and namesakes > 1)
        expected = "unverified" if is_tie or not real else "current" if option in real else "stale"
        assert verdict == expected, f"called {verdict}: python3 -m {module} {option}, which takes {real!r}"
    print(len(examples), "commands")


main()
