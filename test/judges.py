"""The two judges that the tests compare: a script as it really runs, and $PROGRAM."""
import argparse
import collections
import functools
import os
import re
import shlex
import subprocess
import sys
import types
from pathlib import Path

Finding = collections.namedtuple("Finding", "verdict suggestions")


def skip_unless_python_3_11():
    if sys.version_info[:2] != (3, 11):
        Path(os.environ["SKIP_FILE"]).write_text("the checker follows the argparse of Python 3.11")
        sys.exit()


# Wording a message takes most of a run's time.
argparse._ = str
argparse.ArgumentParser.error = lambda _parser, _message: sys.exit(2)
argparse.ArgumentParser.print_help = lambda _parser: None


@functools.cache
def compiled(source):
    return compile(source, "script", "exec")


def accepts(source, command):
    """Runs a script from top to bottom. Only the tests do that, to scripts that they wrote."""
    sys.argv = shlex.split(command)
    script = sys.modules["__main__"] = types.ModuleType("__main__")
    try:
        exec(compiled(source), vars(script))
    except SystemExit as stop:
        return not stop.code
    except TypeError as error:
        # argparse refuses an omitted nargs='*' this way if its choices are a dict.
        assert "unhashable type: 'list'" in str(error), source
        return False
    return True


def accepts_with_imports(source, command):
    """The same for a script that imports from scripts/. Each run loads its modules afresh."""
    path, modules = list(sys.path), set(sys.modules)
    sys.path.insert(0, "scripts")
    try:
        return accepts(source, command)
    finally:
        sys.path[:] = path
        for name in set(sys.modules) - modules:
            if name.partition(".")[0] not in sys.stdlib_module_names:
                del sys.modules[name]


def run_checker(sources, runbook):
    """Returns the finished process, and the sections of its report by title."""
    for name, source in sources.items():
        Path("scripts", name).parent.mkdir(parents=True, exist_ok=True)
        Path("scripts", name).write_text(source)
    Path("book").write_text(runbook)
    run = subprocess.run([os.environ["PROGRAM"], "book", "scripts"], capture_output=True, text=True)
    assert run.returncode in (1, 3), run.stderr + run.stdout[-500:]
    return run, dict(re.findall(r"^(\w.*)\n((?:  .*\n)+)", run.stdout, re.MULTILINE))


def check(sources, commands):
    """Returns a Finding for each command, and the names of the unverified scripts."""
    run, sections = run_checker(sources, "".join(f"$ {command}\n" for command in commands))
    assert f"\n{len(commands):,} examples: " in run.stdout, run.stdout[-500:]
    findings = [Finding("current", [])] * len(commands)
    for verdict in ["stale", "unverified"]:
        section = sections.get(f"{verdict.title()} examples", "")
        for line, details in re.findall(r"^  book:(\d+): .*\n((?:    .*\n)+)", section, re.MULTILINE):
            findings[int(line) - 1] = Finding(verdict, re.findall(r"try: (.*)", details))
    assert run.returncode == 1 or all(finding.verdict != "stale" for finding in findings)
    return findings, set(re.findall(r"^  scripts/(.*?): ", sections.get("Unverified scripts", ""), re.MULTILINE))
