#!/usr/bin/env python3
"""Checks that a script which is split into several files gets the report that it does as one.

Each is really run too. An argument sets the seed.
"""
from judges import accepts_with_imports, check, skip_unless_python_3_11
from script_maker import Script, indented, rng

SCRIPTS, EXAMPLES_EACH = 300, 20


def top_names(lines):
    names = {}
    exec("\n".join(lines), names)
    return [name for name in names if not name.startswith("__")]


def taking(module, names):
    """Returns lines that get these names from the module."""
    package, _, last = module.rpartition(".")
    ways = [[f"from {module} import {', '.join(names)}"]]
    if "." in module:
        ways.append([f"from {package or '.'} import {last} as m", *(f"{name} = m.{name}" for name in names)])
    if not module.startswith("."):
        ways.append([f"import {module}", *(f"{name} = {module}.{name}" for name in names)])
        ways.append([f"import {module} as m", *(f"{name} = m.{name}" for name in names)])
    return rng.choice(ways)


def split(script, stem):
    prefix = rng.choice([f"{stem}_", f"{stem}_tv.", f"{stem}_tv.air."])
    values, cli = f"{prefix}values", f"{prefix}cli"
    start = taking(rng.choice([values, ".values"]) if "." in prefix else values, top_names(script.top))
    shared, name, use = rng.choice([
        (script.body, "p", "p.parse_args()"),
        ([*script.body, "args = p.parse_args()"], "args", ""),
        (["def build():", *indented([*script.body, "return p"])], "build", "build().parse_args()"),
        (["def main(argv=None):", *indented([*script.body, "p.parse_args(argv)"])], "main", "main()"),
    ])
    unused = ["def demo(): argparse.ArgumentParser().parse_args()", "if __name__ == '__main__': demo()"]
    modules = {values: script.top, cli: start + shared + unused, stem: [*taking(cli, [name]), use]}
    modules |= rng.choice([{}, {f"{stem}_tv.__init__": []}])
    return {f"{module.replace('.', '/')}.py": "\n".join(lines) for module, lines in modules.items()}


def main():
    skip_unless_python_3_11()
    whole, parts, examples = {}, {}, []
    for number in range(SCRIPTS):
        script, name = Script(), f"s{number}.py"
        whole[name] = script.source()
        parts |= split(script, f"s{number}")
        examples += [(name, script.command(name)) for _ in range(EXAMPLES_EACH)]

    commands = [command for _, command in examples]
    (expected, _), (findings, unverified_scripts) = check(whole, commands), check(parts, commands)

    # A cli.py may be listed, since its own __main__ block may be a second parse.
    assert not unverified_scripts & set(whole), unverified_scripts & set(whole)
    for (name, command), finding, as_one_file in zip(examples, findings, expected):
        assert finding == as_one_file, f"{command}: {finding}, but as one file {as_one_file}"
        assert finding.verdict == ("current" if accepts_with_imports(parts[name], command) else "stale"), command


main()
