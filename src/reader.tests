// The body begins on line 3, and has a parser named p.
fn read_around(body: Str) -> Reading {
  read_script(
    "import argparse, os, sys\np = argparse.ArgumentParser(add_help=False)\n{body}\np.parse_args()"
  )
}

fn parser_of(reading: Reading) -> Parser {
  :understood(parser) = reading else panic("not understood: {reading}")
  parser
}

test "a parser is followed through main, helpers, constants and renamed imports" {
  parser = parser_of(read_script("""
    import sys
    from argparse import ArgumentParser as Parser
    FEEDS = \{"news": 1, "sport": 2}
    def add_feed(parser, required=False):
        parser.add_argument("--feed", choices=sorted(FEEDS), required=required, help=", ".join(FEEDS))
    def build():
        parser = Parser(prog=sys.argv[0])
        commands = parser.add_subparsers(dest="command")
        commands.required = True
        add_feed(commands.add_parser("start", aliases=["go"]), required=True)
        add_feed(commands.add_parser("stop").add_mutually_exclusive_group())
        return parser
    def main(argv=None):
        if not is_root(): return 1
        if argv is None: argv = sys.argv[1:]
        parser = build()
        if len(sys.argv) == 1: parser.print_help()
        run(parser.parse_args(argv), parser)
    if __name__ == "__main__":
        try: sys.exit(main())
        except KeyboardInterrupt: pass
    """))

  expect parser.needs_subcommand and parser.subcommand_names() == ["start", "go", "stop"]
  feed = interface.Argument {
    names: ["--feed"],
    accepts: :text_in(["news", "sport"]),
    has_help: true,
  }

  expect parser.subcommands[0].parser.options[1] == interface.Argument { ..feed, is_required: true }
  expect parser.subcommands[1].parser.options[1] == interface.Argument { ..feed, group: 0 }
}

test "code that never runs before parse_args adds nothing" {
  body = each(
    "def unused(): p.add_argument('--x')",
    "OLD = False\nif OLD: p.add_argument('--x')",
    "q = argparse.ArgumentParser()\nq.add_argument('--x')",
    "p.parse_args()\np.add_argument('--x')",
    "class Job:\n def stop(self): p.error('no')",
  )

  expect parser_of(read_around(body)).options.is_empty()
}

test "options that are built dynamically make a script unverified" {
  body = each(
    "for name in ['--a', '--b']: p.add_argument(name)",
    "[p.add_argument('--a') for _ in names]",
    "if os.name == 'nt': p.add_argument('--a')",
    "os.name == 'nt' and p.add_argument('--a')",
    "match os.name:\n case 'nt': p.add_argument('--a')",
    "try:\n import x\n p.add_argument('--a')\nexcept ImportError: pass",
    "X = False\ntry:\n import x\n X = True\nexcept ImportError: pass\nif X: p.add_argument('--a')",
    "def x():\n try:\n  import y\n  return True\n except: return False\nif x(): p.add_argument('--a')",
    "def add():\n if os.name: return\n p.add_argument('--a')\nadd()",
    "def add(): p.add_argument('--a')\nhooks.run(add)",
    "@hook\ndef add(): p.add_argument('--a')",
    "def add():\n p.add_argument('--a')\n yield\nadd()",
    "def get(): return p\nplugins.load(get)",
    "class Plugin:\n def __init__(self): p.add_argument('--a')\nPlugin()",
    "def add(*names): p.add_argument(*names)\nadd('--a')",
    "N = '--a'\ndef change():\n global N\n N = '--b'\nchange()\np.add_argument(N)",
    "N = '--a'\nfrom local import *\np.add_argument(N)",
    "seen = False\nwhile more():\n if seen: p.add_argument('--a')\n seen = True",
    "C = ['a']\np.add_argument('--a', choices=C)\nC.append('b')",
    "C = \{'a': 1}\nC['b'] = 2\np.add_argument('--a', choices=C)",
    "C = ['a']\nD = C\nD += ['b']\np.add_argument('--a', choices=C)",
    "p.add_argument('--a', choices=os.listdir())",
    "p.add_argument('--' + name)",
    "p.add_argument('--a', **settings)",
    "p.add_argument('--a').required = True",
    "plugins.register(p)",
    "add = p.add_argument",
    "app.parser = p",
    "sys.argv.remove('--old')",
    "sys.argv = ['x']",
    "if '--old' in sys.argv: old()",
    "p.parse_known_args()",
    "p.parse_args(['--a'])",
    "exec(open('more.py').read())",
    "globals()['p'].add_argument('--a')",
    "shared.build().parse_args()",
  )

  expect read_around(body) is :unverified(reason) and reason.starts_with("line ")
}

test "the reason names the line" {
  expect read_around("x = 1\np.add_argument(os.name)")
    == :unverified("line 4: a name is only known when the script runs")
  expect read_script("def") == :unverified("Python can't parse it: line 1: invalid syntax")
}

test "a script may have no parser, and recursion in it ends" {
  expect read_script(each("", "def f(): return f()\nf()")) == :no_parser
}
