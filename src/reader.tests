import ./newsroom { read_script }

// The body begins on line 3, and has a parser named p.
fn read_around(body: Str) -> Reading {
  read_script(
    "import argparse, os, sys\np = argparse.ArgumentParser(add_help=False)\n{body}\np.parse_args()"
  )
}

fn parser_of(reading: Reading) -> Parser {
  :understood(parser) = reading else panic("not understood: {reading}")
  parser
}

test "a parser is followed through main, helpers, constants and renamed imports" {
  parser = parser_of(read_script("""
    import sys
    from argparse import ArgumentParser as Parser
    FEEDS = \{"news": 1, "sport": 2}
    def add_feed(parser, required=False):
        parser.add_argument("--feed", choices=sorted(FEEDS), required=required, help=", ".join(FEEDS))
    def build():
        parser = Parser(prog=sys.argv[0])
        commands = parser.add_subparsers(dest="command")
        commands.required = True
        add_feed(commands.add_parser("start", aliases=["go"]), required=True)
        add_feed(commands.add_parser("stop").add_mutually_exclusive_group())
        return parser
    def main(argv=None):
        if not is_root(): return 1
        if argv is None: argv = sys.argv[1:]
        parser = build()
        if len(sys.argv) == 1: parser.print_help()
        run(parser.parse_args(argv), parser)
    if __name__ == "__main__":
        try: sys.exit(main())
        except KeyboardInterrupt: pass
    """))

  expect parser.needs_subcommand and parser.subcommand_names() == ["start", "go", "stop"]
  feed = interface.Argument {
    names: ["--feed"],
    accepts: :text_in(["news", "sport"]),
    has_help: true,
  }

  expect parser.subcommands[0].parser.options[1] == interface.Argument { ..feed, is_required: true }
  expect parser.subcommands[1].parser.options[1] == interface.Argument { ..feed, group: 0 }
}

test "code that never runs before parse_args adds nothing" {
  body = each(
    "def unused(): p.add_argument('--x')",
    "OLD = False\nif OLD: p.add_argument('--x')",
    "q = argparse.ArgumentParser()\nq.add_argument('--x')",
    "class Job:\n def stop(self): p.error('no')",
  )

  expect parser_of(read_around(body)).options.is_empty()
}

test "options that are built dynamically make a script unverified" {
  body = each(
    "for name in ['--a', '--b']: p.add_argument(name)",
    "[p.add_argument('--a') for _ in names]",
    "if os.name == 'nt': p.add_argument('--a')",
    "os.name == 'nt' and p.add_argument('--a')",
    "match os.name:\n case 'nt': p.add_argument('--a')",
    "try:\n import x\n p.add_argument('--a')\nexcept ImportError: pass",
    "X = False\ntry:\n import x\n X = True\nexcept ImportError: pass\nif X: p.add_argument('--a')",
    "def x():\n try:\n  import y\n  return True\n except: return False\nif x(): p.add_argument('--a')",
    "def add():\n if os.name: return\n p.add_argument('--a')\nadd()",
    "def add(): p.add_argument('--a')\nhooks.run(add)",
    "@hook\ndef add(): p.add_argument('--a')",
    "def add():\n p.add_argument('--a')\n yield\nadd()",
    "def get(): return p\nplugins.load(get)",
    "class Plugin:\n def __init__(self): p.add_argument('--a')\nPlugin()",
    "def add(*names): p.add_argument(*names)\nadd('--a')",
    "N = '--a'\ndef change():\n global N\n N = '--b'\nchange()\np.add_argument(N)",
    "N = '--a'\nfrom local import *\np.add_argument(N)",
    "seen = False\nwhile more():\n if seen: p.add_argument('--a')\n seen = True",
    "C = ['a']\np.add_argument('--a', choices=C)\nC.append('b')",
    "C = \{'a': 1}\nC['b'] = 2\np.add_argument('--a', choices=C)",
    "C = ['a']\nD = C\nD += ['b']\np.add_argument('--a', choices=C)",
    "p.add_argument('--a', choices=os.listdir())",
    "p.add_argument('--' + name)",
    "p.add_argument('--a', **settings)",
    "p.add_argument('--a').required = True",
    "plugins.register(p)",
    "add = p.add_argument",
    "app.parser = p",
    "sys.argv.remove('--old')",
    "sys.argv = ['x']",
    "if '--old' in sys.argv: old()",
    "p.parse_known_args()",
    "p.parse_args(['--a'])",
    "exec(open('more.py').read())",
    "globals()['p'].add_argument('--a')",
    "shared.build().parse_args()",
    "A = ['go']\nA.clear()\np.add_subparsers().add_parser('start', aliases=A)",
    "p.add_argument('--a', help='why').help = None",
    "plugins.scan(locals())",
    "q = p\ndef add(): q.add_argument('--a')\nhooks.run(add)\nq = None",
    "def add(): p.add_argument('--a')\nhooks.run(lambda: add())\nadd = None",
    "argparse.ArgumentParser.parse_args = strict",
  )

  expect read_around(body) is :unverified(reason) and reason.starts_with("line ")
}

// The first parser, p, takes no arguments, and the second, q, requires one.
fn read_with_second_parser(rest: Str) -> Reading {
  read_script("""
    import argparse, os, sys
    p = argparse.ArgumentParser()
    q = argparse.ArgumentParser()
    q.add_argument('--channel', required=True)
    {rest}
    """)
}

test "a script that may parse its command line again is unverified" {
  rest = each(
    "p.parse_args()\nq.parse_args()",
    "p.parse_args()\np.add_argument('--x')\np.parse_args()",
    "p.parse_args()\np.add_argument('--x', required=True)\ncli.run(p)",
    "if p.parse_args(): q.parse_args()",
    "try: p.parse_args()\nexcept SystemExit: q.parse_args()",
    "def parse(parser): return parser.parse_args()\nparse(p)\nparse(q)",
    "def again(): q.parse_known_args()\np.set_defaults(run=again)\np.parse_args().run()",
    "def early(): late()\nhooks.add(early)\np.parse_args()\ndef late(): q.parse_args()",
    "p.parse_args()\nclass Job:\n def run(self): argparse.ArgumentParser().parse_args()",
    "p.parse_args()\nshared.build().parse_intermixed_args()",
    "p.parse_args()\nparse = q.parse_args\nparse()",
    "p.parse_args()\ncli.run(q)",
    "p.parse_args()\ncli.run(sys.modules[__name__])",
  )

  expect read_with_second_parser(rest) is :unverified(reason)
    and reason.ends_with("it may parse the command line a second time")
}

test "after parsing, a script may use its parser and sys.argv" {
  rest = each(
    "args = p.parse_args()\nif args: run(args, p)\nlog(sys.argv)",
    "def run(): log(sys.argv, p)\np.set_defaults(run=run, parser=p)\np.parse_args().run()",
    "def unused(): q.parse_args()\np.parse_args()",
    "del q\nargs = p.parse_args()\ngetattr(sys.modules[__name__], args.command)()",
    "try:\n base = argparse.ArgumentParser(add_help=False)\n"
      + " argparse.ArgumentParser(parents=[base]).parse_args()\nexcept OSError: pass",
  )

  expect parser_of(read_with_second_parser(rest)).option_names() == ["-h", "--help"]
}

test "a definition that argparse itself trips over makes a script unverified" {
  group = "p.add_mutually_exclusive_group"
  body = each(
    "p.add_argument('--delay', type=int, default='auto')",
    "p.add_argument('--max-delay', type=float)\np.set_defaults(max_delay='auto')",
    "p.add_argument('--feed', nargs='?', const='all', choices=['news'])",
    "p.add_argument_group(argument_default='auto').add_argument('n', nargs='?', type=int)",
    "{group}().add_argument('folder', nargs='?', default='.', type=os.path.abspath)",
    "{group}().add_argument('files', nargs='*')",
    "{group}(required=True).add_argument('--studio', default='a')",
    "p.add_argument('feed')\np.add_argument('feed')",
    "p.add_argument('feed', dest='source')",
    "p.add_argument('--feed', const='news')",
    "p.add_argument('--delay', type='int')",
    "p.add_argument('--size', nargs=3, metavar=('W', 'H'))",
    "p.add_argument('--log', type=argparse.FileType)",
  )

  expect read_around("{body}") is :unverified(_)
}

test "an ordinary default leaves a script understood" {
  body = each(
    "p.add_argument('--delay', type=int, default='5')",
    "p.add_argument('--delay', type=int, default=os.getenv('DELAY'))",
    "p.add_argument('--delay', type=int)\np.set_defaults(delay=5, mode='auto')",
  )

  expect parser_of(read_around(body)).option_names() == ["--delay"]
}

test "the reason names the line" {
  expect read_around("x = 1\np.add_argument(os.name)")
    == :unverified("line 4: a name is only known when the script runs")
  expect read_script("def") == :unverified("Python can't parse it: line 1: invalid syntax")
}

test "a script may have no parser, and recursion in it ends" {
  expect read_script(each("", "def f(): return f()\nf()")) == :no_parser
}

test "a class's own names don't hide the script's from its methods" {
  body = each(
    "def add(): p.add_argument('--a')\nclass Plugin:\n def add(self): add()\nPlugin().add()",
    "class Plugin:\n p = None\n def __init__(self): p.add_argument('--a')\nPlugin()",
  )

  expect read_around(body) is :unverified(_)
}

test "a parser that's reached by looking up its name is unverified" {
  body = each(
    "def add_east(): p.add_argument('--a')\ngetattr(sys.modules[__name__], 'add_' + site)()",
    "import __main__\n__main__.p.add_argument('--a')",
    "sys._getframe().f_globals['p'].add_argument('--a')",
    "import builtins\nbuiltins.exec(more)",
    "setattr(sys, 'argv', ['a', 'b'])",
  )

  expect read_around(body) is :unverified(_)
}

test "a script that Python refuses to compile is unverified" {
  body = each("p.add_argument('--a', help='old', help='new')", "def f(a, a): pass", "break")
  expect read_around(body) is :unverified(reason) and reason.contains("line 3")
}

test "a script that has been retired is unverified" {
  expect read_around("sys.exit('Use crawl.py now')")
    == :unverified("line 3: it exits before it parses the command line")
}

test "a script is unverified just when it surely stops before parsing" {
  stop =
    each("sys.exit(1)", "exit()", "os._exit(0)", "raise SystemExit", "p.error('gone')", "p.exit()")
  (layout, is_sure) = each(
    ("@", true),
    ("RETIRED = True\nif RETIRED: @", true),
    ("def check(): @\ncheck()", true),
    ("if os.name: @", false),
    ("def unused(): @", false),
    ("def check():\n if os.name: return\n @\ncheck()", false),
    ("def die(): @\ndef check():\n if os.name: return\n die()\ncheck()", false),
    ("def check():\n try: return load()\n except OSError: pass\n @\ncheck()", false),
    ("try: import x\nexcept ImportError: @", false),
    ("try:\n load()\n @\nexcept OSError: pass", false),
  )

  expect (read_around(layout.replace("@", stop)) is :unverified(_)) == is_sure
}
