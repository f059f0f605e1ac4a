import ./newsroom

// Reads the first of these files, with lib as a --lib. Each begins with a line such as "# s/a.py".
// Returns its options and their choices, or else why it's unverified.
fn outcome(files: Str) -> Text {
  given = "\n{files}".split_text("\n# ").list()[1..].map(file => {
    (path, source) = file.cut('\n')
    newsroom.source_file(path, source else "")
  })

  match read_scripts(Sources(given, ["/lib"]))[0].reading {
    :understood(parser) => parser.options[1..]
      .map(option => match option.accepts {
        :text_in(choices) => "{option.name()}={choices.join("|")}"
        else => option.name()
      })
      .join(" ")
    :unverified(reason) => reason
    :no_parser | :unreadable => "no parser"
  }
}

const new_parser = "import argparse; p = argparse.ArgumentParser()"
const use_feeds = "{new_parser}; p.add_argument('--feed', choices=FEEDS); p.parse_args()"
const news = "FEEDS = ['news']"

fn has_unknown_choices(files: Str) -> Bool {
  outcome(files).ends_with("choices= is only known when the script runs")
}

test "every form of import is followed" {
  statement = each(
    "from tv.air.lists import FEEDS",
    "from tv.air.lists import FEEDS as F; FEEDS = F",
    "import tv.air.lists; FEEDS = tv.air.lists.FEEDS",
    "import tv.air.lists as l; FEEDS = l.FEEDS",
    "from tv.air import lists; FEEDS = lists.FEEDS",
    "from tv.air.near import FEEDS",
    "from tv.web.far import FEEDS",
    "def get():\n from tv.air.lists import FEEDS\n return FEEDS\nFEEDS = get()",
  )

  folder = each("s", "lib")
  expect outcome("""
    # s/a.py
    {statement}
    {use_feeds}
    # {folder}/tv/air/lists.py
    {news}
    # {folder}/tv/air/near.py
    from . import lists
    FEEDS = lists.FEEDS
    # {folder}/tv/web/far.py
    from ..air.lists import FEEDS
    # {folder}/tv/{each("other", "__init__", "air/__init__")}.py
    """)
    == "--feed=news"
}

test "a script's relative import starts from its own folder" {
  expect outcome("""
    # east/tv/jobs/a.py
    from {each("..lists", "..")} import FEEDS
    {use_feeds}
    # east/tv/__init__.py
    from .lists import FEEDS
    # east/tv/lists.py
    {news}
    # west/tv/lists.py
    """)
    == "--feed=news"
}

test "a file is loaded once, keeps its own names and skips its __main__ block" {
  expect outcome("""
    # s/a.py
    import extra, cli, extra as again
    NAME = '--mine'
    cli.parse_args()
    # s/extra.py
    from cli import p
    p.add_argument('--extra')
    # s/cli.py
    {new_parser}
    NAME = '--shared'
    def parse_args(): p.add_argument(NAME); return p.parse_args()
    def unused(): p.parse_known_args()
    if __name__ == '__main__': unused()
    """)
    == "--extra --shared"
}

test "a reason names the file that its line is in" {
  (body, reason) = each(
    ("for x in y: p.add_argument(x)", "its options depend on a loop"),
    ("raise SystemExit", "it exits before"),
    ("p.add_argument('--x', choices=FEEDS)", "choices="),
    ("import __main__; __main__.p.add_argument('--x')", "the checker can't follow code"),
  )

  expect outcome("""
    # s/a.py
    {new_parser}
    import cli
    cli.add(p)
    cli.FEEDS.pop()
    p.parse_args()
    # lib/cli.py
    def add(p):
      {body}
    {news}
    """)
    .starts_with("lib/cli.py line 2: {reason}")
}

test "a second parse counts in whichever file" {
  second = each("def job(): p.parse_args()", "def job(): cli.run(argparse.ArgumentParser())")
  expect outcome("# s/a.py\nimport b\nb.job()\n# s/b.py\n{new_parser}\np.parse_args()\n{second}")
    == "s/b.py line 3: it may parse the command line a second time"
}

test "a file isn't followed if code that can't be followed may change it" {
  change = each(
    "plugins.configure(lists)",
    "setattr(lists, name, [])",
    "lists.__dict__.update(more)",
    "import importlib; importlib.import_module('lists').FEEDS.pop()",
    "import far",
    "for name in plugins: __import__(name)",
    "import importlib; importlib.import_module(name)",
    "from lists import GONE",
    "getattr(lists, 'FEEDS', []).pop()",
  )

  expect has_unknown_choices("""
    # s/a.py
    import lists
    {change}
    FEEDS = lists.FEEDS
    {use_feeds}
    # s/lists.py
    {news}
    # elsewhere/far.py
    import lists
    lists.FEEDS.append('sport')
    """)
}

test "a given file doesn't stand in for a module that Python already has" {
  expect has_unknown_choices("# s/a.py\nfrom site import FEEDS\n{use_feeds}\n# s/site.py\n{news}")
}

test "a circle of imports is followed unless it takes a name too early" {
  start = "# s/a.py\nfrom b import FEEDS\n{use_feeds}\n# s/b.py\nimport c\n{news}\n# s/c.py"
  expect outcome("{start}\nimport b") == "--feed=news"
  expect has_unknown_choices("{start}\nfrom b import FEEDS")
}

const lists_beside = "# s/lists.py\n{news}\n# lib/paths.py\nimport sys; sys.path.reverse()\n# far/away.py\nimport paths"

test "once sys.path may have changed, a match is followed only if it has no rival" {
  change = each(
    "sys.path.insert(0, 'x')",
    "sys.path[:0] = ['x']",
    "sys.path[0] = 'x'",
    "sys.path = ['x']",
    "from sys import path; path += ['x']",
    "import site; site.addsitedir('x')",
    "import paths",
    "import away",
    "def add(): sys.path.insert(0, 'x')\nif x: add()",
    "class Job:\n def run(self): sys.path.insert(0, 'x')\nJob().run()",
  )

  files = "# s/a.py\nimport sys\n{change}\nfrom lists import FEEDS\n{use_feeds}\n{lists_beside}"
  expect outcome(files) == "--feed=news"
  expect has_unknown_choices("{files}\n# {each("lib/lists", "x/lists", "x/lists/__init__")}.py")
}

test "a rival doesn't matter if sys.path is only read, or is changed afterwards" {
  start = each(
    "print(sys.path, sys.path[0])\nfrom lists import FEEDS",
    "from lists import FEEDS\nimport paths",
    "import lists, paths\nfrom lists import FEEDS",
    "def add(): sys.path.insert(0, 'x')\nfrom lists import FEEDS\nif x: add()",
  )

  expect outcome("# s/a.py\nimport sys\n{start}\n{use_feeds}\n{lists_beside}\n# lib/lists.py")
    == "--feed=news"
}

test "a script in a package follows a match only if it has no rival" {
  files = "# s/a.py\nfrom lists import FEEDS\n{use_feeds}\n{lists_beside}\n# s/__init__.py"
  expect outcome(files) == "--feed=news"
  expect has_unknown_choices("{files}\n# lib/lists.py")
}

// Each runs @ only sometimes.
const perhaps: List<Text> = [
  "if x: @",
  "for _ in x: @",
  "try: risky(); @\nexcept OSError: pass",
  "def job():\n if x: return\n @\njob()",
  "def job():\n try: return risky()\n except OSError: pass\n @\njob()",
  "def job(): @\nhooks.run(job)",
  "class Job:\n def run(self): @\nhooks.run(Job)",
]

const shared_parser =
  "# s/cli.py\n{new_parser}\n{news}\np.add_argument('--feed', choices=FEEDS)\nNAME = '--old'"

const use_shared_parser = "import cli\ncli.p.add_argument(cli.NAME)\ncli.p.parse_args()"

test "a change to a shared file that may not happen makes a script unverified" {
  change =
    each("cli.p.add_argument('--x')", "cli.NAME = '--x'", "cli.FEEDS.pop()", "cli.p.parse_args()")
  start = each(perhaps).replace("@", each("import extra", "import cli; {change}"))
  expect outcome(
    "# s/a.py\n{start}\n{use_shared_parser}\n{shared_parser}\n# s/extra.py\nimport cli\n{change}"
  ).contains("line ")
}

test "an import that may not happen does no harm if it leaves the options alone" {
  start = each(perhaps).replace("@", "import extra")
  extra = each("{new_parser}; p.add_argument('--x')", "cli.DEBUG = True", "raise ImportError")
  expect outcome(
    "# s/a.py\n{start}\n{use_shared_parser}\n{shared_parser}\n# s/extra.py\nimport cli\n{extra}"
  ) == "--feed=news --old"
}

test "an import in a try block is followed" {
  script = each(
    "try: from cli import p\nexcept ImportError: exit()\np.add_argument('--x'); p.parse_args()",
    "try: from cli import p; p.add_argument('--x'); p.parse_args()\nexcept OSError: pass",
    "def main():\n if x: return\n from cli import p; p.add_argument('--x'); p.parse_args()\nmain()",
  )

  expect outcome("# s/a.py\n{script}\n{shared_parser}") == "--feed=news --x"
}

test "a name that either of two imports may have bound is unknown" {
  start = each(
    "try: from b import FEEDS\nexcept ImportError: from c import FEEDS",
    "try: from b import FEEDS; from c import FEEDS\nexcept ImportError: pass",
    "try: import b as m, c as m\nexcept ImportError: pass\nFEEDS = m.FEEDS",
    "from local import *\nif x: from b import FEEDS",
  )

  expect has_unknown_choices(
    "# s/a.py\n{start}\n{use_feeds}\n# s/b.py\n{news}\n# s/c.py\nFEEDS = []"
  )
}

test "a module that parses mustn't depend on a condition" {
  expect outcome("# s/a.py\nif x: import b\n# s/b.py\n{new_parser}; p.parse_args()")
    .starts_with("line 1: its options depend on")
}

test "a script may rebind a shared name, unless it's unclear who sees that" {
  rest = "cli.NAME = '--new'\nimport b\n{shared_parser}\n# s/b.py\n{use_shared_parser}"
  expect outcome("# s/a.py\nimport cli\n{rest}") == "--feed=news --new"
  expect outcome("""
    # s/a.py
    if x: import b
    import cli; cli.NAME = '--new'
    import b; cli.p.add_argument(b.NAME); cli.p.parse_args()
    # s/b.py
    from cli import NAME
    {shared_parser}
    """)
    == "line 3: a name is only known when the script runs"
}

test "a file that's imported by two names is followed unless a copy may differ" {
  files = "import cli, s.cli\n@\ncli.p.parse_args()\n{shared_parser.replace("# s/", "# lib/s/")}"
  expect outcome("# lib/s/a.py\n{files.replace("@", "")}") == "--feed=news"
  expect outcome("# lib/s/a.py\n{files.replace("@", "s.cli.p.add_argument('--x')")}")
    .starts_with("line 3: ")
}

test "an import * doesn't keep a file from being followed" {
  expect outcome("""
    # s/a.py
    from {each("tv", "tv.lists")} import FEEDS
    {use_feeds}
    # s/tv/__init__.py
    from .lists import *
    # s/tv/lists.py
    {each("", "__all__ = ['FEEDS']")}
    {news}
    """)
    == "--feed=news"
}

test "an import * leaves a name alone only if it surely doesn't take it" {
  files = "# s/a.py\n{news}\nfrom b import *\n{use_feeds}\n# s/b.py\nFEEDS = X = []"
  expect outcome("{files}\n__all__ = ['X']") == "--feed=news"
  rest = each("", "__all__ = more()", "__all__ = ['X']\nhooks.run(lambda: __all__.append('FEEDS'))")
  expect has_unknown_choices("{files}\n{rest}")
}

test "a file is still followed if nothing else that may be loaded uses it" {
  expect outcome("""
    # s/a.py
    from tv.logging import FEEDS
    {each("__import__(name)", "import far", "import logging; logging.info('x')")}
    {use_feeds}
    # lib/tv/logging.py
    {news}
    # elsewhere/far.py
    import tv.logging
    def unused(): tv.logging.FEEDS.pop()
    """)
    == "--feed=news"
}

test "a script's own package may or may not be loaded" {
  expect has_unknown_choices("""
    # tv/a.py
    from lists import FEEDS
    {use_feeds}
    # lib/lists.py
    {news}
    # tv/__init__.py
    import lists; lists.FEEDS.pop()
    """)
}

const own_options = "{new_parser}; p.add_argument('--delay', type=int); p.parse_args()"

test "following an import doesn't cost a script with its own options its verdicts" {
  (before, after, module) = each(
    ("", "import b", new_parser),
    ("import b", "b.log()", "def log(): sys._getframe(1).f_globals\ndef main(): {own_options}"),
    ("from b import log\nfrom tkinter import *", "log()", "def log(): print(sys.argv)"),
    ("import b; x = b.main.__doc__", "", "def main(): {own_options}"),
    ("import b; x = b.p.epilog", "", new_parser),
    ("try: from b import main\nexcept ImportError: pass", "", "def main(): {own_options}"),
    ("import b", "", "{new_parser}; p.add_subparsers().add_parser('x').set_defaults(delay='auto')"),
  )

  expect outcome("# s/a.py\n{before}\n{own_options}\n{after}\n# s/b.py\nimport sys\n{module}")
    == "--delay"
}

test "what a shared file surely does to a script's own options counts" {
  (module, use) = each(
    ("def check(): raise SystemExit", "b.check()"),
    ("AUTO = 'auto'", "p.set_defaults(delay=b.AUTO)"),
    ("import sys", "b.sys.argv.append('x')"),
    (
      "{new_parser}; p.set_defaults(delay='auto')",
      "p = argparse.ArgumentParser(parents=[b.p], add_help=False)",
    ),
  )

  expect outcome(
    "# s/a.py\nimport b\n{own_options.replace("p.add", "{use}; p.add")}\n# s/b.py\n{module}"
  ).contains("line ")
}

test "what one script does to a shared file never reaches another, in either order" {
  change = each(
    "cli.p.add_argument('--x')",
    "cli.NAME = '--x'",
    "cli.FEEDS.pop()",
    "hooks.run(cli)",
    "sys.path.pop()",
  )
  (_, source) = shared_parser.cut('\n')
  quiet: List<sources.SourceFile> = [
    newsroom.source_file("s/a.py", use_shared_parser),
    newsroom.source_file("s/cli.py", try source),
    newsroom.source_file("old/cli.py", ""),
  ]

  layout = each(perhaps + ["@"])
  files = quiet + [
    newsroom.source_file(
      "s/b.py",
      "import cli, sys\n{layout.replace("@", change)}\n{use_shared_parser}",
    ),
  ]
  alone = read_scripts(Sources(quiet))[0]
  expect alone.reading is :understood(_)
  expect read_scripts(Sources(if each(false, true) { files } else { files.reversed() })).has(alone)
}

test "a dynamic parser in a shared file only counts for a script that uses it" {
  change = each(
    "for name in names: q.add_argument(name)",
    "q.add_subparsers().add_parser(name).add_argument('--x')",
    "L = []; q.add_argument('--x', choices=L); L.append(name)",
  )

  shared = "{shared_parser}\nq = argparse.ArgumentParser(parents=[p], add_help=False)\n{change}"
  expect outcome("# s/a.py\n{use_shared_parser}\n{shared}") == "--feed=news --old"
  expect outcome("# s/a.py\nimport cli\n{shared}") == "no parser"
  expect outcome("# s/a.py\nimport cli; cli.q.parse_args()\n{shared}")
    .starts_with("s/cli.py line 6: ")
}

test "an unused parser counts if it may be run, or changes a parent that's used" {
  (setting, change) = each(
    ("", "q.set_defaults(delay='auto')"),
    ("conflict_handler='resolve'", "q.add_argument(name)"),
    ("", "q.add_subparsers().add_parser(name, parents=[p]).set_defaults(delay='auto')"),
    ("", "q.parse_known_args()"),
    ("", "hooks.run(q)"),
  )

  expect outcome("""
    # s/a.py
    import b; b.p.parse_args()
    # s/b.py
    {new_parser}; p.add_argument('--delay', type=int)
    q = argparse.ArgumentParser(parents=[p], add_help=False, {setting})
    {change}
    """)
    .contains("line ")
}

test "asking a module for a setting that it may lack does no harm" {
  question = each("hasattr(b, 'X')", "getattr(b, 'X', 0)", "try: from b import X\nexcept: X = 0")
  expect outcome("# s/a.py\nimport b\n{question}\nFEEDS = b.FEEDS\n{use_feeds}\n# s/b.py\n{news}")
    == "--feed=news"
}

test "a file isn't followed if Python would refuse its relative import" {
  expect has_unknown_choices(
    "# s/a.py\nfrom b import FEEDS\n{use_feeds}\n# s/b.py\nfrom . import c\n{news}\n# s/c.py"
  )
}

// The script parses its command line in place of @.
fn has_relative_import(source: Str) -> Bool {
  script = read_scripts(Sources([
    newsroom.source_file("tv/go.py", source.replace("@", "{new_parser}; p.parse_args()")),
    newsroom.source_file("tv/air/near.py", "from . import lists"),
    newsroom.source_file("tv/air/lists.py", news),
  ]))[0]

  expect script.reading is :understood(_)
  script.has_relative_import
}

test "a script's own relative import counts if it surely runs" {
  expect has_relative_import(
    each(
      "from .air.lists import FEEDS\n@",
      "from ..not_given import *\n@",
      "@\nfrom . import air",
      "def main():\n @\n from . import air\nif __name__ == '__main__': main()",
      "def run():\n 'Goes on air.'\n from . import air\n@\nrun()",
    )
  )
}

test "a relative import doesn't count if it may not run, or is another file's" {
  expect not has_relative_import(
    each(
      "import air.near\n@",
      "try: from . import air\nexcept ImportError: import air\n@",
      "if __package__: from . import air\n@",
      "if __name__ != '__main__': from . import air\n@",
      "def unused(): from . import air\n@",
      "def run(): from . import air\n@\nif input(): run()",
      "def run():\n if input(): return\n from . import air\n@\nrun()",
      "@\nexit()\nfrom . import air",
    )
  )
}
