import ./newsroom

// Reads the first of these files, with lib as a --lib. Each begins with a line such as "# s/a.py".
// Returns its options and their choices, or else why it's unverified.
fn outcome(files: Str) -> Text {
  given = "\n{files}".split_text("\n# ").list()[1..].map(file => {
    (path, source) = file.cut('\n')
    newsroom.source_file(path, source else "")
  })

  match read_scripts(Sources(given, ["/lib"]))[0].reading {
    :understood(parser) => parser.options[1..]
      .map(option => match option.accepts {
        :text_in(choices) => "{option.name()}={choices.join("|")}"
        else => option.name()
      })
      .join(" ")
    :unverified(reason) => reason
    :no_parser | :unreadable => "no parser"
  }
}

const new_parser = "import argparse; p = argparse.ArgumentParser()"
const use_feeds = "{new_parser}; p.add_argument('--feed', choices=FEEDS); p.parse_args()"
const news = "FEEDS = ['news']"

fn has_unknown_choices(files: Str) -> Bool {
  outcome(files).ends_with("choices= is only known when the script runs")
}

test "every form of import is followed" {
  statement = each(
    "from tv.air.lists import FEEDS",
    "from tv.air.lists import FEEDS as F; FEEDS = F",
    "import tv.air.lists; FEEDS = tv.air.lists.FEEDS",
    "import tv.air.lists as l; FEEDS = l.FEEDS",
    "from tv.air import lists; FEEDS = lists.FEEDS",
    "from tv.air.near import FEEDS",
    "from tv.web.far import FEEDS",
    "def get():\n from tv.air.lists import FEEDS\n return FEEDS\nFEEDS = get()",
  )

  folder = each("s", "lib")
  expect outcome("""
    # s/a.py
    {statement}
    {use_feeds}
    # {folder}/tv/air/lists.py
    {news}
    # {folder}/tv/air/near.py
    from . import lists
    FEEDS = lists.FEEDS
    # {folder}/tv/web/far.py
    from ..air.lists import FEEDS
    # {folder}/tv/{each("other", "__init__", "air/__init__")}.py
    """)
    == "--feed=news"
}

test "a script's relative import starts from its own folder" {
  expect outcome("""
    # east/tv/jobs/a.py
    from {each("..lists", "..")} import FEEDS
    {use_feeds}
    # east/tv/__init__.py
    from .lists import FEEDS
    # east/tv/lists.py
    {news}
    # west/tv/lists.py
    """)
    == "--feed=news"
}

test "a file is loaded once, keeps its own names and skips its __main__ block" {
  expect outcome("""
    # s/a.py
    import extra, cli, extra as again
    NAME = '--mine'
    cli.parse_args()
    # s/extra.py
    from cli import p
    p.add_argument('--extra')
    # s/cli.py
    {new_parser}
    NAME = '--shared'
    def parse_args(): p.add_argument(NAME); return p.parse_args()
    def unused(): p.parse_known_args()
    if __name__ == '__main__': unused()
    """)
    == "--extra --shared"
}

test "a reason names the file that its line is in" {
  (body, reason) = each(
    ("for x in y: p.add_argument(x)", "its options depend on a loop"),
    ("raise SystemExit", "it exits before"),
    ("p.add_argument('--x', choices=FEEDS)", "choices="),
    ("import __main__; __main__.p.add_argument('--x')", "the checker can't follow code"),
  )

  expect outcome("""
    # s/a.py
    {new_parser}
    import cli
    cli.add(p)
    cli.FEEDS.pop()
    p.parse_args()
    # lib/cli.py
    def add(p):
      {body}
    {news}
    """)
    .starts_with("lib/cli.py line 2: {reason}")
}

test "a second parse counts in whichever file" {
  second = each("def job(): p.parse_args()", "def job(): cli.run(argparse.ArgumentParser())")
  expect outcome("# s/a.py\nimport b\nb.job()\n# s/b.py\n{new_parser}\np.parse_args()\n{second}")
    == "s/b.py line 3: it may parse the command line a second time"
}

test "a file isn't followed if code that can't be followed may change it" {
  change = each(
    "plugins.configure(lists)",
    "setattr(lists, name, [])",
    "lists.__dict__.update(more)",
    "import importlib; importlib.import_module('lists').FEEDS.pop()",
    "import far",
    "from lists import GONE",
  )

  expect has_unknown_choices("""
    # s/a.py
    import lists
    {change}
    FEEDS = lists.FEEDS
    {use_feeds}
    # s/lists.py
    {news}
    # elsewhere/far.py
    import lists
    lists.FEEDS.append('sport')
    """)
}

test "a given file doesn't stand in for a module that Python already has" {
  expect has_unknown_choices("# s/a.py\nfrom site import FEEDS\n{use_feeds}\n# s/site.py\n{news}")
}

test "a circle of imports is followed unless it takes a name too early" {
  start = "# s/a.py\nfrom b import FEEDS\n{use_feeds}\n# s/b.py\nimport c\n{news}\n# s/c.py"
  expect outcome("{start}\nimport b") == "--feed=news"
  expect has_unknown_choices("{start}\nfrom b import FEEDS")
}

const lists_beside = "# s/lists.py\n{news}\n# lib/paths.py\nimport sys; sys.path.reverse()\n# far/away.py\nimport paths"

test "once sys.path may have changed, a match is followed only if it has no rival" {
  change = each(
    "sys.path.insert(0, 'x')",
    "sys.path[:0] = ['x']",
    "sys.path[0] = 'x'",
    "sys.path = ['x']",
    "from sys import path; path += ['x']",
    "import site; site.addsitedir('x')",
    "import paths",
    "import away",
    "def add(): sys.path.insert(0, 'x')\nif x: add()",
    "class Job:\n def run(self): sys.path.insert(0, 'x')\nJob().run()",
  )

  files = "# s/a.py\nimport sys\n{change}\nfrom lists import FEEDS\n{use_feeds}\n{lists_beside}"
  expect outcome(files) == "--feed=news"
  expect has_unknown_choices("{files}\n# {each("lib/lists", "x/lists", "x/lists/__init__")}.py")
}

test "a rival doesn't matter if sys.path is only read, or is changed afterwards" {
  start = each(
    "print(sys.path, sys.path[0])\nfrom lists import FEEDS",
    "from lists import FEEDS\nimport paths",
    "import lists, paths\nfrom lists import FEEDS",
    "def add(): sys.path.insert(0, 'x')\nfrom lists import FEEDS\nif x: add()",
  )

  expect outcome("# s/a.py\nimport sys\n{start}\n{use_feeds}\n{lists_beside}\n# lib/lists.py")
    == "--feed=news"
}

test "a script in a package follows a match only if it has no rival" {
  files = "# s/a.py\nfrom lists import FEEDS\n{use_feeds}\n{lists_beside}\n# s/__init__.py"
  expect outcome(files) == "--feed=news"
  expect has_unknown_choices("{files}\n# lib/lists.py")
}
