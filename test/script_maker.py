"""Makes random scripts, written in the ways that people write them, and plausible commands for them."""
import itertools
import random
import shlex
import sys

OPTIONS = ["-c", "-f", "-v", "-1", "-fast", "--channel", "--charset", "--force", "--force-all", "--delay"]
SECOND_NAMES = ["-d", "-q", "--chain", "--feed"]
SUBCOMMANDS = ["start", "stop", "status"]
VALUES = ["news", "sport", "4", "4", "07", "-1", "-2.5", "1_0", "a b", "-x y", "", "-", "spotr"]
ODD_WORDS = ["--", "--ch", "--f", "--chanel", "--no-force", "-fv", "-vc4", "-fa", "--nope", "strat"]
CHOICES = ["['news', 'sport']", "('news', 'sport')", "{'news': 1, 'sport': 2}", "sorted({'sport', 'news'})"]
FLAGS = ["'store_true'", "'count'", "argparse.BooleanOptionalAction"]
HELP_TEXTS = ["'what it does'", "'what it does'", "''", "None", "argparse.SUPPRESS"]
IMPORTS = {
    "argparse.ArgumentParser": [],
    "ap.ArgumentParser": ["import argparse as ap"],
    "Parser": ["from argparse import ArgumentParser as Parser"],
}
rng = random.Random(sys.argv[1] if len(sys.argv) > 1 else "1")


def chance(probability):
    return rng.random() < probability


def indented(lines):
    return [f"    {line}" for line in lines]


def spelled(keywords):
    return [f"{label}={value}" for label, value in keywords.items()]


class Script:
    """`top` has the module's constants and helpers, and `body` builds the parser named p."""

    def __init__(self):
        self.indirection = rng.choice([0, 0.15, 0.4])  # At 0, it's flat and all its values are literals.
        self.constructor = rng.choice(list(IMPORTS))
        self.top, self.body = ["import argparse, sys", *IMPORTS[self.constructor]], []
        self.parsers, self.subparsers = [], []  # The variables that hold them.
        self.numbers = itertools.count()
        self.make_words = self.define("p", self.constructor, [], 0)

    def new_name(self, stem):
        return f"{stem}{next(self.numbers)}"

    def indirect(self, literal):
        """Returns an expression with the literal's value."""
        if not chance(self.indirection):
            return literal
        name, inner = self.new_name("VALUE"), self.indirect(literal)
        self.top += rng.choice([
            [f"{name} = {inner}"],
            [f"{name} = 'outdated'", f"{name}: object = {inner}"],
            [f"{name} = None or {inner}"],
            ["LEGACY = False", f"{name} = 'outdated' if LEGACY else {inner}"],
            ["SITE = 'east'", f"if SITE != 'west': {name} = {inner}", f"else: {name} = 'outdated'"],
            [f"def get_{name}(value={inner}): return value", f"{name} = get_{name}()"],
        ])
        return name

    def call(self, owner, method, arguments, keywords):
        """Returns an expression that calls the method, perhaps through a helper function."""
        arguments = [self.indirect(argument) for argument in arguments]
        keywords = {label: self.indirect(value) for label, value in keywords.items()}
        if not chance(self.indirection):
            return f"{owner}.{method}({', '.join(arguments + spelled(keywords))})"

        helper, given, parameters = self.new_name("helper"), {}, {}
        for label in rng.sample(list(keywords), rng.randint(0, len(keywords))):
            if chance(0.5):
                parameters[f"{label}_"] = keywords[label]
            else:
                parameters[f"{label}_"], given[f"{label}_"] = "'overridden'", keywords[label]
            keywords[label] = f"{label}_"
        # The helper's own p hides the script's.
        inner = f"p.{method}({', '.join(arguments + spelled(keywords))})"
        signature = ", ".join(["p", *spelled(parameters)])
        rng.choice([self.top, self.body]).append(
            rng.choice([f"def {helper}({signature}): return {inner}", f"{helper} = lambda {signature}: {inner}"])
        )
        return f"{helper}({', '.join([owner, *spelled(given)])})"

    def define(self, parser, owner, names, depth, aliases=()):
        """Builds a parser, and returns a function that makes plausible words for it."""
        options = [[name] for name in rng.sample(OPTIONS, rng.randint(0, 4))]
        for option, second in zip(options, rng.sample(SECOND_NAMES, len(options))):
            if chance(0.3):
                option.insert(rng.randint(0, 1), second)

        makers, parents = [], []
        while len(parents) < 2 and chance(self.indirection):
            parents.append(self.new_name("parent"))
            self.body.append(f"{parents[-1]} = {self.constructor}(add_help=False)")
            count = rng.randint(0, len(options))
            makers += self.add_options(parents[-1], options[:count])
            makers += self.add_positionals(parents[-1], [None] if chance(0.2) else [])
            options = options[count:]

        settings = {"allow_abbrev": str(chance(0.8))}
        settings |= {"parents": f"[{', '.join(parents)}]"} if parents else {}
        settings |= {"aliases": self.indirect(repr(aliases))} if aliases else {}
        self.body.append(f"{parser} = {owner}({', '.join(names + spelled(settings))})")
        self.parsers.append(parser)
        for parent in parents:
            self.body.append(f"{parent}.add_argument('--too-late', required=True)")
        makers += self.add_options(parser, options)

        has_children = depth < 2 and chance(0.4)
        shapes = rng.choices([None, None, 2, "?", "*", "+"], k=rng.choice([0, 0, 1, 1, 2, 3]))
        if not has_children and chance(0.1):
            shapes.append("...")
        makers += self.add_positionals(parser, shapes)
        children = self.add_subcommands(parser, depth) if has_children else {}

        def make_words():
            words = [word for maker in rng.sample(makers, len(makers)) for word in maker()]
            if children and chance(0.9):
                name = rng.choice(list(children))
                words += [name, *children[name]()]
            return words

        return make_words

    def add_argument(self, owner, names, keywords):
        self.body.append(self.call(owner, "add_argument", map(repr, names), keywords))
        if chance(self.indirection / 4):
            guard = rng.choice(["if False", "if __name__ == 'tests'", "def unused()"])
            self.body.append(f"{guard}: {owner}.add_argument('--never', required=True)")

    def add_options(self, parser, options):
        if chance(self.indirection):
            self.body.append(f"section = {parser}.add_argument_group('More')")
            parser = "section"
        grouped = options[:2] if len(options) > 1 and chance(0.4) else []
        if grouped:
            group = self.call(parser, "add_mutually_exclusive_group", [], {"required": str(chance(0.4))})
            self.body.append(f"group = {group}")

        makers = []
        for names in options:
            nargs = rng.choice([0, 0, 0, None, None, None, 1, 2, "?", "*", "+", "..."])
            keywords = {"action": rng.choice(FLAGS)} if nargs == 0 else value_keywords(nargs)
            keywords |= {"const": "4"} if nargs == "?" else {}
            keywords |= {"help": rng.choice(HELP_TEXTS)} if chance(0.4) else {}
            keywords["required"] = str(names not in grouped and chance(0.15))
            self.add_argument("group" if names in grouped else parser, names, keywords)
            makers.append(lambda names=names, nargs=nargs: option_words(rng.choice(names), nargs))
        return makers

    def add_positionals(self, parser, shapes):
        for nargs in shapes:
            self.add_argument(parser, [self.new_name("item")], value_keywords(nargs))
        return [lambda nargs=nargs: values(nargs) for nargs in shapes]

    def add_subcommands(self, parser, depth):
        is_required, is_set_later = str(chance(0.6)), chance(self.indirection)
        keywords = {"dest": repr(parser)} | ({} if is_set_later else {"required": is_required})
        self.body.append(f"{parser}_sub = {self.call(parser, 'add_subparsers', [], keywords)}")
        self.subparsers.append(f"{parser}_sub")
        if is_set_later:
            self.body.append(f"{parser}_sub.required = {self.indirect(is_required)}")

        children = {}
        for name in rng.sample(SUBCOMMANDS, 2):
            aliases = [name[:4] + "!", name.upper()][: rng.choice([0, 0, 1, 2])]
            names = [self.indirect(repr(name))]
            make_words = self.define(f"{parser}_{name}", f"{parser}_sub.add_parser", names, depth + 1, aliases)
            children |= dict.fromkeys([name, *aliases], make_words)
        return children

    def source(self, after_parsing=()):
        def parse(words=""):
            return [f"args = p.parse_args({words})", *after_parsing]

        start = 'if __name__ == "__main__":'
        layouts = [
            [*self.body, *parse()],
            [start, *indented(self.body + parse("sys.argv[1:]"))],
            ["try:", *indented(self.body + parse()), "except KeyboardInterrupt: pass"],
            ["def main(argv=None):", *indented(self.body + parse("argv")), f"{start} sys.exit(main())"],
        ]
        if not after_parsing:
            layouts.append(["def build():", *indented([*self.body, "return p"]), "build().parse_args()"])
        return "\n".join(self.top + (rng.choice(layouts) if self.indirection else layouts[0])) + "\n"

    def command(self, name):
        words = self.make_words()
        if chance(0.35):
            words.insert(rng.randint(0, len(words)), rng.choice(ODD_WORDS + OPTIONS + VALUES))
        return shlex.join([f"./{name}", *words])


def value_keywords(nargs):
    kinds = [{"type": "int"}, {"type": "float"}, {"type": "int", "choices": "range(1, 8)"}]
    return {"nargs": repr(nargs)} | rng.choice([{}, {}, {}, {"choices": rng.choice(CHOICES)}, *kinds])


def values(nargs):
    return rng.choices(VALUES, k=rng.randint(0, 2) if isinstance(nargs, str) else 1 if nargs is None else nargs)


def option_words(name, nargs):
    if chance(0.4):
        return []
    typed = name[: rng.randint(2, len(name))] if chance(0.3) else name
    given = values(nargs)
    if len(given) == 1 and chance(0.3):
        return [typed + rng.choice(["=", "=", ""]) + given[0]]
    return [typed, *given]
