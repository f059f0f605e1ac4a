"""The Python side of syntax.stet. It only parses a script, and never imports or runs it."""
import ast
import warnings

from stet import Constant, Expression, Function, Keyword, Module, Parameter, Statement, Step, Unparsable

# A script's invalid escapes and the like aren't this program's to report.
warnings.simplefilter("ignore")

UNKNOWN = Expression.opaque([])


def parse(source):
    try:
        tree = ast.parse(source)
        # Some syntax errors, such as a repeated keyword, only show here. The code is thrown away.
        compile(source, "script", "exec", dont_inherit=True)
        converter = Converter()
        body = converter.block(tree.body)
        return Module(body, converter.blocks, converter.nodes, converter.functions, unstable_names(tree))
    except SyntaxError as error:
        raise Unparsable(f"line {error.lineno}: {error.msg}" if error.lineno else error.msg)
    except ValueError as error:
        raise Unparsable(str(error))
    except (RecursionError, MemoryError):
        raise Unparsable("it's nested too deeply")


def unstable_names(tree):
    names = set()
    for node in ast.walk(tree):
        if isinstance(node, (ast.Global, ast.Nonlocal)):
            names.update(node.names)
        elif isinstance(node, ast.NamedExpr):
            names.add(node.target.id)
    return sorted(names)


def captured_names(pattern):
    names = (getattr(node, "name", None) or getattr(node, "rest", None) for node in ast.walk(pattern))
    return [name for name in names if name]


def annotations(function):
    parameters = (node for node in ast.iter_child_nodes(function.args) if isinstance(node, ast.arg))
    return [*(parameter.annotation for parameter in parameters), function.returns]


def append(items, item):
    items.append(item)
    return len(items) - 1


def constant(value):
    if value is None:
        return Expression.constant(Constant.null)
    if isinstance(value, bool):
        return Expression.constant(Constant.boolean(value))
    if isinstance(value, int) and -(2**63) <= value < 2**63:
        return Expression.constant(Constant.integer(value))
    if isinstance(value, str) and not any("\ud800" <= character <= "\udfff" for character in value):
        return Expression.constant(Constant.string(value))
    return UNKNOWN


class Converter:
    def __init__(self):
        self.blocks, self.nodes, self.functions = [], [], []

    def add(self, expression):
        return append(self.nodes, expression)

    def bind(self, name, value):
        return Step.assign([self.add(Expression.variable(name))], self.add(value))

    def may_evaluate(self, nodes):
        return Step.evaluate(self.add(self.opaque(nodes)))

    def block(self, nodes):
        return append(self.blocks, [Statement(node.lineno, step) for node in nodes for step in self.steps(node)])

    def steps(self, node):
        match node:
            case ast.Expr(value):
                yield Step.evaluate(self.expression(value))
            case ast.Assign(targets, value):
                yield Step.assign(self.expressions(targets), self.expression(value))
            case ast.AnnAssign(target, annotation, value):
                yield self.may_evaluate([annotation])
                if value:
                    yield Step.assign([self.expression(target)], self.expression(value))
            case ast.AugAssign(target, _, value):
                yield Step.assign([self.expression(target)], self.add(self.opaque([target, value])))
            case ast.Delete(targets):
                yield Step.assign(self.expressions(targets), self.add(UNKNOWN))
            case ast.Import(aliases):
                for alias in aliases:
                    first, *rest = alias.name.split(".")
                    if rest:
                        yield Step.evaluate(self.add(Expression.imported(alias.name)))
                    value = Expression.imported(first)
                    for field in rest if alias.asname else []:
                        value = Expression.attribute(self.add(value), field)
                    yield self.bind(alias.asname or first, value)
            case ast.ImportFrom(module, aliases, level):
                path = "." * level + (module or "")
                for alias in aliases:
                    if alias.name == "*":
                        yield Step.import_all(path)
                    else:
                        yield Step.import_from(path, alias.name, alias.asname or alias.name)
            case ast.FunctionDef() | ast.AsyncFunctionDef():
                yield self.may_evaluate(annotations(node))
                yield self.bind(node.name, self.definition(node))
            case ast.ClassDef(name, bases, keywords, body, decorators):
                parts = self.expressions(bases + keywords + decorators)
                yield self.bind(name, Expression.opaque([*parts, self.add(self.add_function([], False, body, is_class=True))]))
            case ast.Return(value):
                yield Step.leave(self.expression(value or ast.Constant(None)))
            case ast.Raise(error, cause):
                yield from map(Step.evaluate, self.expressions([error, cause]))
                yield Step.throw
            case ast.If(test, body, otherwise):
                yield Step.branch(self.expression(test), self.block(body), self.block(otherwise))
            case ast.For() | ast.AsyncFor():
                yield Step.assign([self.expression(node.target)], self.add(self.reading([node.iter])))
                yield Step.sometimes(self.block(node.body + node.orelse))
            case ast.While(test, body, otherwise):
                yield Step.sometimes(self.block([ast.Expr(test, lineno=node.lineno), *body, *otherwise]))
            case ast.With() | ast.AsyncWith():
                for item in node.items:
                    entered = self.add(self.opaque([item.context_expr]))
                    yield Step.assign(self.expressions([item.optional_vars]), entered)
                yield Step.attempt(self.block(node.body))
            case ast.Try() | ast.TryStar():
                yield Step.attempt(self.block(node.body + node.orelse))
                for handler in node.handlers:
                    yield self.may_evaluate([handler.type])
                    if handler.name:
                        yield self.bind(handler.name, UNKNOWN)
                    yield Step.sometimes(self.block(handler.body))
                yield Step.attempt(self.block(node.finalbody))
            case ast.Match(subject, cases):
                yield Step.evaluate(self.add(self.opaque([subject] + [case.guard for case in cases])))
                for case in cases:
                    yield from (self.bind(name, UNKNOWN) for name in captured_names(case.pattern))
                    yield Step.sometimes(self.block(case.body))
            case _:
                yield Step.evaluate(self.expression(node))

    def definition(self, node):
        """Calling a decorated function, a coroutine or a generator doesn't simply run its body."""
        function = self.function(node.args, node.body)
        yields = any(isinstance(inner, (ast.Yield, ast.YieldFrom)) for inner in ast.walk(node))
        if node.decorator_list or yields or isinstance(node, ast.AsyncFunctionDef):
            return Expression.opaque([*self.expressions(node.decorator_list), self.add(function)])
        return function

    def function(self, signature, body):
        ordered = signature.posonlyargs + signature.args
        variadic = [parameter for parameter in (signature.vararg, signature.kwarg) if parameter]
        defaults = [None] * (len(ordered) - len(signature.defaults)) + signature.defaults
        defaults += signature.kw_defaults + [None] * len(variadic)
        parameters = [
            Parameter(parameter.arg, default and self.expression(default))
            for parameter, default in zip(ordered + signature.kwonlyargs + variadic, defaults)
        ]
        return self.add_function(parameters, bool(variadic), body)

    def add_function(self, parameters, is_variadic, body, is_class=False):
        function = Function(parameters, is_variadic, is_class, self.block(body))
        return Expression.function(append(self.functions, function))

    def expressions(self, nodes):
        return [self.expression(node) for node in nodes if node]

    def opaque(self, nodes):
        return Expression.opaque(self.expressions(nodes))

    def reading(self, nodes):
        return Expression.reading(self.expressions(nodes))

    def expression(self, node):
        return self.add(self.convert(node))

    def convert(self, node):
        match node:
            case ast.Constant(value):
                return constant(value)
            case ast.UnaryOp(ast.USub(), ast.Constant(int(value))):
                return constant(-value)
            case ast.Name(name):
                return Expression.variable(name)
            case ast.Attribute(owner, field):
                return Expression.attribute(self.expression(owner), field)
            case ast.Subscript(owner, ast.Constant(int()) | ast.Slice(ast.Constant(int()), None, None)):
                return Expression.item(self.expression(owner), ast.unparse(node.slice))
            case ast.Call():
                return self.call(node)
            case ast.List(items) | ast.Tuple(items) | ast.Set(items):
                return Expression.collection(self.expressions(items), [])
            case ast.Dict(keys, values) if None not in keys:
                return Expression.collection(self.expressions(keys), self.expressions(values))
            case ast.Compare(left, [ast.Eq() | ast.Is()], [right]):
                return Expression.equals(*self.expressions([left, right]))
            case ast.Compare(left, [ast.NotEq() | ast.IsNot()], [right]):
                return Expression.negation(self.add(Expression.equals(*self.expressions([left, right]))))
            case ast.UnaryOp(ast.Not(), operand):
                return Expression.negation(self.expression(operand))
            case ast.BoolOp(ast.Or(), [first, second]):
                return Expression.either(*self.expressions([first, second]))
            case ast.IfExp(test, yes, no):
                return Expression.choice(*self.expressions([test, yes, no]))
            case ast.Lambda(signature, body):
                return self.function(signature, [ast.Return(body, lineno=node.lineno)])
            case ast.Starred(target, ast.Store()):
                return self.convert(target)
            case ast.comprehension(_, source, conditions):
                return self.reading([source, *conditions])
            case ast.Subscript() | ast.BinOp() | ast.Compare() | ast.FormattedValue() | ast.Starred():
                return self.reading(ast.iter_child_nodes(node))
            case _:
                return self.opaque(ast.iter_child_nodes(node))

    def call(self, node):
        plain = [argument for argument in node.args if not isinstance(argument, ast.Starred)]
        spread = [Keyword(None, self.expression(argument)) for argument in node.args if argument not in plain]
        keywords = [Keyword(keyword.arg, self.expression(keyword.value)) for keyword in node.keywords]
        return Expression.call(self.expression(node.func), self.expressions(plain), spread + keywords)
