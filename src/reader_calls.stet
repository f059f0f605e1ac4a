// How the reader follows a call: into argparse, a builtin or one of the script's own functions.
part of reader

// These add nothing to a parser, so it doesn't matter whether they run.
fn is_harmless_member(name: Str) -> Bool {
  name is "set_defaults" | "get_default" | "error" | "exit" | "prog" | "description" | "usage"
    or name is "print_help" | "print_usage" | "format_help" | "format_usage"
}

fn is_parsing_method(name: Str) -> Bool {
  name is "parse_args" | "parse_known_args" | "parse_intermixed_args"
    | "parse_known_intermixed_args"
}

// The keyword that stands for *arguments and **keywords.
const spread = "*"

fn Reader.evaluate_call(
  edit self,
  callee: ExpressionId,
  arguments: [ExpressionId],
  keywords: [Keyword],
) -> Value {
  tree = @tree_of(@cursor.scope)
  :attribute(expression, method) = tree.expressions[callee] else {
    function = @evaluate(callee)
    return @call_value(function, @evaluate_arguments(arguments, keywords))
  }

  owner = @evaluate(expression)
  if owner is :module(module) {
    function = @member(module, method)
    if function is :function(_) or not is_parsing_method(method) {
      return @call_value(function, @evaluate_arguments(arguments, keywords))
    }
  }

  call = @evaluate_arguments(arguments, keywords)
  match (owner, method) {
    (:object(object), _) => @call_argparse(object, method, call)
    _ if is_parsing_method(method) => {
      fail if @argparse.parsed is none {
        unsupported("where this parser comes from")
      } else {
        parses_again()
      }
    }
    (:collection(_, _), "keys") => owner
    (:collection(_, _), "get" | "items" | "values" | "index" | "count") => {
      @lose_contents(owner)
      @call_value(:unknown, call)
    }
    (:constant(_), _) => @only_read(call)
    else => @call_value(@field_of(owner, method), call)
  }
}

fn Reader.evaluate_arguments(edit self, arguments: [ExpressionId], keywords: [Keyword]) -> Call {
  var call = Call { arguments: arguments.map(id => @evaluate(id)) }
  for keyword in keywords {
    value = @evaluate(keyword.value)
    if keyword.label is some(label) {
      call.keywords[label] = value
    } else {
      @lose_contents(value)
      call.keywords[spread] = :unknown
    }
  }

  call
}

fn Reader.call_value(edit self, callee: Value, call: Call) -> Value {
  if callee is :named("sys.exit" | "os._exit" | "exit" | "quit") { @stop() }
  followed: Value? = match callee {
    :named("argparse.ArgumentParser") => {
      @require_certain(call)
      Value.object(:parser(@argparse.drafts.create(call)))
    }
    :named("exec" | "eval" | "globals") => fail unsupported("exec, eval or globals")
    :named("argparse.FileType") => Value.named("open")
    :named(name) if call.keywords.is_empty() => @call_builtin(name, call)
    :function(closure) => @follow(@closures[closure], call)
    else => none
  }

  if followed is some(value) { return value }
  @lose(callee)
  for value in call.arguments + call.keywords.values() { @lose(value) }
  :unknown
}

fn Reader.call_builtin(edit self, name: Str, call: Call) -> Value? {
  match (name, call.arguments[..]) {
    ("range", [:constant(:integer(stop))]) => Value.range(0, stop)
    ("range", [:constant(:integer(start)), :constant(:integer(stop))]) => Value.range(start, stop)
    ("list" | "tuple" | "set" | "frozenset" | "sorted", [:collection(_, _)]) => call.arguments[0]
    ("len", _) => Value.unknown
    ("hasattr", [:module(_), _]) => Value.unknown
    ("getattr", [:module(module), :constant(:string(field)), ..]) => {
      @lose(@member(module, field))
      for fallback in call.arguments[2..] { @lose(fallback) }
      Value.unknown
    }
    ("setattr", [owner, :constant(:string(field)), value]) => {
      @set_field(owner, field, value)
      Value.unknown
    }
    ("__import__" | "importlib.import_module", [:constant(:string(path)), ..]) =>
      @import_unfollowed(path)
    ("locals" | "vars", []) => {
      // At a file's top level, it shows later variables too.
      if @scopes[@cursor.scope].parent is none { @lost.exposed_at = @cursor.place }
      for value in @scopes[@cursor.scope].variables.values() { @lose(value) }
      Value.unknown
    }
    ("str" | "print" | "enumerate", _) => @only_read(call)
    else => none
  }
}

fn Reader.only_read(edit self, call: Call) -> Value {
  for value in call.arguments + call.keywords.values() { @lose_contents(value) }
  :unknown
}

// Calls can double with each layer of helpers. Past this many, each function is read just once, as
// one that's lost.
const max_followed_calls = 100_000

// Returns none if the call can't be followed.
fn Reader.follow(edit self, closure: Closure, call: Call) -> Value? {
  tree = @tree_of(closure.scope)
  function = tree.functions[closure.function]
  key = (@scopes[closure.scope].module, closure.function)
  if @argparse.parsed is not none { @note_first_imports(closure) }
  if @cursor.is_uncertain or @argparse.parsed is not none or @cursor.running_calls.has(key) {
    return none
  }

  if @scopes.size > max_followed_calls { return none }
  variables = try bind_parameters(function, closure.defaults, call)
  caller = @cursor.bookmark()
  outer_returns = replace(edit @cursor.returned, [])

  @enter(closure, variables)
  @cursor.running_calls.push(key)
  if not @run_block(function.body) { @cursor.returned.push(:constant(:null)) }
  _ = @cursor.running_calls.pop()

  value = @merge(replace(edit @cursor.returned, outer_returns))
  @go_back(caller)
  value
}

fn bind_parameters(function: syntax.Function, defaults: [Value?], call: Call) -> Map<Text, Value>? {
  if function.is_variadic or call.keywords.has(spread) { return none }
  var variables = Map<Text, Value>()
  for at, parameter in function.parameters {
    given: Value? = call.arguments.get(at) else call.keywords.get(parameter.label)
    variables[parameter.label] = try (given else defaults[at])
  }

  variables
}

fn Reader.call_argparse(edit self, object: Object, method: Str, call: Call) -> Value {
  @argparse.kept.append(call.keywords.values())
  if method == "set_defaults" { @argparse.drafts.set_defaults(object.draft(), call) }
  if method is "error" | "exit" { @stop() }
  if is_harmless_member(method) { return :unknown }
  if object is :parser(draft) and method == "parse_args" {
    @require_certain(call)
    words: Value? = call.arguments.first() else call.keywords.get("args")
    if words is not (none | some(:constant(:null) | :named("sys.argv[1:]"))) {
      fail definitions.computed("the list that's given to parse_args")
    }

    @settle(draft)
    return :unknown
  }

  @define(object, method, call) catch failure {
    // A shared file may build a parser that this script never uses.
    draft = object.draft() else fail failure
    if @cursor.running_loads == 0 or @is_late() or not @argparse.drafts.only_extends(method, call) {
      fail failure
    }

    if not @sharing.flaws.has(draft) {
      @sharing.flaws[draft] = Flaw { place: @cursor.place, failure }
    }

    if call.get("parents") is some(parents) { @lose(parents) }
    Value.unknown
  }
}

fn Reader.define(edit self, object: Object, method: Str, call: Call) -> Value {
  @require_certain(call)
  @require_changeable(object)
  for label in ["choices", "aliases", "parents"] {
    if call.get(label) is some(:collection(id, _)) {
      @argparse.relied_on.get_or_insert(id, [])
        .push(Use { label, place: @cursor.place, draft: object.draft() })
    }
  }

  :object(@argparse.drafts.define(object, method, call))
}

fn Reader.require_certain(self, call: Call) {
  if @argparse.parsed is not none { fail parses_again() }
  if call.keywords.has(spread) { fail definitions.computed("what * or ** passes to argparse") }
  if @cursor.is_uncertain { fail may_not_run() }
}

fn Reader.require_changeable(edit self, object: Object) {
  if @argparse.parsed is not none { fail parses_again() }
  if @cursor.is_uncertain { fail may_not_run() }
  draft = object.draft() else return
  if @cursor.cutoffs.last() is some(count) and draft < count { fail may_not_run() }
  if @sharing.drafts.has(draft) { @note_shared_change() }
}

fn may_not_run() -> Unverifiable {
  Unverifiable {
    reason: "its options depend on a loop, a condition or other code that may not run",
  }
}

fn parser_escapes() -> Unverifiable {
  Unverifiable { reason: "the parser reaches code that may change it" }
}

fn parses_again() -> Unverifiable {
  Unverifiable { reason: "it may parse the command line a second time" }
}
