// Reconstructs a script's parser by following its syntax tree as far as parse_args. The rest is
// read too, in case it parses the command line again.
//
// Most values are simply unknown. What keeps the answer sound is `lose`, which is told of every
// value that goes where it can't be followed. If a parser does, the script is unverified.
import ./definitions { Call, Object, Unverifiable, Value, unsupported }
import ./drafts { Drafts }
import ./file_paths { file_name, folder_of }
import ./interface { Parser }
import ./sources { ImportTarget, Sources }
import ./syntax { BlockId, ExpressionId, Keyword, Module, Step, Unparsable }

part reader_calls, reader_imports, reader_state

pub type Reading =
  | understood(Parser)
  | unverified(reason: Text)
  | no_parser
  | unreadable  // It has no extension, so it may not be a script at all.

pub const why_unreadable = "may not be read, or is a link that leads out of its folder"

// An import that isn't followed. `is_late` says that the command line has been parsed by then.
pub data Import { path: Text, is_used: Bool, is_late: Bool }

// What a file and the imports that were followed do, whatever the other imports may add.
pub data Study {
  reading: Reading,
  is_precaution: Bool = false,  // It's unverified for what some code may do, and not what it does.
  imports: Set<Import> = Set(),
  followed: Map<Size, ImportTarget> = Map(),  // By their files.
  has_member: Bool = false,                   // The module may have the member that's used.
  changes_path: Bool = false,
  loads_any_file: Bool = false,       // It imports by a computed name or path before it has parsed.
  has_relative_import: Bool = false,  // One of the file's own surely runs.
  restrictions: Restrictions,
}

pub fn study_script(edit sources: Sources, file: Size, restrictions: Restrictions) -> Study {
  study(edit sources, file, none, restrictions)
}

// The reading is :no_parser if importing that member leaves the command line alone.
pub fn study_module(edit sources: Sources, file: Size, member: Import) -> Study {
  study(edit sources, file, member, Restrictions { follows_nothing: true })
}

fn study(
  edit sources: Sources,
  file: Size,
  take imported_for: Import?,
  take restrictions: Restrictions,
) -> Study {
  tree = sources.tree(ImportTarget { file }) catch e {
    return Study { reading: :unverified("Python can't parse it: {e.reason}"), restrictions }
  }

  var reader = Reader { sources: replace(edit sources, Sources([])), imported_for, restrictions }
  reader.enter_script(file, tree)
  var is_precaution = false
  reading = reader.find_parser() catch e {
    is_precaution = reader.is_late() or reader.lost.being_read is not none or e == parser_escapes()
    Reading.unverified("{reader.describe_place()}: {e.reason}")
  }

  swap(edit sources, edit reader.sources)
  Study {
    reading,
    is_precaution,
    imports: reader.imports.unfollowed,
    followed: Map.of_pairs(
      reader.imports.loaded.filter_map((found, _) => found.file.map(each => (each, found)))
    ),
    has_member: reader.has_member(),
    changes_path: reader.imports.has_changed_path,
    loads_any_file: reader.imports.loads_any_file,
    has_relative_import: reader.imports.has_relative,
    restrictions: reader.restrictions,
  }
}

fn Reader.module(self) -> Size { @scopes[@cursor.scope].module }

fn Reader.tree_of(self, scope: Size) -> Frozen<Module> { @modules[@scopes[scope].module].tree }

fn Reader.describe_place(self) -> Text {
  if @cursor.place.module == the_script { return "line {@cursor.place.line}" }
  file = @modules[@cursor.place.module].found.file else panic("only a file has lines")
  "{@sources.files[file].path} line {@cursor.place.line}"
}

fn Reader.find_parser(edit self) -> Reading fails Unverifiable {
  _ = @run_block(@tree_of(@cursor.scope).body)
  if @argparse.parsed is not none {
    for value in replace(edit @argparse.kept, []) { @lose(value) }
  }

  if copy @imported_for is some(member) and member.is_used {
    for name, value in copy @scopes[0].variables {
      if member.path.is_empty() or member.path == name { @lose(value) }
    }
  }

  @run_lost_closures()
  if @imported_for is not none and not @is_late() { @require_unexposed() }
  draft = @argparse.parsed else return :no_parser
  if @lost.exposed_at is not none {
    for module in 0..@modules.size { @lose_module(module) }
    @run_lost_closures()
  }

  :understood(@argparse.drafts.finish(draft))
}

fn Reader.has_member(self) -> Bool {
  @imported_for is some(member)
    and member.is_used
    and (member.path.is_empty() or @scopes[0].may_have(member.path))
}

// The script calls parse_args, so by now nothing may be left in doubt about the parser.
fn Reader.settle(edit self, draft: Size) {
  @run_lost_closures()
  parts = @argparse.drafts.parts_of(draft)
  unused = @sharing.drafts.difference(parts)
  for flawed, flaw in @sharing.flaws {
    if not parts.has(flawed) { continue }
    @cursor.place = flaw.place
    fail flaw.failure
  }

  if @cursor.stopped_at is some(place) {
    @cursor.place = place
    fail Unverifiable { reason: "it exits before it parses the command line" }
  }

  @require_unexposed()
  for id, uses in @argparse.relied_on {
    if not @lost.collections.has(id) { continue }
    use = uses.last_where(each => not (each.draft is some(user) and unused.has(user))) else continue
    @cursor.place = use.place
    fail definitions.computed("{use.label}=")
  }

  @distrust_changed_modules()
  @argparse.drafts.check_outer_defaults(unused)
  @argparse.parsed = draft
}

fn Reader.require_unexposed(edit self) {
  @cursor.place = @lost.exposed_at else return
  fail unsupported("code that looks up the script's own variables")
}

fn Reader.is_late(self) -> Bool {
  @argparse.parsed is not none or @imported_for?.is_late == true
}

// Whether this code runs exactly once, if the script gets as far as what comes after it.
fn Reader.is_sure(self) -> Bool { not @cursor.is_uncertain and @cursor.cutoffs.is_empty() }

// Anything may have called these by now, so see what they could have changed.
fn Reader.run_lost_closures(edit self) {
  caller = @cursor.bookmark()
  outer_returns = replace(edit @cursor.returned, [])
  var done = 0
  while done < @lost.closures.size {
    @lost.being_read = @lost.closures[done]
    closure = @closures[@lost.closures[done]]
    tree = @tree_of(closure.scope)
    function = tree.functions[closure.function]
    for default in closure.defaults {
      if default is some(value) { @lose(value) }
    }

    @enter(closure, Map.of(function.parameters, parameter => (parameter.label, Value.unknown)))
    @run_uncertain(function.body)
    done += 1
  }

  @lost.being_read = none
  @cursor.returned = outer_returns
  @go_back(caller)
}

fn Reader.enter(edit self, closure: Closure, take variables: Map<Text, Value>) {
  @cursor.scope = @scopes.size
  is_class = @tree_of(closure.scope).functions[closure.function].is_class
  @scopes.push(Scope {
    module: @scopes[closure.scope].module,
    variables,
    parent: closure.scope,
    is_class,
  })
}

fn Reader.lose(edit self, value: Value) fails Unverifiable {
  match value {
    :object(object) => @lose_object(object)
    :named(path) => @lose_named(path)
    :module(module) => @lose_module(module)
    :function(closure) => @lose_closure(closure)
    :collection(id, items) => {
      @lost.collections.add(id)
      for item in items { @lose(item) }
    }
    :unknown | :constant(_) | :range(_, _) => {}
  }
}

fn Reader.lose_closure(edit self, closure: Size) {
  since = @earliest_module_count()
  if @lost.since.get(closure) is some(known) and known <= since { return }
  @lost.since[closure] = since
  @lost.closures.push(closure)
}

fn Reader.lose_named(edit self, path: Str) {
  if steers_imports(path) { @change_path() }
  if loads_files(path) and not @is_late() { @imports.loads_any_file = true }
  if @imports.roots.has(path.cut('.').0) {
    @imports.unfollowed.add(Import { path, is_used: true, is_late: @is_late() })
  }

  if path.starts_with("sys.argv") and not @is_late() { fail unsupported("its own use of sys.argv") }

  if path.starts_with("sys.modules")
      or path.cut('.').0 is "__main__" | "exec" | "eval" | "globals" {
    @lost.exposed_at = @cursor.place
  }
}

// Once a parser has done its job it may go anywhere, but one that's still unused may be run there.
fn Reader.lose_object(self, object: Object) {
  parsed = @argparse.parsed else fail parser_escapes()
  if object is :parser(draft)
      and draft != parsed
      and not @argparse.drafts.is_part_of_another(draft) {
    fail parses_again()
  }
}

// For an operation that only reads: a collection stays as it is, though its items get out.
fn Reader.lose_contents(edit self, value: Value) {
  if value is :named("sys.path") { return }
  :collection(_, items) = value else return @lose(value)
  for item in items { @lose(item) }
}

// The value of something that may be any of these.
fn Reader.merge(edit self, values: [Value]) -> Value {
  if values.all(value => value == values[0]) { return values[0] }
  for value in values { @lose(value) }
  :unknown
}

// Returns whether the block surely leaves its function.
fn Reader.run_block(edit self, block: BlockId) -> Bool fails Unverifiable {
  tree = @tree_of(@cursor.scope)
  for statement in tree.blocks[block] {
    @cursor.place = Place { module: @module(), line: statement.line }
    if @run_step(statement.step) { return true }
  }

  false
}

fn Reader.run_step(edit self, step: Step) -> Bool {
  match step {
    :evaluate(expression) => _ = @evaluate(expression)
    :assign(targets, expression) => {
      value = @evaluate(expression)
      for target in targets { @assign(target, value) }
    }
    :import_from(path, member, alias) => @bind(alias, @import_from(path, member), is_import: true)
    :import_all(path) => @import_all(path)
    :branch(condition, yes, no) => {
      if @decide(@evaluate(condition)) is some(is_met) {
        return @run_block(if is_met { yes } else { no })
      }

      @run_uncertain(yes)
      @run_uncertain(no)
    }
    :attempt(block) => @run_attempt(block)
    :sometimes(block) => @run_uncertain(block)
    :throw => @stop()
    :leave(expression) => {
      value = @evaluate(expression)
      @cursor.returned.push(value)
      if not @cursor.is_uncertain { return true }
      @lose(value)
      @cursor.cutoffs.push(@argparse.drafts.count())
    }
  }

  false
}

fn Reader.stop(edit self) {
  if @cursor.can_stop() { @cursor.stopped_at = @cursor.stopped_at else @cursor.place }
}

// In a loop, a condition that's known the first time around may differ the next.
fn Reader.decide(self, condition: Value) -> Bool? {
  if @cursor.is_uncertain { none } else { condition.truth() }
}

fn Reader.run_uncertain(edit self, block: BlockId) {
  was_uncertain = replace(edit @cursor.is_uncertain, true)
  _ = @run_block(block)
  @cursor.is_uncertain = was_uncertain
}

// The block may build a whole parser and use it, but nothing after it can rely on what it did.
fn Reader.run_attempt(edit self, block: BlockId) {
  outer = replace(edit @scopes[@cursor.scope].before_attempt, some(Map()))
  return_count = @cursor.returned.size
  depth = @cursor.cutoffs.size
  @cursor.cutoffs.push(@argparse.drafts.count())
  stopped_at = @cursor.stopped_at
  _ = @run_block(block)
  @cursor.stopped_at = stopped_at
  @require_no_change_below(depth)
  if @cursor.returned.size == return_count { @cursor.cutoffs.truncate(depth) }
  changed =
    replace(edit @scopes[@cursor.scope].before_attempt, outer) else panic("it was set above")
  for name, before in changed {
    @scopes[@cursor.scope].remember(name, before)
    @bind_either(name, before, @scopes[@cursor.scope].variables[name])
  }
}

fn Reader.assign(edit self, target: ExpressionId, value: Value) {
  tree = @tree_of(@cursor.scope)
  match tree.expressions[target] {
    :variable(name) => return @bind(name, value)
    :attribute(owner, field) => return @set_field(@evaluate(owner), field, value)
    :collection(parts, _) => for part in parts { @assign(part, :unknown) }
    :item(owner, _) => @lose(@evaluate(owner))
    :reading(parts) => for part in parts { @lose(@evaluate(part)) }
    else => panic("Python has no other targets")
  }

  @lose(value)
}

fn Reader.set_field(edit self, owner: Value, field: Str, value: Value) {
  if owner is :object(object) {
    @require_changeable(object)
    return @argparse.drafts.set_field(object, field, value)
  }

  if owner is :module(module) { return @set_member(module, field, value) }
  if owner is :named(path) and path.cut('.').0 == "argparse" {
    fail unsupported("a change to argparse itself")
  }

  @lose(@field_of(owner, field))
  @lose(value)
}

fn Scope.set(edit self, name: Str, take value: Value) {
  before = @variables.put(name, value)
  @remember(name, before)
}

fn Scope.remember(edit self, name: Str, take before: Value?) {
  if edit @before_attempt is some(known) and not known.has(name) { known[name] = before }
}

fn Scope.may_have(self, name: Str) -> Bool {
  @variables.has(name) or @is_open or @variables.has("__getattr__")
}

fn Scope.note_binding(edit self, name: Str, value: Value, is_import: Bool) {
  if @variables.get(name) is some(former) {
    if former != value { @imported.swap_remove(name) }
  } else if (is_import or value is :module(_)) and not @is_open {
    @imported.add(name)
  }
}

fn Reader.bind(edit self, name: Str, value: Value, is_import: Bool = false) {
  @scopes[@cursor.scope].note_binding(name, value, is_import)
  if @modules[@module()].unstable_names.has(name) {
    @bind_either(name, Value.unknown, value)
  } else if @cursor.is_uncertain {
    @bind_either(name, @scopes[@cursor.scope].variables.get(name), value)
  } else {
    @overwrite(@cursor.scope, name, value)
  }
}

fn Reader.overwrite(edit self, at: Size, name: Str, value: Value) {
  edit scope = @scopes[at]
  if not @lost.closures.is_empty() and scope.variables.get(name) is some(former) {
    // Importing something again changes nothing.
    if former == value and scope.imported.has(name) { return }
    scope.former_values.get_or_insert(name, []).push(former)
  }

  scope.set(name, value)
}

// An import that may not have happened still means one thing wherever its name works.
fn Reader.bind_either(edit self, name: Str, earlier: Value?, later: Value) {
  is_import = later is :named(_) or @scopes[@cursor.scope].imported.has(name)
  value = if earlier is none and is_import {
    later
  } else {
    @merge([earlier else Value.unknown, later])
  }

  @scopes[@cursor.scope].set(name, value)
}

fn Reader.look_up(edit self, name: Str) -> Value {
  if @modules[@module()].unstable_names.has(name) { return :unknown }
  var scope: Size? = @cursor.scope
  while scope is some(at) {
    if @variable_in(at, name) is some(value) { return value }
    scope = @scopes[at].parent
  }

  if name == "__name__" { :constant(:string(@modules[@module()].name)) } else { :named(name) }
}

fn Reader.variable_in(edit self, scope: Size, name: Str) -> Value? {
  if @lost.being_read is not none and @scopes[scope].former_values.get(name) is some(values) {
    for former in copy values { @lose(former) }
  }

  @scopes[scope].variables.get(name)
}

fn Reader.evaluate(edit self, id: ExpressionId) -> Value fails Unverifiable {
  tree = @tree_of(@cursor.scope)
  match tree.expressions[id] {
    :constant(constant) => :constant(constant)
    :variable(name) => @look_up(name)
    :imported(path) => @import_module(path)
    :function(function) => @make_closure(function)
    :attribute(owner, field) => @field_of(@evaluate(owner), field)
    :item(owner, index) => @item_of(@evaluate(owner), index)
    :call(callee, arguments, keywords) => @evaluate_call(callee, arguments, keywords)
    :collection(items, dict_values) => @make_collection(items, dict_values)
    :equals(left, right) => @compare(@evaluate(left), @evaluate(right))
    :negation(operand) => boolean(@evaluate(operand).truth().map(truth => not truth))
    :either(first, second) => {
      value = @evaluate(first)
      match @decide(value) {
        some(is_true) => if is_true { value } else { @evaluate(second) }
        none => @merge([value, @evaluate_uncertain(second)])
      }
    }
    :choice(condition, yes, no) => match @decide(@evaluate(condition)) {
      some(is_met) => @evaluate(if is_met { yes } else { no })
      none => @merge([@evaluate_uncertain(yes), @evaluate_uncertain(no)])
    }
    :reading(parts) => {
      for part in parts { @lose_contents(@evaluate(part)) }
      :unknown
    }
    :opaque(parts) => {
      for part in parts { @lose(@evaluate_uncertain(part)) }
      :unknown
    }
  }
}

fn Reader.evaluate_uncertain(edit self, id: ExpressionId) -> Value {
  was_uncertain = replace(edit @cursor.is_uncertain, true)
  value = @evaluate(id)
  @cursor.is_uncertain = was_uncertain
  value
}

fn named(path: Str) -> Value { :named(path.trim_prefix("builtins.")) }

fn boolean(truth: Bool?) -> Value {
  if truth is some(known) { :constant(:boolean(known)) } else { :unknown }
}

fn Reader.compare(edit self, left: Value, right: Value) -> Value {
  match (left, right) {
    // 1 == True, though 1 is not True.
    (:constant(:integer(_)), :constant(:boolean(_)))
      | (:constant(:boolean(_)), :constant(:integer(_))) => :unknown
    (:constant(_), :constant(_)) => boolean(left == right)
    (:module(_) | :object(_) | :named("sys.argv" | "sys.argv[1:]"), :constant(:null)) =>
      boolean(false)
    else => {
      @lose_contents(left)
      @lose_contents(right)
      :unknown
    }
  }
}

fn Reader.make_closure(edit self, function: Size) -> Value {
  tree = @tree_of(@cursor.scope)
  defaults = tree.functions[function].parameters.map(each => each.fallback.map(id => @evaluate(id)))

  // What's defined in a class doesn't see the class's own names.
  scope = if @scopes[@cursor.scope].is_class {
    @scopes[@cursor.scope].parent else panic("a class lies in a module")
  } else {
    @cursor.scope
  }

  @closures.push(Closure { function, scope, defaults })
  :function(@closures.size - 1)
}

fn Reader.make_collection(edit self, items: [ExpressionId], dict_values: [ExpressionId]) -> Value {
  for id in dict_values { @lose(@evaluate(id)) }
  values = items.map(id => @evaluate(id))
  @collection_count += 1
  :collection(@collection_count, Frozen.of(values))
}

fn Reader.field_of(edit self, owner: Value, field: Str) -> Value {
  if owner is :named(path) { return named("{path}.{field}") }
  if owner is :module(module) { return @member(module, field) }
  if field is "f_globals" | "f_locals" | "__globals__" { @lost.exposed_at = @cursor.place }
  if not (owner is :object(_) and is_harmless_member(field)) { @lose(owner) }
  :unknown
}

fn Reader.item_of(edit self, owner: Value, index: Str) -> Value {
  match (owner, index) {
    (:named("sys.argv"), "1:") => return :named("sys.argv[1:]")
    (:named("sys.argv"), "0") => {}
    else => @lose_contents(owner)
  }

  :unknown
}
