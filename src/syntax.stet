// A script's syntax tree, cut down to what matters for finding its options. syntax.py builds it
// with Python's ast module, which runs none of the script.

pub port Python {
  parse(source: [u8]) readonly -> Module fails Unparsable
}

pub data Unparsable { reason: Text }

// Nodes refer to each other by their positions in the Module, because a deeply nested value, such
// as a long chain of elifs, can't cross from Python.
pub type BlockId = Size
pub type ExpressionId = Size

pub data Module {
  body: BlockId,
  blocks: List<List<Statement>>,
  expressions: List<Expression>,
  functions: List<Function>,   // Every def, lambda and class body.
  unstable_names: List<Text>,  // Those that `global`, `nonlocal` or `:=` may rebind.
}

pub const empty_module = Module {
  body: 0,
  blocks: [[]],
  expressions: [],
  functions: [],
  unstable_names: [],
}

pub data Function {
  parameters: List<Parameter>,
  is_variadic: Bool,  // It has *args or **kwargs.
  is_class: Bool,
  body: BlockId,
}

pub data Parameter { label: Text, fallback: ExpressionId? }
pub data Statement { line: Int, step: Step }

pub type Step =
  | evaluate(ExpressionId)
  | assign(targets: List<ExpressionId>, value: ExpressionId)  // Also a def, a class or an import.
  | import_from(path: Text, member: Text, alias: Text)        // A relative path begins with dots.
  | import_all(Text)
  | branch(condition: ExpressionId, yes: BlockId, no: BlockId)
  | attempt(BlockId)    // It starts, but may be cut short: the body of a try or a with.
  | sometimes(BlockId)  // It runs any number of times: a loop, a handler or a case.
  | leave(ExpressionId)
  | throw

pub type Constant = string(Text) | integer(Int) | boolean(Bool) | null

pub type Expression =
  | constant(Constant)
  | variable(Text)
  | imported(Text)  // A module, by its dotted path.
  | function(Size)  // A position in the module's `functions`.
  | attribute(owner: ExpressionId, field: Text)
  | item(owner: ExpressionId, index: Text)  // With an index that's written out, such as `1:`.
  | call(callee: ExpressionId, arguments: List<ExpressionId>, keywords: List<Keyword>)
  | collection(items: List<ExpressionId>, dict_values: List<ExpressionId>)
  | equals(left: ExpressionId, right: ExpressionId)
  | negation(ExpressionId)
  | either(first: ExpressionId, second: ExpressionId)  // Python's `or`.
  | choice(condition: ExpressionId, yes: ExpressionId, no: ExpressionId)
  | reading(List<ExpressionId>)  // Any other operation that can't change or keep its operands.
  | opaque(List<ExpressionId>)   // Anything else. It may do anything with its parts, or skip them.

// The label is none for *arguments and **keywords.
pub data Keyword { label: Text?, value: ExpressionId }
