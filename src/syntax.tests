fn expressions_of(source: [u8]) -> List<Expression> { Python.parse(source).expressions }

test "a call keeps its arguments and keywords" {
  expect expressions_of(`p.add("-c", nargs=-2)`) == [
    :constant(:integer(-2)),
    :variable("p"),
    :attribute(1, "add"),
    :constant(:string("-c")),
    :call(2, [3], [Keyword { label: "nargs", value: 0 }]),
  ]
}

test "an import is an assignment of a dotted path" {
  parsed = Python.parse("import argparse as ap")
  expect parsed.expressions == [:variable("ap"), :imported("argparse")]
  expect parsed.blocks[parsed.body] == [Statement { line: 1, step: :assign([0], 1) }]
}

test "an import from a module keeps the two names apart" {
  path = each("argparse", ".", "..tv.cli")
  parsed = Python.parse("from {path} import ArgumentParser as P")
  expect parsed.blocks[parsed.body]
    == [Statement { line: 1, step: :import_from(path, "ArgumentParser", "P") }]
}

test "a script is parsed and not run" {
  expect Python.parse("import os\nos._exit(1)").blocks[0].size == 2
}

test "a script's own encoding is honored" {
  expect expressions_of(concat(["# coding: latin-1\n'", [0xe9], "'"])) == [:constant(:string("é"))]
}

test "a constant that Stet can't hold is unknown" {
  expect expressions_of(each(`"\ud800"`, "9".repeat(30))) == [:opaque([])]
}

test "what isn't Python is refused" {
  expect Python.parse("\nx = = 1") fails Unparsable { reason: "line 2: invalid syntax" }
  expect Python.parse([each(0, 0xff)]) fails Unparsable { .. }
}

test "deep nesting is read or refused, and doesn't crash" {
  expect Python.parse("x" + "+x".repeat(100)).blocks.size == 1
  expect Python.parse("if x: pass\n" + "elif x: pass\n".repeat(150)).blocks.size == 303
  expect Python.parse("x" + "+x".repeat(each(1000, 100_000))) fails Unparsable {
    reason: "it's nested too deeply",
  }

  for depth in 50..1000 by 50 {
    _ = Python.parse("x" + ".x".repeat(depth)) catch Unparsable(_) { continue }
    _ = Python.parse("if x: pass\n" + "elif x: pass\n".repeat(depth)) catch Unparsable(_) {
      continue
    }
  }
}

test "an inequality is a negated equality" {
  expect expressions_of(each("a != b", "a is not b"))
    == [:variable("a"), :variable("b"), :equals(0, 1), :negation(2)]
}
