fn constructs(source: Str) -> Text {
  parsed = parse(source)
  if parsed.content is :refused(_, reason) { return "refused: {reason}" }
  parsed.syntax.map(use => copy use.construct.name).join(" ")
}

test "each construct is found" {
  (source, expected) = each(
    ("print(1, end='')", "print_function"),
    ("def f(a: int): pass", "function_annotation"),
    ("def f(*, a): pass", "keyword_only_parameter"),
    ("def f(a):\n def g():\n  nonlocal a", "nonlocal_statement"),
    ("raise a from b", "raise_from"),
    ("a, *b = c", "starred_target"),
    ("class A(metaclass=B): pass", "class_keyword"),
    ("def f(): ...", "ellipsis"),
    ("# café", "undeclared_utf8"),
    ("def f(): yield from a", "yield_from"),
    ("def f():\n yield\n return 1", "generator_return"),
    ("a @= b", "matrix_multiply"),
    ("[*a, b]", "extended_unpacking"),
    (`{**a}`, "extended_unpacking"),
    ("f(*a, b)", "extended_unpacking"),
    ("f(**a, **b)", "extended_unpacking"),
    ("f(*a,)", "extended_unpacking"),
    (`f"x={x!r} {{x=}} {a==b}"`, "f_string"),
    (`f"é {x = :>5}"`, "f_string f_string_equals undeclared_utf8"),
    (`f"{f(a=1)=}"`, "f_string f_string_equals"),
    ("a: int = 1", "variable_annotation"),
    ("1_000", "numeric_underscore"),
    ("async def f(): yield", "async_function async_generator"),
    ("async def f(): [a async for a in b]", "async_comprehension async_function"),
    ("def f(\n **a,\n): pass", "comma_after_star"),
    ("from __future__ import annotations", "future_annotations"),
    ("if (a := 1): pass", "walrus"),
    ("lambda a, /: a", "positional_only_parameter"),
    ("def f(): return (a), *b", "extended_unpacking starred_return"),
    ("def f(): return (a, *b)", "extended_unpacking"),
    ("for a in b:\n try: pass\n finally: continue", "continue_in_finally"),
    ("@a[0].b\ndef f(): pass", "relaxed_decorator"),
    ("for a in *b, *c: pass", "extended_unpacking starred_iterable"),
    ("with (a as b, c as d): pass", "parenthesized_with"),
    ("with (  # (\n a,\n c as d,\n): pass", "parenthesized_with"),
    ("a[b := 1]", "bare_walrus_item walrus"),
    ("a[(b := 1)]", "walrus"),
    ("match a:\n case 1: pass", "match_statement"),
    ("try: pass\nexcept* A: pass", "except_star"),
    ("a[*b]", "extended_unpacking starred_subscript"),
  )
  expect constructs(source) == expected
}

test "each construct is found in its less usual forms" {
  (source, expected) = each(
    ("with (a, b): pass", "parenthesized_with"),
    ("with (\n a(),\n): pass", "parenthesized_with"),
    ("f(lambda: print(a))", "print_function"),
    ("a.print()", "print_function"),
    ("a[b := 1, 2]", "bare_walrus_item walrus"),
    ("f(a := b for b in c)", "bare_walrus_item walrus"),
    ("async def f(): [await a for a in b]", "async_comprehension async_function"),
    ("@(a)\ndef f(): pass", "relaxed_decorator"),
    ("class A(*b): pass", "class_keyword"),
    (`f"{ {1} =}"`, "f_string f_string_equals"),
    ("app.exec()", "exec_name"),
    ("rb'a'", "raw_bytes"),
    ("# coding: utf-8\né = 1", "unicode_name"),
    ("a: A = 1, 2", "bare_annotated_value variable_annotation"),
    ("a += *b, 1", "extended_unpacking starred_operand"),
    ("def f(): (a async for a in b)", "async_comprehension loose_async_generator"),
    (
      "async def f(): [[a async for a in b] for b in c]",
      "async_comprehension async_function nested_async_comprehension",
    ),
  )
  expect constructs(source) == expected
}

test "old syntax that looks new isn't reported" {
  source = each(
    "from __future__ import print_function\nprint(1, end='')",
    "# -*- coding: utf-8 -*-\n# café",
    "a[..., 1]",
    "f(a, *b, c=1, **d)",
    "def f(a, *b, **c):  # one, two\n pass",
    "def f():\n def g(): yield\n return g",
    "match = a_1 + 10",
    "@a.b(c[0])\ndef f(): pass",
    "with (a) as b, (c) as d: pass",
    "with a as (b, c): pass",
    "with (a), (b): pass",
    "with (a): pass",
    "with (a).b, c: pass",
    "print(a); exec(b)",
    "br'a', 'rb'",
    "try: pass\nfinally:\n for a in b: continue",
    "",
  )
  expect constructs(source) == ""
}

test "lines are decoded and counted as Python does it" {
  parsed = parse(concat(["# coding: latin-1\r\n", [12], "a = 1\r(b := '", [0xe9], "')"]))
  expect parsed.syntax == [Use { line: 3, construct: :walrus }]
  expect parsed.lines[2] == "(b := 'é')"
}

test "syntax that's too old or too new to parse is still named" {
  (source, construct) = each(
    ("\nprint 'a'", syntax.Construct.print_statement),
    ("\ntype A = int", syntax.Construct.type_statement),
    ("\ndef f[T](a): pass", syntax.Construct.type_parameters),
  )
  parsed = parse(source)
  expect parsed.content is :refused(2, _) and parsed.syntax == [Use { line: 2, construct }]
}

test "what Python can't compile is refused" {
  source: List<u8> = each(
    concat(["def ("]),
    concat(["return 1"]),
    concat([`f"{a["b"]}"`]),
    concat(["a = 1", [0]]),
    concat(["a = '", [0xff], "'"]),
    concat(["# coding: nonsense\n"]),
    concat(["# coding: hex\n"]),
    concat(["-".repeat(100_000), "1"]),
    concat(["a", "+a".repeat(100_000)]),
  )
  expect parse(source).content is :refused(_, _)
}

fn marked_lines(source: [u8]) -> List<Int> {
  parsed = parse(source)
  if parsed.content is :refused(_, reason) { panic("the source is refused: {reason}") }
  parsed.marked_lines.keys().sorted()
}

test "a mark is a comment that ends after its words, or goes on with a space" {
  code = each("", "a", "a  ", `"#", '"' `, `'\'', '\\', r'\'', '' `, `"""'"#""" `, `f"{a:#x}" `)
  mark = each("# oldest: ok", "# oldest: ok ", "# oldest: ok it's \"fine\" # café")
  expect marked_lines("# don't\n{code}{mark}{each("", "\n'b'\n")}") == [2]
}

test "any other comment is no mark, and nor are its words in a string" {
  source = each(
    "a  #oldest: ok",
    "a  # oldest:ok",
    "a  #  oldest: ok",
    "a  # Oldest: OK",
    "a  # oldest: okay",
    "a  # oldest: ok, really",
    "a  # oldest: ok\tfine",
    "a  ## oldest: ok",
    "a  # noqa # oldest: ok",
    `a = "# oldest: ok "`,
    `a = 'it\'s # oldest: ok '`,
    "a = '''it's\n# oldest: ok\n'''",
    "a = 'b\\\n# oldest: ok '",
  )
  expect marked_lines(source) == []
}

test "a mark's line is counted as Python counts it" {
  lines = [
    "'''a", "b'''  # oldest: ok", "f(  # oldest: ok", "  1,", ") \\", "+ 2  # oldest: ok", "",
  ]
  source = lines.join(each("\n", "\r\n", "\r"))
  start: List<u8> = each(concat([""]), concat([[0xef, 0xbb, 0xbf]]), concat([[12]]))
  expect marked_lines(concat([start, source])) == [2, 3, 6]
}
