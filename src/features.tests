const heading = "kind,name,introduced,removed\n"

fn three(minor: u8) -> Version { Version { major: 3, minor } }

test "each kind of row is read" {
  rows = """
    syntax,walrus,3.8,
    module,imp,,3.12
    name,builtins.breakpoint,3.7,
    method,str.removeprefix,3.9,
    argument,subprocess.run(text),3.7,
    subscript,list,3.9,
    union,types,3.10,
    """
  expect parse(heading + rows).spans.keys().map(feature => "{feature}") == [
    "the := operator",
    "the module imp",
    "breakpoint",
    "the method removeprefix",
    "subprocess.run(text=...)",
    "list[...]",
    "| between types",
  ]
}

test "a feature may be removed and brought back, in rows of any order" {
  features = parse(heading + "name,f,3.10,3.12\nname,f,3.2,3.4\n")
  expect features.absence(:name("f"), three(1)) == :arrives_in(three(2))
  expect features.absence(:name("f"), three(3)) is none
  expect features.absence(:name("f"), three(9)) == :arrives_in(three(10))
  expect features.absence(:name("f"), three(10)) is none
  expect features.absence(:name("f"), three(12)) == :removed_in(three(12))
  expect features.absence(:name("unlisted"), three(1)) is none
}

test "a row that could never match, or makes no sense, is refused" {
  row = each(
    "syntax,wallrus,3.8,",
    "function,math.isqrt,3.8,",
    "name,math.isqrt(),3.8,",
    "name,,3.8,",
    "module,a..b,3.8,",
    "argument,subprocess.run,3.7,",
    "union,sets,3.9,",
    "module,imp,3.10,3.9",
    "module,imp,3.9,3.9",
    "module,imp,three,",
    "module,imp",
  )
  expect parse(heading + row) fails sheets.Mistake { line: 2, .. }
}

expect parse(heading) fails sheets.Mistake { line: 1, .. }

const example_table: [u8] = embed "../example/features.csv"

test "the example table has a row for every construct" {
  known = parse(example_table.utf8() else panic("it's ASCII"))
  expect known.lists(:syntax(each(Construct.all)))
}

test "two classes' rows for the same method and keyword are both kept" {
  known = parse(heading + "argument,a.A.f(k),3.10,\nargument,b.B.f(k),3.8,\n")
  expect known.method_arguments("f", "k") == [:argument("a.A.f", "k"), :argument("b.B.f", "k")]
}
