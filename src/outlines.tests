import ./parser

fn outline_of(source: Str) -> Outline {
  :understood(outline) = parser.parse(source).content else panic("the source is valid")
  outline
}

test "an import keeps its level, path, member and alias" {
  outline = outline_of("from ..a.b import (\n c as d)\nimport os.path")
  expect outline.blocks[outline.top] == [
    :load(Import { line: 2, level: 2, path: ["a", "b"], member: "c", alias: "d" }),
    :load(Import { line: 3, level: 0, path: ["os", "path"], member: none, alias: none }),
  ]
}

test "a branch lists what it binds, but not what its functions bind" {
  outline = outline_of("if a:\n import b.c\n def d(e): f = 1\nelse:\n for g, *open in h: pass")
  expect outline.blocks[outline.top][0] is :branch(branch)
    and branch.binds == ["b", "d", "g", "open"]
  expect outline.shadowed_builtins == Set.of<Text>(["open"])
}

test "a function that only calls itself isn't mentioned" {
  outline = outline_of("def a(): a(); b()\nx.c")
  expect not outline.mentioned_names.has("a") and outline.mentioned_names.has("b")
  expect outline.mentioned_attributes.has("c")
}

test "long chains and odd constants cross from Python" {
  source: Text = each(
    "if a: pass\n" + "elif a: pass\n".repeat(900),
    "a" + " + a".repeat(2000),
    "a" + ".b()".repeat(1000),
    `a = "\ud800", 99999999999999999999, 1j, b"", a[99999999999999999999:]`,
  )
  expect parser.parse(source).content is :understood(_)
}

test "an import is unconditional wherever nothing may skip it or catch its failure" {
  source = each(
    "f()\nimport a",
    "if b: exit()\nimport a",
    "class A:\n import a",
    "with b:\n import a",
    "try:\n import a\nfinally: pass",
    "try:\n import a\nexcept (KeyboardInterrupt, OSError): pass",
    "\nb = importlib.import_module('a').c",
    "\nprint(__import__('a'))",
  )
  expect outline_of(source).unconditional_imports == Map.of_pairs([(2, Set<Text>())])
}

test "an import in a function, a loop, a condition or a guard isn't unconditional" {
  source = each(
    "def f(): import a\nf()",
    "f = lambda: __import__('a')",
    "if b: pass\nelse: import a",
    "match b:\n case 1: import a",
    "b and __import__('a')",
    "b if c else __import__('a')",
    "for b in c: import a",
    "[__import__('a') for b in c]",
    "try: import a\nexcept: raise",
    "try: import a\nexcept (OSError, ImportError): exit(1)",
    "try: import a\nexcept ERRORS: pass",
    "try: f()\nexcept OSError: import a",
    "with suppress(ImportError): import a",
  )
  expect outline_of(source).unconditional_imports.is_empty()
}

test "an unconditional import has each name on the line where it's written" {
  lines = outline_of("from a import (\n b as c, d,\n e)\nimport f, \\\n g").unconditional_imports
  expect lines.map((line, names) => "{line}: {names.keys().sorted().join(" ")}").sorted()
    == ["2: b d", "3: e", "4: ", "5: "]
}
