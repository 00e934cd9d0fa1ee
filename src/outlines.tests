import ./parser { Parser }

fn outline_of(source: Str) -> Outline {
  :understood(outline) = Parser.parse(source).content else panic("the source is valid")
  outline
}

test "an import keeps its level, path, member and alias" {
  outline = outline_of("from ..a.b import (\n c as d)\nimport os.path")
  expect outline.blocks[outline.top] == [
    :load(Import { line: 2, level: 2, path: ["a", "b"], member: "c", alias: "d" }),
    :load(Import { line: 3, level: 0, path: ["os", "path"], member: none, alias: none }),
  ]
}

test "a branch lists what it binds, but not what its functions bind" {
  outline = outline_of("if a:\n import b.c\n def d(e): f = 1\nelse:\n for g, *open in h: pass")
  expect outline.blocks[outline.top][0] is :branch(branch)
    and branch.binds == ["b", "d", "g", "open"]
  expect outline.shadowed_builtins == Set.of<Text>(["open"])
}

test "a function that only calls itself isn't mentioned" {
  outline = outline_of("def a(): a(); b()\nx.c")
  expect not outline.mentioned_names.has("a") and outline.mentioned_names.has("b")
  expect outline.mentioned_attributes.has("c")
}

test "long chains and odd constants cross from Python" {
  source: Text = each(
    "if a: pass\n" + "elif a: pass\n".repeat(900),
    "a" + " + a".repeat(2000),
    "a" + ".b()".repeat(1000),
    `a = "\ud800", 99999999999999999999, 1j, b"", a[99999999999999999999:]`,
  )
  expect Parser.parse(source).content is :understood(_)
}
