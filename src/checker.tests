import ./samples { outcome }

test "an unguarded use of the library counts, however it's named" {
  (source, expected) = each(
    ("import imp", "3.12 at 1"),
    ("import tomllib._parser", "3.7 3.8 3.9 3.10 at 1"),
    ("from importlib import metadata", "3.7 at 1"),
    ("from importlib.metadata import version", "3.7 at 1"),
    ("from math import (\n  floor,\n  isqrt as root,\n)", "3.7 at 3"),
    ("import math as m\nn = m\nn.isqrt(4)", "3.7 at 3"),
    ("from math import *\nisqrt(4)", "3.7 at 2"),
    ("from shutil import *\ncopytree(a, b,\n  dirs_exist_ok=True)", "3.7 at 3"),
    ("import builtins\nbuiltins.aiter\naiter(a)", "3.7 3.8 3.9 at 2 3"),
    ("from pathlib import Path\nhome = Path()\nhome.walk()", "3.7 3.8 3.9 3.10 3.11 at 3"),
    ("(a\n  .strip()\n  .removeprefix('x'))", "3.7 3.8 at 3"),
    ("def f(a: list[int]): pass", "3.7 3.8 at 1"),
    ("a: A | B\nisinstance(a, int | None)", "3.7 3.8 3.9 at 1 2"),
    (`a |= {}`, "3.7 3.8 at 1"),
    ("import math, time\nmath.isqrt(4)\ntime.clock()", "3.7 3.8 3.9 3.10 3.11 3.12 at 2 3"),
  )
  expect outcome(source) == expected
}

test "a use counts wherever it may run" {
  code = each(
    "if a: math.isqrt",
    "while math.isqrt: pass",
    "[a for a in b if math.isqrt]",
    "f(key=lambda: math.isqrt)",
    "def f(a=math.isqrt): pass",
    "async def f(): await math.isqrt",
    "class A(math.isqrt): pass",
    "with a as b[math.isqrt]: pass",
    `f"{a:{math.isqrt}}"`,
    "assert a, math.isqrt",
    "a[1:math.isqrt]",
  )
  expect outcome("import math\n{code}") == "3.7 at 2"
}

test "a use counts in a handler, a method, a case or a function that comes before its import" {
  expect outcome("try: f()\nexcept OSError: import imp\nfinally: import imp") == "3.12 at 2 3"
  expect outcome("import math\nclass A:\n  math = 1\n  def f(self): math.isqrt") == "3.7 at 4"
  expect outcome("match a:\n  case [b]: import imp") == "3.12 at 2"
  expect outcome("def f(): m.isqrt\nimport math as m") == "3.7 at 1"
  expect outcome("if a: import math as m\nelse: m = b\nm.isqrt") == "3.7 at 3"
  expect outcome("def f():\n  global m\n  import math as m\ndef g(): m.isqrt") == "3.7 at 4"
}

test "something of the script's own with the same name doesn't count" {
  source = each(
    "import math\ndef f(math): math.isqrt",
    "import math\n[math.isqrt for math in a]",
    "def aiter(): pass\naiter()",
    "imp = 1\nimp",
    "class A:\n  def removeprefix(self): pass\nA().removeprefix()",
    "import other\nother.isqrt(dirs_exist_ok=1)",
    "a | b",
  )
  expect outcome(source) == "ok"
}

test "an annotation that Python never evaluates doesn't count" {
  expect outcome("from __future__ import annotations\ndef f(a: list[int] | None): pass") == "ok"
  expect outcome("def f(a: 'list[int]'):\n  b: list[int] = []") == "ok"
}
