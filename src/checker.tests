// Which uses of the library count. The checker's other subjects each have a file of tests.
import server/scenarios { CommandResult, run_command, write_file }
import ./districts { District, inputs, with_district }
import ./samples { outcome }

test "an unguarded use of the library counts, however it's named" {
  (source, expected) = each(
    ("import imp", "3.12 at 1"),
    ("import tomllib._parser", "3.7 3.8 3.9 3.10 at 1"),
    ("from importlib import metadata", "3.7 at 1"),
    ("from importlib.metadata import version", "3.7 at 1"),
    ("from math import (\n  floor,\n  isqrt as root,\n)", "3.7 at 3"),
    ("import math as m\nn = m\nn.isqrt(4)", "3.7 at 3"),
    ("from math import *\nisqrt(4)", "3.7 at 2"),
    ("from shutil import *\ncopytree(a, b,\n  dirs_exist_ok=True)", "3.7 at 3"),
    ("import builtins\nbuiltins.aiter\naiter(a)", "3.7 3.8 3.9 at 2 3"),
    ("from pathlib import Path\nhome = Path()\nhome.walk()", "3.7 3.8 3.9 3.10 3.11 at 3"),
    ("(a\n  .strip()\n  .removeprefix('x'))", "3.7 3.8 at 3"),
    ("(home / 'a').unlink(missing_ok=True)", "3.7 at 1"),
    ("def f(a: list[int]): pass", "3.7 3.8 at 1"),
    ("a: A | B\nisinstance(a, int | None)", "3.7 3.8 3.9 at 1 2"),
    (`a |= {}`, "3.7 3.8 at 1"),
    ("import math, time\nmath.isqrt(4)\ntime.clock()", "3.7 3.8 3.9 3.10 3.11 3.12 at 2 3"),
  )
  expect outcome(source) == expected
}

test "a use counts wherever it may run" {
  code = each(
    "if a: math.isqrt",
    "while math.isqrt: pass",
    "[a for a in b if math.isqrt]",
    "f(key=lambda: math.isqrt)",
    "def f(a=math.isqrt): pass",
    "async def f(): await math.isqrt",
    "class A(math.isqrt): pass",
    "with a as b[math.isqrt]: pass",
    `f"{a:{math.isqrt}}"`,
    "assert a, math.isqrt",
    "a[1:math.isqrt]",
  )
  expect outcome("import math\n{code}") == "3.7 at 2"
}

test "a use counts in a handler, a method, a case or a function that comes before its import" {
  expect outcome("try: f()\nexcept OSError: import imp\nfinally: import imp") == "3.12 at 2 3"
  expect outcome("import math\nclass A:\n  math = 1\n  def f(self): math.isqrt") == "3.7 at 4"
  expect outcome("match a:\n  case [b]: import imp") == "3.12 at 2"
  expect outcome("def f(): m.isqrt\nimport math as m") == "3.7 at 1"
  expect outcome("if a: import math as m\nelse: m = b\nm.isqrt") == "3.7 at 3"
  expect outcome("def f():\n  global m\n  import math as m\ndef g(): m.isqrt") == "3.7 at 4"
}

test "a name of the script's own isn't taken for the library's" {
  source = each(
    "import math\ndef f(math): math.isqrt",
    "import math\n[math.isqrt for math in a]",
    "def aiter(): pass\naiter()",
    "imp = 1\nimp",
    "class A:\n  def removeprefix(self): pass\nA().removeprefix()",
    "import other\nother.isqrt(dirs_exist_ok=1)",
    "a | b",
  )
  expect outcome(source) == "ok"
}

test "an annotation that Python never evaluates doesn't count" {
  expect outcome("from __future__ import annotations\ndef f(a: list[int] | None): pass") == "ok"
  expect outcome("def f(a: 'list[int]'):\n  b: list[int] = []") == "ok"
}

test "annotations count where Python evaluates them, and so does | between dicts" with scenarios {
  features = """
    syntax,future_annotations,3.7,
    subscript,list,3.9,
    union,types,3.10,
    union,dicts,3.9,
    """
  district = District { features, images: "staff,3.12\nlibrary,3.6\ncart,3.9\n" }
  with_district(district, () => {
    hints_py = """
      def rooms(names: list[str]):
          pass
      def seat(n: int | None):
          pass
      """
    write_file("s/hints.py", hints_py)
    lazy_py = """
      from __future__ import annotations
      def seat(n: list[int] | None):
          pass
      """
    write_file("s/lazy.py", lazy_py)
    write_file("s/merge.py", "a = \{\"x\": 1} | \{\"y\": 2}\nprint(f\"\{a}\")\n")
    expected = """
      Script    library  cart  staff  Oldest
                3.6      3.9   3.12
      hints.py  FAIL     FAIL  ok     3.12
      lazy.py   FAIL     ok    ok     3.9
      merge.py  FAIL     ok    ok     3.9

      hints.py
        hints.py:1: list[...] needs 3.9
            | def rooms(names: list[str]):
            fails on library
        hints.py:3: | between types needs 3.10
            | def seat(n: int | None):
            fails on library, cart

      lazy.py
        lazy.py:1: from __future__ import annotations needs 3.7
            | from __future__ import annotations
            fails on library

      merge.py
        merge.py:1: | between dicts needs 3.9
            | a = \{"x": 1} | \{"y": 2}
            fails on library

      Not checked, as the table has no row for this syntax:
        function_annotation, f_string

      """
    expect run_command("{inputs} s") == CommandResult { exit_code: 1, stdout: expected }
  })
}
