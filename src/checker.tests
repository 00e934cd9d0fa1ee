import ./samples { outcome, with_helper }

test "an unguarded use of the library counts, however it's named" {
  (source, expected) = each(
    ("import imp", "3.12 at 1"),
    ("import tomllib._parser", "3.7 3.8 3.9 3.10 at 1"),
    ("from importlib import metadata", "3.7 at 1"),
    ("from importlib.metadata import version", "3.7 at 1"),
    ("from math import (\n  floor,\n  isqrt as root,\n)", "3.7 at 3"),
    ("import math as m\nn = m\nn.isqrt(4)", "3.7 at 3"),
    ("from math import *\nisqrt(4)", "3.7 at 2"),
    ("from shutil import *\ncopytree(a, b,\n  dirs_exist_ok=True)", "3.7 at 3"),
    ("import builtins\nbuiltins.aiter\naiter(a)", "3.7 3.8 3.9 at 2 3"),
    ("from pathlib import Path\nhome = Path()\nhome.walk()", "3.7 3.8 3.9 3.10 3.11 at 3"),
    ("(a\n  .strip()\n  .removeprefix('x'))", "3.7 3.8 at 3"),
    ("(home / 'a').unlink(missing_ok=True)", "3.7 at 1"),
    ("def f(a: list[int]): pass", "3.7 3.8 at 1"),
    ("a: A | B\nisinstance(a, int | None)", "3.7 3.8 3.9 at 1 2"),
    (`a |= {}`, "3.7 3.8 at 1"),
    ("import math, time\nmath.isqrt(4)\ntime.clock()", "3.7 3.8 3.9 3.10 3.11 3.12 at 2 3"),
  )
  expect outcome(source) == expected
}

test "a use counts wherever it may run" {
  code = each(
    "if a: math.isqrt",
    "while math.isqrt: pass",
    "[a for a in b if math.isqrt]",
    "f(key=lambda: math.isqrt)",
    "def f(a=math.isqrt): pass",
    "async def f(): await math.isqrt",
    "class A(math.isqrt): pass",
    "with a as b[math.isqrt]: pass",
    `f"{a:{math.isqrt}}"`,
    "assert a, math.isqrt",
    "a[1:math.isqrt]",
  )
  expect outcome("import math\n{code}") == "3.7 at 2"
}

test "a use counts in a handler, a method, a case or a function that comes before its import" {
  expect outcome("try: f()\nexcept OSError: import imp\nfinally: import imp") == "3.12 at 2 3"
  expect outcome("import math\nclass A:\n  math = 1\n  def f(self): math.isqrt") == "3.7 at 4"
  expect outcome("match a:\n  case [b]: import imp") == "3.12 at 2"
  expect outcome("def f(): m.isqrt\nimport math as m") == "3.7 at 1"
  expect outcome("if a: import math as m\nelse: m = b\nm.isqrt") == "3.7 at 3"
  expect outcome("def f():\n  global m\n  import math as m\ndef g(): m.isqrt") == "3.7 at 4"
}

test "a name of the script's own isn't taken for the library's" {
  source = each(
    "import math\ndef f(math): math.isqrt",
    "import math\n[math.isqrt for math in a]",
    "def aiter(): pass\naiter()",
    "imp = 1\nimp",
    "class A:\n  def removeprefix(self): pass\nA().removeprefix()",
    "import other\nother.isqrt(dirs_exist_ok=1)",
    "a | b",
  )
  expect outcome(source) == "ok"
}

test "an annotation that Python never evaluates doesn't count" {
  expect outcome("from __future__ import annotations\ndef f(a: list[int] | None): pass") == "ok"
  expect outcome("def f(a: 'list[int]'):\n  b: list[int] = []") == "ok"
}

test "a script may fill a gap in the library itself" {
  shim = "import collections\nif not hasattr(collections, 'Mapping'): collections.Mapping = dict\n"
  expect outcome(shim + "collections.Mapping") == "ok"
  expect outcome("import math\nmath.isqrt\nmath.isqrt = f") == "3.7 at 2"
}

// Each of these has the lines that give a receiver its value, and then the receiver.
const imported_modules: List<(Text, Text)> = [
  ("import six", "six"),
  ("import six as m", "m"),
  ("import os.path as m", "m"),
  ("import future.utils", "future"),
  ("import future.utils", "future.utils"),
  ("import a1.b1.c1", "a1.b1"),
  ("import b", "b"),
  ("from b import six", "six"),
  ("import six\nm = six", "m"),
  ("if a: import six", "six"),
  ("if a: import six as m\nelse: import b as m", "m"),
  ("try: import six\nexcept ImportError: import other as six", "six"),
  ("try: import six\nexcept ImportError: six = None", "six"),
  ("try: import future.utils\nexcept ImportError: future = None", "future.utils"),
  ("six = None\ndef load():\n  global six\n  import six\nload()", "six"),
]

const other_receivers: List<(Text, Text)> = [
  ("", "six"),
  ("d = dict()", "d"),
  ("d = None", "d"),
  ("import os", "os.environ"),
  ("import os.path", "os.environ"),
  ("import six", "six.load()"),
  ("import b", "b.d"),
  ("from os import environ", "environ"),
  ("import six\nfrom other import six", "six"),
  ("import six\nsix = dict()", "six"),
  ("import six\nm = six if a else dict()", "m"),
  ("import six\nm = six.table if a else six", "m"),
  ("import six\nfor six in a: pass", "six"),
  ("if a: import six as m\nelse: m = dict()", "m"),
  ("try: import six\nexcept ImportError: six = dict()", "six"),
  ("import six\ndef load():\n  global six\n  six = dict()\nload()", "six"),
]

// Returns the versions that fail.
fn after_setup(setup: Str, use: Str, receiver: Str) -> Text {
  with_helper("{setup}\n{use.replace("RECEIVER", receiver)}", "import six\nd = dict()")
    .cut_text(" at ").0
}

test "a method row matches a name unless it's read from an imported module" {
  use = each(
    "RECEIVER.removeprefix(a)",
    "f = RECEIVER.removeprefix",
    "getattr(RECEIVER, 'removeprefix')",
    "def f(): RECEIVER.removeprefix(a)",
    "def f(given): given.removeprefix(a)\nf(RECEIVER)",
  )
  for (setup, receiver) in imported_modules {
    expect (setup, after_setup(setup, use, receiver)) == (setup, "ok")
  }

  for (setup, receiver) in other_receivers {
    expect (setup, after_setup(setup, use, receiver)) == (setup, "3.7 3.8")
  }
}

test "a method row doesn't say what an imported module has" {
  (setup, receiver) = each(imported_modules)
  use = each(
    "if hasattr(RECEIVER, 'removeprefix'): import math; math.isqrt",
    "if getattr(RECEIVER, 'removeprefix', None): import math; math.isqrt",
  )
  expect after_setup(setup, use, receiver) == "3.7"
}

test "a method row doesn't match on a local module whose source is missing" {
  expect with_helper("import b.moves\nb.removeprefix(a)", "")
    == "3.7? 3.8? 3.9? 3.10? 3.11? 3.12? at a.py:1"
}

test "a name row or an argument row matches on an imported module" {
  expect outcome("import other\nother.path().unlink(missing_ok=True)") == "3.7 at 2"
  expect outcome("try: import math\nexcept ImportError: math = None\nmath.isqrt") == "3.7 at 3"
}

test "a row for a method matches in a file that has its own method by that name" {
  (source, expected) = each(
    ("class Lock:\n  def unlink(self): self.path.unlink(missing_ok=True)", "3.7 at 2"),
    ("class Name:\n  def removeprefix(self, a): return self.text.removeprefix(a)", "3.7 3.8 at 2"),
  )
  expect outcome(source) == expected
}

test "a row for a method's argument matches on what's read from a library's object" {
  expect outcome("from pathlib import Path\nPath(a).parent.unlink(missing_ok=True)") == "3.7 at 2"
}

const namesakes = """
  class Own:
    def removeprefix(self, a): pass
    def unlink(self, missing_ok): pass
  """

// Each of these has a call, and the versions whose library lacks it.
const method_calls: List<(Text, Text)> = [
  ("RECEIVER.removeprefix(a)", "3.7 3.8"),
  ("RECEIVER.unlink(missing_ok=True)", "3.7"),
]

test "a method's row matches on all that may be the library's, whatever classes the file has" {
  (use, expected) = each(method_calls)
  classes = each("", namesakes)
  for (setup, receiver) in other_receivers {
    expect (setup, after_setup("{classes}\n{setup}", use, receiver)) == (setup, expected)
  }

  receiver = each("Own().inner", "Own().load()", "(Own() if a else b)", "super()", "''")
  expect after_setup(classes, use, receiver) == expected
}

test "a method's row doesn't match on the file's own class" {
  (use, _) = each(method_calls)
  code = each(
    use.replace("RECEIVER", "Own()"),
    use.replace("RECEIVER", "Own"),
    "own = Own()\n" + use.replace("RECEIVER", "own"),
    "def f(own): " + use.replace("RECEIVER", "own") + "\nf(Own())",
    "  def run(self): " + use.replace("RECEIVER", "self"),
    "  @classmethod\n  def run(cls): " + use.replace("RECEIVER", "cls"),
  )
  expect outcome("{namesakes}\n{code}") == "ok"
}

const wrappers = """
  import shutil
  def copy(*places, **options): return shutil.copytree(*places, **options)
  def remove(path, **options): path.unlink(**options)
  def call(f, **options): f(**options)
  def later(**options): return lambda: shutil.copytree(**options)
  async def soon(**options): shutil.copytree(**options)
  """

fn with_wrappers(code: Str) -> Text {
  with_helper(
    "import b, functools, shutil, sys\nNEW = sys.version_info >= (3, 8)\n{code}",
    wrappers,
  )
}

test "a keyword counts where it's written, however it gets to the library" {
  call = each(
    "b.copy(a, dirs_exist_ok=True, **more)",
    "b.remove(a, missing_ok=True)",
    "b.call(shutil.copytree, dirs_exist_ok=True)",
    "b.later(dirs_exist_ok=True)",
    "b.soon(dirs_exist_ok=True)",
    "(lambda **o: shutil.copytree(**o))(dirs_exist_ok=True)",
    "functools.partial(shutil.copytree, dirs_exist_ok=True)",
    "functools.partial(b.copy, dirs_exist_ok=True)",
    "functools.partial(a.unlink, missing_ok=True)",
    "functools.partial(functools.partial(b.copy, a), dirs_exist_ok=True)",
    "functools.partial(shutil.copytree, a)(dirs_exist_ok=True)",
    "from functools import *; partial(shutil.copytree, dirs_exist_ok=True)",
  )
  expect with_wrappers(call) == "3.7 at a.py:3"
  expect with_wrappers("{call}\n{call}") == "3.7 at a.py:3 a.py:4"
  expect with_wrappers("if NEW: {call}") == "ok"
  expect with_wrappers("if NEW: {call}\nelse: {call}") == "3.7 at a.py:4"
}

test "no try guards a partial, which only fails when it's called" {
  made = "f = functools.partial({each("shutil.copytree", "b.copy")}, dirs_exist_ok=True)"
  code = each("try: {made}\n", "def make(): {made}\ntry: make()\n")
  expect with_wrappers(code + "except TypeError: pass") == "3.7 at a.py:3"
}

test "a keyword doesn't count if the wrapper takes it, or may take it out" {
  (parameters, body) = each(
    ("dirs_exist_ok, **o", "shutil.copytree(**o)"),
    ("**o", "o.pop('dirs_exist_ok'); shutil.copytree(**o)"),
    ("**o", "del o['dirs_exist_ok']; shutil.copytree(**o)"),
    ("**o", "o = clean(o); shutil.copytree(**o)"),
    ("**o", "(lambda: o.clear())(); shutil.copytree(**o)"),
    ("**o", "shutil.copytree(a); shutil.move(**o)"),
  )
  call = each("f(dirs_exist_ok=True)", "functools.partial(f, dirs_exist_ok=True)")
  expect with_wrappers("def f({parameters}): {body}\n{call}") == "ok"
}

test "a keyword may have the name of a parameter that only goes by position" {
  code = "def f(dirs_exist_ok, /, **o): shutil.copytree(**o)\nf(a, dirs_exist_ok=True)"
  expect with_wrappers(code) == "3.7 at a.py:4"
}

test "a wrapper may call itself, or make a partial of itself" {
  again = each("f(dirs_exist_ok=True)", "functools.partial(f, dirs_exist_ok=True)")
  expect with_wrappers("def f(**o):\n  shutil.copytree(**o)\n  if a: {again}\nf()")
    == "3.7 at a.py:5"
}

// Returns the versions that fail. The code may PATCH a name that 3.10 removed, and USE it.
fn with_patch(code: Str, helper: Str = "") -> Text {
  [script, other] = [code, helper].map(source => {
    "import collections.abc, sys\n{source}"
      .replace("PATCH", "collections.Mapping = collections.abc.Mapping")
      .replace("USE", "collections.Mapping")
      .replace("HAS", "hasattr(collections, 'Mapping')")
  }) else panic("there are two files")

  with_helper(script, other).cut_text(" at ").0
}

test "a patch doesn't cover a use that some path reaches without it" {
  code = each(
    "if a: PATCH\nelse: USE",
    "if a: PATCH\nfrom collections import Mapping",
    "if a: PATCH\nif HAS: pass\nUSE",
    "if a: PATCH\nif a or HAS: USE",
    "if a: PATCH\nif not (a and HAS): USE",
    "while a: PATCH\nUSE",
    "try: a['b']; PATCH\nexcept KeyError: pass\nUSE",
    "try: import yaml; PATCH\nexcept ImportError: pass\nUSE",
    "try: import winreg; PATCH\nexcept ImportError: pass\nUSE",
    "try: import b; PATCH\nexcept OSError: pass\nUSE",
    "try: f(); PATCH\nfinally: USE",
    "def fix(): PATCH\na and fix()\nUSE",
    "def fix():\n  if a: return\n  PATCH\nfix()\nUSE",
    "def fix(): PATCH\ndef run(): USE",
    "def run(): USE\nif a: PATCH; run()\nelse: run()",
    "def run(): USE\nif a: PATCH",
    "class A:\n  def run(self): USE\nA().run()\nPATCH",
    "class A:\n  def run(self): USE\ndef main(): A().run()\nmain()\nPATCH",
    "import b\ndef run(): USE\nsteps = [run]\nb.start(steps)\nPATCH",
  )
  expect with_patch(code, "def start(steps): steps[0]()") == "3.10 3.11 3.12"
}

test "a patch covers a use that every path reaches with it" {
  code = each(
    "if a: PATCH; USE",
    "if a: PATCH\nelse: PATCH\nUSE",
    "if a: PATCH\nelse: sys.exit(1)\nUSE",
    "if sys.version_info >= (3, 10): PATCH\nUSE",
    "try: USE\nexcept AttributeError: PATCH\nUSE",
    "try: PATCH\nexcept AttributeError: pass\nUSE",
    "try: from collections.abc import Mapping; PATCH\nexcept ImportError: pass\nUSE",
    "try: PATCH; f()\nexcept OSError: USE\nfinally: USE",
    "try: f()\nfinally: PATCH\nUSE",
    "try: f(); PATCH\nfinally: f()\nUSE",
    "def fix():\n  if HAS: return\n  PATCH\nfix()\nUSE",
    "def run(): USE\nPATCH\nrun()",
    "def run(): USE\nif a: PATCH; run()",
    "def run(): USE\nPATCH\natexit.register(run)",
    "class A:\n  def run(self): USE\nPATCH\nA().run()",
    "class A:\n  def run(self): USE\ndef main(): PATCH; A().run(); sys.exit()\nmain()",
    "f()\nPATCH\nclass A:\n  def run(self): USE",
  )
  expect with_patch(code) == "ok"
}

test "a guard still works after a patch that may not have run, and both its sides count" {
  code = each(
    "if HAS: USE; OLD",
    "if not HAS: PATCH\nelse: OLD\nUSE",
    "if a and HAS: USE; OLD",
    "HAS and USE and __import__('imp')",
    "(USE, __import__('imp')) if HAS else 0",
    "found = HAS\nif not found or a: PATCH\nelse: OLD\nUSE",
    "if getattr(collections, 'Mapping', None) is None: PATCH\nelse: OLD\nUSE",
    "try: USE; OLD\nexcept AttributeError: PATCH\nUSE",
  )
  expect with_patch("if a: PATCH\n" + code.replace("OLD", "import imp")) == "3.12"
}

test "a patch covers its own file's functions, and no other file" {
  helper = "def run(): USE\ndef fix(): PATCH\nif __name__ == '__main__': run(); fix()\n"
  script = each("import b\nUSE", "import b\nb.fix()\nUSE")
  expect with_patch(script, helper + "PATCH") == "3.10 3.11 3.12"
  expect with_patch("PATCH\nimport b\nb.run()", helper) == "3.10 3.11 3.12"
  expect with_patch("import b\nb.run()", helper + "PATCH") == "ok"
}
