// Scripts that fill a gap in the library themselves.
import server/scenarios { CommandResult, run_command, write_file }
import ./districts { District, inputs, with_district }
import ./samples { outcome, with_helper }

test "a script may fill a gap in the library itself" {
  shim = "import collections\nif not hasattr(collections, 'Mapping'): collections.Mapping = dict\n"
  expect outcome(shim + "collections.Mapping") == "ok"
  expect outcome("import math\nmath.isqrt\nmath.isqrt = f") == "3.7 at 2"
}

// Returns the versions that fail. The code may PATCH a name that 3.10 removed, and USE it.
fn with_patch(code: Str, helper: Str = "") -> Text {
  [script, other] = [code, helper].map(source => {
    "import collections.abc, sys\n{source}"
      .replace("PATCH", "collections.Mapping = collections.abc.Mapping")
      .replace("USE", "collections.Mapping")
      .replace("HAS", "hasattr(collections, 'Mapping')")
  }) else panic("there are two files")

  with_helper(script, other).cut_text(" at ").0
}

test "a patch doesn't cover a use that some path reaches without it" {
  code = each(
    "if a: PATCH\nelse: USE",
    "if a: PATCH\nfrom collections import Mapping",
    "if a: PATCH\nif HAS: pass\nUSE",
    "if a: PATCH\nif a or HAS: USE",
    "if a: PATCH\nif not (a and HAS): USE",
    "while a: PATCH\nUSE",
    "try: a['b']; PATCH\nexcept KeyError: pass\nUSE",
    "try: import yaml; PATCH\nexcept ImportError: pass\nUSE",
    "try: import winreg; PATCH\nexcept ImportError: pass\nUSE",
    "try: import b; PATCH\nexcept OSError: pass\nUSE",
    "try: f(); PATCH\nfinally: USE",
    "def fix(): PATCH\na and fix()\nUSE",
    "def fix():\n  if a: return\n  PATCH\nfix()\nUSE",
    "def fix(): PATCH\ndef run(): USE",
    "def run(): USE\nif a: PATCH; run()\nelse: run()",
    "def run(): USE\nif a: PATCH",
    "class A:\n  def run(self): USE\nA().run()\nPATCH",
    "class A:\n  def run(self): USE\ndef main(): A().run()\nmain()\nPATCH",
    "import b\ndef run(): USE\nsteps = [run]\nb.start(steps)\nPATCH",
  )
  expect with_patch(code, "def start(steps): steps[0]()") == "3.10 3.11 3.12"
}

test "a patch covers a use that every path reaches with it" {
  code = each(
    "if a: PATCH; USE",
    "if a: PATCH\nelse: PATCH\nUSE",
    "if a: PATCH\nelse: sys.exit(1)\nUSE",
    "if sys.version_info >= (3, 10): PATCH\nUSE",
    "try: USE\nexcept AttributeError: PATCH\nUSE",
    "try: PATCH\nexcept AttributeError: pass\nUSE",
    "try: from collections.abc import Mapping; PATCH\nexcept ImportError: pass\nUSE",
    "try: PATCH; f()\nexcept OSError: USE\nfinally: USE",
    "try: f()\nfinally: PATCH\nUSE",
    "try: f(); PATCH\nfinally: f()\nUSE",
    "def fix():\n  if HAS: return\n  PATCH\nfix()\nUSE",
    "def run(): USE\nPATCH\nrun()",
    "def run(): USE\nif a: PATCH; run()",
    "def run(): USE\nPATCH\natexit.register(run)",
    "class A:\n  def run(self): USE\nPATCH\nA().run()",
    "class A:\n  def run(self): USE\ndef main(): PATCH; A().run(); sys.exit()\nmain()",
    "f()\nPATCH\nclass A:\n  def run(self): USE",
  )
  expect with_patch(code) == "ok"
}

test "a guard still works after a patch that may not have run, and both its sides count" {
  code = each(
    "if HAS: USE; OLD",
    "if not HAS: PATCH\nelse: OLD\nUSE",
    "if a and HAS: USE; OLD",
    "HAS and USE and __import__('imp')",
    "(USE, __import__('imp')) if HAS else 0",
    "found = HAS\nif not found or a: PATCH\nelse: OLD\nUSE",
    "if getattr(collections, 'Mapping', None) is None: PATCH\nelse: OLD\nUSE",
    "try: USE; OLD\nexcept AttributeError: PATCH\nUSE",
  )
  expect with_patch("if a: PATCH\n" + code.replace("OLD", "import imp")) == "3.12"
}

test "a patch covers its own file's functions, and no other file" {
  helper = "def run(): USE\ndef fix(): PATCH\nif __name__ == '__main__': run(); fix()\n"
  script = each("import b\nUSE", "import b\nb.fix()\nUSE")
  expect with_patch(script, helper + "PATCH") == "3.10 3.11 3.12"
  expect with_patch("PATCH\nimport b\nb.run()", helper) == "3.10 3.11 3.12"
  expect with_patch("import b\nb.run()", helper + "PATCH") == "ok"
}

test "a patch that may not have run covers nothing" with scenarios {
  district = District { images: "new,3.11\nold,3.6\nmid,3.9\n" }
  with_district(district, () => {
    a = """
      import collections.abc, sys
      if sys.platform == "win32":
          collections.Mapping = collections.abc.Mapping
      print(collections.Mapping)
      """
    write_file("s/a.py", a)
    b = """
      import collections.abc
      if not hasattr(collections, "Mapping"):
          collections.Mapping = collections.abc.Mapping
      print(collections.Mapping)
      """
    write_file("s/b.py", b)
    expected = """
      Script  old  mid  new   Oldest
              3.6  3.9  3.11
      a.py    ok   ok   FAIL  3.6
      b.py    ok   ok   ok    3.6

      a.py
        a.py:4: collections.Mapping was removed in 3.10
            | print(collections.Mapping)
            fails on new

      """
    expect run_command("{inputs} s") == CommandResult { exit_code: 1, stdout: expected }
  })
}
