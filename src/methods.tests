// What the table's rows for a method, and for a method's argument, match.
import server/scenarios { CommandResult, run_command, write_file }
import ./districts { District, inputs, with_district }
import ./samples { outcome, with_helper }

// Each of these has the lines that give a receiver its value, and then the receiver.
const imported_modules: List<(Text, Text)> = [
  ("import six", "six"),
  ("import six as m", "m"),
  ("import os.path as m", "m"),
  ("import future.utils", "future"),
  ("import future.utils", "future.utils"),
  ("import a1.b1.c1", "a1.b1"),
  ("import b", "b"),
  ("from b import six", "six"),
  ("import six\nm = six", "m"),
  ("if a: import six", "six"),
  ("if a: import six as m\nelse: import b as m", "m"),
  ("try: import six\nexcept ImportError: import other as six", "six"),
  ("try: import six\nexcept ImportError: six = None", "six"),
  ("try: import future.utils\nexcept ImportError: future = None", "future.utils"),
  ("six = None\ndef load():\n  global six\n  import six\nload()", "six"),
]

const other_receivers: List<(Text, Text)> = [
  ("", "six"),
  ("d = dict()", "d"),
  ("d = None", "d"),
  ("import os", "os.environ"),
  ("import os.path", "os.environ"),
  ("import six", "six.load()"),
  ("import b", "b.d"),
  ("from os import environ", "environ"),
  ("import six\nfrom other import six", "six"),
  ("import six\nsix = dict()", "six"),
  ("import six\nm = six if a else dict()", "m"),
  ("import six\nm = six.table if a else six", "m"),
  ("import six\nfor six in a: pass", "six"),
  ("if a: import six as m\nelse: m = dict()", "m"),
  ("try: import six\nexcept ImportError: six = dict()", "six"),
  ("import six\ndef load():\n  global six\n  six = dict()\nload()", "six"),
]

// Returns the versions that fail.
fn after_setup(setup: Str, use: Str, receiver: Str) -> Text {
  with_helper("{setup}\n{use.replace("RECEIVER", receiver)}", "import six\nd = dict()")
    .cut_text(" at ").0
}

test "a method row matches a name unless it's read from an imported module" {
  use = each(
    "RECEIVER.removeprefix(a)",
    "f = RECEIVER.removeprefix",
    "getattr(RECEIVER, 'removeprefix')",
    "def f(): RECEIVER.removeprefix(a)",
    "def f(given): given.removeprefix(a)\nf(RECEIVER)",
  )
  for (setup, receiver) in imported_modules {
    expect (setup, after_setup(setup, use, receiver)) == (setup, "ok")
  }

  for (setup, receiver) in other_receivers {
    expect (setup, after_setup(setup, use, receiver)) == (setup, "3.7 3.8")
  }
}

test "a method row doesn't say what an imported module has" {
  (setup, receiver) = each(imported_modules)
  use = each(
    "if hasattr(RECEIVER, 'removeprefix'): import math; math.isqrt",
    "if getattr(RECEIVER, 'removeprefix', None): import math; math.isqrt",
  )
  expect after_setup(setup, use, receiver) == "3.7"
}

test "a method row doesn't match on a local module whose source is missing" {
  expect with_helper("import b.moves\nb.removeprefix(a)", "")
    == "3.7? 3.8? 3.9? 3.10? 3.11? 3.12? at a.py:1"
}

test "a name row or an argument row matches on an imported module" {
  expect outcome("import other\nother.path().unlink(missing_ok=True)") == "3.7 at 2"
  expect outcome("try: import math\nexcept ImportError: math = None\nmath.isqrt") == "3.7 at 3"
}

test "a row for a method matches in a file that has its own method by that name" {
  (source, expected) = each(
    ("class Lock:\n  def unlink(self): self.path.unlink(missing_ok=True)", "3.7 at 2"),
    ("class Name:\n  def removeprefix(self, a): return self.text.removeprefix(a)", "3.7 3.8 at 2"),
  )
  expect outcome(source) == expected
}

test "a row for a method's argument matches on what's read from a library's object" {
  expect outcome("from pathlib import Path\nPath(a).parent.unlink(missing_ok=True)") == "3.7 at 2"
}

const namesakes = """
  class Own:
    def removeprefix(self, a): pass
    def unlink(self, missing_ok): pass
  """

// Each of these has a call, and the versions whose library lacks it.
const method_calls: List<(Text, Text)> = [
  ("RECEIVER.removeprefix(a)", "3.7 3.8"),
  ("RECEIVER.unlink(missing_ok=True)", "3.7"),
]

test "a method's row matches on all that may be the library's, whatever classes the file has" {
  (use, expected) = each(method_calls)
  classes = each("", namesakes)
  for (setup, receiver) in other_receivers {
    expect (setup, after_setup("{classes}\n{setup}", use, receiver)) == (setup, expected)
  }

  receiver = each("Own().inner", "Own().load()", "(Own() if a else b)", "super()", "''")
  expect after_setup(classes, use, receiver) == expected
}

test "a method's row doesn't match on the file's own class" {
  (use, _) = each(method_calls)
  code = each(
    use.replace("RECEIVER", "Own()"),
    use.replace("RECEIVER", "Own"),
    "own = Own()\n" + use.replace("RECEIVER", "own"),
    "def f(own): " + use.replace("RECEIVER", "own") + "\nf(Own())",
    "  def run(self): " + use.replace("RECEIVER", "self"),
    "  @classmethod\n  def run(cls): " + use.replace("RECEIVER", "cls"),
  )
  expect outcome("{namesakes}\n{code}") == "ok"
}

test "a module's function isn't taken for a removed method" with scenarios {
  district = District { images: "new,3.10\nold,3.8\n" }
  with_district(district, () => {
    write_file("s/fine.py", "print(1)\n")
    write_file(
      "s/both.py",
      "import six\nimport six as compat\nd = \{}\nsix.iteritems(d)\ncompat.iteritems(d)\n",
    )
    write_file("s/env.py", "import os\nos.environ.has_key(\"A\")\n")
    write_file("s/plain.py", "d = \{}\nd.iteritems()\n")
    expected = """
      Script    old   new   Oldest
                3.8   3.10
      both.py   ok    ok    3.8
      env.py    FAIL  FAIL  none
      fine.py   ok    ok    3.8
      plain.py  FAIL  FAIL  none

      env.py
        env.py:2: the method has_key was removed in 3.0
            | os.environ.has_key("A")
            fails on old, new

      plain.py
        plain.py:2: the method iteritems was removed in 3.0
            | d.iteritems()
            fails on old, new

      Not checked, as they aren't in the folder, the standard library or the table:
        six

      """
    expect run_command("{inputs} s") == CommandResult { exit_code: 1, stdout: expected }
  })
}
