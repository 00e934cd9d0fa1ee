// Refusals that go through a method of the project's own classes.
import server/scenarios { CommandResult, run_command, write_file }
import ./districts { District, all_inputs, with_district }
import ./samples { new_way, outcome, outcome_of }

// Each of these is the body of `run`, which may call `fail` through SELF.
const run_bodies: List<Text> = [
  "if not NEW: SELF.fail('too old')\n    new()",
  "if not NEW: SELF.fail(0)\n    new()",
  "if NEW: return new()\n    SELF.fail(1)",
  "if NEW: sys.exit(new())\n    SELF.fail(1)",
  "if a: SELF.fail(1)\n    if not NEW: return 1\n    new()",
  "if a: SELF.fail(1)\n    new()",
  "try: math.isqrt\n    except AttributeError: SELF.fail(status=2)\n    new()",
  "try:\n      if not NEW: SELF.fail(1)\n      new()\n    except SystemExit: pass",
]

test "a refusal through a method is listed just as one through a function is" {
  body = run_bodies[each(0..run_bodies.size)]
  ending = each("sys.exit(status)", "raise A", "print(status)")
  code = "HEAD:\n  def fail(FIRST status): {ending}\n  def run(FIRST):\n    {body}\n"
  rest = "if __name__ == '__main__': {each("RUN()", "sys.exit(RUN())")}\nimport imp"
  [methods, functions] = [("class A", "self,", "self.", "A().run"), ("with a", "", "", "run")].map(
    ((head, first, receiver, run)) => {
      source = (code + rest).replace("HEAD", head).replace("FIRST", first)
      outcome(new_way + source.replace("SELF.", receiver).replace("RUN", run))
    }
  ) else panic("there are two scripts")

  expect methods == functions
}

test "a method that a subclass or an assignment may replace doesn't end its caller" {
  base = "class A:\n  def step(self): raise B\n  def run(self): self.step(); import imp\n"
  (script, helper) = each(
    ("import b", "class B(A):\n  def step(self): pass"),
    ("import b", "class M:\n  def step(self): pass\nclass B(M, A): pass"),
    ("import b", "def fix(a): a.step = print"),
    ("import b\nclass A(b.A):\n  def step(self): pass", ""),
    ("from b import A as Base\nclass A(Base[int]): step = print", ""),
    ("from c import *\nclass D(C):\n  def step(self): pass", ""),
  )
  files = [
    ("a.py", script),
    ("b.py", (base + helper)[..]),
    ("c.py", "import b\nclass C(b.A): pass"),
  ]
  expect outcome_of(files) == "3.12 at b.py:3"
  expect outcome(base.replace("raise B", "raise NotImplementedError")) == "3.12 at 3"
  expect outcome(base) == "ok"
}

test "another file's class by the same name replaces nothing" {
  class = "class A:\n  def fail(self): sys.exit(1)\n  def __init__(self): NEW or self.fail()\n"
  base = each("class A: pass\nclass B(A)", "from d import A\nclass B(A)", "import d\nclass B(d.A)")
  other = "{base}:\n  def fail(self): pass"
  helper = "import sys\nNEW = sys.version_info >= (3, 8)\n{class}"
  files = [
    ("a.py", "import b"),
    ("b.py", helper[..]),
    ("c.py", other[..]),
    ("d.py", "class A: pass"),
  ]
  expect outcome_of(files) == "3.7 at b.py:5"
}

test "following a method changes nothing else about which code counts" {
  (code, expected) = each(
    ("def is_new(self): return NEW\nif A().is_new(): new()", "3.7 at 2"),
    ("def run(self): new()\nif NEW: A().run()", "3.7 at 2"),
    ("def run(self): new()\ntry: A().run()\nexcept AttributeError: import imp", "3.7 3.12 at 2 7"),
    (
      "def run(self): raise ImportError\ntry: import tomllib; A().run()\nexcept ImportError: pass\nimport imp",
      "3.12 at 8",
    ),
    ("@wrapped\n  def fail(self): sys.exit(1)\nif not NEW: A().fail()", "ok"),
    ("def fail(self): sys.exit(1); yield\nif not NEW: A().fail()", "ok"),
  )
  expect outcome("{new_way}class A:\n  {code}\nif NEW: new()") == expected
}

test "a refusal through a method counts as one through a function does" with scenarios {
  district = District { installed: "library,linux,\ncart,windows,\nstaff,macos,yaml ldap\n" }
  with_district(district, () => {
    module_py = """
      import sys
      class Setup:
          def fail(self, message):
              sys.exit(message)
          def run(self):
              try:
                  import yaml
              except ImportError:
                  self.fail("install yaml")
      Setup().run()
      """
    write_file("s/module.py", module_py)
    status_py = """
      import sys
      class Setup:
          def run(self):
              if sys.platform != "darwin":
                  return 1
              return 0
      setup = Setup()
      sys.exit(setup.run())
      """
    write_file("s/status.py", status_py)
    version_py = """
      import sys
      class Setup:
          def fail(self, message):
              sys.exit(message)
          def run(self):
              if sys.version_info < (3, 9):
                  self.fail("needs 3.9")
      Setup().run()
      """
    write_file("s/version.py", version_py)
    warns_py = """
      import sys
      class Setup:
          def fail(self, message):
              print(message)
          def run(self):
              if sys.version_info < (3, 9):
                  self.fail("3.9 is faster")
              return 0
      sys.exit(Setup().run())
      """
    write_file("s/warns.py", warns_py)
    expected = """
      Script      library  cart  staff  Oldest
                  3.6      3.9   3.12
      module.py   FAIL     FAIL  ok     3.12
      status.py   FAIL     FAIL  ok     3.12
      version.py  FAIL     ok    ok     3.9
      warns.py    ok       ok    ok     3.6

      module.py
        module.py:7: the module yaml isn't installed
            | import yaml
            fails on library, cart

      status.py
        status.py:8: a system check stops the script here
            | sys.exit(setup.run())
            fails on library, cart

      version.py
        version.py:7: a version check stops the script here
            | self.fail("needs 3.9")
            fails on library

      """
    expect run_command("{all_inputs} s") == CommandResult { exit_code: 1, stdout: expected }
  })
}
