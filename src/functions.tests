// Where a function's body counts, and which guards around its calls lift it.
import ./samples { attempt, may_hold, new_way, outcome, outcome_of, with_helper }

test "a guard around a call guards the function" {
  code = each(
    "if NEW: new()",
    "def main():\n  if NEW: new()\nmain()",
    "root = new if NEW else None",
    "try: new()\nexcept AttributeError: pass",
    "class A:\n  def _new(self): new()\n  def run(self):\n    if NEW: self._new()",
    "def run(is_new):\n  if is_new: new()\nrun(NEW)",
  )
  expect outcome(new_way + code) == "ok"
}

test "a function counts if any way of calling it is unguarded" {
  code = each(
    "",
    "if NEW: new()\nnew()",
    "try: new()\nexcept AttributeError: pass\nnew()",
    "try: atexit.register(new)\nexcept AttributeError: pass",
    "def steps(): yield new()\ntry: s = steps()\nexcept AttributeError: pass",
    "def ping(): pong()\ndef pong(): ping(); new()\nping()",
    "@command\ndef run(): new()\nif NEW: run()",
    "class A:\n  def _new(self): new()\n  def run(self): self._new()",
    "def outer():\n  if a:\n    def one(): two()\n    def two(): new()\n    return one\nouter()",
    "def run():\n  if ON: new()\nON = NEW\nrun()\nON = a\nrun()\nON = NEW",
    "def run(is_new=NEW):\n  if is_new: new()\nrun(*a)",
  )
  expect outcome(new_way + code) == "3.7 at 2"
}

test "a generator expression that's kept runs after the try around it" {
  (body, expected) = each(
    ("roots = (math.isqrt(n) for n in a)", "3.7 at 2"),
    ("self.roots: A = (n for n in a if math.isqrt(n))", "3.7 at 2"),
    ("roots = (m for n in a for m in math.isqrt(n))", "3.7 at 2"),
    ("roots = (n for n in math.isqrt(a))", "ok"),
    ("roots = [math.isqrt(n) for n in a]", "ok"),
    ("total = sum(math.isqrt(n) for n in a)", "ok"),
    ("roots = (math.isqrt(n) for math in a)", "ok"),
  )
  expect outcome(attempt(body, "AttributeError", "pass")) == expected
  returned = "def roots(): return (math.isqrt(n) for n in a)\n"
  expect outcome(returned + attempt("b = roots()", "AttributeError", "pass")) == "3.7 at 1"
  expect outcome(new_way + "if NEW: roots = (new() for n in a)") == "ok"
}

test "a helper's functions count against its importer, unless the helper guards them" {
  expect with_helper("import b", new_way) == "3.7 at b.py:2"
  expect with_helper("import b", new_way + "if NEW: new()") == "ok"
  expect with_helper("import b\nb.new()", new_way + "if NEW: new()") == "3.7 at b.py:2"
}

const tried_out = """
  import math
  def main(): math.isqrt
  class A:
    def _new(self): math.isqrt
  if __name__ == '__main__': main(); A()._new()
  """

test "a helper's guard doesn't cover another file's calls, however that file gets the function" {
  (source, expected) = each(
    ("import b\nb.A()._new()", "3.7 at b.py:4"),
    ("import b\nclass B(b.A):\n  def run(self): self._new()", "3.7 at b.py:4"),
    ("import b, c\nc.renew(b.A())", "3.7 at b.py:4"),
    ("import b\nfor step in [b]: step.main()", "3.7 at b.py:2"),
    ("import b\ngetattr(b, 'main', None)()", "3.7 at b.py:2"),
    ("import b, sys\nif sys.version_info >= (3, 8): b.A()._new(); [b][0].main()", "ok"),
    ("import b\nb.A().other()", "ok"),
    ("import c\nc.renew(a); a.main()", "ok"),
  )
  files = [("a.py", source), ("b.py", tried_out), ("c.py", "def renew(a): a._new()")]
  expect outcome_of(files) == expected
}

test "a chain of calls deeper than is followed still counts" {
  var source = "def f0(): import imp\n"
  for depth in 1..=300 {
    source.add("def f{depth}(): f{depth - 1}(); f{depth - 1}()\n")
  }

  expect outcome(source + "f300()") == "3.12 at 1"
}

test "a call of a lambda is followed as a function's is" {
  script = attempt("import b", "ImportError", "pass")
  helper = "import math\nnew = lambda: math.isqrt\nnew()\nimport tomllib"
  expect with_helper(script, helper) == "3.7 at b.py:2 b.py:4"
  expect may_hold("new = lambda: v >= (3, 11)\nif new()") == "3.11 3.12"
}

test "what a body may have called counts, even if a try catches what fails after it" {
  code = each(
    "def new(_): math.isqrt\nlist(map(new, a))",
    "def new(_): math.isqrt\nsorted(a, key=new if b else None)",
    "def steps(): yield math.isqrt\nfor a in steps(): pass",
    "sorted(a, key=lambda _: math.isqrt)",
  )
  script = attempt("import b", "ImportError", "pass")
  expect with_helper(script, "import math\n{code}\nimport tomllib") == "3.7 at b.py:2"
  expect with_helper(script, "import math, tomllib\n{code}") == "ok"
}

test "what a body runs without naming it counts before a caught failure" {
  (code, place) = each(
    ("class A:\n  def __init__(self): math.isqrt\nA()", "b.py:3"),
    ("class A:\n  def __init__(self): math.isqrt\ndef make(): A()\nmake()", "b.py:3"),
    ("class A:\n  def __init_subclass__(cls): math.isqrt\nclass B(A): pass", "b.py:3"),
    ("def wrap(f): math.isqrt\n@wrap\ndef f(): pass", "b.py:2"),
    ("def wrap(c): math.isqrt\n@wrap\nclass A: pass", "b.py:2"),
    ("def new(): math.isqrt\nfor handler in [new]: handler()", "b.py:2"),
    ("def new(): math.isqrt\nimport operator\nlist(map(operator.call, [new]))", "b.py:2"),
    ("import c\nc.A().new()", "c.py:3"),
  )
  script = attempt("import b", "ImportError", "pass")
  other = "import math\nclass A:\n  def new(self): math.isqrt"
  before = "import math\n{code}\nimport tomllib"
  after = "import math, tomllib\n{code}"
  expect outcome_of([("a.py", script), ("b.py", before), ("c.py", other)]) == "3.7 at {place}"
  expect outcome_of([("a.py", script), ("b.py", after), ("c.py", other)]) == "ok"
}

test "a method counts before a caught failure only if it's used there" {
  name = each("new", "_new")
  script = attempt("import b", "ImportError", "pass")
  class = "import math\nclass A:\n  def {name}(self): math.isqrt\n"
  use = each("A().{name}()", "atexit.register(A().{name})")
  expect with_helper(script, "{class}{use}\nimport tomllib") == "3.7 at b.py:3"
  expect with_helper(script, "{class}import tomllib\n{use}") == "ok"
}

test "a function that's only defined or stored before a caught failure doesn't count" {
  code = each("def new(): math.isqrt", "def new(): math.isqrt\na = [new]", "a = lambda: math.isqrt")
  script = attempt("import b", "ImportError", "pass")
  expect with_helper(script, "import math\n{code}\nimport tomllib") == "ok"
}
