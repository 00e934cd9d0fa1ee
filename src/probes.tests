// Calls that name a feature in a string, such as hasattr and import_module.
import ./samples { attempt, may_hold, outcome, outcome_of, with_helper }

test "asking whether a feature is there is a version check" {
  (condition, expected) = each(
    ("hasattr(time, 'clock')", "3.7"),
    ("not hasattr(str, 'removeprefix')", "3.7 3.8"),
    ("getattr(math, 'isqrt', None) is None", "3.7"),
    ("importlib.util.find_spec('tomllib') is not None", "3.11 3.12"),
    ("hasattr(sys, 'frozen')", "3.7 3.8 3.9 3.10 3.11 3.12"),
  )
  expect may_hold("import importlib.util\nif {condition}") == expected
}

test "a feature that's named in a string counts" {
  expect outcome("import math\ngetattr(math, 'isqrt')") == "3.7 at 2"
  expect outcome("__import__('imp')\n__import__('math').isqrt") == "3.7 3.12 at 1 2"
  expect outcome("__import__('math', fromlist=['floor']).isqrt") == "3.7 at 1"
  expect with_helper("import importlib\nimportlib.import_module('b')", "import imp")
    == "3.12 at b.py:1"
  expect outcome(attempt("__import__('imp')", "ImportError", "__import__('')")) == "ok"
}

test "a module that's named in a string is followed, whatever other arguments the call has" {
  call = each(
    "__import__('pkg.old', globals(), locals())",
    "__import__('pkg.old', globals(), locals(), ['f'], 0)",
    "__import__('pkg.old', fromlist=['f'])",
    "import_module('pkg.old', None)",
    "import_module('.old', 'pkg')",
    "import_module('.old', package='pkg')",
    "import_module('..old', 'pkg.inner')",
    "import_module(name='pkg.old')",
  )
  script = "from importlib import import_module\n{call}"
  expect outcome_of([("a.py", script[..]), ("pkg/old.py", "import imp")]) == "3.12 at pkg/old.py:1"
}
