// What a try statement guards, and where its handlers count.
import ./samples { attempt, new_way, outcome, with_helper }

test "a fallback guards what it catches" {
  (body, errors) = each(
    ("import tomllib", "ImportError"),
    ("import tomllib", "ModuleNotFoundError"),
    ("import tomllib", ""),
    ("from math import isqrt", "(OSError, ImportError)"),
    ("root = math.isqrt", "Exception"),
    ("math.isqrt(4)", "AttributeError"),
    ("aiter", "NameError"),
    ("shutil.copytree(dirs_exist_ok=True)", "TypeError"),
    ("import tomllib; math.isqrt(4)", "ImportError"),
  )
  expect outcome(attempt(body, errors, "import backport")) == "ok"
  expect outcome("import contextlib\nwith contextlib.suppress(ImportError): import imp") == "ok"
}

test "a handler that isn't for a missing feature's error is no guard" {
  (body, errors) = each(
    ("from math import isqrt", "ModuleNotFoundError"),
    ("math.isqrt(4)", "ImportError"),
    ("math.isqrt(4)", "Exception"),
    ("(a := 1)", "SyntaxError"),
    ("root = lambda: math.isqrt(4)", "AttributeError"),
    ("a and aiter; math.isqrt", "NameError"),
  )
  expect outcome(attempt(body, errors, "pass")) == "3.7 at 2"
  expect outcome(attempt("pass", "ImportError", "pass") + "else: import imp") == "3.12 at 4"
}

test "a fallback counts only on the versions that reach it" {
  expect outcome(attempt("import tomllib", "ImportError", "import imp")) == "ok"
  expect outcome(attempt("math.isqrt(4)", "AttributeError", "time.clock()")) == "ok"
  expect outcome(attempt("import tomllib", "ImportError", "collections.Mapping")) == "3.10 at 3"
  expect outcome(attempt("import tomllib", "ImportError", "pass") + "else: aiter") == "ok"
}

test "a handler that something besides the version can reach counts everywhere" {
  (body, errors) = each(
    ("import yaml", "ImportError"),
    ("import tomllib, yaml", "ImportError"),
    ("import tomllib; raise ImportError", "ImportError"),
    ("import tomllib; f()", "(ImportError, OSError)"),
  )
  expect outcome(attempt(body, errors, "import imp")) == "3.12 at 3"
}

test "what a fallback leaves behind is a version check" {
  flagged = attempt("import tomllib; found = True", "ImportError", "found = False")
  expect outcome(flagged + "if found: aiter(tomllib.load)") == "ok"
  expect outcome(flagged + "if not found: import imp") == "ok"
  emptied = attempt("import tomllib", "ImportError", "tomllib = None")
  expect outcome(emptied + "if tomllib is not None: aiter(tomllib.load)\nelse: import imp") == "ok"
}

test "a guarded import doesn't excuse an unguarded use" {
  old = "3.7 3.8 3.9 3.10"
  expect outcome(attempt("import tomllib", "ImportError", "pass") + "tomllib.load") == "{old} at 4"
  expect outcome(attempt("import tomllib as t", "ImportError", "t = None") + "t.load")
    == "{old} at 4"
  expect outcome(attempt("f = math.isqrt", "AttributeError", "f = None") + "f(4)") == "3.7 at 4"
  check = "import sys\nif sys.version_info >= (3, 11): "
  expect outcome(check + "import tomllib\ndef f(): tomllib.load") == "{old} at 3"
  expect outcome(check + "f = 1\nelse: exec('f = 2')\nprint(f)") == "ok"
  expect outcome(check + "from io import open\nopen()") == "ok"
}

test "a fallback counts where it's for something other than the version" {
  (script, helper) = each(
    (attempt("from b import PROXY", "ImportError", "import imp"), ""),
    (attempt("import b", "ImportError", "import imp"), "import msvcrt"),
    (attempt("import docker", "ImportError", "import imp"), ""),
    (attempt("import tomllib, yaml", "ImportError", "import imp"), ""),
    ("from importlib.util import find_spec\nif not find_spec('docker'):\n  import imp", ""),
  )
  expect with_helper(script, helper) == "3.12 at a.py:3"
}

test "except Exception doesn't catch a helper's exit, and nothing catches os._exit" {
  (leave, errors, expected) = each(
    ("sys.exit(1)", "Exception", "3.7 at b.py:2"),
    ("sys.exit(1)", "SystemExit", "ok"),
    ("sys.exit(1)", "", "ok"),
    ("os._exit(1)", "SystemExit", "3.7 at b.py:2"),
    ("os._exit(1)", "", "3.7 at b.py:2"),
  )
  helper = "import os, sys\nif sys.version_info < (3, 8): {leave}"
  expect with_helper(attempt("import b", errors, "pass"), helper) == expected
}

test "a handler that raises its error by name raises the same error" {
  (handler, expected) = each(
    ("raise e", "ok"),
    ("e = RuntimeError(); raise e", "3.7 at b.py:1"),
    ("raise other", "3.7 at b.py:1"),
  )
  helper = "try: from math import isqrt\nexcept ImportError as e: {handler}"
  expect with_helper(attempt("import b", "ImportError", "pass"), helper) == expected
}

test "what a path binds before it leaves early is kept after a loop, and in a finally block" {
  (code, line) = each(
    ("m = None\nfor a in b:\n  if a: import math as m; break\nm.isqrt", 7),
    (
      "def f():\n  on = NEW\n  try:\n    if a: on = True; return\n  finally:\n    if on: new()\nf()",
      2,
    ),
  )
  expect outcome("{new_way}{code}\nif NEW: new()") == "3.7 at {line}"
}

test "nothing after a function's first sure fault decides what it raises" {
  inner = "  try: math.isqrt\n  except AttributeError: import tomllib; sys.exit(1)\n"
  expect outcome("def f():\n" + inner + attempt("f()", "ImportError", "pass")) == "ok"
}

test "a fault in a finally block isn't hidden by an earlier one that's guarded" {
  helper = "import math\ntry: import tomllib\nfinally: math.isqrt"
  expect with_helper(attempt("import b", "ImportError", "pass"), helper) == "3.7 at b.py:2 b.py:3"
}
