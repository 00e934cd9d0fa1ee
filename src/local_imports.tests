// Imports of the project's own files and packages.
import server/scenarios { CommandResult, run_command, write_file }
import ./districts { District, bad_input, inputs, with_district }
import ./samples { attempt, outcome, outcome_of, with_helper }

test "an import brings in each file that Python would run" {
  (source, expected) = each(
    ("import helper", "3.12 at helper.py:1"),
    ("from helper import *", "3.12 at helper.py:1"),
    ("def f(): import helper", "3.12 at helper.py:1"),
    ("import pkg", "3.7 at pkg/__init__.py:1"),
    ("from pkg import old", "3.7 3.12 at pkg/__init__.py:1 pkg/old.py:1"),
    ("import pkg.inner.up", "3.7 3.12 at pkg/__init__.py:1 pkg/old.py:1"),
    ("import plain.folder", "3.12 at plain/folder.py:1"),
    ("import tomllib, time", "ok"),
    ("import broken", "3.7? 3.8? 3.9? 3.10? 3.11? 3.12? at broken.py:1"),
    ("import plain.absent", "3.7? 3.8? 3.9? 3.10? 3.11? 3.12? at a.py:1"),
    ("from .. import outside", "3.7? 3.8? 3.9? 3.10? 3.11? 3.12? at a.py:1"),
  )
  files = [
    ("a.py", source),
    ("helper.py", "import imp"),
    ("pkg.py", "import imp"),
    ("pkg/__init__.py", "(a := 1)"),
    ("pkg/old.py", "import imp"),
    ("pkg/inner/up.py", "from ..old import a"),
    ("plain/folder.py", "import imp"),
    ("tomllib.py", ""),
    ("time.py", "import imp"),
    ("broken.py", "def ("),
  ]
  expect outcome_of(files) == expected
}

test "a submodule counts even if a guarded import has already named it" {
  (script, package, expected) = each(
    ("try: import pkg.old\nexcept ImportError: pass\nfrom pkg import old", "", "3.12"),
    ("def f(): import pkg.old\ntry: f()\nexcept ImportError: from pkg import old", "", "3.12"),
    ("from pkg import old", "try: from . import old\nexcept ImportError: old = None", "ok"),
    ("from pkg import old", "import sys\nif sys.version_info[1] == 9: from . import old", "3.12"),
    ("from pkg import old", "def old(): pass", "ok"),
  )
  files = [("a.py", script), ("pkg/__init__.py", package), ("pkg/old.py", "import imp")]
  expect outcome_of(files).cut_text(" at ").0 == expected
}

test "a star brings in the submodules that a package lists" {
  (listed, expected) = each(
    ("__all__ = ['f', 'old']", "3.12 at pkg/old.py:1"),
    ("__all__ = ('old',)", "3.12 at pkg/old.py:1"),
    ("__all__ = ['f']", "ok"),
    ("", "ok"),
  )
  files = [("a.py", "from pkg import *"), ("pkg/__init__.py", listed), ("pkg/old.py", "import imp")]
  expect outcome_of(files) == expected
}

test "a guarded import of a local file guards its syntax too" {
  expect with_helper("import sys\nif sys.version_info >= (3, 8): import b", "(a := 1)") == "ok"
  expect with_helper(attempt("import b", "SyntaxError", "time.clock"), "(a := 1)") == "ok"
  expect with_helper(attempt("import b", "ImportError", "pass"), "(a := 1)") == "3.7 at b.py:1"
  expect with_helper(attempt("import b", "ImportError", "pass"), "def (").starts_with("3.7? ")
}

test "a try around an import guards what runs at once, and not what's called later" {
  script = attempt("import b", "(ImportError, AttributeError)", "pass")
  expect with_helper(script, "import tomllib\naiter\ndef f(): aiter") == "ok"
  expect with_helper(script, "import math\ndef f(): math.isqrt") == "3.7 at b.py:2"
  expect with_helper(script, "if a: import tomllib\ndef f(): aiter") == "3.7 3.8 3.9 at b.py:2"
}

test "checks and libraries are followed through another file's names" {
  helper = "import sys, math as m\nNEW = sys.version_info >= (3, 11)\nif NEW: import tomllib"
  expect with_helper("from b import NEW\nif NEW: import tomllib", helper) == "ok"
  expect with_helper("import b\nif b.NEW: b.tomllib.load", helper) == "ok"
  expect with_helper("from b import *\nm.isqrt", helper) == "3.7 at a.py:2"
  expect with_helper("from b import tomllib", helper) == "3.7 3.8 3.9 3.10 at a.py:1"
}

test "a star hands on just what Python would" {
  optional = "try: import tomllib\nexcept ImportError: pass"
  (script, helper, expected) = each(
    ("from b import *\ntomllib.load", "{optional}", "3.7 3.8 3.9 3.10 at a.py:2"),
    ("from b import *", "{optional}", "ok"),
    ("from b import *", "{optional}\n__all__ = ['tomllib']", "3.7 3.8 3.9 3.10 at a.py:1"),
    ("from b import *\naiter", "__all__ = ['f']\nf = aiter = 1", "3.7 3.8 3.9 at a.py:2"),
    ("from b import *\n_m.isqrt", "__all__ = ['_m']\nimport math as _m", "3.7 at a.py:2"),
    (
      "from b import *\nm.isqrt",
      "__all__ = []\n__all__.append('m')\nimport math as m",
      "3.7 at a.py:2",
    ),
    ("import math\nif a: from b import *\nmath.isqrt", "math = 1", "3.7 at a.py:3"),
    ("from b import isqrt", "from math import *", "3.7 at a.py:1"),
  )
  expect with_helper(script, helper) == expected
}

test "an imported file's main block doesn't run" {
  expect with_helper("import b", "if __name__ == '__main__': import imp") == "ok"
  expect outcome("if __name__ == '__main__': import imp") == "3.12 at 1"
}

test "a failure in an import shows the way to it, and unchecked imports are listed" with scenarios {
  district = District { images: "staff,3.12\ncart,3.10\nlab,3.9\nlibrary,3.7.3\n" }
  with_district(district, () => {
    write_file("s/fine.py", "print(1)\n")
    write_file("s/jobs/wifi.py", "import requests\nimport network\n")
    write_file("s/lib/network.py", "\n\nimport legacy\n")
    write_file("s/lib/legacy.py", "import imp\n")
    expected = """
      Script        library  lab  cart  staff  Oldest
                    3.7.3    3.9  3.10  3.12
      fine.py       ok       ok   ok    ok     3.7.3
      jobs/wifi.py  ok       ok   ok    FAIL   3.7.3

      jobs/wifi.py
        lib/legacy.py:1: the module imp was removed in 3.12
            | import imp
            reached through jobs/wifi.py:2, lib/network.py:3
            fails on staff

      Not checked, as they aren't in the folder, the standard library or the table:
        requests

      """
    expect run_command("{inputs} --lib ./lib/ s")
      == CommandResult { exit_code: 1, stdout: expected }
    expect run_command("{inputs} --lib x s") == bad_input("s has no folder of Python files named x")
  })
}

test "a submodule counts against each script that imports it" with scenarios {
  district = District { images: "staff,3.12\ncart,3.10\nlab,3.9\nlibrary,3.7.3\n" }
  with_district(district, () => {
    write_file("s/pkg/__init__.py", "")
    write_file("s/pkg/old.py", "import imp\n")
    for name in ["a", "b"] { write_file("s/{name}.py", "from pkg import old\n") }
    rows = run_command("{inputs} s a.py b.py").stdout.lines()
    expect rows[2] == "a.py    ok       ok   ok    FAIL   3.7.3"
    expect rows[3] == "b.py    ok       ok   ok    FAIL   3.7.3"
  })
}

test "a package with no __init__.py may lie partly in a --lib folder" with scenarios {
  district = District { images: "staff,3.12\ncart,3.10\nlab,3.9\nlibrary,3.7.3\n" }
  with_district(district, () => {
    write_file("s/a.py", each("from plain import old", "import plain.old", "import plain.new"))
    write_file("s/plain/new.py", "from . import old\n")
    write_file("s/lib/plain/old.py", "import imp\n")
    rows = run_command("{inputs} --lib lib s a.py").stdout.lines()
    expect rows[2] == "a.py    ok       ok   ok    FAIL   3.7.3"
  })
}

test "a package brings in only the submodules that are imported or in its __all__" with scenarios {
  district = District {
    features: "module,tomllib,3.11,\nmodule,graphlib,3.9,\n",
    images: "staff,3.12\nlibrary,3.6\ncart,3.9\n",
  }

  with_district(district, () => {
    write_file("s/bare.py", "import kit\n")
    write_file("s/chain.py", "import kit.net\n")
    write_file("s/star.py", "from kit import *\n")
    write_file("s/kit/__init__.py", "__all__ = [\"order\"]\n")
    write_file("s/kit/net.py", "import os\nfrom .config import NAME\n")
    write_file("s/kit/config.py", "NAME = \"lab\"\nimport tomllib\n")
    write_file("s/kit/order.py", "import graphlib\n")
    expected = """
      Script    library  cart  staff  Oldest
                3.6      3.9   3.12
      bare.py   ok       ok    ok     3.6
      chain.py  FAIL     FAIL  ok     3.12
      star.py   FAIL     ok    ok     3.9

      chain.py
        kit/config.py:2: the module tomllib needs 3.11
            | import tomllib
            reached through chain.py:1, kit/net.py:2
            fails on library, cart

      star.py
        kit/order.py:1: the module graphlib needs 3.9
            | import graphlib
            reached through star.py:1
            fails on library

      """
    expect run_command("{inputs} s") == CommandResult { exit_code: 1, stdout: expected }
  })
}
