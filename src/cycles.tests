// Cycles of imports.
import server/scenarios { run_command, write_file }
import ./districts { District, inputs, with_district }
import ./samples { attempt, outcome_of, with_helper }

test "a cycle of imports loses nothing" {
  expect with_helper("import b\n(a := 1)", "import a\nimport imp") == "3.7 3.12 at a.py:2 b.py:2"
}

test "a try guards a cycle, and a package whose modules import from it" {
  script = attempt("import b", "ImportError", "pass")
  expect outcome_of([("a.py", script), ("b.py", "import c"), ("c.py", "import b, imp")]) == "ok"
  package = "from . import c\nfrom .c import f\nimport imp"
  expect outcome_of([("a.py", script), ("b/__init__.py", package), ("b/c.py", "from . import d")])
    == "ok"
}

test "a module that fails in a cycle may still load when the cycle is entered at another" {
  script = """
    try: import b
    except ImportError: pass
    try: import c
    except BaseException: pass
    try:
      import b
      aiter
    except ImportError: pass
    """
  files = [("a.py", script), ("b.py", "import c"), ("c.py", "import b\nimport tomllib")]
  expect outcome_of(files) == "3.7 3.8 3.9 at a.py:7"
}

test "a cycle that another script has entered elsewhere can't hide a fault" with scenarios {
  district = District { images: "staff,3.12\ncart,3.10\nlab,3.9\nlibrary,3.7.3\n" }
  with_district(district, () => {
    write_file("s/a.py", "import b\nimport c\n")
    write_file("s/b.py", "import a\nimport imp\n")
    write_file("s/c.py", "import sys\nif sys.version_info >= (3, 12): sys.exit(1)\n")
    write_file("s/first.py", "import a\n")
    write_file("s/second.py", "try: import b\nexcept ImportError: pass\n")
    rows = run_command("{inputs} s {each("", "first.py ")}second.py").stdout.lines()
    expect rows.has("second.py  ok       ok   ok    FAIL   3.7.3")
  })
}

test "a try inside a cycle can't hide a fault from a script that enters it there" with scenarios {
  district = District { images: "staff,3.12\ncart,3.10\nlab,3.9\nlibrary,3.7.3\n" }
  with_district(district, () => {
    write_file("s/a.py", "(n := 1)\nimport b\n")
    write_file("s/b.py", "try: import c\nexcept RuntimeError: pass\n")
    write_file("s/c.py", "import a, sys\nif sys.version_info < (3, 8): raise RuntimeError\n")
    write_file("s/first.py", "import a\n")
    write_file("s/second.py", "import b\n")
    rows = run_command("{inputs} s {each("", "first.py ")}second.py").stdout.lines()
    expect rows.has("second.py  FAIL     ok   ok    ok     3.9")
  })
}
