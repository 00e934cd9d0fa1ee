import server/scenarios { CommandResult, run_command, write_file }
import ./districts { District, all_inputs, inputs, with_district }
import ./samples { bad_input }

test "the grid is followed by the lines behind each failure" with scenarios {
  district = District { images: "staff,3.12\ncart,3.10\nlab,3.9\nlibrary,3.7.3\n" }
  with_district(district, () => {
    write_file("s/fine.py", "print(1)\n")
    write_file("s/new.py", "match a:\n  case 1:\n    pass\n(b := 2)\n")
    write_file("s/newer.py", "type A = int\n")
    expected = """
      Script    library  lab   cart  staff  Oldest
                3.7.3    3.9   3.10  3.12
      fine.py   ok       ok    ok    ok     3.7.3
      new.py    FAIL     FAIL  ok    ok     3.10
      newer.py  FAIL     FAIL  FAIL  ?      none

      new.py
        new.py:1: a match statement needs 3.10
            | match a:
            fails on library, lab
        new.py:4: the := operator needs 3.8
            | (b := 2)
            fails on library

      newer.py
        newer.py:1: a type statement needs 3.12
            | type A = int
            fails on library, lab, cart
        newer.py:1: couldn't be read: invalid syntax
            | type A = int
            unknown on staff

      """
    expect run_command("{inputs} s") == CommandResult { exit_code: 1, stdout: expected }
    expect run_command("{inputs} s ./fine.py").exit_code == 0
  })
}

test "scripts are found by their name or first line, outside packages and hidden folders"
    with scenarios {
  district = District { images: "staff,3.12\ncart,3.10\nlab,3.9\nlibrary,3.7.3\n" }
  with_district(district, () => {
    write_file("s/fine.py", "print(1)\n")
    for path in [
      "a/b.py", "pkg/__init__.py", "pkg/c/d.py", ".git/e.py", "env/pyvenv.cfg", "env/f.py",
    ] {
      write_file("s/{path}", "")
    }

    write_file("s/wifi", "#!/usr/bin/env python3\n")
    write_file("s/shell", "#!/bin/sh\npython3 wifi\n")
    rows = run_command("{inputs} s").stdout.lines()
    expect rows[2..].map(row => copy row.cut(' ').0) == ["a/b.py", "fine.py", "wifi"]
  })
}

test "a script can't put escape codes in the report" with scenarios {
  district = District { images: "staff,3.12\ncart,3.10\nlab,3.9\nlibrary,3.7.3\n" }
  with_district(district, () => {
    write_file("s/a.py", concat(["(a := '", [27], "[2J')"]))
    output = run_command("{inputs} s").stdout
    expect output.contains("[2J") and not output.has(27)
  })
}

test "bad input exits with 2, and prints no grid" with scenarios {
  district = District { images: "staff,3.12\ncart,3.10\nlab,3.9\nlibrary,3.7.3\n" }
  with_district(district, () => {
    write_file("s/fine.py", "print(1)\n")
    write_file("empty/notes.txt", "")
    expect run_command("{inputs} empty") == bad_input("empty has no scripts")
    expect run_command("{inputs} s x.py") == bad_input("s has no script named x.py")
    expect run_command("{inputs} x") == bad_input("\"x\": no such file or folder")
    expect run_command("--table images.csv --images images.csv s")
      == bad_input("images.csv:1: there's no column named kind")
    expect run_command("--table table.csv --images table.csv s")
      == bad_input("table.csv:1: there's no column named image")
    expect run_command("s").exit_code == 2
  })
}

test "syntax that the table forgot is pointed out" with scenarios {
  district = District { images: "staff,3.12\ncart,3.10\nlab,3.9\nlibrary,3.7.3\n" }
  with_district(district, () => {
    write_file("s/a.py", "f''")
    expect run_command("{inputs} s").stdout.ends_with("no row for this syntax:\n  f_string\n")
  })
}

test "a module's function isn't taken for a removed method" with scenarios {
  district = District { images: "new,3.10\nold,3.8\n" }
  with_district(district, () => {
    write_file("s/fine.py", "print(1)\n")
    write_file(
      "s/both.py",
      "import six\nimport six as compat\nd = \{}\nsix.iteritems(d)\ncompat.iteritems(d)\n",
    )
    write_file("s/env.py", "import os\nos.environ.has_key(\"A\")\n")
    write_file("s/plain.py", "d = \{}\nd.iteritems()\n")
    expected = """
      Script    old   new   Oldest
                3.8   3.10
      both.py   ok    ok    3.8
      env.py    FAIL  FAIL  none
      fine.py   ok    ok    3.8
      plain.py  FAIL  FAIL  none

      env.py
        env.py:2: the method has_key was removed in 3.0
            | os.environ.has_key("A")
            fails on old, new

      plain.py
        plain.py:2: the method iteritems was removed in 3.0
            | d.iteritems()
            fails on old, new

      Not checked, as they aren't in the folder, the standard library or the table:
        six

      """
    expect run_command("{inputs} s") == CommandResult { exit_code: 1, stdout: expected }
  })
}

test "a keyword counts through a wrapper or a partial" with scenarios {
  district = District { images: "new,3.11\nold,3.6\nmid,3.9\n" }
  with_district(district, () => {
    a = """
      import sh
      sh.run(["true"], capture_output=True)
      """
    write_file("s/a.py", a)
    b = """
      import functools, subprocess
      run = functools.partial(subprocess.run, capture_output=True)
      run(["true"])
      """
    write_file("s/b.py", b)
    sh = """
      import subprocess
      def run(command, **options):
          return subprocess.run(command, check=True, **options)
      """
    write_file("s/sh.py", sh)
    expected = """
      Script  old   mid  new   Oldest
              3.6   3.9  3.11
      a.py    FAIL  ok   ok    3.9
      b.py    FAIL  ok   ok    3.9
      sh.py   ok    ok   ok    3.6

      a.py
        a.py:2: subprocess.run(capture_output=...) needs 3.7
            | sh.run(["true"], capture_output=True)
            fails on old

      b.py
        b.py:2: subprocess.run(capture_output=...) needs 3.7
            | run = functools.partial(subprocess.run, capture_output=True)
            fails on old

      """
    expect run_command("{inputs} s") == CommandResult { exit_code: 1, stdout: expected }
  })
}

test "a keyword that's guarded, or never reaches the library, doesn't count" with scenarios {
  district = District { images: "new,3.11\nold,3.6\nmid,3.9\n" }
  with_district(district, () => {
    a = """
      import sh, sys
      if sys.version_info >= (3, 7):
          sh.run(["true"], capture_output=True)
      """
    write_file("s/a.py", a)
    b = """
      import subprocess, sys
      def run(command, **options):
          if sys.version_info < (3, 7):
              options.pop("capture_output", None)
          return subprocess.run(command, **options)
      run(["true"], capture_output=True)
      """
    write_file("s/b.py", b)
    c = """
      import subprocess
      def run(command, capture_output=False, **options):
          return subprocess.run(command, **options)
      run(["true"], capture_output=True)
      """
    write_file("s/c.py", c)
    d = """
      import subprocess
      def run(command, **options):
          try:
              return subprocess.run(command, **options)
          except TypeError:
              return subprocess.run(command)
      run(["true"], capture_output=True)
      """
    write_file("s/d.py", d)
    sh = """
      import subprocess
      def run(command, **options):
          return subprocess.run(command, check=True, **options)
      """
    write_file("s/sh.py", sh)
    expected = """
      Script  old  mid  new   Oldest
              3.6  3.9  3.11
      a.py    ok   ok   ok    3.6
      b.py    ok   ok   ok    3.6
      c.py    ok   ok   ok    3.6
      d.py    ok   ok   ok    3.6
      sh.py   ok   ok   ok    3.6

      """
    expect run_command("{inputs} s") == CommandResult { exit_code: 0, stdout: expected }
  })
}

test "a patch that may not have run covers nothing" with scenarios {
  district = District { images: "new,3.11\nold,3.6\nmid,3.9\n" }
  with_district(district, () => {
    a = """
      import collections.abc, sys
      if sys.platform == "win32":
          collections.Mapping = collections.abc.Mapping
      print(collections.Mapping)
      """
    write_file("s/a.py", a)
    b = """
      import collections.abc
      if not hasattr(collections, "Mapping"):
          collections.Mapping = collections.abc.Mapping
      print(collections.Mapping)
      """
    write_file("s/b.py", b)
    expected = """
      Script  old  mid  new   Oldest
              3.6  3.9  3.11
      a.py    ok   ok   FAIL  3.6
      b.py    ok   ok   ok    3.6

      a.py
        a.py:4: collections.Mapping was removed in 3.10
            | print(collections.Mapping)
            fails on new

      """
    expect run_command("{inputs} s") == CommandResult { exit_code: 1, stdout: expected }
  })
}

test "a bad row of installed modules is refused, with its file and line" with scenarios {
  (row, message) = each(
    ("lbo,linux,yaml", "the image lbo isn't among the images"),
    (
      "cart,macos,requests PyYAML==6.0",
      "\"PyYAML==6.0\" isn't a top-level import name, such as yaml",
    ),
  )
  district = District { images: "lab,3.9\ncart,3.9\n", installed: "lab,linux,yaml\n{row}\n" }
  with_district(district, () => {
    write_file("s/a.py", "import yaml\n")
    expect run_command("{all_inputs} s") == bad_input("installed.csv:3: {message}")
    expect run_command("{inputs} --installed x.csv s")
      == bad_input("\"x.csv\": no such file or folder")
  })
}

test "annotations count where Python evaluates them, and so does | between dicts" with scenarios {
  features = """
    syntax,future_annotations,3.7,
    subscript,list,3.9,
    union,types,3.10,
    union,dicts,3.9,
    """
  district = District { features, images: "staff,3.12\nlibrary,3.6\ncart,3.9\n" }
  with_district(district, () => {
    hints_py = """
      def rooms(names: list[str]):
          pass
      def seat(n: int | None):
          pass
      """
    write_file("s/hints.py", hints_py)
    lazy_py = """
      from __future__ import annotations
      def seat(n: list[int] | None):
          pass
      """
    write_file("s/lazy.py", lazy_py)
    write_file("s/merge.py", "a = \{\"x\": 1} | \{\"y\": 2}\nprint(f\"\{a}\")\n")
    expected = """
      Script    library  cart  staff  Oldest
                3.6      3.9   3.12
      hints.py  FAIL     FAIL  ok     3.12
      lazy.py   FAIL     ok    ok     3.9
      merge.py  FAIL     ok    ok     3.9

      hints.py
        hints.py:1: list[...] needs 3.9
            | def rooms(names: list[str]):
            fails on library
        hints.py:3: | between types needs 3.10
            | def seat(n: int | None):
            fails on library, cart

      lazy.py
        lazy.py:1: from __future__ import annotations needs 3.7
            | from __future__ import annotations
            fails on library

      merge.py
        merge.py:1: | between dicts needs 3.9
            | a = \{"x": 1} | \{"y": 2}
            fails on library

      Not checked, as the table has no row for this syntax:
        function_annotation, f_string

      """
    expect run_command("{inputs} s") == CommandResult { exit_code: 1, stdout: expected }
  })
}

test "a feature that's removed before it's introduced is refused, with its file and line"
    with scenarios {
  district = District {
    features: "module,tomllib,3.11,\nmodule,imp,3.10,3.9\n",
    images: "staff,3.12\nlibrary,3.6\ncart,3.9\n",
  }

  with_district(district, () => {
    write_file("s/a.py", "import os\n")
    expect run_command("{inputs} s")
      == bad_input("table.csv:3: it has to be introduced before it's removed")
  })
}
