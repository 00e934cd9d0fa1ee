import server/scenarios { CommandResult, run_command, write_file }
import ./districts { District, all_inputs, inputs, with_district }
import ./samples { outcome, outcome_of, reasons_on }

const mark = "  # oldest: ok"

test "a mark lifts any failure that a guard could" {
  source = each(
    "import math\nmath.isqrt",
    "import math; math.isqrt",
    "from os import path; aiter",
    "a.removeprefix(b)",
    "import shutil\nshutil.copytree(a, b, dirs_exist_ok=True)",
    "a: list[int] | None",
    "def f(): import imp",
    "if __name__ == '__main__': import imp",
    "import sys\nif sys.version_info >= (3, 8): a = 1\na",
    "try: import tomllib\nexcept ImportError: tomllib = None\ntomllib.load",
    "import sys; assert sys.version_info >= (3, 8)",
  )
  expect outcome(source) != "ok"
  expect outcome(source + mark) == "ok"
}

test "where a handler gives up, the mark goes on the line that's listed" {
  expect outcome("try: import imp{mark}\nexcept ImportError: exit(0)") == "ok"
  expect outcome("try: import imp\nexcept ImportError: exit({each(0, 1)}){mark}") == "3.12 at 1"
}

test "a mark lifts only the import that a script can get past, or doesn't always run" {
  (source, expected) = each(
    ("try: import imp{mark}\nexcept ImportError: exit(1)", "3.12 at a.py:1"),
    ("try: import imp{mark}\nexcept ImportError: exit(1){mark}", "3.12 at a.py:1"),
    ("try: import os; aiter{mark}\nexcept NameError: exit(1)\nexcept ImportError: raise", "ok"),
    ("try: import imp{mark}\nexcept ImportError: exit(a)", "ok"),
    ("import b", "3.12 at b.py:1"),
    ("try: import b\nexcept ImportError: pass", "3.12 at b.py:1"),
    ("try: import b\nexcept BaseException: exit(0)", "ok"),
    ("if a: import b", "ok"),
  )
  helper = "try: import imp{mark}\nexcept ImportError: exit('no')"
  expect outcome_of([("a.py", source[..]), ("b.py", helper[..])]) == expected
}

test "a keyword is vouched for where it's written" {
  wrapper = "import shutil\ndef copy(**options): shutil.copytree(**options)"
  call = "import b\nb.copy(dirs_exist_ok=True)"
  expect outcome_of([("a.py", call + mark), ("b.py", wrapper)]) == "ok"
  expect outcome_of([("a.py", call), ("b.py", wrapper + mark)]) == "3.7 at a.py:2"
}

test "a mark covers no line of the same number in another file" {
  expect outcome_of([("a.py", "import b{mark}"), ("b.py", "aiter")]) == "3.7 3.8 3.9 at b.py:1"
}

test "a mark doesn't lift new syntax" {
  expect outcome("if a: (b := aiter){mark}") == "3.7 at 1"
  expect outcome_of([("a.py", "if a: import b{mark}"), ("b.py", "(c := 1){mark}")])
    == "3.7 at b.py:1"
}

test "a mark doesn't lift what couldn't be read" {
  source = each("def ({mark}", "if a: from . import b{mark}")
  expect outcome(source) == "3.7? 3.8? 3.9? 3.10? 3.11? 3.12? at 1"
}

test "a mark doesn't lift an unconditional import" {
  helper = "import sys\nif sys.version_info >= (3, 8): new = 1\n__all__ = ['new']"
  source = each(
    "import importlib.metadata",
    "from importlib import metadata",
    "from math import floor, isqrt as root",
    "from b import new",
    "from c import isqrt",
    "from b import *",
    "class A: import importlib.metadata",
    "__import__('importlib.metadata')",
  )
  files = [("a.py", "work()\n{source}{mark}"), ("b.py", helper), ("c.py", "from math import *")]
  expect outcome_of(files) == "3.7 at a.py:2"
}

test "a mark doesn't lift an unconditional import that the image's row rules out" {
  expect reasons_on("3.9,linux,", "import yaml{mark}") == "1: the module yaml isn't installed"
  expect reasons_on("3.9,linux,", "import b", "import winreg{mark}")
    == "b.py:1: the module winreg isn't on linux"
}

test "a helper's import is only unconditional if some way to the helper is" {
  (source, expected) = each(
    ("import p.m", "3.12 at p/m.py:1"),
    ("from p import m", "3.12 at p/m.py:1"),
    ("from p import *", "3.12 at p/m.py:1"),
    ("__import__('b')", "3.12 at p/m.py:1"),
    ("if a: import p.m\nimport b", "3.12 at p/m.py:1"),
    ("import p", "ok"),
    ("if a: import b", "ok"),
    ("def f(): import b\nimport os; f()", "ok"),
  )
  files = [
    ("a.py", source),
    ("b.py", "import b, p.m"),
    ("p/__init__.py", "__all__ = ['m']"),
    ("p/m.py", "import imp  # oldest: ok"),
  ]
  expect outcome_of(files) == expected
}

test "a function that's called by its name counts after a marked line that's sure to fail" {
  step = "def main(): import tomllib\nif __name__ == '__main__': main()"
  start = each("aiter{mark}", "def f(): aiter{mark}\nf()", "import c")
  files = [
    ("a.py", "{start}\nimport b\nfor step in [b]: step.main()"),
    ("b.py", step),
    ("c.py", "aiter  # oldest: ok"),
  ]
  expect outcome_of(files) == "3.7 3.8 3.9 3.10 at b.py:1"
}

test "a marked failure doesn't hide a refusal at the end of the script" {
  use = each("aiter", "if a: aiter")
  refusal = "if sys.version_info >= (3, 8): sys.exit(run())\nsys.exit('too old')"
  expect outcome("import sys\n{use}{mark}\n{refusal}") == "3.7 at 4"
}

test "a handler that gives up isn't blamed in place of its marked import" {
  earlier = each("pass", "aiter{mark}")
  ending = each("exit(1)", "raise", "raise A")
  always = "try: import tomllib{mark}\nexcept ImportError: {ending}"
  expect outcome("{earlier}\n{always}") == "3.7 3.8 3.9 3.10 at 2"
  code = each(
    "try: aiter{mark}\nexcept NameError: {ending}",
    "def f():\n  try: import tomllib{mark}\n  except ImportError: {ending}\nf()",
    "def f(): import tomllib{mark}\ntry: f()\nexcept ImportError: {ending}",
  )
  expect outcome("{earlier}\n{code}") == "ok"
}

test "a refusal doesn't count after a marked exit that's sure to come first, even in a helper" {
  first = each("if OLD: sys.exit(0){mark}", "import b", "import c", "def f(): import b\nf()")
  check = "import sys; OLD = sys.version_info < (3, 8)\n"
  files: List<(Text, Text)> = [
    ("a.py", "{check}{first}\nif not OLD: sys.exit(run())\nsys.exit('too old')"),
    ("b.py", "{check}if OLD: sys.exit(0){mark}"),
    ("c.py", "import b"),
  ]
  expect outcome_of(files.map(file => (file.0[..], file.1[..]))) == "ok"
}

test "a refusal past a marked exit is put down to its own check" {
  dock = "if a:\n  if sys.platform != 'darwin': sys.exit('for Macs'){mark}\n"
  check = "if sys.version_info >= (3, 10): sys.exit(run())\n"
  script = "import sys\n{each(dock + check, check + dock)}sys.exit('too old')"
  expect reasons_on("3.9,linux,", script) == "5: a version check stops the script here"
}

test "where a check leads to several exits, a mark on the last leaves the others" {
  (first, second, expected) = each(
    ("", "", "3.7 at 5"),
    ("", mark[..], "3.7 at 4"),
    (mark[..], "", "3.7 at 5"),
    (mark[..], mark[..], "ok"),
  )
  check = "import sys\nif b: sys.exit('usage')\nif sys.version_info < (3, 8):"
  ending = each("sys.exit(0)", "sys.exit('too old')", "raise A")
  expect outcome("{check}\n  if a: sys.exit(1){first}\n  {ending}{second}") == expected
}

test "a mark on a bare exit doesn't pass the blame to one that comes before its check" {
  refusal = "if sys.version_info >= (3, 8): sys.exit(run())\nsys.exit('too old'){mark}"
  expect outcome("import sys\nif b: sys.exit('usage')\n{refusal}") == "ok"
}

test "a mark lifts a helper's failure for the scripts that import it" with scenarios {
  district = District { installed: "library,windows,\ncart,macos,yaml\nstaff,macos,\n" }
  with_district(district, () => {
    users_py = """
      import sys
      import accounts

      if sys.platform == "win32":
          accounts.from_registry()
      else:
          accounts.from_passwd()
      """
    write_file("s/users.py", users_py)
    accounts_py = """
      def from_registry():
          import winreg  # oldest: ok
          return winreg.HKEY_USERS


      def from_passwd():
          import pwd  # oldest: ok only called on a Mac
          return pwd.getpwall()
      """
    write_file("s/accounts.py", accounts_py)
    expected = """
      Script       library  cart  staff  Oldest
                   3.6      3.9   3.12
      accounts.py  ok       ok    ok     3.6
      users.py     ok       ok    ok     3.6

      Vouched for, and not counted:
        accounts.py:2, accounts.py:7

      """
    expect run_command("{all_inputs} s") == CommandResult { exit_code: 0, stdout: expected }
  })
}

test "a mark lifts every failure on its line, and none on another" with scenarios {
  with_district(District {}, () => {
    tiles_py = """
      import math
      import sys

      if "--square" in sys.argv:
          print(math.isqrt(30))
      if "--repeat" in sys.argv:
          print(math.lcm(4, 6), math.isqrt(50))  # oldest: ok
      if "--wall" in sys.argv:
          print(math.lcm(2, 9))#oldest: ok
      if "--floor" in sys.argv:
          print(math.lcm(3, 5))# oldest: ok
      """
    write_file("s/tiles.py", tiles_py)
    expected = """
      Script    library  cart  staff  Oldest
                3.6      3.9   3.12
      tiles.py  FAIL     ok    ok     3.9

      tiles.py
        tiles.py:5: math.isqrt needs 3.8
            | print(math.isqrt(30))
            fails on library
        tiles.py:9: math.lcm needs 3.9
            | print(math.lcm(2, 9))#oldest: ok
            fails on library

      Vouched for, and not counted:
        tiles.py:7, tiles.py:11

      """
    expect run_command("{inputs} s") == CommandResult { exit_code: 1, stdout: expected }
  })
}

test "a mark has to be a comment, spelled exactly, on the failing line" with scenarios {
  with_district(District {}, () => {
    a_py = """
      import math, sys
      if sys.argv[1:]:
          print(math.lcm(4, 6), "# oldest: ok ")
      """
    write_file("s/a.py", a_py)
    b_py = """
      import math, sys
      if sys.argv[1:]:
          # oldest: ok
          print(math.lcm(4, 6))
      """
    write_file("s/b.py", b_py)
    c_py = """
      import math, sys
      if sys.argv[1:]:
          print(math.lcm(4, 6))  # oldest: okay
      """
    write_file("s/c.py", c_py)
    d_py = """
      import math, sys
      if sys.argv[1:]:  # oldest: ok
          print(math.lcm(4, 6))
      """
    write_file("s/d.py", d_py)
    e_py = """
      import math, sys
      if sys.argv[1:]:
          print("#", math.lcm(4, 6))  # oldest: ok
      """
    write_file("s/e.py", e_py)
    expected = """
      Script  library  cart  staff  Oldest
              3.6      3.9   3.12
      a.py    FAIL     ok    ok     3.9
      b.py    FAIL     ok    ok     3.9
      c.py    FAIL     ok    ok     3.9
      d.py    FAIL     ok    ok     3.9
      e.py    ok       ok    ok     3.6

      a.py
        a.py:3: math.lcm needs 3.9
            | print(math.lcm(4, 6), "# oldest: ok ")
            fails on library

      b.py
        b.py:4: math.lcm needs 3.9
            | print(math.lcm(4, 6))
            fails on library

      c.py
        c.py:3: math.lcm needs 3.9
            | print(math.lcm(4, 6))  # oldest: okay
            fails on library

      d.py
        d.py:3: math.lcm needs 3.9
            | print(math.lcm(4, 6))
            fails on library

      Vouched for, and not counted:
        e.py:3

      """
    expect run_command("{inputs} s") == CommandResult { exit_code: 1, stdout: expected }
  })
}

test "a mark doesn't cover the rest of its statement" with scenarios {
  with_district(District {}, () => {
    first_py = """
      import math, sys
      if sys.argv[1:]:
          print(  # oldest: ok
              math.lcm(4, 6),
          )
      """
    write_file("s/first.py", first_py)
    named_py = """
      import math, sys
      if sys.argv[1:]:
          print(
              math.lcm(4, 6),  # oldest: ok
          )
      """
    write_file("s/named.py", named_py)
    expected = """
      Script    library  cart  staff  Oldest
                3.6      3.9   3.12
      first.py  FAIL     ok    ok     3.9
      named.py  ok       ok    ok     3.6

      first.py
        first.py:4: math.lcm needs 3.9
            | math.lcm(4, 6),
            fails on library

      Vouched for, and not counted:
        named.py:4

      """
    expect run_command("{inputs} s") == CommandResult { exit_code: 1, stdout: expected }
  })
}

test "a mark lifts a refusal, and the code after the exit still doesn't count" with scenarios {
  district = District { installed: "library,windows,\ncart,macos,yaml\nstaff,macos,\n" }
  with_district(district, () => {
    dock_py = """
      import math
      import sys

      if sys.platform != "darwin":
          sys.exit(0)  # oldest: ok there's no Dock to set up
      print(math.lcm(4, 6))
      """
    write_file("s/dock.py", dock_py)
    export_py = """
      import sys

      if "--yaml" in sys.argv:
          import yaml  # oldest: ok
          import tomllib
      """
    write_file("s/export.py", export_py)
    expected = """
      Script     library  cart  staff  Oldest
                 3.6      3.9   3.12
      dock.py    ok       ok    ok     3.6
      export.py  FAIL     FAIL  ok     3.12

      export.py
        export.py:5: the module tomllib needs 3.11
            | import tomllib
            fails on library, cart

      Vouched for, and not counted:
        dock.py:5, export.py:4

      """
    expect run_command("{all_inputs} s") == CommandResult { exit_code: 1, stdout: expected }
  })
}

test "a mark changes neither which fallback counts nor what's listed as not checked"
    with scenarios {
  district = District { installed: "library,windows,\ncart,macos,tomli\n" }
  with_district(district, () => {
    settings_py = """
      import sys
      try:
          import tomllib  # oldest: ok
      except ImportError:
          import tomli as tomllib
      if "--send" in sys.argv:
          import requests  # oldest: ok
      """
    write_file("s/settings.py", settings_py)
    expected = """
      Script       library  cart  staff  Oldest
                   3.6      3.9   3.12
      settings.py  FAIL     ok    ok     3.9

      settings.py
        settings.py:5: the module tomli isn't installed
            | import tomli as tomllib
            fails on library

      Vouched for, and not counted:
        settings.py:7

      Not checked, as they aren't in the folder, the standard library or the table:
        requests

      """
    expect run_command("{all_inputs} s") == CommandResult { exit_code: 1, stdout: expected }
  })
}

test "a mark lifts no `?`, and nothing that's only reached through its line" with scenarios {
  with_district(District {}, () => {
    write_file("s/clock.py", "import sys\nif sys.argv[1:]:\n    import tz  # oldest: ok\n")
    write_file("s/lib/tz.py", "ZONE = \"UTC\"\n")
    other_py = """
      import math, sys
      if sys.argv[1:]:
          print(math.lcm(4, 6))  # oldest: ok
      """
    write_file("s/other.py", other_py)
    write_file("s/seats.py", "import sys\nif sys.argv[1:]:\n    import sums  # oldest: ok\n")
    write_file("s/sums.py", "import math\ndef side(n):\n    return math.isqrt(n)\n")
    expected = """
      Script    library  cart  staff  Oldest
                3.6      3.9   3.12
      clock.py  ?        ?     ?      none
      seats.py  FAIL     ok    ok     3.9

      clock.py
        clock.py:3: couldn't be read: tz may be local; try --lib lib
            | import tz  # oldest: ok
            unknown on library, cart, staff

      seats.py
        sums.py:3: math.isqrt needs 3.8
            | return math.isqrt(n)
            reached through seats.py:3
            fails on library

      """
    expect run_command("{inputs} s clock.py seats.py")
      == CommandResult { exit_code: 1, stdout: expected }
  })
}

test "each line that's vouched for is named once, by file and then by number" with scenarios {
  with_district(District {}, () => {
    use = "if a: math.lcm, math.isqrt  # oldest: ok\n"
    write_file("s/a.py", "import math, z\n{use}{"\n".repeat(7)}{use}")
    write_file("s/b.py", "import math, z\n{use}")
    write_file("s/z.py", "import math  # oldest: ok\n{use}")
    expect run_command("{inputs} s").stdout
      .ends_with("3.6\n\nVouched for, and not counted:\n  a.py:2, a.py:10, b.py:2, z.py:2\n")
  })
}

test "a mark doesn't make a script ok that can't get past its imports" with scenarios {
  with_district(District {}, () => {
    write_file("s/always.py", "import config\n")
    write_file("s/config.py", "import tomllib  # oldest: ok\n")
    write_file("s/maybe.py", "if a: import config\n")
    expected = """
      Script     library  cart  staff  Oldest
                 3.6      3.9   3.12
      always.py  FAIL     FAIL  ok     3.12
      config.py  FAIL     FAIL  ok     3.12
      maybe.py   ok       ok    ok     3.6

      always.py
        config.py:1: the module tomllib needs 3.11
            | import tomllib  # oldest: ok
            reached through always.py:1
            fails on library, cart

      config.py
        config.py:1: the module tomllib needs 3.11
            | import tomllib  # oldest: ok
            fails on library, cart

      Vouched for, and not counted:
        config.py:1

      """
    expect run_command("{inputs} s") == CommandResult { exit_code: 1, stdout: expected }
    expect not run_command("{inputs} s always.py").stdout.contains("Vouched")
  })
}

test "a mark doesn't lift an import whose handler always ends in an error" with scenarios {
  district = District { installed: "library,linux,\ncart,windows,\nstaff,macos,yaml ldap\n" }
  with_district(district, () => {
    message_py = """
      import sys
      try:
          import yaml  # oldest: ok
      except ImportError:
          sys.exit("install yaml")
      """
    write_file("s/message.py", message_py)
    option_py = """
      import sys
      if "--yaml" in sys.argv:
          try:
              import yaml  # oldest: ok
          except ImportError:
              sys.exit("install yaml")
      """
    write_file("s/option.py", option_py)
    quiet_py = """
      import sys
      try:
          import yaml  # oldest: ok
      except ImportError:
          sys.exit(0)
      """
    write_file("s/quiet.py", quiet_py)
    raises_py = """
      import sys
      try:
          import yaml  # oldest: ok
      except ImportError:
          raise
      """
    write_file("s/raises.py", raises_py)
    expected = """
      Script      library  cart  staff  Oldest
                  3.6      3.9   3.12
      message.py  FAIL     FAIL  ok     3.12
      option.py   ok       ok    ok     3.6
      quiet.py    ok       ok    ok     3.6
      raises.py   FAIL     FAIL  ok     3.12

      message.py
        message.py:3: the module yaml isn't installed
            | import yaml  # oldest: ok
            fails on library, cart

      raises.py
        raises.py:3: the module yaml isn't installed
            | import yaml  # oldest: ok
            fails on library, cart

      Vouched for, and not counted:
        option.py:4, quiet.py:3

      """
    expect run_command("{all_inputs} s") == CommandResult { exit_code: 1, stdout: expected }
  })
}

test "a mark doesn't lift an import by call, in a class or in a try for another error"
    with scenarios {
  district = District {
    features: "module,tomllib,3.11,\n",
    images: "staff,3.12\nlibrary,3.6\ncart,3.9\n",
  }

  with_district(district, () => {
    called_py = """
      import importlib
      importlib.import_module("tomllib")  # oldest: ok
      """
    write_file("s/called.py", called_py)
    write_file("s/inside.py", "class Config:\n    import tomllib  # oldest: ok\n")
    other_py = """
      try:
          import tomllib  # oldest: ok
      except OSError:
          pass
      """
    write_file("s/other.py", other_py)
    quiet_py = """
      from contextlib import suppress
      with suppress(ImportError):
          import tomllib
      """
    write_file("s/quiet.py", quiet_py)
    expected = """
      Script     library  cart  staff  Oldest
                 3.6      3.9   3.12
      called.py  FAIL     FAIL  ok     3.12
      inside.py  FAIL     FAIL  ok     3.12
      other.py   FAIL     FAIL  ok     3.12
      quiet.py   ok       ok    ok     3.6

      called.py
        called.py:2: the module tomllib needs 3.11
            | importlib.import_module("tomllib")  # oldest: ok
            fails on library, cart

      inside.py
        inside.py:2: the module tomllib needs 3.11
            | import tomllib  # oldest: ok
            fails on library, cart

      other.py
        other.py:2: the module tomllib needs 3.11
            | import tomllib  # oldest: ok
            fails on library, cart

      """
    expect run_command("{inputs} s") == CommandResult { exit_code: 1, stdout: expected }
  })
}

test "a marked exit doesn't clear a refusal at another line" with scenarios {
  district = District { installed: "library,linux,\ncart,windows,\nstaff,macos,yaml ldap\n" }
  with_district(district, () => {
    dock_py = """
      import sys
      def run():
          return 0
      if "--dock" in sys.argv:
          if sys.platform != "darwin":
              sys.exit("for Macs")  # oldest: ok
      if sys.version_info >= (3, 10):
          sys.exit(run())
      sys.exit("needs 3.10")
      """
    write_file("s/dock.py", dock_py)
    mac_only_py = """
      import sys
      def run():
          return 0
      if sys.platform != "darwin":
          sys.exit(0)  # oldest: ok
      if sys.version_info >= (3, 10):
          sys.exit(run())
      sys.exit("needs 3.10")
      """
    write_file("s/mac_only.py", mac_only_py)
    expected = """
      Script       library  cart  staff  Oldest
                   3.6      3.9   3.12
      dock.py      FAIL     FAIL  ok     3.12
      mac_only.py  ok       ok    ok     3.6

      dock.py
        dock.py:9: a version check stops the script here
            | sys.exit("needs 3.10")
            fails on library, cart

      Vouched for, and not counted:
        dock.py:6, mac_only.py:5

      """
    expect run_command("{all_inputs} s") == CommandResult { exit_code: 1, stdout: expected }
  })
}
