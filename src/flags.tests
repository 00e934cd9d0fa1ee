// Flags that a check has set, and that something else may set again.
import server/scenarios { CommandResult, run_command, write_file }
import ./districts { District, all_inputs, with_district }
import ./samples { new_way, outcome }

test "a flag guards and refuses so long as it's false on every path" {
  (first, again) = each(
    ("on = NEW", "on = False"),
    ("on = NEW", "on = None"),
    ("on = NEW", "on = NEW"),
    ("on = a and NEW", "on = False"),
    ("on = 1 if NEW else 0", "on = 0"),
  )
  setup = "{new_way}{first}\nif a: {again}\n"
  expect outcome(setup + "if on: new()") == "ok"
  expect outcome(setup + "if not on: sys.exit(1)\nnew()") == "3.7 at 6"
}

test "a status or a message that a check set still stops the script if something else may set it" {
  (none_yet, first, second, ending) = each(
    ("0", "1", "1", "sys.exit(status)"),
    ("os.EX_OK", "os.EX_CONFIG", "os.EX_CONFIG", "sys.exit(status)"),
    ("0", "1", "2", "if status: sys.exit(status)"),
    ("None", "'too old'", "'no disk'", "if status: sys.exit(status)"),
  )
  setup = "import os; status = {none_yet}\nif not NEW: status = {first}\nif a: status = {second}"
  expect outcome("{new_way}{setup}\n{ending}\nnew()") == "3.7 at 7"
}

test "a loop or a try that may set a flag to another value leaves it unknown" {
  code = each(
    "for a in b:\n  if on: new()\n  on = False\n  if a: on = True",
    "for a in b:\n  if on: new()\n  on = on or a",
    "for a in b:\n  if on: new()\n  on, a = True, False",
    "for a in b:\n  if on: new()\n  on = 0.0",
    "while a: on = a and b\nif on: new()",
    "try: on = True; f(); on = False\nexcept OSError:\n  if on: new()",
  )
  expect outcome("{new_way}on = NEW\n{code}") == "3.7 at 2"
}

test "a flag keeps its check when another condition may give it the same value" with scenarios {
  district = District { installed: "library,linux,\ncart,windows,\nstaff,macos,yaml ldap\n" }
  with_district(district, () => {
    forced_py = """
      import math, sys
      USE = sys.version_info >= (3, 9)
      if "--plain" not in sys.argv:
          USE = True
      if USE:
          math.lcm(4, 6)
      """
    write_file("s/forced.py", forced_py)
    plain_py = """
      import math, sys
      USE = sys.version_info >= (3, 9)
      if "--plain" in sys.argv:
          USE = False
      if USE:
          math.lcm(4, 6)
      """
    write_file("s/plain.py", plain_py)
    system_py = """
      import os, sys
      ok = True
      if sys.platform != "darwin":
          ok = False
      if not os.path.isdir("."):
          ok = False
      if not ok:
          sys.exit("can't run here")
      """
    write_file("s/system.py", system_py)
    version_py = """
      import os, sys
      ok = True
      if sys.version_info < (3, 9):
          ok = False
      if not os.path.isdir("."):
          ok = False
      if not ok:
          sys.exit("can't run here")
      """
    write_file("s/version.py", version_py)
    expected = """
      Script      library  cart  staff  Oldest
                  3.6      3.9   3.12
      forced.py   FAIL     ok    ok     3.9
      plain.py    ok       ok    ok     3.6
      system.py   FAIL     FAIL  ok     3.12
      version.py  FAIL     ok    ok     3.9

      forced.py
        forced.py:6: math.lcm needs 3.9
            | math.lcm(4, 6)
            fails on library

      system.py
        system.py:8: a system check stops the script here
            | sys.exit("can't run here")
            fails on library, cart

      version.py
        version.py:8: a version check stops the script here
            | sys.exit("can't run here")
            fails on library

      """
    expect run_command("{all_inputs} s") == CommandResult { exit_code: 1, stdout: expected }
  })
}
