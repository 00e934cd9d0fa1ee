import server/scenarios { CommandResult, run_command, write_file }
import ./districts { District, all_inputs, inputs, with_district }
import ./samples { outcome, outcome_of, reasons_on }

// The code after this begins on line 2.
const prelude = "import argparse, os, sys; OLD = sys.version_info < (3, 8)\n"

const every_version = "3.7 3.8 3.9 3.10 3.11 3.12"

// Puts a check under an `if` that the image doesn't decide. Its first side is on line 3.
fn avoidable(first: Str, second: Str) -> Text { "if a:\n  if OLD: {first}\n  else: {second}\n" }

test "a check that only words an error may give up in any way, after printing" {
  setup = "parser = argparse.ArgumentParser(); die = lambda why: exit(why); "
  side = each(
    "raise OSError(a)",
    "os._exit(1)",
    "parser.error(a)",
    "parser.exit(status=2)",
    "die(os.path.basename(a) + ': no')",
    "sys.stderr.write('%s: no' % name()); sys.stderr.flush(); quit(1)",
    "log.error('no'); why, status = 'no', 1; exit(status)",
  )
  expect outcome(setup + prelude + avoidable("exit('no')", side)) == "ok"
  expect outcome(setup + prelude + avoidable(side, "exit('no')")) == "ok"
}

test "one side of a check is a refusal if the other does work, or may not end in an error" {
  side = each(
    "pass",
    "work(); exit(1)",
    "print(work()); exit(1)",
    "import yaml; exit(1)",
    "a.b = 1; exit(1)",
    "print('no'); exit()",
    "exit(0)",
    "exit(a)",
    "exit(0 if OLD else 1)",
    "exit(1) if a else exit(0)",
  )
  expect reasons_on("3.7,,yaml", prelude + avoidable("exit('no')", side))
    == "3: a version check stops the script here"
}

test "the script's die may do other work if every side ends there" {
  die = "def die(why): tidy_up(); exit(why)\n"
  expect outcome(prelude + die + avoidable("die('a')", "die('b')")) == "ok"
  expect outcome(prelude + die + avoidable("exit('a')", "die('b')")) == "{every_version} at 4 5"
}

test "a return beside an exit only gives up if it goes to sys.exit" {
  function = "def f():\n  if a:\n    if OLD: exit('no')\n    return {each("4", "'path'", "True")}\n"
  expect outcome(prelude + function + each("f()", "use(f())", "exit(use(f()))")) == "3.7 at 4"
  call = each("exit(f())", "b = f()\nraise SystemExit(b)", "def g(): return f()\nexit(g())")
  expect outcome(prelude + function + call) == "ok"
}

test "main's return still counts as a clean exit if its status is dropped" {
  main = "def main():\n  if a:\n    if OLD: print('a'); return 1\n    print('b'); return 1\n"
  expect outcome(prelude + main + "main()") == "3.7 at 4"
  expect outcome(prelude + main + "exit(main())") == "ok"
}

test "what a function returns is still a check where the script can avoid the call" {
  function = "def kind():\n  if OLD: return 'old'\n  return 'new'\n"
  expect outcome("{prelude}{function}if a:\n  if kind() == 'old': import imp") == "ok"
}

test "a check that only words an error isn't blamed for a later one" {
  expect outcome(prelude + avoidable("exit('a')", "exit('b')") + "work()\nexit(3)") == "ok"
}

test "a refusal still counts before or around a check that only words an error" {
  words = "if os.name == 'nt': exit('a')\n  exit('b')"
  (code, expected) = each(
    ("if a and b:\n  if not OLD: return work()\n  {words}", "6: a version check"),
    ("if a:\n if OLD:\n  {words}", "6: a version check"),
    ("if OLD:\n  {words}", "5: a version check"),
  )
  script = "{prelude}def f():\n {code.replace("\n", "\n ")}\nf()"
  expect reasons_on("3.7,linux,", script) == "{expected} stops the script here"
  expect reasons_on("3.7,windows,", script) != "ok"
  expect reasons_on("3.9,windows,", script) == "ok"
}

test "a handler is only a way around an error if the image doesn't lead there" {
  (tried, error, expected) = each(
    ("work()", "PermissionError", "ok"),
    ("exit(work())", "Exception", "ok"),
    ("import yaml", "ImportError", "ok"),
    ("import imp", "ImportError", "3.12 at 2 5"),
    ("import imp; work()", "Exception", "3.12 at 2 5"),
    ("import imp", "PermissionError", "3.12 at 2"),
  )
  handler = "except {error}:\n  if OLD: exit('a')\n  else: exit('b')"
  expect outcome("{prelude}try: {tried}\n{handler}") == expected
}

const pick = "('a' if OLD else 'b')"

test "a message that a check picks may come from a helper, or be handed on" {
  code = each(
    "from b import HINT\nif a: exit(HINT)",
    "import b\nif a: b.die(b.HINT)",
    "import b\nif a: exit(b.hint())",
    "def die(why=None): exit(why or 1)\nif a: die({pick})",
    "parser = argparse.ArgumentParser()\nif a: parser.exit(5 if OLD else 1)",
    "if OLD: import textwrap as t; why = t.fill(a)\nelse: why = 'b'\nif a: exit(why)",
    "if not OLD: why = 'a'\nelif os.sep: why = 'b'\nelse: raise OSError\nif a: exit(why)",
    "def why():\n  if a: return None\n  if OLD: return 'a'\n  return 'b'\nb = why()\nif b: exit(b)",
  )
  helper = "{prelude}HINT = {pick}\ndef die(why): exit(why)\ndef hint(): return HINT"
  expect outcome_of([("a.py", (prelude + code)[..]), ("b.py", helper[..])]) == "ok"
}

test "a value is no wording if any check could have made it something else" {
  setup = each(
    "why = 'a' if OLD else a",
    "why = 'a' if OLD else work()",
    "why = int('1' if OLD else '0')",
    "why = OLD and {pick}",
    "why = None\nif OLD: why = {pick}",
    "why = {pick}\nif not OLD: why = 0",
    "if OLD: why = 'a'\nelse: work(); why = 'b'; why = why if a else None",
    "def f():\n  if OLD: return {pick}\nwhy = f()",
    "def f():\n  if not OLD: return 0\n  return {pick}\nwhy = f()",
    "def f():\n  if not OLD: exit(work())\n  return {pick}\nwhy = f()",
    "def f():\n  if a: return 0\n  if not OLD: return 0\n  if OLD: return 1\n  return 2\nwhy = f()",
  )
  expect outcome("{prelude}{setup}\nif a: exit(why)").starts_with("3.7 at ")
}

test "a check with a side that does other work still counts, though it picks a message" {
  expect outcome("{prelude}if OLD: why = 'a'\nelse: work(); why = 'b'\nif a: exit(why)")
    == "{every_version} at 4"
}

test "a message that a check picks still guards as the check does" {
  expect outcome("{prelude}why = {pick}\nif a:\n  if why == 'a': import imp") == "ok"
}

test "a condition that only chooses among errors is no way around them" {
  code = "{prelude}if a: work(); exit({pick})\nelse: exit({pick})"
  expect outcome(code) == "{every_version} at 2 3"
  expect outcome(code.replace("else: ", "elif b: ")) == "ok"
}

test "a refusal that the script can avoid keeps its entry, whatever picks its wording" {
  code = "{prelude}if a:\n  if OLD: exit('a' if os.name == 'nt' else 'b')"
  expect reasons_on("3.7,linux,", code) == "3: a system check stops the script here"
  expect reasons_on("3.9,linux,", code) == "ok"
}

test "a function that only words an error is avoidable if its calls are, wherever it's defined" {
  (script, helper) = each(
    ("import b\nif a: b.refuse()", "def refuse():BODY"),
    ("import b", "def refuse():BODY"),
    ("from b import A\nif a: A().refuse()", "class A:\n def refuse(self):BODY"),
    ("import b", "class A:\n def run(self):\n  if a: self._refuse()\n def _refuse(self):BODY"),
  )
  body = each(" exit({pick})", "\n  if OLD: exit('a')\n  exit('b')")
  expect outcome_of([("a.py", script), ("b.py", (prelude + helper.replace("BODY", body))[..])])
    == "ok"
}

test "a function that only words an error counts if a call can't be avoided, or isn't followed" {
  (script, helper) = each(
    ("b.refuse()", "def refuse():"),
    ("run(b.refuse)", "def refuse():"),
    ("for step in [b]: step.refuse()", "def refuse():"),
    ("", "globals()[a]\ndef refuse():"),
    ("b.refuse()", "@command\ndef refuse():"),
    ("b.A().refuse()", "class A:\n def refuse(self):"),
    ("run(b.A().refuse)", "class A:\n def refuse(self):"),
    ("class B(b.A): pass\nB().refuse()", "class A:\n def refuse(self):"),
    ("", "hooks.exit = lambda:"),
    ("b.A()", "class A:\n def __init__(self):"),
  )
  files = [("a.py", "import b\n{script}"), ("b.py", "{prelude}{helper} exit({pick})")]
  expect outcome_of(files.map(file => (file.0, file.1[..]))).starts_with("{every_version} at b.py:")
}

test "a status that's only returned where it can be avoided is no refusal, however else main ends" {
  start = each("if a:", "try: work()\n  except OSError:")
  status = each("return {pick}", "if OLD: return 1\n    return 1")
  ending = each("exit(0)", "exit(work())", "raise OSError", "return 1")
  expect outcome("{prelude}def main():\n  {start}\n    {status}\n  {ending}\nexit(main())") == "ok"
}

test "a check whose sides all give up only words an error that the script can avoid"
    with scenarios {
  district = District { installed: "library,linux,\ncart,windows,\nstaff,macos,yaml\n" }
  with_district(district, () => {
    both_py = """
      import os, sys
      WIN = sys.platform == "win32"
      if not os.access(".", os.R_OK):
          if WIN:
              sys.exit("Run as Administrator")
          else:
              sys.exit("Run with sudo")
      """
    write_file("s/both.py", both_py)
    next_py = """
      import os, sys
      WIN = sys.platform == "win32"
      if not os.access(".", os.R_OK):
          if WIN:
              sys.exit("Run as Administrator")
          sys.exit("Run with sudo")
      """
    write_file("s/next.py", next_py)
    three_py = """
      import os, sys
      WIN = sys.platform == "win32"
      if not os.access(".", os.R_OK):
          if WIN:
              print("Run as Administrator")
              sys.exit(5)
          elif sys.platform == "darwin":
              print("Allow disk access")
              sys.exit(1)
          else:
              raise SystemExit("Run with sudo")
      """
    write_file("s/three.py", three_py)
    expected = """
      Script    library  cart  staff  Oldest
                3.6      3.9   3.12
      both.py   ok       ok    ok     3.6
      next.py   ok       ok    ok     3.6
      three.py  ok       ok    ok     3.6

      """
    expect run_command("{all_inputs} s") == CommandResult { exit_code: 0, stdout: expected }
  })
}

test "a version check may only word an error, and a refusal after such an error counts"
    with scenarios {
  district = District { installed: "library,linux,\ncart,windows,\nstaff,macos,yaml\n" }
  with_district(district, () => {
    mount_py = """
      import os, sys
      if not os.access(".", os.R_OK):
          if sys.version_info < (3, 9):
              sys.exit("Mount the share by hand")
          else:
              sys.exit("Run mount_share first")
      """
    write_file("s/mount.py", mount_py)
    old_py = """
      import os, sys
      if not os.access(".", os.R_OK):
          sys.exit("Mount the share first")
      if sys.version_info < (3, 9):
          sys.exit("needs 3.9")
      """
    write_file("s/old.py", old_py)
    expected = """
      Script    library  cart  staff  Oldest
                3.6      3.9   3.12
      mount.py  ok       ok    ok     3.6
      old.py    FAIL     ok    ok     3.9

      old.py
        old.py:5: a version check stops the script here
            | sys.exit("needs 3.9")
            fails on library

      """
    expect run_command("{inputs} s") == CommandResult { exit_code: 1, stdout: expected }
  })
}

test "a check with a side that goes on, or picks None or 0, is still a refusal" with scenarios {
  district = District { installed: "library,linux,\ncart,windows,\nstaff,macos,yaml\n" }
  with_district(district, () => {
    goes_on_py = """
      import os, sys
      WIN = sys.platform == "win32"
      if "--dock" in sys.argv:
          if WIN:
              sys.exit("no dock")
          os.listdir(".")
      """
    write_file("s/goes_on.py", goes_on_py)
    none_py = """
      import os, sys
      WIN = sys.platform == "win32"
      why = "no dock" if WIN else None
      if "--dock" in sys.argv:
          sys.exit(why)
      """
    write_file("s/none.py", none_py)
    zero_py = """
      import os, sys
      WIN = sys.platform == "win32"
      def dock():
          if WIN:
              return 1
          return 0
      if "--dock" in sys.argv:
          sys.exit(dock())
      """
    write_file("s/zero.py", zero_py)
    expected = """
      Script      library  cart  staff  Oldest
                  3.6      3.9   3.12
      goes_on.py  ok       FAIL  ok     3.6
      none.py     ok       FAIL  ok     3.6
      zero.py     ok       FAIL  ok     3.6

      goes_on.py
        goes_on.py:5: a system check stops the script here
            | sys.exit("no dock")
            fails on cart

      none.py
        none.py:5: a system check stops the script here
            | sys.exit(why)
            fails on cart

      zero.py
        zero.py:8: a system check stops the script here
            | sys.exit(dock())
            fails on cart

      """
    expect run_command("{all_inputs} s") == CommandResult { exit_code: 1, stdout: expected }
  })
}

test "an exit that can't be avoided is a refusal, whatever picks its wording" with scenarios {
  district = District { installed: "library,linux,\ncart,windows,\nstaff,macos,yaml\n" }
  with_district(district, () => {
    retired_py = """
      import os, sys
      WIN = sys.platform == "win32"
      sys.exit("Use the Settings app" if WIN else "Use nmcli")
      """
    write_file("s/retired.py", retired_py)
    upgrade_py = """
      import os, sys
      WIN = sys.platform == "win32"
      if sys.version_info < (3, 9):
          sys.exit("Upgrade from the Store" if WIN else "Upgrade with apt")
      """
    write_file("s/upgrade.py", upgrade_py)
    expected = """
      Script      library  cart  staff  Oldest
                  3.6      3.9   3.12
      retired.py  FAIL     FAIL  FAIL   none
      upgrade.py  FAIL     ok    ok     3.9

      retired.py
        retired.py:3: a system check stops the script here
            | sys.exit("Use the Settings app" if WIN else "Use nmcli")
            fails on library, cart, staff

      upgrade.py
        upgrade.py:4: a system check stops the script here
            | sys.exit("Upgrade from the Store" if WIN else "Upgrade with apt")
            fails on library

      """
    expect run_command("{all_inputs} s") == CommandResult { exit_code: 1, stdout: expected }
  })
}

test "a check may pick an avoidable exit's value, in the call or in a variable" with scenarios {
  district = District { installed: "library,linux,\ncart,windows,\nstaff,macos,yaml\n" }
  with_district(district, () => {
    added_py = """
      import os, sys
      WIN = sys.platform == "win32"
      if not os.access(".", os.R_OK):
          why = "No rights. "
          if WIN:
              why += "Run as Administrator"
          else:
              why += "Run with sudo"
          sys.exit(why)
      """
    write_file("s/added.py", added_py)
    handler_py = """
      import os, sys
      WIN = sys.platform == "win32"
      try:
          os.listdir(".")
      except PermissionError:
          sys.exit("Run as Administrator" if WIN else "Run with sudo")
      """
    write_file("s/handler.py", handler_py)
    hint_py = """
      import os, sys
      WIN = sys.platform == "win32"
      HINT = "Run as Administrator" if WIN else "Run with sudo"
      if not os.access(".", os.R_OK):
          sys.exit(HINT)
      """
    write_file("s/hint.py", hint_py)
    status_py = """
      import os, sys
      WIN = sys.platform == "win32"
      if not os.access(".", os.R_OK):
          sys.exit(5 if WIN else 1)
      """
    write_file("s/status.py", status_py)
    expected = """
      Script      library  cart  staff  Oldest
                  3.6      3.9   3.12
      added.py    ok       ok    ok     3.6
      handler.py  ok       ok    ok     3.6
      hint.py     ok       ok    ok     3.6
      status.py   ok       ok    ok     3.6

      """
    expect run_command("{all_inputs} s") == CommandResult { exit_code: 0, stdout: expected }
  })
}

test "a check may word an error in a helper or a method, by die or by a returned status"
    with scenarios {
  district = District { installed: "library,linux,\ncart,windows,\nstaff,macos,yaml\n" }
  with_district(district, () => {
    common_py = """
      import os, sys
      WIN = sys.platform == "win32"
      def require_rights():
          if not os.access(".", os.R_OK):
              sys.exit("Run as Administrator" if WIN else "Run with sudo")
      """
    write_file("s/common.py", common_py)
    dies_py = """
      import os, sys
      WIN = sys.platform == "win32"
      def die(why):
          sys.exit(why)
      if not os.access(".", os.R_OK):
          if WIN:
              die("Run as Administrator")
          else:
              die("Run with sudo")
      """
    write_file("s/dies.py", dies_py)
    method_py = """
      import os, sys
      WIN = sys.platform == "win32"
      class Setup:
          def hint(self):
              if WIN:
                  return "Run as Administrator"
              return "Run with sudo"
          def run(self):
              if not os.access(".", os.R_OK):
                  sys.exit(self.hint())
      Setup().run()
      """
    write_file("s/method.py", method_py)
    returns_py = """
      import os, sys
      WIN = sys.platform == "win32"
      def main():
          if not os.access(".", os.R_OK):
              if WIN:
                  print("Run as Administrator")
                  return 1
              print("Run with sudo")
              return 1
          return 0
      sys.exit(main())
      """
    write_file("s/returns.py", returns_py)
    wifi_py = """
      import common
      common.require_rights()
      """
    write_file("s/wifi.py", wifi_py)
    expected = """
      Script      library  cart  staff  Oldest
                  3.6      3.9   3.12
      common.py   ok       ok    ok     3.6
      dies.py     ok       ok    ok     3.6
      method.py   ok       ok    ok     3.6
      returns.py  ok       ok    ok     3.6
      wifi.py     ok       ok    ok     3.6

      """
    expect run_command("{all_inputs} s") == CommandResult { exit_code: 0, stdout: expected }
  })
}

test "a mark on an exit that a check only words lifts nothing, and isn't listed" with scenarios {
  district = District { installed: "library,linux,\ncart,windows,\nstaff,macos,yaml\n" }
  with_district(district, () => {
    marked_py = """
      import os, sys
      WIN = sys.platform == "win32"
      if not os.access(".", os.R_OK):
          sys.exit("Run as Administrator" if WIN else "Run with sudo")  # oldest: ok
      import tomllib
      """
    write_file("s/marked.py", marked_py)
    expected = """
      Script     library  cart  staff  Oldest
                 3.6      3.9   3.12
      marked.py  FAIL     FAIL  ok     3.12

      marked.py
        marked.py:5: the module tomllib needs 3.11
            | import tomllib
            fails on library, cart

      """
    expect run_command("{all_inputs} s") == CommandResult { exit_code: 1, stdout: expected }
  })
}

test "a worded exit fails where it can't be avoided, unless it's marked" with scenarios {
  district = District {
    features: "module,tomllib,3.11,\n",
    images: "staff,3.12\nlibrary,3.6\ncart,3.9\n",
    installed: "library,linux,\ncart,windows,\nstaff,macos,yaml\n",
  }

  with_district(district, () => {
    common_py = """
      import sys
      WIN = sys.platform == "win32"
      def refuse():
          sys.exit("Ask IT" if WIN else "Ask root")
      """
    write_file("s/common.py", common_py)
    write_file("s/always.py", "import common\ncommon.refuse()\n")
    maybe_py = """
      import common, os
      if not os.access(".", os.R_OK):
          common.refuse()
      """
    write_file("s/maybe.py", maybe_py)
    module_py = """
      import sys
      from common import WIN
      try:
          import yaml
      except ImportError:
          yaml = None
      if yaml is None:
          sys.exit("Use py -m pip" if WIN else "Use pip3")
      """
    write_file("s/module.py", module_py)
    vouched_py = """
      import os, sys
      from common import WIN
      def need_rights():
          if os.access(".", os.R_OK):
              return
          sys.exit("Ask IT" if WIN else "Ask root")  # oldest: ok
      need_rights()
      """
    write_file("s/vouched.py", vouched_py)
    expected = """
      Script      library  cart  staff  Oldest
                  3.6      3.9   3.12
      always.py   FAIL     FAIL  FAIL   none
      maybe.py    ok       ok    ok     3.6
      module.py   FAIL     FAIL  ok     3.12
      vouched.py  ok       ok    ok     3.6

      always.py
        common.py:4: a system check stops the script here
            | sys.exit("Ask IT" if WIN else "Ask root")
            reached through always.py:2
            fails on library, cart, staff

      module.py
        module.py:8: a system check stops the script here
            | sys.exit("Use py -m pip" if WIN else "Use pip3")
            fails on library, cart

      Vouched for, and not counted:
        vouched.py:6

      """
    expect run_command("{all_inputs} s always.py maybe.py module.py vouched.py")
      == CommandResult { exit_code: 1, stdout: expected }
  })
}
