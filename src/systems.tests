// Standard modules that only some systems have, and those that have another name.
import server/scenarios { CommandResult, run_command, write_file }
import ./districts { District, all_inputs, inputs, usual_features, with_district }
import ./samples { attempt, bare_table, falls_back, outcome, reasons_on, with_helper }

test "a standard module is missing on a system that never has it, listed or not" {
  (module, systems) = each(
    ("winreg", "windows"),
    ("msvcrt", "windows"),
    ("asyncio.windows_events", "windows"),
    ("pwd", "macos linux"),
    ("fcntl", "macos linux"),
    ("_scproxy", "macos"),
    ("spwd", "linux"),
  )
  system = each("windows", "macos", "linux")
  image = "3.9,{system},{each("", module.cut('.').0)}"
  is_there = systems.contains(system)
  code = each("import {module}", "from {module} import f", "__import__('{module}')")
  expect reasons_on(image, code)
    == if is_there { "ok" } else { "1: the module {module} isn't on {system}" }
  expect falls_back(image, module) != is_there
}

test "a module that depends on the build is ok, and its fallback counts" {
  (image, module) = each(
    ("3.9,windows,", "tkinter"),
    ("3.9,macos,", "tkinter"),
    ("3.9,macos,", "curses"),
    ("3.9,linux,readline", "readline"),
    ("3.9,linux,", "dbm.gnu"),
  )
  expect reasons_on(image, "import {module}") == "ok" and falls_back(image, module)
  expect reasons_on("3.9,windows,", "import curses.ascii\nimport dbm\nfrom dbm import gnu")
    == "1: the module curses isn't on windows; 3: the module dbm.gnu isn't on windows"
}

test "a module that the system lacks acts as one that the version lacks" {
  image = "3.9,macos,"
  expect reasons_on(image, attempt("import winreg", "ImportError", "sys.exit('Windows only')"))
    == "2: the module winreg isn't on macos"
  expect reasons_on(image, attempt("import winreg", "ImportError", "winreg = None") + "winreg.f")
    == "4: f is read from a fallback of None"
  flock = attempt("from fcntl import flock", "ImportError", "flock = None")
  expect reasons_on(image, flock + "if not flock: import msvcrt") == "ok"
  expect reasons_on("3.11,windows,", "import nis") == "1: the module nis was removed in 3.11"
}

test "the registry is on Windows by either name, and nowhere else" {
  script =
    attempt("import winreg", "ImportError", each("import _winreg", "\n  if a: import _winreg"))
  expect reasons_on(each("2.7,windows,", "3.9,windows,", "3.9,,", "2.7,,_winreg"), script) == "ok"
  expect reasons_on("2.7,macos,", script).ends_with("the module _winreg isn't on macos")
  expect reasons_on("3.9,macos,", script).ends_with("the module _winreg was removed in 3.0")
  expect reasons_on("3.9,windows,", "import _winreg", rows: bare_table)
    == "1: the module _winreg isn't installed"
}

test "a fallback for one system's module counts, whatever versions the table gives the module" {
  module = each("msvcrt", "winreg", "_winreg", "tkinter", "crypt", "asyncio.windows_events")
  (body, helper) = each(
    ("import {module}", ""),
    ("import math, {module}, tomllib", ""),
    ("from {module} import f", ""),
    ("m = __import__('{module}')", ""),
    ("import b", "import {module}"),
    ("import b; b.load()", "def load(): import {module}"),
    ("import b", "try: import {module}\nexcept KeyError: pass"),
    ("import b", "try: import {module}\nexcept ImportError: print(a); raise"),
  )
  errors = each("ImportError", "ModuleNotFoundError", "Exception")
  found = with_helper(attempt(body, errors, "import imp"), helper)

  // No version here has _winreg, so its import counts as well wherever a try can't guard a call.
  is_unguarded = module == "_winreg" and body.has('(')
  expect if is_unguarded { found.contains("a.py:3") } else { found == "3.12 at a.py:3" }
}

test "code for a system that lacks a module counts behind a flag, a find_spec or an outer try" {
  code = each(
    attempt("import winreg; found = True", "ImportError", "found = False") + "if not found:",
    attempt("import winreg", "ImportError", "winreg = None") + "if winreg is None:",
    attempt("from asyncio import windows_events as w", "ImportError", "w = None") + "if not w:",
    "import importlib.util\n\n\nif not importlib.util.find_spec('winreg'):",
    "try:\n  try: import winreg\n  except ImportError: import _winreg\nexcept ImportError:",
  )
  expect outcome("{code} import imp") == "3.12 at 4"
}

test "a fallback for one system's module still guards what the version lacks" {
  body = each("import nis", "import tkinter, nis", "import nis, tkinter")
  flagged = "found = False\n" + attempt("{body}; found = True", "ImportError", "pass")
  expect outcome(flagged + "if found: nis.cat") == "ok"
  expect outcome("from importlib.util import find_spec\nif find_spec('nis'): import nis") == "ok"
  expect outcome(attempt(body, "ImportError", "sys.exit(1)")) == "3.11 3.12 at 2"
}

test "a handler that imports the module by its other name only runs where that's its name" {
  (body, handler) = each(
    ("import winreg", "import _winreg as winreg"),
    ("from winreg import *", "from _winreg import *"),
    ("import tkinter.ttk", "import imp, Tkinter"),
    ("import winreg", "winreg = __import__('_winreg')"),
    ("import b", "import _winreg"),
  )
  expect with_helper(attempt(body, "ImportError", handler), "import winreg") == "ok"
}

test "a handler counts everywhere unless it's sure to import the module's other name" {
  (body, handler) = each(
    ("import winreg", "import imp\n  try: import _winreg\n  except ImportError: pass"),
    ("import winreg", "import imp\n  with suppress(ImportError): import _winreg"),
    ("import winreg", "import imp\n  def f(): import _winreg\n  if 0 > sys.hexversion: f()"),
    ("import winreg, tkinter", "import imp\n  if 0 > sys.hexversion: import _winreg"),
    ("import winreg", "import imp\n  import winreg"),
    ("import winreg", "import imp\n  if a: import _winreg"),
    ("import winreg", "import imp\n  if a: pass\n  else: from _winreg import *"),
    ("import winreg", "import imp\n  w = __import__('_winreg') if a else None"),
    ("import winreg", "import imp\n  match a:\n    case 1: import _winreg"),
  )
  expect outcome(attempt(body, "ImportError", "\n  {handler}")) == "3.12 at 4"
}

// Each of these is a handler that tries the module OTHER, and isn't let off.
const second_tries: List<Text> = [
  "if a: import OTHER",
  "if a: from OTHER import f\n  else: raise",
  "try: import OTHER\n  except ImportError: sys.exit('needs it')",
  "try: m = __import__('OTHER')\n  except ImportError: raise",
  "try: import OTHER, tomllib\n  except ImportError: print(a); sys.exit()",
  "try: import OTHER as m\n  except ImportError: m = None\n  if m is None: sys.exit(1)",
  "try: import OTHER as m\n  except ImportError: pass\n  m.f()",
]

test "a handler that only counts for a laptop without the module may try its other name" {
  (module, other) = each(("winreg", "_winreg"), ("tkinter", "Tkinter"))
  body = each("import {module}", "import b")
  handler = second_tries[each(0..second_tries.size)].replace("OTHER", other)
  script = attempt(body, "ImportError", "\n  {handler}")
  expect with_helper(script, "import {module}") == "ok"
  expect with_helper(script + "import imp", "import {module}").starts_with("3.12 at")
}

test "a module's other name counts after a handler, and in one that runs for another reason" {
  all = "3.7 3.8 3.9 3.10 3.11 3.12"
  (body, errors, expected) = each(
    ("import winreg, tomllib", "ImportError", "3.7 3.8 3.9 3.10"),
    ("import winreg, yaml", "ImportError", all[..]),
    ("import winreg, fcntl", "ImportError", all[..]),
    ("import winreg; f()", "(ImportError, OSError)", all[..]),
    ("import tkinter", "ImportError", all[..]),
  )
  expect outcome(attempt(body, errors, "\n  if a: import _winreg")) == "{expected} at 4"
  expect outcome(
    attempt("import winreg", "ImportError", "\n  if a: import _winreg\nimport _winreg")
  ) == "{all} at 5"
}

test "a module's other name needn't be installed, whatever the table has" {
  handler = each(
    "import Tkinter, tkMessageBox",
    "\n  " + second_tries[each(0..second_tries.size)].replace("OTHER", "Tkinter"),
  )
  script = attempt("import tkinter", "ImportError", handler)
  expect reasons_on("3.9,,", script) == "ok"
  expect reasons_on("3.9,,", script, rows: bare_table) == "ok"
}

test "a system check guards an import, and a system may lack a standard module" with scenarios {
  district = District {
    images: "mac,3.6\npc,3.6\nmixed,3.9\ntux,3.12\n",
    installed: "pc,windows,win32api pwd\nmac,macos,Foundation\ntux,linux,\nmixed,,win32api\n",
  }

  with_district(district, () => {
    both_py = """
      import sys
      if sys.platform.startswith("win"):
          import win32api
      elif sys.platform == "darwin":
          import Foundation
      """
    write_file("s/both.py", both_py)
    falls_py = """
      import subprocess
      try:
          import winreg
      except ImportError:
          subprocess.run(["defaults"], capture_output=True)
      """
    write_file("s/falls.py", falls_py)
    write_file("s/keys.py", "import winreg\n")
    write_file("s/users.py", "import pwd\n")
    expected = """
      Script    mac   pc    mixed  tux   Oldest
                3.6   3.6   3.9    3.12
      both.py   ok    ok    FAIL   ok    3.6
      falls.py  FAIL  ok    ok     ok    3.6
      keys.py   FAIL  ok    ok     FAIL  3.6
      users.py  ok    FAIL  ok     ok    3.6

      both.py
        both.py:5: the module Foundation isn't installed
            | import Foundation
            fails on mixed

      falls.py
        falls.py:5: subprocess.run(capture_output=...) needs 3.7
            | subprocess.run(["defaults"], capture_output=True)
            fails on mac

      keys.py
        keys.py:1: the module winreg isn't on macos
            | import winreg
            fails on mac
        keys.py:1: the module winreg isn't on linux
            | import winreg
            fails on tux

      users.py
        users.py:1: the module pwd isn't on windows
            | import pwd
            fails on pc

      """
    expect run_command("{all_inputs} s") == CommandResult { exit_code: 1, stdout: expected }
  })
}

const renamed_modules = """
  module,winreg,3.0,
  module,_winreg,,3.0
  module,tkinter,3.0,
  module,Tkinter,,3.0
  module,Queue,,3.0
  module,queue,3.0,
  """

test "the handler for a module that only some systems have is checked" with scenarios {
  district = District {
    features: usual_features + renamed_modules,
    images: "new,3.11\nold,3.6\nmid,3.9\n",
  }

  with_district(district, () => {
    a = """
      import subprocess
      try:
          import winreg
      except ImportError:
          subprocess.run(["true"], capture_output=True)
      """
    write_file("s/a.py", a)
    b = """
      try:
          import winreg
      except ImportError:
          try:
              import _winreg as winreg
          except ImportError:
              import tomllib
      """
    write_file("s/b.py", b)
    expected = """
      Script  old   mid   new   Oldest
              3.6   3.9   3.11
      a.py    FAIL  ok    ok    3.9
      b.py    FAIL  FAIL  ok    3.11

      a.py
        a.py:5: subprocess.run(capture_output=...) needs 3.7
            | subprocess.run(["true"], capture_output=True)
            fails on old

      b.py
        b.py:7: the module tomllib needs 3.11
            | import tomllib
            fails on old, mid

      """
    expect run_command("{inputs} s") == CommandResult { exit_code: 1, stdout: expected }
  })
}

test "a handler may import a module by its other name, or turn a system away" with scenarios {
  district = District {
    features: usual_features + renamed_modules,
    images: "new,3.11\nold,3.6\nmid,3.9\n",
  }

  with_district(district, () => {
    a = """
      try:
          import winreg
      except ImportError:
          import _winreg as winreg
      """
    write_file("s/a.py", a)
    b = """
      try:
          import queue, tkinter
      except ImportError:
          import Queue as queue
          import Tkinter as tkinter
      """
    write_file("s/b.py", b)
    c = """
      import sys
      try:
          import winreg
      except ImportError:
          sys.exit("Windows only")
      """
    write_file("s/c.py", c)
    expected = """
      Script  old  mid  new   Oldest
              3.6  3.9  3.11
      a.py    ok   ok   ok    3.6
      b.py    ok   ok   ok    3.6
      c.py    ok   ok   ok    3.6

      """
    expect run_command("{inputs} s") == CommandResult { exit_code: 0, stdout: expected }
  })
}

test "a handler is only let off by an import outside any if, and may try the other name"
    with scenarios {
  district = District { features: usual_features + renamed_modules, images: "old,3.6\nnew,3.10\n" }
  with_district(district, () => {
    keys_py = """
      import subprocess, sys
      try:
          import winreg
      except ImportError:
          if sys.platform == "win32":
              import _winreg
          else:
              subprocess.run(["defaults"], capture_output=True)
      """
    write_file("s/keys.py", keys_py)
    window_py = """
      import sys
      try:
          import tkinter
      except ImportError:
          try:
              import Tkinter as tkinter
          except ImportError:
              sys.exit("needs Tk")
      """
    write_file("s/window.py", window_py)
    expected = """
      Script     old   new   Oldest
                 3.6   3.10
      keys.py    FAIL  ok    3.10
      window.py  ok    ok    3.6

      keys.py
        keys.py:8: subprocess.run(capture_output=...) needs 3.7
            | subprocess.run(["defaults"], capture_output=True)
            fails on old

      """
    expect run_command("{inputs} s") == CommandResult { exit_code: 1, stdout: expected }
  })
}
