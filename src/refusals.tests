// Which exits, errors and returns turn an image away.
import server/scenarios { CommandResult, run_command, write_file }
import ./districts { District, all_inputs, inputs, with_district }
import ./samples { attempt, new_way, outcome, with_helper }

test "a script that turns a version away doesn't run on it" {
  (code, lines) = each(
    ("if not NEW: sys.exit('too old')", "4"),
    ("if not NEW: print('too old'); sys.exit()", "4"),
    ("if not NEW: notify(); exit(-1)", "4"),
    ("if not NEW: raise RuntimeError", "4"),
    ("if not NEW: notify(); raise SystemExit('%s is too old' % a)", "4"),
    ("assert NEW", "4"),
    ("NEW or sys.exit(1)", "4"),
    ("def die(why): notify(); sys.exit(why)\nif not NEW: die('too old')", "5"),
    ("def need(least):\n  if sys.version_info < least: sys.exit(1)\nneed((3, 8))", "5"),
    ("def check():\n  if NEW: return\n  sys.exit(1)\nif a: check()", "2 6"),
    ("def main():\n  if not NEW: return 1\n  new()\nsys.exit(main())", "7"),
    ("if NEW: sys.exit(new())\nsys.exit('too old')", "5"),
  )
  expect outcome("{new_way}{code}\nnew()") == "3.7 at {lines}"
}

test "main may return a refusal after its other returns, and an apology may format its text" {
  (code, line) = each(
    ("def main():\n  if a: return 0\n  if not NEW: return 1\n  new()\nsys.exit(main())", 8),
    ("if not NEW: print('.'.join(map(str, (3, 8)))); sys.exit()\nnew()", 4),
  )
  expect outcome(new_way + code) == "3.7 at {line}"
}

test "a refusal counts however it's checked, worded and ended, and whatever comes before it" {
  earlier = each("pass", "if a: return", "if a: return 2", "if a: return f()")
  check = each("if not NEW:", "try: math.isqrt\n  except AttributeError:")
  apology = each("pass", "print('need ' + str(a))", "print(sys.version.split()[0], repr(a))")
  ending = each("return 1", "return 'too old'", "sys.exit(1)", "sys.exit()", "raise A")
  main = "def main():\n  {earlier}\n  {check} {apology}; {ending}\n  return new()\n"
  call = each("sys.exit(main())", "status = main()\nraise SystemExit(status)")
  expect outcome(new_way + main + call).cut_text(" at ").0 == "3.7"
}

test "a value that the version chose is no refusal unless the script exits with it" {
  earlier = "def size():\n  if a: return 0\n"
  code = each(
    "  if not NEW: return 1\n  return new()\nprint(size())",
    "  if not NEW: return 0\n  return new()\nsys.exit(size())",
    "  if NEW:\n    if not new(): return 1\nsys.exit(size())",
  )
  expect outcome(new_way + earlier + code) == "ok"
}

test "an exit that isn't a refusal doesn't count" {
  code = each(
    "if NEW: sys.exit(new())",
    "if NEW: new(); sys.exit(0)",
    "def main(): new(); sys.exit()\nif NEW: main()",
    "if NEW:\n  if not new(): sys.exit(1)",
    "if a:\n  if NEW: raise A(new())\n  else: raise A",
    "try: assert NEW; new()\nexcept AssertionError: pass",
    "try:\n  if not NEW: raise ImportError\n  new()\nexcept ImportError: pass",
  )
  expect outcome(new_way + code) == "ok"
}

test "a handler that gives up is no fallback" {
  handler =
    each("raise", "sys.exit('too old')", "print('too old'); sys.exit()", "raise A from None")
  expect outcome(attempt("from math import isqrt", "ImportError", handler)) == "3.7 at 2"
  emptied = attempt("from math import isqrt", "ImportError", "isqrt = None")
  expect outcome(emptied + "if not isqrt: sys.exit(1)") == "3.7 at 4"
}

test "a handler gives up even if an outer one may catch something on the way" {
  inner = "  try: math.isqrt\n  except AttributeError:\n    if a: import tomllib\n    raise\n"
  expect outcome("import math\ntry:\n{inner}except ImportError: pass") == "3.7 at 3"
}

test "a handler gives up even if it may call a function that raises again" {
  helper = """
    def load():
      try: import tomllib
      except ImportError: raise
    import math, sys
    try: math.isqrt
    except AttributeError:
      if a: load()
      sys.exit(1)
    """
  expect with_helper("import b", helper) == "3.7 at b.py:2 b.py:5"
  again = "def again(): raise\n"
  expect outcome(again + attempt("math.isqrt", "AttributeError", "again()")) == "3.7 at 3"
}

test "a helper that gives up can still be guarded by its importer" {
  helper = attempt("math.isqrt", "AttributeError", "raise ImportError")
  expect with_helper("import b", helper) == "3.7 at b.py:2"
  expect with_helper(attempt("import b", "ImportError", "pass"), helper) == "ok"
}

// Each of these has a place for a statement, where an exit may or may not be a refusal.
const endings: List<Text> = [
  "if not NEW: END\nnew()",
  "if not NEW: notify(); END\nif NEW: new()",
  "if a: END\nnew()",
  "END\nnew()",
  "try: math.isqrt\nexcept AttributeError: END",
  "def die(): END\nif not NEW: die()\nif NEW: new()",
  "try:\n  if not NEW: END\n  new()\nexcept SystemExit: pass",
]

// Runs each of those with an ending, after some lines that set it up.
fn outcomes_with(setup: Str, ending: Str) -> List<Text> {
  helper = "import argparse\nparser = argparse.ArgumentParser()"
  endings.map(code => {
    with_helper("{new_way}import argparse\n{setup}\n{code.replace("END", ending)}", helper)
  })
}

test "a parser's error and exit count as sys.exit would" {
  setup = each(
    "p = argparse.ArgumentParser(prog=a)",
    "from argparse import ArgumentParser as A\np = A()",
    "from argparse import *\np = ArgumentParser()",
    "from b import parser as p",
    "def make(): return argparse.ArgumentParser(), a\np, _ = make()",
    "def same(p): return p\np = same(argparse.ArgumentParser())",
    "if a: p = argparse.ArgumentParser()\nelse: p = argparse.ArgumentParser(a)",
    "p = None\ndef make():\n  global p\n  p = argparse.ArgumentParser()\nmake()",
  )
  (ending, plain) = each(
    ("p.error('too old')", "sys.exit(2)"),
    ("stop = p.error; stop(message=a)", "sys.exit(2)"),
    ("p.exit(1, 'too old')", "sys.exit(1)"),
    ("p.exit(message='too old', status=1)", "sys.exit(1)"),
    ("p.exit(0, 'too old')", "sys.exit(0)"),
    ("p.exit(message='too old')", "sys.exit(0)"),
    ("p.exit(a)", "sys.exit(a)"),
  )
  expect outcomes_with(setup, ending) == outcomes_with(setup, plain)
}

test "a method named error or exit doesn't end a script unless it's a parser's" {
  setup = each(
    "import logging\np = logging.getLogger()",
    "import logging\np = logging.Logger(a)",
    "p = argparse.ArgumentParser() if a else b",
    "p = argparse.ArgumentParser()\np = b",
    "p = argparse.ArgumentParser().parse_args()",
    "class P(argparse.ArgumentParser): pass\np = P()",
  )
  expect outcomes_with(setup, each("p.error('old')", "p.exit(1)")) == outcomes_with(setup, "pass")
}

// Each of these is a body for main, with a place for a branch or a handler's last statements.
const main_branches: List<Text> = [
  "if not NEW: END\n  new()",
  "if not NEW: END\n  print('done'); return 0",
  "if not NEW: END\n  print('done'); sys.exit(0)",
  "if NEW: new()\n  else: END",
  "if a: return\n  elif not NEW: END\n  new()",
  "if not NEW:\n    if a: END\n    else: raise A\n  new()",
  "if not NEW:\n    if a: END\n  else: new()",
  "if not NEW:\n    if a: END\n    else: END\n  new()",
  "if a: END\n  new()",
  "try: math.isqrt\n  except AttributeError: END\n  new()",
  "try: import winreg\n  except ImportError: END\n  if NEW: new()",
  "for a in b:\n    if not NEW: END\n    new()",
]

test "main's return after nothing but printing counts as sys.exit() would" {
  apology = each(
    "print('need', sys.version.split()[0])",
    "sys.stderr.write(str(a)); sys.stderr.flush()",
    "why = 'too old'; log.error(why)",
  )
  ending = each("return", "return 0", "return -1", "return 'old'")
  call = each("main()", "sys.exit(main())", "if __name__ == '__main__': main()\nimport imp")
  for body in main_branches {
    script = "{new_way}def main():\n  {body}\n{call}".replace("END", "{apology}; END")
    expect (body, outcome(script.replace("END", ending)))
      == (body, outcome(script.replace("END", "sys.exit()")))
  }
}

test "a return is no refusal if its branch is silent, or does anything else" {
  branch = each(
    "return",
    "why = str(a); return",
    "print(a); return a",
    "print(a); return old()",
    "print(a); old(); return",
    "print(old()); return",
    "\n    old()\n    if a: print(a); return\n    else: print(b); return",
    "print(a); import old_way; return",
    "print(a); a.mode = 'old'; return",
    "print(a); a['mode'] = 'old'; return",
    "global mode; print(a); mode = 'old'; return",
  )
  check = each("if not NEW:", "try: math.isqrt\n  except AttributeError:")
  expect outcome("{new_way}def main():\n  print(a)\n  {check} {branch}\n  new()\nmain()") == "ok"
}

test "a return is no refusal outside the running script's own top-level main" {
  body = "\n    if not NEW: print(a); return\n    new()\n"
  (script, helper) = each(
    ("def setup():{body}setup()", ""),
    ("class A:\n  def main(self):{body}A().main()", ""),
    ("def outer():\n  def main():{body}  main()\nouter()", ""),
    ("def main():\n  def step():{body}  step()\nmain()", ""),
    ("if NEW: new()\nimport b\nb.main()", "def main():{body}"),
  )
  expect with_helper(new_way + script, new_way + helper) == "ok"
}

test "a return that refuses nothing doesn't hide the code after main" {
  main = "def main():\n  if a: print(a); return 0\n  else: print(b); return 1\n"
  expect outcome(main + "main()\nimport imp") == "3.12 at 5"
}

test "a script may turn a version away through argparse" with scenarios {
  district = District { images: "new,3.11\nold,3.6\nmid,3.9\n" }
  with_district(district, () => {
    a = """
      import argparse, sys
      parser = argparse.ArgumentParser()
      if sys.version_info < (3, 9):
          parser.error("needs Python 3.9")
      """
    write_file("s/a.py", a)
    b = """
      import argparse, sys
      parser = argparse.ArgumentParser()
      try:
          import tomllib
      except ImportError:
          parser.exit(1, "needs Python 3.11")
      """
    write_file("s/b.py", b)
    c = """
      import argparse, logging, sys
      parser = argparse.ArgumentParser()
      log = logging.getLogger()
      if sys.version_info < (3, 9):
          log.error("this Python is old")
      if len(sys.argv) > 3:
          parser.error("too many")
      """
    write_file("s/c.py", c)
    expected = """
      Script  old   mid   new   Oldest
              3.6   3.9   3.11
      a.py    FAIL  ok    ok    3.9
      b.py    FAIL  FAIL  ok    3.11
      c.py    ok    ok    ok    3.6

      a.py
        a.py:4: a version check stops the script here
            | parser.error("needs Python 3.9")
            fails on old

      b.py
        b.py:4: the module tomllib needs 3.11
            | import tomllib
            fails on old, mid

      """
    expect run_command("{inputs} s") == CommandResult { exit_code: 1, stdout: expected }
  })
}

test "a main that only prints and returns has turned the version away" with scenarios {
  district = District { images: "new,3.11\nold,3.6\nmid,3.9\n" }
  with_district(district, () => {
    a = """
      import sys
      def main():
          if sys.version_info < (3, 9):
              print("needs Python 3.9")
              return
          import zoneinfo
      if __name__ == "__main__":
          main()
      """
    write_file("s/a.py", a)
    b = """
      import sys
      def set_zone():
          if sys.version_info < (3, 9):
              print("skipping the time zone")
              return
          import zoneinfo
      def main():
          set_zone()
      main()
      """
    write_file("s/b.py", b)
    c = """
      import os, sys
      def legacy():
          os.getcwd()
      def main():
          if sys.version_info < (3, 9):
              print("using the old way")
              return legacy()
          import zoneinfo
      main()
      """
    write_file("s/c.py", c)
    expected = """
      Script  old   mid  new   Oldest
              3.6   3.9  3.11
      a.py    FAIL  ok   ok    3.9
      b.py    ok    ok   ok    3.6
      c.py    ok    ok   ok    3.6

      a.py
        a.py:5: a version check stops the script here
            | return
            fails on old

      """
    expect run_command("{inputs} s") == CommandResult { exit_code: 1, stdout: expected }
  })
}

test "a script that turns a system away fails on it" with scenarios {
  district = District {
    images: "mac,3.6\npc,3.6\npc2,3.10\n",
    installed: "mac,macos,\npc,windows,\npc2,windows,\n",
  }

  with_district(district, () => {
    host_py = """
      import platform
      IS_MAC = platform.system().lower() in ("darwin", "macos")
      """
    write_file("s/host.py", host_py)
    mixed_py = """
      import os, sys
      if os.name == "nt" and sys.version_info < (3, 8):
          sys.exit("Windows needs 3.8")
      """
    write_file("s/mixed.py", mixed_py)
    name_py = """
      import os
      if os.name == "nt":
          import msvcrt
      msvcrt.kbhit()
      """
    write_file("s/name.py", name_py)
    only_py = """
      import sys
      from host import IS_MAC
      if not IS_MAC:
          sys.exit("Macs only")
      """
    write_file("s/only.py", only_py)
    syntax_py = """
      import sys
      if sys.platform == "linux":
          print(n := 1)
      """
    write_file("s/syntax.py", syntax_py)
    expected = """
      Script     mac   pc    pc2   Oldest
                 3.6   3.6   3.10
      host.py    ok    ok    ok    3.6
      mixed.py   ok    FAIL  ok    3.6
      name.py    FAIL  ok    ok    3.6
      only.py    ok    FAIL  FAIL  3.6
      syntax.py  FAIL  FAIL  ok    3.10

      mixed.py
        mixed.py:3: a system check stops the script here
            | sys.exit("Windows needs 3.8")
            fails on pc

      name.py
        name.py:4: msvcrt is only defined on other systems
            | msvcrt.kbhit()
            fails on mac

      only.py
        only.py:4: a system check stops the script here
            | sys.exit("Macs only")
            fails on pc, pc2

      syntax.py
        syntax.py:3: the := operator needs 3.8
            | print(n := 1)
            fails on mac, pc

      """
    expect run_command("{all_inputs} s") == CommandResult { exit_code: 1, stdout: expected }
  })
}
