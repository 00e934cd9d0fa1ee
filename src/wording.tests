import ./samples { outcome, outcome_of, reasons_on }

// The code after this begins on line 2.
const prelude = "import argparse, os, sys; OLD = sys.version_info < (3, 8)\n"

const every_version = "3.7 3.8 3.9 3.10 3.11 3.12"

// Puts a check under an `if` that the image doesn't decide. Its first side is on line 3.
fn avoidable(first: Str, second: Str) -> Text { "if a:\n  if OLD: {first}\n  else: {second}\n" }

test "a check that only words an error may give up in any way, after printing" {
  setup = "parser = argparse.ArgumentParser(); die = lambda why: exit(why); "
  side = each(
    "raise OSError(a)",
    "os._exit(1)",
    "parser.error(a)",
    "parser.exit(status=2)",
    "die(os.path.basename(a) + ': no')",
    "sys.stderr.write('%s: no' % name()); sys.stderr.flush(); quit(1)",
    "log.error('no'); why, status = 'no', 1; exit(status)",
  )
  expect outcome(setup + prelude + avoidable("exit('no')", side)) == "ok"
  expect outcome(setup + prelude + avoidable(side, "exit('no')")) == "ok"
}

test "one side of a check is a refusal if the other does work, or may not end in an error" {
  side = each(
    "pass",
    "work(); exit(1)",
    "print(work()); exit(1)",
    "import yaml; exit(1)",
    "a.b = 1; exit(1)",
    "print('no'); exit()",
    "exit(0)",
    "exit(a)",
    "exit(0 if OLD else 1)",
    "exit(1) if a else exit(0)",
  )
  expect reasons_on("3.7,,yaml", prelude + avoidable("exit('no')", side))
    == "3: a version check stops the script here"
}

test "the script's die may do other work if every side ends there" {
  die = "def die(why): tidy_up(); exit(why)\n"
  expect outcome(prelude + die + avoidable("die('a')", "die('b')")) == "ok"
  expect outcome(prelude + die + avoidable("exit('a')", "die('b')")) == "{every_version} at 4 5"
}

test "a return beside an exit only gives up if it goes to sys.exit" {
  function = "def f():\n  if a:\n    if OLD: exit('no')\n    return {each("4", "'path'", "True")}\n"
  expect outcome(prelude + function + each("f()", "use(f())", "exit(use(f()))")) == "3.7 at 4"
  call = each("exit(f())", "b = f()\nraise SystemExit(b)", "def g(): return f()\nexit(g())")
  expect outcome(prelude + function + call) == "ok"
}

test "main's return still counts as a clean exit if its status is dropped" {
  main = "def main():\n  if a:\n    if OLD: print('a'); return 1\n    print('b'); return 1\n"
  expect outcome(prelude + main + "main()") == "3.7 at 4"
  expect outcome(prelude + main + "exit(main())") == "ok"
}

test "what a function returns is still a check where the script can avoid the call" {
  function = "def kind():\n  if OLD: return 'old'\n  return 'new'\n"
  expect outcome("{prelude}{function}if a:\n  if kind() == 'old': import imp") == "ok"
}

test "a check that only words an error isn't blamed for a later one" {
  expect outcome(prelude + avoidable("exit('a')", "exit('b')") + "work()\nexit(3)") == "ok"
}

test "a refusal still counts before or around a check that only words an error" {
  words = "if os.name == 'nt': exit('a')\n  exit('b')"
  (code, expected) = each(
    ("if a and b:\n  if not OLD: return work()\n  {words}", "6: a version check"),
    ("if a:\n if OLD:\n  {words}", "6: a version check"),
    ("if OLD:\n  {words}", "5: a version check"),
  )
  script = "{prelude}def f():\n {code.replace("\n", "\n ")}\nf()"
  expect reasons_on("3.7,linux,", script) == "{expected} stops the script here"
  expect reasons_on("3.7,windows,", script) != "ok"
  expect reasons_on("3.9,windows,", script) == "ok"
}

test "a handler is only a way around an error if the image doesn't lead there" {
  (tried, error, expected) = each(
    ("work()", "PermissionError", "ok"),
    ("exit(work())", "Exception", "ok"),
    ("import yaml", "ImportError", "ok"),
    ("import imp", "ImportError", "3.12 at 2 5"),
    ("import imp; work()", "Exception", "3.12 at 2 5"),
    ("import imp", "PermissionError", "3.12 at 2"),
  )
  handler = "except {error}:\n  if OLD: exit('a')\n  else: exit('b')"
  expect outcome("{prelude}try: {tried}\n{handler}") == expected
}

const pick = "('a' if OLD else 'b')"

test "a message that a check picks may come from a helper, or be handed on" {
  code = each(
    "from b import HINT\nif a: exit(HINT)",
    "import b\nif a: b.die(b.HINT)",
    "import b\nif a: exit(b.hint())",
    "def die(why=None): exit(why or 1)\nif a: die({pick})",
    "parser = argparse.ArgumentParser()\nif a: parser.exit(5 if OLD else 1)",
    "if OLD: import textwrap as t; why = t.fill(a)\nelse: why = 'b'\nif a: exit(why)",
    "if not OLD: why = 'a'\nelif os.sep: why = 'b'\nelse: raise OSError\nif a: exit(why)",
    "def why():\n  if a: return None\n  if OLD: return 'a'\n  return 'b'\nb = why()\nif b: exit(b)",
  )
  helper = "{prelude}HINT = {pick}\ndef die(why): exit(why)\ndef hint(): return HINT"
  expect outcome_of([("a.py", (prelude + code)[..]), ("b.py", helper[..])]) == "ok"
}

test "a value is no wording if any check could have made it something else" {
  setup = each(
    "why = 'a' if OLD else a",
    "why = 'a' if OLD else work()",
    "why = int('1' if OLD else '0')",
    "why = OLD and {pick}",
    "why = None\nif OLD: why = {pick}",
    "why = {pick}\nif not OLD: why = 0",
    "if OLD: why = 'a'\nelse: work(); why = 'b'; why = why if a else None",
    "def f():\n  if OLD: return {pick}\nwhy = f()",
    "def f():\n  if not OLD: return 0\n  return {pick}\nwhy = f()",
    "def f():\n  if not OLD: exit(work())\n  return {pick}\nwhy = f()",
    "def f():\n  if a: return 0\n  if not OLD: return 0\n  if OLD: return 1\n  return 2\nwhy = f()",
  )
  expect outcome("{prelude}{setup}\nif a: exit(why)").starts_with("3.7 at ")
}

test "a check with a side that does other work still counts, though it picks a message" {
  expect outcome("{prelude}if OLD: why = 'a'\nelse: work(); why = 'b'\nif a: exit(why)")
    == "{every_version} at 4"
}

test "a message that a check picks still guards as the check does" {
  expect outcome("{prelude}why = {pick}\nif a:\n  if why == 'a': import imp") == "ok"
}

test "a condition that only chooses among errors is no way around them" {
  code = "{prelude}if a: work(); exit({pick})\nelse: exit({pick})"
  expect outcome(code) == "{every_version} at 2 3"
  expect outcome(code.replace("else: ", "elif b: ")) == "ok"
}

test "a refusal that the script can avoid keeps its entry, whatever picks its wording" {
  code = "{prelude}if a:\n  if OLD: exit('a' if os.name == 'nt' else 'b')"
  expect reasons_on("3.7,linux,", code) == "3: a system check stops the script here"
  expect reasons_on("3.9,linux,", code) == "ok"
}

test "a function that only words an error is avoidable if its calls are, wherever it's defined" {
  (script, helper) = each(
    ("import b\nif a: b.refuse()", "def refuse():BODY"),
    ("import b", "def refuse():BODY"),
    ("from b import A\nif a: A().refuse()", "class A:\n def refuse(self):BODY"),
    ("import b", "class A:\n def run(self):\n  if a: self._refuse()\n def _refuse(self):BODY"),
  )
  body = each(" exit({pick})", "\n  if OLD: exit('a')\n  exit('b')")
  expect outcome_of([("a.py", script), ("b.py", (prelude + helper.replace("BODY", body))[..])])
    == "ok"
}

test "a function that only words an error counts if a call can't be avoided, or isn't followed" {
  (script, helper) = each(
    ("b.refuse()", "def refuse():"),
    ("run(b.refuse)", "def refuse():"),
    ("for step in [b]: step.refuse()", "def refuse():"),
    ("", "globals()[a]\ndef refuse():"),
    ("b.refuse()", "@command\ndef refuse():"),
    ("b.A().refuse()", "class A:\n def refuse(self):"),
    ("run(b.A().refuse)", "class A:\n def refuse(self):"),
    ("class B(b.A): pass\nB().refuse()", "class A:\n def refuse(self):"),
    ("", "hooks.exit = lambda:"),
    ("b.A()", "class A:\n def __init__(self):"),
  )
  files = [("a.py", "import b\n{script}"), ("b.py", "{prelude}{helper} exit({pick})")]
  expect outcome_of(files.map(file => (file.0, file.1[..]))).starts_with("{every_version} at b.py:")
}

test "a status that's only returned where it can be avoided is no refusal, however else main ends" {
  start = each("if a:", "try: work()\n  except OSError:")
  status = each("return {pick}", "if OLD: return 1\n    return 1")
  ending = each("exit(0)", "exit(work())", "raise OSError", "return 1")
  expect outcome("{prelude}def main():\n  {start}\n    {status}\n  {ending}\nexit(main())") == "ok"
}
