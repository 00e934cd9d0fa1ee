import ./samples { outcome, outcome_of, reasons_on }

const mark = "  # oldest: ok"

test "a mark lifts any failure that a guard could" {
  source = each(
    "import math\nmath.isqrt",
    "import math; math.isqrt",
    "from os import path; aiter",
    "a.removeprefix(b)",
    "import shutil\nshutil.copytree(a, b, dirs_exist_ok=True)",
    "a: list[int] | None",
    "def f(): import imp",
    "if __name__ == '__main__': import imp",
    "import sys\nif sys.version_info >= (3, 8): a = 1\na",
    "try: import tomllib\nexcept ImportError: tomllib = None\ntomllib.load",
    "import sys; assert sys.version_info >= (3, 8)",
  )
  expect outcome(source) != "ok"
  expect outcome(source + mark) == "ok"
}

test "where a handler gives up, the mark goes on the line that's listed" {
  expect outcome("try: import imp{mark}\nexcept ImportError: exit(0)") == "ok"
  expect outcome("try: import imp\nexcept ImportError: exit({each(0, 1)}){mark}") == "3.12 at 1"
}

test "a mark lifts only the import that a script can get past, or doesn't always run" {
  (source, expected) = each(
    ("try: import imp{mark}\nexcept ImportError: exit(1)", "3.12 at a.py:1"),
    ("try: import imp{mark}\nexcept ImportError: exit(1){mark}", "3.12 at a.py:1"),
    ("try: import os; aiter{mark}\nexcept NameError: exit(1)\nexcept ImportError: raise", "ok"),
    ("try: import imp{mark}\nexcept ImportError: exit(a)", "ok"),
    ("import b", "3.12 at b.py:1"),
    ("try: import b\nexcept ImportError: pass", "3.12 at b.py:1"),
    ("try: import b\nexcept BaseException: exit(0)", "ok"),
    ("if a: import b", "ok"),
  )
  helper = "try: import imp{mark}\nexcept ImportError: exit('no')"
  expect outcome_of([("a.py", source[..]), ("b.py", helper[..])]) == expected
}

test "a keyword is vouched for where it's written" {
  wrapper = "import shutil\ndef copy(**options): shutil.copytree(**options)"
  call = "import b\nb.copy(dirs_exist_ok=True)"
  expect outcome_of([("a.py", call + mark), ("b.py", wrapper)]) == "ok"
  expect outcome_of([("a.py", call), ("b.py", wrapper + mark)]) == "3.7 at a.py:2"
}

test "a mark covers no line of the same number in another file" {
  expect outcome_of([("a.py", "import b{mark}"), ("b.py", "aiter")]) == "3.7 3.8 3.9 at b.py:1"
}

test "a mark doesn't lift new syntax" {
  expect outcome("if a: (b := aiter){mark}") == "3.7 at 1"
  expect outcome_of([("a.py", "if a: import b{mark}"), ("b.py", "(c := 1){mark}")])
    == "3.7 at b.py:1"
}

test "a mark doesn't lift what couldn't be read" {
  source = each("def ({mark}", "if a: from . import b{mark}")
  expect outcome(source) == "3.7? 3.8? 3.9? 3.10? 3.11? 3.12? at 1"
}

test "a mark doesn't lift an unconditional import" {
  helper = "import sys\nif sys.version_info >= (3, 8): new = 1\n__all__ = ['new']"
  source = each(
    "import importlib.metadata",
    "from importlib import metadata",
    "from math import floor, isqrt as root",
    "from b import new",
    "from c import isqrt",
    "from b import *",
    "class A: import importlib.metadata",
    "__import__('importlib.metadata')",
  )
  files = [("a.py", "work()\n{source}{mark}"), ("b.py", helper), ("c.py", "from math import *")]
  expect outcome_of(files) == "3.7 at a.py:2"
}

test "a mark doesn't lift an unconditional import that the image's row rules out" {
  expect reasons_on("3.9,linux,", "import yaml{mark}") == "1: the module yaml isn't installed"
  expect reasons_on("3.9,linux,", "import b", "import winreg{mark}")
    == "b.py:1: the module winreg isn't on linux"
}

test "a helper's import is only unconditional if some way to the helper is" {
  (source, expected) = each(
    ("import p.m", "3.12 at p/m.py:1"),
    ("from p import m", "3.12 at p/m.py:1"),
    ("from p import *", "3.12 at p/m.py:1"),
    ("__import__('b')", "3.12 at p/m.py:1"),
    ("if a: import p.m\nimport b", "3.12 at p/m.py:1"),
    ("import p", "ok"),
    ("if a: import b", "ok"),
    ("def f(): import b\nimport os; f()", "ok"),
  )
  files = [
    ("a.py", source),
    ("b.py", "import b, p.m"),
    ("p/__init__.py", "__all__ = ['m']"),
    ("p/m.py", "import imp  # oldest: ok"),
  ]
  expect outcome_of(files) == expected
}

test "a function that's called by its name counts after a marked line that's sure to fail" {
  step = "def main(): import tomllib\nif __name__ == '__main__': main()"
  start = each("aiter{mark}", "def f(): aiter{mark}\nf()", "import c")
  files = [
    ("a.py", "{start}\nimport b\nfor step in [b]: step.main()"),
    ("b.py", step),
    ("c.py", "aiter  # oldest: ok"),
  ]
  expect outcome_of(files) == "3.7 3.8 3.9 3.10 at b.py:1"
}

test "a marked failure doesn't hide a refusal at the end of the script" {
  use = each("aiter", "if a: aiter")
  refusal = "if sys.version_info >= (3, 8): sys.exit(run())\nsys.exit('too old')"
  expect outcome("import sys\n{use}{mark}\n{refusal}") == "3.7 at 4"
}

test "a handler that gives up isn't blamed in place of its marked import" {
  earlier = each("pass", "aiter{mark}")
  ending = each("exit(1)", "raise", "raise A")
  always = "try: import tomllib{mark}\nexcept ImportError: {ending}"
  expect outcome("{earlier}\n{always}") == "3.7 3.8 3.9 3.10 at 2"
  code = each(
    "try: aiter{mark}\nexcept NameError: {ending}",
    "def f():\n  try: import tomllib{mark}\n  except ImportError: {ending}\nf()",
    "def f(): import tomllib{mark}\ntry: f()\nexcept ImportError: {ending}",
  )
  expect outcome("{earlier}\n{code}") == "ok"
}

test "a refusal doesn't count after a marked exit that's sure to come first, even in a helper" {
  first = each("if OLD: sys.exit(0){mark}", "import b", "import c", "def f(): import b\nf()")
  check = "import sys; OLD = sys.version_info < (3, 8)\n"
  files: List<(Text, Text)> = [
    ("a.py", "{check}{first}\nif not OLD: sys.exit(run())\nsys.exit('too old')"),
    ("b.py", "{check}if OLD: sys.exit(0){mark}"),
    ("c.py", "import b"),
  ]
  expect outcome_of(files.map(file => (file.0[..], file.1[..]))) == "ok"
}

test "a refusal past a marked exit is put down to its own check" {
  dock = "if a:\n  if sys.platform != 'darwin': sys.exit('for Macs'){mark}\n"
  check = "if sys.version_info >= (3, 10): sys.exit(run())\n"
  script = "import sys\n{each(dock + check, check + dock)}sys.exit('too old')"
  expect reasons_on("3.9,linux,", script) == "5: a version check stops the script here"
}

test "where a check leads to several exits, a mark on the last leaves the others" {
  (first, second, expected) = each(
    ("", "", "3.7 at 5"),
    ("", mark[..], "3.7 at 4"),
    (mark[..], "", "3.7 at 5"),
    (mark[..], mark[..], "ok"),
  )
  check = "import sys\nif b: sys.exit('usage')\nif sys.version_info < (3, 8):"
  ending = each("sys.exit(0)", "sys.exit('too old')", "raise A")
  expect outcome("{check}\n  if a: sys.exit(1){first}\n  {ending}{second}") == expected
}

test "a mark on a bare exit doesn't pass the blame to one that comes before its check" {
  refusal = "if sys.version_info >= (3, 8): sys.exit(run())\nsys.exit('too old'){mark}"
  expect outcome("import sys\nif b: sys.exit('usage')\n{refusal}") == "ok"
}
