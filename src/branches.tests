// Version checks and system checks.
import server/scenarios { CommandResult, run_command, write_file }
import ./districts { District, inputs, with_district }
import ./samples { may_hold, outcome, reasons_on, system_prelude }

test "new syntax counts inside a version check, and a library call doesn't" {
  check = "import math, sys\nif sys.version_info >= (3, 8):\n  "
  expect outcome(check + "(a := 1)") == "3.7 at 3"
  expect outcome(check + "math.isqrt(4)") == "ok"
  expect outcome(check + "import tomllib") == "3.8 3.9 3.10 at 3"
  expect outcome(check + "pass\nelse:\n  math.isqrt(4)") == "3.7 at 5"
  expect outcome(check + "pass\nmath.isqrt(4)") == "3.7 at 4"
}

test "a version check is worked out as Python would" {
  (condition, expected) = each(
    ("sys.version_info >= (3, 10)", "3.10 3.11 3.12"),
    ("sys.version_info > (3, 10)", "3.10 3.11 3.12"),
    ("sys.version_info[:2] > (3, 10)", "3.11 3.12"),
    ("sys.version_info <= (3, 9)", "3.7 3.8"),
    ("sys.version_info == (3, 9)", "ok"),
    ("v >= (3, 11, 1)", "3.12"),
    ("(3, 9) <= v < (3, 11)", "3.9 3.10"),
    ("v[0] == 3 and v.minor != 8 and not v[1] > 9", "3.7 3.9"),
    ("(v.major, v.minor) in [(3, 7), (3, 10)] or v[0:2] == (3, 12)", "3.7 3.10 3.12"),
    ("sys.hexversion >= 0x030B0000", "3.11 3.12"),
    ("sys.version.startswith('3.1')", "3.10 3.11 3.12"),
    ("int(platform.python_version_tuple()[1]) < 9", "3.7 3.8"),
    ("sys.version[:3] >= '3.8'", "3.8 3.9"),
    ("3 < float(sys.version[:3]) < 3.8", "3.7 3.10 3.11 3.12"),
    ("platform.python_version() >= '3.9'", "3.9"),
    ("a and v >= (3, 11)", "3.11 3.12"),
    ("not (a or v >= (3, 8))", "3.7"),
    ("tuple(v[:2]) == (3, 8)", "3.8"),
    ("six.PY2", "ok"),
    ("six.PY3 and v < (3, 9)", "3.7 3.8"),
    ("not six.PY3", "ok"),
    ("typing.TYPE_CHECKING", "ok"),
    ("__name__ != '__main__'", "ok"),
  )
  expect may_hold("if {condition}") == expected
}

test "a version check that's kept in a variable is a guard" {
  setup = each(
    "NEW = v >= (3, 11)",
    "LEAST = (3, 11)\nNEW = v >= LEAST",
    "major, minor, *_ = v\nNEW = minor >= 11",
    "NEW = False\nif v >= (3, 11): NEW = True",
    "NEW = 1 if v >= (3, 11) else 0",
  )
  expect may_hold("{setup}\nif NEW") == "3.11 3.12"
  expect may_hold("{setup}\ndef f():\n  if not NEW: return\n  while a") == "3.11 3.12"
}

test "what the version doesn't decide is no guard" {
  code = each(
    "if a or v >= (3, 11)",
    "if v >= a",
    "DEBUG = False\nif DEBUG",
    "NEW = v >= (3, 11)\nif a: NEW = True\nif NEW",
    "NEW = v >= (3, 11)\nfor NEW in a: pass\nif NEW",
    "NEW = v >= (3, 11)\ndef f():\n  global NEW\n  NEW = True\nf()\nif NEW",
    "name = a or ('x' if v >= (3, 11) else 'y')\nif name == 'z'",
  )
  expect may_hold(code) == "3.7 3.8 3.9 3.10 3.11 3.12"
}

test "a check guards the rest of an expression" {
  prelude = "import math, sys\nnew = sys.version_info >= (3, 8)\n"
  code = each("new and math.isqrt", "not new or math.isqrt", "math.isqrt if new else 0")
  expect outcome(prelude + code) == "ok"
}

test "a version check may be a function" {
  expect may_hold("def new(): return v >= (3, 11)\nif new()") == "3.11 3.12"
  expect may_hold("def new():\n  if v >= (3, 11): return True\n  return False\nif new()")
    == "3.11 3.12"
  at_least = "def at_least(major, minor=12): return v >= (major, minor)\n"
  expect may_hold(at_least + "if at_least(3, 11)") == "3.11 3.12"
  expect may_hold(at_least + "if at_least(major=3)") == "3.12"
}

test "a library isn't taken to be true just because a version check chose it" {
  expect may_hold("if v >= (3,): arguments = sys.argv\nif not arguments")
    == "3.7 3.8 3.9 3.10 3.11 3.12"
}

// Returns the systems on which the condition may hold, with Python 3.9.
fn may_hold_on(condition: Str) -> Text {
  ["windows", "macos", "linux"]
    .filter(system => reasons_on("3.9,{system},", "{system_prelude}{condition}: import c") != "ok")
    .join(" ")
}

test "a system check is worked out as Python would" {
  (condition, expected) = each(
    ("sys.platform == 'win32'", "windows"),
    ("sys.platform != 'darwin'", "windows linux"),
    ("sys.platform == 'Linux' or sys.platform == 'linux2'", ""),
    ("sys.platform.startswith('linux')", "linux"),
    ("sys.platform.startswith(('win', 'dar'))", "windows macos"),
    ("sys.platform.endswith('win')", "macos"),
    ("sys.platform[:3] == 'win'", "windows"),
    ("'win' in sys.platform", "windows macos"),
    ("sys.platform in ('darwin')", "macos"),
    ("sys.platform not in ['win32', 'linux']", "macos"),
    ("os.name == 'posix'", "macos linux"),
    ("os.name.upper() == 'NT'", "windows"),
    ("platform.system() in \{'Darwin', 'Linux'}", "macos linux"),
    ("platform.system().lower().startswith('win')", "windows"),
    ("os.name == 'nt' and v >= (3, 9) or sys.platform == 'linux' and v < (3, 9)", "windows"),
    ("(os.name, v[0]) == ('nt', 3)", "windows"),
    ("a and os.name == 'nt'", "windows"),
  )
  expect may_hold_on("if {condition}") == expected
  expect reasons_on("3.9,,", "{system_prelude}if {condition}: import c") != "ok"
}

test "sys.platform is linux2 before 3.3" {
  code = "import sys\nif sys.platform != 'linux2': import c"
  expect reasons_on(each("2.7,linux,", "3.2.6,linux,"), code) == "ok"
  expect reasons_on("3.3,linux,", code) != "ok"
}

test "a system check may be in a variable or a function, or have another name" {
  code = each(
    "from sys import platform as p\nif p == 'darwin'",
    "from platform import system\nS = system().lower()\nif S == 'darwin'",
    "MAC = False\nif sys.platform == 'darwin': MAC = True\nif MAC",
    "def is_mac():\n  if platform.system() == 'Darwin': return True\n  return False\nif is_mac()",
    "def is_on(name): return sys.platform.startswith(name)\nif is_on('darwin')",
    "def is_mac(name): return name == 'Darwin'\nif is_mac(platform.system())",
  )
  expect may_hold_on(code) == "macos"
}

test "what the system doesn't decide is no guard" {
  code = each(
    "if a or os.name == 'nt'",
    "if sys.platform.startswith(a)",
    "if sys.platform.startswith(('aix', a))",
    "if a in sys.platform",
    "if hasattr(os, 'getuid')",
    "text = sys.version if os.name != 'java' else ''\nif 'GCC' in text",
  )
  expect may_hold_on(code) == "windows macos linux"
}

test "a version check guards a call and not syntax, and compares text as Python does"
    with scenarios {
  district = District {
    features: "syntax,walrus,3.8,\nname,math.lcm,3.9,\n",
    images: "lab,3.10\ncart,3.9\nlibrary,3.6\n",
  }

  with_district(district, () => {
    call_py = """
      import math, sys
      if sys.version_info >= (3, 9):
          print(math.lcm(4, 6))
      """
    write_file("s/call.py", call_py)
    syntax_py = """
      import sys
      if sys.version_info >= (3, 9):
          print(n := 1)  # oldest: ok
      """
    write_file("s/syntax.py", syntax_py)
    text_py = """
      import sys
      if sys.version[:3] < "3.9":
          sys.exit("needs 3.9")
      """
    write_file("s/text.py", text_py)
    expected = """
      Script     library  cart  lab   Oldest
                 3.6      3.9   3.10
      call.py    ok       ok    ok    3.6
      syntax.py  FAIL     ok    ok    3.9
      text.py    FAIL     ok    FAIL  3.9

      syntax.py
        syntax.py:3: the := operator needs 3.8
            | print(n := 1)  # oldest: ok
            fails on library

      text.py
        text.py:3: a version check stops the script here
            | sys.exit("needs 3.9")
            fails on library, lab

      """
    expect run_command("{inputs} s") == CommandResult { exit_code: 1, stdout: expected }
  })
}
