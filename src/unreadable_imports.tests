// Imports of a local file that can't be parsed, or of a name that has no source.
import server/scenarios { CommandResult, run_command, write_file }
import ./districts { District, all_inputs, inputs, with_district }
import ./samples { attempt, outcome_of, reasons_on, with_helper }

test "no handler makes an unreadable import ok, since nobody knows what it does" {
  errors = each("", "Exception", "SyntaxError")
  expect with_helper(attempt("import b", errors, "pass"), "def (").starts_with("3.7? ")
}

test "an unreadable import counts even if a try catches what fails after it" {
  (helper, expected) = each(
    ("import broken\nimport tomllib", "3.7? 3.8? 3.9? 3.10? 3.11? 3.12? at broken.py:1"),
    (
      "class A:\n  def load(self): import broken\nA().load()\nimport tomllib",
      "3.7? 3.8? 3.9? 3.10? 3.11? 3.12? at broken.py:1",
    ),
    ("import tomllib\nimport broken", "3.11? 3.12? at broken.py:1"),
  )
  script = attempt("import b", "ImportError", "pass")
  expect outcome_of([("a.py", script), ("b.py", helper), ("broken.py", "def (")]) == expected
}

test "an unreadable import counts through any number of caught failures" {
  script = attempt("import b", "ImportError", "pass")
  helper = attempt("import c", "ImportError", "import tomllib")
  files: [(Str, Str); 4] = [
    ("a.py", script),
    ("b.py", helper),
    ("c.py", "import broken\nimport tomllib"),
    ("broken.py", "def ("),
  ]
  expect outcome_of(files) == "3.7? 3.8? 3.9? 3.10? 3.11? 3.12? at broken.py:1"
}

test "a module with no source is unknown, however it's imported" {
  package = each("pkg", "plain")
  (script, inner, place) = each(
    ("import {package}.fast", "", "a.py:1"),
    ("from {package}.fast import f", "", "a.py:1"),
    ("from {package} import fast", "", "a.py:1"),
    ("import {package}.inner", "from .fast import f", "{package}/inner.py:1"),
    ("import {package}.inner", "from . import fast", "{package}/inner.py:1"),
  )
  path = "{package}/inner.py"
  files = [("a.py", script[..]), ("pkg/__init__.py", ""), (path[..], inner)]
  expect outcome_of(files) == "3.7? 3.8? 3.9? 3.10? 3.11? 3.12? at {place}"
  expect outcome_of([("a.py", "import pkg"), ("pkg/__init__.py", "from . import fast")])
    .starts_with("3.7? ")
}

test "a name that a package may have isn't taken for a missing module" {
  (name, package) = each(
    ("f", "if a: f = 1"),
    ("f", "from other import *"),
    ("f", "def __getattr__(name): pass"),
    ("f", "globals().update(a)"),
    ("__path__", ""),
  )
  expect outcome_of([("a.py", "from pkg import {name}"), ("pkg/__init__.py", package)]) == "ok"
}

test "a name that's read from a folder is unknown just where importing it from there is" {
  (package, name) = each(
    ("ldap", "initialize"),
    ("ldap", "add_user"),
    ("ldap", "old"),
    ("ldap", "__path__"),
    ("ldap.old", "add_user"),
    ("ldap.old", "list_users"),
    ("pkg.plain", "f"),
  )
  reading = each(
    "import {package}; {package}.{name}",
    "import {package} as m; m.{name}.a()",
    "import {package} as m; getattr(m, '{name}')",
    "import importlib; importlib.import_module('{package}').{name}",
    "import {package} as m; (m if a else None).{name}",
    "import {package} as m; (lambda given: given.{name})(m)",
  )
  (before, after) = each(("", ""), ("def f(): ", ""), ("try: ", "\nexcept OSError: pass"))
  [read, imported] = [reading, "from {package} import {name}"].map(code => {
    outcome_of([
      ("a.py", "{before}{code}{after}"[..]),
      ("ldap/add_user.py", ""),
      ("ldap/old/list_users.py", ""),
      ("pkg/__init__.py", ""),
      ("pkg/plain/a.py", ""),
    ])
  }) else panic("there are two scripts")

  expect read == imported
}

test "a name that a folder doesn't hold can be guarded, or supplied by the image or the script" {
  unknown_name = "2: couldn't be read: there's no source for lib.f"
  (image, code, expected) = each(
    ("3.9,,", "lib.f()", unknown_name),
    ("3.9,,Lib", "lib.f()", unknown_name),
    ("3.9,,lib", "lib.f()", "ok"),
    ("3.9,,", "try: lib.f()\nexcept ImportError: pass", unknown_name),
    ("3.9,,", "try: lib.f()\nexcept AttributeError: pass", "ok"),
    ("3.9,,", "if hasattr(lib, 'f'): lib.f()", "ok"),
    ("3.9,,", "assert hasattr(lib, 'f'); lib.f()", "2: a version check stops the script here"),
    ("3.9,,", "lib.f = print; lib.f()", "ok"),
    ("3.9,,", "a.f = print; lib.f()", unknown_name),
    ("3.9,,", "lib.__version__", "2: couldn't be read: there's no source for lib.__version__"),
  )
  expect reasons_on(image, "import lib\n{code}") == expected
}

test "a try guards an unreadable file only where its syntax is sure to be refused" with scenarios {
  district = District { images: "staff,3.12\ncart,3.10\nlab,3.9\nlibrary,3.7.3\n" }
  with_district(district, () => {
    write_file("s/a.py", "try: import newer\nexcept SyntaxError: pass\n")
    write_file("s/newer.py", "type A = int\n")
    rows = run_command("{inputs} s a.py").stdout.lines()
    expect rows[2] == "a.py    ok       ok   ok    ?      3.7.3"
  })
}

test "a folder of scripts doesn't stand in for a module that an image lacks" with scenarios {
  district = District { installed: "library,linux,\ncart,windows,\nstaff,macos,yaml ldap\n" }
  with_district(district, () => {
    ldap_add_user_py = """
      print("added")
      """
    write_file("s/ldap/add_user.py", ldap_add_user_py)
    sync_py = """
      import ldap
      ldap.initialize("ldap://dc")
      """
    write_file("s/sync.py", sync_py)
    expected = """
      Script            library  cart  staff  Oldest
                        3.6      3.9   3.12
      ldap/add_user.py  ok       ok    ok     3.6
      sync.py           ?        ?     ok     3.12

      sync.py
        sync.py:2: couldn't be read: there's no source for ldap.initialize
            | ldap.initialize("ldap://dc")
            unknown on library, cart

      """
    expect run_command("{all_inputs} s") == CommandResult { exit_code: 1, stdout: expected }
  })
}

test "without --installed, a name that a plain folder doesn't hold is unknown" with scenarios {
  district = District { installed: "library,linux,\ncart,windows,\nstaff,macos,yaml ldap\n" }
  with_district(district, () => {
    ldap_add_user_py = """
      print("added")
      """
    write_file("s/ldap/add_user.py", ldap_add_user_py)
    sync_py = """
      import ldap
      ldap.initialize("ldap://dc")
      """
    write_file("s/sync.py", sync_py)
    tools_clock_py = """
      def now():
          return 0
      """
    write_file("s/tools/clock.py", tools_clock_py)
    when_py = """
      import tools
      import tools.clock
      print(tools.__path__, tools.clock.now())
      """
    write_file("s/when.py", when_py)
    expected = """
      Script            library  cart  staff  Oldest
                        3.6      3.9   3.12
      ldap/add_user.py  ok       ok    ok     3.6
      sync.py           ?        ?     ?      none
      tools/clock.py    ok       ok    ok     3.6
      when.py           ok       ok    ok     3.6

      sync.py
        sync.py:2: couldn't be read: there's no source for ldap.initialize
            | ldap.initialize("ldap://dc")
            unknown on library, cart, staff

      """
    expect run_command("{inputs} s") == CommandResult { exit_code: 1, stdout: expected }
  })
}
