// Keywords that reach the library through a wrapper or a partial.
import server/scenarios { CommandResult, run_command, write_file }
import ./districts { District, inputs, with_district }
import ./samples { with_helper }

const wrappers = """
  import shutil
  def copy(*places, **options): return shutil.copytree(*places, **options)
  def remove(path, **options): path.unlink(**options)
  def call(f, **options): f(**options)
  def later(**options): return lambda: shutil.copytree(**options)
  async def soon(**options): shutil.copytree(**options)
  """

fn with_wrappers(code: Str) -> Text {
  with_helper(
    "import b, functools, shutil, sys\nNEW = sys.version_info >= (3, 8)\n{code}",
    wrappers,
  )
}

test "a keyword counts where it's written, however it gets to the library" {
  call = each(
    "b.copy(a, dirs_exist_ok=True, **more)",
    "b.remove(a, missing_ok=True)",
    "b.call(shutil.copytree, dirs_exist_ok=True)",
    "b.later(dirs_exist_ok=True)",
    "b.soon(dirs_exist_ok=True)",
    "(lambda **o: shutil.copytree(**o))(dirs_exist_ok=True)",
    "functools.partial(shutil.copytree, dirs_exist_ok=True)",
    "functools.partial(b.copy, dirs_exist_ok=True)",
    "functools.partial(a.unlink, missing_ok=True)",
    "functools.partial(functools.partial(b.copy, a), dirs_exist_ok=True)",
    "functools.partial(shutil.copytree, a)(dirs_exist_ok=True)",
    "from functools import *; partial(shutil.copytree, dirs_exist_ok=True)",
  )
  expect with_wrappers(call) == "3.7 at a.py:3"
  expect with_wrappers("{call}\n{call}") == "3.7 at a.py:3 a.py:4"
  expect with_wrappers("if NEW: {call}") == "ok"
  expect with_wrappers("if NEW: {call}\nelse: {call}") == "3.7 at a.py:4"
}

test "no try guards a partial, which only fails when it's called" {
  made = "f = functools.partial({each("shutil.copytree", "b.copy")}, dirs_exist_ok=True)"
  code = each("try: {made}\n", "def make(): {made}\ntry: make()\n")
  expect with_wrappers(code + "except TypeError: pass") == "3.7 at a.py:3"
}

test "a keyword doesn't count if the wrapper takes it, or may take it out" {
  (parameters, body) = each(
    ("dirs_exist_ok, **o", "shutil.copytree(**o)"),
    ("**o", "o.pop('dirs_exist_ok'); shutil.copytree(**o)"),
    ("**o", "del o['dirs_exist_ok']; shutil.copytree(**o)"),
    ("**o", "o = clean(o); shutil.copytree(**o)"),
    ("**o", "(lambda: o.clear())(); shutil.copytree(**o)"),
    ("**o", "shutil.copytree(a); shutil.move(**o)"),
  )
  call = each("f(dirs_exist_ok=True)", "functools.partial(f, dirs_exist_ok=True)")
  expect with_wrappers("def f({parameters}): {body}\n{call}") == "ok"
}

test "a keyword may have the name of a parameter that only goes by position" {
  code = "def f(dirs_exist_ok, /, **o): shutil.copytree(**o)\nf(a, dirs_exist_ok=True)"
  expect with_wrappers(code) == "3.7 at a.py:4"
}

test "a wrapper may call itself, or make a partial of itself" {
  again = each("f(dirs_exist_ok=True)", "functools.partial(f, dirs_exist_ok=True)")
  expect with_wrappers("def f(**o):\n  shutil.copytree(**o)\n  if a: {again}\nf()")
    == "3.7 at a.py:5"
}

test "a keyword counts through a wrapper or a partial" with scenarios {
  district = District { images: "new,3.11\nold,3.6\nmid,3.9\n" }
  with_district(district, () => {
    a = """
      import sh
      sh.run(["true"], capture_output=True)
      """
    write_file("s/a.py", a)
    b = """
      import functools, subprocess
      run = functools.partial(subprocess.run, capture_output=True)
      run(["true"])
      """
    write_file("s/b.py", b)
    sh = """
      import subprocess
      def run(command, **options):
          return subprocess.run(command, check=True, **options)
      """
    write_file("s/sh.py", sh)
    expected = """
      Script  old   mid  new   Oldest
              3.6   3.9  3.11
      a.py    FAIL  ok   ok    3.9
      b.py    FAIL  ok   ok    3.9
      sh.py   ok    ok   ok    3.6

      a.py
        a.py:2: subprocess.run(capture_output=...) needs 3.7
            | sh.run(["true"], capture_output=True)
            fails on old

      b.py
        b.py:2: subprocess.run(capture_output=...) needs 3.7
            | run = functools.partial(subprocess.run, capture_output=True)
            fails on old

      """
    expect run_command("{inputs} s") == CommandResult { exit_code: 1, stdout: expected }
  })
}

test "a keyword that's guarded, or never reaches the library, doesn't count" with scenarios {
  district = District { images: "new,3.11\nold,3.6\nmid,3.9\n" }
  with_district(district, () => {
    a = """
      import sh, sys
      if sys.version_info >= (3, 7):
          sh.run(["true"], capture_output=True)
      """
    write_file("s/a.py", a)
    b = """
      import subprocess, sys
      def run(command, **options):
          if sys.version_info < (3, 7):
              options.pop("capture_output", None)
          return subprocess.run(command, **options)
      run(["true"], capture_output=True)
      """
    write_file("s/b.py", b)
    c = """
      import subprocess
      def run(command, capture_output=False, **options):
          return subprocess.run(command, **options)
      run(["true"], capture_output=True)
      """
    write_file("s/c.py", c)
    d = """
      import subprocess
      def run(command, **options):
          try:
              return subprocess.run(command, **options)
          except TypeError:
              return subprocess.run(command)
      run(["true"], capture_output=True)
      """
    write_file("s/d.py", d)
    sh = """
      import subprocess
      def run(command, **options):
          return subprocess.run(command, check=True, **options)
      """
    write_file("s/sh.py", sh)
    expected = """
      Script  old  mid  new   Oldest
              3.6  3.9  3.11
      a.py    ok   ok   ok    3.6
      b.py    ok   ok   ok    3.6
      c.py    ok   ok   ok    3.6
      d.py    ok   ok   ok    3.6
      sh.py   ok   ok   ok    3.6

      """
    expect run_command("{inputs} s") == CommandResult { exit_code: 0, stdout: expected }
  })
}
