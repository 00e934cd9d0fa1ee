# Reviews

## 2027-01-07, after "Let staff vouch for a line"
I tried about 130 small projects, on marks, refusals, fallbacks and helpers. I also tried odd files (broken links,
pipes, UTF-16, CRLF), a spreadsheet's CSV, deep and cyclic calls, Python's own library, a folder of 480,000 lines
(30 s), and six more seeds of the random tests. Nothing panicked or was slow.

The cases below use example/features.csv and these images. The last two columns are their rows in `--installed`.

| image | python | system | modules |
|-|-|-|-|
| old | 3.6.9 | linux | requests |
| win | 3.9.2 | windows | requests win32api |
| mac | 3.12.3 | macos | requests yaml |

### Bugs, worst first
**1. A script that exits with an error is ok, if its message or status isn't written out plainly.**

```python
import sys, os
if sys.version_info < (3, 9):
    sys.exit(os.path.basename(sys.argv[0]) + ": needs Python 3.9")
import zoneinfo
```

It should be `FAIL` on old, where it exits with status 1. NOTES.md calls "exiting with a message or an error status"
giving up. The program printed `ok ok ok`, Oldest 3.6.9 and no entry, and exited with 0. These are wrongly ok too:
- `sys.exit(textwrap.dedent("..."))` or `raise SystemExit(textwrap.fill("..."))` under that check
- `syslog.syslog("..."); sys.exit(os.EX_CONFIG)` under it, or a call of the script's own `log` and then
  `sys.exit(Exit.OLD)`, with an IntEnum
- this, on old and win, which have no yaml. With `logging.error` it's rightly `FAIL`.

  ```python
  import sys, logging
  try:
      import yaml
  except ImportError as e:
      logging.exception("PyYAML is needed")
      sys.exit(e)
  ```

**2. A folder of scripts that's named like a third party's module hides that the module isn't installed.** sync.py has
`import ldap` and `ldap.initialize("ldap://dc")`. Beside it is ldap/add_user.py, with no `__init__.py`. No image lists
ldap, so sync.py should be `FAIL`, or at least `?`: a real run without the module ends in `AttributeError: module 'ldap'
has no attribute 'initialize'`. The program printed `ok ok ok` and exited with 0. Without that folder, it's `FAIL` on
all three. Without `--installed`, such a module also drops out of the "Not checked" list.

**3. A script that only prints a refusal and calls `sys.exit()` is ok, if the printing involves another call.** Under
the check of bug 1, put `print("%s needs Python 3.9" % os.path.basename(sys.argv[0]))` and then `sys.exit()`. It should
be `FAIL` on old, since "exiting after nothing but printing" is giving up. The program printed `ok ok ok`. It did the
same with `logging.getLogger(__name__).error("needs 3.9")` in place of the print, with a `return` from main in place of
the exit, and with a call of `def die(msg): print(msg); sys.exit()` in place of both.

**4. The code after an import still counts when the helper has exited.** dock.py has `import mac_only` and then
`import yaml`. mac_only.py is:

```python
import sys
if sys.platform != "darwin":
    sys.exit(0)  # oldest: ok
```

dock.py should be ok everywhere. It quietly exits on old and win, as in the ticket, and README.md says that the code
after a marked exit doesn't count. The program printed `FAIL FAIL ok`, with "dock.py:2: the module yaml isn't
installed", at an import that no mark can lift. With the check in a function that dock.py calls, it's ok.

**5. A variable that's named like a built-in type makes `|` a union of types.** `def f(set, other): return set | other`
runs on every version, and NOTES.md only counts a union beside a built-in type. The program printed `FAIL FAIL ok`, with
"| between types needs 3.10".

### For the owner to decide
These are named as gaps, or the documents disagree on them. I saw each one.
- **A marked exit can clear a different refusal.** This exits with an error on old and win, yet it's `ok ok ok`, with
  exit code 0. Without the mark it's `FAIL` on both, and only line 5 is listed.

  ```python
  import sys
  def run(): return 0
  if "--dock" in sys.argv:
      if sys.platform != "darwin":
          sys.exit("--dock is for Macs")  # oldest: ok
  if sys.version_info >= (3, 10):
      sys.exit(run())
  sys.exit("needs Python 3.10")
  ```
- **A mark lifts an import that the script can't get past,** in `try: import yaml  # oldest: ok` with
  `except ImportError: sys.exit("install yaml")`, or with a bare `raise`. That's ok on old and win, where it can never
  run. NOTES.md allows it. README.md doesn't, as a `try` that gives up isn't a guard there.
- **A mark can leave a `FAIL` that's only at a guarded line.** A function has a marked `math.lcm(2, 3)` and then
  `import tomllib`, and is called under `except ImportError`. It's `FAIL` on old for tomllib. With a real guard in place
  of the mark, it's ok. The ticket asks both for "as if the line were guarded" and for no other entry to go.
- **These are ok on an image where they'd crash or refuse, with no warning:**
  - `os.geteuid()` on win
  - `subprocess.run(cmd, **opts)` with `capture_output` in the dict, or that keyword through a method's `**kwargs`
  - `self.m.lcm(1, 2)` after `self.m = math`, and `(Path.home() / "a").walk()`
  - an exit under `sys.version.startswith(("3.6", "3.7"))`, `"3.6" in sys.version` or
    `list(sys.version_info[:2]) < [3, 9]`
  - a refusal that prints, pauses by `time.sleep(5)` or `os.system("pause")`, and calls `sys.exit()`
  - a linked script whose helper beside the real file fails, if the link has a harmless namesake beside it
- **These are `FAIL` though they'd run:** a use of `collections.Mapping` that a helper has patched, and a use under a
  check written as `tuple(map(int, platform.python_version_tuple()[:2])) >= (3, 9)`.
- **test/against_python.py still fails with SEED=7.** The cell is right, but in a cycle of imports the report leaves out
  the line at which a run on 3.8 crashes, case163/plain163/d.py:8.

## 2027-01-07, a second look at the same code
The bugs above are still open, and aren't repeated. I looked at classes, flags, conditions that mix a check with something
else, encodings, Python 2's forms and other rows in the table. I compared about 140 small projects with real runs on six
Pythons from 2.7 to 3.12, all on Linux. I also tried odd file names, large literals, and 27 of Python's own modules both
alone and among others, which gave the same cells. Nothing panicked. 300 folders that share a 12,000-line `--lib` took 14 s
and 1.5 GB. Only a contrived input was stopped, at 40 s: 300 calls into a chain of 150 functions that pass numbers along.

The table and the images old, win and mac are those above. Wherever the program printed `ok ok ok`, it exited with 0.

### Bugs, worst first
**1. A script that no Python will start is ok, if a comment has a byte that isn't UTF-8.** Save `# Written by José` and
`print("hi")` as Windows-1252, as older Notepads do, with no coding line. Run as a script, it stops with "SyntaxError:
Non-UTF-8 code" on every Python 3 that I tried, so it should be `?` or `FAIL`. The program printed `ok ok ok`. A curly
apostrophe does the same. The byte in a string rightly gives `?`, and Python 3 does accept the comment in an imported helper.

**2. A refusal that goes through a method is ok.**

```python
import sys
class Setup:
    def fail(self, message):
        sys.exit(message)
    def run(self):
        try:
            import yaml
        except ImportError:
            self.fail("install PyYAML")
Setup().run()
```

It should be `FAIL` on old and win, as the handler gives up. The program printed `ok ok ok`. It did the same with
`self.fail(...)` under `if sys.version_info < (3, 9):` or `if sys.platform != "darwin":`. So it did where `run` returns 1
under the version check and the script ends in `sys.exit(Setup().run())`, though README.md counts a status that's passed to
`sys.exit`.

**3. A flag forgets its version check once another condition may set it, even to the same value.**

```python
import os, sys
ok = True
if sys.version_info < (3, 9):
    ok = False
if not os.path.isdir("/etc"):
    ok = False
if not ok:
    sys.exit("can't run here")
```

It should be `FAIL` on old, where it always exits with an error. The program printed `ok ok ok`. With the first two `if`s
swapped, it's rightly `FAIL ok ok`. This also fails a guarded call: after `USE = sys.version_info >= (3, 9)` and
`if "--plain" in sys.argv: USE = False`, the line `if USE: math.lcm(1, 2)` is `FAIL` on old, where it never runs.

**4. A script fails on every image if a check only chooses the wording of an unrelated error.**

```python
import os, sys
if not os.access(".", os.W_OK):
    if sys.platform == "win32":
        sys.exit("Run as Administrator")
    else:
        sys.exit("Run with sudo")
print("done")
```

It turns no system away, and should be ok. The program printed `FAIL FAIL FAIL`, Oldest none, with "a system check stops
the script here". It did the same with `HINT = "..." if sys.platform == "win32" else "..."` at the top, and
`sys.exit(HINT)` as the whole body of the outer `if`.

**5. A fallback of None is ok as a base class or a decorator.**

```python
try:
    from enum import StrEnum
except ImportError:
    StrEnum = None
class Room(StrEnum):
    LAB = "lab"
```

It should be `FAIL` on old and win, where it ends in a TypeError. NOTES.md says that such a name "fails where it's used".
The program printed `ok ok ok`. It also missed `@cache` after `cache = None`, `Literal["a"]` after `Literal = None`, and
`functools.reduce(lcm, [1, 2])` after `lcm = None`.

**6. An `argument` row for a method is silently ignored if its class has no capital.** Add `argument,str.replace(count),3.13,`
to the table, and check `print("a b".replace("a", "b", count=1))`. It should be `FAIL` on all three, since such a row
"matches on whatever a `method` row would". The program printed `ok ok ok`. With the row misspelled as `Str.replace(count)`,
it's `FAIL`. On a 2.7 image, it also missed `argument,datetime.datetime.isoformat(timespec),3.6,`, and missed
`name,datetime.datetime.timestamp,3.3,` in `datetime.datetime(2020, 1, 1).timestamp()`, a direct call of a library class.

**7. Python 2's `print >>sys.stderr, "x"` is ok on Python 3,** in a file with no other print statement. It should be `FAIL`,
by the table's `print_statement` row, and a real run ends in a TypeError. The program printed `ok ok ok`.

**8. A guarded import fails if its handler also names another error.**

```python
HAVE_YAML = False
try:
    import yaml
    HAVE_YAML = True
except (ImportError, OSError):
    pass
if HAVE_YAML:
    yaml.safe_load("a")
```

It runs everywhere. The program printed `FAIL FAIL ok`, with "yaml is only defined on other versions" at the last line.
With `except ImportError:`, it's ok.

**9. A handler for a base class doesn't catch what a check raises.** With `class Error(Exception)` and
`class Unsupported(Error)`, `battery()` raises `Unsupported()` if `sys.platform != "darwin"`. The script calls it in a
`try`, and carries on after `except Error:`. It should be ok, as it is with `except Unsupported:`. The program printed
`FAIL FAIL ok`. It also fails a NotImplementedError that's caught by `except RuntimeError:`.

### For the owner to decide
These are named as gaps, or could fairly be meant. I saw each one.
- **A refusal that an option can override is ok or not by how it's nested.** An exit under
  `if sys.version_info < (3, 9) and "--force" not in sys.argv:` is ok on old. With the test of `--force` in an outer `if`,
  it's `FAIL`. A handler for a missing module that does `if "--quiet" not in sys.argv: raise` is ok too.
- **Some scripts are left out of the grid with no word, and the exit code is 0:** SETUP.PY, fix.command and fix-1.2, each
  with a `#!` line for Python, and a script in a subfolder that has an `__init__.py`.
- **These are ok on an image where they'd crash or refuse, with no warning:**
  - an exit under `if sys.platform not in SUPPORTED:`, where `SUPPORTED` is a list. A tuple works.
  - `problems.append(...)` under a version check, and then `if problems: sys.exit(1)`
  - a check in a method, in a function with `@lru_cache()`, in `def require(*version)`, or after `from sys import *`
  - `for name in ("zoneinfo",): importlib.import_module(name)`, with a handler that exits
  - a function that's called by `globals()[command]()`, if a variable elsewhere in its file has the same name
  - a script that puts lib first in `sys.path`, where lib/h.py fails and a harmless h.py is beside the script
  - a script that imports from a `--lib` folder and never adds it to `sys.path`, or that has `from . import h`
  - on 2.7, `from lib import h` where lib has no `__init__.py`, and `super()` with no arguments. No row can list those.
- **A virtual environment with no pyvenv.cfg, as older ones are, is taken for scripts.** Its files get rows, and a script's
  `import requests` becomes `?`.
