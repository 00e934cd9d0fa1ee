# Reviews

## 2027-01-07, after "Let staff vouch for a line"
I tried about 130 small projects, on marks, refusals, fallbacks and helpers. I also tried odd files (broken links,
pipes, UTF-16, CRLF), a spreadsheet's CSV, deep and cyclic calls, Python's own library, a folder of 480,000 lines
(30 s), and six more seeds of the random tests. Nothing panicked or was slow.

The cases below use example/features.csv and these images. The last two columns are their rows in `--installed`.

| image | python | system | modules |
|-|-|-|-|
| old | 3.6.9 | linux | requests |
| win | 3.9.2 | windows | requests win32api |
| mac | 3.12.3 | macos | requests yaml |

### Bugs, worst first
**1. A script that exits with an error is ok, if its message or status isn't written out plainly.**

```python
import sys, os
if sys.version_info < (3, 9):
    sys.exit(os.path.basename(sys.argv[0]) + ": needs Python 3.9")
import zoneinfo
```

It should be `FAIL` on old, where it exits with status 1. NOTES.md calls "exiting with a message or an error status"
giving up. The program printed `ok ok ok`, Oldest 3.6.9 and no entry, and exited with 0. These are wrongly ok too:
- `sys.exit(textwrap.dedent("..."))` or `raise SystemExit(textwrap.fill("..."))` under that check
- `syslog.syslog("..."); sys.exit(os.EX_CONFIG)` under it, or a call of the script's own `log` and then
  `sys.exit(Exit.OLD)`, with an IntEnum
- this, on old and win, which have no yaml. With `logging.error` it's rightly `FAIL`.

  ```python
  import sys, logging
  try:
      import yaml
  except ImportError as e:
      logging.exception("PyYAML is needed")
      sys.exit(e)
  ```

**2. A folder of scripts that's named like a third party's module hides that the module isn't installed.** sync.py has
`import ldap` and `ldap.initialize("ldap://dc")`. Beside it is ldap/add_user.py, with no `__init__.py`. No image lists
ldap, so sync.py should be `FAIL`, or at least `?`: a real run without the module ends in `AttributeError: module 'ldap'
has no attribute 'initialize'`. The program printed `ok ok ok` and exited with 0. Without that folder, it's `FAIL` on
all three. Without `--installed`, such a module also drops out of the "Not checked" list.

**3. A script that only prints a refusal and calls `sys.exit()` is ok, if the printing involves another call.** Under
the check of bug 1, put `print("%s needs Python 3.9" % os.path.basename(sys.argv[0]))` and then `sys.exit()`. It should
be `FAIL` on old, since "exiting after nothing but printing" is giving up. The program printed `ok ok ok`. It did the
same with `logging.getLogger(__name__).error("needs 3.9")` in place of the print, with a `return` from main in place of
the exit, and with a call of `def die(msg): print(msg); sys.exit()` in place of both.

**4. The code after an import still counts when the helper has exited.** dock.py has `import mac_only` and then
`import yaml`. mac_only.py is:

```python
import sys
if sys.platform != "darwin":
    sys.exit(0)  # oldest: ok
```

dock.py should be ok everywhere. It quietly exits on old and win, as in the ticket, and README.md says that the code
after a marked exit doesn't count. The program printed `FAIL FAIL ok`, with "dock.py:2: the module yaml isn't
installed", at an import that no mark can lift. With the check in a function that dock.py calls, it's ok.

**5. A variable that's named like a built-in type makes `|` a union of types.** `def f(set, other): return set | other`
runs on every version, and NOTES.md only counts a union beside a built-in type. The program printed `FAIL FAIL ok`, with
"| between types needs 3.10".

### For the owner to decide
These are named as gaps, or the documents disagree on them. I saw each one.
- **A marked exit can clear a different refusal.** This exits with an error on old and win, yet it's `ok ok ok`, with
  exit code 0. Without the mark it's `FAIL` on both, and only line 5 is listed.

  ```python
  import sys
  def run(): return 0
  if "--dock" in sys.argv:
      if sys.platform != "darwin":
          sys.exit("--dock is for Macs")  # oldest: ok
  if sys.version_info >= (3, 10):
      sys.exit(run())
  sys.exit("needs Python 3.10")
  ```
- **A mark lifts an import that the script can't get past,** in `try: import yaml  # oldest: ok` with
  `except ImportError: sys.exit("install yaml")`, or with a bare `raise`. That's ok on old and win, where it can never
  run. NOTES.md allows it. README.md doesn't, as a `try` that gives up isn't a guard there.
- **A mark can leave a `FAIL` that's only at a guarded line.** A function has a marked `math.lcm(2, 3)` and then
  `import tomllib`, and is called under `except ImportError`. It's `FAIL` on old for tomllib. With a real guard in place
  of the mark, it's ok. The ticket asks both for "as if the line were guarded" and for no other entry to go.
- **These are ok on an image where they'd crash or refuse, with no warning:**
  - `os.geteuid()` on win
  - `subprocess.run(cmd, **opts)` with `capture_output` in the dict, or that keyword through a method's `**kwargs`
  - `self.m.lcm(1, 2)` after `self.m = math`, and `(Path.home() / "a").walk()`
  - an exit under `sys.version.startswith(("3.6", "3.7"))`, `"3.6" in sys.version` or
    `list(sys.version_info[:2]) < [3, 9]`
  - a refusal that prints, pauses by `time.sleep(5)` or `os.system("pause")`, and calls `sys.exit()`
  - a linked script whose helper beside the real file fails, if the link has a harmless namesake beside it
- **These are `FAIL` though they'd run:** a use of `collections.Mapping` that a helper has patched, and a use under a
  check written as `tuple(map(int, platform.python_version_tuple()[:2])) >= (3, 9)`.
- **test/against_python.py still fails with SEED=7.** The cell is right, but in a cycle of imports the report leaves out
  the line at which a run on 3.8 crashes, case163/plain163/d.py:8.
