// Whether the report puts a failure down to a version check or a system check.
import server/scenarios { CommandResult, run_command, write_file }
import ./districts { District, all_inputs, with_district }
import ./samples { reasons_on, system_prelude }

// Each of these turns away the images that aren't GOOD.
const refusals: List<Text> = [
  "if not GOOD: sys.exit('no')",
  "if not GOOD: print('not for', platform.system()); sys.exit()",
  "if GOOD: run()\nelse: raise OSError",
  "assert GOOD",
  "GOOD or sys.exit(1)",
  "sys.exit(not GOOD)",
  "def need(ok):\n  if not ok: sys.exit(1)\nneed(GOOD)",
  "def good():\n  if GOOD: return True\n  return False\nif not good(): sys.exit(1)",
  "def check():\n  if GOOD: return\n  sys.exit(1)\ncheck()",
  "def main():\n  if a: return 0\n  if not GOOD: return 1\n  run()\nsys.exit(main())",
  "def main():\n  if not GOOD: print('no'); return\n  run()\nmain()",
  "if GOOD: sys.exit(run())\nsys.exit('no')",
]

// Leaves out the lines.
fn refusal_on(image: Str, code: Str) -> Text {
  reasons = reasons_on(image, system_prelude + code).split_text("; ")
  Set.of(reasons.map(reason => copy (reason.cut_text(": ").1 else reason))).keys().join("; ")
}

const by_system = "a system check stops the script here"
const by_version = "a version check stops the script here"

test "a refusal is put down to the kind of check that made it" {
  code = refusals[each(0..refusals.size)]
  macs_only = code.replace("GOOD", "(sys.platform == 'darwin')")
  expect refusal_on("3.9,linux,", macs_only) == by_system
  expect refusal_on(each("3.9,macos,", "3.9,,"), macs_only) == "ok"
  earlier = each("", "if os.name == 'nt': clear()\n")
  expect refusal_on("3.7,linux,", earlier + code.replace("GOOD", "(v >= (3, 8))")) == by_version
}

test "a name may be only defined on other systems" {
  code = each(
    "if os.name == 'nt': import msvcrt as m",
    "try: import msvcrt as m\nexcept ImportError: pass",
    "from importlib.util import find_spec\nif find_spec('msvcrt'): import msvcrt as m",
  )
  expect refusal_on("3.9,linux,", "{code}\nm.f()") == "m is only defined on other systems"
  expect refusal_on("3.9,windows,", "{code}\nm.f()") == "ok"
}

const mixed_checks = "WIN = os.name == 'nt'; OLD = v < (3, 8)\n"

test "a refusal has one reason, which is the system if that had a part in it" {
  code = each(
    "if WIN and OLD: sys.exit(1)",
    "if OLD and WIN: sys.exit(1)",
    "if not (not WIN or not OLD): sys.exit(1)",
    "if WIN:\n  if OLD: sys.exit(1)",
    "if OLD:\n  if WIN: sys.exit(1)",
    "if not WIN: pass\nelif OLD: raise OSError",
    "if not WIN: sys.exit(run())\nelif OLD: sys.exit(1)",
    "WIN and OLD and sys.exit(1)",
    "if v < ((3, 8) if WIN else (3, 6)): sys.exit(1)",
    "def check():\n  if not WIN: return\n  if OLD: sys.exit(1)\ncheck()",
    "def good():\n  if not WIN: return True\n  return not OLD\nif not good(): sys.exit(1)",
    "def good():\n  if OLD:\n    if not WIN: return True\n  return not OLD\nassert good()",
    "def main():\n  if a: return 0\n  if WIN:\n    if OLD: return 1\n  run()\nsys.exit(main())",
  )
  expect refusal_on("3.7,windows,", mixed_checks + code) == by_system
  expect refusal_on(each("3.8,windows,", "3.7,macos,"), mixed_checks + code) == "ok"
}

test "a system check that the image passes has no part in a refusal" {
  code = each(
    "if not WIN or OLD: sys.exit(1)",
    "assert WIN and not OLD",
    "if not WIN: sys.exit(1)\nif OLD: sys.exit(1)",
    "if not WIN: sys.exit('no')\nelif OLD: sys.exit(1)",
    "if WIN:\n  if OLD: sys.exit(1)\nelse: raise OSError",
    "if OLD:\n  if WIN: print(a)\n  sys.exit(1)",
    "def main():\n  if not WIN: return 1\n  if OLD: return 1\n  run()\nsys.exit(main())",
    "def good():\n  if WIN: clear()\n  return not OLD\nassert good()",
  )
  expect refusal_on("3.7,windows,", mixed_checks + code) == by_version
}

test "a message or a status that isn't written out is put down to the same check as one that is" {
  ending = each(
    "sys.exit(str(a))",
    "sys.exit(' '.join(a))",
    "sys.exit(a + 'no')",
    "return os.EX_CONFIG",
    "return Exit.OLD",
  )
  main = "def main():\n  if not WIN: {ending}\n  if OLD: work(); {ending}\n  run()\n"
  code = "{mixed_checks}class Exit: OLD = 3\n{main}sys.exit(main())"
  expect refusal_on("3.7,windows,", code) == by_version
  expect refusal_on("3.9,linux,", code) == by_system
  expect refusal_on("3.9,windows,", code) == "ok"
}

test "a system check has a part in a refusal unless its other side looks like giving up"
    with scenarios {
  district = District {
    features: "module,tomllib,3.11,\n",
    images: "staff,3.12\nlibrary,3.6\ncart,3.9\n",
    installed: "library,linux,\ncart,windows,\nstaff,macos,yaml\n",
  }

  with_district(district, () => {
    filled_py = """
      import os, subprocess, sys, textwrap
      if sys.platform != "win32":
          if sys.version_info < (3, 9):
              sys.exit("needs 3.9")
      else:
          sys.exit(textwrap.fill("not for Windows"))
      """
    write_file("s/filled.py", filled_py)
    handed_py = """
      import os, subprocess, sys, textwrap
      if sys.platform != "win32":
          if sys.version_info < (3, 9):
              sys.exit("needs 3.9")
      else:
          sys.exit(subprocess.call(["true"]))
      """
    write_file("s/handed.py", handed_py)
    status_py = """
      import os, sys
      def main():
          if sys.platform == "win32":
              return os.EX_CONFIG
          if sys.version_info < (3, 9):
              sys.exit("needs 3.9")
      sys.exit(main())
      """
    write_file("s/status.py", status_py)
    expected = """
      Script     library  cart  staff  Oldest
                 3.6      3.9   3.12
      filled.py  FAIL     FAIL  ok     3.12
      handed.py  FAIL     ok    ok     3.9
      status.py  FAIL     FAIL  ok     3.12

      filled.py
        filled.py:4: a version check stops the script here
            | sys.exit("needs 3.9")
            fails on library
        filled.py:6: a system check stops the script here
            | sys.exit(textwrap.fill("not for Windows"))
            fails on cart

      handed.py
        handed.py:4: a system check stops the script here
            | sys.exit("needs 3.9")
            fails on library

      status.py
        status.py:6: a version check stops the script here
            | sys.exit("needs 3.9")
            fails on library
        status.py:7: a system check stops the script here
            | sys.exit(main())
            fails on cart

      """
    expect run_command("{all_inputs} s") == CommandResult { exit_code: 1, stdout: expected }
  })
}
