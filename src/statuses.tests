// Which values are known to be error statuses.
import server/scenarios { CommandResult, run_command, write_file }
import ./districts { District, all_inputs, with_district }
import ./samples { may_hold, new_way, outcome, with_helper }

test "a status may be named in a helper, or under another name" {
  (setup, status) = each(
    ("from b import Exit", "Exit.OLD"),
    ("import b", "b.Exit.OLD"),
    ("from b import CONFIG", "CONFIG"),
    ("from os import EX_USAGE as USAGE", "USAGE"),
    ("from textwrap import dedent", "dedent(a)"),
  )
  helper = "import os\nCONFIG = os.EX_CONFIG\nclass Exit: OLD = 3"
  script = "{new_way}{setup}\nif not NEW: work(); sys.exit({status})\nnew()"
  expect with_helper(script, helper) == "3.7 at a.py:5"
}

test "a status that may mean success is no refusal after other work" {
  code = each(
    "sys.exit(thread.join())",
    "sys.exit(a + b)",
    "str = run; sys.exit(str(a))",
    "sys.exit(Exit.CHANGED)",
    "try: sys.exit(run())\n  except SystemExit as e: sys.exit(e)",
  )
  class = "class Exit: CHANGED = 1\ndef reset(): Exit.CHANGED = 0\n"
  expect outcome("{new_way}{class}if not NEW:\n  work()\n  {code}\nnew()") == "ok"
}

test "a number that a class names is a setting, and guards nothing" {
  expect may_hold("class Least: MINOR = 11\nif v[1] >= Least.MINOR") == "3.7 3.8 3.9 3.10 3.11 3.12"
}

test "a message is still one after a loop has added to it" {
  (first, expected) = each(("'too old'", "3.7 at 7"), ("''", "3.7 at 7"), ("0", "ok"))
  code = "if not NEW:\n  why = {first}\n  for a in work(): why += a\n  sys.exit(why)\nnew()"
  expect outcome(new_way + code) == expected
  expect outcome("{new_way}on = 'a' if NEW else ''\nfor a in b: on += a\nif on: new()")
    == "3.7 at 2"
}

test "a refusal's message may be put together" with scenarios {
  district = District { installed: "library,linux,\ncart,windows,\nstaff,macos,yaml ldap\n" }
  with_district(district, () => {
    added_py = """
      import os, sys
      if sys.version_info < (3, 9):
          sys.exit(os.path.basename(sys.argv[0]) + ": needs 3.9")
      """
    write_file("s/added.py", added_py)
    joined_py = """
      import os, sys
      if sys.platform != "darwin":
          sys.exit(" ".join([os.path.basename(sys.argv[0]), "is for Macs"]))
      """
    write_file("s/joined.py", joined_py)
    relaunch_py = """
      import subprocess, sys
      if sys.version_info < (3, 9):
          sys.exit(subprocess.call(["true"]))
      """
    write_file("s/relaunch.py", relaunch_py)
    wrapped_py = """
      import sys, textwrap
      if sys.version_info < (3, 9):
          raise SystemExit(textwrap.fill("This needs Python 3.9."))
      """
    write_file("s/wrapped.py", wrapped_py)
    expected = """
      Script       library  cart  staff  Oldest
                   3.6      3.9   3.12
      added.py     FAIL     ok    ok     3.9
      joined.py    FAIL     FAIL  ok     3.12
      relaunch.py  ok       ok    ok     3.6
      wrapped.py   FAIL     ok    ok     3.9

      added.py
        added.py:3: a version check stops the script here
            | sys.exit(os.path.basename(sys.argv[0]) + ": needs 3.9")
            fails on library

      joined.py
        joined.py:3: a system check stops the script here
            | sys.exit(" ".join([os.path.basename(sys.argv[0]), "is for Macs"]))
            fails on library, cart

      wrapped.py
        wrapped.py:3: a version check stops the script here
            | raise SystemExit(textwrap.fill("This needs Python 3.9."))
            fails on library

      """
    expect run_command("{all_inputs} s") == CommandResult { exit_code: 1, stdout: expected }
  })
}

test "a refusal may exit with a caught error, or a status that has a name" with scenarios {
  district = District { installed: "library,linux,\ncart,windows,\nstaff,macos,yaml ldap\n" }
  with_district(district, () => {
    caught_py = """
      import logging, sys
      try:
          import yaml
      except ImportError as e:
          logging.exception("no yaml")
          sys.exit(e)
      """
    write_file("s/caught.py", caught_py)
    clean_py = """
      import os, sys
      if sys.version_info < (3, 9):
          os.listdir(".")
          sys.exit(os.EX_OK)
      """
    write_file("s/clean.py", clean_py)
    config_py = """
      import os, sys
      if sys.version_info < (3, 9):
          os.listdir(".")
          sys.exit(os.EX_CONFIG)
      """
    write_file("s/config.py", config_py)
    done_py = """
      import enum, os, sys
      class Exit(enum.IntEnum):
          DONE = 0
          OLD = 3
      if sys.version_info < (3, 9):
          os.listdir(".")
          sys.exit(Exit.DONE)
      """
    write_file("s/done.py", done_py)
    named_py = """
      import enum, os, sys
      class Exit(enum.IntEnum):
          DONE = 0
          OLD = 3
      if sys.version_info < (3, 9):
          os.listdir(".")
          sys.exit(Exit.OLD)
      """
    write_file("s/named.py", named_py)
    expected = """
      Script     library  cart  staff  Oldest
                 3.6      3.9   3.12
      caught.py  FAIL     FAIL  ok     3.12
      clean.py   ok       ok    ok     3.6
      config.py  FAIL     ok    ok     3.9
      done.py    ok       ok    ok     3.6
      named.py   FAIL     ok    ok     3.9

      caught.py
        caught.py:3: the module yaml isn't installed
            | import yaml
            fails on library, cart

      config.py
        config.py:4: a version check stops the script here
            | sys.exit(os.EX_CONFIG)
            fails on library

      named.py
        named.py:7: a version check stops the script here
            | sys.exit(Exit.OLD)
            fails on library

      """
    expect run_command("{all_inputs} s") == CommandResult { exit_code: 1, stdout: expected }
  })
}
