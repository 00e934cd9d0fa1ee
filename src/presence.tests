// What an image's row in --installed says of a module.
import server/scenarios { CommandResult, run_command, write_file }
import ./districts { District, all_inputs, usual_features, with_district }
import ./samples { attempt, bare_table, falls_back, reasons_on, with_helper }

test "a module that the row doesn't list is missing, however it's imported" {
  code = each(
    "import yaml",
    "import yaml.a.b as c",
    "from yaml import full_load",
    "from yaml.a import *",
    "__import__('yaml')",
    "import importlib; importlib.import_module('.a', 'yaml')",
    "import importlib.util; importlib.util.find_spec('yaml.a')",
    "def f(): import yaml",
    "if a: import yaml",
  )
  expect reasons_on("3.9,,Yaml yam yaml2", code) == "1: the module yaml isn't installed"
  expect reasons_on("3.9,,", "import b", code) == "b.py:1: the module yaml isn't installed"
  expect reasons_on("3.9,,", attempt("import b", "ImportError", "pass"), "import yaml") == "ok"
  expect reasons_on("3.9,,six yaml", code) == "ok"
}

test "only a third party's module has to be listed" {
  module = each("os", "b", "__main__", "__future__", "formatter", "ssl", "tkinter", "winreg")
  expect reasons_on("3.9,,", "import {module}") == "ok"
  expect reasons_on("3.10,,", "import formatter") == "1: the module formatter isn't installed"
  expect reasons_on("2.7,,", "import urllib2") == "1: the module urllib2 isn't installed"
  expect reasons_on("2.7,,urllib2", "import urllib2") == "ok"
  expect reasons_on(each("3.9,,", "3.9,,tz"), "import tz")
    == "1: couldn't be read: tz may be local; try --lib lib"
}

test "where the table rules a module out, only its reason is given" {
  rows = "{bare_table}\nmodule,rich.live,3.8,"
  image = each("3.7,,", "3.7,,rich")
  expect reasons_on(image, "import rich.live.a", rows: rows) == "1: the module rich.live needs 3.8"
  expect reasons_on(image, "from rich import live", rows: rows)
    == "1: the module rich.live needs 3.8"
  asks = "from importlib.util import find_spec\nif find_spec('rich.live'): import c"
  expect reasons_on(image, asks, rows: rows) == "ok"
}

test "a fallback counts unless the row shows that its module is there" {
  expect not falls_back("3.9,,yaml docker", each("yaml", "docker", "json", "_thread", "xml.dom"))
  expect falls_back("3.9,,", each("yaml", "docker"))
  expect falls_back("3.9,,ssl tkinter pwd", each("tkinter", "pwd", "dbm.gnu"))
}

test "a fallback for what depends on the build, or for one function, counts as it does with no row" {
  body = each(
    "import ssl",
    "import _json",
    "import json, ssl",
    "from os import getuid",
    "import json; __import__(a)",
  )
  expect reasons_on("3.9,,", attempt(body, "ImportError", "import c"))
    == "3: the module c isn't installed"

  // A handler around a helper's import only counts for the modules in systems.stet.
  expect with_helper(attempt("import b", "ImportError", "import imp"), "import ssl") == "ok"
  expect reasons_on("3.9,,", attempt("import b", "ImportError", "import c"), "import ssl") == "ok"
}

test "what's imported from a listed module is true, unless it's named as a constant is" {
  code = attempt("from yaml.a import NAME as f", "ImportError", "f = None") + "if not f: import c"
  expect reasons_on("3.9,,yaml", code.replace("NAME", each("load", "Loader"))) == "ok"
  expect reasons_on("3.9,,yaml", code) == "4: the module c isn't installed"
}

test "the row doesn't answer find_spec for a local or an unknown module" {
  name = each("b", "tz", ".a", "")
  code = "from importlib.util import find_spec\nif find_spec('{name}'): import c\nelse: import d"
  expect reasons_on(each("3.9,,", "3.9,,b tz"), code)
    == "2: the module c isn't installed; 3: the module d isn't installed"
}

test "a third party's module is only there if the image's row lists it" with scenarios {
  district = District {
    images: "cart,3.9\nlab,3.9\nstaff,3.12\n",
    installed: "lab,,requests yaml\ncart,,requests Yaml\n",
  }

  with_district(district, () => {
    write_file("s/enroll.py", "import requests\nimport settings\n")
    write_file("s/ping.py", "import json\nfrom requests.adapters import HTTPAdapter\n")
    write_file("s/settings.py", "import yaml.constructor\n")
    old_py = """
      import sys
      if sys.version_info < (3, 11):
          import toml
      """
    write_file("s/old.py", old_py)
    expected = """
      Script       cart  lab   staff  Oldest
                   3.9   3.9   3.12
      enroll.py    FAIL  ok    ok     3.9
      old.py       FAIL  FAIL  ok     3.12
      ping.py      ok    ok    ok     3.9
      settings.py  FAIL  ok    ok     3.9

      enroll.py
        settings.py:1: the module yaml isn't installed
            | import yaml.constructor
            reached through enroll.py:2
            fails on cart

      old.py
        old.py:3: the module toml isn't installed
            | import toml
            fails on cart, lab

      settings.py
        settings.py:1: the module yaml isn't installed
            | import yaml.constructor
            fails on cart

      Not checked, as they aren't in the folder, the standard library or the table:
        requests, yaml

      """
    expect run_command("{all_inputs} s") == CommandResult { exit_code: 1, stdout: expected }
  })
}

test "a module that isn't installed acts as one that the version lacks" with scenarios {
  district = District {
    images: "bare,3.6\nfull,3.6\nnew,3.12\n",
    installed: "bare,,\nfull,,psutil tomli\nnew,,\n",
  }

  with_district(district, () => {
    asks_py = """
      import importlib.util
      if importlib.util.find_spec("psutil"):
          import psutil
      """
    write_file("s/asks.py", asks_py)
    exits_py = """
      import sys
      try:
          import psutil
      except ImportError:
          sys.exit("install psutil")
      """
    write_file("s/exits.py", exits_py)
    falls_py = """
      import subprocess
      try:
          from psutil import users
      except ImportError:
          subprocess.run(["who"], capture_output=True)
      """
    write_file("s/falls.py", falls_py)
    none_py = """
      try:
          import psutil
      except ImportError:
          psutil = None
      if psutil:
          psutil.users()
      psutil.boot_time()
      """
    write_file("s/none.py", none_py)
    reads_py = """
      try:
          import tomllib
      except ImportError:
          import tomli as tomllib
      """
    write_file("s/reads.py", reads_py)
    expected = """
      Script    bare  full  new   Oldest
                3.6   3.6   3.12
      asks.py   ok    ok    ok    3.6
      exits.py  FAIL  ok    FAIL  3.6
      falls.py  FAIL  ok    ok    3.6
      none.py   FAIL  ok    FAIL  3.6
      reads.py  FAIL  ok    ok    3.6

      exits.py
        exits.py:3: the module psutil isn't installed
            | import psutil
            fails on bare, new

      falls.py
        falls.py:5: subprocess.run(capture_output=...) needs 3.7
            | subprocess.run(["who"], capture_output=True)
            fails on bare

      none.py
        none.py:7: boot_time is read from a fallback of None
            | psutil.boot_time()
            fails on bare, new

      reads.py
        reads.py:4: the module tomli isn't installed
            | import tomli as tomllib
            fails on bare

      """
    expect run_command("{all_inputs} s") == CommandResult { exit_code: 1, stdout: expected }
  })
}

test "an image's row doesn't override the table of features, or settle an unknown import"
    with scenarios {
  district = District {
    features: usual_features + "module,docker,,\nmodule,rich,3.7,\n",
    images: "old,3.6\nnew,3.10\n",
    installed: "old,,dataclasses docker tz\nnew,,\n",
  }

  with_district(district, () => {
    write_file("s/a.py", "import dataclasses\n")
    write_file("s/b.py", "import docker\n")
    write_file("s/c.py", "import rich\n")
    write_file("s/d.py", "import tz\n")
    write_file("s/lib/tz.py", "ZONE = 1\n")
    expected = """
      Script  old   new   Oldest
              3.6   3.10
      a.py    FAIL  ok    3.10
      b.py    ok    FAIL  3.6
      c.py    FAIL  FAIL  none
      d.py    ?     ?     none

      a.py
        a.py:1: the module dataclasses needs 3.7
            | import dataclasses
            fails on old

      b.py
        b.py:1: the module docker isn't installed
            | import docker
            fails on new

      c.py
        c.py:1: the module rich needs 3.7
            | import rich
            fails on old
        c.py:1: the module rich isn't installed
            | import rich
            fails on new

      d.py
        d.py:1: couldn't be read: tz may be local; try --lib lib
            | import tz
            unknown on old, new

      """
    expect run_command("{all_inputs} s a.py b.py c.py d.py")
      == CommandResult { exit_code: 1, stdout: expected }
  })
}
