// Helpers for tests that check Python source against a small table.
import ./checker
import ./features
import ./images
import ./parser { Parsed }
import ./projects { Project }
import ./report
import ./setups
import ./versions { Version }
import ./verdicts

const table_csv = """
  kind,name,introduced,removed
  syntax,walrus,3.8,
  module,imp,,3.12
  module,tomllib,3.11,
  module,importlib.metadata,3.8,
  module,docker,,
  module,winreg,3.0,
  module,_winreg,,3.0
  module,tkinter,3.0,
  module,Tkinter,,3.0
  module,crypt,,3.13
  module,nis,,3.11
  module,asyncio,3.4,
  name,yaml.full_load,3.7,
  name,math.isqrt,3.8,
  name,time.clock,,3.8
  name,collections.Mapping,,3.10
  name,pathlib.Path.walk,3.12,
  name,aiter,3.10,
  method,str.removeprefix,3.9,
  argument,shutil.copytree(dirs_exist_ok),3.8,
  argument,pathlib.Path.unlink(missing_ok),3.8,
  subscript,list,3.9,
  union,types,3.10,
  union,dicts,3.9,
  """

fn project_of(files: [(Str, Str)]) -> Project {
  var parsed = Map<Text, Parsed>()
  for (path, source) in files { parsed[path] = parser.parse(source) }
  Project.new(parsed, [])
}

// Checks the first file on 3.7 to 3.12. Returns the versions that fail, and the places to blame, as
// in "3.7 3.8 at a.py:1 b.py:2", or "ok".
pub fn outcome_of(files: [(Str, Str)]) -> Text {
  known = features.parse(table_csv)
  project = project_of(files)

  var failing = List<Text>(), places = List<Text>()
  for minor in u8(7)..=12 {
    version = Version { major: 3, minor }
    findings = checker.check(project, [copy files[0].0], known, version).findings[0]
    match verdicts.verdict(findings) {
      :runs => {}
      :breaks => failing.push("{version}")
      :unknown => failing.push("{version}?")
    }

    for finding in findings {
      places.push_unique("{finding.fault.place.file}:{finding.fault.place.line}")
    }
  }

  if failing.is_empty() { "ok" } else { "{failing.join(" ")} at {places.sorted().join(" ")}" }
}

// The same for one file, as in "3.7 3.8 at 1 2".
pub fn outcome(source: Str) -> Text { outcome_of([("a.py", source)]).replace("a.py:", "") }

// Checks a script on an image such as "3.9,linux,yaml six". It has the helper b.py beside it, and
// lib/tz.py in another folder. Returns the reasons, as in "1: the module c isn't installed", or
// "ok".
pub fn reasons_on(image: Str, script: Str, helper: Str = "", rows: Str = table_csv) -> Text {
  (python, some(row)) = image.cut(',') else panic("the image has a row")
  laptops = images.parse("image,python\nit,{python}")
  setup = setups.parse("image,system,modules\nit,{row}", laptops)["it"]
  project = project_of([("a.py", script), ("b.py", helper), ("lib/tz.py", "")])
  checked = checker.check(project, ["a.py"], features.parse(rows), laptops[0].python, setup)
  var reasons = List<Text>()
  for finding in checked.findings[0] {
    reasons.push_unique("{finding.fault.place}: {report.describe(finding.fault.cause)}")
  }

  if reasons.is_empty() { "ok" } else { reasons.sorted().join("; ").replace("a.py:", "") }
}

// A table that says nothing of any module.
pub const bare_table = "kind,name,introduced,removed\nsyntax,walrus,3.8,"

// Returns the versions on which the condition may hold. One of the two uses fails on each of them.
pub fn may_hold(condition: Str) -> Text {
  prelude = "import math, platform, six, sys, time, typing\nfrom sys import version_info as v\n"
  outcome("{prelude}{condition}: math.isqrt; time.clock").cut_text(" at ").0
}

// Writes a try statement on two lines, which are lines 2 and 3.
pub fn attempt(body: Str, errors: Str, fallback: Str) -> Text {
  "import collections, math, shutil, sys, time\ntry: {body}\nexcept {errors}: {fallback}\n"
}

// The outcome of a script that has the helper b.py beside it.
pub fn with_helper(script: Str, helper: Str) -> Text {
  outcome_of([("a.py", script), ("b.py", helper)])
}

// Three lines that define new(), which needs 3.8, and the check NEW for that.
pub const new_way =
  "import math, sys\ndef new(): return math.isqrt(4)\nNEW = sys.version_info >= (3, 8)\n"

// Each of these runs ELSE on line 4 if MODULE is missing.
const module_fallbacks: List<Text> = [
  "\n\ntry: import MODULE\nexcept ImportError: ELSE",
  "\n\ntry: from MODULE import f\nexcept Exception: ELSE",
  "\n\ntry: import b\nexcept ModuleNotFoundError: ELSE",
  "\ntry: import MODULE; found = True\nexcept ImportError: found = False\nif not found: ELSE",
  "\ntry: import MODULE as m\nexcept ImportError: m = None\nif m is None: ELSE",
  "\n\nfrom importlib.util import find_spec\nif not find_spec('MODULE'): ELSE",
]

// Says whether the fallback counts, which has to be the same for each way of writing it.
pub fn falls_back(image: Str, module: Str) -> Bool {
  found = module_fallbacks.map(code => {
    script = code.replace("MODULE", module).replace("ELSE", "import other")
    reasons_on(image, script, "import {module}")
  })

  expect found[0] is "ok" | "4: the module other isn't installed"
  expect found == List.filled(found.size, found[0])
  found[0] != "ok"
}

// One line with the imports that a system check or a version check needs.
pub const system_prelude = "import os, platform, sys; from sys import version_info as v\n"
