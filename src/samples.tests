// Helpers for tests that check Python source against a small table.
import ./checker
import ./features
import ./images
import ./parser { Parsed }
import ./projects { Project }
import ./report
import ./setups
import ./versions { Version }
import ./verdicts

const table_csv = """
  kind,name,introduced,removed
  syntax,walrus,3.8,
  module,imp,,3.12
  module,tomllib,3.11,
  module,importlib.metadata,3.8,
  module,docker,,
  module,winreg,3.0,
  module,_winreg,,3.0
  module,tkinter,3.0,
  module,Tkinter,,3.0
  module,crypt,,3.13
  module,nis,,3.11
  module,asyncio,3.4,
  name,yaml.full_load,3.7,
  name,math.isqrt,3.8,
  name,time.clock,,3.8
  name,collections.Mapping,,3.10
  name,pathlib.Path.walk,3.12,
  name,aiter,3.10,
  method,str.removeprefix,3.9,
  argument,shutil.copytree(dirs_exist_ok),3.8,
  argument,pathlib.Path.unlink(missing_ok),3.8,
  subscript,list,3.9,
  union,types,3.10,
  union,dicts,3.9,
  """

fn project_of(files: [(Str, Str)]) -> Project {
  var parsed = Map<Text, Parsed>()
  for (path, source) in files { parsed[path] = parser.parse(source) }
  Project.new(parsed, [])
}

// Checks the first file on 3.7 to 3.12. Returns the versions that fail, and the places to blame, as
// in "3.7 3.8 at a.py:1 b.py:2", or "ok".
pub fn outcome_of(files: [(Str, Str)]) -> Text {
  known = features.parse(table_csv)
  project = project_of(files)

  var failing = List<Text>(), places = List<Text>()
  for minor in u8(7)..=12 {
    version = Version { major: 3, minor }
    findings = checker.check(project, [copy files[0].0], known, version).findings[0]
    match verdicts.verdict(findings) {
      :runs => {}
      :breaks => failing.push("{version}")
      :unknown => failing.push("{version}?")
    }

    for finding in findings {
      places.push_unique("{finding.fault.place.file}:{finding.fault.place.line}")
    }
  }

  if failing.is_empty() { "ok" } else { "{failing.join(" ")} at {places.sorted().join(" ")}" }
}

// The same for one file, as in "3.7 3.8 at 1 2".
pub fn outcome(source: Str) -> Text { outcome_of([("a.py", source)]).replace("a.py:", "") }

// Checks a script on an image such as "3.9,linux,yaml six". It has the helper b.py beside it, and
// lib/tz.py in another folder. Returns the reasons, as in "1: the module c isn't installed", or
// "ok".
pub fn reasons_on(image: Str, script: Str, helper: Str = "", rows: Str = table_csv) -> Text {
  (python, some(row)) = image.cut(',') else panic("the image has a row")
  laptops = images.parse("image,python\nit,{python}")
  setup = setups.parse("image,system,modules\nit,{row}", laptops)["it"]
  project = project_of([("a.py", script), ("b.py", helper), ("lib/tz.py", "")])
  checked = checker.check(project, ["a.py"], features.parse(rows), laptops[0].python, setup)
  var reasons = List<Text>()
  for finding in checked.findings[0] {
    reasons.push_unique("{finding.fault.place}: {report.describe(finding.fault.cause)}")
  }

  if reasons.is_empty() { "ok" } else { reasons.sorted().join("; ").replace("a.py:", "") }
}

// A table that says nothing of any module.
pub const bare_table = "kind,name,introduced,removed\nsyntax,walrus,3.8,"
