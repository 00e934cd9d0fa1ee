// Imports that may be of a helper in another folder.
import server/scenarios { CommandResult, run_command, write_file }
import ./districts { District, inputs, usual_features, with_district }
import ./samples { attempt, outcome_of }

fn with_helper_elsewhere(script: Str, helper: Str = "") -> Text {
  outcome_of([("a.py", script), ("b.py", helper), ("lib/tz.py", "")])
}

test "an unknown import counts however it's spelled, and wherever it may run" {
  source =
    each("import tz.zones as z", "from tz import *", "__import__('tz')", "def f(): import tz")
  expect with_helper_elsewhere(source) == "3.7? 3.8? 3.9? 3.10? 3.11? 3.12? at a.py:1"
  expect with_helper_elsewhere(attempt("import b", "ImportError", "pass"), "import tz, tomllib")
    == "3.7? 3.8? 3.9? 3.10? 3.11? 3.12? at b.py:1"
  expect with_helper_elsewhere(attempt("import tomllib, tz", "ImportError", "pass"))
    == "3.11? 3.12? at a.py:2"
}

test "an unknown import may not be found, so its fallback counts" {
  expect with_helper_elsewhere(attempt("import tz", "ImportError", "import imp"))
    == "3.7? 3.8? 3.9? 3.10? 3.11? 3.12 at a.py:2 a.py:3"
}

test "a helper in another folder is unknown, until --lib names that folder" with scenarios {
  district = District { images: "new,3.10\nold,3.8\n" }
  with_district(district, () => {
    write_file("s/fine.py", "print(1)\n")
    script = """
      import os, sys
      sys.path.insert(0, os.path.join(os.path.dirname(__file__), "lib"))
      import tz
      """
    write_file("s/a.py", script)
    write_file("s/lib/tz.py", "import zoneinfo\n")
    unknown = """
      Script  old  new   Oldest
              3.8  3.10
      a.py    ?    ?     none

      a.py
        a.py:3: couldn't be read: tz may be local; try --lib lib
            | import tz
            unknown on old, new

      """
    expect run_command("{inputs} s a.py") == CommandResult { exit_code: 1, stdout: unknown }
    followed = """
      Script   old   new   Oldest
               3.8   3.10
      a.py     FAIL  ok    3.10
      fine.py  ok    ok    3.8

      a.py
        lib/tz.py:1: the module zoneinfo needs 3.9
            | import zoneinfo
            reached through a.py:3
            fails on old

      """
    expect run_command("{inputs} --lib lib s") == CommandResult { exit_code: 1, stdout: followed }
  })
}

test "each folder that may hold an import is named, and hidden ones aren't" with scenarios {
  district = District { images: "new,3.10\nold,3.8\n" }
  with_district(district, () => {
    write_file("s/wifi/join.py", "import settings\nfrom district.net import up\nimport requests\n")
    write_file("s/settings.py", "import tomllib\n")
    write_file("s/lib/settings.py", "")
    write_file("s/common/district/net.py", "up = 1\n")
    write_file("s/.old/requests.py", "")
    expected = """
      Script        old  new   Oldest
                    3.8  3.10
      wifi/join.py  ?    ?     none

      wifi/join.py
        wifi/join.py:1: couldn't be read: settings may be local; try --lib . or --lib lib
            | import settings
            unknown on old, new
        wifi/join.py:2: couldn't be read: district may be local; try --lib common
            | from district.net import up
            unknown on old, new

      Not checked, as they aren't in the folder, the standard library or the table:
        requests

      """
    expect run_command("{inputs} s wifi/join.py")
      == CommandResult { exit_code: 1, stdout: expected }
  })
}

test "a version check skips an unknown import, and a try doesn't excuse it" with scenarios {
  district = District { images: "new,3.10\nold,3.8\n" }
  with_district(district, () => {
    write_file("s/checked.py", "import sys\nif sys.version_info >= (3, 10):\n    import tz\n")
    write_file("s/tried.py", "try:\n    import tz\nexcept ImportError:\n    tz = None\n")
    write_file("s/lib/tz.py", "import zoneinfo\n")
    expected = """
      Script      old  new   Oldest
                  3.8  3.10
      checked.py  ok   ?     3.8
      tried.py    ?    ?     none

      checked.py
        checked.py:3: couldn't be read: tz may be local; try --lib lib
            | import tz
            unknown on new

      tried.py
        tried.py:2: couldn't be read: tz may be local; try --lib lib
            | import tz
            unknown on old, new

      """
    expect run_command("{inputs} s checked.py tried.py")
      == CommandResult { exit_code: 1, stdout: expected }
  })
}

test "an unknown import passes on to importers, and gives way to a failure" with scenarios {
  district = District { images: "new,3.10\nold,3.8\n" }
  with_district(district, () => {
    write_file("s/a.py", "import helper\nimport zoneinfo\n")
    write_file("s/helper.py", "import tz\n")
    write_file("s/lib/tz.py", "")
    expected = """
      Script  old   new   Oldest
              3.8   3.10
      a.py    FAIL  ?     none

      a.py
        a.py:2: the module zoneinfo needs 3.9
            | import zoneinfo
            fails on old
        helper.py:1: couldn't be read: tz may be local; try --lib lib
            | import tz
            reached through a.py:1
            unknown on old, new

      """
    expect run_command("{inputs} s a.py") == CommandResult { exit_code: 1, stdout: expected }
  })
}

test "a standard module, or one that the table knows, isn't taken for a helper" with scenarios {
  district = District {
    features: usual_features + "module,docker,,\n",
    images: "new,3.10\nold,3.8\n",
  }

  with_district(district, () => {
    write_file("s/a.py", "import docker\nimport json\n")
    write_file("s/tools/docker.py", "import tomllib\n")
    write_file("s/tools/json.py", "import tomllib\n")
    expected = "Script  old  new   Oldest\n        3.8  3.10\na.py    ok   ok    3.8\n"
    expect run_command("{inputs} s a.py") == CommandResult { exit_code: 0, stdout: expected }
  })
}

// These have few names, so that they often meet. "-old" sorts before ".".
table SampleFolder | text: Str {
  named            | "tz"
  library          | "lib"
  dashed           | "-old"
  hidden           | ".git"
  environment      | "env"
}

table SampleFile | text: Str     | source: Str {
  named          | "tz.py"       | ""
  package        | "__init__.py" | ""
  longer         | "pytz.py"     | ""
  windowed       | "tz.pyw"      | ""
  command        | "run"         | "#!/usr/bin/env python3\n"
  notes          | "tz.txt"      | ""
}

type SamplePath { folders: List<SampleFolder>, file: SampleFile } where folders.size <= 3

// A slow model of NOTES.md's rule on unknown imports. It finds the folders that hold a match for
// tz, from the paths alone.
fn folders_with_tz(paths: [SamplePath]) -> List<Text> {
  var found = List<Text>()
  for path in paths {
    if path.file == :notes or path.folders.any(name => name is :hidden | :environment) { continue }
    names = path.folders.map(folder => copy folder.text)
    if path.file == :named { found.push_unique(names.join("/")) }
    for at, name in names {
      if name == "tz" { found.push_unique(names[..at].join("/")) }
    }
  }

  found.sorted().map(folder => if folder.is_empty() { "." } else { folder })
}

fn write_sample(path: SamplePath) {
  var folder = "s"
  for name in path.folders {
    folder.add("/{name.text}")
    if name == :environment { write_file("{folder}/pyvenv.cfg", "") }
  }

  write_file("{folder}/{path.file.text}", path.file.source)
}

test "an import is unknown if it's anywhere in the folder, and listed as absent only if it's not" (
  paths: List<SamplePath>,
) with scenarios {
  district = District { images: "new,3.10\nold,3.8\n" }
  with_district(district, () => {
    write_file("s/jobs/a.py", "import tz\n")
    for path in paths { write_sample(path) }
    folders = folders_with_tz(paths)
    result = run_command("{inputs} s jobs/a.py")
    explanation = result.stdout.cut_text("\n\n").1 else ""
    if folders.is_empty() {
      expect result.exit_code == 0 and explanation.starts_with("Not checked")
      expect explanation.ends_with("the table:\n  tz\n")
      return
    }

    expected = """
      jobs/a.py
        jobs/a.py:1: couldn't be read: tz may be local; try --lib {folders.join(" or --lib ")}
            | import tz
            unknown on old, new

      """
    expect result.exit_code == 1 and explanation == expected

    // Each piece of advice works.
    for folder in folders {
      expect run_command("{inputs} --lib={folder} s jobs/a.py").exit_code == 0
    }
  })
}
