// The set-up for tests that run the real main, with the real parser, on a simulated disk.
import server/scenarios { CommandResult }
import ./main

// The rows of the three tables, without their headings.
pub data District {
  features: Text = usual_features,
  images: Text = "library,3.6\ncart,3.9\nstaff,3.12\n",
  installed: Text = "",
}

pub const usual_features = """
  syntax,walrus,3.8,
  syntax,match_statement,3.10,
  syntax,type_statement,3.12,
  module,dataclasses,3.7,
  module,imp,,3.12
  module,tomllib,3.11,
  module,zoneinfo,3.9,
  name,collections.Mapping,,3.10
  name,math.isqrt,3.8,
  name,math.lcm,3.9,
  method,dict.has_key,,3.0
  method,dict.iteritems,,3.0
  argument,subprocess.run(capture_output),3.7,

  """

// The options that name the first two tables, and all three.
pub const inputs = "--table table.csv --images images.csv"
pub const all_inputs = "{inputs} --installed installed.csv"

// The scene starts with the tables and no scripts.
pub fn with_district(district: District, scene: fn()) {
  files: List<(Text, Text)> = [
    ("table.csv", "kind,name,introduced,removed\n{district.features}"),
    ("images.csv", "image,python\n{district.images}"),
    ("installed.csv", "image,system,modules\n{district.installed}"),
  ]
  scenarios.run(main.main, autostart: false, files: files.map(x => (x.0[..], x.1.bytes)), scene)
}

// How a run ends if it refuses its input.
pub fn bad_input(message: Str) -> CommandResult {
  CommandResult { exit_code: 2, stderr: "oldest: {message}\n" }
}
