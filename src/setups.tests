import ./sheets { Mistake }

fn parse_for_two(text: Str) -> Map<Text, Setup> {
  parse(text, images.parse("image,python\na,3.9\nb,2.7\n"))
}

test "a row has a system or none, and any number of modules" {
  setups = parse_for_two("Modules, Image,room,system\n yaml  _x9 Yaml café, b ,1, macos\n,a,2,\n")
  expect setups["b"] == Setup { system: :macos, modules: ["Yaml", "_x9", "café", "yaml"] }
  expect setups["a"] == Setup { system: none, modules: [] }
  expect parse_for_two("image,system,modules\n").is_empty()
}

fn mistake_in(text: Str) -> Mistake? {
  _ = parse_for_two(text) catch mistake { return mistake }
  none
}

test "a mistake is reported with its line" {
  (row, message) = each(
    ("a,,", "the image a is listed twice"),
    ("B,,", "the image B isn't among the images"),
    (",linux,", "the image has no name"),
    ("b,Windows,", "the system has to be windows, macos, linux or blank"),
    ("b,darwin,", "the system has to be windows, macos, linux or blank"),
  )
  expect mistake_in("image,system,modules\na,linux,yaml\n{row}\n") == Mistake { line: 3, message }
  expect mistake_in("image,modules\n")
    == Mistake { line: 1, message: "there's no column named system" }
}

test "a module has to be one plain name" {
  name = each("ruamel.yaml", "PyYAML==6.0", "python-dateutil", "six,", "3to2", "*", "a\u{a0}b")
  expect mistake_in("image,system,modules\na,,\"requests {name} yaml\"\n")
    == Mistake { line: 2, message: "\"{name}\" isn't a top-level import name, such as yaml" }
}
