// What the --installed file says of an image: its system, and the modules that it has.
import unicode
import ./images { Image }
import ./sheets { Row }

// The columns are sys.platform, os.name and platform.system().
pub table System | platform: Str | family: Str | title: Str {
  windows        | "win32"       | "nt"        | "Windows"
  macos          | "darwin"      | "posix"     | "Darwin"
  linux          | "linux"       | "posix"     | "Linux"
}

// The modules are top-level names.
pub data Setup { system: System?, modules: List<Text> }

// Why a setup doesn't have a module.
pub type Shortfall = not_installed(module: Text) | not_on(module: Text, system: System)

pub fn Shortfall.module(self) -> Str {
  match self {
    :not_installed(module) | :not_on(module, _) => module
  }
}

// Gives each image its own setup, if there is one.
pub fn attach(images: [Image], setups: Map<Text, Setup>) -> List<Image> {
  claim result.size == images.size
  claim every at, image in images {
    result[at].name == image.name
      and result[at].python == image.python
      and result[at].setup == setups.get(image.name)
  }

  images.map(image => Image { ..image, setup: copy setups.get(image.name) })
}

// Reads a CSV with the columns image, system and modules, and returns each setup by its image's
// name.
pub fn parse(text: Str, images: [Image]) -> Map<Text, Setup> {
  var setups = Map<Text, Setup>()
  for row in sheets.rows(text, ["image", "system", "modules"]) {
    name = row.cells[0]
    if name.is_empty() { fail row.mistake("the image has no name") }
    if setups.has(name) { fail row.mistake("the image {name} is listed twice") }
    if not images.any(image => image.name == name) {
      fail row.mistake("the image {name} isn't among the images")
    }

    setups[name] = Setup { system: read_system(row), modules: read_modules(row) }
  }

  setups
}

fn read_system(row: Row) -> System? {
  if row.cells[1].is_empty() { return none }
  system = System.from_name(row.cells[1])
    else fail row.mistake("the system has to be windows, macos, linux or blank")
  system
}

// They're sorted, so that images with the same modules are only checked once.
fn read_modules(row: Row) -> List<Text> {
  modules: List<Text> = row.cells[2].words().map(name => copy name)
  if modules.first_where(name => not is_plain_name(name)) is some(name) {
    fail row.mistake("\"{name}\" isn't a top-level import name, such as yaml")
  }

  modules.sorted()
}

fn is_plain_name(name: Str) -> Bool {
  name.get(0) is not some('0'..='9')
    and name.char_list().all(char => unicode.is_letter(char) or char.is_digit() or char == '_')
}
