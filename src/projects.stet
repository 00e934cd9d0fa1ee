// A folder of Python files, each of them parsed.
import io
import ./parser { Parsed, Parser }

// Paths are relative to the folder, and have slashes.
pub data Project { files: Map<Text, Parsed> }

pub fn load(folder: Path) -> Project {
  var files = Map<Text, Parsed>()
  for entry in io.walk(folder, enter: below => is_searched(folder, below)) {
    if entry.stat.kind is not :file | :link or file_name(entry.name).starts_with(".") { continue }
    if entry.name.ends_with(".py") or entry.name.ends_with(".pyw") or has_shebang(entry) {
      files[entry.name] = parse_file(entry.path)
    }
  }

  Project { files }
}

// Leaves out hidden folders and virtual environments.
fn is_searched(folder: Path, below: Str) -> Bool {
  marker = folder.inside("{below}/pyvenv.cfg") else panic("a listing's names are valid")
  not file_name(below).starts_with(".") and not io.exists(marker)
}

// Maintenance scripts often have no extension, and begin with "#!/usr/bin/env python3".
fn has_shebang(entry: io.WalkEntry) -> Bool {
  if entry.stat.kind != :file or file_name(entry.name).has('.') { return false }
  var start = List.filled(256, u8(0))
  size = io.open(entry.path).read_at(0, edit start) catch io.Error { reason: :denied, .. } {
    return false
  }

  (line, _) = start[..size].cut('\n')
  line.starts_with("#!") and line.contains("python")
}

// One file that can't be read mustn't cost the staff the rest of the grid.
fn parse_file(path: Path) -> Parsed {
  source = io.read(path) catch e { return parser.unread("{e}") }
  Parser.parse(source)
}

pub fn folder_of(path: Str) -> Str {
  (folder, name) = path.cut_last('/')
  if name is none { "" } else { folder }
}

fn file_name(path: Str) -> Str {
  (whole, name) = path.cut_last('/')
  name else whole
}

// Every file that isn't part of a package, in order of their paths.
pub fn Project.scripts(self) -> List<Text> {
  @files.keys().filter(path => not @is_in_package(path)).sorted()
}

fn Project.is_in_package(self, path: Str) -> Bool {
  folder = folder_of(path)
  not folder.is_empty() and (@files.has("{folder}/__init__.py") or @is_in_package(folder))
}
