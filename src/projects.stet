// A folder of Python files, each of them parsed.
import file_details
import io
import ./outlines { Subclass }
import ./parser { Parsed, Parser }

// Paths are relative to the folder, and have slashes.
pub type Project {
  pub readonly files: Map<Text, Parsed>,
  pub readonly standard_modules: Set<Text>,
  folders: Set<Text>,  // Those that have a file somewhere below them.
  links: Set<Text>,  // What may be links to folders, which aren't followed.
  libraries: List<Text>,  // Folders to import from, after a script's own.
  holders: Map<Text, Set<Text>>,  // For each name, the folders that it could be imported from.
  subclasses: Map<Text, List<(Text, Subclass)>>,  // By the base's name, each with its file.
}

// A module has a file, and a package has a file and a folder. A package with no __init__.py has no
// file, and is made of every folder by its name that was searched.
pub data Location { file: Text?, folders: List<Text> = [] }

pub fn Location.holds(self, file: Str) -> Bool {
  @folders.any(folder => file.starts_with(join(folder, "")))
}

pub fn Project.new(
  take files: Map<Text, Parsed>,
  libraries: [Text],
  links: [Text] = [],
) -> Project {
  // Each link stands as a package that can't be read.
  for link in links {
    files["{link}/__init__.py"] =
      parser.unread("{link} is a link, and links to folders aren't followed")
  }

  var folders = Set<Text>()
  for path, _ in files {
    var folder = folder_of(path)
    while not folder.is_empty() {
      folders.add(folder)
      folder = folder_of(folder)
    }
  }

  var holders = Map<Text, Set<Text>>()
  for path in folders.keys() + files.keys().filter_map(file => copy file.strip_suffix(".py")) {
    holders.get_or_insert(file_name(path), Set()).add(folder_of(path))
  }

  subclasses = subclasses_in(files)
  Project {
    files,
    standard_modules: Parser.standard_modules(),
    folders,
    links: Set.of(links),
    libraries,
    holders,
    subclasses,
  }
}

fn subclasses_in(files: Map<Text, Parsed>) -> Map<Text, List<(Text, Subclass)>> {
  var found = Map<Text, List<(Text, Subclass)>>()
  for path, parsed in files {
    :understood(outline) = parsed.content else continue
    for subclass in outline.subclasses {
      found.get_or_insert(subclass.base, []).push((path, subclass))
    }
  }

  found
}

// The members that any subclass may replace, going by the names of the bases. No other file
// inherits from the running script.
pub fn Project.replaced_members(self, file: Str, class: Str, is_script: Bool) -> Set<Text> {
  var members = Set<Text>()
  var seen = Set<(Text, Text)>()
  var waiting: List<(Text, Text)> = [(file, class)]
  while waiting.pop() is some((home, base)) {
    heirs = @subclasses.get(base) else continue
    for (path, heir) in heirs {
      if path != home and (is_script or @has_other_base(path, heir, home)) { continue }
      members.add_all(heir.members)
      if seen.has((path, heir.name)) { continue }
      seen.add((path, heir.name))
      waiting.push((path, heir.name))
    }
  }

  members
}

// Says whether a subclass's base is plainly a class of some file other than `home`.
fn Project.has_other_base(self, path: Text, heir: Subclass, home: Text) -> Bool {
  sources: List<Text> = if heir.origin is some(origin) {
    @folders_holding(origin).map(folder => join(folder, "{origin}.py"))
  } else {
    [path]
  }

  not sources.has(home) and sources.any(source => {
    @files.get(source)?.content is some(:understood(outline)) and outline.class_names.has(heir.base)
  })
}

pub fn load(folder: Path, libraries: [Text]) -> Project {
  var files = Map<Text, Parsed>(), links = List<Text>()
  for entry in io.walk(folder, enter: below => is_searched(folder, below)) {
    if entry.stat.kind is not :file | :link or file_name(entry.name).starts_with(".") { continue }
    if entry.name.ends_with(".py") or entry.name.ends_with(".pyw") or has_shebang(entry) {
      files[entry.name] = parse_file(entry.path)
    } else if may_link_to_package(entry) {
      links.push(entry.name)
    }
  }

  Project.new(files, libraries, links)
}

// This goes by names, since a link that leaves the folder can't be followed, and a broken one may
// work on the laptops.
fn may_link_to_package(entry: io.WalkEntry) -> Bool {
  entry.stat.kind == :link
    and not file_name(entry.name).has('.')
    and not file_details.link_target(entry.path).ends_with(".py")
}

// Leaves out hidden folders and virtual environments.
fn is_searched(folder: Path, below: Str) -> Bool {
  marker = folder.inside("{below}/pyvenv.cfg") else panic("a listing's names are valid")
  not file_name(below).starts_with(".") and not io.exists(marker)
}

// Maintenance scripts often have no extension, and begin with "#!/usr/bin/env python3".
fn has_shebang(entry: io.WalkEntry) -> Bool {
  if entry.stat.kind != :file or file_name(entry.name).has('.') { return false }
  var start = List.filled(256, u8(0))
  size = io.open(entry.path).read_at(0, edit start) catch io.Error { reason: :denied, .. } {
    return false
  }

  (line, _) = start[..size].cut('\n')
  line.starts_with("#!") and line.contains("python")
}

// One file that can't be read mustn't cost the staff the rest of the grid.
fn parse_file(path: Path) -> Parsed {
  source = io.read(path) catch e { return parser.unread("{e}") }
  parser.parse(source)
}

pub fn folder_of(path: Str) -> Str {
  (folder, name) = path.cut_last('/')
  if name is none { "" } else { folder }
}

fn file_name(path: Str) -> Str {
  (whole, name) = path.cut_last('/')
  name else whole
}

// Every file that isn't part of a package or a library, in order of their paths.
pub fn Project.scripts(self) -> List<Text> {
  @files.keys().filter(path => not @is_in_package(path)).sorted()
}

fn Project.is_in_package(self, path: Str) -> Bool {
  folder = folder_of(path)
  if folder.is_empty() { return false }
  @files.has("{folder}/__init__.py") or @libraries.has(folder) or @is_in_package(folder)
}

pub fn Project.has_folder(self, folder: Str) -> Bool {
  folder.is_empty() or (@folders.has(folder) and not @links.has(folder))
}

fn join(folder: Str, name: Str) -> Text {
  if folder.is_empty() { name } else { "{folder}/{name}" }
}

// Looks for a module in Python's order: a package, a file, and then a plain folder.
fn Project.find_in(self, folder: Str, name: Str) -> Location? {
  path = join(folder, name)
  if @files.has("{path}.py") and not @files.has("{path}/__init__.py") {
    return Location { file: "{path}.py" }
  }

  if @folders.has(path) { @package_at(path) } else { none }
}

fn Project.package_at(self, folder: Str) -> Location {
  file = join(folder, "__init__.py")
  Location { file: if @files.has(file) { file } else { none }, folders: [folder] }
}

// Looks for a module in each of the folders in turn.
pub fn Project.find(self, folders: [Text], name: Str) -> Location? {
  found = folders.filter_map(folder => @find_in(folder, name))
  if found.is_empty() { return none }
  found.first_where(location => location.file is not none)
    else Location { file: none, folders: found.flat_map(location => location.folders) }
}

fn Project.search_path(self, script_folder: Str) -> List<Text> {
  var folders: List<Text> = [script_folder]
  folders.extend(@libraries)
  folders
}

// Finds the first name of an absolute import.
pub fn Project.find_top(self, script_folder: Str, name: Str) -> Location? {
  @find(@search_path(script_folder), name)
}

// The dotted name that a folder is imported by, from the nearest place that's searched.
pub fn Project.package_name(self, script_folder: Str, folder: Str) -> Text {
  paths = @search_path(script_folder).filter_map(root => folder.strip_prefix(join(root, "")))
  (paths.min_by(path => path.size) else folder).replace("/", ".")
}

// Returns every folder that has NAME.py or a folder NAME, in order of their paths.
pub fn Project.folders_holding(self, name: Str) -> List<Text> {
  folders = @holders.get(name) else return []
  folders.keys().sorted()
}

// Finds the package that a relative import with this many dots starts from.
pub fn Project.package_above(self, script_folder: Str, file: Str, level: Int) -> Location? {
  var path = file
  for _ in 0..level {
    if path.is_empty() { return none }
    path = folder_of(path)
  }

  package = @package_at(path)
  if package.file is not none { return package }
  roots = @search_path(script_folder)
  names = roots.filter_map(root => path.strip_prefix(join(root, "")))
  var folders = names.flat_map(name => roots.map(root => join(root, name)))
  folders.retain(folder => @folders.has(folder))
  folders.push_unique(path)
  Location { file: none, folders }
}
