// What an image's row says of a module. The table of features is asked first.
part of checker

// Where it's unsure, a module is treated as it is on an image with no row.
type Presence = there | missing(Shortfall) | unsure

// These are standard, and a build of Python may leave them out. So may it most private modules.
const optional_modules: List<Text> = [
  "bz2", "ctypes", "ensurepip", "idlelib", "lzma", "sqlite3", "ssl", "turtle", "zlib",
]

fn is_optional(name: Str) -> Bool {
  optional_modules.has(name)
    or (name.starts_with("_") and not name.starts_with("__") and name != "_thread")
}

// These are always there, and what's in them depends on the system or the build.
const varying_modules: List<Text> = [
  "asyncio", "errno", "hashlib", "locale", "mmap", "os", "select", "selectors", "signal", "socket",
  "socketserver", "subprocess", "sys", "time",
]

// The versions that have a standard module which isn't in the parser's own list.
table unlisted_span(name: Str) -> Span? {
  "__main__"                          => Span {}
  "macurl2path"                       => Span { removed: python3(7) }
  "macpath"                           => Span { removed: python3(8) }
  "dummy_threading"                   => Span { removed: python3(9) }
  "formatter" or "parser" or "symbol" => Span { removed: python3(10) }
  "binhex"                            => Span { removed: python3(11) }
  "annotationlib" or "compression"    => Span { introduced: python3(14) }
  else                                => none
}

fn python3(minor: u8) -> Version { Version { major: 3, minor } }

// Python 2's own modules have to be listed, apart from the one that the system decides.
fn is_standard(project: Project, version: Version, setup: Setup, name: Str) -> Bool {
  project.standard_modules.has(name)
    or (unlisted_span(name) is some(span) and span.has(version))
    or (name == "_winreg" and version.major == 2 and setup.system is not none)
}

// The path is a dotted name that isn't local, and the name is its first.
fn Checker.presence(self, name: Str, path: Str) -> Presence {
  claim if @setup is none { result == :unsure }

  // Nobody is sent to install what the image has listed, or what comes with Python.
  claim if result is :missing(:not_installed(module)) and @setup is some(row) {
    module == name and not row.modules.has(name) and not @project.standard_modules.has(name)
  }

  setup = @setup else return :unsure
  if not is_known_library(@project, @known, name) and @project.folders_holding(name).size > 0 {
    return :unsure
  }

  if not is_standard(@project, @version, setup, name) {
    return if setup.modules.has(name) { :there } else { :missing(:not_installed(name)) }
  }

  module = system_module(path) else return if is_optional(name) { :unsure } else { :there }
  system = setup.system else return :unsure
  is_there = is_on(module, system) else return :unsure
  if is_there { :there } else { :missing(:not_on(module, system)) }
}

fn basis_of(shortfall: Shortfall) -> Basis {
  if shortfall is :not_on(_, _) { :system } else { :version }
}

// Notes that the code imports a module that the row rules out.
fn Checker.miss_module(edit self, line: Int, shortfall: Shortfall) {
  claim if is_unguarded(old @frames) {
    is_unguarded(@frames) and has_missing_module(@nodes, @frame().body.now, @here(line))
  }

  @frame().hazards.add_checked("ModuleNotFoundError", basis_of(shortfall))
  @raise(line, :missing(shortfall), "ModuleNotFoundError")
}

// Says whether the row shows that a name from the library is a module that's there, or that it's
// likely to be a function or a class of one.
fn Checker.is_supplied(self, path: Str, is_module: Bool) -> Bool {
  name = path.cut('.').0
  if @presence(name, path) != :there { return false }
  last = path.cut_last('.').1 else return true
  is_ordinary = @project.standard_modules.has(name) and system_module(path) is none
  is_module or (last != last.upper_ascii() and not is_ordinary)
}

// Says whether a try statement is there for imports that the row shows to work. Then the fallback
// for a standard module doesn't count, even though the table doesn't list the module.
fn Checker.is_sure_to_import(self, attempt: Attempt) -> Bool {
  if @setup is none or attempt.has_calls { return false }
  statements = @outline().blocks[attempt.opening] + @outline().blocks[attempt.body]
  statements.any(statement => statement is :load(_)) and statements.all(statement => {
    :load(request) = statement else return statement is :assign(_, _)
    request.level == 0
      and @presence(request.path[0], whole_path_of(request)) == :there
      and (request.member is none or not varying_modules.has(request.path.join(".")))
  })
}
