// Tells a local import from one of the library, and has what the two kinds share.
part of checker

// Python has loaded these before a script starts, so a file of the same name can't replace one.
const preloaded: List<Text> = [
  "abc", "builtins", "codecs", "errno", "gc", "io", "itertools", "os", "site", "stat", "sys",
  "time",
]

fn Checker.run_import(edit self, request: Import) {
  claim if is_unguarded(old @frames) { is_unguarded(@frames) }
  claim if is_sound(old self) and is_unguarded(old @frames) { counts_here(self, request) }

  if locate(@project, @known, @module().loading, request) is some(top) {
    @import_local(request, top)
  } else {
    @import_library(request)
  }
}

// Finds the local package or module that an import starts from.
fn locate(project: Project, known: Table, importer: Loading, request: Import) -> Location? {
  if request.level > 0 {
    return project.package_above(importer.script_folder, try importer.location.file, request.level)
  }

  name = try request.path.first()
  if preloaded.has(name) { return none }
  found = try project.find_top(importer.script_folder, name)

  // A folder with no __init__.py gives way to any real module.
  if found.file is none and is_known_library(project, known, name) { none } else { found }
}

fn is_known_library(project: Project, known: Table, name: Str) -> Bool {
  project.standard_modules.has(name) or known.knows_path(name)
}

fn Checker.add_starred(edit self, libraries: [Text]) { @module().starred.extend(libraries) }

fn Checker.import_missing(edit self, request: Import) {
  claim if is_unguarded(old @frames) { is_unguarded(@frames) }

  @miss_source(request.line, spelling_of(request), "ModuleNotFoundError")
  value = if request.member is none { unknown().as_module() } else { unknown() }
  @bind(request.alias else request.member else request.path[0], value)
}

fn spelling_of(request: Import) -> Text { ".".repeat(request.level) + request.path.join(".") }

// The module should be in the project. It may be compiled, or made at run time, so this isn't
// called a failure.
fn Checker.miss_source(edit self, line: Int, name: Str, error: Str) {
  claim if is_unguarded(old @frames) { is_unguarded(@frames) }

  @frame().hazards.otherwise.add(error)
  fault = Fault { place: @place(line), cause: :unreadable("there's no source for {name}") }
  @throw(:fault(fault), [error], is_certain: false)
}
