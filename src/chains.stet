// What an import has to leave in the graph. This only has terms and lemmas for claims.
part of checker

spec fn links_bodies(nodes: [Node], from: Body, place: Place, to: Body) -> Bool {
  has_link_at(nodes, from.now, place, to.now) and has_link(nodes, from.later.whole, to.later.whole)
}

spec fn links_module(
  nodes: [Node],
  modules: [Module],
  from: Body,
  place: Place,
  loading: Loading,
) -> Bool {
  opaque
  any module in modules {
    module.loading == loading and links_bodies(nodes, from, place, module.summary.body)
  }
}

proof fn modules_stay_linked(
  was: [Node],
  now: [Node],
  modules: [Module],
  from: Body,
  place: Place,
  loading: Loading,
) {
  about keeps_nodes(was, now), links_module(was, modules, from, place, loading)
  claim if keeps_nodes(was, now) and links_module(was, modules, from, place, loading) {
    links_module(now, modules, from, place, loading)
  }
}

proof fn linked_modules_stay(
  nodes: [Node],
  was: [Module],
  now: [Module],
  from: Body,
  place: Place,
  loading: Loading,
) {
  about keeps_bodies(was, now), links_module(nodes, was, from, place, loading)
  claim if keeps_bodies(was, now) and links_module(nodes, was, from, place, loading) {
    links_module(nodes, now, from, place, loading)
  }
}

// The module that's this many of the names below a package.
spec fn descend(project: Project, top: Location, names: [Text], depth: Int) -> Location? {
  if depth <= 0 { return top }
  parent = try descend(project, top, names, depth - 1)
  project.find(parent.folders, try names.get(depth - 1))
}

proof fn nothing_is_below_a_missing_module(
  project: Project,
  top: Location,
  names: [Text],
  missing: Int,
) {
  require missing > 0, descend(project, top, names, missing) is none
  claim every depth in missing..=names.size { descend(project, top, names, depth) is none }
}

spec fn lacks_module(known: Table, version: Version, path: [Text]) -> Bool {
  any size in 1..=path.size { rules_out(known, module_at(path, size), version) }
}

// If it isn't local, this import is unknown.
spec fn is_unknown(given: Given, request: Import) -> Bool {
  name = request.path.first() else return false
  request.level == 0
    and not is_known_library(given.project, given.known, name)
    and given.project.folders_holding(name).size > 0
}

// If it isn't local, the image's row rules this import out: it's a third party's module that isn't
// listed, or a standard one that the system never has.
spec fn row_rules_out(given: Given, request: Import) -> Bool {
  setup = given.setup else return false
  name = request.path.first() else return false
  if request.level > 0 or is_unknown(given, request) { return false }
  if not is_standard(given.project, given.version, setup, name) {
    return not setup.modules.has(name)
  }

  setup.system is some(system)
    and system_module(whole_path_of(request)) is some(module)
    and is_on(module, system) == false
}

spec fn is_bad_library(given: Given, request: Import) -> Bool {
  is_unknown(given, request)
    or row_rules_out(given, request)
    or (request.level == 0 and lacks_module(given.known, given.version, request.path))
}

// The body that's being walked leads from this line to the module at this location.
spec fn links_here(checker: Checker, line: Int, location: Location) -> Bool {
  frame = checker.frames.last() else return false
  importer = checker.modules.get(frame.module) else return false
  loading = Loading { location, script_folder: importer.loading.script_folder }
  links_module(
    checker.nodes,
    checker.modules,
    frame.body,
    place_in(importer.loading, line),
    loading,
  )
}

spec fn links_path(checker: Checker, line: Int, top: Location, names: [Text]) -> Bool {
  every depth in 0..=names.size {
    if descend(checker.project, top, names, depth) is some(location) {
      links_here(checker, line, location)
    }
  }
}

// The import runs the module at this location, as its last name or as a package on the way.
spec fn runs(
  project: Project,
  known: Table,
  importer: Loading,
  request: Import,
  location: Location,
) -> Bool {
  top = locate(project, known, importer, request) else return false
  names = inner_names(request)
  any depth in 0..=names.size { descend(project, top, names, depth) == location }
}

spec fn is_bad_import(given: Given, importer: Loading, request: Import) -> Bool {
  locate(given.project, given.known, importer, request) is none and is_bad_library(given, request)
}

spec fn counts(
  given: Given,
  nodes: [Node],
  modules: [Module],
  importer: Loading,
  body: Body,
  request: Import,
) -> Bool {
  opaque
  place = place_in(importer, request.line)
  (not is_bad_import(given, importer, request) or is_faulty(nodes, body, place))
    and every location: Location {
      if runs(given.project, given.known, importer, request, location) {
        links_module(nodes, modules, body, place, Loading {
          location,
          script_folder: importer.script_folder,
        })
      }
    }
}

proof fn imports_stay_counted(
  given: Given,
  was: [Node],
  now: [Node],
  modules: [Module],
  importer: Loading,
  body: Body,
  request: Import,
) {
  about keeps_nodes(was, now), counts(given, was, modules, importer, body, request)
  claim if keeps_nodes(was, now) and counts(given, was, modules, importer, body, request) {
    counts(given, now, modules, importer, body, request)
  }
}

proof fn counted_imports_stay(
  given: Given,
  nodes: [Node],
  was: [Module],
  now: [Module],
  importer: Loading,
  body: Body,
  request: Import,
) {
  about keeps_bodies(was, now), counts(given, nodes, was, importer, body, request)
  claim if keeps_bodies(was, now) and counts(given, nodes, was, importer, body, request) {
    counts(given, nodes, now, importer, body, request)
  }
}

// The import is of a module's other name, in a handler that only counts because some laptop may
// lack the module.
spec fn is_excused_import(frames: [Frame], request: Import) -> Bool {
  frames.last() is some(frame)
    and request.path.first() is some(name)
    and frame.excused_imports.has(name)
}

spec fn counts_here(checker: Checker, request: Import) -> Bool {
  frame = checker.frames.last() else return false
  importer = checker.modules.get(frame.module) else return false
  counts(checker.given(), checker.nodes, checker.modules, importer.loading, frame.body, request)
    or is_excused_import(checker.frames, request)
}

spec fn is_constant(checker: Checker, id: ExprId) -> Bool {
  checker.frames.last() is some(frame)
    and checker.modules.get(frame.module) is some(module)
    and outline_in(checker.project, module.loading) is some(outline)
    and outline.expressions.get(id) is some(:constant(_))
}

spec fn outline_in(project: Project, loading: Loading) -> Outline? {
  parsed = try project.files.get(try loading.location.file)
  if parsed.content is :understood(outline) { outline } else { none }
}

spec fn is_import_or_docstring(outline: Outline, statement: Statement) -> Bool {
  statement is :load(_)
    or (statement is :evaluate(id) and outline.expressions.get(id) is some(:constant(_)))
}

// The block has this import, with nothing before it that could end the script.
spec fn opens_with(outline: Outline, block: BlockId, request: Import) -> Bool {
  statements = outline.blocks.get(block) else return false
  any at in 0..statements.size {
    statements[at] == :load(request)
      and every earlier in 0..at { is_import_or_docstring(outline, statements[earlier]) }
  }
}

spec fn is_opening_import(project: Project, importer: Loading, request: Import) -> Bool {
  outline_in(project, importer) is some(outline) and opens_with(outline, outline.top, request)
}

spec fn counts_opening_imports(
  given: Given,
  nodes: [Node],
  modules: [Module],
  importer: Loading,
  body: Body,
) -> Bool {
  every request: Import {
    if is_opening_import(given.project, importer, request) {
      counts(given, nodes, modules, importer, body, request)
    }
  }
}
