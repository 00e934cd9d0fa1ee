// What an import has to leave in the graph. This only has terms and lemmas for claims.
part of checker

spec fn links_bodies(nodes: [Node], from: Body, to: Body) -> Bool {
  has_link(nodes, from.now, to.now) and has_link(nodes, from.later.whole, to.later.whole)
}

spec fn links_module(nodes: [Node], modules: [Module], from: Body, loading: Loading) -> Bool {
  opaque
  any module in modules {
    module.loading == loading and links_bodies(nodes, from, module.summary.body)
  }
}

proof fn modules_stay_linked(
  was: [Node],
  now: [Node],
  modules: [Module],
  from: Body,
  loading: Loading,
) {
  about keeps_nodes(was, now), links_module(was, modules, from, loading)
  claim if keeps_nodes(was, now) and links_module(was, modules, from, loading) {
    links_module(now, modules, from, loading)
  }
}

proof fn linked_modules_stay(
  nodes: [Node],
  was: [Module],
  now: [Module],
  from: Body,
  loading: Loading,
) {
  about keeps_bodies(was, now), links_module(nodes, was, from, loading)
  claim if keeps_bodies(was, now) and links_module(nodes, was, from, loading) {
    links_module(nodes, now, from, loading)
  }
}

// The module that's this many of the names below a package.
spec fn descend(project: Project, top: Location, names: [Text], depth: Int) -> Location? {
  if depth <= 0 { return top }
  parent = try descend(project, top, names, depth - 1)
  project.find(parent.folders, try names.get(depth - 1))
}

proof fn nothing_is_below_a_missing_module(
  project: Project,
  top: Location,
  names: [Text],
  missing: Int,
) {
  require missing > 0, descend(project, top, names, missing) is none
  claim every depth in missing..=names.size { descend(project, top, names, depth) is none }
}

spec fn lacks_module(known: Table, version: Version, path: [Text]) -> Bool {
  any size in 1..=path.size { rules_out(known, module_at(path, size), version) }
}

// If it isn't local, this imports a module that the version lacks, or one that's unknown.
spec fn is_bad_library(project: Project, known: Table, version: Version, request: Import) -> Bool {
  name = request.path.first() else return false
  is_unknown = not is_known_library(project, known, name) and project.folders_holding(name).size > 0
  request.level == 0 and (is_unknown or lacks_module(known, version, request.path))
}

// The body that's being walked leads to the module at this location.
spec fn links_here(checker: Checker, location: Location) -> Bool {
  frame = checker.frames.last() else return false
  importer = checker.modules.get(frame.module) else return false
  loading = Loading { location, script_folder: importer.loading.script_folder }
  links_module(checker.nodes, checker.modules, frame.body, loading)
}

spec fn links_path(checker: Checker, top: Location, names: [Text]) -> Bool {
  every depth in 0..=names.size {
    if descend(checker.project, top, names, depth) is some(location) {
      links_here(checker, location)
    }
  }
}

spec fn counts_here(checker: Checker, request: Import) -> Bool {
  frame = checker.frames.last() else return false
  importer = checker.modules.get(frame.module) else return false
  if locate(checker.project, checker.known, importer.loading, request) is some(top) {
    links_path(checker, top, inner_names(request))
  } else {
    not is_bad_library(checker.project, checker.known, checker.version, request)
      or is_faulty(checker.nodes, frame.body)
  }
}
