// What `check` promises of a script's findings, and why a sound graph keeps that promise. This only
// has terms and lemmas for claims.
part of checker

// What was found for a script includes the faults of this file.
pub spec fn reports_file(given: Given, file: Text, found: [Finding]) -> Bool {
  (every use: Use {
    if is_new_syntax(given, file, use) {
      any finding in found { blames(finding.fault, file, use) }
    }
  }) and (not is_refused(given.project, file) or found.size > 0)
}

// The node's syntax, and what it couldn't read, are still there after marks.
spec fn covers(found: [Finding], nodes: [Node], at: Int) -> Bool {
  every fault in verdicts.faults_of(nodes, at) {
    if marks.is_past_guarding(fault) { verdicts.reports(found, fault) }
  }
}

// So are the modules that its unconditional imports miss.
spec fn covers_imports(project: Project, found: [Finding], nodes: [Node], at: Int) -> Bool {
  every fault in verdicts.faults_of(nodes, at) {
    if marks.is_missing_module(fault) and marks.is_unconditional(project, fault.place) {
      verdicts.reports(found, fault)
    }
  }
}

proof fn reached_faults_are_reported(
  given: Given,
  nodes: [Node],
  file: Text,
  body: Body,
  found: [Finding],
) {
  require covers(found, nodes, body.now), covers(found, nodes, body.later.whole)
  claim if has_unread(nodes, body.later.whole) { found.size > 0 }
  claim if has_own_faults(given, nodes, file, body) { reports_file(given, file, found) }
}

spec fn opens_by_importing(given: Given, importer: Loading, imported: Loading) -> Bool {
  imported == Loading { location: imported.location, script_folder: importer.script_folder }
    and any request: Import {
      is_opening_import(given.project, importer, request)
        and runs(given.project, given.known, importer, request, imported.location)
    }
}

// It starts at the script, and each of its files opens by importing the next.
spec fn is_chain(given: Given, script: Text, chain: [Loading]) -> Bool {
  chain.first() == script_loading(script)
    and every at in 1..chain.size { opens_by_importing(given, chain[at - 1], chain[at]) }
}

spec fn reports_module(given: Given, loading: Loading, found: [Finding]) -> Bool {
  file = loading.location.file else return true
  reports_file(given, file, found) and every request: Import {
    if is_opening_import(given.project, loading, request)
        and is_bad_import(given, loading, request) {
      found.size > 0
    }
  }
}

pub spec fn reports_chains(given: Given, script: Text, found: [Finding]) -> Bool {
  opaque
  every chain: List<Loading> {
    if is_chain(given, script, chain) { reports_module(given, chain[chain.size - 1], found) }
  }
}

spec fn reaches_body(nodes: [Node], start: Int, always: Set<Size>, body: Body) -> Bool {
  verdicts.reaches(nodes, start, body.now)
    and verdicts.reaches(nodes, start, body.later.whole)
    and always.has(body.now)
}

spec fn reaches_module(
  nodes: [Node],
  modules: [Module],
  start: Int,
  always: Set<Size>,
  loading: Loading,
) -> Bool {
  any module in modules {
    module.loading == loading and reaches_body(nodes, start, always, module.summary.body)
  }
}

proof fn an_opening_import_is_unconditional(project: Project, importer: Loading, request: Import) {
  claim if is_opening_import(project, importer, request) {
    marks.is_unconditional(project, place_in(importer, request.line))
  }
}

proof fn a_link_is_followed(
  project: Project,
  nodes: [Node],
  modules: [Module],
  start: Int,
  always: Set<Size>,
  from: Body,
  place: Place,
  loading: Loading,
) {
  require reaches_body(nodes, start, always, from),
    links_module(nodes, modules, from, place, loading)
  require marks.is_closed(project, nodes, always), marks.is_unconditional(project, place)
  claim reaches_module(nodes, modules, start, always, loading)

  prove every module in modules {
    if links_bodies(nodes, from, place, module.summary.body) {
      reaches_body(nodes, start, always, module.summary.body)
    }
  } by {
    follow(nodes, start, from.now, module.summary.body.now)

    // Each of the two nodes has its own link.
    follow(nodes, start, from.later.whole, module.summary.body.later.whole)
  }
}

proof fn an_import_is_followed(
  given: Given,
  nodes: [Node],
  modules: [Module],
  start: Int,
  always: Set<Size>,
  importer: Loading,
  imported: Loading,
) {
  require accounts_for_all(given, nodes, modules), is_idle(modules)
  require marks.is_closed(given.project, nodes, always)
  require reaches_module(nodes, modules, start, always, importer),
    opens_by_importing(given, importer, imported)
  claim reaches_module(nodes, modules, start, always, imported)

  prove every module in modules {
    if module.loading == importer and reaches_body(nodes, start, always, module.summary.body) {
      reaches_module(nodes, modules, start, always, imported)
    }
  } by {
    prove every request: Import {
      if is_opening_import(given.project, importer, request)
          and runs(given.project, given.known, importer, request, imported.location) {
        reaches_module(nodes, modules, start, always, imported)
      }
    } by {
      place = place_in(importer, request.line)
      an_opening_import_is_unconditional(given.project, importer, request)
      a_link_is_followed(
        given.project, nodes, modules, start, always, module.summary.body, place, imported,
      )
    }
  }
}

proof fn a_chain_is_followed(
  given: Given,
  nodes: [Node],
  modules: [Module],
  start: Int,
  always: Set<Size>,
  chain: [Loading],
  end: Int,
) {
  require accounts_for_all(given, nodes, modules), is_idle(modules), 0 <= end < chain.size
  require marks.is_closed(given.project, nodes, always)
  require reaches_module(nodes, modules, start, always, chain[0])
  require every at in 1..chain.size { opens_by_importing(given, chain[at - 1], chain[at]) }
  claim reaches_module(nodes, modules, start, always, chain[end])

  if end > 0 {
    a_chain_is_followed(given, nodes, modules, start, always, chain, end - 1)
    an_import_is_followed(given, nodes, modules, start, always, chain[end - 1], chain[end])
  }
}

spec fn covers_all(
  project: Project,
  found: [Finding],
  nodes: [Node],
  start: Int,
  always: Set<Size>,
) -> Bool {
  every at: Size {
    if verdicts.reaches(nodes, start, at) {
      covers(found, nodes, at) and (not always.has(at) or covers_imports(project, found, nodes, at))
    }
  }
}

proof fn a_module_is_reported(
  given: Given,
  nodes: [Node],
  modules: [Module],
  start: Int,
  always: Set<Size>,
  loading: Loading,
  found: [Finding],
) {
  require accounts_for_all(given, nodes, modules),
    is_idle(modules),
    covers_all(given.project, found, nodes, start, always)
  require reaches_module(nodes, modules, start, always, loading)
  claim reports_module(given, loading, found)

  if loading.location.file is some(file) {
    prove every module in modules {
      if module.loading == loading and reaches_body(nodes, start, always, module.summary.body) {
        reports_module(given, loading, found)
      }
    } by {
      prove is_accounted_for(given, nodes, modules, loading, module.summary.body)
      reached_faults_are_reported(given, nodes, file, module.summary.body, found)
    }
  }
}

proof fn chains_are_reported(
  given: Given,
  nodes: [Node],
  modules: [Module],
  start: Int,
  always: Set<Size>,
  script: Text,
  found: [Finding],
) {
  require accounts_for_all(given, nodes, modules),
    is_idle(modules),
    covers_all(given.project, found, nodes, start, always)
  require marks.is_closed(given.project, nodes, always)
  require reaches_module(nodes, modules, start, always, script_loading(script))
  claim reports_chains(given, script, found)

  prove every chain: List<Loading> {
    if is_chain(given, script, chain) { reports_module(given, chain[chain.size - 1], found) }
  } by {
    a_chain_is_followed(given, nodes, modules, start, always, chain, chain.size - 1)
    a_module_is_reported(given, nodes, modules, start, always, chain[chain.size - 1], found)
  }
}

// The shortest chain, spelled out: a script opens by importing a file with new syntax.
pub proof fn an_import_rules_out_its_script(
  given: Given,
  script: Text,
  request: Import,
  helper: Location,
  found: [Finding],
) {
  require reports_chains(given, script, found)
  require is_opening_import(given.project, script_loading(script), request)
  require locate(given.project, given.known, script_loading(script), request) == helper
  claim every use: Use {
    if helper.file is some(file) and is_new_syntax(given, file, use) { found.size > 0 }
  }

  first = script_loading(script)
  second = Loading { location: helper, script_folder: first.script_folder }
  prove descend(given.project, helper, inner_names(request), 0) == helper
  chain: List<Loading> = [first, second]
  prove is_chain(given, script, chain)
}

// The same for a row: a script opens by importing a module that nothing on the image could supply.
pub proof fn an_unlisted_module_rules_out_its_script(
  given: Given,
  script: Text,
  request: Import,
  found: [Finding],
) {
  require reports_chains(given, script, found)
  require is_opening_import(given.project, script_loading(script), request)
  require request.level == 0, request.path.size > 0
  require given.project.find_top(script_loading(script).script_folder, request.path[0]) is none
  claim if given.setup is some(setup)
      and not setup.modules.has(request.path[0])
      and not is_standard(given.project, given.version, setup, request.path[0]) {
    found.size > 0
  }

  chain: List<Loading> = [script_loading(script)]
  prove is_chain(given, script, chain)
}
