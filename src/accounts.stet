// What the graph has to hold for each file that's been walked. This only has terms and lemmas for
// claims.
part of checker

// The parser reported this construct in the file, and the version lacks it.
spec fn is_new_syntax(
  project: Project,
  known: Table,
  version: Version,
  file: Text,
  use: Use,
) -> Bool {
  project.files.get(file) is some(parsed)
    and parsed.syntax.has(use)
    and rules_out(known, :syntax(use.construct), version)
}

spec fn is_refused(project: Project, file: Text) -> Bool {
  project.files.get(file) is some(parsed) and parsed.content is :refused(_, _)
}

spec fn has_fault(nodes: [Node], at: Int) -> Bool {
  opaque
  0 <= at < nodes.size and nodes[at].faults.size > 0
}

spec fn has_use(nodes: [Node], at: Int, file: Text, use: Use) -> Bool {
  opaque
  0 <= at < nodes.size and any fault in nodes[at].faults { blames(fault, file, use) }
}

spec fn has_link(nodes: [Node], from: Int, to: Int) -> Bool {
  opaque
  0 <= from < nodes.size and any link in nodes[from].links { link.to == to }
}

proof fn faults_stay(was: [Node], now: [Node], at: Int) {
  about keeps_nodes(was, now), has_fault(was, at)
  claim if keeps_nodes(was, now) and has_fault(was, at) { has_fault(now, at) }
}

proof fn uses_stay(was: [Node], now: [Node], at: Int, file: Text, use: Use) {
  about keeps_nodes(was, now), has_use(was, at, file, use)
  claim if keeps_nodes(was, now) and has_use(was, at, file, use) { has_use(now, at, file, use) }
}

proof fn links_stay(was: [Node], now: [Node], from: Int, to: Int) {
  about keeps_nodes(was, now), has_link(was, from, to)
  claim if keeps_nodes(was, now) and has_link(was, from, to) { has_link(now, from, to) }
}

spec fn is_faulty(nodes: [Node], body: Body) -> Bool {
  has_fault(nodes, body.now) or has_fault(nodes, body.later.whole)
}

spec fn has_own_faults(
  project: Project,
  known: Table,
  version: Version,
  nodes: [Node],
  file: Text,
  body: Body,
) -> Bool {
  (every use: Use {
    if is_new_syntax(project, known, version, file, use) { has_use(nodes, body.now, file, use) }
  }) and (not is_refused(project, file) or is_faulty(nodes, body))
}

spec fn accounts_for_all(
  project: Project,
  known: Table,
  version: Version,
  nodes: [Node],
  modules: [Module],
) -> Bool {
  opaque
  every module in modules {
    if not module.is_being_walked and module.loading.location.file is some(file) {
      has_own_faults(project, known, version, nodes, file, module.summary.body)
    }
  }
}

spec fn is_indexed(loaded: Map<Loading, Size>, modules: [Module]) -> Bool {
  opaque
  every loading, at in loaded { at < modules.size and modules[at].loading == loading }
}

spec fn is_sound(checker: Checker) -> Bool {
  is_indexed(checker.loaded, checker.modules)
    and accounts_for_all(
      checker.project, checker.known, checker.version, checker.nodes, checker.modules,
    )
}

spec fn is_idle(modules: [Module]) -> Bool {
  every module in modules { not module.is_being_walked }
}

// The walk is at code that may run, with no try around it in this body.
spec fn is_unguarded(frames: [Frame]) -> Bool {
  frames.last() is some(frame) and frame.is_live and frame.guards.is_empty()
}

proof fn accounts_stay(
  project: Project,
  known: Table,
  version: Version,
  was: [Node],
  now: [Node],
  modules: [Module],
) {
  about accounts_for_all(project, known, version, was, modules), keeps_nodes(was, now)
  claim if accounts_for_all(project, known, version, was, modules) and keeps_nodes(was, now) {
    accounts_for_all(project, known, version, now, modules)
  }
}

proof fn follow(nodes: [Node], start: Int, from: Int, to: Int) {
  require verdicts.reaches(nodes, start, from), has_link(nodes, from, to)
  claim verdicts.reaches(nodes, start, to)

  if nodes[from].links.first_where(link => link.to == to) is some(link) {
    verdicts.reaches_further(nodes, start, from, link)
  }
}

// What was found for a script includes the faults of this file.
pub spec fn reports_file(
  project: Project,
  known: Table,
  version: Version,
  file: Text,
  found: [Finding],
) -> Bool {
  (every use: Use {
    if is_new_syntax(project, known, version, file, use) {
      any finding in found { blames(finding.fault, file, use) }
    }
  }) and (not is_refused(project, file) or found.size > 0)
}

// Each of the node's faults was found.
spec fn covers(found: [Finding], nodes: [Node], at: Int) -> Bool {
  every fault in verdicts.faults_of(nodes, at) { verdicts.reports(found, fault) }
}

proof fn reached_faults_are_reported(
  project: Project,
  known: Table,
  version: Version,
  nodes: [Node],
  file: Text,
  body: Body,
  found: [Finding],
) {
  require covers(found, nodes, body.now), covers(found, nodes, body.later.whole)
  claim if has_own_faults(project, known, version, nodes, file, body) {
    reports_file(project, known, version, file, found)
  }

  prove if has_fault(nodes, body.now) { verdicts.reports(found, nodes[body.now].faults[0]) }
  prove if has_fault(nodes, body.later.whole) {
    verdicts.reports(found, nodes[body.later.whole].faults[0])
  }
}
