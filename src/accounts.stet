// What the graph has to hold for each file that's been walked. This only has terms and lemmas for
// claims.
part of checker

// What a check starts from, and never changes.
pub spec data Given { project: Project, known: Table, version: Version, setup: Setup? }

spec fn Checker.given(self) -> Given {
  Given { project: @project, known: @known, version: @version, setup: @setup }
}

// The parser reported this construct in the file, and the version lacks it.
spec fn is_new_syntax(given: Given, file: Text, use: Use) -> Bool {
  given.project.files.get(file) is some(parsed)
    and parsed.syntax.has(use)
    and rules_out(given.known, :syntax(use.construct), given.version)
}

spec fn is_refused(project: Project, file: Text) -> Bool {
  project.files.get(file) is some(parsed) and parsed.content is :refused(_, _)
}

spec fn has_fault(nodes: [Node], at: Int) -> Bool {
  opaque
  0 <= at < nodes.size and nodes[at].faults.size > 0
}

spec fn has_unread(nodes: [Node], at: Int) -> Bool {
  opaque
  0 <= at < nodes.size and any fault in nodes[at].faults { fault.cause is :unreadable(_) }
}

spec fn has_missing_module(nodes: [Node], at: Int, place: Place) -> Bool {
  opaque
  0 <= at < nodes.size
    and any fault in nodes[at].faults { fault.place == place and marks.is_missing_module(fault) }
}

spec fn has_use(nodes: [Node], at: Int, file: Text, use: Use) -> Bool {
  opaque
  0 <= at < nodes.size and any fault in nodes[at].faults { blames(fault, file, use) }
}

spec fn has_link(nodes: [Node], from: Int, to: Int) -> Bool {
  opaque
  0 <= from < nodes.size and any link in nodes[from].links { link.to == to }
}

spec fn has_link_at(nodes: [Node], from: Int, place: Place, to: Size) -> Bool {
  opaque
  0 <= from < nodes.size and nodes[from].links.has(Link { place, to })
}

proof fn faults_stay(was: [Node], now: [Node], at: Int) {
  about keeps_nodes(was, now), has_fault(was, at)
  claim if keeps_nodes(was, now) and has_fault(was, at) { has_fault(now, at) }
}

proof fn unread_stays(was: [Node], now: [Node], at: Int) {
  about keeps_nodes(was, now), has_unread(was, at)
  claim if keeps_nodes(was, now) and has_unread(was, at) { has_unread(now, at) }
}

proof fn missing_modules_stay(was: [Node], now: [Node], at: Int, place: Place) {
  about keeps_nodes(was, now), has_missing_module(was, at, place)
  claim if keeps_nodes(was, now) and has_missing_module(was, at, place) {
    has_missing_module(now, at, place)
  }
}

proof fn uses_stay(was: [Node], now: [Node], at: Int, file: Text, use: Use) {
  about keeps_nodes(was, now), has_use(was, at, file, use)
  claim if keeps_nodes(was, now) and has_use(was, at, file, use) { has_use(now, at, file, use) }
}

proof fn links_stay(was: [Node], now: [Node], from: Int, to: Int) {
  about keeps_nodes(was, now), has_link(was, from, to)
  claim if keeps_nodes(was, now) and has_link(was, from, to) { has_link(now, from, to) }
}

proof fn links_stay_in_place(was: [Node], now: [Node], from: Int, place: Place, to: Size) {
  about keeps_nodes(was, now), has_link_at(was, from, place, to)
  claim if keeps_nodes(was, now) and has_link_at(was, from, place, to) {
    has_link_at(now, from, place, to)
  }
}

// The body fails at the import on this line, or has something that couldn't be read.
spec fn is_faulty(nodes: [Node], body: Body, place: Place) -> Bool {
  has_missing_module(nodes, body.now, place) or has_unread(nodes, body.later.whole)
}

spec fn place_in(loading: Loading, line: Int) -> Place {
  Place { file: loading.location.file else "", line }
}

// This line of the file that's being walked.
spec fn Checker.here(self, line: Int) -> Place {
  frame = @frames.last() else return Place { file: "", line }
  module = @modules.get(frame.module) else return Place { file: "", line }
  place_in(module.loading, line)
}

spec fn has_own_faults(given: Given, nodes: [Node], file: Text, body: Body) -> Bool {
  (every use: Use {
    if is_new_syntax(given, file, use) { has_use(nodes, body.now, file, use) }
  })
    and (not is_refused(given.project, file)
      or has_unread(nodes, body.later.whole)
      or any use: Use { is_new_syntax(given, file, use) })
}

spec fn is_accounted_for(
  given: Given,
  nodes: [Node],
  modules: [Module],
  loading: Loading,
  body: Body,
) -> Bool {
  file = loading.location.file else return true
  has_own_faults(given, nodes, file, body)
    and counts_opening_imports(given, nodes, modules, loading, body)
}

spec fn accounts_for_all(given: Given, nodes: [Node], modules: [Module]) -> Bool {
  opaque
  every module in modules {
    module.is_being_walked
      or is_accounted_for(given, nodes, modules, module.loading, module.summary.body)
  }
}

spec fn is_indexed(loaded: Map<Loading, Size>, modules: [Module]) -> Bool {
  opaque
  every loading, at in loaded { at < modules.size and modules[at].loading == loading }
}

spec fn is_sound(checker: Checker) -> Bool {
  is_indexed(checker.loaded, checker.modules)
    and accounts_for_all(checker.given(), checker.nodes, checker.modules)
}

spec fn is_idle(modules: [Module]) -> Bool {
  every module in modules { not module.is_being_walked }
}

spec fn is_live(frames: [Frame]) -> Bool { frames.last() is some(frame) and frame.is_live }

// The walk is at code that may run before its body is sure to have failed.
spec fn is_early(frames: [Frame]) -> Bool {
  frames.last() is some(frame) and frame.is_live and not frame.is_doomed
}

// There's a fault where no try can cut it off, if the walk is at code that may run.
spec fn is_left_unread(frames: [Frame], nodes: [Node]) -> Bool {
  frame = frames.last() else return true
  (not is_live(frames) or has_unread(nodes, frame.body.later.whole))
    and (not is_early(frames) or has_unread(nodes, frame.body.later.early))
}

// The walk is at code that may run, with no try around it in this body.
spec fn is_unguarded(frames: [Frame]) -> Bool {
  frames.last() is some(frame) and frame.is_live and frame.guards.is_empty()
}

proof fn accounts_stay(given: Given, was: [Node], now: [Node], modules: [Module]) {
  about accounts_for_all(given, was, modules), keeps_nodes(was, now)
  claim if accounts_for_all(given, was, modules) and keeps_nodes(was, now) {
    accounts_for_all(given, now, modules)
  }
}

proof fn follow(nodes: [Node], start: Int, from: Int, to: Int) {
  require verdicts.reaches(nodes, start, from), has_link(nodes, from, to)
  claim verdicts.reaches(nodes, start, to)

  if nodes[from].links.first_where(link => link.to == to) is some(link) {
    verdicts.reaches_further(nodes, start, from, link)
  }
}

proof fn accounts_outlast_edits(given: Given, nodes: [Node], was: [Module], now: [Module]) {
  about accounts_for_all(given, nodes, was), keeps_modules(was, now)
  claim if accounts_for_all(given, nodes, was)
      and keeps_modules(was, now)
      and was.size == now.size {
    accounts_for_all(given, nodes, now)
  }
}

proof fn a_walk_ends(given: Given, nodes: [Node], was: [Module], now: [Module], done: Size) {
  require accounts_for_all(given, nodes, was), keeps_bodies(was, now), was.size == now.size
  require done < now.size,
    is_accounted_for(given, nodes, was, was[done].loading, was[done].summary.body)
  require every at in 0..now.size {
    at == done or now[at].is_being_walked == was[at].is_being_walked
  }

  claim accounts_for_all(given, nodes, now)
}
