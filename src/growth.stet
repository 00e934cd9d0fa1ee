// What no step of a walk undoes. This file only has terms and lemmas for claims.
part of checker

// No fault or link is taken out of the graph.
spec fn keeps_nodes(was: [Node], now: [Node]) -> Bool {
  opaque
  was.size <= now.size and every at in 0..was.size {
    (every fault in was[at].faults { now[at].faults.has(fault) })
      and every link in was[at].links { now[at].links.has(link) }
  }
}

proof fn nodes_keep_themselves(nodes: [Node]) {
  about keeps_nodes(nodes, nodes)
  claim keeps_nodes(nodes, nodes)
}

proof fn nodes_stay_kept(first: [Node], second: [Node], third: [Node]) {
  about keeps_nodes(first, second), keeps_nodes(second, third)
  claim if keeps_nodes(first, second) and keeps_nodes(second, third) { keeps_nodes(first, third) }
}

// A module keeps its file and its nodes, and any that's been added has been walked to its end.
spec fn keeps_modules(was: [Module], now: [Module]) -> Bool {
  opaque
  was.size <= now.size
    and (every at in 0..was.size {
      now[at].loading == was[at].loading
        and now[at].summary.body == was[at].summary.body
        and now[at].is_being_walked == was[at].is_being_walked
    })
    and every at in was.size..now.size { not now[at].is_being_walked }
}

proof fn modules_keep_themselves(modules: [Module]) {
  about keeps_modules(modules, modules)
  claim keeps_modules(modules, modules)
}

proof fn modules_stay_kept(first: [Module], second: [Module], third: [Module]) {
  about keeps_modules(first, second), keeps_modules(second, third)
  claim if keeps_modules(first, second) and keeps_modules(second, third) {
    keeps_modules(first, third)
  }
}

spec fn keeps_bodies(was: [Module], now: [Module]) -> Bool {
  opaque
  was.size <= now.size and every at in 0..was.size {
    now[at].loading == was[at].loading and now[at].summary.body == was[at].summary.body
  }
}

proof fn kept_modules_keep_their_bodies(was: [Module], now: [Module]) {
  about keeps_modules(was, now)
  claim if keeps_modules(was, now) { keeps_bodies(was, now) }
}

// The walk is still in the same body, under as many try statements and with the same imports
// excused, and its callers are untouched.
spec fn keeps_frames(was: [Frame], now: [Frame]) -> Bool {
  top = was.size - 1
  if now.size != was.size or top < 0 { return now.size == was.size }
  now[top].module == was[top].module
    and now[top].body == was[top].body
    and now[top].guards.size == was[top].guards.size
    and now[top].excused_imports == was[top].excused_imports
    and every at in 0..top { identical(now[at], was[at]) }
}

spec fn carries_on(was: Checker, now: Checker) -> Bool {
  keeps_nodes(was.nodes, now.nodes)
    and keeps_modules(was.modules, now.modules)
    and keeps_frames(was.frames, now.frames)
    and identical(now.project, was.project)
    and identical(now.known, was.known)
    and now.version == was.version
    and identical(now.setup, was.setup)
    and (not is_sound(was) or is_sound(now))
}
