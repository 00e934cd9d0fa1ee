// Cycles of imports, which run in another order for each module that they're entered at.
part of checker

// Stands for an error that depends on the order in which a cycle of imports runs.
const any_error = "<any error>"

// Says whether a body imports a module that's waiting for this one. What that module will raise
// isn't known yet, so no try here can be said to catch it.
fn Checker.leads_back(self, summary: Summary) -> Bool {
  summary.unfinished.any(module => module != @frame().module and @modules[module].is_being_walked)
}

// A cycle is walked once, from the module that's imported first. Entered at another, it would run
// in another order, so if it has a fault, it's not known which error the others raise.
fn Checker.close_cycle(edit self, first: Size) {
  if not @modules[first].summary.unfinished.has(first) { return }
  outer = copy @modules[first].summary.unfinished
  has_fault = @modules[first..].any(module => {
    module.summary.unfinished.has(first) and not module.summary.errors.is_empty()
  })

  for at in first + 1..@modules.size {
    edit summary = @modules[at].summary
    if not summary.unfinished.has(first) { continue }
    summary.unfinished.add_all(outer)
    if has_fault { summary.errors.add(any_error) }
  }
}

// Once a cycle with a fault has been entered at another module, its first may have loaded after
// all.
fn Checker.reenter_cycle(edit self, module: Size) {
  claim identical(@frames, old @frames)

  if not @modules[module].summary.errors.has(any_error) { return }
  for first in copy @modules[module].summary.unfinished {
    @modules[first].summary.is_doomed = false
  }
}
