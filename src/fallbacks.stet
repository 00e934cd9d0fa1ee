// try statements. A missing feature raises an error, which a handler may be there to catch.
part of checker

// What a missing feature can raise.
const version_errors: List<Text> = [
  "ImportError", "ModuleNotFoundError", "AttributeError", "NameError", "TypeError", "SyntaxError",
]

// A try statement whose body is being walked. `patched` has the patches that are made before
// anything in it can fail unforeseen.
type Guard {
  attempt: Attempt,
  scope: Size,
  catches: List<Catch> = [],
  misses: List<Miss> = [],
  patched: List<Text>,
}

// A fault, or an import or a call that may lead to some.
type Step = fault(Fault) | link(Link)

// What a handler caught, and the state that the handler starts from.
type Catch { handler: Size, step: Step, error: Text, start: Ending }

// The same for a module that only some systems have.
type Miss { handler: Size, module: Text, start: Ending }

// The errors that some code could raise.
type Hazards {
  by_version: Set<Text> = Set(),  // It would raise these on an image that lacked what it uses.
  by_system: Set<Text> = Set(),   // It does raise these of them, because of the system.
  otherwise: Set<Text> = Set(),   // It may raise these on any version.
}

fn Hazards.add_checked(edit self, error: Str, basis: Basis) {
  @by_version.add(error)
  if basis == :system { @by_system.add(error) }
}

// Returns what decides whether any of the handlers runs, if the image does.
fn Hazards.basis_for(self, attempt: Attempt) -> Basis? {
  if @by_system.any(error => attempt.handler_for(error) is not none) { return :system }
  if @by_version.any(error => attempt.handler_for(error) is not none) { :version } else { none }
}

// Returns the innermost guard that catches the error, and its handler.
fn Checker.catcher(self, error: Str) -> (Size, Size)? {
  for depth, guard in reverse @frame().guards {
    if guard.attempt.handlers.any(handler => handler.catches(error)) {
      return (depth, try guard.attempt.handler_for(error))
    }
  }

  none
}

fn Checker.raise(edit self, line: Int, cause: Cause, error: Str) {
  @throw_fault(Fault { place: @place(line), cause }, error)
}

fn Checker.throw_fault(edit self, fault: Fault, error: Str) {
  claim if is_unguarded(old @frames) { is_unguarded(@frames) and is_recorded(self, :fault(fault)) }

  if marks.may_lift(@project, fault) { @note_failure(fault.place.line, error) }
  @throw(:fault(fault), [error], is_certain: true)
}

// Python's own classes of error. os._exit raises nothing, so it has none.
spec fn is_subclass(error: Text, class: Text) -> Bool {
  match error {
    "<os._exit>" => false
    "SystemExit" => class is "SystemExit" | "BaseException"
    "ModuleNotFoundError" =>
      class == error or class is "ImportError" | "Exception" | "BaseException"
    else => class == error or class is "Exception" | "BaseException"
  }
}

spec fn is_expected(frames: [Frame], error: Text) -> Bool {
  frames.last() is some(frame) and any guard in frame.guards {
    any handler in guard.attempt.handlers {
      any class in handler.errors { is_subclass(error, class) }
    }
  }
}

spec fn is_recorded(checker: Checker, step: Step) -> Bool {
  frame = checker.frames.last() else return false
  node = checker.nodes.get(frame.body.now) else return false
  match step {
    :fault(fault) => node.faults.has(fault)
    :link(link) => node.links.has(link)
  }
}

// This alone decides what a try statement excuses. A step goes into the graph unless it raises
// errors and every one of them is caught. The walk goes on after one that isn't, to find the
// others.
fn Checker.throw(edit self, step: Step, errors: [Text], is_certain: Bool) {
  // With no try around it, nothing is excused.
  claim if is_unguarded(old @frames) { is_unguarded(@frames) and is_recorded(self, step) }

  // Nor is a step that may raise an error which none of the handlers around it is for.
  claim every error in errors {
    if is_live(old @frames) and not is_expected(old @frames, error) { is_recorded(self, step) }
  }

  if not @frame().is_live { return }
  var uncaught = List<Text>(), outermost: Size? = none
  for at, error in errors {
    invariant uncaught.size > 0
      or every earlier in 0..at { is_expected(old @frames, errors[earlier]) }

    (depth, handler) = @catcher(error) else {
      uncaught.push(error)
      continue
    }

    guard = @frame().guards[depth]
    start = @save_in(guard.scope, guard.attempt.binds)
    @frame().guards[depth].catches.push(Catch { handler, step: copy step, error, start })
    outermost = min(outermost else depth, depth)
  }

  if uncaught.is_empty() and outermost is some(depth) {
    if is_certain { @end_path(:caught(depth)) }
  } else {
    @record(step, uncaught, is_certain)
  }
}

fn Checker.record(edit self, step: Step, errors: [Text], is_certain: Bool) {
  node = @frame().body.now
  match step {
    :fault(fault) => @nodes[node].faults.push(fault)
    :link(link) => @nodes[node].links.push(link)
  }

  if step is :fault(fault) and marks.may_lift(@project, fault) { @frame().has_marked_fault = true }
  edit frame = @frame()
  if frame.is_doomed { return }
  frame.errors.extend(errors)
  frame.is_doomed = is_certain and not errors.is_empty()
}

fn Checker.run_attempt(edit self, attempt: Attempt) {
  binds = attempt.binds
  has_cleanup = not @outline().blocks[attempt.cleanup].is_empty()
  if has_cleanup { @start_watch(binds) }
  tried = @run_tried(attempt)
  @run_block(attempt.otherwise)

  var endings: List<Ending> = [@save(binds)], unhandled = List<Catch>()
  for at in 0..attempt.handlers.size {
    // The prover can find this, but only by a long search.
    invariant carries_on(old self, self)

    @go_to_handler(attempt, at, tried)
    if not @frame().is_live { continue }
    unhandled.extend(@run_handler(attempt, at, tried))
    endings.push(@save(binds))
  }

  @converge(binds, endings)
  if tried.hazards.basis_for(attempt) is some(basis) { @settle_fallback(binds, basis) }
  for caught in unhandled { @throw_again(caught) }
  if has_cleanup { @run_cleanup(attempt, tried.guard.patched) }
}

// What the handlers need to know of a try statement's body.
type Tried {
  guard: Guard,
  hazards: Hazards,
  interrupted: List<Ending>,  // An error that isn't foreseen may come anywhere between these.
  sure_to_run: List<Bool>,    // For each handler, whether the body always fails in its way.
}

fn Tried.catches(self, handler: Size) -> List<Catch> {
  @guard.catches.filter(caught => caught.handler == handler)
}

fn Tried.misses(self, handler: Size) -> List<Miss> {
  @guard.misses.filter(miss => miss.handler == handler)
}

fn Checker.run_tried(edit self, attempt: Attempt) -> Tried {
  before = @save(attempt.binds)
  point = @point()
  (guard, hazards) = @run_guarded(attempt)
  sure_to_run = attempt.handlers.map(handler => @is_sure_to_run(handler, point, before.is_doomed))
  interrupted: List<Ending> = [
    Ending { ..before, patched: guard.patched },
    Ending { ..@save(attempt.binds), is_live: true },
  ]
  Tried { guard, hazards, interrupted, sure_to_run }
}

// Says whether the try's body, walked since the point, is sure to fail in a way that this catches.
fn Checker.is_sure_to_run(self, handler: Handler, point: Point, was_doomed: Bool) -> Bool {
  frame = @frame()
  if frame.is_live {
    return frame.is_doomed and not was_doomed and handler.is_broad()
  }

  exits = frame.exits[point.exits..]
  not exits.is_empty() and exits.all(exit => exit is :failed(_, error) and handler.catches(error))
}

// Walks a try statement's body, and returns what was caught and what might have been.
fn Checker.run_guarded(edit self, attempt: Attempt) -> (Guard, Hazards) {
  outer = replace(edit @frame().hazards, Hazards {})
  earlier = replace(edit @frame().failures, Set())
  guard = Guard { attempt, scope: @frame().scope, patched: @frame().patched }
  point = @point()
  @frame().guards.push(guard)
  @run_block(attempt.opening)
  if @outline().blocks[attempt.opening].all(statement => @is_reliable(statement)) {
    edit frame = @frame()
    frame.guards[frame.guards.size - 1].patched = frame.patched
  }

  @run_block(attempt.body)
  if @is_sure_to_import(attempt) { @frame().hazards.by_version.add("ModuleNotFoundError") }
  finished = @frame().guards.pop() else panic("the guard was pushed above")
  @forget_exits(point, :caught(@frame().guards.size))
  hazards = replace(edit @frame().hazards, outer)
  @frame().hazards.add_uncaught(hazards, attempt)
  @pass_on(attempt, replace(edit @frame().failures, earlier))
  (finished, hazards)
}

// Carries on from every path that leads to a handler, of which there may be none.
fn Checker.go_to_handler(edit self, attempt: Attempt, at: Size, tried: Tried) {
  var starts = tried.catches(at).map(caught => caught.start)
  starts.append(tried.misses(at).map(miss => miss.start))
  if is_only_a_fallback(attempt, at, tried.hazards) { return @converge(attempt.binds, starts) }
  starts.extend(tried.interrupted)
  @converge(attempt.binds, starts)
  @loosen(attempt.binds, attempt.changes)
}

// Returns what the handler caught and didn't put right, to be thrown again.
fn Checker.run_handler(edit self, attempt: Attempt, at: Size, tried: Tried) -> List<Catch> {
  body = attempt.handlers[at].body
  catches = tried.catches(at)
  point = @point()
  outer = copy @frame().excused_imports
  is_for_misses = catches.is_empty() and is_foreseen(attempt, at, tried.hazards)
  if is_for_misses {
    @frame().excused_imports.extend(other_names(tried.misses(at)))
  }

  may_not_run = catches.is_empty() and not tried.sure_to_run[at]
  if may_not_run { @run_avoidable(body) } else { @run_block(body) }
  @frame().excused_imports = outer
  if @last_statement(body) is some(:rethrow) {
    @frame().hazards.otherwise.add_all(tried.hazards.otherwise)
  }

  if catches.is_empty() { return [] }
  @given_up_on(catches, point, tried.hazards.basis_for(attempt) else :version)
}

// A handler that gives up is no fallback. What it caught then goes on from where the handler ended,
// with the error that it raised.
fn Checker.given_up_on(edit self, catches: [Catch], point: Point, basis: Basis) -> List<Catch> {
  exit = @judge_ending(point, basis) else return []
  catches.map(caught => {
    error: Text = match exit {
      :rethrown => caught.error
      :failed(_, raised) => raised
      else => "SystemExit"
    }

    Catch { ..caught, error, start: Ending { ..@save([]), is_live: true } }
  })
}

fn Checker.throw_again(edit self, caught: Catch) {
  after = @save([])
  @restore([], caught.start)
  @frame().hazards.by_version.add(caught.error)
  @throw(caught.step, [caught.error], is_certain: not after.is_live)
  @restore([], after)
}

// A fallback runs only on the versions and systems that need it. Any other handler may run on all.
fn is_only_a_fallback(attempt: Attempt, at: Size, hazards: Hazards) -> Bool {
  is_foreseen(attempt, at, hazards)
    and hazards.by_version.any(error => attempt.handler_for(error) == at)
}

// Says whether nothing but a missing feature or module is known to lead to a handler.
fn is_foreseen(attempt: Attempt, at: Size, hazards: Hazards) -> Bool {
  handler = attempt.handlers[at]
  is_narrow = if handler.is_broad() {
    not attempt.has_calls
  } else {
    handler.errors.all(error => version_errors.has(error))
  }

  is_narrow and not hazards.otherwise.any(error => attempt.handler_for(error) == at)
}

fn Hazards.add_uncaught(edit self, inner: Hazards, attempt: Attempt) {
  @by_version.add_all(inner.by_version.filter(error => attempt.handler_for(error) is none))
  @by_system.add_all(inner.by_system.filter(error => attempt.handler_for(error) is none))
  @otherwise.add_all(inner.otherwise.filter(error => attempt.handler_for(error) is none))
}

// A finally block runs however the statement is left, and what it raises replaces any earlier
// error.
fn Checker.run_cleanup(edit self, attempt: Attempt, patched: [Text]) {
  before = @save(attempt.binds)
  var endings: List<Ending> = [copy before]
  for (exit, ending) in @end_watch() {
    if exit is not :caught(_) { endings.push(ending) }
  }

  @converge(attempt.binds, endings)
  @restore([], Ending {
    is_live: true,
    is_doomed: false,
    values: [],
    patched: in_both(patched, @frame().patched),
  })

  @run_block(attempt.cleanup)
  for path in before.patched { @add_patch(path) }
  if not before.is_live { @frame().is_live = false }
  if before.is_doomed { @frame().is_doomed = true }
}
