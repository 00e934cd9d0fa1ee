// Names, and how their values come together where paths through the code meet.
part of checker

type Scope {
  names: Map<Text, Value> = Map(),
  parent: Size?,
  is_class: Bool = false,
  replaced: Set<Text> = Set(),  // The names in a class that some subclass may replace.
  // The walks of functions that were defined here, which are good until one of the names changes.
  calls: Map<Invocation, Summary> = Map(),
}

// Where one way through a statement ended, with the values of the names that the statement binds.
type Ending { is_live: Bool, is_doomed: Bool, values: List<Value?>, patched: List<Text> }

// A loop or a finally block also carries on from paths that leave a statement early.
type Watch { scope: Size, binds: List<Text>, left: List<(Exit, Ending)> = [] }

fn Checker.scope(self) -> edit Scope { @scopes[@frames[@frames.size - 1].scope] }

fn Checker.new_scope(edit self, parent: Size?, is_class: Bool = false) -> Size {
  @scopes.push(Scope { parent, is_class })
  @scopes.size - 1
}

fn Checker.look_up(self, name: Str) -> Value? { @look_up_in(@frame().scope, name) }

fn Checker.look_up_in(self, scope: Size, name: Str) -> Value? {
  var at = scope
  loop {
    if @scopes[at].names.get(name) is some(value) { return value }
    at = try @scopes[at].parent
  }
}

fn Checker.bind(edit self, name: Str, value: Value) {
  if not @frame().is_live { return }
  if not @outline().shared_names.has(name) { return @set(name, value) }

  // Any call may rebind a global or nonlocal name, so it keeps every value that it's given.
  merged = values.join(@look_up(name) else unknown(), value.loosened())
  @set(name, merged)
  top = @module().scope
  @scopes[top].names[name] = merged
}

fn Checker.set(edit self, name: Str, take value: Value?) {
  if not @scope().calls.is_empty() { @scope().calls = Map() }
  if take value is some(bound) {
    @scope().names[name] = bound
  } else {
    _ = @scope().names.swap_remove(name)
  }
}

fn Checker.save(self, binds: [Text]) -> Ending { @save_in(@frame().scope, binds) }

fn Checker.save_in(self, scope: Size, binds: [Text]) -> Ending {
  Ending {
    is_live: @frame().is_live,
    is_doomed: @frame().is_doomed,
    values: binds.map(name => copy @scopes[scope].names.get(name)),
    patched: @frame().patched,
  }
}

fn Checker.restore(edit self, binds: [Text], ending: Ending) {
  @frame().is_live = ending.is_live
  @frame().is_doomed = ending.is_doomed
  @frame().patched = ending.patched
  for at, name in binds { @set(name, ending.values[at]) }
}

fn Checker.start_watch(edit self, binds: [Text]) {
  scope = @frame().scope
  @frame().watches.push(Watch { scope, binds })
}

// Returns how each path has ended since the watch was started.
fn Checker.end_watch(edit self) -> List<(Exit, Ending)> {
  (@frame().watches.pop() else panic("a watch was started")).left
}

// Carries on from all of these at once. A name that only a finished path bound keeps its value,
// since a function that the path defined may use it later.
fn Checker.converge(edit self, binds: [Text], endings: [Ending]) {
  @frame().is_live = endings.any(ending => ending.is_live)
  @frame().is_doomed = endings.all(ending => ending.is_doomed or not ending.is_live)
  if not @frame().is_doomed { @frame().blame.rejoin() }
  if not endings.is_empty() { @frame().patched = shared_patches(endings) }
  for at, name in binds {
    @set(name, merge(endings, at, is_live: true) else merge(endings, at, is_live: false))
  }
}

// A constant that only some of the paths bound isn't kept, since on the others the name may be
// a global or a built-in.
fn merge(endings: [Ending], at: Int, is_live: Bool) -> Value? {
  var merged: Value? = none, is_always_bound = is_live
  for ending in endings {
    if ending.is_live != is_live { continue }
    if ending.values[at] is some(value) {
      merged = values.join_paths(merged else value, value)
    } else {
      is_always_bound = false
    }
  }

  if is_always_bound { merged } else { merged?.loosened() }
}

// For code that may start partway through other code that binds these names, as a loop's does. A
// flag is kept if that code could only give it the value that it has, and a text stays a text.
fn Checker.loosen(edit self, binds: [Text], changes: Changes) {
  for name in binds {
    value = copy @scope().names.get(name) else continue
    kept = match changes.get(name) {
      some(:set_to(literal)) => values.join_paths(value, values.constant(literal))
      some(:added_to) if value.is_text() => some_text()
      else => unknown()
    }

    @set(name, if kept.decision() is not none or kept.is_text() { kept } else { value.loosened() })
  }
}
