// After "collections.Mapping = collections.abc.Mapping", a file may use the old name. Each path
// keeps the patches that its own file is sure to have made, of names that the version lacks.
part of checker

fn Checker.patch(edit self, owner: Value, member: Str) {
  if owner.shape is :reference(:library(parent)) and @frame().is_live {
    path = member_path(parent, member)
    @module().maybe_patched.add(path)
    @add_patch(path)
  }

  if owner.shape is :reference(:module(package)) and @unheld_name(package, member) is some(name) {
    @module().maybe_patched.add(name)
  }
}

fn Checker.add_patch(edit self, path: Str) {
  claim if is_unguarded(old @frames) { is_unguarded(@frames) }

  if @frame().is_live and @has(@feature_at(path)) == false { @frame().patched.push_unique(path) }
}

// Notes that the code reads a name from the library.
fn Checker.need_member(edit self, line: Int, path: Str, error: Str) {
  claim if is_unguarded(old @frames) { is_unguarded(@frames) }

  if @frame().patched.has(path) { return }
  start = @save([])
  if @need(line, @feature_at(path), error) or not @module().maybe_patched.has(path) { return }

  // Where the patch did run, the path goes on.
  was_caught = not @frame().is_live
  @restore([], start)
  if was_caught { @add_patch(path) }
}

// The answer to whether a name is there, if that depends on a patch.
fn Checker.probe_patch(self, owner: Value, member: Str) -> Value? {
  [:library(parent)] = owner.references() else return none
  path = member_path(parent, member)
  if @module().maybe_patched.has(path) { Value { shape: :shows_patch(path, true) } } else { none }
}

// Follows one side of a condition that the version doesn't decide.
fn Checker.assume(edit self, condition: Value, is_true: Bool) {
  if condition.shape is :shows_patch(path, when) and when == is_true { @add_patch(path) }
}

fn in_both(first: [Text], second: [Text]) -> List<Text> {
  claim every path in result { first.has(path) and second.has(path) }

  first.filter(path => second.has(path))
}

// The patches that are left where paths meet. Those that have ended only count if all have.
fn shared_patches(endings: [Ending]) -> List<Text> {
  claim every ending in endings {
    if ending.is_live {
      every path in result { ending.patched.has(path) }
    }
  }

  first = endings.first_where(ending => ending.is_live) else endings.first() else return []
  first.patched.filter(path => {
    endings.all(ending => ending.patched.has(path) or (first.is_live and not ending.is_live))
  })
}

// The patches that are made on this path, and on each one that has returned so far.
fn Checker.patched_on_return(self) -> List<Text> {
  earlier = @frame().returned_patched else return @frame().patched
  if @frame().is_live { in_both(earlier, @frame().patched) } else { earlier }
}

// Notes that any of the file's functions so far may be called here, in a way that isn't followed.
fn Checker.note_possible_calls(edit self) {
  claim identical(@frames, old @frames)

  if not @module().is_being_walked { return }
  patched = copy @frame().patched
  defined = @closures.size
  @module().possible_calls[patched] = defined
}

// The patches that a function can rely on if it's not known when it's called.
fn Checker.patched_at_any_call(self, index: Size) -> List<Text> {
  closure = @closures[index]
  module = @modules[closure.module]
  if module.is_being_walked { return closure.patched }
  var sure: List<Text>? = none
  for patched, defined in module.possible_calls {
    if index < defined { sure = in_both(sure else patched, patched) }
  }

  closure.patched + (sure else []).filter(path => not closure.patched.has(path))
}

// Says whether a statement in a try's opening can only fail as the table or the row says.
fn Checker.is_reliable(self, statement: Statement) -> Bool {
  :load(request) = statement else return true
  if request.level > 0 or locate(@project, @known, @module().loading, request) is not none {
    return false
  }

  name = request.path[0]
  not @may_be_absent(name) or @presence(name, name) != :unsure
}
