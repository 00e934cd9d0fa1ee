// Version and system checks. Where the image decides a condition, only the side that it chooses is
// walked.
part of checker

// The sides of an `if` that the image decides, and what decided it.
type Choice { taken: BlockId, skipped: BlockId, basis: Basis }

fn Checker.run_branch(edit self, branch: Branch, edit rest: Rest) {
  checks = @frame().blame.checks
  condition = @evaluate(branch.condition)
  if not @frame().is_live { return }
  is_taken = condition.decision() else return @run_both(branch, condition)
  (taken, skipped) = if is_taken { (branch.yes, branch.no) } else { (branch.no, branch.yes) }
  if not condition.basis.is_checked() { return @run_block(taken) }

  choice = Choice { taken, skipped, basis: condition.basis }
  worded = @look_for_wording(branch, edit rest, checks)
  @run_chosen_side(choice, branch.binds, worded)
  @note_skipped_return(choice, edit rest)
}

// A condition that the image doesn't decide is a way around the errors under it, unless it's a
// literal, as in `while True`. If it turns out that it only chooses among errors, it's walked
// again.
fn Checker.run_both(edit self, branch: Branch, condition: Value) {
  start = @save(branch.binds)
  point = @point()
  is_literal = @outline().expressions[branch.condition] is :constant(_)
  if not @frame().blame.is_avoidable and not is_literal {
    @frame().blame.begin_avoidable()
    @run_sides(branch, condition, start)
    if @frame().blame.times_worded == point.times_worded or not @has_only_failed(point) {
      return @end_avoidable(point)
    }

    @frame().blame.end_avoidable()
    @frame().exits.truncate(point.exits)
    @frame().returned.truncate(point.returns)
  }

  @run_sides(branch, condition, start)
}

// Walks each side from the same start, since either may be the one that runs.
fn Checker.run_sides(edit self, branch: Branch, condition: Value, start: Ending) {
  binds = branch.binds
  var endings = List<Ending>()
  for (is_true, block) in [(true, branch.yes), (false, branch.no)] {
    @restore(binds, start)
    @assume(condition, is_true)
    @run_block(block)
    endings.push(@save(binds))
  }

  @converge(binds, endings)
}

// A check has chosen these names' values, so a test of one of them is a check too. Those that are
// `worded` would be error statuses on any side of it.
fn Checker.settle(edit self, binds: [Text], basis: Basis, worded: Set<Text> = Set()) {
  is_passed = @frame().is_live
  @frame().blame.note_check(basis, is_passed)
  for name in binds {
    if @scope().names.get(name) is some(value) {
      @set(name, Value { ..@chosen(value, basis), is_wording: worded.has(name) })
    } else if @look_up(name) is none and not @may_be_inherited(name) {
      @set(name, values.undefined(basis))
    }
  }
}

// A try statement is a check too, if the image decides whether a handler runs. It's never taken to
// only word an error.
fn Checker.settle_fallback(edit self, binds: [Text], basis: Basis) {
  @settle(binds, basis)
  @frame().blame.note_other_check()
}

// Says whether a name may mean something even though no statement has bound it.
fn Checker.may_be_inherited(self, name: Str) -> Bool {
  @outline().is_dynamic()
    or @outline().shadowed_builtins.has(name)
    or not @module().starred.is_empty()
}

// A chosen reference is taken to be true. That's so of the modules and functions that the table
// or the image's row lists, but needn't be of something like sys.argv.
fn Checker.chosen(self, value: Value, basis: Basis) -> Value {
  if value.shape is :reference(:library(path))
      and not @known.covers(path)
      and not @is_supplied(path, value.is_module()) {
    return value
  }

  Value { ..value, basis: values.firmer(value.basis, basis), is_wording: false }
}

fn Checker.choose(edit self, condition: Value, yes: ExprId, no: ExprId) -> Value {
  is_taken = condition.decision() else return values.join_paths(
    @evaluate_if(condition, true, yes),
    @evaluate_if(condition, false, no),
  )

  value = @evaluate(if is_taken { yes } else { no })
  if condition.basis.is_checked() { @chosen(value, condition.basis) } else { value }
}

fn Checker.evaluate_if(edit self, condition: Value, is_true: Bool, id: ExprId) -> Value {
  @perhaps(checker => {
    checker.assume(condition, is_true)
    checker.evaluate(id)
  })
}

// `and` stops at the first false operand, and `or` at the first true one.
fn Checker.short_circuit(edit self, left: ExprId, right: ExprId, stops_at: Bool) -> Value {
  first = @evaluate(left)
  if first.decision() == stops_at { return first }
  if first.decision() is not none {
    rest = @evaluate_chosen(right, first.basis)
    if rest.decision() is none { return rest }

    // An operand that stops the whole would have done so whatever the first one was.
    if rest.decision() == stops_at and rest.basis.is_checked() { return rest }
    return Value { ..rest, basis: values.firmer(first.basis, rest.basis) }
  }

  second = @evaluate_if(first, not stops_at, right)
  if second.decision() == stops_at {
    return Value { shape: :truthy(stops_at), basis: second.basis }
  }

  // If the whole doesn't stop, neither operand did.
  for operand in [copy first, copy second] {
    if operand.shape is :shows_patch(_, when) and when != stops_at { return operand }
  }

  values.join(first.loosened(), second.loosened())
}
