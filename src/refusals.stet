// When an exit is blamed on a check. A script that says "Python 3.8 is needed" and exits hasn't
// run, however politely it went, so such a *refusal* gets a fault.
//
// An exit is blamed in four cases:
// 1. A check chose its error status, as in `sys.exit(1 if OLD else 0)`. See `quit`. The status may
//    come from a function, by `note_returned_refusal`.
// 2. It's in the code that a check chose, and every path there gives up. See `run_chosen_side` and
//    `evaluate_chosen`.
// 3. The same goes for the rest of a block, after `if NEW: return`. See `note_skipped_return`.
// 4. A top level fails on every path, after any check. See `blame_last_exit`.
//
// A check is let off if it only words an error that the script can avoid, which wording.stet works
// out. And where a handler gives up, the fault is the one that it caught. See `judge_ending`.
// blame.stet has what these rules remember along the way.
part of checker

fn Checker.quit(edit self, line: Int, status: Value, error: Str = "SystemExit") {
  is_error = status.is_error_status()
  if status.is_wording { @frame().blame.meet_wording() }
  if is_error and status.basis.is_checked() {
    if @frame().blame.words_avoidable_error()
        or (@frame().blame.is_avoidable and status.is_wording) {
      _ = @frame().blame.settle_reason(line, status.basis)
    } else {
      @throw_stop(line, error, status.basis)
      @frame().blame.note_blamed(line)
    }
  }

  @end_path(if is_error { :failed(line, error) } else { :finished(line) })
}

// Walks the side of an `if` that a check chose, and blames it if it gives up. `worded` has the
// variables for which the check only picks among errors.
fn Checker.run_chosen_side(edit self, choice: Choice, binds: [Text], worded: Set<Text>) {
  point = @point()
  is_by_system = choice.basis == :system and not @plainly_gives_up(choice.skipped)
  was_under_system = @frame().blame.enter_side(is_by_system)
  @frame().blame.forget_last_check()
  @run_block(choice.taken)
  @frame().blame.leave_side(was_under_system)
  basis = values.firmer(choice.basis, @frame().blame.checks.last else :version)
  @settle(binds, choice.basis, worded)

  // If both sides raise, the check only chose how to report something else.
  also_raises = @ends_by_raising(choice.skipped)
  is_passed = @frame().is_live or also_raises
  @frame().blame.note_check(basis, is_passed)
  if not also_raises { @blame_surrender(point, choice.basis) }
}

// The same for the right side of an `and` or an `or`, where the left one has led there.
fn Checker.evaluate_chosen(edit self, id: ExprId, basis: Basis) -> Value {
  point = @point()
  was_under_system = @frame().blame.enter_side(basis == :system)
  value = @evaluate(id)
  @frame().blame.leave_side(was_under_system)
  if basis.is_checked() { @blame_surrender(point, basis) }
  value
}

// After `if NEW: return`, the check has chosen the rest of the block for the other images.
fn Checker.note_skipped_return(edit self, choice: Choice, edit rest: Rest) {
  if @frame().blame.words_avoidable_error() or not @ends_by_returning(choice.skipped) { return }
  stretch = Stretch { start: @point(), basis: choice.basis }
  if @frame().blame.is_in_wording() { rest.worded = stretch } else { rest.chosen = stretch }
  if choice.basis == :system and not @plainly_gives_up(choice.skipped) {
    @frame().blame.go_past_system_return()
  }
}

// What follows a statement in its block, and what the checks so far have made of that.
type Rest {
  block: BlockId,
  start: Size = 0,
  chosen: Stretch? = none,  // It follows the latest check that returns on other images.
  // A check that only words an error is kept apart, so that it doesn't replace one before it.
  worded: Stretch? = none,
  is_in_outer_wording: Bool,  // Such a check began before the block did, and outlasts it.
  // A glance has found that the block doesn't give up before this statement. If later checks looked
  // again, that would take quadratic time.
  useless_before: Size = 0,
}

// The code since a point in the walk, and the kind of check that chose it.
type Stretch { start: Point, basis: Basis }

fn Checker.begin_block(self, block: BlockId) -> Rest {
  Rest { block, is_in_outer_wording: @frame().blame.is_in_wording() }
}

fn Checker.end_block(edit self, rest: Rest) {
  if rest.worded is some(stretch) { @blame_surrender(stretch.start, stretch.basis) }
  if not rest.is_in_outer_wording { @end_wording() }
  if rest.chosen is some(stretch) { @blame_surrender(stretch.start, stretch.basis) }
}

// At the end of a top level, this catches a refusal that's spelled in any other way.
fn Checker.blame_last_exit(edit self) {
  if @halt() is some(:failing(_)) and @unblamed_check() is some(basis) {
    @blame_surrender(Point { exits: @frame().exits.size - 1 }, basis)
  }
}

// Returns the check to blame for the end of a top level, unless a fault stands in for that. One
// that may be lifted only does so for its own exit.
fn Checker.unblamed_check(self) -> Basis? {
  frame = @frame()
  if frame.errors.is_empty() { return frame.blame.checks.last }
  if frame.has_marked_fault and not @ends_blamed() { frame.blame.checks.passed } else { none }
}

// A check chose the code since the point, so it's at fault if that code gave up. The last exit
// takes the blame, and if staff have vouched for that, so does the one before it.
fn Checker.blame_surrender(edit self, point: Point, basis: Basis) {
  if @frame().is_live { return }
  exits = @exits_since(point)
  if @frame().blame.words_avoidable_error() {
    // A check further out may still blame it.
    if @surrender(point)?.line() is some(line) { _ = @frame().blame.settle_reason(line, basis) }
    return
  }

  has_inner_check = @ends_blamed()
  if @judge_ending(point, basis) is none { return }
  for exit in reverse exits {
    line = exit.line() else return
    @frame().is_live = true
    @throw_stop(line, if exit is :failed(_, raised) { raised } else { "SystemExit" }, basis)
    @frame().is_live = false
    if has_inner_check or not @project.files[@file()].marked_lines.has(line) { return }
  }
}

// A check chose the code since the point. If that gave up, any return in it is now an exit.
fn Checker.judge_ending(edit self, point: Point, basis: Basis) -> Exit? {
  exit = @surrender(point) else {
    @note_returned_refusal(point, basis)
    return none
  }

  @frame().returned.truncate(point.returns)
  @frame().may_return = point.may_return
  lines = @frame().exits[point.exits..].filter_map(ended => ended.line())
  for line in lines { @frame().blame.note_blamed(line) }
  exit
}

// Returns the last exit, if every path since the point has given up. A clean exit is giving up only
// if nothing was done but to apologize. A fault that's caught on the way doesn't excuse the end.
fn Checker.surrender(self, point: Point) -> Exit? {
  if @frame().is_live { return none }
  exits = @exits_since(point)
  is_idle = @frame().work == point.work
  gave_up = exits.all(exit => {
    exit is :failed(_, _) | :rethrown | :caught(_)
      or (is_idle and exit is :finished(_) | :declined(_))
  })

  if gave_up and exits.last() is not some(:caught(_)) { exits.last() } else { none }
}

// A check chose the code since the point. If that could only return an error status, it's a
// refusal for any caller that exits with it.
fn Checker.note_returned_refusal(edit self, point: Point, basis: Basis) {
  edit frame = @frame()
  statuses = frame.returned[point.returns..]
  if frame.is_live or statuses.is_empty() { return }
  if statuses.all(status => status.is_error_status()) { frame.blame.note_returned_refusal(basis) }
}

fn Checker.throw_stop(edit self, line: Int, error: Str, check: Basis) {
  basis = @frame().blame.settle_reason(line, check)
  @frame().hazards.add_checked(error, basis)
  @raise(line, :stops(basis == :system), error)
}

// Leaves out the earlier exits that have been blamed. A mark may lift those, so they have no say in
// whether the last one is a refusal.
fn Checker.exits_since(self, point: Point) -> List<Exit> {
  frame = @frame()
  exits = frame.exits[point.exits..]
  exits.filter(exit => exit == exits.last() or not frame.is_blamed(exit))
}

// Says whether the body stops at a refusal that a fault already stands for.
fn Checker.ends_blamed(self) -> Bool {
  frame = @frame()
  (frame.blame.is_past_refusal and frame.is_doomed)
    or (not frame.is_live and frame.exits.last() is some(exit) and frame.is_blamed(exit))
}

fn Frame.is_blamed(self, exit: Exit) -> Bool {
  exit.line() is some(line) and @blame.is_blamed(line)
}
