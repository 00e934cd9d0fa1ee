// How a path ends: by a return, a jump, an exit or an error. refusals.stet decides which of those
// turn an image away.
part of checker

// How a path ended.
type Exit =
  | returned
  | declined(line: Int)  // The script's main printed something, and returned a constant.
  | jumped
  | caught(depth: Size)
  | rethrown
  | finished(line: Int)  // It exited, and not with a status that's known to be an error.
  | failed(line: Int, error: Text)

fn Exit.line(self) -> Int? {
  if self is :declined(line) | :finished(line) | :failed(line, _) { line } else { none }
}

// How a function that never returns, such as die(), ends its caller's path.
type Halt = finishing | failing(error: Text) | rethrowing

// A point in a walk, to ask what has happened since.
type Point {
  exits: Size = 0,
  returns: Size = 0,
  work: Int = 0,
  times_worded: Int = 0,
  may_return: Bool = false,
}

fn Checker.point(self) -> Point {
  frame = @frame()
  Point {
    exits: frame.exits.size,
    returns: frame.returned.size,
    work: frame.work,
    times_worded: frame.blame.times_worded,
    may_return: frame.may_return,
  }
}

// Says whether a return is main's, after printing. The walk, a glance and skipped.stet all ask
// this, and each then sees in its own way whether any of the calls did work as well.
fn Checker.may_decline(self, ending: Return) -> Bool {
  @module().loading.is_script and ending.after_calls.any(name => printers.has(name))
}

fn Checker.end_path(edit self, exit: Exit) {
  if not @frame().is_live { return }
  for at in 0..@frame().watches.size {
    watch = @frame().watches[at]
    ending = @save_in(watch.scope, watch.binds)
    @frame().watches[at].left.push((copy exit, ending))
  }

  @frame().exits.push(exit)
  @frame().is_live = false
}

// Drops the exits since the point that only led to the end of the statement that's just been
// walked.
fn Checker.forget_exits(edit self, point: Point, exit: Exit) {
  recent = @frame().exits.split_off(point.exits)
  @frame().exits.extend(recent.filter(other => other != exit))
}

// Returns none if the function that's been walked may return.
fn Checker.halt(self) -> Halt? {
  if @frame().is_live or not @frame().returned.is_empty() { return none }
  exits = @exits_since(Point {})
  if exits.any(exit => exit is not :failed(_, _) | :rethrown) { return :finishing }
  match exits.last() {
    some(:failed(_, error)) => :failing(error)
    some(:rethrown) => :rethrowing
    else => :finishing
  }
}
