// Scripts that stop on purpose. One that says "Python 3.8 is needed" and exits hasn't run, however
// politely it went.
part of checker

// How a path ended.
type Exit =
  | returned
  | declined(line: Int)  // The script's main printed something, and returned a constant.
  | jumped
  | caught(depth: Size)
  | rethrown
  | finished(line: Int)  // It exited, and not with a status that's known to be an error.
  | failed(line: Int, error: Text)

fn Exit.line(self) -> Int? {
  if self is :declined(line) | :finished(line) | :failed(line, _) { line } else { none }
}

// How a function that never returns, such as die(), ends its caller's path.
type Halt = finishing | failing(error: Text) | rethrowing

// A point in a walk, to ask what has happened since.
type Mark {
  exits: Size = 0,
  returns: Size = 0,
  work: Int = 0,
  wordings: Int = 0,
  may_return: Bool = false,
}

const exit_functions: List<Text> = ["sys.exit", "exit", "quit", "os._exit"]

// The last names of the calls that a script makes to apologize, which don't count as work.
const apologies: List<Text> = [
  "print", "write", "flush", "format", "input", "info", "warn", "warning", "error", "critical",
  "exit", "quit", "_exit", "python_version", "str", "repr", "map",
]

// Those of them that print.
const printers: List<Text> = [
  "print", "write", "input", "info", "warn", "warning", "error", "critical",
]

fn Checker.mark(self) -> Mark {
  frame = @frame()
  Mark {
    exits: frame.exits.size,
    returns: frame.returned.size,
    work: frame.work,
    wordings: frame.wordings,
    may_return: frame.may_return,
  }
}

// Whether those calls did any work as well is left to `surrender`, as it is for an exit.
fn Checker.may_decline(self, ending: Return) -> Bool {
  @module().loading.is_script and ending.after_calls.any(name => printers.has(name))
}

// Judges a return that isn't walked, so the methods of a text are only known by their names.
fn Checker.only_apologizes(self, ending: Return) -> Bool {
  @may_decline(ending)
    and ending.after_calls.all(name => apologies.has(name) or name is "join" | "split")
}

// Judges a block that isn't walked by its last statement. That only decides a refusal's wording.
fn Checker.plainly_gives_up(self, block: BlockId) -> Bool {
  match @last_statement(block) {
    some(:throw(_, _, _) | :rethrow) => true
    some(:give(ending)) => @only_apologizes(ending) or @is_plainly_nonzero(ending.value)
    some(:evaluate(id)) => @outline().expressions[id] is :call(call)
      and @called_name(id) is some("exit" | "quit" | "_exit" | "error")
      and call.arguments.all(argument => {
        @called_name(argument) is none | some("join" | "str" | "dedent" | "fill")
      })
    else => false
  }
}

// Returns none unless the expression is a call, and else any last name of what it calls.
fn Checker.called_name(self, id: ExprId) -> Str? {
  expressions = @outline().expressions
  :call(call) = expressions[id] else return none
  if expressions[call.callee] is :variable(_, name) | :attribute(_, _, name) { name } else { "" }
}

fn Checker.is_plainly_nonzero(self, id: ExprId) -> Bool {
  expressions = @outline().expressions
  match expressions[id] {
    :constant(:number(status)) => status != 0
    :attribute(_, _, member) if member.starts_with("EX_") => member != "EX_OK"
    :attribute(_, owner, member) => expressions[owner] is :variable(_, name)
      and @own_member(@look_up(name) else unknown(), member)?.shape == :nonzero
    else => false
  }
}

fn Checker.end_path(edit self, exit: Exit) {
  if not @frame().is_live { return }
  for at in 0..@frame().watches.size {
    watch = @frame().watches[at]
    ending = @save_in(watch.scope, watch.binds)
    @frame().watches[at].left.push((copy exit, ending))
  }

  @frame().exits.push(exit)
  @frame().is_live = false
}

// Drops the exits since the mark that only led to the end of the statement that's just been walked.
fn Checker.forget_exits(edit self, mark: Mark, exit: Exit) {
  recent = @frame().exits.split_off(mark.exits)
  @frame().exits.extend(recent.filter(other => other != exit))
}

fn Checker.quit(edit self, line: Int, status: Value, error: Str = "SystemExit") {
  is_error = status.is_error_status()
  if status.is_wording { @frame().wordings += 1 }
  if is_error and status.basis.is_checked() {
    if @frame().is_excused() or (@frame().is_avoidable and status.is_wording) {
      _ = @frame().reason_for_stop(line, status.basis)
    } else {
      @throw_stop(line, error, status.basis)
      @frame().blamed.add(line)
    }
  }

  @end_path(if is_error { :failed(line, error) } else { :finished(line) })
}

fn Checker.throw_stop(edit self, line: Int, error: Str, check: Basis) {
  basis = @frame().reason_for_stop(line, check)
  @frame().hazards.add_checked(error, basis)
  @raise(line, :stops(basis == :system), error)
}

fn Frame.is_blamed(self, exit: Exit) -> Bool { exit.line() is some(line) and @blamed.has(line) }

// Says whether the body stops at a refusal that a fault already stands for.
fn Checker.ends_blamed(self) -> Bool {
  frame = @frame()
  (frame.is_past_exit and frame.is_doomed)
    or (not frame.is_live and frame.exits.last() is some(exit) and frame.is_blamed(exit))
}

// Leaves out the earlier exits that have been blamed. A mark may lift those, so they have no say in
// whether the last one is a refusal.
fn Checker.exits_since(self, mark: Mark) -> List<Exit> {
  frame = @frame()
  exits = frame.exits[mark.exits..]
  exits.filter(exit => exit == exits.last() or not frame.is_blamed(exit))
}

// Returns the last exit, if every path since the mark has given up. A clean exit is giving up only
// if nothing was done but to apologize. A fault that's caught on the way doesn't excuse the end.
fn Checker.surrender(self, mark: Mark) -> Exit? {
  if @frame().is_live { return none }
  exits = @exits_since(mark)
  is_idle = @frame().work == mark.work
  gave_up = exits.all(exit => {
    exit is :failed(_, _) | :rethrown | :caught(_)
      or (is_idle and exit is :finished(_) | :declined(_))
  })

  if gave_up and exits.last() is not some(:caught(_)) { exits.last() } else { none }
}

// A check chose the code since the mark. If that gave up, any return in it is now an exit.
fn Checker.judge_ending(edit self, mark: Mark, basis: Basis) -> Exit? {
  exit = @surrender(mark) else {
    @note_returned_refusal(mark, basis)
    return none
  }

  @frame().returned.truncate(mark.returns)
  @frame().may_return = mark.may_return
  lines = @frame().exits[mark.exits..].filter_map(ended => ended.line())
  @frame().blamed.extend(lines)
  exit
}

// A check chose the code since the mark, so it's at fault if that code gave up. The last exit takes
// the blame, and if staff have vouched for that, so does the one before it.
fn Checker.blame_surrender(edit self, mark: Mark, basis: Basis) {
  if @frame().is_live { return }
  exits = @exits_since(mark)
  if @frame().is_excused() {
    // A check further out may still blame it.
    if @surrender(mark)?.line() is some(line) { _ = @frame().reason_for_stop(line, basis) }
    return
  }

  has_inner_check = @ends_blamed()
  if @judge_ending(mark, basis) is none { return }
  for exit in reverse exits {
    line = exit.line() else return
    @frame().is_live = true
    @throw_stop(line, if exit is :failed(_, raised) { raised } else { "SystemExit" }, basis)
    @frame().is_live = false
    if has_inner_check or not @project.files[@file()].marked_lines.has(line) { return }
  }
}

// A check chose the code since the mark. If that could only return an error status, it's a
// refusal for any caller that exits with it.
fn Checker.note_returned_refusal(edit self, mark: Mark, basis: Basis) {
  edit frame = @frame()
  reason = if frame.owes_to_system() { Basis.system } else { basis }
  statuses = frame.returned[mark.returns..]
  if frame.is_live or statuses.is_empty() { return }
  if not statuses.all(status => status.is_error_status()) { return }
  frame.refusal = frame.refusal else reason
  if frame.wording is none { frame.has_other_refusal = true }
}

// Returns none if the function that's been walked may return.
fn Checker.halt(self) -> Halt? {
  if @frame().is_live or not @frame().returned.is_empty() { return none }
  exits = @exits_since(Mark {})
  if exits.any(exit => exit is not :failed(_, _) | :rethrown) { return :finishing }
  match exits.last() {
    some(:failed(_, error)) => :failing(error)
    some(:rethrown) => :rethrowing
    else => :finishing
  }
}
