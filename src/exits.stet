// How a path ends: by a return, a jump, an exit or an error. refusals.stet decides which of those
// turn an image away.
part of checker

// How a path ended.
type Exit =
  | returned
  | declined(line: Int)  // The script's main printed something, and returned a constant.
  | jumped
  | caught(depth: Size)
  | rethrown
  | finished(line: Int)  // It exited, and not with a status that's known to be an error.
  | failed(line: Int, error: Text)

fn Exit.line(self) -> Int? {
  if self is :declined(line) | :finished(line) | :failed(line, _) { line } else { none }
}

// How a function that never returns, such as die(), ends its caller's path.
type Halt = finishing | failing(error: Text) | rethrowing

// A point in a walk, to ask what has happened since.
type Mark {
  exits: Size = 0,
  returns: Size = 0,
  work: Int = 0,
  times_worded: Int = 0,
  may_return: Bool = false,
}

fn Checker.mark(self) -> Mark {
  frame = @frame()
  Mark {
    exits: frame.exits.size,
    returns: frame.returned.size,
    work: frame.work,
    times_worded: frame.blame.times_worded,
    may_return: frame.may_return,
  }
}

// Whether those calls did any work as well is left to `surrender`, as it is for an exit.
fn Checker.may_decline(self, ending: Return) -> Bool {
  @module().loading.is_script and ending.after_calls.any(name => printers.has(name))
}

// Judges a return that isn't walked, so the methods of a text are only known by their names.
fn Checker.only_apologizes(self, ending: Return) -> Bool {
  @may_decline(ending)
    and ending.after_calls.all(name => apologies.has(name) or text_methods.has(name))
}

// An exit isn't taken for raising.
fn Checker.ends_by_raising(self, block: BlockId) -> Bool {
  last = @last_statement(block)
  last is some(:rethrow) or (last is some(:throw(_, error, _)) and error != "SystemExit")
}

// A return of main's that counts as an exit isn't taken for one.
fn Checker.ends_by_returning(self, block: BlockId) -> Bool {
  @last_statement(block) is some(:give(ending)) and not @only_apologizes(ending)
}

// Judges a block that isn't walked by its last statement. That only decides a refusal's wording.
fn Checker.plainly_gives_up(self, block: BlockId) -> Bool {
  match @last_statement(block) {
    some(:throw(_, _, _) | :rethrow) => true
    some(:give(ending)) => @only_apologizes(ending) or @is_plainly_nonzero(ending.value)
    some(:evaluate(id)) => @is_plainly_exit(id)
    else => false
  }
}

// Any call in its arguments has to make a text, or it may be handing the job to another program.
fn Checker.is_plainly_exit(self, id: ExprId) -> Bool {
  @outline().expressions[id] is :call(call)
    and @called_name(id) is some(name)
    and (exit_names.has(name) or parser_exits.has(name))
    and call.arguments.filter_map(part => @called_name(part)).all(inner => text_names.has(inner))
}

// Returns none unless the expression is a call, and else any last name of what it calls.
fn Checker.called_name(self, id: ExprId) -> Str? {
  expressions = @outline().expressions
  :call(call) = expressions[id] else return none
  if expressions[call.callee] is :variable(_, name) | :attribute(_, _, name) { name } else { "" }
}

fn Checker.is_plainly_nonzero(self, id: ExprId) -> Bool {
  expressions = @outline().expressions
  match expressions[id] {
    :constant(:number(status)) => status != 0
    :attribute(_, _, member) if values.os_status(member) is some(status) => status.is_error_status()
    :attribute(_, owner, member) => expressions[owner] is :variable(_, name)
      and @own_member(@look_up(name) else unknown(), member)?.shape == :nonzero
    else => false
  }
}

fn Checker.end_path(edit self, exit: Exit) {
  if not @frame().is_live { return }
  for at in 0..@frame().watches.size {
    watch = @frame().watches[at]
    ending = @save_in(watch.scope, watch.binds)
    @frame().watches[at].left.push((copy exit, ending))
  }

  @frame().exits.push(exit)
  @frame().is_live = false
}

// Drops the exits since the mark that only led to the end of the statement that's just been walked.
fn Checker.forget_exits(edit self, mark: Mark, exit: Exit) {
  recent = @frame().exits.split_off(mark.exits)
  @frame().exits.extend(recent.filter(other => other != exit))
}

// Returns none if the function that's been walked may return.
fn Checker.halt(self) -> Halt? {
  if @frame().is_live or not @frame().returned.is_empty() { return none }
  exits = @exits_since(Mark {})
  if exits.any(exit => exit is not :failed(_, _) | :rethrown) { return :finishing }
  match exits.last() {
    some(:failed(_, error)) => :failing(error)
    some(:rethrown) => :rethrowing
    else => :finishing
  }
}
