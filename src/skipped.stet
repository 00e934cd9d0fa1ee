// Judges the side of a check that the image skips, by how its last statement is spelled.
//
// glances.stet also asks whether code that isn't walked gives up. The two can't be one, since
// answers depend on how they differ, as skipped.tests shows:
// - A glance lifts a FAIL, so it has to be sure. It reads every statement, looks names up and
//   follows calls. It accepts `die("no")`, and not `work(); sys.exit(1)` or `sys.exit(0)`.
// - `plainly_gives_up` only picks between "a system check" and "a version check" in the report. It
//   asks whether other systems stop too, however they do it, and follows no call. So it answers the
//   other way for all three, and even accepts `log.error("no")`, which is spelled as a parser's is.
part of checker

// If the skipped side of a system check does, the check has no part in a refusal's reason.
fn Checker.plainly_gives_up(self, block: BlockId) -> Bool {
  match @last_statement(block) {
    some(:throw(_, _, _) | :rethrow) => true
    some(:give(ending)) => @only_apologizes(ending) or @is_plainly_nonzero(ending.value)
    some(:evaluate(id)) => @is_plainly_exit(id)
    else => false
  }
}

// Any call in its arguments has to make a text, or it may be handing the job to another program.
fn Checker.is_plainly_exit(self, id: ExprId) -> Bool {
  @outline().expressions[id] is :call(call)
    and @called_name(id) is some(name)
    and (exit_names.has(name) or parser_exits.has(name))
    and call.arguments.filter_map(part => @called_name(part)).all(inner => text_names.has(inner))
}

// Returns none unless the expression is a call, and else any last name of what it calls.
fn Checker.called_name(self, id: ExprId) -> Str? {
  expressions = @outline().expressions
  :call(call) = expressions[id] else return none
  if expressions[call.callee] is :variable(_, name) | :attribute(_, _, name) { name } else { "" }
}

// Unlike Value.is_error_status, this leaves out a text, which may be an ordinary result.
fn Checker.is_plainly_nonzero(self, id: ExprId) -> Bool {
  expressions = @outline().expressions
  match expressions[id] {
    :constant(:number(status)) => status != 0
    :attribute(_, _, member) if values.os_status(member) is some(status) => status.is_error_status()
    :attribute(_, owner, member) => expressions[owner] is :variable(_, name)
      and @own_member(@look_up(name) else unknown(), member)?.shape == :nonzero
    else => false
  }
}

// An exit isn't taken for raising.
fn Checker.ends_by_raising(self, block: BlockId) -> Bool {
  last = @last_statement(block)
  last is some(:rethrow) or (last is some(:throw(_, error, _)) and error != "SystemExit")
}

// A return of main's that counts as an exit isn't taken for one.
fn Checker.ends_by_returning(self, block: BlockId) -> Bool {
  @last_statement(block) is some(:give(ending)) and not @only_apologizes(ending)
}

// The walk tells an apology from work by counting calls as it makes them. Here the names that the
// parser has listed stand in for that, so the methods of a text are only known by their names.
fn Checker.only_apologizes(self, ending: Return) -> Bool {
  @may_decline(ending)
    and ending.after_calls.all(name => apologies.has(name) or text_methods.has(name))
}
