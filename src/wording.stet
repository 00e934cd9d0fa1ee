// A check that only picks the wording of an error turns no image away, so long as the script can
// avoid that error.
part of checker

// A check whose every side ends in an error. It lasts to the end of the check's block, as that may
// stand for a missing else.
type Wording { mark: Mark, checks: Checks }

// A frame's last_check and passed_check.
type Checks { last: Basis?, passed: Basis? }

fn Frame.checks(self) -> Checks { Checks { last: @last_check, passed: @passed_check } }

// Says whether the walk is where a check only words an error that the script can avoid.
fn Frame.is_excused(self) -> Bool { @is_avoidable and @wording is not none }

// Each check around a refusal blames it in turn, and the innermost settles the reason.
fn Frame.reason_for_stop(edit self, line: Int, check: Basis) -> Basis {
  reason = if @owes_to_system() { Basis.system } else { check }
  @stops.get_or_insert(line, reason)
}

// Starts on code that the script may be able to avoid. Returns what to put back after.
fn Checker.go_aside(edit self, is_avoidable: Bool) -> Bool {
  was_avoidable = @frame().is_avoidable
  if is_avoidable { @frame().is_avoidable = true }
  was_avoidable
}

// For an `if` that the image doesn't decide. `while True` is no way around an error, and nor is a
// condition that only chooses between errors.
fn Checker.can_avoid(self, branch: Branch) -> Bool {
  if @frame().is_avoidable { return true }
  if @outline().expressions[branch.condition] is :constant(_) { return false }
  if @outline().blocks[branch.no].is_empty() { return true }
  var glance = @new_glance()
  @glance_at(edit glance, :branch(branch))
  not @only_gives_up(glance)
}

// Says whether the try's body, walked since the mark, is sure to fail in a way that this catches.
fn Checker.is_sure_to_run(self, handler: Handler, mark: Mark, was_doomed: Bool) -> Bool {
  frame = @frame()
  if frame.is_live {
    return frame.is_doomed and not was_doomed and handler.is_broad()
  }

  exits = frame.exits[mark.exits..]
  not exits.is_empty() and exits.all(exit => exit is :failed(_, error) and handler.catches(error))
}

// A return needn't be giving up. Beside an exit, or as main's, it only is if it goes to sys.exit.
fn Checker.only_gives_up(self, glance: Glance) -> Bool {
  if glance.is_live or not glance.only_prints() { return false }
  status = glance.returned else return true
  status.is_always_error()
    and (@frame().returns_status or (glance.exits.is_empty() and not glance.has_declined))
}

// Looks at a check that the image decides, before it's walked. `checks` are those before it.
fn Checker.start_wording(edit self, branch: Branch, edit rest: Rest, checks: Checks) {
  if @frame().wording is not none { return }
  var glance = @new_glance()
  @glance_at(edit glance, :branch(branch))
  var at = rest.start
  statements = @outline().blocks[rest.block]
  while at >= rest.useless_before
      and at < statements.size
      and glance.is_live
      and glance.only_prints() {
    @glance_at(edit glance, statements[at])
    at += 1
  }

  if @only_gives_up(glance) {
    @frame().wording = Wording { mark: @mark(), checks }
  } else if glance.is_live or not glance.only_prints() {
    rest.useless_before = max(rest.useless_before, at)
  }
}

// What follows a statement in its block. Once a glance has found that the block doesn't give up
// before some statement, later checks needn't look again, which would take quadratic time.
type Rest { block: BlockId, start: Size = 0, useless_before: Size = 0 }

// A check that's excused leaves no trace, apart from its say in what was returned.
fn Checker.end_wording(edit self) {
  edit frame = @frame()
  wording = frame.wording.take() else return
  if not frame.is_avoidable { return }
  basis = frame.last_check else :version
  for edit status in frame.returned[wording.mark.returns..] {
    status.basis = values.firmer(status.basis, basis)
  }

  frame.last_check = wording.checks.last
  frame.passed_check = wording.checks.passed
}
