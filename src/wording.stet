// A check that only picks the wording of an error turns no image away, so long as the script can
// avoid that error.
part of checker

// Walks a block that the script can avoid on this image.
fn Checker.run_avoidable(edit self, block: BlockId) {
  if @frame().blame.is_avoidable { return @run_block(block) }
  point = @point()
  @frame().blame.begin_avoidable()
  @run_block(block)
  @end_avoidable(point)
}

// Leaves code that the script can avoid. The exit that gets a status from there may be outside it,
// so that status forgets the checks which only worded it.
fn Checker.end_avoidable(edit self, point: Point) {
  edit frame = @frame()
  frame.blame.end_avoidable()
  if not frame.returns_status { return }
  for edit status in frame.returned[point.returns..] {
    if status.is_wording { status.basis = :written }
  }
}

// Says whether every path since the point has ended in an error.
fn Checker.has_only_failed(self, point: Point) -> Bool {
  frame = @frame()
  not frame.is_live
    and frame.exits[point.exits..].all(exit => exit is not :finished(_) | :jumped | :caught(_))
    and frame.returned[point.returns..].all(
      value => frame.returns_status and value.is_error_status()
    )
}

// A return needn't be giving up. Beside an exit, or as main's, it only is if it goes to sys.exit.
fn Checker.only_gives_up(self, glance: Glance) -> Bool {
  if glance.is_live or not glance.only_prints() { return false }
  status = glance.returned else return true
  status.is_always_error()
    and (@frame().returns_status or (glance.exits.is_empty() and not glance.has_declined))
}

// Looks at a check that the image decides, before it's walked. Returns the variables
// for which it only picks among errors.
fn Checker.look_for_wording(
  edit self,
  branch: Branch,
  edit rest: Rest,
  checks_before: Checks,
) -> Set<Text> {
  var glance = @new_glance()
  @glance_at(edit glance, :branch(branch))
  only_picks = glance.only_prints() and (glance.returned?.is_always_error() else true)
  worded = branch.binds.filter(name => only_picks and glance.names[name].is_always_error())
  is_harmless = only_picks and glance.returned is none
  if not @frame().blame.is_in_wording() and @gives_up_by_end(glance, edit rest) {
    returns_before = @frame().returned.size
    @frame().blame.begin_wording(Wording { returns_before, checks_before })
  }

  if not @frame().blame.is_in_wording() and not is_harmless { @frame().blame.note_other_check() }
  Set.of(worded)
}

// Carries a glance on through the rest of its block.
fn Checker.gives_up_by_end(self, take glance: Glance, edit rest: Rest) -> Bool {
  var at = rest.start
  statements = @outline().blocks[rest.block]
  while at >= rest.useless_before
      and at < statements.size
      and glance.is_live
      and glance.only_prints() {
    @glance_at(edit glance, statements[at])
    at += 1
  }

  if glance.is_live or not glance.only_prints() {
    rest.useless_before = max(rest.useless_before, at)
  }

  @only_gives_up(glance)
}

// A check that's let off leaves no trace, apart from its say in what was returned.
fn Checker.end_wording(edit self) {
  edit frame = @frame()
  basis = frame.blame.checks.last else :version
  wording = frame.blame.end_wording() else return
  for edit status in frame.returned[wording.returns_before..] {
    status.is_wording = true
    if frame.blame.is_avoidable { status.basis = values.firmer(status.basis, basis) }
  }
}

// Takes the value of an `and`, an `or` or a conditional expression.
fn Checker.as_picked(self, id: ExprId, value: Value) -> Value {
  if not value.basis.is_checked() or not value.is_error_status() { return value }
  var glance = @new_glance()
  is_wording = @glimpse(edit glance, id).is_always_error() and glance.only_prints()
  Value { ..value, is_wording }
}

// Says whether checks have only picked among the errors that a function returns.
fn Frame.returns_wording(self, is_refusal: Bool) -> Bool {
  @blame.has_only_worded(is_refusal)
    and @returned.any(value => value.is_wording)
    and @returned.all(value => value.is_always_error() or not value.is_error_status())
}

// A function may do nothing but give up, in words that a check picks. Its callers decide whether
// that can be avoided, so it only counts by itself where a call isn't followed. Returns none for
// any other function, and else its body without that exit.
fn Checker.leave_to_callers(
  edit self,
  visit: Visit,
  invocation: Invocation,
  summary: Summary,
) -> Body? {
  gives_up = summary.blame.has_refused and summary.halt is some(:failing(_) | :rethrowing)
  if not gives_up or not summary.blame.has_wording { return none }
  closure = copy @closures[visit.closure]
  function = copy @function_of(closure)
  has_hidden_callers = function.is_decorated
    or function.is_lazy
    or function.name.ends_with("__")
    or function.name == "<lambda>"
    or @outline_of(closure.module).is_dynamic()
  if has_hidden_callers or not closure.counts_uncalled { return none }
  avoided = @walk_function(Invocation { ..invocation, is_avoidable: true })
  if avoided.blame.has_refused { return none }
  nodes = @new_later()
  @fill_with(nodes, visit.place, summary.body)
  @add_left_to_callers(closure.module, Definition {
    name: function.name,
    line: function.line,
    nodes,
  })

  avoided.body
}

fn Checker.add_left_to_callers(edit self, module: Size, definition: Definition) {
  @modules[module].left_to_callers.push(definition)
}
