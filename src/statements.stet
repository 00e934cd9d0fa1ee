part of checker

fn Checker.run_block(edit self, block: BlockId) {
  claim every request: Import {
    if is_sound(old self)
        and is_unguarded(old @frames)
        and opens_with((old self).outline(), block, request) {
      counts_here(self, request)
    }
  }

  var rest = @begin_block(block)
  spec outline = @outline()
  spec is_followed = is_sound(self) and is_unguarded(@frames)
  statements = copy @outline().blocks[block]
  for at, statement in statements {
    invariant carries_on(old self, self)
    invariant if is_followed
        and (every earlier in 0..at { is_import_or_docstring(outline, statements[earlier]) }) {
      is_unguarded(@frames)
    }

    invariant every done in 0..at {
      if is_followed
          and statements[done] is :load(request)
          and (every earlier in 0..done { is_import_or_docstring(outline, statements[earlier]) }) {
        counts_here(self, request)
      }
    }

    if not @frame().is_live { break }
    rest.start = at + 1
    @run(statement, edit rest)
  }

  @end_block(rest)
}

fn Checker.last_statement(self, block: BlockId) -> Statement? { @outline().blocks[block].last() }

fn Checker.run(edit self, statement: Statement, edit rest: Rest) {
  claim if is_sound(old self) and is_unguarded(old @frames) and statement is :load(request) {
    counts_here(self, request)
  }

  claim if is_unguarded(old @frames) and statement is :load(_) { is_unguarded(@frames) }
  claim if statement is :evaluate(id) and is_constant(old self, id) {
    identical(@frames, old @frames)
  }

  match statement {
    :evaluate(id) => _ = @evaluate(id)
    :assign(targets, id) => {
      value = @evaluate(id)
      for target in targets { @assign(target, value) }
    }
    :load(request) => @run_import(request)
    :branch(branch) => @run_branch(branch, edit rest)
    :repeat(body, binds, changes) => @run_loop(body, binds, changes)
    :attempt(attempt) => @run_attempt(attempt)
    :define(function) => _ = @define(function)
    :define_class(name, header, body) => @define_class(name, header, body)
    :give(ending) => {
      value = @evaluate(ending.value)
      if not @frame().is_live { return }
      if value.is_wording { @frame().blame.meet_wording() }
      @frame().returned
        .push(if @frame().blame.owes_to_system() { @chosen(value, :system) } else { value })
      @frame().returned_patched = @patched_on_return()
      if not @frame().is_doomed { @frame().may_return = true }
      @end_path(if @may_decline(ending) { :declined(ending.line) } else { :returned })
    }
    :throw(line, "SystemExit", id) => @quit(line, @evaluate(id))
    :throw(line, error, id) => {
      _ = @evaluate(id)
      @frame().hazards.otherwise.add(error)
      @end_path(:failed(line, error))
    }
    :jump => @end_path(:jumped)
    :rethrow => @end_path(:rethrown)
  }
}

fn Checker.assign(edit self, target: Target, value: Value) {
  match target {
    :variable(name) => @bind(name, value)
    :unpack(targets) => {
      var is_in_step = true
      for at, part in targets {
        if part is :rest(_) { is_in_step = false }
        @assign(part, if is_in_step { value.item(at) else unknown() } else { unknown() })
      }
    }
    :rest(part) => @assign(part, unknown())
    :attribute(owner, member) => @patch(@evaluate(owner), member)
    :other(id) => _ = @evaluate(id)
  }
}

// Returns the scope.
fn Checker.run_in_new_scope(edit self, body: BlockId, is_class: Bool) -> Size {
  outer = @frame().scope
  inner = @new_scope(outer, is_class)
  @frame().scope = inner
  @run_block(body)
  @frame().scope = outer
  inner
}

fn Checker.run_loop(edit self, body: BlockId, binds: [Text], changes: Changes) {
  @loosen(binds, changes)
  start = @save(binds)
  point = @point()
  @start_watch(binds)
  @run_block(body)
  @forget_exits(point, :jumped)
  var endings: List<Ending> = [start, Ending { ..@save(binds), is_live: true }]
  for (exit, ending) in @end_watch() {
    if exit == :jumped { endings.push(ending) }
  }

  @converge(binds, endings)
}
