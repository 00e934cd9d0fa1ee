// A try is no guard for a marked import if its failure always ends the script with an error. This
// follows such a failure out through the handlers that Python would run, whether or not the walk
// takes them for fallbacks.
part of checker

// What a line raises on this image, or what a handler has raised in its stead.
type Failure { line: Int, error: Text }

fn Checker.note_failure(edit self, line: Int, error: Str) {
  claim if is_unguarded(old @frames) { is_unguarded(@frames) }

  if @frame().is_live { @frame().failures.add(Failure { line, error }) }
}

// Takes the failures in a try statement's body, and notes those that come out of the statement.
fn Checker.pass_on(edit self, attempt: Attempt, failures: Set<Failure>) {
  for failure in failures {
    if not @outline().has_top_level_import(failure.line) { continue }
    errors = @errors_after(attempt, failure.error) else {
      @frame().survived.add(failure.line)
      continue
    }

    for error in errors { @frame().failures.add(Failure { line: failure.line, error }) }
  }
}

// Returns none if the script may go on, or exit cleanly.
fn Checker.errors_after(edit self, attempt: Attempt, error: Str) -> List<Text>? {
  var errors = List<Text>()
  for handler in attempt.handlers {
    if not handler.may_catch(error) { continue }
    for exit in try @try_out(handler.body) {
      errors.push(match exit {
        :failed(_, raised) => raised
        :rethrown => error
        else => return none
      })
    }

    if handler.catches(error) { return errors }
  }

  errors + [error]
}

// Walks a block without counting it. Returns how its paths end, unless one of them goes on.
fn Checker.try_out(edit self, block: BlockId) -> List<Exit>? {
  module = @frame().module
  scope = @new_scope(@frame().scope)
  body = @new_body()
  @frames.push(Frame { module, scope, body })
  @run_block(block)
  exits: List<Exit>? = if @frame().is_live { none } else { copy @frame().exits }
  _ = @finish_frame()
  exits
}

// At the end of a top level, notes the marked imports that it can't get past.
fn Checker.settle_failures(edit self) {
  for failure in copy @frame().failures {
    line = failure.line
    if not @outline().has_top_level_import(line) or @frame().survived.has(line) { continue }
    node = @frame().body.now
    @nodes[node].fatal_lines.add(line)
    @module().fatal_errors.add(failure.error)
  }
}
