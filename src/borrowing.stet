// A function that its own file calls only counts at those calls. But another file may reach it by
// its name alone, as in `step.main()` or `job._run()`, with no telling what it's read from.
part of checker

type Definition { name: Text, line: Int, nodes: Later }

// Notes that the code reads this name from a value that may be anything.
fn Checker.borrow(edit self, name: Str) {
  if not @frame().may_go_on() { return }
  module = @frame().module
  @borrowers.get_or_insert(name, Set()).add(module)
}

// Notes that a function by this name may be called in a way that isn't followed.
fn Checker.lose_track(edit self, name: Str) {
  if not @frame().may_go_on() { return }
  module = @frame().module
  @blind_callers.get_or_insert(name, Set()).add(module)
}

// Links to each function whose name is borrowed by another of the script's files. The links are the
// script's own, since other scripts use the same helpers with other files.
fn Checker.link_borrowed(edit self, script: Size, start: Size) {
  program = @trace_imports(script, start)
  for owner, node in program {
    for definition in copy @modules[owner].lendable {
      users = @borrowers.get(definition.name) else continue
      if users.any(user => user != owner and program.has(user)) {
        @link_definition(node, owner, definition)
      }
    }

    for definition in copy @modules[owner].left_to_callers {
      users = @blind_callers.get(definition.name) else continue
      if users.any(user => program.has(user)) { @link_definition(node, owner, definition) }
    }
  }
}

fn Checker.link_definition(edit self, from: Size, owner: Size, definition: Definition) {
  @add_link(from, Place { file: @file_of(owner), line: definition.line }, definition.nodes.whole)
}

// Returns a node for each module that the script may import, with links along the imports.
fn Checker.trace_imports(edit self, script: Size, start: Size) -> Map<Size, Size> {
  var program = Map.of_pairs([(script, start)]), waiting = Deque<Size>()
  waiting.push_back(script)
  while waiting.pop_front() is some(importer) {
    for module, line in copy @modules[importer].imports {
      if program.has(module) { continue }
      node = @new_node()
      @add_link(program[importer], Place { file: @file_of(importer), line }, node)
      program[module] = node
      waiting.push_back(module)
    }
  }

  program
}
