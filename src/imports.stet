part of checker

type Module {
  file: Text,
  scope: Size,
  starred: List<Text> = [],  // The libraries that it has imported everything from.
}

// Returns the script's node in the graph.
fn Checker.run_script(edit self, file: Str) -> Size {
  scope = @new_scope(none)
  node = @new_node()
  @modules.push(Module { file, scope })
  @frames.push(Frame { module: @modules.size - 1, scope, node })
  @nodes[node].faults = verdicts.syntax_faults(file, @project.files[file].syntax, @known, @version)
  if @project.files[file].content is :refused(line, reason) {
    if @nodes[node].faults.is_empty() {
      @record(Fault { place: @place(line), cause: :unreadable(reason) })
    }
  } else {
    @set("__name__", Value { shape: values.text("__main__"), basis: :fixed })
    for name in copy @outline().shared_names { @set(name, unknown()) }
    @run_block(@outline().top)
  }

  _ = @frames.pop()
  @walk_closures()
  node
}

fn Checker.run_import(edit self, request: Import) {
  if request.level > 0 {
    return @bind(request.alias else request.member else "*", unknown())
  }

  path = request.path.join(".")
  if not request.is_standard and not @known.knows_path(request.path[0]) {
    @frame().hazards.otherwise.add("ModuleNotFoundError")  // It may not be installed.
  }

  is_there = @need_module(request.line, request.path)
  match request.member {
    none => if request.alias is some(alias) {
      @bind(alias, library(path))
    } else {
      @bind(request.path[0], library(request.path[0]))
    }
    some("*") => @module().starred.push(path)
    some(member) => {
      inner = member_path(path, member)
      if is_there { _ = @need(request.line, @feature_at(inner), "ImportError") }
      @bind(request.alias else member, values.of_library(inner, @version))
    }
  }
}

// Only the outermost package that's missing is to blame.
fn Checker.need_module(edit self, line: Int, path: [Text]) -> Bool {
  for size in 1..=path.size {
    if not @need(line, :module(path[..size].join(".")), "ModuleNotFoundError") { return false }
  }

  true
}
