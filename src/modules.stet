// The project's own files as modules, and the walk of each one's top level.
part of checker

// A file's imports depend on the folder of the script that's running, and its code may depend on
// whether it's that script.
type Loading { location: Location, script_folder: Text, is_script: Bool = false }

fn script_loading(file: Str) -> Loading {
  Loading { location: Location { file }, script_folder: projects.folder_of(file), is_script: true }
}

type Module {
  loading: Loading,
  scope: Size,
  summary: Summary,
  is_being_walked: Bool = false,
  starred: List<Text> = [],          // The libraries that it has imported everything from.
  maybe_patched: Set<Text> = Set(),  // What it has assigned to in a library or folder, on any path.
  // For each list of patches, how many closures there were at the last call that may have had only
  // those.
  possible_calls: Map<List<Text>, Size> = Map(),
  submodules: Set<Text> = Set(),  // "import a.b.c" shows that a.b and a.b.c are modules.
  methods: Map<Text, Later> = Map(),
  imports: Map<Size, Int> = Map(),  // The modules that it may import, each with a line that does.
  lendable: List<Definition> = [],  // Its functions that only count where they're called.
  left_to_callers: List<Definition> = [],  // Those that only count where a call isn't followed.
  fatal_errors: Set<Text> = Set(),  // What it raises for the marked imports that it can't get past.
}

// Walks a module's top level, the first time that it's asked for. In a cycle of imports, the
// second request gets a module that's only partly walked, but whose nodes are filled in later.
fn Checker.load(edit self, loading: Loading) -> Size {
  claim if is_sound(old self) {
    result < @modules.size and @modules[result].loading == loading
  }

  claim identical(@frames, old @frames)

  if @loaded.get(loading) is some(earlier) { return earlier }
  module = @modules.size
  scope = @new_scope(none)
  body = @new_body()
  spec before = self
  has_file = loading.location.file is not none
  @loaded[loading] = module
  @modules.push(Module { loading, scope, summary: Summary { body }, is_being_walked: has_file })
  prove keeps_bodies(before.modules, @modules)
  prove if is_sound(before) { is_sound(self) }
  if not has_file { return module }

  summary = @walk_file(Frame { module, scope, body })
  spec walked = self
  prove @modules[module].loading == loading and @modules[module].summary.body == body
  @modules[module].summary = summary
  @modules[module].is_being_walked = false
  prove keeps_modules(before.modules, @modules)
  prove if is_sound(before) { is_sound(self) } by {
    a_walk_ends(@given(), @nodes, walked.modules, @modules, module)
  }

  @close_cycle(module)
  module
}

fn Checker.walk_file(edit self, take frame: Frame) -> Summary {
  proved require frame.is_live and frame.guards.is_empty() and frame.excused_imports.is_empty()
  claim identical(@frames, old @frames) and result.body == frame.body
  claim if (old @modules).get(frame.module)?.loading.location.file is some(file) {
    has_own_faults(@given(), @nodes, file, frame.body)
  }

  claim if is_sound(old self) and (old @modules).get(frame.module) is some(module) {
    counts_opening_imports(@given(), @nodes, @modules, module.loading, frame.body)
  }

  @frames.push(frame)
  @compile()
  if @project.files[@file()].content is :understood(_) { @run_top_level() }
  @finish_frame()
}

// Python refuses a file with new syntax before it runs any of it, so nothing in it is a guard.
fn Checker.compile(edit self) {
  proved require is_unguarded(@frames)
  claim is_unguarded(@frames)
  claim has_own_faults(@given(), @nodes, (old self).file(), @frame().body)

  // No try around an import excuses a file that couldn't be read, unless it surely has new syntax.
  claim if is_refused(@project, (old self).file()) {
    is_left_unread(old @frames, @nodes)
      or any use: Use { is_new_syntax(@given(), (old self).file(), use) }
  }

  file = copy @file()
  faults = verdicts.syntax_faults(file, @project.files[file].syntax, @known, @version)
  @frame().hazards.by_version.add("SyntaxError")
  for at, fault in faults {
    invariant every earlier in 0..at { is_recorded(self, :fault(faults[earlier])) }

    @throw(:fault(fault), ["SyntaxError"], is_certain: true)
  }

  if faults.is_empty() and @project.files[file].content is :refused(line, reason) {
    @leave_unread(line, reason)
  }
}

fn Checker.run_top_level(edit self) {
  proved require is_unguarded(@frames) and @frame().excused_imports.is_empty()
  claim if is_sound(old self) {
    counts_opening_imports(@given(), @nodes, @modules, @module().loading, @frame().body)
  }

  name = if @module().loading.is_script { "__main__" } else { "imported" }
  @set("__name__", Value { shape: values.text(name), basis: :fixed })
  for shared_name in copy @outline().shared_names { @set(shared_name, values.blank()) }
  @run_block(@outline().top)
  @note_possible_calls()
  @settle_failures()
  @blame_last_exit()
}
