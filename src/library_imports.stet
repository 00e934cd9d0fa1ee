// Imports of what isn't among the project's files: standard modules, and those of third parties.
part of checker

fn Checker.import_library(edit self, request: Import) {
  // No try excuses an unknown import.
  claim if is_unknown(@given(), request) { is_left_unread(old @frames, @nodes) }

  claim if is_unguarded(old @frames) { is_unguarded(@frames) }
  claim if is_unguarded(old @frames) and is_bad_library(@given(), request) {
    is_faulty(@nodes, @frame().body, @here(request.line)) or is_excused_import(old @frames, request)
  }

  if request.level > 0 { return @import_missing(request) }
  path = request.path.join(".")
  name = request.path[0]
  if not is_known_library(@project, @known, name) { @import_unfound(request.line, name) }
  is_there = @need_library(request)
  match request.member {
    none => if request.alias is some(alias) {
      @bind(alias, library(path).as_module())
    } else {
      @bind(name, library(name).as_module())
      for size in 2..=request.path.size { @module().submodules.add(request.path[..size].join(".")) }
    }
    some("*") => @add_starred([path])
    some(member) => {
      inner = member_path(path, member)
      if is_there { @need_member(request.line, inner, "ImportError") }
      @bind(request.alias else member, values.of_library(inner, @version, @system()))
    }
  }
}

// Returns whether the module that an import names may be there.
fn Checker.need_library(edit self, request: Import) -> Bool {
  claim if is_unguarded(old @frames) { is_unguarded(@frames) }
  claim if is_unguarded(old @frames)
      and (lacks_module(@known, @version, request.path) or row_rules_out(@given(), request)) {
    has_missing_module(@nodes, @frame().body.now, @here(request.line))
      or is_excused_import(old @frames, request)
  }

  name = request.path[0]
  whole_path = whole_path_of(request)
  presence = @presence(name, whole_path)
  if @frame().excused_imports.has(name)
      and (@has(:module(name)) == false or presence is :missing(_)) {
    @excuse_import()
    return false
  }

  if @may_be_absent(name) { @note_absence(name, presence) }
  if not @need_module(request.line, request.path) { return false }

  // Where the table rules out the submodule in `from a import b`, only its reason is given.
  if presence is :missing(_) and @has(:module(whole_path)) == false {
    return @need(request.line, :module(whole_path), "ModuleNotFoundError")
  }

  match presence {
    :there => {}
    :missing(shortfall) => @miss_module(request.line, shortfall)
    :unsure => if system_module(whole_path) is some(module) { @miss_on_some_systems(module) }
  }

  presence is not :missing(_)
}

fn whole_path_of(request: Import) -> Text {
  path = request.path.join(".")
  request.member.map(member => "{path}.{member}") else path
}

// A module with another name reaches its handler as a miss alone, so that the handler can tell.
fn Checker.note_absence(edit self, name: Str, presence: Presence) {
  claim if is_unguarded(old @frames) { is_unguarded(@frames) }

  if presence == :unsure and other_name(name) is none {
    @frame().hazards.otherwise.add("ModuleNotFoundError")
  } else if @setup is not none {
    @frame().hazards.by_version.add("ModuleNotFoundError")
  }
}

// Says whether a laptop may lack a top-level module for some reason other than its version.
fn Checker.may_be_absent(self, name: Str) -> Bool {
  not @known.dates(:module(name))
    and (not @project.standard_modules.has(name) or system_modules.has(name))
}

// A script may add any folder to sys.path, so a name is only taken for a third party's if the
// project has it nowhere.
fn Checker.import_unfound(edit self, line: Int, name: Str) {
  folders = @project.folders_holding(name)
  if folders.is_empty() {
    @unchecked.add(name)
  } else {
    options = folders.map(folder => "--lib {if folder.is_empty() { "." } else { folder }}")
    @leave_unread(line, "{name} may be local; try {options.join(" or ")}")
  }
}

// Only the outermost package that's missing is to blame.
fn Checker.need_module(edit self, line: Int, path: [Text]) -> Bool {
  claim if is_unguarded(old @frames) { is_unguarded(@frames) }
  claim if is_unguarded(old @frames) and lacks_module(@known, @version, path) {
    has_missing_module(@nodes, @frame().body.now, @here(line))
  }

  for size in 1..=path.size {
    if not @need(line, module_at(path, size), "ModuleNotFoundError") { return false }
  }

  true
}

fn module_at(path: [Text], size: Int) -> Feature { :module(path.first_items(size).join(".")) }
