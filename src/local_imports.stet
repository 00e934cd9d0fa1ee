// Imports of the project's own files, and the names that are read from them.
part of checker

// Python gives these to every package, even to a folder with no __init__.py.
const package_attributes: List<Text> = [
  "__annotations__", "__class__", "__delattr__", "__dict__", "__dir__", "__doc__", "__eq__",
  "__file__", "__format__", "__getattribute__", "__hash__", "__init__", "__loader__", "__name__",
  "__ne__", "__package__", "__path__", "__repr__", "__setattr__", "__sizeof__", "__spec__",
  "__str__",
]

fn Checker.import_local(edit self, request: Import, top: Location) {
  claim if is_unguarded(old @frames) { is_unguarded(@frames) }
  claim if is_sound(old self) and is_unguarded(old @frames) {
    links_path(self, request.line, top, inner_names(request))
  }

  first = @enter_module(request.line, top)
  last = @enter_path(request.line, first, inner_names(request)) else return @import_missing(request)
  @bind_local(request, first, last)
}

// The names of the submodules that an import goes through, below where it starts.
fn inner_names(request: Import) -> [Text] {
  if request.level > 0 {
    request.path
  } else {
    request.path.last_items(max(request.path.size - 1, 0))
  }
}

fn Checker.enter_module(edit self, line: Int, location: Location) -> Size {
  claim if is_unguarded(old @frames) { is_unguarded(@frames) }
  claim if is_sound(old self) {
    result < @modules.size and @modules[result].loading.location == location
  }

  claim if is_sound(old self) and is_unguarded(old @frames) { links_here(self, line, location) }

  module = @load(Loading { location, script_folder: @module().loading.script_folder })
  @frame().hazards.by_version.add("ModuleNotFoundError")

  if @frame().may_go_on() { _ = @module().imports.get_or_insert(module, line) }
  if @frame().is_live and not @frame().is_doomed { @reenter_cycle(module) }

  // A package always starts before its own modules, so their imports of it can't change the order.
  if @modules[module].is_being_walked and not location.holds(@file()) {
    @frame().unfinished.add(module)
  }

  for error in copy @modules[module].fatal_errors { @note_failure(line, error) }
  @enter(line, copy @modules[module].summary)
  module
}

// Returns the last of the modules, unless one is missing.
fn Checker.enter_path(edit self, line: Int, first: Size, names: [Text]) -> Size? {
  claim if is_unguarded(old @frames) { is_unguarded(@frames) }
  claim if is_sound(old self)
      and is_unguarded(old @frames)
      and (old @modules).get(first) is some(top) {
    every depth in 1..=names.size {
      if descend(@project, top.loading.location, names, depth) is some(location) {
        links_here(self, line, location)
      }
    }
  }

  spec is_followed = is_sound(self) and is_unguarded(@frames) and first < @modules.size
  spec top = (old @modules).get(first)?.loading.location else Location { file: none }
  var last = first
  for at, name in names {
    invariant if is_followed {
      last < @modules.size and descend(@project, top, names, at) == @modules[last].loading.location
    }

    last = @enter_submodule(line, last, name) else {
      proof if is_followed {
        nothing_is_below_a_missing_module(@project, top, names, at + 1)
      }

      return none
    }
  }

  last
}

fn Checker.enter_submodule(edit self, line: Int, parent: Size, name: Str) -> Size? {
  claim if is_unguarded(old @frames) { is_unguarded(@frames) }
  claim if is_sound(old self)
      and is_unguarded(old @frames)
      and (old @modules).get(parent) is some(package) {
    if @project.find(package.loading.location.folders, name) is some(location) {
      result is some(module)
        and module < @modules.size
        and @modules[module].loading.location == location
        and links_here(self, line, location)
    } else {
      result is none
    }
  }

  location = try @project.find(@modules[parent].loading.location.folders, name)
  module = @enter_module(line, location)
  scope = @modules[parent].scope
  if not @scopes[scope].names.has(name) { @scopes[scope].names[name] = values.module(module) }
  module
}

fn Checker.bind_local(edit self, request: Import, first: Size, last: Size) {
  claim if is_unguarded(old @frames) { is_unguarded(@frames) }

  match request.member {
    none => if request.alias is some(alias) {
      @bind(alias, values.module(last))
    } else {
      @bind(request.path[0], values.module(first))
    }
    some("*") => @import_everything(request.line, last)
    some(member) => {
      value = @import_member(request.line, last, member, "ImportError")
      if @lacks_source(last, member) {
        name = spelling_of(Import { ..request, path: request.path + [member] })
        @miss_source(request.line, name, "ImportError")
      }

      @bind(request.alias else member, value)
    }
  }
}

// Python imports a submodule unless the package has something else by that name. Finding the module
// itself there proves nothing, since another script or a guarded import may have left it.
fn Checker.import_member(edit self, line: Int, package: Size, member: Str, error: Str) -> Value {
  claim if is_unguarded(old @frames) { is_unguarded(@frames) }

  existing = copy @scopes[@modules[package].scope].names.get(member) else values.undefined()
  is_unbound = existing.shape == :undefined
  if is_unbound or existing.references().any(reference => reference is :module(_)) {
    submodule = @enter_submodule(line, package, member)
    if is_unbound and submodule is some(module) { return values.module(module) }
  }

  @read_local(line, package, member, error)
}

fn Checker.read_local(edit self, line: Int, module: Size, member: Str, error: Str) -> Value {
  claim if is_unguarded(old @frames) { is_unguarded(@frames) }

  if copy @scopes[@modules[module].scope].names.get(member) is some(value) {
    return @defined(line, member, value, error)
  }

  path = @starred_path(module, member) else {
    @frame().hazards.otherwise.add(error)
    return unknown()
  }

  _ = @need(line, :name(path), error)
  values.of_library(path, @version, @system())
}

// Says whether a name can only be a submodule, and none was found.
fn Checker.lacks_source(self, package: Size, name: Str) -> Bool {
  module = @modules[package]
  location = module.loading.location
  names = @scopes[module.scope].names
  if location.folders.is_empty() or names.has(name) or name.starts_with("__") { return false }
  file = location.file else return true
  :understood(outline) = @project.files[file].content else return false
  is_unfinished = module.is_being_walked and not location.holds(@file())
  not (is_unfinished or names.has("__getattr__") or outline.is_dynamic() or module.starred.size > 0)
}

// Returns the dotted name of a member, if its package is only a folder and doesn't hold it.
fn Checker.unheld_name(self, package: Size, member: Str) -> Text? {
  loading = @modules[package].loading
  folders = loading.location.folders
  if loading.location.file is not none or package_attributes.has(member) { return none }
  name = "{@project.package_name(loading.script_folder, try folders.first())}.{member}"
  if @project.find(folders, member) is not none or @module().maybe_patched.has(name) { return none }

  // Python prefers a module that's installed to such a folder.
  top = name.cut('.').0
  is_listed = @setup is some(row) and row.modules.has(top)
  if is_listed and @project.find_top(loading.script_folder, top)?.file is none {
    none
  } else {
    name
  }
}

fn Checker.import_everything(edit self, line: Int, module: Size) {
  claim if is_unguarded(old @frames) { is_unguarded(@frames) }

  listed = @listed_names(module)
  for name in listed else [] {
    @bind_starred(name, @import_member(line, module, name, "AttributeError"))
  }

  for name, value in copy @scopes[@modules[module].scope].names {
    if name.starts_with("_") or (listed is some(names) and names.has(name)) { continue }

    // Code may add a name to __all__, so one that isn't listed is bound where that hides nothing.
    is_sure = listed is none and value.shape != :undefined
    if is_sure or @is_free(name) { @bind_starred(name, value) }
  }

  @add_starred(copy @modules[module].starred)
}

// A branch doesn't know which names a star binds. So in case it isn't taken, a name keeps what it
// referred to.
fn Checker.bind_starred(edit self, name: Str, value: Value) {
  claim if is_unguarded(old @frames) { is_unguarded(@frames) }

  earlier = @look_up(name) else value
  @bind(name, if earlier.references().is_empty() { value } else { values.join(earlier, value) })
}

fn Checker.is_free(self, name: Str) -> Bool {
  may_be_built_in = @known.knows_path(name) and not @known.lists(:module(name))
  @look_up(name) is none and not @may_be_inherited(name) and not may_be_built_in
}

// The names in a module's __all__, if that's written out.
fn Checker.listed_names(self, module: Size) -> List<Text>? {
  listed = try @scopes[@modules[module].scope].names.get("__all__")
  :tuple(items) = listed.shape else return none
  items.filter_map(item => if item is :constant(:text(name)) { copy name } else { none })
}
