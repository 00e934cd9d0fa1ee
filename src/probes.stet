// Calls that name a feature in a string, to ask whether it's there or to fetch it.
part of checker

// Returns none if the call isn't one of those.
fn Checker.probe(edit self, line: Int, function: Str, arguments: [Value]) -> Value? {
  match (function, arguments) {
    ("hasattr", [owner, name]) => {
      member = try name.as_text()
      is_there = @has_attribute(owner, member) else return @probe_patch(owner, member)
      values.boolean(is_there, :version)
    }
    ("getattr", [owner, name]) =>
      @let_escape(line, @read_attribute(line, owner, try name.as_text()))
    ("getattr", [owner, name, fallback]) => {
      member = try name.as_text()
      is_there = @has_attribute(owner, member) else {
        @borrow(member)
        return if fallback.shape == :constant(:nothing) {
          @probe_patch(owner, member)
        } else {
          none
        }
      }

      @chosen(if is_there { @read_attribute(line, owner, member) } else { fallback }, :version)
    }
    ("importlib.util.find_spec", [name]) => @find_spec(line, try name.as_text())
    else => none
  }
}

// Returns none if it isn't known whether the module is there.
fn Checker.find_spec(edit self, line: Int, module: Str) -> Value? {
  by_table = @has(:module(module))
  presence = @presence_by_name(line, module)
  is_there = match presence {
    :there => true
    :missing(shortfall) => {
      // Python imports a submodule's parent first.
      if shortfall.module() != module { @miss_module(line, shortfall) }
      false
    }
    :unsure if by_table == true and system_module(module) is not none => return none
    :unsure => try by_table
  }

  basis: Basis = if presence is :missing(shortfall) { basis_of(shortfall) } else { :version }
  Value { shape: if is_there { :truthy(true) } else { :constant(:nothing) }, basis }
}

// The row has no say on a local module, or on one that the table rules out.
fn Checker.presence_by_name(self, line: Int, module: Str) -> Presence {
  path: List<Text> = module.split('.').map(part => copy part)
  for size, part in path {
    if part.is_empty() or @has(module_at(path, size + 1)) == false { return :unsure }
  }

  request = Import { line, level: 0, path, member: none, alias: none }
  if locate(@project, @known, @module().loading, request) is none {
    @presence(path[0], module)
  } else {
    :unsure
  }
}

// Returns none if the call isn't an import of a name that's written out.
fn Checker.import_by_call(edit self, call: Call, function: Str, arguments: Arguments) -> Value? {
  if function is not "importlib.import_module" | "__import__" { return none }
  name = try (try arguments.get(call, 0, "name")).as_text()
  if function == "importlib.import_module" {
    package = arguments.get(call, 1, "package") else unknown()
    return @import_by_name(call.line, try absolute_name(name, package.as_text()))
  }

  if arguments.get(call, 4, "level")?.shape is some(:constant(:number(level))) and level > 0 {
    return none
  }

  module = @import_by_name(call.line, name)
  if arguments.get(call, 3, "fromlist") is not none { return module }
  @import_by_name(call.line, name.cut('.').0)
}

// "..b" in the package a.c is a.b.
fn absolute_name(name: Str, package: Str?) -> Text? {
  rest = name.strip_prefix(".") else return name
  if rest.starts_with(".") { return absolute_name(rest, (try package).cut_last('.').0) }
  "{try package}.{rest}"
}

// Returns none if the table doesn't say.
fn Checker.has(self, feature: Feature) -> Bool? {
  if @known.dates(feature) { @known.absence(feature, @version) is none } else { none }
}

fn Checker.has_attribute(self, owner: Value, member: Str) -> Bool? {
  if owner.references() is [:library(parent)] {
    path = member_path(parent, member)
    if @module().maybe_patched.has(path) { return none }
    if @has(@feature_at(path)) is some(is_there) { return is_there }
  }

  // With no row, a real module by the folder's name may be installed.
  if owner.shape is :reference(:module(package)) and @setup is not none {
    if @unheld_name(package, member) is not none { return false }
  }

  if owner.is_module() { none } else { @has(:method(member)) }
}

// This acts as "import a.b as result", with a name for the result that no script can have.
fn Checker.import_by_name(edit self, line: Int, name: Str) -> Value? {
  path: List<Text> = name.split('.').map(part => copy part)
  if path.any(part => part.is_empty()) { return none }
  alias = "<imported>"
  @run_import(Import { line, level: 0, path, member: none, alias })
  @scope().names.swap_remove(alias)
}
