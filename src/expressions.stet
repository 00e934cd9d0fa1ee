part of checker

fn Checker.evaluate_all(edit self, ids: [ExprId]) -> List<Value> { ids.map(id => @evaluate(id)) }

// For a value that's made of these parts in some way that isn't followed.
fn Checker.evaluate_parts(edit self, ids: [ExprId]) -> Value {
  _ = @evaluate_all(ids)
  unknown()
}

fn Checker.evaluate(edit self, id: ExprId) -> Value {
  claim if is_constant(old self, id) { identical(@frames, old @frames) }

  match copy @outline().expressions[id] {
    :constant(constant) => values.constant(constant)
    :variable(line, name) => @let_escape(line, @read_variable(line, name))
    :attribute(line, owner, member) =>
      @let_escape(line, @read_attribute(line, @evaluate(owner), member))
    :call(call) => @run_call(call)
    :index(line, owner, key) => @read_item(line, @evaluate(owner), @evaluate(key))
    :slice(owner, start, end) => @evaluate(owner).slice(start, end) else unknown()
    :tuple(parts) => values.tuple(@evaluate_all(parts))
    :compare(left, comparison, right) =>
      values.compare(@evaluate(left), comparison, @evaluate(right)) else unknown()
    :both(left, right) => @as_picked(id, @short_circuit(left, right, stops_at: false))
    :either(left, right) => @as_picked(id, @short_circuit(left, right, stops_at: true))
    :negation(operand) => @evaluate(operand).negated() else unknown()
    :choice(condition, yes, no) => @as_picked(id, @choose(@evaluate(condition), yes, no))
    :union(line, kind, parts) => {
      _ = @need(line, :union(kind), "TypeError")
      @evaluate_parts(parts)
    }
    :anonymous(function) => @define(function)
    :comprehension(body) => {
      _ = @run_in_new_scope(body, is_class: false)
      unknown()
    }
    :walrus(name, operand) => {
      value = @evaluate(operand)
      @bind(name, values.join(value, @look_up(name) else unknown()))
      value
    }
    :formatted(parts) => Value { ..@evaluate_parts(parts), shape: :some_text }
    :sum(left, right) => if @evaluate_all([left, right]).any(part => part.is_text()) {
      some_text()
    } else {
      unknown()
    }
    :caught => some_text()
    :other(parts) => @evaluate_parts(parts)
  }
}

fn Checker.read_item(edit self, line: Int, owner: Value, key: Value) -> Value {
  if owner.shape is :reference(:library(path)) { _ = @need(line, :subscript(path), "TypeError") }
  :constant(:number(index)) = key.shape else return unknown()
  owner.item(index) else unknown()
}

// A name that the file hasn't bound comes from an "import *", or else is a built-in.
fn Checker.read_variable(edit self, line: Int, name: Str) -> Value {
  if @look_up(name) is some(value) { return @defined(line, name, value, "NameError") }
  path = @starred_path(@frame().module, name) else copy name
  _ = @need(line, :name(path), "NameError")
  values.of_library(path, @version, @system())
}

// Finds a name that matters in a library that the module has imported everything from.
fn Checker.starred_path(self, module: Size, name: Str) -> Text? {
  paths = @modules[module].starred.map(starred => "{starred}.{name}")
  paths.last_where(
    path => @known.knows_path(path) or path == values.parser_class or path == values.partial_class
  )
}

fn Checker.defined(edit self, line: Int, name: Str, value: Value, error: Str) -> Value {
  if value.shape != :undefined { return value }
  @frame().hazards.add_checked(error, value.basis)
  @raise(line, :undefined(name, value.basis == :system), error)
  unknown()
}

fn Checker.read_attribute(edit self, line: Int, owner: Value, member: Str) -> Value {
  if @may_be_library_method(owner, member) { _ = @need(line, :method(member), "AttributeError") }
  if @is_private_method(member) { @leave_for_later(line, @methods_named(member)) }
  if owner.is_chosen_none() and not member.starts_with("__") {
    @raise(line, :left_none(member), "AttributeError")
  }

  if owner.field(member) is some(field) { return field }
  if owner.shape is :reference(reference) { return @read_member(line, reference, member) }
  @borrow(member)
  var found = if owner.is_module() { values.blank() } else { unknown() }
  for reference in owner.references() {
    if not @may_matter(reference) { continue }
    found = values.join(found, @perhaps(checker => checker.read_member(line, reference, member)))
  }

  if owner.shape == :parser and parser_exits.has(member) {
    return Value { shape: :reference(:parser_method(member)) }
  }

  if @own_member(owner, member) is some(known) { return known }
  @lose_track(member)
  found
}

// Nothing that's below an unlisted part of a module can count. Following those too would double a
// value's references at each line such as `if a: p = p.b`.
fn Checker.may_matter(self, reference: Reference) -> Bool {
  :library(path) = reference else return true
  not path.has('.') or @known.knows_path(path) or @module().submodules.has(path)
}

fn Checker.may_be_library_method(self, owner: Value, member: Str) -> Bool {
  not owner.is_module() and not (owner.kind == :own and @outline().method_names.has(member))
}

fn Checker.read_member(edit self, line: Int, owner: Reference, member: Str) -> Value {
  match owner {
    :module(module) => {
      if @unheld_name(module, member) is some(name) { @miss_source(line, name, "AttributeError") }
      @read_local(line, module, member, "AttributeError")
    }
    :function(_) | :parser_method(_) | :partial(_) => unknown()
    :library(parent) => {
      path = member_path(parent, member)
      @need_member(line, path, "AttributeError")
      value = values.of_library(path, @version, @system())
      if @module().submodules.has(path) { value.as_module() } else { value }
    }
  }
}

// The table names the built-ins without their module.
fn member_path(parent: Str, member: Str) -> Text {
  if parent is "builtins" | "__builtin__" { member } else { "{parent}.{member}" }
}

// What follows a dot may be a submodule, or anything else.
fn Checker.feature_at(self, path: Str) -> Feature {
  if path.has('.') and @known.lists(:module(path)) { :module(path) } else { :name(path) }
}
