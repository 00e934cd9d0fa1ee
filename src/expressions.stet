part of checker

fn Checker.evaluate_all(edit self, ids: [ExprId]) {
  for id in ids { _ = @evaluate(id) }
}

fn Checker.evaluate(edit self, id: ExprId) -> Value {
  match copy @outline().expressions[id] {
    :constant(_) => {}
    :variable(line, name) => return @read_variable(line, name)
    :attribute(line, owner, member) => return @read_attribute(line, @evaluate(owner), member)
    :call(call) => return @run_call(call)
    :index(line, owner, key) => {
      if @evaluate(owner) is :reference(:library(path)) { _ = @need(line, :subscript(path)) }
      _ = @evaluate(key)
    }
    :slice(operand, _, _) | :negation(operand) => _ = @evaluate(operand)
    :compare(left, _, right) => @evaluate_all([left, right])
    :both(left, right) | :either(left, right) =>
      return values.join(@evaluate(left), @evaluate(right))
    :choice(condition, yes, no) => {
      _ = @evaluate(condition)
      return values.join(@evaluate(yes), @evaluate(no))
    }
    :union(line, kind, parts) => {
      @evaluate_all(parts)
      _ = @need(line, :union(kind))
    }
    :anonymous(function) => @define(function)
    :comprehension(body) => @run_in_new_scope(body, is_class: false)
    :walrus(name, operand) => {
      value = @evaluate(operand)
      @bind(name, values.join(value, @look_up(name) else unknown()))
      return value
    }
    :tuple(parts) | :formatted(parts) | :other(parts) => @evaluate_all(parts)
  }

  unknown()
}

// A name that the file hasn't bound comes from an "import *", or else is a built-in.
fn Checker.read_variable(edit self, line: Int, name: Str) -> Value {
  if @look_up(name) is some(value) { return value }
  starred = @module().starred.map(module => "{module}.{name}")
  path = copy (starred.last_where(path => @known.knows_path(path)) else name)
  _ = @need(line, :name(path))
  library(path)
}

fn Checker.read_attribute(edit self, line: Int, owner: Value, member: Str) -> Value {
  if not @outline().method_names.has(member) { _ = @need(line, :method(member)) }
  if owner is :reference(reference) { return @read_member(line, reference, member) }
  var found = unknown()
  for reference in owner.references() {
    found = values.join(found, @read_member(line, reference, member))
  }

  found
}

fn Checker.read_member(edit self, line: Int, owner: Reference, member: Str) -> Value {
  :library(parent) = owner
  path = member_path(parent, member)
  _ = @need(line, @feature_at(path))
  library(path)
}

// The table names the built-ins without their module.
fn member_path(parent: Str, member: Str) -> Text {
  if parent is "builtins" | "__builtin__" { member } else { "{parent}.{member}" }
}

// What follows a dot may be a submodule, or anything else.
fn Checker.feature_at(self, path: Str) -> Feature {
  if path.has('.') and @known.lists(:module(path)) { :module(path) } else { :name(path) }
}
