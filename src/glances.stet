// The walk only takes the side of a check that the image chooses. A glance goes over every side,
// for no image in particular, to see whether they all end in errors. It records nothing, and only
// knows the few forms that giving up is written in. skipped.stet has a rougher test of code that
// isn't walked, and says why the two differ.
part of checker

// The paths through some code, all at once.
type Glance {
  module: Size,
  scope: Size,
  names: Map<Text, Value> = Map(),  // What the code has assigned, which hides what's in the scope.
  calls_left: Int? = none,          // Inside a call, how many more may be followed for it.
  is_live: Bool = true,
  is_lost: Bool = false,  // Some path may exit cleanly, or has a form that isn't followed.
  has_worked: Bool = false,
  // The functions that paths have exited through, or none for an exit that's written in place.
  exits: List<Size?> = [],
  exits_with_work: Bool = false,  // One of those functions does more than print on its way.
  returned: Value? = none,
  has_declined: Bool = false,
}

fn Checker.new_glance(self) -> Glance { Glance { module: @frame().module, scope: @frame().scope } }

// A script's `die` may tidy up as well. If every path ends there, no check has chosen that work.
fn Glance.only_prints(self) -> Bool {
  has_one_end = @exits.size == 1 and @returned is none
  not @is_lost and not @has_worked and (has_one_end or not @exits_with_work)
}

fn Glance.work(edit self) -> Value {
  @has_worked = true
  unknown()
}

fn Glance.give_up(edit self, through: Size? = none) {
  @exits.push_unique(through)
  @is_live = false
}

fn Glance.exit_with(edit self, status: Value) -> Value {
  if not @is_live { return unknown() }
  if status.is_always_error() { @give_up() } else { @is_lost = true }
  unknown()
}

fn Checker.glance_at_block(self, edit glance: Glance, block: BlockId) {
  for statement in @outline_of(glance.module).blocks[block] {
    if glance.has_worked and glance.calls_left is none { glance.is_lost = true }
    if not glance.is_live or glance.is_lost { return }
    @glance_at(edit glance, statement)
  }
}

fn Checker.glance_at(self, edit glance: Glance, statement: Statement) {
  match statement {
    :evaluate(id) => _ = @glimpse(edit glance, id)
    :assign(targets, id) => {
      value = @glimpse(edit glance, id)
      for target in targets { glance.assign(target, value) }
    }
    :branch(branch) => @glance_at_sides(edit glance, [branch.yes, branch.no], branch.binds)
    :repeat(body, binds, _) => @glance_at_sides(edit glance, [body, none], binds)
    :give(ending) => {
      value = @glimpse(edit glance, ending.value)
      if not glance.is_live { return }
      glance.returned = values.join_errors(glance.returned else value, value)
      if @may_decline(ending) { glance.has_declined = true }
      glance.is_live = false
    }
    :throw(_, "SystemExit", id) => {
      status = @glimpse(edit glance, id)
      _ = glance.exit_with(status)
    }
    :throw(_, _, _) | :rethrow => glance.give_up()
    :load(request) => @glance_at_import(edit glance, request)
    :define(id) => {
      function = @outline_of(glance.module).functions[id]
      glance.names[function.name] = if function.is_decorated { glance.work() } else { unknown() }
    }
    :attempt(_) | :define_class(_, _, _) | :jump => glance.is_lost = true
  }
}

// Importing a standard module isn't work.
fn Checker.glance_at_import(self, edit glance: Glance, request: Import) {
  is_local = locate(@project, @known, @modules[glance.module].loading, request) is not none
  if request.level > 0 or is_local or not @project.standard_modules.has(request.path[0]) {
    glance.is_lost = true
    return
  }

  whole = library(request.path.join("."))
  if request.member is some(member) {
    glance.names[request.alias else member] = @glimpse_member(whole, member)
  } else if request.alias is some(alias) {
    glance.names[alias] = whole
  } else {
    glance.names[request.path[0]] = library(request.path[0])
  }
}

fn Glance.assign(edit self, target: Target, value: Value) {
  match target {
    :variable(name) => @names[name] = value
    :unpack(targets) => for at, part in targets { @assign(part, value.item(at) else unknown()) }
    :rest(_) | :attribute(_, _) | :other(_) => @is_lost = true
  }
}

// A side that's none runs nothing.
fn Checker.glance_at_sides(self, edit glance: Glance, sides: [BlockId?], binds: [Text]) {
  start = binds.map(name => @glimpse_name(glance, name))
  var merged: List<Value>? = none
  for side in sides {
    glance.is_live = true
    for at, name in binds { glance.names[name] = start[at] }
    if side is some(block) { @glance_at_block(edit glance, block) }
    if not glance.is_live { continue }
    var ending = binds.map(name => copy glance.names[name])
    for at, earlier in merged else [] { ending[at] = values.join_errors(earlier, ending[at]) }
    merged = ending
  }

  glance.is_live = merged is not none
  for at, value in merged else [] { glance.names[binds[at]] = value }
}

fn Checker.glimpse_name(self, glance: Glance, name: Str) -> Value {
  if glance.names.get(name) is some(value) { return value }
  @look_up_in(glance.scope, name) else library(name)
}

// Calls that only fill in a message aren't looked at.
fn Checker.glimpse(self, edit glance: Glance, id: ExprId) -> Value {
  match @outline_of(glance.module).expressions[id] {
    :constant(constant) => values.constant(constant)
    :variable(_, name) => @glimpse_name(glance, name)
    :attribute(_, owner, member) => @glimpse_member(@glimpse(edit glance, owner), member)
    :call(call) => @glance_at_call(edit glance, call)
    :formatted(_) => some_text()
    :sum(left, right) => {
      had_worked = glance.has_worked
      if not @glimpse_all(edit glance, [left, right]).any(part => part.is_text()) {
        return unknown()
      }

      glance.has_worked = had_worked
      some_text()
    }
    :tuple(parts) => values.tuple(@glimpse_all(edit glance, parts))
    :choice(_, yes, no) =>
      values.join_errors(@glimpse_side(edit glance, yes), @glimpse_side(edit glance, no))
    // Whatever is true is an error status, so only the last operand matters.
    :either(_, right) => values.join_errors(values.nonzero(), @glimpse_side(edit glance, right))
    :index(_, left, right) | :compare(left, _, right) => @glimpse_parts(edit glance, [left, right])
    :slice(part, _, _) | :negation(part) => @glimpse_parts(edit glance, [part])
    :other(parts) | :union(_, _, parts) => @glimpse_parts(edit glance, parts)
    :both(_, _) | :caught | :anonymous(_) | :comprehension(_) | :walrus(_, _) => glance.work()
  }
}

fn Checker.glimpse_all(self, edit glance: Glance, ids: [ExprId]) -> List<Value> {
  ids.map(id => @glimpse(edit glance, id))
}

fn Checker.glimpse_parts(self, edit glance: Glance, ids: [ExprId]) -> Value {
  _ = @glimpse_all(edit glance, ids)
  unknown()
}

// The path goes on even if this would end it.
fn Checker.glimpse_side(self, edit glance: Glance, id: ExprId) -> Value {
  was_live = glance.is_live
  value = @glimpse(edit glance, id)
  glance.is_live = was_live
  value
}

fn Checker.glimpse_member(self, owner: Value, member: Str) -> Value {
  match owner.shape {
    :reference(:library(parent)) =>
      values.of_library(member_path(parent, member), @version, @system())
    :reference(:module(module)) => @scopes[@modules[module].scope].names.get(member) else unknown()
    :parser if parser_exits.has(member) => Value { shape: :reference(:parser_method(member)) }
    else => @own_member(owner, member) else unknown()
  }
}

fn Checker.glance_at_call(self, edit glance: Glance, call: Call) -> Value {
  (callee, name): (Value, Str) = match @outline_of(glance.module).expressions[call.callee] {
    :variable(_, name) => (@glimpse_name(glance, name), name)
    :attribute(_, owner, name) => {
      receiver = @glimpse(edit glance, owner)
      if receiver.is_text() and name == joiner { return some_text() }
      (@glimpse_member(receiver, name), name)
    }
    else => return glance.work()
  }

  if callee.shape is :reference(:library(path)) and text_functions.has(path) { return some_text() }
  arguments = Arguments {
    positional: @glimpse_all(edit glance, call.arguments),
    named: call.keywords.map(keyword => @glimpse(edit glance, keyword.value)),
  }

  match callee.shape {
    :reference(:function(closure)) => @glance_into(edit glance, call, closure, arguments)
    :method(own, closure) => @glance_into(edit glance, call, closure, arguments.after(own))
    :reference(:library(path)) if exit_functions.has(path) =>
      glance.exit_with(arguments.positional.first() else unknown())
    :reference(:parser_method(method)) => glance.exit_with(parser_status(call, method, arguments))
    :own(class) if not class.is_instance => values.own(Own { ..class, is_instance: true })
    else => if apologies.has(name) { unknown() } else { glance.work() }
  }
}

// Follows a call of one of the project's functions.
fn Checker.glance_into(
  self,
  edit glance: Glance,
  call: Call,
  index: Size,
  given: Arguments,
) -> Value {
  closure = @closures[index]
  function = @function_of(closure)
  if function.is_lazy or glance.calls_left == 0 { return glance.work() }
  var inner = Glance { module: closure.module, scope: closure.scope }
  for at, parameter in function.parameters {
    inner.names[parameter.name] =
      argument_for(parameter, at, call, given) else closure.presets[at] else unknown()
  }

  inner.calls_left = (glance.calls_left else max_followed_calls) - 1
  @glance_at_block(edit inner, function.body)
  if glance.calls_left is not none { glance.calls_left = inner.calls_left }
  if inner.is_lost { return glance.work() }
  if not inner.is_live and inner.returned is none {
    if inner.has_worked or inner.exits_with_work { glance.exits_with_work = true }
    glance.give_up(index)
  } else if inner.has_worked or inner.exits_with_work {
    glance.has_worked = true
  }

  if inner.is_live { unknown() } else { inner.returned else unknown() }
}
