// Functions and calls. A function counts wherever it's called or passed on, so a guard around the
// call guards its body.
part of checker

// Past this depth a call isn't followed at once, but its function still counts in full.
const max_followed_calls = 200

// A function that has been defined. `nodes` stand for a call of it from anywhere, at any time.
type Closure {
  module: Size,
  function: FunctionId,
  scope: Size,
  class: Size?,  // A method has the scope of its class's body.
  presets: List<Value?>,
  patched: List<Text>,  // The patches that were made before its definition.
  nodes: Later,
  with_keywords: Map<List<Written>, Later> = Map(),  // The same, for calls with these keywords.
  counts_uncalled: Bool,  // It counts where it's defined or named, as well as where it's called.
  is_running: Bool = false,
}

// A walk of a function that has yet to fill in such nodes.
type Visit { closure: Size, nodes: Later, place: Place, keywords: List<Written> = [] }

// Returns the function as a value.
fn Checker.define(edit self, id: FunctionId) -> Value {
  function = copy @outline().functions[id]
  _ = @evaluate_all(function.header)
  presets = function.parameters.map(parameter => parameter.preset.map(preset => @evaluate(preset)))
  if not @frame().is_live { return unknown() }

  // A method can't see the names in its class's body.
  var scope = @frame().scope
  while @scopes[scope].is_class {
    scope = @scopes[scope].parent else panic("a class is in a module")
  }

  nodes = @new_later()
  patched = copy @frame().patched
  module = @frame().module
  class: Size? = if @scope().is_class { @frame().scope } else { none }
  counts_uncalled = class is not none or not @has_visible_callers(function)
  @closures.push(Closure {
    module,
    function: id,
    scope,
    class,
    presets,
    patched,
    nodes,
    counts_uncalled,
  })

  @visits.push_back(Visit { closure: @closures.size - 1, nodes, place: @place(function.line) })
  value = if function.is_decorated { unknown() } else { values.function(@closures.size - 1) }
  @bind(function.name, value)
  @await_callers(function, nodes)
  if function.is_decorated { @call_unseen() }
  value
}

// Leaves a new function's nodes where its callers will find them.
fn Checker.await_callers(edit self, function: Function, nodes: Later) {
  if not @has_visible_callers(function) { return @leave_for_later(function.line, nodes) }
  is_method = @scope().is_class
  if is_method or (@frame().scope == @module().scope and not @module().loading.is_script) {
    @module().lendable.push(Definition { name: function.name, line: function.line, nodes })
  }

  if is_method {
    namesakes = @methods_named(function.name)
    @add_links(namesakes, @place(function.line), nodes)
  }
}

// Any other function may be called by a framework, by its name in a string or from another file,
// so it counts wherever it's defined.
fn Checker.has_visible_callers(self, function: Function) -> Bool {
  if function.is_decorated { return false }
  if not @scope().is_class { return @outline().mentioned_names.has(function.name) }
  @is_private_method(function.name) and @outline().mentioned_attributes.has(function.name)
}

fn Checker.is_private_method(self, name: Str) -> Bool {
  name.starts_with("_") and not name.ends_with("__") and @outline().method_names.has(name)
}

// Returns the nodes that stand for all of this file's private methods with the name.
fn Checker.methods_named(edit self, name: Str) -> Later {
  if @module().methods.get(name) is some(earlier) { return earlier }
  nodes = @new_later()
  @module().methods[name] = nodes
  nodes
}

// A function that's stored or passed on may be called after any try around this line has ended.
fn Checker.let_escape(edit self, line: Int, value: Value) -> Value {
  for reference in value.references() {
    :function(closure) = reference else continue
    @leave_for_later(line, @closures[closure].nodes)
    @lose_track(copy @function_of(@closures[closure]).name)
  }

  if value.shape is :method(_, closure) { @lose_track(copy @function_of(@closures[closure]).name) }

  value
}

// The library may call whatever it's given at once, and so may a class statement.
fn Checker.hand_over(edit self, given: [Value]) {
  if given.any(value => value.may_hold_code()) { @call_unseen() }
}

// This comes last, when the names that the functions use have their final values.
fn Checker.walk_closures(edit self) {
  while @visits.pop_front() is some(visit) {
    arguments = @function_of(@closures[visit.closure]).parameters.map(parameter => {
      if parameter.is_handed_on { values.keywords(visit.keywords) } else { unknown() }
    })

    patched = @patched_at_any_call(visit.closure)
    invocation = Invocation { closure: visit.closure, arguments, patched }
    summary = @walk_function(invocation)
    body = @leave_to_callers(visit, invocation, summary) else summary.body
    @fill_with(visit.nodes, visit.place, body)
  }
}

fn Checker.function_of(self, closure: Closure) -> read Function {
  @outline_of(closure.module).functions[closure.function]
}

// All that a walk of a function takes from its caller.
type Invocation {
  closure: Size,
  arguments: List<Value>,  // There's one for each parameter.
  patched: List<Text>,
  is_avoidable: Bool = false,
}

fn Checker.walk_function(edit self, invocation: Invocation) -> Summary {
  closure = copy @closures[invocation.closure]
  if @scopes[closure.scope].calls.get(invocation) is some(earlier) { return earlier }

  function = copy @function_of(closure)
  scope = @new_scope(closure.scope)
  body = @new_body()
  returns_status = @outline_of(closure.module).status_functions.has(function.name)
  @frames.push(Frame {
    module: closure.module,
    scope,
    body,
    patched: invocation.patched,
    returns_status,
    blame: Blame(invocation.is_avoidable),
  })

  for at, parameter in function.parameters {
    is_receiver = at == 0 and parameter.name is "self" | "cls"
    given = invocation.arguments[at]
    @set(parameter.name, if is_receiver { closure.receiver(parameter, given) } else { copy given })
  }

  @closures[invocation.closure].is_running = true
  @run_block(function.body)
  @closures[invocation.closure].is_running = false
  result = @returned_value()
  halt = @halt()
  patched = @patched_on_return()
  summary = Summary { ..@finish_frame(), result, halt, patched }
  @scopes[closure.scope].remember_walk(invocation, summary)
  summary
}

// Whether a call can be avoided only matters to a check that words an error. A walk that met none
// is kept for both kinds of call. A second walk would take time, and its new nodes could change the
// routes in the report.
fn Scope.remember_walk(edit self, invocation: Invocation, summary: Summary) {
  @calls[invocation] = summary
  if summary.blame.has_wording { return }
  @calls[Invocation { ..invocation, is_avoidable: not invocation.is_avoidable }] = summary
}

fn Checker.returned_value(self) -> Value {
  var returned = copy @frame().returned
  if @frame().is_live { returned.push(values.constant(:nothing)) }
  var result = returned.pop() else return unknown()
  for value in returned { result = values.join(result, value) }
  is_refusal = @frame().blame.returned_refusal is not none and result.shape == :one_of([])
  if is_refusal { result.shape = :refusal }
  last_check = @frame().blame.checks.last else return result
  basis = if is_refusal { @frame().blame.returned_refusal else last_check } else { last_check }
  picked = if result.basis.is_checked() and not is_refusal {
    result
  } else {
    @chosen(result, basis)
  }

  Value { ..picked, is_wording: @frame().returns_wording(is_refusal) }
}

type Arguments { positional: List<Value>, named: List<Value> }

// Finds what was passed for a parameter, by its position if it has one, or else by its name.
fn Arguments.get(self, call: Call, at: Int?, name: Str) -> Value? {
  if at is some(position) and position < @positional.size { return @positional[position] }
  @named[try call.keywords.find_where(keyword => keyword.name == name)]
}

// A method's instance comes first.
fn Arguments.after(self, own: Own) -> Arguments {
  Arguments { ..self, positional: [values.own(own)] + @positional }
}

// What's called, with its last name in the code and what that's read from.
type Callee {
  value: Value,
  name: Text = "",
  receiver: Value = unknown(),
  may_be_method: Bool = false,
}

fn Checker.read_callee(edit self, id: ExprId) -> Callee {
  match copy @outline().expressions[id] {
    :variable(line, name) => {
      value = @read_variable(line, name)
      may_be_method = value.references().is_empty()
      Callee { value, name, may_be_method }
    }
    :attribute(line, owner, name) => {
      receiver = @evaluate(owner)
      value = @read_attribute(line, receiver, name)
      may_be_method = @may_be_library_method(receiver, name)
      Callee { value, name, receiver, may_be_method }
    }
    else => Callee { value: @evaluate(id) }
  }
}

fn Checker.run_call(edit self, call: Call) -> Value {
  target = @read_callee(call.callee)
  wrapped = @read_wrapped(call, target.value)
  arguments = @evaluate_arguments(call, wrapped)
  result = @call_target(call, target, arguments)
  if wrapped is some(first) { @make_partial(call, first, arguments) } else { result }
}

// The first may have been read already.
fn Checker.evaluate_arguments(edit self, call: Call, first: Callee?) -> Arguments {
  positional = if first is some(callee) {
    [@let_escape(call.line, callee.value)] + @evaluate_all(call.arguments[1..])
  } else {
    @evaluate_all(call.arguments)
  }

  Arguments { positional, named: call.keywords.map(keyword => @evaluate(keyword.value)) }
}

fn Checker.call_target(edit self, call: Call, target: Callee, arguments: Arguments) -> Value {
  callee = target.value
  receiver = target.receiver
  match callee.shape {
    :reference(:function(_)) => {}
    :reference(_) => @hand_over(arguments.positional + arguments.named)
    else => @call_unseen()
  }

  is_apology = apologies.has(target.name)
    or (@system() is not none and callee.shape == :reference(:library("platform.system")))
  if not is_apology and receiver.as_text() is none { @frame().work += 1 }
  if callee.is_chosen_none() { @raise(call.line, :left_none("a function"), "TypeError") }
  for keyword in @keywords_of(call, arguments) {
    for feature in @method_rows(target, keyword.name) { @need_keyword(keyword, feature) }
  }

  if callee.shape is :reference(reference) { return @call(call, reference, arguments) }
  if callee.shape is :method(own, closure) {
    return @call_own_method(call, own, closure, arguments)
  }

  if callee.shape is :own(class) and not class.is_instance {
    return Value { shape: :own(Own { ..class, is_instance: true }), kind: callee.kind }
  }

  if callee.kind == :own { return values.own() }
  if receiver.is_text() and target.name == joiner { return some_text() }
  var result = receiver.text_method_result(target.name, arguments.positional) else unknown()
  for reference in callee.references() {
    result = values.join(result, @perhaps(checker => checker.call(call, reference, arguments)))
  }

  result
}

fn Checker.call(edit self, call: Call, callee: Reference, arguments: Arguments) -> Value {
  match callee {
    :library(path) => @call_library(call, path, arguments)
    :function(closure) => @call_function(call, closure, arguments)
    :module(_) => unknown()
    :partial(inner) => {
      @call_partial(call, inner, arguments)
      unknown()
    }
    :parser_method(name) => {
      @quit(call.line, parser_status(call, name, arguments))
      unknown()
    }
  }
}

fn parser_status(call: Call, method: Str, arguments: Arguments) -> Value {
  if method == "error" { return values.constant(:number(2)) }
  arguments.get(call, 0, "status") else unknown()
}

fn Checker.call_function(edit self, call: Call, index: Size, arguments: Arguments) -> Value {
  keywords = @handed_on(call, @function_of(@closures[index]))
  summary = @walk_call(call, index, arguments, keywords) else {
    @leave_for_later(call.line, @nodes_for(index, keywords))
    @call_unseen()
    return unknown()
  }

  is_own = @closures[index].module == @frame().module
  if not is_own and summary.calls_unseen { @call_unseen() }
  @enter(call.line, summary)
  if is_own and @frame().is_live { @frame().patched = summary.patched }
  @halt_with(call.line, summary)
  summary.result
}

// Returns none if the call can't be followed at once.
fn Checker.walk_call(
  edit self,
  call: Call,
  index: Size,
  arguments: Arguments,
  keywords: [Written],
) -> Summary? {
  closure = copy @closures[index]
  function = @function_of(closure)
  if function.is_lazy or closure.is_running or @frames.size > max_followed_calls {
    @lose_track(copy function.name)
    return none
  }

  var passed = List<Value>()
  for at, parameter in function.parameters {
    given = argument_for(parameter, at, call, arguments) else closure.presets[at] else unknown()
    passed.push(
      if parameter.is_handed_on { values.keywords(keywords) } else { given.as_argument(@system()) }
    )
  }

  // A patch covers no other file.
  is_own = closure.module == @frame().module
  patched = if is_own { copy @frame().patched } else { @patched_at_any_call(index) }
  is_avoidable = @frame().blame.is_avoidable
  summary = @walk_function(Invocation { closure: index, arguments: passed, patched, is_avoidable })
  if summary.blame.has_wording { @frame().blame.meet_wording() }
  summary
}

// Ends the path at a call, if the function never returns.
fn Checker.halt_with(edit self, line: Int, summary: Summary) {
  halt = summary.halt else return
  if summary.blame.ends_blamed { @frame().blame.note_blamed(line) }
  @end_path(match halt {
    :failing(error) => :failed(line, error)
    :rethrowing => :rethrown
    :finishing => :finished(line)
  })
}

// Returns none if the call leaves the parameter to its default.
fn argument_for(parameter: Parameter, at: Int, call: Call, arguments: Arguments) -> Value? {
  if call.is_starred { return unknown() }
  arguments.get(call, if parameter.is_positional { at } else { none }, parameter.name)
}

fn Checker.call_library(edit self, call: Call, path: Str, given: Arguments) -> Value {
  arguments = given.positional
  @need_keywords(call, path, given)
  if exit_functions.has(path) {
    error = if path == hard_exit_function { outlines.hard_exit } else { "SystemExit" }
    @quit(call.line, arguments.first() else unknown(), error)
  }

  if features.is_class(path) { return values.instance(path) }
  @probe(call.line, path, arguments)
    else @import_by_call(call, path, given)
    else values.call_library(path, arguments, @version, @system())
    else unknown()
}
