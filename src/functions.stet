part of checker

// A function that has been defined. `node` stands for any call of it.
type Closure { module: Size, function: FunctionId, scope: Size, node: Size }

fn Checker.define(edit self, id: FunctionId) {
  function = copy @outline().functions[id]
  _ = @evaluate_all(function.header)
  _ = @evaluate_all(function.parameters.filter_map(parameter => parameter.preset))

  if not @frame().is_live { return }

  // A method can't see the names in its class's body.
  var scope = @frame().scope
  while @scopes[scope].is_class {
    scope = @scopes[scope].parent else panic("a class is in a module")
  }

  node = @new_node()
  @closures.push(Closure { module: @frame().module, function: id, scope, node })
  @leave_for_later(function.line, node)
  @bind(function.name, unknown())
}

// This comes last, when the names that the functions use have their final values.
fn Checker.walk_closures(edit self) {
  while @walked_closures < @closures.size {
    closure = @closures[@walked_closures]
    @walked_closures += 1
    scope = @new_scope(closure.scope)
    body = @new_body()
    @frames.push(Frame { module: closure.module, scope, body })
    function = copy @outline().functions[closure.function]
    for parameter in function.parameters { @set(parameter.name, unknown()) }
    @run_block(function.body)
    @fill_with(closure.node, @place(function.line), body)
    _ = @finish_frame()
  }
}

fn Checker.run_call(edit self, call: Call) -> Value {
  var receiver = unknown(), method = "", callee = unknown()
  if copy @outline().expressions[call.callee] is :attribute(line, owner, member) {
    receiver = @evaluate(owner)
    method = member
    callee = @read_attribute(line, receiver, member)
  } else {
    callee = @evaluate(call.callee)
  }

  arguments = @evaluate_all(call.arguments)
  _ = @evaluate_all(call.keywords.map(keyword => keyword.value))
  if callee.is_chosen_none() { @raise(call.line, :left_none("a function"), "TypeError") }
  if callee.shape is :reference(reference) { return @call(call, reference, arguments) }
  var result = receiver.call_method(method, arguments) else unknown()
  for reference in callee.references() {
    result = values.join(result, @perhaps(checker => checker.call(call, reference, arguments)))
  }

  result
}

fn Checker.call(edit self, call: Call, callee: Reference, arguments: [Value]) -> Value {
  :library(path) = callee else return unknown()
  for keyword in call.keywords {
    _ = @need(keyword.line, :argument(path, keyword.name), "TypeError")
  }

  // An instance has its class's attributes, as in pathlib.Path(".").walk.
  if last_name(path).get(0) is some('A'..='Z') { return Value { shape: :one_of([callee]) } }
  values.call_library(path, arguments, @version) else unknown()
}

fn last_name(path: Str) -> Str {
  (whole, last) = path.cut_last('.')
  last else whole
}
