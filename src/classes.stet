// The project's own classes. They're followed just far enough to see a script give up through one.
part of checker

fn Checker.define_class(edit self, name: Str, header: [ExprId], body: BlockId) {
  given = @evaluate_all(header)
  scope = @run_in_new_scope(body, is_class: true)
  replaced = @project.replaced_members(@file(), name, @module().loading.is_script)
  @scopes[scope].replaced = replaced
  @hand_over(given)
  @bind(name, values.own(Own { module: @frame().module, scope }))
}

// The value of a first parameter that's named `self` or `cls`.
fn Closure.receiver(self, parameter: Parameter, given: Value) -> Value {
  if given.shape is :own(own) { return values.own(own) }
  scope = @class else return values.own()
  is_instance = parameter.name == "self"
  values.own(Own { module: @module, scope, is_instance, may_be_subclass: true })
}

// Returns none unless the attribute is a plain method, an error status or an inner class.
fn Checker.own_member(self, owner: Value, member: Str) -> Value? {
  if owner.shape == :nonzero and member == "value" { return owner }
  :own(own) = owner.shape else return none
  if [own.module, @frame().module].any(at => @outline_of(at).assigned_attributes.has(member)) {
    return none
  }

  if own.may_be_subclass and @scopes[own.scope].replaced.has(member) { return none }

  // An instance may have been given a value of its own, as a dataclass's is.
  is_shared = not own.is_instance or member == member.upper_ascii()
  match (try @scopes[own.scope].names.get(member)).shape {
    :constant(:number(0)) => none
    :constant(:number(_)) | :nonzero if is_shared => values.nonzero()
    :reference(:function(closure)) if own.is_instance => Value { shape: :method(own, closure) }
    :own(inner) if not inner.is_instance => Value { shape: :own(inner) }
    else => none
  }
}

// A method's code counts however it's called, so a call only adds whether it gives up, by exiting
// or by the status that it returns.
fn Checker.call_own_method(
  edit self,
  call: Call,
  own: Own,
  closure: Size,
  given: Arguments,
) -> Value {
  summary = @walk_call(call, closure, given.after(own), []) else return unknown()

  // Such a method is there to be replaced, even if no subclass that does so was found.
  if own.may_be_subclass and summary.halt is some(:failing("NotImplementedError")) {
    return unknown()
  }

  if summary.blame.has_refused {
    @enter(call.line, summary)
  } else if summary.halt is not none and @frame().is_live {
    // The path ends here, so any handler for what the method raises has to be walked.
    edit frame = @frame()
    frame.blame.take_checks(summary.blame.checks)
    frame.hazards.otherwise.add_all(summary.hazards.otherwise)
    frame.hazards.otherwise.add_all(summary.errors)
  }

  @halt_with(call.line, summary)
  summary.result.as_status()
}
