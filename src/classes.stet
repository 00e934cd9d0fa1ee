// The project's own classes. They're followed just far enough to see a script give up through one.
part of checker

fn Checker.define_class(edit self, name: Str, header: [ExprId], body: BlockId) {
  given = @evaluate_all(header)
  scope = @run_in_new_scope(body, is_class: true)
  @hand_over(given)
  @bind(name, values.own(Own { module: @frame().module, scope }))
}

// Returns none unless the attribute is an error status or an inner class.
fn Checker.own_member(self, owner: Value, member: Str) -> Value? {
  if owner.shape == :nonzero and member == "value" { return owner }
  :own(own) = owner.shape else return none
  if [own.module, @frame().module].any(at => @outline_of(at).assigned_attributes.has(member)) {
    return none
  }

  // An instance may have been given a value of its own, as a dataclass's is.
  is_shared = not own.is_instance or member == member.upper_ascii()
  match (try @scopes[own.scope].names.get(member)).shape {
    :constant(:number(0)) => none
    :constant(:number(_)) | :nonzero if is_shared => values.nonzero()
    :own(inner) if not inner.is_instance => Value { shape: :own(inner) }
    else => none
  }
}
