// Keyword arguments. One counts where it's written, whether it goes straight to the library, or by
// way of a wrapper's ** parameter or a partial.
part of checker

fn Checker.written_in(self, call: Call) -> List<Written> {
  call.keywords
    .filter(keyword => keyword.name != "**")
    .map(keyword => Written { place: @place(keyword.line), name: keyword.name })
}

// Those that a call writes, and those that it hands on.
fn Checker.keywords_of(self, call: Call, arguments: Arguments) -> List<Written> {
  var keywords = @written_in(call)
  for value in arguments.named {
    if value.shape is :keywords(handed) { keywords.extend(handed) }
  }

  keywords
}

// Returns the keywords that a function will hand on from this call. Those that the call itself
// hands on are left out, since a chain of wrappers could double its walks with each link.
fn Checker.handed_on(self, call: Call, function: Function) -> List<Written> {
  if not function.parameters.any(parameter => parameter.is_handed_on) { return [] }
  @written_in(call).filter(keyword => {
    not function.parameters.any(parameter => parameter.is_named and parameter.name == keyword.name)
  })
}

// Returns the nodes that stand for a call of the function at any time, with these keywords.
fn Checker.nodes_for(edit self, closure: Size, keywords: List<Written>) -> Later {
  first = keywords.first() else return @closures[closure].nodes
  if @closures[closure].with_keywords.get(keywords) is some(earlier) { return earlier }
  nodes = @new_later()
  @closures[closure].with_keywords[keywords] = nodes
  @visits.push_back(Visit { closure, nodes, place: first.place, keywords })
  nodes
}

fn Checker.need_keyword(edit self, keyword: Written, feature: Feature) {
  _ = @need(keyword.place.line, feature, "TypeError", file: keyword.place.file)
}

fn Checker.need_keywords(edit self, call: Call, path: Str, arguments: Arguments) {
  for keyword in @keywords_of(call, arguments) {
    @need_keyword(keyword, :argument(path, keyword.name))
  }
}

// A method is known by its name alone, unless its class is known and has a row of its own.
fn Checker.method_rows(self, callee: Callee, keyword: Str) -> List<Feature> {
  if not callee.may_be_method or own_rows(callee, keyword).any(row => @known.lists(row)) {
    return []
  }

  @known.method_arguments(callee.name, keyword)
}

fn own_rows(callee: Callee, keyword: Str) -> List<Feature> {
  callee.value.references().filter_map(reference => {
    :library(path) = unwrapped(reference) else return none
    Feature.argument(path, keyword)
  })
}

fn unwrapped(reference: Reference) -> Reference {
  if reference is :partial(inner) { inner } else { reference }
}

// Reads the first argument of a call of functools.partial. Returns none for any other call.
fn Checker.read_wrapped(edit self, call: Call, callee: Value) -> Callee? {
  if not callee.references().has(:library(values.partial_class)) { return none }
  @read_callee(try call.arguments.first())
}

// A keyword only fails when the partial is called, so it's left for later, where no try guards it.
fn Checker.make_partial(edit self, call: Call, wrapped: Callee, arguments: Arguments) -> Value {
  nodes = @new_later()
  for keyword in @keywords_of(call, arguments) {
    for feature in own_rows(wrapped, keyword.name) + @method_rows(wrapped, keyword.name) {
      absence = @known.absence(feature, @version) else continue
      @nodes[nodes.whole].faults.push(Fault {
        place: keyword.place,
        cause: :lacks(feature, absence),
      })
    }
  }

  @leave_for_later(call.line, nodes)
  for reference in wrapped.value.references() {
    :function(closure) = unwrapped(reference) else continue
    keywords = @handed_on(call, @function_of(@closures[closure]))
    @leave_for_later(call.line, @nodes_for(closure, keywords))
  }

  values.partial(wrapped.value)
}

// Only the keywords are followed, as it isn't known which parameters the partial has filled.
fn Checker.call_partial(edit self, call: Call, inner: Reference, arguments: Arguments) {
  match inner {
    :library(path) => @need_keywords(call, path, arguments)
    :function(closure) if not @handed_on(call, @function_of(@closures[closure])).is_empty() =>
      _ = @call_function(Call { ..call, is_starred: true }, closure, arguments)
    else => {}
  }
}
