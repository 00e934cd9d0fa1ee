// What's known of a Python value without running anything.

// Something whose use may count against a script.
pub type Reference = library(path: Text)

pub type Value =
  | reference(Reference)
  | one_of(List<Reference>)  // Any of these, or anything else.

pub fn unknown() -> Value { :one_of([]) }

pub fn library(path: Str) -> Value { :reference(:library(path)) }

pub fn Value.references(self) -> List<Reference> {
  match self {
    :reference(reference) => [reference]
    :one_of(references) => references
  }
}

// A value that may be either of these.
pub fn join(a: Value, b: Value) -> Value {
  if a == b { return a }
  var references = a.references()
  for reference in b.references() { references.push_unique(reference) }
  :one_of(references)
}
