// What's known of a Python value without running anything.
import ./outlines { Comparison, Constant }
import ./setups { System }
import ./verdicts { Place }
import ./versions { Version }
import ./vocabulary { text_functions }

// Something whose use may count against a script.
pub type Reference =
  | library(path: Text)
  | module(Size)
  | function(Size)
  | parser_method(name: Text)  // A parser's error or exit.
  | partial(Reference)         // What functools.partial made of it.

// A keyword argument, where the code writes it.
pub data Written { place: Place, name: Text }

// One of the project's classes, by the scope of its body, or an instance of it.
pub data Own {
  module: Size,
  scope: Size,
  is_instance: Bool = false,
  may_be_subclass: Bool = false,  // It's the `self` or `cls` of a method whose caller isn't known.
}

pub type Shape =
  | constant(Constant)
  | tuple(List<Shape>)
  | truthy(Bool)  // All that's known is how an `if` would take it.
  | some_text     // Or else a caught error, which sys.exit prints as it does a text.
  | nonzero       // An error status whose number isn't kept, such as os.EX_CONFIG.
  | refusal       // It may be the error status with which a function turns this version away.
  | undefined     // This version skipped the code that binds the name.
  | parser        // It's sure to come from argparse.ArgumentParser(...).
  | own(Own)
  | method(Own, closure: Size)
  | keywords(List<Written>)              // A ** parameter that has at least these.
  | shows_patch(path: Text, when: Bool)  // If an `if` takes it as `when`, this name is there.
  | reference(Reference)
  | one_of(List<Reference>)  // Any of these, or anything else.

// Why a value is what it is. A setting such as DEBUG = False is only `written`, and never decides
// a branch, since somebody will change it. TYPE_CHECKING is `fixed`. If the `system` had any part
// in it, that's its basis, and a module that is or isn't installed counts as part of the `version`.
pub type Basis = written | fixed | version | system

// Says whether the value depends on the image.
pub fn Basis.is_checked(self) -> Bool { self is :version | :system }

// Whether a value is sure to be a module, whose names are no methods, or one of the project's `own`
// classes or its instance. A shape can't tell, as `six` and `os.environ` are both paths in the
// library. Where paths meet, the later of these wins, so a module with a fallback of None is still
// a module.
pub type Kind = blank | module | own | other

pub data Value {
  shape: Shape,
  basis: Basis = :written,
  kind: Kind = :other,
  // The checks that chose it had nothing but error statuses to pick from.
  is_wording: Bool = false,
}

pub const parser_class = "argparse.ArgumentParser"
pub const partial_class = "functools.partial"

pub fn unknown() -> Value { Value { shape: :one_of([]) } }

// A variable that has yet to be given any of its values.
pub fn blank() -> Value { Value { ..unknown(), kind: :blank } }

pub fn own(which: Own? = none) -> Value {
  Value { shape: if which is some(known) { :own(known) } else { unknown().shape }, kind: :own }
}

pub fn some_text() -> Value { Value { shape: :some_text } }

pub fn nonzero() -> Value { Value { shape: :nonzero } }

pub fn undefined(basis: Basis = :version) -> Value { Value { shape: :undefined, basis } }

pub fn constant(content: Constant) -> Value {
  Value { shape: :constant(content), kind: if content == :nothing { :blank } else { :other } }
}

pub fn library(path: Str) -> Value { Value { shape: :reference(:library(path)) } }

pub fn module(index: Size) -> Value { Value { shape: :reference(:module(index)), kind: :module } }

pub fn function(index: Size) -> Value { Value { shape: :reference(:function(index)) } }

// An instance has its class's attributes, as in pathlib.Path(".").walk.
pub fn instance(class: Str) -> Value {
  Value { shape: if class == parser_class { :parser } else { :one_of([:library(class)]) } }
}

pub fn keywords(written: [Written]) -> Value {
  if written.is_empty() { unknown() } else { Value { shape: :keywords(written) } }
}

// The result of functools.partial.
pub fn partial(target: Value) -> Value {
  references = target.references()
    .map(inner => if inner is :partial(_) { copy inner } else { Reference.partial(inner) })
  Value { shape: :one_of(references) }
}

pub fn boolean(is_true: Bool, basis: Basis) -> Value {
  Value { shape: :constant(:truth(is_true)), basis }
}

pub fn text(content: Str) -> Shape { :constant(:text(content)) }

fn number(n: Int) -> Shape { :constant(:number(n)) }

// A version check needs no more than a tuple of tuples, and deeper ones could double with each
// line.
pub fn tuple(items: [Value]) -> Value {
  var basis = Basis.written
  for item in items { basis = firmer(basis, item.basis) }
  shapes = items.map(item => if is_nested(item.shape) { unknown().shape } else { copy item.shape })
  Value { shape: :tuple(shapes), basis }
}

fn is_nested(shape: Shape) -> Bool {
  shape is :tuple(items) and items.any(item => item is :tuple(_))
}

pub fn firmer(a: Basis, b: Basis) -> Basis {
  if Int(a) > Int(b) { a } else { b }
}

pub fn Value.as_module(self) -> Value { Value { ..self, kind: :module } }

pub fn Value.is_module(self) -> Bool { @kind == :module or @shape is :reference(:module(_)) }

pub fn Value.references(self) -> List<Reference> {
  match @shape {
    :reference(reference) => [reference]
    :one_of(references) => references
    :parser => [:library(parser_class)]
    :constant(_)
      | :tuple(_)
      | :truthy(_)
      | :some_text
      | :nonzero
      | :refusal
      | :undefined
      | :own(_)
      | :method(_, _)
      | :keywords(_)
      | :shows_patch(_, _) => []
  }
}

// Says whether a function of the project's may be reached through this.
pub fn Value.may_hold_code(self) -> Bool {
  @is_object()
    or @shape is :tuple(_) | :one_of(_) | :keywords(_) | :method(_, _)
    or @shape is :reference(:function(_) | :module(_))
}

fn Value.is_object(self) -> Bool { @shape is :parser | :own(_) }

// Forgets a constant that may have changed since, and keeps track of any references.
pub fn Value.loosened(self) -> Value {
  if @shape is :reference(_) or @is_object() {
    Value { shape: @shape, kind: @kind }
  } else {
    Value { shape: :one_of(@references()), kind: @kind }
  }
}

// What a system check is likely to compare with, in lower case.
const system_words: List<Text> = [
  "cygwin", "darwin", "linux", "linux2", "mac", "macos", "nt", "posix", "win", "win32", "windows",
]

// Keeps only what a check could use, since a function is walked again for each new list of
// arguments. A function that's passed has escaped, so it counts already.
pub fn Value.as_argument(self, system: System?) -> Value {
  match @shape {
    :constant(:number(_)) | :nonzero | :tuple(_) | :reference(:library(_) | :module(_)) => self
    :parser | :own(_) => self
    :constant(_) | :truthy(_) if @basis != :written => self
    :constant(:text(word)) if system is not none and system_words.has(word.lower_ascii()) => self
    :constant(:text(_)) | :some_text => some_text()
    _ if @kind == :own => own()
    else => if @is_module() { unknown().as_module() } else { unknown() }
  }
}

// A value that may be either of these.
pub fn join(take a: Value, b: Value) -> Value {
  kind = if Int(a.kind) > Int(b.kind) { a.kind } else { b.kind }
  if a.shape == b.shape {
    // If a check chose the value on one path, it's no less sure for being written on the other.
    looser = if Int(a.basis) < Int(b.basis) { a.basis } else { b.basis }
    is_firm = looser.is_checked() or a.shape is not :one_of(_) | :some_text
    basis = if is_firm { firmer(a.basis, b.basis) } else { looser }
    is_wording = (a.is_wording or b.is_wording) and a.is_always_error() and b.is_always_error()
    return Value { ..a, basis, kind, is_wording }
  }

  if a.shape == :undefined or (a.kind == :blank and b.is_object()) { return b.loosened() }
  if b.shape == :undefined or (b.kind == :blank and a.is_object()) { return a.loosened() }
  var references = a.references()
  for reference in b.references() { references.push_unique(reference) }
  Value { shape: :one_of(references), kind }
}

// The same where paths meet. A flag that's false on both is still false, even if it's None on one,
// and a message that only one of them added to is still a message.
pub fn join_paths(take a: Value, b: Value) -> Value {
  if a.shape == b.shape or a.references().size + b.references().size > 0 { return join(a, b) }
  basis = firmer(a.basis, b.basis)
  if (Value { ..a, basis }).decision() is some(is_true)
      and (Value { ..b, basis }).decision() == is_true {
    return Value { shape: :truthy(is_true), basis }
  }

  if a.is_text() and b.is_text() { some_text() } else { join(a, b) }
}

// Returns which way a branch on this value goes, if that can be relied on.
pub fn Value.decision(self) -> Bool? {
  if @basis == :written { return none }
  match @shape {
    :constant(:number(n)) => n != 0
    :constant(:text(content)) => not content.is_empty()
    :constant(:truth(is_true)) | :truthy(is_true) => is_true
    :constant(:nothing) => false
    :tuple(items) => not items.is_empty()
    :reference(_) => true
    :constant(:real(_))
      | :one_of(_)
      | :some_text
      | :nonzero
      | :refusal
      | :undefined
      | :parser
      | :own(_)
      | :method(_, _)
      | :keywords(_)
      | :shows_patch(_, _) => none
  }
}

pub fn Value.as_text(self) -> Str? {
  if @shape is :constant(:text(content)) { content } else { none }
}

pub fn Value.is_text(self) -> Bool { @shape is :constant(:text(_)) | :some_text }

// sys.exit takes a message, or any number but 0, to mean an error.
pub fn Value.is_error_status(self) -> Bool {
  match @shape {
    :constant(:number(status)) => status != 0
    :constant(:text(_) | :truth(true)) | :some_text | :nonzero | :refusal => true
    else => false
  }
}

// Says whether it's an error status on every image.
pub fn Value.is_always_error(self) -> Bool {
  @is_error_status() and (@is_wording or not @basis.is_checked())
}

// Keeps only whether both are always errors, or even messages.
pub fn join_errors(a: Value, b: Value) -> Value {
  if not a.is_always_error() or not b.is_always_error() { return unknown() }
  if a.is_text() and b.is_text() { some_text() } else { nonzero() }
}

// Keeps only whether it's an error status, and why, so that it decides no branch.
pub fn Value.as_status(self) -> Value {
  if not @is_error_status() { return unknown() }
  Value { ..self, shape: if @is_text() { :some_text } else { :nonzero } }
}

pub fn Value.is_chosen_none(self) -> Bool { @shape == :constant(:nothing) and @basis.is_checked() }

pub fn Value.negated(self) -> Value? {
  if @shape is :shows_patch(path, when) { return Value { shape: :shows_patch(path, not when) } }
  boolean(not try @decision(), @basis)
}

// Returns the value of a name in the library, which is a constant if it tells the version or a
// system that's known.
pub fn of_library(path: Str, version: Version, system: System?) -> Value {
  if system is some(given) and path is "sys.platform" | "os.name" {
    is_old_linux = given == :linux and version.is_before(Version { major: 3, minor: 3 })
    platform = if is_old_linux { "linux2" } else { given.platform }
    return Value {
      shape: text(if path == "os.name" { given.family } else { platform }),
      basis: :system,
    }
  }

  parts = [number(version.major), number(version.minor), number(version.micro)]
  shape: Shape = match path {
    "sys.version_info" => :tuple([parts[0], parts[1], parts[2], text("final"), number(0)])
    "sys.hexversion" => number(version.rank() * 256 + 0xf0)
    "sys.version" => text("{in_full(version)} {made_up_build}")
    "six.PY2" => :constant(:truth(version.major == 2))
    "six.PY3" => :constant(:truth(version.major == 3))
    "typing.TYPE_CHECKING" => return boolean(false, :fixed)
    "os.linesep" => return some_text()
    _ if path.strip_prefix("os.") is some(name) and os_status(name) is some(status) => return status
    else => return library(path)
  }

  Value { shape, basis: :version }
}

// Returns none unless the name is one of the statuses in the module os, such as EX_CONFIG.
pub fn os_status(name: Str) -> Value? {
  if not name.starts_with("EX_") { return none }
  if name == "EX_OK" { constant(:number(0)) } else { nonzero() }
}

// It stands for the rest of sys.version, which isn't known.
const made_up_build = "(main)"

fn in_full(version: Version) -> Text { "{version.major}.{version.minor}.{version.micro}" }

// The result of one of the few library calls that checks and refusals are written with.
pub fn call_library(path: Str, arguments: [Value], version: Version, system: System?) -> Value? {
  full = Value { shape: text(in_full(version)), basis: :version }
  match (path, arguments) {
    ("platform.system", []) => Value { shape: text((try system).title), basis: :system }
    ("platform.python_version", []) => full
    ("platform.python_version_tuple", []) =>
      full.text_method_result("split", [Value { shape: text(".") }])
    ("tuple", [items]) if items.shape is :tuple(_) => items
    ("float", [digits]) => Value { ..digits, shape: :constant(:real(try digits.as_text())) }
    _ if text_functions.has(path) => some_text()
    ("enum.auto", []) => nonzero()
    ("int", [status]) if status.shape == :nonzero => status
    ("int", [digits]) => {
      Value { shape: number(try (try digits.as_text()).to_int()), basis: digits.basis }
    }
    else => none
  }
}

// The result of one of the few methods of a text that checks are written with.
pub fn Value.text_method_result(self, method: Str, arguments: [Value]) -> Value? {
  content = try @as_text()
  if @basis == :system and system_method(content, method, arguments) is some(shape) {
    return Value { ..self, shape, is_wording: @is_wording and shape is :constant(:text(_)) }
  }

  [argument] = arguments else return none
  given = try argument.as_text()
  match method {
    "startswith" => boolean(content.starts_with(given), @basis)
    "split" if given == "." => Value { ..self, shape: :tuple(content.split('.').map(text)) }
    else => none
  }
}

// The methods that only a system check is written with.
fn system_method(content: Str, method: Str, arguments: [Value]) -> Shape? {
  if content.ends_with(made_up_build) and method != "startswith" { return none }
  match (method, arguments) {
    ("lower", []) => text(content.lower_ascii())
    ("upper", []) => text(content.upper_ascii())
    ("startswith" | "endswith", [argument]) => {
      choices: List<Shape> = if argument.shape is :tuple(items) { items } else { [argument.shape] }
      for choice in choices {
        :constant(:text(part)) = choice else return none
        fits = if method == "startswith" {
          content.starts_with(part)
        } else {
          content.ends_with(part)
        }

        if fits { return :constant(:truth(true)) }
      }

      :constant(:truth(false))
    }
    else => none
  }
}

// The named fields of sys.version_info.
pub fn Value.field(self, name: Str) -> Value? {
  if not @basis.is_checked() or @shape is not :tuple([_, _, _, _, _]) { return none }
  @item(try ["major", "minor", "micro"].find_where(field => field == name))
}

// An index from the end gives none.
pub fn Value.item(self, index: Int) -> Value? {
  match @shape {
    :tuple(items) => Value { ..self, shape: try items.get(index) }
    :constant(:text(content)) => Value {
      ..self,
      shape: text(try content.slice(index, try index.checked_add(1))),
    }
    else => none
  }
}

// As in Python, a slice stops at the end of what it's taken from.
pub fn Value.slice(self, start: Int, end: Int?) -> Value? {
  match @shape {
    :tuple(items) => {
      kept = items.first_items(end else items.size)
      Value { ..self, shape: :tuple(kept[min(start, kept.size)..]) }
    }
    :constant(:text(content)) => {
      kept = content.first_bytes(end else content.size)
      Value { ..self, shape: text(kept[min(start, kept.size)..]) }
    }
    else => none
  }
}

pub fn compare(left: Value, comparison: Comparison, right: Value) -> Value? {
  basis = firmer(left.basis, right.basis)
  holds = match comparison {
    :less => try order(left.shape, right.shape) == :before
    :at_most => try order(left.shape, right.shape) != :after
    :equal if right.shape == :constant(:nothing) and left.shape is :shows_patch(_, true) =>
      return left.negated()
    :equal if right.shape == :constant(:nothing) and left.decision() == true => false
    :equal => try is_equal(left.shape, right.shape)
    :member
      if basis == :system
        and right.as_text() is some(whole)
        and not whole.ends_with(made_up_build) => whole.contains(try left.as_text())
    :member => try is_member(left.shape, right.shape)
  }

  boolean(holds, basis)
}

type Order = before | same | after

fn order_of<T: Ordered>(a: T, b: T) -> Order {
  if a < b { :before } else if b < a { :after } else { :same }
}

// This follows Python even where a script's author wouldn't want it to. As text, "3.10" is before
// "3.9", and the five parts of sys.version_info are never equal to (3, 9).
fn order(left: Shape, right: Shape) -> Order? {
  match (left, right) {
    (:constant(:number(a)), :constant(:number(b))) => order_of(a, b)
    (:constant(:text(a)), :constant(:text(b))) => order_of(a, b)
    (:constant(:real(_)), :constant(_)) | (:constant(_), :constant(:real(_))) => {
      (a, b) = (try to_float(left), try to_float(right))
      if a < b { :before } else if a > b { :after } else if a == b { :same } else { none }
    }
    (:constant(:truth(a)), :constant(:truth(b))) => order_of(a, b)
    (:tuple(a), :tuple(b)) => {
      for at in 0..min(a.size, b.size) {
        found = try order(a[at], b[at])
        if found != :same { return found }
      }

      order_of(a.size, b.size)
    }
    else => none
  }
}

fn to_float(shape: Shape) -> F64? {
  match shape {
    :constant(:number(n)) => F64(n)
    :constant(:real(digits)) => digits.to_float()
    else => none
  }
}

fn is_equal(left: Shape, right: Shape) -> Bool? {
  match (left, right) {
    (:constant(:nothing), :constant(other)) | (:constant(other), :constant(:nothing)) =>
      other == :nothing
    else => try order(left, right) == :same
  }
}

fn is_member(item: Shape, collection: Shape) -> Bool? {
  :tuple(items) = collection else return none
  for each_item in items {
    if try is_equal(item, each_item) { return true }
  }

  false
}
