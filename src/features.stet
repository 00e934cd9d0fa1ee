// The supplied table of what each version of Python introduced and removed.
import ./sheets { Row }
import ./syntax { Construct }
import ./versions { Span, Version }

pub type Feature =
  | syntax(Construct)
  | module(path: Text)
  | name(path: Text)    // Something in a module, such as math.isqrt, or a built-in.
  | method(name: Text)  // It's known by its name alone, whatever it's called on.
  | argument(function: Text, keyword: Text)
  | subscript(path: Text)
  | union(Operands)

// What the | operator is applied to.
pub type Operands = types | dicts

pub Feature is Shown {
  fn text(self) -> Text {
    match self {
      :syntax(construct) => construct.description
      :module(path) => "the module {path}"
      :name(path) => path
      :method(name) => "the method {name}"
      :argument(function, keyword) => "{function}({keyword}=...)"
      :subscript(path) => "{path}[...]"
      :union(operands) => "| between {operands.name}"
    }
  }
}

// Why a version doesn't have a feature.
pub type Absence = arrives_in(Version) | removed_in(Version)

// A feature has several spans if it was removed and brought back, or added to several series.
pub type Table {
  pub readonly spans: Map<Feature, List<Span>>,
  paths: Set<Text>,
  by_method: Map<(Text, Text), List<Feature>>,
}

pub spec fn rules_out(features: Table, feature: Feature, version: Version) -> Bool {
  features.spans.get(feature) is some(spans)
    and spans.size > 0
    and every span in spans { not span.has(version) }
}

pub fn Table.lists(self, feature: Feature) -> Bool { @spans.has(feature) }

// A row with no versions, such as module,docker,, doesn't say that every laptop has the feature.
pub fn Table.dates(self, feature: Feature) -> Bool {
  @spans.get(feature) is some(spans) and spans.any(span => span != Span {})
}

// Says whether any row is about this function or class, or about something in it.
pub fn Table.knows_path(self, path: Str) -> Bool { @paths.has(path) }

// Finds rows such as pathlib.Path.unlink(missing_ok) for a call on a value of unknown type.
pub fn Table.method_arguments(self, method: Str, keyword: Str) -> List<Feature> {
  @by_method.get((copy method, copy keyword)) else []
}

// Says whether this is listed, or is in a module that is.
pub fn Table.covers(self, path: Str) -> Bool {
  (parent, last) = path.cut_last('.')
  @lists(:name(path)) or @lists(:module(path)) or (last is not none and @lists(:module(parent)))
}

// Returns none if the version has the feature, or the table doesn't list it.
pub fn Table.absence(self, feature: Feature, version: Version) -> Absence? {
  claim (result is not none) == rules_out(self, feature, version)

  spans = try @spans.get(feature)
  if spans.is_empty() or spans.any(span => span.has(version)) { return none }
  explain(spans, version)
}

fn explain(spans: [Span], version: Version) -> Absence {
  arrivals = spans.filter_map(span => span.introduced).filter(first => version.is_before(first))
  if arrivals.min_by(first => first.rank()) is some(next) { return :arrives_in(next) }
  removals = spans.filter_map(span => span.removed)
  :removed_in(removals.max_by(end => end.rank()) else panic("every span has ended"))
}

// Reads a CSV with the columns kind, name, introduced and removed.
pub fn parse(text: Str) -> Table {
  var spans = Map<Feature, List<Span>>()
  for row in sheets.rows(text, ["kind", "name", "introduced", "removed"]) {
    spans.get_or_insert(read_feature(row), []).push(read_span(row))
  }

  // With an empty table, every script would seem to run everywhere.
  if spans.is_empty() {
    fail sheets.Mistake { line: 1, message: "no features are listed" }
  }

  Table { spans, paths: paths_in(spans.keys()), by_method: method_arguments_in(spans.keys()) }
}

fn paths_in(features: [Feature]) -> Set<Text> {
  var paths = Set<Text>()
  for feature in features {
    if feature is :module(path) | :name(path) | :argument(path, _) | :subscript(path) {
      parts = path.split('.').list()
      for size in 1..=parts.size { paths.add(parts[..size].join(".")) }
    }
  }

  paths
}

fn method_arguments_in(features: [Feature]) -> Map<(Text, Text), List<Feature>> {
  var found = Map<(Text, Text), List<Feature>>()
  for feature in features {
    :argument(path, keyword) = feature else continue
    (owner, some(method)) = path.cut_last('.') else continue
    if is_class(owner) {
      found.get_or_insert((copy method, copy keyword), []).push(feature)
    }
  }

  found
}

// This goes by Python's custom of naming a class with a capital.
pub fn is_class(path: Str) -> Bool {
  (whole, last) = path.cut_last('.')
  (last else whole).get(0) is some('A'..='Z')
}

fn read_feature(row: Row) -> Feature {
  name = row.cells[1]
  match row.cells[0] {
    "syntax" =>
      :syntax(Construct.from_name(name) else fail row.mistake("no syntax is known as \"{name}\""))
    "module" => :module(dotted(row, name))
    "name" => :name(dotted(row, name))
    "method" => :method(dotted(row, name).split('.').last() else panic("a split has a part"))
    "argument" => {
      (function, rest) = name.cut('(')
      keyword =
        rest?.strip_suffix(")") else fail row.mistake("write an argument as function(keyword)")
      :argument(dotted(row, function), dotted(row, keyword))
    }
    "subscript" => :subscript(dotted(row, name))
    "union" =>
      :union(Operands.from_name(name) else fail row.mistake("a union is of types or dicts"))
    else => fail row.mistake(
      "the kind has to be syntax, module, name, method, argument, subscript or union"
    )
  }
}

// A name that could never match, such as "math.isqrt()", would let scripts through unnoticed.
fn dotted(row: Row, name: Str) -> Text {
  is_dotted = name.split('.').all(part => not part.is_empty() and part.bytes.all(is_name_byte))
  if not is_dotted { fail row.mistake("\"{name}\" isn't a Python name") }
  name.trim_prefix("builtins.")
}

fn is_name_byte(byte: u8) -> Bool {
  byte.is_letter() or byte.is_digit() or byte == '_' or byte > 127
}

fn read_span(row: Row) -> Span {
  introduced: Version? = if row.cells[2].is_empty() { none } else { row.version(2) }
  removed: Version? = if row.cells[3].is_empty() { none } else { row.version(3) }
  if introduced is some(first) and removed is some(end) and not first.is_before(end) {
    fail row.mistake("it has to be introduced before it's removed")
  }

  Span { introduced, removed }
}
