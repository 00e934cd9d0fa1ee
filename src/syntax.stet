// The constructs that the parser recognizes. The table of features says when each one arrived.

pub table Construct          | description: Str {
  print_statement            | "a print statement"
  print_function             | "print as a function"
  exec_name                  | "exec as a name"
  unicode_name               | "a non-ASCII name"
  function_annotation        | "a function annotation"
  keyword_only_parameter     | "a keyword-only parameter"
  nonlocal_statement         | "nonlocal"
  raise_from                 | "raise ... from"
  starred_target             | "a starred assignment target"
  class_keyword              | "a keyword or * among a class's bases"
  ellipsis                   | "... outside a subscript"
  undeclared_utf8            | "non-ASCII text with no coding line"
  yield_from                 | "yield from"
  generator_return           | "returning a value from a generator"
  raw_bytes                  | "the prefix rb"
  async_function             | "async def"
  matrix_multiply            | "the @ operator"
  extended_unpacking         | "* or ** unpacking in this position"
  f_string                   | "an f-string"
  variable_annotation        | "a variable annotation"
  numeric_underscore         | "an underscore in a number"
  async_generator            | "an async generator"
  async_comprehension        | "an async comprehension"
  comma_after_star           | "a trailing comma after a starred parameter"
  future_annotations         | "from __future__ import annotations"
  loose_async_generator      | "an async generator expression outside async code"
  bare_annotated_value       | "a bare tuple or yield after an annotation"
  walrus                     | "the := operator"
  positional_only_parameter  | "a positional-only parameter"
  f_string_equals            | "= in an f-string"
  starred_return             | "bare * unpacking after return or yield"
  continue_in_finally        | "continue inside finally"
  relaxed_decorator          | "an expression as a decorator"
  starred_iterable           | "bare * unpacking after for ... in"
  starred_operand            | "bare * unpacking after += or the like"
  parenthesized_with         | "parentheses around the items of a with"
  bare_walrus_item           | "bare := in a set, a subscript or a generator argument"
  match_statement            | "a match statement"
  except_star                | "except*"
  starred_subscript          | "* in a subscript or an annotation"
  nested_async_comprehension | "an async comprehension inside a plain one"
  type_statement             | "a type statement"
  type_parameters            | "a list of type parameters"
}

pub data Use { line: Int, construct: Construct }
