// A file's code, reduced to what can matter to a version of Python. outliner.py builds it.
//
// The parts refer to each other by their positions in the Outline's lists. A nested value could
// only cross from Python to a depth that a long elif chain exceeds.
import ./features { Operands }

pub type ExprId = Size
pub type BlockId = Size
pub type FunctionId = Size

pub data Outline {
  top: BlockId,
  expressions: List<Expr>,
  blocks: List<List<Statement>>,
  functions: List<Function>,
  // The names and attributes that the file reads anywhere, apart from a function's own name.
  mentioned_names: Set<Text>,
  mentioned_attributes: Set<Text>,
  assigned_attributes: Set<Text>,  // Those that it assigns, on whatever value.
  // What the file declares global or nonlocal, and so may change at any call.
  shared_names: Set<Text>,
  // The built-ins that the file binds, which still mean something where it doesn't.
  shadowed_builtins: Set<Text>,
  method_names: Set<Text>,
  // The last names of the functions whose results it passes to sys.exit.
  status_functions: Set<Text>,
  class_names: Set<Text>,
  subclasses: List<Subclass>,
  // Each line with an import that's outside any function, loop, condition or guard, and the names
  // that it takes by `from`.
  unconditional_imports: Map<Int, Set<Text>>,
  tried_imports: Map<Int, Set<Text>>,  // The same for those that are only inside a try's body.
}
  where @blocks[@top].all(statement => {
    statement is not :load(request) or @unconditional_imports.has(request.line)
  })

pub fn Outline.has_top_level_import(self, line: Int) -> Bool {
  @unconditional_imports.has(line) or @tried_imports.has(line)
}

// Says whether the file may bind names that none of its statements shows.
pub fn Outline.is_dynamic(self) -> Bool {
  @mentioned_names.has("exec") or @mentioned_names.has("globals")
}

// A class, with the last name of one of its bases, and what it may replace of that base's.
pub data Subclass {
  name: Text,
  base: Text,
  origin: Text?,  // The last name of the module that the base is taken from, if the code shows one.
  members: Set<Text>,
}

// A float is kept as Python prints it.
pub type Constant = number(Int) | real(Text) | text(Text) | truth(Bool) | nothing

// The other operators are negations of these.
pub type Comparison = less | at_most | equal | member

pub type Expr =
  | constant(Constant)
  | variable(line: Int, identifier: Text)
  | attribute(line: Int, owner: ExprId, member: Text)
  | call(Call)
  | index(line: Int, owner: ExprId, key: ExprId)
  | slice(owner: ExprId, start: Int, end: Int?)
  | tuple(List<ExprId>)
  | compare(ExprId, Comparison, ExprId)
  | both(ExprId, ExprId)
  | either(ExprId, ExprId)
  | negation(ExprId)
  | choice(condition: ExprId, yes: ExprId, no: ExprId)
  | union(line: Int, kind: Operands, parts: List<ExprId>)
  | formatted(parts: List<ExprId>)  // A string that is made from these.
  | sum(ExprId, ExprId)
  // The error that a handler names. One for SystemExit may have any status, so it isn't this.
  | caught
  | anonymous(FunctionId)
  | comprehension(BlockId)
  | walrus(identifier: Text, value: ExprId)
  | other(parts: List<ExprId>)

pub data Call {
  line: Int,
  callee: ExprId,
  arguments: List<ExprId>,
  keywords: List<Keyword>,
  is_starred: Bool,  // With * or **, it isn't known which parameter gets which argument.
}

pub data Keyword { line: Int, name: Text, value: ExprId }

pub type Statement =
  | evaluate(ExprId)
  | assign(targets: List<Target>, value: ExprId)
  | load(Import)
  | branch(Branch)
  | repeat(body: BlockId, binds: List<Text>, changes: Changes)
  | attempt(Attempt)
  | define(FunctionId)
  | define_class(identifier: Text, header: List<ExprId>, body: BlockId)
  | give(Return)
  | jump                                          // break or continue
  | throw(line: Int, error: Text, value: ExprId)  // For SystemExit, the value is the status.
  | rethrow

// If it returns a constant from a top-level `main`, and its branch or handler has done nothing but
// make calls and set local variables, `after_calls` has the last names of those calls. The parser
// lists them, since an outline doesn't show which function is at the top level, or tell an `if`
// from a `while` or a `case`. It leaves what the names mean to vocabulary.stet.
pub data Return { line: Int, value: ExprId, after_calls: List<Text> }

pub type Target =
  | variable(Text)
  | unpack(List<Target>)
  | rest(Target)  // *others
  | attribute(owner: ExprId, member: Text)
  | other(ExprId)

// "from ..a.b import c as d" has level 2, the path a and b, the member c and the alias d.
pub data Import { line: Int, level: Size, path: List<Text>, member: Text?, alias: Text? }

// `binds` lists the names that any part of a statement may bind.
pub data Branch { condition: ExprId, yes: BlockId, no: BlockId, binds: List<Text> }

// Those of the names that the statement only ever changes in one way. `ok = ok and f()` counts as
// setting False, since it leaves that as it is.
pub type Changes = Map<Text, Change>
pub type Change = set_to(Constant) | added_to

pub data Attempt {
  // Any assignments to attributes that it starts with, and the imports before them.
  opening: BlockId,
  body: BlockId,  // The rest of what's tried.
  has_calls: Bool,
  handlers: List<Handler>,
  otherwise: BlockId,
  cleanup: BlockId,
  binds: List<Text>,
  changes: Changes,
}

pub data Handler {
  errors: List<Text>,  // A bare "except:" has the error BaseException.
  is_built_in: Bool,   // So are all those errors, so it's known what they stand for.
  body: BlockId,
  imports: Set<Text>,  // The top-level modules that it imports, outside any if or try of its own.
}

pub fn Handler.is_broad(self) -> Bool { @errors.has("Exception") or @errors.has("BaseException") }

pub fn Handler.names(self, error: Str) -> Bool {
  @errors.any(name => name == error or (name == "ImportError" and error == "ModuleNotFoundError"))
}

// Stands for the error of os._exit, which ends a script without raising one.
pub const hard_exit = "<os._exit>"

pub fn Handler.catches(self, error: Str) -> Bool {
  if error == hard_exit { return false }
  @names(error) or if error == "SystemExit" { @errors.has("BaseException") } else { @is_broad() }
}

// A name such as ERRORS may stand for any error, though hardly for an exit.
pub fn Handler.may_catch(self, error: Str) -> Bool {
  @catches(error) or not (@is_built_in or error == "SystemExit" or error == hard_exit)
}

// "except Exception" around real work is there to log a crash, so it isn't taken for a fallback.
pub fn Attempt.handler_for(self, error: Str) -> Size? {
  at = try @handlers.find_where(handler => handler.catches(error))
  if @handlers[at].names(error) or not @has_calls { at } else { none }
}

pub data Function {
  line: Int,
  name: Text,
  header: List<ExprId>,  // The decorators, and the annotations that Python evaluates.
  parameters: List<Parameter>,
  body: BlockId,
  is_decorated: Bool,
  is_lazy: Bool,  // Calling a generator or a coroutine doesn't run its body.
}

pub data Parameter {
  name: Text,
  is_positional: Bool,
  is_named: Bool,      // It takes the keyword of its name.
  is_handed_on: Bool,  // It's the ** parameter, and is used for nothing but ** in calls.
  preset: ExprId?,
}
