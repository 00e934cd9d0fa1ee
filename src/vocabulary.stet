// The names in Python's library that a script apologizes and gives up with.
//
// Where the checker knows what a name stands for, it matches the whole path, such as "sys.exit".
// Elsewhere it goes by the last name in the code, such as "exit".

pub const exit_functions: List<Text> = ["sys.exit", "exit", "quit", hard_exit_function]
pub const exit_names: List<Text> = last_names(exit_functions)

// This one raises no SystemExit, so nothing catches it.
pub const hard_exit_function = "os._exit"

// The methods of an ArgumentParser that exit.
pub const parser_exits: List<Text> = ["error", "exit"]

// These return a text whatever they're given, and so does a text's method `joiner`.
pub const text_functions: List<Text> = ["str", "textwrap.dedent", "textwrap.fill"]
pub const joiner = "join"
pub const text_names: List<Text> = last_names(text_functions) + [joiner]

// The last names of the calls that print.
pub const printers: List<Text> = [
  "print", "write", "input", "info", "warn", "warning", "error", "critical",
]

// The last names of the calls that a script makes to apologize, which don't count as work.
pub const apologies: List<Text> =
  printers + exit_names + ["flush", "format", "python_version", "str", "repr", "map"]

// No method of a text is work either. Where it isn't known what's a text, these are taken for such.
pub const text_methods: List<Text> = [joiner, "split"]

fn last_names(paths: [Text]) -> List<Text> {
  Set.of(paths.map(path => copy (path.cut_last('.').1 else path))).keys()
}
