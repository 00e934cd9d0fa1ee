// Modules that a laptop may lack even though its version of Python has them.
part of checker

const windows_modules: List<Text> = [
  "_msi", "_overlapped", "_winapi", "_winreg", "asyncio.windows_events", "asyncio.windows_utils",
  "msilib", "msvcrt", "nt", "winreg", "winsound",
]

const unix_modules: List<Text> = [
  "_posixsubprocess", "asyncio.unix_events", "fcntl", "grp", "posix", "pty", "pwd", "resource",
  "syslog", "termios", "tty",
]

// Windows never has these, and elsewhere they depend on the build.
const optional_unix_modules: List<Text> = [
  "_curses", "crypt", "curses", "dbm.gnu", "dbm.ndbm", "nis", "readline",
]

// These are standard, but only on some operating systems or builds. README.md lists them too.
const system_modules: List<Text> = windows_modules
  + unix_modules
  + optional_unix_modules
  + ["Tkinter", "_scproxy", "ossaudiodev", "spwd", "tkinter"]

// Says whether a system has one of those. Returns none if that depends on the build.
fn is_on(module: Str, system: System) -> Bool? {
  if windows_modules.has(module) { return system == :windows }
  if unix_modules.has(module) { return system != :windows }
  if optional_unix_modules.has(module) and system == :windows { return false }
  match module {
    "_scproxy" => system == :macos
    "spwd" => system == :linux
    "ossaudiodev" if system != :linux => false
    else => none
  }
}

table other_name(module: Str) -> Str? {
  "winreg"  => "_winreg"
  "_winreg" => "winreg"
  "tkinter" => "Tkinter"
  "Tkinter" => "tkinter"
  else      => none
}

// Finds the one that a dotted name is, or is in.
fn system_module(path: Str) -> Text? {
  system_modules.first_where(module => {
    path.strip_prefix(module) is some(rest) and (rest.is_empty() or rest.starts_with("."))
  })
}

// Starts a path to the handler that a system without the module would run. That's no fault of the
// version's, so nothing goes into the graph.
fn Checker.miss_on_some_systems(edit self, module: Str) {
  claim if is_unguarded(old @frames) { is_unguarded(@frames) }

  for depth in reverse 0..@frame().guards.size {
    guard = @frame().guards[depth]
    at = guard.attempt.handler_for("ModuleNotFoundError") else continue
    handler = guard.attempt.handlers[at]
    if @is_let_off(handler, module) { continue }
    is_passed_on = @last_statement(handler.body) is some(:rethrow)
    miss = Miss { handler: at, module, start: @save_in(guard.scope, guard.attempt.binds) }
    @frame().guards[depth].misses.push(miss)
    if not is_passed_on { return }
  }

  @frame().missed.add(module)
}

// Such a handler is for other versions. A system without the module would fail in it in just the
// same way.
fn Checker.is_let_off(self, handler: Handler, module: Str) -> Bool {
  knows_version = @known.dates(:module(module)) or (@setup is not none and @version.major >= 3)
  other_name(module) is some(name) and handler.imports.has(name) and knows_version
}

// Returns none of them unless each of the modules has one.
fn other_names(misses: [Miss]) -> List<Text> {
  names: List<Text> = misses.filter_map(miss => copy other_name(miss.module))
  if names.size == misses.size { names } else { [] }
}

// A handler that only runs where a module is missing has tried its other name, which is missing
// too. That leads to any handler around the import, but it's nobody's fault.
fn Checker.excuse_import(edit self) {
  claim if is_unguarded(old @frames) { is_unguarded(@frames) }

  @frame().hazards.otherwise.add("ModuleNotFoundError")
  if @catcher("ModuleNotFoundError") is some((depth, _)) { @end_path(:caught(depth)) }
}
