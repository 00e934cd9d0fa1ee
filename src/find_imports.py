"""Finds the imports that nothing guards, in a file's top level or in a handler.

The two searches stop at the same guards, and differ in what else they stop at:
- At a top level, the question is whether a script can get past the import. So the search stops at all that may
  skip it, and goes into a try that can't catch its failure.
- In a handler, the question is whether it's there to import a module by its other name. So the search stops at any
  try, and goes into a loop, an `and` or an `or`.
"""
import ast

from find_syntax import COMPREHENSIONS, FUNCTIONS, LOOPS
from spellings import BUILTINS, last_name, suppressed_errors

GUARDS = (ast.If, ast.IfExp, ast.Match, *FUNCTIONS)
MAY_SKIP = (ast.BoolOp, ast.Assert, *COMPREHENSIONS, *LOOPS)
TRIES = (ast.Try, ast.TryStar)
IMPORT_FUNCTIONS = ("import_module", "__import__")
# Many nodes are these, which hold no import, so passing over them saves time.
LEAVES = (ast.Name, ast.Constant, ast.expr_context, ast.alias)


def top_level_imports(tree):
    """Returns the Outline's unconditional_imports and tried_imports."""
    unconditional, tried = {}, {}
    waiting = [(tree, unconditional)]
    while waiting:
        node, lines = waiting.pop()
        if isinstance(node, LEAVES) or is_guard(node) or isinstance(node, MAY_SKIP):
            continue
        parts = ast.iter_child_nodes(node)
        if isinstance(node, TRIES) and any(may_catch_import(each.type) for each in node.handlers):
            waiting.extend((part, tried) for part in node.body)
            parts = node.finalbody
        elif isinstance(node, TRIES):
            parts = node.finalbody + node.body + node.orelse
        else:
            note_import(node, lines)
        waiting.extend((part, lines) for part in parts)
    return unconditional, tried


def note_import(node, lines):
    """If the node is an import, adds its lines, with the names that it takes by `from`."""
    match node:
        case ast.Import():
            for each in node.names:
                lines.setdefault(each.lineno, set())
        case ast.ImportFrom():
            for each in node.names:
                lines.setdefault(each.lineno, set()).add(each.name)
        case ast.Call() if last_name(node.func) in IMPORT_FUNCTIONS:
            lines.setdefault(node.lineno, set())


def handler_imports(node):
    """Yields the modules that a handler, or a part of one, imports outside any guard or try of its own."""
    if isinstance(node, LEAVES) or is_guard(node) or isinstance(node, TRIES):
        return
    match node:
        case ast.Import():
            yield from (each.name for each in node.names)
        case ast.ImportFrom(level=0):
            yield node.module
        case ast.Call(args=[ast.Constant(value=str(name)), *_]) if last_name(node.func) in IMPORT_FUNCTIONS:
            if name.isascii():
                yield name
    for child in ast.iter_child_nodes(node):
        yield from handler_imports(child)


def is_guard(node):
    """An `async with` isn't one, as contextlib's suppress can't be used in it."""
    return isinstance(node, GUARDS) or isinstance(node, ast.With) and suppressed_errors(node) is not None


def may_catch_import(error):
    """Only a built-in class is known not to."""
    if isinstance(error, ast.Tuple):
        return any(map(may_catch_import, error.elts))
    return last_name(error) not in BUILTINS - {"BaseException", "Exception", "ImportError", "ModuleNotFoundError"}
