"""Finds the returns that may stand for an exit: those whose value goes to sys.exit, and main's early ones."""
import ast
import itertools
import sys
from collections import namedtuple

from find_syntax import own_nodes
from spellings import last_name

# What may hold an exit status. A function goes by its last name, and its result counts as its variable RESULT.
Holder = namedtuple("Holder", "function variable")
RESULT = "<result>"
EXIT = Holder(None, "<exit>")


class StatusFlow:
    """Follows exit statuses back through variables and returns. Each `function` is the one that the code is in."""

    def __init__(self):
        self.sources = {}  # For each Holder, those that its value is taken from.

    def note_exit(self, function, value):
        self.note(EXIT, function, value)

    def note_return(self, function, value):
        self.note(Holder(function, RESULT), function, value)

    def note_assignment(self, function, variable, value):
        self.note(Holder(function, variable), function, value)

    def note(self, taker, function, value):
        match value:
            case ast.Call():
                self.sources.setdefault(taker, set()).add(Holder(last_name(value.func), RESULT))
            case ast.Name():
                self.sources.setdefault(taker, set()).add(Holder(function, value.id))

    def status_functions(self):
        found, waiting = set(), [EXIT]
        while waiting:
            new = self.sources.get(waiting.pop(), set()) - found
            found |= new
            waiting.extend(new)
        return {each.function for each in found if each.variable == RESULT}


def early_returns(tree):
    """Yields each return that has `after_calls`, as outlines.stet describes them, and those names."""
    for main in mains(tree):
        nodes = list(own_nodes(main))
        shared = {name for node in nodes if isinstance(node, ast.Global) for name in node.names}
        blocks = [node.body for node in nodes if isinstance(node, (ast.If, ast.ExceptHandler))]
        for block in blocks + [node.orelse for node in nodes if isinstance(node, ast.If)]:
            if block and isinstance(block[-1], ast.Return) and is_constant(block[-1].value):
                before = lambda: itertools.chain.from_iterable(map(ast.walk, block[:-1]))
                if not any(has_other_effect(node, shared) for node in before()):
                    yield block[-1], [last_name(node.func) for node in before() if isinstance(node, ast.Call)]


def mains(node):
    """Yields each function named main that's defined at the top level, under whatever condition."""
    for child in ast.iter_child_nodes(node):
        if isinstance(child, (ast.FunctionDef, ast.AsyncFunctionDef)):
            if child.name == "main":
                yield child
        elif not isinstance(child, (ast.ClassDef, ast.expr)):
            yield from mains(child)


def has_other_effect(node, shared):
    """Says whether a node does more than make a call, set a local variable or import the library."""
    match node:
        case ast.Name(ctx=ast.Store()):
            return node.id in shared
        case ast.Attribute() | ast.Subscript():
            return not isinstance(node.ctx, ast.Load)
        case ast.Import():
            return any(each.name not in sys.stdlib_module_names for each in node.names)
        case ast.ImportFrom():
            return node.module not in sys.stdlib_module_names
        case ast.Expr() | ast.Assign() | ast.AnnAssign() | ast.AugAssign() | ast.If() | ast.For() | ast.Pass():
            return False
    return isinstance(node, (ast.stmt, ast.Await, ast.Yield, ast.YieldFrom))


def is_constant(node):
    return node is None or isinstance(node.operand if isinstance(node, ast.UnaryOp) else node, ast.Constant)
