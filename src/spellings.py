"""What can be told of an ast node from the names that it's written with."""
import ast
import builtins

BUILTINS = {*dir(builtins), *"basestring buffer cmp execfile file intern long raw_input reduce reload unichr".split(),
            *"unicode xrange exit quit WindowsError".split()}


def last_name(node):
    return getattr(node, "id", None) or getattr(node, "attr", "")


def is_call_of(node, name):
    return isinstance(node, ast.Call) and last_name(node.func) == name


def suppressed_errors(node):
    """Returns None unless a `with` statement has a `suppress(...)`, and else the first one's arguments."""
    return next((item.context_expr.args for item in node.items if is_call_of(item.context_expr, "suppress")), None)
