"""Finds the constructs of syntax.stet in a parsed file, with no regard for what guards them."""
import ast
import codecs
import re

from stet import Construct, Use

FUNCTIONS = (ast.FunctionDef, ast.AsyncFunctionDef, ast.Lambda)
COMPREHENSIONS = (ast.ListComp, ast.SetComp, ast.DictComp, ast.GeneratorExp)
LOOPS = (ast.For, ast.AsyncFor, ast.While)
LITERAL = re.compile(rb"""#[^\n]*|(\w+)('{3}|"{3}|'|")(?:\\.|[^\\])*?\2""", re.DOTALL)
CODING_LINE = re.compile(r"[ \t\f]*#.*?coding[:=][ \t]*[-\w.]+")

# The nodes that are a construct by themselves.
NODES = {
    ast.AnnAssign: Construct.variable_annotation,
    ast.AsyncFunctionDef: Construct.async_function,
    ast.JoinedStr: Construct.f_string,
    ast.Match: Construct.match_statement,
    ast.NamedExpr: Construct.walrus,
    ast.Nonlocal: Construct.nonlocal_statement,
    ast.TryStar: Construct.except_star,
    ast.YieldFrom: Construct.yield_from,
}


def find_syntax(tree, source, lines):
    finder = Finder(tree, lines)
    found = {(node.lineno, construct) for each in ast.walk(tree) for node, construct in finder.constructs(each)}
    is_declared = source.startswith(codecs.BOM_UTF8) or any(CODING_LINE.match(line) for line in lines[:2])
    if not is_declared and not source.isascii():
        first = next(number for number, line in enumerate(source.splitlines(), 1) if not line.isascii())
        found.add((first, Construct.undeclared_utf8))
    return [Use(line, construct) for line, construct in sorted(found)]


def guess_syntax(lines, line, message):
    """Recognizes the commonest constructs that are too old or too new for the parser."""
    text = lines[line - 1] if line <= len(lines) else ""
    if message.startswith("Missing parentheses in call to 'print'"):
        return [Use(line, Construct.print_statement)]
    if re.match(r"\s*type\s+\w+\s*[=\[]", text):
        return [Use(line, Construct.type_statement)]
    if re.match(r"\s*(async\s+def|def|class)\s+\w+\s*\[", text):
        return [Use(line, Construct.type_parameters)]
    return []


class Finder:
    def __init__(self, tree, lines):
        self.lines = [line.encode() for line in lines]  # The ast's columns count bytes.
        self.parents = {child: node for node in ast.walk(tree) for child in ast.iter_child_nodes(node)}
        self.futures = {name.name for node in tree.body if is_future(node) for name in node.names}

    def constructs(self, node):
        """Yields each construct that the node uses, after the node whose line to blame."""
        if type(node) in NODES:
            yield node, NODES[type(node)]
        if isinstance(node, FUNCTIONS):
            yield from self.in_function(node)
        for decorator in getattr(node, "decorator_list", []):
            if not self.is_plain_decorator(decorator):
                yield decorator, Construct.relaxed_decorator
        if isinstance(node, COMPREHENSIONS) and is_asynchronous(node):
            yield from self.in_async_comprehension(node)
        for name in identifiers(node):
            yield from self.in_name(node, name)

        match node:
            case ast.ImportFrom(names=names) if is_future(node) and any(n.name == "annotations" for n in names):
                yield node, Construct.future_annotations
            case ast.Raise(cause=ast.expr()):
                yield node, Construct.raise_from
            case ast.ClassDef() if node.keywords or any(isinstance(base, ast.Starred) for base in node.bases):
                yield node, Construct.class_keyword
            case ast.BinOp(op=ast.MatMult()) | ast.AugAssign(op=ast.MatMult()):
                yield node, Construct.matrix_multiply
            case ast.AugAssign(value=value) if self.is_bare_starred(value):
                yield node, Construct.starred_operand
            case ast.AnnAssign(value=value) if self.is_bare_value(node, value):
                yield node, Construct.bare_annotated_value
            case ast.Starred(ctx=ast.Store()):
                yield node, Construct.starred_target
            case ast.Return(value=value) | ast.Yield(value=value) if self.is_bare_starred(value):
                yield node, Construct.starred_return
            case ast.For(iter=items) | ast.AsyncFor(iter=items) if self.is_bare_starred(items):
                yield items, Construct.starred_iterable
            case ast.Subscript(slice=index) if self.is_bare_starred(index):
                yield node, Construct.starred_subscript
            case ast.Tuple(elts=items) | ast.List(elts=items) | ast.Set(elts=items):
                if any(isinstance(item, ast.Starred) and isinstance(item.ctx, ast.Load) for item in items):
                    yield node, Construct.extended_unpacking
            case ast.Dict(keys=keys) if None in keys:
                yield node, Construct.extended_unpacking
            case ast.Call():
                yield from self.in_call(node)
            case ast.Constant(value=int() | float() | complex()) if self.has_underscore(node):
                yield node, Construct.numeric_underscore
            case ast.Constant(value=bytes()) if self.has_raw_prefix(node):
                yield node, Construct.raw_bytes
            case ast.Constant(value=value) if value is ... and not self.is_in_index(node):
                yield node, Construct.ellipsis
            case ast.JoinedStr() if self.has_equals_field(node):
                yield node, Construct.f_string_equals
            case ast.NamedExpr() if self.is_bare_item(node):
                yield node, Construct.bare_walrus_item
            case ast.Continue() if self.is_in_finally(node):
                yield node, Construct.continue_in_finally
            case ast.With() | ast.AsyncWith() if self.has_parenthesized_items(node):
                yield node, Construct.parenthesized_with

    def in_function(self, node):
        args = node.args
        starred = [arg for arg in [args.vararg, *args.kwonlyargs, args.kwarg] if arg]
        for annotation in [getattr(node, "returns", None)] + [arg.annotation for arg in parameters(node)]:
            if annotation:
                yield annotation, Construct.function_annotation
            if isinstance(annotation, ast.Starred):
                yield annotation, Construct.starred_subscript
        if args.posonlyargs:
            yield args.posonlyargs[0], Construct.positional_only_parameter
        if args.kwonlyargs:
            yield args.kwonlyargs[0], Construct.keyword_only_parameter
        if starred:
            last = max(starred + [default for default in args.kw_defaults if default], key=end)
            following = node.body if isinstance(node, ast.Lambda) else node.returns or node.body[0]
            if re.match(rb"\)*,", self.code(end(last), start(following))):
                yield last, Construct.comma_after_star

        inside = list(own_nodes(node))
        if yields := [each for each in inside if isinstance(each, (ast.Yield, ast.YieldFrom))]:
            if isinstance(node, ast.AsyncFunctionDef):
                yield min(yields, key=start), Construct.async_generator
            for each in inside:
                if isinstance(each, ast.Return) and each.value:
                    yield each, Construct.generator_return

    def in_call(self, node):
        stars = [arg for arg in node.args if isinstance(arg, ast.Starred)]
        double_stars = [keyword for keyword in node.keywords if keyword.arg is None]
        if stars and stars[0] is not node.args[-1] or double_stars and double_stars[0] is not node.keywords[-1]:
            yield node, Construct.extended_unpacking
        elif stars or double_stars:
            if b"," in self.code(max(map(end, node.args + node.keywords)), end(node)):
                yield node, Construct.extended_unpacking
        is_print = isinstance(node.func, ast.Name) and node.func.id == "print"
        if is_print and (stars or node.keywords) and "print_function" not in self.futures:
            yield node, Construct.print_function

    def in_name(self, node, name):
        """Python 2 has only ASCII names, and print and exec can only begin a statement there."""
        if not name.isascii():
            yield node, Construct.unicode_name
        if name not in ("print", "exec") or name == "print" and "print_function" in self.futures:
            return
        statement = node
        while not isinstance(statement, ast.stmt):
            statement = self.parents[statement]
        begins = isinstance(node, ast.Name) and isinstance(statement, ast.Expr) and start(statement) == start(node)
        if not begins or name == "exec" and statement.value is node:
            yield node, Construct.print_function if name == "print" else Construct.exec_name

    def in_async_comprehension(self, node):
        yield node, Construct.async_comprehension
        outer = self.parents[node]
        while outer and not (isinstance(outer, FUNCTIONS + COMPREHENSIONS) and node in own_nodes(outer)):
            outer = self.parents.get(outer)
        if isinstance(outer, ast.AsyncFunctionDef) or isinstance(outer, COMPREHENSIONS) and is_asynchronous(outer):
            return
        is_generator = isinstance(node, ast.GeneratorExp)
        yield node, Construct.loose_async_generator if is_generator else Construct.nested_async_comprehension

    # The tree leaves out some of what the grammar cares about, so the rest look at the source.

    def text(self, first, last):
        lines = self.lines[first[0] - 1:last[0]]
        if len(lines) <= 1:
            return b"".join(line[first[1]:last[1]] for line in lines)
        return b"\n".join([lines[0][first[1]:], *lines[1:-1], lines[-1][:last[1]]])

    def code(self, first, last):
        """Returns the punctuation between two nodes, without spaces or comments."""
        return re.sub(rb"#.*|[\s\\]", b"", self.text(first, last))

    def is_plain_decorator(self, node):
        name = node.func if isinstance(node, ast.Call) else node
        before = self.text((name.lineno, 0), start(name))
        return is_dotted(name) and before.strip() == b"@" and b"(" not in self.code(start(name), end(name))

    def is_bare_value(self, assignment, value):
        is_bare_yield = isinstance(value, (ast.Yield, ast.YieldFrom)) and end(value) == end(assignment)
        return is_bare_yield or self.is_bare_tuple(value)

    def is_bare_starred(self, node):
        return self.is_bare_tuple(node) and any(isinstance(item, ast.Starred) for item in node.elts)

    def is_bare_tuple(self, node):
        if not isinstance(node, ast.Tuple) or not node.elts:
            return False
        # A tuple's own parentheses are the ones that aren't closed before its first comma.
        first = node.elts[0]
        opened = self.code(start(node), start(first)).count(b"(")
        after = self.code(end(first), start(node.elts[1]) if len(node.elts) > 1 else end(node))
        return opened == after.partition(b",")[0].count(b")")

    def has_underscore(self, node):
        return re.fullmatch(rb"[\d.][\w.+-]*_[\w.+-]*", self.text(start(node), end(node)))

    def has_raw_prefix(self, node):
        return any(prefix.lower() == b"rb" for prefix, _ in LITERAL.findall(self.text(start(node), end(node))))

    def has_equals_field(self, node):
        """The parser turns f"{x=}" into f"x={x!r}", so this looks for the text that it added."""
        labels = [part.value for part in node.values if isinstance(part, ast.Constant)]
        written = self.text(start(node), end(node)).decode(errors="replace").replace("{{", "  ")
        fields = tuple(re.findall(r"\{((?:[^{}]|\{[^{}]*\})*?=\s*)(?:[}:]|![rsa])", written))
        return any(label.endswith(fields) for label in labels)

    def is_bare_item(self, node):
        parent = self.parents[node]
        if isinstance(parent, ast.GeneratorExp):
            # It's a call's only argument, and has no parentheses of its own.
            call = self.parents[parent]
            is_item = node is parent.elt and isinstance(call, ast.Call) and end(call) == end(parent)
        elif isinstance(parent, ast.Tuple):
            is_item = self.is_in_index(node) and self.is_bare_tuple(parent)
        else:
            is_item = isinstance(parent, (ast.Set, ast.SetComp)) or self.is_in_index(node)
        return is_item and not self.code(end(node), end(parent)).startswith(b")")

    def has_parenthesized_items(self, node):
        """An older Python refuses `with (a as b)`, and fails on `with (a, b)`, which it takes for a tuple."""
        first = node.items[0]
        opened = self.code(start(node), start(first.context_expr)).count(b"(")
        following = first.optional_vars or (node.items[1].context_expr if node.items[1:] else node.body[0])
        between = self.code(end(first.context_expr), start(following))
        return opened > between.partition(b",")[0].count(b")")

    def is_in_index(self, node):
        if isinstance(self.parents[node], ast.Tuple):
            node = self.parents[node]
        return isinstance(self.parents[node], ast.Subscript) and self.parents[node].slice is node

    def is_in_finally(self, node):
        while parent := self.parents.get(node):
            if isinstance(parent, LOOPS) and node in parent.body:
                return False
            if node in getattr(parent, "finalbody", []):
                return True
            node = parent
        return False


def start(node):
    return node.lineno, node.col_offset


def end(node):
    return node.end_lineno, node.end_col_offset


def is_future(node):
    return isinstance(node, ast.ImportFrom) and node.module == "__future__"


def is_dotted(node):
    while isinstance(node, ast.Attribute):
        node = node.value
    return isinstance(node, ast.Name)


def parameters(function):
    args = function.args
    return [arg for arg in [*args.posonlyargs, *args.args, args.vararg, *args.kwonlyargs, args.kwarg] if arg]


def identifiers(node):
    """Returns the names that are written in the node itself."""
    fields = [getattr(node, field, None) for field in ["id", "attr", "arg", "name", "asname", "module"]]
    return [name for field in fields if isinstance(field, str) for name in field.split(".")]


def is_asynchronous(comprehension):
    awaits = any(isinstance(each, ast.Await) for each in own_nodes(comprehension))
    return awaits or any(loop.is_async for loop in comprehension.generators)


def own_nodes(owner):
    """Yields the nodes that run in a function's or a comprehension's own scope."""
    if isinstance(owner, COMPREHENSIONS):
        first = owner.generators[0]  # The first iterable is worked out in the scope around it.
        waiting = [each for each in ast.iter_child_nodes(owner) if each is not first] + first.ifs
    else:
        waiting = [owner.body] if isinstance(owner, ast.Lambda) else list(owner.body)
    while waiting:
        node = waiting.pop()
        yield node
        if isinstance(node, COMPREHENSIONS):
            waiting.append(node.generators[0].iter)
        elif not isinstance(node, FUNCTIONS):
            waiting.extend(ast.iter_child_nodes(node))
