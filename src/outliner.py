"""Reduces an ast to the Outline of outlines.stet. Nothing here depends on a version or the table."""
import ast

from find_exits import StatusFlow, early_returns
from find_imports import handler_imports, top_level_imports
from find_syntax import is_future, own_nodes, parameters
from spellings import BUILTINS, is_call_of, last_name, suppressed_errors
from stet import (Attempt, Branch, Call, Change, Comparison, Constant, Expr, Function, Handler, Import, Keyword,
                  Operands, Outline, Parameter, Return, Statement, Subclass, Target)

TYPES = {"bool", "bytes", "dict", "float", "int", "list", "set", "str", "tuple"}

# Each operator's Comparison, and whether it's negated.
COMPARISONS = {
    ast.Lt: (Comparison.less, False), ast.GtE: (Comparison.less, True),
    ast.LtE: (Comparison.at_most, False), ast.Gt: (Comparison.at_most, True),
    ast.Eq: (Comparison.equal, False), ast.NotEq: (Comparison.equal, True),
    ast.Is: (Comparison.equal, False), ast.IsNot: (Comparison.equal, True),
    ast.In: (Comparison.member, False), ast.NotIn: (Comparison.member, True),
}


class Outliner:
    def __init__(self, tree, exit_names):
        self.tree, self.exit_names = tree, exit_names
        self.expressions, self.blocks, self.functions = [], [], []
        self.names, self.attributes, self.shared, self.methods = set(), set(), set(), set()
        self.assigned_attributes = set()
        self.classes = []  # Each with the names that its body binds.
        self.imported = {}  # For each name that's taken by `from`, its module's last name and its own name there.
        self.bound = []  # Every binding so far in the current scope, in order, as a name and any Change.
        self.ever_bound = set()
        self.statuses = StatusFlow()
        self.function_name = None
        self.caught = None  # The name that the current handler gave its error, until that's bound again.
        self.in_annotation = False
        self.early_returns = dict(early_returns(tree))
        futures = {name.name for node in tree.body if is_future(node) for name in node.names}
        self.evaluates_annotations = "annotations" not in futures
        self.unknown = self.add(Expr.other([]))
        self.none = self.add(Expr.constant(Constant.nothing))

    def outline(self):
        unconditional_imports, tried_imports = top_level_imports(self.tree)
        top = self.block(self.tree.body)
        return Outline(
            top=top,
            expressions=self.expressions,
            blocks=self.blocks,
            functions=self.functions,
            mentioned_names=self.names,
            mentioned_attributes=self.attributes,
            assigned_attributes=self.assigned_attributes,
            shared_names=self.shared,
            shadowed_builtins=self.ever_bound & BUILTINS,
            method_names=self.methods,
            status_functions=self.statuses.status_functions(),
            class_names={node.name for node, _ in self.classes},
            subclasses=list(self.subclasses()),
            unconditional_imports=unconditional_imports,
            tried_imports=tried_imports,
        )

    def subclasses(self):
        own = {node.name: members for node, members in self.classes}
        for node, members in self.classes:
            for base in node.bases:
                for part in ast.walk(base):  # A base may be spelled as Job[int].
                    if isinstance(part, ast.Name):
                        origin, name = self.imported.get(part.id, (None, part.id))
                        yield Subclass(node.name, name, origin, members)
                    elif isinstance(part, ast.Attribute):
                        yield Subclass(node.name, part.attr, last_name(part.value), members)
                members = members | own.get(last_name(base), set())  # An earlier base wins over a later one.

    def add(self, expression):
        self.expressions.append(expression)
        return len(self.expressions) - 1

    def add_block(self, statements):
        self.blocks.append(statements)
        return len(self.blocks) - 1

    def bind(self, name, change=None):
        self.bound.append((name, change))
        self.ever_bound.add(name)
        if name == self.caught:
            self.caught = None
        return name

    def bound_since(self, start):
        return list(dict(self.bound[start:]))

    def changes_since(self, start):
        changes = {}
        for name, change in self.bound[start:]:
            changes[name] = change if changes.get(name, change) == change else None
        return {name: change for name, change in changes.items() if change is not None}

    def scope(self, build, function_name):
        outer = self.bound, self.function_name, self.caught
        self.bound, self.function_name, self.caught = [], function_name, None
        block = self.add_block(build())
        self.bound, self.function_name, self.caught = outer
        return block

    # Statements

    def block(self, nodes):
        return self.add_block(self.statements(nodes))

    def statements(self, nodes):
        return [statement for node in nodes for statement in self.statement(node)]

    def statement(self, node):
        match node:
            case ast.Assign(targets=[ast.Name(id="__all__")], value=ast.List(elts=names)):
                return [self.assign(node.targets, self.expr(ast.Tuple(names)))]
            case ast.Assign():
                return [self.assign(node.targets, self.kept(node.value), node.value)]
            case ast.AnnAssign():
                # A local variable's annotation is never evaluated.
                annotations = self.annotations([node.annotation] if self.function_name is None else [])
                assignment = [self.assign([node.target], self.kept(node.value), node.value)] if node.value else []
                return assignment + [Statement.evaluate(each) for each in annotations]
            case ast.AugAssign():
                operation = ast.copy_location(ast.BinOp(node.target, node.op, node.value), node)
                return [self.assign([node.target], self.expr(operation), operation)]
            case ast.Import():
                return [self.load(name.lineno, 0, name.name, None, name.asname) for name in node.names]
            case ast.ImportFrom():
                return [self.load(name.lineno, node.level, node.module, name.name, name.asname) for name in node.names]
            case ast.If():
                return [self.branch(self.expr(node.test), lambda: self.statements(node.body), node.orelse)]
            case ast.Assert():
                failure = Statement.throw(node.lineno, "AssertionError", self.other([node.msg]))
                return [self.branch(self.add(Expr.negation(self.expr(node.test))), lambda: [failure])]
            case ast.While():
                step = self.repeat(lambda: [self.branch(self.expr(node.test), lambda: self.statements(node.body))])
                return [step, *self.perhaps(node.orelse)]
            case ast.For() | ast.AsyncFor():
                return [*self.each(node, lambda: self.statements(node.body)), *self.perhaps(node.orelse)]
            case ast.With() | ast.AsyncWith():
                return self.within(node)
            case ast.Try() | ast.TryStar():
                return [self.attempt(node.body, node.handlers, node.orelse, node.finalbody)]
            case ast.Match():
                cases = [self.branch(self.unknown, lambda: self.case(case)) for case in node.cases]
                return [Statement.evaluate(self.expr(node.subject)), *cases]
            case ast.FunctionDef() | ast.AsyncFunctionDef():
                return [Statement.define(self.function(node, self.bind(node.name)))]
            case ast.ClassDef():
                self.methods.update(each.name for each in node.body if isinstance(each, ast.FunctionDef))
                header = self.exprs(node.decorator_list + node.bases + [each.value for each in node.keywords])
                body = self.scope(lambda: self.class_body(node), None)
                return [Statement.define_class(self.bind(node.name), header, body)]
            case ast.Return():
                self.statuses.note_return(self.function_name, node.value)
                value = self.kept(node.value) if node.value else self.none
                return [Statement.give(Return(node.lineno, value, self.early_returns.get(node, [])))]
            case ast.Break() | ast.Continue():
                return [Statement.jump]
            case ast.Raise():
                return [Statement.evaluate(self.other([node.cause])), self.throw(node)]
            case ast.Global() | ast.Nonlocal():
                self.shared.update(node.names)
                return []
            case ast.Expr():
                return [Statement.evaluate(self.expr(node.value))]
            case ast.Delete():
                return [Statement.evaluate(self.other(t for t in node.targets if not isinstance(t, ast.Name)))]
            case ast.Pass():
                return []
        raise SyntaxError(f"{type(node).__name__} is newer than this tool", ("", node.lineno, 0, ""))

    def class_body(self, node):
        statements = self.statements(node.body)
        self.classes.append((node, set(self.bound_since(0))))
        return statements

    def assign(self, targets, value, source=None):
        return Statement.assign([self.target(each, source) for each in targets], value)

    def target(self, node, source=None):
        match node:
            case ast.Name():
                self.statuses.note_assignment(self.function_name, node.id, source)
                return Target.variable(self.bind(node.id, change_of(node.id, source)))
            case ast.Tuple() | ast.List():
                return Target.unpack([self.target(each) for each in node.elts])
            case ast.Starred():
                return Target.rest(self.target(node.value))
            case ast.Attribute():
                self.assigned_attributes.add(node.attr)
                return Target.attribute(self.expr(node.value), node.attr)
        return Target.other(self.expr(node))

    def load(self, line, level, module, member, alias):
        path = module.split(".") if module else []
        if member:
            self.imported[alias or member] = (path or [""])[-1], member
        if member != "*":
            self.bind(alias or member or path[0])
        return Statement.load(Import(line, level, path, member, alias))

    def branch(self, condition, build, orelse=()):
        start = len(self.bound)
        yes, no = self.add_block(build()), self.block(orelse)
        return Statement.branch(Branch(condition, yes, no, self.bound_since(start)))

    def perhaps(self, nodes):
        return [self.branch(self.unknown, lambda: self.statements(nodes))] if nodes else []

    def repeat(self, build):
        start = len(self.bound)
        return Statement.repeat(self.add_block(build()), self.bound_since(start), self.changes_since(start))

    def each(self, loop, build):
        items = Statement.evaluate(self.expr(loop.iter))
        return [items, self.repeat(lambda: [self.assign([loop.target], self.unknown), *build()])]

    def within(self, node):
        entered = [self.assign([i.optional_vars] if i.optional_vars else [], self.expr(i.context_expr)) for i in node.items]
        errors = suppressed_errors(node)
        if errors is None:
            return entered + self.statements(node.body)
        return [*entered, self.attempt(node.body, [ast.ExceptHandler(ast.Tuple(errors), None, [])], [], [])]

    def attempt(self, body, handlers, orelse, finalbody):
        start = len(self.bound)
        opening = opening_size(body)
        return Statement.attempt(Attempt(
            # This comes before the blocks are built, since `kept` changes the tree.
            has_calls=any(isinstance(each, ast.Call) for node in body for each in ast.walk(node)),
            opening=self.block(body[:opening]),
            body=self.block(body[opening:]),
            handlers=[self.handler(each) for each in handlers],
            otherwise=self.block(orelse),
            # These come before the finally block, so that they leave out what it binds.
            binds=self.bound_since(start),
            changes=self.changes_since(start),
            cleanup=self.block(finalbody),
        ))

    def handler(self, node):
        errors = node.type.elts if isinstance(node.type, ast.Tuple) else [node.type]
        classes = [last_name(each) if each else "BaseException" for each in errors]
        matching = Statement.evaluate(self.other(errors))
        error = self.unknown if "SystemExit" in classes else self.add(Expr.caught)
        naming = self.assign([ast.Name(node.name)] if node.name else [], error)
        outer, self.caught = self.caught, node.name
        start = len(self.bound)
        body = self.add_block([matching, naming, *self.statements(node.body)])
        self.caught = None if outer in [node.name, *self.bound_since(start)] else outer
        imports = {name.partition(".")[0] for name in handler_imports(node)}
        return Handler(classes, BUILTINS.issuperset(classes), body, imports)

    def case(self, node):
        patterns = [each for each in ast.walk(node.pattern) if isinstance(each, ast.pattern)]
        names = [name for each in patterns if (name := getattr(each, "name", None) or getattr(each, "rest", None))]
        values = self.other(child for each in patterns for child in ast.iter_child_nodes(each))
        guard = self.expr(node.guard) if node.guard else self.unknown
        return [self.assign(map(ast.Name, names), values), self.branch(guard, lambda: self.statements(node.body))]

    def throw(self, node):
        if node.exc is None or isinstance(node.exc, ast.Name) and node.exc.id == self.caught:
            return Statement.rethrow
        is_call = isinstance(node.exc, ast.Call)
        error = last_name(node.exc.func if is_call else node.exc)
        if error == "SystemExit":
            status = node.exc.args[0] if is_call and node.exc.args else None
            self.statuses.note_exit(self.function_name, status)
            return Statement.throw(node.lineno, error, self.expr(status) if status else self.none)
        return Statement.throw(node.lineno, error, self.expr(node.exc))

    def function(self, node, name):
        args = node.args
        positional = args.posonlyargs + args.args
        presets = dict(zip(reversed(positional), reversed(args.defaults))) | dict(zip(args.kwonlyargs, args.kw_defaults))
        declared = [Parameter(name=each.arg, is_positional=each in positional,
                              is_named=each in args.args + args.kwonlyargs,
                              is_handed_on=each is args.kwarg and is_only_handed_on(each.arg, node),
                              preset=self.expr(presets[each]) if presets.get(each) else None)
                    for each in parameters(node)]
        decorators = getattr(node, "decorator_list", [])
        annotations = [getattr(node, "returns", None), *(each.annotation for each in parameters(node))]
        header = self.exprs(decorators) + self.annotations(annotations)
        nodes = [ast.Return(node.body, lineno=node.lineno)] if isinstance(node, ast.Lambda) else node.body
        body = self.scope(lambda: self.statements(nodes), name)
        is_lazy = isinstance(node, ast.AsyncFunctionDef) or any(
            isinstance(each, (ast.Yield, ast.YieldFrom)) for each in own_nodes(node))
        self.functions.append(Function(line=node.lineno, name=name, header=header, parameters=declared, body=body,
                                       is_decorated=bool(decorators), is_lazy=is_lazy))
        return len(self.functions) - 1

    def annotations(self, nodes):
        outer, self.in_annotation = self.in_annotation, True
        evaluated = self.exprs(node for node in nodes if node and self.evaluates_annotations)
        self.in_annotation = outer
        return evaluated

    # Expressions

    def exprs(self, nodes):
        return [self.expr(node) for node in nodes]

    def other(self, nodes):
        return self.add(Expr.other(self.exprs(node for node in nodes if isinstance(node, ast.expr))))

    def expr(self, node):
        match node:
            case ast.Constant():
                return self.constant(node.value)
            case ast.Name():
                if node.id != self.function_name:
                    self.names.add(node.id)
                return self.add(Expr.variable(node.lineno, node.id))
            case ast.Attribute():
                if node.attr != self.function_name:
                    self.attributes.add(node.attr)
                return self.add(Expr.attribute(node.end_lineno, self.expr(node.value), node.attr))
            case ast.JoinedStr():
                return self.add(Expr.formatted(self.exprs(node.values)))
            case ast.BinOp(op=ast.Mod() | ast.Add()) if is_text(node):
                return self.add(Expr.formatted(self.exprs([node.left, node.right])))
            case ast.BinOp(op=ast.Add()):
                operands = self.exprs([node.left, node.right])
                return self.add(Expr.formatted(operands) if is_text(node.right) else Expr.sum(*operands))
            case ast.Call(func=ast.Attribute(attr="format", value=ast.Constant())):
                return self.add(Expr.formatted([self.call(node)]))
            case ast.Call():
                return self.call(node)
            case ast.Subscript(slice=ast.Slice(lower=lower, upper=upper, step=None)) if is_count(lower) and is_count(upper):
                return self.add(Expr.slice(self.expr(node.value), lower.value if lower else 0, upper and upper.value))
            case ast.Subscript():
                return self.add(Expr.index(node.lineno, self.expr(node.value), self.expr(node.slice)))
            case ast.Tuple() if not any(isinstance(each, ast.Starred) for each in node.elts):
                return self.add(Expr.tuple(self.exprs(node.elts)))
            case ast.Compare():
                return self.compare(node)
            case ast.BoolOp():
                return self.chain(Expr.both if isinstance(node.op, ast.And) else Expr.either, self.exprs(node.values))
            case ast.UnaryOp(op=ast.Not()):
                return self.add(Expr.negation(self.expr(node.operand)))
            case ast.UnaryOp(op=ast.USub(), operand=ast.Constant(value=int(number))) if number < 2**63:
                return self.add(Expr.constant(Constant.number(-number)))
            case ast.IfExp():
                return self.add(Expr.choice(*self.exprs([node.test, node.body, node.orelse])))
            case ast.BinOp(op=ast.BitOr()) if kind := self.union_kind([node.left, node.right]):
                return self.add(Expr.union(node.lineno, kind, self.exprs([node.left, node.right])))
            case ast.Lambda():
                return self.add(Expr.anonymous(self.function(node, "<lambda>")))
            case ast.ListComp() | ast.SetComp() | ast.GeneratorExp() | ast.DictComp():
                return self.add(Expr.comprehension(self.scope(lambda: self.generate(node, 0), self.function_name)))
            case ast.NamedExpr():
                return self.add(Expr.walrus(self.bind(node.target.id), self.expr(node.value)))
        return self.other(ast.iter_child_nodes(node))

    def kept(self, node):
        """As in Python, a generator expression is a call of a generator, with its first iterable.

        That only matters if it's assigned or returned. Any other is taken to be used up at once.
        """
        if not isinstance(node, ast.GeneratorExp):
            return self.expr(node)
        first = node.generators[0]
        items = self.expr(first.iter)
        first.iter = ast.Constant(None)
        body = self.scope(lambda: self.generate(node, 0), self.function_name)
        self.functions.append(Function(line=node.lineno, name="<genexpr>", header=[], parameters=[], body=body,
                                       is_decorated=False, is_lazy=True))
        generator = self.add(Expr.anonymous(len(self.functions) - 1))
        return self.add(Expr.call(Call(node.lineno, generator, [items], [], False)))

    def constant(self, value):
        if value is None:
            return self.none
        if (known := literal(value)) is not None:
            return self.add(Expr.constant(known))
        return self.add(Expr.formatted([])) if isinstance(value, str) else self.unknown

    def call(self, node):
        if node.args and last_name(node.func) in self.exit_names:
            self.statuses.note_exit(self.function_name, node.args[0])
        is_starred = any(isinstance(each, ast.Starred) for each in node.args) or any(not k.arg for k in node.keywords)
        keywords = [Keyword(each.lineno, each.arg or "**", self.expr(each.value)) for each in node.keywords]
        return self.add(Expr.call(Call(node.lineno, self.expr(node.func), self.exprs(node.args), keywords, is_starred)))

    def compare(self, node):
        left, tests = self.expr(node.left), []
        for operator, operand in zip(node.ops, node.comparators):
            comparison, is_negated = COMPARISONS[type(operator)]
            if comparison == Comparison.member and isinstance(operand, (ast.List, ast.Set)):
                operand = ast.Tuple(operand.elts)
            right = self.expr(operand)
            test = self.add(Expr.compare(left, comparison, right))
            tests.append(self.add(Expr.negation(test)) if is_negated else test)
            left = right
        return self.chain(Expr.both, tests)

    def chain(self, join, operands):
        result = operands.pop()
        for operand in reversed(operands):
            result = self.add(join(operand, result))
        return result

    def union_kind(self, operands):
        if self.in_annotation or any(map(is_type, operands)):
            return Operands.types
        if any(isinstance(each, (ast.Dict, ast.DictComp)) or is_call_of(each, "dict") for each in operands):
            return Operands.dicts
        return None

    def generate(self, node, depth):
        if depth == len(node.generators):
            return [Statement.evaluate(self.other(ast.iter_child_nodes(node)))]
        loop = node.generators[depth]
        condition = ast.BoolOp(ast.And(), loop.ifs) if loop.ifs else ast.Constant(True)
        return self.each(loop, lambda: [self.branch(self.expr(condition), lambda: self.generate(node, depth + 1))])


def literal(value):
    """Returns the Constant for a literal's value, or None if there's none for it."""
    match value:
        case None:
            return Constant.nothing
        case bool():
            return Constant.truth(value)
        case int() if value < 2**63:
            return Constant.number(value)
        case float():
            return Constant.real(repr(value))
        case str() if value.isascii():  # Versions and names are ASCII, and other text may not be valid Unicode.
            return Constant.text(value)
    return None


def change_of(name, value):
    """Returns the Change that assigning the value to the name makes, or None if it may be any."""
    match value:
        case ast.Constant() if (known := literal(value.value)) is not None:
            return Change.set_to(known)
        case ast.BoolOp() if any(isinstance(each, ast.Name) and each.id == name for each in value.values):
            return Change.set_to(Constant.truth(isinstance(value.op, ast.Or)))
        case ast.BinOp(op=ast.Add()) if getattr(first_operand(value), "id", None) == name:
            return Change.added_to
    return None


def opening_size(body):
    size = 0
    for count, node in enumerate(body, 1):
        if isinstance(node, ast.Assign) and isinstance(node.targets[0], ast.Attribute):
            if not all(map(is_name_or_literal, [*node.targets, node.value])):
                break
            size = count
        elif not isinstance(node, (ast.Import, ast.ImportFrom)):
            break
    return size


def is_name_or_literal(node):
    while isinstance(node, ast.Attribute):
        node = node.value
    return isinstance(node, (ast.Name, ast.Constant, ast.Lambda))


def is_only_handed_on(name, function):
    nodes = list(ast.walk(function))
    handed = {node.value for node in nodes if isinstance(node, ast.keyword) and node.arg is None}
    return all(node in handed for node in nodes if isinstance(node, ast.Name) and node.id == name)


def is_count(node):
    return node is None or isinstance(node, ast.Constant) and type(node.value) is int and node.value < 2**63


def first_operand(node):
    while isinstance(node, ast.BinOp):
        node = node.left
    return node


def is_text(node):
    node = first_operand(node)
    return isinstance(node, ast.JoinedStr) or isinstance(node, ast.Constant) and isinstance(node.value, str)


def is_type(node):
    """Says whether a node can only be None or a type, as in `int | None` or `list[int] | Path`."""
    if isinstance(node, ast.Subscript):
        node = node.value
    return isinstance(node, ast.Constant) and node.value is None or isinstance(node, ast.Name) and node.id in TYPES
