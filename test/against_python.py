#!/usr/bin/env python3
"""Compares the built program's report with what happens when random scripts really run.

The real interpreter runs each one with a made-up sys.version_info, and a made-up library that has
only that version's features. No script that crashes may be "ok". Half of the scripts depend on
nothing but the version, and for those a script that doesn't crash has to be "ok" too.

Further scripts also import files that the program can't read, or that are in other folders. None
that runs one may be "ok".

Others come in pairs that share packages and a --lib folder, which Python's own importer searches.

Others call what a helper guards, use the names that a star hands on, hand a keyword on or patch the
library.

The report has to name the line at which each run crashed, and every line that it names has to hold
what it's blamed for.
"""
import builtins
import functools
import importlib.machinery
import os
import random
import re
import sys
import traceback
import types
from collections import namedtuple

import harness

CASES = int(os.environ.get("CASES", 1500))
MINORS = range(7, 13)
IMAGES = {f"i{minor}": minor for minor in MINORS}
MODULES = {"since9": range(9, 99), "since10": range(10, 99), "until11": range(11)}
NAMES = {"since8": range(8, 99), "since11": range(11, 99), "until10": range(10)}
KEYWORDS = {"after9": range(9, 99), "before11": range(11)}
# Each has a path, a source, and the reason that the report should give.
UNREAD = {
    "garbled": ("garbled.py", "def (", "invalid syntax"),
    "elsewhere": ("other/elsewhere.py", "", "elsewhere may be local; try --lib other"),
    "deep": ("a/b/deep/c/d.py", "", "deep may be local; try --lib a/b"),
}
# A laptop may lack these on any version, whatever the table says, and the made-up one does.
ABSENT = ["msvcrt", "fcntl", "docker", "yaml", "winreg", "_winreg", "tkinter", "crypt"]
TABLE = """\
syntax,walrus,3.8,
syntax,keyword_only_parameter,3.0,
module,since9,3.9,
module,since10,3.10,
module,until11,,3.11
module,lib,3.0,
module,docker,,
module,winreg,3.0,
module,_winreg,,3.0
module,tkinter,3.0,
module,crypt,,3.13
name,yaml.load,3.7,
name,lib.since8,3.8,
name,lib.since11,3.11,
name,lib.until10,,3.10
argument,lib.run(after9),3.9,
argument,lib.run(before11),,3.11
"""


class Writer:
    """Writes one file. An exact one has nothing that the checker is documented to be wary of."""

    def __init__(self, rng, is_exact, imports, unread, is_script):
        self.rng, self.is_exact, self.imports, self.unread, self.functions = rng, is_exact, imports, unread, 0
        self.may_be_tried = not is_script  # A try, here or in an importer, may be around what's written next.

    def file(self, top=(), kinds=None):
        """If there are kinds, it has a few shallow statements of those kinds."""
        if kinds:
            body = [line for _ in range(self.rng.randint(0, 3)) for line in self.statement(1, kinds)]
        else:
            body = self.block(3)
        return "\n".join(["import sys, lib", *top, f"FLAG = {self.comparison()}", *body]) + "\n"

    def comparison(self):
        subject = self.rng.choice(["sys.version_info", "sys.version_info[:2]"])
        return f"{subject} {self.rng.choice(['<', '<=', '>', '>=', '==', '!='])} (3, {self.rng.choice(MINORS)})"

    def condition(self):
        choices = [self.comparison(), "FLAG", "not FLAG", f"hasattr(lib, '{self.rng.choice(list(NAMES))}')"]
        first, second = (self.rng.choice(choices + ([] if self.is_exact else ["coin()"] * 2)) for _ in range(2))
        return self.rng.choice([first, first, f"{first} and {second}", f"{first} or {second}"])

    def use(self):
        """Returns a statement that some versions can't run, and the error that they raise."""
        name = self.rng.choice(list(NAMES))
        return self.rng.choice([
            (f"import {self.rng.choice(list(MODULES))}", "ImportError"),
            (f"from lib import {name}", "ImportError"),
            (f"lib.{name}()", "AttributeError"),
        ])

    def block(self, depth):
        return [line for _ in range(self.rng.randint(1, 2)) for line in self.statement(depth)]

    def under(self, heading, lines):
        return [heading, *("    " + line for line in lines)]

    def tried(self, depth):
        outer, self.may_be_tried = self.may_be_tried, True
        lines = self.block(depth)
        self.may_be_tried = outer
        return lines

    def new_name(self, letter):
        self.functions += 1
        return f"{letter}{self.functions}"

    def expression(self):
        use = f"lib.{self.rng.choice(list(NAMES))}()"
        return self.rng.choice([use, f"({self.condition()}) and {use}", f"{use} if {self.condition()} else 0"])

    def indirect(self, body):
        """Runs the body, or else an expression, by some way other than a plain call."""
        name = self.new_name("g")
        method = lambda title: self.under(f"class C{name}:", self.under(f"def {title}(self):", body))
        return self.rng.choice([
            self.under(f"def {name}(_):", body) + [f"list(map({name}, [1]))"],
            self.under(f"def {name}():", [*body, "yield"]) + [f"list({name}())"],
            method(name) + [f"C{name}().{name}()"],
            method(f"_{name}") + [f"C{name}()._{name}()"],
            method("__init__") + [f"C{name}()"],
            method("__init_subclass__") + [f"class D{name}(C{name}): pass"],
            self.under(f"def {name}(_):", body) + [f"@{name}", f"def h{name}(): pass"],
            self.under(f"def {name}():", body) + [f"for each in [{name}]: each()"],
            self.under(f"def {name}():", body) + ["def run(steps): steps[0]()", f"run([{name}])"],
            [f"{name} = lambda: {self.expression()}", f"{name}()"],
            [f"sorted([1], key=lambda _: {self.expression()})"],
            [f"list({self.expression()} for _ in [1])"],
        ])

    def deferred(self, body):
        """Leaves the body, or else an expression, to be run when the script has ended."""
        name = self.new_name("g")
        return self.rng.choice([
            self.under(f"def {name}():", body) + [f"at_exit({name})"],
            self.under(f"def {name}():", [*body, "yield"]) + [f"at_exit(list, {name}())"],
            self.under(f"class C{name}:", self.under(f"def _{name}(self):", body)) + [f"at_exit(C{name}()._{name})"],
            [f"at_exit(lambda: {self.expression()})"],
            [f"{name} = ({self.expression()} for _ in [1])", f"at_exit(list, {name})"],
        ])

    def kinds(self, depth):
        kinds = ["use", "pass", "pass", "helper", "optional"]
        kinds += ["if", "if", "try", "try", "call", "flag"] if depth else []
        if self.unread:
            kinds += ["unread"]
        # The checker doesn't know when these run, so no try around them is a guard.
        if not (self.is_exact and self.may_be_tried):
            kinds += ["indirect", "deferred"] if depth else ["indirect"] if self.unread else []
        return kinds + (["loop", "cleanup", "set", "abandoned", "unlucky", "leave"] if depth and not self.is_exact else [])

    def statement(self, depth, kinds=None):
        rng = self.rng
        match rng.choice(kinds or self.kinds(depth)):
            case "use":
                return [self.use()[0] if rng.random() < 0.9 else "(x := 1)"]
            case "helper" if self.imports:
                return [rng.choice(self.imports)]
            case "optional" if self.imports:
                errors = rng.choice(["ImportError", "(ImportError, AttributeError)", "Exception", "BaseException"])
                return self.under("try:", [rng.choice(self.imports)]) + [f"except {errors}: pass"]
            case "abandoned":
                name, (use, error) = self.new_name("f"), self.use()
                body = self.indirect(self.tried(depth - 1)) + [use]
                return self.under(f"def {name}():", body) + ["try:", f"    {name}()", f"except {error}: pass"]
            case "unlucky":
                mishaps = [(f"import {name}", "ImportError") for name in ABSENT]
                mishaps += [(f"import {name}", "ImportError") for name in ["windows", "registry"]]
                mishaps += [("from empty import setting", "ImportError")]
                mishap, error = rng.choice(mishaps + [("import empty; empty.setting", "AttributeError")])
                use = next(use for use, raised in iter(self.use, None) if raised == error)
                return self.under("try:", [use, mishap]) + self.under(f"except {error}:", self.block(depth - 1))
            case "unread":
                return [f"import {rng.choice(self.unread)}"]
            case "indirect":
                return self.indirect(self.block(depth - 1) if depth else [f"import {rng.choice(self.unread)}"])
            case "deferred":
                return self.deferred(self.block(depth - 1))
            case "if":
                yes = self.block(depth - 1)
                return self.under(f"if {self.condition()}:", yes) + self.under("else:", self.block(depth - 1))
            case "try":
                use, error = self.use()
                if not self.is_exact:
                    error = rng.choice([error, "ModuleNotFoundError", "(ImportError, AttributeError)", "SyntaxError"])
                name = self.new_name("e")
                handler = self.block(depth - 1) + rng.choice([[]] * 4 + [["raise"], [f"raise {name}"], ["sys.exit(1)"]])
                body = [use, *self.tried(depth - 1)]
                return self.under("try:", body) + self.under(f"except {error} as {name}:", handler)
            case "call":
                name = self.new_name("f")
                body = rng.choice([[], [f"if {self.condition()}: return"]]) + self.block(depth - 1)
                return self.under(f"def {name}():", body) + [rng.choice(["", f"if {self.condition()}: "]) + f"{name}()"]
            case "flag":
                use, error = self.use()
                probe = ["try:", f"    {use}", "    found = True", f"except {error}:", "    found = False"]
                return probe + self.under(f"if {rng.choice(['found', 'not found'])}:", self.block(depth - 1))
            case "loop":
                leave = f"if {self.condition()}: {rng.choice(['break', 'continue'])}"
                return self.under("for _ in (1, 2):", self.block(depth - 1) + [leave] + self.block(depth - 1))
            case "leave":
                name, jump = self.new_name("f"), rng.choice(["break", "continue", "return"])
                leave = [f"if coin(): m = lib; on = True; {jump}"]
                feature = rng.choice(list(NAMES))
                after = [rng.choice([f"if m: m.{feature}()", f"if on: lib.{feature}()"])]
                if jump == "return" or rng.random() < 0.5:
                    leave, after = self.under("try:", leave) + self.under("finally:", after), []
                body = ["m = None", f"on = hasattr(lib, '{feature}')", *self.under("for _ in (1,):", leave), *after]
                return self.under(f"def {name}():", body) + [f"{name}()"]
            case "cleanup":
                return self.under("try:", self.block(depth - 1)) + self.under("finally:", self.block(depth - 1))
            case "set" if depth == 3:
                return [f"if coin(): FLAG = {self.comparison()}"]
        return ["pass"]


Case = namedtuple("Case", "scripts is_exact has_unread sources has_cycles", defaults=[False])


def flat_case(rng, number, is_exact, has_unread):
    names = [f"case{number}_{part}" for part in "abc"]
    # A file in another folder may not be found, so the checker is wary of any handler around it.
    unread = [] if not has_unread else ["garbled"] if is_exact else list(UNREAD)
    sources = {}
    for at, name in enumerate(names):
        imports = [f"import {later}" for later in names[at + 1:]]
        sources[f"{name}.py"] = Writer(rng, is_exact, imports, unread, is_script=at == 0).file()
    return Case([f"{names[0]}.py"], is_exact, has_unread, sources)


def borrowing_case(rng, number):
    """A helper guards its own calls of a function and a method, which its importers call as well."""
    script, middle, helper = (f"borrow{number}_{part}" for part in "abc")
    writer = Writer(rng, True, [], [], is_script=True)
    body = lambda: writer.statement(0, ["use"])
    guard = rng.choice(["__name__ == '__main__'", writer.comparison()])
    definitions = writer.under("def main():", body())
    definitions += writer.under("class C:", writer.under("def _step(self):", body()))
    definitions += [f"if {guard}: main(); C()._step()"]
    call = rng.choice([
        [f"{helper}.C()._step()"],
        [f"{middle}.advance({helper}.C())"],
        [f"class D({helper}.C):", "    def __init__(self): self._step()", "D()"],
        [f"for each in [{helper}]: each.main()"],
        [f"dict(a={helper})['a'].main()"],
        [f"getattr({helper}, 'main', None)()"],
        [f"{middle}.start([{helper}])"],
    ])
    sources = {
        f"{script}.py": [f"import {middle}, {helper}", *writer.under(f"if {writer.condition()}:", call)],
        f"{middle}.py": ["def advance(c): c._step()" if "advance" in call[0] else "",
                         "def start(steps): steps[0].main()" if "start" in call[0] else ""],
        f"{helper}.py": definitions,
    }
    sources = {path: writer.file(kinds=["pass"]) + "\n".join(lines) + "\n" for path, lines in sources.items()}
    # The other file's function counts even where the script doesn't call it.
    return Case([f"{script}.py"], middle not in call[0], False, sources)


def star_case(rng, number):
    """A script uses a name that its helper may or may not hand on."""
    script, helper = (f"star{number}_{part}" for part in "ab")
    feature, module, alias = rng.choice(list(NAMES)), rng.choice(list(MODULES)), rng.choice(["m", "_m"])
    star = f"from {helper} import *"
    name, binding, uses = rng.choice([
        (alias, f"import lib as {alias}", [star, f"{alias}.{feature}()"]),
        (module, f"try: import {module}\nexcept ImportError: pass", [star, rng.choice([module, "pass"])]),
        (feature, "from lib import *", [f"from {helper} import {feature}"]),
        (feature, "from lib import *", [f"import {helper}", f"{helper}.{feature}()"]),
        ("lib", "import sys as lib", ["import lib", star, f"lib.{feature}()"]),
    ])
    # A name that's used has to be handed on, on the versions that have it.
    listings = [f"__all__ = ['{name}']"] + ([] if name == "_m" else [""])
    listing = "__all__ = []" if name == "lib" else "" if name == feature else rng.choice(listings)
    sources = {f"{script}.py": "\n".join(uses) + "\n", f"{helper}.py": f"{binding}\n{listing}\n"}
    return Case([f"{script}.py"], True, False, sources)


def keyword_case(rng, number):
    """A script's keyword reaches the library by some way, with or without a guard at either end."""
    script, helper = (f"keyword{number}_{part}" for part in "ab")
    writer = Writer(rng, True, [], [], is_script=True)
    keyword = rng.choice(list(KEYWORDS))

    def guarded(lines, errors):
        tried = writer.under("try:", lines) + [f"except {rng.choice(errors)}: pass"]
        return rng.choice([lines, writer.under(f"if {writer.condition()}:", lines), tried])

    parameters = rng.choice(["a", "*a", "a, b=0", f"*{keyword}", f"a, {keyword}=0", f"a, *, {keyword}=0"])
    inner = guarded([rng.choice(["lib.run(1, **options)", "return lib.run(b=1, **options)"])], ["TypeError", "KeyError"])
    wrapper = writer.under(f"def run({parameters}, **options):", inner)
    setup, callee = rng.choice([
        ([], "lib.run"), (wrapper, "run"), ([f"import {helper}"], f"{helper}.run"), ([f"from {helper} import run"], "run"),
    ])
    # A partial that's given the keyword is called at once, so that no try is a guard in a real run either.
    call = rng.choice([
        guarded([f"{callee}({rng.choice(['1', '*[1]'])}, {keyword}=1)"], ["TypeError", "KeyError"]),
        guarded([f"partial({callee}, {keyword}=1)(1)"], ["KeyError"]),
        [f"bound = partial({callee}, 1)", *guarded([f"bound({keyword}=1)"], ["TypeError", "KeyError"])],
    ])
    sources = {f"{script}.py": ["from functools import partial", *setup, *call], f"{helper}.py": wrapper}
    sources = {path: writer.file(kinds=["pass"]) + "\n".join(lines) + "\n" for path, lines in sources.items()}
    return Case([f"{script}.py"], True, False, sources)


def patch_case(rng, number, is_exact):
    """A script uses a name of the library's, which it may have patched on the way."""
    writer, name = Writer(rng, is_exact, [], [], is_script=True), rng.choice(list(NAMES))
    under, patch, functions = writer.under, f"lib.{name} = int", []
    probes = [f"hasattr(lib, '{name}')", f"not hasattr(lib, '{name}')", f"getattr(lib, '{name}', None) is None"]

    def statement(depth):
        block = lambda: [line for _ in range(rng.randint(1, 2)) for line in statement(depth - 1)]
        kinds = ["plain", "plain", "call"] + (["if", "try", "def"] if depth else [])
        match rng.choice(kinds + (["coin", "loop", "mishap", "method"] if depth and not is_exact else [])):
            case "call" if functions:
                return [rng.choice(functions)]
            case "if":
                condition = rng.choice([writer.comparison(), writer.comparison() if is_exact else rng.choice(probes)])
                return under(f"if {condition}:", block()) + under("else:", block())
            case "try":
                return ["try:", f"    lib.{name}"] + under("except AttributeError:", [patch] if is_exact else block())
            case "def" if depth == 2:
                title, leave = writer.new_name("f"), writer.comparison() if is_exact else "coin()"
                lines = under(f"def {title}():", [*block(), f"if {leave}: return", *block()])
                functions.append(f"{title}()")
                return lines + [f"{title}()"]
            case "method" if depth == 2:
                title = writer.new_name("C")
                lines = under(f"class {title}:", under("def run(self):", block()))
                functions.append(f"{title}().run()")
                return lines
            case "coin":
                return under("if coin():", block())
            case "loop":
                return under("for _ in range(2 * coin()):", [*block(), "if coin(): break", *block()])
            case "mishap":
                body = [*block(), rng.choice(["{True: 1}[coin()]", "import msvcrt", "import winreg"]), *block()]
                handler = under("except (KeyError, ImportError):", block())
                return under("try:", body) + handler + rng.choice([[], under("finally:", block())])
        return [rng.choice([patch, "pass", f"lib.{name}()", f"from lib import {name}"])]

    lines = ["import sys, lib", *(line for _ in range(4) for line in statement(2))]
    return Case([f"patch{number}.py"], is_exact, False, {f"patch{number}.py": "\n".join(lines) + "\n"})


def spellings(target, importer):
    """Yields the ways to import a module from a file, given their paths as lists of names."""
    *parents, name = target
    yield f"import {'.'.join(target)}"
    yield f"from {'.'.join(target)} import sys as _"
    if parents:
        yield f"from {'.'.join(parents)} import {name}"
    for size in range(1, len(importer)):
        if parents[:size] == importer[:size]:
            dots = "." * (len(importer) - size)
            yield f"from {dots}{'.'.join(parents[size:])} import {name}"
            yield f"from {dots}{'.'.join(target[size:])} import sys as _"


def package_case(rng, number, is_exact, has_cycles):
    """The package `plain` has no __init__.py, and may be in both folders."""
    home, package, plain, single = (f"{name}{number}" for name in ["case", "package", "plain", "single"])
    anywhere = lambda: rng.choice([home, "shared"])
    root = anywhere()
    files = [(home, ["first"]), (home, ["second"])]
    files += [(root, [package, *path.split("/")]) for path in "__init__ a inner/__init__ inner/b c".split()]
    files += [(anywhere(), [plain, "d"]), (anywhere(), [plain, "e"]), (anywhere(), [single])]
    modules = [[name for name in path if name != "__init__"] for _, path in files]

    # Python prefers a package to a file, and the script's folder to --lib, so it never runs these.
    decoys = [f"{root}/{package}.py"] + ([f"shared/{single}.py"] if files[-1][0] == home else [])
    sources = dict.fromkeys(decoys, "import since10, until11\n")
    for at, (folder, path) in enumerate(files):
        targets = modules[2 if has_cycles else max(at + 1, 2):]
        imports = [spelling for target in targets for spelling in spellings(target, path)]
        writer = Writer(rng, is_exact, imports, [], is_script=at < 2)
        kinds = ["helper", "helper", "optional", "if", "call", "pass"] + ([] if at < 2 else ["use", "try"])
        top = [f"from {package} import *"] if at < 2 and rng.random() < 0.2 else []
        if path == [package, "__init__"]:
            top = [f"__all__ = {rng.sample(['a', 'inner', 'c'], rng.randint(0, 2))}"]
        sources[f"{folder}/{'/'.join(path)}.py"] = writer.file(top, kinds)
    return Case([f"{home}/first.py", f"{home}/second.py"], is_exact, False, sources, has_cycles)


class Loader(importlib.machinery.SourceFileLoader):
    execute = None  # Each run sets this.

    def exec_module(self, module):
        try:
            Loader.execute(os.path.relpath(self.path, "scripts"), vars(module))
        except BaseException:
            # Python would keep these, and let a second import through. But a package that fails
            # rules out whatever imports from it.
            for name in [name for name in sys.modules if name.startswith(f"{module.__name__}.")]:
                del sys.modules[name]
            raise


compiled = functools.cache(lambda source, path: compile(source, path, "exec"))


def really_run(script, sources, minor, rng):
    """Returns the cell that this run calls for, the places that the report has to name, and those
    that it may name in their stead."""
    unread, indirect, pending = set(), set(), []

    def fail(error):
        # The checker blames a use in a function that's run indirectly, and not a handler that it leads to.
        stack = [(frame.f_code, line) for frame, line in traceback.walk_stack(None)]
        stack = [(code, line) for code, line in stack if code.co_filename in sources]
        if any(re.fullmatch(r"_?g\d+|__\w+__|<lambda>|<genexpr>", code.co_name) for code, _ in stack):
            indirect.update(syntax_places(error, sources) or [(stack[0][0].co_filename, stack[0][1])])
        raise error

    def leave(status):
        raise SystemExit(status)

    def run(*_, **keywords):
        for keyword in keywords.keys() & KEYWORDS:
            if minor not in KEYWORDS[keyword]:
                raise TypeError(keyword)

    loaded = {name: types.ModuleType(name) for name in ["sys", "lib", *(m for m in MODULES if minor in MODULES[m])]}
    vars(loaded["sys"]).update(version_info=(3, minor, 0, "final", 0), exit=leave)
    vars(loaded["lib"]).update({name: lambda: None for name in NAMES if minor in NAMES[name]})
    vars(loaded["lib"]).update(run=run, __getattr__=lambda name: fail(AttributeError(name)))

    def at_exit(function, *arguments):
        pending.append((function, arguments))

    def load(name, scope, _, members, level):
        if name in UNREAD:
            importer = sys._getframe(1)
            unread.add(("garbled.py", 1) if name == "garbled" else (importer.f_code.co_filename, importer.f_lineno))
            loaded[name] = types.ModuleType(name)
        if name in ABSENT:
            raise ModuleNotFoundError(name)
        if name in MODULES and name not in loaded:
            fail(ModuleNotFoundError(name))
        return loaded.get(name) or __import__(name, scope, None, members, level)

    def execute(path, scope):
        if ":=" in sources[path] and minor < 8:
            fail(SyntaxError(path, (path, 0, 0, "")))
        scope["__builtins__"] = dict(vars(builtins), __import__=load, at_exit=at_exit, coin=lambda: rng.random() < 0.5)
        exec(compiled(sources[path], path), scope)

    Loader.execute = execute
    sys.path = [os.path.abspath(f"scripts/{folder}") for folder in [os.path.dirname(script), "shared"]]
    imported = set(sys.modules)
    try:
        execute(script, {"__name__": "__main__"})
        for function, arguments in pending:
            function(*arguments)
    except (ImportError, AttributeError, NameError, SyntaxError, SystemExit, TypeError) as error:
        return "FAIL", crash_places(error, sources), indirect
    finally:
        for name in sys.modules.keys() - imported:
            del sys.modules[name]
    return "?" if unread else "ok", unread, indirect


def crash_places(error, sources):
    while isinstance(error, SystemExit):
        error = error.__context__  # A handler that gives up leaves the blame with what it caught.
    places = [(frame.f_code.co_filename, line) for frame, line in traceback.walk_tb(error.__traceback__)]
    if isinstance(error, TypeError):  # A keyword is blamed where it's written, in the outermost call.
        return {[place for place in places if place[0] in sources][0]}
    return syntax_places(error, sources) or {[place for place in places if place[0] in sources][-1]}


def syntax_places(error, sources):
    lines = sources[error.filename].splitlines() if isinstance(error, SyntaxError) else []
    return {(error.filename, number) for number, line in enumerate(lines, 1) if ":=" in line}


def fair_messages(line, minor):
    """Yields what a line could be blamed for on a version, going by its text alone."""
    words = re.findall(r"\w+|:=", line)
    features = [(":=", "the := operator", range(8, 99))]
    features += [(name, f"the module {name}", span) for name, span in MODULES.items()]
    features += [("_winreg", "the module _winreg", range(0))]
    features += [(name, f"lib.{name}", span) for name, span in NAMES.items()]
    features += [(name, f"lib.run({name}=...)", span) for name, span in KEYWORDS.items()]
    for word, title, span in features:
        if word in words and minor not in span:
            yield f"{title} needs 3.{span.start}" if minor < span.start else f"{title} was removed in 3.{span.stop}"
    for name, span in MODULES.items():
        if minor not in span and (line == name or line.endswith("import *")):
            yield f"{name} is only defined on other versions"
    for name, (_, _, reason) in UNREAD.items():
        if line == "def (" if name == "garbled" else name in words:
            yield f"couldn't be read: {reason}"
    if re.search(r"(sys\.exit\(1\)|f\d+\(\))$", line):  # The function may be one that exits.
        yield "a version check stops the script here"


def check_entry(entry, script, files):
    def line_at(path, number):
        return files[path].splitlines()[number - 1].strip()

    assert entry.quote == line_at(*entry.place), f"{entry} misquotes its line"
    assert (entry.outcome == "unknown") == entry.message.startswith("couldn't be read"), entry
    for minor in map(IMAGES.get, entry.images):
        assert entry.message in fair_messages(entry.quote, minor), f"{entry} is unfair on 3.{minor}"

    # The route starts in the script, and each line of it imports the next file.
    places = [*entry.through, entry.place]
    assert places[0][0] == script, f"{entry} has no route from the script"
    for place, (next_path, _) in zip(places, places[1:]):
        *_, package, name = f"/{next_path}".removesuffix(".py").split("/")
        words = re.findall(r"\w+|\*|(?<=from )\.", line_at(*place))
        is_named = name in words if name != "__init__" else package in words or "." in words
        assert "import" in words and (is_named or "*" in words), f"{entry} has a wrong route"


def check_script(script, case, files, cells, entries, rng):
    for entry in entries:
        check_entry(entry, script, files)
    ranks = ["ok", "?", "FAIL"] if case.has_unread else ["ok", "FAIL"]
    for (image, minor), cell in zip(IMAGES.items(), cells.values(), strict=True):
        named = {entry.place: entry.outcome for entry in entries if image in entry.images}
        explained = "FAIL" if "fails" in named.values() else "?" if named else "ok"
        assert cell == explained, f"it's {cell} on 3.{minor}, but its lines make it {explained}"

        runs = [really_run(script, files, minor, rng) for _ in range(1 if case.is_exact else 4)]
        worst = max((outcome for outcome, *_ in runs), key=ranks.index)
        allowed = [worst] if case.is_exact else ranks[ranks.index(worst):]
        assert cell in allowed, f"it's {cell} on 3.{minor}, but a real run makes it {worst}"
        if case.has_cycles and script != case.scripts[0]:
            continue  # A cycle's lines are those of the order in which the first script ran it.
        for _, places, indirect in runs:
            missing = places - named.keys()
            assert not missing or indirect & named.keys(), f"on 3.{minor}, the report leaves out {missing}"


def main():
    rng = random.Random(int(os.environ.get("SEED", 1)))
    cases = [flat_case(rng, n, is_exact=n % 2 == 0, has_unread=n >= CASES) for n in range(CASES + CASES // 2)]
    cases += [package_case(rng, n, is_exact=n % 3 == 0, has_cycles=n % 3 == 1) for n in range(CASES // 3)]
    cases += [case(rng, n) for case in [borrowing_case, star_case] for n in range(CASES // 10)]
    cases += [keyword_case(rng, n) for n in range(CASES // 5)]
    cases += [patch_case(rng, n, is_exact=n % 3 == 0) for n in range(CASES // 3)]

    files = {path: source for case in cases for path, source in case.sources.items()}
    files |= {path: source for path, source, _ in UNREAD.values()}
    files |= {"empty.py": "", "windows.py": "import msvcrt\n"}
    files |= {"registry.py": "try: import winreg\nexcept ImportError: import _winreg\n"}
    harness.write_scripts(files)
    harness.write_tables(TABLE, IMAGES)
    report = harness.run("--lib", "shared")
    assert not report.vouched and not report.not_checked, (report.vouched, report.not_checked)

    sys.path_hooks = [importlib.machinery.FileFinder.path_hook((Loader, [".py"]))]
    for case in cases:
        for script in case.scripts:
            try:
                check_script(script, case, files, report.cells[script], report.entries[script], rng)
            except AssertionError as error:
                listing = "".join(f"\n# {path}\n{source}" for path, source in case.sources.items())
                sys.exit(f"{script}: {error}\n{listing}")


main()
