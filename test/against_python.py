#!/usr/bin/env python3
"""Compares the built program's grid with what happens when random scripts really run.

The real interpreter runs each one with a made-up sys.version_info, and a made-up library that has
only that version's features. No script that crashes may be "ok". Half of the scripts depend on
nothing but the version, and for those a script that doesn't crash has to be "ok" too.

Further scripts also import files that the program can't read, or that are in other folders. None
that runs one may be "ok".
"""
import builtins
import os
import random
import subprocess
import sys
import types

CASES = int(os.environ.get("CASES", 1500))
MINORS = range(7, 13)
MODULES = {"since9": range(9, 99), "since10": range(10, 99), "until11": range(11)}
NAMES = {"since8": range(8, 99), "since11": range(11, 99), "until10": range(10)}
UNREAD = {"garbled": ("garbled.py", "def ("), "elsewhere": ("other/elsewhere.py", ""), "deep": ("a/b/deep/c/d.py", "")}
TABLE = """kind,name,introduced,removed
syntax,walrus,3.8,
module,since9,3.9,
module,since10,3.10,
module,until11,,3.11
name,lib.since8,3.8,
name,lib.since11,3.11,
name,lib.until10,,3.10
"""


class Writer:
    """Writes one file. An exact one has nothing that the checker is documented to be wary of."""

    def __init__(self, rng, is_exact, helpers, unread):
        self.rng, self.is_exact, self.helpers, self.unread, self.functions = rng, is_exact, helpers, unread, 0

    def file(self):
        return "\n".join(["import sys, lib", f"FLAG = {self.comparison()}", *self.block(3)]) + "\n"

    def comparison(self):
        subject = self.rng.choice(["sys.version_info", "sys.version_info[:2]"])
        return f"{subject} {self.rng.choice(['<', '<=', '>', '>=', '==', '!='])} (3, {self.rng.choice(MINORS)})"

    def condition(self):
        choices = [self.comparison(), "FLAG", "not FLAG", f"hasattr(lib, '{self.rng.choice(list(NAMES))}')"]
        first, second = (self.rng.choice(choices + ([] if self.is_exact else ["coin()"] * 2)) for _ in range(2))
        return self.rng.choice([first, first, f"{first} and {second}", f"{first} or {second}"])

    def use(self):
        """Returns a statement that some versions can't run, and the error that they raise."""
        name = self.rng.choice(list(NAMES))
        return self.rng.choice([
            (f"import {self.rng.choice(list(MODULES))}", "ImportError"),
            (f"from lib import {name}", "ImportError"),
            (f"lib.{name}()", "AttributeError"),
        ])

    def block(self, depth):
        return [line for _ in range(self.rng.randint(1, 2)) for line in self.statement(depth)]

    def under(self, heading, lines):
        return [heading, *("    " + line for line in lines)]

    def statement(self, depth):
        rng = self.rng
        kinds = ["use", "pass", "pass", "helper"] + (["if", "if", "try", "try", "call", "flag"] if depth else [])
        if self.unread:
            kinds += ["unread", "optional"] + ([] if self.is_exact else ["indirect"])
        match rng.choice(kinds + (["loop", "cleanup", "set"] if depth and not self.is_exact else [])):
            case "use":
                return [self.use()[0] if rng.random() < 0.9 else "(x := 1)"]
            case "helper" if self.helpers:
                return [f"import {rng.choice(self.helpers)}"]
            case "optional" if self.helpers:
                return ["try:", f"    import {rng.choice(self.helpers)}", "except (ImportError, AttributeError):", "    pass"]
            case "unread":
                return [f"import {rng.choice(self.unread)}"]
            case "indirect":
                load = f"import {rng.choice(self.unread)}"
                return rng.choice([
                    [f"def callback(_): {load}", "list(map(callback, [1]))"],
                    [f"def steps(): {load}; yield", "list(steps())"],
                    ["class Public:", f"    def load(self): {load}", "Public().load()"],
                    ["class Private:", f"    def _load(self): {load}", "Private()._load()"],
                ])
            case "if":
                yes = self.block(depth - 1)
                return self.under(f"if {self.condition()}:", yes) + self.under("else:", self.block(depth - 1))
            case "try":
                use, error = self.use()
                if not self.is_exact:
                    error = rng.choice([error, "ModuleNotFoundError", "(ImportError, AttributeError)", "SyntaxError"])
                handler = self.block(depth - 1) + rng.choice([[], [], [], ["raise"], ["sys.exit(1)"]])
                return self.under("try:", [use, *self.block(depth - 1)]) + self.under(f"except {error}:", handler)
            case "call":
                self.functions += 1
                name = f"f{self.functions}"
                body = rng.choice([[], [f"if {self.condition()}: return"]]) + self.block(depth - 1)
                return self.under(f"def {name}():", body) + [rng.choice(["", f"if {self.condition()}: "]) + f"{name}()"]
            case "flag":
                use, error = self.use()
                probe = ["try:", f"    {use}", "    found = True", f"except {error}:", "    found = False"]
                return probe + self.under(f"if {rng.choice(['found', 'not found'])}:", self.block(depth - 1))
            case "loop":
                leave = f"if {self.condition()}: {rng.choice(['break', 'continue'])}"
                return self.under("for _ in (1, 2):", self.block(depth - 1) + [leave] + self.block(depth - 1))
            case "cleanup":
                return self.under("try:", self.block(depth - 1)) + self.under("finally:", self.block(depth - 1))
            case "set" if depth == 3:
                return [f"if coin(): FLAG = {self.comparison()}"]
        return ["pass"]


def really_run(script, sources, minor, rng):
    """Returns the cell that this run calls for."""

    def leave(status):
        raise SystemExit(status)

    loaded = {name: types.ModuleType(name) for name in ["sys", "lib", *(m for m in MODULES if minor in MODULES[m])]}
    vars(loaded["sys"]).update(version_info=(3, minor, 0, "final", 0), exit=leave)
    vars(loaded["lib"]).update({name: lambda: None for name in NAMES if minor in NAMES[name]})

    def load(name, *_):
        if name in UNREAD:
            loaded[name] = types.ModuleType(name)
        if name not in loaded:
            if name not in sources:
                raise ModuleNotFoundError(name)
            if ":=" in sources[name] and minor < 8:
                raise SyntaxError(name)
            module = types.ModuleType(name)
            module.__builtins__ = {**vars(builtins), "__import__": load, "coin": lambda: rng.random() < 0.5}
            exec(sources[name], vars(module))
            loaded[name] = module
        return loaded[name]

    try:
        load(script)
    except (ImportError, AttributeError, SyntaxError, SystemExit):
        return "FAIL"
    return "?" if loaded.keys() & UNREAD else "ok"


def main():
    rng = random.Random(int(os.environ.get("SEED", 1)))
    cases = {}
    for case in range(CASES + CASES // 2):
        names = [f"case{case}_{part}" for part in "abc"]
        is_exact = case % 2 == 0
        # A file in another folder may not be found, so the checker is wary of any handler around it.
        unread = [] if case < CASES else ["garbled"] if is_exact else list(UNREAD)
        sources = {name: Writer(rng, is_exact, names[at + 1:], unread).file() for at, name in enumerate(names)}
        cases[names[0]] = is_exact, unread, sources

    files = {f"scripts/{name}.py": source for *_, sources in cases.values() for name, source in sources.items()}
    files |= {f"scripts/{path}": source for path, source in UNREAD.values()}
    files |= {"table.csv": TABLE, "images.csv": "image,python\n" + "".join(f"i{m},3.{m}\n" for m in MINORS)}
    for path, text in files.items():
        os.makedirs(os.path.dirname(path) or ".", exist_ok=True)
        with open(path, "w") as file:
            file.write(text)
    command = [os.environ["PROGRAM"], "--table", "table.csv", "--images", "images.csv", "scripts"]
    result = subprocess.run(command, capture_output=True, text=True)
    assert (result.returncode, result.stderr) == (1, ""), result.stderr
    grid = {row.split()[0]: row.split()[1:-1] for row in result.stdout.split("\n\n")[0].splitlines()[2:]}

    for script, (is_exact, unread, sources) in cases.items():
        cells = ["ok", "?", "FAIL"] if unread else ["ok", "FAIL"]
        for minor, cell in zip(MINORS, grid[f"{script}.py"], strict=True):
            worst = max((really_run(script, sources, minor, rng) for _ in range(1 if is_exact else 4)), key=cells.index)
            if cell not in ([worst] if is_exact else cells[cells.index(worst):]):
                listing = "".join(f"\n# {name}.py\n{source}" for name, source in sources.items())
                sys.exit(f"{script} is {cell} on 3.{minor}, but a real run makes it {worst}\n{listing}")


main()
