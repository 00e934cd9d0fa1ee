#!/usr/bin/env python3
"""Compares the grid with what happens when random scripts really run on made-up laptops.

Each laptop has a version, a system and some third-party modules. The scripts depend on nothing else, so
a cell has to be "ok" exactly when the run ends well, and an import that stops a run has to be listed.

Then the program runs with some of the rows changed or left out, which mustn't change any other cell.
Last, random lines are marked, and the report has to lose just the entries that the marks lift.
"""
import builtins
import functools
import itertools
import os
import random
import sys
import traceback
from collections import namedtuple
from types import SimpleNamespace

import harness

CASES = int(os.environ.get("CASES", 600))
SYSTEMS = {"windows": ("win32", "nt", "Windows"), "macos": ("darwin", "posix", "Darwin"),
           "linux": ("linux", "posix", "Linux")}
STANDARD = {"json": SYSTEMS, "tomllib": SYSTEMS, "winreg": ["windows"], "msvcrt": ["windows"],
            "pwd": ["macos", "linux"], "_scproxy": ["macos"]}
THIRD_PARTY = ["yaml", "docker", "rich"]
INTRODUCED = {"tomllib": 11, "rich": 9, "winreg": 0}
TABLE = "module,docker,,\n"
TABLE += "".join(f"module,{name},3.{minor},\n" for name, minor in INTRODUCED.items())

Laptop = namedtuple("Laptop", "name minor system modules")


class Writer:
    def __init__(self, rng, helpers):
        self.rng, self.helpers, self.numbers = rng, helpers, itertools.count()

    def file(self):
        top = ["import os, platform, sys", "from importlib.util import find_spec", f"FLAG = {self.check()}"]
        return "\n".join(top + self.block(3)) + "\n"

    def module(self):
        return self.rng.choice([*STANDARD, *THIRD_PARTY])

    def check(self):
        name, family, title = self.rng.choice(list(SYSTEMS.values()))
        return self.rng.choice([
            f"sys.platform == '{name}'", f"sys.platform.startswith(('{name[:3]}', 'aix'))", "'win' in sys.platform",
            f"os.name != '{family}'", f"platform.system() in ('{title}', 'Java')",
            f"platform.system().lower() == '{title.lower()}'", f"sys.version_info >= (3, {self.rng.choice([9, 11])})",
            f"find_spec('{self.module()}') is not None",
        ])

    def condition(self):
        first, second = (self.rng.choice([self.check(), self.check(), "FLAG"]) for _ in range(2))
        return self.rng.choice([first, f"not {first}", f"{first} and {second}", f"{first} or {second}"])

    def load(self):
        module = self.module()
        spellings = [f"import {module}", f"from {module} import f", f"import {module} as m"]
        return self.rng.choice(spellings + [f"import {helper}" for helper in self.helpers])

    def block(self, depth):
        return [line for _ in range(self.rng.randint(1, 2)) for line in self.statement(depth)]

    def under(self, heading, depth, first=(), last=()):
        return [heading, *("    " + line for line in [*first, *self.block(depth - 1), *last])]

    def statement(self, depth):
        rng, name = self.rng, f"n{next(self.numbers)}"
        deep = ["if", "if", "try", "try", "call", "optional", "defined", "refuse"]
        match rng.choice(["load", "pass", "pass"] + (deep if depth else [])):
            case "load":
                return [self.load()]
            case "if":
                return self.under(f"if {self.condition()}:", depth) + self.under("else:", depth)
            case "try":
                ending = rng.choice([[]] * 4 + [["raise"], ["sys.exit('no')"]])
                return ["try:", f"    {self.load()}"] + self.under("except ImportError:", depth, last=ending)
            case "call":
                return self.under(f"def {name}():", depth, first=[f"if {self.condition()}: return"]) + [f"{name}()"]
            case "optional":
                tried = [f"try: import {self.module()} as {name}", f"except ImportError: {name} = None"]
                use = [f"{name}.f"] if rng.random() < 0.2 else self.under(f"if {rng.choice(['', 'not '])}{name}:", depth)
                return tried + use
            case "defined":
                return [f"if {self.condition()}: {name} = 1", f"if {self.condition()}: {name}"]
            case "refuse":
                return [f"if {self.condition()}: sys.exit('no')"]
        return ["pass"]


compiled = functools.cache(lambda source, path: compile(source, path, "exec"))


def shortfall(module, laptop):
    if laptop.minor < INTRODUCED.get(module, 0):
        return f"needs 3.{INTRODUCED[module]}"
    if module in STANDARD:
        return None if laptop.system in STANDARD[module] else f"isn't on {laptop.system}"
    return None if module in laptop.modules else "isn't installed"


def really_run(script, sources, laptop):
    """Returns the cell, and the place and message of the entry for any import that stopped the run."""
    name, family, title = SYSTEMS[laptop.system]
    loaded = {
        "sys": SimpleNamespace(version_info=(3, laptop.minor, 0, "final", 0), platform=name, exit=sys.exit),
        "os": SimpleNamespace(name=family),
        "platform": SimpleNamespace(system=lambda: title),
        "importlib.util": SimpleNamespace(find_spec=lambda module: None if shortfall(module, laptop) else object()),
    }

    def load(module, *_):
        if f"{module}.py" in sources:
            execute(f"{module}.py")
        elif module not in loaded and shortfall(module, laptop):
            raise ModuleNotFoundError(f"the module {module} {shortfall(module, laptop)}")
        return loaded.get(module, SimpleNamespace(f=1))

    def execute(path):
        exec(compiled(sources[path], path), {"__builtins__": dict(vars(builtins), __import__=load)})

    try:
        execute(script)
    except ImportError as error:
        places = [(frame.f_code.co_filename, line) for frame, line in traceback.walk_tb(error.__traceback__)]
        path, line = [place for place in places if place[0] in sources][-1]
        return "FAIL", ((path, line), str(error))
    except (AttributeError, NameError, SystemExit):
        return "FAIL", None
    return "ok", None


def survey(laptops):
    """Runs the program with these laptops' rows, or with no --installed for None. Returns the cells by script and
    image, each failure as (script, image, place, message), and the places that are vouched for."""
    rows = None if laptops is None else [(each.name, each.system, each.modules) for each in laptops]
    report = harness.run(installed=rows)
    cells = {(script, image): cell for script, row in report.cells.items() for image, cell in row.items()}
    listed = {(script, image, entry.place, entry.message) for script, entries in report.entries.items()
              for entry in entries if entry.outcome == "fails" for image in entry.images}
    return cells, listed, report.vouched


def check_marks(rng, sources, laptops, before):
    lines = {(path, number): line for path, source in sources.items()
             for number, line in enumerate(source.splitlines(), 1)}
    marked = {place for place in lines if rng.random() < 0.5}
    for path, source in sources.items():
        numbered = enumerate(source.splitlines(), 1)
        harness.write_scripts({path: "".join(line + "  # oldest: ok" * ((path, n) in marked) + "\n" for n, line in numbered)})

    def is_top_import(path, number):
        """One in a try is only listed if its handler gives up, and here that's always with an error."""
        line = lines[path, number]
        is_tried = lines.get((path, number - 1)) == "try:"
        return (line.strip() if is_tried else line).startswith(("import ", "from "))

    def is_lifted(entry):
        script, _, place, _ = entry
        path, _ = place
        if place not in marked or not is_top_import(*place):
            return place in marked
        load = f"import {path.removesuffix('.py')}"
        if path == script or load in sources[script].splitlines():
            return False
        # Behind a try of the script's, it depends on both handlers, which against_stops.py checks.
        return f"\ntry:\n    {load}\n" not in sources[script] or entry not in listed

    cells, listed, vouched = survey(laptops)
    lifted = set(filter(is_lifted, before))
    assert listed == before - lifted, sorted(listed ^ (before - lifted))
    assert vouched == sorted({place for _, _, place, _ in lifted})
    failing = {each[:2] for each in listed}
    assert cells == {key: "FAIL" if key in failing else "ok" for key in cells}


def main():
    rng = random.Random(int(os.environ.get("SEED", 1)))
    some_modules = lambda: [name for name in [*THIRD_PARTY, "pwd", "tomllib"] if rng.random() < 0.6]
    kinds = itertools.product([8, 10, 12], SYSTEMS, range(2))
    laptops = [Laptop(f"{system}{minor}-{n}", minor, system, some_modules()) for minor, system, n in kinds]
    sources = {}
    for number in range(CASES):
        sources[f"case{number}.py"] = Writer(rng, [f"helper{number}"]).file()
        sources[f"helper{number}.py"] = Writer(rng, []).file()
    harness.write_scripts(sources)
    harness.write_tables(TABLE, {each.name: each.minor for each in laptops})

    cells, listed, _ = survey(laptops)
    for script, laptop in itertools.product(sources, laptops):
        cell, heading = really_run(script, sources, laptop)
        if cells[script, laptop.name] != cell or heading and (script, laptop.name, *heading) not in listed:
            helper = sources[script.replace("case", "helper")]
            sys.exit(f"{script} should be {cell} on {laptop} ({heading})\n{sources[script]}\n# helper\n{helper}")

    shuffled = rng.sample(laptops, len(laptops))
    kept, changed, dropped = shuffled[0::3], shuffled[1::3], shuffled[2::3]
    changed = [each._replace(system=rng.choice(["", *SYSTEMS]), modules=some_modules()) for each in changed]
    (mixed, *_), (plain, *_) = survey(changed + kept), survey(None)
    for group, expected in [(kept, cells), (dropped, plain)]:
        for key in itertools.product(sources, [each.name for each in group]):
            assert mixed[key] == expected[key], f"{key} depends on another image's row"

    check_marks(rng, sources, laptops, listed)


main()
