#!/usr/bin/env python3
"""Compares the grid with real runs of small random scripts that may turn a laptop away.

Each script runs on every made-up laptop, once for each way that its calls of coin() can fall. Python
itself says whether it stopped with an error. Each kind of case then says which cell those runs call for.
"""
import builtins
import itertools
import os
import random
import sys
from collections import namedtuple
from types import SimpleNamespace

import harness

CASES = int(os.environ.get("CASES", 500))

Laptop = namedtuple("Laptop", "name minor system modules")
PLATFORMS = {"windows": "win32", "macos": "darwin", "linux": "linux"}
LAPTOPS = [Laptop(f"{system}{minor}{modules}", minor, system, modules)
           for minor in [6, 9, 12] for system in PLATFORMS for modules in ["", "yaml"]]

# `judge` takes whether each run on a laptop stopped, and the cell that the script gets with no marks. It returns
# the cells that may be shown. The source may import HELPER.
Case = namedtuple("Case", "source judge helper", defaults=[""])
MARK = "  # oldest: ok"


def as_run(stops, _):
    return ["FAIL"] if any(stops) else ["ok"]


def if_unavoidable(stops, _):
    return ["FAIL"] if all(stops) else ["ok"]


def under(heading, lines):
    return [heading, *("    " + line for line in lines)]


def script(*lines):
    return "\n".join(["import enum, math, os, sys, textwrap", *lines]) + "\n"


def check(rng):
    return rng.choice([f"sys.version_info {rng.choice(['<', '>='])} (3, {rng.choice([9, 10])})",
                       f"sys.platform {rng.choice(['==', '!='])} '{rng.choice(list(PLATFORMS.values()))}'"])


def on_some_laptops(rng, lines):
    if rng.random() < 0.3:
        return ["try: import yaml", *under("except ImportError:", lines)]
    return under(f"if {check(rng)}:", lines)


def text(rng, depth):
    if depth == 0:
        return rng.choice(["'no'", "TEXT", "f'{work()}'", "'né'", "os.linesep"])
    inner, other = text(rng, rng.randrange(depth)), rng.choice(["hidden('a')", "hidden('a') + hidden('b')"])
    return rng.choice([f"({other} + {inner})", f"({inner} + {other})", f"({other} + '-' * 3)",
                       f"{inner}.join([{other}])", "str(hidden(0))", f"textwrap.dedent({other})",
                       f"textwrap.fill({other}, width=9)"])


def status_case(rng):
    """However its status is spelled and handed to the exit, a script fails just where that's an error."""
    classes = ["class Exit(enum.IntEnum): DONE = 0; OLD = 3; ODD = -1; NEXT = 4; LAST = enum.auto()",
               "class Plain(enum.Enum): DONE = 0; OLD = 3",
               "class Codes:", "    done = 0; old = 1; CONFIG = os.EX_CONFIG; RESET = 1", "    class Inner: OLD = 2",
               "Codes.RESET = 0", "class Result:", "    code = 1", "    def __init__(self): vars(self).update(code=0)"]
    numbers = [f"os.{name}" for name in ["EX_OK", "EX_OK", "EX_USAGE", "EX_CONFIG"]] + [
        *(f"Exit.{name}" for name in ["DONE", "OLD", "ODD", "LAST"]), "int(Exit.OLD)", "int(Exit.DONE)",
        "Plain.OLD.value", "Plain.DONE.value", "Codes.done", "Codes.old", "Codes.CONFIG", "Codes().CONFIG",
        "Codes.Inner.OLD", "Codes.RESET", "Result().code", "hidden(0) + hidden(0)", "1 + hidden(-1)",
        "hidden(Codes).done"]
    status = rng.choice([text(rng, 2), rng.choice(numbers), "error"])
    endings = [[f"sys.exit({status})"], [f"raise SystemExit({status})"], [f"die({status})"], [f"return {status}"],
               [f"status = {status}", "work()", "sys.exit(status)"]]
    if status not in [*numbers, "error"]:
        addition = rng.choice(["status += hidden('more')", "status = status + hidden('more')"])
        heading = rng.choice(["if coin():", "for _ in range(coin()):"])
        endings.append([f"status = {status}", f"{heading} {addition}", "sys.exit(status)"])
    ending = ["work()", *rng.choice(endings)]
    if status == "error":
        body = ["try: import yaml", *under("except ImportError as error:", ending)]
    else:
        body = on_some_laptops(rng, ending)
    main = [rng.choice(["pass", "if coin(): return os.EX_OK"]), *body, f"return {rng.choice(['0', 'os.EX_OK', 'Exit.DONE'])}"]
    source = script("TEXT = 'no'", *classes, "def die(status): work(); sys.exit(status)",
                    *under("def main():", main), "sys.exit(main())")
    return Case(source, as_run)


def marked_import_case(rng):
    """Inside any try statements, here or in a helper, a mark lifts an import unless every run stops."""
    def handler():
        return rng.choice([["pass"], ["sys.exit(0)"], ["sys.exit()"], ["raise"], ["raise RuntimeError"],
                           ["sys.exit('no')"], ["work()", "sys.exit(error)"], ["die()"],
                           ["if coin(): sys.exit(0)", "sys.exit(1)"], ["if coin(): sys.exit(2)", "raise"]])

    def tried(lines, depth):
        for _ in range(depth):
            errors = rng.sample(["ImportError", "(OSError, ImportError)", "Exception", "KeyboardInterrupt", "ERRORS"], 2)
            lines = under("try:", [*lines, *rng.choice([[], [], ["work()"]])])
            for error in errors[:rng.randint(1, 2)]:
                lines += under(f"except {error} as error:", handler())
        return ["ERRORS = (ImportError, OSError)", "def die(): sys.exit('no')", *lines]

    load = rng.choice(["import yaml", "from yaml import load", "from math import lcm"]) + MARK
    if rng.random() < 0.5:
        sources = [script(*tried([load], rng.randint(1, 2)))]
    else:
        sources = [script(*tried([first], rng.randint(0, 1))) for first in ["import HELPER", load]]

    # The checker can't tell what ERRORS catches, so among several handlers it can't tell which runs.
    is_vague = "except ERRORS" in "".join(sources) and "".join(sources).count("except ") > 1
    judge = lambda stops, unmarked: [unmarked, *["ok"] * is_vague] if all(stops) else ["ok"]
    return Case(sources[0], judge, *sources[1:])


def marked_exit_case(rng):
    """Marked lines under an option leave a refusal standing, and don't make one of an exit for bad usage."""
    def marked(name):
        leave = rng.choice(["sys.exit('no')", "sys.exit(0)", "raise RuntimeError", "die()"])
        lines = rng.choice([[f"if {check(rng)}: {leave}{MARK}"]] * 3 + [
            [f"try: import yaml{MARK}", f"except ImportError: {leave}"], [f"math.lcm{MARK}"]])
        return rng.choice([lines, lines, [*under(f"def {name}():", lines), f"{name}()"]])

    condition, leave = check(rng), rng.choice(["sys.exit('no')", "raise RuntimeError", "die()"])
    first = under("if option():", rng.choice([marked("first"), marked("first"), ["import HELPER"]]))
    second = rng.choice([[], under("if option():", marked("second"))])
    body, judge = rng.choice([
        ([*first, f"if {condition}: sys.exit(work())", *second, leave], as_run),
        ([f"if {condition}: work(); sys.exit(0)", *first, *second, leave], as_run),
        (under(f"if {condition}:", ["work()", *first, *second, leave]), as_run),
        ([*under("if option():", [*marked("only"), "sys.exit(work())"]), leave], lambda *_: ["ok"]),
    ])
    if rng.random() < 0.4:
        body = [*under("def main():", body), "main()"]
    return Case(script("def die(): sys.exit('no')", *body), judge, script("def die(): sys.exit('no')", *marked("inner")))


def method_case(rng):
    """A check, its exit and the calls between them may be in any methods, and a subclass may replace one."""
    endings = [["sys.exit(message)"], ["work()", "raise SystemExit(3)"], ["raise RuntimeError(message)"],
               ["sys.exit(self.STATUS)"], ["self.leave(message)"], ["work()"], ["work()", "sys.exit(0)"]]
    fail = rng.choice(["fail", "_fail", "__fail"])
    refuse = rng.choice([[f"self.{fail}('no')"], ["me = self", f"me.{fail}(message='no')"], ["return 1"],
                         [f"stop = self.{fail}", "stop('no')"], ["return self.status()"], ["tell(self)"]])
    checking = rng.choice([on_some_laptops(rng, refuse)] * 4 + [["self.need((3, 10))"]])
    methods = {
        f"{fail}(self, message)": rng.choice(endings),
        "leave(self, message)": ["work()", "sys.exit(message)"],
        "status(self)": [f"return {rng.choice([0, 2])}"],
        "need(self, least)": [f"if sys.version_info < least: self.{fail}('no')"],
        "check(self)": [*checking, "return 0"],
        "run(self)": rng.choice([["return self.check()"], ["status = self.check()", "if status: sys.exit(status)"]]),
    }
    members = [line for heading, body in rng.sample(list(methods.items()), 6) for line in under(f"def {heading}:", body)]
    classes = ["def tell(setup): setup.leave('no')", *under("class Setup:", ["STATUS = 4", *members])]
    call = rng.choice([["sys.exit(Setup().run())"], ["setup = Setup()", "sys.exit(setup.run())"],
                       ["def main(setup): return setup.run()", "raise SystemExit(main(Setup()))"]])
    others = rng.choice([[], ["class Other:", f"    def {fail}(self, message): pass"],
                         ["class Quiet(Setup):", f"    def {fail}(self, message): pass"]])
    if "return" not in refuse[0] and fail == "fail" and rng.random() < 0.5:
        call = ["Quiet().run()" if "Quiet" in "".join(others) else "for each in [Setup()]: each.run()"]
    if rng.random() < 0.3:
        return Case(script("from HELPER import Setup", *others, *call), as_run, script(*classes))
    return Case(script(*classes, *others, *call), as_run)


def flag_case(rng):
    """A check sets a flag, and anything else may set it again. Where all runs agree, the cell says what they do."""
    value = rng.choice([True, False])

    def again(depth):
        inner = lambda: again(depth - 1)
        if depth == 0:
            return [rng.choice([f"if coin(): flag = {value}", f"flag = flag {'or' if value else 'and'} coin()"])]
        return rng.choice([
            lambda: again(0),
            lambda: [*under("if coin():", inner()), *under("else:", rng.choice([["pass"], inner()]))],
            lambda: [*under("for _ in range(coin()):", [*inner(), rng.choice(["pass", "if coin(): break"])])],
            lambda: [*under("while coin():", [*inner(), "break"])],
            lambda: [*under("try:", [*inner(), "{True: 1}[coin()]"]), *under("except KeyError:", rng.choice([["pass"], inner()]))],
            lambda: [*under("try:", inner()), *under("finally:", inner())],
        ])()

    first = rng.choice([
        [f"flag = {check(rng)}"], [f"flag = {not value}", *on_some_laptops(rng, [f"flag = {value}"])],
        [f"flag = coin() {'or' if value else 'and'} {check(rng)}"]])
    last = rng.choice([[], [f"flag = {value} if coin() else flag"], [f"if coin(): flag = {not value}"]])
    test = rng.choice(["flag", "not flag"])
    if rng.random() < 0.5:
        return Case(script(*first, *again(2), *last, f"if {test}: sys.exit('no')"), if_unavoidable)
    use = f"if {test}: math.lcm"
    body = rng.choice([[*again(2), *last, use], under("for _ in 1, 2:", [use, *again(1)])])
    return Case(script(*first, *body), as_run)


def somewhere(rng, lines, has_missing_else=False, is_plain=True):
    """Returns code that may run the lines, and its judge if they end in an error on every laptop.

    The checker only promises to see a refusal in lines that are plain, so a run can always avoid any others.
    """
    inner, judge = rng.choice([(lines, if_unavoidable)] * 5 + [(on_some_laptops(rng, lines), as_run)] * is_plain)
    if "return" not in "".join(lines) and rng.random() < 0.3:
        inner, definition = ["refuse()"], under("def refuse():", inner)
    else:
        definition = []
    avoidable = [under("if coin():", inner), under("if coin():", ["work()", *inner]),
                 ["if coin(): work()", *under("else:", inner)], under(f"if {check(rng)}:", under("if coin():", inner)),
                 ["try: {True: 1}[coin()]", *under("except KeyError:", inner)]]
    unavoidable = [inner, [*under("if coin():", inner), *under("else:", ["work()", *inner])],
                   ["try: raise KeyError", *under("except KeyError:", inner)]]
    if not has_missing_else:  # The checker takes it that a loop may not run, so an exit there needs a check of its own.
        unavoidable.append(under("while True:", [*inner, "break"]))
    body = rng.choice(avoidable + unavoidable * is_plain)
    if "return" in "".join(lines) or rng.random() < 0.3:
        body = [*under("def main():", [*body, "return 0"]),
                *rng.choice([["sys.exit(main())"], ["status = main()", "raise SystemExit(status)"]])]
    return [*definition, *body], judge


def sides_case(rng):
    """A check whose sides all end in errors only fails where the script can't avoid one. Any other side is a way out."""
    errors = [["sys.exit('no')"], ["raise SystemExit(3)"], ["sys.exit(os.EX_USAGE)"], [f"sys.exit({text(rng, 2)})"],
              ["die('no')"], ["die(why=TEXT)"], ["Setup().fail(2)"], ["return 1"], ["why = 'no'", "sys.exit(why)"],
              ["if coin(): sys.exit(1)", "sys.exit(2)"]]
    prints = [[], [], ["print('no')"], ["say(f'{work()}')"], ["for line in 'a', 'b': print(line)"]]
    sides = [[*rng.choice(prints), *rng.choice(errors)] for _ in range(rng.randint(2, 3))]
    has_way_out = rng.random() < 0.3
    if has_way_out:
        way_out = [["work()"], ["pass"], ["work()", "sys.exit(0)"], ["work()", "die(0)"], ["work()", "return 0"]]
        sides[rng.randrange(len(sides))] = rng.choice(way_out)
    lines = [line for word, side in zip(["if", "elif"], sides[:-1]) for line in under(f"{word} {check(rng)}:", side)]
    has_missing_else = not has_way_out and rng.random() < 0.5
    lines += sides[-1] if has_missing_else else under("else:", sides[-1])
    body, judge = somewhere(rng, lines, has_missing_else)
    helpers = ["TEXT = 'no'", "def say(text): print(text)", "def die(why): say(why); sys.exit(why)",
               "class Setup:", "    def fail(self, status): sys.exit(status)"]
    return Case(script(*helpers, *body), as_run if has_way_out else judge)


def pick_case(rng):
    """The same goes for a check that picks the exit's value, however that gets to the exit."""
    picks = [rng.choice([text(rng, 1), "'no'", "5", "os.EX_USAGE"]) for _ in range(3)]
    has_way_out = rng.random() < 0.3
    if has_way_out:
        picks = [rng.choice(["'no'", "5"]) for _ in range(3)]
        picks[rng.randrange(3)] = rng.choice(["None", "0", "os.EX_OK"])
    (a, b, c), first, second = picks, check(rng), check(rng)
    choice = f"({a} if {first} else {b} if {second} else {c})"
    sets = [f"if {first}: why = {a}", f"elif {second}: why = {b}", f"else: why = {c}"]
    overrides = [f"why = {a}", f"if {first}: why = {b}", f"if {second}: why = {c}"]
    returns = rng.choice([[f"return {choice}"], [*sets, "return why"], [*overrides, "work()", "return why"],
                          [f"if {first}: return {a}", f"if {second}: return {b}", f"return {c}"]])
    forms = [([], choice), ([f"why = {choice}"], "why"), (sets, "why"), (overrides, "why"),
             ([], "hint()"), (["why = hint()"], "why"), ([], "Setup().hint()")]
    if not has_way_out:
        forms += [(["why = 'no'", f"if {first}: why += hidden('a')", "else: why = why + '.'"], "why"),
                  ([], f"({first} and 'a' or 'b')")]
    setup, status = rng.choice(forms)

    # A picked value is only sure to be seen as a refusal if it goes straight to the exit.
    leave = rng.choice(["sys.exit({})", "raise SystemExit({})", *["die({})", "return {}"] * (not has_way_out)])
    is_early = rng.random() < 0.5
    lines = [*setup * (not is_early), *["work()"] * (has_way_out or rng.random() < 0.5), leave.format(status)]
    body, judge = somewhere(rng, lines, is_plain=leave.startswith(("sys", "raise")) and " or " not in status)
    helpers = ["TEXT = 'no'", "def die(why): work(); sys.exit(why)", *under("def hint():", returns),
               *under("class Setup:", under("def hint(self):", returns))]
    return Case(script(*helpers, *setup * is_early, *body), as_run if has_way_out else judge)


KINDS = [status_case, marked_import_case, marked_exit_case, method_case, flag_case, sides_case, pick_case]


def stops(code, helper, laptop, tosses):
    """Says whether a run ends with an error."""
    def load(name, *arguments):
        if name == "HELPER":
            return execute(helper, name)
        if name == "yaml" and not laptop.modules:
            raise ModuleNotFoundError(name)
        return modules.get(name) or __import__(name, *arguments)

    def execute(compiled, name):
        names = {"__builtins__": vars(builtins) | extras, "__name__": name}
        exec(compiled, names)
        return SimpleNamespace(**names)

    modules = {
        "sys": SimpleNamespace(version_info=(3, laptop.minor, 0, "final", 0), platform=PLATFORMS[laptop.system],
                               exit=sys.exit),
        "math": SimpleNamespace(**({"lcm": max} if laptop.minor >= 9 else {})),
        "yaml": SimpleNamespace(load=1),
    }
    extras = dict(__import__=load, coin=lambda: next(tosses), option=lambda: False, work=lambda: None,
                  hidden=lambda value: value, print=lambda text: None)
    try:
        execute(code, "__main__")
    except SystemExit as leaving:
        return leaving.code not in [None, 0]
    except (AttributeError, ImportError, RuntimeError):
        return True
    return False


def every_run(code, helper, laptop):
    """Returns whether each run stops."""
    outcomes, waiting = [], [[]]
    while waiting:
        def tosses(start=waiting.pop()):
            yield from start
            for heads in itertools.count():
                waiting.append([*start, *[True] * heads, False])
                yield True

        outcomes.append(stops(code, helper, laptop, tosses()))
    return outcomes


def survey(cases, mark):
    """Returns the cells by script and image, with this in place of each mark."""
    for path, case in cases.items():
        source = case.source.replace("HELPER", f"for_{path.removesuffix('.py')}")
        harness.write_scripts({path: source.replace(MARK, mark)})
        if case.helper:
            harness.write_scripts({f"for_{path}": case.helper.replace(MARK, mark)})
    return harness.run(installed=[(each.name, each.system, each.modules.split()) for each in LAPTOPS]).cells


def main():
    rng = random.Random(int(os.environ.get("SEED", 1)))
    cases = {f"{kind.__name__}{number}.py": kind(rng) for kind in KINDS for number in range(CASES)}
    harness.write_tables("name,math.lcm,3.9,\n", {each.name: each.minor for each in LAPTOPS})
    cells, unmarked = survey(cases, MARK), survey(cases, "")

    wrong = {}
    for path, case in cases.items():
        code, helper = (compile(source, path, "exec") for source in [case.source, case.helper])
        for laptop in LAPTOPS:
            allowed = case.judge(every_run(code, helper, laptop), unmarked[path][laptop.name])
            if cells[path][laptop.name] not in allowed:
                wrong[path] = f"{path} should be {' or '.join(allowed)} on {laptop.name}\n{case.source}\n{case.helper}"
    if wrong:
        sys.exit(f"{len(wrong)} of {len(cases)} scripts have a wrong cell. The shortest:\n{min(wrong.values(), key=len)}")


main()
