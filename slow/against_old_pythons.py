#!/usr/bin/env python3
"""Compares the syntax that the program finds with what real interpreters refuse to compile.

    stet build && slow/against_old_pythons.py tmp/main python2.7 python3.6 python3.7 ...

It tries each expression below in each statement. The gate doesn't run it, as it needs those Pythons.
"""
import os
import subprocess
import sys
import tempfile

EXPRESSIONS = """
    a | (a) | a, b | (a, b) | *a, b | (*a, b) | [*a] | {**a} | ... | 1_0 | a @ b | é | 'é' | a.é | f(é=1)
    a := 1 | (a := 1) | a := 1, b | (a := 1), b | (a := 1, b) | a := b for b in c | (a := b for b in c)
    print | print(a) | print(a, end=b) | print(a).b | a.print | f(print=1) | lambda: print(a) | lambda print: 1
    exec | exec(a) | a.exec() | rb'a' | Rb'a' | br'a' | b'a' rb'b' | b'rb' | lambda *a,: 1 | lambda a, /: 1
    f'{a}' | f'a={a!r}' | f'{a=}' | f'{ {1} =}' | f'{a:{b=}}' | f'{a:=3}' | f'{a == b}' | f'{a}={b!r}'
    yield | (yield) | (yield a, b) | (yield *a, b) | (yield from a) | f(*a, b) | f(**a, b=1) | f(*a,)
    await a | [await a for a in b] | [a for a in await b] | (await a for a in b) | [a for a in b if await a]
    [a async for a in b] | (a async for a in b) | [[a async for a in b] for b in c]
    [[await a for a in b] for b in c] | [(a async for a in b) for b in c] | [a for a in [b async for b in c]]
"""
STATEMENTS = [
    "$", "x = $", "x += $", "x: T = $", "x[$]", "{$}", "f($)", "return $", "for x in $: pass", "if $: pass",
    "@$\n def g(): pass", "class A($): pass", "with $ as x: pass", "with ($ as x): pass",
]
COMPILE = """
import sys, warnings
warnings.simplefilter("ignore")
print(".".join(map(str, sys.version_info[:3])))
for path in sys.stdin.read().split():
    try:
        compile(open(path, "rb").read(), path, "exec", 0, 1)
    except SyntaxError:
        continue
    except ValueError:
        pass  # This is a bug of 3.12.1's, at f'{a:{b=}}', and no part of its grammar.
    print(path)
"""


def compiled_by(python, paths):
    """Returns the interpreter's version, and the files that it accepts."""
    output = subprocess.run([python, "-c", COMPILE], input="\n".join(paths), capture_output=True, text=True, check=True)
    version, *accepted = output.stdout.split()
    return version, set(accepted)


def main(program, *pythons):
    expressions = [each.strip() for line in EXPRESSIONS.strip().splitlines() for each in line.split(" | ")]
    sources = {}
    for heading in ["def f():", "async def f():"]:
        for statement in STATEMENTS:
            for expression in expressions:
                sources[f"s{len(sources)}.py"] = f"# coding: utf-8\n{heading}\n {statement.replace('$', expression)}\n"
    for path, source in sources.items():
        with open(path, "w", encoding="utf-8") as file:
            file.write(source)

    accepted = dict(compiled_by(python, sources) for python in pythons)
    with open("images.csv", "w") as file:
        file.write("image,python\n" + "".join(f"{version},{version}\n" for version in accepted))
    report = subprocess.run([program, "--table", TABLE, "--images", "images.csv", "."], capture_output=True, text=True)
    heading, _, *rows = [row.split() for row in report.stdout.split("\n\n")[0].splitlines()]
    assert len(rows) == len(sources), report.stderr

    missed = []
    for path, *cells, _ in rows:
        versions = [v for v, cell in zip(heading[1:], cells) if cell == "ok" and path not in accepted[v]]
        if versions:
            missed.append(f"ok on {', '.join(versions)}, which refuse {sources[path].splitlines()[1:]}")
    if missed:
        sys.exit("\n".join(missed) + f"\n{len(missed)} of {len(sources)} files were wrongly ok")


TABLE = os.path.abspath(os.path.join(os.path.dirname(__file__), "../example/features.csv"))
ARGUMENTS = [os.path.abspath(each) if os.sep in each else each for each in sys.argv[1:]]
with tempfile.TemporaryDirectory() as folder:
    os.chdir(folder)
    main(*ARGUMENTS)
