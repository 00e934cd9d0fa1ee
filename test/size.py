#!/usr/bin/env python3
"""Runs the built program on far more, longer and deeper scripts than a district would have."""
import harness

FILES = {
    "long.py": "".join(f"def f{n}(a):\n    return f{max(n - 1, 0)}(a)\nif a{n}: b{n} = {n}\n" for n in range(5000))
    + "f4999(1)\nimport imp\n",
    "elifs.py": "if a: pass\n" + "elif a: b = 1\n" * 900 + "else: import imp\n",
    "sum.py": "a = __import__('imp')" + " + a" * 2000 + "\n",
    "either.py": "a or " * 20000 + "__import__('imp')\n",
    # What's known of a value mustn't double with each line, or grow with each.
    "paths.py": "from pathlib import Path\np = Path()\n" + "".join(f"if a: p = p.b{n}\n" for n in range(300))
    + "import imp\n",
    "pairs.py": "t = 1\n" + "t = (t, t)\n" * 300 + "import imp\n",
    "nests.py": "t = 1\n" + "t = (t, 1)\n" * 5000 + "import imp\n",
    # Nor may the walks of a function double with each wrapper, or with each patch.
    "wrappers.py": "from functools import partial\ndef w0(**o): open(**o)\n"
    + "".join(f"def w{n + 1}(**o):\n    w{n}(a{n}=1, **o)\n    partial(w{n}, b{n}=1, **o)\n" for n in range(1000))
    + "w1000(c=1)\nimport imp\n",
    "patches.py": "import os\ndef f0(): pass\n"
    + "".join(f"def f{n + 1}():\n    if a: os.p{n} = 1; f{n}()\n    else: f{n}()\n" for n in range(1000))
    + "f1000()\nimport imp\n",
    "refusals.py": "def main():\n    if a: pass\n" + "    elif a: print(a); return\n" * 900 + "main()\nimport imp\n",
    "systems.py": "import sys\ndef on(name): return sys.platform == name\nif on('darwin'): pass\n"
    + "elif sys.platform.startswith('aix'): import absent\n" * 900 + "import imp\n",
    "modules.py": "".join(f"try: import third{n}\nexcept ImportError: import absent\n" for n in range(5000)) + "import imp\n",
    "methods.py": "import sys\nclass A:\n    def m0(self, why): sys.exit(why)\n"
    + "".join(f"    def m{n + 1}(self, why):\n        if a: self.m{n}(why)\n        else: self.m{n}(why + '.')\n" for n in range(2000))
    + "if sys.version_info >= (3, 12): A().m150('new')\nif a: A().m2000('no')\n",
    "classes.py": "class C0: pass\n" + "".join(f"class C{n + 1}(C{n}):\n    def m{n}(self): self.m{n}()\n" for n in range(1000))
    + "import imp\n",
    "flags.py": "import sys\nok = sys.version_info < (3, 12)\n"
    + "if a: ok = False\nfor a in b:\n    try: ok = ok and a\n    except OSError: ok = False\n" * 2000 + "if not ok: sys.exit(1)\n",
    "handlers.py": "try: import imp  # oldest: ok\nexcept ImportError:\n" + "    if a: exit(1)\n" * 5000 + "    raise\n",
    # Nor may the look at a check's other sides go over the same code again for each check.
    "checks.py": "import sys\nOLD = sys.version_info < (3, 10)\nif a:\n"
    + "".join(f"    if OLD: why{n} = 'old'\n" for n in range(5000)) + "    work()\nimport imp\n",
    "wordings.py": "import sys\nOLD = sys.version_info < (3, 10)\ndef die0(why): sys.exit(why)\n"
    + "".join(f"def die{n + 1}(why):\n    if a: die{n}(why)\n    else: die{n}(why)\n" for n in range(5))
    + "if a:\n    if OLD: die5('old')\n    else: die5(1 if OLD else 2)\n" * 2000
    + "if a:\n    if OLD: exit(1)\n" + "    elif OLD: exit(1 if OLD else 2)\n" * 900 + "    exit(3)\nimport imp\n",
    "marks.py": "if a: import imp  # oldest: ok\n" * 20000 + "b = '''" + "it's # oldest: ok\n" * 100000 + "'''\nimport imp\n",
    # The mark at the end of this chain lifts nothing, since each import on the way is unconditional.
    "imports.py": "import chain.m0\n",
    "chain/__init__.py": "",
    "chain/m1000.py": "import imp  # oldest: ok\n",
}
FILES |= {f"chain/m{n}.py": f"from . import m{n + 1}\n" for n in range(1000)}
FILES |= {f"job{n}.py": "import long\nlong.f100(1)\n" for n in range(200)}

harness.write_scripts(FILES)
harness.write_tables("module,imp,,3.12\n", {f"image{minor}": minor for minor in range(9, 13)})
modules = [f"third{n}" for n in range(5000)]
rows = [("image10", "windows", modules), ("image11", "macos", modules), ("image12", "linux", modules)]

for installed in [None, rows]:
    report = harness.run(installed=installed)
    assert len(report.cells) == 220, len(report.cells)
    for script, cells in report.cells.items():
        assert [*cells.values(), report.oldest[script]] == ["ok", "ok", "ok", "FAIL", "3.9"], (script, cells)
    assert report.vouched == [("marks.py", line) for line in range(1, 20001)]
