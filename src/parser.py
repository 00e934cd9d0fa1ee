"""The Python side of parser.stet."""
import ast
import importlib.util
import sys
import warnings

from find_marks import find_marks
from find_syntax import find_syntax, guess_syntax
from outliner import Outliner
from stet import Content, Parsed

# The newest grammar whose constructs find_syntax knows.
GRAMMAR = (3, 11)

# A script's own warnings, such as for "\d", aren't this program's to print.
warnings.simplefilter("ignore")


def parse(source, exit_names):
    lines = split_lines(source)
    try:
        tree = ast.parse(source, feature_version=GRAMMAR)
        # Some mistakes, such as a return outside a function, are only found by compiling.
        compile(source, "script", "exec", dont_inherit=True)
        syntax = find_syntax(tree, source, lines)
        return Parsed(lines, syntax, Content.understood(outline(tree, exit_names)), find_marks(lines))
    except SyntaxError as error:
        line = max(error.lineno or 1, 1)
        return Parsed(lines, guess_syntax(lines, line, error.msg), Content.refused(line, valid(error.msg)), set())
    except ValueError as error:
        return Parsed(lines, [], Content.refused(1, valid(str(error))), set())
    except (RecursionError, MemoryError):
        return Parsed(lines, [], Content.refused(1, "it's nested too deeply"), set())


def standard_modules():
    return set(sys.stdlib_module_names)


def outline(tree, exit_names):
    """The outliner takes several frames for each level that Python's own limit let through.

    The limit is the whole process's, which is safe because the program parses one file at a time.
    """
    limit = sys.getrecursionlimit()
    sys.setrecursionlimit(limit * 20)
    try:
        return Outliner(tree, exit_names).outline()
    finally:
        sys.setrecursionlimit(limit)


def split_lines(source):
    """Decodes and splits the source as Python does. Unlike splitlines, that ignores form feeds."""
    try:
        text = importlib.util.decode_source(source)
    except (SyntaxError, ValueError, LookupError):
        text = source.decode("utf-8-sig", "replace").replace("\r\n", "\n").replace("\r", "\n")
    return valid(text).split("\n")


def valid(text):
    """Replaces any lone surrogates, which can't be passed to Stet."""
    return text.encode("utf-8", "replace").decode()
