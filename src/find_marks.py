"""Finds the comments by which staff vouch for a line."""
import re

MARK = "# oldest: ok"

# In a file that has parsed, nothing else can hold a # or a quote.
COMMENT_OR_STRING = re.compile(r"""#[^\n]*|('{3}|"{3}|'|")(?:\\.|[^\\])*?\1""", re.DOTALL)


def find_marks(lines):
    """Returns the numbers of the lines that have a mark."""
    text = "\n".join(lines)
    if MARK not in text:
        return set()
    marked, line, counted = set(), 1, 0
    for found in COMMENT_OR_STRING.finditer(text):
        if found[0] == MARK or found[0].startswith(MARK + " "):
            line += text.count("\n", counted, found.start())
            counted = found.start()
            marked.add(line)
    return marked
