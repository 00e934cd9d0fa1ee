# Only Python's standard library is used.
# files: src/find_exits.py src/find_imports.py src/find_marks.py src/find_syntax.py src/outliner.py src/spellings.py
