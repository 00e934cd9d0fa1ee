# Notes

## Open questions about the spec
- **Does a helper's function count against a script that imports the helper and never calls it?**
  Here it does, since "a script never supports a version that one of its unconditional imports rules
  out". A guard around the import, or around the helper's own calls of the function, lifts that.
- **What of a file that the ast module can't read,** such as one for Python 2 only, or for a Python
  newer than the parser? The grid shows `?`, and never `ok`.
- **What of a name that the table doesn't list?** It's taken to be on every image.

## Rules that must always hold
1. Version 3.10 always sorts after 3.9.
2. New syntax counts against a script even inside a version check.
3. A properly guarded library call doesn't count against a script, and an unguarded one does.
4. A script never supports a version that one of its unconditional imports rules out.
5. Every failure in the grid comes with the lines responsible.
6. A script isn't called fine if it, or a file that it imports, couldn't be read.
7. Checking a script never runs it.
