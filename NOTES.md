# Notes

An image's *row* is its line in the `--installed` file, if it has one. README.md explains the other terms.

## Rules that must always hold
1. Version 3.10 always sorts after 3.9.
2. New syntax counts against a script even inside a version check, or on a marked line.
3. A properly guarded library call doesn't count against a script, and an unguarded one does. A mark is a guard for
   its own line. A keyword counts just as much through a plain wrapper or a partial as in the call itself.
4. A script is never ok on an image that one of its unguarded imports rules out, whether by the image's version or by
   its row. A mark is a guard, unless the import is unconditional.
5. Every failure in the grid comes with the lines responsible, and none is lifted without its line being named in
   the report.
6. A script is never ok on a version where it may run an unknown import, or if it or a file that it imports couldn't
   be read. Two guards lift the latter: `except SyntaxError` around a file that stops at syntax which the version
   surely lacks, and `except ImportError` around a submodule with no source, or `except AttributeError` around a
   read of one.
7. Checking a script never runs it.
8. A name that's listed as not being in the folder really isn't there.
9. A fallback that some laptop may run is checked on that laptop's version.
10. An image's cells depend on no other image's row, and an image without a row gets the cells that it would
    without `--installed`.
11. A mark never hides a failure that's listed at another line, and marking one exit never clears a refusal at
    another. A mark may bring a new entry to light, though. Two things aren't listed past another failure, unless
    that one is marked: a function that's only called by its name, as in `step.main()`, and the bare exit that
    follows `if NEW: sys.exit(run())`. That exit takes a check of its own, and doesn't count if a marked exit is sure
    to come first.
12. A script that a check or a missing module always stops, in one of the ways that are listed below, is never ok
    on that image.
13. A flag that's true on every path, or false on every path, guards and refuses as that value does. In a loop, or in
    a handler that any error may reach, that only holds if the loop or the `try` sets it to just one literal, or by
    `ok = ok and ...`. A setting such as `DEBUG = False` guards nothing, and nor does a flag that's kept in an
    attribute or declared `global`.
14. A check that only picks the wording of an avoidable error, in the forms that are listed below, never changes a
    cell. The exception is a script that ends in an error on every path. It fails at its last exit once it has made
    any check, even one that only set a message for another exit.

## Other rules

### Files and tables
- The scripts are the .py and .pyw files, and those with no extension and a `#!` line for Python, outside packages
  and `--lib` folders. Hidden files and folders, virtual environments, links to folders and extensionless files that
  can't be opened are left out. A link out of the folder is `?`, and so is an import through a link to a folder.
- A file that the ast module can't read, such as one for Python 2 only, or for a Python newer than the parser, shows
  `?`, and never `ok` itself. If it stopped at a print statement, a type statement or type parameters, the versions
  that lack those show `FAIL`.
- An image's version `3.8` means 3.8.0. A feature is gone in the version that removes it, and may have several rows.
- Third-party imports that an image without a row may run, and syntax that the table has no row for, are listed
  after the grid. Being listed there doesn't affect the grid or the exit code.
- A few rare forms of syntax aren't recognized, such as `await` in an f-string before 3.7, and Python 2's limits on
  `exec` and `del` beside a nested function.

### Imports
- A local module is looked for beside the running script, and then in the `--lib` folders. It hides a standard
  module of the same name, apart from a few such as sys and os. A missing module inside a local package is `?`,
  unless a `try` catches its ImportError. That includes `from package import x`, unless the package binds x, or may
  bind anything by a `*`, `__getattr__`, `globals` or `exec`.
- A package with no `__init__.py` is made of every folder by its name, beside the script and in the `--lib` folders.
  `from package import *` imports the submodules in a literal `__all__`.
- A name that's read from such a package is `?`, unless a file or a folder in it has that name, Python gives it to
  every package, or the same file has assigned it. `except AttributeError` guards the read, and so does `hasattr` on
  an image with a row. Beside a folder ldap/, `ldap.initialize` is ok on an image whose row lists ldap, since Python
  prefers a real module. `from ldap import initialize` is `?` even there.
- An absolute import has a match, and so may be unknown, if its first name is that of a file `NAME.py`, or of a
  folder `NAME` with Python files below it. Hidden folders and virtual environments hold no match, and the report
  names each folder that does. A .pyw or extensionless file makes its folder a match, but isn't one itself.
- An unknown import gives `?` for the script and its importers, unless something else gives `FAIL`. A check that
  skips it lifts that, and a `try` doesn't. It may not be found, so an `except ImportError` around it counts on
  every version.
- If a `try` catches a helper's or a function's sure failure, an unknown or unreadable import before that failure
  still gives `?`, and one after it doesn't. If a call that can't be followed comes before the failure, such as a
  constructor, a method, a decorator or one that takes a callback, it's taken to run every function that was left to
  be called later by then, so those still count.
- A cycle of imports is walked once, from the first of its files that any script imports. If it has a fault, a `try`
  may not count as a guard inside its other files, or around an import of one of them. The lines that are listed are
  those of that order, and another order may crash at others first. A package's own modules may import from it
  without making a cycle.
- An imported file's `if __name__ == "__main__":` block doesn't count, and nor does `if TYPE_CHECKING:`. An imported
  file's `__name__` is taken to equal no name that it's compared with.

### Checks
- Version checks are those on `sys.version_info`, `sys.version`, `sys.hexversion` and `platform.python_version()`,
  and `hasattr`, `getattr` and `find_spec` of a listed feature.
- System checks are those on `sys.platform`, `os.name` and `platform.system()`, also with `startswith`, `endswith`,
  `lower`, `upper` and `in`, and mixed with version checks. `find_spec` of a module that the image's row settles is
  worked out too. A `match` isn't.
- A system's name, such as `"darwin"` or `"win"`, is followed into a function as an argument. Other text isn't.
- `hasattr` with a `method` row goes by the version alone, whatever it's asked of.
- A name that a version check, a system check or a fallback left undefined, or None, fails where it's used.
  README.md's limits have the uses of None that are missed.

### Fallbacks
- A `try` doesn't guard the body of a callback, a method, a lambda, a generator or a generator expression that's
  assigned or returned, since those may run after it.
- A bare `except` or `except Exception` guards a block only if the block makes no calls. As in Python,
  `except Exception` doesn't catch `sys.exit`, and nothing catches `os._exit`.
- A handler for the error that a listed feature would raise is taken to run only where the feature is missing, and
  one around a helper's import only where the helper fails. Either counts on every version if the code also raises
  that error itself, reads a name that a helper doesn't define, or imports a third party's module for which the
  table gives no version, on an image without a row.
- A `with` other than `suppress` is taken to catch nothing, so the code after one that always raises isn't checked.

### Systems and installed modules
- A module is installed if the row lists its first name. Python 2's own modules, such as `urllib2`, have to be
  listed too. But `_winreg` is there on a Python 2 image whose system is `windows`, even if it isn't listed. Listing
  a local, unknown or standard name changes nothing, and `module,docker,,` in the table installs nothing.
- A module that the row rules out acts as one that the version lacks. The table of features applies as well, and
  where it rules a module out, only its reason is given.
- On an image with a row, the fallback for a standard module doesn't count even if the table doesn't list it, so
  long as the `try` only imports and assigns, with no calls. It still counts for a module that depends on the build,
  such as `ssl`, and for a name from one such as `os`, whose contents depend on the system. src/presence.stet lists
  both kinds.
- `find_spec("ruamel.yaml")` fails where `ruamel` is missing, unless a `try` guards it, as Python raises there.
- A module such as `formatter`, which some versions of Python 3 have and 3.11 doesn't, is standard on the versions
  that have it.
- After a fallback or a check, a module that the row shows to be there is taken to be true. So is a name from a
  listed module or from one system's module, unless it's in capitals, as `psutil.WINDOWS` is.
- Unless the image's row settles it, the handler for a standard module that only some systems have, as listed in
  src/systems.stet, counts whatever versions the table gives the module, and so do both sides of a `find_spec` of
  it. A handler is let off only if it imports the same module by its other name (`winreg` and `_winreg`, `tkinter`
  and `Tkinter`), outside any `if`, `match` or `try` of its own. That one is taken to run only where the table or
  the row says that the first name is missing, and a handler further out counts in its stead. It takes a version for
  the first name in the table, or a row on Python 3, to let a handler off.
- Where any other handler counts just because some laptop may lack the module, its own import of the other name
  isn't held against the script, and the rest counts. If a `try` catches that import's failure, the rest of that
  `try`'s body is skipped and its handler counts.

### Functions, methods and keywords
- A function counts where it's called or passed on. One that its own file never mentions, a decorated one, a lambda
  and a public method count wherever they're defined. So does a private method, or a helper's function, whose name
  another of the script's files reads from a value that isn't known, as in `job._run()` or
  `for step in steps: step.main()`. Only a version check right around that lifts it.
- A helper's function counts against a script that imports the helper, even one that never calls it. A guard around
  the import, or around the helper's own calls of the function, lifts that.
- Types aren't inferred, apart from a direct call of a library class. So `(a / b).walk()` only matches a `method`
  row, and `a | b` is a union only in an annotation or beside None, a built-in type or a literal dict.
- An `argument` row for a method, such as `pathlib.Path.unlink(missing_ok)`, matches on whatever a `method` row
  would, unless the value is a call of another class with its own row. Both give way to a method that the file
  defines only on `self`, `cls`, a class of the project's or a call of one. So `other.iteritems()` fails, even in a
  file that defines iteritems.
- A `method` row doesn't match a name that's read from an imported module, such as `six.iteritems`, or
  `future.utils.iteritems` after `import future.utils`. That holds through variables, `import_module` and a fallback
  of None, but not if the receiver may also be something else. What `from X import Y` takes from a library may be
  anything, so `Y.iteritems` matches.
- A keyword that's handed on counts if it lands in the `**` parameter of a plain function of the project's, which
  does nothing with that parameter but pass it on by `**` to a call with an `argument` row. It's listed at the call
  that writes it, and a guard around either call lifts it. One that's given to `functools.partial` counts on that
  line, where a version check lifts it and a `try` doesn't. Keywords aren't seen through a method, a decorated
  function, a wrapper of a wrapper, or a wrapper that's itself passed as an argument.
- Some ways for a value to travel aren't followed, so a script can be wrongly ok: an alias of a library that's kept
  in a list or an attribute, bound later in a loop, or bound by `global` in a function that's walked later; a flag
  that another file assigns. Code in strings, and names that are built at run time, aren't seen.

### Patches
- A patch such as `collections.Mapping = ...` covers a use only if it's made on every path to that use on that
  version. It covers no other file. A loop may not run, and a `try` may fail anywhere past its opening patches and
  standard imports.
- A method, a callback or any other function whose calls aren't followed has the patches that were made before its
  definition. It has a later one only if the file is sure to make it, and makes it before any call that can't be
  followed. So one method's patch doesn't cover another method.

### Refusals
- A check or a handler refuses an image if it gives up there. That means raising, exiting with a message or an error
  status, or exiting after nothing but printing. So does returning an error status that's passed to `sys.exit`.
  Nothing after an exit is reported for the version.
- An exit's status is known to be an error if it's a nonzero number, a message or a caught exception. A message is a
  literal or formatted text, anything added to a text, a text's `join`, `str(...)`, `textwrap.dedent(...)` or
  `textwrap.fill(...)`. A number may be an `os.EX_` name, or one that a class of the project's names. Other values
  aren't known, such as `subprocess.call(...)`, `TEMPLATE % name` or `message.strip()`. An exit with one is only a
  refusal if nothing but printing came before it, and working out the value takes no other call.
- A class names a status if its own body sets the name to a nonzero number or `enum.auto()`, and neither that file
  nor the one that reads it assigns an attribute by that name. Its `.value` and its `int(...)` count too. On an
  instance, the name has to be in capitals. What `except SystemExit` caught isn't known to be an error.
- On a value that's known to come from `argparse.ArgumentParser(...)`, `error` counts as `sys.exit(2)`, and `exit`
  as `sys.exit` with that status. On anything else they don't, and that includes a subclass's instance, a
  subcommand's parser and a parser that's kept in an attribute.
- A return counts as `sys.exit()` in one case: it's in the running script's own top-level `main`, it returns nothing
  or a literal, and its innermost `if`, `else` or handler has printed and done nothing else. Printing includes any
  `write`, and a logger's `info`, `warning`, `error` and `critical`, but not a function of the script's own.
  Formatting the text, setting a local variable and importing a standard module aren't taken for doing something
  else. If the return refuses no version, the code after the call of main counts. The code after
  `if NEW: return run()` isn't a branch, so printing and returning there is ok.
- A refusal through a method counts as one through a function does, whether the method exits or returns the status.
  It has to be a plain method that the class itself defines, called on `self` or on a call of the class, also
  through a variable. So one that's inherited, decorated, `async` or a generator isn't followed, and nor is a call
  on `self` of one that a subclass may replace. What a method returns guards nothing.
- A subclass may replace a method if it, or a base of its own that comes first, binds the name. Subclasses are found
  by the names of their bases, in the class's file and, for a helper, in the whole folder. A method that always
  raises NotImplementedError is taken to be replaced. None of that matters where the instance is known to come from
  a call of the class itself. A method is never followed if its file or the caller's assigns an attribute by its
  name.
- A check under which every path gives up is listed at its last exit. If that's marked, the one before it is listed.
- A system check has a part in stopping a script if it's needed for the condition to come out as it did, or if the
  refusal is under it, or past its `return`, in the same function, unless its other side plainly gives up too. So
  `if not MAC or OLD: sys.exit(1)` is a version check on a Mac. Where no one check leads to the refusal, the last
  one that was made gives the reason. "A version check" may also be a check for a module that isn't installed, as in
  `if yaml is None: sys.exit(...)` after a fallback.

### Checks that only word an error
- An error can be avoided if the exit, or the call that leads to it, is under an `if`, a `while`, a `case` or a
  loop's `else` that the image doesn't decide, or in the handler of an ordinary error such as PermissionError. It
  can't under a literal condition, or one whose every side ends in an error, or in a handler that a missing feature
  or module leads to, or one that's sure to run. Importing a file under a condition doesn't make its own exits
  avoidable. Nor is an exit avoidable if it only follows `if is_admin(): return`, or is in
  `is_admin() or sys.exit(...)`, so a check that words one of those gives `FAIL`.
- The check has to have one of two forms:
  - Every side at most prints, and then gives up with a message or an error status. It may exit, raise, call the
    script's own `die`, or return the status to `sys.exit`. The rest of the block counts as a missing `else`.
  - It picks the exit's value, and each value that it could pick is a message or an error status. It may pick in the
    call, in a variable that it sets or adds to, or in a function or method.
- The check counts if a side goes on, exits cleanly, picks None or 0, has a `try` or does other work. So
  `if WIN: enable_colors(); HINT = "..."` gives `FAIL` at an exit with HINT. Setting variables, defining functions,
  importing standard modules and a call that only fills in a message aren't other work. A `die` may do other work if
  every side ends in that same one.
- Where one side exits and another returns a status, the function's own file has to pass its result to `sys.exit`,
  at once or through variables and returns. The same goes for a main that prints and returns.
- A helper's function or a method that only gives up, in words that a check picks, counts where a call of it can't
  be avoided. It also counts if it's passed on, decorated, special like `__init__`, in a file that uses `globals` or
  `exec`, or if its name is read from a value that isn't known.

### Marks
- A mark doesn't cover the rest of a statement, a block, a failure that's only reached through its line, or a name
  in the "Not checked" lists. A fallback for a marked import counts, and the code after a marked exit doesn't.
- An import is unconditional, so that no mark lifts it, if it's outside any function, loop, `if`, `match`, `and` or
  `or`, and any `try` that may catch ImportError, and its file is the script or is itself imported in that way. That
  includes one in a class, and a call of `import_module`. `if __name__ == "__main__":` is a condition like any
  other.
- A `try` around an otherwise unconditional import leaves it unconditional on an image where its failure always
  comes out as an error, through every handler in its file and its importers. A handler whose class isn't built in,
  as in `except ERRORS`, may catch any error but an exit. An import in the `else` of a `try` is conditional. If the
  handler exits cleanly, the mark works.
- A line is listed as vouched for if any script's failure was lifted there on any image, even if the line still has
  an entry for another script, or for its syntax.
