// The command itself: which scripts it finds, the report's layout and bad input.
import server/scenarios { CommandResult, run_command, write_file }
import ./districts { District, all_inputs, bad_input, inputs, with_district }

test "the grid is followed by the lines behind each failure" with scenarios {
  district = District { images: "staff,3.12\ncart,3.10\nlab,3.9\nlibrary,3.7.3\n" }
  with_district(district, () => {
    write_file("s/fine.py", "print(1)\n")
    write_file("s/new.py", "match a:\n  case 1:\n    pass\n(b := 2)\n")
    write_file("s/newer.py", "type A = int\n")
    expected = """
      Script    library  lab   cart  staff  Oldest
                3.7.3    3.9   3.10  3.12
      fine.py   ok       ok    ok    ok     3.7.3
      new.py    FAIL     FAIL  ok    ok     3.10
      newer.py  FAIL     FAIL  FAIL  ?      none

      new.py
        new.py:1: a match statement needs 3.10
            | match a:
            fails on library, lab
        new.py:4: the := operator needs 3.8
            | (b := 2)
            fails on library

      newer.py
        newer.py:1: a type statement needs 3.12
            | type A = int
            fails on library, lab, cart
        newer.py:1: couldn't be read: invalid syntax
            | type A = int
            unknown on staff

      """
    expect run_command("{inputs} s") == CommandResult { exit_code: 1, stdout: expected }
    expect run_command("{inputs} s ./fine.py").exit_code == 0
  })
}

test "scripts are found by their name or first line, outside packages and hidden folders"
    with scenarios {
  district = District { images: "staff,3.12\ncart,3.10\nlab,3.9\nlibrary,3.7.3\n" }
  with_district(district, () => {
    write_file("s/fine.py", "print(1)\n")
    for path in [
      "a/b.py", "pkg/__init__.py", "pkg/c/d.py", ".git/e.py", "env/pyvenv.cfg", "env/f.py",
    ] {
      write_file("s/{path}", "")
    }

    write_file("s/wifi", "#!/usr/bin/env python3\n")
    write_file("s/shell", "#!/bin/sh\npython3 wifi\n")
    rows = run_command("{inputs} s").stdout.lines()
    expect rows[2..].map(row => copy row.cut(' ').0) == ["a/b.py", "fine.py", "wifi"]
  })
}

test "a script can't put escape codes in the report" with scenarios {
  district = District { images: "staff,3.12\ncart,3.10\nlab,3.9\nlibrary,3.7.3\n" }
  with_district(district, () => {
    write_file("s/a.py", concat(["(a := '", [27], "[2J')"]))
    output = run_command("{inputs} s").stdout
    expect output.contains("[2J") and not output.has(27)
  })
}

test "syntax that the table forgot is pointed out" with scenarios {
  district = District { images: "staff,3.12\ncart,3.10\nlab,3.9\nlibrary,3.7.3\n" }
  with_district(district, () => {
    write_file("s/a.py", "f''")
    expect run_command("{inputs} s").stdout.ends_with("no row for this syntax:\n  f_string\n")
  })
}

test "bad input exits with 2, and prints no grid" with scenarios {
  district = District { images: "staff,3.12\ncart,3.10\nlab,3.9\nlibrary,3.7.3\n" }
  with_district(district, () => {
    write_file("s/fine.py", "print(1)\n")
    write_file("empty/notes.txt", "")
    expect run_command("{inputs} empty") == bad_input("empty has no scripts")
    expect run_command("{inputs} s x.py") == bad_input("s has no script named x.py")
    expect run_command("{inputs} x") == bad_input("\"x\": no such file or folder")
    expect run_command("--table images.csv --images images.csv s")
      == bad_input("images.csv:1: there's no column named kind")
    expect run_command("--table table.csv --images table.csv s")
      == bad_input("table.csv:1: there's no column named image")
    expect run_command("s").exit_code == 2
  })
}

test "a feature that's removed before it's introduced is refused, with its file and line"
    with scenarios {
  district = District {
    features: "module,tomllib,3.11,\nmodule,imp,3.10,3.9\n",
    images: "staff,3.12\nlibrary,3.6\ncart,3.9\n",
  }

  with_district(district, () => {
    write_file("s/a.py", "import os\n")
    expect run_command("{inputs} s")
      == bad_input("table.csv:3: it has to be introduced before it's removed")
  })
}

test "a bad row of installed modules is refused, with its file and line" with scenarios {
  (row, message) = each(
    ("lbo,linux,yaml", "the image lbo isn't among the images"),
    (
      "cart,macos,requests PyYAML==6.0",
      "\"PyYAML==6.0\" isn't a top-level import name, such as yaml",
    ),
  )
  district = District { images: "lab,3.9\ncart,3.9\n", installed: "lab,linux,yaml\n{row}\n" }
  with_district(district, () => {
    write_file("s/a.py", "import yaml\n")
    expect run_command("{all_inputs} s") == bad_input("installed.csv:3: {message}")
    expect run_command("{inputs} --installed x.csv s")
      == bad_input("\"x.csv\": no such file or folder")
  })
}
