"""Writes the built program's inputs into the working folder, runs it and reads its report.

This is shared by the scripts beside it, and knows nothing of which answers are right.
"""
import os
import re
import subprocess
from collections import namedtuple

# The first three are by script, and a script's cells are by image. `vouched` has places, each a path and a line.
Report = namedtuple("Report", "cells oldest entries vouched not_checked")
Entry = namedtuple("Entry", "place message quote through outcome images")
ENTRY = re.compile(r"  (\S+): (.*)\n +\| (.*)\n(?: +reached through (.*)\n)? +(fails|unknown) on (.*)\n")


def write(path, text):
    os.makedirs(os.path.dirname(path) or ".", exist_ok=True)
    with open(path, "w", encoding="utf-8") as file:
        file.write(text)


def write_scripts(sources):
    for path, source in sources.items():
        write(f"scripts/{path}", source)


def write_tables(features, minors):
    """Takes the rows of the table of features as text, and each image's minor version of Python 3."""
    write("table.csv", "kind,name,introduced,removed\n" + features)
    write("images.csv", "image,python\n" + "".join(f"{image},3.{minor}\n" for image, minor in minors.items()))


def run(*options, installed=None):
    """Runs the program, which has to find some cell that isn't ok. `installed` has (image, system, modules) rows."""
    command = [os.environ["PROGRAM"], "--table", "table.csv", "--images", "images.csv", *options]
    if installed is not None:
        rows = [f"{image},{system},{' '.join(modules)}\n" for image, system, modules in installed]
        write("installed.csv", "image,system,modules\n" + "".join(rows))
        command += ["--installed", "installed.csv"]
    result = subprocess.run([*command, "scripts"], capture_output=True, encoding="utf-8", timeout=300)
    assert (result.returncode, result.stderr) == (1, ""), result.stderr
    return read_report(result.stdout)


def read_report(text):
    grid, *sections = text.removesuffix("\n").split("\n\n")
    (_, *images, _), _, *rows = (line.split() for line in grid.splitlines())
    report = Report(cells={}, oldest={}, entries={}, vouched=[], not_checked=[])
    for script, *cells, oldest in rows:
        assert script not in report.cells, f"{script} has two rows"
        report.cells[script] = dict(zip(images, cells, strict=True))
        report.oldest[script] = oldest
        report.entries[script] = []
    for section in sections:
        heading, body = section.split("\n", 1)
        if heading == "Vouched for, and not counted:":
            report.vouched.extend(read_places(body.removeprefix("  ")))
        elif heading.startswith("Not checked, "):
            report.not_checked.extend(body.removeprefix("  ").split(", "))
        else:
            report.entries[heading].extend(read_entries(f"{body}\n"))
    return report


def read_entries(text):
    assert not ENTRY.sub("", text), text
    for place, message, quote, through, outcome, images in ENTRY.findall(text):
        yield Entry(read_place(place), message, quote, read_places(through), outcome, images.split(", "))


def read_places(text):
    return [read_place(each) for each in text.split(", ") if each]


def read_place(text):
    path, line = text.split(":")
    return path, int(line)
