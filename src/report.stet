// Writes a survey as a grid, and then the lines behind every cell that isn't "ok".
import printf
import unicode
import ./projects { Project }
import ./surveys { Row, Survey }
import ./verdicts { Cause, Fault }

pub fn write(survey: Survey, project: Project) -> Text {
  var report = grid(survey)
  for row in survey.rows {
    for line in explain(row, project) { report.add("{printf.replace_control_chars(line)}\n") }
  }

  report
}

fn grid(survey: Survey) -> Text {
  var lines: List<List<Text>> = [
    grid_line("Script", survey.images.map(image => image.name), "Oldest"),
    grid_line("", survey.images.map(image => "{image.python}"), ""),
  ]
  for row in survey.rows {
    labels = row.cells.map(cell => copy verdicts.verdict(cell.findings).label)
    lines.push(grid_line(row.script, labels, row.oldest().map(version => "{version}") else "none"))
  }

  unicode.format_table(lines, [])
}

fn grid_line(first: Str, cells: [Text], last: Str) -> List<Text> {
  var line: List<Text> = [first]
  line.extend(cells)
  if not last.is_empty() { line.push(last) }
  line
}

// Each fault is listed once, with all the images that it affects.
fn explain(row: Row, project: Project) -> List<Text> {
  var affected = Map<Fault, List<Text>>()
  for cell in row.cells {
    for finding in cell.findings {
      affected.get_or_insert(finding.fault, []).push_unique(cell.image.name)
    }
  }

  if affected.is_empty() { return [] }
  var lines: List<Text> = ["", row.script]
  for fault in affected.keys().sorted_by(fault => (fault.place.file[..], fault.place.line)) {
    lines.push("  {fault.place.file}:{fault.place.line}: {describe(fault.cause)}")
    source = project.files[fault.place.file].lines.get(fault.place.line - 1)
    if source is some(text) and not text.is_blank() {
      lines.push("      | {text.trim().replace("\t", " ")}")
    }

    outcome = if fault.cause is :unreadable(_) { "unknown" } else { "fails" }
    lines.push("      {outcome} on {affected[fault].join(", ")}")
  }

  lines
}

fn describe(cause: Cause) -> Text {
  match cause {
    :lacks(feature, :arrives_in(version)) => "{feature} needs {version}"
    :lacks(feature, :removed_in(version)) => "{feature} was removed in {version}"
    :undefined(name) => "{name} is only defined on other versions"
    :left_none(member) => "{member} is read from a fallback of None"
    :unreadable(reason) => "couldn't be read: {reason}"
  }
}
