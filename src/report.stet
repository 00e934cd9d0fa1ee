// Writes a survey as a grid, and then the lines behind every cell that isn't "ok".
import printf
import unicode
import ./projects { Project }
import ./surveys { Row, Survey }
import ./verdicts { Cause, Fault, Finding, Place }

pub fn write(survey: Survey, project: Project) -> Text {
  var lines = survey.rows.flat_map(row => explain(row, project))
  if not survey.vouched.is_empty() {
    lines.push("")
    lines.push("Vouched for, and not counted:")
    lines.push("  {survey.vouched.map(place => "{place}").join(", ")}")
  }

  if not survey.unchecked.is_empty() {
    lines.push("")
    lines.push("Not checked, as they aren't in the folder, the standard library or the table:")
    lines.push("  {survey.unchecked.join(", ")}")
  }

  if not survey.unlisted.is_empty() {
    lines.push("")
    lines.push("Not checked, as the table has no row for this syntax:")
    lines.push("  {survey.unlisted.map(construct => copy construct.name).join(", ")}")
  }

  grid(survey) + lines.map(line => "{printf.replace_control_chars(line)}\n").join("")
}

fn grid(survey: Survey) -> Text {
  var lines: List<List<Text>> = [
    grid_line("Script", survey.images.map(image => image.name), "Oldest"),
    grid_line("", survey.images.map(image => "{image.python}"), ""),
  ]
  for row in survey.rows {
    labels = row.cells.map(cell => copy verdicts.verdict(cell.findings).label)
    lines.push(grid_line(row.script, labels, row.oldest().map(version => "{version}") else "none"))
  }

  unicode.format_table(lines, [])
}

fn grid_line(first: Str, cells: [Text], last: Str) -> List<Text> {
  var line: List<Text> = [first]
  line.extend(cells)
  if not last.is_empty() { line.push(last) }
  line
}

type Impact { images: List<Text> = [], through: List<Place> }

spec fn affects(impacts: Map<Fault, Impact>, fault: Fault, image: Text) -> Bool {
  impacts.get(fault) is some(impact) and impact.images.has(image)
}

// Each fault is listed once, with all the images that it affects.
fn impacts_on(row: Row) -> Map<Fault, Impact> {
  claim every cell in row.cells {
    every finding in cell.findings { affects(result, finding.fault, cell.image.name) }
  }

  // No image is named under a fault that wasn't found on it.
  claim every fault, impact in result {
    every name in impact.images {
      any cell in row.cells {
        cell.image.name == name and verdicts.reports(cell.findings, fault)
      }
    }
  }

  var impacts = Map<Fault, Impact>()
  for cell in row.cells {
    for finding in cell.findings {
      edit impact =
        impacts.get_or_insert_by(finding.fault, () => Impact { through: crossings(finding) })
      impact.images.push_unique(cell.image.name)
    }
  }

  impacts
}

fn explain(row: Row, project: Project) -> List<Text> {
  impacts = impacts_on(row)
  if impacts.is_empty() { return [] }
  var lines: List<Text> = ["", row.script]
  for fault in impacts.keys().sorted_by(
    fault => (fault.place.file != row.script, fault.place.file[..], fault.place.line)
  ) {
    lines.push("  {fault.place}: {describe(fault.cause)}")
    source = project.files[fault.place.file].lines.get(fault.place.line - 1)
    if source is some(text) and not text.is_blank() {
      lines.push("      | {text.trim().replace("\t", " ")}")
    }

    impact = impacts[fault]
    if not impact.through.is_empty() {
      lines.push("      reached through {impact.through.map(place => "{place}").join(", ")}")
    }

    outcome = if fault.cause is :unreadable(_) { "unknown" } else { "fails" }
    lines.push("      {outcome} on {impact.images.join(", ")}")
  }

  lines
}

// The lines at which the route to a fault leaves one file for another.
fn crossings(finding: Finding) -> List<Place> {
  places = finding.route.links().map(link => link.place) + [finding.fault.place]
  var found = List<Place>()
  for at in 1..places.size {
    if places[at - 1].file != places[at].file { found.push(places[at - 1]) }
  }

  found
}

pub fn describe(cause: Cause) -> Text {
  match cause {
    :lacks(feature, :arrives_in(version)) => "{feature} needs {version}"
    :lacks(feature, :removed_in(version)) => "{feature} was removed in {version}"
    :missing(:not_installed(module)) => "the module {module} isn't installed"
    :missing(:not_on(module, system)) => "the module {module} isn't on {system.name}"
    :undefined(name, false) => "{name} is only defined on other versions"
    :undefined(name, true) => "{name} is only defined on other systems"
    :left_none(member) => "{member} is read from a fallback of None"
    :stops(false) => "a version check stops the script here"
    :stops(true) => "a system check stops the script here"
    :unreadable(reason) => "couldn't be read: {reason}"
  }
}
