// Staff vouch for a line with the comment "# oldest: ok". Its failures are taken out of what the
// walk found, so a mark doesn't decide which guards and fallbacks count.
import ./projects { Project }
import ./verdicts { Fault, Finding, Node, Place }

// What still counts against a script, and the lines at which something was lifted.
pub data Outcome { findings: List<Finding>, vouched: Set<Place> }

// `top` is the node for the script's top level.
pub fn lift(project: Project, nodes: [Node], top: Size, found: [Finding]) -> Outcome {
  var unavoidable = Set<Fault>()
  for at in always_run(project, nodes, top) {
    unavoidable.extend(nodes[at].faults.filter(fault => is_of_unconditional_import(project, fault)))
  }

  var outcome = Outcome { findings: [], vouched: Set() }
  for finding in found {
    if may_lift(project, finding.fault) and not unavoidable.has(finding.fault) {
      outcome.vouched.add(finding.fault.place)
    } else {
      outcome.findings.push(finding)
    }
  }

  outcome
}

// A mark acts as a guard, and no guard helps with syntax or with what couldn't be read.
pub fn may_lift(project: Project, fault: Fault) -> Bool {
  fault.cause is not :unreadable(_) | :lacks(:syntax(_), _)
    and project.files.get(fault.place.file) is some(parsed)
    and parsed.marked_lines.has(fault.place.line)
}

// Returns none unless the line has an unconditional import, and else the names that it takes.
fn unconditional_import_at(project: Project, place: Place) -> read Set<Text>? {
  :understood(outline) = (try project.files.get(place.file)).content else return none
  outline.unconditional_imports.get(place.line)
}

// Other code on the same line, as in `import math; math.lcm`, has no part in the import.
fn is_of_unconditional_import(project: Project, fault: Fault) -> Bool {
  names = unconditional_import_at(project, fault.place) else return false
  match fault.cause {
    :lacks(:module(_), _) | :missing(_) => true
    :lacks(:name(path), _) | :undefined(path, _) =>
      names.has("*") or names.has(path.cut_last('.').1 else path)
    else => false
  }
}

// The nodes that unconditional imports lead to.
fn always_run(project: Project, nodes: [Node], top: Size) -> Set<Size> {
  var reached = Set.of([top]), waiting: List<Size> = [top]
  while waiting.pop() is some(from) {
    for link in nodes[from].links {
      if reached.has(link.to) or unconditional_import_at(project, link.place) is none { continue }
      reached.add(link.to)
      waiting.push(link.to)
    }
  }

  reached
}
