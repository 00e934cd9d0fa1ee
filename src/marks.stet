// Staff vouch for a line with the comment "# oldest: ok". Its failures are taken out of what the
// walk found, so a mark doesn't decide which guards and fallbacks count.
import ./projects { Project }
import ./verdicts { Fault, Finding, Link, Node, Place, faults_of, links_of }

// What still counts against a script, and the lines at which something was lifted.
pub data Outcome { findings: List<Finding>, vouched: Set<Place> }

spec fn is_marked(project: Project, place: Place) -> Bool {
  project.files.get(place.file) is some(parsed) and parsed.marked_lines.has(place.line)
}

pub spec fn is_past_guarding(fault: Fault) -> Bool {
  fault.cause is :unreadable(_) | :lacks(:syntax(_), _)
}

pub spec fn is_missing_module(fault: Fault) -> Bool {
  fault.cause is :lacks(:module(_), _) | :missing(_)
}

// The line has an import that's unconditional in its own file.
pub spec fn is_unconditional(project: Project, place: Place) -> Bool {
  project.files.get(place.file) is some(parsed)
    and parsed.content is :understood(outline)
    and outline.unconditional_imports.has(place.line)
}

// The line has an import that only a try could guard, and in this node it doesn't.
spec fn is_fatal(project: Project, nodes: [Node], at: Int, place: Place) -> Bool {
  project.files.get(place.file) is some(parsed)
    and parsed.content is :understood(outline)
    and outline.tried_imports.has(place.line)
    and nodes.get(at) is some(node)
    and node.fatal_lines.has(place.line)
}

spec fn stays_inside(project: Project, links: [Link], inside: Set<Size>) -> Bool {
  every link in links {
    inside.has(link.to) or not is_unconditional(project, link.place)
  }
}

// No unconditional import leads out of these nodes.
pub spec fn is_closed(project: Project, nodes: [Node], inside: Set<Size>) -> Bool {
  every at in inside { stays_inside(project, links_of(nodes, at), inside) }
}

// `always` has the nodes that the script's unconditional imports lead to.
pub fn lift(project: Project, nodes: [Node], always: Set<Size>, found: [Finding]) -> Outcome {
  // A failure only goes if its own line is marked, and then that line is named.
  claim every finding in found {
    result.findings.has(finding)
      or (is_marked(project, finding.fault.place) and result.vouched.has(finding.fault.place))
  }

  // Nothing is added, and no line is named unless something went from it.
  claim every finding in result.findings { found.has(finding) }
  claim every place in result.vouched {
    any finding in found {
      finding.fault.place == place and not result.findings.has(finding)
    }
  }

  // Syntax stays, and so does a `?`, and a module that the script can't get past the lack of.
  claim every finding in found {
    if is_past_guarding(finding.fault) { result.findings.has(finding) }
  }

  claim every at in always {
    every finding in found {
      if faults_of(nodes, at).has(finding.fault)
          and is_missing_module(finding.fault)
          and (is_unconditional(project, finding.fault.place)
            or is_fatal(project, nodes, at, finding.fault.place)) {
        result.findings.has(finding)
      }
    }
  }

  // At any other marked line, the failures do go.
  claim every finding in result.findings {
    if is_marked(project, finding.fault.place) {
      is_past_guarding(finding.fault)
        or is_unconditional(project, finding.fault.place)
        or any at in always { is_fatal(project, nodes, at, finding.fault.place) }
    }
  }

  unavoidable = import_faults(project, nodes, always)
  lifted = found.filter(finding => is_lifted(project, unavoidable, finding.fault))
  Outcome {
    findings: found.filter(finding => not is_lifted(project, unavoidable, finding.fault)),
    vouched: Set.of(lifted.map(finding => finding.fault.place)),
  }
}

fn is_lifted(project: Project, unavoidable: Set<Fault>, fault: Fault) -> Bool {
  may_lift(project, fault) and not unavoidable.has(fault)
}

// The faults of the imports that some of the nodes can't get past.
fn import_faults(project: Project, nodes: [Node], chosen: Set<Size>) -> Set<Fault> {
  claim every fault in result {
    is_unconditional(project, fault.place)
      or any at in chosen { is_fatal(project, nodes, at, fault.place) }
  }

  claim every at in chosen {
    every fault in faults_of(nodes, at) {
      if is_missing_module(fault)
          and (is_unconditional(project, fault.place)
            or is_fatal(project, nodes, at, fault.place)) {
        result.has(fault)
      }
    }
  }

  var faults = Set<Fault>()
  for at in chosen {
    for fault in nodes[at].faults {
      if is_of_sure_import(project, nodes[at], fault) { faults.add(fault) }
    }
  }

  faults
}

// A mark acts as a guard, and no guard helps with syntax or with what couldn't be read.
pub fn may_lift(project: Project, fault: Fault) -> Bool {
  fault.cause is not :unreadable(_) | :lacks(:syntax(_), _)
    and project.files.get(fault.place.file) is some(parsed)
    and parsed.marked_lines.has(fault.place.line)
}

// Returns none unless the line has an import that the node can't get past if it fails, and else the
// names that it takes.
fn sure_import_at(project: Project, node: Node, place: Place) -> read Set<Text>? {
  :understood(outline) = (try project.files.get(place.file)).content else return none
  if outline.unconditional_imports.get(place.line) is some(names) { return names }
  if node.fatal_lines.has(place.line) { outline.tried_imports.get(place.line) } else { none }
}

// Other code on the same line, as in `import math; math.lcm`, has no part in the import.
fn is_of_sure_import(project: Project, node: Node, fault: Fault) -> Bool {
  names = sure_import_at(project, node, fault.place) else return false
  match fault.cause {
    :lacks(:module(_), _) | :missing(_) => true
    :lacks(:name(path), _) | :undefined(path, _) =>
      names.has("*") or names.has(path.cut_last('.').1 else path)
    else => false
  }
}

// The nodes that such imports lead to, from a script's top level.
pub fn always_run(project: Project, nodes: [Node], top: Size) -> Set<Size> {
  claim result.has(top) and is_closed(project, nodes, result)

  var reached = Set.of([top]), waiting: List<Size> = [top]
  while waiting.pop() is some(from) {
    invariant every at in reached {
      waiting.has(at) or stays_inside(project, links_of(nodes, at), reached)
    }

    for position, link in nodes[from].links {
      invariant every at in reached {
        at == from or waiting.has(at) or stays_inside(project, links_of(nodes, at), reached)
      }

      invariant stays_inside(project, nodes[from].links[..position], reached)

      if reached.has(link.to) or sure_import_at(project, nodes[from], link.place) is none {
        continue
      }

      reached.add(link.to)
      waiting.push(link.to)
    }
  }

  reached
}
