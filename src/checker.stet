// Works out what scripts would do on one version of Python, as a graph for verdicts.stet to search.
//
// It walks the code in the order that Python would run it, and keeps what it can tell of each
// name's value. Where it can't tell which way the code goes, it walks every way.
part branches, expressions, fallbacks, functions, imports, scopes, statements

import ./features { Feature, Table }
import ./outlines {
  Attempt, BlockId, Branch, Call, ExprId, FunctionId, Handler, Import, Outline, Statement, Target,
}
import ./projects { Project }
import ./values { Basis, Reference, Value, library, unknown }
import ./verdicts { Cause, Fault, Finding, Link, Node, Place }
import ./versions { Version }

type Checker {
  project: read Project,
  known: read Table,
  version: Version,
  nodes: List<Node> = [],
  modules: List<Module> = [],
  scopes: List<Scope> = [],
  closures: List<Closure> = [],
  walked_closures: Size = 0,
  frames: List<Frame> = [],
}

// A module's top level or a function's body, while it's being walked.
type Frame {
  module: Size,
  scope: Size,
  node: Size,
  is_live: Bool = true,  // This is false after a return or a raise, until another path comes in.
  guards: List<Guard> = [],
  hazards: Hazards = Hazards {},
}

// Returns what was found for each script, in the same order.
pub fn check(
  project: Project,
  scripts: [Text],
  known: Table,
  version: Version,
) -> List<List<Finding>> {
  var checker = Checker { project, known, version }
  scripts.map(script => {
    start = checker.run_script(script)
    verdicts.findings(checker.nodes, start)
  })
}

fn Checker.frame(self) -> edit Frame { @frames[@frames.size - 1] }

fn Checker.module(self) -> edit Module { @modules[@frames[@frames.size - 1].module] }

fn Checker.outline(self) -> read Outline {
  :understood(outline) =
    @project.files[@module().file].content else panic("only a file that was understood is walked")
  outline
}

fn Checker.place(self, line: Int) -> Place { Place { file: @module().file, line } }

fn Checker.new_node(edit self) -> Size {
  @nodes.push(Node {})
  @nodes.size - 1
}

fn Checker.link(edit self, from: Size, line: Int, to: Size) {
  link = Link { place: @place(line), to }
  @nodes[from].links.push(link)
}

// Notes that the code uses a feature, which raises the error if it's missing. Returns whether this
// version has it.
fn Checker.need(edit self, line: Int, feature: Feature, error: Str) -> Bool {
  if not @known.lists(feature) { return true }
  @frame().hazards.by_version.add(error)
  absence = @known.absence(feature, @version) else return true
  @raise(line, :lacks(feature, absence), error)
  false
}

// Walks code that may not run, so that the path goes on even if that code would end it.
fn Checker.perhaps(edit self, walk: fn(edit Checker) -> Value) -> Value {
  is_live = @frame().is_live
  value = walk(edit self)
  @frame().is_live = is_live
  value
}

fn Checker.record(edit self, fault: Fault) {
  node = @frame().node
  @nodes[node].faults.push(fault)
}
