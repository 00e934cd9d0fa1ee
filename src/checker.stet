// Works out what scripts would do on one image, as a graph for verdicts.stet to search.
//
// It walks the code in the order that Python would run it, and keeps what it can tell of each
// name's value. Where it can't tell which way the code goes, it walks every way.
part borrowing
part branches
part classes
part cycles
part exits
part expressions
part failures
part fallbacks
part functions
part glances
part imports
part keywords
part library_imports
part local_imports
part modules
part patches
part presence
part probes
part refusals
part scopes
part skipped
part statements
part systems
part wording
part growth
part chains
part accounts
part promises

import ./blame { Blame, BlameSummary, Checks, Wording }
import ./features { Feature, Table, rules_out }
import ./marks { Outcome }
import ./outlines {
  Attempt, BlockId, Branch, Call, Changes, ExprId, Function, FunctionId, Handler, Import, Outline,
  Parameter, Return, Statement, Target,
}
import ./projects { Location, Project }
import ./setups { Setup, Shortfall, System }
import ./syntax { Use }
import ./values { Basis, Own, Reference, Value, Written, library, some_text, unknown }
import ./verdicts { Cause, Fault, Finding, Link, Node, Place, blames }
import ./versions { Span, Version }
import ./vocabulary {
  apologies, exit_functions, exit_names, hard_exit_function, joiner, parser_exits, printers,
  text_functions, text_methods, text_names,
}

type Checker {
  project: read Project,
  known: read Table,
  version: Version,
  setup: Setup?,
  nodes: List<Node> = [],
  modules: List<Module> = [],
  loaded: Map<Loading, Size> = Map(),
  unchecked: Set<Text> = Set(),
  scopes: List<Scope> = [],
  closures: List<Closure> = [],
  visits: Deque<Visit> = Deque(),
  borrowers: Map<Text, Set<Size>> = Map(),  // For each name, the modules that borrow it.
  // And those that may call it in a way that isn't followed.
  blind_callers: Map<Text, Set<Size>> = Map(),
  frames: List<Frame> = [],
}
  // This covers methods that are added later too. growth.stet says what it means.
  claim every method except [frame, module, scope, finish_frame, perhaps] {
    carries_on(old self, self)
  }

// The nodes for a module's top level or a function's body. A try around an import or a call only
// guards `now`, and not the functions that the code leaves behind to be called `later`.
type Body { now: Size, later: Later }

// If a body is sure to fail, and that's caught, it leaves nothing behind. But it has run as far as
// the failure, so `early` has the part of the `whole` that counts even then.
type Later { whole: Size, early: Size }

// What an import or a call needs to know of a body.
type Summary {
  body: Body,
  errors: Set<Text> = Set(),  // What its faults raise, apart from those behind another.
  is_doomed: Bool = false,    // One of them is sure to be hit.
  hazards: Hazards = Hazards {},
  missed: Set<Text> = Set(),  // The modules that it needs, and only some systems have.
  result: Value = unknown(),
  halt: Halt? = none,
  patched: List<Text> = [],       // Its own file's patches, once it has returned.
  unfinished: Set<Size> = Set(),  // The modules that it imported while they were being walked.
  calls_unseen: Bool = false,     // It may call what its caller has left for later.
  has_marked_fault: Bool = false,
  blame: BlameSummary = BlameSummary {},
}

// A body that's being walked.
type Frame {
  module: Size,
  scope: Size,
  body: Body,

  // The path that's being followed.
  is_live: Bool = true,  // This is false after a return or a raise, until another path comes in.
  is_doomed: Bool = false,  // It has hit a fault, and is only walked to find the others.
  patched: List<Text> = [],  // The patches that it's sure to have made.
  guards: List<Guard> = [],
  watches: List<Watch> = [],
  // The modules whose import the current handlers aren't blamed for.
  excused_imports: List<Text> = [],

  // How the paths so far have ended, and which check is to blame.
  exits: List<Exit> = [],
  returned: List<Value> = [],
  returned_patched: List<Text>? = none,  // The patches that each path which returned had made.
  may_return: Bool = false,              // Some path has returned without hitting a fault.
  returns_status: Bool = false,          // What it returns is passed to sys.exit.
  work: Int = 0,                         // How many calls it has made, apart from apologies.
  blame: Blame = Blame(),

  // What it may raise.
  errors: Set<Text> = Set(),
  hazards: Hazards = Hazards {},
  missed: Set<Text> = Set(),
  unfinished: Set<Size> = Set(),
  has_marked_fault: Bool = false,  // It, or a body that it ran, has a fault that may be lifted.
  failures: Set<Failure> = Set(),  // Those of marked lines, since the innermost try began.
  survived: Set<Int> = Set(),      // The lines of those that a handler may have put up with.

  // The calls that aren't followed.
  calls_unseen: Bool = false,
  waiting: List<Link> = [],  // What it has left for later, and can't have called yet.
}

// A path that has hit a fault may go on after all, if staff have vouched for that.
fn Frame.may_go_on(self) -> Bool { @is_live and (not @is_doomed or @has_marked_fault) }

pub data Checked {
  findings: List<List<Finding>>,  // for each script, in order
  vouched: Set<Place>,  // the marked lines whose failures were left out of those
  unchecked: Set<Text>,  // imports that aren't in the project, the standard library or the table
}

pub fn check(
  project: Project,
  scripts: [Text],
  known: Table,
  version: Version,
  setup: Setup? = none,
) -> Checked {
  claim result.findings.size == scripts.size

  // New syntax is reported at its line, whatever is around it, and an unreadable script isn't ok.
  claim every at, script in scripts {
    reports_file(Given { project, known, version, setup }, script, result.findings[at])
  }

  // A script isn't ok on an image that's ruled out by a file at the end of any chain of imports.
  claim every at, script in scripts {
    reports_chains(Given { project, known, version, setup }, script, result.findings[at])
  }

  // Whatever was lifted for any of the scripts is named.
  claim after Checker.check_script returned outcome { result.vouched.has_all(outcome.vouched) }

  var checker = Checker { project, known, version, setup }, findings = List<List<Finding>>()
  var vouched = Set<Place>()
  for script in scripts {
    outcome = checker.check_script(script)
    findings.push(outcome.findings)
    vouched.add_all(outcome.vouched)
  }

  Checked { findings, vouched, unchecked: checker.unchecked }
}

// Walks the script and all that it imports, and then collects the faults that it can reach.
fn Checker.check_script(edit self, file: Str) -> Outcome {
  claim if is_sound(old self) and is_idle(old @modules) {
    reports_file(@given(), file, result.findings)
      and reports_chains(@given(), file, result.findings)
  }

  // Nothing but `lift` stands between what's found and what's reported.
  claim before marks.lift(_, _, _, given) { last verdicts.findings returned all and given == all }
  claim last marks.lift returned lifted and identical(result, lifted)

  module = @load(script_loading(file))
  @walk_closures()
  start = @new_later()
  @link_borrowed(module, start.whole)
  body = @modules[module].summary.body
  @fill_with(start, Place { file, line: 1 }, body)
  prove if is_sound(old self) and is_idle(old @modules) {
    @modules[module].loading == script_loading(file) and is_idle(@modules)
  }

  proof verdicts.reaches_itself(@nodes, start.whole)
  proof follow(@nodes, start.whole, start.whole, body.now)

  // What couldn't be read is in this node, and new syntax in the other.
  proof follow(@nodes, start.whole, start.whole, body.later.whole)
  found = verdicts.findings(@nodes, start.whole)
  always = marks.always_run(@project, @nodes, body.now)
  outcome = marks.lift(@project, @nodes, always, found)
  prove covers_all(@project, outcome.findings, @nodes, start.whole, always)
  proof reached_faults_are_reported(@given(), @nodes, file, body, outcome.findings)
  proof if is_sound(old self) and is_idle(old @modules) {
    chains_are_reported(@given(), @nodes, @modules, start.whole, always, file, outcome.findings)
  }

  outcome
}

fn Checker.frame(self) -> edit Frame { @frames[@frames.size - 1] }

fn Checker.module(self) -> edit Module { @modules[@frames[@frames.size - 1].module] }

fn Checker.file(self) -> Str { @file_of(@frame().module) }

fn Checker.file_of(self, module: Size) -> Str {
  @modules[module].loading.location.file else panic("only a module with a file is walked")
}

fn Checker.outline(self) -> read Outline { @outline_of(@frame().module) }

fn Checker.outline_of(self, module: Size) -> read Outline {
  :understood(outline) =
    @project.files[@file_of(module)].content else panic("only a file that was understood is walked")
  outline
}

fn Checker.system(self) -> System? { (try @setup).system }

fn Checker.place(self, line: Int) -> Place { Place { file: @file(), line } }

fn Checker.new_node(edit self) -> Size {
  @nodes.push(Node {})
  @nodes.size - 1
}

fn Checker.new_later(edit self) -> Later { Later { whole: @new_node(), early: @new_node() } }

fn Checker.new_body(edit self) -> Body { Body { now: @new_node(), later: @new_later() } }

fn Checker.add_link(edit self, from: Size, place: Place, to: Size) {
  claim has_link(@nodes, from, to)

  @nodes[from].links.push(Link { place, to })
}

fn Checker.add_links(edit self, from: Later, place: Place, to: Later) {
  @add_link(from.whole, place, to.whole)
  @add_link(from.early, place, to.early)
}

// Makes the nodes stand for all of a body.
fn Checker.fill_with(edit self, nodes: Later, place: Place, body: Body) {
  claim has_link(@nodes, nodes.whole, body.now) and has_link(@nodes, nodes.whole, body.later.whole)
  claim has_link(@nodes, nodes.early, body.later.early)

  @add_link(nodes.whole, place, body.now)
  @add_links(nodes, place, body.later)
}

fn Checker.finish_frame(edit self) -> Summary {
  ends_blamed = @ends_blamed()
  frame = @frames.pop() else panic("a body is being walked")
  Summary {
    body: frame.body,
    errors: frame.errors,
    is_doomed: not frame.may_return and (frame.is_doomed or not frame.is_live),
    hazards: frame.hazards,
    missed: frame.missed,
    unfinished: frame.unfinished,
    calls_unseen: frame.calls_unseen,
    has_marked_fault: frame.has_marked_fault,
    blame: frame.blame.summary(ends_blamed),
  }
}

// Runs another body from this line.
fn Checker.enter(edit self, line: Int, summary: Summary) {
  claim if is_unguarded(old @frames) { is_unguarded(@frames) }
  claim if is_unguarded(old @frames) {
    links_bodies(@nodes, @frame().body, @here(line), summary.body)
  }

  // No try cuts the way to what the body did before it failed, here or in any caller.
  claim if is_live(old @frames) {
    has_link(@nodes, @frame().body.later.whole, summary.body.later.whole)
      or has_link(@nodes, @frame().body.later.whole, summary.body.later.early)
  }

  claim if is_early(old @frames) {
    has_link(@nodes, @frame().body.later.early, summary.body.later.early)
  }

  if not @frame().is_live { return }
  @frame().blame.take_over(summary.blame, goes_on: summary.halt is none)
  if summary.calls_unseen { @count_waiting() }
  if summary.has_marked_fault { @frame().has_marked_fault = true }
  @frame().hazards.by_version.add_all(summary.hazards.by_version)
  @frame().hazards.by_system.add_all(summary.hazards.by_system)
  @frame().hazards.otherwise.add_all(summary.hazards.otherwise)
  @frame().unfinished.add_all(summary.unfinished)
  for module in summary.missed { @miss_on_some_systems(module) }
  place = @place(line)
  from = @frame().body.later
  to = summary.body.later
  if not @frame().is_doomed { @add_link(from.early, place, to.early) }
  link = Link { place, to: summary.body.now }
  @throw(:link(link), summary.errors.keys(), is_certain: summary.is_doomed)
  if @leads_back(summary) { @add_link(@frame().body.now, place, summary.body.now) }

  // The path has ended if the body is sure to fail, and that's caught.
  @add_link(from.whole, place, if @frame().is_live { to.whole } else { to.early })
  @keep_waiting(place, to)
}

fn Checker.leave_for_later(edit self, line: Int, to: Later) {
  claim if is_live(old @frames) { has_link(@nodes, @frame().body.later.whole, to.whole) }
  claim if is_early(old @frames) { has_link(@nodes, @frame().body.later.early, to.early) }

  if not @frame().is_live { return }
  place = @place(line)
  from = @frame().body.later
  @add_link(from.whole, place, to.whole)
  if not @frame().is_doomed { @add_link(from.early, place, to.early) }
  @keep_waiting(place, to)
}

fn Checker.keep_waiting(edit self, place: Place, later: Later) {
  edit frame = @frame()
  if frame.is_live and not frame.is_doomed { frame.waiting.push(Link { place, to: later.whole }) }
}

// A call that isn't followed may run anything that's been left for later.
fn Checker.call_unseen(edit self) {
  claim if is_unguarded(old @frames) { is_unguarded(@frames) }

  if @frame().is_live { @note_possible_calls() }
  @count_waiting()
}

// From here on, what's been left for later counts even if the body goes on to fail.
fn Checker.count_waiting(edit self) {
  claim if is_unguarded(old @frames) { is_unguarded(@frames) }

  if not @frame().is_live or @frame().is_doomed { return }
  @frame().calls_unseen = true
  early = @frame().body.later.early
  for link in replace(edit @frame().waiting, []) { @add_link(early, link.place, link.to) }
}

// Notes code that may run and couldn't be read. Nobody knows what it does, so no try excuses it.
fn Checker.leave_unread(edit self, line: Int, reason: Str) {
  claim is_left_unread(old @frames, @nodes)
  claim identical(@frames, old @frames)

  if not @frame().is_live { return }
  fault = Fault { place: @place(line), cause: :unreadable(reason) }
  later = @frame().body.later
  @nodes[later.whole].faults.push(fault)
  if not @frame().is_doomed { @nodes[later.early].faults.push(fault) }
}

// Notes that the code uses a feature, which raises the error if it's missing. Returns whether this
// version has it. The line is in the file that's being walked, unless another is given.
fn Checker.need(edit self, line: Int, feature: Feature, error: Str, file: Str? = none) -> Bool {
  claim result == not rules_out(@known, feature, @version)
  claim if is_unguarded(old @frames) { is_unguarded(@frames) }

  // With no try around it, a use of a missing feature counts.
  claim if is_unguarded(old @frames) and not result { has_fault(@nodes, @frame().body.now) }
  claim if is_unguarded(old @frames) and not result and feature is :module(_) and file is none {
    has_missing_module(@nodes, @frame().body.now, @here(line))
  }

  if not @known.lists(feature) { return true }
  @frame().hazards.by_version.add(error)
  absence = @known.absence(feature, @version) else return true
  fault = Fault { place: Place { file: file else @file(), line }, cause: :lacks(feature, absence) }
  @throw_fault(fault, error)
  false
}

// Walks code that may not run, so that the path goes on even if that code would end it.
fn Checker.perhaps(edit self, walk: fn(edit Checker) -> Value) -> Value {
  start = @save([])
  value = walk(edit self)
  @restore([], start)
  value
}
