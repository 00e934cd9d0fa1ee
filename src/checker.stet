// Works out what scripts would do on one image, as a graph for verdicts.stet to search.
//
// It walks the code in the order that Python would run it, and keeps what it can tell of each
// name's value. Where it can't tell which way the code goes, it walks every way.
part borrowing
part branches
part classes
part exits
part expressions
part failures
part fallbacks
part functions
part glances
part imports
part keywords
part patches
part presence
part probes
part refusals
part scopes
part statements
part systems
part wording
part growth
part chains
part accounts
part promises

import ./features { Feature, Table, rules_out }
import ./marks { Outcome }
import ./outlines {
  Attempt, BlockId, Branch, Call, Changes, ExprId, Function, FunctionId, Handler, Import, Outline,
  Parameter, Return, Statement, Target,
}
import ./projects { Location, Project }
import ./setups { Setup, Shortfall, System }
import ./syntax { Use }
import ./values { Basis, Own, Reference, Value, Written, library, some_text, unknown }
import ./verdicts { Cause, Fault, Finding, Link, Node, Place, blames }
import ./versions { Span, Version }

type Checker {
  project: read Project,
  known: read Table,
  version: Version,
  setup: Setup?,
  nodes: List<Node> = [],
  modules: List<Module> = [],
  loaded: Map<Loading, Size> = Map(),
  unchecked: Set<Text> = Set(),
  scopes: List<Scope> = [],
  closures: List<Closure> = [],
  visits: Deque<Visit> = Deque(),
  borrowers: Map<Text, Set<Size>> = Map(),  // For each name, the modules that borrow it.
  // And those that may call it in a way that isn't followed.
  blind_callers: Map<Text, Set<Size>> = Map(),
  frames: List<Frame> = [],
}
  // This covers methods that are added later too. growth.stet says what it means.
  claim every method except [frame, module, scope, finish_frame, perhaps] {
    carries_on(old self, self)
  }

// The nodes for a module's top level or a function's body. A try around an import or a call only
// guards `now`, and not the functions that the code leaves behind to be called `later`.
type Body { now: Size, later: Later }

// If a body is sure to fail, and that's caught, it leaves nothing behind. But it has run as far as
// the failure, so `early` has the part of the `whole` that counts even then.
type Later { whole: Size, early: Size }

// What an import or a call needs to know of a body.
type Summary {
  body: Body,
  errors: Set<Text> = Set(),  // What its faults raise, apart from those behind another.
  is_doomed: Bool = false,    // One of them is sure to be hit.
  hazards: Hazards = Hazards {},
  missed: Set<Text> = Set(),  // The modules that it needs, and only some systems have.
  result: Value = unknown(),
  halt: Halt? = none,
  patched: List<Text> = [],       // Its own file's patches, once it has returned.
  unfinished: Set<Size> = Set(),  // The modules that it imported while they were being walked.
  has_refused: Bool = false,
  ends_blamed: Bool = false,  // It stops at a refusal that already has a fault.
  last_check: Basis? = none,
  passed_check: Basis? = none,
  calls_unseen: Bool = false,  // It may call what its caller has left for later.
  has_met_mark: Bool = false,
  has_wording: Bool = false,  // It matters whether the script can avoid the call.
}

// A body that's being walked.
type Frame {
  module: Size,
  scope: Size,
  body: Body,
  is_live: Bool = true,  // This is false after a return or a raise, until another path comes in.
  is_doomed: Bool = false,  // The path has hit a fault, and is only walked to find the others.
  has_met_mark: Bool = false,  // It, or a body that it ran, has a fault that may be lifted.
  may_return: Bool = false,  // Some path has returned without hitting one.
  guards: List<Guard> = [],
  hazards: Hazards = Hazards {},
  missed: Set<Text> = Set(),
  excused: List<Text> = [],  // The modules whose import the current handlers aren't blamed for.
  errors: Set<Text> = Set(),
  returned: List<Value> = [],
  refusal: Basis? = none,                // What made it return an error status, if a check did.
  patched: List<Text> = [],              // The patches that this path is sure to have made.
  returned_patched: List<Text>? = none,  // Those that each path which returned had made.
  exits: List<Exit> = [],
  watches: List<Watch> = [],
  unfinished: Set<Size> = Set(),
  work: Int = 0,                   // How many calls it has made, apart from apologies.
  is_under_system: Bool = false,   // It's in code that a system check chose.
  is_past_system: Bool = false,    // Another system would have returned by now.
  stops: Map<Int, Basis> = Map(),  // The lines at which a check has stopped it, with the reasons.
  last_check: Basis? = none,       // What decided its latest check, or that of a body that it ran.
  passed_check: Basis? = none,     // The same, of the checks that didn't stop it.
  blamed: Set<Int> = Set(),        // The lines of the exits that a fault already stands for.
  has_refused: Bool = false,       // It, or a body that it ran, has such an exit on some path.
  is_past_exit: Bool = false,      // The path has imported a module that stops at such an exit.
  calls_unseen: Bool = false,
  failures: Set<Failure> = Set(),  // Those of marked lines, since the innermost try began.
  survived: Set<Int> = Set(),      // The lines of those that a handler may have put up with.
  waiting: List<Link> = [],        // What it has left for later, and can't have called yet.

  is_avoidable: Bool = false,       // It, or its call, is under a condition that's no check.
  returns_status: Bool = false,     // What it returns is passed to sys.exit.
  wording: Wording? = none,         // The check that it's in, if that only words an error.
  wordings: Int = 0,                // How often it, or a call, has met such a check or its value.
  has_other_check: Bool = false,    // One of its own checks has done more than pick among errors.
  has_other_refusal: Bool = false,  // That has made it return an error status.
}

// Says whether a system check has had a part in choosing the path.
fn Frame.owes_to_system(self) -> Bool { @is_under_system or @is_past_system }

// A path that has hit a fault may go on after all, if staff have vouched for that.
fn Frame.may_go_on(self) -> Bool { @is_live and (not @is_doomed or @has_met_mark) }

fn Frame.take_checks(edit self, summary: Summary) {
  if summary.last_check is some(basis) { @last_check = basis }
  if summary.passed_check is some(basis) { @passed_check = basis }
}

pub data Checked {
  findings: List<List<Finding>>,  // for each script, in order
  vouched: Set<Place>,  // the marked lines whose failures were left out of those
  unchecked: Set<Text>,  // imports that aren't in the project, the standard library or the table
}

pub fn check(
  project: Project,
  scripts: [Text],
  known: Table,
  version: Version,
  setup: Setup? = none,
) -> Checked {
  claim result.findings.size == scripts.size

  // New syntax is reported at its line, whatever is around it, and an unreadable script isn't ok.
  claim every at, script in scripts {
    reports_file(Given { project, known, version, setup }, script, result.findings[at])
  }

  // A script isn't ok on an image that's ruled out by a file at the end of any chain of imports.
  claim every at, script in scripts {
    reports_chains(Given { project, known, version, setup }, script, result.findings[at])
  }

  // Whatever was lifted for any of the scripts is named.
  claim after Checker.check_script returned outcome { result.vouched.has_all(outcome.vouched) }

  var checker = Checker { project, known, version, setup }, findings = List<List<Finding>>()
  var vouched = Set<Place>()
  for script in scripts {
    outcome = checker.check_script(script)
    findings.push(outcome.findings)
    vouched.add_all(outcome.vouched)
  }

  Checked { findings, vouched, unchecked: checker.unchecked }
}

fn Checker.frame(self) -> edit Frame { @frames[@frames.size - 1] }

fn Checker.module(self) -> edit Module { @modules[@frames[@frames.size - 1].module] }

fn Checker.file(self) -> Str { @file_of(@frame().module) }

fn Checker.file_of(self, module: Size) -> Str {
  @modules[module].loading.location.file else panic("only a module with a file is walked")
}

fn Checker.outline(self) -> read Outline { @outline_of(@frame().module) }

fn Checker.outline_of(self, module: Size) -> read Outline {
  :understood(outline) =
    @project.files[@file_of(module)].content else panic("only a file that was understood is walked")
  outline
}

fn Checker.system(self) -> System? { (try @setup).system }

fn Checker.place(self, line: Int) -> Place { Place { file: @file(), line } }

fn Checker.new_node(edit self) -> Size {
  @nodes.push(Node {})
  @nodes.size - 1
}

fn Checker.new_later(edit self) -> Later { Later { whole: @new_node(), early: @new_node() } }

fn Checker.new_body(edit self) -> Body { Body { now: @new_node(), later: @new_later() } }

fn Checker.add_link(edit self, from: Size, place: Place, to: Size) {
  claim has_link(@nodes, from, to)

  @nodes[from].links.push(Link { place, to })
}

fn Checker.add_links(edit self, from: Later, place: Place, to: Later) {
  @add_link(from.whole, place, to.whole)
  @add_link(from.early, place, to.early)
}

// Makes the nodes stand for all of a body.
fn Checker.fill_with(edit self, nodes: Later, place: Place, body: Body) {
  claim has_link(@nodes, nodes.whole, body.now) and has_link(@nodes, nodes.whole, body.later.whole)
  claim has_link(@nodes, nodes.early, body.later.early)

  @add_link(nodes.whole, place, body.now)
  @add_links(nodes, place, body.later)
}

fn Checker.finish_frame(edit self) -> Summary {
  ends_blamed = @ends_blamed()
  frame = @frames.pop() else panic("a body is being walked")
  Summary {
    body: frame.body,
    errors: frame.errors,
    is_doomed: not frame.may_return and (frame.is_doomed or not frame.is_live),
    hazards: frame.hazards,
    missed: frame.missed,
    unfinished: frame.unfinished,
    has_refused: frame.has_refused or not frame.blamed.is_empty(),
    ends_blamed,
    last_check: frame.last_check,
    passed_check: frame.passed_check,
    calls_unseen: frame.calls_unseen,
    has_met_mark: frame.has_met_mark,
    has_wording: frame.wordings > 0,
  }
}

// Runs another body from this line.
fn Checker.enter(edit self, line: Int, summary: Summary) {
  claim if is_unguarded(old @frames) { is_unguarded(@frames) }
  claim if is_unguarded(old @frames) {
    links_bodies(@nodes, @frame().body, @here(line), summary.body)
  }

  // No try cuts the way to what the body did before it failed, here or in any caller.
  claim if is_live(old @frames) {
    has_link(@nodes, @frame().body.later.whole, summary.body.later.whole)
      or has_link(@nodes, @frame().body.later.whole, summary.body.later.early)
  }

  claim if is_early(old @frames) {
    has_link(@nodes, @frame().body.later.early, summary.body.later.early)
  }

  if not @frame().is_live { return }
  @frame().take_checks(summary)
  if summary.has_refused { @frame().has_refused = true }
  if summary.ends_blamed and summary.halt is none { @frame().is_past_exit = true }
  if summary.calls_unseen { @count_waiting() }
  if summary.has_met_mark { @frame().has_met_mark = true }
  @frame().hazards.by_version.add_all(summary.hazards.by_version)
  @frame().hazards.by_system.add_all(summary.hazards.by_system)
  @frame().hazards.otherwise.add_all(summary.hazards.otherwise)
  @frame().unfinished.add_all(summary.unfinished)
  for module in summary.missed { @miss_on_some_systems(module) }
  place = @place(line)
  from = @frame().body.later
  to = summary.body.later
  if not @frame().is_doomed { @add_link(from.early, place, to.early) }
  link = Link { place, to: summary.body.now }
  @throw(:link(link), summary.errors.keys(), is_certain: summary.is_doomed)
  if @leads_back(summary) { @add_link(@frame().body.now, place, summary.body.now) }

  // The path has ended if the body is sure to fail, and that's caught.
  @add_link(from.whole, place, if @frame().is_live { to.whole } else { to.early })
  @keep_waiting(place, to)
}

fn Checker.leave_for_later(edit self, line: Int, to: Later) {
  claim if is_live(old @frames) { has_link(@nodes, @frame().body.later.whole, to.whole) }
  claim if is_early(old @frames) { has_link(@nodes, @frame().body.later.early, to.early) }

  if not @frame().is_live { return }
  place = @place(line)
  from = @frame().body.later
  @add_link(from.whole, place, to.whole)
  if not @frame().is_doomed { @add_link(from.early, place, to.early) }
  @keep_waiting(place, to)
}

fn Checker.keep_waiting(edit self, place: Place, later: Later) {
  edit frame = @frame()
  if frame.is_live and not frame.is_doomed { frame.waiting.push(Link { place, to: later.whole }) }
}

// A call that isn't followed may run anything that's been left for later.
fn Checker.call_unseen(edit self) {
  claim if is_unguarded(old @frames) { is_unguarded(@frames) }

  if @frame().is_live { @note_possible_calls() }
  @count_waiting()
}

// From here on, what's been left for later counts even if the body goes on to fail.
fn Checker.count_waiting(edit self) {
  claim if is_unguarded(old @frames) { is_unguarded(@frames) }

  if not @frame().is_live or @frame().is_doomed { return }
  @frame().calls_unseen = true
  early = @frame().body.later.early
  for link in replace(edit @frame().waiting, []) { @add_link(early, link.place, link.to) }
}

// Notes code that may run and couldn't be read. Nobody knows what it does, so no try excuses it.
fn Checker.leave_unread(edit self, line: Int, reason: Str) {
  claim is_left_unread(old @frames, @nodes)
  claim identical(@frames, old @frames)

  if not @frame().is_live { return }
  fault = Fault { place: @place(line), cause: :unreadable(reason) }
  later = @frame().body.later
  @nodes[later.whole].faults.push(fault)
  if not @frame().is_doomed { @nodes[later.early].faults.push(fault) }
}

// Notes that the code uses a feature, which raises the error if it's missing. Returns whether this
// version has it. The line is in the file that's being walked, unless another is given.
fn Checker.need(edit self, line: Int, feature: Feature, error: Str, file: Str? = none) -> Bool {
  claim result == not rules_out(@known, feature, @version)
  claim if is_unguarded(old @frames) { is_unguarded(@frames) }

  // With no try around it, a use of a missing feature counts.
  claim if is_unguarded(old @frames) and not result { has_fault(@nodes, @frame().body.now) }
  claim if is_unguarded(old @frames) and not result and feature is :module(_) and file is none {
    has_missing_module(@nodes, @frame().body.now, @here(line))
  }

  if not @known.lists(feature) { return true }
  @frame().hazards.by_version.add(error)
  absence = @known.absence(feature, @version) else return true
  fault = Fault { place: Place { file: file else @file(), line }, cause: :lacks(feature, absence) }
  @throw_fault(fault, error)
  false
}

// Walks code that may not run, so that the path goes on even if that code would end it.
fn Checker.perhaps(edit self, walk: fn(edit Checker) -> Value) -> Value {
  start = @save([])
  value = walk(edit self)
  @restore([], start)
  value
}
