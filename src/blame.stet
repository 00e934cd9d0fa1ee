// What the walk of one body remembers in order to blame its exits. The fields only change by the
// methods here, and refusals.stet has the rules that use them.
//
// A *check* is a condition that the image decides, and its Basis says whether the version or the
// system did.
import ./values { Basis }

pub type Blame {
  pub readonly checks: Checks = Checks {},

  // Whether the report says "a system check" or "a version check".
  is_under_system: Bool = false,     // The path is in code that a system check chose.
  is_past_system: Bool = false,      // Another system would have returned by now.
  reasons: Map<Int, Basis> = Map(),  // For each line at which a check has stopped the body.

  // The refusals so far.
  blamed_lines: Set<Int> = Set(),  // The exits that a fault already stands for.
  has_run_refusal: Bool = false,  // A body that it ran has such an exit on some path.
  pub readonly is_past_refusal: Bool = false,  // The path imported a module that stops at one.
  pub readonly returned_refusal: Basis? = none,  // The first check to make it return an error.

  // The checks that only word an error, which wording.stet finds.
  pub readonly is_avoidable: Bool,  // The path, or the call, is under a condition that's no check.
  wording: Wording? = none,  // The one that the path is in.
  pub readonly times_worded: Int = 0,  // How often the body, or a call, has met one or its value.
  has_other_check: Bool = false,  // One of the body's own checks has done more than word errors.
  has_other_refusal: Bool = false,  // That has made it return an error status.
}

// The latest checks of a body, or of those that it ran.
pub data Checks {
  last: Basis? = none,
  passed: Basis? = none,  // The last that didn't stop it.
}

// A check whose every side ends in an error. It lasts to the end of the check's block, as that may
// stand for a missing else.
pub data Wording { returns_before: Size, checks_before: Checks }

// What an import or a call needs to know of a body's Blame.
pub data BlameSummary {
  checks: Checks = Checks {},
  has_refused: Bool = false,  // It has a refusal on some path.
  ends_blamed: Bool = false,  // It stops at a refusal that already has a fault.
  has_wording: Bool = false,  // It matters whether the script can avoid the call.
}

pub fn Blame.new(is_avoidable: Bool = false) -> Blame { Blame { is_avoidable } }

pub fn Blame.summary(self, ends_blamed: Bool) -> BlameSummary {
  BlameSummary {
    checks: @checks,
    has_refused: @has_run_refusal or not @blamed_lines.is_empty(),
    ends_blamed,
    has_wording: @times_worded > 0,
  }
}

// The path has run another body. If that stops at a refusal, the walk still `goes_on` after an
// import, though not after a call.
pub fn Blame.take_over(edit self, inner: BlameSummary, goes_on: Bool) {
  @take_checks(inner.checks)
  if inner.has_refused { @has_run_refusal = true }
  if inner.ends_blamed and goes_on { @is_past_refusal = true }
}

pub fn Blame.take_checks(edit self, later: Checks) {
  @checks = Checks { last: later.last else @checks.last, passed: later.passed else @checks.passed }
}

pub fn Blame.note_check(edit self, basis: Basis, is_passed: Bool) {
  @checks.last = basis
  if is_passed { @checks.passed = basis }
}

// This lets the walk see whether the next code makes a check of its own.
pub fn Blame.forget_last_check(edit self) { @checks.last = none }

// Starts on code that a check chose. Returns what to pass to `leave_side` after it.
pub fn Blame.enter_side(edit self, is_by_system: Bool) -> Bool {
  was_under_system = @is_under_system
  if is_by_system { @is_under_system = true }
  was_under_system
}

pub fn Blame.leave_side(edit self, was_under_system: Bool) { @is_under_system = was_under_system }

pub fn Blame.go_past_system_return(edit self) { @is_past_system = true }

// Says whether a system check has had a part in choosing the path.
pub fn Blame.owes_to_system(self) -> Bool { @is_under_system or @is_past_system }

fn Blame.reason(self, check: Basis) -> Basis {
  if @owes_to_system() { :system } else { check }
}

// Each check around a refusal blames it in turn, and the innermost settles the reason.
pub fn Blame.settle_reason(edit self, line: Int, check: Basis) -> Basis {
  reason = @reason(check)
  @reasons.get_or_insert(line, reason)
}

pub fn Blame.note_blamed(edit self, line: Int) { @blamed_lines.add(line) }

pub fn Blame.is_blamed(self, line: Int) -> Bool { @blamed_lines.has(line) }

// A path that has met no fault has come in.
pub fn Blame.rejoin(edit self) { @is_past_refusal = false }

pub fn Blame.note_returned_refusal(edit self, check: Basis) {
  @returned_refusal = @returned_refusal else @reason(check)
  if not @is_in_wording() { @has_other_refusal = true }
}

pub fn Blame.begin_avoidable(edit self) { @is_avoidable = true }

pub fn Blame.end_avoidable(edit self) { @is_avoidable = false }

pub fn Blame.is_in_wording(self) -> Bool { @wording is not none }

// No exit is blamed while this holds.
pub fn Blame.words_avoidable_error(self) -> Bool { @is_avoidable and @is_in_wording() }

pub fn Blame.meet_wording(edit self) { @times_worded += 1 }

pub fn Blame.begin_wording(edit self, wording: Wording) {
  @wording = wording
  @meet_wording()
}

// Returns the check that the path was in, if any. One that's let off is then forgotten.
pub fn Blame.end_wording(edit self) -> Wording? {
  wording = try @wording.take()
  if @is_avoidable { @checks = wording.checks_before }
  wording
}

pub fn Blame.note_other_check(edit self) { @has_other_check = true }

// Says whether the checks behind a function's result have only worded errors. If it may return
// other things too, as a refusal does, the checks that this image passed don't matter.
pub fn Blame.has_only_worded(self, is_refusal: Bool) -> Bool {
  not (if is_refusal { @has_other_refusal } else { @has_other_check })
}
