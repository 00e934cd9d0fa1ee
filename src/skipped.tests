import ./samples { reasons_on }

const prelude = "import os, sys; WIN = os.name == 'nt'\ndef die(why): sys.exit(why)\n"

// If so, the system check has no part in the refusal under it.
fn plainly_gives_up(side: Str) -> Bool {
  code = "if not WIN: {side}\nelif sys.version_info < (3, 8): sys.exit(1)"
  reason = reasons_on("3.7,windows,", prelude + code)
  expect reason.ends_with("check stops the script here")
  reason.starts_with("4: a version check")
}

// If so, the system check only words an error.
fn gives_up_at_a_glance(side: Str) -> Bool {
  reasons_on("3.7,windows,", "{prelude}if a:\n  if not WIN: {side}\n  else: sys.exit(1)") == "ok"
}

test "a skipped side is judged by its spelling for a reason, and by a glance for a cell" {
  (side, plainly, at_a_glance) = each(
    ("sys.exit('no')", true, true),
    ("sys.exit(run())", false, false),
    ("die('no')", false, true),
    ("work(); sys.exit(1)", true, false),
    ("sys.exit(0)", true, false),
    ("log.error('no')", true, false),
  )
  expect (plainly_gives_up(side), gives_up_at_a_glance(side)) == (plainly, at_a_glance)
}
