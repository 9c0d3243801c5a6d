import ./plan { Plan }
import ./samples { approval, at, freeze, irreversible, overnight, release, step }

fn register_of(plan: Plan, bookings: [Booking] = []) -> Register {
  var register = Register.new()
  register.apply(:add_request(plan))
  for booking in bookings { register.apply(:add_booking(booking)) }
  register
}

fn approved(take register: Register) -> Register {
  register.apply(:act(register.requests[0], :submit))
  register.apply(approval(register, 1))
  register
}

fn worded(register: Register, words: fn(Report) -> Text) -> Text {
  words(Report.new(register, register.requests[0], Zone.new_utc()))
}

fn verdict_of(register: Register) -> Text {
  worded(register, report => "{report.verdict().0}: {report.verdict().1.text}")
}

test "the verdict names the first step that doesn't fit, and what's in its way" {
  expect verdict_of(register_of(overnight([
    step("atm", 55, 5),
    step("atm", 115, 60),
    step("atm", 5, 5),
  ]))) == "FAILS: If step 2 fails, recovery ends Sun 02:05, but the window closes Sun 02:00."
  expect verdict_of(register_of(release(), [freeze(at(21), at(23), ["ledger"])]))
    == "FAILS: Step 2 runs from Sat 22:30 to Sat 23:30, "
      + "but the freeze \"Settlement\" runs from Sat 21:00 to Sat 23:00."
  expect verdict_of(register_of(overnight([irreversible("atm", 5, none)])))
    == "INCOMPLETE: Step 1 is irreversible, and needs its own recovery plan."
}

test "an approved request is flagged if a new freeze moves its deadlines" {
  var register = approved(register_of(release()))
  expect verdict_of(register).starts_with("PASSES")
  register.apply(:add_booking(freeze(at(1, 30), at(5))))
  expect verdict_of(register).starts_with("CHANGED")
}

const calendar = [
  freeze(at(20), at(23), ["cards"]),
  freeze(at(1, 30), at(5), ["ledger"]),
  freeze(at(22), at(5), ["atm"]),
]

const expected_review: [u8] = embed "../test/review.txt"

test "the review page" {
  expect worded(register_of(release(), calendar), report => report.review().text())
    == expected_review.utf8_lossy()
}

const expected_run_sheet: [u8] = embed "../test/run-sheet.txt"

fn run_sheet_of(register: Register) -> Text {
  worded(register, report => report.run_sheet().text())
}

test "the run sheet" {
  expect run_sheet_of(approved(register_of(release(), calendar))) == expected_run_sheet.utf8_lossy()
}

test "a run sheet warns that it isn't approved" {
  expect run_sheet_of(register_of(release())).contains("DO NOT RUN")
}

test "an approved plan that no longer passes has no deadlines" {
  var register = approved(register_of(release()))
  register.apply(:add_booking(freeze(at(1), at(5))))
  sheet = run_sheet_of(register)
  expect sheet.contains("DO NOT RUN") and not sheet.contains("Last start")
}
