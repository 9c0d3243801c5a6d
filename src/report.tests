import ./histories { history }
import ./model { Model, minutes_to_undo, planned_start }
import ./plan { Instant, Plan, Service, Span, service_key }
import ./register { Change }
import ./samples {
  approval, at, freeze, irreversible, london, on_time, overnight, release, replay, step, words_of,
}

fn register_of(plan: Plan, bookings: [Booking] = []) -> Register {
  var register = Register.new()
  register.apply(:add_request(plan))
  for booking in bookings { register.apply(:add_booking(booking)) }
  register
}

fn approved(take register: Register) -> Register {
  register.apply(:act(register.requests[0], :submit))
  register.apply(approval(register, 1))
  register
}

fn worded(register: Register, words: fn(Report) -> Text) -> Text {
  words(Report.new(register, register.requests[0], Zone.new_utc()))
}

fn verdict_of(register: Register) -> Text {
  worded(register, report => "{report.verdict().word}: {report.verdict().reason}")
}

test "the verdict names the first step that doesn't fit, and what's in its way" {
  expect verdict_of(register_of(overnight([
    step("atm", 55, 5),
    step("atm", 115, 60),
    step("atm", 5, 5),
  ]))) == "FAILS: If step 2 fails, recovery ends Sun 02:05, but the window closes Sun 02:00."
  expect verdict_of(register_of(release(), [freeze(at(21), at(23), ["ledger"])]))
    == "FAILS: Step 2 runs from Sat 22:30 to Sat 23:30, "
      + "but the freeze \"Settlement\" runs from Sat 21:00 to Sat 23:00."
  expect verdict_of(register_of(overnight([irreversible("atm", 5, none)])))
    == "INCOMPLETE: Step 1 is irreversible, and needs its own recovery plan."
}

test "an approved request is flagged if a new freeze moves its deadlines" {
  var register = approved(register_of(release()))
  expect verdict_of(register).starts_with("PASSES")
  register.apply(:add_booking(freeze(at(1, 30), at(5))))
  expect verdict_of(register).starts_with("CHANGED")
}

const calendar = [
  freeze(at(20), at(23), ["cards"]),
  freeze(at(1, 30), at(5), ["ledger"]),
  freeze(at(22), at(5), ["atm"]),
]

const expected_review: [u8] = embed "../test/review.txt"

test "the review page" {
  expect worded(register_of(release(), calendar), report => report.review().text())
    == expected_review.utf8_lossy()
}

test "the review page lists another request's time, and still does once that's withdrawn" {
  var register = register_of(release())
  late = Span { start: at(1, 30), end: at(4) }
  register.apply(:add_request(Plan {
    ..overnight([step("ledger", 10, 10), step("atm", 10, 10)]),
    window: late,
  }))

  register.apply(:act(register.requests[1], :submit))
  register.apply(approval(register, 2))

  counted =
    `in this window Work CR-2 Release 7: Sun 01:30 to Sun 04:00, on the service "ledger" On other`
  uncounted = `not counted Work CR-2 Release 7: Sun 01:30 to Sun 04:00, on the service "atm" Step 1`
  before = worded(register, report => words_of(report.review().text()))
  expect before.contains(counted) and before.contains(uncounted)

  register = approved(register)
  register.apply(:act(register.requests[1], :withdraw))
  after = worded(register, report => words_of(report.review().text()))
  expect after.contains(counted) and after.contains("not counted None")
}

const expected_run_sheet: [u8] = embed "../test/run-sheet.txt"

fn run_sheet_of(register: Register) -> Text {
  worded(register, report => report.run_sheet().text())
}

test "the run sheet" {
  expect run_sheet_of(approved(register_of(release(), calendar))) == expected_run_sheet.utf8_lossy()
}

test "a run sheet warns that it isn't approved" {
  expect run_sheet_of(register_of(release())).contains("DO NOT RUN")
}

test "an approved plan that no longer passes has no deadlines" {
  var register = approved(register_of(release()))
  register.apply(:add_booking(freeze(at(1), at(5))))
  sheet = run_sheet_of(register)
  expect sheet.contains("DO NOT RUN") and not sheet.contains("Last start")
}

fn backed_out_at(end: Instant) -> Register {
  var register = approved(register_of(release(), calendar))
  replay(edit register, 1, on_time[..3])
  replay(edit register, 1, [(:back_out("Balance is out"), at(0, 40)), (:end, end)])
  register
}

test "an ended request has its outcome for a verdict, whatever the calendar does later" {
  (end, expected) = each(
    (at(1, 30), "ON TIME: It ended Sun 01:30, and its limit was Sun 01:30."),
    (at(1, 31), "OVERRAN: by 1m. It ended Sun 01:31, and its limit was Sun 01:30."),
  )
  var register = backed_out_at(end)
  pages = Document.all.map(document => worded(register, report => report.page(document).text()))
  register.apply(
    each(Change.remove_booking(register.choose_entry(1)), :add_booking(freeze(at(20), at(5))))
  )
  expect verdict_of(register) == expected
  expect Document.all.map(document => worded(register, report => report.page(document).text()))
    == pages
}

const expected_record: [u8] = embed "../test/run-sheet-backed-out.txt"

test "the run sheet of a request that was backed out" {
  expect run_sheet_of(backed_out_at(at(1, 35))) == expected_record.utf8_lossy()
}

test "a running plan that fails keeps its run sheet, with deadlines from its early start" {
  var register = approved(register_of(release(), calendar))
  replay(edit register, 1, [(:begin, at(22)), (:pass, at(22, 10)), (:begin, at(22, 10))])
  register.apply(:add_booking(freeze(at(22, 20), at(22, 30), ["ledger"])))
  sheet = words_of(run_sheet_of(register))
  expect sheet.contains("FAILS Step 2 runs from Sat 22:10") and not sheet.contains("DO NOT RUN")
  expect sheet.contains("Decide by Sat 21:25.")
}

// Nights in London, from a little before midnight or before the clocks change. Each has its
// Saturday as a count of days since 1970, and the minutes after that day began in UTC.
table Night      | saturday: Int | opens: Int {
  midwinter      | 20_827        | 23 * 60 + 30
  clocks_forward | 20_904        | 24 * 60 + 30
  clocks_back    | 21_121        | 24 * 60 + 30
}

fn Night.from(self) -> Instant { @saturday * 24 * 60 + @opens }

fn number_in(text: Str) -> Int { text.to_int() else panic("{text} isn't a number") }

// Reads the time that comes after a phrase, as an engineer would on that night.
fn Night.time_after(self, text: Str, phrase: Str) -> Int? {
  words = (try text.cut_text(phrase).1).words().list().map(word => word.trim_chars(ascii_set(".,")))
  day = @saturday + (["Sat", "Sun"].find(words[0]) else panic("{words[0]} is another night"))
  hour = number_in(words[1][..2]) - if words.get(2) == "BST" { 1 } else { 0 }
  (day * 24 + hour) * 60 + number_in(words[1][3..])
}

// Holds each time that's printed for one step against the model.
fn check_instructions(night: Night, printed: Str, model: Model, index: Size, position: Size) {
  plan = model.entries[index].plan
  (planned, checked) = (planned_start(plan, position), planned_start(plan, position + 1))
  expect printed.contains(
    "Services {plan.steps[position].services.map(name => Text(name)).join(", ")} Planned"
  )
  expect night.time_after(printed, "Planned ") == planned
  expect night.time_after(printed, " to ") == checked

  not_before = night.time_after(printed, "Not before ") else plan.window.start
  expect not_before <= planned and not model.is_open(index, position, not_before - 1)
  for minute in not_before..planned { expect model.is_open(index, position, minute) }

  last_start = night.time_after(printed, "Last start ") else panic("there's no last start")
  expect model.can_back_out(index, position + 1, last_start + checked - planned)
  expect not model.can_back_out(index, position + 1, last_start + 1 + checked - planned)

  to_finish = night.time_after(printed, "Begin by ") else last_start
  expect model.can_finish(index, position, to_finish)
  expect not model.can_finish(index, position, to_finish + 1)

  decide_by = night.time_after(printed, "Decide by ") else panic("there's no time to decide by")
  expect model.can_back_out(index, position + 1, decide_by)
  expect not model.can_back_out(index, position + 1, decide_by + 1)
  expect printed.contains("Takes {minutes_to_undo(plan.steps[..position + 1])}m,")

  if_missed = night.time_after(printed, "back out, starting by ") else {
    expect position == 0 and printed.contains("call the change off")
    return
  }

  expect position > 0 and if_missed > last_start
  expect model.can_back_out(index, position, if_missed)
  expect not model.can_back_out(index, position, if_missed + 1)
}

// Calls `check` with each request's report, every few changes of a drawn history.
fn for_each_report(night: Night, seed: u64, check: fn(Report, Model, Size)) {
  local = london()
  for turns in history(seed, night.from()).chunks(10) {
    turn = turns[turns.size - 1]
    for index, request in turn.register.requests {
      check(Report.new(turn.register, request, local), turn.model, index)
    }
  }
}

test "each time on a run sheet can be kept to, and a minute beyond it can't" (
  night: Night,
  seed: u64,
) {
  for_each_report(night, seed, (report, model, index) => {
    (entry, verdict) = (model.entries[index], model.verdict(index))
    passes = verdict is "PASSES" | "CHANGED"
    sections = report.run_sheet().text().split_text("\nStep ").map(section => words_of(section))
    expect sections[0].contains(verdict)
    expect sections[0].contains("DO NOT RUN") == not (passes and entry.stage is :approved(_))
    expect sections.size - 1 == if passes { entry.plan.steps.size } else { 0 }
    for position, printed in sections[1..] {
      check_instructions(night, printed, model, index, position)
    }
  })
}

test "the review page has each failure's recovery, limit and time to spare" (
  night: Night,
  seed: u64,
) {
  for_each_report(night, seed, (report, model, index) => {
    (plan, verdict) = (model.entries[index].plan, model.verdict(index))
    page = words_of(report.review().text())
    expect page.contains(verdict) and page.contains("OVER") == (verdict == "FAILS")
    for listed in plan.steps {
      expect page.contains("Services {listed.services.map(name => Text(name)).join(", ")} Duration")
    }

    if verdict is "FAILS" | "INCOMPLETE" { return }

    var spares = List<Int>()
    for position, room in model.room(index) {
      failed = planned_start(plan, position + 1)
      recovery = minutes_to_undo(plan.steps[..position + 1])
      spare = room.end - failed - recovery
      shown = [failed, failed + recovery, room.end].map(minute => report.time_text(minute))
      expect page.contains(" {position + 1} {shown[0]} {recovery}m {shown[1]} {shown[2]} {spare}m ")
      spares.push(spare)
    }

    least = spares.min() else panic("a plan that passes has a step")
    if verdict == "PASSES" { expect page.contains("with {least}m to spare") }
  })
}

test "no name can pass for the description of other services" (services: List<Service>) {
  described = services_text(freeze(at(1), at(5), services))
  expect services_text(freeze(at(1), at(5), [Service(service_key(described))])) != described
}
