import ./samples { at, freeze, irreversible, on_time, overnight, release, step }

fn approve(take around: List<Booking> = []) -> Action {
  :approve(Approval { approver: "Bo", around })
}

fn after(take first: Plan, actions: [Action], bookings: [Booking] = []) -> Request {
  var request = Request.new(1, first)
  for action in actions { request.apply(action, bookings) }
  request
}

test "a plan that doesn't pass can't be submitted" {
  expect after(overnight([]), [:submit]) fails :no_steps
  expect after(overnight([irreversible("ledger", 5, none)]), [:submit]) fails :needs_recovery
  expect after(overnight([step("ledger", 120, 120)]), [:submit]) fails :does_not_fit
}

test "approval comes after submission, and checks the plan again" {
  expect after(release(), [approve()]) fails :not_submitted

  var request = after(release(), [:submit])
  expect request.apply(approve(), [freeze(at(1), at(5))]) fails :does_not_fit
  request.apply(approve(), [])
  expect request.status == :approved(Approval { approver: "Bo", around: [] })
}

test "an approval is refused unless it lists the bookings that are around the plan now" {
  (near, far) = (freeze(at(1, 10), at(1, 20)), freeze(at(1, 40), at(5)))
  (seen, now): (List<Booking>, List<Booking>) =
    each(([], [near]), ([near], []), ([near], [far]), ([near], [near, far]))
  expect after(release(), [:submit, approve(seen)], now) fails :bookings_changed
}

test "a request has to be withdrawn before it's revised, which ends its approval" {
  revise = Action.revise(overnight([]))
  expect after(release(), [:submit, revise]) fails :not_draft
  expect after(release(), [:submit, approve(), revise]) fails :not_draft
  expect after(release(), [:submit, approve(), :withdraw, revise]) == Request.new(1, overnight([]))
}

test "an approved request reserves each service for as long as its deadlines allow" {
  bookings = [freeze(at(20), at(23), ["cards"]), freeze(at(1, 30), at(5), ["ledger"])]
  expect after(release(), [:submit], bookings).reservations().is_empty()

  reserved = after(release(), [:submit, approve(bookings)], bookings).reservations()
  expect reserved.map(
    booking => (
      booking.services.map(name => Text(name)).join(","),
      booking.span.start,
      booking.span.end,
    )
  ) == [("gateway", at(22), at(2)), ("ledger", at(22), at(1, 30)), ("cards", at(23), at(1, 30))]
}

test "the engineer can't approve, however the name is spaced or cased" {
  engineer = each("Bo", "bO", "\u{a0}BO ", "B\u{200b}o")
  expect after(Plan { ..release(), engineer }, [:submit, approve()]) fails :own_request
}

fn run(events: [(Event, Instant)]) -> Request {
  bookings = [freeze(at(20), at(23), ["cards"])]
  var request = after(release(), [:submit, approve(bookings)], bookings)
  for (event, clock) in events { request.record_event(event, clock, bookings, false) }
  request
}

fn backed_out_at(end: Instant) -> Request {
  run([(:begin, at(22)), (:back_out("Balance is out"), at(22)), (:end, end)])
}

test "a request is running from its first step, until its last passes or it's backed out" {
  count = each(0..=6)
  expect run(on_time[..count]).status.word() == match count {
    0 => "approved"
    6 => "done"
    else => "running"
  }

  expect run([(:begin, at(22)), (:back_out("Balance is out"), at(22))]).status.word() == "running"
  expect backed_out_at(at(23)).status.word() == "backed out"
}

test "only an approved request is run, and only once" {
  var waiting = after(release(), [each(Action.submit, :withdraw)])
  var ended = each(run(on_time), backed_out_at(at(22)))
  event = each(Event.begin, :pass, :back_out("Balance is out"), :end)
  expect waiting.record_event(event, at(22), [], false) fails :not_approved
  expect ended.record_event(event, at(22), [], false) fails :has_ended
}

test "a step can't begin too soon or too late, but passes however late" {
  expect run([(:begin, each(at(21, 59), at(0, 6)))]) fails :cannot_begin
  expect run([(:begin, at(0, 5)), (:pass, at(9))]).status.record().passed == [at(9)]
}

test "a request that has begun can't be withdrawn, revised, submitted or approved" {
  var request = each(run(on_time[..1]), run(on_time), backed_out_at(at(23)))
  expect request.apply(:withdraw, []) fails :has_begun
  expect request.apply(each(Action.revise(release()), :submit), []) fails :not_draft
  expect request.apply(approve(), []) fails :not_submitted
}

test "a running request reserves what it did, and an ended one only what's before its end" {
  expect run(on_time[..each(1..6)]).reservations() == run([]).reservations()

  (end, starts): (Instant, List<Instant>) =
    each((at(22), []), (at(23), [at(22), at(22)]), (at(23, 1), [at(22), at(22), at(23)]))
  expect backed_out_at(end).reservations().map(booking => booking.span)
    == starts.map(start => Span { start, end })
  expect backed_out_at(at(3)).reservations() == run([]).reservations()
}
