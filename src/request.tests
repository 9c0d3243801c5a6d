import ./samples { at, freeze, irreversible, overnight, release, step }

fn approve(take around: List<Booking> = []) -> Action {
  :approve(Approval { approver: "Bo", around })
}

fn after(take first: Plan, actions: [Action], bookings: [Booking] = []) -> Request {
  var request = Request.new(1, first)
  for action in actions { request.apply(action, bookings) }
  request
}

test "a plan that doesn't pass can't be submitted" {
  expect after(overnight([]), [:submit]) fails :no_steps
  expect after(overnight([irreversible("ledger", 5, none)]), [:submit]) fails :needs_recovery
  expect after(overnight([step("ledger", 120, 120)]), [:submit]) fails :does_not_fit
}

test "approval comes after submission, and checks the plan again" {
  expect after(release(), [approve()]) fails :not_submitted

  var request = after(release(), [:submit])
  expect request.apply(approve(), [freeze(at(1), at(5))]) fails :does_not_fit
  request.apply(approve(), [])
  expect request.status == :approved(Approval { approver: "Bo", around: [] })
}

test "an approval is refused unless it lists the bookings that are around the plan now" {
  (near, far) = (freeze(at(1, 10), at(1, 20)), freeze(at(1, 40), at(5)))
  (seen, now): (List<Booking>, List<Booking>) =
    each(([], [near]), ([near], []), ([near], [far]), ([near], [near, far]))
  expect after(release(), [:submit, approve(seen)], now) fails :bookings_changed
}

test "a request has to be withdrawn before it's revised, which ends its approval" {
  revise = Action.revise(overnight([]))
  expect after(release(), [:submit, revise]) fails :not_draft
  expect after(release(), [:submit, approve(), revise]) fails :not_draft
  expect after(release(), [:submit, approve(), :withdraw, revise]) == Request.new(1, overnight([]))
}

test "an approved request reserves each service for as long as its deadlines allow" {
  bookings = [freeze(at(20), at(23), ["cards"]), freeze(at(1, 30), at(5), ["ledger"])]
  expect after(release(), [:submit], bookings).reservations().is_empty()

  reserved = after(release(), [:submit, approve(bookings)], bookings).reservations()
  expect reserved.map(
    booking => (
      booking.services.map(name => Text(name)).join(","),
      booking.span.start,
      booking.span.end,
    )
  ) == [("gateway", at(22), at(2)), ("ledger", at(22), at(1, 30)), ("cards", at(23), at(1, 30))]
}

test "the engineer can't approve, however the name is spaced or cased" {
  engineer = each("Bo", "bO", "\u{a0}BO ", "B\u{200b}o")
  expect after(Plan { ..release(), engineer }, [:submit, approve()]) fails :own_request
}
