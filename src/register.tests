import ./histories { history }
import ./plan { Instant, Service, Span }
import ./samples { approval, at, freeze, on_time, overnight, release, rename, replay, step }

fn Register.act(edit self, number: Number, action: Action) {
  seen = @find(number) else panic("there's no such request")
  @apply(:act(seen, action))
}

fn Register.approve_new(edit self, plan: Plan) {
  number = @next_number
  @apply(:add_request(plan))
  @act(number, :submit)
  @apply(approval(self, number))
}

fn late_ledger_work() -> Plan {
  Plan { ..overnight([step("ledger", 10, 10)]), window: Span { start: at(1, 30), end: at(4) } }
}

test "approved work keeps others off its services until its window closes" {
  var register = Register.new()
  register.approve_new(release())
  register.approve_new(overnight([step("mortgages", 10, 10)]))
  expect register.approve_new(late_ledger_work()) fails Refusal.does_not_fit

  register.act(1, :withdraw)
  register.act(3, :submit)
}

test "of two submitted requests that clash, only one can be approved" {
  var register = Register.new()
  for number in 1..=2 {
    register.apply(:add_request(release()))
    register.act(number, :submit)
  }

  register.apply(approval(register, 2))
  expect register.apply(approval(register, 1)) fails Refusal.does_not_fit
}

test "a plan is fitted around approved work, and keeps those deadlines if that's withdrawn" {
  var register = Register.new()
  register.approve_new(late_ledger_work())
  register.approve_new(release())
  register.act(1, :withdraw)
  expect register.schedule_for(register.requests[1]).edges()
    == [(at(22), at(2)), (at(22), at(1, 30)), (at(22), at(1, 30))]
}

test "a freeze that comes after approval still counts" {
  var register = Register.new()
  register.approve_new(release())
  register.apply(:add_booking(freeze(at(1), at(5))))
  expect register.has_squeezed(register.requests[0])
  expect not register.schedule_for(register.requests[0]).passes()
}

test "a request that was revised after the approver read it isn't approved" {
  var register = Register.new()
  register.apply(:add_request(release()))
  register.act(1, :submit)
  stale = approval(register, 1)
  for action in [Action.withdraw, :revise(late_ledger_work()), :submit] { register.act(1, action) }
  expect register.apply(stale) fails Refusal.changed_meanwhile
}

test "an approval is refused if other work was approved or withdrawn as the approver read" {
  var register = Register.new()
  register.apply(:add_request(release()))
  register.act(1, :submit)
  alone = approval(register, 1)
  register.approve_new(late_ledger_work())
  expect register.apply(alone) fails Refusal.bookings_changed

  beside = approval(register, 1)
  register.act(2, :withdraw)
  expect register.apply(beside) fails Refusal.bookings_changed
}

test "a booking that someone else has changed isn't removed" {
  var register = Register.new()
  (short, long) = (freeze(at(1), at(2)), freeze(at(1), at(5)))
  register.apply(:add_booking(short))
  seen = register.choose_entry(0)
  register.apply(:replace_booking(seen, long))
  expect register.apply(:remove_booking(seen)) fails Refusal.changed_meanwhile
  expect register.calendar == [long]
}

test "a booking isn't removed once it's renamed, or from an older copy of the register" {
  var register = Register.new()
  for _ in 0..2 {
    register.apply(:add_booking(freeze(at(1), at(5), ["ledger"])))
  }

  var older = copy register
  register.apply(:remove_booking(register.choose_entry(0)))

  removal = Change.remove_booking(register.choose_entry(0))
  register.apply(rename(register, "ledger", "books"))
  expect register.apply(removal) fails Refusal.changed_meanwhile
  expect older.apply(removal) fails Refusal.changed_meanwhile
}

test "only a draft can be deleted, and its number isn't used again" {
  var register = Register.new()
  register.approve_new(release())
  expect register.apply(:remove_request(register.requests[0])) fails Refusal.not_draft

  register.act(1, :withdraw)
  register.apply(:remove_request(register.requests[0]))
  register.apply(:add_request(release()))
  expect register.requests.map(request => request.number) == [2]
}

fn Register.edges_of(self, number: Number) -> List<(Instant, Instant)> {
  @schedule_for(@find(number) else panic("there's no such request")).edges()
}

test "a request that was approved around another keeps its deadlines when that ends early" {
  var register = Register.new()
  early = Span { start: at(20), end: at(23) }
  register.approve_new(Plan { ..overnight([step("cards", 10, 10)]), window: early })
  register.approve_new(release())
  replay(edit register, 1, [(:begin, at(20)), (:pass, each(at(20, 15), at(22, 15)))])
  expect register.edges_of(2)[2] == (at(23), at(2))
  expect not register.has_squeezed(register.requests[1])
}

test "an ended request keeps the deadlines that it ended with" {
  var register = Register.new()
  register.approve_new(release())
  settlement = freeze(at(1, 30), at(5), ["cards"])
  register.apply(:add_booking(settlement))
  replay(edit register, 1, on_time)

  register.apply(:remove_booking(register.choose_entry(0)))
  register.approve_new(late_ledger_work())
  register.apply(:add_booking(freeze(at(20), at(5))))
  expect register.edges_of(1) == [(at(22), at(2)), (at(22), at(2)), (at(22), at(1, 30))]
}

test "a request that overruns holds up the services that it began, and no others, until it ends" {
  var register = Register.new()
  register.approve_new(release())
  steps = [step("ledger", 10, 10), step("gateway", 10, 10)]
  register.approve_new(Plan { ..overnight(steps), window: Span { start: at(2), end: at(4) } })
  replay(edit register, 1, on_time[..2])
  replay(edit register, 2, [(:begin, at(2)), (:pass, at(2, 15))])
  for event in [Event.back_out("Too late"), :end] {
    expect replay(edit register, 2, [(:begin, at(2, 15))]) fails Refusal.cannot_begin
    replay(edit register, 1, [(event, at(2, 15))])
  }

  replay(edit register, 2, [(:begin, at(2, 15))])
}

test "a request that has begun can't be deleted" {
  var register = Register.new()
  register.approve_new(release())
  replay(edit register, 1, on_time[..each(1, 6)])
  expect register.apply(:remove_request(register.requests[0])) fails Refusal.not_draft
}

test "a rename reaches every draft and calendar entry, and nothing else" {
  var register = Register.new()
  register.approve_new(overnight([step("atm", 10, 10)]))
  for plan in [release(), late_ledger_work()] { register.apply(:add_request(plan)) }
  register.apply(:add_booking(freeze(at(3), at(5), ["ledger", "atm"])))
  register.apply(:add_booking(freeze(at(4), at(5))))

  var expected = register.requests.map(request => request.plan)
  expected[1].steps[1].services = ["books"]
  expected[2].steps[0].services = ["books"]
  approved = register.requests[0]
  register.apply(rename(register, "ledger", "books"))
  expect register.requests.map(request => request.plan) == expected
  expect register.requests[0] == approved
  expect register.calendar == [freeze(at(3), at(5), ["books", "atm"]), freeze(at(4), at(5))]
}

test "a rename needs a name that's known, and another to put in its place" {
  var register = Register.new()
  register.apply(:add_request(release()))
  expect register.apply(rename(register, "card", "cards")) fails Refusal.old_name_unused
  expect register.apply(rename(register, "cards", "cards")) fails Refusal.same_name
}

test "nothing is renamed if a submitted, approved, running or ended plan has the name" {
  var register = Register.new()
  for plan in [late_ledger_work(), release()] { register.apply(:add_request(plan)) }
  register.apply(:add_booking(freeze(at(4), at(5), ["ledger"])))
  register.act(2, :submit)
  if each(false, true) {
    register.apply(approval(register, 2))
    replay(edit register, 2, on_time[..each(0, 1, 6)])
  }

  before = copy register
  (change, fixed) = (rename(before, "ledger", each("books", "cards")), before.requests[1])
  expect register.apply(change) fails Refusal.plan_is_fixed(fixed)
  expect register == before
}

test "a rename's refusal names a request that has begun, ahead of one that could be withdrawn" {
  var register = Register.new()
  for plan in [late_ledger_work(), release()] { register.approve_new(plan) }
  replay(edit register, 2, on_time)
  ended = register.requests[1]
  expect register.apply(rename(register, "ledger", "books")) fails Refusal.plan_is_fixed(ended)
}

test "a rename leaves the bookings that are kept in an approval, or by an ended request" {
  var register = Register.new()
  register.apply(:add_booking(freeze(at(1, 30), at(5), ["ledger", "atm"])))
  register.approve_new(release())
  replay(edit register, 1, on_time[..each(0, 1, 6)])
  before = copy register
  register.apply(rename(before, "atm", "cash"))
  expect register.requests == before.requests and register.edges_of(1) == before.edges_of(1)
  expect register.apply(rename(register, "atm", "cash")) fails Refusal.old_name_unused
}

test "a rename doesn't overwrite what a colleague has saved with the old name since I looked" {
  var register = Register.new()
  register.apply(:add_request(release()))
  stale = rename(register, "ledger", "books")
  register.apply(
    each(
      Change.add_request(late_ledger_work()),
      :add_booking(freeze(at(4), at(5), ["ledger"])),
      :act(register.requests[0], :revise(late_ledger_work())),
    )
  )
  before = copy register
  expect register.apply(stale) fails Refusal.changed_meanwhile
  expect register == before
}

// There are few services and times, so that plans often meet.
type Few = Int where 0 <= it <= 2
type Move = propose(opens: Few, first: Few, second: Few) | withdraw(Few)

test "no approval takes time from another, or shares a service with it" (moves: List<Move>) {
  var register = Register.new()
  for move in moves {
    match move {
      :propose(opens, first, second) => {
        window = Span { start: at(22) + 60 * opens, end: at(1) + 60 * opens }
        steps = overnight([
          step(Service("s{first}"), 25 + 30 * second, 5),
          step(Service("s{second}"), 10, 5),
        ])
        register.approve_new(Plan { ..steps, window }) catch Refusal(:does_not_fit) {}
      }
      :withdraw(index) => if index < register.requests.size { register.act(index + 1, :withdraw) }
    }

    approved = register.requests.filter(request => request.status is :approved(_))
    for index, request in approved {
      expect register.schedule_for(request).passes() and not register.has_squeezed(request)
      for theirs in approved[..index].flat_map(other => other.reservations()) {
        expect not request.reservations()
          .any(ours => ours.services == theirs.services and ours.span.overlaps(theirs.span))
      }
    }
  }
}

test "the register agrees with a model, as requests and freezes come and go" (seed: u64) {
  for turn in history(seed, at(23, 30)) {
    (register, model) = (turn.register, turn.model)
    expect turn.is_accepted == turn.is_fair and register.inconsistency() is none
    expect register.calendar == model.calendar
    expect register.requests.map(request => request.plan) == model.entries.map(entry => entry.plan)
    for index, request in register.requests {
      (schedule, verdict) = (register.schedule_for(request), model.verdict(index))
      expect schedule.passes() == (verdict is "PASSES" | "CHANGED")
      if not schedule.passes() { continue }
      expect schedule.edges() == model.room(index).map(span => (span.start, span.end))
      expect register.has_squeezed(request) == (verdict == "CHANGED")
    }
  }
}

test "an approved request is never given more time later, nor less by another's approval" (
  seed: u64,
) {
  var at_approval = Map<Number, List<(Instant, Instant)>>(), before = Register.new()
  for turn in history(seed, at(23, 30)) {
    approved = if turn.is_accepted and turn.change is :act(seen, :approve(_)) {
      seen.number
    } else {
      0
    }

    for request in turn.register.requests.filter(request => request.status is :approved(_)) {
      edges = turn.register.schedule_for(request).edges()
      earlier = before.schedule_for(before.requests[request.number - 1]).edges()
      if approved > 0 { expect edges == earlier }
      if request.number == approved { at_approval[approved] = earlier }
      for position, (not_before, limit) in at_approval[request.number] {
        expect edges[position].0 >= not_before and edges[position].1 <= limit
      }
    }

    before = turn.register
  }
}

test "drawn histories have squeezed requests, and ones fitted around others or a lifted freeze" {
  var squeezed = 0, around_work = 0, around_lifted = 0
  for seed in 0..20 {
    for turn in history(u64(seed), at(23, 30)) {
      for request in turn.register.requests {
        :approved(kept) = request.status else continue
        if turn.register.has_squeezed(request) { squeezed += 1 }
        for booking in kept.around {
          if booking.kind is :approved_work {
            around_work += 1
          } else if not turn.register.calendar.has(booking) {
            around_lifted += 1
          }
        }
      }
    }
  }

  expect squeezed >= 20 and around_work >= 20 and around_lifted >= 20
}

test "drawn histories have renames that are refused, and ones that squeeze an approved request" {
  var accepted = 0, refused = 0, squeezing = 0
  for seed in 0..200 {
    var before = Register.new()
    for turn in history(u64(seed), at(23, 30)) {
      if turn.change is :rename(_, _) {
        if turn.is_accepted { accepted += 1 } else { refused += 1 }
        squeezing += turn.register.requests.count(
          request => turn.register.has_squeezed(request) and not before.has_squeezed(request)
        )
      }

      before = turn.register
    }
  }

  expect accepted >= 20 and refused >= 20 and squeezing >= 5
}
