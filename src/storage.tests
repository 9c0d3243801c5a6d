import sim
import tasks
import ./plan { Booking, Instant, Plan, Span }
import ./record { Event }
import ./refusal { Refusal }
import ./samples {
  approval, at, demo, freeze, irreversible, on_time, overnight, release, rename, replay_by,
  services_in, step, team_disk,
}

with Fs, Disk, FileInfo, FileControl = team_disk()

fn save_confirmed(change: Change) -> Register { save("team", change, services_in(change)) }

fn submit_release() -> Register {
  added = save_confirmed(:add_request(release()))
  save("team", :act(added.requests[added.requests.size - 1], :submit))
}

fn approve_release() -> Register { save("team", approval(submit_release(), 1)) }

test "a new folder has no register until one is started, and then it's empty" {
  expect load("new") fails Missing {}
  expect save("new", :add_request(release())) fails Missing {}
  expect not io.exists("new")
  expect start("new") == Register.new() and load("new") == Register.new()
}

test "starting a register leaves one that's there as it is, even if it's damaged" {
  saved = approve_release()
  expect start("team") == saved and load("team") == saved

  io.save("team/register.json", each("", "shopping list"))
  damaged = io.read_text("team/register.json")
  expect start("team") fails Damaged { .. }
  expect io.read_text("team/register.json") == damaged
}

test "when three people start a register at once, none loses what they save in it" {
  _ = simulate(only: [], () => tasks.map_index(3, index => {
    _ = start("new")
    save("new", :add_booking(freeze(at(index), at(5))))
  }))

  expect load("new").calendar.size == 3
}

test "a power cut leaves a new register whole or absent" {
  Disk.power_loss_after = each(0..14)
  was_started = (start("new") == Register.new()) catch io.Error(_) { false }
  Disk.restart(each(0..10))
  expect (load("new") == Register.new()) catch Missing(_) { not was_started }
}

test "what's saved is read back" {
  _ = save("team", :add_booking(freeze(at(1, 30), at(5))))
  _ = approve_release()
  saved = save_confirmed(:add_request(overnight([irreversible("cards", 5, none)])))
  expect load("team") == saved and saved.requests.size == 2
}

test "a damaged file is reported, and left as it is" {
  _ = approve_release()
  (good, bad) = each(
    (`"calendar"`, `"calender"`),
    (`"minutes": 55`, `"minutes": -55`),
    (`"minutes": 55`, `"minutes": 555`),
    (`"ledger"`, `"Ledger"`),
    (`"next_number": 2`, `"next_number": 1`),
  )
  damaged = io.read_text("team/register.json").replace(good, bad)
  io.save("team/register.json", damaged)

  expect load("team") fails Damaged { .. }
  expect save("team", :add_request(release())) fails Damaged { .. }
  expect io.read_text("team/register.json") == damaged
}

test "a name that was saved with an invisible character is read as the one that it looks like" {
  _ = save_confirmed(:add_booking(freeze(at(3), at(5), ["ledger"])))
  saved = approve_release()
  pasted = io.read_text("team/register.json").replace(`"ledger"`, "\"ledger\u{200b}\"")
  io.save("team/register.json", pasted)
  expect load("team") == saved
}

test "a name that's only kept in an approval is no longer known" {
  lifted = freeze(at(1, 30), at(5), ["ledger", "atm"])
  _ = save_confirmed(:add_booking(lifted))
  before = save("team", :remove_booking(approve_release().choose_entry(0)))
  expect save("team", :add_booking(lifted), ["atms"]) fails Unconfirmed { .. }
  expect load("team") == before
}

test "a register whose numbers have run out refuses a new request" {
  io.make_folders("team")
  io.save("team/register.json", `{"calendar":[],"requests":[],"next_number":9223372036854775807}`)
  expect save("team", :add_request(release())) fails Refusal.out_of_numbers
}

test "two approved requests that an edit by hand has made clash no longer pass" {
  _ = approve_release()
  _ = save_confirmed(:add_request(overnight([step("atm", 10, 10)])))
  _ = save("team", :act(load("team").requests[1], :submit))
  _ = save("team", approval(load("team"), 2))
  io.save("team/register.json", io.read_text("team/register.json").replace(`"atm"`, `"ledger"`))

  edited = load("team")
  expect edited.requests.all(clashing => not edited.schedule_for(clashing).passes())
}

test "when three clashing requests are approved at once, exactly one succeeds" {
  for _ in 0..3 { _ = submit_release() }
  seen = load("team")
  outcomes = simulate(only: [], () => tasks.map_index(3, index => {
    _ = save("team", approval(seen, index + 1)) catch Refusal(:does_not_fit) { return false }
    true
  }))

  expect outcomes.count(is_approved => is_approved) == 1
  expect load("team").requests.map(saved => saved.status is :approved(_)) == outcomes
}

test "a power cut keeps all that was saved, and never half of a change" {
  before = approve_release()
  change = Change.add_booking(freeze(at(3), at(5)))
  var after = copy before
  after.apply(change)

  Disk.power_loss_after = each(0..14)
  was_saved = (save("team", change) == after) catch io.Error(_) { false }
  Disk.restart(each(0..10))
  expect load("team") == after or (not was_saved and load("team") == before)
}

test "whichever one disk call fails, a change is whole or absent, and the next one is saved" {
  before = approve_release()
  (first, next) = (freeze(at(3), at(4)), freeze(at(4), at(5)))
  most_calls = 60
  failing = each(0..=most_calls)
  Disk.failing_calls = [failing]
  was_saved = (save("team", :add_booking(first)).calendar == [first]) catch io.Error(_) { false }

  // The last fault is never reached, and so every call has had its turn.
  if failing == most_calls { expect was_saved and not Disk.failing_calls.is_empty() }
  Disk.failing_calls = []

  _ = save("team", :add_booking(next))
  Disk.restart(0)
  after = load("team")
  expect after.requests == before.requests
  expect after.calendar == [first, next] or (not was_saved and after.calendar == [next])
}

test "whatever fails while colleagues save at once, what each was told is saved is kept" {
  before = approve_release()
  entries = [freeze(at(3), at(4)), freeze(at(4), at(5)), freeze(at(5), at(6))]
  were_saved = simulate(() => tasks.map_index(3, index => {
    _ = save("team", :add_booking(entries[index])) catch io.Error(_) { return false }
    true
  }))

  Disk.restart(Sim.below(10))
  after = load("team")
  expect after.requests == before.requests
  for index, entry in entries {
    // A save that reported a failure may still have reached the disk.
    expect after.calendar.count(kept => kept == entry) == 1
      or (not were_saved[index] and not after.calendar.has(entry))
  }
}

test "when three people revise one draft at once, one succeeds and the others are told" {
  seen = save_confirmed(:add_request(release())).requests[0]
  plans = ["Ann", "Bo", "Cy"].map(name => Plan { ..release(), title: "{name}'s release" })
  were_saved = simulate(only: [], () => tasks.map_index(3, index => {
    _ = save("team", :act(seen, :revise(plans[index]))) catch Refusal(:changed_meanwhile) {
      return false
    }

    true
  }))

  expect were_saved.count(was_saved => was_saved) == 1
  expect plans.map(revised => revised == load("team").requests[0].plan) == were_saved
}

test "when three people each delete a copy of one freeze at once, only one copy goes" {
  for _ in 0..3 { _ = save("team", :add_booking(freeze(at(1), at(5)))) }
  seen = load("team")
  were_saved = simulate(only: [], () => tasks.map_index(3, row => {
    _ = save("team", :remove_booking(seen.choose_entry(row))) catch Refusal(:changed_meanwhile) {
      return false
    }

    true
  }))

  expect were_saved.count(was_saved => was_saved) == 1 and load("team").calendar.size == 2
}

fn save_and_read_back(edit saved: Register, change: Change) {
  saved = save("team", change)
  expect load("team") == saved
}

test "a record that doesn't match its plan, status or approval is reported as damage" {
  _ = save_confirmed(:add_booking(freeze(at(20), at(22, 20), ["ledger"])))
  var saved = approve_release()
  events: List<(Event, Instant)> = [
    (:begin, at(22, 1)),
    (:pass, at(22, 10)),
    (:begin, at(22, 21)),
    (:back_out("Late"), at(23)),
    (:end, at(23, 5)),
  ]
  replay_by(edit saved, 1, events, save_and_read_back)

  (good, bad): (Text, Text) =
    each(("{at(22, 1)}", "{at(21, 59)}"), ("{at(22, 21)}", "{at(22, 19)}"), ("{at(23, 5)}", "null"))
  io.save("team/register.json", io.read_text("team/register.json").replace(good, bad))
  expect load("team") fails Damaged { .. }
}

test "a power cut keeps the record, with or without its newest event" {
  count = each(0, 5)
  var before = approve_release()
  replay_by(edit before, 1, on_time[..count], save_and_read_back)
  change = Change.record(before.requests[0], on_time[count].0, on_time[count].1)
  var after = copy before
  after.apply(change)

  Disk.power_loss_after = each(0..14)
  was_saved = (save("team", change) == after) catch io.Error(_) { false }
  Disk.restart(each(0..10))
  expect load("team") == after or (not was_saved and load("team") == before)
}

test "when three people record at once, one succeeds and the others are told" {
  var saved = approve_release()
  replay_by(edit saved, 1, on_time[..1], save_and_read_back)
  seen = saved.requests[0]
  were_saved = simulate(only: [], () => tasks.map_index(3, index => {
    _ = save("team", :record(seen, :pass, at(23, index))) catch Refusal(:changed_meanwhile) {
      return false
    }

    true
  }))

  passed = load("team").requests[0].status.record().passed
  expect passed.size == 1 and [0, 1, 2].map(index => passed[0] == at(23, index)) == were_saved
}

test "when two requests begin on one service at once, by clocks that differ, only one does" {
  _ = approve_release()
  later = Plan { ..release(), window: Span { start: at(2), end: at(6) } }
  added = save("team", :add_request(later))
  seen = save("team", approval(save("team", :act(added.requests[1], :submit)), 2)).requests
  were_saved = simulate(only: [], () => tasks.map_index(2, index => {
    change = Change.record(seen[index], :begin, seen[index].plan.window.start)
    _ = save("team", change) catch Refusal(:cannot_begin) { return false }
    true
  }))

  expect were_saved.count(was_saved => was_saved) == 1
  expect load("team").requests.map(saved => saved.status.has_begun()) == were_saved
}

// Two drafts and two calendar entries, all on the ledger.
fn save_ledger_work() -> Register {
  for hour in [3, 4] {
    _ = save_confirmed(:add_request(release()))
    _ = save_confirmed(:add_booking(freeze(at(hour), at(5), ["ledger"])))
  }

  load("team")
}

test "a power cut or a failing disk never leaves half of a rename" {
  before = save_ledger_work()
  change = rename(before, "ledger", "books")
  var after = copy before
  after.apply(change)

  if each(true, false) {
    Disk.power_loss_after = each(0..14)
  } else {
    Disk.failing_calls = [each(0..40)]
  }

  was_saved = (save_confirmed(change) == after) catch io.Error(_) { false }
  Disk.failing_calls = []
  Disk.restart(each(0..10))
  expect load("team") == after or (not was_saved and load("team") == before)
}

test "of two renames and a submission at once, only one is saved, and other work is kept" {
  seen = save_ledger_work()
  changes = [
    rename(seen, "ledger", "books"),
    rename(seen, "ledger", "cards"),
    :act(seen.requests[1], :submit),
    :add_booking(freeze(at(5), at(6), ["atm"])),
  ]
  were_saved = simulate(only: [], () => tasks.map_index(changes.size, index => {
    _ = save_confirmed(changes[index]) catch e {
      expect e is Refusal(:old_name_unused | :changed_meanwhile | :plan_is_fixed(_))
      return false
    }

    true
  }))

  expect were_saved[..3].count(was_saved => was_saved) == 1 and were_saved[3]
  var expected = copy seen
  for index, change in changes {
    if were_saved[index] { expected.apply(change) }
  }

  expect load("team") == expected
}

test "any plan or calendar entry is read back as it was saved" (any_plan: Plan, entry: Booking) {
  _ = save_confirmed(:add_request(any_plan))
  _ = save_confirmed(:add_booking(entry))
  saved = load("team")
  expect saved.requests[0].plan == any_plan and saved.calendar == [entry]
}

test "the demo can be read, and its plan passes" {
  register = decode(demo)
  expect register.schedule_for(register.requests[0]).passes()
}
