// These tests run the demo's change, on the night of Saturday 6 February 2027.
import clock { FakeClock }
import io
import ../plan { Plan, Procedure, Span, Step }
import ../record { Event }
import ../samples { freeze, night, replay_by, step, team_disk }
import ../storage
import ../users { User, colleague_saves, down, erase, escape, save, saved_request, user_with_demo }

with Fs, Disk, FileInfo, FileControl = team_disk(), Clock = FakeClock { ms: 0, frozen: true }

// Waits until the last second of this minute, and then presses the keys.
fn User.at(edit self, hour: Int, minute: Int, keys: Str = "") -> Text {
  Clock.ms = (night(hour, minute) * 60 + 59) * 1000
  @wait_for_refresh()
  @sees(keys)
}

fn on_run_screen(size: (Int, Int) = (80, 24)) -> User {
  var user = user_with_demo(size)
  _ = user.at(21, 0, "\rsvaCy\r{escape}g")
  user
}

fn colleague_records(events: [(Event, Instant)]) {
  var register = storage.load("team")
  replay_by(edit register, 1, events, (edit saved, change) => saved = storage.save("team", change))
}

const as_planned: List<(Event, Instant)> = [
  (:begin, night(22)),
  (:pass, night(22, 25)),
  (:begin, night(22, 25)),
  (:pass, night(22, 55)),
  (:begin, night(22, 55)),
  (:pass, night(23, 55)),
  (:begin, night(23, 55)),
]

test "a draft or a submitted request has no run screen" {
  var user = user_with_demo()
  expect user.sees(each("\rg", "\rsg")).contains("Only an approved request can be run.")
  expect user.app.screen == :request(1)
}

test "the run screen follows the clock and a colleague's record" {
  var user = on_run_screen()
  expect user.at(21, 59).contains("Sat 6 Feb 2027 21:59 GMT approved by Cy WAIT")
  colleague_records(as_planned[..3])
  screen = user.at(22, 30)
  expect screen.contains("22:30 GMT running, approved by Cy CHECK by Sat 23:50.")
  expect screen.contains("Check The snapshot mounts (5m)")
  expect screen.contains("Step 1 Began Sat 22:00 Passed Sat 22:25 Step 2 Began Sat 22:25")
}

test "a request that's withdrawn under its run screen gets no instruction" {
  var user = on_run_screen()
  colleague_saves(:act(saved_request(), :withdraw))
  screen = user.at(22, 0)
  expect screen.contains("Someone has withdrawn this request.") and not screen.contains("GO")
}

test "while the register is missing, the run screen says so, and can't be opened again" {
  var user = on_run_screen()
  io.rename("team/register.json", "away.json")
  expect user.at(22, 0).contains("The register is missing")
  _ = user.press("{escape}g")
  expect user.app.screen == :request(1)
}

test "from 12 rows up, each instruction shows, however long the message under it" {
  var user = on_run_screen(each((80, 12), (50, 12), (80, 16)))
  (count, hour, minute, expected) = each(
    (0, 21, 59, "WAIT until Sat 22:00. For the window to open"),
    (0, 22, 0, "GO by Sat 22:15, to finish. Next Step 1"),
    (0, 23, 51, "CALL OFF the change. Why Step 3's last start"),
    (4, 23, 11, "BEHIND by 1m"),
    (7, 0, 35, "CHECK by Sun 00:35."),
    (7, 0, 36, "BACK OUT by Sun 00:35. We're 1m late. Why Step 4"),
  )
  colleague_records(as_planned[..count])
  _ = user.at(hour, minute)
  user.app.notice = Line { text: "Can't save: {"a/long/path/".repeat(60)}" }
  expect user.sees().contains(expected)
}

test "a new instruction shows from its top, though the last one was scrolled" {
  var user = on_run_screen((80, 12))
  colleague_records(as_planned)
  expect user.at(0, 0, down.repeat(9)).contains("Step 4 Began Sat 23:55")
  colleague_records([(:back_out("No payment settles"), night(0))])
  screen = user.at(0, 0)
  for expected in ["limit, Sun 02:00", "Step 4 Undo: Redeploy release 6", "Step 1 Undo: Reopen"] {
    expect screen.contains(expected)
  }
}

const refused = "No step can begin now."

test "left open, it says WAIT, GO, BEHIND and CALL OFF, and b is judged at its answer" {
  var user = on_run_screen()
  early = user.at(21, 59, "b")
  expect early.contains("WAIT until Sat 22:00") and early.contains(refused)
  for minute in [0, 15] { expect user.at(22, minute).contains("GO by Sat 22:15") }
  expect user.at(22, 16).contains("BEHIND by 1m")
  expect user.at(23, 50).contains("BEHIND by 1h35m")

  expect user.sees("b").contains("Begin step 1, Drain the payment queue?")
  late = user.at(23, 51, "y")
  expect late.contains("CALL OFF the change. Why Step 3's last start has passed.")
  expect late.contains(refused) and saved_request().status is :approved(_)

  expect user.sees("{escape}uyg").contains("Only an approved request can be run.")
  expect saved_request().status is :draft
}

fn add_small_plan(start: Instant, end: Instant, take only: Step = step("payments", 10, 5)) {
  window = Span { start, end }
  colleague_saves(:add_request(Plan { title: "Patch", engineer: "Bo", window, steps: [only] }))
}

fn approve_small_plan() {
  expect newcomer_sees("{down}\rsvaCy\r").contains("approved by Cy")
}

// What someone who has just started the program sees after these keys.
fn newcomer_sees(keys: Str = "") -> Text {
  var newcomer = User.new()
  newcomer.sees(keys)
}

test "a change that's done frees its services from that minute, and stays ON TIME" {
  var user = on_run_screen()
  add_small_plan(night(0, 20), night(1))
  add_small_plan(night(0, 19), night(1))
  expect user.at(22, 0, "by").contains("running, approved by Cy CHECK by Sat 23:50")
  expect user.sees("{escape}u").contains("can't be withdrawn")
  _ = user.press("yg")
  for (hour, minute) in [(22, 25), (22, 55), (23, 55)] { _ = user.at(hour, minute, "pyby") }
  expect newcomer_sees().contains("00:20 draft FAILS")

  expect user.at(0, 20, "py").contains("done, approved by Cy ON TIME")
  expect newcomer_sees().contains("done ON TIME") and newcomer_sees().contains("00:19 draft FAILS")
  expect newcomer_sees("{down}\r").contains("PASSES Any one failed step can be recovered, with 20m")

  _ = user.press("{escape}rx")
  sheet = io.read_text("team/CR-1-run-sheet.txt")
  expect sheet.contains("DO NOT RUN")
  times = ["Sat 22:00", "Sat 22:25", "Sat 22:55", "Sat 23:55", "Sun 00:20"]
  for done in 0..4 {
    expect sheet.contains("Began {times[done]}   Checked {times[done + 1]}   [x] Pass")
  }

  approve_small_plan()
  colleague_saves(:add_booking(freeze(night(18), night(8))))
  expect newcomer_sees().contains("done ON TIME")
}

const audit = freeze(night(1, 30), night(2), ["ledger"])

test "work that's ahead waits for a booking, and goes by its deadlines though the plan fails" {
  var user = on_run_screen()
  _ = user.at(22, 0, "by")
  for minute in [10, 20] { _ = user.at(22, minute, "pyby") }
  expect user.at(22, 50, "py")
    .contains(`WAIT until Sat 23:00. For the approved work "Card switch patching"`)
  expect user.at(23, 0).contains("GO by Sun 00:10")

  colleague_saves(:add_booking(audit))
  expect newcomer_sees().contains("running FAILS")
  expect user.at(23, 0).contains("GO by Sat 23:40")
  expect user.at(23, 41).contains("BACK OUT by Sun 00:20")
}

test "a freeze that fails the plan before it begins calls it off, even under the question" {
  var user = on_run_screen()
  _ = user.at(22, 0, "b")
  colleague_saves(:add_booking(audit))
  screen = user.sees("y")
  expect screen.contains("CALL OFF the change. Why The plan fails.") and screen.contains(refused)
}

test "backing out needs a reason, lists the steps last first, and is judged by its limit" {
  var user = on_run_screen()
  colleague_records(as_planned[..5])
  expect user.at(0, 10).contains("CHECK by Sun 00:10")
  expect user.at(0, 11).contains("BACK OUT by Sun 00:50. Why Step 4's last start has passed.")
  expect user.at(0, 55).contains("BACK OUT by Sun 00:50. We're 5m late. Why Step 4's last start")

  expect user.sees("o \u{200b}\r").contains("Reason: it can't be blank.")
  expect user.sees("\x15Balance is out\r").contains(
    "BACKING OUT must be over by the limit, Sun 02:00. "
      + "Step 3 Recover: Restore the snapshot, and reconcile (1h) "
      + "Step 2 Undo: Nothing to undo (0m) Step 1 Undo: Reopen the queue (10m) Record"
  )
  expect user.sees("p").contains("No step is waiting") and user.sees("b").contains(refused)

  (minute, outcome) = each((0, "ON TIME"), (5, "OVERRAN by 5m"))
  expect user.at(2, minute, "ey").contains("backed out, approved by Cy {outcome}")
  expect newcomer_sees().contains("backed out {outcome[..7]}")
  for keys in ["\r", "\rv", "\rr"] { expect newcomer_sees(keys).contains(outcome) }
  expect newcomer_sees("\rg")
    .contains("Began Sun 00:55 Ended Sun 02:0{minute} Reason Balance is out")
}

test "a step that's past its \"decide by\" is a second reason, under a missed last start" {
  var user = on_run_screen()
  _ = user.at(22, 0, "by")
  _ = user.at(22, 25, "pyby")
  missed = "Why Step 3's last start has passed. It was Sat 23:50"
  in_time = user.at(1, 50)
  expect in_time.contains("BACK OUT by Sun 01:50. {missed}") and in_time.count("Why") == 1

  late = user.at(1, 51)
  expect late.contains("BACK OUT by Sun 01:50. We're 1m late. {missed}") and late.count("Why") == 2
  expect late.contains(`Why Step 2 is past its "decide by"`)
}

test "once a request has ended, its review page lists only the bookings that counted" {
  var user = user_with_demo()
  colleague_saves(:add_booking(freeze(night(23), night(23, 30), ["atm"])))
  heading = "On other services, and so not counted"
  uncounted = "Settlement: Sat 23:00 to Sat 23:30"
  expect user.at(22, 0, "\rsvaCy\r").contains("{heading} Freeze {uncounted}")

  review = user.at(22, 0, "{escape}gbyoStuck\rey{escape}v")
  expect review.contains("ON TIME") and review.contains("Step 1: Drain the payment queue")
  expect not review.contains(heading) and not review.contains(uncounted)
  expect review.contains("Overnight settlement") and review.contains("Card switch patching")
}

test "a freeze between a step's early start and its planned one brings its deadline forward" {
  var user = on_run_screen()
  _ = user.at(22, 0, "by")
  _ = user.at(22, 10, "pyby")
  colleague_saves(:add_booking(freeze(night(22, 22), night(22, 25), ["ledger"])))
  expect user.at(22, 11).contains("BACK OUT by Sat 22:12. Why")
  expect user.sees(escape).contains("Snapshot the ledger Sat 22:25 Sat 21:42 Sat 22:12")
}

test "a new freeze over a later step's planned start isn't waited for, though there's time" {
  var user = on_run_screen()
  (count, expected) = each((0, "CALL OFF the change."), (2, "BACK OUT by Sun 03:50."))
  colleague_records(as_planned[..count])
  colleague_saves(:add_booking(freeze(night(22, 20), night(22, 30), ["ledger"])))
  expect user.at(22, 25).contains(expected)
}

test "an overrun counts from a new freeze's start, even if the work began after that" {
  var user = on_run_screen()
  _ = user.at(22, 0, "by")
  colleague_saves(:add_booking(freeze(night(20), night(23), ["payments"])))
  expect user.at(22, 10, "oFrozen\rey")
    .contains("OVERRAN by 2h10m. It ended Sat 22:10, and its limit was Sat 20:00.")
}

test "a request waits for one that's still running after its window" {
  var ann = on_run_screen()
  add_small_plan(night(4), night(5))
  approve_small_plan()
  _ = ann.at(22, 0, "by")

  var bo = User.new()
  expect bo.at(4, 0, "{down}\r").contains("PASSES")
  screen = bo.sees("gb")
  expect screen.contains("WAIT for CR-1") and screen.contains(refused)

  _ = ann.at(4, 0, "oOut of time\r")
  expect ann.at(4, 5, "ey").contains("OVERRAN by 5m")
  expect bo.at(4, 5).contains("GO by Sun 04:40")
}

test "a request that waits for its window and for another run names both, the window first" {
  var ann = on_run_screen(), bo = User.new()
  patch = Step { ..step("payments", 10, 1), check: Procedure { text: "Probe", minutes: 1 } }
  add_small_plan(night(20), night(21), patch)
  approve_small_plan()
  _ = bo.at(20, 0)
  expect bo.at(20, 0, "{down}\rgby").contains("Step 1 Began Sat 20:00")

  expect ann.at(21, 59).contains(
    "WAIT until Sat 22:00, and for CR-2. "
      + "For the window to open For CR-2 Patch to end, as it shares a service Next"
  )
  expect ann.at(22, 0).contains("WAIT for CR-2. For CR-2")
}

test "the second of two answers is refused, and a clock that's set back doesn't reorder the record" {
  var ann = on_run_screen(), bo = User.new()
  _ = ann.at(22, 0, "byp")
  _ = bo.at(22, 0, "\rgp")
  _ = ann.at(22, 25, "yby")
  expect bo.at(22, 25, "y").contains("Someone else has just changed this.")
  expect bo.sees().contains("Under way Step 2")

  expect bo.at(22, 20, "py").contains("22:25 UTC (the clock says Sat 22:20)")
  expect saved_request().status.record().passed == [night(22, 25), night(22, 25)]
}

test "a check that passes after its time to decide is ON TIME if it's within the limit" {
  var user = on_run_screen()
  colleague_records(as_planned)
  expect user.at(0, 35).contains("CHECK by Sun 00:35")
  expect user.at(0, 36).contains("BACK OUT by Sun 00:35. We're 1m late.")
  expect user.at(0, 40, "py")
    .contains("done, approved by Cy ON TIME It ended Sun 00:40, and its limit was Sun 02:00.")

  ended = saved_request()
  _ = user.press("bypyoAgain\rey")
  expect saved_request() == ended
}

test "backing out is timed when its reason is given, and refused if a colleague recorded first" {
  var user = on_run_screen()
  _ = user.at(22, 0, "byoQueue is stuck")
  colleague_records([(:pass, night(22, 5))])
  for _ in 0..2 {
    expect user.at(22, 6, "\r").contains("Someone else has just changed this.")
  }

  _ = user.press("{escape}oQueue is stuck")
  expect user.at(22, 8, "\r").contains("Backing out Began Sat 22:08 Reason Queue is stuck")
}

test "nothing is recorded on a no, or when the save fails" {
  var user = on_run_screen()
  expect user.at(22, 0, "bnb{escape}").contains("Nothing has begun.")
  Fs.free_bytes = 0
  screen = user.sees("by")
  expect screen.contains("Can't save") and screen.contains("Nothing has begun.")
  Fs.free_bytes = 1 << 20
  expect user.at(22, 1, "by").contains("Step 1 Began Sat 22:01")
}

// Edits "Card switch patching" to end at this time on Saturday, and approves the request.
fn with_cards_booked_until(time: Str, step_3_services: Str = "ledger") -> User {
  var user = user_with_demo()
  _ = user.press("c{down}\r\t\t\t{erase}2027-02-06 {time}{save}{escape}")
  _ = user.press("\r{down}{down}\r\t\t{erase}{step_3_services}{save}")
  _ = user.at(21, 0, "svaCy\r{escape}g")
  user
}

// What the exported run sheet has beside each "To finish".
fn times_to_finish() -> List<Text> {
  _ = newcomer_sees("\rrx")
  sheet = io.read_text("team/CR-1-run-sheet.txt")
  sheet.lines().filter_map(line => Text(try line.strip_prefix("  To finish   ")))
}

const no_time = "No start would finish, allowing for the waits."

test "it says BACK OUT as soon as a later step's \"not before\" is after its last start" {
  var user = with_cards_booked_until("23:50")
  for (minute, keys) in [(0, "by"), (10, "pyby"), (30, each("py", ""))] {
    _ = user.at(22, minute, keys)
  }

  (frozen, decide_by, last_start) = each((30, "01:20", "23:40"), (39, "01:29", "23:49"))
  colleague_saves(:add_booking(freeze(night(1, frozen), night(2), ["ledger"])))
  screen = user.at(22, 30, "b")
  expect screen.contains(refused)
    and screen.contains(
      "BACK OUT by Sun {decide_by}. "
        + "Why Step 4 can't begin before Sat 23:50, and its last start is Sat {last_start}"
    )
  expect times_to_finish() == [no_time, no_time, no_time, no_time]
}

test "a later step that can begin on just one minute can still finish" {
  var user = with_cards_booked_until("23:50")
  for (minute, keys) in [(0, "by"), (10, "pyby"), (30, "py")] { _ = user.at(22, minute, keys) }
  colleague_saves(:add_booking(freeze(night(1, 40), night(2), ["ledger"])))
  expect user.at(22, 30).contains("GO by Sat 22:50, to finish.")
  expect times_to_finish()[2].starts_with("Begin by Sat 22:50")
}

test "a last start that has passed is named before a step that can never begin" {
  var user = with_cards_booked_until("23:50")
  colleague_records(as_planned[..4])
  colleague_saves(:add_booking(audit))
  (before, after) = user.at(23, 21).cut_text("Why Step 4 can't begin before Sat 23:50")
  expect before.contains("Why Step 3's last start has passed.") and after is not none
}

test "it says BEHIND if a later step has to wait until after its \"to finish\"" {
  var user = with_cards_booked_until("22:55", "ledger, cards")
  _ = user.at(22, 0, "by")
  _ = user.at(22, 10, "py")
  colleague_saves(:add_booking(freeze(night(1, 40), night(2), ["ledger"])))
  for (minute, behind) in [(10, 5), (25, 5), (27, 7)] {
    expect user.at(22, minute).contains("BEHIND by {behind}m,")
  }

  expect user.sees()
    .contains("Step 3 can't begin before Sat 22:55, and would have to by Sat 22:50.")
  expect times_to_finish() == [no_time, no_time, no_time]
  expect user.sees("by").contains("Step 2 Began Sat 22:27")
}

test "BEHIND names the step whose wait is worst, and the earlier one in a tie" {
  (atm_free, why) = each(
    (25, "Step 2 can't begin before Sat 22:25, and would have to by Sat 22:20."),
    (24, "Step 3 can't begin before Sat 22:55, and would have to by Sat 22:50."),
  )
  var user = user_with_demo()
  colleague_saves(:add_booking(freeze(night(20), night(22, atm_free), ["atm"])))
  _ = user.press("c{down}\r\t\t\t{erase}2027-02-06 22:55{save}{escape}\r")
  for services in ["ledger, atm", "ledger, cards"] {
    _ = user.press("{down}\r\t\t{erase}{services}{save}")
  }

  _ = user.at(22, 0, "svaCy\r{escape}gby")
  _ = user.at(22, 10, "py")
  colleague_saves(:add_booking(freeze(night(1, 40), night(2), ["ledger"])))
  screen = user.at(22, 25)
  expect screen.contains("BEHIND by 5m,") and screen.contains(why)
}

test "CHECK gives a later step's last start, if that comes before its own time to decide" {
  var user = on_run_screen()
  expect user.at(22, 0, "by").contains("CHECK by Sat 23:50.")
  expect user.at(23, 50).contains("CHECK by Sat 23:50.")
  expect user.at(23, 51).contains("BACK OUT by Sun 03:50.")
}

test "in a run that keeps to the plan, each CHECK gives the earliest deadline that's left" {
  var user = on_run_screen()
  _ = user.at(22, 0, "by")
  expect user.at(22, 25, "pyby").contains("CHECK by Sat 23:50.")
  expect user.at(22, 55, "pyby").contains("CHECK by Sun 00:10.")
  expect user.at(23, 55, "pyby").contains("CHECK by Sun 00:35.")
}

test "after a fast clock is put right, a step waits for the clock itself" {
  var user = on_run_screen()
  _ = user.at(22, 0, "bypybypyby")
  _ = user.at(23, 10, "py")
  for (hour, minute) in [(22, 10), (21, 0), (22, 59)] {
    screen = user.at(hour, minute, "b")
    expect screen.contains(`WAIT until Sat 23:00. For the approved work "Card switch patching"`)
    expect screen.contains(refused)
  }

  expect user.at(23, 0).contains("GO by Sun 00:10, to finish.")
  expect user.sees("by").contains("Step 4 Began Sat 23:10")
}

test "the clock has to reach the window's opening, but a record's time still misses a deadline" {
  var user = on_run_screen()
  _ = user.at(22, 0, "by")
  waiting = "WAIT until Sat 22:00. For the window to open"
  (hour, minute, expected) = each((22, 5, waiting), (23, 50, waiting), (23, 51, "BACK OUT"))
  _ = user.at(hour, minute, "py")
  expect user.at(21, 59).contains(expected)
}

type FewMoves = List<(Bool, u8, i8)> where it.size <= 20

test "whatever two people press, on any screen size and as the clock jumps, no record is lost" (
  moves: FewMoves,
  columns: u8,
  rows: u8,
) {
  set_time_limit(120s)
  var users = [on_run_screen(), User.new((Int(columns), Int(rows) % 30))]
  _ = users[0].at(22, 0, "by")
  _ = users[1].press("\rg")
  keys = ["b", "p", "e", "y", "by", "py", "ey", "oStuck\r", "{escape}uyg"]
  for (is_first, choice, minutes) in moves {
    was = saved_request().status.record()
    Clock.ms += Int(minutes) * 1m.ms()
    _ = users[if is_first { 0 } else { 1 }].press(keys[choice % keys.size])
    now = saved_request().status.record()
    expect now.began.first_items(was.began.size) == was.began
    expect now.passed.first_items(was.passed.size) == was.passed
    if was.backing_out is some(out) { expect now.backing_out?.began == out.began }
  }
}
