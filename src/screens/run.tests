// These tests run the demo's change, on the night of Saturday 6 February 2027.
import clock { FakeClock }
import io
import ../record { Event }
import ../samples { at, freeze, team_disk }
import ../users { User, colleague_saves, down, escape, saved_request, user_with_demo, words_of }

with Fs, Disk, FileInfo, FileControl = team_disk(), Clock = FakeClock { ms: 0, frozen: true }

fn night(hour: Int, minute: Int = 0) -> Instant { at(hour, minute) + 28 * 24 * 60 }

// The screen's words, as one line with no borders.
fn User.sees(edit self, keys: Str = "") -> Text { words_of(@press(keys).replace("│", " ")) }

// Waits until the last second of this minute, and then presses the keys.
fn User.at(edit self, hour: Int, minute: Int, keys: Str = "") -> Text {
  Clock.ms = (night(hour, minute) * 60 + 59) * 1000
  @wait_for_refresh()
  @sees(keys)
}

fn on_run_screen(size: (Int, Int) = (80, 24)) -> User {
  var user = user_with_demo(size)
  _ = user.at(21, 0, "\rsvaCy\r{escape}g")
  user
}

fn colleague_records(events: [(Event, Instant)]) {
  for (event, time) in events { colleague_saves(:record(saved_request(), event, time)) }
}

const as_planned: List<(Event, Instant)> = [
  (:begin, night(22)),
  (:pass, night(22, 25)),
  (:begin, night(22, 25)),
  (:pass, night(22, 55)),
  (:begin, night(22, 55)),
  (:pass, night(23, 55)),
  (:begin, night(23, 55)),
]

test "a draft or a submitted request has no run screen" {
  var user = user_with_demo()
  expect user.sees(each("\rg", "\rsg")).contains("Only an approved request can be run.")
  expect user.app.screen == :request(1)
}

test "the run screen follows the clock and a colleague's record" {
  var user = on_run_screen()
  expect user.at(21, 59).contains("Sat 6 Feb 2027 21:59 GMT approved by Cy WAIT")
  colleague_records(as_planned[..3])
  screen = user.at(22, 30)
  expect screen.contains("22:30 GMT running, approved by Cy CHECK by Sun 01:50.")
  expect screen.contains("Check The snapshot mounts (5m)")
  expect screen.contains("Step 1 Began Sat 22:00 Passed Sat 22:25 Step 2 Began Sat 22:25")
}

test "a request that's withdrawn under its run screen gets no instruction" {
  var user = on_run_screen()
  colleague_saves(:act(saved_request(), :withdraw))
  screen = user.at(22, 0)
  expect screen.contains("Someone has withdrawn this request.") and not screen.contains("GO")
}

test "while the register is missing, the run screen says so, and can't be opened again" {
  var user = on_run_screen()
  io.rename("team/register.json", "away.json")
  expect user.at(22, 0).contains("The register is missing")
  _ = user.press("{escape}g")
  expect user.app.screen == :request(1)
}

test "from 12 rows up, each instruction shows, however long the message under it" {
  var user = on_run_screen(each((80, 12), (50, 12), (80, 16)))
  (count, hour, minute, expected) = each(
    (0, 21, 59, "WAIT until Sat 22:00. For the window to open"),
    (0, 22, 0, "GO by Sat 22:15, to finish. Next Step 1"),
    (0, 23, 51, "CALL OFF the change. Why Step 3's last start"),
    (4, 23, 11, "BEHIND by 1m"),
    (7, 0, 35, "CHECK by Sun 00:35."),
    (7, 0, 36, "BACK OUT by Sun 00:35. We're 1m late. Why Step 4"),
  )
  colleague_records(as_planned[..count])
  _ = user.at(hour, minute)
  user.app.notice = Line { text: "Can't save: {"a/long/path/".repeat(60)}" }
  expect user.sees().contains(expected)
}

test "a new instruction shows from its top, though the last one was scrolled" {
  var user = on_run_screen((80, 12))
  colleague_records(as_planned)
  expect user.at(0, 0, down.repeat(9)).contains("Step 4 Began Sat 23:55")
  colleague_records([(:back_out("No payment settles"), night(0))])
  screen = user.at(0, 0)
  for expected in ["limit, Sun 02:00", "Step 4 Undo: Redeploy release 6", "Step 1 Undo: Reopen"] {
    expect screen.contains(expected)
  }
}
