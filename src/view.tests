// These tests go through every screen. Those of a single screen are beside it, in screens/.
import io
import ./samples { at, freeze, london, team_disk, words_of }
import ./storage
import ./users {
  User, add_gateway, colleague_saves, escape, new_freeze, save, user_with_demo, user_with_release,
}

with Fs, Disk, FileInfo, FileControl = team_disk()

test "the example in README.md" {
  var user = user_with_demo()
  screen = user.sees("\r")
  expect screen.contains("PASSES Any one failed step can be recovered, with 15m to spare.")
  expect screen.contains("3! Migrate the ledger schema Sat 22:55 Sat 23:50 Sun 00:50 55m")
  expect user.sees("s").contains("submitted")
  expect user.sees("vaCy\r").contains("approved by Cy")
  expect user.sees("{escape}rx").contains("Saved team/CR-1-run-sheet.txt")
  expect io.read_text("team/CR-1-run-sheet.txt").contains("To finish   Begin by Sat 22:15,")
}

test "in summer time, each form, screen and export goes by the user's own clock" {
  var user = User.new(local: london())
  window = "Sat 3 Jul 2027 22:00 BST to Sun 4 Jul 2027 02:00 BST"
  screen = user.press("nRelease 7\rAnn\r2027-07-03 22:00\r2027-07-04 02:00\r{add_gateway}yw{save}")
  expect screen.contains(window) and words_of(screen).contains("Sat 22:00 Sun 01:20 Sun 01:50")

  expect user.press("rx").contains(window)
  expect io.read_text("team/CR-1-run-sheet.txt").contains("Last start  Sun 01:20.")
  expect user.press("{escape}{escape}").contains("2027-07-03 22:00")
  expect user.press("{new_freeze("", "2027-07-04 03:00", "2027-07-04 05:00")}\r")
    .contains("2027-07-04 03:00 2027-07-04 05:00")

  var abroad = User.new()
  expect abroad.press("").contains("2027-07-03 21:00")
  expect abroad.press("c").contains("2027-07-04 02:00 2027-07-04 04:00")
}

test "no keys or clicks break a screen of any size, whatever a colleague is doing" (
  choices: List<(Bool, u8)>,
  columns: u8,
  rows: u8,
) {
  colleague_saves(:add_booking(freeze(at(1, 30), at(5))))
  var users = [user_with_release(), User.new((Int(columns), Int(rows) % 50))]
  for (is_first, choice) in choices {
    edit user = users[if is_first { 0 } else { 1 }]
    _ = user.press("")
    events = user.session.active_events()
    user.session.send_event(events[choice % events.size])
    user.session.advance(2s)
    _ = user.press("")
  }

  expect storage.load("team").inconsistency() is none
}
