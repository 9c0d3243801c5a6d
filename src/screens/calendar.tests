// These tests have several people work on calendar entries that are identical.
import ../samples { team_disk }
import ../storage
import ../users { User, colleague_saves, copy_demo, down, erase, escape, home, save }

with Fs, Disk, FileInfo, FileControl = team_disk()

const refused = "Someone else has just changed this"
const third_row = "c{down}{down}"

fn saved_entries() -> List<Booking> { storage.load("team").calendar }

// Adds a copy of "Overnight settlement" to the demo, and returns the two entries that it had.
fn duplicate_settlement() -> List<Booking> {
  copy_demo()
  entries = saved_entries()
  colleague_saves(:add_booking(entries[0]))
  entries
}

test "of two people who delete the same duplicate, the second is refused, and can start afresh" {
  entries = duplicate_settlement()
  var ann = User.new(), bo = User.new()
  _ = bo.press("{third_row}d")
  _ = ann.press("{third_row}dy")
  if each(false, true) { bo.wait_for_refresh() }
  expect bo.press("y").contains(refused) and saved_entries() == entries
  expect ann.press("{escape}\r").contains("with 15m to spare")

  _ = bo.press("{home}dy")
  expect saved_entries() == [entries[1]]
}

test "editing a duplicate that a colleague has deleted doesn't overwrite the other" {
  entries = duplicate_settlement()
  var ann = User.new(), bo = User.new()
  _ = ann.press("{third_row}\r\t\t\t\t{erase}cards")
  _ = bo.press("{third_row}dy")
  expect ann.press(save).contains(refused) and saved_entries() == entries
}

test "an entry that's deleted and added again isn't the one that I chose" {
  entries = duplicate_settlement()
  var ann = User.new(), bo = User.new()
  _ = bo.press("{third_row}d")
  _ = ann.press("{third_row}dy")
  colleague_saves(:add_booking(entries[0]))
  expect bo.press("y").contains(refused) and saved_entries().size == 3
}

test "one person deletes each copy in turn" {
  entries = duplicate_settlement()
  var user = User.new()
  _ = user.press("{third_row}dy{home}dy")
  expect saved_entries() == [entries[1]]
}
