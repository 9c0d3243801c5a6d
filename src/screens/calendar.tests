// These tests have several people work on calendar entries that are identical.
import io
import random
import ../samples { at, freeze, team_disk }
import ../storage
import ../users {
  User, colleague_saves, copy_demo, down, erase, escape, home, new_freeze, save, user_with_demo,
}

with Fs, Disk, FileInfo, FileControl = team_disk()

const refused = "Someone else has just changed this"
const third_row = "c{down}{down}"

fn saved_entries() -> List<Booking> { storage.load("team").calendar }

// Adds a copy of "Overnight settlement" to the demo, and returns the two entries that it had.
fn duplicate_settlement() -> List<Booking> {
  copy_demo()
  entries = saved_entries()
  colleague_saves(:add_booking(entries[0]))
  entries
}

test "of two people who delete the same duplicate, the second is refused, and can start afresh" {
  entries = duplicate_settlement()
  var ann = User.new(), bo = User.new()
  _ = bo.press("{third_row}d")
  _ = ann.press("{third_row}dy")
  if each(false, true) { bo.wait_for_refresh() }
  expect bo.press("y").contains(refused) and saved_entries() == entries
  expect ann.press("{escape}\r").contains("with 15m to spare")

  _ = bo.press("{home}dy")
  expect saved_entries() == [entries[1]]
}

test "editing a duplicate that a colleague has deleted doesn't overwrite the other" {
  entries = duplicate_settlement()
  var ann = User.new(), bo = User.new()
  _ = ann.press("{third_row}\r\t\t\t\t{erase}cards")
  _ = bo.press("{third_row}dy")
  expect ann.press(save).contains(refused) and saved_entries() == entries
}

test "an entry that's deleted and added again isn't the one that I chose" {
  entries = duplicate_settlement()
  var ann = User.new(), bo = User.new()
  _ = bo.press("{third_row}d")
  _ = ann.press("{third_row}dy")
  colleague_saves(:add_booking(entries[0]))
  expect bo.press("y").contains(refused) and saved_entries().size == 3
}

test "one person deletes each copy in turn" {
  entries = duplicate_settlement()
  var user = User.new()
  _ = user.press("{third_row}dy{home}dy")
  expect saved_entries() == [entries[1]]
}

// The test tells entries apart by the move that last saved each.
data Tagged { tag: Size, booking: Booking }

// What someone has opened a question or a form about. With no replacement, it's to be deleted.
data Intent { chosen: Tagged, copies: List<Tagged>, replacement: Booking? }

test "an entry is lost or altered by just the person who chose it, if no copy has changed" (
  seed: u64,
) {
  set_time_limit(120s)
  var rng = random.new(seed), entries = List<Tagged>()
  var users = [User.new(), User.new(), User.new()], intents = Map<Size, Intent>()
  for edit user in users { _ = user.press("c") }

  for tag in 0..30 {
    who = rng.below(3)
    edit user = users[who]
    booking = freeze(at(1), at(5), if rng.below(2) == 0 { ["ledger"] } else { ["cards"] })
    if intents.swap_remove(who) is some(intent) {
      if rng.below(2) == 0 { user.wait_for_refresh() }
      screen = user.press(if intent.replacement is none { "y" } else { save })
      _ = user.press("y{escape}c")  // This confirms a new service, or leaves a refused form.

      is_fair = intent.copies.all(seen => entries.has(seen))
      expect screen.contains(refused) == not is_fair
      if is_fair and entries.find(intent.chosen) is some(row) {
        entries.remove(row)
        if intent.replacement is some(edited) {
          entries.insert(row, Tagged { tag, booking: edited })
        }
      }
    } else if entries.size < 3 or rng.below(3) == 0 {
      colleague_saves(:add_booking(booking))
      entries.push(Tagged { tag, booking })
    } else {
      (row, is_edit) = (rng.below(entries.size), rng.below(2) == 0)
      user.wait_for_refresh()
      _ = user.press("{home}{down.repeat(row)}")
      _ = user.press(if is_edit { "\r\t\t\t\t{erase}{booking.services[0]}" } else { "d" })
      intents[who] = Intent {
        chosen: entries[row],
        copies: entries.filter(entry => entry.booking == entries[row].booking),
        replacement: if is_edit { booking } else { none },
      }
    }

    expect saved_entries() == entries.map(entry => entry.booking)
  }
}

test "an entry that I edit into a copy of an earlier one stays selected" {
  entries = duplicate_settlement()
  var user = User.new()
  _ = user.press("{third_row}\r\t\t\t\t{erase}cards\r\r\t\t\t\t{erase}ledger\rdy")
  expect saved_entries() == entries
}

test "saving an entry's form with nothing retyped refuses a colleague's deletion" {
  var ann = user_with_demo(), bo = User.new()
  entries = saved_entries()
  expect ann.sees("cd").contains("Delete Overnight settlement")
  _ = bo.press("c\r{save}")
  expect ann.press("y").contains(refused) and saved_entries() == entries

  _ = ann.press("dy")
  expect saved_entries().map(entry => entry.title) == ["Card switch patching"]
}

test "the file's history has each edit and deletion, but no addition or rename" {
  var user = user_with_demo()
  _ = user.press("{new_freeze("ledger", "2027-02-08 01:00", "2027-02-08 02:00")}\r")
  expect user.press("{escape}rcards\rledger\r").contains("Renamed")
  expect not io.read_text("team/register.json").contains("calendar_history")

  _ = user.press("c\r{save}{home}dy")
  unspaced = io.read_text("team/register.json").words().list().join("")
  expect unspaced.contains(`"calendar_history":[{"edited":2},{"deleted":0}]`)
}

test "my entry stays selected when a colleague renames its service, or retitles it" {
  (keys, title, service): (Text, Str, Str) = each(
    ("rcards\rledger\r", "Card switch patching", "ledger"),
    ("c{down}\r run{save}", "Card switch patching run", "cards"),
  )
  var ann = user_with_demo(), bo = User.new()
  _ = ann.press("c{down}")
  _ = bo.press(keys)
  ann.wait_for_refresh()
  question = ann.sees("d")
  expect question.contains("Delete {title}, Sat")
  expect question.contains("on the service \"{service}\"?")
}
