// These tests add, edit and delete calendar entries, often as a colleague does too.
import io
import random
import ../samples { at, freeze, release, team_disk }
import ../storage
import ../users {
  User, colleague_saves, copy_demo, down, erase, escape, home, new_freeze, pasted, save,
  user_with_demo, user_with_release,
}

with Fs, Disk, FileInfo, FileControl = team_disk()

test "a freeze is added, moved and lifted, and the verdict follows it" {
  var user = user_with_release()
  _ = user.press("{escape}cnSettlement\r\r2027-01-10 01:00\r2027-01-10 05:00\rLedger\ry")
  expect storage.load("team").calendar == [freeze(at(1), at(5), ["ledger"])]
  expect user.press(escape).contains("FAILS")
  expect user.press("c\r\r\r{erase}2027-01-10 01:05{save}{escape}").contains("PASSES")
  expect user.press("cdy").contains("nothing here yet")
}

test "work that was approved elsewhere is named when it's in the way" {
  var user = user_with_release()
  expect user.press("{escape}cnPower test\r \r2027-01-10 01:00\r2027-01-10 05:00\r\r")
    .contains("Covers every service")
  expect user.press("{escape}\r").contains("but the approved work \"Power")
}

test "a freeze isn't said to cover every service while plans pass through it" {
  colleague_saves(:add_request(release()))
  var user = User.new()
  _ = user.press(new_freeze(pasted("Every service"), "2027-01-09 20:00", "2027-01-10 05:00"))
  is_said_to = user.press("\ry").contains("Covers every service")
  expect is_said_to == user.press(escape).contains("FAILS")
}

test "a freeze whose service was pasted with an invisible character still stops a plan" {
  colleague_saves(:add_request(release()))
  var user = User.new()
  _ = user.press(new_freeze(pasted("ledger\u{200b}"), "2027-01-09 20:00", "2027-01-10 05:00"))
  expect user.press("\r{escape}").contains("FAILS")
}

test "the question tells a freeze from another of the same title" {
  colleague_saves(:add_booking(freeze(at(1), at(5))))
  var user = User.new()
  expect user.press("cd").contains("Sun 10 Jan 2027 01:00")
}

const refused = "Someone else has just changed this"
const third_row = "c{down}{down}"

fn saved_entries() -> List<Booking> { storage.load("team").calendar }

// Adds a copy of "Overnight settlement" to the demo, and returns the two entries that it had.
fn duplicate_settlement() -> List<Booking> {
  copy_demo()
  entries = saved_entries()
  colleague_saves(:add_booking(entries[0]))
  entries
}

test "of two people who delete the same duplicate, the second is refused, and can start afresh" {
  entries = duplicate_settlement()
  var ann = User.new(), bo = User.new()
  _ = bo.press("{third_row}d")
  _ = ann.press("{third_row}dy")
  if each(false, true) { bo.wait_for_refresh() }
  expect bo.press("y").contains(refused) and saved_entries() == entries
  expect ann.press("{escape}\r").contains("with 15m to spare")

  _ = bo.press("{home}dy")
  expect saved_entries() == [entries[1]]
}

test "editing a duplicate that a colleague has deleted doesn't overwrite the other" {
  entries = duplicate_settlement()
  var ann = User.new(), bo = User.new()
  _ = ann.press("{third_row}\r\t\t\t\t{erase}cards")
  _ = bo.press("{third_row}dy")
  expect ann.press(save).contains(refused) and saved_entries() == entries
}

test "an entry that's deleted and added again isn't the one that I chose" {
  entries = duplicate_settlement()
  var ann = User.new(), bo = User.new()
  _ = bo.press("{third_row}d")
  _ = ann.press("{third_row}dy")
  colleague_saves(:add_booking(entries[0]))
  expect bo.press("y").contains(refused) and saved_entries().size == 3
}

test "one person deletes each copy in turn" {
  entries = duplicate_settlement()
  var user = User.new()
  _ = user.press("{third_row}dy{home}dy")
  expect saved_entries() == [entries[1]]
}

// The test tells entries apart by the move that last saved each.
data Tagged { tag: Size, booking: Booking }

// What someone has opened a question or a form about. With no replacement, it's to be deleted.
data Intent { chosen: Tagged, copies: List<Tagged>, replacement: Booking? }

test "an entry is lost or altered by just the person who chose it, if no copy has changed" (
  seed: u64,
) {
  set_time_limit(120s)
  var rng = random.new(seed), entries = List<Tagged>()
  var users = [User.new(), User.new(), User.new()], intents = Map<Size, Intent>()
  for edit user in users { _ = user.press("c") }

  for tag in 0..30 {
    who = rng.below(3)
    edit user = users[who]
    booking = freeze(at(1), at(5), if rng.below(2) == 0 { ["ledger"] } else { ["cards"] })
    if intents.swap_remove(who) is some(intent) {
      if rng.below(2) == 0 { user.wait_for_refresh() }
      screen = user.press(if intent.replacement is none { "y" } else { save })
      _ = user.press("y{escape}c")  // This confirms a new service, or leaves a refused form.

      is_fair = intent.copies.all(seen => entries.has(seen))
      expect screen.contains(refused) == not is_fair
      if is_fair and entries.find(intent.chosen) is some(row) {
        entries.remove(row)
        if intent.replacement is some(edited) {
          entries.insert(row, Tagged { tag, booking: edited })
        }
      }
    } else if entries.size < 3 or rng.below(3) == 0 {
      colleague_saves(:add_booking(booking))
      entries.push(Tagged { tag, booking })
    } else {
      (row, is_edit) = (rng.below(entries.size), rng.below(2) == 0)
      user.wait_for_refresh()
      _ = user.press("{home}{down.repeat(row)}")
      _ = user.press(if is_edit { "\r\t\t\t\t{erase}{booking.services[0]}" } else { "d" })
      intents[who] = Intent {
        chosen: entries[row],
        copies: entries.filter(entry => entry.booking == entries[row].booking),
        replacement: if is_edit { booking } else { none },
      }
    }

    expect saved_entries() == entries.map(entry => entry.booking)
  }
}

test "an entry that I edit into a copy of an earlier one stays selected" {
  entries = duplicate_settlement()
  var user = User.new()
  _ = user.press("{third_row}\r\t\t\t\t{erase}cards\r\r\t\t\t\t{erase}ledger\rdy")
  expect saved_entries() == entries
}

test "saving an entry's form with nothing retyped refuses a colleague's deletion" {
  var ann = user_with_demo(), bo = User.new()
  entries = saved_entries()
  expect ann.sees("cd").contains("Delete Overnight settlement")
  _ = bo.press("c\r{save}")
  expect ann.press("y").contains(refused) and saved_entries() == entries

  _ = ann.press("dy")
  expect saved_entries().map(entry => entry.title) == ["Card switch patching"]
}

test "the file's history has each edit and deletion, but no addition or rename" {
  var user = user_with_demo()
  _ = user.press("{new_freeze("ledger", "2027-02-08 01:00", "2027-02-08 02:00")}\r")
  expect user.press("{escape}rcards\rledger\r").contains("Renamed")
  expect not io.read_text("team/register.json").contains("calendar_history")

  _ = user.press("c\r{save}{home}dy")
  unspaced = io.read_text("team/register.json").words().list().join("")
  expect unspaced.contains(`"calendar_history":[{"edited":2},{"deleted":0}]`)
}
