// These tests add, open and delete requests, and rename the demo's services.
import io
import ../plan { Plan, Service }
import ../samples { at, demo, freeze, london, overnight, release, team_disk }
import ../storage
import ../users {
  User, colleague_saves, down, erase, escape, new_freeze, new_request, save, saved_request,
  user_with_demo,
}

with Fs, Disk, FileInfo, FileControl = team_disk()

test "a new request is saved at once" {
  var user = User.new()
  expect user.press(new_request).contains("CR-1")
  expect storage.load("team").requests[0].plan == overnight([])
}

test "a draft is deleted only after y" {
  colleague_saves(:add_request(release()))
  var user = User.new()
  expect user.press("dnd{escape}").contains("PASSES")
  expect user.press("dy").contains("no requests yet")
}

test "a colleague's request appears by itself" {
  var user = User.new()
  _ = user.press("")
  colleague_saves(:add_request(release()))
  user.session.advance(5s)
  expect user.press("").contains("Release 7")
}

test "a request is opened and exported by its own number, once an earlier one is deleted" {
  for number in 1..=3 {
    colleague_saves(:add_request(Plan { ..release(), title: "Job {number}" }))
  }

  var user = User.new()
  expect user.press("dy\rrx").contains("CR-2 Job 2")
  expect io.list_names("team") == ["CR-2-run-sheet.txt", "register.json"]
  expect io.read_text("team/CR-2-run-sheet.txt").contains("CR-2 Job 2")
}

fn step_services() -> List<List<Service>> { saved_request().plan.steps.map(step => step.services) }

fn entry_services() -> List<List<Service>> {
  storage.load("team").calendar.map(booking => booking.services)
}

fn is_demo_untouched() -> Bool { io.read("team/register.json") == demo }

test "a new name that isn't known is asked about, and is still there after a restart" {
  var user = user_with_demo()
  form = user.press("rledger\rgeneral ledger")
  expect user.press("\r").contains(`"general ledger" (nearest known: "ledger")`)
  expect user.press("n") == form and is_demo_untouched()

  expect user.press("{save}y").contains("Renamed in 2 steps and 1 calendar entry.")
  expect step_services()
    == [["payments"], ["general ledger"], ["general ledger"], ["payments", "cards"]]
  expect entry_services() == [["general ledger"], ["cards"]]

  var restarted = User.new(local: london())
  screen = restarted.sees("\r{down}")
  for expected in ["2 Snapshot the ledger", "25m on general ledger", "PASSES", "15m to spare"] {
    expect screen.contains(expected)
  }

  expect restarted.press("{escape}rledger\rcards\r").contains(unknown)
}

test "mending a freeze's spelling asks nothing, and brings its limit back" {
  var user = user_with_demo()
  expect user.sees("c\r\t\t\t\t{erase}ledgr\ry{escape}\r")
    .contains("PASSES Any one failed step can be recovered, with 2h15m to spare.")
  expect user.press("{escape}r LEDGR \rLedger\r")
    .contains("Renamed in 0 steps and 1 calendar entry.")
  expect user.sees("\r").contains("PASSES Any one failed step can be recovered, with 15m to spare.")
}

fn expect_cards_merged(edit user: User) {
  screen = user.press(save)
  expect screen.contains("Renamed in 1 step and 1 calendar entry.") and screen.contains("FAILS")
  expect step_services() == [["payments"], ["ledger"], ["ledger"], ["payments"]]
  expect user.sees("\r").contains(
    "FAILS Step 1 runs from Sat 22:00 to Sat 22:25, but the approved work "
      + `"Card switch patching" runs from Sat 20:00 to Sat 23:00.`
  )
}

test "two services are merged, and the verdict follows at once" {
  var user = user_with_demo()
  _ = user.press("rcards\rpayments")
  expect_cards_merged(edit user)
}

const unknown = "No saved step or calendar entry has the old name."

test "a refusal says why, keeps the form's text and saves nothing" {
  (from, to, why) = each(
    ("card", "cards", unknown),
    ("card", "atm", unknown),
    ("cards", "", "New name: it can't be blank."),
    ("", "cards", "Old name: it can't be blank."),
    ("cards", "CARDS", "The new name is the same as the old."),
    ("cards", "payments, ledger", "New name: give one name, with no comma."),
  )
  var user = user_with_demo()
  screen = user.sees("r{from}\r{to}\r")
  expect screen.contains(why) and is_demo_untouched()
  expect screen.contains("Old name {from}") and screen.contains("New name {to}")
}

test "an approved request is flagged when a freeze is renamed onto its services" {
  var user = user_with_demo()
  _ = user.press("{new_freeze("ledgr", "2027-02-07 01:50", "2027-02-07 02:00")}\ry{escape}")
  _ = user.press("\rsvaCy\r{escape}{escape}")
  expect user.press("rledgr\rledger\r").contains("Renamed in 0 steps and 1 calendar entry.")
  screen = user.sees("\r")
  expect screen.contains("approved by Cy") and screen.contains("CHANGED")
  expect screen.contains("4 Deploy and reopen Sat 23:55 Sun 00:00")
}

test "it works with no requests, and a freeze that covers every service still does" {
  var user = user_with_demo()
  expect user.press("dy{new_freeze("", "2027-02-07 01:50", "2027-02-07 02:00")}\r{escape}")
    .contains("no requests yet")
  expect user.press("rledger\rcards\r").contains("Renamed in 0 steps and 1 calendar entry.")
  expect entry_services() == [["cards"], ["cards"], []]
  expect user.press("c").contains("Covers every service")
}

test "nothing is renamed while the register is away, and it is once that's back" {
  var user = user_with_demo()
  _ = user.press("rcards\rpayments")
  io.rename("team/register.json", "away.json")
  expect user.press(save).contains("Can't save: the register is missing")
  expect io.list_names("team").is_empty()

  io.rename("away.json", "team/register.json")
  expect_cards_merged(edit user)
}

test "a name in a submitted or approved plan is renamed only once that's withdrawn" {
  var user = user_with_demo()
  (keys, status) = each(("\rs", "submitted"), ("\rsvaCy\r{escape}", "approved"))
  _ = user.press("{keys}{escape}")
  before = io.read("team/register.json")
  screen = user.sees("rledger\rbooks\r")
  expect screen.contains("CR-1 uses the old name, and is {status}. Withdraw it first.")
  expect screen.contains("New name books") and io.read("team/register.json") == before

  expect user.press("{escape}\ruy{escape}rledger\rbooks\ry").contains("Renamed in 2 steps")
}

test "an entry that a colleague saves under the open form is renamed only from a new form" {
  var user = user_with_demo()
  _ = user.press("rcards\rpayments")
  colleague_saves(:add_booking(freeze(at(1), at(5), ["cards"])))
  if each(false, true) { user.wait_for_refresh() }
  for _ in 0..2 {
    expect user.press(save).contains("Someone else has just changed this.")
  }

  expect entry_services() == [["ledger"], ["cards"], ["cards"]]

  expect user.press("{escape}rcards\rpayments\r")
    .contains("Renamed in 1 step and 2 calendar entries.")
}

test "a colleague's work on another service doesn't hold up a rename, and makes its name known" {
  var user = user_with_demo()
  _ = user.press("rcards\ratm")
  colleague_saves(:add_booking(freeze(at(1), at(5), ["atm"])))
  expect user.press(save).contains("Renamed in 1 step and 1 calendar entry.")
  expect entry_services() == [["ledger"], ["atm"], ["atm"]]
}

test "a request that's approved under the question keeps its plan, and its freezes" {
  var ann = user_with_demo(), cy = User.new()
  _ = ann.press("rledger\rbooks\r")
  _ = cy.press("\rsvaCy\r")
  approved = io.read("team/register.json")
  expect ann.press("y").contains("CR-1 uses the old name, and is approved.")
  expect io.read("team/register.json") == approved
}
