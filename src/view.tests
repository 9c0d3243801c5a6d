// These tests type into the view, with a fake disk and no terminal.
import system { FakeDisk }
import zone { Zone }
import ./register { Change }
import ./samples { overnight, release }
import ./storage

with Fs, Disk, FileInfo, FileControl = FakeDisk.new()

const escape = "\x1b"
const up = "\x1b[A"
const save = "\x13"
const erase = "\x15"

type User { app: App, session: ui.Session }

fn User.new(size: (Int, Int) = (80, 24)) -> User {
  User { app: App.new("team", Zone.new_utc()), session: ui.Session.new(size) }
}

// Returns the text that's on the screen afterward.
fn User.press(edit self, keys: Str) -> Text {
  @session.send_keys(keys, uses_alt: false)
  @session.render((edit provider) => with ui.View = edit provider { show(edit @app) }).text()
}

fn colleague_saves(change: Change) { _ = storage.save("team", change) }

const new_request = "nRelease 7\rAnn\r2027-01-09 22:00\r2027-01-10 02:00\r"

test "a new request is saved at once" {
  var user = User.new()
  expect user.press(new_request).contains("CR-1")
  expect storage.load("team").requests[0].plan == overnight([])
}

test "a mistake is explained, and the cursor goes to it" {
  var user = User.new()
  expect user.press("nRelease 7\r\r2027-01-09 22:00\r2027-01-10 02:00\r")
    .contains("Engineer: it can't be blank.")
  expect not user.press("Ann").contains("can't be blank")
  _ = user.press("{up}{erase}Release 8{save}")
  expect storage.load("team").requests[0].plan.title == "Release 8"
}

test "a form that can't be saved stays open, to be tried again" {
  var user = User.new()
  Fs.free_bytes = 0
  expect user.press(new_request).contains("Can't save")
  Fs.free_bytes = 1 << 20
  expect user.press(save).contains("CR-1")
}

test "a draft is deleted only after y" {
  colleague_saves(:add_request(release()))
  var user = User.new()
  expect user.press("dnd{escape}").contains("PASSES")
  expect user.press("dy").contains("no requests yet")
}

test "a colleague's request appears by itself" {
  var user = User.new()
  _ = user.press("")
  colleague_saves(:add_request(release()))
  user.session.advance(reload_interval)
  expect user.press("").contains("Release 7")
}
