// A person at a keyboard, for the tests that type into the view.
import io
import zone { Zone }
import extra/term_ui as ui
import ./app { App }
import ./register { Change }
import ./request
import ./samples { demo, london, release, services_in, words_of }
import ./storage
import ./view

// This stands for a pause in typing. Without one, Esc and the next key are read as Alt.
const pause = "\u{e000}"

pub const escape = "\x1b{pause}"
pub const up = "\x1b[A"
pub const down = "\x1b[B"
pub const home = "\x1b[H"
pub const save = "\x13"
pub const erase = "\x15"

// The keys that enter the sample release's window, and its first step.
pub const new_request = "nRelease 7\rAnn\r2027-01-09 22:00\r2027-01-10 02:00\r"
pub const add_gateway = "aUpgrade gateway\r25\rGateway\rProbe gateway\r5\r\rDowngrade gateway\r10\r"

pub fn pasted(text: Str) -> Text { "\x1b[200~{text}\x1b[201~" }

// The keys that fill in a freeze, "Audit", from the list of requests. They stop short of saving it.
// The usual times are the demo's whole window.
pub fn new_freeze(
  services: Str,
  from: Str = "2027-02-06 22:00",
  until: Str = "2027-02-07 04:00",
) -> Text {
  "cnAudit\r\r{from}\r{until}\r{services}"
}

pub data User { app: App, session: ui.Session }

pub fn User.new(size: (Int, Int) = (80, 24), take local: Zone = Zone.new_utc()) -> User {
  User { app: App.new("team", local), session: ui.Session.new(size) }
}

// Returns the text that's on the screen afterward.
pub fn User.press(edit self, keys: Str) -> Text {
  for burst in keys.split_text(pause) { @session.send_keys(burst) }
  @session.render((edit provider) => with ui.View = edit provider { view.show(edit @app) }).text()
}

// The screen's words, as one line with no borders.
pub fn User.sees(edit self, keys: Str = "") -> Text { words_of(@press(keys).replace("│", " ")) }

pub fn User.wait_for_refresh(edit self) {
  @session.advance(5s)
  _ = @press("")
}

pub fn colleague_saves(change: Change) { _ = storage.save("team", change, services_in(change)) }

pub fn saved_request() -> request.Request { storage.load("team").requests[0] }

pub fn copy_demo() {
  io.make_folders("team")
  io.save("team/register.json", demo)
}

pub fn user_with_demo(size: (Int, Int) = (80, 24)) -> User {
  copy_demo()
  User.new(size, london())
}

// Someone who has the sample release open.
pub fn user_with_release() -> User {
  colleague_saves(:add_request(release()))
  var user = User.new()
  _ = user.press("\r")
  user
}
