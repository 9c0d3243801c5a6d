// These tests approve from the review page, export both pages, and read procedures back from them.
import clock { FakeClock }
import io
import random { Rng }
import time
import unicode
import ../plan { Plan, Procedure }
import ../register { Change }
import ../samples { at, freeze, irreversible, london, night, release, team_disk }
import ../storage
import ../users {
  User, colleague_saves, copy_demo, down, erase, escape, new_freeze, new_request, save,
  saved_request, up, user_with_demo, user_with_release,
}

with Fs, Disk, FileInfo, FileControl = team_disk()

test "a submitted request is approved from its review page, and both pages are exported" {
  var user = user_with_release()
  expect not user.press("v").contains("a approve")
  expect user.press("{escape}svaBo\rx").contains("Saved team/CR-1-review.txt")
  expect io.read_text("team/CR-1-review.txt").contains("approved by Bo")

  expect not user.press("{escape}rx").contains("DO NOT RUN")
  expect io.read_text("team/CR-1-run-sheet.txt").contains("Last start  Sun 00:25.")
}

test "a plan that's swapped while it's being reviewed isn't approved" {
  var ann = user_with_release(), bo = User.new()
  _ = ann.press("s")
  _ = bo.press("\rv")
  _ = ann.press("uydys")
  bo.session.advance(1m)
  _ = bo.press("")
  expect bo.press("aBo\r").contains("Someone else has just changed this")
  expect saved_request().status is :submitted
}

test "a plan whose limits move while it's being reviewed isn't approved until it's read again" {
  colleague_saves(:add_booking(freeze(at(1, 30), at(5), ["ledger"])))
  settlement = storage.load("team").choose_entry(0)
  var user = user_with_release()
  expect user.press("sv").contains("with 25m to spare")

  (change, spare) = each(
    (Change.remove_booking(settlement), "55m"),
    (:replace_booking(settlement, freeze(at(1, 31), at(5), ["ledger"])), "26m"),
    (:add_booking(freeze(at(1, 5), at(3))), "0m"),
  )
  colleague_saves(change)
  expect user.press("aBo\r").contains("Go back and review it again")
  expect user.press("\r").contains("Go back and review it again")
  expect saved_request().status is :submitted

  expect user.press(escape).contains("with {spare} to spare")
  expect user.press("aBo\r").contains("approved by Bo")
}

test "a save that fails doesn't slip a swapped plan onto the review page" {
  var ann = user_with_release(), bo = User.new()
  _ = ann.press("s")
  _ = bo.press("\rv")
  _ = ann.press("uy{down}\r\t\t\t\t\t\t{erase}Hope for the best{save}s")

  Disk.failing_calls = [1]  // A save gets by without its first call.
  expect bo.press("aBo\r").contains("Can't save")
  _ = bo.press("{escape}aBo\r")
  expect saved_request().status is :submitted
}

test "wherever the disk fails, nothing that changed is approved before the approver is told" {
  set_time_limit(120s)
  var ann = user_with_release(), bo = User.new()
  _ = ann.press("s")
  _ = bo.press("\rv")
  _ = ann.press(each("uydys", "{escape}{new_freeze("", "2027-01-10 01:30", "2027-01-10 05:00")}\r"))

  Disk.failing_calls = [each(0..40)]
  bo.session.advance(1m)
  was_told = bo.press(each("aBo\r", "x", down)).contains("just changed")
  Disk.failing_calls = []

  if bo.app.dialog is not none { _ = bo.press(escape) }
  _ = bo.press("aBo\r")
  expect (saved_request().status is :approved(_)) == was_told
}

test "a freeze on another service or another night doesn't hold up an approval" {
  var user = user_with_release()
  _ = user.press("sv")
  colleague_saves(:add_booking(each(freeze(at(22), at(2), ["atm"]), freeze(at(2), at(5)))))
  expect user.press("aBo\r").contains("approved by Bo")
}

test "a request isn't approved in its engineer's name, but is in one that only begins the same" {
  var user = user_with_demo()
  expect user.press("\rsvaann  OKAFOR\r").contains("Nobody approves their own request")
  expect saved_request().status is :submitted
  expect user.press("{erase}Ann Okafor-Reid\r").contains("approved by Ann Okafor-Reid")
}

test "refusing the engineer's name doesn't slip new limits onto the review page" {
  var user = user_with_release()
  _ = user.press("sv")
  colleague_saves(:add_booking(freeze(at(1, 30), at(5))))
  expect user.press("aAnn\r").contains("Nobody approves their own request")
  expect user.press("{escape}aBo\r").contains("Go back and review it again")
}

test "a request that its engineer approved earlier keeps its status and verdict" {
  var earlier = user_with_release()
  _ = earlier.press("svaBo\r")
  io.save("team/register.json", io.read_text("team/register.json").replace(`"Bo"`, `"Ann"`))
  var user = User.new()
  screen = user.press("{new_request}{escape}{up}\r")
  expect screen.contains("By Ann, approved by Ann") and screen.contains("PASSES")
}

test "a run sheet that's left open follows a new freeze within 5 seconds" {
  var user = user_with_release()
  expect not user.press("svaBo\r{escape}r").contains("DO NOT RUN")
  colleague_saves(:add_booking(freeze(at(1), at(5))))
  user.session.advance(5s)
  expect user.press("").contains("DO NOT RUN")
}

test "a run sheet that a freeze has just outdated isn't exported" {
  var user = user_with_release()
  _ = user.press("svaBo\r{escape}r")
  colleague_saves(:add_booking(freeze(at(1), at(5))))
  expect user.press("x").contains("DO NOT RUN")
  expect not io.exists("team/CR-1-run-sheet.txt")
}

test "an export that fails says so" {
  var user = user_with_release()
  Fs.free_bytes = 0
  expect user.press("rx").contains("Can't export")
}

fn clock_at(utc: Str) -> FakeClock {
  FakeClock { ms: (time.parse(utc) else panic("it's a time")).ms(), frozen: true }
}

const copy_warning = "  This copy isn't updated. Check the request before you act on it."

test "an exported page is the one on the screen, with the time and a warning under its title"
    with Clock = clock_at("2027-02-05T16:05:59Z") {
  var user = user_with_demo()
  (key, document) = each(("v", Document.review), ("r", :run_sheet))
  screen = user.press("\r{key}x")
  expect not screen.contains("16:05") and not screen.contains("This copy")

  saved = storage.load("team")
  var lines =
    Report.new(saved, saved.requests[0], london()).page(document).lines.map(line => line.text)
  lines.insert(1, "  Exported    Fri 5 Feb 2027 16:05 GMT\n{copy_warning}")
  expect io.read_text("team/CR-1-{document.file_suffix}") == lines.join("\n") + "\n"
}

test "an exported page stays as it is until it's exported again"
    with Clock = clock_at("2027-02-05T16:05:00Z") {
  var user = user_with_demo()
  _ = user.press("\rvx{escape}rx")
  (review, sheet) = (io.read("team/CR-1-review.txt"), io.read("team/CR-1-run-sheet.txt"))
  expect user.press("{escape}s").contains("submitted")
  expect io.read("team/CR-1-review.txt") == review and io.read("team/CR-1-run-sheet.txt") == sheet

  Clock.ms += 15m.ms()
  _ = user.press("rx")
  again = io.read_text("team/CR-1-run-sheet.txt")
  expect again.contains("Fri 5 Feb 2027 16:20 GMT") and again.contains("Status      submitted")
}

test "an export in summer has the summer's zone, under the whole of a long title"
    with Clock = clock_at("2027-07-02T23:30:00Z") {
  colleague_saves(:add_request(Plan { ..release(), title: "Release ".repeat(12) }))
  var user = User.new(local: london())
  _ = user.press("\rrx")
  expect io.read_text("team/CR-1-run-sheet.txt")
    .contains("Release\n  Exported    Sat 3 Jul 2027 00:30 BST\n{copy_warning}\n  Engineer")
}

// The demo's window opens then, so its first step can begin.
fn clock_at_opening() -> FakeClock { FakeClock { ms: night(22) * 60_000, frozen: true } }

const command = "rm -rf /srv/ledger/releases/current/snapshots/before-migration-of-schema/tmp-7"
const margin = " ".repeat(14)

test "a long command is exported on one line, and each break on the screen is marked"
    with Clock = clock_at_opening() {
  var user = user_with_demo()
  _ = user.press("\r\r\t\t\t\t\t\t{erase}{command}\nsync{save}vx{escape}rx")
  for document in Document.all {
    expect io.read_text("team/CR-1-{document.file_suffix}")
      .contains("{command}\n{margin}sync (10m)\n")
  }

  end = "\x1b[F"
  expect user.sees(end)
    .replace("┃ ", "")
    .contains(
      "Undo: rm -rf /srv/ledger/releases/current/snapshots/before-↩ migration-of-schema/tmp-7 sync (10m)"
    )
}

fn draw_procedure(edit rng: Rng) -> Text {
  pieces = [
    "rm",
    "-rf",
    "/srv/ledger/",
    "WHERE id = 7",
    "x".repeat(30),
    "台帳",
    "é",
    " ",
    " ".repeat(9),
  ]
  List
    .filled_by(1 + rng.below(3), _ => {
      "<{List.filled_by(rng.below(16), _ => pieces[rng.below(pieces.size)]).join("")}>"
    })
    .join("\n")
}

// The screen without its spaces, borders and scrollbar, and with each marked break closed up.
fn rejoined(screen: Str) -> Text {
  unicode.split_where(screen, char => char is ' ' | '─'..='▟').join("").replace("↩\n", "")
}

test "on every page, at any width, a procedure reads back with just the lines that were typed" (
  seed: u64,
  columns: u8,
  is_irreversible: Bool,
  scrolls: Bool,
) with Clock = clock_at_opening() {
  set_time_limit(120s)
  var rng = random.new(seed)
  (check, way_back) = (draw_procedure(edit rng), draw_procedure(edit rng))

  copy_demo()
  rows = 200
  filler = "\n.".repeat(if scrolls { rows } else { 0 })
  reversing = Procedure { text: way_back + filler, minutes: 10 }
  colleague_saves(Change.of_steps(saved_request(), (edit steps) => {
    steps.truncate(1)
    steps[0].check.text = check
    steps[0].reversal = if is_irreversible { :irreversible(reversing) } else { :undo(reversing) }
  }))

  var user = User.new((20 + Int(columns) % 100, rows))
  for keys in ["\rsvaCy\rx", "{escape}rx"] {
    screen = rejoined(user.press(keys))
    for typed in [check, way_back] { expect screen.contains(typed.replace(" ", "")) }
  }

  expect rejoined(user.press("{escape}gby")).contains(check.replace(" ", ""))
  expect rejoined(user.press("oStuck\r")).contains(way_back.replace(" ", ""))
  for document in Document.all {
    exported = io.read_text("team/CR-1-{document.file_suffix}").replace("\n{margin}", "\n")
    expect exported.contains(check) and exported.contains(way_back)
  }
}
