// These tests read procedures back from the pages, as someone who copies a command would.
import clock { FakeClock }
import io
import random { Rng }
import unicode
import ../plan { Procedure }
import ../register { Change }
import ../samples { night, team_disk }
import ../users {
  User, colleague_saves, copy_demo, erase, escape, save, saved_request, user_with_demo,
}

// The clock stands at the opening of the demo's window.
with Fs, Disk, FileInfo, FileControl = team_disk(),
  Clock = FakeClock { ms: night(22) * 60_000, frozen: true }

const command = "rm -rf /srv/ledger/releases/current/snapshots/before-migration-of-schema/tmp-7"
const margin = " ".repeat(14)

test "a long command is exported on one line, and each break on the screen is marked" {
  var user = user_with_demo()
  _ = user.press("\r\r\t\t\t\t\t\t{erase}{command}\nsync{save}vx{escape}rx")
  for document in Document.all {
    expect io.read_text("team/CR-1-{document.file_suffix}")
      .contains("{command}\n{margin}sync (10m)\n")
  }

  end = "\x1b[F"
  expect user.sees(end)
    .replace("┃ ", "")
    .contains(
      "Undo: rm -rf /srv/ledger/releases/current/snapshots/before-↩ migration-of-schema/tmp-7 sync (10m)"
    )
}

fn draw_procedure(edit rng: Rng) -> Text {
  pieces = [
    "rm",
    "-rf",
    "/srv/ledger/",
    "WHERE id = 7",
    "x".repeat(30),
    "台帳",
    "é",
    " ",
    " ".repeat(9),
  ]
  List
    .filled_by(1 + rng.below(3), _ => {
      "<{List.filled_by(rng.below(16), _ => pieces[rng.below(pieces.size)]).join("")}>"
    })
    .join("\n")
}

// The screen without its spaces, borders and scrollbar, and with each marked break closed up.
fn rejoined(screen: Str) -> Text {
  unicode.split_where(screen, char => char is ' ' | '─'..='▟').join("").replace("↩\n", "")
}

test "on every page, at any width, a procedure reads back with just the lines that were typed" (
  seed: u64,
  columns: u8,
  is_irreversible: Bool,
  scrolls: Bool,
) {
  set_time_limit(120s)
  var rng = random.new(seed)
  (check, way_back) = (draw_procedure(edit rng), draw_procedure(edit rng))

  copy_demo()
  rows = 200
  filler = "\n.".repeat(if scrolls { rows } else { 0 })
  reversing = Procedure { text: way_back + filler, minutes: 10 }
  colleague_saves(Change.of_steps(saved_request(), (edit steps) => {
    steps.truncate(1)
    steps[0].check.text = check
    steps[0].reversal = if is_irreversible { :irreversible(reversing) } else { :undo(reversing) }
  }))

  var user = User.new((20 + Int(columns) % 100, rows))
  for keys in ["\rsvaCy\rx", "{escape}rx"] {
    screen = rejoined(user.press(keys))
    for typed in [check, way_back] { expect screen.contains(typed.replace(" ", "")) }
  }

  expect rejoined(user.press("{escape}gby")).contains(check.replace(" ", ""))
  expect rejoined(user.press("oStuck\r")).contains(way_back.replace(" ", ""))
  for document in Document.all {
    exported = io.read_text("team/CR-1-{document.file_suffix}").replace("\n{margin}", "\n")
    expect exported.contains(check) and exported.contains(way_back)
  }
}
