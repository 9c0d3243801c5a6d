// These tests read procedures back from the pages, as someone who copies a command would.
import clock { FakeClock }
import io
import ../samples { team_disk }
import ../users { erase, escape, save, user_with_demo }

// It's 22:00 on Saturday 6 February 2027, when the demo's window opens.
with Fs, Disk, FileInfo, FileControl = team_disk(),
  Clock = FakeClock { ms: 30_032_520 * 60_000, frozen: true }

const command = "rm -rf /srv/ledger/releases/current/snapshots/before-migration-of-schema/tmp-7"
const margin = " ".repeat(14)

test "a long command is exported on one line, and each break on the screen is marked" {
  var user = user_with_demo()
  _ = user.press("\r\r\t\t\t\t\t\t{erase}{command}\nsync{save}vx{escape}rx")
  for document in Document.all {
    expect io.read_text("team/CR-1-{document.file_suffix}")
      .contains("{command}\n{margin}sync (10m)\n")
  }

  end = "\x1b[F"
  expect user.sees(end)
    .replace("┃ ", "")
    .contains(
      "Undo: rm -rf /srv/ledger/releases/current/snapshots/before-↩ migration-of-schema/tmp-7 sync (10m)"
    )
}
