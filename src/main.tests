// These tests run the real main on a fake terminal. Time is simulated, so waiting takes no time.
import sockets { FakeSignals }
import system { FakeEnv, FakeLog, FakeStdin, FakeStdout }
import unix { FakeTerminal }
import extra/tui
import ./samples { demo, team_disk }

with Env = FakeEnv { vars: Map(), arguments: ["team"] },
  Fs, Disk, FileInfo, FileControl = team_disk(),
  Log = FakeLog.new(),
  Signals = FakeSignals.new(),
  Stdin = FakeStdin { input: [], stays_open: true },
  Stdout, Console = FakeStdout.new(),
  Terminal = FakeTerminal.new()

test "q quits, and the terminal is put back" {
  // If the q were lost, the program would rightly keep running.
  run_as_written()
  Stdin.after(2s, "q")
  expect main() == 0 and Terminal.mode is :normal
  expect Stdout.out.contains("requests")
}

test "no to starting a register ends the program, whatever is typed after it" {
  run_as_written()
  Env.arguments = ["taem"]
  Stdin.after(1s, each("n", "ny", "\x1b"))
  Stdin.after(1.1s, "y")
  expect main() == 0 and Stdout.out.contains("taem") and not io.exists("taem")
}

test "Ctrl-C isn't a success" {
  run_as_written()
  Stdin.after(1s, "\x03")
  expect main() == 130
}

test "the terminal is put back after SIGTERM" {
  run_as_written()  // If the signal were lost, the program would rightly keep running.
  Signals.after(1s, :term)
  _ = main()
  expect Terminal.mode is :normal and Signals.exit_signal == :term
}

test "it says so if there's no terminal" {
  Terminal.attached = false
  expect main() == 1 and Log.lines.any(line => line.contains("can't use the terminal"))
}

test "it won't start on a damaged register" {
  run_as_written()
  Fs.files["team/register.json"] = copy "shopping list".bytes
  expect main() == 1 and Log.lines.any(line => line.contains("register.json is damaged"))
}

test "times are in the zone that TZ names" {
  run_as_written()
  Env.vars["TZ"] = "JST-9"
  Fs.files["team/register.json"] = copy demo
  Stdin.after(1s, "q")
  expect main() == 0 and Stdout.out.contains("2027-02-07 07:00")
}

test "it won't start in a zone that it doesn't know" {
  run_as_written()
  Env.vars["TZ"] = "Europe/Londn"
  expect main() == 1 and Log.lines.any(line => line.contains("Europe/Londn"))
}

// Runs the program on the demo, with a second before each burst of keys. Returns its last screen.
fn screen_after(bursts: [Text]) -> Text {
  run_as_written()
  Fs.files["team/register.json"] = copy demo
  for at, keys in bursts + ["\x03"] { Stdin.after(1s * (at + 1), keys) }
  expect main() == 130

  leave_full_screen = "\x1b[?1049l"
  var screen = tui.Pane.new(80, 24, 0)
  _ = screen.push(Stdout.out.cut_bytes(leave_full_screen).0)
  screen.frame(0).text()
}

test "Alt-Backspace, Alt-B and Alt-D leave a form open, so the next word deletes no step" {
  (key, title) = each(("\x7f", "Stop deploy"), ("b", "Stop deployteh"), ("d", "Stop tehdeploy"))
  screen = screen_after(["\raStop teh", "\x1b{key}", "deploy"])
  expect io.read("team/register.json") == demo
  expect screen.contains("New step 2") and screen.contains(title)
}

test "Esc alone closes a form" {
  screen = screen_after(["\raStop teh", "\x1b"])
  expect screen.contains("CR-1 Ledger release 7") and not screen.contains("New step 2")
}

// The keys that open each kind of form or question. A form is left ready to save.
table Prompt  | keys: Str                 | shows: Str {
  window      | "\rw, again\t\t\t"        | "Window for CR-1"
  step        | "\r\r, again\t\t\t\t\t\t" | "Undo procedure"
  entry       | "c\r, again\t"            | "it's approved work"
  approval    | "\rsvaCy"                 | "Approve CR-1"
  rename      | "rcards\rledger"          | "Rename a service"
  deletion    | "\rd"                     | "Delete step 1"
  new_service | "rcards\ratm\r"           | "Unknown services"
}

// Alt with each ASCII key, Esc among them, and with a few others as various terminals send them.
fn alt_keys() -> List<Text> {
  keys = List.filled_by(128, code => "{Char(u8(code))}") + ["é", "\x1b[A", "\x1b[3~", "[1;3A"]
  keys.map(key => "\x1b{key}")
}

test "Alt with any key closes no form, and answers no question" {
  prompt = each(Prompt.all)
  expect screen_after([Text(prompt.keys)] + alt_keys()).contains(prompt.shows)
  expect io.read_text("team/register.json").replace("submitted", "draft").bytes == demo
}

test "Alt with any key neither starts a register nor declines to" {
  Env.arguments = ["taem"]
  expect screen_after(alt_keys()).contains("Start one?") and not io.exists("taem")
}
