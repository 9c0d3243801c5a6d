// change-window FOLDER
//
// A change request form that works out when each step has to begin to leave time to back out.
import cli
import io
import screen_io { ScreenIo }
import system
import terminal
import zone
import extra/term_ui as ui
import ./app { App }
import ./screens/no_register
import ./storage
import ./view

// Nothing is written except by starting a register, saving a change or exporting a page.
claim never uses files except [files.read, storage.start, storage.save, App.export]

// Only the screen that asks whether to start a register can start one.
claim never uses storage.start except [no_register.show]

// Plans changes that can be backed out within their window. Requests, freezes and exported pages
// are kept in FOLDER. Times are in this computer's zone, or the one that TZ names.
data Options { folder: cli.File }

Options is cli.Cli { folder as "FOLDER" }

// How long the program has to finish after a signal such as SIGTERM.
const time_to_stop = 5s

// Most terminals send Alt-Esc as two Escs at once, and the first would close a form. This passes it
// on as the sequence that's read as Alt-Esc.
type AltEscape {}

AltEscape is ScreenIo {
  forward size, palette, is_full_screen, hold, release, draw, write, wait_for_resize, suspend

  fn read(self, max_bytes: Size) -> ScreenIo.read {
    input = ScreenIo.read(max_bytes)
    if input is :bytes(keys) and keys == "\x1b\x1b" {
      :bytes(copy "\x1b[27;3u".bytes)
    } else {
      input
    }
  }
}

fn run_on_screen(edit app: App) -> ui.Ending {
  (ending, received) = terminal.full_screen(time_to_stop, screen => {
    with ScreenIo = screen.io(), ScreenIo = AltEscape {} {
      ui.run(edit app, (edit draft, edit provider) => with ui.View = edit provider {
        view.show(edit draft)
      })
    }
  })

  // If a signal stopped the program, it exits by that signal once main has returned.
  if received is some(signal) { Signals.exit_with_signal(signal) }
  ending
}

fn main() -> u8 {
  options = cli.read<Options>("change-window") catch e { return cli.report(e) }
  var app = App.new(options.folder.path(), zone.local(system.time_zone())) catch e {
    return io.report(1, "change-window: {e}")
  }

  ending = run_on_screen(edit app) catch e {
    return io.report(1, "change-window: can't use the terminal: {e}")
  }

  match ending {
    :quit => 0
    :interrupted => 130  // as a shell reports Ctrl-C
  }
}
