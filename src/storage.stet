// Keeps the register in a folder that several people may use at once.
import io
import json
import ./register { Change, Register }

pub data Damaged { reason: Text }

pub Damaged is Shown {
  fn text(self) -> Text { "register.json is damaged: {@reason}" }
}

fn decode(saved: [u8]) -> Register {
  claim if succeeds { result.is_consistent() }

  register = json.decode_saved<Register>(saved) catch e { fail Damaged { reason: "{e}" } }
  if register.inconsistency() is some(reason) { fail Damaged { reason } }
  register
}

pub fn load(folder: Path) -> Register {
  claim if succeeds {
    result.is_consistent() and io.read returned _ and decode returned result
  }

  saved = io.read("{folder}/register.json") catch io.Error { reason: :missing, .. } {
    return Register.new()
  }

  decode(saved)
}

// The screen is frozen while a save waits for someone else's.
const longest_wait = 10s

// Applies the change to what the file holds now, and returns the register as it was saved.
pub fn save(folder: Path, change: Change) -> Register {
  claim if succeeds { result.is_consistent() and io.update returned _ }

  // A change is only ever made to a register that was read from the file.
  claim if succeeds { decode returned _ }

  // `io.update` takes turns with colleagues, and replaces the file whole or not at all.
  claim never uses files except [io.make_folders, io.update]

  var register = Register.new()
  io.make_folders(folder)
  io.update("{folder}/register.json", wait: longest_wait, contents => {
    register = if contents is some(saved) { decode(saved) } else { Register.new() }
    register.apply(change)
    concat([json.pretty(json.encode(register)), "\n"])
  })

  register
}
