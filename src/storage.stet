// Keeps the register in a folder that several people may use at once.
import io
import json
import ./register { Change, Register }

pub data Damaged { reason: Text }

pub Damaged is Shown {
  fn text(self) -> Text { "register.json is damaged: {@reason}" }
}

pub data Missing {}

pub Missing is Shown {
  fn text(self) -> Text { "the register is missing" }
}

fn file_in(folder: Path) -> Path { "{folder}/register.json" }

fn encode(register: Register) -> List<u8> { concat([json.pretty(json.encode(register)), "\n"]) }

fn decode(saved: [u8]) -> Register {
  claim if succeeds { result.is_consistent() }

  register = json.decode_saved<Register>(saved) catch e { fail Damaged { reason: "{e}" } }
  if register.inconsistency() is some(reason) { fail Damaged { reason } }
  register
}

pub fn load(folder: Path) -> Register {
  claim if succeeds {
    result.is_consistent() and io.read returned _ and decode returned result
  }

  saved = io.read(file_in(folder)) catch io.Error { reason: :missing, .. } { fail Missing {} }
  decode(saved)
}

// The screen is frozen while a save waits for someone else's.
const longest_wait = 10s

// Saves an empty register, unless the folder has one by now. Returns the one that's there.
pub fn start(folder: Path) -> Register {
  // `io.save_new` never replaces a file.
  claim never uses files except [files.read, io.make_folders, io.save_new]

  io.make_folders(folder)
  empty = encode(Register.new())
  io.save_new(file_in(folder), empty, longest_wait) catch io.Error { reason: :exists, .. } {}
  load(folder)
}

// Applies the change to what the file holds now, and returns the register as it was saved.
pub fn save(folder: Path, change: Change) -> Register {
  claim if succeeds { result.is_consistent() and io.update returned _ }

  // A change is only ever made to a register that was read from the file.
  claim if succeeds { decode returned _ }

  // `io.update` takes turns with colleagues, and replaces the file whole or not at all.
  claim never uses files except [io.update]

  var register = Register.new()
  io.update(file_in(folder), wait: longest_wait, contents => {
    register = decode(contents else fail Missing {})
    register.apply(change)
    encode(register)
  }) catch io.Error { reason: :missing, .. } {
    fail Missing {}  // Its whole folder has gone.
  }

  register
}
