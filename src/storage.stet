// Keeps the register in a folder that several people may use at once.
import io
import json
import ./plan { Service }
import ./register { Change, Register }

pub data Damaged { reason: Text }

pub Damaged is Shown {
  fn text(self) -> Text { "register.json is damaged: {@reason}" }
}

pub data Missing {}

pub Missing is Shown {
  fn text(self) -> Text { "the register is missing" }
}

// `unknown` has all the services that a change would add, whether or not some were confirmed.
pub data Unconfirmed { unknown: List<Service>, known: List<Service> }

fn file_in(folder: Path) -> Path { "{folder}/register.json" }

fn encode(register: Register) -> List<u8> { concat([json.pretty(json.encode(register)), "\n"]) }

fn decode(saved: [u8]) -> Register {
  claim if succeeds { result.is_consistent() }

  register = json.decode_saved<Register>(saved) catch e { fail Damaged { reason: "{e}" } }
  if register.inconsistency() is some(reason) { fail Damaged { reason } }
  register
}

pub fn load(folder: Path) -> Register {
  claim if succeeds {
    result.is_consistent() and io.read returned _ and decode returned result
  }

  saved = io.read(file_in(folder)) catch io.Error { reason: :missing, .. } { fail Missing {} }
  decode(saved)
}

// The screen is frozen while a save waits for someone else's.
const longest_wait = 10s

// Saves an empty register, unless the folder has one by now. Returns the one that's there.
pub fn start(folder: Path) -> Register {
  // `io.save_new` never replaces a file.
  claim never uses files except [files.read, io.make_folders, io.save_new]

  io.make_folders(folder)
  empty = encode(Register.new())
  io.save_new(file_in(folder), empty, longest_wait) catch io.Error { reason: :exists, .. } {}
  load(folder)
}

fn apply_if_confirmed(edit register: Register, change: Change, confirmed: [Service]) {
  claim if succeeds {
    every service: Service {
      if register.knows(service) { (old register).knows(service) or confirmed.has(service) }
    }
  }

  known = register.services()
  register.apply(change)
  unknown = register.services().keys().filter(service => not known.has(service))
  if not unknown.all(service => confirmed.has(service)) {
    fail Unconfirmed { unknown, known: known.keys() }
  }
}

// Applies the change to what the file holds now, and returns the register as it was saved. Each
// service that's new to the file has to be among those that the user has `confirmed`.
pub fn save(folder: Path, change: Change, confirmed: [Service] = []) -> Register {
  claim if succeeds { result.is_consistent() and io.update returned _ }

  // A change is only ever made to a register that was read from the file.
  claim if succeeds { decode returned _ }

  claim before encode(written) {
    last decode returned was and every service: Service {
      if written.knows(service) { was.knows(service) or confirmed.has(service) }
    }
  }

  // `io.update` takes turns with colleagues, and replaces the file whole or not at all.
  claim never uses files except [io.update]

  var register = Register.new()
  io.update(file_in(folder), wait: longest_wait, contents => {
    register = decode(contents else fail Missing {})
    apply_if_confirmed(edit register, change, confirmed)
    encode(register)
  }) catch io.Error { reason: :missing, .. } {
    fail Missing {}  // Its whole folder has gone.
  }

  register
}
