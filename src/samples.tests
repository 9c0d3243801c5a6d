// Plans, changes and times that several modules' tests share.
import system { FakeDisk }
import zone { Zone }
import ./plan { Booking, Instant, Minutes, Plan, Procedure, Service, Span, Step, StepMinutes }
import ./record { Event, Record }
import ./register { Change, ChosenEntry, Register }
import ./renaming { Renaming }
import ./request { Approval, Number }

// A time in UTC on the night of Saturday 9 January 2027. Hours before noon are on the Sunday.
pub fn at(hour: Int, minute: Int = 0) -> Instant {
  day = if hour < 12 { 20_828 } else { 20_827 }
  (day * 24 + hour) * 60 + minute
}

pub const demo: [u8] = embed "../demo/register.json"

// A time on the demo's night, that of Saturday 6 February 2027.
pub fn night(hour: Int, minute: Int = 0) -> Instant { at(hour, minute) + 28 * 24 * 60 }

pub fn london() -> Zone {
  zone.parse_posix("GMT0BST,M3.5.0/1,M10.5.0") else panic("it's a valid rule")
}

// Its check takes 5 minutes more.
pub fn step(service: Service, minutes: StepMinutes, undo: Minutes) -> Step {
  Step {
    title: "Upgrade {service}",
    minutes,
    services: [service],
    check: Procedure { text: "Probe {service}", minutes: 5 },
    reversal: :undo(Procedure { text: "Downgrade {service}", minutes: undo }),
  }
}

pub fn irreversible(service: Service, minutes: StepMinutes, recovery: Minutes?) -> Step {
  procedure = recovery.map(needed => Procedure { text: "Restore {service}", minutes: needed })
  Step { ..step(service, minutes, 0), reversal: :irreversible(procedure) }
}

// Its window is from 22:00 to 02:00.
pub fn overnight(take steps: List<Step>) -> Plan {
  Plan { title: "Release 7", engineer: "Ann", window: Span { start: at(22), end: at(2) }, steps }
}

// Its steps start at 22:00, 22:30 and 23:30. It finishes at 23:50, or at worst recovers by 01:05.
pub fn release() -> Plan {
  overnight([step("gateway", 25, 10), irreversible("ledger", 55, 45), step("cards", 15, 20)])
}

// The release, run to its planned times.
pub const on_time: List<(Event, Instant)> = [
  (:begin, at(22)),
  (:pass, at(22, 30)),
  (:begin, at(22, 30)),
  (:pass, at(23, 30)),
  (:begin, at(23, 30)),
  (:pass, at(23, 50)),
]

pub fn freeze(start: Instant, end: Instant, take services: List<Service> = []) -> Booking {
  Booking { kind: :freeze, title: "Settlement", span: Span { start, end }, services }
}

// Bo's approval of a request, from its review page as this register would show it.
pub fn approval(register: Register, number: Number) -> Change {
  seen = register.find(number) else panic("there's no such request")
  around = seen.plan.bookings_around(register.bookings_for(seen))
  :act(seen, :approve(Approval { approver: "Bo", around }))
}

// A rename by someone who is looking at this register.
pub fn rename(register: Register, from: Service, to: Service) -> Change {
  :rename(register.uses_of(from), Renaming { from, to })
}

// The entry of a calendar to which nothing else has happened.
pub fn only_entry(take booking: Booking) -> ChosenEntry {
  ChosenEntry { booking, row: 0, copies: [0], history_size: 0 }
}

pub fn recorded(events: [(Event, Instant)]) -> Record {
  var record = Record.new()
  for (event, clock) in events { record.add(event, clock) }
  record
}

// Records each event on a request, at its time.
pub fn replay(edit register: Register, number: Number, events: [(Event, Instant)]) {
  replay_by(edit register, number, events, (edit current, change) => current.apply(change))
}

// The same, for a test that has its own way to make a change, such as saving it.
pub fn replay_by<E>(
  edit register: Register,
  number: Number,
  events: [(Event, Instant)],
  make: fn(edit Register, Change) fails E,
) {
  for (event, clock) in events {
    seen = register.find(number) else panic("there's no such request")
    make(edit register, :record(seen, event, clock))
  }
}

// Its folder "team" has an empty register.
pub fn team_disk() -> FakeDisk {
  var disk = FakeDisk.new()
  disk.write_file("team/register.json", `{"calendar":[],"requests":[],"next_number":1}`)
  disk
}

// Every service that a change names, for a test that confirms them all.
pub fn services_in(change: Change) -> List<Service> {
  match change {
    :add_request(plan) | :act(_, :revise(plan)) => plan.steps.flat_map(listed => listed.services)
    :add_booking(booking) | :replace_booking(_, booking) => booking.services
    :rename(_, renaming) => [renaming.to]
    else => []
  }
}

pub fn words_of(text: Str) -> Text { text.words().list().join(" ") }
