// What an engineer enters: a window, the steps to take in it, and the bookings to keep clear of.
import unicode

// Whole minutes since 1970 began in UTC, up to the end of 9999. Counting these, and not times on a
// local clock, keeps sums right on a night when the clocks change.
pub type Instant = Int where 0 <= it < 4_223_371_680

pub data Span { start: Instant, end: Instant } where start < end, "must end after it starts"

pub fn Span.overlaps(self, other: Span) -> Bool { @start < other.end and other.start < @end }

// A year is far beyond any window, and keeps sums of durations from overflowing.
pub const max_minutes = 365 * 24 * 60

pub type Minutes = Int where 0 <= it <= max_minutes
pub type StepMinutes = Int where 1 <= it <= max_minutes
pub type Words = Text where not unicode.trim(it).is_empty(), "can't be blank"

// A service has one spelling, so that a freeze on "Payments" also stops work on "payments".
pub type Service = distinct Text where it != "" and Str(it) == service_key(Str(it))

pub Service is Shown {
  fn text(self) -> Text { Text(self) }
}

// A register may hold names with odd spaces or invisible characters, or with nothing else.
pub Service is FromText {
  misfit = "must be in lower case"

  fn read(text: Str) -> Service? {
    if text.is_empty() or text != unicode.name_key(text) { return none }
    key = service_key(text)
    Service.of(if key.is_empty() { "(blank)" } else { key })
  }
}

pub type Services = List<Service> where not it.is_empty(), "can't be empty"

pub fn comma_list(services: [Service]) -> Text { services.map(service => Text(service)).join(", ") }

pub fn service_key(name: Str) -> Text { unicode.name_key(visible_words(name)) }

// Pasted text may have no-break spaces, and characters that can't be seen at all.
pub fn visible_words(text: Str) -> Text {
  visible = unicode.split_where(text, char => unicode.is_default_ignorable(char)).join("")
  unicode.words(visible).join(" ")
}

pub data Procedure { text: Words, minutes: Minutes }

// A draft may have an irreversible step whose recovery plan hasn't been written yet.
pub type Reversal = undo(Procedure) | irreversible(recovery: Procedure?)

pub data Step {
  title: Words,
  minutes: StepMinutes,
  services: Services,
  check: Procedure,
  reversal: Reversal,
}

// The undo procedure, or the recovery plan that stands in for it.
pub fn Step.way_back(self) -> Procedure? {
  match @reversal {
    :undo(procedure) => procedure
    :irreversible(recovery) => recovery
  }
}

pub fn Step.lacks_recovery(self) -> Bool { @reversal is :irreversible(none) }

pub data Plan { title: Words, engineer: Words, window: Span, steps: List<Step> = [] }

pub spec fn Plan.names(self, service: Service) -> Bool {
  @steps.any(step => step.services.has(service))
}

pub fn Plan.services(self) -> List<Service> {
  claim every service: Service { result.has(service) == @names(service) }

  @steps.flat_map(step => step.services)
}

pub table BookingKind | label: Str {
  freeze              | "freeze"
  approved_work       | "approved work"
}

// A time when these services can't be changed. With none listed, it covers every service.
pub data Booking { kind: BookingKind, title: Words, span: Span, services: List<Service> }

pub fn Booking.covers(self, step: Step) -> Bool {
  @services.is_empty() or step.services.any(service => @services.has(service))
}

pub fn Booking.bears_on(self, plan: Plan) -> Bool {
  @span.overlaps(plan.window) and plan.steps.any(step => @covers(step))
}

pub fn Plan.bookings_around(self, bookings: [Booking]) -> List<Booking> {
  bookings.filter(booking => booking.bears_on(self))
}

expect service_key("  Card   Payments ") == "card payments"

test "any name that a register may hold can be read" (typed: Text) {
  saved = unicode.name_key(each(typed, "\u{200b}")).words().list().join(" ")
  expect (Service.read(saved) is none) == saved.is_empty()
}
