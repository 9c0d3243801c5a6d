// Reads and writes times and durations for people, in their own time zone.
import time
import zone { LocalTime, Zone }
import ./plan { Instant, Minutes, Span }

pub data Unreadable { message: Text }

pub fn moment(at: Instant) -> Moment { Moment.from_seconds(at * 60) }

// Seconds are dropped.
pub fn read_clock() -> Instant { Clock.now().seconds() / 60 }

// Reads "2027-01-09 22:00". A time that the clocks show twice needs its offset too, as in "+0100".
pub fn parse_time(local: Zone, text: Str) -> Instant {
  expected = Unreadable { message: "write a date and a time, such as 2027-01-09 22:00" }
  words = text.words().list()
  if not (2 <= words.size <= 3) or words[1].size != "22:00".size { fail expected }
  date = time.Date.parse(words[0]) else fail expected
  time_of_day = time.TimeOfDay.parse(words[1]) else fail expected

  candidates: List<Moment> = match local.to_moment(LocalTime { date, time: time_of_day }) {
    :unique(only) => [only]
    :ambiguous(first, second) => [first, second]
    :skipped(_, _) => fail Unreadable { message: "the clocks skip that time" }
  }

  offsets = candidates.map(candidate => local.format("%z", candidate))
  choices = offsets.join(" or ")
  chosen = match words.get(2) {
    some(offset) => offsets.find(offset)
      else fail Unreadable { message: "the offset then is {choices}" }
    none if offsets.size == 1 => 0
    none => fail Unreadable { message: "the clocks show that time twice, so add {choices}" }
  }

  seconds = candidates[chosen].seconds()
  if seconds % 60 == 0 and Instant.of(seconds / 60) is some(at) { return at }
  fail Unreadable { message: "that date is out of range" }
}

fn is_repeated(local: Zone, at: Instant) -> Bool {
  local.to_moment(local.to_local(moment(at))) is :ambiguous(_, _)
}

// Writes a time as `parse_time` reads it.
pub fn typed_time(local: Zone, at: Instant) -> Text {
  local.format(if is_repeated(local, at) { "%F %R %z" } else { "%F %R" }, moment(at))
}

pub fn moment_text(local: Zone, at: Moment) -> Text { local.format("%a %-d %b %Y %R %Z", at) }

pub fn span_text(local: Zone, span: Span) -> Text {
  [span.start, span.end].map(at => moment_text(local, moment(at))).join(" to ")
}

const week = 7 * 24 * 60

// Writes the times of one window briefly, yet so that none can be mistaken for another.
pub fn short_time(local: Zone, window: Span, minutes: Int) -> Text {
  at = Instant.of(minutes) else return "out of range"
  day = if (at - window.start).abs() < week / 2 { "%a" } else { "%F" }

  // A repeated hour is unclear even if the window ends, or starts, before it comes round again.
  offsets = [moment(window.start) - 2h, moment(window.end) + 2h, moment(at)].map(
    near => local.offset_at(near).seconds
  )
  is_plain = offsets.all(offset => offset == offsets[0]) and not is_repeated(local, at)
  zone_name = if is_plain { "" } else { " %Z" }
  local.format("{day} %R{zone_name}", moment(at))
}

// Reads "90", "90m", "2h" or "1h30".
pub fn parse_duration(text: Str) -> Minutes {
  total = count_minutes(text.trim().lower_ascii())
    else fail Unreadable { message: "write minutes or hours, such as 45 or 1h30" }
  Minutes.of(total) else fail Unreadable { message: "that's more than a year" }
}

fn count_minutes(text: Str) -> i128? {
  (hours, minutes) = match text.cut('h') {
    (alone, none) => ("0", alone)
    (before, some(after)) => (before, if after.is_empty() { "0" } else { after.trim() })
  }

  i128(try hours.to_u64()) * 60 + i128(try minutes.trim_suffix("m").to_u64())
}

pub fn duration_text(minutes: Int) -> Text {
  if minutes < 0 { return "-{duration_text(-minutes)}" }
  match (minutes / 60, minutes % 60) {
    (0, rest) => "{rest}m"
    (hours, 0) => "{hours}h"
    (hours, rest) => "{hours}h{rest.zero_pad(2)}m"
  }
}

pub fn hours_in_words(minutes: Int) -> Text {
  hours = (minutes / 60).with_noun("hour")
  if minutes % 60 == 0 { hours } else { "{hours} {(minutes % 60).with_noun("minute")}" }
}
