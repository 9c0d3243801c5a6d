import ./samples { at, recorded }

test "each event is timed by the clock, unless that's behind the last one" {
  record = recorded([(:begin, at(22)), (:pass, at(22, 25)), (:begin, at(22, 20))])
  expect record.began == [at(22), at(22, 25)] and record.passed == [at(22, 25)]
}

test "steps begin and pass by turns, and only its end can follow backing out" {
  events = [Event.begin, :pass, :back_out("Balance is out"), :end]
  var record = Record.new(), allowed = List<List<Event>>()
  for event in events {
    allowed.push(events.filter(next => record.can_add(next)))
    record.add(event, at(22))
  }

  expect allowed == [[:begin], [:pass, events[2]], [:begin, events[2]], [:end]]
  expect record.has_ended(3) and not events.any(next => record.can_add(next))
}

fn Record.times(self) -> List<Instant> {
  var times = List<Instant?>()
  for step, began in @began { times.extend([began, @passed.get(step)]) }
  if @backing_out is some(out) { times.extend([out.began, out.ended]) }
  times.filter_map(time => time)
}

test "however the clock jumps, a record stays in order, only grows, and reads back" (
  tries: List<(Event, Instant)>,
) {
  var record = Record.new()
  for (event, clock) in tries {
    if not record.can_add(event) { continue }
    before = record.times()
    record.add(event, clock)
    expect record.times() == before + [max(clock, before.max() else 0)]
    expect json.decode<Record>(json.encode(record)) == record
  }
}

test "a record that's out of order can't be read" {
  saved = each(
    `{"began":[5],"passed":[4]}`,
    `{"began":[5,6],"passed":[7]}`,
    `{"began":[5,6],"passed":[]}`,
    `{"began":[],"passed":[5]}`,
    `{"began":[5],"passed":[7],"backing_out":{"began":6,"reason":"Late"}}`,
    `{"began":[5],"passed":[],"backing_out":{"began":6,"reason":"Late","ended":5}}`,
  )
  expect json.try_decode<Record>(saved) is none
}
