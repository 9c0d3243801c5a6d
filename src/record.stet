// What happened on the night, and when. It can only be added to.
import json { Json }
import ./plan { Instant, Words }

pub type Event = begin | pass | back_out(reason: Words) | end

pub data BackingOut { began: Instant, reason: Words, ended: Instant? = none }

// `began` and `passed` have a time for each step that has got that far.
pub type Record {
  pub readonly began: List<Instant>,
  pub readonly passed: List<Instant>,
  pub readonly backing_out: BackingOut?,
}
  // One step is under way at most, and the times are in order.
  claim @passed.size <= @began.size <= @passed.size + 1
  claim every at, time in @passed { at < @began.size and @began[at] <= time }
  claim every at, time in @passed { at + 1 >= @began.size or time <= @began[at + 1] }
  claim if @backing_out is some(out) {
    (every time in @began { time <= out.began })
      and (every time in @passed { time <= out.began })
      and (if out.ended is some(ended) { out.began <= ended })
  }

  claim every method { @keeps(old self) }

pub Record is Json

// Whether all that was recorded is still there, as it was.
pub spec fn Record.keeps(self, was: Record) -> Bool {
  (every at, time in was.began { at < @began.size and @began[at] == time })
    and (every at, time in was.passed { at < @passed.size and @passed[at] == time })
    and if was.backing_out is some(then) {
      @backing_out is some(now)
        and now.began == then.began
        and now.reason == then.reason
        and (then.ended is none or now.ended == then.ended)
    }
}

pub fn Record.new() -> Record { Record { began: [], passed: [], backing_out: none } }

pub fn Record.last_time(self) -> Instant? {
  if @backing_out is some(out) { return out.ended else out.began }
  if @began.size > @passed.size { @began.last() } else { @passed.last() }
}

pub spec fn Record.has_time(self, time: Instant) -> Bool {
  @began.has(time)
    or @passed.has(time)
    or (@backing_out is some(out) and (out.began == time or out.ended == time))
}

// If the clock is behind the last record, that record's time counts as now.
pub fn Record.now(self, clock: Instant) -> Instant {
  claim result >= clock and (result == clock or @has_time(result))
  claim every time: Instant {
    if @has_time(time) { time <= result }
  }

  proof is_in_order_up_to(self, @began.size)
  max(clock, @last_time() else clock)
}

pub fn Record.has_step_under_way(self) -> Bool {
  @backing_out is none and @began.size > @passed.size
}

pub fn Record.can_back_out(self) -> Bool { @backing_out is none and not @began.is_empty() }

// Whether this event can come next. Whether there's time for it is another matter.
pub fn Record.can_add(self, event: Event) -> Bool {
  match event {
    :begin => @backing_out is none and @began.size == @passed.size
    :pass => @has_step_under_way()
    :back_out(_) => @can_back_out()
    :end => @backing_out is some(out) and out.ended is none
  }
}

pub fn Record.has_ended(self, step_count: Size) -> Bool {
  if @backing_out is some(out) { out.ended is not none } else { @passed.size == step_count }
}

// Whether this is the record that was there, with the event added and nothing else.
pub spec fn Record.is_result_of(self, was: Record, event: Event, time: Instant) -> Bool {
  @began == (if event is :begin { was.began + [time] } else { was.began })
    and @passed == (if event is :pass { was.passed + [time] } else { was.passed })
    and match event {
      :begin | :pass => @backing_out is none
      :back_out(reason) => @backing_out == BackingOut { began: time, reason }
      :end => was.backing_out is some(out) and @backing_out == BackingOut { ..out, ended: time }
    }
}

pub fn Record.add(edit self, event: Event, clock: Instant) {
  require @can_add(event)

  claim @is_result_of(old self, event, (old self).now(clock))

  now = @now(clock)
  match event {
    :begin => @began.push(now)
    :pass => @passed.push(now)
    :back_out(reason) => @backing_out = BackingOut { began: now, reason }
    :end => {
      edit out = @backing_out else panic("only backing out can be ended")
      out.ended = now
    }
  }
}

proof fn is_in_order_up_to(record: Record, count: Size) {
  require count <= record.began.size

  claim every at in 0..count - 1 {
    record.began[at] <= record.passed[at] <= record.began[count - 1]
  }

  if count > 1 { is_in_order_up_to(record, count - 1) }
}
