// Considers a failure at each step of a plan, and works out its deadlines. Times are counted as an
// Instant's are, but those of a plan that doesn't fit may lie anywhere.
import ./plan { Booking, Instant, Plan, Span, Step }

// An edge of the time that's free. It's the window's own unless a booking sets it.
pub data Limit { at: Instant, booking: Booking? = none }

pub data Timing {
  // The step can't begin before this, even if the work is ahead of plan.
  earliest: Limit,
  // When the step starts and when its check ends, if all goes to plan.
  start: Int,
  checked: Int,
  // The minutes that it takes to back out of this step and of every one before it.
  recovery: Int,
  // When backing out has to be over.
  cutoff: Limit,
}

// When everything is back as it was, if the step starts on time and fails its check.
pub fn Timing.recovered(self) -> Int { @checked + @recovery }

// The last moment to begin backing out.
pub fn Timing.decide_by(self) -> Int { @cutoff.at - @recovery }

// The last moment at which the step can begin, and still leave time to back out.
pub fn Timing.last_start(self) -> Int { @start + @spare() }

// It's negative if recovery would end too late.
pub fn Timing.spare(self) -> Int { @cutoff.at - @recovered() }

pub type Schedule =
  | no_steps
  // Without this step's recovery plan, nobody knows how long backing out would take.
  | needs_recovery(step: Size)
  | timed(List<Timing>)

pub fn Schedule.passes(self) -> Bool {
  self is :timed(timings) and timings.all(timing => timing.spare() >= 0)
}

// Finds when a step's services are free, around its planned start. If they're booked at that
// moment, the second limit is the start of that booking, and so the step doesn't fit.
fn free_time(window: Span, step: Step, start: Int, bookings: [Booking]) -> (Limit, Limit) {
  var from = Limit { at: window.start }, until = Limit { at: window.end }
  for booking in bookings {
    if not booking.covers(step) { continue }
    if booking.span.end <= start {
      if booking.span.end > from.at { from = Limit { at: booking.span.end, booking } }
    } else if booking.span.start < until.at {
      until = Limit { at: booking.span.start, booking }
    }
  }

  (from, until)
}

pub fn work_out(plan: Plan, bookings: [Booking]) -> Schedule {
  if plan.steps.is_empty() { return :no_steps }

  var timings = List<Timing>(), start: Int = plan.window.start, recovery = 0
  var cutoff = Limit { at: plan.window.end }
  for at, step in plan.steps {
    way_back = step.way_back() else return :needs_recovery(at)
    checked = start + step.minutes + step.check.minutes
    recovery += way_back.minutes

    // Backing out goes through the earlier steps' services too, so their cutoff still applies.
    (earliest, until) = free_time(plan.window, step, start, bookings)
    if until.at < cutoff.at { cutoff = until }
    timings.push(Timing { earliest, start, checked, recovery, cutoff })
    start = checked
  }

  :timed(timings)
}
