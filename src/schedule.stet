// Considers a failure at each step of a plan, and works out its deadlines. Times are counted as an
// Instant's are, but those of a plan that doesn't fit may lie anywhere.
import ./plan { Plan }

pub data Timing {
  // When the step starts and when its check ends, if all goes to plan.
  start: Int,
  checked: Int,
  // The minutes that it takes to back out of this step and of every one before it.
  recovery: Int,
  // When backing out has to be over.
  cutoff: Int,
}

// When everything is back as it was, if the step starts on time and fails its check.
pub fn Timing.recovered(self) -> Int { @checked + @recovery }

// The last moment to begin backing out.
pub fn Timing.decide_by(self) -> Int { @cutoff - @recovery }

// The last moment at which the step can begin, and still leave time to back out.
pub fn Timing.last_start(self) -> Int { @start + @spare() }

// It's negative if recovery would end too late.
pub fn Timing.spare(self) -> Int { @cutoff - @recovered() }

pub type Schedule =
  | no_steps
  // Without this step's recovery plan, nobody knows how long backing out would take.
  | needs_recovery(step: Size)
  | timed(List<Timing>)

pub fn Schedule.passes(self) -> Bool {
  self is :timed(timings) and timings.all(timing => timing.spare() >= 0)
}

pub fn work_out(plan: Plan) -> Schedule {
  if plan.steps.is_empty() { return :no_steps }

  var timings = List<Timing>(), start: Int = plan.window.start, recovery = 0
  for at, step in plan.steps {
    way_back = step.way_back() else return :needs_recovery(at)
    checked = start + step.minutes + step.check.minutes
    recovery += way_back.minutes
    timings.push(Timing { start, checked, recovery, cutoff: plan.window.end })
    start = checked
  }

  :timed(timings)
}
