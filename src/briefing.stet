// Puts the instruction and the record into words, for the run screen.
import ./instruction { Obstacle }
import ./page { Line, Page, Tone }
import ./plan { Instant, comma_list }
import ./report { Report, add_ways_back, booking_name, procedure_text, step_heading }
import ./schedule { Edge, LateWait, Timing }
import ./times { duration_text }

// The headline is short, so that the instruction and its deadline show on any terminal.
pub data Briefing { headline: Line, details: Page }

fn briefing(text: Str, tone: Tone, take details: Page) -> Briefing {
  Briefing { headline: Line { text, tone }, details }
}

// An ended request has its outcome in place of an instruction.
pub fn brief(report: Report, clock: Instant) -> Briefing {
  given = report.register.instruction_for(report.request, clock) else {
    verdict = report.verdict()
    return briefing(verdict.headline(), verdict.tone, Page {})
  }

  :timed(timings) = report.schedule else panic("an approved plan is timed")
  match given {
    :backing_out(limit) => backing_out(report, limit)
    :call_off(obstacle) => briefing("CALL OFF the change.", :bad, why(report, timings, [obstacle]))
    :back_out(decide_by, minutes_late, obstacles) =>
      back_out(report, decide_by, minutes_late, why(report, timings, obstacles))
    :check(until) => check(report, until)
    :wait(until) => wait(report, until)
    :behind(minutes, worst_wait) => behind(report, timings, minutes, worst_wait)
    :go(to_finish) => {
      text = "GO by {report.time_text(to_finish)}, to finish."
      briefing(text, :good, next_step(report))
    }
  }
}

fn backing_out(report: Report, limit: Edge) -> Briefing {
  var details = Page {}
  add_ways_back(edit details, report.request.plan.steps[..report.record.began.size])
  briefing("BACKING OUT must be over by the limit, {report.time_text(limit.at)}.", :bad, details)
}

fn back_out(report: Report, decide_by: Int, minutes_late: Int?, take details: Page) -> Briefing {
  lateness = minutes_late.map(minutes => " We're {duration_text(minutes)} late.")
  briefing("BACK OUT by {report.time_text(decide_by)}.{lateness else ""}", :bad, details)
}

fn why(report: Report, timings: [Timing], obstacles: [Obstacle]) -> Page {
  var page = Page {}
  for obstacle in obstacles {
    page.field("Why", match obstacle {
      :plan_fails => "The plan fails. {report.verdict().reason}"
      :missed(at) => missed_text(report, at, timings[at])
      :shut_out(at) => shut_out_text(report, at, timings[at])
      :overdue(at) => overdue_text(report, at, timings[at])
    })
  }

  page
}

fn missed_text(report: Report, at: Size, timing: Timing) -> Text {
  (last_start, cause) = (report.time_text(timing.last_start()), report.limit_reason(timing.limit))
  "Step {at + 1}'s last start has passed. It was {last_start}, since {cause}."
}

fn shut_out_text(report: Report, at: Size, timing: Timing) -> Text {
  (last_start, cause) = (report.time_text(timing.last_start()), report.limit_reason(timing.limit))
  "{not_before_text(report, at, timing)}, and its last start is {last_start}, since {cause}."
}

fn overdue_text(report: Report, at: Size, timing: Timing) -> Text {
  "Step {at + 1} is past its \"decide by\", and {report.limit_reason(timing.limit)}."
}

fn not_before_text(report: Report, at: Size, timing: Timing) -> Text {
  "Step {at + 1} can't begin before {report.time_text(timing.not_before.at)}"
}

fn check(report: Report, until: Int) -> Briefing {
  at = report.record.began.size - 1
  step = report.request.plan.steps[at]
  var details = Page {}
  details.procedure("Check", procedure_text(step.check))
  details.field("Under way", step_heading(at, step))

  text = "CHECK by {report.time_text(until)}. If it hasn't passed by then, back out."
  briefing(text, :heading, details)
}

fn wait(report: Report, until: Edge?) -> Briefing {
  var awaited = List<Text>(), details = Page {}
  if until is some(not_before) {
    awaited.push("until {report.time_text(not_before.at)}")
    details.field("For", match not_before.booking {
      some(booking) => "{booking_name(booking)} to end"
      none => "the window to open"
    })
  }

  for other in report.register.holding_up(report.request) {
    awaited.push("for {other.name()}")
    details.field("For", "{other.name()} {other.plan.title} to end, as it shares a service")
  }

  details.lines.append(next_step(report).lines)
  briefing("WAIT {awaited.join(", and ")}.", :caution, details)
}

fn behind(report: Report, timings: [Timing], minutes: Int, worst_wait: LateWait?) -> Briefing {
  var details = next_step(report)
  if worst_wait is some(LateWait { step, needed_by, .. }) {
    waiting = not_before_text(report, step, timings[step])
    details.field("Why", "{waiting}, and would have to by {report.time_text(needed_by)}.")
  }

  text = "BEHIND by {duration_text(minutes)}, which has to be made up to finish."
  briefing(text, :caution, details)
}

fn next_step(report: Report) -> Page {
  at = report.record.began.size
  step = report.request.plan.steps[at]
  var page = Page {}
  page.field("Next", step_heading(at, step))
  page.field("Services", comma_list(step.services))
  page
}

pub fn add_record(edit page: Page, report: Report) {
  page.heading("Record")
  if report.record.began.is_empty() { page.paragraph("  Nothing has begun.") }
  for at, began in report.record.began {
    passed = report.record.passed.get(at).map(time => "   Passed {report.time_text(time)}")
    page.field("Step {at + 1}", "Began {report.time_text(began)}{passed else ""}")
  }

  report.add_backing_out(edit page)
}
