// Puts a request's schedule into words.
import zone { Zone }
import ./page { Page, Tone }
import ./plan { Booking, Instant, Procedure, Step, comma_list }
import ./record { Record }
import ./register { Register }
import ./request { Request }
import ./schedule { Edge, Schedule, Timing, decide_by_if_missed, least_spare, to_finish }
import ./times { duration_text, moment_text, short_time, span_text }

pub table Document | title: Str    | file_suffix: Str {
  review           | "Review page" | "review.txt"
  run_sheet        | "Run sheet"   | "run-sheet.txt"
}

pub type Report {
  pub readonly request: read Request,
  pub readonly record: Record,
  pub readonly schedule: Schedule,
  pub readonly local: read Zone,
  pub readonly register: read Register,
}

pub fn Report.new(register: Register, request: Request, local: Zone) -> Report {
  record = request.status.record()
  Report { request, record, schedule: register.schedule_for(request), local, register }
}

pub fn Report.time_text(self, time: Int) -> Text { short_time(@local, @request.plan.window, time) }

pub data Verdict { word: Text, reason: Text, tone: Tone }

pub fn Verdict.headline(self) -> Text { "{@word}  {@reason}" }

// An ended request has its outcome for a verdict.
pub fn Report.verdict(self) -> Verdict {
  timings = match @schedule {
    :no_steps => return incomplete("The plan has no steps.")
    :needs_recovery(at) =>
      return incomplete("Step {at + 1} is irreversible, and needs its own recovery plan.")
    :timed(timings) => timings
  }

  if @request.status.ended_at() is some(ended) { return @outcome(timings, ended) }

  if timings.find_where(timing => timing.spare() < 0) is some(at) {
    return Verdict { word: "FAILS", reason: @shortfall(at, timings[at]), tone: :bad }
  }

  if @register.has_squeezed(@request) {
    reason = "It passes, but deadlines have moved since approval. Reissue the run sheet."
    return Verdict { word: "CHANGED", reason, tone: :caution }
  }

  spare = duration_text(least_spare(timings))
  reason = "Any one failed step can be recovered, with {spare} to spare."
  Verdict { word: "PASSES", reason, tone: :good }
}

fn incomplete(reason: Str) -> Verdict { Verdict { word: "INCOMPLETE", reason, tone: :caution } }

fn Report.outcome(self, timings: [Timing], ended: Instant) -> Verdict {
  limit = timings[@record.began.size - 1].limit.at
  reason = "It ended {@time_text(ended)}, and its limit was {@time_text(limit)}."
  if ended <= limit { return Verdict { word: "ON TIME", reason, tone: :good } }
  Verdict { word: "OVERRAN", reason: "by {duration_text(ended - limit)}. {reason}", tone: :bad }
}

fn Report.shortfall(self, at: Size, timing: Timing) -> Text {
  need = if timing.checked > timing.limit.at {
    start = min(timing.start, @record.began.get(at) else timing.start)
    "Step {at + 1} runs from {@time_text(start)} to {@time_text(timing.checked)}"
  } else {
    "If step {at + 1} fails, recovery ends {@time_text(timing.recovered())}"
  }

  "{need}, but {@limit_reason(timing.limit)}."
}

pub fn Report.limit_reason(self, limit: Edge) -> Text {
  booking = limit.booking else return "the window closes {@time_text(limit.at)}"
  "{booking_name(booking)} runs from {@time_text(limit.at)} to {@time_text(booking.span.end)}"
}

pub fn booking_name(booking: Booking) -> Text { "the {booking.kind.label} \"{booking.title}\"" }

// The names are quoted, so that "all" or "ledger cards" is seen to be the name of one service.
pub fn services_text(booking: Booking) -> Text {
  names = booking.services.map(service => "\"{service}\"").join(", ")
  match booking.services.size {
    0 => "every service"
    1 => "the service {names}"
    else => "the services {names}"
  }
}

pub fn Report.status(self) -> Text {
  word = @request.status.word()
  approval = @request.status.approval() else return word
  approved = "approved by {approval.approver}"
  if @request.status.has_begun() { "{word}, {approved}" } else { approved }
}

// The bookings that the review page counts, and that an approval from it therefore rests on.
pub fn Report.bookings_around(self) -> List<Booking> {
  @request.plan.bookings_around(@register.bookings_for(@request))
}

// `exported` is none for a page that's on the screen.
pub fn Report.page(self, document: Document, exported: Moment? = none) -> Page {
  match document {
    :review => @review(exported)
    :run_sheet => @run_sheet(exported)
  }
}

fn Report.cover(self, title: Str, exported: Moment?) -> Page {
  var page = Page {}
  page.heading("{title}: {@request.name()} {@request.plan.title}")
  if exported is some(at) {
    page.field("Exported", moment_text(@local, at))
    page.paragraph("  This copy isn't updated. Check the request before you act on it.")
  }

  page.field("Engineer", @request.plan.engineer)
  page.field("Window", span_text(@local, @request.plan.window))
  page.field("Status", @status())
  verdict = @verdict()
  page.field(verdict.word, verdict.reason, verdict.tone)
  page
}

fn Report.review(self, exported: Moment? = none) -> Page {
  var page = @cover("REVIEW", exported)
  if @schedule is :timed(timings) {
    page.heading("If a step fails at the end of its check")
    page.columns(@failure_rows(timings))
  }

  bookings = Set.of(@register.bookings_for(@request))
    .keys()
    .filter(booking => booking.span.overlaps(@request.plan.window))
  page.heading("Freezes and approved work on these services, in this window")
  @add_bookings(edit page, @request.plan.bookings_around(bookings))

  // A service that's misspelled would slip past its freeze, and only a person can notice that.
  // An ended request has kept only the bookings that counted.
  if @request.status is not :ended(_, _, _) {
    page.heading("On other services, and so not counted")
    @add_bookings(edit page, bookings.filter(booking => not booking.bears_on(@request.plan)))
  }

  for at, step in @request.plan.steps {
    page.heading(step_heading(at, step))
    page.field("Services", comma_list(step.services))
    page.field("Duration", duration_text(step.minutes))
    page.procedure("Check", procedure_text(step.check))
    page.procedure(
      way_back_label(step),
      way_back_text(step),
      if step.lacks_recovery() { :bad } else { :plain },
    )
  }

  page
}

fn Report.add_bookings(self, edit page: Page, bookings: [Booking]) {
  if bookings.is_empty() { page.paragraph("  None") }
  for booking in bookings {
    label = if booking.kind is :freeze { "Freeze" } else { "Work" }
    when = "{@time_text(booking.span.start)} to {@time_text(booking.span.end)}"
    page.field(label, "{booking.title}: {when}, on {services_text(booking)}")
  }
}

fn Report.failure_rows(self, timings: [Timing]) -> List<List<Text>> {
  var rows: List<List<Text>> = [["Step", "Fails at", "Recovery", "Recovered", "Limit", "Spare"]]
  for at, timing in timings {
    rows.push([
      "{at + 1}",
      @time_text(timing.checked),
      duration_text(timing.recovery),
      @time_text(timing.recovered()),
      @time_text(timing.limit.at),
      if timing.spare() < 0 {
        "{duration_text(-timing.spare())} OVER"
      } else {
        duration_text(timing.spare())
      },
    ])
  }

  rows
}

fn Report.run_sheet(self, exported: Moment? = none) -> Page {
  var page = @cover("RUN SHEET", exported)
  if not @request.status.has_begun() and not @schedule.passes() {
    page.field("DO NOT RUN", "Only a plan that passes is given deadlines.", :bad)
    return page
  }

  match @request.status {
    :draft | :submitted => page.field("DO NOT RUN", "This request hasn't been approved.", :bad)
    :ended(_, _, _) => page.field("DO NOT RUN", "This request has ended.", :bad)
    :approved(_) | :running(_, _) => {}
  }

  @add_backing_out(edit page)

  :timed(timings) = @schedule else panic("a plan that has passed is timed")
  for at in 0..timings.size { @add_instructions(edit page, timings, at) }

  page.heading("Backing out: start at the last step that was begun, and work down")
  add_ways_back(edit page, @request.plan.steps)
  page
}

// Lists how to back out of these steps, last first.
pub fn add_ways_back(edit page: Page, steps: [Step]) {
  for at, step in reverse steps {
    page.procedure("Step {at + 1}", "{way_back_label(step)}: {way_back_text(step)}")
  }
}

fn Report.add_instructions(self, edit page: Page, timings: [Timing], at: Size) {
  (step, timing) = (@request.plan.steps[at], timings[at])
  page.heading(step_heading(at, step))
  page.field("Services", comma_list(step.services))
  page.field(
    "Planned",
    "{@time_text(timing.start)} to {@time_text(timing.checked)}, including the check",
  )
  if timing.not_before.booking is some(booking) {
    page.field(
      "Not before",
      "{@time_text(timing.not_before.at)}, when {booking_name(booking)} ends.",
      :caution,
    )
  }

  match to_finish(timings, at) {
    :begin_by(deadline) => if deadline < timing.last_start() {
      page.field("To finish", "Begin by {@time_text(deadline)}, or the later steps won't all fit.")
    }
    :no_start(_, _) =>
      page.field("To finish", "No start would finish, allowing for the waits.", :bad)
  }

  instead = match decide_by_if_missed(timings, at) {
    some(deadline) => "back out, starting by {@time_text(deadline)}"
    none => "call the change off"
  }

  page.field(
    "Last start",
    "{@time_text(timing.last_start())}. If it's missed, {instead}.",
    :caution,
  )
  page.procedure("Check", procedure_text(step.check))
  page.field(
    "Decide by",
    "{@time_text(timing.decide_by())}. If the check hasn't passed, back out at once.",
    :caution,
  )
  page.field(
    "Backing out",
    "Takes {duration_text(timing.recovery)}, and {@limit_reason(timing.limit)}.",
  )

  (began, passed) = (@record.began.get(at), @record.passed.get(at))
  boxes = "[{if passed is none { " " } else { "x" }}] Pass   [ ] Fail"
  page.field("Record", "Began {@time_or_blank(began)}   Checked {@time_or_blank(passed)}   {boxes}")
}

fn Report.time_or_blank(self, recorded: Instant?) -> Text {
  @time_text(recorded else return "____:____")
}

pub fn Report.add_backing_out(self, edit page: Page) {
  out = @record.backing_out else return
  ended = if out.ended is some(time) { "   Ended {@time_text(time)}" } else { "" }
  page.field("Backing out", "Began {@time_text(out.began)}{ended}")
  page.field("Reason", out.reason)
}

pub fn step_heading(at: Size, step: Step) -> Text {
  "Step {at + 1}: {step.title}{if step.reversal is :undo(_) { "" } else { " (IRREVERSIBLE)" }}"
}

pub fn procedure_text(procedure: Procedure) -> Text {
  "{procedure.text} ({duration_text(procedure.minutes)})"
}

pub fn way_back_label(step: Step) -> Str {
  if step.reversal is :undo(_) { "Undo" } else { "Recover" }
}

pub fn way_back_text(step: Step) -> Text {
  procedure_text(step.way_back() else return "There's no recovery plan yet.")
}
