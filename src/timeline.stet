// Draws a window as a bar, as it would be used if one step failed.
import extra/tui { Run, Style }
import ./plan { Span }
import ./schedule { Timing }

table Phase   | mark: Str | legend: Str   | style: Style {
  earlier     | "━"       | "earlier"     | Style { color: :blue }
  working     | "█"       | "this step"   | Style { color: :cyan }
  backing_out | "▒"       | "backing out" | Style { color: :yellow }
  spare       | "·"       | "spare"       | Style { color: :green }
  blocked     | "×"       | "blocked"     | Style { dim: true }
  overrun     | "!"       | "overrun"     | Style { color: :red, bold: true }
}

fn phase_at(timing: Timing, minute: Int) -> Phase {
  if minute < timing.start { return :earlier }
  if minute >= timing.limit.at {
    return if minute < timing.recovered() { :overrun } else { :blocked }
  }

  if minute < timing.checked { return :working }
  if minute < timing.recovered() { :backing_out } else { :spare }
}

// Each column shows the last minute of its share of the time.
pub fn bar(window: Span, timing: Timing, columns: Size) -> List<Run> {
  minutes = max(window.end, timing.recovered()) - window.start
  List.filled_by(columns, column => {
    phase = phase_at(timing, window.start + ((column + 1) * minutes - 1) / columns)
    Run { text: phase.mark, style: phase.style }
  })
}

pub fn legend() -> List<Run> {
  Phase.all.map(phase => Run { text: "{phase.mark} {phase.legend}  ", style: phase.style })
}
