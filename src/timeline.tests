import ./schedule { Edge }

// A step from minute 20 to minute 40, in a window of 100 minutes.
fn drawn(recovery: Int, limit: Edge) -> Text {
  timing = Timing { not_before: Edge { at: 0 }, start: 20, checked: 40, recovery, limit }
  bar(Span { start: 0, end: 100 }, timing, 10).map(run => run.text).join("")
}

expect drawn(30, Edge { at: 90 }) == "━━██▒▒▒··×"
expect drawn(30, Edge { at: 60 }) == "━━██▒▒!×××"
expect drawn(61, Edge { at: 100 }) == "━██▒▒▒▒▒▒!"
