import ./schedule { Limit }

// A step from minute 20 to minute 40, in a window of 100 minutes.
fn drawn(recovery: Int, cutoff: Limit) -> Text {
  timing = Timing { earliest: Limit { at: 0 }, start: 20, checked: 40, recovery, cutoff }
  bar(Span { start: 0, end: 100 }, timing, 10).map(run => run.text).join("")
}

expect drawn(30, Limit { at: 90 }) == "━━██▒▒▒··×"
expect drawn(30, Limit { at: 60 }) == "━━██▒▒!×××"
expect drawn(61, Limit { at: 100 }) == "━██▒▒▒▒▒▒!"
