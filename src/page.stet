// A page of plain text, which is shown on the screen or saved to a file.
import printf
import unicode
import extra/tui

// It fits inside a border and a scrollbar on a terminal of 80 columns.
const width = 75
const label_width = 14

pub type Tone = plain | heading | good | caution | bad

pub data Line { text: Text, tone: Tone = :plain }

pub data Page { lines: List<Line> = [] }

pub fn Page.heading(edit self, text: Str) {
  if not @lines.is_empty() { @lines.push(Line { text: "" }) }
  @paragraph(text, :heading)
}

pub fn Page.paragraph(edit self, text: Str, tone: Tone = :plain) { @wrap("", text, tone) }

pub fn Page.field(edit self, label: Str, text: Str, tone: Tone = :plain) {
  @wrap("  {label}".pad_end(label_width), text, tone)
}

// The first row is the header.
pub fn Page.columns(edit self, rows: [List<Text>]) {
  for line in unicode.format_table(rows, []).lines() { @lines.push(Line { text: "  {line}" }) }
}

fn Page.wrap(edit self, prefix: Str, text: Str, tone: Tone) {
  safe_lines = text.lines().map(line => printf.replace_control_chars(line.replace("\t", "  ")))
  run = tui.Run { text: safe_lines.join("\n") }
  for at, row in tui.wrap([run], width - prefix.size) {
    margin = if at == 0 { prefix } else { " ".repeat(prefix.size) }
    @lines.push(Line { text: margin + row.map(part => part.text).join("").trim_end(), tone })
  }
}

pub fn Page.text(self) -> Text { @lines.map(line => "{line.text}\n").join("") }

test "a long field wraps under itself, and control characters are left out" {
  var page = Page {}
  page.field("Undo", "{"word ".repeat(12)}last")
  expect page.text() == "  Undo        {"word ".repeat(11)}word\n              last\n"

  page.paragraph("\x1b[2J")
  expect not page.text().contains("\x1b")
}

test "a procedure of several lines keeps them" {
  var page = Page {}
  page.field("Undo", "stop\n\trestore")
  expect page.text() == "  Undo        stop\n                restore\n"
}
