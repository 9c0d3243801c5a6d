// A page of plain text, which is shown on the screen or saved to a file.
import printf
import unicode
import extra/tui

// It fits inside a border and a scrollbar on a terminal of 80 columns.
const width = 75
const label_width = 14
const break_mark = "↩"

pub type Tone = plain | heading | good | caution | bad

pub data Line { text: Text, tone: Tone = :plain, is_procedure: Bool = false }

pub data Page { lines: List<Line> = [] }

pub fn Page.heading(edit self, text: Str) {
  if not @lines.is_empty() { @lines.push(Line { text: "" }) }
  @paragraph(text, :heading)
}

pub fn Page.paragraph(edit self, text: Str, tone: Tone = :plain) { @wrap("", text, tone) }

pub fn Page.field(edit self, label: Str, text: Str, tone: Tone = :plain) {
  @wrap("  {label}".pad_end(label_width), text, tone)
}

// Each typed line stays whole, since it may be a command that someone will copy.
pub fn Page.procedure(edit self, label: Str, text: Str, tone: Tone = :plain) {
  for at, line in safe_lines(text) {
    margin = "  {if at == 0 { label } else { "" }}".pad_end(label_width)
    @lines.push(Line { text: margin + line.trim_end(), tone, is_procedure: true })
  }
}

// The first row is the header.
pub fn Page.columns(edit self, rows: [List<Text>]) {
  for line in unicode.format_table(rows, []).lines() { @lines.push(Line { text: "  {line}" }) }
}

fn Page.wrap(edit self, prefix: Str, text: Str, tone: Tone) {
  run = tui.Run { text: safe_lines(text).join("\n") }
  for at, row in tui.wrap([run], width - prefix.size) {
    margin = if at == 0 { prefix } else { " ".repeat(prefix.size) }
    @lines.push(Line { text: margin + row.map(part => part.text).join("").trim_end(), tone })
  }
}

fn safe_lines(text: Str) -> List<Text> {
  text.lines().map(line => printf.replace_control_chars(line.replace("\t", "  ")))
}

// Breaks each line of a procedure that's too wide for a screen, and marks where.
pub fn Page.lines_within(self, columns: Int) -> List<Line> {
  // A narrow screen has no room for a margin.
  indent = if columns >= 2 * label_width { label_width } else { 0 }
  var lines = List<Line>()
  for line in @lines {
    if not line.is_procedure or tui.display_width(line.text) <= columns {
      lines.push(line)
      continue
    }

    pieces = pieces_within(line.text[indent..], columns - indent - tui.display_width(break_mark))
    broken = line.text[..indent] + pieces.join("{break_mark}\n{" ".repeat(indent)}")
    for text in broken.lines() { lines.push(Line { text, tone: line.tone }) }
  }

  lines
}

// It drops no space, since one may matter to a command.
fn pieces_within(text: Str, columns: Int) -> List<Text> {
  // `wrap` lets spaces pass the edge. This leaves room for one, and any more start a new piece.
  rows = tui.wrap([tui.Run { text }], max(columns - 1, 1))
  rows.flat_map(row => cut_to_fit(row.map(part => part.text).join(""), columns))
}

fn cut_to_fit(take text: Text, columns: Int) -> List<Text> {
  if tui.display_width(text) <= columns { return [text] }

  var pieces = List<Text>(), piece = ""
  for grapheme in unicode.graphemes(text) {
    if piece != "" and tui.display_width(piece + grapheme) > columns {
      pieces.push(replace(edit piece, ""))
    }

    piece.add(grapheme)
  }

  pieces + [piece]
}

pub fn Page.text(self) -> Text { @lines.map(line => "{line.text}\n").join("") }

test "a long field wraps under itself, and control characters are left out" {
  var page = Page {}
  page.field("Undo", "{"word ".repeat(12)}last")
  expect page.text() == "  Undo        {"word ".repeat(11)}word\n              last\n"

  page.paragraph("\x1b[2J")
  expect not page.text().contains("\x1b")
}

test "a procedure of several lines keeps them, and so does a field" {
  var page = Page {}
  page.procedure("Undo", "stop\n\trestore")
  expect page.text() == "  Undo        stop\n                restore\n"

  page = Page {}
  page.field("Reason", "stuck\n\tagain")
  expect page.text() == "  Reason      stuck\n                again\n"
}

test "a broken procedure fits its screen, and loses not even a space" (typed: Text, gap: u8) {
  var page = Page {}
  page.procedure("Undo", "<{typed}{" ".repeat(gap)}{typed}>".replace("\n", " "))
  lines = page.lines_within(30).map(line => line.text)
  expect lines.all(line => tui.display_width(line) <= 30)
  expect "{lines.join("\n")}\n".replace("↩\n              ", "") == page.text()
}
