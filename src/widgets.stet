// What the screens have in common.
import extra/term_ui as ui
import extra/tui { Style }
import ./page { Line, Page, Tone }

pub table style_of(tone: Tone) -> Style {
  :plain   => Style {}
  :heading => Style { color: :cyan, bold: true }
  :good    => Style { color: :green }
  :caution => Style { color: :yellow }
  :bad     => Style { color: :red, bold: true }
}

pub fn show_line(line: Line) { ui.text(line.text, style: style_of(line.tone)) }

// A scrollbar, and the gap before it.
const scrollbar_width = 3

pub fn show_page(name: Str, page: Page) {
  ui.with_size((columns, _) => {
    lines = page.lines_within(columns - scrollbar_width)
    ui.scroll_list(name, lines.size, at => show_line(lines[at]))
  })
}
