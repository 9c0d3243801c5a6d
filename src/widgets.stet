// What the screens have in common.
import extra/term_ui as ui
import extra/tui { Style }
import ./page { Line, Tone }

pub table style_of(tone: Tone) -> Style {
  :plain   => Style {}
  :heading => Style { color: :cyan, bold: true }
  :good    => Style { color: :green }
  :caution => Style { color: :yellow }
  :bad     => Style { color: :red, bold: true }
}

pub fn show_line(line: Line) { ui.text(line.text, style: style_of(line.tone)) }
