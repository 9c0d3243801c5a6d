// Finds the service that a misspelled name was most likely meant for.
import unicode
import ./plan { Service }

// A tie goes to the first in alphabetical order.
pub fn nearest(name: Service, known: [Service]) -> Service? {
  known.min_by(other => (distance(Str(name), Str(other)), without_accents(Str(other)), Text(other)))
}

fn without_accents(text: Str) -> Text {
  unicode.split_where(unicode.nfd(text), char => unicode.char_width(char) == 0).join("")
}

// The fewest characters to add, remove or replace. The library's `spelling.distance` won't do,
// since it counts swapping two as one change.
fn distance(from: Str, to: Str) -> Int {
  wanted = unicode.graphemes(to).list()

  // The distances from what's been read of `from` to each beginning of `to`.
  var row = List.filled_by(wanted.size + 1, at => Int(at))
  for character in unicode.graphemes(from) {
    var next: List<Int> = [row[0] + 1]
    for at, other in wanted {
      kept_or_replaced = row[at] + if character == other { 0 } else { 1 }
      next.push(min(kept_or_replaced, min(row[at + 1], next[at]) + 1))
    }

    row = next
  }

  row[wanted.size]
}
