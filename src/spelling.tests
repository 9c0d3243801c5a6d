expect nearest("atm", []) is none
expect nearest("atm", ["payments", "ledger", "cards"]) == Service("cards")
expect distance("ledegr", "ledger") == 2 and distance("cafe\u{301}", "cafx") == 1

test "a tie goes to the first in alphabetical order" {
  (first, second): (Service, Service) = each(("bat", "cat"), ("éat", "fat"), ("eat", "éat"))
  expect nearest("at", each([first, second], [second, first])) == first
}

// Tries every way to add, remove and replace.
fn fewest_edits(from: Str, to: Str) -> Int {
  if from.is_empty() or to.is_empty() { return from.size + to.size }
  replacing = fewest_edits(from[1..], to[1..]) + if from[0] == to[0] { 0 } else { 1 }
  min(replacing, 1 + min(fewest_edits(from[1..], to), fewest_edits(from, to[1..])))
}

fn word_of(letters: [u8]) -> Text {
  letters.first_items(6).map(letter => "{Char('a' + letter % 3)}").join("")
}

test "the distance is the fewest characters added, removed or replaced" (a: List<u8>, b: List<u8>) {
  expect distance(word_of(a), word_of(b)) == fewest_edits(word_of(a), word_of(b))
}
