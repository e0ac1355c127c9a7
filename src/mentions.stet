// Finds the numbers that come later in a name, as in "Report 85.1.pdf", since no job changes those.
import unicode
import ./corrections { Corrections }
import ./folders { names_after }
import ./identity { Listing, Move }
import ./names
import ./numbers { Number }
import ./paths { has_hidden_name, split_path }

// One for each name with a later number that the corrections change, by its path after `remaining`.
pub fn warnings(corrections: Corrections, listing: Listing, remaining: [Move]) -> List<Text> {
  goals = Map.of(remaining, move => (move.rename.from, move.rename.to))
  after = names_after(remaining)
  var lines = List<Text>()
  for path, _ in listing {
    if has_hidden_name(path) { continue }
    name = split_path(path).1
    changed = later_numbers(name).filter(number => corrections.destination(number) != number)
    if changed.is_empty() { continue }

    fates = changed.map(number => describe(number, corrections)).join(", and ")
    lines.push("{after.path_of(goals.get(path) else path)} will still mention {fates}")
  }

  lines.sorted()
}

// Each is read as at the start of a name, so a list of parts gives all of them.
fn later_numbers(name: Str) -> List<Number> {
  var found = Set<Number>()
  for (at, char) in unicode.char_indices(name) {
    if unicode.is_letter(char) or unicode.is_digit(char) or char == '.' { continue }
    if names.parse(name[at + char.utf8_size()..]) is some(later) { found.extend(later.subjects()) }
  }

  found.keys()
}

fn describe(number: Number, corrections: Corrections) -> Text {
  match corrections.successor(number) {
    some(new) => "{number}, which becomes {new}"
    none => "{number}, for which the corrections leave no number"
  }
}
