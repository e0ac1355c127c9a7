import ./examples { number }

test "a number is read step by step" {
  expect number("1985.12.3a").steps == ["1985", "12", "3", "a"]
  expect number("X984.007").steps == ["X984", "007"]
  expect number("1985.12.3.2aa").part() == "aa"
  expect number("1985.12.3").part() is none
}

test "other text isn't a number" {
  text =
    each("", "1985", "1985a", "1985.", ".1.2", "a.1", "1.2a.3", "1.2a-b", "1..2", " 1.2", "1.2é")
  expect Number.read(text) is none
}

test "a number and the rest of its text are kept exactly" (ending: Text) {
  text = "{each("1985.1", "1985.12.", "")}{ending}"
  if read_start(text) is some((found, rest)) {
    expect "{found}{rest}" == text
    expect found.can_be_written()
  }
}

test "a part is within its parents, and not within a number that only starts alike" {
  lid = number("1985.12.3b")
  expect lid.ancestors() == [number("1985.12"), number("1985.12.3")]
  expect lid.is_within(number("1985.12")) and lid.is_within(lid)
  expect not lid.is_within(number("1985.1")) and not number("1985.12.3").is_within(lid)
}

expect not number("1985.12.3b").child("a").can_be_written()
expect number("1985.012.3A").loosely() == number("1985.12.3a").loosely()
expect number("1985.10").loosely() != number("1985.1").loosely()
expect number("1985.9").sort_key() < number("1985.10").sort_key()

// What a number means, whatever its spelling.
data Meaning { prefix: Text, first: Int, second: Int, part: Text }

fn spellings_of(meaning: Meaning) -> List<Number> {
  var spellings = List<Number>()
  for before_first in ["", "0", "00"] {
    for before_second in ["", "0"] {
      digits = "{before_first}{meaning.first}.{before_second}{meaning.second}"
      for prefix in [meaning.prefix.lower_ascii(), meaning.prefix.upper_ascii()] {
        for part in [meaning.part.lower_ascii(), meaning.part.upper_ascii()] {
          spellings.push(number("{prefix}{digits}{part}"))
        }
      }
    }
  }

  spellings
}

test "two numbers are alike if, and only if, they have the same letters and values" {
  var meanings = Map<Number, Meaning>()
  for prefix in ["", "l", "o", "lo"] {
    for first in [0, 1, 10, 101] {
      for second in [0, 1, 10] {
        for part in ["", "a", "l"] {
          meaning = Meaning { prefix, first, second, part }
          alike = Set.of(spellings_of(meaning).map(spelling => spelling.loosely())).keys()
          expect alike.size == 1 and not meanings.has(alike[0])
          meanings[alike[0]] = meaning
        }
      }
    }
  }
}
