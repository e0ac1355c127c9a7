import ./examples { number }

test "a number is read step by step" {
  expect number("1985.12.3a").steps == ["1985", "12", "3", "a"]
  expect number("X984.007").steps == ["X984", "007"]
  expect number("1985.12.3.2aa").part() == "aa"
  expect number("1985.12.3").part() is none
}

test "other text isn't a number" {
  text =
    each("", "1985", "1985a", "1985.", ".1.2", "a.1", "1.2a.3", "1.2a-b", "1..2", " 1.2", "1.2é")
  expect Number.read(text) is none
}

test "a number and the rest of its text are kept exactly" (ending: Text) {
  text = "{each("1985.1", "1985.12.", "")}{ending}"
  if read_start(text) is some((found, rest)) {
    expect "{found}{rest}" == text
    expect found.can_be_written()
  }
}

test "a part is within its parents, and not within a number that only starts alike" {
  lid = number("1985.12.3b")
  expect lid.ancestors() == [number("1985.12"), number("1985.12.3")]
  expect lid.is_within(number("1985.12")) and lid.is_within(lid)
  expect not lid.is_within(number("1985.1")) and not number("1985.12.3").is_within(lid)
}

expect not number("1985.12.3b").child("a").can_be_written()
expect number("1985.012.3A").loosely() == number("1985.12.3a").loosely()
expect number("1985.10").loosely() != number("1985.1").loosely()
expect number("1985.9").sort_key() < number("1985.10").sort_key()
