import ./examples { corrections_of, number }

// What becomes of each number, with - for one that has no room.
fn after(corrections: Str, formers: Str) -> Text {
  all = corrections_of(corrections)
  formers.words().map(former => all.successor(number(former))?.text() else "-").join(" ")
}

test "a swap and a chain carry the parts along" {
  expect after("85.1>85.2 85.2>85.1", "85.1 85.1a 85.2b 85.10") == "85.2 85.2a 85.1b 85.10"
  expect after("85.1>85.2 85.2>85.3", "85.1a 85.2.4b 85.3 85.3a") == "85.2a 85.3.4b - -"
}

test "objects are joined into a set" {
  expect after("85.1>85.1a 85.2>85.1b", "85.1 85.2 85.1b 85.2a") == "85.1a 85.1b - -"
  expect after("85.1>85.1.1 85.2>85.1.2", "85.1a 85.2a") == "85.1.1a 85.1.2a"
}

test "a part's own correction comes before its parent's" {
  expect after("85.1>85.2 85.1b>85.9", "85.1a 85.1b") == "85.2a 85.9"
  expect after("85.1>85.2 85.1b>85.1b", "85.1a 85.1b") == "85.2a 85.1b"
  expect after("85.1>86.1 85.1.2>87.1", "85.1.1a 85.1.2a") == "86.1.1a 87.1a"
}

test "a number that was left has no predecessor" {
  chain = corrections_of("85.1>85.2 85.2>85.3")
  expect chain.predecessor(number("85.2a")) == number("85.1a")
  expect chain.predecessor(number("85.1a")) is none
}

expect corrections_of("85.1>85.2 85.1>85.3") fails Clash.corrected_twice
expect corrections_of("85.1>85.3 85.2>85.3") fails Clash.given_twice
