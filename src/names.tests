import ./examples { corrections_of, number }

fn subjects_of(name: Str) -> Text {
  found = parse(name) else return "none"
  found.subjects().map(subject => subject.text()).join(" ")
}

fn corrected(name: Str, corrections: Str) -> Text {
  (parse(name) else panic("{name} has no number")).corrected(corrections_of(corrections))
}

test "a name's number ends where its suffix begins" {
  name =
    each("85.1.jpg", "85.1", "85.1_2.tif", "85.1 théière.pdf", "85.1-b.jpg", "85.1.7z", "85.1.3GP")
  expect subjects_of(name) == "85.1"
}

test "a name may list parts" {
  expect subjects_of("85.1a-c.jpg") == "85.1a 85.1b 85.1c"
  expect subjects_of("85.1a,c-d_top.jpg") == "85.1a 85.1c 85.1d"
  expect subjects_of(each("85.1b-base.jpg", "85.1b-a.jpg", "85.1b-d2.jpg", "85.1b_c.jpg"))
    == "85.1b"
}

expect subjects_of(each("notes.txt", "2019 report.pdf", "2019.7z", ".85.1.jpg", "")) == "none"

test "only the number changes" {
  expect corrected("85.1a_lid 85.1.JPG", "85.1>X86.02") == "X86.02a_lid 85.1.JPG"
  expect corrected("85.1b.jpg", "85.1b>85.9") == "85.9.jpg"
  expect corrected("85.10.jpg", "85.1>85.2") == "85.10.jpg"
}

test "a list of parts moves only if they stay together" {
  expect corrected("85.1a-b.jpg", each("85.1>85.2", "85.1a>85.2b 85.1b>85.2a")) == "85.2a-b.jpg"
  expect corrected("85.1a-b.jpg", "85.1c>85.9") == "85.1a-b.jpg"
  expect corrected(
    "85.1a-b.jpg",
    each("85.1b>85.9", "85.1a>85.9", "85.1b>85.1c"),
  ) fails Obstacle.separated
}

test "a new name has to fit, and to read as the new number" {
  expect corrected("85.1a2.jpg", "85.1a>85.9") fails Obstacle.misread
  expect corrected("85.1-b.jpg", "85.1>85.9a") fails Obstacle.misread

  longest = "85.1_{"é".repeat(125)}"
  expect corrected(longest, "85.1>85.2").size == 255
  expect corrected(longest, "85.1>85.10") fails Obstacle.too_long
}

test "any name that's read is put back as it was" (ending: Text) {
  name = "{each("85.1", "85.1a", "85.1a-", "85.1.")}{ending}"
  expect parse(name) is some(found) and "{found.number}{found.suffix}" == name
}
