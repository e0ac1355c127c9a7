import ./examples { corrections_of, number }

fn subjects_of(name: Str) -> Text {
  found = parse(name) else return "none"
  found.subjects().map(subject => subject.text()).join(" ")
}

fn corrected(name: Str, corrections: Str) -> Text {
  (parse(name) else panic("{name} has no number")).corrected(corrections_of(corrections))
}

test "a name's number ends where its suffix begins" {
  name =
    each("85.1.jpg", "85.1", "85.1_2.tif", "85.1 théière.pdf", "85.1-b.jpg", "85.1.7z", "85.1.3GP")
  expect subjects_of(name) == "85.1"
}

test "a name may list parts" {
  expect subjects_of("85.1a-c.jpg") == "85.1a 85.1b 85.1c"
  expect subjects_of("85.1a,c-d_top.jpg") == "85.1a 85.1c 85.1d"
  expect subjects_of(each("85.1b-base.jpg", "85.1b-a.jpg", "85.1b-d2.jpg", "85.1b_c.jpg"))
    == "85.1b"
}

const dashes: List<Text> = ["-", "–"]

const commas: List<Text> = [
  ",", ", ", " ,", " , ", "&", "& ", " &", " & ", "+", "+ ", " +", " + ", " and ", " et ",
]

const words: List<Text> = [
  "zinc",
  "zIP",
  "zèbre",
  "ze\u{300}bre",
  "z\u{30c}ena",
  "zœ",
  "z2",
  "z'yeux",
  "z’yeux",
]

test "a list of parts is read whole, up to a word, and goes only with all of them" {
  var name = "85.1a", parts: List<Text> = ["85.1a"]
  for (skipped, letter) in [("b", "c"), ("d", "e")].first_items(each(0..=2)) {
    separator = each(dashes + commas)
    name.add("{separator}{letter}")
    if dashes.has(separator) { parts.push("85.1{skipped}") }
    parts.push("85.1{letter}")
  }

  endings: List<Text> = ["", ".jpg", "_z.jpg", " z.jpg", "…z", "\u{a0}z", " - z", ",  z", ", Z"]
  worded = (dashes + commas).flat_map(separator => words.map(word => "{separator}{word}.jpg"))
  for ending in endings + worded { expect subjects_of("{name}{ending}") == parts.join(" ") }

  expect corrected(name, "85.1>85.2") == name.replace("85.1", "85.2")
  if parts.size == 1 { return }
  for part in parts {
    expect corrected(name, "{part}>85.9") fails Obstacle.separated
    expect corrected(name, "85.1>85.2 {part}>{part}") fails Obstacle.separated
  }
}

// Letters of several scripts and sizes, and marks of each kind.
const beyond_ascii = "éÉœßčж中ᐃ𐐀\u{301}\u{327}\u{903}\u{20dd}"

test "a word with a letter beyond A to Z is never cut, or taken for a part" (ending: Text) {
  whole = each("85.1", "L1.5.2")
  start = each("", "d", "D", "bd", "arri")
  for letter in beyond_ascii.chars {
    word = "{start}{letter}{ending}"
    expect subjects_of("{whole}{word}") == whole
    expect parse("{whole}{word}")?.suffix == word
  }
}

test "letters that run into anything else are a part" {
  part = each("d", "D", "detail")
  ending = each("", ".jpg", " é", "-détail", "_é", "2é", "'é", "’é", "…", "\u{a0}é", "°", "٣")
  expect subjects_of("85.1{part}{ending}") == "85.1{part}"
}

expect subjects_of("85.1A–B et D, ÉTUI.JPG") == "85.1A 85.1B 85.1D"

test "the limits of reading a list" {
  expect subjects_of("85.1ab.jpg") == "85.1ab"
  expect subjects_of("85.1.3-5.jpg") == "85.1.3"
  expect subjects_of("85.1a, x-ray.jpg") == "85.1a 85.1x"
  expect subjects_of("85.1a, b, and c.jpg") == "85.1a 85.1b"
  expect subjects_of(each("85.1b, a.jpg", "85.1b, C.jpg", "85.1b AND c.jpg")) == "85.1b"
}

expect subjects_of(each("notes.txt", "2019 report.pdf", "2019.7z", ".85.1.jpg", "")) == "none"

test "only the number changes" {
  expect corrected("85.1a_lid 85.1.JPG", "85.1>X86.02") == "X86.02a_lid 85.1.JPG"
  expect corrected("85.1b.jpg", "85.1b>85.9") == "85.9.jpg"
  expect corrected("85.10.jpg", "85.1>85.2") == "85.10.jpg"
}

test "a list of parts moves only if they stay together" {
  expect corrected("85.1a-b.jpg", each("85.1>85.2", "85.1a>85.2b 85.1b>85.2a")) == "85.2a-b.jpg"
  expect corrected("85.1a-b.jpg", "85.1c>85.9") == "85.1a-b.jpg"
  expect corrected(
    "85.1a-b.jpg",
    each("85.1b>85.9", "85.1a>85.9", "85.1b>85.1c"),
  ) fails Obstacle.separated
}

test "a new name has to fit, and to read as the new number" {
  expect corrected("85.1a2.jpg", "85.1a>85.9") fails Obstacle.misread
  expect corrected("85.1-b.jpg", "85.1>85.9a") fails Obstacle.misread
  expect corrected(each("85.1détail.jpg", "85.1étui.jpg"), "85.1>85.9a") fails Obstacle.misread

  longest = "85.1_{"é".repeat(125)}"
  expect corrected(longest, "85.1>85.2").size == 255
  expect corrected(longest, "85.1>85.10") fails Obstacle.too_long
}

test "any name that's read is put back as it was" (ending: Text) {
  name = "{each("85.1", "85.1a", "85.1a-", "85.1.")}{ending}"
  expect parse(name) is some(found) and "{found.number}{found.suffix}" == name
}

test "a sidecar belongs to whatever its photograph does" (middle: Text) {
  start = each("", "2019", "85.1", "85.1.3", "85.1a", "85.1a-c")
  extensions = ["", ".jpg"] + numeric_extensions.map(extension => ".{extension}")
  for photograph in extensions.flat_map(last => ["{start}{last}", "{start}{middle}{last}"]) {
    for ending in [".xmp", ".XMP", ".xMp", ".xmp.Xmp"] {
      expect parse("{photograph}{ending}")
        == parse(photograph).map(name => FileName { ..name, suffix: "{name.suffix}{ending}" })
    }
  }
}
