import ./examples { catalog_of, changes, corrections_of, number, numbers_of }
import ./refusal { Refusal }

fn reasons_against(catalog: Catalog, corrections: Str) -> List<Text> {
  _ = catalog.renumber(corrections_of(corrections), false) catch Refusal(e) { return e.reasons }
  []
}

test "the changes include parents without files, and objects from earlier jobs" {
  catalog = catalog_of("85.1.10 85.1.9a 85.2.1", numbers_of("85.1.2"))
  expect catalog.renumber(corrections_of("85.1>86.4"), false).changes
    == changes("85.1>86.4 85.1.2>86.4.2 85.1.9>86.4.9 85.1.9a>86.4.9a 85.1.10>86.4.10")
}

test "a number that's in use can't be given to another object" {
  expect reasons_against(
    each(catalog_of("85.1 85.2"), catalog_of("85.1", numbers_of("85.2"))),
    "85.1>85.2",
  ) == ["85.2 is still in use, but the corrections give 85.2 to 85.1"]
  expect reasons_against(catalog_of("85.1 85.2a"), "85.1>85.2")
    == ["85.2a is still in use, but the corrections give 85.2 to 85.1"]
  expect reasons_against(catalog_of("85.1b 85.3"), "85.1>85.2 85.3>85.2b")
    == ["85.1b would become 85.2b, but the corrections give 85.2b to 85.3"]
}

test "an object with parts becomes a lettered part only if they're corrected too" {
  expect reasons_against(catalog_of("85.2a"), "85.2>85.1b")
    == ["85.2a needs its own correction, since its parent becomes a lettered part"]
  expect reasons_against(catalog_of("85.2a"), "85.2>85.1b 85.2a>85.1c") == []
}

test "a part may take the place of its set, unless the set has files of its own" {
  promotion = "85.1a>85.1 85.1b>85.2"
  expect catalog_of("85.1a 85.1b", numbers_of("85.1")).renumber(corrections_of(promotion), false)
    == Renumbering { changes: changes(promotion), dissolved: [number("85.1")] }
  expect reasons_against(catalog_of("85.1 85.1a 85.1b"), promotion)
    == ["85.1 is still in use, but the corrections give 85.1 to 85.1a"]
}

fn catalog_with_folder(folder: Str, with_files: Str) -> Catalog {
  var catalog = catalog_of("{folder} {with_files}")
  catalog.on_disk[number(folder)] = :only_folders
  catalog
}

test "a set with only folders may give its number to a part, and to nothing else" {
  promotion = "85.1a>85.1 85.1b>85.2"
  expect catalog_with_folder("85.1", "85.1a 85.1b").renumber(corrections_of(promotion), false)
    == Renumbering { changes: changes(promotion), dissolved: [number("85.1")] }
  expect reasons_against(catalog_with_folder("85.1", "85.2"), "85.2>85.1")
    == ["85.1 is still in use, but the corrections give 85.1 to 85.2"]
  expect reasons_against(catalog_with_folder("85.1.1", "85.1.1a"), "85.1.1a>85.1")
    == ["85.1.1 is still in use, but the corrections give 85.1 to 85.1.1a"]
}

test "those with nothing on disk come first among the objects that have no room" {
  expect reasons_against(catalog_of("85.1 85.2a", numbers_of("85.2b")), "85.1>85.2") == [
    "85.2b is still in use, but the corrections give 85.2 to 85.1",
    "85.2a is still in use, but the corrections give 85.2 to 85.1",
  ]
}

test "an unknown number is taken for a slip, unless that's waived" {
  expect reasons_against(catalog_of("85.10"), "85.1>85.2")
    == ["no file carries 85.1; if the number is right, pass --without-files"]
  expect catalog_of("85.10").renumber(corrections_of("85.1>85.2"), true).changes
    == changes("85.1>85.2")
}

test "two spellings of a number are refused, but a spelling can be corrected" {
  expect reasons_against(catalog_of("85.1 85.01a"), "85.1>85.2")
    == ["85.01 and 85.1 differ only in spelling"]
  expect reasons_against(catalog_of("85.1 85.2A"), "85.1>85.2a")
    == ["85.2A and 85.2a differ only in spelling"]
  expect reasons_against(catalog_of("85.1 85.2"), "85.1>85.3 85.2>85.03")
    == ["85.3 and 85.03 differ only in spelling"]
  expect reasons_against(catalog_of("85.01 85.01a"), "85.01>85.1") == []
}
