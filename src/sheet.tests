import ./examples { corrections_of }

fn reasons_against(text: Str) -> List<Text> {
  _ = parse(text) catch refusal { return refusal.reasons }
  []
}

test "a sheet is read as spreadsheets save it" {
  contents = each(
    "former,new\n85.1,85.2\n85.2,85.1a".bytes,
    "\u{feff}New; Former\r\n85.2; 85.1\r\n;\r\n\"85.1a\";85.2\r\n".bytes,
  )
  expect parse(contents).new_by_former == corrections_of("85.1>85.2 85.2>85.1a").new_by_former
}

test "another column may be in Latin-1" {
  contents = concat(["former,new,note\n85.1,85.2,th", [0xe9], "i", [0xe8], "re\n"])
  expect parse(contents).new_by_former == corrections_of("85.1>85.2").new_by_former
}

test "every bad row is reported with its line" {
  expect reasons_against("former,new\n85.1,85.2\n85.1,85.3\n85.4,85.2\n85.5a-b,85.6\n85.7,\n") == [
    "line 3: 85.1 is corrected twice",
    "line 4: 85.2 is given to two objects",
    "line 5: \"85.5a-b\" isn't one object number, such as 1985.12.3a",
    "line 6: \"\" isn't one object number, such as 1985.12.3a",
  ]
}

test "a sheet needs its header, its cells and a correction" {
  expect reasons_against(each("", "85.1,85.2\n", "former,Former,new\n"))
    == ["the first row must have one column named former"]
  expect reasons_against("former,new\n") == ["there are no corrections"]
  expect reasons_against("former,new\n85.1\n").size == 1
}

test "a damaged sheet is read or refused, without a panic" (position: u8, byte: u8) {
  var contents = copy "former,new,note\n85.1,85.2a,\"a, b\"\n85.2,85.1,\n".bytes
  contents[Int(position) % contents.size] = byte
  _ = parse(contents) catch refusal {
    expect not refusal.reasons.is_empty()
    return
  }
}
