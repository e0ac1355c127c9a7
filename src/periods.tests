fn days_of(text: Str) -> Text {
  period = Period.read(text) else return "refused"
  "{period.first_day()} to {period.last_day()}"
}

test "a period runs from its first day to its last" {
  expect days_of("1998") == "1998-01-01 to 1998-12-31"
  expect days_of("1998-02") == "1998-02-01 to 1998-02-28"
  expect days_of("2024-02") == "2024-02-01 to 2024-02-29"
  expect days_of("9999-12") == "9999-12-01 to 9999-12-31"
  expect days_of("1998-03-05") == "1998-03-05 to 1998-03-05"
}

test "no other short form is read" {
  wrong = "98 998 19980 +998 -998 1_98 199x 1998- 1998-3 1998-00 1998-13 1998-+3 98-03 1998/03"
  expect days_of(each(wrong.words().list() + ["", " 998", "1998-03-", "1998-02-30"])) == "refused"
}

test "a period prints as it was typed" {
  typed = each("0000", "0998", "1998", "0998-03", "1998-12", "0998-03-05")
  expect Period.read(typed)?.text() == typed
}

test "every period reads back" (period: Period) { expect Period.read(period.text()) == period }
