import ./examples { add_job, numbers_of }

fn two_jobs() -> History {
  var history = History {}
  add_job(edit history, 5, "85.1a 85.1b 85.1c", "85.1>85.2 85.1c>85.1c")
  add_job(edit history, 9, "85.2a 85.2b 85.1c", "85.2a>85.3 85.2b>85.2")
  history
}

test "the table has a dated row for each number that changed" {
  expect table_of_former_numbers(two_jobs().finished).lines() == [
    "date,job,former,new,reason",
    "2020-01-05,1,85.1,85.2,corrected",
    "2020-01-05,1,85.1a,85.2a,followed its parent",
    "2020-01-05,1,85.1b,85.2b,followed its parent",
    "2020-01-09,2,85.2a,85.3,corrected",
    "2020-01-09,2,85.2b,85.2,corrected",
  ]
}

test "recorded numbers follow their objects from job to job" {
  var history = two_jobs()
  expect history.recorded_numbers() == numbers_of("85.1c 85.2 85.3")
  add_job(edit history, 9, "", "85.2>85.3 85.3>85.4")
  expect history.recorded_numbers() == numbers_of("85.1c 85.3 85.4")
}

test "a set that a part replaces is no longer recorded" {
  var history = History {}
  add_job(edit history, 1, "85.1.1a", "85.1>85.2")
  add_job(edit history, 2, "85.2.1a", "85.2>85.3 85.2.1a>85.3.1")
  expect history.recorded_numbers() == numbers_of("85.3 85.3.1")
}

test "a history reads back as it was saved" {
  expect json.decode_saved<History>(json.encode(two_jobs())) == two_jobs()
}

test "a table of any bytes can be read for its jobs" (contents: List<u8>) {
  _ = latest_job_in_table(contents)
}

test "a job is found in a table that was saved as UTF-16" {
  text = table_of_former_numbers(two_jobs().finished)
  var contents: List<u8> = [0xff, 0xfe]
  for byte in text.bytes { contents.put_le16(u16(byte)) }
  expect latest_job_in_table(contents) == 2
}
