import ./examples { add_job, numbers_of, two_jobs }

test "recorded numbers follow their objects from job to job" {
  var history = two_jobs()
  expect history.recorded_numbers() == numbers_of("85.1c 85.2 85.3")
  add_job(edit history, 9, "", "85.2>85.3 85.3>85.4")
  expect history.recorded_numbers() == numbers_of("85.1c 85.3 85.4")
}

test "a set that a part replaces is no longer recorded" {
  var history = History {}
  add_job(edit history, 1, "85.1.1a", "85.1>85.2")
  add_job(edit history, 2, "85.2.1a", "85.2>85.3 85.2.1a>85.3.1")
  expect history.recorded_numbers() == numbers_of("85.3 85.3.1")
}

test "a history reads back as it was saved" {
  expect json.decode_saved<History>(json.encode(two_jobs())) == two_jobs()
}
