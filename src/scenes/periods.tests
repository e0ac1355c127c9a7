// Looking a number up for a year or a month.
import time
import server/scenarios { CommandResult, run_command }
import ./museum {
  add_files, all_files, apply_on, expect_refusal, failed, printed, swap_sheet, with_museum,
}

fn with_swap_in_june(scene: fn()) {
  with_museum("85.1a.jpg 85.1b.jpg 85.2.jpg 85.3.jpg", "{swap_sheet} 85.3>85.7", () => {
    expect run_command("apply m c.csv --date 2024-06-10")
      == printed(["job 1 of 2024-06-10 is finished: see former-numbers.csv"])
    before = all_files()
    scene()
    expect all_files() == before
  })
}

test "a lookup takes a year or a month" with scenarios {
  with_swap_in_june(() => {
    expect run_command("lookup m 85.1a 1998") == printed(["85.2a"])
    expect run_command("lookup m 85.2 2024-05") == printed(["85.1"])
    expect run_command("lookup m 85.2 2024-07") == printed(["85.2"])
    for number in ["85.3", "85.7"] {
      expect run_command("lookup m {number} {each("2024", "2024-06")}") == printed(["85.7"])
    }
  })
}

test "a lookup repeats a year or a month as it was typed" with scenarios {
  with_swap_in_june(() => {
    expect run_command("lookup m 85.3 2025")
      == failed(1, ["no object had 85.3 in 2025: job 1 had left it vacant"])
    expect run_command("lookup m 85.7 0998-03")
      == failed(1, ["no object is known to have had 85.7 in 0998-03"])
    expect run_command("lookup m 85.2 2999") == failed(1, ["2999 is in the future"])
  })
}

test "other short dates are wrong arguments, and a job still needs a whole day" with scenarios {
  with_swap_in_june(() => {
    for date in ["98", "1998-3", "2024-13"] {
      expect run_command("lookup m 85.2 {date}")
        == failed(2, ["DATE must be a date, as YYYY-MM-DD, YYYY-MM or YYYY (see --help)"])
    }

    expect run_command("{each("plan", "apply")} m c.csv --date {each("2025", "2025-01")}")
      == failed(2, ["--date must be a date, such as 2026-01-02 (see --help)"])
    for command in ["--help", "lookup --help"] {
      expect run_command(command).stdout.contains("YYYY-MM-DD, YYYY-MM or YYYY")
    }
  })
}

test "a year or a month in which the number changed hands is refused" with scenarios {
  with_swap_in_june(() => {
    date = each("2024", "2024-06")
    expect run_command("lookup m 85.2 {date}") == failed(1, [
      "85.2 may mean more than one object in {date}: give a more exact date",
      "for a time, it belonged to what is now 85.1",
      "for a time, it belonged to what is now 85.2",
      "job 1 of 2024-06-10 affected 85.2",
    ])
  })
}

test "a month's answer has notes on what else the number may have meant" with scenarios {
  with_museum("85.1.jpg 85.2.jpg 85.3a.jpg 85.4.jpg", "", () => {
    apply_on(1, swap_sheet)
    apply_on(5, "85.3>85.4 85.4>85.3")
    expect run_command("lookup m 85.1 2020-01") == CommandResult {
      stdout: "85.1\n",
      stderr: "renumber: for part of a day in 2020-01, 85.1 belonged to what is now 85.2\n",
    }

    note = "if a part that nothing records had 85.4a in 2020-01, it followed its parent to 85.3a"
    expect run_command("lookup m 85.4a 2020-01")
      == CommandResult { stdout: "85.4a\n", stderr: "renumber: {note}\n" }
  })
}

test "a year's answer prints a part once, though it had two numbers in its set" with scenarios {
  with_museum("85.1a.jpg 85.1b.jpg", "", () => {
    apply_on(5, "85.1a>85.1c")
    apply_on(7, "85.1b>85.8 85.1c>85.9")
    expect run_command("lookup m 85.1 2020").stdout == "85.9\n85.8\n"
    expect expect_refusal("lookup m 85.1 2021").contains("no object is known")
  })
}

test "the present year and month run up to today, and the next ones are refused" with scenarios {
  with_museum("85.1.jpg", "85.1>85.2", () => {
    expect run_command("apply m c.csv --date 2020-01-05").exit_code == 0
    add_files("85.1.jpg")
    month = time.date(Clock.now()).year_month()
    next_month = month.plus_months(1) else panic("no month follows {month}")
    for date in ["{month.year}", "{month}"] {
      expect run_command("lookup m 85.1 {date}") == printed(["85.1"])
    }

    for date in ["{month.year + 1}", "{next_month}"] {
      expect run_command("lookup m 85.1 {date}") == failed(1, ["{date} is in the future"])
    }

    expect run_command("lookup m 85.1 2021") == failed(1, [
      "job 1 left 85.1 vacant, and nothing records whether it was in use again by 2021",
      "the object that took it is now 85.1",
    ])
  })
}
