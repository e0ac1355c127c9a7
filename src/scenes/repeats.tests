// A sheet that's applied again doesn't swap back, unless --repeat asks for that.
import server/scenarios { read_file, run_command }
import ./museum { apply_on, failed, printed, renamed, swap_sheet, with_museum, write_sheet }

test "a swap is repeated only on request, and once for each request" with scenarios {
  with_museum("85.1.jpg 85.2.jpg", "85.1>85.2 85.2>85.1", () => {
    expect run_command("apply m c.csv --date 2020-01-05").exit_code == 0
    write_sheet("85.2>85.1 85.1>85.2")
    expect run_command("apply m c.csv")
      == printed(["job 1 of 2020-01-05 already made these corrections"])
    expect renamed() == "85.1.jpg>85.2.jpg 85.2.jpg>85.1.jpg"

    for _ in 0..2 {
      expect run_command("apply m c.csv --repeat 1").exit_code == 0
      expect renamed() == ""
    }
  })
}

test "a repeat can't be asked for before the job that it names" with scenarios {
  with_museum("85.1.jpg 85.2.jpg", "85.1>85.2 85.2>85.1", () => {
    job = each(-1, 0, 1, 2)
    expect run_command("{each("plan", "apply")} m c.csv --repeat={job}")
      == failed(1, ["there is no job {job} to repeat"])
    expect renamed() == ""
  })
}

test "a sheet that has gained a row doesn't swap back" with scenarios {
  with_museum("85.1.jpg 85.2.jpg 85.3.jpg", "85.1>85.2 85.2>85.1", () => {
    expect run_command("apply m c.csv --date 2020-01-05").exit_code == 0
    write_sheet("85.1>85.2 85.2>85.1 85.3>85.4")
    expect run_command(each("apply m c.csv", "apply m c.csv --repeat 2")) == failed(1, [
      "job 1 of 2020-01-05 already corrected 85.1 to 85.2",
      "to do that again, to the object that now has the number, pass --repeat 1",
    ])
  })
}

test "a sheet that repeats two jobs is told of both" with scenarios {
  with_museum("85.1.jpg 85.2.jpg 85.3.jpg 85.4.jpg", "", () => {
    apply_on(5, swap_sheet)
    apply_on(7, "85.3>85.4 85.4>85.3")
    write_sheet("{swap_sheet} 85.3>85.4 85.4>85.3")
    expect run_command("apply m c.csv") == failed(1, [
      "job 1 of 2020-01-05 already corrected 85.1 to 85.2",
      "job 2 of 2020-01-07 already corrected 85.3 to 85.4",
      "to do that again, to the object that now has the number, pass --repeat 2",
    ])
  })
}

test "taking the advice to repeat swaps back just the jobs that it named" with scenarios {
  with_museum("85.1a 85.1b 85.2a 85.2b 85.3a 85.3b", "", () => {
    var again = List<Text>()
    for job in 1..=3 {
      corrections = "85.{job}a>85.{job}b 85.{job}b>85.{job}a"
      apply_on(job, corrections)
      if each(true, false) { again.push(corrections) }
    }

    write_sheet(again.join(" "))
    advice = run_command("plan m c.csv").stderr
    expect advice.contains("--repeat") != again.is_empty()
    latest = advice.cut_text("--repeat ").1 else return
    expect run_command("apply m c.csv --repeat {latest.trim()}").exit_code == 0
    for job in 1..=3 {
      expect (read_file("m/85.{job}a") == "85.{job}a") == advice.contains("job {job} of")
    }
  })
}
