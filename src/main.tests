// The command line as a whole. The other tests that run the real main on a simulated machine are in
// scenes/, with a file for each subject. Their helpers are in museum.tests and interrupting.tests.
import server/scenarios { CommandResult, run_command }
import ./scenes/museum { expect_refusal, failed, printed, swap_sheet, with_museum, write_sheet }

test "what can't be read is a failure" with scenarios {
  with_museum("85.1.jpg", "85.1>85.2", () => {
    expect run_command("plan m x.csv") == failed(2, ["x.csv: no such file or folder"])
    expect run_command("plan x c.csv") == failed(2, ["x: no such file or folder"])
    expect run_command("plan m").exit_code == 2
  })
}

test "a swap is made, looked up, and swapped back on request" with scenarios {
  with_museum("85.1.jpg 85.2.jpg", "{swap_sheet} 85.5>85.6", () => {
    expect run_command("apply m c.csv --without-files --date 2024-06-10")
      == printed(["job 1 of 2024-06-10 is finished: see former-numbers.csv"])
    expect run_command("lookup m 85.5 2024-06-09") == printed(["85.6"])
    expect run_command("lookup m 85.2 2024-06-10") == CommandResult {
      stdout: "85.2\n",
      stderr: "renumber: earlier that day, 85.2 belonged to what is now 85.1\n",
    }

    expect expect_refusal("lookup m 85.2 2024").contains("more than one object")

    write_sheet(swap_sheet, "back.csv")
    expect expect_refusal("apply m back.csv --date 2025-01-15").contains("--repeat 1")
    expect expect_refusal("apply m back.csv --repeat 1 --date 2024-06-09").contains("before job 1")
    expect run_command("apply m back.csv --repeat 1 --date 2025-01-15")
      == printed(["job 2 of 2025-01-15 is finished: see former-numbers.csv"])
    expect run_command("status m") == printed([
      "job 1 of 2024-06-10 is finished",
      "job 2 of 2025-01-15 is finished",
      "no job is unfinished",
    ])
  })
}
