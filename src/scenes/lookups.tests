// Looking a number up for a day.
import server/scenarios { CommandResult, remove_file, run_command }
import ../model { date_of }
import ./museum { add_files, apply_on, failed, printed, with_museum, write_sheet }

test "a lookup prints the present number, and its notes apart" with scenarios {
  with_museum("85.1a.jpg 85.1b.jpg 85.2.jpg", "85.1>85.2 85.2>85.3 85.1b>85.9", () => {
    expect run_command("apply m c.csv --date 2020-01-05").exit_code == 0
    expect run_command("lookup m 85.2 2020-01-04") == printed(["85.3"])
    expect run_command("lookup m 85.2 2020-01-06") == printed(["85.2"])
    expect run_command("lookup m 85.2 2020-01-05") == CommandResult {
      stdout: "85.2\n",
      stderr: "renumber: earlier that day, 85.2 belonged to what is now 85.3\n",
    }

    expect run_command("lookup m 85.1 2020-01-04")
      == CommandResult { stdout: "85.2\n", stderr: "renumber: its part 85.1b is now 85.9\n" }
    expect run_command("lookup m 85.1c 2020-01-04") == CommandResult {
      stdout: "85.2c\n",
      stderr: "renumber: nothing shows that 85.1c existed, so this follows its parent\n",
    }
  })
}

test "a lookup says why it has no answer" with scenarios {
  with_museum("85.1.jpg", "85.1>85.2", () => {
    expect run_command("apply m c.csv --date 2020-01-05").exit_code == 0
    expect run_command("lookup m 85.2 2020-01-04")
      == failed(1, ["no object is known to have had 85.2 on 2020-01-04"])
    expect run_command("lookup m 85.1 2020-01-06")
      == failed(1, ["no object had 85.1 on 2020-01-06: job 1 had left it vacant"])
    expect run_command("lookup m 85.2 2999-01-01") == failed(1, ["2999-01-01 is in the future"])
    expect run_command(each("lookup m teapot 2020-01-06", "lookup m 85.1 2020-02-30")).exit_code
      == 2

    add_files("85.1.jpg")
    expect run_command("lookup m 85.1 2020-01-06") == failed(1, [
      "job 1 left 85.1 vacant, and nothing records whether it was in use again by 2020-01-06",
      "the object that took it is now 85.1",
    ])
  })
}

test "a set that was made later isn't the answer for an earlier date" with scenarios {
  with_museum("85.1a.jpg 85.1b.jpg 85.2.jpg 85.3.jpg", "", () => {
    apply_on(5, "85.1a>85.8 85.1b>85.9")
    set = each("85.1", "85.7")
    apply_on(7, "85.2>{set}a 85.3>{set}b")
    apply_on(9, "{set}>{each("85.5", set)}")
    expect run_command("lookup m 85.1 2020-01-04").stdout == "85.8\n85.9\n"
    expect run_command("lookup m {set} 2020-01-06")
      == failed(1, ["no object is known to have had {set} on 2020-01-06"])
  })
}

test "a set is still found on the day that its parts were promoted" with scenarios {
  with_museum("85.1a.jpg 85.1b.jpg 85.2.jpg", "", () => {
    apply_on(5, "85.1a>85.8 85.1b>85.9")
    expect run_command("lookup m 85.1 2020-01-05").stdout == "85.8\n85.9\n"

    apply_on(5, "85.2>85.1")
    expect run_command("lookup m 85.1 2020-01-05") == CommandResult {
      stdout: "85.1\n",
      stderr: "renumber: earlier that day, 85.1 belonged to what is now 85.8 and 85.9\n",
    }
  })
}

test "a renumbered set is still found after its last part has left" with scenarios {
  (first, last) = each(("b", "a"), (".2", ".1"))
  with_museum("85.1{first}.jpg 85.1{last}.jpg 85.3.jpg", "", () => {
    joined = each("", " 85.3>85.2c")
    jobs = ["85.1{first}>85.9", "85.1>85.2", "85.2{last}>85.8{joined}"]
    for index, corrections in jobs {
      write_sheet(corrections)
      expect run_command("apply m c.csv --date {2020 + index}-06-10").exit_code == 0
    }

    first_note = "renumber: its part 85.1{first} is now 85.9\n"
    last_note = "renumber: its part 85.1{last} is now 85.8\n"
    for date in ["2020-06-09", "2020"] {
      expect run_command("lookup m 85.1 {date}")
        == CommandResult { stdout: "85.2\n", stderr: "{first_note}{last_note}" }
    }

    expect run_command("lookup m 85.1 2020-06-11")
      == CommandResult { stdout: "85.2\n", stderr: last_note }
  })
}

test "a lookup says what became of an object that gave way to a later part" with scenarios {
  with_museum("85.1b.jpg", "", () => {
    apply_on(5, "85.1b>85.9")
    remove_file("m/85.9.jpg")
    add_files("85.9a.jpg 85.9b.jpg")
    apply_on(7, "85.9a>85.9 85.9b>85.10")
    expect run_command("lookup m 85.1b {date_of(each(4, 5))}") == failed(1, [
      "85.1b was 85.9 when job 2 of 2020-01-07 gave that number to one of its parts",
      "look up 85.9 on that date for the parts that it had",
    ])
  })
}
