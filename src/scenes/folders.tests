// Jobs that renumber folders, and what that changes for later jobs and lookups.
import server/scenarios { CommandResult, read_file, run_command }
import ./interrupting { interrupt_once_saved }
import ./museum {
  apply_folders, apply_sheet, expect_refusal, first_job_finished, printed, renamed, stray_warning,
  teapot_files, teapot_sheet, with_museum, with_photographs, write_sheet,
}

test "a plan lists folders before files, by their whole paths before and after" with scenarios {
  with_photographs(teapot_files, teapot_sheet, () => {
    result = run_command("plan m c.csv --folders")
    expect result.exit_code == 0 and result.stderr == stray_warning("85.2/85.9 lid")
    expect result.stdout.lines() == [
      "number 85.1 -> 85.2",
      "number 85.1b -> 85.9",
      "number 85.2 -> 85.1",
      "folder 85.1 -> 85.2",
      "folder 85.1/85.1b lid -> 85.2/85.9 lid",
      "folder 85.2 -> 85.1",
      "folder loans/85.2 Bowl -> loans/85.1 Bowl",
      "file 85.1/85.1_front.jpg -> 85.2/85.2_front.jpg",
      "file 85.2/photos/85.2.jpg -> 85.1/photos/85.1.jpg",
    ]
    expect renamed() == ""
  })
}

test "a folder takes along all that's in it" with scenarios {
  with_photographs(teapot_files + ["85.1/.old/85.1/85.1.jpg"], teapot_sheet, () => {
    expect run_command(apply_folders)
      == CommandResult { stdout: first_job_finished, stderr: stray_warning("85.2/85.9 lid") }
    expect renamed()
      == [
        "85.1/.old/85.1/85.1.jpg>85.2/.old/85.1/85.1.jpg",
        "85.1/85.1_front.jpg>85.2/85.2_front.jpg",
        "85.1/85.1b lid/IMG_1.jpg>85.2/85.9 lid/IMG_1.jpg",
        "85.1/deed.pdf>85.2/deed.pdf",
        "85.2/photos/85.2.jpg>85.1/photos/85.1.jpg",
        "loans/85.2 Bowl/form.pdf>loans/85.1 Bowl/form.pdf",
      ].join(" ")
    expect read_file("m/former-numbers.csv")?.contains(",1,85.1b,85.9,corrected") == true
  })
}

test "a folder keeps its number taken" with scenarios {
  with_photographs(["85.1.jpg", "85.2 Bowl/IMG_2.jpg"], "85.1>85.2", () => {
    expect expect_refusal(apply_folders).contains("85.2 is still in use")
  })
}

test "a set's folder stays with the number that a part takes" with scenarios {
  with_museum("85.1/85.1a.jpg 85.1/85.1b.jpg", "85.1a>85.1 85.1b>85.9", () => {
    expect run_command("plan m c.csv --folders") == CommandResult {
      ..printed([
        "number 85.1a -> 85.1",
        "number 85.1b -> 85.9",
        "file 85.1/85.1a.jpg -> 85.1/85.1.jpg",
        "file 85.1/85.1b.jpg -> 85.1/85.9.jpg",
      ]),
      stderr: stray_warning("85.1/85.9.jpg"),
    }

    expect run_command(apply_folders).exit_code == 0
    expect run_command("lookup m 85.1 2020-01-04").stdout == "85.1\n85.9\n"
    expect run_command("lookup m 85.1 2020-01-06") == printed(["85.1"])
  })
}

test "a folder of two parts holds up the promotion of one" with scenarios {
  with_photographs(["85.1a-b treatment/IMG_1.jpg", "85.1b.jpg"], "85.1b>85.9", () => {
    expect expect_refusal("plan m c.csv --folders").contains("85.1a-b treatment")
  })
}

test "after a job with folders, later plans and jobs have them too" with scenarios {
  with_photographs(teapot_files, teapot_sheet, () => {
    expect run_command(apply_folders).stdout == first_job_finished
    write_sheet("85.2>85.7 85.9>85.10")
    expect run_command("plan m c.csv").stdout.lines() == [
      "number 85.2 -> 85.7",
      "number 85.9 -> 85.10",
      "folder 85.2 -> 85.7",
      "folder 85.2/85.9 lid -> 85.7/85.10 lid",
      "file 85.2/85.2_front.jpg -> 85.7/85.7_front.jpg",
    ]
    for command in ["plan m c.csv", "apply m c.csv"] {
      result = run_command(command)
      expect result.exit_code == 0 and result.stderr == stray_warning("85.7/85.10 lid")
    }

    expect read_file("m/85.7/85.10 lid/IMG_1.jpg") == "85.1/85.1b lid/IMG_1.jpg"
  })
}

test "after a job with folders, a lookup knows an object from its folder" with scenarios {
  files: List<Text> = ["85.1 Cup/IMG_1.jpg", "85.2 Saucer/IMG_2.jpg", "85.3 Jug/IMG_3.jpg"]
  with_photographs(files, "85.1>85.1a 85.2>85.1b", () => {
    expect run_command("lookup m 85.3 2020-01-01").exit_code == 1
    expect run_command(apply_folders) == CommandResult { stdout: first_job_finished }
    expect run_command("lookup m 85.3 2020-01-01") == printed(["85.3"])
    expect run_command("lookup m 85.3 2020") == printed(["85.3"])
  })
}

type FirstJob =
  | without_folders
  | reversed
  | finished_with_the_option
  | repeated_with_the_option
  | with_folders

test "folders count only once a job that began with them has finished" with scenarios {
  with_museum("85.1.jpg 85.3/deed 85.3.jpg 85.5/deed", "85.1>85.2", () => {
    first_job = each(FirstJob.all)
    if first_job is :reversed { interrupt_once_saved(apply_folders) }
    if first_job is :finished_with_the_option { interrupt_once_saved(apply_sheet) }
    commands: List<Text> = match first_job {
      :without_folders => [apply_sheet]
      :reversed => ["reverse m"]
      :finished_with_the_option | :with_folders => [apply_folders]
      :repeated_with_the_option => [apply_sheet, apply_folders]
    }

    for command in commands { expect run_command(command).exit_code == 0 }
    expect not run_command("status m").stdout.contains("job 2")
    write_sheet("85.3>85.4")
    expect run_command("plan m c.csv").stdout.contains("folder") == (first_job is :with_folders)
    expect (run_command("lookup m 85.5 2020-01-01").exit_code == 0) == (first_job is :with_folders)
  })
}
