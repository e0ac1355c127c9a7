// Planning and applying a job: what it does, and what refuses it.
import file_details
import io
import server/scenarios { main_host, read_file, run_command }
import ./interrupting { expect_tangle, tangle, tangle_files }
import ./museum {
  add_files, apply_sheet, expect_refusal, failed, printed, renamed, swap_sheet, with_museum,
  write_sheet,
}

test "a plan lists the numbers and files, and changes nothing" with scenarios {
  with_museum("85.1a.jpg docs/85.1a-b.pdf 85.10.jpg .old/85.1a.jpg notes.txt", "85.1>85.2", () => {
    expect run_command("plan m c.csv") == printed([
      "number 85.1 -> 85.2",
      "number 85.1a -> 85.2a",
      "number 85.1b -> 85.2b",
      "file 85.1a.jpg -> 85.2a.jpg",
      "file docs/85.1a-b.pdf -> docs/85.2a-b.pdf",
    ])
    expect renamed() == ""
  })
}

test "a job swaps, chains, joins and promotes, and writes the table" with scenarios {
  files = "85.1.jpg 85.2.jpg 85.3a.jpg 85.4a.jpg 85.6.jpg 85.7.jpg d/85.8a.pdf d/85.8b.pdf"
  corrections = "85.1>85.2 85.2>85.1 85.3>85.4 85.4>85.5 85.6>85.6a 85.7>85.6b 85.8b>85.9"
  with_museum(files, corrections, () => {
    expect run_command("apply m c.csv --date 2020-01-05")
      == printed(["job 1 of 2020-01-05 is finished: see former-numbers.csv"])
    expect renamed()
      == [
        "85.1.jpg>85.2.jpg 85.2.jpg>85.1.jpg 85.3a.jpg>85.4a.jpg 85.4a.jpg>85.5a.jpg",
        "85.6.jpg>85.6a.jpg 85.7.jpg>85.6b.jpg d/85.8b.pdf>d/85.9.pdf",
      ].join(" ")
    expect read_file("m/former-numbers.csv") is some(text)
      and text.lines().size == 10
      and text.contains("\n2020-01-05,1,85.4a,85.5a,followed its parent\n")
  })
}

test "a file that can't be opened is still renamed" with scenarios {
  with_museum("85.1.jpg", "85.1>85.2", () => {
    main_host().run_function(() => file_details.chmod("m/85.1.jpg", 0))
    expect run_command("apply m c.csv").exit_code == 0 and renamed() == "85.1.jpg>85.2.jpg"
  })
}

test "a plan is refused if a file can't have its new name" with scenarios {
  with_museum("85.1.jpg 85.2.jpg/x 85.3a-b.jpg", "85.1>85.2 85.3b>85.4", () => {
    expect run_command("plan m c.csv") == failed(1, [
      "85.3a-b.jpg has to be given another name first: the corrections separate or reletter the parts that it lists",
      "85.1.jpg can't become 85.2.jpg, which exists",
    ])
  })
}

test "a job is refused if one of its temporary names is taken" with scenarios {
  with_museum("85.1.jpg 85.2.jpg", swap_sheet, () => {
    inode = main_host().run_function(() => io.stat("m/85.1.jpg")?.inode) else panic("it was added")
    add_files(".renumber-{inode}")
    expect expect_refusal("{each("apply", "plan")} m c.csv")
      == "renumber: .renumber-{inode} is in the way: move it aside\n"
  })
}

test "a job can't be dated in the future, or before the last one" with scenarios {
  with_museum("85.1.jpg", "85.1>85.2", () => {
    expect run_command("apply m c.csv --date 2999-01-01")
      == failed(1, ["2999-01-01 is in the future"])
    expect run_command("apply m c.csv --date 2020-01-05").exit_code == 0
    write_sheet("85.2>85.3")
    expect run_command("apply m c.csv --date 2020-01-04")
      == failed(1, ["2020-01-04 is before job 1, of 2020-01-05"])
    expect run_command("apply m c.csv").exit_code == 0
    expect renamed() == "85.1.jpg>85.3.jpg"
  })
}

test "a finished job isn't reversed" with scenarios {
  with_museum(tangle_files, tangle, () => {
    expect run_command(apply_sheet).exit_code == 0
    expect run_command("reverse m") == failed(1, ["no job is unfinished, so none was reversed"])
    expect_tangle(:finished)
  })
}
