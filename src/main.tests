// These tests run the real main on a simulated machine.
import server/scenarios { run_command }
import ./museum { add_files, failed, printed, renamed, write_sheet }

fn with_museum(files: Str, corrections: Str, scene: fn()) {
  scenarios.run(main, autostart: false, () => {
    add_files(files)
    write_sheet(corrections)
    scene()
  })
}

test "a plan lists the numbers and files, and changes nothing" with scenarios {
  with_museum("85.1a.jpg docs/85.1a-b.pdf 85.10.jpg .old/85.1a.jpg notes.txt", "85.1>85.2", () => {
    expect run_command("plan m c.csv") == printed([
      "number 85.1 -> 85.2",
      "number 85.1a -> 85.2a",
      "number 85.1b -> 85.2b",
      "file 85.1a.jpg -> 85.2a.jpg",
      "file docs/85.1a-b.pdf -> docs/85.2a-b.pdf",
    ])
    expect renamed() == ""
  })
}

test "a plan warns of a numbered folder" with scenarios {
  with_museum("85.1/85.1.jpg", "85.1>85.2", () => {
    result = run_command("plan m c.csv")
    expect result.stdout == "number 85.1 -> 85.2\nfile 85.1/85.1.jpg -> 85.1/85.2.jpg\n"
    expect result.stderr == "renumber: 85.1 is a folder, and keeps its name\n"
  })
}

test "a plan is refused if a file can't have its new name" with scenarios {
  with_museum("85.1.jpg 85.2.jpg/x 85.3a-b.jpg", "85.1>85.2 85.3b>85.4", () => {
    expect run_command("plan m c.csv") == failed(1, [
      "85.3a-b.jpg has to be given another name first: the corrections separate or reletter the parts that it lists",
      "85.1.jpg can't become 85.2.jpg, which exists",
    ])
  })
}

test "what can't be read is a failure" with scenarios {
  with_museum("85.1.jpg", "85.1>85.2", () => {
    expect run_command("plan m x.csv") == failed(2, ["x.csv: no such file or folder"])
    expect run_command("plan x c.csv") == failed(2, ["x: no such file or folder"])
    expect run_command("plan m").exit_code == 2
  })
}
