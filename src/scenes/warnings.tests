// What a job leaves for someone to put right: folders, links, new arrivals and later numbers.
import file_details
import system
import server/scenarios { CommandResult, main_host, run_command }
import ./interrupting {
  expect_tangle, interrupt_folder_swap, interrupt_tangle_mid_swap, nest_files, tangle, tangle_files,
}
import ./museum {
  add_files, apply_folders, apply_sheet, first_job_finished, mention_warning, printed, swap_sheet,
  with_museum, with_photographs,
}

test "a plan warns of a numbered folder" with scenarios {
  with_museum("85.1/85.1.jpg", "85.1>85.2", () => {
    result = run_command("plan m c.csv")
    expect result.stdout == "number 85.1 -> 85.2\nfile 85.1/85.1.jpg -> 85.1/85.2.jpg\n"
    expect result.stderr == "renumber: 85.1 is a folder, and keeps its name\n"
  })
}

test "a plan warns of a link that would lead to another object" with scenarios {
  with_museum("85.1.jpg 85.2.jpg", "85.1>85.2 85.2>85.1", () => {
    main_host().run_function(() => file_details.make_symlink("85.1.jpg", "m/best.jpg"))
    expect run_command("plan m c.csv").stderr
      == "renumber: best.jpg is a symbolic link, and will still point to 85.1.jpg\n"
  })
}

test "a job with folders warns of a link through a folder that changes its name" with scenarios {
  (target, is_changed) = each(
    ("85.1/deed", true),
    ("../85.1/", true),
    ("/here/m/85.1/d/deed", true),
    ("85.1/85.1a/deed", true),
    ("85.10/deed", false),
    ("85.3a-b/deed", false),
  )
  with_museum("85.1/deed 85.3a 85.3b", "85.1>85.2 85.3a>85.3b 85.3b>85.3a", () => {
    main_host().run_function(() => file_details.make_symlink(system.any_path(target), "m/best"))
    expect not run_command("plan m c.csv --without-files").stderr.contains("link")
    warning = "renumber: best is a symbolic link, and will still point to {target}\n"
    result = run_command("{each("plan", "apply")} m c.csv --folders")
    expect result.exit_code == 0 and result.stderr == if is_changed { warning } else { "" }
  })
}

test "a file that arrives during a job keeps its name, with a warning" with scenarios {
  with_museum(tangle_files, tangle, () => {
    interrupt_tangle_mid_swap()
    add_files("85.1_back.jpg 85.9.jpg")
    expect run_command("finish m").stderr
      == "renumber: 85.1_back.jpg arrived during the job and wasn't renamed, so check its number\n"
    expect_tangle(:finished)
  })
}

test "a folder that arrives during a job keeps its name, with a warning" with scenarios {
  with_museum(nest_files, swap_sheet, () => {
    add_files("{interrupt_folder_swap()}/85.1a/deed")
    expect run_command("finish m").stderr
      == "renumber: 85.2/85.1a arrived during the job and wasn't renamed, so check its number\n"
  })
}

test "a plan warns of a second number that a swap leaves as it is" with scenarios {
  with_photographs(["85.1 and 85.2.jpg", "85.2.jpg"], swap_sheet, () => {
    expect run_command("plan m c.csv") == CommandResult {
      ..printed([
        "number 85.1 -> 85.2",
        "number 85.2 -> 85.1",
        "file 85.1 and 85.2.jpg -> 85.2 and 85.2.jpg",
        "file 85.2.jpg -> 85.1.jpg",
      ]),
      stderr: "renumber: 85.2 and 85.2.jpg will still mention 85.2, which becomes 85.1\n",
    }
  })
}

test "a job warns of a later number, by the path that it has afterward" with scenarios {
  files: List<Text> = ["85.1 Teapot/85.1b.jpg", "85.1 Teapot/Condition report 85.1b.pdf"]
  with_photographs(files, "85.1>85.7", () => {
    expect run_command(apply_folders) == CommandResult {
      stdout: first_job_finished,
      stderr: mention_warning("85.7 Teapot/Condition report 85.1b.pdf", [("85.1b", "85.7b")]),
    }
  })
}

// Pieces of a name, each with the numbers in it that "85.1>85.2 85.1b>85.9 L1.5>85.3" changes.
table Phrase   | text: Str     | changed: Str {
  word         | "report"      | ""
  whole        | "85.1"        | "85.1>85.2"
  follower     | "85.1.4a"     | "85.1.4a>85.2.4a"
  promoted     | "85.1b"       | "85.1b>85.9"
  listed       | "85.1a-b"     | "85.1a>85.2a 85.1b>85.9"
  worded       | "85.1bdétail" | "85.1>85.2"
  loan         | "L1.5"        | "L1.5>85.3"
  untouched    | "85.7"        | ""
  longer       | "85.10"       | ""
  after_digit  | "185.1"       | ""
  after_letter | "x85.1"       | ""
  after_accent | "é85.1"       | ""
  after_dot    | "no.85.1"     | ""
}

const gaps: List<Text> = [" ", "_", "-", "(", "#", "–", "\u{a0}", "°"]

type Gap = Int where 0 <= it < 8

test "just the later numbers that change are warned of, wherever they're searched" (
  phrases: List<(Gap, Phrase)>,
  has_number: Bool,
  is_folder: Bool,
  with_folders: Bool,
) with scenarios {
  var rest = "", changes = Set<(Text, Text?)>()
  for (gap, phrase) in phrases.first_items(8) {
    rest.add("{gaps[gap]}{phrase.text}")
    for change in phrase.changed.words() {
      (former, new) = change.cut('>')
      changes.add((former, new.map(number => "{number}")))
    }
  }

  name = "{if has_number { "85.1.4" } else { "n" }}{rest}.7z"
  path = if is_folder { "{name}/deed" } else { name }
  files: List<Text> = ["85.1/{path}", "85.1/.{path}", ".old/{path}", "lost+found/{path}"]
  with_photographs(files + ["85.1b.jpg", "L1.5.jpg"], "85.1>85.2 85.1b>85.9 L1.5>85.3", () => {
    folder = if with_folders { "85.2" } else { "85.1" }
    is_renamed = has_number and (with_folders or not is_folder)
    new_path = "{folder}/{if is_renamed { "85.2.4{rest}.7z" } else { name }}"
    expected: Text = if changes.is_empty() { "" } else { mention_warning(new_path, changes.keys()) }
    for command in ["plan", "apply"] {
      result = run_command("{command} m c.csv{if with_folders { " --folders" } else { "" }}")
      warnings = result.stderr.lines().filter(line => not line.ends_with("keeps its name"))
      expect result.exit_code == 0 and warnings == expected.lines()
    }
  })
}

test "whatever interrupts a job, it doesn't end in silence over a later number" with scenarios {
  command = each("finish m", apply_sheet)
  with_museum("85.1_85.2.jpg 85.2.jpg", swap_sheet, () => {
    var stderr = simulate(() => run_command(apply_sheet)).stderr
    is_open = run_command("status m").stdout.contains("is unfinished, with")
    if is_open { add_files("late_85.1.pdf") }
    stderr.add(run_command(if is_open { command } else { apply_sheet }).stderr)
    expect stderr.contains(mention_warning("85.2_85.2.jpg", [("85.2", "85.1")]))
    expect stderr.contains(mention_warning("late_85.1.pdf", [("85.1", "85.2")])) == is_open
  })
}
