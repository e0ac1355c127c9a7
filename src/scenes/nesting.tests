// A folder is refused if it lies inside a collection or has one inside it.
import file_details
import system
import server/scenarios { main_host, read_file, remove_file, run_command, write_file }
import ./interrupting {
  expect_tangle, interrupt_folder_swap, interrupt_tangle_mid_swap, nest_files, tangle, tangle_files,
}
import ./museum {
  apply_sheet, every_command, expect_refusal, failed, printed, swap_sheet, with_museum, write_sheet,
}

test "a folder inside a collection is refused" with scenarios {
  with_museum("img/85.1.jpg img/85.2.jpg", swap_sheet, () => {
    expect run_command("apply m c.csv --date 2020-01-05").exit_code == 0
    command = each("lookup m/img 85.1 2020-01-04", "apply m/img c.csv --date 2020-01-05")
    expect expect_refusal(command)
      == "renumber: m/img is inside /here/m, a collection with its own history\n"
    expect run_command("lookup m 85.1 2020-01-04") == printed(["85.2"])
  })
}

test "a folder with a collection inside it is refused" with scenarios {
  with_museum("img/85.1.jpg img/85.2.jpg", swap_sheet, () => {
    expect run_command("apply m/img c.csv --date 2020-01-05").exit_code == 0
    expect expect_refusal("lookup m 85.1 2020-01-04")
      == "renumber: m/img is a collection with its own history\n"
  })
}

test "a collection inside this one is left alone" with scenarios {
  with_museum("d/85.1.jpg", "85.1>85.2", () => {
    expect run_command("apply m/d c.csv").exit_code == 0
    write_sheet("85.2>85.3")
    expect run_command("apply m c.csv") == failed(1, ["m/d is a collection with its own history"])
  })
}

test "a folder under its temporary name is still inside its collection" with scenarios {
  with_museum(nest_files, swap_sheet, () => {
    hidden = interrupt_folder_swap()
    for command in every_command(each("m/{hidden}", "m/{hidden}/85.1")) {
      expect expect_refusal(command).contains("is inside /here/m, a collection")
    }
  })
}

test "a folder above that can't be looked in is passed over" with scenarios {
  with_museum("a/b/85.1.jpg a/b/85.2.jpg", swap_sheet, () => {
    main_host().edit_disk(disk => { disk.denied = ["m/a/.renumber.json"] })
    expect run_command("status m/a/b") == printed(["no job is unfinished"])
    write_file("m/.renumber.json", "")
    expect expect_refusal("status m/a/b").contains("inside /here/m, a collection")
  })
}

test "an unfinished job is recovered, whatever is above or below it" with scenarios {
  with_museum(tangle_files, tangle, () => {
    interrupt_tangle_mid_swap()
    other = each(".renumber.json", "m/d/.renumber.json")
    write_file(other, "")
    expect run_command("status m")
      == printed(["job 1 of 2020-01-05 is unfinished, with 3 of 6 files renamed"])
    message = expect_refusal("lookup m 85.1 2020-01-04")
    expect message.contains("collection") and message.contains("job 1 is unfinished")

    command = each("finish m", apply_sheet, "reverse m")
    expect run_command(command).exit_code == 0
    expect expect_refusal("status m").contains("collection")
    remove_file(other)
    expect_tangle(if command == "reverse m" { :untouched } else { :finished })
  })
}

// The files that a job on this folder would rename.
fn files_reached_from(folder: Str) -> Set<Text> {
  Set.of(run_command("plan {folder} c.csv").stdout
    .lines()
    .filter_map(line => { "{folder}/{(try line.strip_prefix("file ")).cut(' ').0}" }))
}

const tree = ["m", "m/a", "m/ab", "m/a/b/c", "m/a/.old", "m/a/.old/b", "m/a/lost+found/b"]

test "two folders have separate histories if, and only if, they share no files" with scenarios {
  set_time_limit(120s)
  first = each(tree)
  second = each(tree)
  if first == second { return }
  with_museum("", swap_sheet, () => {
    for folder in [first, second] {
      for name in ["85.1.jpg", "85.2.jpg"] { write_file("{folder}/{name}", name) }
    }

    main_host().run_function(() => file_details.make_symlink(system.any_path(second), "link"))
    share_files = files_reached_from(first).has_any(files_reached_from(second))
    expect run_command("apply {first} c.csv --date 2020-01-05").exit_code == 0

    commands = every_command(each(second, "{second}/.", "link"))
    if share_files {
      other = if first.size < second.size { "/here/{first}," } else { first[second.size..] }
      for command in commands {
        message = expect_refusal(command)
        expect message.contains("collection") and message.contains(other)
      }
    } else {
      expect commands.map(command => run_command(command).exit_code) == [0, 0, 0, 0, 0, 1, 0]
      for folder in [first, second] {
        expect run_command("lookup {folder} 85.1 2020-01-04") == printed(["85.2"])
        expect read_file("{folder}/85.2.jpg") == "85.1.jpg"
      }
    }
  })
}
