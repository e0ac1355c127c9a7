// Someone edits, moves or replaces an interrupted job's files. It stops until that's waived, and
// then names whatever is left hidden.
import file_details
import io
import system
import server/scenarios {
  CommandResult, main_host, read_file, remove_file, run_command, write_file,
}
import ./interrupting {
  expect_tangle, files_at_temporary_names, interrupt_folder_swap, interrupt_once_hidden,
  interrupt_once_saved, interrupt_tangle_mid_swap, nest_files, tangle, tangle_files, write_open_job,
}
import ./museum {
  add_files, apply_folders, apply_sheet, failed, first_job_finished, move_by_hand, printed, renamed,
  swap_sheet, with_museum,
}

type Replacement = nothing | file | folder | link

// Moves something out of the collection's sight, and puts something else at its name.
fn replace_with(replacement: Replacement, path: Str) {
  main_host().run_function(() => {
    place = system.any_path(path)
    io.rename(place, "m/.moved")
    match replacement {
      :nothing => {}
      :file => io.save(place, "stranger")
      :folder => io.make_folders(place)
      :link => file_details.make_symlink(".moved", place)
    }
  })
}

test "a file that was edited in place stops the job, until it's accepted" with scenarios {
  with_museum(tangle_files, tangle, () => {
    interrupt_tangle_mid_swap()
    main_host().run_function(() => io.open_to_write("m/d/85.1a.pdf").add("!"))
    expect run_command(each("finish m", "reverse m --skip-missing")) == failed(3, [
      "d/85.1a.pdf was edited or replaced: if it's the same file, pass --accept-edited",
      "the job is unfinished: run finish or reverse",
    ])
    expect run_command("finish m --accept-edited").exit_code == 0
    expect read_file("m/d/85.2a.pdf") == "d/85.1a.pdf!"
  })
}

test "a missing file stops the job, until it's skipped" with scenarios {
  with_museum(tangle_files, tangle, () => {
    interrupt_tangle_mid_swap()
    remove_file("m/d/85.1a.pdf")
    before = renamed()
    stopped = run_command("finish m --accept-edited")
    expect stopped.exit_code == 3 and stopped.stderr.contains("is missing") and renamed() == before

    skipped = run_command("finish m --skip-missing")
    expect skipped.exit_code == 0
    expect skipped.stderr == "renumber: skipped the file that should be d/85.2a.pdf\n"
    expect read_file("m/d/85.1a.pdf") == "d/85.2a.pdf" and read_file("m/85.2.jpg") == "85.1.jpg"
  })
}

test "a folder that was replaced by a link can be skipped" with scenarios {
  with_museum(tangle_files, tangle, () => {
    interrupt_tangle_mid_swap()
    main_host().run_function(() => {
      io.rename("m/d", "m/.moved")
      file_details.make_symlink(".moved", "m/d")
    })

    expect run_command("{each("finish", "reverse")} m --skip-missing").exit_code == 0
  })
}

test "whatever replaces a file or a folder, the job can be ended without it" with scenarios {
  with_museum(tangle_files, tangle, () => {
    interrupt_tangle_mid_swap()
    path = each(files_at_temporary_names() + ["m/d", "m/85.1.jpg", "m/85.5.jpg", "m/d/85.1a.pdf"])
    replace_with(each(Replacement.all), path)

    command = "{each("finish", "reverse")} m --skip-missing"
    var result = run_command(command)
    if result.stderr.contains("{path.trim_prefix("m/")} is in the way") {
      main_host().run_function(() => io.rename(system.any_path(path), "aside"))
      result = run_command(command)
    }

    expect result.exit_code == 0
    for hidden in files_at_temporary_names() {
      expect result.stderr.contains(hidden.trim_prefix("m/"))
    }
  })
}

test "nothing waives a stranger that's in the way" with scenarios {
  with_museum(tangle_files, tangle, () => {
    interrupt_tangle_mid_swap()
    write_file("m/85.2.jpg", "stranger")
    expect run_command("{each("finish", "reverse")} m --skip-missing --accept-edited")
      == failed(3, [
        "85.2.jpg is in the way: move it aside",
        "the job is unfinished: run finish or reverse",
      ])
    expect read_file("m/85.2.jpg") == "stranger"

    remove_file("m/85.2.jpg")
    expect run_command("finish m").exit_code == 0
    expect_tangle(:finished)
  })
}

test "a copy that's left at a temporary name is pointed out" with scenarios {
  with_museum(tangle_files, tangle, () => {
    interrupt_tangle_mid_swap()
    path = files_at_temporary_names()[0]
    replace_with(:file, path)
    expect run_command("finish m --skip-missing").stderr.lines() == [
      "renumber: skipped the file that should be 85.2.jpg",
      "renumber: the hidden file {path.trim_prefix("m/")} may be a copy of it",
    ]
  })
}

test "a hidden file is pointed out after its folder was renamed" with scenarios {
  with_museum("img/85.1.jpg img/85.2.jpg", swap_sheet, () => {
    _ = interrupt_once_hidden(apply_sheet)
    main_host().run_function(() => io.rename("m/img", "m/photos"))
    hidden = files_at_temporary_names()[0].trim_prefix("m/")
    expect hidden.starts_with("photos/")
    result = run_command("{each("finish", "reverse")} m --skip-missing")
    expect result.exit_code == 0
    expect result.stderr.contains("the hidden file {hidden} is probably that file")
  })
}

test "a saved job's hidden file is named in a copy whose folder was renamed" with scenarios {
  with_museum("photos/.renumber-4000000001 photos/85.2.jpg", "", () => {
    moves = [
      `{"rename":{"from":"img/85.1.jpg","to":"img/85.2.jpg","inode":4000000001},"size":6,`,
      `"modified":"1578200000000000000"},`,
      `{"rename":{"from":"img/85.2.jpg","to":"img/85.1.jpg","inode":4000000002},"size":3,`,
      `"modified":"1578200000000000000"}`,
    ]

    write_open_job(`{"former":"85.1","new":"85.2"},{"former":"85.2","new":"85.1"}`, moves.join(""))
    result = run_command("finish m --skip-missing")
    expect result.exit_code == 0
    expect result.stdout == "job 1 of 2020-01-05 is finished: see former-numbers.csv\n"
    expect result.stderr.contains("the hidden file photos/.renumber-4000000001 may be a copy of it")
  })
}

// A restored copy has other inodes, and one of them may be the one that the hidden file had.
test "a hidden file is pointed out when another has been accepted in its place" with scenarios {
  with_museum(tangle_files, tangle, () => {
    interrupt_tangle_mid_swap()
    hidden = files_at_temporary_names()[0]
    main_host().run_function(() => {
      io.rename(system.any_path(hidden), "m/85.2.jpg")
      io.open_to_write("m/85.2.jpg").add(" has been overwritten")
    })

    write_file(hidden, "85.1.jpg")
    result = run_command("finish m --accept-edited")
    expect result.exit_code == 0 and result.stderr.contains(hidden.trim_prefix("m/"))
  })
}

const searched_folders: List<Text> = ["", "d/", "new/", "new/er/"]

test "wherever a skipped file or its copies are hidden, just those are named" with scenarios {
  with_museum(tangle_files, tangle, () => {
    interrupt_tangle_mid_swap()
    hidden = files_at_temporary_names()[0]
    name = hidden.trim_prefix("m/")
    moved_to = each(searched_folders[1..] + [".old/"])
    for folder in searched_folders + [".old/"] { add_files("{folder}{name}0 {folder}x{name}") }
    main_host().run_function(() => {
      io.rename(system.any_path(hidden), system.any_path("m/{moved_to}{name}"))
    })

    copied_to = searched_folders.filter(folder => folder != moved_to and each(true, false))
    for folder in copied_to { add_files("{folder}{name}") }

    result = run_command("{each("finish", "reverse")} m --skip-missing")
    expect result.exit_code == 0
    named = result.stderr.words().filter(word => word.contains(".renumber-")).map(word => "{word}")
    folders = searched_folders.filter(folder => folder == moved_to or copied_to.has(folder))
    expect named.sorted() == folders.map(folder => "{folder}{name}").sorted()
  })
}

test "a job's files are found in a hidden folder, and each folder counts as one" with scenarios {
  with_museum(nest_files, swap_sheet, () => {
    hidden = interrupt_folder_swap()
    add_files("{hidden}/notes.txt")
    main_host().run_function(() => io.open_to_write("m/{hidden}/85.1/85.1.jpg").add("!"))

    // Chains come before cycles, so the folder and the file in 85.2 have been renamed.
    expect run_command("status m") == printed([
      "job 1 of 2020-01-05 is unfinished, with 2 of 8 files renamed",
      "{hidden}/85.1/85.1.jpg was edited or replaced: if it's the same file, pass --accept-edited",
    ])
    expect run_command("finish m --accept-edited") == CommandResult { stdout: first_job_finished }
    expect read_file("m/85.2/notes.txt") is not none
  })
}

test "a missing folder stops the job, until it's skipped with its contents" with scenarios {
  with_museum(nest_files, swap_sheet, () => {
    hidden = interrupt_folder_swap()
    add_files("d/notes.txt")
    move_by_hand("m/{hidden}", "m/d/{hidden}")
    before = renamed()
    stopped = run_command("{each("finish", "reverse")} m --accept-edited")
    expect stopped.exit_code == 3 and renamed() == before
    expect stopped.stderr.contains("the folder that goes from 85.1/85.1 to 85.2/85.2 (inode")
      != stopped.stderr.contains("the folder that goes from 85.2/85.2 to 85.1/85.1 (inode")

    skipped = run_command("finish m --skip-missing")
    expect skipped.exit_code == 0
      and skipped.stderr.lines().first_items(3) == [
        "renumber: skipped the folder that should be 85.2",
        "renumber: the hidden folder d/{hidden} is probably that folder",
        "renumber: skipped the folder that should be 85.2/85.2",
      ]
    expect read_file("m/85.1/85.2/85.2.jpg") == "85.2/85.1/85.1.jpg"
    expect read_file("m/d/{hidden}/85.1/85.1.jpg") == "85.1/85.1/85.1.jpg"
  })
}

test "whatever replaces one of a job's folders, the job can be ended without it" with scenarios {
  with_museum(nest_files, swap_sheet, () => {
    hidden = interrupt_folder_swap()
    path = each(hidden, "{hidden}/85.1", "85.2", "85.2/85.2")
    replace_with(each(Replacement.all), "m/{path}")
    command = each("finish", "reverse")
    expect run_command("{command} m").exit_code == 3

    var result = run_command("{command} m --skip-missing")
    if result.stderr.contains("renumber: {path} is in the way") {
      move_by_hand("m/{path}", "aside")
      result = run_command("{command} m --skip-missing")
    }

    expect result.exit_code == 0
    is_left = main_host().edit_disk(disk => disk.is_folder("m/{hidden}"))
    expect result.stderr.contains("the hidden folder {hidden} may be a copy of it") == is_left
  })
}

test "a job's files aren't followed into another folder that has taken their folder's name"
    with scenarios {
  with_museum("85.1/85.1.jpg", "85.1>85.2", () => {
    interrupt_once_saved(apply_folders)
    move_by_hand("m/85.1", "m/.moved")
    add_files("85.1/notes.txt")
    move_by_hand("m/.moved/85.1.jpg", "m/85.1/85.1.jpg")
    expect run_command("finish m --skip-missing").exit_code == 0 and renamed() == ""
  })
}

// In a restored copy, another folder may have the inode that the hidden one had.
test "a hidden folder is pointed out when another has passed for it" with scenarios {
  with_museum(nest_files, swap_sheet, () => {
    hidden = interrupt_folder_swap()
    move_by_hand("m/{hidden}", "m/85.1")
    add_files("{hidden}/deed")
    expect run_command("reverse m").stderr
      == "renumber: the hidden folder {hidden} may be the one that should be 85.1\n"
  })
}
