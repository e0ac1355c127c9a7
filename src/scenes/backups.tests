// The table and the history disagree, since one of them was edited, lost or restored.
import server/scenarios {
  CommandResult, main_host, read_file, remove_file, run_command, write_file,
}
import ./interrupting {
  expect_tangle, interrupt_once_saved, interrupt_tangle_mid_swap, recover, tangle, tangle_files,
  write_open_job,
}
import ./museum {
  all_files, apply_on, apply_sheet, every_command, expect_refusal, failed, printed, renamed,
  swap_sheet, with_museum, write_sheet,
}

const restore_advice: List<Text> = [
  "former-numbers.csv has a row for job 2, which .renumber.json doesn't have",
  "restore .renumber.json from the original folder or from the latest backup",
]

fn put_back(path: Str, contents: Text?) {
  if contents is some(text) { write_file(path, text) } else { remove_file(path) }
}

// Backs the history up during job 1, finishes that and job 2, and then restores the backup.
fn restore_backup_after(second_job: Str) {
  interrupt_tangle_mid_swap()
  backup = read_file("m/.renumber.json")
  expect run_command("finish m").exit_code == 0
  write_sheet(second_job, "other.csv")
  expect run_command("apply m other.csv --date 2020-01-07 --repeat 1").exit_code == 0
  put_back("m/.renumber.json", backup)
}

// What people and spreadsheets do to a table, while its last job's rows stay in it.
type TableEdit =
  | untouched
  | saved_by_spreadsheet
  | semicolons
  | sorted
  | column_added
  | annotated
  | only_last_row

fn edited(text: Str, change: TableEdit) -> Text {
  lines = text.lines()
  match change {
    :untouched => text
    :saved_by_spreadsheet => {
      quoted = lines.map(line => "\"{line.replace("2020-01-", "1/").replace(",", "\",\"")}\"\r\n")
      "\u{feff}{quoted.join("")}"
    }
    :semicolons => text.replace(",", ";")
    :sorted => lines.sorted().join("\n")
    :column_added => lines.map(line => "\"9, 9\",{line}\n").join("")
    :annotated => "\"checked by Anne,2024\n{text.replace("corrected", "a 5\" jug")}total,9,,,\n"
    :only_last_row => lines[lines.size - 1]
  }
}

test "an edited table or a damaged history is never written over" with scenarios {
  with_museum("85.1.jpg", "85.1>85.2", () => {
    path = each("m/former-numbers.csv", "m/.renumber.json")
    write_file(path, "someone's notes")
    expect run_command("apply m c.csv").exit_code == 1
    expect read_file(path) == "someone's notes" and renamed() == ""
  })
}

test "a table that was edited in another way only holds up jobs" with scenarios {
  with_museum("85.1.jpg", "85.1>85.2", () => {
    expect run_command("apply m c.csv --date 2020-01-05").exit_code == 0
    write_file("m/former-numbers.csv", "date,job,former,new,reason\n2020-01-06,1,85.1,85.7,mine\n")
    expect run_command("lookup m 85.1 2020-01-04") == printed(["85.2"])
    write_sheet("85.2>85.3")
    expect run_command("apply m c.csv") == failed(1, [
      "former-numbers.csv doesn't match .renumber.json",
      "if the table was edited, move it aside, and it will be written again",
    ])
  })
}

test "a copy without its hidden files is refused" with scenarios {
  with_museum("img/85.1.jpg img/85.2.jpg", swap_sheet, () => {
    expect run_command("apply m c.csv --date 2020-01-05").exit_code == 0
    for path in ["img/85.1.jpg", "img/85.2.jpg", "former-numbers.csv"] {
      write_file("d/{path}", read_file("m/{path}") else panic("{path} is missing"))
    }

    command = each("lookup d 85.1 2020-01-04", "apply d c.csv --date 2020-01-05", "apply d c.csv")
    expect expect_refusal(command).lines() == [
      "renumber: former-numbers.csv has a row for job 1, which .renumber.json doesn't have",
      "renumber: restore .renumber.json from the original folder or from the latest backup",
    ]
  })
}

test "a history that was backed up during a job doesn't undo later work" with scenarios {
  with_museum(tangle_files, tangle, () => {
    restore_backup_after(each("85.5>85.6", swap_sheet))
    before = all_files()
    waivers = "--skip-missing --accept-edited"
    for command in ["reverse m", "finish m", "reverse m {waivers}", "finish m {waivers}"] {
      expect run_command(command) == failed(1, restore_advice)
    }

    for options in ["", " --repeat 1 --without-files"] {
      expect run_command("{apply_sheet}{options}") == failed(1, restore_advice)
    }

    expect expect_refusal("apply m other.csv").contains(restore_advice[1])
    status = run_command("status m")
    expect status.exit_code == 0 and status.stderr == failed(0, restore_advice).stderr
    expect status.stdout.starts_with("job 1 of 2020-01-05 is unfinished, with")
    expect all_files() == before
  })
}

test "a saved job without files isn't reversed beside a later one" with scenarios {
  with_museum("85.8.jpg", "", () => {
    write_open_job(`{"former":"85.1","new":"85.2"}`, "")
    rows = "2020-01-05,1,85.1,85.2,corrected\n2020-02-05,2,85.7,85.8,corrected\n"
    write_file("m/former-numbers.csv", "date,job,former,new,reason\n{rows}")
    expect expect_refusal("reverse m") == failed(1, restore_advice).stderr
  })
}

test "a history whose successor is lost can be filed away with the table" with scenarios {
  with_museum(tangle_files, tangle, () => {
    restore_backup_after("85.5>85.6")
    before = renamed()
    for name in [".renumber.json", "former-numbers.csv"] { remove_file("m/{name}") }
    expect run_command("finish m") == printed(["no job is unfinished"]) and renamed() == before
    apply_on(9, "85.6>85.7")
    expect read_file("m/85.7.jpg") == "85.4.jpg"
  })
}

test "beside a table that can't be read, a job is shown but not recovered" with scenarios {
  with_museum(tangle_files, tangle, () => {
    interrupt_tangle_mid_swap()
    main_host().edit_disk(disk => { disk.denied = ["m/former-numbers.csv"] })
    before = all_files()
    status = run_command("status m")
    expect status.exit_code == 0 and status.stdout.contains("is unfinished, with")
    expect status.stderr.contains("former-numbers.csv")
    expect run_command(each("finish m", "reverse m", apply_sheet)).exit_code == 2
    expect all_files() == before
  })
}

test "a later job's row holds up an unfinished job, until it's deleted" with scenarios {
  with_museum(tangle_files, tangle, () => {
    interrupt_tangle_mid_swap()
    rows = "date,job,former,new,reason\n2020-01-06,2,85.5,85.6,corrected\n"
    write_file("m/former-numbers.csv", rows)
    expect run_command("status m") == CommandResult {
      ..failed(0, restore_advice),
      stdout: "job 1 of 2020-01-05 is unfinished, with 3 of 6 files renamed\n",
    }

    expect expect_refusal("lookup m 85.1 2020-01-04").contains("restore .renumber.json")
    command = each("finish", "reverse")
    expect expect_refusal("{command} m") == failed(1, restore_advice).stderr

    write_file("m/former-numbers.csv", "date,job,former,new,reason\n")
    expect_tangle(recover(command))
  })
}

test "a table is refused if, and only if, it's from later than the history" with scenarios {
  set_time_limit(120s)
  with_museum("85.1.jpg 85.2.jpg 85.3.jpg", "", () => {
    var histories: List<Text?> = [none], tables: List<Text> = ["date,job,former,new,reason\n"]
    for corrections in [swap_sheet, "85.3>85.4", "85.4>85.5"] {
      write_sheet(corrections)
      expect run_command("apply m c.csv --date 2020-01-05").exit_code == 0
      histories.push(read_file("m/.renumber.json"))
      tables.push(read_file("m/former-numbers.csv") else panic("no table was written"))
    }

    history_jobs = each(0..=3)
    table_jobs = each(0..=3)
    put_back("m/.renumber.json", histories[history_jobs])
    remove_file("m/former-numbers.csv")
    commands = every_command("m")
    all_but_apply = commands.filter(command => not command.starts_with("apply"))
    without_table = all_but_apply.map(command => run_command(command))

    write_file("m/former-numbers.csv", edited(tables[table_jobs], each(TableEdit.all)))
    if table_jobs > history_jobs {
      for command in commands {
        message = expect_refusal(command)
        expect message.contains("restore .renumber.json") and not message.contains("aside")
      }
    } else {
      expect all_but_apply.map(command => run_command(command)) == without_table
    }
  })
}

test "a job is recovered if, and only if, the table has no later one" with scenarios {
  set_time_limit(120s)
  open_job = each(1..=2)
  table_jobs = each(0..=3)
  with_museum("85.1a 85.1b 85.2a 85.2b 85.3a 85.3b", "", () => {
    var backups = List<Text>(), tables: List<Text> = ["date,job,former,new,reason\n"]
    for job in 1..=3 {
      write_sheet("85.{job}a>85.{job}b 85.{job}b>85.{job}a", "{job}.csv")
      interrupt_once_saved("apply m {job}.csv")
      backups.push(read_file("m/.renumber.json") else panic("the job was never saved"))
      expect run_command("finish m").exit_code == 0
      tables.push(read_file("m/former-numbers.csv") else panic("no table was written"))
    }

    write_file("m/.renumber.json", backups[open_job - 1])
    is_later = table_jobs > open_job
    change = if is_later { each(TableEdit.all) } else { TableEdit.untouched }
    write_file("m/former-numbers.csv", edited(tables[table_jobs], change))
    status = run_command("status m")
    expect status.exit_code == 0 and status.stdout.contains("is unfinished, with")
    expect status.stderr.contains("restore .renumber.json") == is_later

    commands: List<Text> = ["finish m", "reverse m", "apply m {open_job}.csv"]
    if is_later {
      for command in commands {
        expect expect_refusal(command).contains("restore .renumber.json")
      }
    } else {
      expect run_command(each(commands)).exit_code == 0
    }
  })
}
