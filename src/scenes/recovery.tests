// An interrupted job can be finished or reversed, and a resumed swap never swaps back.
import server/scenarios { CommandResult, power_loss, read_file, run_command }
import ./interrupting {
  expect_nest, expect_tangle, interrupt_folder_swap, interrupt_once_saved,
  interrupt_tangle_mid_swap, nest_files, recover, tangle, tangle_files, write_open_job,
}
import ./museum {
  apply_folders, apply_sheet, failed, first_job_finished, printed, renamed, swap_sheet, with_museum,
  write_sheet,
}

test "an unfinished job shows its progress, and holds up other jobs" with scenarios {
  with_museum(tangle_files, tangle, () => {
    interrupt_tangle_mid_swap()
    expect run_command("status m")
      == printed(["job 1 of 2020-01-05 is unfinished, with 3 of 6 files renamed"])
    write_sheet("85.5>85.6", "other.csv")
    expect run_command(each("plan m other.csv", "apply m other.csv", "lookup m 85.1 2020-01-01"))
      == failed(1, ["job 1 is unfinished: run finish or reverse first"])
  })
}

test "whatever interrupts a job, it can be finished or reversed" with scenarios {
  command = each("finish", "reverse")
  with_museum(tangle_files, tangle, () => {
    if simulate(() => run_command(apply_sheet)).exit_code == 0 {
      power_loss()
      expect_tangle(:finished)
    }

    expect_tangle(recover(command))
  })
}

test "a recovery that's interrupted can be recovered in either direction" with scenarios {
  set_time_limit(120s)
  first = each("finish", "reverse")
  second = each("finish", "reverse")
  with_museum(tangle_files, tangle, () => {
    interrupt_tangle_mid_swap()
    _ = simulate(() => run_command("{first} m"))
    expect_tangle(recover(second))
  })
}

test "whatever interrupts a job, the same command finishes it and never swaps back" with scenarios {
  with_museum(tangle_files, tangle, () => {
    _ = simulate(() => run_command(apply_sheet))
    expect run_command(apply_sheet).exit_code == 0
    power_loss()
    expect_tangle(:finished)
  })
}

test "whatever interrupts a job with folders, it can be finished or reversed" with scenarios {
  set_time_limit(120s)
  command = each("finish", "reverse")
  with_museum(nest_files, swap_sheet, () => {
    if simulate(() => run_command(apply_folders)).exit_code == 0 {
      power_loss()
      expect_nest(:finished)
    }

    expect_nest(recover(command))
  })
}

test "a recovery of folders that's interrupted can be recovered in either direction"
    with scenarios {
  set_time_limit(120s)
  first = each("finish", "reverse")
  second = each("finish", "reverse")
  with_museum(nest_files, swap_sheet, () => {
    _ = interrupt_folder_swap()
    _ = simulate(() => run_command("{first} m"))
    expect_nest(recover(second))
  })
}

test "a job is finished as it began, whatever options are given later" with scenarios {
  with_museum(nest_files, swap_sheet, () => {
    began_with_folders = each(true, false)
    (first, second) = if began_with_folders {
      (apply_folders, apply_sheet)
    } else {
      (apply_sheet, apply_folders)
    }

    interrupt_once_saved(first)
    expect run_command(second) == CommandResult { stdout: first_job_finished }
    expect read_file(if began_with_folders { "m/85.2/85.1/deed" } else { "m/85.1/85.2/deed" })
      == "85.1/85.2/deed"
  })
}

test "a job that was saved before there were folders is finished without them" with scenarios {
  with_museum("85.1/deed 85.3/deed", "85.1>85.2", () => {
    write_open_job(`{"former":"85.1","new":"85.2"}`, "")
    expect run_command(each("finish m", apply_folders))
      == CommandResult { stdout: first_job_finished }
    expect renamed() == "" and run_command("lookup m 85.3 2020-01-01").exit_code == 1
  })
}
