// Another run, or another program, acts while a job is running. Nothing is overwritten.
import sim
import server/scenarios { check_concurrent, main_host, read_file, run_command }
import ./museum {
  add_files, apply_folders, apply_sheet, renamed, swap_sheet, with_museum, write_sheet,
}

test "a file that arrives at any moment isn't overwritten" with scenarios {
  with_museum("85.1.jpg", "85.1>85.2", () => {
    operation = each(1..=90)
    (result, arrived) = sim.pause_at_file_operation(
      operation,
      1m,
      () => run_command("apply m c.csv"),
      _ => {
        is_free = read_file("m/85.2.jpg") is none
        if is_free { add_files("85.2.jpg") }
        is_free
      },
    )

    if operation == 90 { expect arrived is none }  // So no operation was left out.
    if arrived == true {
      expect result.exit_code != 0 and renamed() == "" and read_file("m/85.1.jpg") is not none
    } else {
      expect result.exit_code == 0 and renamed() == "85.1.jpg>85.2.jpg"
    }
  })
}

test "an empty folder that arrives at any moment isn't replaced" with scenarios {
  with_museum("85.1/deed.pdf", "85.1>85.2", () => {
    operation = each(1..=120)
    (result, arrived) = sim.pause_at_file_operation(
      operation,
      1m,
      () => run_command(apply_folders),
      _ => main_host().edit_disk(disk => {
        is_free = not disk.is_folder("m/85.2")
        if is_free { disk.folders["m/85.2"] = true }
        is_free
      }),
    )

    if operation == 120 { expect arrived is none }  // So no operation was left out.
    if arrived == true {
      expect result.exit_code != 0 and renamed() == ""
    } else {
      expect result.exit_code == 0 and renamed() == "85.1/deed.pdf>85.2/deed.pdf"
    }
  })
}

test "two jobs at once act as if one ran after the other" with scenarios {
  with_museum("85.1.jpg 85.2.jpg", "85.1>85.2 85.2>85.1", () => {
    write_sheet("85.2>85.3", "other.csv")
    second = each("apply m c.csv", "apply m other.csv", "plan m other.csv", "status m", "reverse m")
    check_concurrent("apply m c.csv", second)
  })
}

test "two jobs with folders at once act as if one ran after the other" with scenarios {
  with_museum("85.1/85.1.jpg 85.2/deed", swap_sheet, () => {
    check_concurrent(apply_folders, each(apply_folders, apply_sheet, "status m", "reverse m"))
  })
}

test "a swap that's asked for at two levels at once doesn't swap back" with scenarios {
  set_time_limit(120s)
  (first, second) = each(("m", "m/img"), ("m/img", "m"))
  with_museum("img/85.1.jpg img/85.2.jpg", swap_sheet, () => {
    operation = each(1..=120)
    (_, meanwhile) = sim.pause_at_file_operation(
      operation,
      1m,
      () => run_command("apply {first} c.csv"),
      _ => run_command("apply {second} c.csv"),
    )

    if operation == 120 { expect meanwhile is none }  // So no operation was left out.
    expect read_file("m/img/85.1.jpg") == "img/85.2.jpg"
    expect read_file("m/img/85.2.jpg") == "img/85.1.jpg"
  })
}
