// Numbers that differ only by capitals or leading zeros, in jobs and in lookups.
import server/scenarios { remove_file, run_command }
import ./museum {
  add_files, apply_on, expect_refusal, failed, printed, with_museum, with_photographs, write_sheet,
}

test "leading zeros are noticed after a letter prefix" with scenarios {
  (files, corrections) =
    each((["L01.5.jpg", "85.1.jpg"], "85.1>L1.5"), (["L01.5.jpg", "L1.5 back.jpg"], "L1.5>85.9"))
  with_photographs(files.map(name => "{name}"), corrections, () => {
    expect expect_refusal("{each("plan", "apply")} m c.csv")
      == "renumber: L01.5 and L1.5 differ only in spelling\n"
  })
}

test "a lookup doesn't invent an object from another spelling" with scenarios {
  with_museum("85.1a.jpg 85.1b.jpg", "", () => {
    apply_on(5, "85.1>85.2 85.1b>85.9")
    expect run_command("lookup m 85.1B 2020-01-04")
      == failed(1, ["nothing shows that 85.1B existed, but 85.1b differs from it only in spelling"])
  })
}

test "another spelling counts, wherever the files or the history have it" with scenarios {
  (spelling, asked) = each(("85.1b", "85.1B"), ("85.1.03", "85.1.3"), ("85.01.3B", "85.1.003b"))
  with_museum("85.1a.jpg 85.7.jpg", "", () => {
    apply_on(5, "85.1>85.2")
    lookup = "lookup m {asked} 2020-01-04"
    expect run_command(lookup).stdout == "{asked.replace("85.1", "85.2")}\n"

    is_lettered = spelling[spelling.size - 1].is_letter()
    place: Text = if is_lettered or each(true, false) { spelling } else { "{spelling}a" }
    if each(true, false) {
      add_files("{place}.jpg")
    } else {
      apply_on(7, "85.7>{place}")
      if each(true, false) { apply_on(9, "{place}>85.8") } else { remove_file("m/{place}.jpg") }
    }

    expect expect_refusal(lookup).contains("but {spelling} differs")
  })
}

test "jobs and lookups compare spellings alike, with a letter prefix or without" with scenarios {
  prefix = each("", "L", "tr")
  (one, other) = each(("01.5", "1.5"), ("1.5", "001.5"), ("0.5", "00.05"))
  (known, typed) = ("{prefix}{one}", "{prefix}{other}")
  with_museum("{known}a.jpg 85.1.jpg 85.2.jpg", "", () => {
    for corrections in ["85.1>{typed}", "{typed}>85.9", "85.1>{known}.1 85.2>{typed}.1"] {
      write_sheet(corrections)
      expect expect_refusal("apply m c.csv --without-files").contains("differ only in spelling")
    }

    apply_on(5, "{known}>{typed}")
    apply_on(7, "{typed}>85.9")
    expect run_command("lookup m {known}a 2020-01-04") == printed(["85.9a"])

    // Nothing shows a part b under the one spelling, but there's a file under the other.
    add_files("{known}b.jpg")
    expect expect_refusal("lookup m {typed}b 2020-01-06").contains("but {known}b differs")
  })
}

test "a spelling that a job corrected is traced" with scenarios {
  with_museum("85.01a.jpg 85.3B.jpg", "", () => {
    apply_on(5, "85.01>85.1 85.3B>85.3b")
    apply_on(7, "85.1>85.2 85.3>85.4")
    add_files("85.1c.jpg")
    for (former, now) in [("85.01", "85.2"), ("85.01a", "85.2a"), ("85.3B", "85.4b")] {
      expect run_command("lookup m {former} 2020-01-04") == printed([now])
    }

    expect run_command("lookup m 85.01c 2020-01-04").stdout == "85.2c\n"
  })
}

test "spellings are checked for a year as for a day" with scenarios {
  with_museum("85.01a.jpg 85.01b.jpg", "", () => {
    apply_on(5, "85.01>85.1")
    add_files("85.1c.jpg")
    apply_on(7, "85.1>85.2")
    expect run_command("lookup m 85.01c 2020") == printed(["85.2c"])
    expect run_command("lookup m 85.1B 2020") == failed(1, [
      "nothing shows that 85.1B existed, but 85.1b differs from it only in spelling",
      "nothing shows that 85.1B existed, but 85.01b differs from it only in spelling",
    ])
  })
}
