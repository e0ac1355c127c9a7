// Which object a file belongs to, as its name is read.
import server/scenarios { run_command }
import ./museum { expect_refusal, printed, with_museum, with_photographs }

test "a photograph of two parts holds up the promotion of one" with scenarios {
  with_photographs(["85.1a, b.jpg", "85.1a.jpg"], "85.1a>85.9", () => {
    expect expect_refusal("{each("plan", "apply")} m c.csv").contains("85.1a, b.jpg")
  })
}

test "a job records the parts that everyday names list, and no others" with scenarios {
  names: List<Text> = ["85.1a–c.jpg", "85.1d et e.jpg", "85.1f & g.jpg", "85.1h-mécanisme.jpg"]
  with_photographs(names, "85.1>85.2", () => {
    parts = "abcdefgh".char_list().map(part => "number 85.1{part} -> 85.2{part}")
    files = names.map(name => "file {name} -> {name.replace("85.1", "85.2")}")
    expect run_command("plan m c.csv") == printed(["number 85.1 -> 85.2"] + parts + files)
  })
}

test "a word after a part doesn't hold up its promotion" with scenarios {
  names: List<Text> = ["85.1a et l'anse.jpg", "85.1a, base.jpg", "85.1a-détail.jpg"]
  with_photographs(names, "85.1a>85.9", () => {
    expect run_command("plan m c.csv") == printed([
      "number 85.1a -> 85.9",
      "file 85.1a et l'anse.jpg -> 85.9 et l'anse.jpg",
      "file 85.1a, base.jpg -> 85.9, base.jpg",
      "file 85.1a-détail.jpg -> 85.9-détail.jpg",
    ])
  })
}

test "an accented word after a number doesn't go with the part that it starts like" with scenarios {
  files = "85.1d.jpg 85.1détail.jpg 85.1e.jpg 85.1e\u{301}tiquette.jpg"
  with_museum(files, "85.1d>85.8 85.1e>85.9", () => {
    expect run_command("plan m c.csv") == printed([
      "number 85.1d -> 85.8",
      "number 85.1e -> 85.9",
      "file 85.1d.jpg -> 85.8.jpg",
      "file 85.1e.jpg -> 85.9.jpg",
    ])
  })
}

test "an accented word after a number adds no part to the job" with scenarios {
  with_museum("85.1a-détail.jpg 85.1côté.jpg 85.1détail.jpg", "85.1>85.2", () => {
    expect run_command("plan m c.csv") == printed([
      "number 85.1 -> 85.2",
      "number 85.1a -> 85.2a",
      "file 85.1a-détail.jpg -> 85.2a-détail.jpg",
      "file 85.1côté.jpg -> 85.2côté.jpg",
      "file 85.1détail.jpg -> 85.2détail.jpg",
    ])
  })
}

test "a sidecar stays with its photograph" with scenarios {
  with_museum("85.1.3fr 85.1.3fr.xmp 85.1.3.jpg 85.1.3.xmp", "85.1.3>85.8", () => {
    expect run_command("plan m c.csv") == printed([
      "number 85.1.3 -> 85.8",
      "file 85.1.3.jpg -> 85.8.jpg",
      "file 85.1.3.xmp -> 85.8.xmp",
    ])
  })
}
