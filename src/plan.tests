import ./examples { corrections_of, file_with, folder_with }
import ./refusal { Refusal }

// A path that ends in a slash is a folder's.
fn listing_of(paths: Str) -> Listing {
  var listing = Listing()
  for path in paths.words() {
    inode = listing.size
    listing[path.trim_suffix("/")] = if path.ends_with("/") {
      folder_with(inode)
    } else {
      file_with(inode)
    }
  }

  listing
}

// The renames of a job with folders, or else the reasons against it.
fn outcome(listing: Listing, corrections: Str) -> List<Text> {
  planned = derive(corrections_of(corrections), listing, Set(), false, true) catch Refusal(e) {
    return e.reasons
  }

  planned.moves.map(move => "{move.rename.from}>{move.rename.to}")
}

test "a folder gets the name that a file would, and what's in it gets its own" {
  expect outcome(listing_of("85.1/ 85.1/85.1a-b.3fr/ 85.1/85.1a.jpg 85.1/deed"), "85.1>85.2")
    == ["85.1>85.2", "85.1/85.1a-b.3fr>85.1/85.2a-b.3fr", "85.1/85.1a.jpg>85.1/85.2a.jpg"]
}

test "whatever refuses a file refuses a folder" {
  (others, name, corrections) = each(
    ("85.2", "85.1", "85.1>85.2"),
    ("85.2/", "85.1", "85.1>85.2"),
    ("85.1", "85.2a", "85.1>85.2"),
    ("85.1", "85.01", "85.1>85.2"),
    ("85.1b", "85.1a-b", "85.1b>85.9"),
    ("85.1/", "85.1a", "85.1a>85.1"),
    (".renumber-1/", "85.1", "85.1>85.2"),
    ("", "85.1a.5", "85.1a>85.9"),
  )
  reasons = outcome(listing_of("{others} {name}"), corrections)
  expect reasons.size == 1 and not reasons[0].contains(">")
  expect outcome(listing_of("{others} {name}/"), corrections) == reasons
}

test "a folder's new name can't be too long" {
  name = "85.1_{"x".repeat(250)}"
  expect outcome(listing_of("{name}/"), "85.1>85.10")
    == ["{name} has to be given another name first: its new name would be too long"]
}

test "the folder of a set that gives way stays with the number, wherever that goes" {
  expect outcome(listing_of("85.1/ 85.1/85.1a/"), "85.1a>85.1") == ["85.1/85.1a>85.1/85.1"]
  expect outcome(listing_of("85.1.1/ 85.1.1a.jpg"), "85.1>85.2 85.1.1a>85.2.1")
    == ["85.1.1>85.2.1", "85.1.1a.jpg>85.2.1.jpg"]
  expect outcome(listing_of("85.1/ 85.1.pdf 85.1a.jpg"), "85.1a>85.1")
    == ["85.1 is still in use, but the corrections give 85.1 to 85.1a"]
}

test "two folders with one inode aren't swapped" {
  var listing = listing_of("85.1/ 85.2/")
  listing["85.2"] = listing["85.1"]
  expect outcome(listing, "85.1>85.2 85.2>85.1")
    == ["85.1 and 85.2 have the same inode, so they couldn't be told apart"]
}

// The paths that a job with folders warns of.
fn warned_of(paths: Str, sheet: Str) -> Text {
  listing = listing_of(paths)
  corrections = corrections_of(sheet)
  moves = derive(corrections, listing, Set(), false, true).moves
  warnings(corrections, moves, listing, Map(), true).map(line => line.cut(' ').0).join(" ")
}

test "a stray is judged by its nearest numbered folder" {
  expect warned_of("85.1/ 85.1/d/ 85.1/d/85.1a 85.1/d/85.1b", "85.1b>85.9") == "85.1/d/85.9"
  expect warned_of("85.1/ 85.1/85.1b/ 85.1/85.1b/85.1b", "85.1b>85.9") == "85.1/85.9"
  expect warned_of("85.1/ 85.1/85.1a/ 85.1/85.1a/85.1", "85.1>85.2") == "85.2/85.2a/85.2"
  expect warned_of("85.1/ 85.1/85.1.2a 85.1/85.10 d/ d/85.1", "85.1>85.2") == "85.2/85.10"
}

test "a stray is only warned of if the job renames it or that folder" {
  paths = "85.1/ 85.1/85.1b/ 85.1/85.1b/85.5 85.7"
  expect warned_of(paths, "85.7>85.8") == ""
  expect warned_of(paths, "85.5>85.6") == "85.1/85.1b/85.6"
  expect warned_of(paths, "85.1>85.2") == "85.2/85.2b/85.5"
  expect warned_of(paths, "85.1>85.2 85.1b>85.1b") == "85.2/85.1b"
  expect warned_of(paths, "85.5>85.1b 85.1b>85.1c") == "85.1/85.1c/85.1b"
  expect warned_of("85.1/ 85.1/85.5", "85.5>85.1a") == ""
}

test "a folder that lists parts is theirs, and not their set's" {
  expect warned_of("85.1a-b/ 85.1a-b/85.1 85.1a-b/85.1b 85.1a-b/85.1c", "85.1>85.2")
    == "85.2a-b/85.2 85.2a-b/85.2c"
  expect warned_of("85.1a/ 85.1a/85.1a-b", "85.1>85.2") == ""
}

test "a folder that isn't renamed keeps the warning that says so" {
  expect warned_of("85.1a-b/ 85.1a/", "85.1a>85.1b 85.1b>85.1a") == "85.1a-b"
}
