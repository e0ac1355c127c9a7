import ./examples { corrections_of, listing_of }
import ./refusal { Refusal }

// The renames of a job with folders, or else the reasons against it.
fn outcome(listing: Listing, corrections: Str) -> List<Text> {
  planned = derive(corrections_of(corrections), listing, Set(), false, true) catch Refusal(e) {
    return e.reasons
  }

  planned.moves.map(move => "{move.rename.from}>{move.rename.to}")
}

test "a folder gets the name that a file would, and what's in it gets its own" {
  expect outcome(listing_of("85.1/ 85.1/85.1a-b.3fr/ 85.1/85.1a.jpg 85.1/deed"), "85.1>85.2")
    == ["85.1>85.2", "85.1/85.1a-b.3fr>85.1/85.2a-b.3fr", "85.1/85.1a.jpg>85.1/85.2a.jpg"]
}

test "whatever refuses a file refuses a folder" {
  (others, name, corrections) = each(
    ("85.2", "85.1", "85.1>85.2"),
    ("85.2/", "85.1", "85.1>85.2"),
    ("85.1", "85.2a", "85.1>85.2"),
    ("85.1", "85.01", "85.1>85.2"),
    ("85.1b", "85.1a-b", "85.1b>85.9"),
    ("85.1/", "85.1a", "85.1a>85.1"),
    (".renumber-1/", "85.1", "85.1>85.2"),
    ("", "85.1a.5", "85.1a>85.9"),
  )
  reasons = outcome(listing_of("{others} {name}"), corrections)
  expect reasons.size == 1 and not reasons[0].contains(">")
  expect outcome(listing_of("{others} {name}/"), corrections) == reasons
}

test "a folder's new name can't be too long" {
  name = "85.1_{"x".repeat(250)}"
  expect outcome(listing_of("{name}/"), "85.1>85.10")
    == ["{name} has to be given another name first: its new name would be too long"]
}

test "the folder of a set that gives way stays with the number, wherever that goes" {
  expect outcome(listing_of("85.1/ 85.1/85.1a/"), "85.1a>85.1") == ["85.1/85.1a>85.1/85.1"]
  expect outcome(listing_of("85.1.1/ 85.1.1a.jpg"), "85.1>85.2 85.1.1a>85.2.1")
    == ["85.1.1>85.2.1", "85.1.1a.jpg>85.2.1.jpg"]
  expect outcome(listing_of("85.1/ 85.1.pdf 85.1a.jpg"), "85.1a>85.1")
    == ["85.1 is still in use, but the corrections give 85.1 to 85.1a"]
}

test "two folders with one inode aren't swapped" {
  var listing = listing_of("85.1/ 85.2/")
  listing["85.2"] = listing["85.1"]
  expect outcome(listing, "85.1>85.2 85.2>85.1")
    == ["85.1 and 85.2 have the same inode, so they couldn't be told apart"]
}
