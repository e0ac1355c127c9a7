// Says what other people have done to an open job's files that stops it, and how to get past that.
import cli
import ./folders { FolderNames, names_after, names_before }
import ./identity { Move }
import ./survey { Survey }

// Ways past what other people did to the files while the job was open.
pub data Waivers {
  accept_edited: Bool = false,  // go by the inode, though a file's size or time has changed
  skip_missing: Bool = false,   // go on without the files that can't be found
}

pub Waivers is cli.Cli

// `names` are those that the job's folders have now.
pub fn describe(moves: [Move], found: Survey, names: FolderNames, waivers: Waivers) -> List<Text> {
  var reasons = List<Text>()
  if not waivers.skip_missing {
    before = names_before(moves)
    after = names_after(moves)
    for rename in found.missing {
      journey = "from {before.path_of(rename.from)} to {after.path_of(rename.to)}"
      file = "the {rename.noun()} that goes {journey} (inode {rename.inode})"
      reasons.push("{file} is missing: put it back, or pass --skip-missing")
    }
  }

  if not waivers.accept_edited {
    for path in found.edited {
      reasons.push(
        "{names.path_of(path)} was edited or replaced: if it's the same file, pass --accept-edited"
      )
    }
  }

  for path in found.blocked {
    reasons.push("{names.path_of(path)} is in the way: move it aside")
  }

  for path in found.doubled {
    reasons.push(
      "{names.path_of(path)} is a spare hard link to one of the job's files: move it aside"
    )
  }

  reasons
}
