// Finds a job's files by their inodes, to see what's left to do. The job keeps no count of its
// progress, since a count can disagree with the disk after a crash.
import system { FileTime, Stat }
import ./renames { Rename, split_path }

// Everything in the collection, by its path.
pub type Listing = Map<Text, Stat>

// One file of a job, as it was when the job began. A disk gives a deleted file's inode to a new
// one, so the size and the time are kept to notice that. The device isn't kept, as its number can
// change when the machine restarts.
pub data Move { rename: Rename, size: Int, modified: FileTime }

pub fn Move.reversed(self) -> Move {
  Move { ..self, rename: Rename { ..@rename, from: @rename.to, to: @rename.from } }
}

pub data Survey {
  remaining: List<Rename> = [],
  missing: List<Rename> = [],  // at none of the job's names
  edited: List<Text> = [],     // the right inode, with another size or time
  blocked: List<Text> = [],    // a goal that's taken by something outside the job
  doubled: List<Text> = [],    // one name too many, as a rename that's cut short leaves on NFS
}

pub fn is_at(listing: Listing, path: Str, inode: Int) -> Bool {
  listing.get(path) is some(stat) and stat.inode == inode and stat.kind is not :folder
}

// Hard links in one folder are the same file, so any of them will do for any of its goals.
type LinkGroup = (Text, Int)

fn link_group(rename: Rename) -> LinkGroup { (split_path(rename.to).0, rename.inode) }

spec fn is_goal(moves: [Move], path: Str, inode: Int) -> Bool {
  any move in moves { move.rename.to == path and move.rename.inode == inode }
}

pub fn survey(moves: [Move], listing: Listing) -> Survey {
  // A file is only sent to its own goal, and one that's already there is left alone.
  claim every rename in result.remaining {
    is_at(listing, rename.from, rename.inode)
      and is_goal(moves, rename.to, rename.inode)
      and not is_goal(moves, rename.from, rename.inode)
  }

  // No file is overlooked.
  claim if result.remaining.is_empty() {
    every move in moves {
      is_at(listing, move.rename.to, move.rename.inode) or result.missing.has(move.rename)
    }
  }

  var strays = find_strays(moves, listing), found = Survey {}
  for move in moves {
    invariant are_strays(strays, moves, listing)

    var path = move.rename.to
    if not is_at(listing, path, move.rename.inode) {
      path = strays.get_or_insert(link_group(move.rename), []).pop() else {
        found.missing.push(move.rename)
        continue
      }

      found.remaining.push(Rename { ..move.rename, from: path })
    }

    stat = listing[path]
    if stat.size != move.size or stat.modified != move.modified { found.edited.push(path) }
  }

  found.doubled = strays.values().flat_map(paths => paths)
  found.blocked = blocked_goals(found.remaining, listing)
  found
}

spec fn are_strays(strays: Map<LinkGroup, List<Text>>, moves: [Move], listing: Listing) -> Bool {
  every group, paths in strays {
    every path in paths {
      is_at(listing, path, group.1) and not is_goal(moves, path, group.1)
    }
  }
}

// The old and temporary names at which the job's files still are.
fn find_strays(moves: [Move], listing: Listing) -> Map<LinkGroup, List<Text>> {
  claim are_strays(result, moves, listing)

  goals = Set.of(moves.map(move => (move.rename.to, move.rename.inode)))
  var strays = Map<LinkGroup, List<Text>>(), seen = Set<Text>()
  for move in reverse moves {
    rename = move.rename
    for path in [rename.from, rename.temporary_path()] {
      if is_at(listing, path, rename.inode)
          and not goals.has((path, rename.inode))
          and not seen.has(path) {
        seen.add(path)
        strays.get_or_insert(link_group(rename), []).push(path)
      }
    }
  }

  strays
}

pub fn blocked_goals(renames: [Rename], listing: Listing) -> List<Text> {
  sources = Set.of(renames.map(rename => rename.from))
  renames.map(rename => rename.to).filter(goal => listing.has(goal) and not sources.has(goal))
}
