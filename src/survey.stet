// Finds a job's files by the marks in identity.stet, to see what's left to do. The job keeps no
// count of its progress, since a count can disagree with the disk after a crash.
import ./identity { Identity, Listing, Move, is_at }
import ./paths { split_path }
import ./recovery { is_place_of, is_rest_of, is_underway }
import ./renames { Rename }

pub data Survey {
  remaining: List<Rename> = [],
  missing: List<Rename> = [],  // at none of the job's names
  edited: List<Text> = [],     // the right inode, with another size or time
  blocked: List<Text> = [],    // a goal that's taken by something outside the job
  doubled: List<Text> = [],    // one name too many, as a rename that's cut short leaves on NFS
}

pub spec fn Survey.is_clear(self) -> Bool {
  @missing.is_empty() and @edited.is_empty() and @blocked.is_empty() and @doubled.is_empty()
}

// Hard links in one folder are the same file, so any of them will do for any of its goals.
type LinkGroup = (Text, Identity)

fn link_group(rename: Rename) -> LinkGroup { (split_path(rename.to).0, rename.identity()) }

pub spec fn is_goal(moves: [Move], path: Str, inode: Int) -> Bool {
  any move in moves { move.rename.to == path and move.rename.inode == inode }
}

pub fn survey(moves: [Move], listing: Listing) -> Survey {
  // A file is only sent to its own goal, and one that's already there is left alone.
  claim every rename in result.remaining {
    is_at(listing, rename.from, rename.identity())
      and is_goal(moves, rename.to, rename.inode)
      and not is_goal(moves, rename.from, rename.inode)
  }

  // No file is overlooked.
  claim if result.remaining.is_empty() {
    every move in moves {
      is_at(listing, move.rename.to, move.rename.identity()) or result.missing.has(move.rename)
    }
  }

  // If nothing else has touched the files, each one is found and nothing stops the job.
  claim if is_underway(moves, listing) {
    result.is_clear() and is_rest_of(result.remaining, moves, listing)
  }

  var stragglers = find_stragglers(moves, listing), found = Survey {}
  for at, move in moves {
    invariant are_stragglers(stragglers, moves, listing)
    invariant if is_underway(moves, listing) {
      found.is_clear()
        and is_rest_of(found.remaining, moves[..at], listing)
        and are_stragglers_of(stragglers, moves[at..], listing)
    }

    var path = move.rename.to
    if not is_at(listing, path, move.rename.identity()) {
      path = stragglers.get_or_insert(link_group(move.rename), []).pop() else {
        found.missing.push(move.rename)
        continue
      }

      found.remaining.push(Rename { ..move.rename, from: path })
    }

    if move.is_edited(listing[path]) { found.edited.push(path) }
  }

  found.doubled = stragglers.values().flat_map(paths => paths)
  found.blocked = blocked_goals(found.remaining, listing)
  found
}

spec fn are_stragglers(
  stragglers: Map<LinkGroup, List<Text>>,
  moves: [Move],
  listing: Listing,
) -> Bool {
  every group, paths in stragglers {
    every path in paths {
      is_at(listing, path, group.1) and not is_goal(moves, path, group.1.inode)
    }
  }
}

// Whether these are the places of just those files that aren't at their goals.
spec fn are_stragglers_of(
  stragglers: Map<LinkGroup, List<Text>>,
  moves: [Move],
  listing: Listing,
) -> Bool {
  (every group, paths in stragglers {
    paths.is_empty()
      or (paths.size == 1 and any move in moves {
        link_group(move.rename) == group
          and paths[0] != move.rename.to
          and is_place_of(move, listing, paths[0])
      })
  })
    and every move in moves {
      is_place_of(move, listing, move.rename.to)
        or (stragglers.get(link_group(move.rename)) is some(paths) and paths.size > 0)
    }
}

spec fn is_straggler_at(path: Str, rename: Rename, listing: Listing) -> Bool {
  path != rename.to and is_at(listing, path, rename.identity())
}

spec fn has_found(
  stragglers: Map<LinkGroup, List<Text>>,
  seen: Set<Text>,
  moves: [Move],
  listing: Listing,
) -> Bool {
  are_stragglers_of(stragglers, moves, listing) and every path in seen {
    any move in moves { is_at(listing, path, move.rename.identity()) }
  }
}

// A straggler is a file that hasn't reached its goal. Returns the old and temporary names at which
// they still are.
fn find_stragglers(moves: [Move], listing: Listing) -> Map<LinkGroup, List<Text>> {
  claim are_stragglers(result, moves, listing)
  claim if is_underway(moves, listing) { are_stragglers_of(result, moves, listing) }

  goals = Set.of(moves.map(move => (move.rename.to, move.rename.inode)))
  var stragglers = Map<LinkGroup, List<Text>>(), seen = Set<Text>()
  for at, move in reverse moves {
    invariant are_stragglers(stragglers, moves, listing)
    invariant if is_underway(moves, listing) { has_found(stragglers, seen, moves[at..], listing) }

    rename = move.rename
    names = [rename.from, rename.temporary_path()]
    prove moves[at..] == [move] + moves[at + 1..]
    prove if is_underway(moves, listing) {
      every done in moves[at + 1..] { done.rename.inode != rename.inode }
    }

    prove if is_underway(moves, listing) {
      every name in names {
        if is_at(listing, name, rename.identity()) { is_place_of(move, listing, name) }
      }
    }

    prove if is_underway(moves, listing) {
      every name in names { goals.has((name, rename.inode)) == (name == rename.to) }
    }

    prove if is_underway(moves, listing) {
      names[0] != names[1]
        and (is_place_of(move, listing, rename.to)
          or is_straggler_at(names[0], rename, listing)
          or is_straggler_at(names[1], rename, listing))
        and not (is_at(listing, names[0], rename.identity())
          and is_at(listing, names[1], rename.identity()))
    }

    for tried, path in names {
      invariant are_stragglers(stragglers, moves, listing)
      invariant if is_underway(moves, listing) {
        if (tried > 0 and is_straggler_at(names[0], rename, listing))
            or (tried > 1 and is_straggler_at(names[1], rename, listing)) {
          has_found(stragglers, seen, moves[at..], listing)
        } else {
          has_found(stragglers, seen, moves[at + 1..], listing)
        }
      }

      if is_at(listing, path, rename.identity())
          and not goals.has((path, rename.inode))
          and not seen.has(path) {
        seen.add(path)
        stragglers.get_or_insert(link_group(rename), []).push(path)
      }
    }
  }

  stragglers
}

pub fn blocked_goals(renames: [Rename], listing: Listing) -> List<Text> {
  claim result.is_empty() == every rename in renames {
    not listing.has(rename.to) or any other in renames { other.from == rename.to }
  }

  sources = Set.of(renames.map(rename => rename.from))
  renames.map(rename => rename.to).filter(goal => listing.has(goal) and not sources.has(goal))
}
