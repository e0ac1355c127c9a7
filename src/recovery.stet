// Why a job can be finished or reversed wherever it stops. It's underway once it's planned (see
// plan.derive), it stays so through each rename in either direction, and from any such state the
// next run reaches the end. Only claims use this.
import ./disk { a_file_stays, can_be_made, inode_at, is_renamed }
import ./identity { Listing, Move, is_at }
import ./paths { split_path }
import ./renames { Rename, are_separate, in_order, is_hidden, is_ready }
import ./survey { is_goal, survey }

// No two of the files are hard links to each other, or have the same old name or the same goal.
// Each stays in its folder, and none of those names is a temporary one.
pub spec fn is_plain(moves: [Move]) -> Bool {
  every at, move in moves {
    one = move.rename
    split_path(one.from).0 == split_path(one.to).0 and every other_at, other_move in moves {
      other = other_move.rename
      one.from != other.temporary_path()
        and one.to != other.temporary_path()
        and (at == other_at
          or (one.from != other.from and one.to != other.to and one.inode != other.inode))
    }
  }
}

pub spec fn is_name_of(move: Move, path: Str) -> Bool {
  path == move.rename.from or path == move.rename.to or path == move.rename.temporary_path()
}

// Whether the file is here, unchanged, and this is one of the three names that it may have.
pub spec fn is_place_of(move: Move, listing: Listing, path: Str) -> Bool {
  is_name_of(move, path)
    and is_at(listing, path, move.rename.identity())
    and listing.get(path) is some(entry)
    and (move.rename.is_folder() or (entry.size == move.size and entry.modified == move.modified))
}

// Each file has exactly one of its names, and nothing else has any of them.
pub spec fn is_underway(moves: [Move], listing: Listing) -> Bool {
  opaque
  is_plain(moves)
    and (every move in moves {
      any path: Text { is_place_of(move, listing, path) }
    })
    and (every move in moves {
      every one: Text {
        every other: Text {
          if is_place_of(move, listing, one) and is_place_of(move, listing, other) { one == other }
        }
      }
    })
    and every move in moves {
      every path: Text {
        if is_name_of(move, path) and listing.has(path) {
          any owner in moves { is_place_of(owner, listing, path) }
        }
      }
    }
}

// All that's left to do takes each file that isn't at its goal from where it is to there.
pub spec fn is_rest_of(remaining: [Rename], moves: [Move], listing: Listing) -> Bool {
  remaining.all_distinct(rename => rename.to)
    and (every rename in remaining {
      rename.from != rename.to and any move in moves {
        move.rename.to == rename.to
          and move.rename.inode == rename.inode
          and is_place_of(move, listing, rename.from)
      }
    })
    and every move in moves {
      is_place_of(move, listing, move.rename.to)
        or any rename in remaining { rename.to == move.rename.to }
    }
}

proof fn the_rest_is_ready(moves: [Move], listing: Listing, remaining: [Rename]) {
  require is_underway(moves, listing), is_rest_of(remaining, moves, listing)

  claim are_separate(remaining), is_ready(remaining, listing)
}

pub proof fn a_job_can_turn_around(moves: [Move], listing: Listing) {
  spec back = moves.map(move => move.reversed())
  claim is_underway(back, listing) == is_underway(moves, listing)

  // Reversing twice gives the job back, so one lemma serves both ways.
  if is_underway(moves, listing) { its_reverse_is_underway(moves, back, listing) }
  if is_underway(back, listing) { its_reverse_is_underway(back, moves, listing) }
}

proof fn its_reverse_is_underway(moves: [Move], back: [Move], listing: Listing) {
  require is_underway(moves, listing), back.size == moves.size
  require every at, move in back { move == moves[at].reversed() }

  claim is_underway(back, listing)

  prove every at, move in back {
    move.rename.temporary_path() == moves[at].rename.temporary_path()
  }

  prove is_plain(back)
  prove every at, move in back {
    every path: Text {
      is_name_of(move, path) == is_name_of(moves[at], path)
        and is_place_of(move, listing, path) == is_place_of(moves[at], listing, path)
    }
  }
}

// Whether this step is from one of a file's names to another.
pub spec fn is_step_of(step: Rename, moves: [Move]) -> Bool {
  any move in moves {
    move.rename.inode == step.inode and is_name_of(move, step.from) and is_name_of(move, step.to)
  }
}

pub proof fn a_step_leaves_it_underway(
  moves: [Move],
  before: Listing,
  step: Rename,
  after: Listing,
) {
  require is_underway(moves, before), is_step_of(step, moves), is_renamed(before, step, after)

  claim is_underway(moves, after)
}

// A run's steps can all be made, and leave each file at its goal. Each is one that keeps the job
// underway, so that holds for the next run too, wherever this one stops.
pub proof fn a_run_reaches_the_end(moves: [Move], listing: Listing) {
  require is_underway(moves, listing)

  spec remaining = survey(moves, listing).remaining
  spec steps = in_order(remaining)
  claim can_be_made(listing, steps)
  claim every move in moves {
    inode_at(listing, steps, move.rename.to) == move.rename.inode
  }

  // No file leaves its goal, so a swap doesn't swap back.
  claim every step in steps {
    is_step_of(step, moves) and not is_goal(moves, step.from, step.inode)
  }

  the_rest_is_ready(moves, listing, remaining)

  prove every move in moves {
    inode_at(listing, steps, move.rename.to) == move.rename.inode
  } by {
    a_file_stays(listing, steps, move.rename.to, move.rename.inode)
  }
}

pub spec fn are_at_goals(moves: [Move], listing: Listing) -> Bool {
  every move in moves { is_at(listing, move.rename.to, move.rename.identity()) }
}

// A swap that's done has the same names as one that hasn't begun, but leaves nothing to do.
pub proof fn nothing_is_left_at_the_end(moves: [Move], listing: Listing, remaining: [Rename]) {
  claim if is_underway(moves, listing)
      and is_rest_of(remaining, moves, listing)
      and are_at_goals(moves, listing) {
    remaining.is_empty()
  }
}

// What the proofs take for granted of a new job: no two of its files are hard links to each other.
pub spec fn is_ordinary(moves: [Move]) -> Bool { moves.all_distinct(move => move.rename.inode) }

// Whether this takes a file from where it is to a name in the same folder that isn't hidden.
pub spec fn is_fresh(move: Move, listing: Listing) -> Bool {
  is_place_of(move, listing, move.rename.from)
    and split_path(move.rename.from).0 == split_path(move.rename.to).0
    and not is_hidden(move.rename.to)
}

pub proof fn a_new_job_is_underway(moves: [Move], listing: Listing) {
  require every move in moves { is_fresh(move, listing) }
  require moves.all_distinct(move => move.rename.from), moves.all_distinct(move => move.rename.to)
  require every move in moves {
    not listing.has(move.rename.to) or any other in moves { other.rename.from == move.rename.to }
  }

  require every move in moves {
    move.rename.temporary_path() returns _ and not listing.has(move.rename.temporary_path())
  }

  claim if is_ordinary(moves) { is_underway(moves, listing) }

  // A temporary name is hidden, so it can't be a goal.
  prove if is_ordinary(moves) {
    every move in moves { is_hidden(move.rename.temporary_path()) }
  }
}
