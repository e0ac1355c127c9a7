// Puts renames in an order in which each one's new name is free when its turn comes.
part proofs/renames

import ./disk { can_be_made, inode_at }
import ./identity { Identity, Listing }
import ./paths { sibling, split_path }

// Paths are relative to the collection. Nothing ever leaves its folder, and a path calls the
// folders on its way by the names that they had before the job.
pub data Rename {
  from: Text,
  to: Text,
  inode: Int,
  // If it's a folder that's renamed, its path before the job, which its contents' paths start with.
  folder: Text? = none,
}

pub fn Rename.identity(self) -> Identity { Identity { inode: @inode, is_folder: @is_folder() } }

pub fn Rename.is_folder(self) -> Bool { @folder is not none }

pub fn Rename.noun(self) -> Str {
  if @is_folder() { "folder" } else { "file" }
}

// What claims mean by hidden. It's kept apart from the code's `has_hidden_name`.
pub spec fn is_hidden(path: Str) -> Bool { split_path(path).1.get(0) == '.' }

const temporary_prefix = ".renumber-"

pub fn is_temporary(path: Str) -> Bool {
  split_path(path).1.strip_prefix(temporary_prefix) is some(inode) and inode.to_int() is not none
}

// Where a file waits while the rest of its cycle moves. A later run can work this name out again.
pub fn Rename.temporary_path(self) -> Text {
  claim is_hidden(result)

  name = "{temporary_prefix}{@inode}"
  sibling(@to, name)
}

pub fn Rename.temporary_name(self) -> Text { split_path(@temporary_path()).1 }

// Whether this step takes a file to its goal or to its temporary name, and so not backward.
pub spec fn is_progress(step: Rename, wanted: [Rename]) -> Bool {
  opaque
  any rename in wanted {
    rename.inode == step.inode
      and (step.from == rename.from or step.from == rename.temporary_path())
      and (step.to == rename.to or step.to == rename.temporary_path())
  }
}

// No two have the same source or the same goal, and no goal is a temporary name.
pub spec fn are_separate(wanted: [Rename]) -> Bool {
  every at, one in wanted {
    every other_at, other in wanted {
      one.to != other.temporary_path()
        and (at == other_at or (one.from != other.from and one.to != other.to))
    }
  }
}

// Each file is where its rename says, and nothing but those files has a goal or a temporary name.
pub spec fn is_ready(wanted: [Rename], listing: Listing) -> Bool {
  every rename in wanted {
    listing.get(rename.from)?.inode == rename.inode
      and (not listing.has(rename.to) or any other in wanted { other.from == rename.to })
      and (not listing.has(rename.temporary_path())
        or any other in wanted { other.from == rename.temporary_path() })
  }
}

// A chain is renamed from its free end, and only a cycle needs a temporary name.
pub fn in_order(wanted: [Rename]) -> List<Rename> {
  claim every step in result { is_progress(step, wanted) }

  // Each step goes to a name that's free, and after the last one every file is at its goal.
  claim every listing: Listing {
    if are_separate(wanted) and is_ready(wanted, listing) {
      can_be_made(listing, result)
        and every rename in wanted { inode_at(listing, result, rename.to) == rename.inode }
    }
  }

  sources = Set.of(wanted.map(rename => rename.from))
  var waiting = Map.of(wanted, rename => (rename.to, rename)), steps = List<Rename>()

  // Chains come first, so a file that an earlier run left at a temporary name frees that name.
  for at, rename in wanted {
    invariant is_drawn_from(waiting, wanted)
    invariant every step in steps { is_progress(step, wanted) }
    invariant if are_separate(wanted) {
      every goal, _ in waiting {
        is_leaving(waiting, goal)
          or (not sources.has(goal) and every done in wanted[..at] { done.to != goal })
      }
    }

    invariant every listing: Listing {
      if are_separate(wanted) and is_ready(wanted, listing) {
        is_on_track(listing, wanted, waiting, steps)
      }
    }

    if sources.has(rename.to) { continue }
    spec before = waiting
    chain = unblocked_by(rename.to, edit waiting)
    prove every goal, _ in waiting {
      if is_leaving(before, goal) { is_leaving(waiting, goal) }
    }

    prove every listing: Listing {
      if are_separate(wanted) and is_ready(wanted, listing) {
        is_on_track(listing, wanted, waiting, steps + chain)
      }
    } by {
      a_chain_stays_on_track(listing, wanted, before, waiting, steps, chain, rename.to)
    }

    steps.append(chain)
  }

  for at, rename in wanted {
    invariant is_drawn_from(waiting, wanted)
    invariant every step in steps { is_progress(step, wanted) }
    invariant every done in wanted[..at] { not waiting.has(done.to) }
    invariant if are_separate(wanted) {
      every goal, _ in waiting { is_leaving(waiting, goal) }
    }

    invariant every listing: Listing {
      if are_separate(wanted) and is_ready(wanted, listing) {
        is_on_track(listing, wanted, waiting, steps)
      }
    }

    spec before = waiting
    if waiting.swap_remove(rename.to) is none { continue }
    spec others = waiting
    chain = unblocked_by(rename.from, edit waiting)
    aside = Rename { ..rename, to: rename.temporary_path() }
    back = Rename { ..rename, from: rename.temporary_path() }
    proof a_cycle_was_taken(wanted, before, others, waiting, rename, chain)
    prove is_progress(aside, wanted) and is_progress(back, wanted)
    prove every listing: Listing {
      if are_separate(wanted) and is_ready(wanted, listing) {
        is_on_track(listing, wanted, waiting, steps + [aside] + chain + [back])
      }
    } by {
      a_cycle_stays_on_track(listing, wanted, before, waiting, steps, rename, chain)
    }

    steps.push(aside)
    steps.append(chain)
    steps.push(back)
  }

  steps
}

// Takes the rename that waits for a free name, then the one that waits for its source, and so on.
fn unblocked_by(free_path: Str, edit waiting: Map<Text, Rename>) -> List<Rename> {
  proved require every goal, rename in waiting { rename.to == goal }
  claim is_chain(result, free_path) and is_whole(result, free_path, waiting)
  claim was_taken(result, old waiting, waiting)

  var path: Text = free_path, chain = List<Rename>()
  while waiting.swap_remove(path) is some(rename) {
    invariant is_chain(chain, free_path) and was_taken(chain, old waiting, waiting)
    invariant path == if chain.last() is some(last) { last.from } else { free_path }

    path = rename.from
    chain.push(rename)
  }

  chain
}
