// Why the order works. A rename is waiting until it has been put among the steps.
part of renames

spec fn is_drawn_from(waiting: Map<Text, Rename>, wanted: [Rename]) -> Bool {
  every goal, rename in waiting { rename.to == goal and wanted.has(rename) }
}

// Whether a file that's still waiting has this name.
spec fn is_leaving(waiting: Map<Text, Rename>, path: Str) -> Bool {
  any _, rename in waiting { rename.from == path }
}

spec fn is_clear(listing: Listing, waiting: Map<Text, Rename>, steps: [Rename], path: Str) -> Bool {
  inode_at(listing, steps, path) is none or is_leaving(waiting, path)
}

// Each file is either waiting where it was or is at its goal, and only a waiting file is in the
// way.
spec fn is_on_track(
  listing: Listing,
  wanted: [Rename],
  waiting: Map<Text, Rename>,
  steps: [Rename],
) -> Bool {
  opaque
  can_be_made(listing, steps)
    and (every rename in wanted { is_clear(listing, waiting, steps, rename.temporary_path()) })
    and (every rename in wanted {
      if waiting.has(rename.to) {
        inode_at(listing, steps, rename.from) == rename.inode
          and is_clear(listing, waiting, steps, rename.to)
      }
    })
    and every rename in wanted {
      if not waiting.has(rename.to) {
        inode_at(listing, steps, rename.to) == rename.inode and not is_leaving(waiting, rename.to)
      }
    }
}

// The first rename goes to the free name, and each other one to the name that the last one left.
spec fn is_chain(chain: [Rename], free_path: Str) -> Bool {
  chain.all_distinct(rename => rename.to)
    and (chain.size == 0 or chain[0].to == free_path)
    and every at in 1..chain.size { chain[at].to == chain[at - 1].from }
}

// The chain is all that's in `before` and not in `after`.
spec fn was_taken(chain: [Rename], before: Map<Text, Rename>, after: Map<Text, Rename>) -> Bool {
  (every rename in chain { before.get(rename.to) == rename and not after.has(rename.to) })
    and (every goal, rename in after { before.get(goal) == rename })
    and (every goal, rename in before { after.has(goal) or chain.has(rename) })
}

// Nothing is left waiting for a name that the chain frees.
spec fn is_whole(chain: [Rename], free_path: Str, waiting: Map<Text, Rename>) -> Bool {
  not waiting.has(free_path) and every rename in chain { not waiting.has(rename.from) }
}

// `first` was taken, and then the whole chain that waited for its source.
spec fn is_cycle(
  first: Rename,
  chain: [Rename],
  before: Map<Text, Rename>,
  after: Map<Text, Rename>,
) -> Bool {
  is_chain(chain, first.from)
    and is_whole(chain, first.from, after)
    and was_taken([first] + chain, before, after)
    and every rename in chain { rename.to != first.to }
}

proof fn a_chain_can_be_made(listing: Listing, steps: [Rename], chain: [Rename], free_path: Str) {
  require can_be_made(listing, steps), is_chain(chain, free_path)
  require chain.size == 0 or inode_at(listing, steps, free_path) is none
  require chain.all_distinct(rename => rename.from)
  require every rename in chain { inode_at(listing, steps, rename.from) == rename.inode }

  claim can_be_made(listing, steps + chain)
  claim every rename in chain { inode_at(listing, steps + chain, rename.to) == rename.inode }
  claim every path: Text {
    if every rename in chain { rename.to != path } {
      inode_at(listing, steps + chain, path)
        == if any rename in chain { rename.from == path } {
          none
        } else {
          inode_at(listing, steps, path)
        }
    }
  }

  if chain.last() is some(last) {
    earlier = chain[..chain.size - 1]
    a_chain_can_be_made(listing, steps, earlier, free_path)
    prove inode_at(listing, steps + earlier, last.from) == last.inode
  }
}

// A name that a waiting file had is left by the chain, or else is still held.
proof fn sources_are_divided(
  wanted: [Rename],
  before: Map<Text, Rename>,
  after: Map<Text, Rename>,
  chain: [Rename],
) {
  require are_separate(wanted), is_drawn_from(before, wanted), was_taken(chain, before, after)
  require chain.all_distinct(rename => rename.to)

  claim is_drawn_from(after, wanted), chain.all_distinct(rename => rename.from)
  claim every rename in chain {
    wanted.has(rename) and is_leaving(before, rename.from) and not is_leaving(after, rename.from)
  }

  claim every path: Text {
    is_leaving(before, path)
      == (is_leaving(after, path) or any rename in chain { rename.from == path })
  }

  claim every rename in wanted {
    if before.has(rename.to) {
      is_leaving(before, rename.from)
        and if after.has(rename.to) { is_leaving(after, rename.from) } else { chain.has(rename) }
    }
  }
}

proof fn a_chain_stays_on_track(
  listing: Listing,
  wanted: [Rename],
  before: Map<Text, Rename>,
  after: Map<Text, Rename>,
  steps: [Rename],
  chain: [Rename],
  free_path: Str,
) {
  require are_separate(wanted), is_drawn_from(before, wanted)
  require is_on_track(listing, wanted, before, steps), not is_leaving(before, free_path)
  require is_chain(chain, free_path), was_taken(chain, before, after)

  claim is_on_track(listing, wanted, after, steps + chain)

  sources_are_divided(wanted, before, after, chain)
  a_chain_can_be_made(listing, steps, chain, free_path)
  prove every at, rename in chain { not is_leaving(after, rename.to) } by { cases at == 0 }

  prove every path: Text {
    if is_clear(listing, before, steps, path) and (every rename in chain { rename.to != path }) {
      is_clear(listing, after, steps + chain, path)
    }
  }

  // Temporary names stay clear, waiting files stay put, and the others are at their goals.
  prove every rename in wanted {
    is_clear(listing, after, steps + chain, rename.temporary_path())
  }

  prove every rename in wanted {
    if after.has(rename.to) {
      inode_at(listing, steps + chain, rename.from) == rename.inode
        and is_clear(listing, after, steps + chain, rename.to)
    }
  }

  prove every rename in wanted {
    if not after.has(rename.to) {
      inode_at(listing, steps + chain, rename.to) == rename.inode
        and not is_leaving(after, rename.to)
    }
  }
}

// If each goal has a waiting file at it, then each waiting file is at a goal, since there are as
// many of each. So only cycles are left.
proof fn only_cycles_are_left(wanted: [Rename], waiting: Map<Text, Rename>) {
  require are_separate(wanted), is_drawn_from(waiting, wanted)
  require every goal, _ in waiting { is_leaving(waiting, goal) }

  claim every _, rename in waiting { waiting.has(rename.from) }

  entries = waiting.entry_list()
  sources = entries.map(entry => entry.value.from)
  pigeonhole(entries, entry => entry.key, sources)
}

// The chain that follows a cycle's first file ends by leaving that file's goal.
proof fn a_cycle_closes(
  wanted: [Rename],
  before: Map<Text, Rename>,
  after: Map<Text, Rename>,
  first: Rename,
  chain: [Rename],
) {
  require are_separate(wanted), is_drawn_from(before, wanted)
  require every goal, _ in before { is_leaving(before, goal) }
  require is_cycle(first, chain, before, after)

  claim (chain.last() else first).from == first.to
  claim every goal, _ in after { is_leaving(after, goal) }

  only_cycles_are_left(wanted, before)
  cycle = [first] + chain
  sources_are_divided(wanted, before, after, cycle)
  end = cycle[chain.size].from

  // Some file of the cycle waits for that name, and it isn't one of the chain's.
  prove every at, rename in chain { rename.to == cycle[at].from and rename.to != end }
  prove before.get(end) is some(next) and cycle.has(next) and next.to == end
}

proof fn a_cycle_was_taken(
  wanted: [Rename],
  before: Map<Text, Rename>,
  others: Map<Text, Rename>,
  after: Map<Text, Rename>,
  first: Rename,
  chain: [Rename],
) {
  require is_drawn_from(before, wanted), wanted.has(first), before.has(first.to)
  require every goal: Text {
    others.get(goal) == if goal == first.to { none } else { before.get(goal) }
  }

  require is_chain(chain, first.from),
    is_whole(chain, first.from, after),
    was_taken(chain, others, after)

  claim is_drawn_from(after, wanted), every step in chain { is_progress(step, wanted) }
  claim if are_separate(wanted) and (every goal, _ in before { is_leaving(before, goal) }) {
    is_cycle(first, chain, before, after) and every goal, _ in after { is_leaving(after, goal) }
  }

  prove every step in chain { before.get(step.to) == step and wanted.has(step) }

  if are_separate(wanted) and (every goal, _ in before { is_leaving(before, goal) }) {
    a_cycle_closes(wanted, before, after, first, chain)
  }
}

proof fn a_cycle_stays_on_track(
  listing: Listing,
  wanted: [Rename],
  before: Map<Text, Rename>,
  after: Map<Text, Rename>,
  steps: [Rename],
  first: Rename,
  chain: [Rename],
) {
  require are_separate(wanted), is_drawn_from(before, wanted)
  require every goal, _ in before { is_leaving(before, goal) }
  require is_on_track(listing, wanted, before, steps), is_cycle(first, chain, before, after)

  spec aside = Rename { ..first, to: first.temporary_path() }
  spec back = Rename { ..first, from: first.temporary_path() }
  spec all = steps + [aside] + chain + [back]
  claim is_on_track(listing, wanted, after, all)

  cycle = [first] + chain
  only_cycles_are_left(wanted, before)
  sources_are_divided(wanted, before, after, cycle)
  a_cycle_closes(wanted, before, after, first, chain)
  prove cycle[0] == first and every at, rename in chain { cycle[at + 1] == rename }
  prove wanted.has(first) and not before.has(aside.to) and not is_leaving(before, aside.to)
  prove inode_at(listing, steps, aside.to) is none
  prove can_be_made(listing, steps + [aside])
  prove every rename in chain {
    rename.from != first.from
      and rename.from != aside.to
      and rename.to != aside.to
      and rename.to != first.to
  }

  // The chain's files are waiting where they were, and stay there while the first goes aside.
  prove every rename in chain { wanted.has(rename) and before.has(rename.to) }
  prove every rename in chain { inode_at(listing, steps, rename.from) == rename.inode }
  prove every rename in chain {
    inode_at(listing, steps + [aside], rename.from) == rename.inode
  }

  prove chain.all_distinct(rename => rename.from)
  a_chain_can_be_made(listing, steps + [aside], chain, first.from)
  prove inode_at(listing, steps + [aside] + chain, first.to) is none
  prove inode_at(listing, steps + [aside] + chain, aside.to) == first.inode
  prove can_be_made(listing, all)

  // The cycle's files have changed places, and every other name is as it was.
  prove every rename in cycle { inode_at(listing, all, rename.to) == rename.inode }
  prove every rename in cycle { not is_leaving(after, rename.to) }
  prove every rename in cycle { before.has(rename.from) and not after.has(rename.from) }
  prove every path: Text {
    if after.has(path) or not before.has(path) {
      inode_at(listing, all, path) == inode_at(listing, steps, path)
        and is_leaving(after, path) == is_leaving(before, path)
    }
  }

  prove every rename in wanted {
    not before.has(rename.temporary_path())
      and is_clear(listing, after, all, rename.temporary_path())
  }

  prove every rename in wanted {
    if after.has(rename.to) {
      inode_at(listing, all, rename.from) == rename.inode
        and is_clear(listing, after, all, rename.to)
    }
  }

  prove every rename in wanted {
    if not after.has(rename.to) {
      inode_at(listing, all, rename.to) == rename.inode and not is_leaving(after, rename.to)
    }
  } by {
    cases before.has(rename.to)
  }
}
