// Puts renames in an order in which each one's new name is free when its turn comes.

// Paths are relative to the collection. A file never leaves its folder.
pub data Rename { from: Text, to: Text, inode: Int }

// The folder with its final slash, or "" at the top of the collection, and the name in it.
pub fn split_path(path: Str) -> (Str, Str) {
  name_start = if path.find_last('/') is some(slash) { slash + 1 } else { 0 }
  (path[..name_start], path[name_start..])
}

// Where a file waits while the rest of its cycle moves. A later run can work this name out again.
pub fn Rename.temporary_path(self) -> Text { "{split_path(@to).0}.renumber-{@inode}" }

// Whether this step takes a file to its goal or to its temporary name, and so not backward.
pub spec fn is_progress(step: Rename, wanted: [Rename]) -> Bool {
  any rename in wanted {
    rename.inode == step.inode and (step.to == rename.to or step.to == rename.temporary_path())
  }
}

// No two of `wanted` may have the same source, or the same target. A chain is renamed from its free
// end, and only a cycle needs a temporary name.
pub fn in_order(wanted: [Rename]) -> List<Rename> {
  claim every step in result { is_progress(step, wanted) }

  sources = Set.of(wanted.map(rename => rename.from))
  var waiting = Map.of(wanted, rename => (rename.to, rename)), steps = List<Rename>()

  // Chains come first, so a file that an earlier run left at a temporary name frees that name.
  for rename in wanted {
    if not sources.has(rename.to) { steps.append(unblocked_by(rename.to, edit waiting)) }
  }

  for rename in wanted {
    invariant every _, other in waiting { wanted.has(other) }
    invariant every step in steps { is_progress(step, wanted) }

    if waiting.swap_remove(rename.to) is none { continue }
    steps.push(Rename { ..rename, to: rename.temporary_path() })
    steps.append(unblocked_by(rename.from, edit waiting))
    steps.push(Rename { ..rename, from: rename.temporary_path() })
  }

  steps
}

// Takes the rename that waits for a free name, then the one that waits for its source, and so on.
fn unblocked_by(free_path: Str, edit waiting: Map<Text, Rename>) -> List<Rename> {
  claim every rename in result {
    any _, other in old waiting { other == rename }
  }

  claim every path, rename in waiting { (old waiting).get(path) == rename }

  var path: Text = free_path, chain = List<Rename>()
  while waiting.swap_remove(path) is some(rename) {
    path = rename.from
    chain.push(rename)
  }

  chain
}
