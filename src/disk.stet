// What a run of renames does to the files in a listing, if nothing else touches them. Only claims
// use this.
import ./identity { Listing }
import ./renames { Rename }

// The inode that has this name once the steps have been made.
pub spec fn inode_at(listing: Listing, steps: [Rename], path: Str) -> Int? {
  last = steps.last() else return listing.get(path)?.inode
  if path == last.to { return last.inode }
  if path == last.from { return none }
  inode_at(listing, steps[..steps.size - 1], path)
}

// Whether each step finds its own file at its old name, and its new name free.
pub spec fn can_be_made(listing: Listing, steps: [Rename]) -> Bool {
  last = steps.last() else return true
  earlier = steps[..steps.size - 1]
  can_be_made(listing, earlier)
    and inode_at(listing, earlier, last.from) == last.inode
    and inode_at(listing, earlier, last.to) is none
}

// Whether `after` is what one step makes of `before`. A step that can't be made changes nothing.
pub spec fn is_renamed(before: Listing, step: Rename, after: Listing) -> Bool {
  can_be_made(before, [step]) and every path: Text {
    after.get(path)
      == if path == step.to {
        before.get(step.from)
      } else if path == step.from {
        none
      } else {
        before.get(path)
      }
  }
}

// Nothing takes the place of a file that isn't renamed itself.
pub proof fn a_file_stays(listing: Listing, steps: [Rename], path: Str, inode: Int) {
  require can_be_made(listing, steps)

  claim if listing.get(path)?.inode == inode
      and (every step in steps { step.from != path or step.inode != inode }) {
    inode_at(listing, steps, path) == inode
  }

  if steps.size > 0 { a_file_stays(listing, steps[..steps.size - 1], path, inode) }
}
