// What a run of renames does to the files in a listing, if nothing else touches them. Only claims
// use this.
import ./renames { Rename }
import ./survey { Listing }

// The inode that has this name once the steps have been made.
pub spec fn inode_at(listing: Listing, steps: [Rename], path: Str) -> Int? {
  last = steps.last() else return listing.get(path)?.inode
  if path == last.to { return last.inode }
  if path == last.from { return none }
  inode_at(listing, steps[..steps.size - 1], path)
}

// Whether each step finds its own file at its old name, and its new name free.
pub spec fn can_be_made(listing: Listing, steps: [Rename]) -> Bool {
  last = steps.last() else return true
  earlier = steps[..steps.size - 1]
  can_be_made(listing, earlier)
    and inode_at(listing, earlier, last.from) == last.inode
    and inode_at(listing, earlier, last.to) is none
}
