// How a later run recognizes each of a job's files and folders, whatever it's called by then.
//
// The inode comes first, since a rename keeps it. But a disk gives a deleted file's inode to the
// next thing that's made, so the job records three more facts to tell such a stranger apart:
// - Whether it's a folder, which with the inode makes up its `Identity`.
// - When it was created, which is its `Birth`. Whatever has the inode and was created at another
//   time is listed as a copy, and the job's file counts as missing. Nothing waives that.
// - A file's size and the time of its last edit, which are in its `Move`. If those differ, it may
//   be the same file or another, so it counts as edited, and the user decides.
//
// The device isn't recorded, as its number can change when the machine restarts.
import system { FileKind, FileTime }
import ./renames { Rename }

pub data Identity { inode: Int, is_folder: Bool }

// A restored copy may have its original's inode, size and time of last edit, but not this.
pub data Birth { inode: Int, created: FileTime }

// One file or folder of a job, as it was when the job began.
pub data Move { rename: Rename, size: Int, modified: FileTime }

pub fn Move.reversed(self) -> Move {
  claim result.rename.to == @rename.from and result.rename.inode == @rename.inode

  Move { ..self, rename: Rename { ..@rename, from: @rename.to, to: @rename.from } }
}

// A folder's size and time change with what's in it, even by the job's own renames.
pub fn Move.is_edited(self, entry: Entry) -> Bool {
  not @rename.is_folder() and (entry.size != @size or entry.modified != @modified)
}

// All that an open job has recorded of its files. `births` is a list apart, as it's saved, and
// leaves out those whose creation times couldn't be read.
pub data JobFiles { moves: [Move], births: [Birth] }

// A file or a folder as it is now.
pub data Entry {
  kind: FileKind,
  size: Int,
  modified: FileTime,
  inode: Int,
  is_copy: Bool = false,  // It has the inode of one of a job's files, but isn't that file.
}

// Everything in the collection, by its path.
pub type Listing = Map<Text, Entry>

pub spec fn has_no_copies(listing: Listing) -> Bool {
  every _, entry in listing { not entry.is_copy }
}

// Marks whatever has an inode of `births`, unless it has one of their times too. Any of them will
// do, since a Windows share gives a renamed file the creation time of the one that last had its
// name.
pub fn mark_copies<E>(
  edit listing: Listing,
  births: [Birth],
  creation_time: fn(Str, FileKind) -> FileTime? fails E,
) {
  claim if succeeds and births.is_empty() { has_no_copies(listing) }

  inodes = Set.of(births.map(birth => birth.inode))
  times = Set.of(births.map(birth => birth.created))
  for path, edit entry in listing {
    entry.is_copy = inodes.has(entry.inode)
      and not (creation_time(path, entry.kind) is some(created) and times.has(created))
  }
}

pub fn is_at(listing: Listing, path: Str, identity: Identity) -> Bool {
  listing.get(path) is some(entry)
    and entry.inode == identity.inode
    and not entry.is_copy
    and (entry.kind is :folder) == identity.is_folder
}
