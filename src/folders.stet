// Follows a job's folders as they're renamed. A job's paths call each folder by the name that it
// had before the job. Seen that way, renaming a folder changes one path, just as renaming a file
// does, so the rest of the program can order and recover both alike.
import ./identity { Listing, Move }
import ./paths { slashes_in, split_path }
import ./renames { Rename }

// The names that a job's folders have at some moment, by their paths before the job.
pub data FolderNames { by_first_path: Map<Text, Text> = Map() }

// The names once these moves have been made.
pub fn names_after(moves: [Move]) -> FolderNames {
  var names = FolderNames {}
  for move in moves {
    first_path = move.rename.folder else continue
    names.by_first_path[first_path] = split_path(move.rename.to).1
  }

  names
}

// Keeps up with a step that has been made, if it renamed one of these folders.
pub fn FolderNames.follow(edit self, step: Rename) {
  claim if (old @by_first_path).is_empty() { @by_first_path.is_empty() }

  if step.folder is some(first_path) and @by_first_path.has(first_path) {
    @by_first_path[first_path] = split_path(step.to).1
  }
}

// The names before these moves, which may be those of a job that's being reversed.
pub fn names_before(moves: [Move]) -> FolderNames {
  names_after(moves.map(move => move.reversed()))
}

// What one of the job's paths is on disk. Its last name is left as it is.
pub fn FolderNames.path_of(self, path: Str) -> Text {
  claim if @by_first_path.is_empty() { result == path }

  if @by_first_path.is_empty() { return path }
  var on_disk = "", start = 0
  for slash in slashes_in(path) {
    on_disk.add(@by_first_path.get(path[..slash]) else path[start..slash])
    on_disk.push('/')
    start = slash + 1
  }

  on_disk + path[start..]
}

// The hidden names under which the job's folders may be waiting.
pub fn temporary_names(moves: [Move]) -> Set<Text> {
  var names = Set<Text>()
  for move in moves {
    if move.rename.is_folder() { names.add(move.rename.temporary_name()) }
  }

  names
}

// `listing` goes by the job's paths, and `names` leads from those to the ones on disk.
pub data Located { listing: Listing, names: FolderNames }

// Finds the job's folders in a listing, in which each folder comes before what's in it. If another
// folder has taken the path of one of them, its contents are left out, as they aren't the job's.
pub fn locate(moves: [Move], on_disk: Listing) -> Located {
  claim if moves.all(move => not move.rename.is_folder()) {
    identical(result.listing, on_disk) and result.names.by_first_path.is_empty()
  }

  if moves.all(move => not move.rename.is_folder()) {
    return Located { listing: on_disk, names: FolderNames {} }
  }

  first_paths = first_paths_by_place(moves)
  reserved = Set.of(first_paths.values())
  var listing = Listing(), names = FolderNames {}, job_paths = Map<Text, Text>()
  job_paths[""] = ""
  for path_on_disk, entry in on_disk {
    (folder_on_disk, name) = split_path(path_on_disk)
    folder = job_paths.get(folder_on_disk) else continue
    path = "{folder}{name}"
    listing[path] = entry
    if entry.kind is not :folder { continue }

    if not entry.is_copy and first_paths.get((path, entry.inode)) is some(first_path) {
      names.by_first_path[first_path] = name
      job_paths["{path_on_disk}/"] = "{first_path}/"
    } else if not reserved.has(path) {
      job_paths["{path_on_disk}/"] = "{path}/"
    }
  }

  Located { listing, names }
}

// Each folder's path before the job, by its inode and each of the three paths that it may have.
fn first_paths_by_place(moves: [Move]) -> Map<(Text, Int), Text> {
  var first_paths = Map<(Text, Int), Text>()
  for move in moves {
    rename = move.rename
    first_path = rename.folder else continue
    for path in [rename.from, rename.to, rename.temporary_path()] {
      first_paths[(path, rename.inode)] = first_path
    }
  }

  first_paths
}
