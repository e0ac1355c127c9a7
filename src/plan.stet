// Derives all that a set of corrections does to a collection, before anything is renamed.
import ./catalog { Catalog, Evidence, Renumbering, are_changes_of }
import ./corrections { Corrections }
import ./identity { Listing, Move, has_no_copies }
import ./names { FileName }
import ./numbers { Number }
import ./paths { sibling, split_path }
import ./recovery { is_fresh, is_ordinary, is_underway }
import ./refusal { refuse_if_any }
import ./renames { Rename }
import ./survey { blocked_goals }

pub data Plan { renumbering: Renumbering, moves: List<Move> }

// A file is renamed if the corrections change its name, and to just that name.
spec fn are_moves_for(moves: [Move], files: Map<Text, FileName>, corrections: Corrections) -> Bool {
  (every move in moves {
    files.get(move.rename.from) is some(name)
      and move.rename.to == goal_of(move.rename.from, name, corrections)
  })
    and every path, name in files {
      not is_affected(name, corrections)
        or goal_of(path, name, corrections) == path
        or any move in moves { move.rename.from == path }
    }
}

spec fn goal_of(path: Str, name: FileName, corrections: Corrections) -> Text? {
  if name.corrected(corrections) returns new_name { sibling(path, new_name) } else { none }
}

// `recorded` has the objects that earlier jobs numbered. If `with_folders`, folders count as files.
pub fn derive(
  corrections: Corrections,
  listing: Listing,
  take recorded: Set<Number>,
  allows_unknown: Bool,
  with_folders: Bool,
) -> Plan {
  proved require has_no_copies(listing)
  claim if succeeds and is_ordinary(result.moves) { is_underway(result.moves, listing) }
  claim if succeeds {
    are_moves_for(result.moves, numbered_files(listing, with_folders), corrections)
  }

  claim if succeeds {
    are_changes_of(
      result.renumbering.changes,
      subjects_of(numbered_files(listing, with_folders)),
      corrections,
    )
  }

  files = numbered_files(listing, with_folders)
  catalog = Catalog { on_disk: evidence_of(files, listing), recorded }
  renumbering = catalog.renumber(corrections, allows_unknown)
  moves = moves_of(files, corrections, listing)
  refuse_if_any(indistinct_folders(moves))
  Plan { renumbering, moves }
}

// Folders have no hard links, but the tops of two disks or two btrfs subvolumes can have one inode.
// A swap of those would look as if it were done before it had begun.
fn indistinct_folders(moves: [Move]) -> List<Text> {
  var reasons = List<Text>(), by_temporary_path = Map<Text, Text>()
  for move in moves {
    path = move.rename.folder else continue
    if by_temporary_path.get(move.rename.temporary_path()) is some(other) {
      reasons.push("{other} and {path} have the same inode, so they couldn't be told apart")
    }

    by_temporary_path[move.rename.temporary_path()] = path
  }

  reasons
}

spec fn is_numbered(listing: Listing, path: Str, name: FileName) -> Bool {
  listing.has(path) and not name.suffix.has('/')
}

// The files whose names start with a number, by their paths. Folders count if `with_folders`.
pub fn numbered_files(listing: Listing, with_folders: Bool) -> Map<Text, FileName> {
  claim every path, name in result { is_numbered(listing, path, name) }
  claim with_folders or every path, _ in result { listing.get(path)?.kind is not some(:folder) }
  claim every path, entry in listing {
    if (with_folders or entry.kind is not :folder)
        and names.parse(split_path(path).1) is some(name) {
      result.get(path) == name
    }
  }

  var files = Map<Text, FileName>()
  for path, entry in listing {
    if (with_folders or entry.kind is not :folder)
        and names.parse(split_path(path).1) is some(name) {
      files[path] = name
    }
  }

  files
}

spec fn is_subject(number: Number, files: Map<Text, FileName>) -> Bool {
  any _, name in files { name.subjects().has(number) }
}

pub fn subjects_of(files: Map<Text, FileName>) -> Set<Number> {
  claim every subject in result { is_subject(subject, files) }

  var subjects = Set<Number>()
  for _, name in files { subjects.extend(name.subjects()) }
  subjects
}

// The same subjects, in the same order, with what each one has on disk.
fn evidence_of(files: Map<Text, FileName>, listing: Listing) -> Map<Number, Evidence> {
  claim every _, name in files {
    every subject in name.subjects() { result.has(subject) }
  }

  var evidence = Map<Number, Evidence>()
  for path, name in files {
    is_file = listing[path].kind is not :folder
    for subject in name.subjects() {
      edit found = evidence.get_or_insert(subject, :only_folders)
      if is_file { found = :files }
    }
  }

  evidence
}

pub fn is_affected(name: FileName, corrections: Corrections) -> Bool {
  name.subjects().any(subject => corrections.destination(subject) != subject)
}

fn moves_of(files: Map<Text, FileName>, corrections: Corrections, listing: Listing) -> List<Move> {
  proved require every path, name in files { is_numbered(listing, path, name) }
  proved require has_no_copies(listing)
  claim if succeeds and is_ordinary(result) { is_underway(result, listing) }
  claim if succeeds { are_moves_for(result, files, corrections) }

  var moves = List<Move>(), reasons = List<Text>(), source_by_goal = Map<Text, Text>()
  for path, name in files {
    invariant every move in moves {
      is_fresh(move, listing)
        and source_by_goal.has(move.rename.to)
        and not _rest.has(move.rename.from)
    }

    invariant moves.all_distinct(move => move.rename.from)
    invariant if reasons.is_empty() { moves.all_distinct(move => move.rename.to) }
    invariant every move in moves {
      files.get(move.rename.from) is some(name)
        and move.rename.to == goal_of(move.rename.from, name, corrections)
    }

    invariant if reasons.is_empty() {
      every done, name in files {
        _rest.has(done)
          or not is_affected(name, corrections)
          or goal_of(done, name, corrections) == done
          or any move in moves { move.rename.from == done }
      }
    }

    if not is_affected(name, corrections) { continue }
    new_name = name.corrected(corrections) catch obstacle {
      reasons.push("{path} has to be given another name first: {obstacle.explanation}")
      continue
    }

    goal = sibling(path, new_name)
    if goal == path { continue }
    if source_by_goal.get(goal) is some(other) {
      reasons.push("{other} and {path} would both become {goal}")
    }

    source_by_goal[goal] = path
    entry = listing[path]
    folder: Text? = if entry.kind is :folder { path } else { none }
    rename = Rename { from: path, to: goal, inode: entry.inode, folder }
    moves.push(Move { rename, size: entry.size, modified: entry.modified })
  }

  for goal in blocked_goals(moves.map(move => move.rename), listing) {
    reasons.push("{source_by_goal[goal]} can't become {goal}, which exists")
  }

  for at, move in moves {
    invariant if reasons.is_empty() {
      every done in moves[..at] {
        done.rename.temporary_path() returns _ and not listing.has(done.rename.temporary_path())
      }
    }

    temporary = move.rename.temporary_path()
    if listing.has(temporary) { reasons.push("{temporary} is in the way: move it aside") }
  }

  refuse_if_any(reasons)
  proof recovery.a_new_job_is_underway(moves, listing)
  moves
}
