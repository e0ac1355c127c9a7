// Derives all that a set of corrections does to a collection, before anything is renamed.
import ./catalog { Catalog, Renumbering }
import ./corrections { Corrections }
import ./names { FileName }
import ./numbers { Number }
import ./refusal { refuse_if_any }
import ./renames { Rename, split_path }
import ./survey { Listing, Move, blocked_goals }

pub data Plan { renumbering: Renumbering, moves: List<Move>, warnings: List<Text> }

// `recorded` has the objects that earlier jobs numbered.
pub fn derive(
  corrections: Corrections,
  listing: Listing,
  take recorded: Set<Number>,
  allows_unknown: Bool,
) -> Plan {
  var files = Map<Text, FileName>(), with_files = Set<Number>(), warnings = List<Text>()
  for path, stat in listing {
    name = names.parse(split_path(path).1) else continue
    if stat.kind is not :folder {
      with_files.extend(name.subjects())
      files[path] = name
    } else if is_affected(name, corrections) {
      warnings.push("{path} is a folder, and keeps its name")
    }
  }

  renumbering = Catalog { with_files, recorded }.renumber(corrections, allows_unknown)
  Plan { renumbering, moves: moves_of(files, corrections, listing), warnings }
}

// The files that the corrections would rename, but that aren't among a finished job's.
pub fn left_behind(corrections: Corrections, moves: [Move], listing: Listing) -> List<Text> {
  goals = Set.of(moves.map(move => move.rename.to))
  listing.filter_map((path, stat) => {
    if goals.has(path) or stat.kind is :folder { return none }
    file_name = split_path(path).1
    name = try names.parse(file_name)
    keeps_name = (name.corrected(corrections) == file_name) catch _ { false }
    if keeps_name { none } else { path }
  })
}

fn is_affected(name: FileName, corrections: Corrections) -> Bool {
  name.subjects().any(subject => corrections.destination(subject) != subject)
}

fn moves_of(files: Map<Text, FileName>, corrections: Corrections, listing: Listing) -> List<Move> {
  var moves = List<Move>(), reasons = List<Text>(), source_by_goal = Map<Text, Text>()
  for path, name in files {
    if not is_affected(name, corrections) { continue }
    new_name = name.corrected(corrections) catch obstacle {
      reasons.push("{path} has to be given another name first: {obstacle.explanation}")
      continue
    }

    goal = "{split_path(path).0}{new_name}"
    if goal == path { continue }
    if source_by_goal.get(goal) is some(other) {
      reasons.push("{other} and {path} would both become {goal}")
    }

    source_by_goal[goal] = path
    stat = listing[path]
    rename = Rename { from: path, to: goal, inode: stat.inode }
    moves.push(Move { rename, size: stat.size, modified: stat.modified })
  }

  for goal in blocked_goals(moves.map(move => move.rename), listing) {
    reasons.push("{source_by_goal[goal]} can't become {goal}, which exists")
  }

  refuse_if_any(reasons)
  moves
}
