import system { FileTime }
import ./examples { file_with, folder_with, move_of }
import ./identity { Entry }
import ./renames { in_order }

fn listing_of(files: [(Str, Int)]) -> Listing {
  var listing = Listing()
  for (path, inode) in files { listing[path] = file_with(inode) }
  listing
}

fn swap_moves() -> List<Move> { [move_of("a", "b", 1), move_of("b", "a", 2)] }

test "a finished swap has the same names as one that hasn't begun, but nothing left to do" {
  expect survey(swap_moves(), listing_of([("a", 1), ("b", 2)])).remaining.size == 2
  expect survey(swap_moves(), listing_of([("a", 2), ("b", 1)])) == Survey {}
}

test "a file is found at its temporary name" {
  expect survey(swap_moves(), listing_of([("a", 2), (".renumber-1", 1)]))
    == Survey { remaining: [Rename { from: ".renumber-1", to: "b", inode: 1 }] }
}

test "a stranger isn't taken for the file whose name it has" {
  found = survey(swap_moves(), listing_of([("a", 3), ("b", 2)]))
  expect found.missing == [swap_moves()[0].rename] and found.blocked == ["a"]
}

test "an inode that may have been reused is noticed" {
  var listing = listing_of([("a", 2), ("b", 1)])
  listing["b"] = each(
    Entry { ..file_with(1), size: 2 },
    Entry { ..file_with(1), modified: FileTime.from_seconds(0, 1) },
  )
  expect survey(swap_moves(), listing) == Survey { edited: ["b"] }
}

fn folder_move() -> Move { move_of("a", "b", 1, is_folder: true) }

test "a folder is known by its inode, whatever its size and time" {
  var listing = Listing()
  path = each("a", "b", ".renumber-1")
  listing[path] = Entry { ..folder_with(1), size: 2, modified: FileTime.from_seconds(9) }
  rest = Rename { ..folder_move().rename, from: path }
  expect survey([folder_move()], listing)
    == Survey { remaining: if path == "b" { [] } else { [rest] } }
}

test "a file and a folder are never taken for each other" {
  (move, entry) = each((folder_move(), file_with(1)), (move_of("a", "b", 1), folder_with(1)))
  var listing = Listing()
  listing[each("a", "b")] = entry
  expect survey([move], listing) == Survey { missing: [move.rename] }
}

test "a name too many is noticed, but not a hard link outside the job" {
  expect survey([move_of("a", "b", 1)], listing_of([("a", 1), ("b", 1), ("best", 1)]))
    == Survey { doubled: ["a"] }
}

type Slot = Int where 0 <= it < 6

// With so few inodes, many of the files are hard links to each other.
type Inode = Int where 0 <= it < 4

// Takes at most `limit` of the steps that are left.
fn advance(moves: [Move], edit listing: Listing, limit: Int) {
  found = survey(moves, listing)
  expect found == Survey { remaining: found.remaining }
  for step in in_order(found.remaining).first_items(limit) {
    expect listing.swap_remove(step.from) == file_with(step.inode) and not listing.has(step.to)
    listing[step.to] = file_with(step.inode)
  }
}

test "however often a job stops or turns around, it can reach either end" (
  files: List<(Slot, Slot, Inode)>,
  runs: List<(Bool, Slot)>,
  ends_reversed: Bool,
) {
  var forward = List<Move>()
  for (source, target, inode) in files {
    clashes = forward.any(move => move.rename.from == "{source}" or move.rename.to == "{target}")
    if source != target and not clashes { forward.push(move_of("{source}", "{target}", inode)) }
  }

  backward = forward.map(move => move.reversed())
  var listing = Map.of(forward, move => (move.rename.from, file_with(move.rename.inode)))
  for (is_reversed, limit) in runs {
    advance(if is_reversed { backward } else { forward }, edit listing, limit)
  }

  last_run = if ends_reversed { backward } else { forward }
  advance(last_run, edit listing, 99)
  expect listing == Map.of(last_run, move => (move.rename.to, file_with(move.rename.inode)))
}
