import ./examples { file_with, folder_with, move_of }
import ./renames { in_order }
import ./survey { Survey, survey }

fn nested_moves() -> List<Move> {
  [move_of("a", "b", 1, true), move_of("a/x/c", "a/x/d", 2, true), move_of("a/e", "a/f", 3, false)]
}

test "a path follows each of the job's folders on its way, and keeps its own name" {
  names = names_after(nested_moves())
  expect ["a", "a/x/c", "a/x/c/c", "a/e", "ab/c", "x/a/c"].map(path => names.path_of(path))
    == ["a", "b/x/c", "b/x/d/c", "b/e", "ab/c", "x/a/c"]
}

test "what's in a stranger isn't the job's, even with the right name and inode" {
  stranger = each("a", "b")
  listing = Map.of_pairs([("{stranger}", folder_with(9)), ("{stranger}/e", file_with(3))])
  expect survey(nested_moves(), locate(nested_moves(), listing).listing).missing.size == 3
}

// A disk as Linux keeps it. A node's inode is its position, and it comes after its folder.
data Node { parent: Int?, name: Text, is_folder: Bool }

fn path_in(nodes: [Node], inode: Int) -> Text {
  node = nodes[inode]
  if node.parent is some(parent) { "{path_in(nodes, parent)}/{node.name}" } else { node.name }
}

fn listing_of(nodes: [Node]) -> Listing {
  var listing = Listing()
  for inode, node in nodes {
    listing[path_in(nodes, inode)] = if node.is_folder {
      folder_with(inode)
    } else {
      file_with(inode)
    }
  }

  listing
}

// Takes at most `limit` of the steps that are left.
fn advance(moves: [Move], edit nodes: List<Node>, limit: Int) {
  located = locate(moves, listing_of(nodes))
  found = survey(moves, located.listing)
  expect found == Survey { remaining: found.remaining }
  var names = copy located.names
  for step in in_order(found.remaining).first_items(limit) {
    goal = names.path_of(step.to)
    expect path_in(nodes, step.inode) == names.path_of(step.from)
      and not listing_of(nodes).has(goal)
    nodes[step.inode].name = split_path(goal).1
    expect path_in(nodes, step.inode) == goal
    names.follow(step)
  }
}

// With so few names, most folders have a cycle, and take each other's paths at every depth.
type Slot = Int where 0 <= it < 3
type Count = Int where 0 <= it < 12

test "however often a job with folders stops or turns around, it can reach either end" (
  wishes: List<(Count, Slot, Slot, Bool)>,
  runs: List<(Bool, Count)>,
  ends_reversed: Bool,
) {
  var before = List<Node>(), after = List<Node>(), forward = List<Move>()
  for (place, source, target, is_folder) in wishes {
    inode = before.size
    parent: Int? = if before.get(place)?.is_folder == true { place } else { none }
    old_node = Node { parent, name: "{source}", is_folder }
    new_node = Node { ..old_node, name: "{target}" }
    if before.any(node => node.parent == parent and node.name == old_node.name) { continue }
    if after.any(node => node.parent == parent and node.name == new_node.name) { continue }
    before.push(old_node)
    after.push(new_node)
    from = path_in(before, inode)
    if source != target {
      forward.push(move_of(from, "{split_path(from).0}{target}", inode, is_folder))
    }
  }

  backward = forward.map(move => move.reversed())
  var nodes = copy before
  for (is_reversed, limit) in runs {
    advance(if is_reversed { backward } else { forward }, edit nodes, limit)
  }

  last_run = if ends_reversed { backward } else { forward }
  advance(last_run, edit nodes, 2 * nodes.size)
  expect nodes == if ends_reversed { before } else { after }
  names = names_after(last_run)
  for move in last_run {
    expect names.path_of(move.rename.to) == path_in(nodes, move.rename.inode)
  }
}
