// Reads renames written as "a>b b>a", and gives each file its position as an inode.
fn renames_of(text: Str) -> List<Rename> {
  var all = List<Rename>()
  for word in text.words() {
    (from, some(to)) = word.cut('>') else panic("{word} has no >")
    all.push(Rename { from, to, inode: all.size })
  }

  all
}

fn ordered(text: Str) -> Text {
  in_order(renames_of(text)).map(step => "{step.from}>{step.to}").join(" ")
}

expect ordered("a>b b>c c>d") == "c>d b>c a>b"
expect ordered("x/a>x/b x/b>x/a") == "x/a>x/.renumber-0 x/b>x/a x/.renumber-0>x/b"
expect ordered("") == ""

type Slot = Int where 0 <= it < 7

test "any renames reach their goals, and never a name that's taken" (pairs: List<(Slot, Slot)>) {
  var wanted = List<Rename>()
  for (source, target) in pairs {
    rename = Rename { from: "{source}", to: "{target}", inode: source }
    clashes = wanted.any(other => other.from == rename.from or other.to == rename.to)
    if source != target and not clashes { wanted.push(rename) }
  }

  var disk = Map.of(wanted, rename => (rename.from, rename.inode))
  steps = in_order(wanted)
  for step in steps {
    expect disk.swap_remove(step.from) == step.inode and not disk.has(step.to)
    disk[step.to] = step.inode
  }

  expect disk == Map.of(wanted, rename => (rename.to, rename.inode))
  expect steps.size == wanted.size + wanted.count(rename => is_least_of_cycle(rename, wanted))
}

fn is_least_of_cycle(start: Rename, wanted: [Rename]) -> Bool {
  var path = start.to
  while path > start.from {
    path = (wanted.first_where(rename => rename.from == path) else return false).to
  }

  path == start.from
}
