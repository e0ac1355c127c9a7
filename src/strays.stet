// Finds what a job will leave in another object's folder, since nothing moves between folders.
import ./corrections { Corrections }
import ./folders { names_after }
import ./identity { Move }
import ./names { FileName }
import ./paths { slashes_in }

// Their paths after the job. `numbered` has the files and the folders, by their paths before it.
pub fn strays_after(
  moves: [Move],
  numbered: Map<Text, FileName>,
  corrections: Corrections,
) -> List<Text> {
  goals = Map.of(moves, move => (move.rename.from, move.rename.to))
  after = names_after(moves)
  numbered.filter_map((path, name) => {
    folder = path[..try slashes_in(path).last_where(slash => numbered.has(path[..slash]))]
    if not goals.has(path) and not goals.has(folder) { return none }
    if will_belong(name, numbered[folder], corrections) { return none }
    after.path_of(goals.get(path) else path)
  })
}

// If either name lists parts, it's enough for one of them to match.
fn will_belong(name: FileName, folder: FileName, corrections: Corrections) -> Bool {
  owners = folder.subjects().map(owner => corrections.destination(owner))
  name.subjects()
    .any(subject => owners.any(owner => corrections.destination(subject).is_within(owner)))
}
