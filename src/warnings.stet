// Warns of what a job leaves for someone to put right by hand. Each pub function prints all of the
// warnings for one moment: a plan, the start of a job, the end of its renames, or its finish.
import unicode
import ./corrections { Corrections }
import ./folders { FolderNames, names_after }
import ./history { Job }
import ./identity { Listing, Move, is_at }
import ./names { FileName }
import ./numbers { Number }
import ./paths { has_hidden_name, slashes_in, split_path }
import ./plan { is_affected, numbered_files }
import ./report
import ./survey { Survey }

// A plan gives the warnings from both ends of the job, as far as they can be foreseen.
pub fn for_plan(job: Job, moves: [Move], listing: Listing, link_targets: Map<Text, Text>) {
  before_job(job, moves, listing, link_targets)
  after = PathsAfter(moves)
  for line in mentions(job.corrections, listing, path => after.path_of(path)) { report.warn(line) }
}

pub fn before_job(job: Job, moves: [Move], listing: Listing, link_targets: Map<Text, Text>) {
  for line in foreseen(job, moves, listing, link_targets) { report.warn(line) }
}

// The listing is from after the last rename. These wait until then, so that a run that resumes the
// job gives them too, even for new arrivals.
pub fn after_job(job: Job, moves: [Move], listing: Listing) {
  for line in arrivals(job, moves, listing) { report.warn(line) }
  for line in mentions(job.corrections, listing, path => path) { report.warn_or_fail(line) }
}

// A file that was skipped may still be at its temporary name, even in another folder. So may one
// that seems edited, if another file has been given its inode and no creation time shows that. A
// folder shows no edits, so that may have happened to any of them.
pub fn after_waivers(moves: [Move], found: Survey, listing: Listing) {
  hidden = hidden_paths(listing)
  after = names_after(moves)
  for rename in found.missing {
    noun = rename.noun()
    report.warn("skipped the {noun} that should be {after.path_of(rename.to)}")
    for path in hidden.get((rename.temporary_name(), rename.is_folder())) else [] {
      is_same = is_at(listing, path, rename.identity())
      guess: Text = if is_same { "is probably that {noun}" } else { "may be a copy of it" }
      report.warn("the hidden {noun} {path} {guess}")
    }
  }

  edited = Set.of(found.edited)
  skipped = Set.of(found.missing.map(rename => rename.to))
  for move in moves {
    rename = move.rename
    is_doubtful = if rename.is_folder() {
      not skipped.has(rename.to)
    } else {
      edited.has(rename.to)
    }

    if not is_doubtful { continue }
    goal = after.path_of(rename.to)
    for path in hidden.get((rename.temporary_name(), rename.is_folder())) else [] {
      report.warn("the hidden {rename.noun()} {path} may be the one that should be {goal}")
    }
  }
}

// By each hidden name, and whether it's a folder's.
fn hidden_paths(listing: Listing) -> Map<(Text, Bool), List<Text>> {
  var paths = Map<(Text, Bool), List<Text>>()
  for path, entry in listing {
    if has_hidden_name(path) {
      paths.get_or_insert((split_path(path).1, entry.kind is :folder), []).push(path)
    }
  }

  paths
}

// Leads from any path before a job to that thing's path afterward.
type PathsAfter { goals: Map<Text, Text>, folders: FolderNames }

fn PathsAfter.new(moves: [Move]) -> PathsAfter {
  goals = Map.of(moves, move => (move.rename.from, move.rename.to))
  PathsAfter { goals, folders: names_after(moves) }
}

fn PathsAfter.path_of(self, path: Str) -> Text { @folders.path_of(@goals.get(path) else path) }

fn PathsAfter.is_renamed(self, path: Str) -> Bool { @goals.has(path) }

fn foreseen(
  job: Job,
  moves: [Move],
  listing: Listing,
  link_targets: Map<Text, Text>,
) -> List<Text> {
  unrenamed_folders(job, moves, listing)
    + strays(job, moves, listing)
    + stale_links(job, link_targets)
}

fn unrenamed_folders(job: Job, moves: [Move], listing: Listing) -> List<Text> {
  renamed = Set.of(moves.map(move => move.rename.from))
  var lines = List<Text>()
  for path, entry in listing {
    if entry.kind is :folder
        and has_affected_name(path, job.corrections)
        and not renamed.has(path) {
      lines.push("{path} is a folder, and keeps its name")
    }
  }

  lines
}

// A stray is what a job leaves in another object's folder, since nothing moves between folders.
fn strays(job: Job, moves: [Move], listing: Listing) -> List<Text> {
  if not job.with_folders { return [] }
  numbered = numbered_files(listing, true)
  after = PathsAfter(moves)
  numbered.filter_map((path, name) => {
    folder = path[..try slashes_in(path).last_where(slash => numbered.has(path[..slash]))]
    if not after.is_renamed(path) and not after.is_renamed(folder) { return none }
    if will_belong(name, numbered[folder], job.corrections) { return none }
    "{after.path_of(path)} will be a stray, in another object's folder"
  })
}

// If either name lists parts, it's enough for one of them to match.
fn will_belong(name: FileName, folder: FileName, corrections: Corrections) -> Bool {
  owners = folder.subjects().map(owner => corrections.destination(owner))
  name.subjects()
    .any(subject => owners.any(owner => corrections.destination(subject).is_within(owner)))
}

// It goes by how each target is written, wherever that leads.
fn stale_links(job: Job, link_targets: Map<Text, Text>) -> List<Text> {
  var lines = List<Text>()
  for path, target in link_targets {
    if has_affected_name(target, job.corrections)
        or (job.with_folders and passes_through_change(target, job.corrections)) {
      lines.push("{path} is a symbolic link, and will still point to {target}")
    }
  }

  lines
}

fn has_affected_name(path: Str, corrections: Corrections) -> Bool {
  names.parse(split_path(path).1) is some(name) and is_affected(name, corrections)
}

fn passes_through_change(target: Str, corrections: Corrections) -> Bool {
  split_path(target).0.split('/').any(folder => {
    names.parse(folder) is some(name) and changes_name(folder, name, corrections)
  })
}

// A name that can't be corrected counts, since it will be wrong.
fn changes_name(text: Str, name: FileName, corrections: Corrections) -> Bool {
  is_affected(name, corrections) and ((name.corrected(corrections) != text) catch _ { true })
}

// The files that the corrections would rename, but that aren't among the job's.
fn arrivals(job: Job, moves: [Move], listing: Listing) -> List<Text> {
  after = names_after(moves)
  goals = Set.of(moves.map(move => after.path_of(move.rename.to)))
  var lines = List<Text>()
  for path, name in numbered_files(listing, job.with_folders) {
    if not goals.has(path) and changes_name(split_path(path).1, name, job.corrections) {
      lines.push("{path} arrived during the job and wasn't renamed, so check its number")
    }
  }

  lines
}

// No job changes a number that comes later in a name, as in "Report 85.1.pdf". `final_path` gives
// what a path in the listing is once the job is over.
fn mentions(corrections: Corrections, listing: Listing, final_path: fn(Str) -> Text) -> List<Text> {
  var lines = List<Text>()
  for path, _ in listing {
    if has_hidden_name(path) { continue }
    name = split_path(path).1
    changed = later_numbers(name).filter(number => corrections.destination(number) != number)
    if changed.is_empty() { continue }

    fates = changed.map(number => fate_of(number, corrections)).join(", and ")
    lines.push("{final_path(path)} will still mention {fates}")
  }

  lines.sorted()
}

// Each is read as at the start of a name, so a list of parts gives all of them.
fn later_numbers(name: Str) -> List<Number> {
  var found = Set<Number>()
  for (at, char) in unicode.char_indices(name) {
    if unicode.is_letter(char) or unicode.is_digit(char) or char == '.' { continue }
    if names.parse(name[at + char.utf8_size()..]) is some(later) { found.extend(later.subjects()) }
  }

  found.keys()
}

fn fate_of(number: Number, corrections: Corrections) -> Text {
  match corrections.successor(number) {
    some(new) => "{number}, which becomes {new}"
    none => "{number}, for which the corrections leave no number"
  }
}
