// The museum's folder on disk.
import file_details
import io
import json
import system { FileKind, FileTime, OpenFile, Stat }
import unix { FileInfo }
import ./folders { FolderNames, temporary_names }
import ./history { History }
import ./identity { Birth, Entry, JobFiles, Listing, Move, has_no_copies, mark_copies }
import ./nesting
import ./paths { folder_of, has_hidden_name, sibling, split_path }
import ./refusal { Refusal }
import ./renames { Rename }

pub const history_name = ".renumber.json"
pub const table_name = "former-numbers.csv"

// It's locked for as long as it's open. Readers share the lock, and a writer has it alone. Both
// sync it first, since a run that was killed may have saved a history that isn't durable yet.
pub program_only type Collection { path: Path, folder: io.Folder, lock: io.Lock }

pub fn Collection.open_to_read(path: Path) -> Collection {
  folder = io.Folder.open_to_read(path)
  lock = folder.lock(shared: true)

  // as on an archive disc
  folder.sync() catch io.Error { reason: :read_only | :unsupported, .. } {}
  Collection { path, folder, lock }
}

pub fn Collection.open_to_edit(path: Path) -> Collection {
  folder = io.Folder.open_to_edit(path)
  lock = folder.lock()
  folder.sync()
  Collection { path, folder, lock }
}

pub fn Collection.list(self) -> Listing {
  claim if succeeds { has_no_copies(result) }

  @walk(is_searched)
}

// Also looks inside the job's folders that are at their temporary names, and marks the copies.
pub fn Collection.list_during(self, job: JobFiles) -> Listing {
  claim if succeeds and job.births.is_empty() { has_no_copies(result) }

  waiting = temporary_names(job.moves)
  var listing = @walk(path => is_searched(path) or waiting.has(split_path(path).1))
  mark_copies(edit listing, job.births, (path, kind) => @creation_time(path, kind))
  listing
}

// A folder that can't be read is a failure, since its files would be left with old numbers.
fn Collection.walk(self, is_entered: fn(Str) -> Bool) -> Listing {
  claim if succeeds { has_no_copies(result) }

  var listing = Listing()
  for found in @folder.walk(enter: is_entered) {
    Stat { kind, size, modified, inode, .. } = found.stat
    listing[found.name] = Entry { kind, size, modified, inode }
  }

  listing
}

// For a job that hasn't begun, and the listing that it was planned from.
pub fn Collection.births_of(self, moves: [Move], listing: Listing) -> List<Birth> {
  var births = List<Birth>()
  for move in moves {
    path = move.rename.from
    created = @creation_time(path, listing[path].kind) else continue
    births.push(Birth { inode: move.rename.inode, created })
  }

  births
}

// The system only gives it for what can be opened, and not every disk keeps it.
fn Collection.creation_time(self, path: Str, kind: FileKind) -> FileTime? {
  match kind {
    :folder => @creation_time_of(@folder.subfolder(path).handle, path)
    :file => {
      file = @folder.open(path) catch io.Error { reason: :denied, .. } { return none }
      @creation_time_of(file.handle, path)
    }
    else => none
  }
}

fn Collection.creation_time_of(self, handle: OpenFile, path: Str) -> FileTime? {
  match FileInfo.id_of(handle) {
    :ok(identity) => identity.created.map(nanos => FileTime.from_nanos(nanos))
    :unsupported => none
    :failed(reason) => fail @folder.error(path, reason)
  }
}

// Hidden folders hold such things as snapshots and thumbnails, which other programs own.
pub fn is_searched(folder: Str) -> Bool { not has_hidden_name(folder) and folder != "lost+found" }

// Describes each collection above or below this one, whose history covers some of the same files.
// Its runs don't wait for ours, but a job is saved before its first rename. So histories are looked
// for after the listing was made, and if none is found, no job of theirs had changed the listing.
pub fn Collection.overlaps(self, listing: Listing) -> List<Text> {
  claim if succeeds and result.is_empty() {
    last nesting.collections_above(below) returned above
      and identical(below, @path)
      and above.is_empty()
  }

  claim if succeeds and result.is_empty() {
    every path, entry in listing {
      entry.kind is not :folder
        or not is_searched(path)
        or Collection.has_history_in(_, path) returned false
    }
  }

  var reasons = nesting.collections_above(@path).map(above => {
    "{@folder.name} is inside {above}, a collection with its own history"
  })

  for path, entry in listing {
    if entry.kind is :folder and is_searched(path) and @has_history_in(path) {
      reasons.push("{@folder.name_of(path)} is a collection with its own history")
    }
  }

  reasons
}

fn Collection.has_history_in(self, subfolder: Str) -> Bool {
  @folder.exists("{subfolder}/{history_name}")
}

// What each symbolic link in the listing points to.
pub fn Collection.link_targets(self, listing: Listing) -> Map<Text, Text> {
  var targets = Map<Text, Text>()
  for path, entry in listing {
    if entry.kind is :link {
      targets[path] = system.decode_file_name(file_details.link_target_in(@folder, path))
    }
  }

  targets
}

pub fn Collection.load_history(self) -> History {
  saved = @folder.read(history_name) catch io.Error { reason: :missing, .. } { return History {} }
  json.decode_saved<History>(saved) catch e {
    fail Refusal { reasons: ["{history_name} is damaged: {e}"] }
  }
}

pub fn Collection.save_history(self, history: History) {
  @folder.save(history_name, json.encode(history))
}

pub fn Collection.load_table(self) -> List<u8> {
  @folder.read(table_name) catch io.Error { reason: :missing, .. } { [] }
}

pub fn Collection.save_table(self, text: Str) { @folder.save(table_name, text) }

// Each rename is durable before the next begins, so a power cut can't keep a rename and lose the
// one that freed its name.
pub fn Collection.rename(self, step: Rename, names: FolderNames) {
  // The file is identified again just before it's renamed.
  claim before io.Folder.rename_new(_, from, to, _, _) {
    to == names.path_of(step.to)
      and from == sibling(to, split_path(step.from).1)
      and last io.Folder.stat(_, from) returned some(stat)
      and stat.inode == step.inode
  }

  // Nothing leaves its folder.
  claim before io.Folder.rename_new(_, from, to, _, into) {
    split_path(from).0 == split_path(to).0 and into is none
  }

  to = names.path_of(step.to)
  from = sibling(to, split_path(step.from).1)
  if @folder.stat(from)?.inode != step.inode { fail @folder.error(from, :changed) }
  @folder.rename_new(from, to, durable: false)
  @folder.sync(folder_of(to))
}

// Leaves out a folder that's no longer in the listing, whose files count as missing.
pub fn Collection.sync_folders_of(self, paths: [Text], listing: Listing) {
  for folder in Set.of(paths.map(path => folder_of(path))) {
    if folder.is_empty() or listing.get(folder)?.kind is some(:folder) { @folder.sync(folder) }
  }
}
