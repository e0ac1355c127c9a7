// Short ways for tests to write their values.
import system { FileTime }
import time { Date }
import ./catalog { Catalog, Evidence }
import ./corrections { Change, Corrections }
import ./history { History, Job }
import ./identity { Entry, Listing, Move }
import ./lookup { Holder }
import ./numbers { Number }
import ./renames { Rename }

pub fn number(text: Str) -> Number { Number.read(text) else panic("{text} isn't a number") }

// Reads changes written as "1.1>1.2 1.2>1.1".
pub fn changes(text: Str) -> List<Change> {
  text.words().map(word => {
    (former, some(new)) = word.cut('>') else panic("{word} has no >")
    Change { former: number(former), new: number(new) }
  })
}

pub fn corrections_of(text: Str) -> Corrections {
  var all = Corrections.new()
  for change in changes(text) { all.add(change) }
  all
}

pub fn file_with(inode: Int) -> Entry {
  Entry { kind: :file, size: 1, modified: FileTime.from_seconds(0), inode }
}

pub fn folder_with(inode: Int) -> Entry { Entry { ..file_with(inode), kind: :folder } }

// A path that ends in a slash is a folder's.
pub fn listing_of(paths: Str) -> Listing {
  var listing = Listing()
  for path in paths.words() {
    inode = listing.size
    listing[path.trim_suffix("/")] = if path.ends_with("/") {
      folder_with(inode)
    } else {
      file_with(inode)
    }
  }

  listing
}

// The move of an unedited `file_with(inode)`, or of a folder.
pub fn move_of(from: Str, to: Str, inode: Int, is_folder: Bool = false) -> Move {
  folder: Text? = if is_folder { from } else { none }
  file = file_with(inode)
  Move { rename: Rename { from, to, inode, folder }, size: file.size, modified: file.modified }
}

pub fn known(now: Str, departed: Str = "") -> Holder { :known(number(now), changes(departed)) }

pub fn numbers_of(text: Str) -> Set<Number> { Set.of(text.words().map(word => number(word))) }

pub fn catalog_of(with_files: Str, recorded: Set<Number> = Set()) -> Catalog {
  on_disk = Map.of(numbers_of(with_files).keys(), held => (held, Evidence.files))
  Catalog { on_disk, recorded }
}

pub fn january(day: Int) -> Date { Date.of(2020, 1, day) else panic("January has no day {day}") }

// Adds a job to the history, for a collection whose files carry the numbers `with_files`.
pub fn add_job(edit history: History, day: Int, with_files: Str, corrections: Str) {
  all = corrections_of(corrections)
  renumbering = catalog_of(with_files, history.recorded_numbers()).renumber(all, true)
  history.finished.push(Job { date: january(day), corrections: all, renumbering })
}

pub fn two_jobs() -> History {
  var history = History {}
  add_job(edit history, 5, "85.1a 85.1b 85.1c", "85.1>85.2 85.1c>85.1c")
  add_job(edit history, 9, "85.2a 85.2b 85.1c", "85.2a>85.3 85.2b>85.2")
  history
}
