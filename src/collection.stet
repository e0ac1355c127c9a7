// The museum's folder on disk.
import io
import ./renames { split_path }
import ./survey { Listing }

// It's locked for as long as it's open. Readers share the lock, and a writer has it alone.
pub program_only type Collection { folder: io.Folder, lock: io.Lock }

pub fn Collection.open_to_read(path: Path) -> Collection {
  folder = io.Folder.open_to_read(path)
  lock = folder.lock(shared: true)
  Collection { folder, lock }
}

// A folder that can't be read is a failure, since its files would be left with old numbers.
pub fn Collection.list(self) -> Listing {
  var listing = Listing()
  for entry in @folder.walk(enter: is_searched) { listing[entry.name] = entry.stat }
  listing
}

// Hidden folders hold such things as snapshots and thumbnails, which other programs own.
fn is_searched(folder: Str) -> Bool {
  not split_path(folder).1.starts_with(".") and folder != "lost+found"
}
