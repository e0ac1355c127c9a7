// Finds the collections above a folder. No other module looks there.
import io
import system
import ./collection { history_name, is_searched }
import ./paths { slashes_in }
import ./renames { is_temporary }

// The real paths of the folders that have a history, and whose search would reach this one.
pub fn collections_above(folder: Path) -> List<Text> {
  claim never uses files except [io.real_path, has_history]

  real = io.real_path(folder)
  slashes_in(real.trim_suffix("/")).filter_map(slash => {
    above = real[..slash]
    if not is_reached(real[slash + 1..]) or not has_history(above) { return none }
    if above.is_empty() { "/" } else { above }
  })
}

// Whether a collection searches each folder on the way to this one, which is given from its top.
fn is_reached(folder: Str) -> Bool {
  is_entered(folder) and slashes_in(folder).all(slash => is_entered(folder[..slash]))
}

// A folder that's waiting under its temporary name is hidden, but its job still looks in it.
fn is_entered(folder: Str) -> Bool { is_searched(folder) or is_temporary(folder) }

// A folder that we aren't allowed to look in is passed over.
fn has_history(folder: Str) -> Bool {
  path = system.any_path("{folder}/{history_name}")
  io.exists(path) catch io.Error { reason: :denied, .. } { false }
}
