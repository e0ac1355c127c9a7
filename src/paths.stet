// Paths within a collection, which are text with a slash after each folder.

// The folder with its final slash, or "" at the top of the collection, and the name in it.
pub fn split_path(path: Str) -> (Str, Str) {
  name_start = if path.find_last('/') is some(slash) { slash + 1 } else { 0 }
  (path[..name_start], path[name_start..])
}

pub fn slashes_in(path: Str) -> List<Int> {
  var offsets = List<Int>()
  for at, byte in path.bytes {
    if byte == '/' { offsets.push(at) }
  }

  offsets
}

// The path of this name, in the folder that has `path`.
pub fn sibling(path: Str, name: Str) -> Text {
  claim if not name.has('/') { split_path(result) == (split_path(path).0, name) }

  "{split_path(path).0}{name}"
}

// The folder that has this path, without a final slash.
pub fn folder_of(path: Str) -> Text { split_path(path).0.trim_suffix("/") }

pub fn has_hidden_name(path: Str) -> Bool { split_path(path).1.starts_with(".") }
