// The folders that were asked for.
import file_trees { WalkEntry }
import io
import system
import ./lookup { real_path_of }

// It stays open until the end of the scan, so that no other folder can take its place.
pub data Top { path: Path, real_path: Text, folder: io.Folder }

pub fn Top.path_of(self, entry: WalkEntry) -> Text {
  "{@real_path.trim_suffix("/")}/{system.decode_file_name(entry.relative_path)}"
}

// `real_paths` have no final slash, so the root's is empty.
pub type Tops { pub readonly in_order: List<Top>, real_paths: Set<Text> }

pub fn Tops.open(paths: [Path]) -> Tops {
  // A symbolic link on the way isn't a route of its own, so go by where each folder really is.
  in_order = paths.map(path => Top {
    path,
    real_path: real_path_of(path),
    folder: io.Folder.open_to_read(path),
  })

  real_paths = Set.of(in_order.map(top => Text(top.real_path.trim_suffix("/"))))
  Tops { in_order, real_paths }
}

pub fn Tops.has(self, real_path: Str) -> Bool { @real_paths.has(real_path) }

// Whether this is one of the tops, or is below one.
pub fn Tops.cover(self, real_path: Str) -> Bool {
  var part = real_path
  while not @has(part) { part = part[..part.find_last('/') else return false] }
  true
}
