// Reads the modes of a tree, and of the folders above it. It opens no file.
import file_details
import file_trees { WalkAction, WalkEntry }
import io
import system
import unix { FileInfo, Metadata }
import ./acl
import ./collector { Collector }
import ./permissions { Grant }
import ./tree { Stamp, Tree, stamp_of }

// A part of the tree that couldn't be examined.
pub data Gap { path: Text, reason: system.FsError }

// `top` is the position of the folder that was asked for. Those before it are the ones above it.
pub data Scan { tree: Tree, top: Size, gaps: List<Gap> }

pub fn scan(path: Path) -> Scan {
  // A symbolic link on the way isn't a route of its own, so go by where the folder really is.
  real_path = match Disk.real_path(path) {
    :ok(text) => text
    :failed(reason) => fail io.error(path, reason)
  }

  folder = io.Folder.open_to_read(path)
  var collector = Collector()
  parent = add_folders_above(edit collector, real_path)
  (_, name) = real_path.cut_last('/')
  found = file_details.metadata_of(folder)

  // Each lookup so far went its own way, so make sure that they were all about this one folder.
  if not folder_at(system.any_path(real_path)).is_same_file(found) { fail io.error(path, :changed) }
  grants = read_acl(folder.handle, found.group) catch reason { fail io.error(path, reason) }
  top = collector.add_folder(parent, name else "", found, grants)

  var gaps = List<Gap>(), route: List<Size> = [top]
  file_trees.walk_in(folder, entry => {
    visit(edit collector, edit route, entry) catch e {
      below = system.decode_file_name(entry.relative_path)
      gaps.push(Gap { path: "{real_path.trim_suffix("/")}/{below}", reason: e.reason })
      :skip
    }
  })

  // A file that was moved may have slipped past the walk, but its folder's stamp shows the move.
  tree = collector.finish(top)
  latest = folder_stamps(folder)
  for at in top..tree.folders.size {
    if not latest.has(tree.folders[at].stamp) {
      gaps.push(Gap { path: tree.folder_path(at), reason: :changed })
    }
  }

  Scan { tree, top, gaps }
}

// Returns the stamps of `top` and of the folders below it, apart from any that can't be examined.
fn folder_stamps(top: io.Folder) -> Set<Stamp> {
  var stamps = Set.of([stamp_of(file_details.metadata_of(top))])
  file_trees.walk_in(top, entry => {
    if entry.event is not :found(:folder) { return :skip }
    found = file_trees.metadata_of(entry) catch _ { return :skip }
    stamps.add(stamp_of(found else return :skip))
    :enter
  })

  stamps
}

// Returns the position of the last one, or none if `real_path` is the root.
fn add_folders_above(edit collector: Collector, real_path: Str) -> Size? {
  names = real_path.trim_suffix("/").split('/').list()
  var parent: Size? = none, so_far = ""
  for name in names[..names.size - 1] {
    so_far.add("{name}/")
    parent = collector.add_folder(parent, name, folder_at(system.any_path(so_far)))
  }

  parent
}

fn folder_at(path: Path) -> Metadata {
  found = file_details.metadata(path, follow: false) else fail io.error(path, :changed)
  if found.kind is not :folder { fail io.error(path, :changed) }
  found
}

// `route` holds the positions of the folders that the walk is in, from the top down.
fn visit(edit collector: Collector, edit route: List<Size>, entry: WalkEntry) -> WalkAction {
  listed_kind = match entry.event {
    :found(kind) => kind
    :failed(reason) => fail file_trees.error_at(entry, reason)
    :leaving(_) => return :skip
  }

  found = file_trees.metadata_of(entry) else return :skip  // Its folder's stamp has changed.
  if (found.kind is :folder) != (listed_kind is :folder) {
    fail file_trees.error_at(entry, :changed)
  }

  route.truncate(entry.depth)
  parent = route[entry.depth - 1]
  name = system.decode_file_name(entry.name)
  match found.kind {
    :folder => {
      opened = file_trees.open_entry(entry) else return :skip
      grants = read_acl(opened.handle, found.group) catch reason {
        fail file_trees.error_at(entry, reason)
      }

      route.push(collector.add_folder(parent, name, found, grants))
    }
    :file => collector.add_file(parent, name, found)
    // Following a symbolic link takes the same permissions as its target's own route.
    :link | :pipe | :socket | :char_device | :block_device | :unknown => {}
  }

  :enter
}

fn read_acl(folder: system.OpenFile, owning_group: Int) -> List<Grant> {
  match FileInfo.get_attribute(folder, acl.attribute_name) {
    :ok(stored) => acl.parse(stored, u32(owning_group)) else fail system.FsError.invalid
    :failed(:missing | :unsupported) => []
    :failed(reason) => fail reason
  }
}
