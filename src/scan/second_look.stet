// Looks at each item again, once all of them have been seen. If none has changed, there was a
// moment between the two looks when the whole tree was as the survey shows it.
import file_details
import file_trees
import unix { Metadata }
import ../permissions { Permissions }
import ../tree { File, Folder, Identity, Stamp, Tree, identity_of, stamp_of }
import ./lookup { folder_at }
import ./tops { Top, Tops }

// Returns the paths of the folders and the files that aren't as the tree has them.
pub fn changed_paths(tree: Tree, tops: Tops) -> List<Text> {
  var look = SecondLook {}, walked = Set<Text>()
  for top in tops.in_order {
    if walked.has(top.real_path) { continue }
    walked.add(top.real_path)
    look.walk(top, tops)
  }

  var paths = List<Text>()
  for at, folder in tree.folders {
    is_same = if folder.is_in_tree {
      look.confirms_folder(folder)
    } else {
      confirms_folder_above(tree.folder_path(at), folder)
    }

    if not is_same { paths.push(tree.folder_path(at)) }
  }

  for file in tree.files {
    if not look.confirms_file(file) { paths.push(tree.name_path(file.names[0])) }
  }

  paths
}

data Look { stamp: Stamp, mode: u16, user: u32, group: u32, links: Int }

fn look_of(found: Metadata) -> Look {
  Look {
    stamp: stamp_of(found),
    mode: u16(found.mode),
    user: u32(found.user),
    group: u32(found.group),
    links: found.links,
  }
}

fn Look.has(self, permissions: Permissions) -> Bool {
  @mode == permissions.mode and @user == permissions.user and @group == permissions.group
}

// An item that couldn't be examined again has no entry, and so counts as changed.
type SecondLook { latest: Map<Identity, Look> = Map() }

fn SecondLook.add(edit self, found: Metadata) { @latest[identity_of(found)] = look_of(found) }

// Looks at `top` and what's below it, apart from the other tops, which have their own walks.
fn SecondLook.walk(edit self, top: Top, tops: Tops) {
  file_trees.walk_in(top.folder, entry => {
    match entry.event {
      :found(:folder) => if tops.has(top.path_of(entry)) { return :skip }
      :found(_) => if (file_trees.metadata_of(entry) catch _ { none }) is some(found) {
        @add(found)
      }
      :leaving(found) => @add(found)
      :failed(_) => {}
    }

    :enter
  })

  @add(file_details.metadata_of(top.folder))
}

// Writing to a file gives it a new stamp, so that isn't compared.
fn SecondLook.confirms_file(self, file: File) -> Bool {
  look = @latest.get(file.stamp.identity()) else return false
  look.has(file.permissions) and look.links == file.links
}

// A file that was moved may have slipped past the walks, but its folder's stamp shows the move.
fn SecondLook.confirms_folder(self, folder: Folder) -> Bool {
  look = @latest.get(folder.stamp.identity()) else return false
  look.has(folder.permissions) and look.stamp == folder.stamp
}

// What else is in a folder above the tree doesn't matter, so its change time isn't compared.
fn confirms_folder_above(path: Str, folder: Folder) -> Bool {
  found = folder_at(path) catch _ { return false }
  look_of(found).has(folder.permissions) and identity_of(found) == folder.stamp.identity()
}
