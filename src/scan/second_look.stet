// Looks at each item again, once all of them have been seen. If none has changed, there was a
// moment between the two looks when the whole tree was as the survey shows it.
import file_details
import file_trees
import system
import unix { Metadata }
import ../permissions { Permissions }
import ../tree { File, Folder, Identity, Tree, identity_of, permissions_of }
import ./lookup { folder_at }
import ./tops { Top, Tops }

// Returns the paths of the folders and the files that aren't as the tree has them.
pub fn changed_paths(tree: Tree, tops: Tops) -> List<Text> {
  var look = SecondLook {}, walked = Set<Text>()
  for top in tops.in_order {
    if walked.has(top.real_path) { continue }
    walked.add(top.real_path)
    look.walk(top, tops)
  }

  var paths = List<Text>()
  for at, folder in tree.folders {
    is_same = if folder.is_in_tree {
      look.confirms_folder(folder)
    } else {
      confirms_folder_above(tree.folder_path(at), folder)
    }

    if not is_same { paths.push(tree.folder_path(at)) }
  }

  for file in tree.files {
    if not look.confirms_file(file) { paths.push(tree.name_path(file.names[0])) }
  }

  paths
}

data Look { permissions: Permissions, changed: system.FileTime, links: Int }

// ACLs aren't read a second time, so they aren't compared.
fn has_same_mode_and_owners(now: Permissions, first: Permissions) -> Bool {
  now.mode == first.mode and now.user == first.user and now.group == first.group
}

// An item that couldn't be examined again has no entry, and so counts as changed.
type SecondLook { latest: Map<Identity, Look> = Map() }

fn SecondLook.add(edit self, found: Metadata) {
  @latest[identity_of(found)] = Look {
    permissions: permissions_of(found),
    changed: found.changed,
    links: found.links,
  }
}

// Looks at `top` and what's below it, apart from the other tops, which have their own walks.
fn SecondLook.walk(edit self, top: Top, tops: Tops) {
  file_trees.walk_in(top.folder, entry => {
    match entry.event {
      :found(:folder) => if tops.has(top.path_of(entry)) { return :skip }
      :found(_) => if (file_trees.metadata_of(entry) catch _ { none }) is some(found) {
        @add(found)
      }
      :leaving(found) => @add(found)
      :failed(_) => {}
    }

    :enter
  })

  @add(file_details.metadata_of(top.folder))
}

// Writing to a file gives it a new stamp, so that isn't compared.
fn SecondLook.confirms_file(self, file: File) -> Bool {
  look = @latest.get(file.stamp.identity) else return false
  has_same_mode_and_owners(look.permissions, file.permissions) and look.links == file.links
}

// A file that was moved may have slipped past the walks, but its folder's stamp shows the move.
fn SecondLook.confirms_folder(self, folder: Folder) -> Bool {
  look = @latest.get(folder.stamp.identity) else return false
  has_same_mode_and_owners(look.permissions, folder.permissions)
    and look.changed == folder.stamp.changed
}

// What else is in a folder above the tree doesn't matter, so its change time isn't compared.
fn confirms_folder_above(path: Str, folder: Folder) -> Bool {
  found = folder_at(path) catch _ { return false }
  has_same_mode_and_owners(permissions_of(found), folder.permissions)
    and identity_of(found) == folder.stamp.identity
}
