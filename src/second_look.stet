// Looks at each item again, once all of them have been seen. If none has changed, there was a
// moment between the two looks when the whole tree was as the survey shows it.
import file_details
import file_trees { WalkEntry }
import io
import unix { Metadata }
import ./permissions { Permissions }
import ./tree { File, Folder, Identity, Stamp, identity_of, stamp_of }

data Look { stamp: Stamp, mode: u16, user: u32, group: u32, links: Int }

fn look_of(found: Metadata) -> Look {
  Look {
    stamp: stamp_of(found),
    mode: u16(found.mode),
    user: u32(found.user),
    group: u32(found.group),
    links: found.links,
  }
}

fn Look.has(self, permissions: Permissions) -> Bool {
  @mode == permissions.mode and @user == permissions.user and @group == permissions.group
}

// An item that couldn't be examined again has no entry, and so counts as changed.
pub type SecondLook { latest: Map<Identity, Look> }

pub fn SecondLook.new() -> SecondLook { SecondLook { latest: Map() } }

fn SecondLook.add(edit self, found: Metadata) { @latest[identity_of(found)] = look_of(found) }

// Looks at `top` and what's below it, apart from the folders that have a walk of their own.
pub fn SecondLook.walk(edit self, top: io.Folder, has_own_walk: fn(WalkEntry) -> Bool) {
  file_trees.walk_in(top, entry => {
    match entry.event {
      :found(:folder) => if has_own_walk(entry) { return :skip }
      :found(_) => if (file_trees.metadata_of(entry) catch _ { none }) is some(found) {
        @add(found)
      }
      :leaving(found) => @add(found)
      :failed(_) => {}
    }

    :enter
  })

  @add(file_details.metadata_of(top))
}

// Writing to a file gives it a new stamp, so that isn't compared.
pub fn SecondLook.confirms_file(self, file: File) -> Bool {
  look = @latest.get(file.stamp.identity()) else return false
  look.has(file.permissions) and look.links == file.links
}

// A file that was moved may have slipped past the walks, but its folder's stamp shows the move.
pub fn SecondLook.confirms_folder(self, folder: Folder) -> Bool {
  look = @latest.get(folder.stamp.identity()) else return false
  look.has(folder.permissions) and look.stamp == folder.stamp
}

// `found` is what's at the folder's path now. What else is in a folder above the tree doesn't
// matter.
pub fn confirms_folder_above(found: Metadata, folder: Folder) -> Bool {
  look_of(found).has(folder.permissions) and identity_of(found) == folder.stamp.identity()
}
