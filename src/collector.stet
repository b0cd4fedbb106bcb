// Builds a Tree from what a walk finds, and joins the names that belong to one file.
import system
import unix { Metadata }
import ./permissions { Grant, Permissions }
import ./tree { File, Folder, Name, Tree }

data Identity { device: Int, inode: Int }

// Any link, rename or chmod moves `changed` on.
data Version { links: Int, changed: system.FileTime }

pub type Collector {
  folders: List<Folder> = [],
  folder_ids: List<Identity> = [],
  files: List<File> = [],
  file_versions: List<Version> = [],
  file_positions: Map<Identity, Size> = Map(),
}

pub fn Collector.new() -> Collector { Collector {} }

fn identity_of(found: Metadata) -> Identity {
  Identity { device: found.device, inode: found.inode }
}

fn permissions_of(found: Metadata) -> Permissions {
  Permissions { mode: u16(found.mode), user: u32(found.user), group: u32(found.group) }
}

// Returns the new folder's position, for adding what's in it.
pub fn Collector.add_folder(
  edit self,
  parent: Size?,
  name: Str,
  found: Metadata,
  acl: [Grant] = [],
) -> Size {
  @folders.push(Folder { name, parent, permissions: Permissions { ..permissions_of(found), acl } })
  @folder_ids.push(identity_of(found))
  @folders.size - 1
}

pub fn Collector.add_file(edit self, folder: Size, text: Str, found: Metadata) {
  name = Name { folder, text }
  version = Version { links: found.links, changed: found.changed }
  at = @file_positions.get_or_insert(identity_of(found), @files.size)
  if at == @files.size {
    @files.push(File { names: [name], permissions: permissions_of(found) })
    @file_versions.push(version)
    return
  }

  @files[at].names.push(name)

  // One name that was moved during the walk can be met twice, and would pass for two links.
  if version != @file_versions[at] { @files[at].has_unseen_names = true }
}

// A folder that's mounted in two places shows each of its links twice.
fn distinct_links(names: [Name], folder_ids: [Identity]) -> Size {
  if names.size == 1 { return 1 }
  Set.of(names.map(name => (folder_ids[name.folder], name.text[..]))).size
}

// `top` is the position of the folder that the survey was asked for.
pub fn Collector.finish(take self, top: Size) -> Tree {
  var sightings = Map<Identity, Int>(), folders = take @folders
  for id in @folder_ids { sightings.increment(id) }
  for at, edit folder in folders {
    folder.is_in_scope = at >= top and sightings.get(@folder_ids[at]) == 1
  }

  var files = take @files
  for at, edit file in files {
    if distinct_links(file.names, @folder_ids) != @file_versions[at].links {
      file.has_unseen_names = true
    }
  }

  Tree { folders, files }
}
