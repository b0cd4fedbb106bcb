// Builds a Tree from what a walk finds, and joins the names that belong to one file.
import system
import unix { Metadata }
import ./permissions { AclSearch, Grant, Permissions }
import ./tree { File, Folder, Identity, Name, Stamp, Tree, identity_of, permissions_of, stamp_of }

// Where a folder is. Only the root has no parent.
data Place { parent: Size?, name: Text }

// One name that the walk met, and the position of the file that it was added to.
data Sighting { name: Name, stamp: Stamp, links: Int, permissions: Permissions, file: Size }

// Two names are joined just when they have the same inode. No name is lost or made up, and a file
// has the permissions, the stamp and the number of links that were seen at one of its names.
spec fn are_joined(files: [File], sightings: [Sighting]) -> Bool {
  (every a in sightings, b in sightings {
    (a.file == b.file) == (a.stamp.identity == b.stamp.identity)
  })
    and (every seen in sightings {
      seen.file < files.size and files[seen.file].names.has(seen.name)
    })
    and (every at, file in files {
      every name in file.names {
        any seen in sightings { seen.file == at and seen.name == name }
      }
    })
    and every at, file in files {
      any seen in sightings {
        seen.file == at
          and seen.permissions == file.permissions
          and seen.stamp == file.stamp
          and seen.links == file.links
      }
    }
}

// Whether each sighting of the file at this position had this stamp and number of links.
spec fn has_one_version(sightings: [Sighting], file: Int, stamp: Stamp, links: Int) -> Bool {
  every seen in sightings {
    seen.file != file or (seen.stamp == stamp and seen.links == links)
  }
}

pub type Collector {
  folders: List<Folder> = [],
  folder_positions: Map<Place, Size> = Map(),
  files: List<File> = [],
  file_positions: Map<Identity, Size> = Map(),
  sightings: ProofOnly<List<Sighting>> = proof_only([]),
}
  claim every at, folder in @folders {
    @folder_positions.get(Place { parent: folder.parent, name: folder.name }) == at
  }
  claim every place, at in @folder_positions {
    at < @folders.size and @folders[at].parent == place.parent and @folders[at].name == place.name
  }
  claim are_joined(@files, @sightings)
  claim every seen in @sightings { @file_positions.get(seen.stamp.identity) == seen.file }
  claim every _, at in @file_positions { at < @files.size }
  claim every identity, _ in @file_positions {
    any seen in @sightings { seen.stamp.identity == identity }
  }
  claim every at, file in @files {
    file.has_unseen_names == not has_one_version(@sightings, at, file.stamp, file.links)
  }

pub fn Collector.new() -> Collector { Collector {} }

// Returns the folder's position, for adding what's in it. It's above the tree until it's entered.
// One that was added before stays as it was first seen, and another in its place is a failure.
pub fn Collector.add_folder(edit self, parent: Size?, name: Str, found: Metadata) -> Size {
  spec identity = Identity { device: found.device, inode: found.inode }
  spec is_new = every folder in old @folders { folder.parent != parent or folder.name != name }
  claim fails == any folder in old @folders {
    folder.parent == parent and folder.name == name and folder.stamp.identity != identity
  }

  claim if succeeds {
    @folders[result].name == name and @folders[result].parent == parent
  }

  claim if not is_new { @folders == old @folders }
  claim if succeeds and is_new {
    result == (old @folders).size
      and (old @folders).is_prefix_of(@folders)
      and @folders.size == result + 1
      and @folders[result].permissions.mode == found.mode
      and @folders[result].permissions.user == found.user
      and @folders[result].permissions.group == found.group
      and not @folders[result].is_in_tree
      and @folders[result].stamp == Stamp { identity, changed: found.changed }
  }

  at = @folder_positions.get_or_insert(Place { parent, name }, @folders.size)
  if at == @folders.size {
    permissions = permissions_of(found)
    @folders.push(Folder { name, parent, permissions, stamp: stamp_of(found), is_in_tree: false })
  }

  if @folders[at].stamp.identity != identity_of(found) { fail system.FsError.changed }
  at
}

pub fn Collector.has_entered(self, at: Size) -> Bool { @folders[at].is_in_tree }

// Makes the folder a part of the tree. That takes its ACL, since a plan may then rely on it.
pub fn Collector.enter(edit self, at: Size, acl: [Grant] = [], acl_search: AclSearch = :unknown) {
  claim @folders.size == (old @folders).size
  claim every each, folder in old @folders {
    @folders[each]
      == if each == at {
        Folder {
          ..folder,
          permissions: Permissions { ..folder.permissions, acl, acl_search },
          is_in_tree: true,
        }
      } else {
        folder
      }
  }

  edit folder = @folders[at]
  folder.permissions = Permissions { ..folder.permissions, acl, acl_search }
  folder.is_in_tree = true
}

pub fn Collector.add_file(
  edit self,
  folder: Size,
  text: Str,
  found: Metadata,
  acl_search: AclSearch = :unknown,
) {
  claim @sightings.size == (old @sightings).size + 1 and (old @sightings).is_prefix_of(@sightings)
  claim @sightings.last() is some(seen)
    and seen.name.folder == folder
    and seen.name.text == text
    and seen.stamp.identity == Identity { device: found.device, inode: found.inode }
    and seen.stamp.changed == found.changed
    and seen.links == found.links
    and seen.permissions.mode == found.mode
    and seen.permissions.user == found.user
    and seen.permissions.group == found.group
    and seen.permissions.acl_search == acl_search

  name = Name { folder, text }
  stamp = stamp_of(found)
  links = found.links
  permissions = permissions_of(found, acl_search)
  at = @file_positions.get_or_insert(stamp.identity, @files.size)
  @sightings = proof_only(@sightings + [Sighting { name, stamp, links, permissions, file: at }])
  if at == @files.size {
    @files.push(File { names: [name], permissions, stamp, links })
    return
  }

  edit file = @files[at]
  file.names.push(name)

  // One name that was moved during the walk can be met twice, and would pass for two links. Any
  // link, rename or chmod gives the file a new stamp.
  if stamp != file.stamp or links != file.links { file.has_unseen_names = true }
}

// Returns the name that each of these absolute paths has in a folder that was added, if any.
pub fn Collector.names_at(self, paths: [Text]) -> Set<Name> {
  var names = Set<Name>()
  for path in paths {
    if @name_at(path) is some(name) { names.add(name) }
  }

  names
}

fn Collector.name_at(self, path: Str) -> Name? {
  steps = path.trim_prefix("/").split('/').list()
  var folder: Size = 0  // The root is the first.
  for name in steps[..steps.size - 1] {
    folder = try @folder_positions.get(Place { parent: folder, name })
  }

  Name { folder, text: steps[steps.size - 1] }
}

// A link is a name in a folder. A folder that's mounted in two places shows each of its links
// twice.
spec fn is_same_link(a: Name, b: Name, folders: [Folder]) -> Bool {
  a.text == b.text
    and folders.get(a.folder)?.stamp.identity == folders.get(b.folder)?.stamp.identity
}

// A name where a single file is mounted isn't one of that file's links.
spec fn link_count(names: [Name], folders: [Folder], mounted: Set<Name>) -> Int {
  claim result <= names.count(name => not mounted.has(name))

  last = names.last() else return 0
  earlier = names[..names.size - 1]
  is_repeat = any name in earlier { not mounted.has(name) and is_same_link(name, last, folders) }

  link_count(earlier, folders, mounted) + if is_repeat or mounted.has(last) { 0 } else { 1 }
}

fn distinct_links(names: [Name], folders: [Folder], mounted: Set<Name>) -> Size {
  claim result == link_count(names, folders, mounted)

  if names.size == 1 {
    return if mounted.has(names[0]) { 0 } else { 1 }
  }

  var links = Set<(Identity, Text)>()
  for at, name in names {
    invariant every each in names[..at] {
      mounted.has(each)
        or (folders.get(each.folder) is some(folder)
          and links.has((folder.stamp.identity, each.text)))
    }

    invariant every link in links {
      any each in names[..at] {
        not mounted.has(each)
          and folders.get(each.folder)?.stamp.identity == link.0
          and each.text == link.1
      }
    }

    if not mounted.has(name) { links.add((folders[name.folder].stamp.identity, name.text)) }
  }

  links.size
}

// `mounted` has the names where something is mounted, and is none if that couldn't be found out.
pub fn Collector.finish(take self, mounted: Set<Name>?) -> Tree {
  claim are_joined(result.files, old @sightings)

  // A file is known just when it was the same at each sighting, and every link that it had was met.
  // Without the list of mounts, no name can be told to be a link.
  claim every seen in old @sightings {
    result.files[seen.file].has_unseen_names
      == not (has_one_version(old @sightings, seen.file, seen.stamp, seen.links)
        and mounted is not none
        and link_count(result.files[seen.file].names, old @folders, mounted else Set())
          == seen.links)
  }

  // So whatever counts as a link, a file with fewer names than links is never known, and no mount
  // can make up the number.
  claim every seen in old @sightings {
    result.files[seen.file].has_unseen_names
      or result.files[seen.file].names.count(name => not (mounted else Set()).has(name))
        >= seen.links
  }

  // A folder is as it was added, and is in scope unless it's above the tree or was met twice.
  claim result.folders.size == (old @folders).size
  claim every at, folder in old @folders {
    result.folders[at] == Folder {
      ..folder,
      is_in_scope: folder.is_in_tree
        and (old @folders).count(other => other.stamp.identity == folder.stamp.identity) == 1,
    }
  }

  // No folder is there twice by one path, however many of the walks passed it.
  claim every a, first in result.folders, b, second in result.folders {
    a == b or first.parent != second.parent or first.name != second.name
  }

  var mounts = Map<Identity, Int>()
  for at, folder in @folders {
    invariant every each: Identity {
      (mounts.get(each) else 0) == @folders[..at].count(other => other.stamp.identity == each)
    }

    mounts.increment(folder.stamp.identity)
  }

  mounted_names = mounted else Set()
  var files = take @files
  for edit file in files {
    if mounted is none or distinct_links(file.names, @folders, mounted_names) != file.links {
      file.has_unseen_names = true
    }
  }

  var folders = take @folders
  for edit folder in folders {
    folder.is_in_scope = folder.is_in_tree and mounts.get(folder.stamp.identity) == 1
  }

  Tree { folders, files }
}
