// What a survey found: each folder from the root of the file system down, and each file with all
// of its names.
import system
import unix { Metadata }
import ./permissions { AclSearch, Permissions }

pub data Identity { device: Int, inode: Int }

pub fn identity_of(found: Metadata) -> Identity {
  Identity { device: found.device, inode: found.inode }
}

// Which item was seen, and when it had last changed. A chmod gives an item a new stamp, and so does
// adding, removing or renaming anything in a folder.
pub data Stamp { identity: Identity, changed: system.FileTime }

pub fn stamp_of(found: Metadata) -> Stamp {
  Stamp { identity: identity_of(found), changed: found.changed }
}

// The metadata says nothing of an ACL, so the result has no entries for one.
pub fn permissions_of(found: Metadata, acl_search: AclSearch = :unknown) -> Permissions {
  Permissions { mode: u16(found.mode), user: u32(found.user), group: u32(found.group), acl_search }
}

// `parent` is a position in the tree's folders. Only the root of the file system has none.
//
// A folder is in the tree if the walk entered it. The rest are above the tree.
//
// A plan may only change a folder that's in scope, or rely on it to keep anyone out. That leaves
// out the folders above the tree, and any that's mounted twice, where a change would show in both
// places.
pub data Folder {
  name: Text,
  parent: Size?,
  permissions: Permissions,
  stamp: Stamp,
  is_in_tree: Bool = true,
  is_in_scope: Bool = true,
}

// One hard link. The folders down to it are one route to the file.
pub data Name { folder: Size, text: Text }

// `links` is how many hard links it had when it was first seen, in the tree or not.
pub data File {
  names: List<Name>,
  permissions: Permissions,
  stamp: Stamp,
  links: Int,
  has_unseen_names: Bool = false,
} where names.size > 0

// The regular file or the folder that a symbolic link finally leads to, and its real path.
pub data Target { path: Text, identity: Identity, is_folder: Bool }

// A symbolic link in the tree. It's no route, but a pattern may match it. It leads out if its
// target's path isn't in the tree, even if the target has another name that is.
pub data Link { name: Name, target: Target, leads_out: Bool }

// A folder always comes after its parent, so one pass in order can work down every route.
pub data Tree { folders: List<Folder>, files: List<File> }
  where every at, folder in folders {
    if folder.parent is some(parent) { parent < at }
  },
    every file in files {
      every name in file.names { name.folder < folders.size }
    }

// Only whether strangers can enter counts. Someone who can't list a folder can still guess a name.
pub fn Folder.is_barrier(self) -> Bool { not @permissions.gives_others(:execute) }

pub fn File.is_barrier(self) -> Bool { not @permissions.gives_others(:read) }

// Returns the absolute path of the folder at this position.
pub fn Tree.folder_path(self, at: Size) -> Text {
  var names = List<Str>(), current = at
  while @folders[current].parent is some(parent) {
    names.push(@folders[current].name)
    current = parent
  }

  names.reverse()
  "/{names.join("/")}"
}

pub fn Tree.name_path(self, name: Name) -> Text {
  "{@folder_path(name.folder).trim_suffix("/")}/{name.text}"
}
