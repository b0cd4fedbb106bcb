// Counts the mode changes that stand between each file and being readable by everyone.
import ./linux { Person, enters, is_named, reads }
import ./tree { File, Folder, Tree }

// `at_most` is the count on the weakest route that was found. An unseen route may be weaker.
pub type Protection = known(Size) | unknown(at_most: Size)

// The number of barriers that a sensitive file should have, so that no one mistake exposes it.
pub const wanted_barriers = 2

// The number of barriers on the weakest route that was found.
pub fn Protection.found(self) -> Size {
  match self {
    :known(count) | :unknown(count) => count
  }
}

pub fn Protection.is_enough(self) -> Bool { self is :known(count) and count >= wanted_barriers }

// The number of folders that strangers can't enter, from the root down to and including this one.
pub spec fn closed_folders(folders: [Folder], at: Int) -> Int {
  claim 0 <= result <= max(at + 1, 0)
  decreases at

  folder = folders.get(at) else return 0
  own = if folder.permissions.mode % 2 == 0 { 1 } else { 0 }
  if folder.parent is some(parent) and parent < at {
    own + closed_folders(folders, parent)
  } else {
    own
  }
}

// The number of barriers on the route to a file through its name in `folder`.
pub spec fn route_barriers(folders: [Folder], file: File, folder: Int) -> Int {
  closed_folders(folders, folder) + if file.permissions.mode % 8 < 4 { 1 } else { 0 }
}

pub spec fn is_weakest(folders: [Folder], file: File, count: Int) -> Bool {
  (every name in file.names { count <= route_barriers(folders, file, name.folder) })
    and any name in file.names { count == route_barriers(folders, file, name.folder) }
}

pub spec fn is_protection_of(protection: Protection, folders: [Folder], file: File) -> Bool {
  match protection {
    :known(count) => not file.has_unseen_names and is_weakest(folders, file, count)
    :unknown(count) => file.has_unseen_names and is_weakest(folders, file, count)
  }
}

// Returns the number of barriers down to and including each folder.
pub fn folder_barriers(tree: Tree) -> List<Size> {
  claim result.size == tree.folders.size
  claim every at, count in result { count == closed_folders(tree.folders, at) }

  var counts = List<Size>()
  for folder in tree.folders {
    above = if folder.parent is some(parent) { counts[parent] } else { 0 }
    counts.push(if folder.is_barrier() { above + 1 } else { above })
  }

  counts
}

// Returns the protection of each of the tree's files.
pub fn protections(tree: Tree) -> List<Protection> {
  claim result.size == tree.files.size
  claim every at, file in tree.files { is_protection_of(result[at], tree.folders, file) }

  barriers = folder_barriers(tree)
  var found = List<Protection>()
  for file in tree.files {
    weakest = file.names.min_by(name => barriers[name.folder]) else panic("a file has a name")
    count = barriers[weakest.folder] + if file.is_barrier() { 1 } else { 0 }
    found.push(if file.has_unseen_names { :unknown(count) } else { :known(count) })
  }

  found
}

// A file is counted as exposed just when Linux would let a stranger read it by a name that was
// found.
pub proof fn zero_means_readable(folders: [Folder], file: File, count: Int, stranger: Person) {
  require is_weakest(folders, file, count), not is_named(file.permissions, stranger)
  require every folder in folders { not is_named(folder.permissions, stranger) }
  claim reads(folders, file, stranger) == (count == 0)

  prove every name in file.names {
    enters(folders, name.folder, stranger) == (closed_folders(folders, name.folder) == 0)
  } by {
    closed_folders_stop_strangers(folders, name.folder, stranger)
  }
}

proof fn closed_folders_stop_strangers(folders: [Folder], at: Int, stranger: Person) {
  require every folder in folders { not is_named(folder.permissions, stranger) }
  claim enters(folders, at, stranger) == (closed_folders(folders, at) == 0)
}
