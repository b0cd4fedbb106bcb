// Works out what a tree is like after some of its folders and files are closed to others.
import ./linux {
  Person, allows, enters, file_allows, is_named, may_enter, may_pass, may_reach_file, reads,
}
import ./permissions { Permissions, Right }
import ./team { Member, can_close_file, can_close_folder, is_on }
import ./tree { File, Folder, Tree }

// The positions of the folders and the files to close.
pub data Changes { folders: Set<Size>, files: Set<Size> }

pub spec fn is_result_of(after: Tree, before: Tree, changes: Changes) -> Bool {
  after.folders.size == before.folders.size
    and after.files.size == before.files.size
    and (every at, folder in before.folders {
      after.folders[at]
        == if changes.folders.has(at) {
          Folder { ..folder, permissions: folder.permissions.closed() }
        } else {
          folder
        }
    })
    and every at, file in before.files {
      after.files[at]
        == if changes.files.has(at) {
          File { ..file, permissions: file.permissions.closed_file() }
        } else {
          file
        }
    }
}

// Wherever this person could get to, they have just the rights that they had.
pub spec fn keeps_access(after: Tree, before: Tree, person: Person, right: Right) -> Bool {
  after.folders.size == before.folders.size
    and after.files.size == before.files.size
    and (every at, folder in before.folders {
      if may_pass(before.folders, folder.parent, person) {
        allows(after.folders[at].permissions, person, right)
          == allows(folder.permissions, person, right)
      }
    })
    and every at, file in before.files {
      if may_reach_file(before.folders, file, person) {
        file_allows(after.files[at].permissions, person, right)
          == file_allows(file.permissions, person, right)
      }
    }
}

// Closing gives nobody a right. On a folder, it takes none from anyone who is named.
pub proof fn closing_only_affects_others(permissions: Permissions, person: Person, right: Right) {
  claim allows(permissions.closed(), person, right)
    == (allows(permissions, person, right) and is_named(permissions, person))
  claim if file_allows(permissions.closed_file(), person, right) {
    file_allows(permissions, person, right)
  }
}

// `keeps_access` is about one step of a route at a time. This follows the whole route: the person
// can read just the files that they could before.
pub proof fn reads_the_same_files(after: Tree, before: Tree, changes: Changes, person: Person) {
  require is_result_of(after, before, changes)
  require keeps_access(after, before, person, :execute), keeps_access(after, before, person, :read)
  claim every at, file in before.files {
    reads(after.folders, after.files[at], person) == reads(before.folders, file, person)
  }

  prove every at in 0..before.folders.size {
    enters(after.folders, at, person) == enters(before.folders, at, person)
      and if enters(before.folders, at, person) { may_enter(before.folders, at, person) }
  } by {
    enters_the_same_folders(after, before, changes, person, at)
  }
}

proof fn enters_the_same_folders(
  after: Tree,
  before: Tree,
  changes: Changes,
  person: Person,
  at: Int,
) {
  require is_result_of(after, before, changes), keeps_access(after, before, person, :execute)
  claim enters(after.folders, at, person) == enters(before.folders, at, person)
  claim if enters(before.folders, at, person) { may_enter(before.folders, at, person) }
  decreases at

  if before.folders.get(at) is some(folder) and folder.parent is some(parent) {
    enters_the_same_folders(after, before, changes, person, parent)
  }
}

// A survey doesn't read a file's ACL. A change that's safe without it is safe with it, since every
// ACL has an entry for the owning group.
pub proof fn unread_acl_is_harmless(real: Permissions, person: Person, right: Right) {
  require any grant in real.acl { grant.holder is :group(group) and group == real.group }

  spec seen = Permissions { ..real, acl: [] }
  claim if is_named(seen, person)
      and file_allows(seen.closed_file(), person, right) == file_allows(seen, person, right) {
    file_allows(real.closed_file(), person, right) == file_allows(real, person, right)
  }
}

// Each change is checked here, so that the search for them needs no proof.
pub fn tightened(tree: Tree, team: [Member], changes: Changes) -> Tree {
  claim is_result_of(result, tree, changes)
  claim every at, folder in tree.folders { folder.is_in_scope or not changes.folders.has(at) }
  claim every person: Person, right: Right {
    if is_on(team, person) { keeps_access(result, tree, person, right) }
  }

  var folders = List<Folder>(), files = List<File>()
  for at, folder in tree.folders {
    if not changes.folders.has(at) {
      folders.push(folder)
    } else if can_close_folder(tree, team, folder) {
      folders.push(Folder { ..folder, permissions: folder.permissions.closed() })
    } else {
      panic("the plan would close a folder that the team may need")
    }
  }

  for at, file in tree.files {
    if not changes.files.has(at) {
      files.push(file)
    } else if can_close_file(tree, team, file) {
      files.push(File { ..file, permissions: file.permissions.closed_file() })
    } else {
      panic("the plan would close a file that the team may need")
    }
  }

  Tree { folders, files }
}
