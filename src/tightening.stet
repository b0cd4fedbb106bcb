// Works out what a tree is like after some of its folders and files are closed or regrouped.
import ./linux {
  Person, allows, enters, file_allows, is_named, may_enter, may_pass, may_reach_file, reads,
}
import ./permissions { Permissions, Right }
import ./regrouping { Regrouping, is_as_said, is_fit }
import ./team { Member, can_close_file, can_close_folder, is_on }
import ./tree { File, Folder, Tree }

pub type Tightening = close | regroup(u32)

// What to do to the folders and the files at these positions.
pub data Changes { folders: Map<Size, Tightening>, files: Map<Size, Tightening> }

pub fn Changes.has_regrouping(self) -> Bool {
  @folders.any((_, change) => change is :regroup(_))
    or @files.any((_, change) => change is :regroup(_))
}

fn folder_after(permissions: Permissions, change: Tightening?) -> Permissions {
  match change {
    none => permissions
    some(:close) => permissions.closed()
    some(:regroup(group)) => permissions.regrouped(group)
  }
}

fn file_after(permissions: Permissions, change: Tightening?) -> Permissions {
  if change is some(:close) { permissions.closed_file() } else { folder_after(permissions, change) }
}

// This doesn't call the two functions above, so that a slip in them can't pass.
pub spec fn is_result_of(after: Tree, before: Tree, changes: Changes) -> Bool {
  after.folders.size == before.folders.size
    and after.files.size == before.files.size
    and (every at, folder in before.folders {
      after.folders[at] == match changes.folders.get(at) {
        none => folder
        some(:close) => Folder { ..folder, permissions: folder.permissions.closed() }
        some(:regroup(group)) => Folder {
          ..folder,
          permissions: folder.permissions.regrouped(group),
        }
      }
    })
    and every at, file in before.files {
      after.files[at] == match changes.files.get(at) {
        none => file
        some(:close) => File { ..file, permissions: file.permissions.closed_file() }
        some(:regroup(group)) => File { ..file, permissions: file.permissions.regrouped(group) }
      }
    }
}

// A regrouping has to have been asked for, to that group, and of an item that's fit for it.
spec fn is_allowed(change: Tightening?, permissions: Permissions, regrouping: Regrouping?) -> Bool {
  if change is not some(:regroup(group)) { return true }
  regrouping is some(given) and group == given.group and is_fit(permissions, given)
}

pub spec fn are_allowed(changes: Changes, tree: Tree, regrouping: Regrouping?) -> Bool {
  (every at, folder in tree.folders {
    is_allowed(changes.folders.get(at), folder.permissions, regrouping)
  })
    and every at, file in tree.files {
      is_allowed(changes.files.get(at), file.permissions, regrouping)
    }
}

// No item gives this person a right that it didn't give before.
pub spec fn gains_nothing(after: Tree, before: Tree, person: Person, right: Right) -> Bool {
  after.folders.size == before.folders.size
    and after.files.size == before.files.size
    and (every at, folder in before.folders {
      if allows(after.folders[at].permissions, person, right) {
        allows(folder.permissions, person, right)
      }
    })
    and every at, file in before.files {
      if file_allows(after.files[at].permissions, person, right) {
        file_allows(file.permissions, person, right)
      }
    }
}

// Wherever this person could get to, they have just the rights that they had.
pub spec fn keeps_access(after: Tree, before: Tree, person: Person, right: Right) -> Bool {
  after.folders.size == before.folders.size
    and after.files.size == before.files.size
    and (every at, folder in before.folders {
      if may_pass(before.folders, folder.parent, person) {
        allows(after.folders[at].permissions, person, right)
          == allows(folder.permissions, person, right)
      }
    })
    and every at, file in before.files {
      if may_reach_file(before.folders, file, person) {
        file_allows(after.files[at].permissions, person, right)
          == file_allows(file.permissions, person, right)
      }
    }
}

// Closing gives nobody a right. On a folder, it takes none from anyone who is named.
pub proof fn closing_only_affects_others(permissions: Permissions, person: Person, right: Right) {
  claim allows(permissions.closed(), person, right)
    == (allows(permissions, person, right) and is_named(permissions, person))
  claim if file_allows(permissions.closed_file(), person, right) {
    file_allows(permissions, person, right)
  }
}

// `keeps_access` is about one step of a route at a time. This follows the whole route: the person
// can read just the files that they could before.
pub proof fn reads_the_same_files(after: Tree, before: Tree, changes: Changes, person: Person) {
  require is_result_of(after, before, changes)
  require keeps_access(after, before, person, :execute), keeps_access(after, before, person, :read)
  claim every at, file in before.files {
    reads(after.folders, after.files[at], person) == reads(before.folders, file, person)
  }

  prove every at in 0..before.folders.size {
    enters(after.folders, at, person) == enters(before.folders, at, person)
      and if enters(before.folders, at, person) { may_enter(before.folders, at, person) }
  } by {
    enters_the_same_folders(after, before, changes, person, at)
  }
}

proof fn enters_the_same_folders(
  after: Tree,
  before: Tree,
  changes: Changes,
  person: Person,
  at: Int,
) {
  require is_result_of(after, before, changes), keeps_access(after, before, person, :execute)
  claim enters(after.folders, at, person) == enters(before.folders, at, person)
  claim if enters(before.folders, at, person) { may_enter(before.folders, at, person) }
  decreases at

  if before.folders.get(at) is some(folder) and folder.parent is some(parent) {
    enters_the_same_folders(after, before, changes, person, parent)
  }
}

// A survey doesn't read a file's ACL. A change that's safe without it is safe with it, since every
// ACL has an entry for the owning group.
pub proof fn unread_acl_is_harmless(real: Permissions, person: Person, right: Right) {
  require any grant in real.acl { grant.holder is :group(group) and group == real.group }

  spec seen = Permissions { ..real, acl: [] }
  claim if is_named(seen, person)
      and file_allows(seen.closed_file(), person, right) == file_allows(seen, person, right) {
    file_allows(real.closed_file(), person, right) == file_allows(real, person, right)
  }
}

// Returns the safe way to make a barrier of the folder, if there is one. Closing comes first.
pub fn folder_change(
  tree: Tree,
  team: [Member],
  regrouping: Regrouping?,
  folder: Folder,
) -> Tightening? {
  claim if result is not none { folder.is_in_scope }
  claim is_allowed(result, folder.permissions, regrouping)
  claim every person: Person, right: Right {
    if is_on(team, person)
        and is_as_said(regrouping, person)
        and may_pass(tree.folders, folder.parent, person) {
      allows(folder_after(folder.permissions, result), person, right)
        == allows(folder.permissions, person, right)
    }
  }

  if can_close_folder(tree, team, folder) { return :close }
  given = try regrouping
  if given.folder_obstacle(tree, team, folder) is none { :regroup(given.group) } else { none }
}

pub fn file_change(tree: Tree, team: [Member], regrouping: Regrouping?, file: File) -> Tightening? {
  claim is_allowed(result, file.permissions, regrouping)
  claim every person: Person, right: Right {
    if is_on(team, person)
        and is_as_said(regrouping, person)
        and may_reach_file(tree.folders, file, person) {
      file_allows(file_after(file.permissions, result), person, right)
        == file_allows(file.permissions, person, right)
    }
  }

  if can_close_file(tree, team, file) { return :close }
  given = try regrouping
  if given.file_obstacle(tree, team, file) is none { :regroup(given.group) } else { none }
}

// Each change is checked here, so that the search for them needs no proof.
pub fn tightened(tree: Tree, team: [Member], regrouping: Regrouping?, changes: Changes) -> Tree {
  claim is_result_of(result, tree, changes)
  claim every at, folder in tree.folders { folder.is_in_scope or not changes.folders.has(at) }
  claim are_allowed(changes, tree, regrouping)
  claim every person: Person, right: Right { gains_nothing(result, tree, person, right) }
  claim every person: Person, right: Right {
    if is_on(team, person) and is_as_said(regrouping, person) {
      keeps_access(result, tree, person, right)
    }
  }

  var folders = List<Folder>(), files = List<File>()
  for at, folder in tree.folders {
    change = changes.folders.get(at)
    if change is not none and change != folder_change(tree, team, regrouping, folder) {
      panic("the plan would make an unsafe change to a folder")
    }

    folders.push(Folder { ..folder, permissions: folder_after(folder.permissions, change) })
  }

  for at, file in tree.files {
    change = changes.files.get(at)
    if change is not none and change != file_change(tree, team, regrouping, file) {
      panic("the plan would make an unsafe change to a file")
    }

    files.push(File { ..file, permissions: file_after(file.permissions, change) })
  }

  Tree { folders, files }
}
