// How Linux decides who may do what, as acl(5) and path_resolution(7) describe it. Only claims use
// this, and it calls none of the program's code. test/model.stet compares it with the kernel.
import ./permissions { Grant, Permissions, Right }
import ./tree { File, Folder }

pub data Person { user: u32, groups: List<u32> }

pub spec fn digit_has(digit: Int, right: Right) -> Bool {
  match right {
    :read => digit % 8 >= 4
    :write => digit % 4 >= 2
    :execute => digit % 2 == 1
  }
}

// Linux doesn't look at an ACL whose mask is empty.
pub spec fn uses_acl(permissions: Permissions) -> Bool {
  permissions.acl.size > 0 and permissions.mode / 8 % 8 != 0
}

pub spec fn is_for_user(grant: Grant, person: Person) -> Bool {
  grant.holder is :user(user) and user == person.user
}

pub spec fn is_for_group(grant: Grant, person: Person) -> Bool {
  grant.holder is :group(group) and person.groups.has(group)
}

// The first class that the person is in decides, even if a later one would give more.
pub spec fn allows(permissions: Permissions, person: Person, right: Right) -> Bool {
  if person.user == 0 { return true }
  if person.user == permissions.user { return digit_has(permissions.mode / 64, right) }

  middle = digit_has(permissions.mode / 8, right)
  acl = permissions.acl
  if not uses_acl(permissions) {
    if person.groups.has(permissions.group) { return middle }
  } else if any grant in acl { is_for_user(grant, person) } {
    return middle and any grant in acl {
      is_for_user(grant, person) and digit_has(grant.rights, right)
    }
  } else if any grant in acl { is_for_group(grant, person) } {
    return middle and any grant in acl {
      is_for_group(grant, person) and digit_has(grant.rights, right)
    }
  }

  digit_has(permissions.mode, right)
}

// A file is like a folder, except that even root can't run one that has no execute bit at all.
pub spec fn file_allows(permissions: Permissions, person: Person, right: Right) -> Bool {
  if person.user != 0 or right is not :execute { return allows(permissions, person, right) }
  mode = permissions.mode
  digit_has(mode / 64, right) or digit_has(mode / 8, right) or digit_has(mode, right)
}

// Whether Linux decides for this person without looking at the bits for others.
pub spec fn is_named(permissions: Permissions, person: Person) -> Bool {
  if person.user == 0 or person.user == permissions.user { return true }
  if not uses_acl(permissions) { return person.groups.has(permissions.group) }
  any grant in permissions.acl { is_for_user(grant, person) or is_for_group(grant, person) }
}

pub spec fn enters(folders: [Folder], at: Int, person: Person) -> Bool {
  decreases at

  folder = folders.get(at) else return true
  if not allows(folder.permissions, person, :execute) { return false }
  if folder.parent is some(parent) and parent < at { enters(folders, parent, person) } else { true }
}

pub spec fn reads(folders: [Folder], file: File, person: Person) -> Bool {
  file_allows(file.permissions, person, :read)
    and any name in file.names { enters(folders, name.folder, person) }
}

// Whether the person might get into this folder. Those that are out of scope may let anyone by.
pub spec fn may_enter(folders: [Folder], at: Int, person: Person) -> Bool {
  decreases at

  folder = folders.get(at) else return true
  if folder.is_in_scope and not allows(folder.permissions, person, :execute) { return false }
  if folder.parent is some(parent) and parent < at {
    may_enter(folders, parent, person)
  } else {
    true
  }
}

// The same for a folder's parent. Nothing stands before the root, which has none.
pub spec fn may_pass(folders: [Folder], folder: Size?, person: Person) -> Bool {
  if folder is some(at) { may_enter(folders, at, person) } else { true }
}

pub spec fn may_reach_file(folders: [Folder], file: File, person: Person) -> Bool {
  file.has_unseen_names or any name in file.names { may_enter(folders, name.folder, person) }
}
