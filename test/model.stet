// Compares the model in src/linux.stet with the running kernel, on the cases that kernel.py draws.
// The model is never built, so this runs a copy that's proved to give the same answers.
import exec
import io
import json { Json }
import system
import /src/linux { Person, allows, digit_has, enters, file_allows }
import /src/permissions { Grant, Holder, Mode, Permissions, Right }
import /src/tree { Folder, Identity, Stamp }

const kernel_py: [u8] = embed "kernel.py"
const helpers_py: [u8] = embed "helpers.py"

data Case is Json { person: DrawnPerson, folders: List<Entry>, files: List<Entry> }
data DrawnPerson is Json { user: u32, groups: List<u32> }
data DrawnAcl is Json { owning_group: u16, users: List<(u32, u16)>, groups: List<(u32, u16)> }
data Drawn is Json { mode: Mode, user: u32, group: u32, acl: DrawnAcl? }

// `rights` is the kernel's answer for the whole path, as the digit of a mode.
data Entry is Json { parent: Size?, permissions: Drawn, rights: u16 }

fn permissions_of(drawn: Drawn) -> Permissions {
  var acl = List<Grant>()
  if drawn.acl is some(entries) {
    for (id, rights) in entries.users { acl.push(Grant { holder: :user(id), rights }) }
    acl.push(Grant { holder: :group(drawn.group), rights: entries.owning_group })
    for (id, rights) in entries.groups { acl.push(Grant { holder: :group(id), rights }) }
  }

  Permissions { mode: drawn.mode, user: drawn.user, group: drawn.group, acl }
}

fn has_right(digit: u16, right: Right) -> Bool {
  claim result == digit_has(digit, right)

  (digit & right.bit) != 0
}

fn model_allows(permissions: Permissions, person: Person, right: Right) -> Bool {
  claim result == allows(permissions, person, right)

  Permissions { mode, user, group, acl, acl_search: _ } = permissions
  if person.user == 0 { return true }
  if person.user == user { return has_right(mode / 64, right) }

  middle = has_right(mode / 8, right)
  if acl.is_empty() or mode / 8 % 8 == 0 {
    return if person.groups.has(group) { middle } else { has_right(mode, right) }
  }

  by_user = acl.filter(grant => grant.holder == Holder.user(person.user))
  by_group = acl.filter(grant => grant.holder is :group(id) and person.groups.has(id))
  if not by_user.is_empty() {
    return middle and by_user.any(grant => has_right(grant.rights, right))
  }

  if by_group.is_empty() { return has_right(mode, right) }
  middle and by_group.any(grant => has_right(grant.rights, right))
}

fn model_file_allows(permissions: Permissions, person: Person, right: Right) -> Bool {
  claim result == file_allows(permissions, person, right)

  if person.user == 0 and right is :execute { return (permissions.mode & 0o111) != 0 }
  model_allows(permissions, person, right)
}

fn model_enters(folders: [Folder], at: Size, person: Person) -> Bool {
  claim result == enters(folders, at, person)
  decreases at

  folder = folders[at]
  if not model_allows(folder.permissions, person, :execute) { return false }
  if folder.parent is some(parent) and parent < at {
    model_enters(folders, parent, person)
  } else {
    true
  }
}

fn agrees(case: Case) -> Bool {
  person = Person { user: case.person.user, groups: case.person.groups }
  stamp = Stamp {
    identity: Identity { device: 1, inode: 1 },
    changed: system.FileTime.from_seconds(0),
  }

  folders = case.folders.map(entry => {
    Folder { name: "", parent: entry.parent, permissions: permissions_of(entry.permissions), stamp }
  })

  for (entries, are_files) in [(case.folders, false), (case.files, true)] {
    for entry in entries {
      permissions = permissions_of(entry.permissions)
      reaches = if entry.parent is some(at) { model_enters(folders, at, person) } else { true }
      for right in Right.all {
        is_allowed = if are_files {
          model_file_allows(permissions, person, right)
        } else {
          model_allows(permissions, person, right)
        }

        if has_right(entry.rights, right) != (reaches and is_allowed) { return false }
      }
    }
  }

  true
}

fn main() -> u8 {
  io.save("kernel.py", kernel_py)
  io.save("helpers.py", helpers_py)
  for line in exec.output("python3 kernel.py", timeout: 5m).lines() {
    if not agrees(json.decode<Case>(line)) {
      io.print_error("the model and the kernel disagree on {line}")
      return 1
    }
  }

  0
}
