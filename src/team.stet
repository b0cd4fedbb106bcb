// Decides whether the bits for others can be cleared without the team's noticing.
//
// No account file can say for sure which groups someone isn't in, since a directory service may add
// more. So a change only counts as safe if it's safe whatever other groups a member has.
import ./linux {
  Person, allows, is_for_group, is_for_user, may_enter, may_reach_file, may_reach_folder, uses_acl,
}
import ./permissions { Holder, Permissions }
import ./tree { File, Folder, Tree }

// Stands for anyone who has at least these groups, and who is this user if one is given.
pub data Member { user: u32?, groups: List<u32> }

pub spec fn stands_for(member: Member, person: Person) -> Bool {
  (member.user is none or member.user == person.user)
    and every group in member.groups { person.groups.has(group) }
}

pub spec fn is_on(team: [Member], person: Person) -> Bool {
  any member in team { stands_for(member, person) }
}

// Whether Linux decides for this person without looking at the bits for others.
pub spec fn is_named(permissions: Permissions, person: Person) -> Bool {
  if person.user == 0 or person.user == permissions.user { return true }
  if not uses_acl(permissions) { return person.groups.has(permissions.group) }
  any grant in permissions.acl { is_for_user(grant, person) or is_for_group(grant, person) }
}

spec fn includes(holder: Holder, person: Person) -> Bool {
  match holder {
    :user(user) => person.user == user
    :group(group) => person.groups.has(group)
  }
}

fn has_acl(permissions: Permissions) -> Bool {
  claim result == uses_acl(permissions)

  not permissions.acl.is_empty() and (permissions.mode & 0o070) != 0
}

fn names_holder(target: Permissions, holder: Holder) -> Bool {
  claim every person: Person {
    if result and includes(holder, person) { is_named(target, person) }
  }

  if holder == :user(0) or holder == :user(target.user) { return true }
  if has_acl(target) {
    target.acl.any(grant => grant.holder == holder)
  } else {
    holder == :group(target.group)
  }
}

fn names_member(target: Permissions, member: Member) -> Bool {
  claim every person: Person {
    if result and stands_for(member, person) { is_named(target, person) }
  }

  if member.user is some(user) and names_holder(target, :user(user)) { return true }
  member.groups.any(group => names_holder(target, :group(group)))
}

// Whether the holder is either somebody else, or named by the target.
fn is_settled(holder: Holder, member: Member, target: Permissions) -> Bool {
  claim every person: Person {
    if result and stands_for(member, person) and includes(holder, person) {
      is_named(target, person)
    }
  }

  if holder is :user(user) and member.user is some(own) and user != own { return true }
  names_holder(target, holder)
}

// Whether the member can only get through the gate as someone whom the target names.
fn screens(gate: Permissions, member: Member, target: Permissions) -> Bool {
  claim every person: Person {
    if result and stands_for(member, person) and allows(gate, person, :execute) {
      is_named(target, person)
    }
  }

  if gate.gives_others(:execute) or not is_settled(:user(gate.user), member, target) {
    return false
  }

  if (gate.mode & 0o010) == 0 { return true }
  if not has_acl(gate) { return is_settled(:group(gate.group), member, target) }
  gate.acl.all(grant => (grant.rights & 1) == 0 or is_settled(grant.holder, member, target))
}

// Whether some folder on the way into `folder` screens the member.
fn is_screened(tree: Tree, folder: Size, member: Member, target: Permissions) -> Bool {
  claim every person: Person {
    if result and stands_for(member, person) and may_enter(tree.folders, folder, person) {
      is_named(target, person)
    }
  }

  var at = folder
  loop {
    invariant every person: Person {
      if may_enter(tree.folders, folder, person) { may_enter(tree.folders, at, person) }
    }

    gate = tree.folders[at]
    if gate.is_in_scope and screens(gate.permissions, member, target) { return true }
    at = gate.parent else return false
  }
}

pub fn can_close_folder(tree: Tree, team: [Member], folder: Folder) -> Bool {
  claim if result { folder.is_in_scope }
  claim every person: Person {
    if result and is_on(team, person) and may_reach_folder(tree.folders, folder, person) {
      is_named(folder.permissions, person)
    }
  }

  folder.is_in_scope and team.all(member => {
    names_member(folder.permissions, member)
      or (folder.parent is some(parent) and is_screened(tree, parent, member, folder.permissions))
  })
}

pub fn can_close_file(tree: Tree, team: [Member], file: File) -> Bool {
  claim every person: Person {
    if result and is_on(team, person) and may_reach_file(tree.folders, file, person) {
      is_named(file.permissions, person)
    }
  }

  team.all(member => {
    names_member(file.permissions, member)
      or (not file.has_unseen_names
        and file.names.all(name => is_screened(tree, name.folder, member, file.permissions)))
  })
}
