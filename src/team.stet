// Decides whether the bits for others can be cleared without the team's noticing.
//
// No account file can say for sure which groups someone isn't in, since a directory service may add
// more. So a change only counts as safe if it's safe whatever other groups a member has.
import ./linux { Person, allows, file_allows, is_named, may_pass, may_reach_file, uses_acl }
import ./permissions { Holder, Permissions, Right }
import ./tree { File, Folder, Tree }

// Stands for anyone who has at least these groups, and who is this user if one is given.
pub data Member { user: u32?, groups: List<u32> }

pub spec fn stands_for(member: Member, person: Person) -> Bool {
  (member.user is none or member.user == person.user)
    and every group in member.groups { person.groups.has(group) }
}

pub spec fn is_on(team: [Member], person: Person) -> Bool {
  any member in team { stands_for(member, person) }
}

spec fn includes(holder: Holder, person: Person) -> Bool {
  match holder {
    :user(user) => person.user == user
    :group(group) => person.groups.has(group)
  }
}

fn has_acl(permissions: Permissions) -> Bool {
  claim result == uses_acl(permissions)

  not permissions.acl.is_empty() and (permissions.mode & 0o070) != 0
}

spec fn is_none_of(holders: [Holder], person: Person) -> Bool {
  every holder in holders { not includes(holder, person) }
}

// Adds everyone whom the permissions name.
fn add_named(edit holders: List<Holder>, permissions: Permissions) {
  claim every person: Person {
    if is_none_of(old holders, person) and not is_named(permissions, person) {
      is_none_of(holders, person)
    }
  }

  holders.push_unique(:user(permissions.user))
  if has_acl(permissions) {
    for grant in permissions.acl { holders.push_unique(grant.holder) }
  } else {
    holders.push_unique(:group(permissions.group))
  }
}

fn is_among(holders: [Holder], member: Member) -> Bool {
  claim every person: Person {
    if result and stands_for(member, person) { not is_none_of(holders, person) }
  }

  if member.user is some(user) and holders.has(:user(user)) { return true }
  member.groups.any(group => holders.has(:group(group)))
}

// Whether the member might be this holder, given that they're none of `ruled_out`.
fn might_be(holder: Holder, member: Member, ruled_out: [Holder]) -> Bool {
  claim every person: Person {
    if stands_for(member, person) and is_none_of(ruled_out, person) and includes(holder, person) {
      result
    }
  }

  if holder is :user(user) and member.user is some(own) and user != own { return false }
  not ruled_out.has(holder)
}

// Whether the member might enter the gate as its owner, by its group or by its ACL.
fn might_enter_by_name(gate: Permissions, member: Member, ruled_out: [Holder]) -> Bool {
  claim every person: Person {
    if stands_for(member, person)
        and is_none_of(ruled_out, person)
        and person.user != 0
        and is_named(gate, person)
        and allows(gate, person, :execute) {
      result
    }
  }

  if (gate.mode & 0o100) != 0 and might_be(:user(gate.user), member, ruled_out) { return true }
  if (gate.mode & 0o010) == 0 { return false }
  if not has_acl(gate) { return might_be(:group(gate.group), member, ruled_out) }
  gate.acl.any(grant => (grant.rights & 1) != 0 and might_be(grant.holder, member, ruled_out))
}

// Whether the member might come to the target through `folder`, and be one of the others there.
// It supposes that they do, and climbs the route in search of a contradiction. With no folder, the
// route isn't known.
fn might_rely_on_others(tree: Tree, folder: Size?, member: Member, target: Permissions) -> Bool {
  claim every person: Person {
    if stands_for(member, person)
        and not is_named(target, person)
        and may_pass(tree.folders, folder, person) {
      result
    }
  }

  var ruled_out: List<Holder> = [:user(0)], next = folder
  add_named(edit ruled_out, target)
  loop {
    invariant every person: Person {
      if stands_for(member, person)
          and not is_named(target, person)
          and may_pass(tree.folders, folder, person) {
        is_none_of(ruled_out, person) and may_pass(tree.folders, next, person)
      }
    }

    if is_among(ruled_out, member) { return false }
    gate = tree.folders[next else return true]
    if gate.is_in_scope and not might_enter_by_name(gate.permissions, member, ruled_out) {
      if gate.is_barrier() { return false }

      // They came through as one of the others here too.
      add_named(edit ruled_out, gate.permissions)
    }

    next = gate.parent
  }
}

// Whether nobody on the team who can get to the folder would be one of the others, if it had these
// permissions.
pub fn names_team_at_folder(
  tree: Tree,
  team: [Member],
  folder: Folder,
  permissions: Permissions,
) -> Bool {
  claim every person: Person {
    if result and is_on(team, person) and may_pass(tree.folders, folder.parent, person) {
      is_named(permissions, person)
    }
  }

  not team.any(member => might_rely_on_others(tree, folder.parent, member, permissions))
}

// The same for a file, by any of its routes.
pub fn names_team_at_file(
  tree: Tree,
  team: [Member],
  file: File,
  permissions: Permissions,
) -> Bool {
  claim every person: Person {
    if result and is_on(team, person) and may_reach_file(tree.folders, file, person) {
      is_named(permissions, person)
    }
  }

  not team.any(member => {
    if file.has_unseen_names { return might_rely_on_others(tree, none, member, permissions) }
    file.names.any(name => might_rely_on_others(tree, name.folder, member, permissions))
  })
}

pub fn can_close_folder(tree: Tree, team: [Member], folder: Folder) -> Bool {
  claim if result { folder.is_in_scope }
  claim every person: Person {
    if result and is_on(team, person) and may_pass(tree.folders, folder.parent, person) {
      is_named(folder.permissions, person)
    }
  }

  folder.is_in_scope and names_team_at_folder(tree, team, folder, folder.permissions)
}

pub fn can_close_file(tree: Tree, team: [Member], file: File) -> Bool {
  claim every person: Person {
    if result and is_on(team, person) and may_reach_file(tree.folders, file, person) {
      is_named(file.permissions, person)
    }
  }

  claim every person: Person, right: Right {
    if result and is_on(team, person) and may_reach_file(tree.folders, file, person) {
      file_allows(file.permissions.closed_file(), person, right)
        == file_allows(file.permissions, person, right)
    }
  }

  names_team_at_file(tree, team, file, file.permissions)
}
