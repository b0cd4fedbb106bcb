// Decides whether an item can be given to the team's group, which takes the place of "others".
import ./linux { Person, allows, file_allows, is_named, may_pass, may_reach_file }
import ./permissions { Permissions, Right }
import ./team { Member, is_on, names_team_at_file, names_team_at_folder }
import ./tree { File, Folder, Tree }

// The word of whoever runs the survey that this user is the only one in this group.
pub data Private { user: u32, group: u32 }

// `user` is none for a name that's in a group's list, but not in /etc/passwd.
pub data Account { name: Text, user: u32? }

// What --regroup and --private allow. `known` has whoever the account files or --private put in
// each group.
pub data Regrouping {
  group: u32,
  private: List<Private> = [],
  known: Map<u32, List<Account>> = Map(),
}

// Returns the names of those who are known to be in the group besides its user.
pub fn Regrouping.others_in(self, said: Private) -> List<Text> {
  accounts = @known.get(said.group) else return []
  Set.of(accounts.filter(account => account.user != said.user).map(account => account.name)).keys()
}

// Whether what was said by --private is true of this person.
pub spec fn is_as_said(regrouping: Regrouping?, person: Person) -> Bool {
  given = regrouping else return true
  every said in given.private {
    person.user == said.user or not person.groups.has(said.group)
  }
}

// Why an item can't be regrouped.
pub type Obstacle =
  | out_of_scope
  | setgid
  | setuid
  | acl
  | unknown_acl
  | others_have_more
  | team_outside_group
  | last_execute_bit
  | needs_private(Private)

// What has to be so of any item that's regrouped, wherever it is.
pub spec fn is_fit(permissions: Permissions, regrouping: Regrouping) -> Bool {
  mode = permissions.mode
  is_private = any said in regrouping.private {
    said.user == permissions.user and said.group == permissions.group
  }

  mode < 0o2000
    and permissions.acl.size == 0
    and permissions.acl_search is :absent
    and (mode / 8 % 8 == mode % 8 or is_private)
    and (mode % 8 < 4 or mode / 8 % 8 >= 4)
    and (mode % 4 < 2 or mode / 8 % 4 >= 2)
    and (mode % 2 < 1 or mode / 8 % 2 >= 1)
}

fn own_obstacle(permissions: Permissions) -> Obstacle? {
  if (permissions.mode & 0o2000) != 0 { return :setgid }
  if (permissions.mode & 0o4000) != 0 { return :setuid }
  if permissions.acl_search is :present or not permissions.acl.is_empty() { return :acl }
  if permissions.acl_search is :unknown { return :unknown_acl }
  if (permissions.others_bits() & ~permissions.group_bits()) != 0 { return :others_have_more }
  none
}

// This is always asked last, so that the option is only suggested if it would be enough.
fn Regrouping.lacking_private(self, permissions: Permissions) -> Obstacle? {
  needed = Private { user: permissions.user, group: permissions.group }
  if permissions.group_bits() == permissions.others_bits() or @private.has(needed) { return none }
  :needs_private(needed)
}

// Returns none if the folder can be regrouped.
pub fn Regrouping.folder_obstacle(self, tree: Tree, team: [Member], folder: Folder) -> Obstacle? {
  claim if result is none { folder.is_in_scope and is_fit(folder.permissions, self) }
  claim every person: Person, right: Right {
    if result is none
        and is_on(team, person)
        and is_as_said(self, person)
        and may_pass(tree.folders, folder.parent, person) {
      allows(folder.permissions.regrouped(@group), person, right)
        == allows(folder.permissions, person, right)
    }
  }

  if not folder.is_in_scope { return :out_of_scope }
  if own_obstacle(folder.permissions) is some(obstacle) { return obstacle }
  after = folder.permissions.regrouped(@group)
  if not names_team_at_folder(tree, team, folder, after) { return :team_outside_group }
  @lacking_private(folder.permissions)
}

// Returns none if the file can be regrouped.
pub fn Regrouping.file_obstacle(self, tree: Tree, team: [Member], file: File) -> Obstacle? {
  claim if result is none {
    is_fit(file.permissions, self) and (file.permissions.mode & 0o111) != 0o010
  }

  claim every person: Person, right: Right {
    if result is none
        and is_on(team, person)
        and is_as_said(self, person)
        and may_reach_file(tree.folders, file, person) {
      file_allows(file.permissions.regrouped(@group), person, right)
        == file_allows(file.permissions, person, right)
    }
  }

  if own_obstacle(file.permissions) is some(obstacle) { return obstacle }
  after = file.permissions.regrouped(@group)
  if not names_team_at_file(tree, team, file, after) { return :team_outside_group }

  // Root may be on the team, and can only run a file that has an execute bit.
  if (file.permissions.mode & 0o111) == 0o010 { return :last_execute_bit }
  @lacking_private(file.permissions)
}

// Before it closes an item, the script cuts the group's bits down to those of others, and then
// changes the group. Wherever it stops, nobody has gained a right, and if --private is true, nobody
// has lost one.
pub proof fn halfway_is_safe(
  before: Permissions,
  halfway: Permissions,
  regrouping: Regrouping,
  person: Person,
  right: Right,
) {
  require is_fit(before, regrouping)
  require halfway.user == before.user, halfway.acl == before.acl
  require halfway.mode == before.mode / 64 * 64 + before.mode % 8 * 8 + before.mode % 8
  claim if allows(halfway, person, right) { allows(before, person, right) }
  claim if file_allows(halfway, person, right) { file_allows(before, person, right) }
  claim if is_as_said(regrouping, person) {
    allows(halfway, person, right) == allows(before, person, right)
  }

  // `file_obstacle` rules out a file whose only execute bit is its group's.
  claim if is_as_said(regrouping, person) and (before.mode & 0o111) != 0o010 {
    file_allows(halfway, person, right) == file_allows(before, person, right)
  }
}
