// Turns the names on the command line into users and groups, by /etc/group and /etc/passwd.
import io
import ./quoting { quoted }
import ./regrouping { Account, Private, Regrouping }
import ./team { Member }

pub type UnknownName = group(Text) | user(Text)

pub UnknownName is Shown {
  fn text(self) -> Text {
    match self {
      :group(name) => "no group {quoted(name)} is in /etc/group, so give its number"
      :user(name) => "no user {quoted(name)} is in /etc/passwd, so give their number"
    }
  }
}

pub type Refusal =
  | not_a_team(group: Text)
  | without_regroup(private: Text)
  | malformed(private: Text)
  | not_alone(private: Text, others: List<Text>)

pub Refusal is Shown {
  fn text(self) -> Text {
    match self {
      :not_a_team(group) => "--regroup {quoted(group)} isn't one of the --team groups"
      :without_regroup(private) => "--private {quoted(private)} needs --regroup"
      :malformed(private) => "--private {quoted(private)} isn't of the form USER:GROUP"
      :not_alone(private, others) => "--private {quoted(private)} isn't true, as that group also has {others.map(name => "user {quoted(name)}").join(", ")}"
    }
  }
}

data Group { name: Text, id: u32, members: List<Text> }
data User { name: Text, id: u32, group: u32 }

pub fn read_team(group_names: [Text], user_names: [Text]) -> List<Member> {
  if group_names.is_empty() and user_names.is_empty() { return [] }

  groups = read_groups()
  users = read_users()
  group_names.map(name => Member { user: none, groups: [group_id(name, groups)] })
    + user_names.map(name => person(name, users, groups))
}

// The arguments are the values of --regroup, --team and --private.
pub fn read_regrouping(group_name: Text?, team_names: [Text], pairs: [Text]) -> Regrouping? {
  claim if succeeds { (result is none) == (group_name is none) }

  name = group_name else fail Refusal.without_regroup(try pairs.first())

  groups = read_groups()
  users = read_users()
  group = group_id(name, groups)
  if not team_names.any(each => group_id(each, groups) == group) { fail Refusal.not_a_team(name) }

  var regrouping = Regrouping { group, known: accounts_by_group(users, groups) }
  for pair in pairs {
    [user_name, own_group] = pair.split(':').list() else fail Refusal.malformed(pair)
    if user_name.is_empty() or own_group.is_empty() { fail Refusal.malformed(pair) }
    said = Private { user: user_id(user_name, users), group: group_id(own_group, groups) }
    others = regrouping.others_in(said)
    if not others.is_empty() { fail Refusal.not_alone(pair, others) }

    regrouping.private.push(said)
    regrouping.known.get_or_insert(said.group, [])
      .push(Account { name: user_name, user: said.user })
  }

  regrouping
}

// Several lines may share a name or a number, and all of them count.
fn accounts_by_group(users: [User], groups: [Group]) -> Map<u32, List<Account>> {
  var known = Map<u32, List<Account>>(), by_name = Map<Text, List<Account>>()
  for user in users {
    account = Account { name: user.name, user: user.id }
    known.get_or_insert(user.group, []).push(account)
    by_name.get_or_insert(user.name, []).push(account)
  }

  for group in groups {
    for member in group.members.filter(member => not member.is_blank()) {
      name = member.trim()
      accounts = by_name.get_or_insert(name, [Account { name, user: none }])
      known.get_or_insert(group.id, []).extend(accounts)
    }
  }

  known
}

fn read_groups() -> List<Group> {
  read_if_present("/etc/group").lines().filter_map(parse_group)
}

fn read_users() -> List<User> {
  read_if_present("/etc/passwd").lines().filter_map(parse_user)
}

// A full name in another encoding mustn't spoil the file.
fn read_if_present(path: Path) -> Text {
  io.read(path).utf8_lossy() catch io.Error { reason: :missing, .. } { "" }
}

// 0xffff_ffff stands for no id in Linux's calls.
fn parse_id(text: Str) -> u32? {
  id = try u32.of(try text.to_u64())
  if id == 0xffff_ffff { none } else { id }
}

// Like the C library, these pass over a line that isn't an entry, such as a comment or NIS's "+".
fn parse_group(line: Str) -> Group? {
  [name, _, id, members] = line.split(':').list() else return none
  if name.trim_start().starts_with("#") { return none }
  Group { name, id: try parse_id(id), members: members.split(',').map(member => Text(member)) }
}

fn parse_user(line: Str) -> User? {
  [name, _, id, group, ..] = line.split(':').list() else return none
  if name.trim_start().starts_with("#") { return none }
  User { name, id: try parse_id(id), group: try parse_id(group) }
}

// As for chown, a name comes before a number.
fn group_id(name: Str, groups: [Group]) -> u32 {
  groups.first_where(group => group.name == name)?.id
    else parse_id(name)
    else fail UnknownName.group(name)
}

fn user_id(name: Str, users: [User]) -> u32 {
  users.first_where(user => user.name == name)?.id
    else parse_id(name)
    else fail UnknownName.user(name)
}

fn person(name: Str, users: [User], groups: [Group]) -> Member {
  number = parse_id(name)
  listed =
    users.first_where(user => user.name == name) else users.first_where(user => user.id == number)
  user = listed else return Member { user: number else fail UnknownName.user(name), groups: [] }
  joined = groups.filter(group => group.members.has(user.name))
  Member { user: user.id, groups: joined.map(group => group.id) + [user.group] }
}
