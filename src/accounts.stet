// Turns the names on the command line into members of the team, by /etc/group and /etc/passwd.
import io
import ./quoting { quoted }
import ./team { Member }

pub type UnknownName = group(Text) | user(Text)

pub UnknownName is Shown {
  fn text(self) -> Text {
    match self {
      :group(name) => "no group {quoted(name)} is in /etc/group, so give its number"
      :user(name) => "no user {quoted(name)} is in /etc/passwd, so give their number"
    }
  }
}

data Group { name: Text, id: u32, members: List<Text> }
data User { name: Text, id: u32, group: u32 }

pub fn read_team(group_names: [Text], user_names: [Text]) -> List<Member> {
  if group_names.is_empty() and user_names.is_empty() { return [] }

  groups = read_if_present("/etc/group").lines().filter_map(parse_group)
  users = read_if_present("/etc/passwd").lines().filter_map(parse_user)
  group_names.map(name => anyone_in(name, groups))
    + user_names.map(name => person(name, users, groups))
}

// A full name in another encoding mustn't spoil the file.
fn read_if_present(path: Path) -> Text {
  io.read(path).utf8_lossy() catch io.Error { reason: :missing, .. } { "" }
}

// 0xffff_ffff stands for no id in Linux's calls.
fn parse_id(text: Str) -> u32? {
  id = try u32.of(try text.to_u64())
  if id == 0xffff_ffff { none } else { id }
}

// Like the C library, these pass over a line that isn't an entry, such as a comment or NIS's "+".
fn parse_group(line: Str) -> Group? {
  [name, _, id, members] = line.split(':').list() else return none
  if name.trim_start().starts_with("#") { return none }
  Group { name, id: try parse_id(id), members: members.split(',').map(member => Text(member)) }
}

fn parse_user(line: Str) -> User? {
  [name, _, id, group, ..] = line.split(':').list() else return none
  if name.trim_start().starts_with("#") { return none }
  User { name, id: try parse_id(id), group: try parse_id(group) }
}

// As for chown, a name comes before a number.
fn anyone_in(name: Str, groups: [Group]) -> Member {
  id = groups.first_where(group => group.name == name)?.id
    else parse_id(name)
    else fail UnknownName.group(name)
  Member { user: none, groups: [id] }
}

fn person(name: Str, users: [User], groups: [Group]) -> Member {
  number = parse_id(name)
  listed =
    users.first_where(user => user.name == name) else users.first_where(user => user.id == number)
  user = listed else return Member { user: number else fail UnknownName.user(name), groups: [] }
  joined = groups.filter(group => group.members.has(user.name))
  Member { user: user.id, groups: joined.map(group => group.id) + [user.group] }
}
