// The permissions of one file or folder.

pub type Mode = u16 where it <= 0o7777

pub type Holder = user(u32) | group(u32)

// `rights` has the three bits of a mode's digit.
pub data Grant { holder: Holder, rights: u16 }

// Whether an item has any ACL. That includes a file's, and a folder's default one, whose entries
// are never read. It's unknown if the survey didn't look, or couldn't.
pub type AclSearch = absent | present | unknown

// `acl` has a POSIX ACL's entries for named users, the owning group and named groups. The mode has
// the other three: the owner's, the mask in its middle digit, and the one for others. So an ACL
// makes no difference to strangers, but it can let the team in.
pub data Permissions {
  mode: Mode,
  user: u32,
  group: u32,
  acl: List<Grant> = [],
  acl_search: AclSearch = :unknown,
}

// One of the three bits that a mode has for each class of people. To execute a folder is to enter
// it.
pub table Right | bit: u16 {
  read          | 4
  write         | 2
  execute       | 1
}

// Whether the mode gives this right to "others", who aren't the owner or in the group.
pub fn Permissions.gives_others(self, right: Right) -> Bool {
  claim result == match right {
    :read => @mode % 8 >= 4
    :write => @mode % 4 >= 2
    :execute => @mode % 2 == 1
  }

  (@mode & right.bit) != 0
}

// The permissions after `chmod o-rwx`, which is how a plan closes a folder.
pub fn Permissions.closed(self) -> Permissions {
  claim result.mode == @mode - @mode % 8
  claim result.user == @user and result.group == @group and result.acl == @acl

  Permissions { ..self, mode: @mode & 0o7770 }
}

// A file is closed like a folder, except that it keeps its last execute bit. Others still can't
// read it, and root can only run a file that has one.
pub fn Permissions.closed_file(self) -> Permissions {
  claim result.mode / 8 == @mode / 8 and result.mode % 8 <= @mode % 2
  claim (result.mode % 2 == 1) == (@mode % 2 == 1 and @mode / 8 % 2 == 0 and @mode / 64 % 2 == 0)
  claim result.user == @user and result.group == @group and result.acl == @acl

  if (@mode & 0o111) == 0o001 { Permissions { ..self, mode: @mode & 0o7771 } } else { @closed() }
}

pub fn Permissions.octal(self) -> Text { @mode.to_radix(8, 3) }

pub fn Permissions.group_bits(self) -> u16 { @mode / 8 % 8 }

pub fn Permissions.others_bits(self) -> u16 { @mode % 8 }

// The item goes to this group, which gets the bits that others had, and others lose theirs.
pub fn Permissions.regrouped(self, group: u32) -> Permissions {
  claim result.mode / 64 == @mode / 64 and result.mode / 8 % 8 == @mode % 8 and result.mode % 8 == 0
  claim result.user == @user and result.group == group and result.acl == @acl

  Permissions { ..self, mode: @mode / 64 * 64 + @others_bits() * 8, group }
}

expect Permissions { mode: 0o1775, user: 1, group: 2 }.regrouped(3)
  == Permissions { mode: 0o1750, user: 1, group: 3 }
