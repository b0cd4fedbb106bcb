// The permissions of one file or folder.

pub type Mode = u16 where it <= 0o7777

pub data Permissions { mode: Mode, user: u32, group: u32 }

// One of the three bits that a mode has for each class of people. To execute a folder is to enter
// it.
pub table Right | bit: u16 {
  read          | 4
  write         | 2
  execute       | 1
}

// Whether the mode gives this right to "others", who aren't the owner or in the group.
pub fn Permissions.gives_others(self, right: Right) -> Bool {
  claim result == match right {
    :read => @mode % 8 >= 4
    :write => @mode % 4 >= 2
    :execute => @mode % 2 == 1
  }

  (@mode & right.bit) != 0
}
