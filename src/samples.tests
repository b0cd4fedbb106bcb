// Small trees and teams for the tests, both written by hand and generated.
import system
import ./permissions { AclSearch, Grant, Holder, Mode, Permissions }
import ./team { Member }
import ./tree { File, Folder, Identity, Name, Stamp, Tree }

const stamp = Stamp {
  identity: Identity { device: 1, inode: 1 },
  changed: system.FileTime.from_seconds(0),
}

// The team's group. It's one of the few `Id`s, so that generated items are often in it.
pub const comp: u32 = 1

pub fn comp_team() -> List<Member> { [Member { user: none, groups: [comp] }] }

fn without_acl(mode: Mode, user: u32, group: u32) -> Permissions {
  Permissions { mode, user, group, acl_search: :absent }
}

pub fn folder(parent: Size?, mode: Mode, user: u32 = 0, group: u32 = 0) -> Folder {
  Folder { name: "folder", parent, permissions: without_acl(mode, user, group), stamp }
}

// A file with one name in each of these folders.
pub fn file(folders: [Size], mode: Mode, user: u32 = 0, group: u32 = 0) -> File {
  File {
    names: folders.map(at => Name { folder: at, text: "file" }),
    permissions: without_acl(mode, user, group),
    stamp,
    links: folders.size,
  }
}

// These have few values each, so that generated folders and people often share them.
pub type Id = u32 where it <= 2
pub type Digit = u16 where it <= 7
pub type Roll = u8 where it <= 4
pub data DrawnGrant { is_user: Bool, id: Id, rights: Digit }
pub data DrawnAcl { owning_group: Digit, named: List<DrawnGrant> }
pub data Drawn { place: u8, mode: Mode, user: Id, group: Id, acl: DrawnAcl?, scope: Roll }
pub data DrawnFile { own: Drawn, other_places: List<u8>, has_unseen_names: Bool }
pub data DrawnMember { user: Id?, groups: List<Id> }
pub type DrawnTeam = List<DrawnMember> where 1 <= it.size <= 3

// As on a disk, an ACL has an entry for the owning group, and names nobody twice.
pub fn drawn_permissions(drawn: Drawn) -> Permissions {
  var acl = List<Grant>()
  if drawn.acl is some(entries) {
    for named in entries.named {
      holder: Holder = if named.is_user { :user(named.id) } else { :group(named.id) }
      if not acl.any(grant => grant.holder == holder) {
        acl.push(Grant { holder, rights: named.rights })
      }
    }

    acl.push(Grant { holder: :group(drawn.group), rights: entries.owning_group })
  }

  acl_search: AclSearch = if acl.is_empty() { :absent } else { :present }
  Permissions { mode: drawn.mode, user: drawn.user, group: drawn.group, acl, acl_search }
}

// The root is open. Each place picks one of the folders that come before, and about one folder in
// five is out of scope.
pub fn drawn_tree(drawn_folders: [Drawn], drawn_files: [DrawnFile]) -> Tree {
  var folders: List<Folder> = [folder(none, 0o755)]
  for drawn in drawn_folders {
    folders.push(Folder {
      ..folder(drawn.place % folders.size, drawn.mode),
      permissions: drawn_permissions(drawn),
      is_in_scope: drawn.scope != 3,
    })
  }

  files = drawn_files.map(drawn => {
    own = drawn.own
    places: List<Size> =
      drawn.other_places.map(place => place % folders.size) + [own.place % folders.size]
    File {
      ..file(places, own.mode),
      permissions: drawn_permissions(own),
      has_unseen_names: drawn.has_unseen_names,
    }
  })

  Tree { folders, files }
}

pub fn drawn_team(drawn: DrawnTeam) -> List<Member> {
  drawn.map(member => Member { user: member.user, groups: member.groups.map(id => u32(id)) })
}

// Most generated modes are closed to others, which would leave a plan little to do.
pub fn opened(drawn: Drawn, is_open: Bool) -> Drawn {
  if is_open { Drawn { ..drawn, mode: 0o755 } } else { drawn }
}

// Like `drawn_tree`, with a flag beside each folder and file that opens it.
pub fn often_open_tree(folders: [(Drawn, Bool)], files: [(DrawnFile, Bool)]) -> Tree {
  drawn_tree(
    folders.map(((drawn, is_open)) => opened(drawn, is_open)),
    files.map(((drawn, is_open)) => DrawnFile { ..drawn, own: opened(drawn.own, is_open) }),
  )
}
