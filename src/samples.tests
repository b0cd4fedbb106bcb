// Small trees for the tests, both written by hand and generated.
import ./permissions { Mode, Permissions }
import ./tree { File, Folder, Name, Tree }

pub fn folder(parent: Size?, mode: Mode, user: u32 = 0, group: u32 = 0) -> Folder {
  Folder { name: "folder", parent, permissions: Permissions { mode, user, group } }
}

// A file with one name in each of these folders.
pub fn file(folders: [Size], mode: Mode, user: u32 = 0, group: u32 = 0) -> File {
  File {
    names: folders.map(at => Name { folder: at, text: "file" }),
    permissions: Permissions { mode, user, group },
  }
}

// These have few values each, so that generated folders and people often share them.
pub type Id = u32 where it <= 2
pub data Drawn { place: u8, mode: Mode, user: Id, group: Id }
pub data DrawnFile { own: Drawn, other_places: List<u8>, has_unseen_names: Bool }

// The root is open. Each place picks one of the folders that come before.
pub fn drawn_tree(drawn_folders: [Drawn], drawn_files: [DrawnFile]) -> Tree {
  var folders: List<Folder> = [folder(none, 0o755)]
  for drawn in drawn_folders {
    folders.push(folder(drawn.place % folders.size, drawn.mode, drawn.user, drawn.group))
  }

  files = drawn_files.map(drawn => {
    own = drawn.own
    places: List<Size> =
      drawn.other_places.map(place => place % folders.size) + [own.place % folders.size]
    File { ..file(places, own.mode, own.user, own.group), has_unseen_names: drawn.has_unseen_names }
  })

  Tree { folders, files }
}
