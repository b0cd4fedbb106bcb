// Small trees for the tests, both written by hand and generated.
import ./permissions { Mode, Permissions }
import ./tree { File, Folder, Name, Tree }

pub fn folder(parent: Size?, mode: Mode, user: u32 = 0, group: u32 = 0) -> Folder {
  Folder { name: "folder", parent, permissions: Permissions { mode, user, group } }
}

// A file with one name in each of these folders.
pub fn file(folders: [Size], mode: Mode, user: u32 = 0, group: u32 = 0) -> File {
  File {
    names: folders.map(at => Name { folder: at, text: "file" }),
    permissions: Permissions { mode, user, group },
  }
}
