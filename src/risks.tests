import ./protection { protections }
import ./samples { Drawn, DrawnFile, drawn_tree, file, folder }

test "a file counts once for each folder that alone protects one of its routes" {
  folders = [
    folder(none, 0o755),
    folder(0, 0o750),
    folder(0, 0o750),
    folder(2, 0o750),
    folder(2, 0o755),
  ]
  files = [
    file([1, 2], 0o644),
    file([2, 4], 0o644),
    file([3], 0o644),     // This has two closed folders.
    file([1], 0o640),     // This has its own mode too.
    file([0, 1], 0o644),  // This is exposed already.
  ]
  expect ranked(Tree { folders, files })
    == [Risk { folder: 2, files: 2 }, Risk { folder: 1, files: 1 }]
}

test "matches opening each folder and counting again" (folders: [Drawn], files: [DrawnFile]) {
  tree = drawn_tree(folders, files)
  exposed = protections(tree).count(each => each.found() == 0)
  for at, count in exposure_counts(tree) {
    var opened = copy tree.folders
    opened[at].permissions.mode |= 0o007
    after = protections(Tree { ..tree, folders: opened })
    expect count == after.count(each => each.found() == 0) - exposed
  }
}
