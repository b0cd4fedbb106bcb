import ./samples { folder }

test "clears only the bits for others, and only where it's asked to" {
  folders: List<Folder> = [folder(none, 0o2775, 1, 50), folder(0, 0o2775, 1, 50)]
  changes = Changes { folders: Map.of_pairs([(1, :close)]), files: Map() }
  after =
    tightened(Tree { folders, files: [] }, [Member { user: none, groups: [50] }], none, changes)
  expect after.folders.map(folder => folder.permissions.mode) == [0o2775, 0o2770]
}
