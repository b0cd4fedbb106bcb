import ./samples { folder }

test "clears only the bits for others, and only where it's asked to" {
  folders: List<Folder> = [folder(none, 0o2775, 1, 50), folder(0, 0o2775, 1, 50)]
  changes = Changes { folders: Set.of([1]), files: Set() }
  after = tightened(Tree { folders, files: [] }, [Member { user: none, groups: [50] }], changes)
  expect after.folders.map(folder => folder.permissions.mode) == [0o2775, 0o2770]
}
