import system { FakeDisk }
import unix { Entry, FileControl, FileInfo }

fn disk_with(paths: [Str]) -> FakeDisk {
  var disk = FakeDisk.new()
  for path in paths { disk.files[path] = [] }
  disk
}

with Fs, Disk, FileInfo, FileControl = disk_with(["hr/pay/a/one", "hr/pay/b/two", "hr/pay/three"])

fn paths_of_files(found: Scan) -> List<List<Text>> {
  found.tree.files.map(file => file.names.map(name => found.tree.name_path(name)))
}

test "reads the folders above the tree, and those in it" {
  file_details.chmod("hr", 0o2750)
  found = scan("hr/pay")
  expect List.filled_by(found.tree.folders.size, at => found.tree.folder_path(at))
    == ["/", "/here", "/here/hr", "/here/hr/pay", "/here/hr/pay/a", "/here/hr/pay/b"]
  expect found.top == 3 and found.gaps.is_empty()
  expect found.tree.folders[2].permissions.mode == 0o2750
  expect paths_of_files(found)
    == [["/here/hr/pay/a/one"], ["/here/hr/pay/b/two"], ["/here/hr/pay/three"]]
}

test "the root of the file system can be the top" {
  found = scan("/")
  expect found.top == 0 and paths_of_files(found).has(["/here/hr/pay/three"])
}

test "a top that's named through a symbolic link has the folders above its real place" {
  file_details.make_symlink("hr/pay", "shortcut")
  found = scan("shortcut")
  expect found.tree.folder_path(found.top) == "/here/hr/pay"
}

test "hard links are routes, and symbolic links and pipes are not" {
  file_details.make_hard_link("hr/pay/a/one", "hr/pay/b/again")
  file_details.make_hard_link("hr/pay/three", "outside")
  file_details.make_symlink("/here/hr/pay/b", "hr/pay/a/link")
  file_details.make_pipe("hr/pay/pipe", 0o644)
  found = scan("hr/pay")
  expect paths_of_files(found)[0] == ["/here/hr/pay/a/one", "/here/hr/pay/b/again"]
  expect found.tree.files.map(file => file.has_unseen_names) == [false, false, true]
}

test "what can't be listed or entered is a gap, and the rest is still read" {
  file_details.make_hard_link("hr/pay/three", "hr/pay/a/hidden")
  file_details.chmod("hr/pay/a", 0o300)
  file_details.chmod("hr/pay/b", 0o600)
  found = scan("hr/pay")
  expect found.gaps == [
    Gap { path: "/here/hr/pay/a", reason: :failed(:denied) },
    Gap { path: "/here/hr/pay/b/two", reason: :failed(:denied) },
  ]
  expect paths_of_files(found) == [["/here/hr/pay/three"]] and found.tree.files[0].has_unseen_names
}

test "a file that can't be read is still surveyed" {
  file_details.chmod("hr/pay/three", 0o000)
  found = scan("hr/pay")
  expect found.gaps.is_empty() and found.tree.files[2].permissions.mode == 0
}

// The fake disk can't store an ACL, so these tests give the answers.
test "reads the ACLs of the top and the folders in it" {
  lets_group_50_in: List<u8> = [2, 0, 0, 0, 8, 0, 5, 0, 50, 0, 0, 0]
  FileInfo.get_attribute.answer_next(:ok(lets_group_50_in))
  FileInfo.get_attribute.answer_next(:failed(:missing))
  FileInfo.get_attribute.answer_next(:ok(lets_group_50_in))
  folders = scan("hr/pay").tree.folders[3..]
  expect folders.map(folder => folder.permissions.acl.has(Grant { holder: :group(50), rights: 5 }))
    == [true, false, true]
}

test "a folder whose ACL can't be read is a gap" {
  FileInfo.get_attribute.answer_next(:failed(:unsupported))
  FileInfo.get_attribute.answer_next(each(:failed(:other), :ok([1, 2, 3])))
  expect scan("hr/pay").gaps.map(gap => gap.path) == ["/here/hr/pay/a"]
}

test "a folder whose listing fails is a gap" {
  FileInfo.read_folder.answer_next(:ok([Entry { name: "a", kind: :folder }]))

  // The walk tries both ways to list a subfolder.
  FileInfo.read_names.answer_next(:failed(:other))
  FileInfo.read_folder.answer_next(:failed(:other))
  expect scan("hr/pay").gaps == [Gap { path: "/here/hr/pay/a", reason: :failed(:other) }]
}

test "a file that has gone since it was listed is left out, and one that's now a folder is a gap" {
  FileInfo.read_folder.answer_next(:ok([
    Entry { name: "gone", kind: :file },
    Entry { name: "a", kind: :file },
  ]))
  found = scan("hr/pay")
  expect found.tree.files.is_empty()
    and found.gaps == [Gap { path: "/here/hr/pay/a", reason: :failed(:changed) }]
}

test "the top has to be a folder" {
  expect scan("nowhere") fails io.Error { reason: :missing, .. }
  expect scan("hr/pay/three") fails io.Error { reason: :not_folder, .. }
}

test "a top whose listing fails is an error, and not an empty tree" {
  FileInfo.read_folder.answer_next(:failed(:other))
  expect scan("hr/pay") fails io.Error { reason: :other, .. }
}

test "whatever fails, a scan that reports no gap has read the whole tree" {
  file_details.make_hard_link("hr/pay/a/one", "hr/pay/b/again")
  whole = scan("hr/pay")
  simulate(() => {
    found = scan("hr/pay") catch _ { return }
    expect found.tree == whole.tree or not found.gaps.is_empty()
  })
}

test "whatever fails, a link out of the tree leaves a gap" {
  file_details.make_symlink("..", "hr/pay/up")
  simulate(() => {
    found = scan("hr/pay") catch _ { return }
    expect not found.gaps.is_empty()
  })
}

test "no link leads out of the root of the file system" {
  file_details.make_symlink(each("/", "/here/hr"), "hr/pay/link")
  expect scan("/").gaps.is_empty()
}
