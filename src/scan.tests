import file_details
import io
import system { FakeDisk }
import unix { Entry, FileControl, FileInfo }
import ./permissions { AclSearch, Grant }

const root_mount = "1 1 8:1 / / rw - ext4 /dev/sda1 rw\n"

fn disk_with(paths: [Str]) -> FakeDisk {
  var disk = FakeDisk.new()
  for path in paths { disk.files[path] = [] }
  disk.files["/proc/self/mountinfo"] = copy root_mount.bytes
  disk
}

with Fs, Disk, FileInfo, FileControl = disk_with(["hr/pay/a/one", "hr/pay/b/two", "hr/pay/three"])

fn paths_of_files(found: Scan) -> List<List<Text>> {
  found.tree.files.map(file => file.names.map(name => found.tree.name_path(name)))
}

test "reads the folders above the tree, and those in it" {
  file_details.chmod("hr", 0o2750)
  found = scan(["hr/pay"])
  expect List.filled_by(found.tree.folders.size, at => found.tree.folder_path(at))
    == ["/", "/here", "/here/hr", "/here/hr/pay", "/here/hr/pay/a", "/here/hr/pay/b"]
  expect found.tops == [3] and found.gaps.is_empty()
  expect found.tree.folders[2].permissions.mode == 0o2750
  expect paths_of_files(found)
    == [["/here/hr/pay/a/one"], ["/here/hr/pay/b/two"], ["/here/hr/pay/three"]]
}

test "the root of the file system can be the top" {
  found = scan(["/"])
  expect found.tops == [0] and paths_of_files(found).has(["/here/hr/pay/three"])
}

test "a top that's named through a symbolic link has the folders above its real place" {
  file_details.make_symlink("hr/pay", "shortcut")
  found = scan(["shortcut"])
  expect found.tree.folder_path(found.tops[0]) == "/here/hr/pay"
}

test "hard links are routes, and symbolic links and pipes are not" {
  file_details.make_hard_link("hr/pay/a/one", "hr/pay/b/again")
  file_details.make_hard_link("hr/pay/three", "outside")
  file_details.make_symlink("/here/hr/pay/b", "hr/pay/a/link")
  file_details.make_pipe("hr/pay/pipe", 0o644)
  found = scan(["hr/pay"])
  expect paths_of_files(found)[0] == ["/here/hr/pay/a/one", "/here/hr/pay/b/again"]
  expect found.tree.files.map(file => file.has_unseen_names) == [false, false, true]
}

test "what can't be listed or entered is a gap, and the rest is still read" {
  file_details.make_hard_link("hr/pay/three", "hr/pay/a/hidden")
  file_details.chmod("hr/pay/a", 0o300)
  file_details.chmod("hr/pay/b", 0o600)
  found = scan(["hr/pay"])
  expect found.gaps == [
    Gap { path: "/here/hr/pay/a", reason: :failed(:denied) },
    Gap { path: "/here/hr/pay/b/two", reason: :failed(:denied) },
  ]
  expect paths_of_files(found) == [["/here/hr/pay/three"]] and found.tree.files[0].has_unseen_names
}

test "a file that can't be read is still surveyed" {
  file_details.chmod("hr/pay/three", 0o000)
  found = scan(["hr/pay"])
  expect found.gaps.is_empty() and found.tree.files[2].permissions.mode == 0
}

// The fake disk can't store an ACL, so these tests give the answers.
test "reads the ACLs of the top and the folders in it" {
  lets_group_50_in: List<u8> = [2, 0, 0, 0, 8, 0, 5, 0, 50, 0, 0, 0]
  FileInfo.get_attribute.answer_next(:ok(lets_group_50_in))
  FileInfo.get_attribute.answer_next(:failed(:missing))
  FileInfo.get_attribute.answer_next(:ok(lets_group_50_in))
  folders = scan(["hr/pay"]).tree.folders[3..]
  expect folders.map(folder => folder.permissions.acl.has(Grant { holder: :group(50), rights: 5 }))
    == [true, false, true]
}

test "a folder whose ACL can't be read is a gap" {
  FileInfo.get_attribute.answer_next(:failed(:unsupported))
  FileInfo.get_attribute.answer_next(each(:failed(:other), :ok([1, 2, 3])))
  expect scan(["hr/pay"]).gaps.map(gap => gap.path) == ["/here/hr/pay/a"]
}

test "a file's ACL is only looked for on request" {
  expect scan(["hr/pay/a"]).tree.files[0].permissions.acl_search is :unknown
  expect FileInfo.get_attribute.calls.size == 1  // That's for the folder.
}

test "tells whether a folder has a default ACL, and whether a file has an ACL" {
  (answer, expected): (FileInfo.get_attribute, AclSearch) = each(
    (:ok([2, 0, 0, 0]), :present),
    (:failed(:missing), :absent),
    (:failed(:unsupported), :absent),
    (:failed(:other), :unknown),
  )
  FileInfo.get_attribute.answer_next(:failed(:missing))
  for _ in 0..2 { FileInfo.get_attribute.answer_next(answer) }
  found = scan(["hr/pay/a"], seeks_acls: true)
  expect FileInfo.get_attribute.calls.map(call => Text(call.args.name))
    == ["system.posix_acl_access", "system.posix_acl_default", "system.posix_acl_access"]
  expect found.tree.folders[found.tops[0]].permissions.acl_search == expected
  expect found.tree.files[0].permissions.acl_search == expected and found.gaps.is_empty()
}

test "a file that can't be opened may have an ACL, and is no gap" {
  file_details.chmod("hr/pay/three", 0o044)
  found = scan(["hr/pay"], seeks_acls: true)
  expect found.gaps.is_empty()
  expect found.tree.files.map(file => file.permissions.acl_search) == [:absent, :absent, :unknown]
}

// The scan lists the top for itself, and then its walk does.
fn list_top_as(entries: [Entry]) {
  Fs.list.answer_next(:ok(entries.map(entry => entry.text())))
  FileInfo.read_folder.answer_next(:ok(entries))
}

test "a folder whose listing fails is a gap" {
  list_top_as([Entry { name: "a", kind: :folder }])

  if each(false, true) {
    Fs.list.answer_next(:failed(:other))
  } else {
    // The walk tries both ways to list a subfolder.
    FileInfo.read_names.answer_next(:failed(:other))
    FileInfo.read_folder.answer_next(:failed(:other))
  }

  expect scan(["hr/pay"]).gaps == [Gap { path: "/here/hr/pay/a", reason: :failed(:other) }]
}

test "a file that has gone since it was listed is a gap, and so is one that's now a folder" {
  list_top_as([Entry { name: "gone", kind: :file }, Entry { name: "a", kind: :file }])
  found = scan(["hr/pay"])
  expect found.tree.files.is_empty()
    and found.gaps == [
      Gap { path: "/here/hr/pay/a", reason: :failed(:changed) },
      Gap { path: "/here/hr/pay/gone", reason: :failed(:missing) },
    ]
}

test "a folder that's listed but can't be found is a gap" {
  list_top_as([Entry { name: "gone", kind: each(:folder, :unknown) }])
  expect scan(["hr/pay"]).gaps == [Gap { path: "/here/hr/pay/gone", reason: :failed(:missing) }]
}

test "the top has to be a folder" {
  expect scan(["nowhere"]) fails io.Error { reason: :missing, .. }
  expect scan(["hr/pay/three"]) fails io.Error { reason: :not_folder, .. }
}

test "a top whose listing fails is an error, and not an empty tree" {
  FileInfo.read_folder.answer_next(:failed(:other))
  expect scan(["hr/pay"]) fails io.Error { reason: :other, .. }
}

test "whatever fails, a scan that reports no gap has read the whole tree" {
  file_details.make_hard_link("hr/pay/a/one", "hr/pay/b/again")
  whole = scan(["hr/pay"]).tree
  var without_mounts = copy whole
  for edit file in without_mounts.files { file.has_unseen_names = true }
  simulate(() => {
    found = scan(["hr/pay"]) catch _ { return }
    has_mounts = Fs.read.calls.last_items(2).all(call => call.result is some(:ok(_)))
    expect found.has_mount_list == has_mounts
    expect found.tree == (if has_mounts { whole } else { without_mounts })
      or not found.gaps.is_empty()
  })
}

test "whatever fails, a link out of the tree leaves a gap" {
  file_details.make_symlink("..", "hr/pay/up")
  simulate(() => {
    found = scan(["hr/pay"]) catch _ { return }
    expect not found.gaps.is_empty()
  })
}

test "no link leads out of the root of the file system" {
  file_details.make_symlink(each("/", "/here/hr"), "hr/pay/link")
  expect scan(["/"]).gaps.is_empty()
}

test "a mount that comes or goes during the walk isn't taken for a link" {
  file_details.make_hard_link("hr/pay/a/one", "hr/pay/b/again")
  mounted = root_mount + "2 1 8:1 /one /here/hr/pay/b/again rw - ext4 /dev/sda1 rw\n"
  (before, after): (Str, Str) = each((root_mount, mounted), (mounted, root_mount))
  Fs.read.answer_next(:ok(copy before.bytes))
  Fs.read.answer_next(:ok(copy after.bytes))
  expect scan(["hr/pay"]).tree.files.map(file => file.has_unseen_names) == [true, false, false]
}

// Each name is beside the way that Linux spells it in its list of mounts.
table Spelling | name: Str    | listed: Str {
  plain        | "a"          | "a"
  longer       | "a.csv"      | "a.csv"
  blanks       | "a b\tc\n"   | `a\040b\011c\012`
  lookalike    | `a\040b`     | `a\134040b`
  return_key   | "a\r"        | "a\r"
  not_utf8     | "\u{10feff}" | "\u{10feff}"
}

type Spot = top | inner | outside
type Few = Size where it < 3

// A name for one of a few files. If it's a mount, it stands for a link that's outside the tree too.
data DrawnName { file: Few, spot: Spot, spelling: Spelling, is_mount: Bool }

fn DrawnName.folder(self) -> Str {
  match @spot {
    :top => "/here/t"
    :inner => "/here/t/t"
    :outside => "/here"
  }
}

fn DrawnName.path(self) -> Text { "{@folder()}/{@spelling.name}" }

test "a file is known just when it's sure that all of its links are in the tree" (
  drawn: [DrawnName],
  has_list: Bool,
) {
  io.make_folders("t/t")
  var names = List<DrawnName>(), list = Text(root_mount)
  for name in drawn {
    if names.any(other => other.path() == name.path()) { continue }
    if names.first_where(other => other.file == name.file) is some(first) {
      file_details.make_hard_link(system.any_path(first.path()), system.any_path(name.path()))
    } else {
      io.save(system.any_path(name.path()), "")
    }

    if name.is_mount {
      list.add("2 1 8:1 /here/t/a {name.folder()}/{name.spelling.listed} rw - ext4 /dev/sda1 rw\n")
    }

    names.push(name)
  }

  if has_list {
    Fs.files["/proc/self/mountinfo"] = system.raw_name_bytes(list)
  } else {
    _ = Fs.files.swap_remove("/proc/self/mountinfo")
  }

  found = scan(["t"])
  paths = paths_of_files(found)
  for name in names.filter(name => name.spot is not :outside) {
    own = names.filter(other => other.file == name.file)
    at = paths.find_where(routes => routes.has(name.path())) else panic("a route was lost")
    expect found.tree.files[at].has_unseen_names
      == (not has_list or own.any(other => other.is_mount or other.spot is :outside))
  }
}

fn paths_of_folders(found: Scan, is_in_tree: Bool) -> List<Text> {
  List<Size>
    .filled_by(found.tree.folders.size, at => at)
    .filter(at => found.tree.folders[at].is_in_tree == is_in_tree)
    .map(at => found.tree.folder_path(at))
}

test "several tops are walked in order, and share their files and the folders above them" {
  file_details.make_hard_link("hr/pay/a/one", "hr/pay/b/again")
  found = scan(["hr/pay/b", "hr/pay/a"])
  expect found.tops == [4, 5] and found.gaps.is_empty()
  expect paths_of_folders(found, false) == ["/", "/here", "/here/hr", "/here/hr/pay"]
  expect paths_of_folders(found, true) == ["/here/hr/pay/b", "/here/hr/pay/a"]
  expect paths_of_files(found)
    == [["/here/hr/pay/b/again", "/here/hr/pay/a/one"], ["/here/hr/pay/b/two"]]
  expect found.tree.files.all(file => not file.has_unseen_names)
}

test "a top that's inside another, or is given twice, is walked once" {
  file_details.make_symlink("hr", "shortcut")
  other: Path = each("hr", "shortcut", "hr/pay", "hr/pay/b")
  found = scan(each(List<Path>.filled(1, other) + ["hr"], List<Path>.filled(1, "hr") + [other]))
  expect found.tops.size == 2 and found.gaps.is_empty()
  expect paths_of_files(found).sorted() == paths_of_files(scan(["hr"]))
  expect found.tree.folders.map(folder => folder.is_in_scope)
    == [false, false, true, true, true, true]
}

test "a folder that was passed on the way to one top has its ACL read when another's walk enters it" {
  for _ in 0..2 { FileInfo.get_attribute.answer_next(:failed(:missing)) }
  FileInfo.get_attribute.answer_next(:ok([2, 0, 0, 0, 8, 0, 5, 0, 50, 0, 0, 0]))
  pay = scan(["hr/pay/a", "hr"]).tree.folders[3]
  expect pay.name == "pay" and pay.permissions.acl == [Grant { holder: :group(50), rights: 5 }]
}

test "a top is walked even if another's walk can't get to it, and what's between is out of scope" {
  file_details.chmod("hr/pay", 0o300)
  (first, second): (Path, Path) = each(("hr", "hr/pay/a"), ("hr/pay/a", "hr"))
  found = scan([first, second])
  expect found.gaps == [Gap { path: "/here/hr/pay", reason: :failed(:denied) }]
  expect paths_of_files(found) == [["/here/hr/pay/a/one"]]
  expect found.tree.folders.map(folder => folder.is_in_scope) == [false, false, true, false, true]
}

test "whatever fails, a scan of several tops that reports no gap has found every name" {
  file_details.make_hard_link("hr/pay/a/one", "hr/pay/b/again")
  paths: List<Path> = ["hr/pay/b", "hr", "hr/pay/a"]
  whole = paths_of_files(scan(paths))
  simulate(() => {
    found = scan(paths) catch _ { return }
    expect paths_of_files(found) == whole or not found.gaps.is_empty()
  })
}
