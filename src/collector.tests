fn found(inode: Int, links: Int = 1, device: Int = 1, changed: Int = 0) -> Metadata {
  time = system.FileTime { seconds: changed, subsecond_nanos: 0 }
  Metadata {
    kind: :file,
    size: 0,
    mode: 0o644,
    user: 0,
    group: 0,
    links,
    device,
    inode,
    blocks: 0,
    modified: time,
    changed: time,
    accessed: time,
  }
}

fn with_root() -> Collector {
  var collector = Collector()
  _ = collector.add_folder(none, "", found(1))
  collector
}

test "a file is known only if every one of its links was found" {
  names = each(1..4)
  var collector = with_root()
  for n in 0..names { collector.add_file(0, "name {n}", found(7, links: 3)) }
  files = collector.finish(0).files
  expect files.size == 1 and files[0].names.size == names
  expect files[0].has_unseen_names == (names < 3)
}

test "the same inode number on another disk is another file" {
  var collector = with_root()
  collector.add_file(0, "a", found(7, links: 2))
  collector.add_file(0, "b", found(7, links: 2, device: 2))
  expect collector.finish(0).files.map(file => file.has_unseen_names) == [true, true]
}

test "a link that's met through two mounts is two routes, but only one link" {
  links = each(1, 2)
  var collector = with_root()
  for mount in ["a", "b"] {
    folder = collector.add_folder(0, mount, found(2))
    collector.add_file(folder, "pay", found(7, links))
  }

  files = collector.finish(0).files
  expect files[0].names.size == 2 and files[0].has_unseen_names == (links == 2)
}

test "a file that changed between two of its names is unknown" {
  var collector = with_root()
  collector.add_file(0, "before", found(7, links: 2))
  collector.add_file(0, "after", found(7, links: 2, changed: 1))
  expect collector.finish(0).files[0].has_unseen_names
}

test "a folder is in scope unless it's above the top or mounted twice" {
  var collector = with_root()
  top = collector.add_folder(0, "top", found(2))
  for (name, inode) in [("a", 3), ("b", 4), ("a again", 3)] {
    _ = collector.add_folder(top, name, found(inode))
  }

  expect collector.finish(top).folders.map(folder => folder.is_in_scope)
    == [false, true, false, true, false]
}
