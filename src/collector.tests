fn found(inode: Int, links: Int = 1, device: Int = 1, changed: Int = 0) -> Metadata {
  time = system.FileTime { seconds: changed, subsecond_nanos: 0 }
  Metadata {
    kind: :file,
    size: 0,
    mode: 0o644,
    user: 0,
    group: 0,
    links,
    device,
    inode,
    blocks: 0,
    modified: time,
    changed: time,
    accessed: time,
  }
}

fn with_root() -> Collector {
  var collector = Collector()
  _ = collector.add_folder(none, "", found(1))
  collector
}

test "a file is known only if every one of its links was found" {
  names = each(1..4)
  var collector = with_root()
  for n in 0..names { collector.add_file(0, "name {n}", found(7, links: 3)) }
  files = collector.finish(Set()).files
  expect files.size == 1 and files[0].names.size == names
  expect files[0].has_unseen_names == (names < 3)
}

test "the same inode number on another disk is another file" {
  var collector = with_root()
  collector.add_file(0, "a", found(7, links: 2))
  collector.add_file(0, "b", found(7, links: 2, device: 2))
  expect collector.finish(Set()).files.map(file => file.has_unseen_names) == [true, true]
}

test "a link that's met through two mounts is two routes, but only one link" {
  links = each(1, 2)
  var collector = with_root()
  for mount in ["a", "b"] {
    folder = collector.add_folder(0, mount, found(2))
    collector.add_file(folder, "pay", found(7, links))
  }

  files = collector.finish(Set()).files
  expect files[0].names.size == 2 and files[0].has_unseen_names == (links == 2)
}

test "a place where a file is mounted is a route, but none of its links" {
  (paths, links, is_known): (List<Str>, Int, Bool) = each(
    (["/a", "/mount"], 1, true),
    (["/a", "/mount"], 2, false),
    (["/a", "/b", "/mount"], 2, true),
    (["/mount"], 1, false),
  )
  var collector = with_root()
  for path in paths { collector.add_file(0, path[1..], found(7, links)) }
  mounted = collector.names_at(["/", "/mount", "/elsewhere/a"])
  files = collector.finish(mounted).files
  expect files[0].names.size == paths.size and files[0].has_unseen_names == not is_known
}

test "a file that changed between two of its names is unknown" {
  var collector = with_root()
  collector.add_file(0, "before", found(7, links: 2))
  collector.add_file(0, "after", found(7, links: 2, changed: 1))
  expect collector.finish(Set()).files[0].has_unseen_names
}

test "a folder is in scope unless it's above the tree or mounted twice" {
  var collector = with_root()
  top = collector.add_folder(0, "top", found(2))
  collector.enter(top)
  for (name, inode) in [("a", 3), ("b", 4), ("a again", 3)] {
    collector.enter(collector.add_folder(top, name, found(inode)))
  }

  expect collector.finish(Set()).folders.map(folder => folder.is_in_scope)
    == [false, true, false, true, false]
}

test "a folder that's added again stays as it was first seen, and doesn't count as mounted twice" {
  var collector = with_root()
  top = collector.add_folder(0, "top", found(2))
  collector.enter(top)
  expect collector.add_folder(none, "", found(1)) == 0
  expect collector.add_folder(0, "top", found(2, changed: 1)) == top
  expect collector.add_folder(0, "top", found(3)) fails system.FsError.changed
  folders = collector.finish(Set()).folders
  expect folders.map(folder => folder.is_in_scope) == [false, true]
  expect folders[top].stamp == stamp_of(found(2))
}

type Few = Size where it < 3

// A link that's really on the disk. If it's not in the tree, the walk never meets it.
data Link { folder: Few, text: Few, inode: Few, device: Few, is_in_tree: Bool }

fn is_same_file(a: Link, b: Link) -> Bool { a.inode == b.inode and a.device == b.device }

test "a file is unknown just when a link is outside the tree, however the rest are mounted" (
  drawn: [Link],
  second_mounts: [Few],
) {
  var links = List<Link>()
  for link in drawn {
    if not links.any(other => other.folder == link.folder and other.text == link.text) {
      links.push(link)
    }
  }

  var collector = with_root(), met = List<(Name, Link)>()
  for mount, folder in List<Size>.filled_by(3, n => n) + second_mounts.map(n => Size(n)) {
    at = collector.add_folder(0, "mount {mount}", found(100 + folder))
    for link in links.filter(link => link.folder == folder and link.is_in_tree) {
      count = links.count(other => is_same_file(other, link))
      collector.add_file(at, "{link.text}", found(link.inode, count, link.device))
      met.push((Name { folder: at, text: "{link.text}" }, link))
    }
  }

  files = collector.finish(Set()).files
  expect files.sum(file => file.names.size) == met.size
  for (name, link) in met {
    file = files.first_where(file => file.names.has(name)) else panic("a name was lost")
    expect file.names == met.filter(each => is_same_file(each.1, link)).map(each => each.0)
    expect file.has_unseen_names
      == links.any(other => is_same_file(other, link) and not other.is_in_tree)
  }
}
