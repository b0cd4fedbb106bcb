// Reads the modes of the tree in one or more folders, and of those above. It reads no file in it.
import ./acl
import ./gap { Gap }
import ./mounts
import ./scan/second_look { changed_paths }
import ./scan/tops { Tops }
import ./scan/walk { Walker }
import ./tree { Link, Tree }

// `tops` has the positions of the folders that were asked for, in that order.
pub data Scan {
  tree: Tree,
  tops: List<Size>,
  gaps: List<Gap>,
  links: List<Link>,
  has_mount_list: Bool,
}

// Only a plan that may regroup needs `seeks_acls`. Without it, no file in the tree is opened.
pub fn scan(paths: [Path], seeks_acls: Bool = false) -> Scan {
  claim if not seeks_acls { acl.search_file never called }

  opened = Tops.open(paths)
  first_points = mounts.read_points()
  var walker = Walker { tops: opened, seeks_acls }
  tops = opened.in_order.map(top => walker.walk(top))

  // A mount changes no stamp, so count those from both before the walks and after them.
  mounted = match (first_points, mounts.read_points()) {
    (some(before), some(after)) => some(walker.collector.names_at(before + after))
    else => none
  }

  tree = (take walker.collector).finish(mounted)

  // A file may have gone from one top to another, so nothing is checked until all have been walked.
  var gaps = take walker.gaps
  listed = Set.of(gaps.map(gap => gap.path))
  for path in changed_paths(tree, opened) {
    if not listed.has(path) { gaps.push(Gap { path, reason: :failed(:changed) }) }
  }

  Scan { tree, tops, gaps, links: take walker.links, has_mount_list: mounted is not none }
}
