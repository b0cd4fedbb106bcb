// Reads the modes of the tree in one or more folders, and of those above. It reads no file in it.
import file_details
import file_trees { WalkAction, WalkEntry }
import io
import system
import unix { Metadata }
import ./acl
import ./collector { Collector }
import ./gap { Gap }
import ./mounts
import ./permissions { AclSearch, Grant }
import ./scan/lookup { error_at, folder_at, follow }
import ./scan/second_look { changed_paths }
import ./scan/tops { Top, Tops }
import ./tree { Link, Name, Tree }

// `tops` has the positions of the folders that were asked for, in that order.
pub data Scan {
  tree: Tree,
  tops: List<Size>,
  gaps: List<Gap>,
  links: List<Link>,
  has_mount_list: Bool,
}

// What all the walks of one scan share.
data Survey { tops: read Tops, seeks_acls: Bool }

// A folder that a walk is in. `pending` has the names in it that the walk hasn't dealt with yet.
data Level { folder: Size, pending: Set<Text> }

// Only a plan that may regroup needs `seeks_acls`. Without it, no file in the tree is opened.
pub fn scan(paths: [Path], seeks_acls: Bool = false) -> Scan {
  claim if not seeks_acls { acl.search_file never called }

  opened = Tops.open(paths)
  survey = Survey { tops: opened, seeks_acls }
  first_points = mounts.read_points()
  var collector = Collector(), gaps = List<Gap>(), links = List<Link>(), tops = List<Size>()
  for top in opened.in_order {
    tops.push(walk(edit collector, edit gaps, edit links, survey, top))
  }

  // A mount changes no stamp, so count those from both before the walks and after them.
  mounted = match (first_points, mounts.read_points()) {
    (some(before), some(after)) => some(collector.names_at(before + after))
    else => none
  }

  tree = collector.finish(mounted)

  // A file may have gone from one top to another, so nothing is checked until all have been walked.
  listed = Set.of(gaps.map(gap => gap.path))
  for path in changed_paths(tree, opened) {
    if not listed.has(path) { gaps.push(Gap { path, reason: :failed(:changed) }) }
  }

  Scan { tree, tops, gaps, links, has_mount_list: mounted is not none }
}

// Adds the top and what's in it, apart from what an earlier walk entered. Returns its position.
fn walk(
  edit collector: Collector,
  edit gaps: List<Gap>,
  edit links: List<Link>,
  survey: Survey,
  top: Top,
) -> Size {
  Top { path, real_path, folder } = top
  parent = add_folders_above(edit collector, real_path)
  (_, name) = real_path.cut_last('/')
  found = file_details.metadata_of(folder)

  // Each lookup so far went its own way, so make sure that they were all about this one folder.
  if not folder_at(real_path).is_same_file(found) { fail io.error(path, :changed) }
  at = collector.add_folder(parent, name else "", found) catch reason {
    fail io.error(path, reason)
  }

  if collector.has_entered(at) { return at }

  (grants, acl_search) = acl.of_folder(folder.handle, found, survey.seeks_acls) catch reason {
    fail io.error(path, reason)
  }

  collector.enter(at, grants, acl_search)

  // `walk_in` silently passes over a folder that "doesn't exist", even once it's inside. So each
  // folder is listed here too, and a subfolder's name stays pending until the walk has left it.
  var route: List<Level> = [Level { folder: at, pending: Set.of(folder.list_names()) }]
  file_trees.walk_in(folder, entry => {
    if entry.event is :leaving(_) {
      add_missing(edit gaps, route[entry.depth], top.path_of(entry))
    }

    route.truncate(entry.depth)
    action = visit(edit collector, edit gaps, edit links, edit route, survey, top, entry) catch e {
      gaps.push(Gap { path: top.path_of(entry), reason: :failed(e.reason) })
      :skip
    }

    if route.size == entry.depth {
      _ = route[entry.depth - 1].pending.swap_remove(system.decode_file_name(entry.name))
    }

    action
  })

  add_missing(edit gaps, route[0], real_path.trim_suffix("/"))
  at
}

// The walk's own way of listing takes "doesn't exist" for the end of the list, but this one fails.
fn names_in(entry: WalkEntry) -> Set<Text> {
  match Fs.list(:below(entry.folder, entry.name)) {
    :ok(names) => Set.of(names)
    :failed(reason) => fail file_trees.error_at(entry, reason)
    :timed_out | :canceled | :malformed => fail file_trees.error_at(entry, :busy)
  }
}

fn add_missing(edit gaps: List<Gap>, level: Level, folder_path: Str) {
  for name in level.pending {
    gaps.push(Gap { path: "{folder_path}/{name}", reason: :failed(:missing) })
  }
}

// Returns the position of the last one, or none if `real_path` is the root.
fn add_folders_above(edit collector: Collector, real_path: Str) -> Size? {
  names = real_path.trim_suffix("/").split('/').list()
  var parent: Size? = none, so_far = ""
  for name in names[..names.size - 1] {
    so_far.add("{name}/")
    found = folder_at(so_far)
    parent = collector.add_folder(parent, name, found) catch reason {
      fail error_at(so_far, reason)
    }
  }

  parent
}

// `route` holds the folders that the walk is in, from the top down.
fn visit(
  edit collector: Collector,
  edit gaps: List<Gap>,
  edit links: List<Link>,
  edit route: List<Level>,
  survey: Survey,
  top: Top,
  entry: WalkEntry,
) -> WalkAction {
  listed_kind = match entry.event {
    :found(kind) => kind
    :failed(reason) => fail file_trees.error_at(entry, reason)
    :leaving(_) => return :skip
  }

  found = file_trees.metadata_of(entry) else fail file_trees.error_at(entry, :missing)
  if (found.kind is :folder) != (listed_kind is :folder) {
    fail file_trees.error_at(entry, :changed)
  }

  parent = route[entry.depth - 1].folder
  name = system.decode_file_name(entry.name)
  match found.kind {
    :folder => {
      (grants, acl_search) = folder_acls(entry, found, survey)
      at = collector.add_folder(parent, name, found) catch reason {
        fail file_trees.error_at(entry, reason)
      }

      if collector.has_entered(at) { return :skip }
      collector.enter(at, grants, acl_search)
      route.push(Level { folder: at, pending: names_in(entry) })
    }
    :file => {
      acl_search: AclSearch = if survey.seeks_acls {
        acl.search_file(entry, found)
      } else {
        :unknown
      }

      collector.add_file(parent, name, found, acl_search)
    }
    // Following a symbolic link takes the same permissions as its target's own route, so it's only
    // a gap if that route isn't surveyed.
    :link => {
      path = top.path_of(entry)
      link = Name { folder: parent, text: name }
      followed = follow(path, found) catch reason {
        gaps.push(Gap { path, reason })
        none
      }

      match followed {
        some(target) if survey.tops.cover(target.path) => links.push(Link { name: link, target })
        some(target) if target.is_folder =>
          gaps.push(Gap { path, reason: :link_to_folder(target.path) })
        some(target) => gaps.push(Gap { path, reason: :link_to_file(target.path, link) })
        none => {}
      }
    }
    :pipe | :socket | :char_device | :block_device | :unknown => {}
  }

  :enter
}

// The folder is closed again before it's listed, so a level of the walk takes just one handle.
fn folder_acls(entry: WalkEntry, found: Metadata, survey: Survey) -> (List<Grant>, AclSearch) {
  opened = file_trees.open_entry(entry) else fail file_trees.error_at(entry, :missing)
  acl.of_folder(opened.handle, found, survey.seeks_acls) catch reason {
    fail file_trees.error_at(entry, reason)
  }
}
