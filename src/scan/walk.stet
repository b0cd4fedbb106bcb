// Takes the first look at each top: the folders above it, and everything in it.
import file_details
import file_trees { WalkEntry }
import io
import system
import unix { Metadata }
import ../acl
import ../collector { Collector }
import ../gap { Gap }
import ../permissions { AclSearch }
import ../tree { Link, Name }
import ./lookup { error_at, folder_at, follow }
import ./tops { Top, Tops }

// What all the walks of one scan are given, and what they have found so far.
pub data Walker {
  tops: read Tops,
  seeks_acls: Bool,
  collector: Collector = Collector(),
  gaps: List<Gap> = [],
  links: List<Link> = [],
}

// Adds the top and what's in it, apart from what an earlier walk entered. Returns its position.
pub fn Walker.walk(edit self, top: Top) -> Size {
  parent = @add_folders_above(top.real_path)
  (_, name) = top.real_path.cut_last('/')
  found = file_details.metadata_of(top.folder)

  // Each lookup so far went its own way, so make sure that they were all about this one folder.
  if not folder_at(top.real_path).is_same_file(found) { fail io.error(top.path, :changed) }

  {
    at = @collector.add_folder(parent, name else "", found)
    if not @collector.has_entered(at) {
      (grants, acl_search) = acl.of_folder(top.folder.handle, found, @seeks_acls)
      @collector.enter(at, grants, acl_search)
      @walk_below(top, at)
    }

    at
  } catch system.FsError(reason) {
    fail io.error(top.path, reason)
  }
}

// Returns the position of the last one, or none if `real_path` is the root.
fn Walker.add_folders_above(edit self, real_path: Str) -> Size? {
  names = real_path.trim_suffix("/").split('/').list()
  var parent: Size? = none, path = ""
  for name in names[..names.size - 1] {
    path.add("{name}/")
    found = folder_at(path)
    parent = @collector.add_folder(parent, name, found) catch reason { fail error_at(path, reason) }
  }

  parent
}

// A folder that a walk is in. `pending` has the names in it that the walk hasn't dealt with yet.
data Level { folder: Size, pending: Set<Text> }

// `walk_in` silently passes over a folder that "doesn't exist", even once it's inside. So each
// folder is listed here too, and a name that's still pending when the walk leaves it is a gap.
fn Walker.walk_below(edit self, top: Top, at: Size) {
  // The folders that the walk is in, from the top down. An entry's own is at its depth minus 1.
  var route: List<Level> = [Level { folder: at, pending: Set.of(top.folder.list_names()) }]
  file_trees.walk_in(top.folder, entry => {
    if entry.event is :leaving(_) { @add_missing(route[entry.depth], top.path_of(entry)) }
    route.truncate(entry.depth)

    inner = @visit(top, route[entry.depth - 1].folder, entry) catch e {
      @gaps.push(Gap { path: top.path_of(entry), reason: :failed(e.reason) })
      none
    }

    // A subfolder's name stays pending until the walk comes back to say that it has left it.
    if take inner is some(level) {
      route.push(level)
      return :enter
    }

    _ = route[entry.depth - 1].pending.swap_remove(system.decode_file_name(entry.name))
    :skip
  })

  @add_missing(route[0], top.real_path.trim_suffix("/"))
}

fn Walker.add_missing(edit self, level: Level, folder_path: Str) {
  for name in level.pending {
    @gaps.push(Gap { path: "{folder_path}/{name}", reason: :failed(:missing) })
  }
}

// Adds an item of the folder at `parent`. Returns its level if it's a folder to go into.
fn Walker.visit(edit self, top: Top, parent: Size, entry: WalkEntry) -> Level? {
  listed_kind = match entry.event {
    :found(kind) => kind
    :failed(reason) => fail file_trees.error_at(entry, reason)
    :leaving(_) => return none
  }

  found = file_trees.metadata_of(entry) else fail file_trees.error_at(entry, :missing)
  if (found.kind is :folder) != (listed_kind is :folder) {
    fail file_trees.error_at(entry, :changed)
  }

  name = system.decode_file_name(entry.name)
  match found.kind {
    :folder => {
      at = try (@add_subfolder(parent, name, entry, found) catch system.FsError(reason) {
        fail file_trees.error_at(entry, reason)
      })

      return Level { folder: at, pending: names_in(entry) }
    }
    :file => {
      acl_search: AclSearch = if @seeks_acls { acl.search_file(entry, found) } else { :unknown }
      @collector.add_file(parent, name, found, acl_search)
    }
    :link => @add_link(Name { folder: parent, text: name }, top.path_of(entry), found)
    :pipe | :socket | :char_device | :block_device | :unknown => {}
  }

  none
}

// Returns its position, or none if an earlier walk entered it. One whose ACL can't be read isn't
// added. It's closed again before it's listed, so a level of the walk takes just one handle.
fn Walker.add_subfolder(
  edit self,
  parent: Size,
  name: Str,
  entry: WalkEntry,
  found: Metadata,
) -> Size? {
  opened = file_trees.open_entry(entry) else fail system.FsError.missing
  (grants, acl_search) = acl.of_folder(opened.handle, found, @seeks_acls)
  at = @collector.add_folder(parent, name, found)
  if @collector.has_entered(at) { return none }
  @collector.enter(at, grants, acl_search)
  at
}

// The walk's own way of listing takes "doesn't exist" for the end of the list, but this one fails.
fn names_in(entry: WalkEntry) -> Set<Text> {
  match Fs.list(:below(entry.folder, entry.name)) {
    :ok(names) => Set.of(names)
    :failed(reason) => fail file_trees.error_at(entry, reason)
    :timed_out | :canceled | :malformed => fail file_trees.error_at(entry, :busy)
  }
}

// Following a symbolic link takes the same permissions as its target's own route, so it's only a
// gap if that route isn't surveyed.
fn Walker.add_link(edit self, take name: Name, take path: Text, found: Metadata) {
  followed = follow(path, found) catch reason {
    @gaps.push(Gap { path, reason })
    return
  }

  target = take followed else return
  leads_out = not @tops.cover(target.path)
  if leads_out { @gaps.push(Gap { path, reason: :leads_out(@links.size) }) }
  @links.push(Link { name, target, leads_out })
}
