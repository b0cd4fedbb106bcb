// Proposes a short list of folders and files to close, so that each file has a second barrier.
import ./cover { Need }
import ./linux { Person }
import ./permissions { Right }
import ./protection {
  Protection, folder_barriers, is_protection_of, protections, route_barriers, wanted_barriers,
}
import ./team { Member, can_close_file, can_close_folder, is_on }
import ./tightening { Changes, is_result_of, keeps_access, tightened }
import ./tree { File, Folder, Tree }

// A file that would still have too few barriers, or an unknown number.
pub data Leftover { file: Size, protection: Protection }

pub data Plan { changes: Changes, after: Tree, leftovers: List<Leftover> }

pub spec fn has_second_barrier(folders: [Folder], file: File) -> Bool {
  not file.has_unseen_names
    and every name in file.names { route_barriers(folders, file, name.folder) >= 2 }
}

// The leftovers are the files that lack a second barrier, each once and with its true count. So the
// others can be counted by subtraction.
pub spec fn are_leftovers_of(leftovers: [Leftover], tree: Tree) -> Bool {
  (every at, file in tree.files {
    has_second_barrier(tree.folders, file) or any left in leftovers { left.file == at }
  })
    and (every left in leftovers {
      tree.files.get(left.file) is some(file)
        and not has_second_barrier(tree.folders, file)
        and is_protection_of(left.protection, tree.folders, file)
    })
    and (every a in 0..leftovers.size, b in 0..a { leftovers[b].file < leftovers[a].file })
    and tree.files.size - leftovers.size
      == tree.files.count(file => has_second_barrier(tree.folders, file))
}

pub fn propose(tree: Tree, team: [Member]) -> Plan {
  claim is_result_of(result.after, tree, result.changes)
  claim every at, folder in tree.folders {
    folder.is_in_scope or not result.changes.folders.has(at)
  }

  claim every person: Person, right: Right {
    if is_on(team, person) { keeps_access(result.after, tree, person, right) }
  }

  claim are_leftovers_of(result.leftovers, result.after)

  changes = find_changes(tree, team)
  after = tightened(tree, team, changes)
  Plan { changes, leftovers: leftovers_in(after), after }
}

fn leftovers_in(tree: Tree) -> List<Leftover> {
  claim are_leftovers_of(result, tree)

  var leftovers = List<Leftover>()
  for file, protection in protections(tree) {
    if not protection.is_enough() { leftovers.push(Leftover { file, protection }) }
  }

  leftovers
}

// The choices are numbered with the folders first, from the top down, and then the files. So a tie
// goes to the highest folder, which also protects the files that are added later.
fn find_changes(tree: Tree, team: [Member]) -> Changes {
  barriers = folder_barriers(tree)
  closable = highest_closable(tree, team)
  first_file = tree.folders.size
  var needs = List<Need>()
  for at, file in tree.files {
    can_close = not file.is_barrier() and can_close_file(tree, team, file)
    add_needs(edit needs, file, if can_close { first_file + at } else { none }, barriers, closable)
  }

  chosen = cover.choose(needs, first_file + tree.files.size)
  Changes {
    folders: Set.of(chosen.filter(choice => choice < first_file)),
    files: Set.of(chosen.filter_map(choice => Size.of(choice - first_file))),
  }
}

// Returns, for each folder, the highest two on its route that are open and safe to close. A lower
// one is never a better choice, since a higher one is on every route that it's on.
fn highest_closable(tree: Tree, team: [Member]) -> List<List<Size>> {
  var closable = List<List<Size>>()
  for at, folder in tree.folders {
    var highest: List<Size> = if folder.parent is some(parent) { closable[parent] } else { [] }
    if highest.size < wanted_barriers
        and not folder.is_barrier()
        and can_close_folder(tree, team, folder) {
      highest.push(at)
    }

    closable.push(highest)
  }

  closable
}

// Adds a need for each of the file's weak routes. `own_choice` closes the file itself, if that's
// safe.
fn add_needs(
  edit needs: List<Need>,
  file: File,
  own_choice: Size?,
  barriers: [Size],
  closable: [List<Size>],
) {
  own_barriers = if file.is_barrier() { 1 } else { 0 }
  own_options: List<Size> = if own_choice is some(choice) { [choice] } else { [] }

  // The file's own mode is the one barrier that's sure to be on the routes that weren't seen.
  if file.has_unseen_names and not own_options.is_empty() {
    needs.push(Need { count: 1, options: own_options })
  }

  // There's no gain in raising one route above the best that another can reach.
  var goal = wanted_barriers
  for name in file.names {
    best = barriers[name.folder] + closable[name.folder].size + own_barriers + own_options.size
    goal = min(goal, best)
  }

  for name in file.names {
    lacking = goal - barriers[name.folder] - own_barriers
    if lacking > 0 {
      needs.push(Need { count: lacking, options: closable[name.folder] + own_options })
    }
  }
}
