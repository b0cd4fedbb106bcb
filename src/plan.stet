// Proposes a short list of folders and files to change, so that each file has a second barrier.
import ./cover { Need }
import ./linux { Person }
import ./permissions { Right }
import ./protection {
  Protection, folder_barriers, is_protection_of, protections, route_barriers, wanted_barriers,
}
import ./regrouping { Regrouping, is_as_said }
import ./team { Member, is_on }
import ./tightening {
  Changes, are_allowed, file_change, folder_change, gains_nothing, is_result_of, keeps_access,
  tightened,
}
import ./tree { File, Folder, Tree }

// A file that would still have too few barriers, or an unknown number.
pub data Leftover { file: Size, protection: Protection }

pub data Plan { changes: Changes, after: Tree, leftovers: List<Leftover> }

pub spec fn has_second_barrier(folders: [Folder], file: File) -> Bool {
  not file.has_unseen_names
    and every name in file.names { route_barriers(folders, file, name.folder) >= 2 }
}

// The leftovers are the files that lack a second barrier, each once and with its true count. So the
// others can be counted by subtraction.
pub spec fn are_leftovers_of(leftovers: [Leftover], tree: Tree) -> Bool {
  (every at, file in tree.files {
    has_second_barrier(tree.folders, file) or any left in leftovers { left.file == at }
  })
    and (every left in leftovers {
      tree.files.get(left.file) is some(file)
        and not has_second_barrier(tree.folders, file)
        and is_protection_of(left.protection, tree.folders, file)
    })
    and (every a in 0..leftovers.size, b in 0..a { leftovers[b].file < leftovers[a].file })
    and tree.files.size - leftovers.size
      == tree.files.count(file => has_second_barrier(tree.folders, file))
}

pub fn propose(tree: Tree, team: [Member], regrouping: Regrouping? = none) -> Plan {
  claim is_result_of(result.after, tree, result.changes)
  claim every at, folder in tree.folders {
    folder.is_in_scope or not result.changes.folders.has(at)
  }

  claim are_allowed(result.changes, tree, regrouping)
  claim every person: Person, right: Right { gains_nothing(result.after, tree, person, right) }
  claim every person: Person, right: Right {
    if is_on(team, person) and is_as_said(regrouping, person) {
      keeps_access(result.after, tree, person, right)
    }
  }

  claim are_leftovers_of(result.leftovers, result.after)

  changes = find_changes(tree, team, regrouping)
  after = tightened(tree, team, regrouping, changes)
  Plan { changes, leftovers: leftovers_in(after), after }
}

fn leftovers_in(tree: Tree) -> List<Leftover> {
  claim are_leftovers_of(result, tree)

  var leftovers = List<Leftover>()
  for file, protection in protections(tree) {
    if not protection.is_enough() { leftovers.push(Leftover { file, protection }) }
  }

  leftovers
}

// The choices are numbered with the folders first, from the top down, and then the files. So a tie
// goes to the highest folder, which also protects the files that are added later.
fn find_changes(tree: Tree, team: [Member], regrouping: Regrouping?) -> Changes {
  barriers = folder_barriers(tree)
  changeable = highest_changeable(tree, team, regrouping)
  first_file = tree.folders.size
  var needs = List<Need>()
  for at, file in tree.files {
    can_change = not file.is_barrier() and file_change(tree, team, regrouping, file) is not none
    add_needs(
      edit needs,
      file,
      if can_change { first_file + at } else { none },
      barriers,
      changeable,
    )
  }

  var changes = Changes { folders: Map(), files: Map() }
  for choice in cover.choose(needs, first_file + tree.files.size) {
    if Size.of(choice - first_file) is some(at) {
      changes.files[at] =
        file_change(tree, team, regrouping, tree.files[at]) else panic("it was an option")
    } else {
      changes.folders[choice] =
        folder_change(tree, team, regrouping, tree.folders[choice]) else panic("it was an option")
    }
  }

  changes
}

// Returns, for each folder, the highest two on its route that are open and safe to change. A lower
// one is never a better choice, since a higher one is on every route that it's on.
fn highest_changeable(tree: Tree, team: [Member], regrouping: Regrouping?) -> List<List<Size>> {
  var changeable = List<List<Size>>()
  for at, folder in tree.folders {
    var highest: List<Size> = if folder.parent is some(parent) { changeable[parent] } else { [] }
    if highest.size < wanted_barriers
        and not folder.is_barrier()
        and folder_change(tree, team, regrouping, folder) is not none {
      highest.push(at)
    }

    changeable.push(highest)
  }

  changeable
}

// Adds a need for each of the file's weak routes. `own_choice` changes the file itself, if that's
// safe.
fn add_needs(
  edit needs: List<Need>,
  file: File,
  own_choice: Size?,
  barriers: [Size],
  changeable: [List<Size>],
) {
  own_barriers = if file.is_barrier() { 1 } else { 0 }
  own_options: List<Size> = if own_choice is some(choice) { [choice] } else { [] }

  // The file's own mode is the one barrier that's sure to be on the routes that weren't seen.
  if file.has_unseen_names and not own_options.is_empty() {
    needs.push(Need { count: 1, options: own_options })
  }

  // There's no gain in raising one route above the best that another can reach.
  var goal = wanted_barriers
  for name in file.names {
    best = barriers[name.folder] + changeable[name.folder].size + own_barriers + own_options.size
    goal = min(goal, best)
  }

  for name in file.names {
    lacking = goal - barriers[name.folder] - own_barriers
    if lacking > 0 {
      needs.push(Need { count: lacking, options: changeable[name.folder] + own_options })
    }
  }
}
