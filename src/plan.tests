import ./permissions { Mode, Permissions }
import ./regrouping { Private }
import ./samples {
  Drawn, DrawnFile, DrawnTeam, Id, comp, comp_team, drawn_team, file, folder, often_open_tree,
}

fn proposed(folders: [Folder], files: [File]) -> (List<Size>, List<Size>, List<Leftover>) {
  plan = propose(Tree { folders, files }, comp_team())
  (plan.changes.folders.keys(), plan.changes.files.keys(), plan.leftovers)
}

// A closed top, and three open folders in it.
fn three_folders(group: u32) -> List<Folder> {
  var folders: List<Folder> = [folder(none, 0o750, 0, comp)]
  for _ in 0..3 { folders.push(folder(0, 0o755, 0, group)) }
  folders
}

test "one folder is closed in place of the files in it" {
  files = List.filled(5, file([2], 0o644, 0, comp))
  expect proposed(three_folders(comp), files) == ([2], [], [])
}

test "one file is closed in place of the folders that link to it" {
  expect proposed(three_folders(comp), [file([1, 2, 3], 0o644, 0, comp)]) == ([], [0], [])
}

test "a folder that the team enters as others stays open" {
  files = [file([1], 0o644, 0, comp), file([1], 0o644, 0, 9)]
  expect proposed(three_folders(9), files)
    == ([], [0], [Leftover { file: 1, protection: :known(1) }])
}

test "a file with unseen names is closed itself, and stays unknown" {
  files = [File { ..file([1], 0o644, 0, comp), has_unseen_names: true }]
  expect proposed(three_folders(comp), files)
    == ([], [0], [Leftover { file: 0, protection: :unknown(2) }])
}

test "a higher folder is regrouped sooner than a lower one is closed, and none that can be closed" {
  folders = three_folders(9) + [folder(1, 0o755, 0, comp), folder(0, 0o755, 0, comp)]
  files = [file([4], 0o644, 0, 9), file([5], 0o644, 0, 9), file([0], 0o644, 0, 9)]
  plan = propose(Tree { folders, files }, comp_team(), Regrouping { group: comp })
  expect plan.changes.folders == Map.of_pairs([(1, :regroup(comp)), (5, :close)])
  expect plan.changes.files == Map.of_pairs([(2, :regroup(comp))]) and plan.leftovers.is_empty()
}

// Each file's barriers, up to two, with those changes made. It climbs every route.
fn model_counts(tree: Tree, changes: Changes) -> List<Int> {
  List.filled_by(tree.files.size, at => {
    var weakest = 2
    for name in tree.files[at].names {
      var count = 0, next: Size? = name.folder
      if tree.files[at].permissions.mode % 8 < 4 or changes.files.has(at) { count += 1 }
      while next is some(place) {
        if tree.folders[place].permissions.mode % 2 == 0 or changes.folders.has(place) {
          count += 1
        }

        next = tree.folders[place].parent
      }

      weakest = min(weakest, count)
    }

    weakest
  })
}

// Makes each change that's safe and has its bit set. The folders have the low bits.
fn safe_changes(tree: Tree, team: [Member], regrouping: Regrouping?, bits: Int) -> Changes {
  var changes = Changes { folders: Map(), files: Map() }
  for at, each in tree.folders {
    if (bits >> at) % 2 == 1 and folder_change(tree, team, regrouping, each) is some(change) {
      changes.folders[at] = change
    }
  }

  for at, each in tree.files {
    if (bits >> (tree.folders.size + at)) % 2 == 1
        and file_change(tree, team, regrouping, each) is some(change) {
      changes.files[at] = change
    }
  }

  changes
}

// Two teams, each without --regroup and with it. Each of `private` is the only one in the group of
// the same number.
fn settings(members: DrawnTeam, private: [Id]) -> List<(List<Member>, Regrouping?)> {
  regrouping = Regrouping {
    group: comp,
    private: private.map(id => Private { user: id, group: id }),
  }

  team = drawn_team(members)
  [(comp_team(), none), (team, none), (comp_team(), regrouping), (comp_team() + team, regrouping)]
}

fn size_of(changes: Changes) -> Int { changes.folders.size + changes.files.size }

test "does as well as making every safe change" (
  folders: [(Drawn, Bool)],
  files: [(DrawnFile, Bool)],
  members: DrawnTeam,
  private: [Id],
) {
  tree = often_open_tree(folders.first_items(20), files.first_items(20))
  for (team, regrouping) in settings(members, private) {
    plan = propose(tree, team, regrouping)
    best = model_counts(tree, safe_changes(tree, team, regrouping, Int.max_value()))
    expect model_counts(tree, plan.changes) == best
    for at, each in tree.files {
      expect plan.leftovers.any(left => left.file == at) == (best[at] < 2 or each.has_unseen_names)
    }

    expect size_of(propose(plan.after, team, regrouping).changes) == 0
  }
}

test "with no hard links, no shorter list does as well" (
  folders: [(Drawn, Bool); 5],
  files: [(Drawn, Bool); 4],
  members: DrawnTeam,
  private: [Id],
) {
  tree = often_open_tree(folders, files.map(((own, is_open)) => {
    (DrawnFile { own, other_places: [], has_unseen_names: false }, is_open)
  }))

  for (team, regrouping) in settings(members, private) {
    changes = propose(tree, team, regrouping).changes
    counts = model_counts(tree, changes)
    for bits in 0..1 << (tree.folders.size + tree.files.size) {
      other = safe_changes(tree, team, regrouping, bits)
      expect size_of(other) >= size_of(changes) or model_counts(tree, other) != counts
    }
  }
}

fn in_comp(permissions: Permissions) -> Permissions {
  Permissions { ..permissions, group: comp, acl: [] }
}

// The two tests above take the check's word for what's safe, and would pass if it refused it all.
test "a tree that belongs to the team's group is left with no weak route" (
  folders: [(Drawn, Bool)],
  files: [(DrawnFile, Bool)],
  members: DrawnTeam,
) {
  drawn = often_open_tree(folders, files)
  tree = Tree {
    folders: drawn.folders.map(each => Folder { ..each, permissions: in_comp(each.permissions) }),
    files: drawn.files.map(each => File { ..each, permissions: in_comp(each.permissions) }),
  }

  team = drawn_team(members).map(member => Member { ..member, groups: member.groups + [comp] })
  plan = propose(tree, team)
  for left in plan.leftovers { expect left.protection is :unknown(count) and count >= 2 }
}

fn as_member_made(permissions: Permissions, mode: Mode) -> Permissions {
  Permissions { mode, user: permissions.user, group: permissions.user, acl_search: :absent }
}

test "with --regroup, a tree in its members' private groups is left with no weak route" (
  folders: [(Drawn, Bool)],
  files: [(DrawnFile, Bool)],
) {
  (folder_mode, file_mode): (Mode, Mode) = each((0o755, 0o644), (0o775, 0o664), (0o777, 0o666))
  var tree = often_open_tree(folders, files)
  for edit item in tree.folders {
    item.permissions = as_member_made(item.permissions, folder_mode)
  }

  for edit item in tree.files {
    item.permissions = as_member_made(item.permissions, file_mode)
  }

  private = [0, 1, 2].map(id => Private { user: u32(id), group: u32(id) })
  plan = propose(tree, [Member { user: none, groups: [50] }], Regrouping { group: 50, private })
  for left in plan.leftovers { expect left.protection is :unknown(count) and count >= 2 }
}

test "a file in the team's group gets its own barrier, whatever its mode" {
  files = [file([0], u16(each(0..=0o777)), 0, comp)]
  expect proposed([folder(none, 0o750, 0, comp)], files).2.is_empty()
}
