import ./samples { Drawn, DrawnFile, drawn_tree, file, folder }

const comp: u32 = 1

fn comp_team() -> List<Member> { [Member { user: none, groups: [comp] }] }

fn proposed(folders: [Folder], files: [File]) -> (List<Size>, List<Size>, List<Leftover>) {
  plan = propose(Tree { folders, files }, comp_team())
  (plan.changes.folders.keys(), plan.changes.files.keys(), plan.leftovers)
}

// A closed top, and three open folders in it.
fn three_folders(group: u32) -> List<Folder> {
  var folders: List<Folder> = [folder(none, 0o750, 0, comp)]
  for _ in 0..3 { folders.push(folder(0, 0o755, 0, group)) }
  folders
}

test "one folder is closed in place of the files in it" {
  files = List.filled(5, file([2], 0o644, 0, comp))
  expect proposed(three_folders(comp), files) == ([2], [], [])
}

test "one file is closed in place of the folders that link to it" {
  expect proposed(three_folders(comp), [file([1, 2, 3], 0o644, 0, comp)]) == ([], [0], [])
}

test "a folder that the team enters as others stays open" {
  files = [file([1], 0o644, 0, comp), file([1], 0o644, 0, 9)]
  expect proposed(three_folders(9), files)
    == ([], [0], [Leftover { file: 1, protection: :known(1) }])
}

test "a file with unseen names is closed itself, and stays unknown" {
  files = [File { ..file([1], 0o644, 0, comp), has_unseen_names: true }]
  expect proposed(three_folders(comp), files)
    == ([], [0], [Leftover { file: 0, protection: :unknown(2) }])
}

// Each file's barriers, up to two, with those changes made. It climbs every route.
fn model_counts(tree: Tree, changes: Changes) -> List<Int> {
  List.filled_by(tree.files.size, at => {
    var weakest = 2
    for name in tree.files[at].names {
      var count = 0, next: Size? = name.folder
      if tree.files[at].permissions.mode % 8 < 4 or changes.files.has(at) { count += 1 }
      while next is some(place) {
        if tree.folders[place].permissions.mode % 2 == 0 or changes.folders.has(place) {
          count += 1
        }

        next = tree.folders[place].parent
      }

      weakest = min(weakest, count)
    }

    weakest
  })
}

// Makes each change that's safe and has its bit set. The folders have the low bits.
fn safe_changes(tree: Tree, bits: Int) -> Changes {
  var changes = Changes { folders: Set(), files: Set() }
  for at, each in tree.folders {
    if (bits >> at) % 2 == 1 and can_close_folder(tree, comp_team(), each) {
      changes.folders.add(at)
    }
  }

  for at, each in tree.files {
    if (bits >> (tree.folders.size + at)) % 2 == 1 and can_close_file(tree, comp_team(), each) {
      changes.files.add(at)
    }
  }

  changes
}

fn size_of(changes: Changes) -> Int { changes.folders.size + changes.files.size }

// Most generated modes are closed to others, which would leave a plan little to do.
fn opened(drawn: Drawn, is_open: Bool) -> Drawn {
  if is_open { Drawn { ..drawn, mode: 0o755 } } else { drawn }
}

test "does as well as making every safe change" (
  folders: [(Drawn, Bool)],
  files: [(DrawnFile, Bool)],
) {
  tree = drawn_tree(
    folders.first_items(20).map(((drawn, is_open)) => opened(drawn, is_open)),
    files.first_items(20)
      .map(((drawn, is_open)) => DrawnFile { ..drawn, own: opened(drawn.own, is_open) }),
  )
  plan = propose(tree, comp_team())
  best = model_counts(tree, safe_changes(tree, Int.max_value()))
  expect model_counts(tree, plan.changes) == best
  for at, each in tree.files {
    expect plan.leftovers.any(left => left.file == at) == (best[at] < 2 or each.has_unseen_names)
  }

  expect size_of(propose(plan.after, comp_team()).changes) == 0
}

test "with no hard links, no shorter list does as well" (
  folders: [(Drawn, Bool); 5],
  files: [(Drawn, Bool); 4],
) {
  tree = drawn_tree(
    folders.map(((drawn, is_open)) => opened(drawn, is_open)),
    files.map(((drawn, is_open)) => {
      DrawnFile { own: opened(drawn, is_open), other_places: [], has_unseen_names: false }
    }),
  )
  changes = propose(tree, comp_team()).changes
  counts = model_counts(tree, changes)
  for bits in 0..1 << (tree.folders.size + tree.files.size) {
    other = safe_changes(tree, bits)
    expect size_of(other) >= size_of(changes) or model_counts(tree, other) != counts
  }
}
