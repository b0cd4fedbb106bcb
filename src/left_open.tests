import ./plan { propose }
import ./samples {
  Drawn, DrawnFile, DrawnTeam, comp, comp_team, drawn_team, file, folder, often_open_tree,
}
import ./tightening { file_change, folder_change }
import ./tree { File, Folder }

// The root is above the tree and open, and the top is closed. Then come these folders.
fn items_in(folders: [Folder], files: [File]) -> List<Item> {
  above: List<Folder> = [
    Folder { ..folder(none, 0o755), is_in_tree: false, is_in_scope: false },
    folder(0, 0o770, 0, comp),
  ]
  tree = Tree { folders: above + folders, files }
  left_open(tree, comp_team(), Regrouping { group: comp }).map(open => open.item)
}

test "only the highest folder is listed, once, and only if nothing below it will do" {
  folders = [folder(1, 0o775), folder(2, 0o775), folder(1, 0o775)]
  files = [file([3], 0o664), file([2], 0o664), file([4], 0o644)]
  expect items_in(folders, files) == [:folder(2)]
}

test "a file is listed once if no folder is to blame" {
  expect items_in([], [file([1, 1], 0o664)]) == [:file(Name { folder: 1, text: "file" })]
}

test "a route that could get two barriers isn't listed for the sake of one that can't" {
  folders = [folder(1, 0o775), folder(1, 0o775), folder(3, 0o755)]
  expect items_in(folders, [file([2, 4], 0o664)]) == [:folder(2)]
}

test "a folder that's mounted twice is in the tree" {
  twice = Folder { ..folder(1, 0o755), is_in_scope: false }
  expect items_in([twice], [file([2], 0o664)]) == [:folder(2)]
}

test "matches climbing every route" (
  folders: [(Drawn, Bool)],
  files: [(DrawnFile, Bool)],
  members: DrawnTeam,
) {
  tree = often_open_tree(folders.first_items(20), files.first_items(20))
  regrouping = Regrouping { group: comp }
  for team in [comp_team(), comp_team() + drawn_team(members)] {
    var expected_folders = Set<Size>(), expected_files = List<Item>()
    for each in tree.files {
      var names = List<Name>()
      for name in each.names {
        var count = 0, highest: Size? = none, next: Size? = name.folder
        if each.is_barrier() or file_change(tree, team, regrouping, each) is not none { count += 1 }
        while next is some(at) {
          gate = tree.folders[at]
          if gate.is_barrier() or folder_change(tree, team, regrouping, gate) is not none {
            count += 1
          } else {
            highest = at
          }

          next = gate.parent
        }

        if count >= 2 { continue }
        if highest is some(at) { expected_folders.add(at) } else { names.push(name) }
      }

      if names.first() is some(name) { expected_files.push(:file(name)) }
    }

    found = left_open(tree, team, regrouping).map(open => open.item)
    expect found == expected_folders.keys().sorted().map(at => Item.folder(at)) + expected_files

    // So no weak file goes unexplained.
    leftovers = propose(tree, team, regrouping).leftovers
    expect found.is_empty() == leftovers.all(left => left.protection.found() >= 2)
  }
}
