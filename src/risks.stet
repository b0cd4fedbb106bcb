// Finds the folders whose accidental opening would expose the most files.
import ./protection { closed_folders, folder_barriers, route_barriers }
import ./tree { File, Folder, Tree }

pub data Risk { folder: Size, files: Size }

// Whether strangers could get into the folder `at`, if the folder `opened` let them in.
pub spec fn is_clear_but_for(folders: [Folder], at: Int, opened: Int) -> Bool {
  decreases at

  folder = folders.get(at) else return true
  if folder.permissions.mode % 2 == 0 and at != opened { return false }
  if folder.parent is some(parent) and parent < at {
    is_clear_but_for(folders, parent, opened)
  } else {
    true
  }
}

// Whether strangers can't read the file now, but could if this one folder were opened.
pub spec fn would_expose(folders: [Folder], opened: Int, file: File) -> Bool {
  file.permissions.mode % 8 >= 4
    and (every name in file.names { route_barriers(folders, file, name.folder) > 0 })
    and any name in file.names { is_clear_but_for(folders, name.folder, opened) }
}

spec fn nearest_closed(folders: [Folder], at: Int) -> Int {
  claim result <= max(at, -1)
  decreases at

  folder = folders.get(at) else return -1
  if folder.permissions.mode % 2 == 0 { return at }
  if folder.parent is some(parent) and parent < at { nearest_closed(folders, parent) } else { -1 }
}

proof fn clear_means_one_barrier_at_most(folders: [Folder], at: Int, opened: Int) {
  about is_clear_but_for
  claim is_clear_but_for(folders, at, opened)
    == (closed_folders(folders, at) == 0
      or (closed_folders(folders, at) == 1 and nearest_closed(folders, at) == opened))

  decreases at

  if folders.get(at) is some(folder) and folder.parent is some(parent) and parent < at {
    clear_means_one_barrier_at_most(folders, parent, opened)
  }
}

// Returns, for each folder, the barrier on its route if there's exactly one.
fn only_barriers(tree: Tree, barriers: [Size]) -> List<Size?> {
  proved require barriers.size == tree.folders.size,
    every at, count in barriers { count == closed_folders(tree.folders, at) }
  claim result.size == tree.folders.size
  claim every at, only in result {
    if only is some(folder) {
      barriers[at] == 1 and folder == nearest_closed(tree.folders, at)
    } else {
      barriers[at] != 1
    }
  }

  var found = List<Size?>()
  for at, folder in tree.folders {
    if barriers[at] != 1 {
      found.push(none)
    } else if folder.is_barrier() {
      found.push(at)
    } else {
      found.push(found[folder.parent else panic("the barrier is above this folder")])
    }
  }

  found
}

// Returns, for each folder, how many files its opening would expose.
pub fn exposure_counts(tree: Tree) -> List<Size> {
  claim result.size == tree.folders.size
  claim every at, count in result {
    count == tree.files.count(file => would_expose(tree.folders, at, file))
  }

  barriers = folder_barriers(tree)
  only = only_barriers(tree, barriers)
  var counts = List<Size>.filled(tree.folders.size, 0)
  for done, file in tree.files {
    invariant every at, count in counts {
      count == tree.files[..done].count(each => would_expose(tree.folders, at, each))
    }

    if file.is_barrier() or file.names.any(name => barriers[name.folder] == 0) { continue }

    // A file with several names below one folder still counts once for it.
    var folders = Set<Size>()
    for name in file.names {
      if only[name.folder] is some(folder) { folders.add(folder) }
    }

    prove every at in 0..counts.size { folders.has(at) == would_expose(tree.folders, at, file) }
    add_one_to(edit counts, folders)
  }

  counts
}

fn add_one_to(edit counts: [Size], positions: Set<Size>) {
  claim every at, count in counts {
    count == (old counts)[at] + if positions.has(at) { 1 } else { 0 }
  }

  for position in positions {
    invariant every at, count in counts {
      count == (old counts)[at] + if positions.has(at) and not _rest.has(at) { 1 } else { 0 }
    }

    counts[position] += 1
  }
}

// Returns each folder whose opening would expose anything once, beginning with the worst.
pub fn ranked(tree: Tree) -> List<Risk> {
  claim every risk in result {
    risk.files == tree.files.count(file => would_expose(tree.folders, risk.folder, file))
  }

  claim every risk in result { risk.folder < tree.folders.size and risk.files > 0 }
  claim every a in 0..result.size, b in 0..a { result[a].folder != result[b].folder }
  claim every at in 1..result.size { result[at - 1].files >= result[at].files }
  claim every at in 0..tree.folders.size {
    if tree.files.count(file => would_expose(tree.folders, at, file)) > 0 {
      any risk in result { risk.folder == at }
    }
  }

  var risks = List<Risk>()
  for folder, files in exposure_counts(tree) {
    if files > 0 { risks.push(Risk { folder, files }) }
  }

  risks.sort_by(risk => -risk.files)
  risks
}
