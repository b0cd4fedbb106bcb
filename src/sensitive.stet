// Picks the sensitive files by patterns, which are written as in a .gitignore at each top.
import glob { GitPattern }
import ./gap { Gap, is_link_to_file }
import ./quoting { quoted }
import ./scan { Scan }
import ./tree { Identity, Link, Tree }

pub type PatternError =
  | malformed(Text)
  | unmatched(Text)
  | maybe_in_gap(pattern: Text, path: Text, explanation: Text)

pub PatternError is Shown {
  fn text(self) -> Text {
    match self {
      :malformed(pattern) => "--sensitive {quoted(pattern)} isn't a pattern"
      :unmatched(pattern) => "--sensitive {quoted(pattern)} matches no file"
      :maybe_in_gap(pattern, path, explanation) =>
        "--sensitive {quoted(pattern)} matches no file that was found, "
          + "but {quoted(path)} wasn't surveyed: {explanation}"
    }
  }
}

spec fn is_picked(found: Scan, patterns: [Text], file: Int) -> Bool {
  any text in patterns {
    GitPattern.parse(text) is some(pattern)
      and any at in matches_of(found, pattern).files { at == file }
  }
}

// Only a link to a file is ever left out. Any other gap may hide a file of any name.
spec fn is_listed(found: Scan, patterns: [Text], gap: Int) -> Bool {
  not (found.gaps.get(gap) is some(each) and is_link_to_file(each, found.links))
    or any text in patterns {
      GitPattern.parse(text) is some(pattern)
        and any at in matches_of(found, pattern).gaps { at == gap }
    }
}

// Keeps each file that has a matching name or that a matching link leads to, with all its names,
// and each matching link to a file outside. With no patterns, every file is sensitive. A pattern
// that keeps nothing fails, since a typo would give an all-clear.
pub fn keep_sensitive(take found: Scan, patterns: [Text]) -> Scan {
  // Narrowing the survey takes no folder off a route.
  claim if succeeds {
    result.tops == (old found).tops and result.tree.folders == (old found).tree.folders
  }

  // It hides no gap, apart from the links to files that no pattern matches.
  claim if succeeds {
    result.gaps
      == range_list(0, (old found).gaps.size)
        .filter(at => patterns.is_empty() or is_listed(old found, patterns, at))
        .map(at => (old found).gaps[at])
  }

  // A pattern is only said to match no file if every name in the tree was seen.
  claim if fails PatternError.unmatched(_) {
    every gap in (old found).gaps { is_link_to_file(gap, (old found).links) }
  }

  // It keeps just the files that some pattern picks, each once and unchanged.
  claim if succeeds {
    result.tree.files
      == range_list(0, (old found).tree.files.size)
        .filter(at => patterns.is_empty() or is_picked(old found, patterns, at))
        .map(at => (old found).tree.files[at])
  }

  if patterns.is_empty() { return found }

  picks = picks_of(found, patterns)
  Scan { tree, tops, gaps, links, has_mount_list } = take found
  Tree { folders, files } = take tree
  Scan {
    tree: Tree { folders, files: kept(files, picks.files) },
    tops,
    gaps: kept(gaps, picks.gaps),
    links,
    has_mount_list,
  }
}

fn kept<T: Copy + Equal>(take items: List<T>, flags: [Bool]) -> List<T> {
  claim result == range_list(0, (old items).size).filter(at => flags[at]).map(at => (old items)[at])

  var chosen = List<T>()
  for at, item in take items {
    invariant chosen == range_list(0, at).filter(each => flags[each]).map(each => (old items)[each])

    if flags[at] { chosen.push(item) }
  }

  chosen
}

// Whether to keep each of a scan's files, and each of its gaps.
data Picks { files: List<Bool>, gaps: List<Bool> }

fn picks_of(found: Scan, patterns: [Text]) -> Picks {
  claim if succeeds {
    result.files.size == found.tree.files.size
      and every at, flag in result.files { flag == is_picked(found, patterns, at) }
  }

  claim if succeeds {
    result.gaps.size == found.gaps.size
      and every at, flag in result.gaps { flag == is_listed(found, patterns, at) }
  }

  claim if succeeds {
    every text in patterns {
      GitPattern.parse(text) is some(pattern)
        and matches_of(found, pattern).files.size + matches_of(found, pattern).gaps.size > 0
    }
  }

  claim if fails PatternError.unmatched(_) {
    every gap in found.gaps { is_link_to_file(gap, found.links) }
  }

  var files = List.filled(found.tree.files.size, false)
  var gaps = found.gaps.map(gap => may_hide_names(gap, found.links))
  for text in patterns {
    pattern = GitPattern.parse(text) else fail PatternError.malformed(text)
    matches = matches_of(found, pattern)
    if matches.files.is_empty() and matches.gaps.is_empty() {
      gap = found.gaps.first_where(gap => may_hide_names(gap, found.links))
        else fail PatternError.unmatched(text)
      fail PatternError.maybe_in_gap(text, gap.path, gap.explanation(found.links))
    }

    mark(edit files, matches.files)
    mark(edit gaps, matches.gaps)
  }

  Picks { files, gaps }
}

fn may_hide_names(gap: Gap, links: [Link]) -> Bool {
  claim result == not is_link_to_file(gap, links)

  :leads_out(link) = gap.reason else return true
  links[link].target.is_folder
}

fn mark(edit flags: [Bool], positions: [Size]) {
  claim every at, flag in flags {
    flag == ((old flags)[at] or any each in positions { each == at })
  }

  for position in positions { flags[position] = true }
}

// A folder's path from the top at that position. `prefix` has a slash after each name, and
// `is_matched` says that the pattern matches a folder on the way, and so all that's below it.
data PathFromTop { top: Size, prefix: Text = "", is_matched: Bool = false }

fn PathFromTop.subfolder(self, pattern: GitPattern, name: Str) -> PathFromTop {
  path = @prefix + name
  PathFromTop {
    top: @top,
    prefix: "{path}/",
    is_matched: @is_matched or pattern.matches(path, true),
  }
}

fn PathFromTop.matches(self, pattern: GitPattern, name: Str, is_folder: Bool = false) -> Bool {
  @is_matched or pattern.matches(@prefix + name, is_folder)
}

// A link to a file also matches by that file's name, from any top that the file is outside. Another
// top may have the file, but the link still matches, or adding that top would hide the file.
fn PathFromTop.matches_link(self, pattern: GitPattern, link: Link, tree: Tree) -> Bool {
  Link { name, target, .. } = link
  if @matches(pattern, name.text, target.is_folder) { return true }
  if target.is_folder { return false }

  (_, target_name) = target.path.cut_last('/')
  @matches(pattern, target_name else target.path)
    and not target.path.starts_with("{tree.folder_path(@top).trim_suffix("/")}/")
}

// Returns, for each folder, its path from each top that it's in. One top may be inside another.
fn paths_from_tops(found: Scan, pattern: GitPattern) -> List<List<PathFromTop>> {
  tops = Set.of(found.tops)
  var paths = List<List<PathFromTop>>()
  for at, folder in found.tree.folders {
    var own: List<PathFromTop> = if folder.parent is some(parent) {
      paths[parent].map(above => above.subfolder(pattern, folder.name))
    } else {
      []
    }

    if tops.has(at) { own.push(PathFromTop { top: at }) }
    paths.push(own)
  }

  paths
}

// The positions of the files that a pattern matches, and of the gaps that are links to files.
data Matches { files: List<Size> = [], gaps: List<Size> = [] }

fn matches_of(found: Scan, pattern: GitPattern) -> Matches {
  tree = found.tree
  paths = paths_from_tops(found, pattern)
  is_named = found.links.map(link => {
    paths[link.name.folder].any(path => path.matches_link(pattern, link, tree))
  })

  reached = reached_by(found, is_named)
  is_reached = tree.folders.map(folder => reached.has(folder.stamp.identity))
  var matches = Matches {}
  for at, file in tree.files {
    if reached.has(file.stamp.identity) or file.names.any(name => {
      is_reached[name.folder] or paths[name.folder].any(path => path.matches(pattern, name.text))
    }) {
      matches.files.push(at)
    }
  }

  for at, gap in found.gaps {
    :leads_out(link) = gap.reason else continue
    if may_hide_names(gap, found.links) { continue }
    if is_named[link] or is_reached[found.links[link].name.folder] { matches.gaps.push(at) }
  }

  matches
}

// Returns the targets of the links that the pattern names, the folders below those, the targets of
// the links in all of those folders, and so on. A link that leads out of the tree reaches nothing.
fn reached_by(found: Scan, is_named: [Bool]) -> Set<Identity> {
  var reached = Set<Identity>(), waiting = List<Identity>()
  for at, link in found.links {
    if is_named[at] and not link.leads_out { waiting.push(link.target.identity) }
  }

  if waiting.is_empty() { return reached }

  ids = found.tree.folders.map(folder => folder.stamp.identity)
  var next_from = Map<Identity, List<Identity>>()
  for at, folder in found.tree.folders {
    if folder.parent is some(parent) { next_from.get_or_insert(ids[parent], []).push(ids[at]) }
  }

  for link in found.links {
    if link.leads_out { continue }
    next_from.get_or_insert(ids[link.name.folder], []).push(link.target.identity)
  }

  while waiting.pop() is some(item) {
    reached.add(item)

    // Each folder gives up its list just once, so a loop of links ends.
    if next_from.swap_remove(item) is some(next) { waiting.append(next) }
  }

  reached
}
