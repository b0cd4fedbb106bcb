// Picks the sensitive files by patterns, which are written as in a .gitignore at the tree's top.
import glob { GitPattern }
import ./quoting { quoted }
import ./scan { Gap, Scan }
import ./tree { File, Tree }

pub type PatternError = malformed(Text) | unmatched(Text) | maybe_in_gap(Text, Gap)

pub PatternError is Shown {
  fn text(self) -> Text {
    match self {
      :malformed(pattern) => "--sensitive {quoted(pattern)} isn't a pattern"
      :unmatched(pattern) => "--sensitive {quoted(pattern)} matches no file"
      :maybe_in_gap(pattern, gap) =>
        "--sensitive {quoted(pattern)} matches no file that was found, "
          + "but {quoted(gap.path)} wasn't surveyed: {gap.reason}"
    }
  }
}

spec fn is_picked(found: Scan, patterns: [Text], file: Int) -> Bool {
  any text in patterns {
    GitPattern.parse(text) is some(pattern)
      and any at in matching_files(found, pattern) { at == file }
  }
}

// Keeps each file that has a matching name, along with its other names. With no patterns, every
// file is sensitive. A pattern that matches nothing fails, since a typo would give an all-clear.
pub fn keep_sensitive(take found: Scan, patterns: [Text]) -> Scan {
  // Narrowing the survey hides no gap, and takes no folder off a route.
  claim if succeeds {
    result.gaps == (old found).gaps
      and result.top == (old found).top
      and result.tree.folders == (old found).tree.folders
  }

  // A pattern is only said to match no file if the whole tree was seen.
  claim if fails PatternError.unmatched(_) { (old found).gaps.is_empty() }

  // It keeps just the files that some pattern picks, each once and unchanged.
  claim if succeeds {
    result.tree.files
      == range_list(0, (old found).tree.files.size)
        .filter(at => patterns.is_empty() or is_picked(old found, patterns, at))
        .map(at => (old found).tree.files[at])
  }

  if patterns.is_empty() { return found }

  is_sensitive = picked_files(found, patterns)
  Scan { tree, top, gaps } = take found
  Tree { folders, files } = take tree
  spec all_files = files
  var kept = List<File>()
  for at, file in take files {
    invariant kept
      == range_list(0, at).filter(each => is_sensitive[each]).map(each => all_files[each])

    if is_sensitive[at] { kept.push(file) }
  }

  Scan { tree: Tree { folders, files: kept }, top, gaps }
}

// Returns, for each file, whether any pattern picks it.
fn picked_files(found: Scan, patterns: [Text]) -> List<Bool> {
  claim if succeeds {
    result.size == found.tree.files.size
      and every at, flag in result { flag == is_picked(found, patterns, at) }
  }

  claim if succeeds {
    every text in patterns {
      GitPattern.parse(text) is some(pattern) and matching_files(found, pattern).size > 0
    }
  }

  claim if fails PatternError.unmatched(_) { found.gaps.is_empty() }

  var is_sensitive = List.filled(found.tree.files.size, false)
  for text in patterns {
    pattern = GitPattern.parse(text) else fail PatternError.malformed(text)
    matching = matching_files(found, pattern)
    if matching.is_empty() {
      if found.gaps.first() is some(gap) { fail PatternError.maybe_in_gap(text, gap) }
      fail PatternError.unmatched(text)
    }

    spec before = is_sensitive
    for marked, at in matching {
      invariant every each, flag in is_sensitive {
        flag == (before[each] or any other in matching[..marked] { other == each })
      }

      is_sensitive[at] = true
    }
  }

  is_sensitive
}

// `prefix` is a folder's path from the top, with a slash after each name.
data Place { prefix: Text = "", is_matched: Bool = false }

fn matching_files(found: Scan, pattern: GitPattern) -> List<Size> {
  var places = List.filled(found.top + 1, Place {})
  for folder in found.tree.folders[found.top + 1..] {
    above = places[folder.parent else panic("a folder below the top has a parent")]
    path = above.prefix + folder.name
    is_matched = above.is_matched or pattern.matches(path, true)
    places.push(Place { prefix: "{path}/", is_matched })
  }

  var matching = List<Size>()
  for at, file in found.tree.files {
    is_matched = file.names.any(name => {
      place = places[name.folder]
      place.is_matched or pattern.matches(place.prefix + name.text, false)
    })

    if is_matched { matching.push(at) }
  }

  matching
}
