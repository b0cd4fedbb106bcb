// Picks the sensitive files by patterns, which are written as in a .gitignore at the tree's top.
import glob { GitPattern }
import ./quoting { quoted }
import ./scan { Scan }
import ./tree { File, Tree }

pub type PatternError = malformed(Text) | unmatched(Text)

pub PatternError is Shown {
  fn text(self) -> Text {
    match self {
      :malformed(pattern) => "--sensitive {quoted(pattern)} isn't a pattern"
      :unmatched(pattern) => "--sensitive {quoted(pattern)} matches no file"
    }
  }
}

// Keeps each file that has a matching name, along with its other names. With no patterns, every
// file is sensitive. A pattern that matches nothing fails, since a typo would give an all-clear.
pub fn keep_sensitive(take found: Scan, patterns: [Text]) -> Scan {
  if patterns.is_empty() { return found }

  var is_sensitive = List.filled(found.tree.files.size, false)
  for text in patterns {
    pattern = GitPattern.parse(text) else fail PatternError.malformed(text)
    matching = matching_files(found, pattern)
    if matching.is_empty() { fail PatternError.unmatched(text) }
    for at in matching { is_sensitive[at] = true }
  }

  Scan { tree, top, gaps } = take found
  Tree { folders, files } = take tree
  var kept = List<File>()
  for at, file in take files {
    if is_sensitive[at] { kept.push(file) }
  }

  Scan { tree: Tree { folders, files: kept }, top, gaps }
}

// `prefix` is a folder's path from the top, with a slash after each name.
data Place { prefix: Text = "", is_matched: Bool = false }

fn matching_files(found: Scan, pattern: GitPattern) -> List<Size> {
  var places = List.filled(found.top + 1, Place {})
  for folder in found.tree.folders[found.top + 1..] {
    above = places[folder.parent else panic("a folder below the top has a parent")]
    path = above.prefix + folder.name
    is_matched = above.is_matched or pattern.matches(path, true)
    places.push(Place { prefix: "{path}/", is_matched })
  }

  var matching = List<Size>()
  for at, file in found.tree.files {
    is_matched = file.names.any(name => {
      place = places[name.folder]
      place.is_matched or pattern.matches(place.prefix + name.text, false)
    })

    if is_matched { matching.push(at) }
  }

  matching
}
