import ./samples { file, folder }
import ./tree { File, Folder, Name }

// With so few names, a drawn pattern often matches. The last two would trip up a careless matcher.
table Word | text: Str {
  pay      | "pay"
  payroll  | "payroll"
  hidden   | ".pay"
  odd      | "a\nb c"
}

type Part = word(Word) | any_name | ends_in_pay
type Parts = List<Part> where 1 <= it.size <= 3
data DrawnPattern { parts: Parts, is_anchored: Bool, is_for_folders: Bool }
type DrawnPatterns = List<DrawnPattern> where 1 <= it.size <= 2
type DrawnNames = List<(u8, Word)> where 1 <= it.size <= 3

fn DrawnPattern.written(self) -> Text {
  parts: List<Text> = @parts.map(part => match part {
    :word(word) => word.text
    :any_name => "*"
    :ends_in_pay => "*pay"
  })

  "{if @is_anchored { "/" } else { "" }}{parts.join("/")}{if @is_for_folders { "/" } else { "" }}"
}

fn Part.fits(self, name: Str) -> Bool {
  match self {
    :word(word) => name == word.text
    :any_name => true
    :ends_in_pay => name.ends_with("pay")
  }
}

// The rules of gitignore(5), for a file with these names on its way down from the top.
fn DrawnPattern.picks(self, route: [Str]) -> Bool {
  names = if @is_for_folders { route[..route.size - 1] } else { route }
  if @parts.size == 1 and not @is_anchored { return names.any(name => @parts[0].fits(name)) }
  if names.size < @parts.size { return false }
  for at, part in @parts {
    if not part.fits(names[at]) { return false }
  }

  true
}

// The top is /pay/pay, whose own names mustn't match.
fn drawn_scan(drawn_folders: [(u8, Word)], drawn_files: [DrawnNames]) -> Scan {
  var folders: List<Folder> = [Folder { ..folder(none, 0o755), name: "" }]
  for parent in 0..2 {
    folders.push(Folder { ..folder(parent, 0o755), name: "pay" })
  }

  for (place, word) in drawn_folders {
    folders.push(Folder { ..folder(2 + place % (folders.size - 2), 0o755), name: word.text })
  }

  files = drawn_files.map(drawn => File {
    ..file([0], 0o644),
    names: drawn.map(((place, word)) => Name {
      folder: 2 + place % (folders.size - 2),
      text: word.text,
    }),
  })

  Scan { tree: Tree { folders, files }, tops: [2], gaps: [], links: [], has_mount_list: true }
}

fn is_below(tree: Tree, at: Size, top: Size) -> Bool {
  at == top or (tree.folders[at].parent is some(parent) and is_below(tree, parent, top))
}

fn model_picks(found: Scan, pattern: DrawnPattern, each: File) -> Bool {
  tree = found.tree
  each.names.any(name => found.tops.any(top => {
    depth = tree.folder_path(top).split('/').count()
    is_below(tree, name.folder, top)
      and pattern.picks(tree.name_path(name).split('/').list()[depth..])
  }))
}

fn expect_model_picks(found: Scan, patterns: DrawnPatterns) {
  files = found.tree.files
  texts = patterns.map(pattern => pattern.written())
  if patterns.all(pattern => files.any(each => model_picks(found, pattern, each))) {
    expect keep_sensitive(found, texts).tree.files
      == files.filter(each => patterns.any(pattern => model_picks(found, pattern, each)))
  } else {
    expect keep_sensitive(found, texts) fails PatternError.unmatched(_)
  }
}

test "picks the files that a plain matcher does" (
  folders: [(u8, Word)],
  files: [DrawnNames],
  patterns: DrawnPatterns,
) {
  expect_model_picks(drawn_scan(folders, files), patterns)
}

test "reads a pattern from each top, even one that's inside another or is given twice" (
  folders: [(u8, Word)],
  files: [DrawnNames],
  patterns: DrawnPatterns,
  more_tops: [u8],
) {
  var found = drawn_scan(folders, files)
  for place in more_tops.first_items(3) { found.tops.push(2 + place % (folders.size + 1)) }
  expect_model_picks(found, patterns)
}

// If the `!` were ignored, this would survey just the files that it was meant to leave out.
expect keep_sensitive(drawn_scan([], [[(0, :pay)]]), ["!pay"]) fails PatternError.malformed(_)
