// Words a survey for a person to read.
import ./protection { Protection, folder_barriers }
import ./quoting { quoted }
import ./risks
import ./scan { Scan }
import ./tree { File, Name, Tree }

// How much of each list to show. Only `:all` lists the files that have enough barriers.
pub type Detail = first(Size) | all

pub fn survey(found: Scan, protections: [Protection], detail: Detail) -> Text {
  heading(found)
    + tally(protections)
    + gap_list(found, detail)
    + file_lists(found.tree, protections, detail)
    + risk_list(found, detail)
}

fn heading(found: Scan) -> Text {
  files = found.tree.files.size.with_noun("sensitive file", "sensitive files")
  "Survey of {quoted(found.tree.folder_path(found.top))}: {files}\n"
}

fn tally(protections: [Protection]) -> Text {
  open_unknown = protections.count(each => each == :unknown(0))
  remark = if open_unknown > 0 {
    " ({open_unknown.with_commas()} readable by everyone now)"
  } else {
    ""
  }

  rows: List<(Int, Text)> = [
    (protections.count(each => each == :known(0)), "readable by everyone now"),
    (protections.count(each => each == :known(1)), "one mistake from exposed"),
    (protections.count(each => each.is_enough()), "behind two or more barriers"),
    (protections.count(each => each is :unknown(_)), "with unknown protection{remark}"),
  ]
  rows.map(((count, label)) => "{count_column(count)}{label}\n").join("")
}

fn count_column(count: Int) -> Text { "{count.with_commas().pad_start(9)}  " }

// A titled list, or nothing if there are no items.
fn section<T>(title: Str, items: [T], detail: Detail, lines: fn(T) -> Text) -> Text {
  if items.is_empty() { return "" }
  shown = if detail is :first(limit) { items.first_items(limit) } else { items }
  var out = "\n{title}:\n"
  for item in shown { out.add(lines(item)) }
  if shown.size < items.size {
    out.add("  ... and {(items.size - shown.size).with_commas()} more (--all lists them)\n")
  }

  out
}

fn gap_list(found: Scan, detail: Detail) -> Text {
  title = "Not surveyed, so files may be missing from this report"
  section(title, found.gaps, detail, gap => "  {quoted(gap.path)}: {gap.reason}\n")
}

fn risk_list(found: Scan, detail: Detail) -> Text {
  title = "Folders whose opening would expose the most files"
  section(title, risks.ranked(found.tree), detail, risk => {
    path = quoted(found.tree.folder_path(risk.folder))
    mode = found.tree.folders[risk.folder].permissions.mode.to_radix(8, 3)
    place = if risk.folder < found.top { ", above the tree" } else { "" }
    "{count_column(risk.files)}{path}  (mode {mode}{place})\n"
  })
}

fn file_lists(tree: Tree, protections: [Protection], detail: Detail) -> Text {
  barriers = folder_barriers(tree)
  var weak = List<Size>(), unknown = List<Size>(), safe = List<Size>()
  for at, each in protections {
    if each is :unknown(_) {
      unknown.push(at)
    } else if not each.is_enough() {
      weak.push(at)
    } else if detail is :all {
      safe.push(at)
    }
  }

  lists: List<(Str, List<Size>)> = [
    ("Files with fewer than two barriers", weak),
    ("Files with unknown protection, as not all of their hard links were found", unknown),
    ("Files with two or more barriers", safe),
  ]
  var out = ""
  for (title, files) in lists {
    weakest_first = files.sorted_by(at => protections[at].found())
    out.add(section(title, weakest_first, detail, at => {
      file_lines(tree, barriers, tree.files[at], protections[at])
    }))
  }

  out
}

// One line for each of the file's routes, beginning with the weakest.
fn file_lines(tree: Tree, barriers: [Size], file: File, protection: Protection) -> Text {
  label = match protection {
    :known(count) => count_column(count)
    :unknown(_) => "  unknown  "
  }

  routes = file.names.sorted_by(name => barriers[name.folder]).map(name => {
    "{quoted(tree.name_path(name))}  ({route_remark(tree, barriers, file, name)})\n"
  })

  label + routes.join("           also ")
}

fn route_remark(tree: Tree, barriers: [Size], file: File, name: Name) -> Text {
  match (barriers[name.folder], file.is_barrier()) {
    (0, false) => "no barrier"
    (0, true) => "only barrier: its own mode"
    (1, false) => {
      var at = name.folder
      while not tree.folders[at].is_barrier() {
        at = tree.folders[at].parent else panic("this route has a closed folder")
      }

      "only barrier: {quoted(tree.folder_path(at))}"
    }
    (folders, false) => "{folders} barriers"
    (folders, true) => "{folders + 1} barriers"
  }
}
