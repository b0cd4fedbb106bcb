// Words a survey for a person to read.
import ./commands { commands, plain_command }
import ./left_open { left_open }
import ./plan { Plan }
import ./protection { Protection, folder_barriers, wanted_barriers }
import ./quoting { quoted }
import ./regrouping { Obstacle, Regrouping }
import ./risks
import ./scan { Scan }
import ./team { Member }
import ./tree { File, Name, Tree }

// How much of each list to show. Only `:all` lists the files that have enough barriers.
pub type Detail = first(Size) | all

pub fn survey(found: Scan, protections: [Protection], detail: Detail) -> Text {
  heading(found)
    + tally(protections)
    + gap_list(found, detail)
    + file_lists(found, protections, detail)
    + risk_list(found, detail)
}

pub const no_mount_list = "the list of mounts in /proc/self/mountinfo couldn't be read"

pub const no_team_hint = "\nFor a plan of tighter modes, name the team with --team or --member.\n"

// The list of changes is never cut short, since a part of it would pass for the whole.
pub fn proposal(
  found: Scan,
  plan: Plan,
  team_name: Str,
  may_regroup: Bool,
  detail: Detail,
) -> Text {
  var out = "\nPlan that keeps the access of {team_name}:\n"
  changes = commands(found.tree, plan, plain_command)
  for command in changes { out.add("  {command}\n") }
  if changes.is_empty() { out.add("  no changes\n") }
  out + "{outlook(plan)}\n" + leftover_list(found, plan, may_regroup, detail)
}

pub fn outlook(plan: Plan) -> Text {
  total = plan.after.files.size
  protected = (total - plan.leftovers.size).with_commas()
  "That leaves {protected} of {sensitive_files(total)} behind two or more barriers."
}

fn leftover_list(found: Scan, plan: Plan, may_regroup: Bool, detail: Detail) -> Text {
  barriers = folder_barriers(plan.after)
  weakest_first = plan.leftovers.sorted_by(left => left.protection.found())
  var out = section("Still at risk after the plan", weakest_first, detail, left => {
    file_lines(plan.after, barriers, plan.after.files[left.file], left.protection)
  })

  if not may_regroup and plan.leftovers.any(left => left.protection.found() < wanted_barriers) {
    out.add("Closing more might lock the team out.\n")
    out.add(
      "To let the plan give those files and their folders to a --team group, add --regroup GROUP.\n"
    )
  }

  if found.has_mount_list and plan.leftovers.any(left => left.protection is :unknown(_)) {
    out.add("To find a file's other links, run: find MOUNT_POINT -xdev -samefile FILE\n")
  }

  out
}

pub fn left_open_list(found: Scan, team: [Member], regrouping: Regrouping, detail: Detail) -> Text {
  section("Left open", left_open(found.tree, team, regrouping), detail, open => {
    path = match open.item {
      :folder(at) => found.tree.folder_path(at)
      :file(name) => found.tree.name_path(name)
    }

    "  {quoted(path)}: {reason(open.obstacle, regrouping)}\n"
  })
}

fn reason(obstacle: Obstacle, regrouping: Regrouping) -> Text {
  match obstacle {
    :out_of_scope => "it's mounted twice"
    :setgid => "it's setgid"
    :setuid => "it's setuid"
    :acl => "it has an ACL"
    :unknown_acl => "it couldn't be checked for an ACL"
    :others_have_more => "others have a right that its group lacks"
    :team_outside_group =>
      "someone on the team may need it without being in group {regrouping.group}"
    :last_execute_bit => "root could no longer run it, as only its group has an execute bit"
    :needs_private(needed) => "its group has a right that others lack. "
      + match regrouping.others_in(needed).first() {
        some(name) => "That group has user {quoted(name)}, who isn't its owner"
        none => "If only its owner is in that group, add --private {needed.user}:{needed.group}"
      }
  }
}

fn sensitive_files(count: Int) -> Text { count.with_noun("sensitive file", "sensitive files") }

pub fn top_paths(found: Scan) -> Text {
  found.tops.map(at => quoted(found.tree.folder_path(at))).join(", ")
}

fn heading(found: Scan) -> Text {
  files = sensitive_files(found.tree.files.size)
  "Survey of {top_paths(found)}: {files}\n"
}

fn tally(protections: [Protection]) -> Text {
  open_unknown = protections.count(each => each == :unknown(0))
  remark = if open_unknown > 0 {
    " ({open_unknown.with_commas()} readable by everyone now)"
  } else {
    ""
  }

  rows: List<(Int, Text)> = [
    (protections.count(each => each == :known(0)), "readable by everyone now"),
    (protections.count(each => each == :known(1)), "one mistake from exposed"),
    (protections.count(each => each.is_enough()), "behind two or more barriers"),
    (protections.count(each => each is :unknown(_)), "with unknown protection{remark}"),
  ]
  rows.map(((count, label)) => "{count_column(count)}{label}\n").join("")
}

fn count_column(count: Int) -> Text { "{count.with_commas().pad_start(9)}  " }

// A titled list, or nothing if there are no items.
fn section<T>(title: Str, items: [T], detail: Detail, lines: fn(T) -> Text) -> Text {
  if items.is_empty() { return "" }
  shown = if detail is :first(limit) { items.first_items(limit) } else { items }
  var out = "\n{title}:\n"
  for item in shown { out.add(lines(item)) }
  if shown.size < items.size {
    out.add("  ... and {(items.size - shown.size).with_commas()} more (--all lists them)\n")
  }

  out
}

fn gap_list(found: Scan, detail: Detail) -> Text {
  title = "Not surveyed, so files may be missing from this report"
  section(
    title,
    found.gaps,
    detail,
    gap => "  {quoted(gap.path)}: {gap.explanation(found.links)}\n",
  )
}

fn risk_list(found: Scan, detail: Detail) -> Text {
  title = "Folders whose opening would expose the most files"
  section(title, risks.ranked(found.tree), detail, risk => {
    path = quoted(found.tree.folder_path(risk.folder))
    mode = found.tree.folders[risk.folder].permissions.octal()
    place = if found.tree.folders[risk.folder].is_in_tree { "" } else { ", above the tree" }
    "{count_column(risk.files)}{path}  (mode {mode}{place})\n"
  })
}

fn file_lists(found: Scan, protections: [Protection], detail: Detail) -> Text {
  tree = found.tree
  barriers = folder_barriers(tree)
  var weak = List<Size>(), unknown = List<Size>(), safe = List<Size>()
  for at, each in protections {
    if each is :unknown(_) {
      unknown.push(at)
    } else if not each.is_enough() {
      weak.push(at)
    } else if detail is :all {
      safe.push(at)
    }
  }

  cause = if found.has_mount_list {
    "not all of their hard links were found"
  } else {
    no_mount_list
  }

  lists: List<(Text, List<Size>)> = [
    ("Files with fewer than two barriers", weak),
    ("Files with unknown protection, as {cause}", unknown),
    ("Files with two or more barriers", safe),
  ]
  var out = ""
  for (title, files) in lists {
    weakest_first = files.sorted_by(at => protections[at].found())
    out.add(section(title, weakest_first, detail, at => {
      file_lines(tree, barriers, tree.files[at], protections[at])
    }))
  }

  out
}

// One line for each of the file's routes, beginning with the weakest.
fn file_lines(tree: Tree, barriers: [Size], file: File, protection: Protection) -> Text {
  label = match protection {
    :known(count) => count_column(count)
    :unknown(_) => "  unknown  "
  }

  routes = file.names.sorted_by(name => barriers[name.folder]).map(name => {
    "{quoted(tree.name_path(name))}  ({route_remark(tree, barriers, file, name)})\n"
  })

  label + routes.join("           also ")
}

fn route_remark(tree: Tree, barriers: [Size], file: File, name: Name) -> Text {
  match (barriers[name.folder], file.is_barrier()) {
    (0, false) => "no barrier"
    (0, true) => "only barrier: its own mode"
    (1, false) => {
      var at = name.folder
      while not tree.folders[at].is_barrier() {
        at = tree.folders[at].parent else panic("this route has a closed folder")
      }

      "only barrier: {quoted(tree.folder_path(at))}"
    }
    (folders, false) => "{folders} barriers"
    (folders, true) => "{folders + 1} barriers"
  }
}
