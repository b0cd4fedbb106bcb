// Writes a plan as a bash script.
import ./commands { checked_command, commands }
import ./plan { Plan }
import ./report { no_mount_list, outlook, top_paths }
import ./scan { Scan }

const helpers: Str = embed "script/helpers.bash"
const checked_chmod: Str = embed "script/checked_chmod.bash"
const checked_regroup: Str = embed "script/checked_regroup.bash"

// Each change is safe alone, so the script goes on after one that's skipped or fails.
pub fn script(found: Scan, plan: Plan, team_name: Str) -> Text {
  var lines: List<Text> = [
    "#!/bin/bash",
    "# Plan for {top_paths(found)} that keeps the access of {team_name}.",
    "# {outlook(plan)}",
  ]
  if not found.gaps.is_empty() { lines.push("# Part of the tree wasn't surveyed.") }
  if not found.has_mount_list { lines.push("# Every file is unknown, as {no_mount_list}.") }

  // The block holds the rest as text. If it held commands, bash would overflow its stack on a long
  // plan, and exit with 0 after some cuts in the middle of a `[[`.
  lines.push("# bash reads all of this block first, so none of it runs if it's cut short.")
  lines.push("\{ source /dev/stdin << 'END'")
  lines.push(helpers)
  lines.push(checked_chmod)
  if plan.changes.has_regrouping() { lines.push(checked_regroup) }
  lines.append(commands(found.tree, plan, checked_command))
  lines.push("exit $status\nEND\n}\n")
  lines.join("\n")
}
