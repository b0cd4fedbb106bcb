// Writes each change of a plan as a line for bash: a plain one for the report, or a checked one for
// the script.
import ./permissions { Permissions }
import ./plan { Plan }
import ./quoting { quoted }
import ./tightening { Tightening }
import ./tree { File, Folder, Identity, Stamp, Tree }

// One change of a plan. The path is absolute, so no command can take it for an option.
pub data Change { path: Text, stamp: Stamp, kind: Tightening, now: Permissions, after: Permissions }

pub fn commands(tree: Tree, plan: Plan, command: fn(Change) -> Text) -> List<Text> {
  folders = plan.changes.folders.map((at, kind) => {
    Folder { stamp, permissions, .. } = tree.folders[at]
    after = plan.after.folders[at].permissions
    command(Change { path: tree.folder_path(at), stamp, kind, now: permissions, after })
  })

  files = plan.changes.files.map((at, kind) => {
    File { names, stamp, permissions, .. } = tree.files[at]
    after = plan.after.files[at].permissions
    command(Change { path: tree.name_path(names[0]), stamp, kind, now: permissions, after })
  })

  folders + files
}

fn Change.arguments(self) -> Text {
  "o-{if @after.gives_others(:execute) { "rw" } else { "rwx" }} {quoted(@path)}"
}

fn Change.summary(self) -> Text {
  modes = "{@now.octal()} to {@after.octal()}"
  if @kind is :regroup(group) { "{modes}, group {@now.group} to {group}" } else { modes }
}

// The group only changes while its bits are those of others, and the item is only closed after
// that. With a plus sign, chgrp can't take the number for a name.
pub fn plain_command(change: Change) -> Text {
  path = quoted(change.path)
  var steps = List<Text>()
  if change.kind is :regroup(group) {
    if change.now.group_bits() != change.now.others_bits() { steps.push("chmod g=o {path}") }
    steps.push("chgrp +{group} {path}")
  }

  steps.push("chmod {change.arguments()}")
  "{steps.join(" && ")}  # {change.summary()}"
}

// Calls a function of the script's. The device and the inode are unsigned, as stat(1) prints them.
pub fn checked_command(change: Change) -> Text {
  Change { path, stamp, now, .. } = change
  Identity { device, inode } = stamp.identity
  identity = "{u64.wrap(device)}:{u64.wrap(inode)} {stamp.changed}"
  if change.kind is :regroup(_) {
    "checked_regroup {quoted(path)}  {change.summary()}  {now.user} {identity}"
  } else {
    "checked_chmod {change.arguments()}  {change.summary()}  {now.user}:{now.group} {identity}"
  }
}
