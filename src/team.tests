import ./permissions { Grant, Mode }
import ./samples { comp, comp_team, file, folder }

const execs: u32 = 60
const ann: u32 = 1001
const bob: u32 = 1002

// Whether an open folder of ann's, in this group, can be closed when it's inside `gate`.
fn can_close_inside(gate: Folder, group: u32, team: [Member]) -> Bool {
  inner = folder(0, 0o755, ann, group)
  can_close_folder(Tree { folders: [gate, inner], files: [] }, team, inner)
}

fn can_close_for_comp(gate_mode: Mode, gate_user: u32, gate_group: u32, group: u32) -> Bool {
  can_close_inside(folder(none, gate_mode, gate_user, gate_group), group, comp_team())
}

test can_close_for_comp {
  0o755, 0, 0, comp        => true
  0o755, 0, 0, execs       => false
  0o750, 0, comp, execs    => false  // The team gets in here, and is then among the others.
  0o750, 0, execs, execs   => true   // Only those of the team who are also execs get this far.
  0o750, ann, execs, execs => true
  0o750, bob, execs, execs => false  // Bob may be in the team without being an exec.
  0o700, ann, comp, execs  => true
  0o751, 0, execs, execs   => false
}

test "a member who is named counts with their own user and groups" {
  open = folder(none, 0o755)
  expect can_close_inside(open, comp, [Member { user: ann, groups: [] }])
  expect can_close_inside(open, comp, [Member { user: bob, groups: [execs, comp] }])
  expect not can_close_inside(open, comp, comp_team() + [Member { user: bob, groups: [execs] }])
  expect can_close_inside(folder(none, 0o700, 1003), comp, [Member { user: bob, groups: [] }])
}

test "an ACL can let the team through a gate, or name it on the folder to close" {
  acl: List<Grant> = [
    Grant { holder: :group(execs), rights: 5 },
    Grant { holder: :group(comp), rights: 5 },
  ]
  var gate = folder(none, 0o750, 0, execs)
  gate.permissions.acl = acl
  expect not can_close_inside(gate, execs, comp_team())

  gate.permissions.mode = 0o755
  expect can_close_folder(Tree { folders: [gate], files: [] }, comp_team(), gate)

  gate.permissions.mode = 0o705  // With an empty mask, the team falls among the others.
  expect not can_close_folder(Tree { folders: [gate], files: [] }, comp_team(), gate)
}

test "a folder that's out of scope is neither closed nor trusted as a gate" {
  gate = Folder { ..folder(none, 0o750, 0, execs), is_in_scope: false }
  expect not can_close_inside(gate, execs, comp_team())
  expect not can_close_folder(Tree { folders: [gate], files: [] }, [], gate)
}

test "a file can only be closed if that's safe on every route, seen or not" {
  tree = Tree { folders: [folder(none, 0o755), folder(0, 0o700, ann)], files: [] }
  expect can_close_file(tree, comp_team(), file([1], 0o644, ann))
  expect not can_close_file(tree, comp_team(), file([1, 0], 0o644, ann))
  expect not can_close_file(tree, comp_team(), File {
    ..file([1], 0o644, ann),
    has_unseen_names: true,
  })

  expect can_close_file(tree, comp_team(), File {
    ..file([0], 0o644, ann, comp),
    has_unseen_names: true,
  })
}

test "an open folder whose mode shuts out a group keeps that group from what's in it" {
  expect can_close_inside(folder(none, each(0o705, 0o1223), 0, comp), execs, comp_team())

  // Only execs get through the first, and they don't get through the second.
  folders = [folder(none, 0o750, 0, execs), folder(0, 0o705, 0, execs), folder(1, 0o755)]
  expect can_close_folder(Tree { folders, files: [] }, comp_team(), folders[2])
}

test "a file can be closed for a team that may include root, whoever can run it" {
  tree = Tree { folders: [folder(none, 0o755)], files: [] }
  team = each(comp_team(), [Member { user: 0, groups: [] }], [Member { user: bob, groups: [comp] }])
  expect can_close_file(tree, team, file([0], each(0o647, 0o747, 0o657, 0o646), ann, comp))
}
