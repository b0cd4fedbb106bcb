import ./permissions { AclSearch, Grant, Mode }
import ./samples { comp, comp_team, file, folder }

const ann: u32 = 1001
const anns_group: u32 = 101
const anns_own = Private { user: ann, group: anns_group }

fn open_tree() -> Tree { Tree { folders: [folder(none, 0o755)], files: [] } }

// What stands in the way of regrouping a folder of ann's for her team.
fn obstacle_for(mode: Mode, private: [Private]) -> Obstacle? {
  Regrouping { group: comp, private }.folder_obstacle(
    open_tree(),
    comp_team(),
    folder(0, mode, ann, anns_group),
  )
}

test obstacle_for {
  0o755, []                                  => none
  0o711, []                                  => none
  0o1777, []                                 => none
  0o2755, []                                 => :setgid
  0o4755, []                                 => :setuid
  0o705, []                                  => :others_have_more
  0o775, []                                  => :needs_private(anns_own)
  0o751, []                                  => :needs_private(anns_own)
  0o775, [anns_own]                          => none
  0o765, [anns_own]                          => :others_have_more
  0o2775, []                                 => :setgid  // So --private alone wouldn't do.
  0o775, [Private { user: 1002, group: anns_group }] => :needs_private(anns_own)
  0o775, [Private { user: ann, group: 102 }] => :needs_private(anns_own)
}

test "an item is left alone if it has an ACL, or may have one" {
  (search, expected): (AclSearch, Obstacle?) =
    each((:absent, none), (:present, :acl), (:unknown, :unknown_acl))
  var inner = folder(0, 0o755, ann, anns_group), salaries = file([0], 0o644, ann, anns_group)
  inner.permissions.acl_search = search
  salaries.permissions.acl_search = search
  expect Regrouping { group: comp }.folder_obstacle(open_tree(), comp_team(), inner) == expected
  expect Regrouping { group: comp }.file_obstacle(open_tree(), comp_team(), salaries) == expected
}

test "a folder that's out of scope is left alone" {
  inner = Folder { ..folder(0, 0o755, ann, anns_group), is_in_scope: false }
  expect Regrouping { group: comp }.folder_obstacle(open_tree(), comp_team(), inner)
    == :out_of_scope
}

test "a member who may be outside the group only counts where they can get to" {
  regrouping = Regrouping { group: comp }
  team =
    comp_team() + [each(Member { user: 1005, groups: [] }, Member { user: none, groups: [60] })]
  inner = folder(1, 0o755, ann, anns_group)
  var tree = Tree { folders: [folder(none, 0o755), folder(0, 0o770, 0, comp)], files: [] }
  expect regrouping.folder_obstacle(tree, team, inner) is none
  expect regrouping.file_obstacle(tree, team, file([1], 0o644, ann)) is none
  expect regrouping.file_obstacle(tree, team, file([1, 0], 0o644, ann)) == :team_outside_group
  expect regrouping.file_obstacle(tree, team, File {
    ..file([1], 0o644, ann),
    has_unseen_names: true,
  }) == :team_outside_group

  tree.folders[1].permissions.acl = [Grant { holder: :user(1005), rights: 5 }]
  expect regrouping.folder_obstacle(tree, team, inner) == :team_outside_group
}

test "a file keeps an execute bit, so that root can still run it" {
  (mode, expected): (Mode, Obstacle?) =
    each((0o654, :last_execute_bit), (0o674, :last_execute_bit), (0o754, none), (0o655, none))
  regrouping = Regrouping { group: comp, private: [anns_own] }
  expect regrouping.file_obstacle(open_tree(), comp_team(), file([0], mode, ann, anns_group))
    == expected
}
