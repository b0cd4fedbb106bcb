import ./permissions { Mode }
import ./samples { file, folder }

fn protection_under(outer: Mode, inner: Mode, own: Mode) -> Protection {
  protections(Tree { folders: [folder(none, outer), folder(0, inner)], files: [file([1], own)] })[0]
}

test protection_under {
  0o755, 0o755, 0o644  => :known(0)
  0o750, 0o755, 0o644  => :known(1)
  0o755, 0o755, 0o640  => :known(1)
  0o750, 0o700, 0o600  => :known(3)
  0o711, 0o751, 0o644  => :known(0)  // These can be entered without being listed.
  0o754, 0o756, 0o644  => :known(2)  // These can be listed without being entered.
  0o755, 0o755, 0o643  => :known(1)
  0o001, 0o1777, 0o004 => :known(0)
}

test "a file is as safe as its weakest name, in whichever order they were found" {
  folders = [folder(none, 0o755), folder(0, 0o700), folder(1, 0o700), folder(0, 0o755)]
  files = [file([2], 0o644), file([2, 1], 0o644), file([3, 2], 0o644), file([2, 3], 0o600)]
  expect protections(Tree { folders, files }) == [:known(2), :known(1), :known(0), :known(1)]
}

test "a file with an unseen name is unknown, however well its found names are protected" {
  files = [File { ..file([0], 0o600), has_unseen_names: true }]
  expect protections(Tree { folders: [folder(none, 0o700)], files }) == [:unknown(2)]
}
