// The simulated machine on which the tests in end_to_end/ run the real main.
import file_details
import server/scenarios { main_host }

// Without a list of mounts, every file would be unknown.
pub const root_mount: (Str, [u8]) = ("/proc/self/mountinfo", "1 1 8:1 / / rw - ext4 /dev/sda1 rw\n")

pub fn with_files(files: [(Str, [u8])], scene: fn()) {
  scenarios.run(main, autostart: false, files: files, scene)
}

// /srv/hr is closed, and far above the salaries. The rest is 755 or 644, apart from offer.pdf.
pub fn with_tree(scene: fn()) {
  files: List<(Str, [u8])> = [
    ("/srv/hr/comp/offer.pdf", ""),
    ("/srv/hr/comp/pay/2026.csv", ""),
    ("/srv/hr/comp/pay/2027.csv", ""),
    ("/srv/www/index.html", ""),
    ("/etc/group", "comp:x:50:\n"),
    root_mount,
  ]
  with_files(files, () => {
    chmod("/srv/hr", 0o750)
    chmod("/srv/hr/comp/offer.pdf", 0o640)
    scene()
  })
}

pub fn chmod(path: Path, mode: Int) {
  main_host().run_function(() => file_details.chmod(path, mode))
}

pub fn give_to_comp(path: Path) {
  main_host().run_function(() => file_details.chown(path, none, 50))
}

pub fn link(from: Path, at: Path) {
  main_host().run_function(() => file_details.make_hard_link(from, at))
}

pub fn symlink(target: Path, at: Path) {
  main_host().run_function(() => file_details.make_symlink(target, at))
}
