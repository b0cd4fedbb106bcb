// These tests run the real main on a simulated machine.
import file_details
import io
import sim
import server/scenarios { CommandResult, main_host, run_command, start_command, write_file }

// /srv/hr is closed, and far above the salaries. The rest is 755 or 644, apart from offer.pdf.
fn with_tree(scene: fn()) {
  files: List<(Str, [u8])> = [
    ("/srv/hr/comp/offer.pdf", ""),
    ("/srv/hr/comp/pay/2026.csv", ""),
    ("/srv/hr/comp/pay/2027.csv", ""),
    ("/srv/www/index.html", ""),
    ("/etc/group", "comp:x:50:\n"),
    ("/proc/self/mountinfo", "1 1 8:1 / / rw - ext4 /dev/sda1 rw\n"),
  ]
  scenarios.run(main, autostart: false, files: files, () => {
    chmod("/srv/hr", 0o750)
    chmod("/srv/hr/comp/offer.pdf", 0o640)
    scene()
  })
}

fn chmod(path: Path, mode: Int) {
  main_host().run_function(() => file_details.chmod(path, mode))
}

fn give_to_comp(path: Path) {
  main_host().run_function(() => file_details.chown(path, none, 50))
}

fn link(from: Path, at: Path) {
  main_host().run_function(() => file_details.make_hard_link(from, at))
}

test "salaries that only a folder above the tree protects" with scenarios {
  expected = """
    Survey of /srv/hr/comp: 3 sensitive files
            0  readable by everyone now
            2  one mistake from exposed
            1  behind two or more barriers
            0  with unknown protection

    Files with fewer than two barriers:
            1  /srv/hr/comp/pay/2026.csv  (only barrier: /srv/hr)
            1  /srv/hr/comp/pay/2027.csv  (only barrier: /srv/hr)

    Folders whose opening would expose the most files:
            2  /srv/hr  (mode 750, above the tree)

    For a plan of tighter modes, name the team with --team or --member.

    """
  with_tree(() => {
    expect run_command("/srv/hr/comp") == CommandResult { exit_code: 1, stdout: expected }
  })
}

test "a hard link is a route if it's in the tree, and makes the file unknown if not"
    with scenarios {
  with_tree(() => {
    link("/srv/hr/comp/pay/2027.csv", "/srv/www/leak.csv")
    expect run_command("/srv").stdout.contains("""
              0  /srv/www/leak.csv  (no barrier)
                 also /srv/hr/comp/pay/2027.csv  (only barrier: /srv/hr)
      """)
    expect run_command("/srv/hr").stdout
      .contains("  unknown  /srv/hr/comp/pay/2027.csv  (only barrier: /srv/hr)\n")
    expect run_command("/srv/www").stdout
      .contains("1  with unknown protection (1 readable by everyone now)\n")
  })
}

// A simulated file can't be mounted, but a second hard link shows the same inode and link count.
test "a mounted file doesn't hide a link that's outside the tree" with scenarios {
  with_tree(() => {
    chmod("/srv/hr/comp", 0o750)
    link("/srv/hr/comp/pay/2027.csv", "/srv/hr/comp/pay/b.csv")
    write_file(
      "/proc/self/mountinfo",
      """
        1 1 8:1 / / rw - ext4 /dev/sda1 rw
        2 1 8:1 /srv/hr/comp/pay/2027.csv /srv/hr/comp/pay/b.csv rw - ext4 /dev/sda1 rw

        """,
    )
    result = run_command("/srv/hr")
    expect result.exit_code == 1 and result.stdout.contains("""
        unknown  /srv/hr/comp/pay/2027.csv  (2 barriers)
                 also /srv/hr/comp/pay/b.csv  (2 barriers)
      """)
  })
}

test "without the list of mounts, every file is unknown, and the report says why" with scenarios {
  cause = "as the list of mounts in /proc/self/mountinfo couldn't be read"
  with_tree(() => {
    chmod("/srv/hr/comp", 0o750)
    chmod("/proc/self/mountinfo", 0o000)
    result = run_command("/srv/hr --team comp --sensitive *.csv")
    expect result.exit_code == 1 and result.stdout.contains("""
              0  behind two or more barriers
              2  with unknown protection

      Files with unknown protection, {cause}:
      """)
    expect not result.stdout.contains("links")
    expect run_command("/srv/hr --team comp --script").stdout
      .contains("\n# Every file is unknown, {cause}.\n")
  })
}

test "a route with one barrier names it, even if it's the file's own mode" with scenarios {
  with_tree(() => {
    chmod("/srv/www/index.html", 0o600)
    expect run_command("/srv/www").stdout.contains("index.html  (only barrier: its own mode)\n")
  })
}

test "--limit cuts the lists and says so, and --all lists every file" with scenarios {
  with_tree(() => {
    short = run_command("/srv/hr -n 1").stdout
    expect short.contains("2026.csv") and not short.contains("2027.csv")
    expect short.contains("  ... and 1 more (--all lists them)\n")
    expect run_command("/srv/hr --all").stdout.contains("2  /srv/hr/comp/offer.pdf  (2 barriers)\n")
  })
}

test "only a complete survey with no weak or unknown file exits with 0" with scenarios {
  with_tree(() => {
    chmod("/srv/hr/comp", 0o750)
    expect run_command("/srv/hr").exit_code == 0

    link("/srv/hr/comp/pay/2027.csv", "/srv/www/leak.csv")
    expect run_command("/srv/hr").exit_code == 1

    chmod("/srv/hr/comp/pay", 0o300)
    result = run_command("/srv/hr")
    expect result.exit_code == 3
      and result.stdout.contains("  /srv/hr/comp/pay: access is denied\n")
  })
}

test "--sensitive picks files by their name, their path or a folder above them" with scenarios {
  (options, heading) = each(
    ("--sensitive *.csv", "2 sensitive files"),
    ("--sensitive pay", "2 sensitive files"),
    ("--sensitive comp/", "3 sensitive files"),
    ("--sensitive /hr/*/offer.pdf", "1 sensitive file"),
    ("--sensitive www --sensitive *.csv --sensitive 2026.*", "3 sensitive files"),
  )
  with_tree(() => {
    expect run_command("/srv {options}").stdout.starts_with("Survey of /srv: {heading}\n")
  })
}

test "a sensitive file's other names are routes, even if they don't match" with scenarios {
  with_tree(() => {
    link("/srv/hr/comp/pay/2027.csv", "/srv/www/logo.png")
    expect run_command("/srv --sensitive pay").stdout.contains("0  /srv/www/logo.png  (no barrier)")
  })
}

test "a pattern that picks nothing is an error, and not an all-clear" with scenarios {
  with_tree(() => {
    expect run_command("/srv --sensitive pay --sensitive payrol")
      == CommandResult { exit_code: 2, stderr: "one-mistake: --sensitive payrol matches no file\n" }
    expect run_command("/srv --sensitive [a")
      == CommandResult { exit_code: 2, stderr: "one-mistake: --sensitive '[a' isn't a pattern\n" }
  })
}

test "a pattern that picks nothing doesn't hide a folder that couldn't be read" with scenarios {
  with_tree(() => {
    chmod("/srv/hr/comp/pay", 0o300)
    expect run_command("/srv --sensitive *.csv") == CommandResult {
      exit_code: 2,
      stderr: "one-mistake: --sensitive '*.csv' matches no file that was found, but /srv/hr/comp/pay wasn't surveyed: access is denied\n",
    }
  })
}

fn symlink(target: Path, at: Path) {
  main_host().run_function(() => file_details.make_symlink(target, at))
}

test "links that lead out of the tree are listed, and leave no all-clear" with scenarios {
  (options, files, python) = each(
    ("", 1, "  /srv/hr/comp/python: leads outside the tree, to /bin/python3\n"),
    (" --sensitive *.csv", 1, ""),
    (" --sensitive 2027.csv", 0, ""),
  )
  expected = """
    Survey of /srv/hr/comp: {files.with_noun("sensitive file", "sensitive files")}
            0  readable by everyone now
            0  one mistake from exposed
            {files}  behind two or more barriers
            0  with unknown protection

    Not surveyed, so files may be missing from this report:
      /srv/hr/comp/2027.csv: leads outside the tree, to '/srv/old pay/2027.csv'
      /srv/hr/comp/archive: leads outside the tree, to '/srv/old pay'
    {python}  /srv/hr/comp/up: leads outside the tree, to /srv/hr

    For a plan of tighter modes, name the team with --team or --member.

    """
  scenarios.run(main, autostart: false, () => {
    write_file("/proc/self/mountinfo", "1 1 8:1 / / rw - ext4 /dev/sda1 rw\n")
    write_file("/srv/hr/comp/own.csv", "")
    write_file("/srv/old pay/2027.csv", "")
    write_file("/bin/python3", "")
    chmod("/srv/hr", 0o750)
    chmod("/srv/hr/comp", 0o750)
    symlink("../comp/own.csv", "/srv/hr/comp/latest.csv")
    symlink("nothing", "/srv/hr/comp/gone.csv")
    symlink("../../old pay/2027.csv", "/srv/hr/comp/2027.csv")
    symlink("/bin/python3", "/srv/hr/comp/python")
    symlink("/srv/old pay", "/srv/hr/comp/archive")
    symlink("..", "/srv/hr/comp/up")
    expect run_command("/srv/hr/comp{options}") == CommandResult { exit_code: 3, stdout: expected }
  })
}

test "the plan closes the highest folder that the team's group has" with scenarios {
  expected = """
    Plan that keeps the access of group comp:
      chmod o-rwx /srv/hr/comp/pay  # 2775 to 2770
    That leaves 3 of 3 sensitive files behind two or more barriers.

    """
  with_tree(() => {
    give_to_comp("/srv/hr/comp/pay")
    chmod("/srv/hr/comp/pay", 0o2775)
    result = run_command("/srv/hr/comp --team comp")
    expect result.exit_code == 1 and result.stdout.ends_with(expected)

    chmod("/srv/hr/comp/pay", 0o2770)
    again = run_command("/srv/hr/comp --team comp")
    expect again.exit_code == 0 and again.stdout.contains("  no changes\n")
  })
}

test "a file that was opened by chmod o+rx is still given its second barrier" with scenarios {
  expected = """
    Plan that keeps the access of group comp:
      chmod o-rw /srv/hr/comp/pay/2026.csv  # 645 to 641
    That leaves 1 of 1 sensitive file behind two or more barriers.

    """
  with_tree(() => {
    give_to_comp("/srv/hr/comp/pay/2026.csv")
    chmod("/srv/hr/comp/pay/2026.csv", 0o645)
    expect run_command("/srv/hr/comp --team comp --sensitive 2026.csv").stdout.ends_with(expected)
  })
}

test "the plan lists what it can't protect" with scenarios {
  expected = """
    Plan that keeps the access of group comp, user 0:
      chmod o-rwx /srv/hr/comp/pay/2026.csv  # 644 to 640
    That leaves 1 of 3 sensitive files behind two or more barriers.

    Still at risk after the plan:
            1  /srv/hr/comp/pay/2027.csv  (only barrier: /srv/hr)
      unknown  /srv/hr/comp/offer.pdf  (2 barriers)
    Closing more might lock the team out.
    To let the plan give those files and their folders to a --team group, add --regroup GROUP.
    To find a file's other links, run: find MOUNT_POINT -xdev -samefile FILE

    """
  with_tree(() => {
    give_to_comp("/srv/hr/comp/pay/2026.csv")
    link("/srv/hr/comp/offer.pdf", "/srv/www/offer.pdf")
    expect run_command("/srv/hr/comp --team comp --member 0").stdout.ends_with(expected)
  })
}

test "a file that's already in the team's group gets advice about its folder" with scenarios {
  with_tree(() => {
    chmod("/srv/hr", 0o755)
    give_to_comp("/srv/hr/comp/offer.pdf")
    expect run_command("/srv/hr --team comp --sensitive offer.pdf").stdout
      .contains("give those files and their folders to a --team group, add --regroup")
  })
}

test "whoever follows the advice gets a plan that protects the file" with scenarios {
  (above_mode, folder_mode, file_mode) =
    each((0o750, 0o755, 0o644), (0o755, 0o750, 0o644), (0o755, 0o755, 0o640), (0o755, 0o755, 0o644))
  with_tree(() => {
    give_to_comp("/srv/hr/comp/pay/2027.csv")
    chmod("/srv/hr", above_mode)
    chmod("/srv/hr/comp", folder_mode)
    chmod("/srv/hr/comp/pay/2026.csv", file_mode)
    command = "/srv/hr/comp --team comp --sensitive *.csv"
    advice = run_command(command).stdout
    added = if advice.contains("add --regroup GROUP") { " --regroup comp" } else { "" }
    expect run_command(command + added).stdout.contains("That leaves 2 of 2 sensitive files")
  })
}

test "with --regroup, the plan gives what it can't close to the team's group" with scenarios {
  expected = """
    Plan that keeps the access of group comp:
      chmod g=o /srv/hr/comp && chgrp +50 /srv/hr/comp && chmod o-rwx /srv/hr/comp  # 775 to 750, group 0 to 50
      chgrp +50 /srv/hr/memo && chmod o-rwx /srv/hr/memo  # 644 to 640, group 0 to 50
    That leaves 4 of 4 sensitive files behind two or more barriers.

    """
  with_tree(() => {
    give_to_comp("/srv/hr")
    write_file("/srv/hr/memo", "")
    chmod("/srv/hr/comp", 0o775)
    expect run_command("/srv/hr --team comp --regroup comp --private 0:0").stdout
      .ends_with(expected)
  })
}

test "with --regroup, the advice gives way to what's left open, and why" with scenarios {
  expected = """
    Left open:
      /srv/hr/comp: its group has a right that others lack. If only its owner is in that group, add --private 0:0
      /srv/hr/a: it's setuid
      /srv/hr/b: others have a right that its group lacks
      /srv/hr/c: root could no longer run it, as only its group has an execute bit
      /srv/hr/d: it couldn't be checked for an ACL

    """
  modes: List<(Str, Int)> = [("a", 0o4644), ("b", 0o604), ("c", 0o654), ("d", 0o044)]
  with_tree(() => {
    give_to_comp("/srv/hr")
    chmod("/srv/hr/comp", 0o775)
    chmod("/srv/hr/comp/pay", 0o2755)
    chmod("/srv/hr/comp/pay/2026.csv", 0o664)
    for (name, mode) in modes {
      write_file("/srv/hr/{name}", "")
      chmod("/srv/hr/{name}", mode)
    }

    command = "/srv/hr --team comp --regroup comp"
    whole = run_command(command).stdout
    expect whole.ends_with("(only barrier: /srv/hr)\n\n{expected}")
    expect run_command("{command} -n 1").stdout
      .ends_with("add --private 0:0\n  ... and 4 more (--all lists them)\n")
    expect not run_command("{command} --private 0:0").stdout.contains("  /srv/hr/comp:")

    // That option would now be refused.
    write_file("/etc/passwd", "ann:x:1001:0::/:/bin/sh\n")
    expect run_command(command).stdout
      .contains("lack. That group has user ann, who isn't its owner\n")
  })
}

const checked_chmod: Str = embed "checked_chmod.bash"

test "--script prints just the plan, and says if the survey had gaps" with scenarios {
  heading = """
    #!/bin/bash
    # Plan for /srv that keeps the access of group comp.
    # That leaves 3 of 3 sensitive files behind two or more barriers.
    # Part of the tree wasn't surveyed.
    # bash reads all of this block first, so none of it runs if it's cut short.
    \{ source /dev/stdin << 'END'

    """
  with_tree(() => {
    give_to_comp("/srv/hr")
    give_to_comp("/srv/hr/comp")
    chmod("/srv/www", 0o311)
    comp = main_host().run_function(() => file_details.metadata("/srv/hr/comp", follow: false))
      else panic("the folder is there")
    changes = """
      checked_chmod o-rwx /srv/hr/comp  755 to 750  0:50 {comp.device}:{comp.inode} {comp.changed}
      exit $status
      END
      }

      """
    expect run_command("/srv --team comp --script")
      == CommandResult { exit_code: 3, stdout: "{heading}{checked_chmod}\n{changes}" }
    expect run_command("/srv --script").stderr.contains("--script needs --team or --member")
  })
}

test "mistakes on the command line" with scenarios {
  with_tree(() => {
    expect run_command("x")
      == CommandResult { exit_code: 2, stderr: "one-mistake: \"x\": no such file or folder\n" }
    expect run_command("/srv --team cmop") == CommandResult {
      exit_code: 2,
      stderr: "one-mistake: no group cmop is in /etc/group, so give its number\n",
    }

    expect run_command("").exit_code == 2 and run_command("/srv -n -1").exit_code == 2
  })
}

test "a command that's refused prints no script" with scenarios {
  (arguments, complaint) = each(
    ("comp", "--team"),
    ("archive --team 1000", "archive"),
    ("comp/2027.csv --team 1000", "2027.csv"),
    ("comp --team 1000 --sensitive *.csv --sensitive *.xlsx", "xlsx"),
  )
  scenarios.run(main, autostart: false, files: [("comp/2027.csv", "id,pay\n")], () => {
    result = run_command("{arguments} --script")
    expect result.exit_code == 2 and result.stdout == "" and result.stderr.contains(complaint)
  })
}

test "a --regroup or a --private that can't be right is refused" with scenarios {
  (options, complaint) = each(
    ("--regroup 63000", "--regroup 63000 isn't one of the --team groups"),
    ("--private 61002:61002 --script", "--private 61002:61002 needs --regroup"),
    ("--regroup 62000 --private 61002", "--private 61002 isn't of the form USER:GROUP"),
    (
      "--regroup 62000 --private 61002:0 --script",
      "--private 61002:0 isn't true, as that group also has user root",
    ),
  )
  files: List<(Str, [u8])> = [
    ("comp/2027.csv", "id,pay\n"),
    ("/etc/passwd", "root:x:0:0::/root:/bin/sh\n"),
  ]
  scenarios.run(main, autostart: false, files: files, () => {
    expect run_command("comp --team 62000 {options}")
      == CommandResult { exit_code: 2, stderr: "one-mistake: {complaint}\n" }
  })
}

test "a folder or a pattern that's wrong for all of the folders is refused" with scenarios {
  (arguments, complaint) = each(
    ("comp archive --team 62000", "\"archive\": no such file or folder"),
    ("comp exports/bank.xlsx --team 62000 --script", "\"exports/bank.xlsx\": it isn't a folder"),
    (
      "comp exports --sensitive /2027.csv --sensitive /bank.xlsx --sensitive *.ods",
      "--sensitive '*.ods' matches no file",
    ),
    ("comp exports --sensitive exports/bank.xlsx", "--sensitive exports/bank.xlsx matches no file"),
  )
  files: List<(Str, [u8])> = [("comp/2027.csv", "id,pay\n"), ("exports/bank.xlsx", "x\n")]
  scenarios.run(main, autostart: false, files: files, () => {
    expect run_command(arguments)
      == CommandResult { exit_code: 2, stderr: "one-mistake: {complaint}\n" }
  })
}

test "with folders that overlap, a pattern for folders still matches no file" with scenarios {
  patterns = "--sensitive /2027.csv --sensitive /pay/2027.csv --sensitive 2027.csv/"
  scenarios.run(main, autostart: false, files: [("comp/pay/2027.csv", "id,pay\n")], () => {
    expect run_command("comp comp/pay comp {patterns}") == CommandResult {
      exit_code: 2,
      stderr: "one-mistake: --sensitive 2027.csv/ matches no file\n",
    }
  })
}

test "several folders get one report, whose lists are each cut once" with scenarios {
  expected = """
    Survey of '/srv/hr/pay exports', /srv/hr/comp: 4 sensitive files
            0  readable by everyone now
            3  one mistake from exposed
            1  behind two or more barriers
            0  with unknown protection

    Files with fewer than two barriers:
            1  '/srv/hr/pay exports/bank.csv'  (only barrier: /srv/hr)
               also /srv/hr/comp/pay/2027.csv  (only barrier: /srv/hr)
      ... and 2 more (--all lists them)

    Folders whose opening would expose the most files:
            3  /srv/hr  (mode 750, above the tree)

    Plan that keeps the access of group comp:
      chmod o-rwx '/srv/hr/pay exports'  # 755 to 750
      chmod o-rwx /srv/hr/comp  # 755 to 750
    That leaves 4 of 4 sensitive files behind two or more barriers.

    """
  with_tree(() => {
    write_file("/srv/hr/pay exports/tax.csv", "")
    link("/srv/hr/comp/pay/2027.csv", "/srv/hr/pay exports/bank.csv")
    symlink("../pay exports", "/srv/hr/comp/out")
    give_to_comp("/srv/hr/comp")
    give_to_comp("/srv/hr/pay exports")
    command = "/srv/hr/comp/out /srv/hr/comp --team comp"
    expect run_command("{command} -n 1") == CommandResult { exit_code: 1, stdout: expected }
    expect run_command("{command} --script").stdout.starts_with(
      "#!/bin/bash\n# Plan for '/srv/hr/pay exports', /srv/hr/comp that keeps the access of group comp.\n"
    )
  })
}

test "a folder that's inside another isn't above the tree, and isn't counted twice" with scenarios {
  folders = each("/srv/hr/comp /srv", "/srv /srv/hr/comp", "/srv /srv")
  with_tree(() => {
    give_to_comp("/srv/hr/comp")
    (heading, rest) = run_command("{folders} --team comp").stdout.cut('\n')
    expect heading == "Survey of {folders.replace(" ", ", ")}: 4 sensitive files"
    expect rest == run_command("/srv --team comp").stdout.cut('\n').1
  })
}

test "a reader that goes away ends the tool with 141" with scenarios {
  with_tree(() => {
    process = start_command("/srv")
    process.close_output()
    expect process.wait_for_exit(1m) == 141
  })
}

fn rename(from: Path, to: Path) { main_host().run_function(() => io.rename(from, to)) }

const most_operations = 90

// Makes the change just before that file operation of the survey's, if it has so many.
fn survey_during(command: Str, operation: Int, change: concurrent fn()) -> CommandResult {
  (result, changed) =
    sim.pause_at_file_operation(operation, 1m, () => run_command(command), _ => change())
  if operation == most_operations { expect changed is none }  // So no operation was left out.
  result
}

test "an exposed file that's moved during the survey doesn't leave an all-clear" with scenarios {
  operation = each(1..=most_operations)
  (from, to): (Path, Path) =
    each(("/srv/www", "/srv/site"), ("/srv/www/index.html", "/srv/index.html"))
  with_tree(() => {
    chmod("/srv/hr/comp", 0o750)
    expect survey_during("/srv", operation, () => rename(from, to)).exit_code is 1 | 3
  })
}

fn point_current_at(target: Path) {
  main_host().run_function(() => {
    file_details.make_symlink(target, "/new")
    io.rename("/new", "/current")
  })
}

test "an exposed file isn't given the barriers of a folder that the top's link used to name"
    with scenarios {
  operation = each(1..=most_operations)
  with_tree(() => {
    chmod("/srv/hr/comp", 0o750)
    point_current_at("/srv/hr/comp/pay")
    result = survey_during("/current --all", operation, () => point_current_at("/srv/www"))
    expect not result.stdout.contains("index.html  (2 barriers)")
  })
}

// What someone else might do to the tree.
type Edit =
  | move(Path, Path)
  | link(Path, Path)
  | remove(Path)
  | chmod(Path, Int)
  | chown(Path, Int?, Int?)
  | write(Path)
  | swap(Path, Path)
  | point_current_at(Path)

fn Edit.apply(self) {
  match self {
    :move(from, to) => rename(from, to)
    :link(from, at) => link(from, at)
    :remove(path) => main_host().run_function(() => io.remove_tree(path))
    :chmod(path, mode) => chmod(path, mode)
    :chown(path, user, group) =>
      main_host().run_function(() => file_details.chown(path, user, group))
    :write(path) => main_host().run_function(() => io.append_lines(path, "id,pay\n"))
    :swap(a, b) => expect main_host().run_function(() => io.swap(a, b))
    :point_current_at(target) => point_current_at(target)
  }
}

// The moves go to both ends of the walk, and out of the tree.
fn each_edit() -> Edit {
  path: Path = each("/srv/hr/comp/pay", "/srv/www/index.html")
  each(
    Edit.move(path, "/srv/a"),
    Edit.move(path, "/srv/hr/z"),
    Edit.move(path, "/outside"),
    Edit.link("/srv/hr/comp/offer.pdf", "{path}.link"),
    Edit.remove(path),
    Edit.chmod(path, 0o700),
  )
}

// The report is the one from before the change or the one from after it, or says that it can't
// tell.
fn expect_no_mixed_report(command: Str, change: Edit) {
  before = run_command(command)
  during = survey_during(command, each(1..=most_operations), () => change.apply())
  after = run_command(command)
  expect before.exit_code == 1

  // A file that gains a link between two sightings is unknown, which is a way to say so.
  if change is :link(_, _) and during.stdout.contains(" 1  with unknown protection") {
    expect during.exit_code is 1 | 3
  } else {
    expect during == before or during == after or during.exit_code is 2 | 3
  }
}

test "a tree that changes during the survey gives no mixed report" with scenarios {
  change = each_edit()
  with_tree(() => {
    expect_no_mixed_report("/srv --all", change)
    expect run_command("/srv").exit_code is 0 | 1
  })
}

test "a way to the top that changes during the survey gives no mixed report" with scenarios {
  change = each(
    Edit.point_current_at("/srv/www"),
    Edit.swap("/srv/hr/comp", "/srv/www"),
    Edit.swap("/srv/hr", "/srv/www"),
    Edit.move("/srv/hr", "/moved"),
    Edit.chmod("/srv/hr", 0o755),
  )
  with_tree(() => {
    write_file("/srv/www/comp/jobs.html", "")
    point_current_at("/srv/hr/comp")
    expect_no_mixed_report("/current --all", change)
  })
}

test "a link out of the tree isn't missed when its path changes during the survey" with scenarios {
  change = each(
    Edit.move("/srv/hr", "/moved"),
    Edit.swap("/srv/hr", "/srv/www"),
    Edit.move("/srv/hr/comp/pay/link", "/srv/hr/comp/link"),
  )
  with_tree(() => {
    chmod("/srv/hr/comp", 0o750)
    symlink("/etc/group", "/srv/hr/comp/pay/link")
    write_file("/srv/www/comp/pay/link", "")
    during = survey_during("/srv/hr/comp", each(1..=most_operations), () => change.apply())
    expect during.exit_code is 2 | 3 or during == run_command("/srv/hr/comp")
  })
}

test "an exposed file that's moved between two folders doesn't leave an all-clear" with scenarios {
  folders = each("/srv/www /srv/site", "/srv/site /srv/www")
  change = each(
    Edit.move("/srv/www/index.html", "/srv/site/index.html"),
    Edit.swap("/srv/www", "/srv/site"),
  )
  with_tree(() => {
    main_host().run_function(() => io.make_folders("/srv/site"))
    during = survey_during(folders, each(1..=most_operations), () => change.apply())
    expect during.exit_code is 2 | 3
      or (during.exit_code == 1 and during.stdout.contains("index.html  (no barrier)"))
  })
}

test "a change between the walks of two nested folders gives no mixed report" with scenarios {
  folders = each("/srv/hr/comp/pay /srv/hr", "/srv/hr /srv/hr/comp/pay")
  change = each(
    Edit.move("/srv/hr/comp", "/srv/hr/z"),
    Edit.swap("/srv/hr/comp/pay", "/srv/www"),
    Edit.swap("/srv/hr", "/srv/www"),
    Edit.chmod("/srv/hr/comp", 0o700),
  )
  with_tree(() => expect_no_mixed_report("{folders} --all", change))
}

fn is_listed(result: CommandResult, path: Path) -> Bool {
  result.exit_code == 3 and result.stdout.contains("\n  {path.display()}: ")
}

fn with_one_file(mode: Int, scene: fn()) {
  scenarios.run(main, autostart: false, () => {
    write_file("/proc/self/mountinfo", "1 1 8:1 / / rw - ext4 /dev/sda1 rw\n")
    write_file("/hr/comp/1.csv", "")
    chmod("/hr", 0o750)
    chmod("/hr/comp/1.csv", mode)
    scene()
  })
}

test "a file that never had two barriers at once isn't shown with two" with scenarios {
  with_one_file(0o644, () => {
    during = survey_during("/hr/comp", each(1..=most_operations), () => {
      chmod("/hr", 0o755)
      chmod("/hr/comp/1.csv", 0o640)
    })

    expect during.exit_code == 1 or is_listed(during, "/hr")
  })
}

// Each way to change the item, beside the edit that undoes it.
fn changes_to(path: Path) -> List<(Edit, Edit)> {
  found = main_host().run_function(() => file_details.metadata(path, follow: false))
    else panic("the item is there")
  var changes: List<(Edit, Edit)> = [
    (:chmod(path, found.mode ^ 0o005), :chmod(path, found.mode)),
    (:chmod(path, found.mode ^ 0o1000), :chmod(path, found.mode)),
    (:chown(path, 61001, none), :chown(path, found.user, none)),
    (:chown(path, none, 61001), :chown(path, none, found.group)),
  ]
  if found.kind is :file { changes.push((:link(path, "/leak"), :remove("/leak"))) }
  changes
}

// So every item is first seen before any is last seen, and the report was true between the two.
test "there's a moment in a survey at which any change to any item is listed" with scenarios {
  command = each("/srv/hr/comp /srv/www", "/srv/www /srv/hr/comp/pay /srv/hr/comp --sensitive pay")
  items: List<Path> = [
    "/srv/www/index.html",
    "/srv/hr/comp/offer.pdf",
    "/srv/hr/comp/pay/2026.csv",
    "/srv/hr/comp/pay/2027.csv",
    "/srv/hr/comp/pay",
    "/srv/hr/comp",
    "/srv/www",
    "/srv/hr",
    "/srv",
  ]
  with_tree(() => {
    link("/srv/hr/comp/pay/2027.csv", "/srv/hr/comp/pay/copy.csv")
    operations = List.filled_by(most_operations, at => at + 1)
    expect operations.any(operation => {
      items.all(path => are_changes_listed(command, operation, path))
    })
  })
}

fn are_changes_listed(command: Str, operation: Int, path: Path) -> Bool {
  changes_to(path).all(((change, undo)) => {
    during = survey_during(command, operation, () => change.apply())
    undo.apply()
    is_listed(during, path)
  })
}

test "writing to a file, or adding or removing things above the tree, is no change" with scenarios {
  change = each(Edit.write("/hr/comp/1.csv"), Edit.write("/hr/new.txt"), Edit.remove("/hr/old"))
  with_one_file(0o640, () => {
    write_file("/hr/old/1.csv", "")
    before = run_command("/hr/comp")
    during = survey_during("/hr/comp", each(1..=most_operations), () => change.apply())
    expect before.exit_code == 0 and during == before
  })
}
