// What the report says of a tree that holds still, and the exit code.
import server/scenarios { CommandResult, run_command, start_command, write_file }
import ../main { chmod, give_to_comp, link, root_mount, symlink, with_files, with_tree }

test "salaries that only a folder above the tree protects" with scenarios {
  expected = """
    Survey of /srv/hr/comp: 3 sensitive files
            0  readable by everyone now
            2  one mistake from exposed
            1  behind two or more barriers
            0  with unknown protection

    Files with fewer than two barriers:
            1  /srv/hr/comp/pay/2026.csv  (only barrier: /srv/hr)
            1  /srv/hr/comp/pay/2027.csv  (only barrier: /srv/hr)

    Folders whose opening would expose the most files:
            2  /srv/hr  (mode 750, above the tree)

    For a plan of tighter modes, name the team with --team or --member.

    """
  with_tree(() => {
    expect run_command("/srv/hr/comp") == CommandResult { exit_code: 1, stdout: expected }
  })
}

test "a hard link is a route if it's in the tree, and makes the file unknown if not"
    with scenarios {
  with_tree(() => {
    link("/srv/hr/comp/pay/2027.csv", "/srv/www/leak.csv")
    expect run_command("/srv").stdout.contains("""
              0  /srv/www/leak.csv  (no barrier)
                 also /srv/hr/comp/pay/2027.csv  (only barrier: /srv/hr)
      """)
    expect run_command("/srv/hr").stdout
      .contains("  unknown  /srv/hr/comp/pay/2027.csv  (only barrier: /srv/hr)\n")
    expect run_command("/srv/www").stdout
      .contains("1  with unknown protection (1 readable by everyone now)\n")
  })
}

// A simulated file can't be mounted, but a second hard link shows the same inode and link count.
test "a mounted file doesn't hide a link that's outside the tree" with scenarios {
  with_tree(() => {
    chmod("/srv/hr/comp", 0o750)
    link("/srv/hr/comp/pay/2027.csv", "/srv/hr/comp/pay/b.csv")
    write_file(
      "/proc/self/mountinfo",
      """
        1 1 8:1 / / rw - ext4 /dev/sda1 rw
        2 1 8:1 /srv/hr/comp/pay/2027.csv /srv/hr/comp/pay/b.csv rw - ext4 /dev/sda1 rw

        """,
    )
    result = run_command("/srv/hr")
    expect result.exit_code == 1 and result.stdout.contains("""
        unknown  /srv/hr/comp/pay/2027.csv  (2 barriers)
                 also /srv/hr/comp/pay/b.csv  (2 barriers)
      """)
  })
}

test "without the list of mounts, every file is unknown, and the report says why" with scenarios {
  cause = "as the list of mounts in /proc/self/mountinfo couldn't be read"
  with_tree(() => {
    chmod("/srv/hr/comp", 0o750)
    chmod("/proc/self/mountinfo", 0o000)
    result = run_command("/srv/hr --team comp --sensitive *.csv")
    expect result.exit_code == 1 and result.stdout.contains("""
              0  behind two or more barriers
              2  with unknown protection

      Files with unknown protection, {cause}:
      """)
    expect not result.stdout.contains("links")
    expect run_command("/srv/hr --team comp --script").stdout
      .contains("\n# Every file is unknown, {cause}.\n")
  })
}

test "a route with one barrier names it, even if it's the file's own mode" with scenarios {
  with_tree(() => {
    chmod("/srv/www/index.html", 0o600)
    expect run_command("/srv/www").stdout.contains("index.html  (only barrier: its own mode)\n")
  })
}

test "--limit cuts the lists and says so, and --all lists every file" with scenarios {
  with_tree(() => {
    short = run_command("/srv/hr -n 1").stdout
    expect short.contains("2026.csv") and not short.contains("2027.csv")
    expect short.contains("  ... and 1 more (--all lists them)\n")
    expect run_command("/srv/hr --all").stdout.contains("2  /srv/hr/comp/offer.pdf  (2 barriers)\n")
  })
}

test "-n 0 leaves only the length of each list, and the whole plan" with scenarios {
  expected = """
    Files with fewer than two barriers:
      ... and 2 more (--all lists them)

    Folders whose opening would expose the most files:
      ... and 1 more (--all lists them)

    Plan that keeps the access of group 50:
      chmod o-rwx /comp/1.csv  # 644 to 640
      chmod o-rwx /comp/2.csv  # 644 to 640
    That leaves 2 of 2 sensitive files behind two or more barriers.

    """
  with_files([root_mount, ("/comp/1.csv", ""), ("/comp/2.csv", "")], () => {
    chmod("/comp", 0o750)
    give_to_comp("/comp")
    give_to_comp("/comp/1.csv")
    give_to_comp("/comp/2.csv")
    short = run_command("/comp --team 50 -n 0")
    expect short.exit_code == 1 and short.stdout.ends_with(expected)
    expect run_command("/comp --team 50 -n 0 --all").stdout.contains("""
              1  /comp/1.csv  (only barrier: /comp)
              1  /comp/2.csv  (only barrier: /comp)

      Folders whose opening would expose the most files:
              2  /comp  (mode 750)
      """)
  })
}

test "only a complete survey with no weak or unknown file exits with 0" with scenarios {
  with_tree(() => {
    chmod("/srv/hr/comp", 0o750)
    expect run_command("/srv/hr").exit_code == 0

    link("/srv/hr/comp/pay/2027.csv", "/srv/www/leak.csv")
    expect run_command("/srv/hr").exit_code == 1

    chmod("/srv/hr/comp/pay", 0o300)
    result = run_command("/srv/hr")
    expect result.exit_code == 3
      and result.stdout.contains("  /srv/hr/comp/pay: access is denied\n")
  })
}

test "links that lead out of the tree are listed, and leave no all-clear" with scenarios {
  (options, files, python) = each(
    ("", 1, "  /srv/hr/comp/python: leads outside the tree, to /bin/python3\n"),
    (" --sensitive *.csv", 1, ""),
    (" --sensitive 2027.csv", 0, ""),
  )
  expected = """
    Survey of /srv/hr/comp: {files.with_noun("sensitive file", "sensitive files")}
            0  readable by everyone now
            0  one mistake from exposed
            {files}  behind two or more barriers
            0  with unknown protection

    Not surveyed, so files may be missing from this report:
      /srv/hr/comp/2027.csv: leads outside the tree, to '/srv/old pay/2027.csv'
      /srv/hr/comp/archive: leads outside the tree, to '/srv/old pay'
    {python}  /srv/hr/comp/up: leads outside the tree, to /srv/hr

    For a plan of tighter modes, name the team with --team or --member.

    """
  with_files([root_mount], () => {
    write_file("/srv/hr/comp/own.csv", "")
    write_file("/srv/old pay/2027.csv", "")
    write_file("/bin/python3", "")
    chmod("/srv/hr", 0o750)
    chmod("/srv/hr/comp", 0o750)
    symlink("../comp/own.csv", "/srv/hr/comp/latest.csv")
    symlink("nothing", "/srv/hr/comp/gone.csv")
    symlink("../../old pay/2027.csv", "/srv/hr/comp/2027.csv")
    symlink("/bin/python3", "/srv/hr/comp/python")
    symlink("/srv/old pay", "/srv/hr/comp/archive")
    symlink("..", "/srv/hr/comp/up")
    expect run_command("/srv/hr/comp{options}") == CommandResult { exit_code: 3, stdout: expected }
  })
}

test "several folders get one report, whose lists are each cut once" with scenarios {
  expected = """
    Survey of '/srv/hr/pay exports', /srv/hr/comp: 4 sensitive files
            0  readable by everyone now
            3  one mistake from exposed
            1  behind two or more barriers
            0  with unknown protection

    Files with fewer than two barriers:
            1  '/srv/hr/pay exports/bank.csv'  (only barrier: /srv/hr)
               also /srv/hr/comp/pay/2027.csv  (only barrier: /srv/hr)
      ... and 2 more (--all lists them)

    Folders whose opening would expose the most files:
            3  /srv/hr  (mode 750, above the tree)

    Plan that keeps the access of group comp:
      chmod o-rwx '/srv/hr/pay exports'  # 755 to 750
      chmod o-rwx /srv/hr/comp  # 755 to 750
    That leaves 4 of 4 sensitive files behind two or more barriers.

    """
  with_tree(() => {
    write_file("/srv/hr/pay exports/tax.csv", "")
    link("/srv/hr/comp/pay/2027.csv", "/srv/hr/pay exports/bank.csv")
    symlink("../pay exports", "/srv/hr/comp/out")
    give_to_comp("/srv/hr/comp")
    give_to_comp("/srv/hr/pay exports")
    command = "/srv/hr/comp/out /srv/hr/comp --team comp"
    expect run_command("{command} -n 1") == CommandResult { exit_code: 1, stdout: expected }
    expect run_command("{command} --script").stdout.starts_with(
      "#!/bin/bash\n# Plan for '/srv/hr/pay exports', /srv/hr/comp that keeps the access of group comp.\n"
    )
  })
}

test "a folder that's inside another isn't above the tree, and isn't counted twice" with scenarios {
  folders = each("/srv/hr/comp /srv", "/srv /srv/hr/comp", "/srv /srv")
  with_tree(() => {
    give_to_comp("/srv/hr/comp")
    (heading, rest) = run_command("{folders} --team comp").stdout.cut('\n')
    expect heading == "Survey of {folders.replace(" ", ", ")}: 4 sensitive files"
    expect rest == run_command("/srv --team comp").stdout.cut('\n').1
  })
}

test "a reader that goes away ends the tool with 141" with scenarios {
  with_tree(() => {
    process = start_command("/srv")
    process.close_output()
    expect process.wait_for_exit(1m) == 141
  })
}
