// The plan, as the report shows it and as a script.
import file_details
import server/scenarios { CommandResult, main_host, run_command, write_file }
import ../main { chmod, give_to_comp, link, with_tree }

const helpers: Str = embed "../script/helpers.bash"
const checked_chmod: Str = embed "../script/checked_chmod.bash"

test "the plan closes the highest folder that the team's group has" with scenarios {
  expected = """
    Plan that keeps the access of group comp:
      chmod o-rwx /srv/hr/comp/pay  # 2775 to 2770
    That leaves 3 of 3 sensitive files behind two or more barriers.

    """
  with_tree(() => {
    give_to_comp("/srv/hr/comp/pay")
    chmod("/srv/hr/comp/pay", 0o2775)
    result = run_command("/srv/hr/comp --team comp")
    expect result.exit_code == 1 and result.stdout.ends_with(expected)

    chmod("/srv/hr/comp/pay", 0o2770)
    again = run_command("/srv/hr/comp --team comp")
    expect again.exit_code == 0 and again.stdout.contains("  no changes\n")
  })
}

test "a file that was opened by chmod o+rx is still given its second barrier" with scenarios {
  expected = """
    Plan that keeps the access of group comp:
      chmod o-rw /srv/hr/comp/pay/2026.csv  # 645 to 641
    That leaves 1 of 1 sensitive file behind two or more barriers.

    """
  with_tree(() => {
    give_to_comp("/srv/hr/comp/pay/2026.csv")
    chmod("/srv/hr/comp/pay/2026.csv", 0o645)
    expect run_command("/srv/hr/comp --team comp --sensitive 2026.csv").stdout.ends_with(expected)
  })
}

test "the plan lists what it can't protect" with scenarios {
  expected = """
    Plan that keeps the access of group comp, user 0:
      chmod o-rwx /srv/hr/comp/pay/2026.csv  # 644 to 640
    That leaves 1 of 3 sensitive files behind two or more barriers.

    Still at risk after the plan:
            1  /srv/hr/comp/pay/2027.csv  (only barrier: /srv/hr)
      unknown  /srv/hr/comp/offer.pdf  (2 barriers)
    Closing more might lock the team out.
    To let the plan give those files and their folders to a --team group, add --regroup GROUP.
    To find a file's other links, run: find MOUNT_POINT -xdev -samefile FILE

    """
  with_tree(() => {
    give_to_comp("/srv/hr/comp/pay/2026.csv")
    link("/srv/hr/comp/offer.pdf", "/srv/www/offer.pdf")
    expect run_command("/srv/hr/comp --team comp --member 0").stdout.ends_with(expected)
  })
}

test "a file that's already in the team's group gets advice about its folder" with scenarios {
  with_tree(() => {
    chmod("/srv/hr", 0o755)
    give_to_comp("/srv/hr/comp/offer.pdf")
    expect run_command("/srv/hr --team comp --sensitive offer.pdf").stdout
      .contains("give those files and their folders to a --team group, add --regroup")
  })
}

test "whoever follows the advice gets a plan that protects the file" with scenarios {
  (above_mode, folder_mode, file_mode) =
    each((0o750, 0o755, 0o644), (0o755, 0o750, 0o644), (0o755, 0o755, 0o640), (0o755, 0o755, 0o644))
  with_tree(() => {
    give_to_comp("/srv/hr/comp/pay/2027.csv")
    chmod("/srv/hr", above_mode)
    chmod("/srv/hr/comp", folder_mode)
    chmod("/srv/hr/comp/pay/2026.csv", file_mode)
    command = "/srv/hr/comp --team comp --sensitive *.csv"
    advice = run_command(command).stdout
    added = if advice.contains("add --regroup GROUP") { " --regroup comp" } else { "" }
    expect run_command(command + added).stdout.contains("That leaves 2 of 2 sensitive files")
  })
}

test "with --regroup, the plan gives what it can't close to the team's group" with scenarios {
  expected = """
    Plan that keeps the access of group comp:
      chmod g=o /srv/hr/comp && chgrp +50 /srv/hr/comp && chmod o-rwx /srv/hr/comp  # 775 to 750, group 0 to 50
      chgrp +50 /srv/hr/memo && chmod o-rwx /srv/hr/memo  # 644 to 640, group 0 to 50
    That leaves 4 of 4 sensitive files behind two or more barriers.

    """
  with_tree(() => {
    give_to_comp("/srv/hr")
    write_file("/srv/hr/memo", "")
    chmod("/srv/hr/comp", 0o775)
    expect run_command("/srv/hr --team comp --regroup comp --private 0:0").stdout
      .ends_with(expected)
  })
}

test "with --regroup, the advice gives way to what's left open, and why" with scenarios {
  expected = """
    Left open:
      /srv/hr/comp: its group has a right that others lack. If only its owner is in that group, add --private 0:0
      /srv/hr/a: it's setuid
      /srv/hr/b: others have a right that its group lacks
      /srv/hr/c: root could no longer run it, as only its group has an execute bit
      /srv/hr/d: it couldn't be checked for an ACL

    """
  modes: List<(Str, Int)> = [("a", 0o4644), ("b", 0o604), ("c", 0o654), ("d", 0o044)]
  with_tree(() => {
    give_to_comp("/srv/hr")
    chmod("/srv/hr/comp", 0o775)
    chmod("/srv/hr/comp/pay", 0o2755)
    chmod("/srv/hr/comp/pay/2026.csv", 0o664)
    for (name, mode) in modes {
      write_file("/srv/hr/{name}", "")
      chmod("/srv/hr/{name}", mode)
    }

    command = "/srv/hr --team comp --regroup comp"
    whole = run_command(command).stdout
    expect whole.ends_with("(only barrier: /srv/hr)\n\n{expected}")
    expect run_command("{command} -n 1").stdout
      .ends_with("add --private 0:0\n  ... and 4 more (--all lists them)\n")
    expect not run_command("{command} --private 0:0").stdout.contains("  /srv/hr/comp:")

    // That option would now be refused.
    write_file("/etc/passwd", "ann:x:1001:0::/:/bin/sh\n")
    expect run_command(command).stdout
      .contains("lack. That group has user ann, who isn't its owner\n")
  })
}

test "--script prints just the plan, and says if the survey had gaps" with scenarios {
  heading = """
    #!/bin/bash
    # Plan for /srv that keeps the access of group comp.
    # That leaves 3 of 3 sensitive files behind two or more barriers.
    # Part of the tree wasn't surveyed.
    # bash reads all of this block first, so none of it runs if it's cut short.
    \{ source /dev/stdin << 'END'

    """
  with_tree(() => {
    give_to_comp("/srv/hr")
    give_to_comp("/srv/hr/comp")
    chmod("/srv/www", 0o311)
    comp = main_host().run_function(() => file_details.metadata("/srv/hr/comp", follow: false))
      else panic("the folder is there")
    changes = """
      checked_chmod o-rwx /srv/hr/comp  755 to 750  0:50 {comp.device}:{comp.inode} {comp.changed}
      exit $status
      END
      }

      """
    expect run_command("/srv --team comp --script")
      == CommandResult { exit_code: 3, stdout: "{heading}{helpers}\n{checked_chmod}\n{changes}" }
    expect run_command("/srv --script").stderr.contains("--script needs --team or --member")
  })
}
