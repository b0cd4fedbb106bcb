# One Mistake From Exposed

Salary files are often readable by anyone in themselves, and protected only by one closed folder far
above them. One wrong `chmod` would expose them all. This Linux command finds such files, ranks the
folders whose accidental opening would expose the most, and proposes a short list of changes that gives
each file a second barrier without locking your team out. It changes nothing itself.

- The *tree* is the folder that you give it, or all of them if you give several.
- A *barrier* is a folder that others can't enter, or a file that they can't read. The folders above
  the tree count too. "Others" and "everyone" mean someone who owns nothing on the way to the file, and
  is in none of the groups there.
- Each hard link is a *route* to a file, and the file's protection is the number of barriers on its
  weakest route. It's unknown if one of its hard links wasn't found in the tree.

## Running it

From the top of this project, build the program, make a small tree and survey it:

    stet build -o tmp/one-mistake

    umask 022
    mkdir -p /tmp/demo/hr/comp/pay
    touch /tmp/demo/hr/comp/pay/2026.csv /tmp/demo/hr/comp/pay/2027.csv
    chmod 750 /tmp/demo/hr
    tmp/one-mistake /tmp/demo/hr/comp --team "$(id -g)"

That prints this report, with your own group's number in place of 1000:

    Survey of /tmp/demo/hr/comp: 2 sensitive files
            0  readable by everyone now
            2  one mistake from exposed
            0  behind two or more barriers
            0  with unknown protection

    Files with fewer than two barriers:
            1  /tmp/demo/hr/comp/pay/2026.csv  (only barrier: /tmp/demo/hr)
            1  /tmp/demo/hr/comp/pay/2027.csv  (only barrier: /tmp/demo/hr)

    Folders whose opening would expose the most files:
            2  /tmp/demo/hr  (mode 750, above the tree)

    Plan that keeps the access of group 1000:
      chmod o-rwx /tmp/demo/hr/comp  # 755 to 750
    That leaves 2 of 2 sensitive files behind two or more barriers.

To carry out the plan, save it as a script, read it, and run it as root or as the items' owner. A new
survey then finds both files behind two barriers.

    tmp/one-mistake /tmp/demo/hr/comp --team "$(id -g)" --script > /tmp/demo/plan.sh
    bash /tmp/demo/plan.sh
    tmp/one-mistake /tmp/demo/hr/comp

On a real tree, run the survey as someone who can list every folder, and read "Limits" first.

## Options and exit codes

| Option | Meaning |
|-|-|
| `--team GROUP`, `--member USER` | These say who has to keep their access, by name or number. Both can be repeated. There's no plan without one, since a guess could lock people out. |
| `--sensitive PATTERN` | Survey only the files that match, such as `'*.csv'` or `payroll/`. It can be repeated. Without it, every regular file in the tree is sensitive. |
| `--regroup GROUP` | Let the plan give files and folders to this group, which has to be a `--team` group. |
| `--private USER:GROUP` | This is your word that USER is the only one in GROUP, by names or numbers. It needs `--regroup`, and can be repeated. |
| `-n N`, `--all` | Show the first N of each list (10 by default), or list everything, including the safe files. |
| `--script` | Print just the plan, as a bash script. |

| Exit code | Meaning |
|-|-|
| 0 | Every sensitive file has two barriers now. |
| 1 | Some file has fewer, or an unknown number. |
| 2 | There was an error. |
| 3 | Something is listed under "Not surveyed". |

## What "Not surveyed" lists

The list has what couldn't be read or found, what changed during the survey, and each symbolic link that
can't be looked up, or that finally leads to a regular file or a folder outside the tree. Such a link's
target isn't surveyed or planned for. To settle the link, add the folder that it leads to, as the next
section shows.

To notice changes, the survey looks at each item again once it has seen everything. It lists a file in
the tree, or a folder in or above it, that has another mode, owner or group by then, and a file with
another number of links. It also lists a folder in the tree in which anything was added, removed or
renamed. Writing to a file doesn't count, nor does adding or removing other things above the tree.

## Several folders

If a file is unknown because it has a hard link elsewhere, or a symbolic link is listed because it leads
elsewhere, add that other folder to the command:

    tmp/one-mistake /srv/comp /srv/exports --team comp

They're surveyed in that order, as one tree, with one report, one plan or script and one exit code. The
order changes neither a file's protection nor the exit code.
- A file with names in several of them is one file, with all those routes. It's known if all its links
  were found.
- A symbolic link from one into another isn't listed. Its target is surveyed under its own name.
- The options apply to the whole run, so `-n` cuts each list once.
- A folder may be inside another, or be given twice. Nothing is counted or ranked twice.
- If one is missing or isn't a folder, the survey names it, prints no report and exits with 2.

## Patterns and symbolic links

A `--sensitive` pattern is written as in a .gitignore, without `!`, and case matters. It's read from the
top of each folder, so in the command above, `/bank.csv` would match /srv/exports/bank.csv, and
`exports/bank.csv` wouldn't. A pattern that matches nothing in any of the folders is an error.

- If a pattern matches a link that finally leads into the tree, its target is sensitive: the file, or
  every file below the folder. Links below that folder then count as matched too.
- A link to a folder matches as a folder, so `payroll/` matches a link called `payroll`.
- A link to a file outside the tree is only listed if it's matched, or if a pattern would match it with
  its target's file name in place of its own. So `'*.csv'` lists `latest` if that leads to `2027.csv`.
  Either way, that file is sensitive once you add its folder.
- A pattern that picks a file or lists a link in these ways has matched.

A link is still no route, and its target is shown under its own name. Patterns aren't otherwise read
through links, so `out/*.csv` doesn't look inside a link `out`.

## Regrouping

If members' folders are in their own groups, the team gets in as "others", and those folders can't be
closed. With `--regroup`, the plan may give such a file or folder to the team's group. The group gets
the bits that others had, and others lose theirs. That counts as one change:

    chgrp +62000 /srv/comp/ann && chmod o-rwx /srv/comp/ann  # 755 to 750, group 61001 to 62000

An item is only regrouped if nobody gains a right and nobody on the team loses one. So a 775 folder
needs `--private` for its owner and group, as anyone else in that group would lose the right to write.
That option is refused if the account files or another `--private` put someone else in the group. An
item that's setuid or setgid, or has an ACL, is never regrouped. To look for ACLs, the survey opens the
files that others can read, but reads none. Without `--regroup`, it opens no file in the tree.

For each route that still can't get two barriers, the list "Left open" has the highest open item in the
tree that can't be changed, and the reason.

## The script

The script makes a change only if the path still leads, through no symbolic link, to the very item
that was surveyed, with the same owner, group and mode. Otherwise it prints the path and the reason
on standard error, and goes on. It holds each item open, checks it again, and changes it through
/proc/self/fd, so nothing that's swapped in meanwhile is changed. At worst it opens that for reading,
and it never waits at a pipe.

It passes silently over an item that already has its planned mode. So it can be stopped anywhere, and a
second run finishes the job. It exits with 0 if every item ends with its planned mode and none was
skipped, and else with 1. If it has been cut short after its opening comments, it changes nothing, and
bash complains and exits with 2.

It regroups an item only if it's run by root, or by the item's owner while in the new group. It skips a
setgid item unless it's run by root or by someone in the item's group, since Linux would clear that bit
too.

## Limits

**The survey**
- A group counts as closed however wide it is, even `users`.
- A survey of an empty folder exits with 0, so a disk that isn't mounted can pass for a safe one. A
  symbolic link to nothing isn't mentioned.
- It doesn't see routes through mounts outside the tree or through network shares, or any access
  control other than modes and POSIX ACLs.
- A place in the tree where a single file is mounted is a route, but never one of its links. If the
  system's list of mounts can't be read, every file is unknown, and the report says why.
- It can miss a change that's undone in time, or that comes after an item's last look.
- With `--regroup`, it can wait on a file server's lease when it opens a file, and it doesn't say so.
- Each folder that you give is held open until the end, so it's an error to give more than `ulimit -Hn`
  allows.
- A million files take 3 to 5 seconds and 380 MB, and about twice as long with `--regroup`.

**The plan**
- Anyone who is left out of the team, such as a backup account, may lose their access.
- With `--sensitive`, it may close a folder that also has public files.
- A regrouped program loses its file capabilities, and neither the plan nor the script says so.
- With hard links, it's short, but may not be the shortest.
- **The report's plain commands go by name.** If something is swapped in, they can change it, and even
  open a file outside the tree. So use the script if anyone else can rename things in or above the tree.
  They also lack the script's check for a setgid item.

**The script**
- **An old script can lock the team out, and exit with 0,** if a folder further up has changed since the
  survey. It checks only the items that it changes, so it doesn't see a new file or hard link either.
  Run it soon, and survey again afterwards.
- It doesn't see a changed ACL on an item that it only closes.
- It can take a new item for a removed one whose inode number it was given, if the disk or `stat`
  reports no birth times, or the clock hasn't moved on since the old one last changed.
- It skips an item that it can't open at once, such as a file on which a file server holds a write
  lease. An owner who can't read an item has to ask root.
- It's slow: 2,000 closings take about 14 seconds, and as many regroupings 24. In a plan of 300,000
  changes, each takes three times as long.
- It needs bash 4.4 or later, GNU coreutils and /proc, but it has only been tried with bash 5.2.

## What is proved, and what is only tested

The proofs start from what the survey saw on the disk, and end at the numbers and the list of changes.
Reading the disk, printing the report and the script itself are only tested. So the proofs are about
the plan, on the tree as it was surveyed, and don't cover what the script does if things have moved.

To run all of these checks, use `stet prove --thorough` and then `stet test --thorough --scripts`.

### Proved
- Names count as one file just when they have the same device and inode. No name is lost or made up.
- A file is known just when all its hard links were found, and it hadn't changed from one to the next.
  A place where it's mounted doesn't count as a link. Without the list of mounts, no file is known.
- A folder is recorded once, even if it's above or inside several of the folders that you give.
- `--sensitive` keeps just the files that a pattern picked, with all their names. All that it drops
  from "Not surveyed" is links to files, where no pattern matched the link. Which files and links a
  pattern picks, by name or through a link, is only tested.
- A file's count is that of the weakest route that was found. It's 0 just when a stranger could read
  the file by one of those routes.
- The number beside a folder is exactly how many sensitive files its opening would expose, by the
  routes that were found. The ranking has each folder that would expose any, once, with the worst first.
- The plan only closes or regroups items, and changes nothing else about them.
- "Still at risk" has just the files that are unknown, or would lack two barriers after the plan, each
  once and with its count. So the number that the plan leaves safe is exact.
- A survey exits with 3 just when it has something to list under "Not surveyed". Otherwise it exits
  with 0 just when every sensitive file is known to have two barriers. An error during it gives 2.

The build also enforces that the program can't change a file, and that only the modules for /etc/group,
/etc/passwd and the list of mounts can read a file's contents.

### Checked on every run
A plan is checked before it's printed. The check is proved against a model of Linux's rules, in
src/linux.stet. A *right* is to read, write, or enter or run an item.
- No change in the plan gives anyone a right, even if `--private` is untrue.
- None takes a right from anyone on the team, whatever other groups they're in, so long as `--private`
  is true.
- None is to a folder that's above the tree, or that the survey found in two places.
- An item is only regrouped with `--regroup`, and to that group. It isn't setuid or setgid, the survey
  looked for an ACL and found none, and its group has just the bits that others have, or more if
  `--private` covers it.

Three more things are proved about a plan that passes the check:
- If `--private` is true, the team can read just the files that it could before.
- Closing a file is safe even if it has an ACL, whose entries the survey never reads.
- Halfway through a regrouping, nobody has gained a right, and nobody has lost one if `--private` is
  true. That the script goes through just those stages is only tested.

### Only tested
- Tests cover reading the tree and its ACLs, which folders are in the tree, and that their order doesn't
  matter.
- They check that the survey notices what can't be read or found, or changes meanwhile. Some run on a
  failing disk, and test/missing.py has strace fail each call in turn.
- They check where symbolic links lead and what patterns pick. test/links.py compares 1,500 drawn trees
  with the kernel, and test/patterns.py has cases that were written by hand.
- They cover single files that are mounted and folders that are mounted twice, but only with made-up
  metadata and lists of mounts.
- They cover account names, the refusals of `--regroup` and `--private`, and that each step of the
  program is given the right tree, team, options and patterns.
- They check that the plan does as well as every change that passes the check would, and that it
  protects a tree that's in the team's group or its members' private ones. They also check that what can
  be closed isn't regrouped, and that no shorter list does as well if there are no hard links.
- They cover the printed report, including "Left open", and the script.

These tests run against the kernel. They're skipped unless they run as root and /tmp has ACLs.
- test/model.stet compares the model with Linux on 3,000 drawn trees, with ACLs and for root too.
- test/drawn.py draws 390 real trees and checks the counts, routes, tally, ranking and exit code. It
  runs each plan's script, compares the rights of 32 people before and after, and surveys again. About
  140 of the plans may regroup. 120 of the trees are in several folders, which may overlap, and are
  surveyed in two orders.
- test/regroup.py kills the script before each command of a regrouping.
- test/swaps.py swaps an item for its twin before each command of a closing or a regrouping, in the
  middle of a `chmod`, and by a loop that races the script. It swaps in pipes too.
- test/cut.py cuts a script at every byte.
- test/stale.py moves, links, remakes and relabels things in 250 trees after their survey, and checks
  just what the script then changes, names and exits with.

No test changes to another user. To find someone's rights, the tests give the files their own ids where
the person's would be, and ask access(2) with no capabilities. So someone in several groups is tried as
one group with several ACL entries. An owner who runs the script is played by root with a made-up `id`,
and for setgid or unreadable items with no capabilities.
