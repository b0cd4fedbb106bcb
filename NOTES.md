# Notes

## Open questions about the spec
- **Does a link that only matches by its target's name still match once that target is in the tree?** It
  does here, from each FOLDER that the target is outside. Otherwise `pay/*.csv` would list `pay/latest`,
  and adding its target's folder would hide the exposed `2027.csv`, against rule 13.
- **Has a pattern matched if all that it matches is a link to a folder outside the tree?** Not here, as
  that link is listed whatever the patterns are. So the survey exits with 2 as before, and names
  something that wasn't surveyed.

## Rules that must always hold
1. A file is never shown as safer than its weakest route, and a folder that anyone can enter is
   never counted as a barrier.
2. A file with a hard link that wasn't found is never shown as having a known protection.
3. The number beside a folder is exactly how many files its opening would expose.
4. The plan never gives access to anyone. It never takes any from anyone on the team, so long as what
   I said by `--private` is true.
5. After the plan, every sensitive file has two barriers, or else I'm told that it hasn't.
6. The survey changes nothing, and never reads what's in a salary file.
7. A survey that couldn't see everything never passes for a clean one.
8. The script changes only what was surveyed, and only as its plan shows, or else tells me.
9. Wherever the script stops, even in the middle of an item, nobody has gained any access, and running
   it again finishes the job.
10. Swapping items while the script runs, even in the last instant, opens nothing, and never changes
    one that isn't in its plan.
11. The order of the folders changes neither a file's protection nor the exit code.
12. A script that's cut short after the start of its first command changes nothing, and never passes
    for one that worked.
13. Adding a FOLDER to settle a link never hides a file that a matching link leads to.

## Other rules
- The tree is all of the FOLDERs, and each is a top. They're surveyed in the order given, and a folder
  that's above several of them is ranked once, for all of their files.
- A FOLDER may be given twice, or be inside another. What they share is surveyed once, the heading names
  each as it was given, and a pattern is read from the top of each, the inner one too.
- Every FOLDER is opened before any is surveyed, and the error names the first that can't be. One that
  can't be listed or entered is an error too, even if it's inside another.
- A folder that couldn't be opened, on the way from one FOLDER down to another, is listed as not
  surveyed, and otherwise counts as above the tree.
- There's no plan until `--team` or `--member` names the team, since a guess could lock people out.
- Every regular file in the tree is sensitive, unless `--sensitive` picks some.
- If the team itself depends on the bits for "others", its access beats a second barrier, and the
  file is listed as at risk.
- A file is only opened with `--regroup`, if others can read it, and just to see whether it has an ACL.
  If that fails, it isn't regrouped, but still counts as surveyed unless it "doesn't exist". Its ACL's
  entries are never used, so one that the team reads by its own ACL can be listed as at risk though it
  could be closed.
- An item that its folder names, but that can't be found, is listed as not surveyed, even if its folder
  is listed as changed too.
- Only regular files are surveyed. A symbolic link isn't a route, and the walk follows none unless
  it's on the way to a top. The survey enters other disks that are mounted in the tree.
- A link that leads into the tree, to nothing, round a loop, or to a device, a pipe or a socket isn't
  mentioned. A chain that's too long for Linux to follow counts as a loop. A link whose own path or
  target's has 4,096 bytes or more can't be looked up, and is listed.
- A target is in the tree if its real path is in any FOLDER. So a link to a surveyed file's hard link or
  mount elsewhere is listed.
- "Everyone" is someone who owns nothing on the route and is in none of its groups. A group counts as
  closed however many people are in it.
- A file is also unknown if it changed between the sightings of two of its names, or has more names
  than links, not counting mounts. Even a write counts there, as it can't be told from a move. If the list
  of mounts can't be read, every file is unknown, and the report says why.
- A place counts as a mount if /proc/self/mountinfo has it before the first walk or after the last, even
  if a later mount hides it. So a file that's mounted over its own name is unknown.
- A folder in which anything is added, removed or renamed while the survey runs is listed as not
  surveyed, since a file may have been missed. So a busy tree exits with 3, even for a temporary file.
  That holds until the last FOLDER is done. The survey tells by the folder's change time, so it's only
  as exact as the disk's. If a top's path leads somewhere else when its turn comes, that's an error.
- A file that changes during the survey is listed by the first of its names, even if `--sensitive` leaves
  it out. So is any item that can't be examined a second time, and a folder above the tree that's moved.
  What's listed as changed is still counted, ranked and planned for as it was first seen.
- An unknown file's found routes are still shown, ranked and planned for. The plan also closes or
  regroups the file itself if that's safe, as no other barrier is sure to be on its unseen routes.
- A file that's already exposed isn't counted in any folder's ranking.
- Patterns are written as in a .gitignore at each top, without `!`, and case matters. One matching
  name makes a file sensitive. A pattern that picks no file and lists no link to one is an error, even
  if it matches an empty folder, or a link to one or to nothing.
- The plan changes the highest folders that it safely can, which may also hide files that aren't
  sensitive. It never changes an owner, a folder above the tree or one that's mounted twice, and only
  changes a group with `--regroup`. It regroups a higher folder sooner than close a lower one.
- An item is regrouped only if everyone on the team who can get to it is its owner, or is sure to be in
  the new group. It's never regrouped if it can be closed as it is, is setuid or setgid, has an ACL, or
  gives others a right that its group lacks. If its group has a right that others lack, `--private` has
  to name its owner and its group. That's all that `--private` is used for. A folder's default ACL
  counts as an ACL.
- `--private` is refused if anyone else has the group as their own in /etc/passwd, is listed for it in
  /etc/group, or is given it by another `--private`. A listed name that /etc/passwd lacks counts as
  someone else.
- "Left open" has folders first, and one reason for each item. It suggests no `--private` that would be
  refused. A folder that's mounted twice can be there by each of its paths.
- If two barriers are out of reach, the plan still gives an exposed file one. It's never cut by `-n`.
- A file whose only execute bit is the one for others keeps it, so 647 becomes 641. Without it, root
  could no longer run the file, and root might be on the team. For the same reason, a file whose only
  execute bit is its group's isn't regrouped.
- Names come from /etc/group and /etc/passwd. An account in a directory service is given by number.
  A `--member` counts as being in the groups that those files list, and possibly in any others.
- Paths are absolute, and quoted for bash. The script's own messages escape all but ASCII.
- The script knows an item by its device, its inode and its having been born before the survey. So if
  a disk's device number changes, as it may at a restart, its items are skipped until a new survey.
- The script reaches a file with several names by the first that was found. It skips a path of 4,096
  bytes or more, and goes on after a `chmod` that fails. Both make it exit with 1. So does a file on
  which a file server holds a write lease, since the script doesn't wait to open it.
- A regrouping first cuts the group's bits down to those of others, then changes the group, and then
  closes the item. The script goes on from any of those stages, and skips an item that's in any other
  state or has gained an ACL.
- Linux drops a program's file capabilities when its group changes. The plan doesn't look for those.
