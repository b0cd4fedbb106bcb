# Notes

## Rules that must always hold
1. A file is never shown as safer than its weakest route, and a folder that anyone can enter is
   never counted as a barrier.
2. A file with a hard link that wasn't found is never shown as having a known protection.
3. The number beside a folder is exactly how many files its opening would expose.
4. The plan never gives access to anyone. It never takes any from anyone on the team, so long as what
   I said by `--private` is true.
5. After the plan, every sensitive file has two barriers, or else I'm told that it hasn't.
6. The survey changes nothing, and never reads what's in a salary file.
7. A survey that couldn't see everything never passes for a clean one.
8. The script changes only what was surveyed, and only as its plan shows, or else tells me. Swapping
   items while it runs, even in the last instant, opens nothing, and never changes one that isn't in
   its plan.
9. Wherever the script stops, even in the middle of an item, nobody has gained any access, and running
   it again finishes the job.
10. A script that's cut short after the start of its first command changes nothing, and never passes
    for one that worked.
11. The order of the folders changes neither a file's protection nor the exit code.
12. Adding a FOLDER to settle a link never hides a file that a matching link leads to.

## Other rules
These are the ones that neither SPEC.md nor README.md gives.

**The survey**
- Every FOLDER is opened before any is surveyed, and the error names the first that can't be. It's an
  error too if one can't be listed or entered, even inside another, or if its path leads somewhere else
  when its turn comes. A folder that couldn't be opened on the way from one FOLDER down to another is
  listed as not surveyed, and otherwise counts as above the tree.
- The walk enters other disks that are mounted in the tree. It follows no symbolic link, unless that's
  on the way to a FOLDER.
- A link leads into the tree if its target's real path is in any FOLDER, so a link to a surveyed file's
  hard link or mount elsewhere is listed. One that leads round a loop, through a chain that's too long
  for Linux, or to a device, a pipe or a socket isn't mentioned. One whose own path or target's has
  4,096 bytes or more can't be looked up.
- A file is also unknown if it changed between the sightings of two of its names, even by a write, or
  has more names than links, not counting mounts. A place counts as a mount if /proc/self/mountinfo has
  it before the first walk or after the last, even if a later mount hides it. So a file that's mounted
  over its own name is unknown.
- A folder's change time tells whether its names have changed, until the last FOLDER is done. So a
  temporary file is enough to exit with 3, and the check is only as exact as the disk's clock. An item
  also counts as changed if it can't be examined a second time, and so does a folder above the tree
  that's moved.
- A changed file is listed by the first of its names, even if `--sensitive` leaves it out. An item that
  can't be found is listed even if its folder is too. What has changed is still counted, ranked and
  planned for as it was first seen, and so are an unknown file's found routes.
- A file that's already exposed isn't counted in any folder's ranking.
- Paths are absolute, and quoted for bash. The heading has each FOLDER in the order given, even a
  repeated one. The script's own messages escape all but ASCII.

**Patterns**
- One matching name makes a file sensitive. If a FOLDER is inside another, a pattern is read from the
  top of both.
- A link matches by its target's name from each FOLDER that the target is outside, even if another
  FOLDER has the target.
- A pattern hasn't matched if all that it matches is an empty folder, or a link to one, to nothing or
  to a folder outside the tree. That error names something that wasn't surveyed, if it could hide a match.

**The plan**
- It changes the highest folders that it safely can, and regroups a higher folder sooner than close a
  lower one. It also changes an unknown file itself if that's safe, as no other barrier is sure to be on
  its unseen routes.
- If the team depends on the bits for "others", its access beats a second barrier, and the file is
  listed as at risk. An exposed file still gets one barrier if it can. The plan is never cut by `-n`.
- A file keeps its last execute bit, since root might be on the team and couldn't run it otherwise. So
  647 becomes 641, and a file whose only execute bit is its group's isn't regrouped.
- An item is regrouped only if it can't be closed as it is, and everyone on the team who can get to it
  is its owner, or is sure to be in the new group. A folder's default ACL counts as an ACL.
- A file that can't be opened to look for an ACL isn't regrouped, but counts as surveyed unless it
  "doesn't exist". A file's ACL entries are never used, so one that the team reads by its own ACL can be
  listed as at risk though it could be closed.
- An account in a directory service is given by number, as names come from /etc/group and /etc/passwd.
  A `--member` counts as being in the groups that those files list, and possibly in any others.
- `--private` only lets an item with that owner and group be regrouped though its group has a right
  that others lack. Someone else is in the group if it's their own in /etc/passwd, or if /etc/group
  lists them, even by a name that /etc/passwd lacks.
- "Left open" has folders first, and one reason for each item. It suggests no `--private` that would be
  refused. A folder that's mounted twice can be there by each of its paths.

**The script**
- It knows an item by its device, its inode and its having been born before the survey. So if a disk's
  device number changes, as it may at a restart, its items are skipped until a new survey.
- It reaches a file with several names by the first that was found. It skips a path of 4,096 bytes or
  more, and goes on after a `chmod` that fails. Both make it exit with 1.
- A regrouping first cuts the group's bits down to those of others, then changes the group, and then
  closes the item. The script goes on from any of those stages, and skips an item that's in any other
  state or has gained an ACL.
