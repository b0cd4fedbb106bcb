# Reviews

## 2027-01-09, at fd7efde

### Bug: a swap while the script closes an item can open another item

Input, as root, in an empty folder that's open from above. `strace` only holds the instant open.

    mkdir -m 770 comp; touch comp/a.csv secret
    chown 0:62000 comp secret; chown 61001:62000 comp/a.csv
    chmod 664 comp/a.csv; chmod 600 secret
    one-mistake comp --team 62000 --script > plan.sh
    strace -f -o /dev/null -e inject=fchmodat:delay_enter=2s bash plan.sh &
    sleep 1; ln -sf ../secret comp/a.csv; wait; stat -c %a secret

**Right answer:** `secret` stays 600. Rule 10 in NOTES.md says that a swap "even in the last instant,
opens nothing", and README.md said that it "could close the wrong item, but not open it".

**What it did:** `secret` became **660**, so all of group 62000 can read and write it, though it's
outside the tree. The script exits with 1 and says that `comp/a.csv` "was moved or replaced during its
chmod". It doesn't name `secret`, or say that anything was opened.

It needs no `strace`. Anyone who can rename things in a surveyed folder can do it. With a loop that
exchanges two names in `comp` (`renameat2` with `RENAME_EXCHANGE`) while a one-line plan runs:

| The planned item | Swapped with | Which became | Runs in 100 |
|-|-|-|-|
| file, 664 | root's 600 file beside it | 660 | 20 |
| file, 664 | a link to root's 600 file outside | 660 | 14 |
| file, 4775 | the same | 4770, so setuid root and writable by the group | 10 |
| folder, 775 | a link to root's 700 folder outside | 770 | 8 |
| file, 647 | the same | 641, which left a 644 file in it **readable by everyone** | 14 |

The same loop against a regrouping opened nothing in 100 runs. This was with GNU coreutils 9.1.

### For the owner to decide

README.md or NOTES.md allows each of these, and I saw each happen.
- **Settling a link can give an all-clear for an exposed file.** `comp/bank.csv` is a symbolic link to
  `exports/bank.dat`, which everyone can read, and `comp/1.csv` is safe. With `--sensitive '*.csv'`,
  `comp` alone exits with 3. Add `exports`, as the README advises, and it exits with 0 and mentions
  neither name. So does `--sensitive payroll/` with `comp/payroll/out` linked to `exports`. Should a
  matching link make its target sensitive?
- **A link to nothing isn't mentioned.** If `comp/out` leads into a disk that isn't mounted today, the
  survey exits with 0.
- **An old script can lock the team out, and exit with 0.** `comp` (770) and its 644 file were in
  another group at the survey. `comp` was then given to the team, and the script still closed the file.
- **A regrouping drops a program's file capabilities,** with no word in the plan or from the script.
- **With `--regroup`, the survey breaks a write lease** of the kind that a file server takes, as it
  opens the file. When the holder didn't answer, that one file took 45 seconds, with no message.

### Tried, with nothing else found

- 1,400 drawn trees against a separate model, with 1 to 4 overlapping FOLDERs in two orders, hard and
  symbolic links, odd modes, and names with newlines, quotes and invalid UTF-8. I compared the tally,
  the ranking's numbers and the exit code, ran the script twice or the plain commands once, and worked
  out 24 people's rights before and after.
- 4,000 drawn patterns against git. 31 differed. The 24 that I read had a leading `#`, a trailing
  space, or `**` stuck to a name, and none would matter in practice.
- 5,000 levels of folders, 60,000 links to one file, an ACL of 8,000 entries, and 500,000 files with
  2,000 FOLDERs, 300 members, 2,000 `--private`s or 200 patterns. The slowest took 7 seconds.
- A file moved between two FOLDERs during 300 surveys, folders that can't be read, few file handles,
  extreme times, sizes and ids, a full output disk, and bad arguments.

Not tried: real mounts, and running as another user.

## 2027-01-09, second review, at 6dac82b

The code is the same as for the review above, so its bug is still there.

### Bug: a mode change during the survey can give an all-clear that was never true

Input, in an empty folder that's open from above, with a umask of 022. `strace` only slows the survey.

    mkdir -p hr/comp; touch hr/comp/1.csv; chmod 750 hr
    strace -f -o /dev/null -P 1.csv -e inject=newfstatat:delay_enter=2s one-mistake hr/comp &
    sleep 1; chmod 755 hr; chmod 640 hr/comp/1.csv; wait $!; echo $?

**Right answer:** exit 3, or else 1. The file has one barrier before the two `chmod`s, none between
them, and one after. It never has two. Rule 1 in NOTES.md says that a file is never shown as safer than
its weakest route.

**What it did:** it printed "1 behind two or more barriers", listed nothing, and **exited with 0**.
Surveys just before and just after both say "one mistake from exposed".

It needs no `strace`. With 300,000 other files to walk first, and the `chmod`s 0.1 seconds in, it
happened in 20 runs of 20. With `hr` as the FOLDER, all 20 exited with 3, as they should.

A change to a file in the tree goes unnoticed too, though `--help` promises 3 if part of the tree
"changed meanwhile". When a file that had been passed was made readable by everyone, or got a hard link
outside, before the survey ended, it exited with 0.

### Bug: an item that's listed, but then "doesn't exist", is dropped without a word

I saw this only with an injected error. I'd expect it from an automounted folder whose mount fails, or
a share that lists a name that it can't look up, but I couldn't try those.

    mkdir -p comp/pay; touch comp/pay/1.csv
    strace -f -o /dev/null -P pay -e inject=openat2:error=ENOENT one-mistake comp; echo $?

**Right answer:** `comp/pay` is under "Not surveyed", with exit 3. Nothing was removed, and `comp` is
unchanged and still lists it. Rule 7 says that a survey that couldn't see everything never passes for a
clean one. Given the same fault, `find` names `comp/pay` and exits with 1.

**What it did:** it printed "0 sensitive files" and **exited with 0**, while `1.csv` is readable by
everyone. So it does for `ENOENT` from the `stat` of a file or a folder, or from a folder's listing,
even the top's. With `EIO` in the command above, it exits with 3.

### For the owner to decide

I saw each of these happen. README.md or NOTES.md allows the first four.
- **A group that everyone is in counts as a barrier.** A 640 file in a 750 folder, both in the group
  `users`, is "behind two or more barriers", with exit 0 and no mention of the group, even with
  `--team 62000`. Should the report say when a group other than the team's can read a file?
- **A link to an exposed file is dropped if only its target matches.** `comp/latest` leads to
  `exports/2027.csv`, which everyone can read, and `comp/1.csv` is safe. With `--sensitive '*.csv'`,
  `comp` exits with 0, and mentions neither name.
- **The plan hides public files without saying so.** `shared` has `handbook.pdf` and `pay/1.csv`. With
  `--sensitive pay/`, the plan closes `shared` and `pay`. Closing `pay` and `1.csv` is as short, and
  would leave the handbook readable.
- **An empty FOLDER passes for a safe one.** So a mount point whose disk is away would give exit 0.
  Among several FOLDERs, nothing shows that one of them had no files.
- **A script that's cut short can exit with 0.** With its last lines gone, it closed one file of three
  in silence. Cut in the middle of a change's line, it mostly complains and still exits with 0. No cut
  made a wrong change.
- **A long script is slow and silent.** Closing 100,000 files in one folder took 5 minutes. Their
  survey took 0.3 seconds, and a `chmod` of them all by `find` took 0.2.

### Tried, with nothing else found

- 3,000 drawn trees across two real disks (ext4 and tmpfs), with ACLs, default ACLs, `--member`,
  `--regroup` and `--private`. I compared two orders, with and without root's capabilities, checked
  "Left open" against "Still at risk", and followed each `--private` that it suggested. I ran each
  script, worked out 64 people's rights before and after, and surveyed again.
- In those trees, 18,000 runs with one FOLDER against the build from before the ticket (5780891). Every
  report, script, error and exit code was the same.
- 15 kinds of error, injected into each call that opens, examines or reads, in 2,085 surveys. Only
  `ENOENT` gave a false all-clear, apart from `ENOTDIR` at a link, which then does lead to nothing.
- 1,786 names, each as a FOLDER, a file and a link's target, through both kinds of script line and the
  plain commands. They had every byte, the code points that stand for invalid bytes, and ` (deleted)`.
- FOLDERs such as `''`, `-`, a pipe and `link/..`, odd ids and patterns, signals during a survey, an
  immutable file, a script saved in its own tree or piped to bash, and a walk across existing mounts.
- Odd lines in made-up account files. A group's line with only three fields, or with its number
  written as `+85`, is passed over.
- 300,000 symbolic links, 12 hard-linked snapshots of 40,000 files, and 90,000 files with 300 members
  under ACLs of 300 entries. Each took about 2 seconds.

Not tried: bind mounts, network shares, and running as another user.
