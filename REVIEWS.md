# Reviews

## 2027-01-09, at fd7efde

### Bug: a swap while the script closes an item can open another item

Input, as root, in an empty folder that's open from above. `strace` only holds the instant open.

    mkdir -m 770 comp; touch comp/a.csv secret
    chown 0:62000 comp secret; chown 61001:62000 comp/a.csv
    chmod 664 comp/a.csv; chmod 600 secret
    one-mistake comp --team 62000 --script > plan.sh
    strace -f -o /dev/null -e inject=fchmodat:delay_enter=2s bash plan.sh &
    sleep 1; ln -sf ../secret comp/a.csv; wait; stat -c %a secret

**Right answer:** `secret` stays 600. Rule 10 in NOTES.md says that a swap "even in the last instant,
opens nothing", and README.md said that it "could close the wrong item, but not open it".

**What it did:** `secret` became **660**, so all of group 62000 can read and write it, though it's
outside the tree. The script exits with 1 and says that `comp/a.csv` "was moved or replaced during its
chmod". It doesn't name `secret`, or say that anything was opened.

It needs no `strace`. Anyone who can rename things in a surveyed folder can do it. With a loop that
exchanges two names in `comp` (`renameat2` with `RENAME_EXCHANGE`) while a one-line plan runs:

| The planned item | Swapped with | Which became | Runs in 100 |
|-|-|-|-|
| file, 664 | root's 600 file beside it | 660 | 20 |
| file, 664 | a link to root's 600 file outside | 660 | 14 |
| file, 4775 | the same | 4770, so setuid root and writable by the group | 10 |
| folder, 775 | a link to root's 700 folder outside | 770 | 8 |
| file, 647 | the same | 641, which left a 644 file in it **readable by everyone** | 14 |

The same loop against a regrouping opened nothing in 100 runs. This was with GNU coreutils 9.1.

### For the owner to decide

README.md or NOTES.md allows each of these, and I saw each happen.
- **Settling a link can give an all-clear for an exposed file.** `comp/bank.csv` is a symbolic link to
  `exports/bank.dat`, which everyone can read, and `comp/1.csv` is safe. With `--sensitive '*.csv'`,
  `comp` alone exits with 3. Add `exports`, as the README advises, and it exits with 0 and mentions
  neither name. So does `--sensitive payroll/` with `comp/payroll/out` linked to `exports`. Should a
  matching link make its target sensitive?
- **A link to nothing isn't mentioned.** If `comp/out` leads into a disk that isn't mounted today, the
  survey exits with 0.
- **An old script can lock the team out, and exit with 0.** `comp` (770) and its 644 file were in
  another group at the survey. `comp` was then given to the team, and the script still closed the file.
- **A regrouping drops a program's file capabilities,** with no word in the plan or from the script.
- **With `--regroup`, the survey breaks a write lease** of the kind that a file server takes, as it
  opens the file. When the holder didn't answer, that one file took 45 seconds, with no message.

### Tried, with nothing else found

- 1,400 drawn trees against a separate model, with 1 to 4 overlapping FOLDERs in two orders, hard and
  symbolic links, odd modes, and names with newlines, quotes and invalid UTF-8. I compared the tally,
  the ranking's numbers and the exit code, ran the script twice or the plain commands once, and worked
  out 24 people's rights before and after.
- 4,000 drawn patterns against git. 31 differed. The 24 that I read had a leading `#`, a trailing
  space, or `**` stuck to a name, and none would matter in practice.
- 5,000 levels of folders, 60,000 links to one file, an ACL of 8,000 entries, and 500,000 files with
  2,000 FOLDERs, 300 members, 2,000 `--private`s or 200 patterns. The slowest took 7 seconds.
- A file moved between two FOLDERs during 300 surveys, folders that can't be read, few file handles,
  extreme times, sizes and ids, a full output disk, and bad arguments.

Not tried: real mounts, and running as another user.
