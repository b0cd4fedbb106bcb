# Notes

## Open questions about the spec
- **Who is the team?** The spec doesn't say, and a wrong guess would lock people out. So there's no
  plan until `--team` or `--member` names the team.
- **Which files are sensitive?** Every regular file in the tree, unless `--sensitive` picks some.
- **What if no tighter mode is safe?** If the team itself depends on the bits for "others", a second
  barrier and the team's access conflict. The team's access wins, and the file is listed.

## Rules that must always hold
1. A file is never shown as safer than its weakest route, and a folder that anyone can enter is
   never counted as a barrier.
2. A file with a hard link that wasn't found is never shown as having a known protection.
3. The number beside a folder is exactly how many files its opening would expose.
4. The plan never takes any access from anyone on the team, and never gives access to anyone.
5. After the plan, every sensitive file has two barriers, or else I'm told that it hasn't.
6. The survey changes nothing, and never reads what's in a salary file.
7. A survey that couldn't see everything never passes for a clean one.
