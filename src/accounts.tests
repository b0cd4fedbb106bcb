import system { FakeDisk }
import unix { FileControl, FileInfo }

fn disk_with_accounts() -> FakeDisk {
  var disk = FakeDisk.new()
  disk.write_file(
    "/etc/group",
    "+:::\ncomp:x:50:bob,ann\n#old:x:55:ann\nexecs:x:60:anna\n7:x:70:\n",
  )
  disk.write_file("/etc/passwd", concat(["\nann:x:1001:100:", [0xe9], ":/home/ann:/bin/sh\n"]))
  disk
}

with Fs, Disk, FileInfo, FileControl = disk_with_accounts()

test "a group is found by its name, or else taken as a number" {
  expect read_team(["comp", "7", "9000"], []).map(member => member.groups) == [[50], [70], [9000]]
  expect read_team(["comp"], [])[0].user is none
}

test "a user has the groups that the files list, and no others" {
  expect read_team([], [each("ann", "1001")]) == [Member { user: 1001, groups: [50, 100] }]
  expect read_team([], ["2000"]) == [Member { user: 2000, groups: [] }]
}

test "an unknown name or an impossible number is refused" {
  name = each("nobody", "", "-1", "4294967295", "4294967296")
  expect read_team([name], []) fails UnknownName.group(_)
  expect read_team([], [name]) fails UnknownName.user(_)
}

test "numbers work without the files, but a file that can't be read is an error" {
  io.remove("/etc/group")
  expect read_team(["50"], []) == [Member { user: none, groups: [50] }]
  Fs.denied = ["/etc/passwd"]
  expect read_team([], ["1001"]) fails io.Error { reason: :denied, .. }
}

test "--regroup has to be one of the team's groups, however they're written" {
  expect read_regrouping("comp", ["60", "50"], [])?.group == 50
  expect read_regrouping("50", ["comp"], [])?.group == 50
  expect read_regrouping(none, ["comp"], []) is none
  expect read_regrouping("execs", ["comp"], []) fails Refusal.not_a_team("execs")
  expect read_regrouping("comp", [], []) fails Refusal.not_a_team("comp")
  expect read_regrouping("cmop", ["comp"], []) fails UnknownName.group("cmop")
}

fn private_of(pairs: [Text]) -> List<(u32, u32)> {
  regrouping = read_regrouping("comp", ["comp"], pairs) else panic("there's a group")
  regrouping.private.map(said => (said.user, said.group))
}

test "--private takes names or numbers, and can be repeated" {
  expect private_of(["ann:100", "1001:100", "ann:7", "9:9"])
    == [(1001, 100), (1001, 100), (1001, 70), (9, 9)]
  expect private_of(["zoe:9"]) fails UnknownName.user("zoe")
  expect private_of(["9:zoes"]) fails UnknownName.group("zoes")
  expect private_of([each("9", "", "9:", ":9", "9:9:9")]) fails Refusal.malformed(_)
  expect read_regrouping(none, ["comp"], ["9:9"]) fails Refusal.without_regroup("9:9")
}

test "--private is refused if anyone else is known to be in the group" {
  io.append_lines("/etc/group", "anns:x:100:ann, alias\nalso_execs:x:60:ann\n")
  io.append_lines("/etc/passwd", "alias:x:1001:100::/:/bin/sh\n")
  expect private_of(["ann:anns"]) == [(1001, 100)]  // Both names are hers.

  (pairs, others): (List<Text>, List<Text>) = each(
    (["9:100"], ["ann", "alias"]),
    (["ann:comp"], ["bob"]),
    (["9:execs"], ["anna", "ann"]),
    (["8:9", "9:9"], ["8"]),
    (["ann:7", "9:70"], ["ann"]),
  )
  expect private_of(pairs) fails Refusal.not_alone(_, named) and named == others
}
