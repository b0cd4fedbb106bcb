import system { FakeDisk }
import unix { FileControl, FileInfo }

fn disk_with_accounts() -> FakeDisk {
  var disk = FakeDisk.new()
  disk.write_file(
    "/etc/group",
    "+:::\ncomp:x:50:bob,ann\n#old:x:55:ann\nexecs:x:60:anna\n7:x:70:\n",
  )
  disk.write_file("/etc/passwd", concat(["\nann:x:1001:100:", [0xe9], ":/home/ann:/bin/sh\n"]))
  disk
}

with Fs, Disk, FileInfo, FileControl = disk_with_accounts()

test "a group is found by its name, or else taken as a number" {
  expect read_team(["comp", "7", "9000"], []).map(member => member.groups) == [[50], [70], [9000]]
  expect read_team(["comp"], [])[0].user is none
}

test "a user has the groups that the files list, and no others" {
  expect read_team([], [each("ann", "1001")]) == [Member { user: 1001, groups: [50, 100] }]
  expect read_team([], ["2000"]) == [Member { user: 2000, groups: [] }]
}

test "an unknown name or an impossible number is refused" {
  name = each("nobody", "", "-1", "4294967295", "4294967296")
  expect read_team([name], []) fails UnknownName.group(_)
  expect read_team([], [name]) fails UnknownName.user(_)
}

test "numbers work without the files, but a file that can't be read is an error" {
  io.remove("/etc/group")
  expect read_team(["50"], []) == [Member { user: none, groups: [50] }]
  Fs.denied = ["/etc/passwd"]
  expect read_team([], ["1001"]) fails io.Error { reason: :denied, .. }
}
