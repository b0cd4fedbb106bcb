fn stored(entries: [(u16, u16, u32)]) -> List<u8> {
  var bytes: List<u8> = [2, 0, 0, 0]
  for (tag, rights, id) in entries {
    bytes.put_le16(tag)
    bytes.put_le16(rights)
    bytes.put_le32(id)
  }

  bytes
}

test "keeps the named users, the owning group and the named groups" {
  no_id: u32 = 0xffff_ffff
  bytes =
    stored([(1, 7, no_id), (2, 6, 1001), (4, 0, no_id), (8, 5, 70), (16, 7, no_id), (32, 0, no_id)])
  grants: List<Grant> = [
    Grant { holder: :user(1001), rights: 6 },
    Grant { holder: :group(50), rights: 0 },
    Grant { holder: :group(70), rights: 5 },
  ]
  expect parse(bytes, 50) == grants
}

test "refuses another version, an unknown tag and an entry that's cut short" {
  expect parse([], 0) is none and parse([1, 0, 0, 0], 0) is none
  expect parse(stored([(64, 7, 0)]), 0) is none
  expect parse(stored([(2, 7, 0)])[..each(5..12)], 0) is none
}
