const archivist = Account { user: 1000, groups: [50] }

fn folder(mode: Mode, owner: Int = 1000, group: Int = 50) -> Entry {
  Entry {
    path: "a",
    is_folder: true,
    identity: Identity { device: 1, inode: 1 },
    mode,
    owner,
    group,
  }
}

test "only the owner or root can change a mode" {
  expect archivist.obstacle(folder(0o777), 0o755) is none
  expect archivist.obstacle(folder(0o777, owner: 7), 0o755) == :not_owner
  expect Account { user: 0, groups: [] }.obstacle(folder(0o2777), 0o755) is none
}

test "a set-group-ID bit is only touched by a member of the group" {
  expect archivist.obstacle(folder(0o2777), 0o755) is none
  expect archivist.obstacle(folder(0o777, group: 7), 0o755) is none
  expect archivist.obstacle(folder(0o2777, group: 7), 0o755) == :not_in_group
  expect archivist.obstacle(folder(0o777, group: 7), 0o2755) == :not_in_group
}

test "only the account's own shut folders are opened" {
  expect archivist.must_open(folder(0o300))
  expect not archivist.must_open(folder(0o500))
  expect not archivist.must_open(folder(0o300, owner: 7))
  expect not archivist.must_open(folder(0o2300, group: 7))
}
