import ./tree { Identity }

fn folder(mode: Mode, inode: Int = 1) -> Entry {
  Entry { path: "a", is_folder: true, identity: Identity { device: 1, inode }, mode }
}

fn record(from: Mode, to: Mode) -> Record { Record { key: key_of(folder(from)), from, to } }

test "an opened folder rests at its earlier mode until it's settled" {
  var history = History()
  history.note(:changing(:open, [record(0o300, 0o700)]))
  expect history.resting_mode(folder(0o700)) == 0o300
  expect history.resting_mode(folder(0o750)) == 0o750
  expect history.resting_mode(folder(0o700, inode: 2)) == 0o700

  history.note(:settled([key_of(folder(0o700))]))
  expect history.resting_mode(folder(0o700)) == 0o700
}

test "the latest real repair of a name is the one that's kept" {
  var history = History()
  history.note(:changing(:repair, [record(0o777, 0o555), record(0o300, 0o300)]))
  purpose = each(Purpose.all)
  history.note(:changing(purpose, [record(0o700, 0o555)]))
  kept = if purpose is :repair { 0o700 } else { 0o777 }
  expect history.repaired.values() == [record(kept, 0o555)]
}

test "a folder that a power cut took back to an earlier opening is still known to be open" {
  var history = History()
  history.note(:changing(:open, [record(0o000, 0o500)]))
  history.note(:changing(:repair, [record(0o000, 0o300)]))
  history.note(:changing(:open, [record(0o300, 0o700)]))
  expect history.resting_mode(folder(0o700)) == 0o300
  expect history.resting_mode(folder(0o500)) == 0o000
}

test "a file that has taken an opened folder's name and inode isn't taken to be open" {
  var history = History()
  history.note(:changing(:open, [record(0o300, 0o700)]))
  expect history.resting_mode(Entry { ..folder(0o700), is_folder: false }) == 0o700
}
