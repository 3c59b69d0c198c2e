import system { FakeDisk }
import unix { FileControl, FileInfo }
import ./history { Key, Record }

with Fs, Disk, FileInfo, FileControl = FakeDisk.new()

const start = Start { archive: "/archive", inode: 2, rules: "644 755 .\n" }

fn repair_of(path: Str) -> Event {
  :changing(:repair, [Record { key: Key { path, inode: 3 }, from: 0o666, to: 0o644 }])
}

fn add(event: Event) {
  var journal = open("journal")
  journal.add(event)
}

// Leaves what a run would that was killed between a write and its sync.
fn add_unsynced(bytes: [u8]) {
  var log = io.open_appender("journal")
  log.add(bytes)
}

fn repaired_paths() -> List<Text> { open("journal").history.repaired.keys().map(key => key.path) }

test "any name reads back after a power cut" (name: List<u8>) {
  path = system.decode_file_name(name)
  create("journal", start)
  add(repair_of(path))
  Disk.restart(0)
  expect open("journal").start == start
  expect repaired_paths() == [path]
}

test "a torn last line is dropped, and the next goes in its place" {
  create("journal", start)
  add(repair_of("a"))
  line = encode(repair_of("b"))
  torn = each(line[..5], line[..line.size - 1], "junk\n{line[4..]}")
  Fs.files["journal"].extend(torn)
  add(repair_of("c"))
  expect repaired_paths() == ["a", "c"]
}

test "a line that a killed run hadn't synced isn't torn once the next run has added to it" {
  create("journal", start)
  add(repair_of("a"))
  add_unsynced(encode(repair_of("b".repeat(2000))))
  Disk.power_loss_after = each(0..4)
  add(repair_of("c")) catch _ {}
  Disk.restart(each(0..40))
  expect repaired_paths().has("a")
}

test "damage before the last line is refused, and the file is left alone" {
  create("journal", start)
  add(repair_of("x"))
  add(repair_of("b"))
  damaged = Fs.files["journal"].replace(`"x"`, `"y"`)
  Fs.files["journal"] = damaged
  expect open("journal") fails Unusable.damaged(2)
  expect Fs.files["journal"] == damaged
}

test "a file that isn't a journal is neither used nor replaced" {
  text = each("", "644 755 .\n", encode(repair_of("a"))[..])
  io.save("journal", text)
  expect open("journal") fails Unusable.not_a_journal
  expect create("journal", start) fails io.Error { reason: :exists, .. }
  expect io.read_text("journal") == text
}

test "a missing journal isn't created by opening it" {
  expect open("journal") fails io.Error { reason: :missing, .. }
  expect not io.exists("journal")
}
