import system { FakeDisk }
import unix { FakeProcess, FileInfo }
import ./fixtures { build, chmod, mode_of }
import ./goals
import ./history { History }
import ./plan
import ./rules

with Fs, Disk, FileInfo, FileControl = FakeDisk.new(), Process = FakeProcess.new()

// Plans to change archive/show/a to 444, and makes that change after `meanwhile`.
fn change_after(meanwhile: fn() fails io.Error) -> Trouble? {
  seen = survey.look("archive")
  wishes = goals.by_rules(rules.parse("444 keep ."), seen.entries, History())
  planned = plan.make(wishes, seen.account)
  expect planned.changes.size == 1
  meanwhile()
  change_mode(io.Folder.open_to_edit("archive"), planned.changes[0])
}

const layout = "755 archive/show/\n666 archive/show/a\n755 outside/\n666 outside/a"

test "a file that's as it was surveyed is changed" {
  build(layout)
  chmod(each("666", "000"), "archive/show/a")
  expect change_after(() => {}) is none
  expect mode_of("archive/show/a") == "444"
}

test "a link that takes the place of the file or its folder isn't followed" {
  build(layout)
  chmod(each("666", "000"), "archive/show/a")
  (gone, link) = each(
    ("archive/show/a", "soft archive/show/a ../../outside/a"),
    ("archive/show/a", "hard archive/show/a outside/a"),
    ("archive/show", "soft archive/show ../outside"),
  )

  expect change_after(() => {
    io.rename(fixtures.path_of(gone), "moved")
    build(link)
  }) == :changed_meanwhile

  expect mode_of("outside/a") == "666"
}

test "a file that has gained a link is left" {
  build(layout)
  mode = each("666", "000")
  chmod(mode, "archive/show/a")
  expect change_after(() => build("hard outside/b archive/show/a")) == :changed_meanwhile
  expect mode_of("outside/b") == mode
}

test "a file is left if any of its names has moved out" {
  build(layout + "\nhard archive/b archive/show/a")
  name: Path = if each(true, false) { "archive/b" } else { "archive/show/a" }
  expect change_after(() => io.rename(name, "outside/b")) == :changed_meanwhile
  expect mode_of("outside/b") == "666"
}

test "a mode that isn't the recorded one is left" {
  build(layout)
  expect change_after(() => chmod("600", "archive/show/a")) == :changed_meanwhile
  expect mode_of("archive/show/a") == "600"
}

test "a chmod that fails, or that the disk ignores, is reported" {
  build(layout)
  FileControl.chmod_in.answer_next(:failed(:read_only))
  expect change_after(() => {}) == :refused(:read_only)
  FileControl.chmod_in.answer_next(:done)
  expect change_after(() => {}) == :not_kept(0o666)
}
