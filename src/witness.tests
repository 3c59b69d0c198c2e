// Watches each chmod as the tool makes it, to check the modes in the middle of a run.
import system
import unix { FileControl, FileInfo, Metadata }
import ./fixtures

pub data Chmod { inode: Int, from: Int, to: Int }

pub port Witness {
  see(chmod: Chmod)
  take_seen() -> List<Chmod>
}

pub shared type Notebook { seen: List<Chmod> }

pub fn Notebook.new() -> Notebook { Notebook { seen: [] } }

pub Notebook is Witness {
  fn see(edit self, chmod: Chmod) { @seen.push(chmod) }
  fn take_seen(edit self) -> List<Chmod> { replace(edit @seen, []) }
}

// Shows the witness each chmod, and then passes it on to the disk.
pub data WatchedDisk {}

pub WatchedDisk is FileControl {
  fn chmod_in(self, at: system.OpenFile, name: [u8], mode: Int) -> FileControl.chmod_in {
    if metadata_at(at, name) is some(found) {
      Witness.see(Chmod { inode: found.inode, from: found.mode, to: mode })
    }

    FileControl.chmod_in(at, name, mode)
  }

  forward reopen, flock, sync_filesystem, send_to_drive, check_write_access_in, clone_file
  forward open_append, append, set_crash_log, set_crash_file, chown_in, set_times_in, set_attribute
  forward make_pipe_in, remove_in, remove_folder_in, rename_new_in, swap_in
  forward link_in, symlink_in, any_link_in
}

fn metadata_at(at: system.OpenFile, name: [u8]) -> Metadata? {
  if name.is_empty() {
    if FileInfo.stat_of(at) is :ok(found) { found } else { none }
  } else {
    if FileInfo.stat(at.entry(name), false) is :ok(found) { found } else { none }
  }
}

// A name in a layout, and the mode that it should have when the run is over.
pub data Target { name: Text, inode: Int, mode: Int }

// Reads a layout's lines of a mode and a name. Its folders have to be open to the test.
pub fn targets_of(layout: Str) -> List<Target> {
  layout.lines().filter_map(line => {
    [digits, name] = line.words().list() else return none
    mode = digits.parse_digits(8) else panic("the test's mode is valid")
    Target { name, inode: fixtures.metadata_of(name).inode, mode }
  })
}

// Checks the chmods of one run, which may have been cut short. Each either opens a folder for its
// owner alone or sets a final mode, and none is inside a folder that has been given its own.
pub fn check_run(chmods: [Chmod], targets: [Target]) {
  var finished = List<Text>()
  for chmod in chmods {
    names = targets.filter(target => target.inode == chmod.inode)
    expect not names.is_empty()
    for target in names {
      expect finished.filter(folder => target.name.starts_with(folder)) == []
      is_folder = target.name.ends_with("/")
      if is_folder and is_opening(chmod) { continue }
      expect (target.name, chmod.to) == (target.name, target.mode)
      if is_folder { finished.push(target.name) } else { expect chmod.from != chmod.to }
    }
  }
}

fn is_opening(chmod: Chmod) -> Bool { chmod.to != chmod.from and chmod.to == (chmod.from | 0o500) }
