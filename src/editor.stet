// The only code that changes a mode in the archive. It first checks that the file is still as it
// was surveyed, and afterward that the mode took.
import file_details
import io
import unix { FileControl }
import ./modes { Mode }
import ./plan { Change }
import ./survey
import ./tree { Entry, Trouble }

// The latest look found the file as it was surveyed.
spec fn is_checked(change: Change) -> Bool {
  last is_unchanged(surveyed, _) returned true and surveyed == change.entry()
}

// Returns why the change wasn't made, if it wasn't.
pub fn change_mode(top: io.Folder, change: Change) -> Trouble? {
  claim before FileControl.chmod_in(_, _, mode) { mode == change.to and is_checked(change) }
  claim if result is none { FileControl.chmod_in returned :done }

  entry = change.entry()
  {
    for name in change.names[1..] {
      if not is_unchanged(name.entry, look_again(top, name.entry.path)) {
        return :changed_meanwhile
      }
    }

    if entry.path.is_empty() { return change_open(top, entry, change.to) }
    top.with_parent(entry.path, (parent, name) => change_in(parent, name, entry, change.to))
  } catch e {
    is_replaced = e.reason is :missing | :link | :not_folder | :is_folder | :not_file
    if is_replaced { :changed_meanwhile } else { :refused(e.reason) }
  }
}

// Works through a handle where it can, so that the check and the change are of the same file.
fn change_in(parent: io.Folder, name: Str, surveyed: Entry, to: Mode) -> Trouble? {
  if surveyed.is_folder {
    folder = parent.subfolder(name) catch io.Error { reason: :denied, .. } {
      return change_by_name(parent, name, surveyed, to)
    }

    return change_open(folder, surveyed, to)
  }

  file = parent.open(name) catch io.Error { reason: :denied, .. } {
    return change_by_name(parent, name, surveyed, to)
  }

  change_open(file, surveyed, to)
}

fn change_open(file: any file_details.Opened, surveyed: Entry, to: Mode) -> Trouble? {
  before = survey.entry_of(surveyed.path, file_details.metadata_of(file))
  if not is_unchanged(surveyed, before) { return :changed_meanwhile }
  file_details.set_metadata(file, mode: to)
  check_kept(file_details.metadata_of(file).mode, to)
}

// This is for what its owner can't open. If the name has become a symbolic link it isn't followed,
// but another file that takes the name just after the check can only be noticed afterward.
fn change_by_name(parent: io.Folder, name: Str, surveyed: Entry, to: Mode) -> Trouble? {
  if not is_unchanged(surveyed, look_again(parent, name)) { return :changed_meanwhile }
  file_details.set_metadata(parent, name, mode: to)
  after = look_again(parent, name)
  if after.identity != surveyed.identity { return :replaced_during_change }
  check_kept(after.mode, to)
}

// Some disks, such as FAT, accept a chmod and ignore it.
fn check_kept(actual: Mode, to: Mode) -> Trouble? {
  if actual != to { :not_kept(actual) } else { none }
}

fn look_again(folder: io.Folder, path: Str) -> Entry {
  metadata = file_details.metadata_in(folder, path) else fail folder.error(path, :missing)
  survey.entry_of(path, metadata)
}

fn is_unchanged(surveyed: Entry, now: Entry) -> Bool {
  claim if result {
    now.identity == surveyed.identity and now.mode == surveyed.mode
  }

  claim if result and not surveyed.is_folder { now.links == surveyed.links }

  if now.identity != surveyed.identity or now.mode != surveyed.mode { return false }
  if surveyed.is_folder { return now.is_folder }

  // A link that was removed here and made elsewhere leaves the count as it was, but not this time.
  now.links == surveyed.links and (now.links == 1 or now.status_changed == surveyed.status_changed)
}

// A shut top can't be opened as a handle, so this one change goes by its real path.
pub fn change_top_mode(archive: Path, change: Change) {
  claim before FileControl.chmod_in(_, _, mode) { mode == change.to and is_checked(change) }
  claim if succeeds { FileControl.chmod_in returned :done }

  if not is_unchanged(change.entry(), survey.top_entry(archive)) {
    fail io.error(archive, :changed)
  }

  file_details.chmod(archive, change.to)
}

// Makes the changed modes on a folder's disk survive a power cut. Returns false if the system has
// no such sync, as on a network share or before Linux 5.17.
pub fn sync_disk(folder: io.Folder) -> Bool {
  match FileControl.sync_filesystem(folder.handle) {
    :done => true
    :failed(:invalid) => false
    :failed(reason) => fail folder.error("", reason)
    :timed_out | :canceled | :malformed => fail folder.error("", :other)
  }
}

// Makes a folder's own mode survive a power cut. Returns false if the system has no such sync.
pub fn sync_folder(folder: io.Folder) -> Bool {
  match Disk.sync(folder.handle, true) {
    :done => true
    :failed(:invalid) => false
    :failed(reason) => fail folder.error("", reason)
  }
}
