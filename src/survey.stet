// Finds out what's in an archive, as far as that can be done without changing a mode.
//
// Everything is looked up below the open top folder, from where no symbolic link is followed.
import file_details
import io
import unix { Metadata, Process }
import ./tree { Account, Entry, Identity, Problem }

// A folder is in `shut` in place of `entries` until it has been opened and added again.
pub type Survey {
  pub readonly account: Account,
  pub readonly entries: List<Entry> = [],
  pub readonly shut: List<Entry> = [],
  pub readonly problems: List<Problem> = [],
  pub readonly skipped: Int = 0,  // symbolic links, pipes, sockets and devices
  entered: Set<Identity> = Set(),
}
  claim every entry in @shut { entry.is_folder }

pub fn current_account() -> Account {
  var groups = match Process.groups() {
    :ok(groups) => groups
    :failed(reason) => fail io.Error { path: "this account's groups", reason }
  }

  groups.push(Process.group())
  Account { user: Process.user(), groups }
}

// Describes the archive's top, which needn't be open. A link that the archivist names is followed.
pub fn top_entry(archive: Path) -> Entry {
  metadata = file_details.metadata(archive, true) else fail io.error(archive, :missing)
  if metadata.kind is not :folder { fail io.error(archive, :not_folder) }
  entry_of("", metadata)
}

pub fn entry_of(path: Str, metadata: Metadata) -> Entry {
  Entry {
    path,
    is_folder: metadata.kind is :folder,
    identity: Identity { device: metadata.device, inode: metadata.inode },
    mode: metadata.mode,
    links: metadata.links,
    owner: metadata.user,
    group: metadata.group,
    status_changed: metadata.changed,
  }
}

pub fn Survey.new(take account: Account) -> Survey { Survey { account } }

// Surveys all that can be seen of an archive as it stands.
pub fn look(archive: Path) -> Survey {
  var survey = Survey(current_account())
  top = top_entry(archive)
  if survey.account.must_open(top) {
    survey.shut.push(top)
  } else {
    survey.add(io.Folder.open_to_read(archive), top)
  }

  survey
}

// Adds an entry and all that can be seen below it.
pub fn Survey.add(edit self, top: io.Folder, take first: Entry) {
  var pending: List<Entry> = [first]
  while pending.pop() is some(entry) {
    if @account.must_open(entry) {
      @shut.push(entry)
    } else if not entry.is_folder {
      @entries.push(entry)
    } else if @entered.has(entry.identity) {
      // Its files would be counted twice, which could hide a link outside the archive.
      @problems.push(Problem { path: entry.path, trouble: :mounted_twice })
    } else {
      @entered.add(entry.identity)
      pending.append(@list(top, entry.path))
      @entries.push(entry)
    }
  }
}

pub fn Survey.take_shut(edit self) -> List<Entry> { replace(edit @shut, []) }

// Returns the regular files and folders that are directly in a folder.
fn Survey.list(edit self, top: io.Folder, path: Str) -> List<Entry> {
  {
    if path.is_empty() { @list_open(top, path) } else { @list_open(top.subfolder(path), path) }
  } catch e {
    @note_unreadable(path, e)
    []
  }
}

fn Survey.list_open(edit self, folder: io.Folder, path: Str) -> List<Entry> {
  var children = List<Entry>()
  for name in folder.list_names() {
    child = tree.child_path(path, name)
    found = file_details.metadata_in(folder, name) catch e {
      @note_unreadable(child, e)
      continue
    }

    metadata = found else continue  // It has been removed since the listing.
    if metadata.kind is :file | :folder {
      children.push(entry_of(child, metadata))
    } else {
      @skipped += 1
    }
  }

  children
}

fn Survey.note_unreadable(edit self, path: Str, error: io.Error) {
  @problems.push(Problem { path, trouble: :unreadable(error.reason) })
}
