// What's known about the things in an archive, as plain values.
import system
import ./modes { Mode }

// Hard links to one file have the same identity.
pub data Identity { device: Int, inode: Int }

// One name of a regular file, or a folder. `path` is relative to the archive's top, which is "".
pub data Entry {
  path: Text,
  is_folder: Bool,
  identity: Identity,
  mode: Mode,
  links: Int = 1,
  owner: Int = 0,
  group: Int = 0,
  status_changed: system.FileTime = system.FileTime.from_seconds(0),
}

pub fn child_path(folder: Str, name: Str) -> Text {
  if folder.is_empty() { name } else { "{folder}/{name}" }
}

pub type Trouble =
  | unreadable(system.FsError)
  | mounted_twice
  | not_owner
  | not_in_group
  | changed_meanwhile
  | replaced_during_change
  | refused(system.FsError)
  | not_kept(actual: Mode)
  | changed_since(old_mode: Mode)
  | not_found(old_mode: Mode)

// Something that the archivist has to look at.
pub data Problem { path: Text, trouble: Trouble }

// Who the tool runs as.
pub data Account { user: Int, groups: List<Int> }

const root_user = 0
const set_group_id = 0o2000

// Returns why this account can't give the entry this mode and take it back again, if it can't.
pub fn Account.obstacle(self, entry: Entry, mode: Mode) -> Trouble? {
  claim if @user == 0 { result is none }
  claim if @user != 0 and @user != entry.owner { result == :not_owner }
  claim if @user != 0 and @user == entry.owner {
    is_safe = @groups.has(entry.group) or ((entry.mode & 0o2000) == 0 and (mode & 0o2000) == 0)
    if is_safe { result is none } else { result == :not_in_group }
  }

  if @user == root_user { return none }
  if @user != entry.owner { return :not_owner }

  // For anyone outside the group, Linux drops this bit at any chmod, and reports success.
  has_group_bit = ((entry.mode | mode) & set_group_id) != 0
  if has_group_bit and not @groups.has(entry.group) { :not_in_group } else { none }
}

// Whether the entry is a folder that this account has to open before going in, and can.
pub fn Account.must_open(self, entry: Entry) -> Bool {
  entry.is_folder
    and entry.owner == @user
    and modes.is_shut(entry.mode)
    and @obstacle(entry, modes.opened(entry.mode)) is none
}
