// What a journal holds, and what that says about the modes in the archive now.
//
// A change is recorded before it's made, so any record may be of one that never happened. Only the
// mode on the disk tells.
import json { Json }
import ./modes { Mode }
import ./tree { Entry }

// A name, and the file that had it. The device is left out, since a restart can renumber it.
pub data Key { path: Text, inode: Int }

pub fn key_of(entry: Entry) -> Key { Key { path: entry.path, inode: entry.identity.inode } }

// For a folder that has been opened, `from` is its mode before that.
pub data Record { key: Key, from: Mode, to: Mode }

pub type Purpose = open | repair | undo

// The first event. It has the rules' text, so that a run is finished by the rules that began it.
pub data Start { archive: Text, inode: Int, rules: Text }

pub type Event =
  | started(Start)
  | changing(Purpose, List<Record>)
  | settled(List<Key>)  // A run ended, with these opened folders given their lasting modes.

pub Event is Json { is_saved = true }

pub type History {
  // The folders that may still be open. Each has all its openings, since a power cut can take a
  // folder back to any mode that it has had since the disk was last synced.
  pub readonly opened: Map<Key, List<Record>> = Map(),
  pub readonly repaired: Map<Key, Record> = Map(),  // the latest repair of each name
}

pub fn History.new() -> History { History {} }

pub fn History.note(edit self, event: Event) {
  match event {
    :changing(:open, records) => for record in records {
      @opened.get_or_insert(record.key, []).push(record)
    }
    :changing(:repair, records) => for record in records {
      if record.from != record.to { @repaired[record.key] = record }
    }
    :settled(keys) => for key in keys { _ = @opened.swap_remove(key) }
    :started(_) | :changing(:undo, _) => {}
  }
}

// Returns the mode that the entry would have if it hadn't been opened to work in.
pub fn History.resting_mode(self, entry: Entry) -> Mode {
  // A file is never opened, though it can take over the name and the inode of a folder that was.
  claim if not entry.is_folder { result == entry.mode }

  if not entry.is_folder { return entry.mode }
  openings = @opened.get(key_of(entry)) else return entry.mode
  openings.last_where(record => record.to == entry.mode)?.from else entry.mode
}
