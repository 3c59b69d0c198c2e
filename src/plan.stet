// Decides which modes to change and in what order, given the mode that's wanted for each name.
import ./modes { Mode }
import ./tree { Account, Entry, Problem }

// What's wanted for one name.
pub data Wish {
  entry: Entry,
  resting: Mode,           // its mode, or the one that it had before it was opened
  asked: Mode?,            // none if it's to stay as it is
  rule_line: Int? = none,  // the rule that decides it
}

pub fn Wish.wanted(self) -> Mode { @asked else @resting }

// The wishes for all the names of one file or folder that were found.
pub type Names = List<Wish> where it.size > 0

pub data Change { names: Names, to: Mode }

pub fn Change.entry(self) -> read Entry { @names[0].entry }

pub data Plan {
  changes: List<Change> = [],  // in the order to make them
  held: List<Names> = [],      // the files that stay as they are because of their hard links
  problems: List<Problem> = [],
}

pub fn disagree(names: Names) -> Bool { names.any(name => name.wanted() != names[0].wanted()) }

// A folder's link count is about its subfolders, since it can only have one name.
pub fn name_count(entry: Entry) -> Int {
  if entry.is_folder { 1 } else { entry.links }
}

pub fn are_all_found(names: Names) -> Bool {
  names.all(name => name_count(name.entry) == names.size)
}

type Verdict = leave | hold | change(Mode)

spec fn wants(wish: Wish, mode: Int) -> Bool {
  if wish.asked is some(asked) { asked == mode } else { wish.resting == mode }
}

// These are all the names that the file has, and each of them wants this mode.
spec fn is_unanimous(names: [Wish], mode: Int) -> Bool {
  every name in names {
    wants(name, mode) and names.size == if name.entry.is_folder { 1 } else { name.entry.links }
  }
}

fn judge(names: Names) -> Verdict {
  claim if result is :change(to) { is_unanimous(names, to) }
  claim if result is :hold { not is_unanimous(names, names[0].wanted()) }

  // No request is passed over in silence.
  claim if result is :leave {
    every name in names { name.asked is none or name.asked == names[0].entry.mode }
  }

  if disagree(names) { return :hold }
  if not are_all_found(names) {
    return if names.any(name => name.asked is not none) { :hold } else { :leave }
  }

  // An opened folder may have the wanted mode by chance. Keeping that is a change to record.
  first = names[0]
  wanted = first.wanted()
  if wanted == first.entry.mode and wanted == first.resting { :leave } else { :change(wanted) }
}

// Whether this is a folder that was opened to work in, and that the account can put back as it was.
fn can_shut_again(wish: Wish, account: Account) -> Bool {
  wish.entry.is_folder
    and wish.entry.mode != wish.resting
    and account.obstacle(wish.entry, wish.resting) is none
}

// The change only gives an opened folder back the mode that it had.
spec fn shuts_again(change: Change) -> Bool {
  change.entry().is_folder and change.names.size == 1 and change.to == change.names[0].resting
}

pub fn make(wishes: [Wish], account: Account) -> Plan {
  claim every change in result.changes {
    is_unanimous(change.names, change.to) or shuts_again(change)
  }

  claim every change in result.changes {
    change.names.size == wishes.count(wish => wish.entry.identity == change.names[0].entry.identity)
  }

  // No name of a changed file is overruled.
  claim every change in result.changes {
    shuts_again(change) or every wish in wishes {
      if wish.entry.identity == change.names[0].entry.identity { wants(wish, change.to) }
    }
  }

  claim is_bottom_up(result.changes)

  var plan = Plan {}
  for _, group in wishes.group_by(wish => wish.entry.identity) {
    names = Names.of(group) else panic("no group is empty")
    match judge(names) {
      :leave => {}
      :hold => plan.held.push(names)
      :change(to) => if account.obstacle(names[0].entry, to) is some(trouble) {
        plan.problems.push(Problem { path: names[0].entry.path, trouble })
        if can_shut_again(names[0], account) {
          plan.changes.push(Change { names, to: names[0].resting })
        }
      } else {
        plan.changes.push(Change { names, to })
      }
    }
  }

  sort_bottom_up(edit plan.changes)
  plan
}

spec fn is_inside(path: [u8], folder: [u8]) -> Bool {
  if folder.is_empty() { not path.is_empty() } else { path.starts_with(folder + ['/']) }
}

// Once a folder's mode has been set, no file is changed, and nor is any folder inside it.
spec fn is_bottom_up(changes: [Change]) -> Bool {
  every later in 0..changes.size {
    every earlier in 0..later {
      if changes[earlier].entry().is_folder {
        changes[later].entry().is_folder
          and not is_inside(changes[later].entry().path.bytes, changes[earlier].entry().path.bytes)
      }
    }
  }
}

// Puts the files first, and then each folder before the one that holds it, whose path is shorter.
fn sort_bottom_up(edit changes: List<Change>) {
  claim is_bottom_up(changes)
  claim is_permutation(changes, old changes)

  changes.sort_by(change => (change.entry().is_folder, -change.entry().path.size))
}
