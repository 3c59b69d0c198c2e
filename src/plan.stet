// Decides which modes to change and in what order, given the mode that's wanted for each name.
import ./modes { Mode }
import ./tree { Account, Entry, Problem }

// What's wanted for one name.
pub data Wish {
  entry: Entry,
  resting: Mode,           // its mode, or the one that it had before it was opened
  asked: Mode?,            // none if it's to stay as it is
  rule_line: Int? = none,  // the rule that decides it
}

pub fn Wish.wanted(self) -> Mode { @asked else @resting }

// Whether it has a mode that it was only given to be worked in.
pub fn Wish.is_opened(self) -> Bool { @entry.mode != @resting }

// The wishes for all the names of one file or folder that were found.
pub type Names = List<Wish> where it.size > 0

pub data Change { names: Names, to: Mode }

pub fn Change.entry(self) -> read Entry { @names[0].entry }

pub data Plan {
  changes: List<Change> = [],  // in the order to make them
  held: List<Names> = [],      // the files that stay as they are because of their hard links
  problems: List<Problem> = [],
}

pub fn disagree(names: Names) -> Bool { names.any(name => name.wanted() != names[0].wanted()) }

// A folder's link count is about its subfolders, since it can only have one name.
pub fn name_count(entry: Entry) -> Int {
  if entry.is_folder { 1 } else { entry.links }
}

pub fn are_all_found(names: Names) -> Bool {
  names.all(name => name_count(name.entry) == names.size)
}

type Verdict = leave | hold | change(Mode)

spec fn wants(wish: Wish, mode: Int) -> Bool {
  if wish.asked is some(asked) { asked == mode } else { wish.resting == mode }
}

// These are all the names that the file has, and each of them wants this mode.
spec fn is_unanimous(names: [Wish], mode: Int) -> Bool {
  every name in names {
    wants(name, mode) and names.size == if name.entry.is_folder { 1 } else { name.entry.links }
  }
}

fn judge(names: Names) -> Verdict {
  claim if result is :change(to) { is_unanimous(names, to) }
  claim if result is :hold { not is_unanimous(names, names[0].wanted()) }

  // No request is passed over in silence.
  claim if result is :leave {
    every name in names { name.asked is none or name.asked == names[0].entry.mode }
  }

  claim if result is :leave {
    every name in names {
      wants(name, name.entry.mode) and name.entry.mode == name.resting
    }
  }

  if disagree(names) { return :hold }
  if not are_all_found(names) {
    is_concerned = names.any(name => name.asked is not none or name.is_opened())
    return if is_concerned { :hold } else { :leave }
  }

  // An opened folder may have the wanted mode by chance. Keeping that is a change to record.
  wanted = names[0].wanted()
  is_right = names.all(name => name.entry.mode == wanted and not name.is_opened())
  if is_right { :leave } else { :change(wanted) }
}

// Whether this is a folder that was opened to work in, and that the account can put back as it was.
fn can_shut_again(wish: Wish, account: Account) -> Bool {
  wish.entry.is_folder and wish.is_opened() and account.obstacle(wish.entry, wish.resting) is none
}

// The change only gives an opened folder back the mode that it had.
spec fn shuts_again(change: Change) -> Bool {
  change.entry().is_folder and change.names.size == 1 and change.to == change.names[0].resting
}

// The change has as many names as were found for its file, and goes against none of them.
spec fn overrules_no_name(change: Change, wishes: [Wish]) -> Bool {
  identity = change.names[0].entry.identity
  change.names.size == wishes.count(wish => wish.entry.identity == identity)
    and (shuts_again(change) or every wish in wishes {
      if wish.entry.identity == identity { wants(wish, change.to) }
    })
}

spec fn is_held(plan: Plan, wish: Wish) -> Bool {
  any names in plan.held { names.has(wish) }
}

// There's a problem under one of the file's names.
spec fn is_refused(plan: Plan, wish: Wish, wishes: [Wish]) -> Bool {
  any problem in plan.problems {
    any other in wishes {
      other.entry.identity == wish.entry.identity and other.entry.path == problem.path
    }
  }
}

// The name has the mode that it wants, or is to get it, or the archivist is told why not.
spec fn is_dealt_with(plan: Plan, wish: Wish, wishes: [Wish]) -> Bool {
  wants(wish, wish.entry.mode)
    or is_held(plan, wish)
    or is_refused(plan, wish, wishes)
    or any change in plan.changes { change.names.has(wish) and wants(wish, change.to) }
}

// The plan does nothing about an opened folder that the account could shut again.
spec fn is_left_open(plan: Plan, wish: Wish, account: Account) -> Bool {
  wish.entry.is_folder
    and wish.entry.mode != wish.resting
    and account.obstacle(wish.entry, wish.resting) is none
    and not is_held(plan, wish)
    and every change in plan.changes { not change.names.has(wish) }
}

spec fn changes_nothing_held(plan: Plan) -> Bool {
  every names in plan.held {
    every change in plan.changes { change.entry().identity != names[0].entry.identity }
  }
}

pub fn make(wishes: [Wish], account: Account) -> Plan {
  claim every change in result.changes {
    is_unanimous(change.names, change.to) or shuts_again(change)
  }

  claim every change in result.changes { overrules_no_name(change, wishes) }
  claim every change in result.changes { account.obstacle(change.entry(), change.to) is none }
  claim is_bottom_up(result.changes)

  claim every wish in wishes { is_dealt_with(result, wish, wishes) }
  claim every wish in wishes { not is_left_open(result, wish, account) }

  // A held file stays as it is, and comes with all its names that were found.
  claim changes_nothing_held(result)
  claim every names in result.held {
    names == wishes.filter(wish => wish.entry.identity == names[0].entry.identity)
  }

  // Nothing is held, or made a problem, without a reason.
  claim every names in result.held { not is_unanimous(names, names[0].wanted()) }
  claim every problem in result.problems {
    any wish in wishes {
      wish.entry.path == problem.path
        and account.obstacle(wish.entry, wish.wanted()) == problem.trouble
    }
  }

  var plan = Plan {}
  groups = wishes.group_by(wish => wish.entry.identity)
  for _, group in groups {
    invariant every wish in wishes {
      _rest.has(wish.entry.identity) or is_dealt_with(plan, wish, wishes)
    }

    invariant every wish in wishes {
      _rest.has(wish.entry.identity) or not is_left_open(plan, wish, account)
    }

    invariant every change in plan.changes { overrules_no_name(change, wishes) }
    invariant every names in plan.held { not _rest.has(names[0].entry.identity) }
    invariant every change in plan.changes { not _rest.has(change.entry().identity) }
    invariant changes_nothing_held(plan)

    names = Names.of(copy group) else panic("no group is empty")
    prove names.size == wishes.count(wish => wish.entry.identity == names[0].entry.identity)
    prove every wish in wishes {
      if wish.entry.identity == names[0].entry.identity { names.has(wish) }
    }

    spec before = plan
    plan.add(names, account)
    prove if plan.changes.size > before.changes.size {
      overrules_no_name(plan.changes[before.changes.size], wishes)
    }

    prove every wish in names { is_dealt_with(plan, wish, wishes) }
    prove every wish in names { not is_left_open(plan, wish, account) }
    prove every wish in wishes {
      if is_dealt_with(before, wish, wishes) { is_dealt_with(plan, wish, wishes) }
    }
  }

  spec unsorted = plan
  sort_bottom_up(edit plan.changes)
  prove every change in unsorted.changes { plan.changes.has(change) }
  prove every change in plan.changes { unsorted.changes.has(change) }
  plan
}

fn Plan.add(edit self, names: Names, account: Account) {
  match judge(names) {
    :leave => {}
    :hold => @held.push(names)
    :change(to) => if account.obstacle(names[0].entry, to) is some(trouble) {
      @problems.push(Problem { path: names[0].entry.path, trouble })
      if can_shut_again(names[0], account) { @changes.push(Change { names, to: names[0].resting }) }
    } else {
      @changes.push(Change { names, to })
    }
  }
}

spec fn is_inside(path: [u8], folder: [u8]) -> Bool {
  if folder.is_empty() { not path.is_empty() } else { path.starts_with(folder + ['/']) }
}

// Once a folder's mode has been set, no file is changed, and nor is any folder inside it.
pub spec fn may_follow(earlier: Change, later: Change) -> Bool {
  if earlier.entry().is_folder {
    later.entry().is_folder and not is_inside(later.entry().path.bytes, earlier.entry().path.bytes)
  }
}

pub spec fn is_bottom_up(changes: [Change]) -> Bool {
  every later in 0..changes.size {
    every earlier in 0..later { may_follow(changes[earlier], changes[later]) }
  }
}

// Puts the files first, and then each folder before the one that holds it, whose path is shorter.
fn sort_bottom_up(edit changes: List<Change>) {
  claim is_bottom_up(changes)
  claim is_permutation(changes, old changes)

  changes.sort_by(change => (change.entry().is_folder, -change.entry().path.size))
}
