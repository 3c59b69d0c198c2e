// One run through the archive. It opens the shut folders on the way down, since a hard link may be
// in any of them. Only when it has seen everything does it change the files, and then it gives the
// folders their modes on the way back up.
import file_details
import io
import ./editor
import ./goals
import ./history { Purpose, Record }
import ./journal { Journal }
import ./modes
import ./plan { Change, Wish }
import ./report { Report }
import ./rules { Rule }
import ./survey { Survey }
import ./tree { Account, Entry, Problem }

// How many changes share one sync of the journal.
const batch_size = 1000

type Run {
  journal: Journal,
  problems: List<Problem> = [],
  still_shut: List<Entry> = [],
  is_synced: Bool = true,
}

pub type Goal = follow(List<Rule>) | undo

// The change adds at most the owner's rights to list and enter a folder.
spec fn only_opens(change: Change) -> Bool {
  change.entry().is_folder
    and (change.to & 0o7277) == (change.entry().mode & 0o7277)
    and (change.to & 0o500) == 0o500
}

// The change isn't inside any folder whose mode has been set so far.
spec fn keeps_order(change: Change) -> Bool {
  every editor.change_mode(_, earlier) returned _ { plan.may_follow(earlier, change) }
}

// Each of the planned changes was made, or has a problem under its path.
spec fn accounts_for(planned: [Change], made: [Change], problems: [Problem]) -> Bool {
  every change in planned {
    made.has(change) or any problem in problems { problem.path == change.entry().path }
  }
}

// The editor made each of these changes, and saw that the mode took.
spec fn were_made(changes: [Change]) -> Bool {
  every change in changes {
    any editor.change_mode(_, tried) returned none { tried == change }
  }
}

pub fn reach(goal: Goal, archive: Path, take journal: Journal) -> Report {
  // Until there's a plan, a run only opens folders. After that, it only makes the plan's changes.
  claim before editor.change_top_mode(_, change) { not plan.make called and only_opens(change) }
  claim before editor.change_mode(_, change) {
    if plan.make called {
      last plan.make returned planned and planned.changes.has(change)
    } else {
      only_opens(change)
    }
  }

  claim before editor.change_mode(_, change) {
    after plan.make returned _ { keeps_order(change) }
  }

  // Each change is recorded as what it is, since undo and resume go by that.
  claim before Run.record(_, purpose, _) {
    if not plan.make called {
      purpose is :open
    } else if goal is :undo {
      purpose is :undo
    } else {
      purpose is :repair
    }
  }

  // The plan is made from every name that was found.
  claim before plan.make(wishes, _) {
    last Run.go_down returned seen and goals.are_for(wishes, seen.entries)
  }

  // The report leaves out nothing that was planned, and lists no change that wasn't made.
  claim if succeeds { were_made(result.changed) }
  claim if succeeds {
    last plan.make returned planned
      and result.held == planned.held
      and accounts_for(planned.changes, result.changed, result.problems)
      and every problem in planned.problems { result.problems.has(problem) }
  }

  claim if succeeds {
    last Run.go_down returned seen
      and every problem in seen.problems { result.problems.has(problem) }
  }

  var run = Run { journal }
  account = survey.current_account()
  top = run.open_top(archive, account)
  _lock = top.lock()
  seen = run.go_down(top, account)

  (wishes, purpose) = match goal {
    :follow(rules) => (goals.by_rules(rules, seen.entries, run.journal.history), Purpose.repair)
    :undo => (goals.by_history(seen.entries, run.journal.history), Purpose.undo)
  }

  planned = plan.make(wishes, account)
  changed = run.go_up(top, open_other_disks(top, seen), purpose, planned.changes)
  left_open = run.settle(wishes, changed)

  var outcome = Report {
    action: if goal is :undo { :undo } else { :repair },
    changed,
    held: planned.held,
    problems: seen.problems + planned.problems + run.problems,
    skipped: seen.skipped,
    shut: run.still_shut,
    is_synced: run.is_synced,
  }

  match goal {
    :follow(rules) =>
      (outcome.rules, outcome.unused_rules) = (rules, goals.unused_rules(rules, wishes))
    :undo => outcome.add_problems(goals.beyond_undoing(wishes, run.journal.history))
  }

  outcome.add_problems(left_open.map(goals.not_found))
  outcome
}

fn opening(entry: Entry) -> Change {
  claim if entry.is_folder { only_opens(result) }

  to = modes.opened(entry.mode)
  Change { names: [Wish { entry, resting: entry.mode, asked: to }], to }
}

fn Run.open_top(edit self, archive: Path, account: Account) -> io.Folder {
  claim before editor.change_top_mode(_, change) {
    last Run.record(_, _, batch) returned _ and batch.has(change)
  }

  top = survey.top_entry(archive)
  if account.must_open(top) {
    change = opening(top)
    @record(:open, [change])

    // This can't wait for the lock, which needs an open folder. So another run may get there first.
    editor.change_top_mode(archive, change) catch io.Error { reason: :changed, .. } {}
  }

  io.Folder.open_to_edit(archive)
}

// Surveys the whole archive. Each round opens the shut folders that the last one came to.
fn Run.go_down(edit self, top: io.Folder, account: Account) -> Survey {
  claim before editor.change_mode(_, change) { only_opens(change) }

  var seen = Survey(account)
  seen.add(top, survey.entry_of("", file_details.metadata_of(top)))
  while not seen.shut.is_empty() {
    shut = seen.take_shut()
    openings = shut.map(opening)
    prove every entry in shut { entry.is_folder }
    prove every change in openings { only_opens(change) }
    opened = @make_changes(top, :open, openings)
    for change in opened { seen.add(top, Entry { ..change.entry(), mode: change.to }) }
    opened_paths = Set.of(opened.map(change => copy change.entry().path))
    @still_shut.append(shut.filter(entry => not opened_paths.has(entry.path)))
  }

  seen
}

// Makes the planned changes durable, and returns those that were made. The disk is synced through
// the top, so the top's own change waits until after that, in case it shuts it.
fn Run.go_up(
  edit self,
  top: io.Folder,
  other_disks: [io.Folder],
  purpose: Purpose,
  changes: [Change],
) -> List<Change> {
  proved require plan.is_bottom_up(changes)
  claim before editor.change_mode(_, change) { changes.has(change) and keeps_order(change) }

  claim if succeeds {
    were_made(result) and accounts_for(changes, result, @problems)
  }

  top_at = changes.find_where(change => change.entry().path.is_empty()) else changes.size
  var made = @make_changes(top, purpose, changes[..top_at])
  for disk in other_disks {
    if not editor.sync_disk(disk) { @is_synced = false }
  }

  if not editor.sync_disk(top) { @is_synced = false }
  made.append(@make_changes(top, purpose, changes[top_at..]))
  if not editor.sync_folder(top) { @is_synced = false }
  made
}

// Returns the changes that were made, and notes a problem for each of the others.
fn Run.make_changes(
  edit self,
  top: io.Folder,
  purpose: Purpose,
  changes: [Change],
) -> List<Change> {
  claim before editor.change_mode(_, change) {
    last Run.record(_, _, batch) returned _ and batch.has(change)
  }

  claim before editor.change_mode(_, change) { changes.has(change) }
  claim before editor.change_mode(_, change) {
    if plan.is_bottom_up(changes) { keeps_order(change) }
  }

  claim every editor.change_mode(_, change) returned _ { changes.has(change) }
  claim if succeeds {
    were_made(result) and accounts_for(changes, result, @problems)
  }

  claim every problem in old @problems { @problems.has(problem) }

  var made = List<Change>()
  for start in 0..changes.size by batch_size {
    invariant every editor.change_mode(_, done) returned _ {
      any at in 0..min(start, changes.size) { changes[at] == done }
    }

    invariant were_made(made)
    invariant accounts_for(changes[..min(start, changes.size)], made, @problems)

    batch = changes[start..].first_items(batch_size)
    @record(purpose, batch)
    for offset, change in batch {
      invariant every editor.change_mode(_, done) returned _ {
        any at in 0..start + offset { changes[at] == done }
      }

      invariant were_made(made)
      invariant accounts_for(changes[..start + offset], made, @problems)

      prove change == changes[start + offset]
      if editor.change_mode(top, change) is some(trouble) {
        @problems.push(Problem { path: change.entry().path, trouble })
      } else {
        made.push(change)
      }
    }
  }

  made
}

fn Run.record(edit self, purpose: Purpose, changes: [Change]) {
  claim if succeeds { Journal.add returned _ }
  claim before Journal.add(_, event) {
    event is :changing(recorded, records) and recorded == purpose and every change in changes {
      every name in change.names {
        any record in records {
          record.key.path == name.entry.path
            and record.key.inode == name.entry.identity.inode
            and record.from == name.resting
            and record.to == change.to
        }
      }
    }
  }

  @journal.add(:changing(purpose, changes.flat_map(records_of)))
}

fn records_of(change: Change) -> List<Record> {
  change.names.map(name => Record {
    key: history.key_of(name.entry),
    from: name.resting,
    to: change.to,
  })
}

// Opens a folder on each disk that's mounted in the archive, to sync it once it may be shut.
fn open_other_disks(top: io.Folder, seen: Survey) -> List<io.Folder> {
  unreadable = Set.of(seen.problems.map(problem => copy problem.path))
  var devices = Set.of([file_details.metadata_of(top).device]), disks = List<io.Folder>()
  for entry in seen.entries {
    if entry.is_folder
        and not devices.has(entry.identity.device)
        and not unreadable.has(entry.path) {
      devices.add(entry.identity.device)
      disks.push(top.subfolder(entry.path))
    }
  }

  disks
}

// Records which opened folders now have their lasting modes, so that a later run won't take a mode
// that the archivist has chosen since for one that was left open. Returns the other openings.
fn Run.settle(edit self, wishes: [Wish], changed: [Change]) -> List<Record> {
  var left_open = copy @journal.history.opened
  for wish in wishes {
    if wish.entry.mode == wish.resting { _ = left_open.swap_remove(history.key_of(wish.entry)) }
  }

  for change in changed { _ = left_open.swap_remove(history.key_of(change.entry())) }

  // Unless the disk was synced, a power cut could still leave any of them open.
  if @is_synced {
    @journal.add(:settled(@journal.history.opened.keys().filter(key => not left_open.has(key))))
  }

  left_open.map((_, openings) => openings[0])
}
