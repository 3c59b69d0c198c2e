// The commands that change the archive, and what each checks before it starts.
import file_details
import io
import system
import ./history { Start }
import ./journal { Journal }
import ./report { Report }
import ./rules
import ./survey
import ./work

pub type Refusal = journal_exists | journal_inside_archive | other_archive(expected: Text)

// A failure after the work began, when modes may have been changed.
pub data Stopped { cause: io.Error }

pub fn apply(archive: Path, rules_text: Str, journal_path: Path) -> Report {
  parsed = rules.parse(rules_text)
  inode = survey.top_entry(archive).identity.inode
  check_outside(journal_path, archive)
  start = Start { archive: io.real_path(archive), inode, rules: rules_text }
  journal.create(journal_path, start) catch io.Error { reason: :exists, .. } {
    fail Refusal.journal_exists
  }

  run(:follow(parsed), archive, journal.open(direct(journal_path)))
}

pub fn resume(archive: Path, journal_path: Path) -> Report {
  opened = open_journal(archive, journal_path)
  parsed = rules.parse(opened.start.rules)
  run(:follow(parsed), archive, opened)
}

pub fn undo(archive: Path, journal_path: Path) -> Report {
  run(:undo, archive, open_journal(archive, journal_path))
}

fn run(goal: work.Goal, archive: Path, take opened: Journal) -> Report {
  top = direct(archive)
  work.reach(goal, top, opened) catch cause { fail Stopped { cause } }
}

// Returns the real path of something that the archivist named. As it was given, as `.` or
// `archive/../journal`, the path may lead through a folder that's shut, or that the run will shut.
fn direct(path: Path) -> Path {
  // Unlike `real_path`, `resolve_link` refuses a link that another account planted in /tmp.
  system.any_path(io.real_path(file_details.resolve_link(path)))
}

fn open_journal(archive: Path, journal_path: Path) -> Journal {
  inode = survey.top_entry(archive).identity.inode
  check_outside(journal_path, archive)
  opened = journal.open(direct(journal_path))
  if opened.torn_line is some(line_number) { io.print_error(torn_warning(line_number)) }
  if opened.start.inode != inode or opened.start.archive != io.real_path(archive) {
    fail Refusal.other_archive(opened.start.archive)
  }

  opened
}

// Nothing tells a write that a power cut tore from a journal that was cut short afterward.
pub fn torn_warning(line_number: Int) -> Text {
  "permrepair: the end of the journal, from line {line_number}, is incomplete and was dropped. "
    + "That's harmless if a run was interrupted there. If the file was cut short or damaged, "
    + "some old modes may be lost, so look for a good copy."
}

// Inside the archive, a rule could shut the journal away from the run that needs it.
fn check_outside(journal_path: Path, archive: Path) {
  if io.is_within(journal_path, archive) { fail Refusal.journal_inside_archive }
}
