// The commands that change the archive, and what each checks before it starts.
import io
import ./history { Start }
import ./journal
import ./report { Report }
import ./rules
import ./survey
import ./work

pub type Refusal = journal_exists | journal_inside_archive

// A failure after the work began, when modes may have been changed.
pub data Stopped { cause: io.Error }

pub fn apply(archive: Path, rules_text: Str, journal_path: Path) -> Report {
  parsed = rules.parse(rules_text)
  inode = survey.top_entry(archive).identity.inode
  check_outside(journal_path, archive)
  start = Start { archive: io.real_path(archive), inode, rules: rules_text }
  journal.create(journal_path, start) catch io.Error { reason: :exists, .. } {
    fail Refusal.journal_exists
  }

  work.repair(archive, journal.open(journal_path), parsed) catch io.Error(cause) {
    fail Stopped { cause }
  }
}

// Inside the archive, a rule could shut the journal away from the run that needs it.
fn check_outside(journal_path: Path, archive: Path) {
  if io.is_within(journal_path, archive) { fail Refusal.journal_inside_archive }
}
