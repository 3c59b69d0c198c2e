# Notes

## Open questions about the spec
- **Does a name with no rule disagree with a name that has one?** We say yes. No rule means "leave
  it as it is", so a hard-linked file is held if a rule for another of its names would change it.
- **Does undo have to be as cautious about hard links as a repair?** We say yes. A file that has
  gained a name since the repair isn't restored until that name is removed.
- **May a rule shut the archivist out of a folder, as `000` does?** We say yes. "Locking itself out"
  is taken to be about the tool, which shuts such a folder last, and opens it again when it has to.
- **Should `apply` go ahead when a rule decides nothing?** It does, lists the rule, and exits with 0.
  So with `644 755 .` and a misspelled `600 700 contarcts`, the contracts become readable by all. It
  could refuse, or exit with 1, but then a rule for a folder that doesn't exist yet would too.
- **Should undo leave a file that was written again since the repair?** It goes by path, inode number
  and mode, and ext4 reuses inode numbers at once. So a new 644 file in place of one that went from
  666 to 644 is made 666. Checking its time of last change would stop that, but would also leave
  every file that was only edited.
- **Should a finished undo close its journal?** It doesn't. If I undo, set a file to its rule's mode
  by hand or with another repair, and run the old undo again, the file gets its old mode back.
- **Should a journal with a torn end need my consent?** Undo and resume drop the end, warn and can
  exit with 0, as a power cut needs. A copy that was cut short is then undone only in part, and with
  no warning if the cut falls just between two lines.
- **Should a repair hold a file that undo couldn't put back?** It doesn't in one case: a rule such as
  `000` for a hard-linked file in a `1777` folder. Undo reports it until that folder has another mode.
- **Should a new `apply` notice that another run left folders open?** It can't without a mark in the
  archive, so it takes the open mode for the folder's own. That happens after an interruption, and to
  a shut top when two repairs start at once. Only the owner gains access by it.

## Rules that must always hold
1. No mode is changed until the old one is safely in the journal, so an interrupted run can be
   finished or undone.
2. A file whose names disagree, or that has a link that wasn't found in the archive, stays as it is,
   and I'm shown each name and rule.
3. Nothing outside the archive is changed, whatever symbolic links are in it.
4. A folder isn't shut while there's still work to do inside it.
5. Opening a folder gives nobody but its owner any access.
6. A preview changes nothing, and names the folders that it couldn't see into.

## Other rules
- A mode is set exactly, so `755` clears the set-ID and sticky bits. Owners and ACL entries aren't
  edited, though on a file with an ACL the group digit is the ACL's mask, as with chmod.
- Paths in rules match names as they're spelled on disk, including case and how an accent is encoded.
- A file with links that weren't found is reported even if its mode is already right, unless no rule
  gives any of its names a mode. In a preview, those links may be in a folder that's still shut.
- Folders that a preview can't see into yet, and rules that decide nothing, don't affect the exit code.
- Unless the tool runs as root, it reports and leaves what belongs to another account, and any change
  that involves the set-group-ID bit of a group that the account isn't in, since undo couldn't reverse it.
  If such a folder was opened to work in, it's shut again as it was.
- Disks that are mounted in the archive are repaired too. A folder that's mounted twice is handled
  under one of its names, and the other is reported.
- A file or folder that can't be read or changed is reported, and the run goes on. The folders above
  it still get their modes, and `resume` opens them to try again.
- In a folder that's sticky and open for all to write in, such as `1777`, a hard-linked file that its
  owner can't read may be refused by the runtime, even in an undo. It's then reported as a problem.
- `resume` follows the rules that are saved in the journal, on the archive as it is now. After an
  undo, it makes the repair again. If it changes a file a second time, undo gives back the mode that
  the file had just before that.
- Undo knows a file by its path and inode number. It reports and leaves one that has been moved,
  replaced or given another mode since the repair. A replacement that has the same inode number and
  the repaired mode is taken for the original.
- A journal only works on the same folder at the same real path. Only its owner can read it. A torn
  last line is dropped, with a warning on standard error. A journal with damage before that is
  refused, unless the damage also hides where the last line began, and so passes for a torn line.
- Once a folder can't be entered, Linux refuses a path through it, such as `.` or
  `archive/../journal`. A run that has started isn't affected, but the next needs another path.
- Runs that share a journal or an archive wait for each other, except to open a shut top. A preview
  doesn't wait, and nor does a run on a folder inside another run's archive.
- Where a whole disk can't be synced, as on a network share or before Linux 5.17, the report says so.
  A later resume or undo there also shuts a folder that has just the mode that the run opened it with.
- The report shows control characters, and bytes that aren't UTF-8, as `\xNN`.
