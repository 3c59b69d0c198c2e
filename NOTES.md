# Notes

## Open questions about the spec
- **Does a name with no rule disagree with a name that has one?** We say yes. No rule means "leave
  it as it is", so a hard-linked file is held if a rule for another of its names would change it.
- **Does undo have to be as cautious about hard links as a repair?** We say yes. A file that has
  gained a name since the repair isn't restored until that name is removed.
- **May a rule shut the archivist out of a folder, as `000` does?** We say yes. "Locking itself out"
  is taken to be about the tool, which shuts such a folder last, and opens it again when it has to.

## Rules that must always hold
1. No mode is changed until the old one is safely in the journal, so an interrupted run can be
   finished or undone.
2. A file whose names disagree, or that has a link that wasn't found in the archive, stays as it is,
   and I'm shown each name and rule.
3. Nothing outside the archive is changed, whatever symbolic links are in it.
4. A folder isn't shut while there's still work to do inside it.
5. Opening a folder gives nobody but its owner any access.
6. A preview changes nothing, and names the folders that it couldn't see into.
