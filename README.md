# permrepair

Brings a theater archive's permissions in line with its rules, on Linux. It previews the changes,
makes them, and can finish or undo a run that was interrupted. Run it as the account that owns the
files.

Build it with `stet release -o out/permrepair`, and put out/ on your PATH.

    permrepair preview ARCHIVE --rules FILE                 # changes nothing
    permrepair apply ARCHIVE --rules FILE --journal FILE    # the journal is a new file, outside ARCHIVE
    permrepair resume ARCHIVE --journal FILE                # finishes an interrupted apply
    permrepair undo ARCHIVE --journal FILE                  # puts the old modes back

## Try it
In an empty folder:

```sh
mkdir -p archive/finished/lear archive/contracts archive/publicity
touch archive/finished/lear/book.pdf archive/contracts/lead.pdf archive/publicity/poster.tif
ln archive/contracts/lead.pdf archive/publicity/signed.pdf
chmod -R 777 archive
chmod 000 archive/finished/lear

cat > rules <<END
# files  folders  path
644      755      .
444      555      finished
600      700      contracts
END

permrepair preview archive --rules rules
```
```text
Would change:
  777 -> 755  ./
  777 -> 700  contracts/
  777 -> 555  finished/
  000 -> 555  finished/lear/
  777 -> 755  publicity/
  777 -> 644  publicity/poster.tif

Held because of hard links:
  stays 777, since its names disagree
    600  contracts/lead.pdf  (line 4: 600 700 contracts)
    644  publicity/signed.pdf  (line 2: 644 755 .)

Can't see into yet:
  000  finished/lear/

6 to change, 1 held, 0 problems, 1 folder not seen into.
```
Then repair it, which reaches book.pdf too, and put it back:

```sh
permrepair apply archive --rules rules --journal journal
permrepair undo archive --journal journal
```

## Rules
Each line has a mode for files, a mode for folders, and a path. A line that starts with `#` is a
comment.
- A mode is three or four octal digits, as for chmod, or `keep` to leave it alone.
- The path is the rest of the line, so it may have spaces. It starts at the archive's top, which is
  `.`, and the rule covers it and everything below it.
- `*` is any part of one name, `?` is one character, and `**` is any number of folders, as in
  `600 700 **/contracts`. A backslash makes the next character plain.
- **The last rule that covers a path wins,** so put general rules first. What no rule covers is left
  alone. The report lists any rule that decides nothing, which is how a misspelled path shows up.

## What a run does
1. It goes down the tree, and opens each folder that its owner can't list or enter, for the owner alone.
2. Having seen every name, it changes the files. A hard-linked file is *held*, and stays as it is,
   if its names want different modes or some of them aren't in the archive.
3. It gives the folders their modes from the bottom up. One with no rule is shut again as it was.

Each old mode is synced to the journal before it's changed. After an interruption, use `resume` or
`undo`, and not a new `apply`: only the old journal knows which folders were left open. Both can be
interrupted and run again. Symbolic links, pipes, sockets and devices are skipped.

| Exit code | Meaning |
|-|-|
| 0 | Done |
| 1 | Done, but the report has held files or problems |
| 2 | It didn't start, and nothing was changed |
| 3 | It stopped partway, or the report couldn't be written |

A million files took about 15 seconds and 900 MB of memory. Thousands of rules add little to that
if they name their folders plainly, but one such as `**/contracts` is tried against every name.

## How sure it is
The proofs start from the names, modes and link counts that the survey found, and the mode that's
wanted for each name. Finding those, matching the rules, and working out from the journal what an
undo should put back or report as gone or changed are only tested.

**Proved**
- **Hard links.** A file is changed only if all its names want that mode, and there are as many as it
  has links. A file is held only if that isn't so.
- **Nothing is dropped.** In a repair or an undo, each name that wants another mode is changed, held
  or given a problem, under one of its file's names. The plan shuts again each opened folder that
  the account can shut, unless it holds it.
- **The report** has a line for each name of a held file that was found, for each problem, and for
  each shut folder that a preview came to. All of it is printed unless the exit code is 3, and the
  code is 0 only if nothing is held and there's no problem. What a line says, including which rule
  it quotes, is only tested, and so is the printed list of changes.
- **Failures.** An error ends a run with 2 or 3, and with 2 only before work on the archive begins.
- **The journal comes first.** Before any chmod, a record of that change, with each name and its old
  mode, has been added to the journal and synced, and the chmod sets the recorded mode. Working out
  the old mode of a folder that was opened, encoding a record and reading it back are only tested.
- **Opening.** Until it has seen the whole tree, a run changes only folders, and only by adding the
  owner's rights to list and enter. After that, it makes only the plan's changes.
- **Order.** Once a run has begun to give folders their lasting modes, it changes no file, and no
  folder inside one that it has done. That the names lead to the right places on the disk is only
  tested.
- **Other accounts.** Unless it runs as root, a plan changes nothing that's another account's, and
  makes no change that involves the set-group-ID bit of a group that the account isn't in. That
  opening a folder keeps to this too is only tested.
- A preview makes no call that changes a file. Apart from writing the journal, the other commands
  only change modes.

**Checked at run time**
- Just before a chmod, the file has to be the one that was surveyed, with the same mode and links.
  It's proved that no chmod skips that check, but only tested that it looks at the right file and
  at each of its names. Afterward the file has to have the new mode, except that a shut top is just
  opened. A file or folder that its owner can't read has to be changed by name, so another that
  takes its name in that instant is reported, but has been changed.
- The program may only edit ARCHIVE and the journal.

**Only tested**
- Whole runs against a plain model, which checks each chmod, the final modes and the whole report.
  Its small archives are drawn with wildcards, set-ID and sticky bits, files with three names, and
  other owners and groups. It runs as root or as an ordinary account.
- Resume and undo: on those archives after up to four kills or power cuts in a row, on a fixed one
  after simulated kills, power cuts and disk failures, and after a real kill.
- Undo after modes were changed by hand between runs, and with a journal that's damaged or cut short.
- That no symbolic link is followed, even one that's swapped in during a run.
- Two runs at once.

Other owners and groups meet an ordinary account only on a simulated disk, and so does a second
mount. Run by root, the scripts in test/ keep user 0 and drop its privileges.
