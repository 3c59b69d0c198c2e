# permrepair

Brings a theater archive's permissions in line with its rules, on Linux. It previews the changes,
makes them, and can finish or undo a run that was interrupted. Run it as the account that owns the
files.

Build it with `stet release -o out/permrepair`, and put out/ on your PATH.

    permrepair preview ARCHIVE --rules FILE                 # changes nothing
    permrepair apply ARCHIVE --rules FILE --journal FILE    # the journal is a new file, outside ARCHIVE
    permrepair resume ARCHIVE --journal FILE                # finishes an interrupted apply
    permrepair undo ARCHIVE --journal FILE                  # puts the old modes back

## Try it
In an empty folder:

```sh
mkdir -p archive/finished/lear archive/contracts archive/publicity
touch archive/finished/lear/book.pdf archive/contracts/lead.pdf archive/publicity/poster.tif
ln archive/contracts/lead.pdf archive/publicity/signed.pdf
chmod -R 777 archive
chmod 000 archive/finished/lear

cat > rules <<END
# files  folders  path
644      755      .
444      555      finished
600      700      contracts
END

permrepair preview archive --rules rules
```
```text
Would change:
  777 -> 755  ./
  777 -> 700  contracts/
  777 -> 555  finished/
  000 -> 555  finished/lear/
  777 -> 755  publicity/
  777 -> 644  publicity/poster.tif

Held because of hard links:
  stays 777, since its names disagree
    600  contracts/lead.pdf  (line 4: 600 700 contracts)
    644  publicity/signed.pdf  (line 2: 644 755 .)

Can't see into yet:
  000  finished/lear/

6 to change, 1 held, 0 problems, 1 folder not seen into.
```
Then repair it, which reaches book.pdf too, and put it back:

```sh
permrepair apply archive --rules rules --journal journal
permrepair undo archive --journal journal
```

## Rules
Each line has a mode for files, a mode for folders, and a path. A line that starts with `#` is a
comment.
- A mode is three or four octal digits, as for chmod, or `keep` to leave it alone.
- The path is the rest of the line, so it may have spaces. It starts at the archive's top, which is
  `.`, and the rule covers it and everything below it.
- `*` is any part of one name, `?` is one character, and `**` is any number of folders, as in
  `600 700 **/contracts`. A backslash makes the next character plain.
- **The last rule that covers a path wins,** so put general rules first. What no rule covers is left
  alone. The report lists any rule that decides nothing, which is how a misspelled path shows up.

## What a run does
1. It goes down the tree, and opens each folder that its owner can't list or enter, for the owner alone.
2. Having seen every name, it changes the files. A hard-linked file is *held*, and stays as it is,
   if its names want different modes or some of them aren't in the archive.
3. It gives the folders their modes from the bottom up. One with no rule is shut again as it was.

Each old mode is synced to the journal before it's changed. After an interruption, use `resume` or
`undo`, and not a new `apply`: only the old journal knows which folders were left open. Both can be
interrupted and run again. Symbolic links, pipes, sockets and devices are skipped.

| Exit code | Meaning |
|-|-|
| 0 | Done |
| 1 | Done, but the report has held files or problems |
| 2 | It didn't start, and nothing was changed |
| 3 | It stopped partway, or the report couldn't be written |

A million files took about 15 seconds and 900 MB of memory.

## How sure it is
**Proved**
- Given the names that were found and the mode that each wants, a plan changes a file only if all
  its names want that mode and there are as many as it has links. Finding the names and matching
  the rules are only tested.
- A plan has no file after a folder, and no folder after one that holds it. That a run follows this
  order is only tested.
- Before any chmod, a record of that change, with each name and the old mode in the plan, has been
  added to the journal and synced. Working out that old mode, encoding it and reading it back are
  only tested.
- The mode for opening a folder adds the owner's rights to list and enter it, and nothing else.
- A preview makes no call that changes a file.

**Checked at run time**
- Just before a chmod, the file has to be the one that was surveyed, with the same mode and links.
  Afterward it has to have the new mode. A file or folder that its owner can't read has to be changed
  by name, so another that takes its name in that instant is reported, but has been changed.
- The program may only edit ARCHIVE and the journal.

**Only tested**
- Resume and undo, after a simulated kill, power cut or disk failure at each file operation, and
  after a real kill.
- That no symbolic link is followed, even one that's swapped in during a run.
- Whole runs against a simple model, two runs at once, and the report.
