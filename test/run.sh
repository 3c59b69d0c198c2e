#!/bin/sh
# Runs the built program, $PROGRAM, on a real disk. It starts in an empty folder.
set -eu
trap 'chmod -R u+rwx .' EXIT

# Modes don't bind root, so as root the program is run without its capabilities.
unprivileged=
if [ "$(id -u)" = 0 ]; then unprivileged="setpriv --bounding-set=-all --inh-caps=-all"; fi
here=$PWD

# Runs the program, saves what it prints in the files out and err, and checks its exit code.
expect_exit() {
  expected_code=$1
  shift
  code=0
  $unprivileged "$PROGRAM" "$@" > "$here/out" 2> "$here/err" || code=$?
  if [ "$code" != "$expected_code" ]; then
    echo "$*: expected exit code $expected_code, but got $code: $(cat "$here/out" "$here/err")"
    exit 1
  fi
}

expect_text() {
  grep -qF -- "$2" "$1" || { echo "expected '$2' in $1, but got: $(cat "$1")"; exit 1; }
}

expect_mode() {
  expected_mode=$1
  shift
  for path in "$@"; do
    mode=$(stat -c %a "$path")
    [ "$mode" = "$expected_mode" ] || { echo "$path is $mode, not $expected_mode"; exit 1; }
  done
}

expect_exit 2 preview archive --rules missing
expect_text err 'no such file or folder'

expect_exit 0 --help
expect_text out usage

# An archive with shut folders, links, a pipe and odd names. It's named through a link of its own.
mkdir -p archive/finished/lear archive/contracts archive/publicity outside
odd=archive/finished/lear/$(printf 'Moli\350re\nact 1')
touch "$odd" archive/contracts/lead archive/publicity/still outside/diary
ln archive/contracts/lead archive/publicity/signed
ln archive/publicity/still outside/still
ln -s ../../outside archive/contracts/more
ln -s ../../outside/diary archive/contracts/diary
ln -s archive shortcut
mkfifo -m 666 archive/contracts/pipe
chmod 666 archive/contracts/lead outside/still outside/diary
chmod 4777 "$odd"
chmod 777 outside archive/publicity
chmod 2777 archive/contracts
chmod 0 archive/finished/lear archive/finished archive
printf '644 755 .\n444 555 finished\n600 700 contracts\n' > rules

expect_exit 0 preview shortcut --rules rules
expect_text out "1 folder not seen into"
expect_mode 0 archive

expect_exit 1 apply shortcut --rules rules --journal journal
expect_text out '4777 -> 444  finished/lear/Moli\xe8re\x0aact 1'
expect_text out '600  contracts/lead  (line 3: 600 700 contracts)'
expect_text out '644  publicity/signed  (line 1: 644 755 .)'
expect_text out 'it has 2 names, with 1 found'
expect_mode 755 archive archive/publicity
expect_mode 555 archive/finished archive/finished/lear
expect_mode 700 archive/contracts
expect_mode 444 "$odd"
expect_mode 666 archive/contracts/lead archive/contracts/pipe outside/still outside/diary
expect_mode 777 outside
expect_mode 600 journal

expect_exit 0 undo archive --journal journal
for folder in archive archive/finished archive/finished/lear; do
  expect_mode 0 $folder
  chmod 700 $folder
done
expect_mode 4777 "$odd"
expect_mode 2777 archive/contracts

# The rules may shut the very folder that the program was started in, and that holds the rules.
mkdir -m 755 sealed
echo '000 000 .' > sealed/rules
chmod 644 sealed/rules
(cd sealed && expect_exit 0 apply . --rules rules --journal ../sealed-journal)
expect_mode 0 sealed
expect_exit 0 undo sealed --journal sealed-journal
expect_mode 644 sealed/rules

# It may be started in a top that it can't list, with a journal that's named by way of that top.
mkdir -m 300 unlisted
echo '600 600 .' > rules
(cd unlisted && expect_exit 0 apply . --rules ../rules --journal "$here/unlisted/../dot-journal")
expect_mode 600 unlisted

# Links that agree are repaired even in a folder that everyone can write to.
mkdir -m 1777 dropbox
touch dropbox/a
ln dropbox/a dropbox/b
echo '444 keep .' > rules
expect_exit 0 apply dropbox --rules rules --journal dropbox-journal
expect_mode 444 dropbox/a

# There the runtime won't change one that its owner can't open. It's reported, and once the folder
# is no longer like that, resume repairs it.
chmod 000 dropbox/a
echo '444 755 .' > rules
expect_exit 1 apply dropbox --rules rules --journal unreadable-journal
expect_text out "couldn't be changed: access is denied"
expect_mode 0 dropbox/a
expect_exit 0 resume dropbox --journal unreadable-journal
expect_mode 444 dropbox/a

# The tool leaves it to Linux to refuse user 0, so root can see that Linux does what the tool
# expects for other accounts: it refuses another's file, and drops another group's set-group-ID bit.
if [ "$(id -u)" = 0 ]; then
  mkdir -m 755 shared shared/guests
  touch shared/theirs
  chmod 666 shared/theirs
  chown 54321 shared/theirs
  chgrp 54321 shared/guests
  printf '644 755 .\nkeep 2755 guests\n' > rules
  expect_exit 1 apply shared --rules rules --journal shared-journal
  expect_text out "theirs: couldn't be changed"
  expect_text out "guests: the disk didn't keep the new mode, and it's now 755"
  expect_mode 666 shared/theirs
fi
