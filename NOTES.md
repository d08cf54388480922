# Notes

## Open questions about the spec
None.

## Rules that must always hold
1. No two committed entries ever hold the same number.
2. A commit is refused only if two entries would end up with the same number, so numbers can be
   swapped freely. The refusal names the least such number and its two lowest holders.
3. A transaction counts wholly or not at all. One that's refused, aborted or cut off leaves no trace.
4. The index shows every assigned number with its holder, in order, and nothing else.
5. A commit that was answered `ok` is never lost, whenever the program is killed, even in a checkpoint.
6. Damaged files are reported and left as they are. They're never taken for good ones.
7. `assign` and `pack` leave each entry concerned with a number in the block that no other entry
   holds. They change no title and no other entry, and after an error nothing has changed.
8. `assign` and `next` never pass over a free number, and `no-room` is only answered when the entries
   really don't fit.
9. `pack` leaves no gap before the block's last held number, and keeps the entries in the order that
   `block` showed.
10. Once `assign FIRST LAST unassigned` has succeeded, no working entry is without a number. An entry
    that already had a number keeps it, and no title changes. Rules 7 and 8 hold for it too.
11. A folder is never open twice at once.
12. A commit is only answered `ok` if reopening would show it, within R20's limits.
13. A refused opening or write changes no file.

## Other rules
- In the library, `assign` with no IDs moves nothing, and succeeds in a transaction.
- An unassigned number is `-` in `log` and `base`, as `get` and `dump` show it.
- FILE in `io FILE` is the bare name: `log`, `base` or `base.new`.
- A run that only reads creates no file. The first commit that changes something creates `log`, and
  so does a checkpoint.
- Opening forces the log to storage, even an empty one, so that a power cut can't undo what a read
  has shown, or bring back lines that a checkpoint dropped. If that fails, it's `io log`.
- In a checkpoint, a failure to write or force `base.new` is `io base.new`. A failure of the rename,
  or of forcing the folder, is `io base`. The new `base` keeps the old one's permissions. The first
  one gets those of any new file, even if `log` has been made private.
- A standard stream that fails ends the driver with `io standard input` or `io standard output`, and
  exit 4. A closed output pipe ends it by its signal.
- The driver has no options, so `--help` names a folder.
- `log` or `base` is only missing if nothing has its name. It may be a link to a file in the folder.
  Anything else that isn't a file gives `io FILE`, such as a pipe or a link to nothing. So does a
  link that leads out of the folder.
- In the files, a number in lower case is damage, and so are changes that aren't in strictly
  ascending order of ID, even in a line that's skipped. An empty `base` is damage.
- An applied log line that puts a record as it already was isn't damage, and it takes its SEQ.
- In the library, once a write has failed, every later commit of a change or checkpoint fails in the
  same way, until the folder is closed and opened again. The failed commit's transaction stays open.
- The lock is an exclusive flock on the folder itself, so `flock FOLDER COMMAND` keeps drivers out too.
  It takes permission to read the folder. Without that, it's `bad folder`.
- If another folder has taken the open one's path, a checkpoint or a commit of a change fails, even if
  both are empty or the files were moved across, since the lock isn't on it. It's `io log`, unless R20
  makes it `io base`.
- Opening cuts a torn write from `log` even if it has other hard links, since no folder that shares it
  would keep those bytes. A `base` with other hard links is no obstacle to writing.
- A last log line that a power cut tore in the middle is damage if its LF reached the disk, though its
  commit was never answered. The folder won't open until that line is removed by hand.
- If a failed sync isn't cut back, a later power cut can lose that line and the answered commits after
  it. To avoid that, take a checkpoint first thing after an `io log`.
- The library is a set of Stet modules that an application is built with, and not a separate package.
