# Notes

## Open questions about the spec
None.

## Rules that must always hold
1. No two committed entries ever hold the same number. A commit is only refused as a duplicate if two
   would end up with one, so numbers can be swapped freely. The refusal names the least such number
   and its two lowest holders.
2. A transaction counts wholly or not at all. One that's refused, aborted or cut off leaves no trace.
3. The index shows every assigned number with its holder, in order, and nothing else.
4. A commit that was answered `ok` is there on reopening, whenever the program is killed, even in a
   checkpoint. If someone else changes an open folder's files, that holds within R20's limits.
5. Damaged files are reported, and never taken for good ones. An opening or a write that's refused,
   for damage or anything else, changes no file.
6. A folder is never open twice at once.
7. `assign` and `pack` leave each entry concerned with a number in the block that no other entry
   holds. For `assign FIRST LAST unassigned`, those are exactly the working entries that had no
   number. They change no title and no other entry, and after an error nothing has changed.
8. `assign`, in either form, and `next` never pass over a free number, and `no-room` is only answered
   when the entries really don't fit.
9. `pack` leaves no gap before the block's last held number, and keeps the entries in the order that
   `block` showed.

## Other rules
- In the library, `assign` with no IDs moves nothing, and succeeds in a transaction.
- An entry without a number has `-` in its place in `log` and `base`, as `get` and `dump` show it.
- FILE in `io FILE` is the bare name: `log`, `base` or `base.new`.
- A run that only reads creates no file. The first commit that changes something creates `log`, and
  so does a checkpoint.
- Opening forces the log to storage, even an empty one, so that a power cut can't undo what a read
  has shown, or bring back lines that a checkpoint dropped. If that fails, it's `io log`.
- In a checkpoint, a failure to write or force `base.new` is `io base.new`. A failure of the rename,
  or of forcing the folder, is `io base`. The new `base` keeps the old one's permissions. The first
  one gets those of any new file, even if `log` has been made private.
- A standard stream that fails ends the driver with `io standard input` or `io standard output`, and
  exit 4. A closed output pipe ends it by its signal.
- The driver has no options, so `--help` names a folder.
- `log` or `base` is only missing if nothing has its name. It may be a link to a file in the folder.
  Anything else that isn't a file gives `io FILE`, such as a pipe or a link to nothing. So does a
  link that leads out of the folder.
- In the files, a number in lower case is damage, even in a line that's skipped.
- An applied log line that puts a record as it already was isn't damage, and it takes its SEQ.
- In the library, once a write has failed, every later commit of a change or checkpoint fails in the
  same way, until the folder is closed and opened again. The failed commit's transaction stays open.
- The lock is an exclusive flock on the folder itself, so `flock FOLDER COMMAND` keeps drivers out too.
  It takes permission to read the folder. Without that, it's `bad folder`.
- If another folder has taken the open one's path, a checkpoint or a commit of a change fails, even if
  both are empty or the files were moved across, since the lock isn't on it. It's `io log`, unless R20
  makes it `io base`.
- Opening cuts a torn write from `log` even if it has other hard links, since no folder that shares it
  would keep those bytes. A `base` with other hard links is no obstacle to writing.
