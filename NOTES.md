# Notes

## Open questions about the spec
- How is an unassigned number written in `log` and `base`? R2 allows `-` "in `put` only", and the
  file formats don't say. It's written and read as `-`, as `get` and `dump` show it.
- Is FILE in `io FILE` a name or a path? It's the bare name: `log`, `base` or `base.new`.
- Should a last log line that a power cut tore in the middle be dropped? If its LF reached the disk,
  R11 makes it damage, though its commit was never answered. R11 is followed, so the folder won't
  open until that line is removed by hand. Forcing each line before its LF is written, and again
  after, would avoid that with the same files, but a commit would take twice as long.
- Should answered commits outlast a failed sync that's followed by a power cut? If the failed line
  wasn't cut back, the next run builds on it, and the power cut can lose it and the commits after it.
  Avoiding that would take writing the data afresh in each run, such as by a checkpoint that nobody
  asked for. Until then, take a checkpoint first thing after an `io log`.
- Does the registrar's application have to live in a project of its own, or in another language? The
  library is a set of Stet modules that it's built with. A package would have to be handed its folder
  by the application, and couldn't create it.
- Should `log` or `base` be allowed to be a link? One that leads out of the folder gives `io FILE`,
  but after a line from the runtime that says why, where the spec asks for one line. Refusing every
  link would give one line, and would also refuse those inside the folder, which work today.
- Should opening lock the folder? The spec leaves it to the caller to keep a second process out, and
  says nothing of one that opens a folder twice. There's no lock. Two that take turns can't undo each
  other's commits (below), but two that work at the same moment can, whether processes or tasks.

## Rules that must always hold
1. No two committed entries ever hold the same number.
2. A commit is refused only if two entries would end up with the same number, so numbers can be
   swapped freely. The refusal names the least such number and its two lowest holders.
3. A transaction counts wholly or not at all. One that's refused, aborted or cut off leaves no trace.
4. The index shows every assigned number with its holder, in order, and nothing else.
5. A commit that was answered `ok` is never lost, whenever the program is killed, even in a checkpoint.
6. Damaged files are reported and left as they are. They're never taken for good ones.

## Other rules
- A run that only reads creates no file. The first commit that changes something creates `log`, and
  so does a checkpoint.
- Opening forces the log to storage, even an empty one, so that a power cut can't undo what a read
  has shown, or bring back lines that a checkpoint dropped. If that fails, it's `io log`.
- In a checkpoint, a failure to write or force `base.new` is `io base.new`. A failure of the rename,
  or of forcing the folder, is `io base`. The new `base` keeps the old one's permissions. The first
  one gets those of any new file, even if `log` has been made private.
- A standard stream that fails ends the driver with `io standard input` or `io standard output`, and
  exit 4. A closed output pipe ends it by its signal.
- The driver has no options, so `--help` names a folder.
- `log` or `base` is only missing if nothing has its name. It may be a link to a file in the folder.
  Anything else that isn't a file gives `io FILE`, such as a pipe or a link to nothing.
- In the files, a number in lower case is damage, and so are changes that aren't in strictly
  ascending order of ID, even in a line that's skipped. An empty `base` is damage.
- An applied log line that puts a record as it already was isn't damage, and it takes its SEQ.
- In the library, once a write has failed, every later commit of a change or checkpoint fails in the
  same way, until the folder is opened again. The failed commit's transaction stays open.
- If a folder is opened twice, a write through one `Registry` leaves the other out of date. That one
  still reads the old records, but its next commit of a change or checkpoint fails with `io log` or
  `io base`, and changes no file. The same goes if `base` is replaced, or `log` resized, by hand.
