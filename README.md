# Project entry unique index

This program keeps a science fair's entries in a folder, and makes sure that no two of them have the
same project number. It only checks that when a transaction is committed, so a registrar can swap
numbers freely on the way. It can also give numbers out from a block, such as BIO-1 to BIO-99.

A registrar's application calls it as a library, and a command called the driver offers the same
operations. SPEC.md describes them all, with the file formats. NOTES.md has the rules that must always
hold, and what was decided where the spec is silent.

## Running it
`stet build` writes the driver to tmp/main. It takes a folder, which it creates if need be, and answers
each line of its standard input. Run these examples in order, with no tmp/fair at first.

This adds two entries, each with an ID, a number and a title. A commit's answer counts the commits that
have changed something.

    $ printf '%s\n' begin 'put 1 BIO-1 Moss' 'put 2 BIO-2 Fern' commit | tmp/main tmp/fair
    ok
    ok
    ok
    ok 1

This swaps their numbers. Both hold BIO-2 for a moment, which is fine until the commit.

    $ printf '%s\n' begin 'put 1 BIO-2 Moss' 'put 2 BIO-1 Fern' commit list | tmp/main tmp/fair
    ok
    ok
    ok
    ok 2
    BIO-1 2
    BIO-2 1
    end 2

This commit would leave entries 2 and 3 with the same number, so it's refused, and its whole
transaction is dropped.

    $ printf '%s\n' begin 'put 3 BIO-1 Salt' commit list | tmp/main tmp/fair
    ok
    ok
    error duplicate BIO-1 2 3
    BIO-1 2
    BIO-2 1
    end 2

Nothing is kept without a `commit`. A transaction that's still open when the input ends is dropped
silently.

## Giving numbers out
An entry that's put with `-` for its number is unassigned, and `unassigned` lists those. `block` shows a
block in counting order, and `next` gives its earliest free number. `assign` gives numbers out, and
`pack` closes the gaps. Here entry 3 gets a number, and moves down when entry 1 withdraws:

    $ printf '%s\n' begin 'put 3 - Salt' 'assign BIO-1 BIO-99 3' \
        'del 1' 'pack BIO-1 BIO-99' commit | tmp/main tmp/fair
    ok
    ok
    moved 3 - BIO-3
    end 1
    ok
    moved 3 BIO-3 BIO-2
    end 1
    ok 3

`assign BIO-1 BIO-99 unassigned` numbers all the unassigned entries, by ascending ID. Their
numbers are one run from the one that `next` gives, unless it meets a number that's held. Then it steps
over that number, so that no two entries share it. For an unbroken run, give a FIRST that's past the
block's last held number, or run `pack` first.

## Using the library
An application calls src/registry.stet. That isn't a package that `stet add` can take, so the
application has to be built with these modules in its src/. If entry 1 holds BIO-1 and entry 2 holds
BIO-2, this swaps their numbers:

    import ./entry { Record }
    import ./registry { Registry }

    pub fn swap_numbers(folder: Path) -> Int {
      var fair = Registry.open(folder)
      fair.begin()
      fair.put(1, Record { number: "BIO-2", title: "Moss" })
      fair.put(2, Record { number: "BIO-1", title: "Fern" })
      fair.commit()
    }

An operation that's refused fails with a `Refusal`. src/entry.stet has `parse_id`, `parse_number` and
`parse_title` for what a person types. A commit takes time for its own changes, and not for the
entries that it leaves alone.

The operations on a block take a `Block`, which `Block.between(first, last)` in src/block.stet makes.
It gives none for a bad block. A block's unused numbers cost no time, but `next` and `assign` step
over the held ones from FIRST on, which takes about 40 ms for 100,000. So list many entries in one
`assign`, and not in one each. `assign_unassigned(block)` numbers all the unassigned entries. Like
`unassigned`, it looks through every entry to find them.

## While a folder is open
Every other opening is refused at once, even one that would only read. The driver writes `folder in use`
and exits 5, and `Registry.open` fails with `FolderInUse`, from src/folder.stet. The folder is free
once its `Registry` is closed or dropped, or its process ends. So close it before you open it again,
as you have to after an `IoFailure`:

    pub fn reopen(take fair: Registry, path: Path) -> Registry {
      fair.close()
      Registry.open(path)
    }

On a network disk (NFS or SMB), the lock may only keep out programs on the same machine.

The lock doesn't stop `cp` or `mv`, so close the folder before you restore a backup or move its files.
If `base` or `log` has appeared or gone, is another file, or has another size or modification time, the
next checkpoint or commit of a change fails with `io base` or `io log`, and changes no file. Open the
folder again to go on from what it now holds. Taking an ordinary copy, or changing permissions, is
harmless.

That check has a limit. Other changes can go unnoticed, such as an edit that keeps a file's size and
either puts its time back or falls in the same tick of the disk's clock. So can any change that's made
during the write. Reads, and a commit that changes nothing, answer from memory and make no check.

## Hard-linked copies
A copy that's made with hard links, as by `cp -al`, shares its `log` with the original. Both folders can
be read, but in either one a checkpoint or a commit of a change fails with `io log`. To write again,
remove the other copy. Or keep both, and give one a log of its own, by running this in it while it's
closed:

    cp -p log log.own && sync log.own && mv log.own log

## Extra lines on standard error
A failure that ends the driver writes one line, such as `io log`. Stet's runtime can write one of these
first, and the program can't prevent that. The last three can also come in a run that succeeds.
- "Limits: denied ...", if a symbolic link leads `log` or `base` out of the folder.
- "a file that was synced has been removed or replaced ...", if that happens during a write.
- "The system's limit on open files has been reached ...", if it has.
- "A file failed to close as it was dropped ...", if the system fails a `close` that Stet's library
  makes by itself. Despite its words, every answered commit has been forced to storage.
- "A saved file has fewer permissions or fewer attributes ...", if a checkpoint can't give the new
  `base` all of the old one's.

## What's proved
`stet prove` shows that you can rely on these answers from the library, while a folder is open:
- **Numbers are unique.** No two committed entries hold the same number, even just after opening. A
  commit is refused as a duplicate exactly when two entries would end up with one number, so a swap
  never is. The refusal names the least such number and its two lowest holders.
- **A transaction counts wholly or not at all.** A commit that succeeds makes current exactly what `get`
  showed. One that fails, or an abort, leaves the committed entries as they were. `put` and `delete`
  change only their own entry.
- **Reads agree.** `list`, `range`, `find`, `block`, `dump` and `unassigned` give exactly the matching
  entries that `get` shows, each once and in order.
- **Numbers are given out in order.** A block has just the numbers that counting gives. `next` and
  `assign` never pass over a free one, and `pack` keeps the entries in order and leaves no gap. Each
  entry concerned gets a number of its own in the block, each move is reported, and no title or other
  entry changes. Once `assign_unassigned` has succeeded, every entry has a number.
- **Refusals have a reason.** Each `Refusal` only comes when the spec says, so `no-room` means that the
  entries really don't fit. Only a duplicate changes anything, by dropping its transaction.

For files, what's proved is the order of the calls:
- A commit of a change only succeeds once its line has been written and forced to storage. If either
  step fails, it tries to cut the line off. A refused commit writes nothing.
- A checkpoint forces its new base and renames it into place before it empties the log.
- Neither writes until the check for others' changes has passed, or after an earlier write has failed.
- Opening gets a lock before it touches a data file. It stops at any damage that it finds, before it has
  changed a file. After that, the driver only changes a file in a commit or a checkpoint.

It's also proved that, once the log's lines have been parsed, opening applies just those that the base
lacks, and reports any that's out of sequence or can't be applied.

No proof rules out a panic or running out of memory, or says which file a call is on or what a crash
leaves in it. `dump`, `unassigned` and the commit step hand their results to a callback. They're proved
with this program's callbacks, up to the one-line helpers that make the call.

## What's only tested
`stet test --scripts` runs the tests in src/, and the scripts in test/, which try the built driver.
- **Reopening gives back what was committed, and the driver answers correctly.** Its answers and the
  bytes of both files are compared with a simple model, across restarts and checkpoints
  (src/model.tests). No proof covers reading a command, the order of its errors, printing an answer or
  the exit codes (src/main.tests), or that a write succeeds when the disk works.
- **A crash loses no answered commit.** Kills, power cuts and failing disks are simulated, apart and
  together (src/crashes.tests, src/power.tests), and test/kill.sh kills the real program.
- **Opening finds all damage,** and where a torn write begins, and stops at a file that it can't read.
  Each file is tried with damage at every byte of its lines (src/folder.tests, src/formats.tests).
- **The lock keeps others out** of this folder until it's closed (src/lock.tests, test/sharing.sh).
- **The check before a write notices** changed files, a replaced folder and a hard-linked log, and lets
  harmless changes pass (src/meddling.tests, test/sharing.sh).
- **A failed call on a file writes at most the driver's one line** (test/errors.sh, which needs strace).
- **Large fairs work.** test/large.sh commits 300,000 of the longest entries at once, and test/blocks.sh
  assigns and packs 100,000 in a block of sixteen digits.

## What's checked as it runs
The limits on IDs, numbers and titles are in their types, and are checked as each value is made. An
application that makes one outside them, such as a number in lower case, panics. So pass what a
person types through `parse_id`, `parse_number` or `parse_title`.

The runtime keeps the driver to the folder that it's given (package.stet).

## What a power cut can still do
The spec promises to survive kills. Power cuts are survived too, but for two known cases:
- Forcing the log fails, the line isn't cut back, and later the power fails. The cut may have failed
  too, or the program that wrote the line may have been killed first. The line reads back like a
  saved one until then, so it and the lines after it may be lost, though those were answered `ok`.
  To avoid that, take a checkpoint as soon as you've reopened the folder after an `io log`.
- The power fails while a commit's line is being written, and the disk keeps the line's end but not
  all of the rest. That can happen to a short line too, if it spans two sectors. By R11, opening then
  reports that line as damaged. Its commit was never answered, and the lines before it are whole.
  The folder won't open until you remove that last line from `log` by hand.

## Other known limits
- Deleting `base` just after a checkpoint gives an empty fair, with no warning.
- A wrong bit in the log's last LF makes that commit look like a torn write, so opening drops it,
  though it was answered `ok`.
- If `log` or `base` is a symbolic link to `base.new`, opening deletes the data, since it takes
  `base.new` for an unfinished checkpoint.
- If standard input is a file, lines that are added to it during the run aren't read.
- If opening cuts a torn write from the log and then fails on `base.new`, there's no `torn:` line.
