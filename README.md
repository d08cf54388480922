# Project entry unique index

Keeps a science fair's entries in a folder, with a unique index on their project numbers. Uniqueness
is only checked at commit, so numbers can be swapped within a transaction. It can also give numbers
out from a block, such as BIO-1 to BIO-99. SPEC.md has the operations and the file formats, and
NOTES.md what was decided where it's silent.

## Running it
`stet build` writes the driver to tmp/main. It takes a folder, and reads operations from standard
input:

    $ printf 'begin\nput 1 bio-1 Moss\nput 2 BIO-2 Fern\ncommit\nlist\n' | tmp/main tmp/fair
    ok
    ok
    ok
    ok 1
    BIO-1 1
    BIO-2 2
    end 2

`unassigned` lists the entries that need a number, `block` shows a block in counting order, and `next`
gives its earliest free number. `assign` gives numbers out, and `pack` closes the gaps:

    $ printf 'begin\nput 3 - Salt\nassign BIO-1 BIO-99 3\ndel 2\npack BIO-1 BIO-99\n' | tmp/main tmp/fair
    ok
    ok
    moved 3 - BIO-3
    end 1
    ok
    moved 3 BIO-3 BIO-2
    end 1

`assign BIO-1 BIO-99 unassigned` numbers all the entries that are waiting, by ascending ID. Their
numbers are one run from the one that `next` gives, unless it meets a number that's held. Then it steps
over that number, so that no two entries share it. For an unbroken run, give a FIRST that's past the
block's last held number, or run `pack` first.

An application calls the library, src/registry.stet. It isn't a package that `stet add` can take, so
the application has to be built with these modules in its src/. This swaps those two numbers:

    import ./entry { Record }
    import ./registry { Registry }

    pub fn swap_numbers(folder: Path) -> Int {
      var fair = Registry.open(folder)
      fair.begin()
      fair.put(1, Record { number: "BIO-2", title: "Moss" })
      fair.put(2, Record { number: "BIO-1", title: "Fern" })
      fair.commit()
    }

An operation that's refused fails with a `Refusal`. src/entry.stet has `parse_id`, `parse_number` and
`parse_title` for what a person types. A commit takes time for its own changes, and not for the
entries that it leaves alone.

The operations on a block take a `Block`, which `Block.between(first, last)` in src/block.stet makes.
It gives none for a bad block. A block's unused numbers cost no time, but `next` and `assign` step
over the held ones from FIRST on, which takes about 40 ms for 100,000. So list many entries in one
`assign`, and not in one each. `assign_unassigned(block)` numbers all the waiting entries. Like
`unassigned`, it looks through every entry to find them.

## While a folder is open
Every other opening is refused at once, even one that would only read. The driver writes `folder in use`
and exits 5, and `Registry.open` fails with `FolderInUse`, from src/folder.stet. The folder is free
once its `Registry` is closed or dropped, or its process ends. So close it before you open it again,
as you have to after an `IoFailure`:

    pub fn reopen(take fair: Registry, path: Path) -> Registry {
      fair.close()
      Registry.open(path)
    }

On a network disk (NFS or SMB), the lock may only keep out programs on the same machine.

The lock doesn't stop `cp` or `mv`, so close the folder before you restore a backup or move its files.
If `base` or `log` has appeared or gone, is another file, or has another size or modification time, the
next checkpoint or commit of a change fails with `io base` or `io log`, and changes no file. Open the
folder again to go on from what it now holds. Taking an ordinary copy, or changing permissions, is
harmless.

That check has a limit. Other changes can go unnoticed, such as an edit that keeps a file's size and
either puts its time back or falls in the same tick of the disk's clock. So can any change that's made
during the write. Reads, and a commit that changes nothing, answer from memory and make no check.

## Hard-linked copies
A copy that's made with hard links, as by `cp -al`, shares its `log` with the original. Both folders can
be read, but in either one a checkpoint or a commit of a change fails with `io log`. To write again,
remove the other copy. Or keep both, and give one a log of its own, by running this in it while it's
closed:

    cp -p log log.own && sync log.own && mv log.own log

## Extra lines on standard error
A failure that ends the driver writes one line, such as `io log`. Stet's runtime can write one of these
first, and the program can't prevent that. The last three can also come in a run that succeeds.
- "Limits: denied ...", if a symbolic link leads `log` or `base` out of the folder.
- "a file that was synced has been removed or replaced ...", if that happens during a write.
- "The system's limit on open files has been reached ...", if it has.
- "A file failed to close as it was dropped ...", if the system fails a `close` that Stet's library
  makes by itself. Despite its words, every answered commit has been forced to storage.
- "A saved file has fewer permissions or fewer attributes ...", if a checkpoint can't give the new
  `base` all of the old one's.

## What's proved
The proofs cover the library's answers while a folder is open, and the order of its calls on files.
That reopening gives back what was committed is only tested, and so are the driver's answers. Names
such as P1 and R11 are SPEC.md's promises and rules.

The committed state (src/committed.stet, src/index.stet):
- In every committed state, no two entries hold the same number, and the index has exactly the
  records' numbers. That includes a state that was read from files (`State`).
- P1, P2: The commit check accepts exactly when no two entries would end up with the same number.
  It then gives just the records that would change. Otherwise it names the least such number, with
  its two lowest holders (`State.check`).
- P3: A commit step that's refused, or whose save fails, leaves the state unchanged. An accepted one
  gives exactly the records from applying the changes, and raises SEQ by one exactly when they
  differ. It's only `full` if it needs a SEQ past the limit. It saves once, with the new SEQ and the
  net changes, if the records are to change, and otherwise not at all (`State.commit`).
- P4: The index builder, which opening uses on the base, gives each assigned number's pair once, in
  order, and nothing else (`pairs_of`).

The library's operations (src/registry.stet, src/transaction.stet):
- Outside a transaction, `get` shows the committed records, which only a commit changes. So an
  aborted or refused transaction leaves nothing behind.
- `put` and `delete` change what `get` shows for their own ID, and for no other. `begin` and
  `checkpoint` change nothing that it shows.
- `list`, `range` and `find` give exactly the pairs or holders that `get` shows, each once and in
  order, in a transaction or outside one. `dump` gives each entry once, by ascending ID, and counts
  them.
- A commit is refused as a duplicate exactly when `get` showed two IDs with one number, and it names
  the least such number and its two lowest holders. If it succeeds, what `get` showed is committed.
- A commit that changes something only succeeds once it has been added to the log, with the next SEQ
  and just the records that differ. One that's refused, or changes nothing, writes nothing.
- `no-transaction`, `in-transaction`, `absent`, `repeated` and `full` come exactly when the spec
  says. They change no record, and leave any transaction open.

Blocks (src/block.stet, src/numbering.stet):
- R14: Two numbers make a block exactly when the first ends in a digit and counting from it reaches
  the second. The block has just the numbers that counting gives, in that order.
- `block` gives exactly the block's pairs that `get` shows, each once, in counting order and then by
  ID. `unassigned` gives each entry that has no number once, by ascending ID, and counts them.
- `next` gives the block's earliest free number, and none only if there's none.
- `assign` and `pack` leave each entry concerned with a number in the block that no other entry holds.
  They change no title and no other entry, and after a refusal nothing has changed. They report just
  the entries whose number differs, with the old and the new, in counting order.
- `assign` gives its numbers in the order listed, and leaves no free number before any of them. It's
  only `no-room` if the block has fewer numbers that no unlisted entry holds than there are IDs.
- R18: Once `assign_unassigned` has succeeded, no entry is without a number. One that had a number
  keeps it, and no title changes. It follows the rules for `assign`, with the waiting entries listed
  by ascending ID. In a transaction where none is waiting, it succeeds and moves nothing.
- `pack` gives the block's numbers from FIRST on, in the order that `block` showed, so it leaves no
  gap. It's `no-room` exactly when `block` showed more entries than the block has numbers.

Replaying the log (`LogReader` in src/formats.stet), for the lines that it's given:
- R11: A line is accepted exactly when it parses, its SEQ is in sequence, and either the base has it
  or it can be applied. That takes at least one change, deleting only existing entries, and leaving
  numbers unique. It's applied exactly when its SEQ is above the base's.
- A log that ends below the base's SEQ is damage. Damage names the right line.

The calls on files (src/folder.stet, src/main.stet):
- R19: Opening only reads or tidies the data files, and only succeeds, once the system has given it an
  exclusive lock. That the lock is on this folder, and lasts until it's closed, is only tested.
- A commit writes its line once, where the last whole line was found to end, and only succeeds after
  forcing it to storage. If writing or forcing fails, it tries to cut the line off.
- A checkpoint saves the committed records before it empties the log. The order is proved: it forces
  the new base, renames it and forces the folder, and then empties and forces the log. That the new
  base holds every record is only tested.
- R20: A commit only opens or writes the log, and a checkpoint only starts its new base, once the check
  for others' changes has passed. That check changes no file. What it notices is only tested.
- Once a commit or a checkpoint has failed on a file, no more lines or bases are written until the
  folder is opened again.
- Opening stops at any damage that it finds, and changes no file until the log has passed its last
  check. That it reads all of `base` and `log`, and so finds all damage, is only tested.
- Opening only cuts the log where its last whole line was found to end. After that, the driver only
  changes a file in a commit or a checkpoint.
- `log` or `base` only counts as missing if nothing has its name, not even a link. That's proved of
  the look for the file. That opening stops at a file that it can't read is only tested.

No proof rules out a panic or running out of memory. The proofs about files don't say which file a
call is on, or what a crash leaves in it. `dump`, `unassigned` and the commit step hand their results
to a callback. They're proved with this program's callbacks, up to the one-line helpers that make the
call (`call_visit` and `call_save`).

## What's only tested
- P7, P5: The driver's answers, and the bytes of `log` and `base`, against a model of two tables,
  across restarts and checkpoints (src/model.tests). Its runs have malformed lines, hundreds of
  entries, crowded blocks that overlap, and the last SEQs. No proof covers parsing a command, the
  order of its errors, calling the right operation, printing an answer, the exit codes, or the text
  of a log line or a base.
- Splitting a file into lines, finding where the log's last whole line ends, reading a base's
  records, and recognizing a wrong form or CRC. Each file is tried with damage at every byte of its
  lines (src/folder.tests, src/formats.tests).
- That a commit or a checkpoint succeeds when the disk works. The claims let any write fail.
- P6: Kills, power cuts and failing disks on a simulated machine, apart and together, and a log
  that's cut at every byte (src/crashes.tests). src/power.tests has a power cut at each moment after
  each single disk error or kill. test/kill.sh kills the real program.
- R19: A second opening is refused and changes no file, and no answered commit is lost, with
  registries and tasks in one program, and with two drivers (src/lock.tests, test/sharing.sh).
- R20: A write is refused, and changes no file, after each kind of change to `base`, `log` or the
  folder, and still works after a harmless one (src/meddling.tests, test/sharing.sh).
- R21: No commit or checkpoint changes a hard-linked copy (the same two files).
- A failed open, lock, write, sync, cut, rename or removal writes at most the driver's one line
  (test/errors.sh, which needs strace).
- 300,000 of the longest entries in one transaction (test/large.sh).
- The time that a block takes: 100,000 entries are assigned in one line, by their IDs and by
  `unassigned`, and packed, in a block of sixteen digits (test/blocks.sh).

## What's checked as it runs
The limits on IDs, numbers and titles are in their types, and are checked as each value is made. An
application that makes one outside them, such as a number in lower case, panics. So pass what a
person types through `parse_id`, `parse_number` or `parse_title`.

The runtime keeps the driver to the folder that it's given (package.stet).

## What a power cut can still do
The spec promises to survive kills. Power cuts are survived too, but for two known cases:
- Forcing the log fails, the line isn't cut back, and later the power fails. The cut may have failed
  too, or the program that wrote the line may have been killed first. The line reads back like a
  saved one until then, so it and the lines after it may be lost, though those were answered `ok`.
  To avoid that, take a checkpoint as soon as you've reopened the folder after an `io log`.
- The power fails while a commit's line is being written, and the disk keeps the line's end but not
  all of the rest. That can happen to a short line too, if it spans two sectors. By R11, opening then
  reports that line as damaged. Its commit was never answered, and the lines before it are whole.
  The folder won't open until you remove that last line from `log` by hand.

## Other known limits
- Deleting `base` just after a checkpoint gives an empty fair, with no warning.
- A wrong bit in the log's last LF makes that commit look like a torn write, so opening drops it,
  though it was answered `ok`.
- If `log` or `base` is a symbolic link to `base.new`, opening deletes the data, since it takes
  `base.new` for an unfinished checkpoint.
- If standard input is a file, lines that are added to it during the run aren't read.
- If opening cuts a torn write from the log and then fails on `base.new`, there's no `torn:` line.
