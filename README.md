# Project entry unique index

Keeps a science fair's entries in a folder, with a unique index on their project numbers. Uniqueness
is only checked at commit, so numbers can be swapped within a transaction. SPEC.md has the
operations and the file formats, and NOTES.md what was decided where it's silent.

## Running it
`stet build` writes the driver to tmp/main. It takes a folder, and reads operations from standard
input:

    $ printf 'begin\nput 1 bio-1 Moss\nput 2 BIO-2 Fern\ncommit\nlist\n' | tmp/main tmp/fair
    ok
    ok
    ok
    ok 1
    BIO-1 1
    BIO-2 2
    end 2

An application calls the library, src/registry.stet. This swaps those two numbers:

    import ./entry { Record }
    import ./registry { Registry }

    pub fn swap_numbers(folder: Path) -> Int {
      var fair = Registry.open(folder)
      fair.begin()
      fair.put(1, Record { number: "BIO-2", title: "Moss" })
      fair.put(2, Record { number: "BIO-1", title: "Fern" })
      fair.commit()
    }

An operation that's refused fails with a `Refusal`. src/entry.stet has `parse_id`, `parse_number` and
`parse_title` for what a person types. A commit takes time for its own changes, and not for the
entries that it leaves alone.

## What's proved
- In every committed state, no two entries hold the same number, and the index has exactly the
  records' numbers. That includes a state that was read from files. So P1 to P3 cover every
  committed state that can exist (`State` in src/committed.stet).
- P1, P2: The commit check accepts exactly when no two entries would end up with the same number.
  It then gives the resulting records, by how they differ from the committed ones. Otherwise it
  names the least such number, with its two lowest holders (`State.check`).
- P3: A commit step that's refused, or whose save fails, leaves the state unchanged. An accepted one
  gives exactly the records from applying the changes, and raises SEQ by one exactly when they
  differ. It's only `full` if it needs a SEQ past the limit (`State.commit`).
- P4: The index builder, which opening uses on the base, gives each assigned number's pair once, in
  order, and nothing else (`pairs_of` in src/index.stet).
- The changes of a log line are applied exactly when there's at least one, they delete only
  existing entries, and they leave numbers unique (`State.replay`).
- The order of the calls on files (src/folder.stet): adding to the log only succeeds after a write
  and then a sync. A checkpoint syncs before it renames, and renames before it cuts. Opening changes
  no file until the log has passed its last check.

These are about calls that return, so they don't cover running out of memory.

## What's only tested
- P7, P5: The driver's answers, against a model of two tables, across restarts and checkpoints
  (src/model.tests). That covers gathering a transaction's changes for the commit step, and all
  reads, such as `list` and `find`.
- P6: Kills, power cuts and failing disks on a simulated machine, and a log that's cut at every byte
  (src/crashes.tests). test/kill.sh kills the real program.
- Which bytes are written to which file, and recognizing damage in them.
- Parsing commands, the order of errors, and the exit codes. The limits on IDs, numbers and titles
  are in their types, and are checked as each value is made.
- 300,000 of the longest entries in one transaction (test/large.sh).

One chain of failures isn't survived: forcing the log fails, the line can't be cut back or the program
is killed first, and later the power fails. The line reads back like a saved one until then, so it
and the lines after it may be lost.

The runtime keeps the driver to the folder that it's given (package.stet).
