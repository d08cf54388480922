# Reviews

## 2027-01-06, at d41344f
Two bugs, both about files. No operation gave a wrong answer on a folder that was left alone.

### Bug 1: a commit is answered `ok` and lost, if `log` is swapped for a copy while the folder is open
Input, with no tmp/fair at first:

    { printf 'begin\nput 1 BIO-1 Moss\ncommit\n'
      sleep 1
      mv tmp/fair/log tmp/fair/log.bak; cp tmp/fair/log.bak tmp/fair/log
      printf 'begin\nput 2 BIO-2 Fern\ncommit\n'
    } | tmp/main tmp/fair
    printf 'list\nnext BIO-1 BIO-9\n' | tmp/main tmp/fair

Right answer: either the second commit is there on reopening, or it gets `io log`, exit 4 and no `ok`.
A commit that was answered `ok` is never lost (R7, P5, and rule 5 in NOTES.md). The program does
refuse it if `base` is replaced, if `log` is resized, or if a copy is renamed over `log`.

What it did: it answered `ok 2` and exited 0, with nothing on standard error. Reopening gave
`BIO-1 1`, `end 1` and `number BIO-2`. So entry 2 is gone, and its number is offered again. Its line
is in log.bak.

The same happens with the whole folder (`mv fair fair.old; cp -a fair.old fair`), if it has never had
a checkpoint. There, a further commit or checkpoint gets `io log`, but the answered one stays lost.

It takes someone moving files under a running driver, and SPEC.md leaves it to the caller to keep
other processes out. It's listed because the loss is silent, and NOTES.md has like changes by hand
being caught.

### Bug 2 (small): a failed sync can write two lines to standard error
Input, on a folder that has one commit:

    echo list | strace -f -o /dev/null -e inject=fsync:error=EIO tmp/main tmp/fair

Right answer: just `io log`, and exit 4. By SPEC.md's Failures, the driver writes one line. NOTES.md
only allows a second for a link that leads out of the folder.

What it did: it exited 4, but before `io log` it wrote "A file failed to close as it was dropped, so
its last writes may be lost. To handle that, call Disk.close. (said once)". That line also comes when
a checkpoint can't force `base.new` or the emptied log. A commit after a copy was renamed over an open
`log` gives three lines. No data was lost.

### Known gaps, for the owner to decide
README.md or NOTES.md names each of these, so they aren't counted as bugs.
- There's no lock. Two drivers on one folder were told to commit at the same moment. In all of 200
  tries, both answered `ok 1`, and reopening in the last showed just one of the two entries. When they
  take turns, the older one offers a taken number by `next`, and its commit then gets `io log`.
- `assign ... unassigned` doesn't always give the one run that its ticket asks for. With BIO-1 and
  BIO-3 held, two waiting entries got BIO-2 and BIO-4. The owner has since said that's right.
- With `log` made private (mode 600), the first checkpoint put all the records in a `base` that
  anyone can read (644).
- A last log line that's torn in the middle but has its LF, as a power cut can leave it, gave
  `damaged log line 2`. The folder stays shut until someone edits the log.
- When a commit's sync and the cut after it both failed, the next run showed that commit, and answered
  `ok` to a new one with no warning. README.md says that a power cut can then lose both.
- One `assign` for each entry took 5 s for 5,000 entries, 21 s for 10,000, and over a minute for
  20,000. One line for 100,000 takes 0.3 s.

### What else was tried, and was right
- 480,000 random lines over 1,600 runs, against a new model written from SPEC.md, comparing the
  answers and the bytes of both files. They had malformed lines, odd UTF-8, ties, and blocks that are
  padded, grow a digit, overlap or reach 16 characters.
- Files of a wrong form with a right CRC, both files cut at every byte, a doubled log, a log that
  overlaps or falls short of its base, and the last SEQ.
- 200 kills at random moments, and a limit on file size. A kill and a disk error at each write, sync,
  rename and cut of a run with two commits and a checkpoint. No real power cut was tried.
- Odd folder names, a folder inside another or behind a link, links and pipes as data files, closed
  and full standard streams, and the driver piped into itself.
- 1,000,000 entries with the longest titles (3.4 s to put and commit), 100,000 holders of one number
  assigned or packed (0.3 s), a log of 500,000 lines, and a 200 MB input line.
- The library, from a separate caller, with two registries on one folder.

### What's called proved
The claims bear out what README.md says of the state, the operations, the blocks and the log's replay.
It said more than the claims on files do, and now says that these are only tested: that a checkpoint's
base holds every record, that opening reads all of both files, and that it stops at an unreadable one.

## 2027-01-06, second review, at fac91db
One new bug. The code hasn't changed since the review above, so its two bugs still stand.

### Bug 3: a commit is answered `ok` and lost, if `base` is replaced by `cp` while the folder is open
Input, with no tmp/fair or tmp/copy at first. A copy of the folder is worked on, and then copied back
while a driver sits idle:

    printf 'begin\nput 1 BIO-1 Moss\ncommit\ncheckpoint\n' | tmp/main tmp/fair
    cp -a tmp/fair tmp/copy
    printf 'begin\nput 2 BIO-2 Fern\ncommit\ncheckpoint\n' | tmp/main tmp/copy
    { sleep 1; cp tmp/copy/base tmp/copy/log tmp/fair/
      printf 'begin\nput 3 BIO-3 Salt\ncommit\n'
    } | tmp/main tmp/fair
    printf 'list\nnext BIO-1 BIO-9\n' | tmp/main tmp/fair

Right answer: the commit of entry 3 gets `io base` and exit 4, and changes no file. SPEC.md leaves it
to the caller to keep other processes out, but NOTES.md promises this "if `base` is replaced ... by
hand", and its rule 5 says that an answered commit is never lost.

What it did: it answered `ok 2` and exited 0, with nothing on standard error. Reopening gave `BIO-1 1`,
`BIO-2 2`, `end 2` and `number BIO-3`, with no warning. So entry 3 is gone, and its number is offered
again.

Copying an older backup over a folder that has just had a checkpoint isn't noticed either. The next
commit was answered `ok 3`, and then the folder wouldn't open (`damaged log line 1`). Nor is emptying
`base` (`ok 2`, and then `damaged base`). The review above says that a replaced `base` is refused. That
held here only when the new one was put there by `mv`.

### More inputs for bugs 1 and 2
- Bug 1 needs no copy just after a checkpoint. `mv log log.1` alone, as a log rotator would do, let the
  next commit be answered `ok 2`, and it was gone on reopening.
- Bug 2 also comes when an open fails with EMFILE: a line about `ulimit -n` precedes `io FILE`. And
  when a `close` fails, "its last writes may be lost" can be printed with exit 0 and nothing lost.

### Not counted as bugs, for the owner to decide
- A copy made with hard links shares its log. After one commit in `a`, `cp -al a b` and a `checkpoint`
  in `b`, `dump` in `a` gave `end 0` with no warning. No two drivers ran at once. R10 allows this, but
  it makes such a copy unsafe as a backup.
- An out-of-date driver can answer `ok` for a record that the folder doesn't hold. A second driver moved
  entry 1 from BIO-1 to BIO-7. The first then put it as BIO-1, saw no change, and answered `ok 2`.
  Reopening showed BIO-7. NOTES.md only promises a failure for a "commit of a change".
- If standard input is a file, lines that are added to it during the run are never read, even when the
  driver hasn't reached them yet. A transaction added during a long `dump` got no answer, and exit 0.
- Three losses follow from SPEC.md as it's written. Deleting `base` just after a checkpoint gives an
  empty fair with no warning. One wrong bit in the log's last LF makes an answered commit a torn write,
  which is cut off. If `log` or `base` is a link to `base.new`, opening deletes the data.

### What else was tried, and was right
- 5,244 runs with one injected error each: twelve kinds of error at each call on a file or a stream,
  including opens, reads, stats, closes and removals, on a new, a used and a torn folder. None lost an
  answered commit, gave a wrong answer or changed the mode of a private `base`.
- A folder that can't be forced, and a system without `openat2` or `statx`.
- 150 stops by SIGINT, SIGTERM or SIGHUP among commits and checkpoints.
- Non-blocking pipes, sockets and a terminal as the standard streams, input a byte at a time, and an
  input file that's partly read. CRLF, a byte order mark, and IDs that would wrap at 64 or 128 bits.
- `base.new` as a folder, a pipe or a link. Data files as absolute or roundabout links within the
  folder. The folder renamed, or its link pointed elsewhere, in use.
- Files past 2 GiB: 9,600,000 entries in one commit took 27 s and 10 GB of memory. Reopening with a
  checkpoint took 18 s and 13 GB, and `dump` then counted them all. Reopening needs about a third more
  memory than the commit did, until there's a checkpoint.
- Times on 100,000 entries: IDs that are multiples of 8,192, 100,000 aborted or refused commits, 10,000
  small packs, and every number reversed each took under a second. `block BIO-9 BIO-10` takes 6 ms.

This review's issue left out the check of what README.md calls proved.
