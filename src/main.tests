// These tests run the real main on a simulated machine.
import server/scenarios { CommandResult, becomes_true, main_host, run_command, start_command }

with scenarios

fn with_files(files: [(Str, [u8])], scene: fn()) {
  scenarios.run(main, autostart: false, files: files, scene)
}

// Runs the driver on the folder d. Each step is a line of input, and the lines of its answer.
fn expect_answers(steps: [(Text, Text)], stderr: Str = "") {
  input = steps.map(((line, _)) => "{line}\n").join("")
  stdout = steps.map(((_, answer)) => if answer == "" { "" } else { "{answer}\n" }).join("")
  expect run_command("d", input: input) == CommandResult { stdout, stderr }
}

// ## Transactions, commits and the index (R4 to R9)

test "a swap and a deletion outlast their runs, but a refused or unfinished transaction doesn't" {
  with_files([], () => {
    expect_answers([
      ("begin\nput 1 bio-1 Moss\nput 2 BIO-2 Fern\ncommit", "ok\nok\nok\nok 1"),
      ("begin\nput 1 BIO-2 Moss\nfind bio-2", "ok\nok\nids 1 2"),
      ("put 2 BIO-1 Fern\ncommit", "ok\nok 2"),
      ("list", "BIO-1 2\nBIO-2 1\nend 2"),
    ])

    expect_answers([
      ("list", "BIO-1 2\nBIO-2 1\nend 2"),
      ("begin\nput 3 CHE-1 Salt\nput 1 CHE-1 Moss", "ok\nok\nok"),
      ("commit", "error duplicate CHE-1 1 3"),
      ("get 3\nget 1", "none\nentry 1 BIO-2 Moss"),
      ("abort", "error no-transaction"),
      ("list", "BIO-1 2\nBIO-2 1\nend 2"),
    ])

    expect_answers([
      ("checkpoint", "ok"),
      ("begin\ndel 2\nput 4 - Late  entry\nput 5 - Later\ncommit", "ok\nok\nok\nok\nok 3"),
      ("begin\nput 9 Z Lost", "ok\nok"),
    ])

    expect_answers([
      ("dump", "entry 1 BIO-2 Moss\nentry 4 - Late  entry\nentry 5 - Later\nend 3"),
      ("list\nfind BIO-1", "BIO-2 1\nend 1\nnone"),
      ("begin\nput 4 - Late  entry\ncommit", "ok\nok\nok 3"),
    ])
  })
}

test "a refused commit names the least shared number and its two lowest holders" {
  with_files([], () => expect_answers([
    ("begin\nput 9 B x\nput 7 B x\nput 8 B x\nput 1 C x\nput 2 C x", "ok\nok\nok\nok\nok\nok"),
    ("commit\ndump", "error duplicate B 7 8\nend 0"),
  ]))
}

test "after the last SEQ, a commit is full and its transaction stays open" {
  with_files([("d/base", "B\t999999999999999998\t0\nZ\t9adb13a9\n")], () => {
    expect_answers([("begin\nput 1 A x\ncommit", "ok\nok\nok 999999999999999999")])
    expect_answers([
      ("begin\nput 2 B x\ncommit\nget 2", "ok\nok\nerror full\nentry 2 B x"),
      ("del 2\ncommit", "ok\nok 999999999999999999"),
      ("begin\nput 2 A x\ncommit", "ok\nok\nerror duplicate A 1 2"),
    ])
  })
}

test "assign and a checkpoint work up to the last SEQ, and the same run is then full" {
  base = "B\t999999999999999998\t2\nE\t1\tBIO-1\tMoss\nE\t2\t-\tFern\nZ\td3e5b21d\n"
  with_files([("d/base", base)], () => expect_answers([
    ("begin\nassign BIO-1 BIO-9 unassigned", "ok\nmoved 2 - BIO-2\nend 1"),
    ("commit\ncheckpoint", "ok 999999999999999999\nok"),
    ("begin\nput 3 BIO-3 Salt\ncommit\nget 3", "ok\nok\nerror full\nentry 3 BIO-3 Salt"),
    ("del 3\ncommit", "ok\nok 999999999999999999"),
    ("begin\nput 3 BIO-1 Salt\ncommit", "ok\nok\nerror duplicate BIO-1 1 3"),
    ("list", "BIO-1 1\nBIO-2 2\nend 2"),
  ]))
}

test "list and range go in byte order, and a range has both its ends" {
  with_files([], () => expect_answers([
    ("begin\nput 1 AB x\nput 2 A1 x\nput 3 A-1 x\nput 4 A x", "ok\nok\nok\nok\nok"),
    ("range a-1 A1", "A-1 3\nA1 2\nend 2"),
    ("range B A", "end 0"),
    ("list", "A 4\nA-1 3\nA1 2\nAB 1\nend 4"),
    ("abort\nlist", "ok\nend 0"),
  ]))
}

test "unassigned shows the working entries that have no number, by ID" {
  with_files([], () => expect_answers([
    ("unassigned\nunassigned x", "end 0\nerror extra"),
    ("begin\nput 10 - Moss\nput 9 - Fern\nput 2 A Salt\ncommit", "ok\nok\nok\nok\nok 1"),
    ("begin\nput 2 - Salt\nput 9 B Fern", "ok\nok\nok"),
    ("unassigned", "entry 2 - Salt\nentry 10 - Moss\nend 2"),
    ("abort\nunassigned", "ok\nentry 9 - Fern\nentry 10 - Moss\nend 2"),
  ]))
}

// ## Reading lines, and the errors that they can get

test "each answer comes before the next line is read" {
  with_files([], () => {
    process = start_command("d")
    process.type_text("begin\n")
    expect becomes_true(1s, () => process.stdout() == "ok\n")
    process.close_input()
    expect process.wait_for_exit(1s) == 0
  })
}

test "a line that's malformed or out of turn gets its error, and changes nothing" {
  with_files([], () => expect_answers([
    ("put 1 A x", "error no-transaction"),
    ("begin", "ok"),
    ("put 01 A x", "error bad-id"),
    ("put 1 A", "error missing"),
    ("put 1 -A x", "error bad-number"),
    ("put 1 A ", "error bad-title"),
    ("del 1", "error absent"),
    ("get 1 2", "error extra"),
    ("begin", "error in-transaction"),
    ("checkpoint", "error in-transaction"),
    ("jump", "error unknown"),
    ("", ""),
    ("find -", "error bad-number"),
    ("commit", "ok 0"),
  ]))
}

test "a value past its limit is an error, and one at its limit is kept" {
  longest_title = "é".repeat(100)
  with_files([], () => expect_answers([
    ("begin", "ok"),
    ("put 1000000000 A x", "error bad-id"),
    ("put 1 ABCDEFGHIJKLMNOPQ x", "error bad-number"),
    ("put 1 A {longest_title}x", "error bad-title"),
    ("put 1 A a\tb\nput 1 A Moss\r", "error bad-title\nerror bad-title"),
    (" list\nLIST\ncommit ", "error unknown\nerror unknown\nerror extra"),
    ("put 1 abcdefghijklmnop {longest_title}\nput 2 7--  Fern \ncommit", "ok\nok\nok 1"),
    ("dump", "entry 1 ABCDEFGHIJKLMNOP {longest_title}\nentry 2 7--  Fern \nend 2"),
  ]))
}

test "the first failure that applies is answered" {
  with_files([], () => expect_answers([
    (" \n list\nLIST\nlist\r\n\u{feff}list", "error unknown\n".repeat(4) + "error unknown"),
    ("put\nput 1 A\ndel\nrange A", "error missing\n".repeat(3) + "error missing"),
    ("commit \ndel 1 \nlist x\nrange A  B", "error extra\n".repeat(3) + "error extra"),
    ("put   \ndel x", "error no-transaction\nerror no-transaction"),
    ("begin\nbegin x", "ok\nerror extra"),
    ("put   \nget \ndel 0", "error bad-id\nerror bad-id\nerror bad-id"),
    ("put 1  \nrange A \nrange - A", "error bad-number\nerror bad-number\nerror bad-number"),
    ("put 1 A x\r", "error bad-title"),
    ("put 1 -  \nget 1", "ok\nentry 1 -  "),
  ]))
}

test "bytes that aren't UTF-8 come before any other failure, and the last LF is optional" {
  // These are a stray byte, an overlong form, a surrogate and a character past U+10FFFF.
  bad: List<u8> = each([0xff], [0xc0, 0x80], [0xed, 0xa0, 0x80], [0xf4, 0x90, 0x80, 0x80])
  with_files([], () => {
    expect run_command("d", input: concat(["jump ", bad, "\nlist"]))
      == CommandResult { stdout: "error bad-text\nend 0\n" }
  })
}

// ## Blocks: `block`, `next`, `assign` with IDs, and `pack` (R14 to R17)

test "block and next go in counting order, and see the working records" {
  with_files([], () => expect_answers([
    ("begin\nput 1 B10 x\nput 3 B9 x\nput 4 B09 x\ncommit", "ok\nok\nok\nok\nok 1"),
    ("next b9 B99\nnext B9 B10\nnext B8 B10", "number B11\nnone\nnumber B8"),
    ("begin\nput 2 B9 x\nblock B2 b10", "ok\nok\nB9 2\nB9 3\nB10 1\nend 3"),
    ("del 1\ndel 3\nnext B9 B10", "ok\nok\nnumber B10"),
    ("abort\nblock B2 B10", "ok\nB9 3\nB10 1\nend 2"),
  ]))
}

test "block and pack leave out numbers that only look like the block's" {
  with_files([], () => expect_answers([
    ("begin\nput 1 BIO-8 a\nput 2 BIO-009 b\nput 3 BIO-09A c", "ok\nok\nok\nok"),
    ("put 4 BIO-100 d\nput 5 BIO-11 e\nput 6 BIO-101 f\nput 7 BIO-07 g", "ok\nok\nok\nok"),
    ("put 8 BIO-1-10 h", "ok"),
    ("block BIO-08 BIO-100", "BIO-11 5\nBIO-100 4\nend 2"),
    ("block BIO-001 BIO-999", "BIO-009 2\nBIO-100 4\nBIO-101 6\nend 3"),
    ("block BIO-1-1 BIO-1-10", "BIO-1-10 8\nend 1"),
    ("pack BIO-08 BIO-100", "moved 5 BIO-11 BIO-08\nmoved 4 BIO-100 BIO-09\nend 2"),
    ("commit", "ok 1"),
    (
      "list",
      "BIO-009 2\nBIO-07 7\nBIO-08 5\nBIO-09 4\n"
        + "BIO-09A 3\nBIO-1-10 8\nBIO-101 6\nBIO-8 1\nend 8",
    ),
  ]))
}

test "assign gives out free numbers in the order listed, and pack closes the gaps" {
  with_files([], () => {
    expect_answers([
      ("begin\nput 1 - Moss\nput 2 - Salt  crystals\nput 3 - Fern", "ok\nok\nok\nok"),
      ("put 4 BIO-9 Yeast\nput 5 - Algae\ncommit", "ok\nok\nok 1"),
      (
        "unassigned",
        "entry 1 - Moss\nentry 2 - Salt  crystals\nentry 3 - Fern\nentry 5 - Algae\nend 4",
      ),
      ("next bio-8 bio-99", "number BIO-8"),
      ("next BIO-8 BIO-99", "number BIO-8"),
      ("begin", "ok"),
      ("assign bio-8 BIO-99 5 3 1", "moved 5 - BIO-8\nmoved 3 - BIO-10\nmoved 1 - BIO-11\nend 3"),
      ("next BIO-8 BIO-99", "number BIO-12"),
      ("unassigned", "entry 2 - Salt  crystals\nend 1"),
      ("commit", "ok 2"),
      ("block BIO-8 BIO-99", "BIO-8 5\nBIO-9 4\nBIO-10 3\nBIO-11 1\nend 4"),
      ("list", "BIO-10 3\nBIO-11 1\nBIO-8 5\nBIO-9 4\nend 4"),
      ("next BIO-8 BIO-11", "none"),
    ])

    expect_answers([
      ("begin\ndel 4", "ok\nok"),
      ("next BIO-8 BIO-99", "number BIO-9"),
      ("pack BIO-8 BIO-99", "moved 3 BIO-10 BIO-9\nmoved 1 BIO-11 BIO-10\nend 2"),
      ("abort", "ok"),
      ("next BIO-8 BIO-99", "number BIO-12"),
      ("begin", "ok"),
      ("assign CHE-01 CHE-50 2 5", "moved 2 - CHE-01\nmoved 5 BIO-8 CHE-02\nend 2"),
      (
        "pack BIO-8 BIO-99",
        "moved 4 BIO-9 BIO-8\nmoved 3 BIO-10 BIO-9\nmoved 1 BIO-11 BIO-10\nend 3",
      ),
      ("commit", "ok 3"),
      ("begin", "ok"),
      ("pack BIO-8 BIO-99", "end 0"),
      ("pack PHY-1 PHY-9", "end 0"),
      ("assign CHE-01 CHE-02 2 5", "end 0"),
      ("commit", "ok 3"),
      ("unassigned", "end 0"),
      (
        "dump",
        "entry 1 BIO-10 Moss\nentry 2 CHE-01 Salt  crystals\nentry 3 BIO-9 Fern\n"
          + "entry 4 BIO-8 Yeast\nentry 5 CHE-02 Algae\nend 5",
      ),
    ])
  })
}

test "assign doesn't free a number that's shared with an entry that isn't listed" {
  with_files([], () => expect_answers([
    ("begin\nput 1 A1 a\nput 2 A1 b\nput 3 A3 c\nput 4 A3 d", "ok\nok\nok\nok\nok"),
    ("assign A1 A3 1 3", "error no-room"),
    ("assign A1 A3 1", "moved 1 A1 A2\nend 1"),
    ("assign A1 A3 2 1", "end 0"),
    ("commit", "error duplicate A3 3 4"),
  ]))
}

test "assign and pack part entries that share a number, unless the block has no room" {
  with_files([], () => {
    expect_answers([
      ("begin\nput 7 101 Moss\nput 8 102 Fern\nput 9 103 Yeast", "ok\nok\nok\nok"),
      ("put 10 102 Late\nput 20 201 Salt\nput 21 201 Rust", "ok\nok\nok"),
      ("block 101 199", "101 7\n102 8\n102 10\n103 9\nend 4"),
      ("pack 101 103", "error no-room"),
      ("find 102", "ids 8 10"),
      ("pack 101 199", "moved 10 102 103\nmoved 9 103 104\nend 2"),
      ("find 201", "ids 20 21"),
      ("assign 201 201 20", "error no-room"),
      ("assign 201 299 20", "moved 20 201 202\nend 1"),
      ("commit", "ok 1"),
      ("list", "101 7\n102 8\n103 10\n104 9\n201 21\n202 20\nend 6"),
    ])

    expect_answers([
      ("begin", "ok"),
      ("assign 101 104 9 8 7", "moved 9 104 101\nmoved 7 101 104\nend 2"),
      ("assign 101 104 7 20", "error no-room"),
      ("get 7", "entry 7 104 Moss"),
      ("get 20", "entry 20 202 Salt"),
      ("commit", "ok 2"),
      ("begin", "ok"),
      ("assign 101 199 21", "moved 21 201 105\nend 1"),
      ("put 22 105 Clash", "ok"),
      ("commit", "error duplicate 105 21 22"),
      ("block 1 999", "101 9\n102 8\n103 10\n104 7\n201 21\n202 20\nend 6"),
    ])
  })
}

test "each operation on a block works up to the last number of sixteen digits" {
  with_files([], () => expect_answers([
    ("next 0 9999999999999999", "number 0"),
    ("begin\nput 1 9999999999999999 Last\nput 2 - Moss", "ok\nok\nok"),
    ("put 999999999 - Fern", "ok"),
    ("assign 9999999999999998 9999999999999999 2 999999999", "error no-room"),
    (
      "assign 9999999999999997 9999999999999999 999999999 2",
      "moved 999999999 - 9999999999999997\nmoved 2 - 9999999999999998\nend 2",
    ),
    ("next 9999999999999997 9999999999999999", "none"),
    (
      "pack 0 9999999999999999",
      "moved 999999999 9999999999999997 0\nmoved 2 9999999999999998 1\n"
        + "moved 1 9999999999999999 2\nend 3",
    ),
    ("next 0000000000000000 9999999999999999", "number 0000000000000000"),
    ("commit", "ok 1"),
    ("block 0 9999999999999999", "0 999999999\n1 2\n2 1\nend 3"),
  ]))
}

test "an operation on a block answers the first error that applies" {
  with_files([], () => expect_answers([
    ("unassigned x", "error extra"),
    ("next A1", "error missing"),
    ("block A1 A2 A3", "error extra"),
    ("assign A1 A9", "error missing"),
    ("pack A1 A9 1", "error extra"),
    ("assign - A 0", "error no-transaction"),
    ("pack A1 A9", "error no-transaction"),
    ("next - A9", "error bad-number"),
    ("next A A_", "error bad-number"),
    ("next A A", "error bad-block"),
    ("next A2 A1", "error bad-block"),
    ("block A1 B9", "error bad-block"),
    ("next A1 A09", "error bad-block"),
    ("next A01 A9", "error bad-block"),
    ("next A01 A010", "error bad-block"),
    ("begin\nput 1 - a\nput 2 - b", "ok\nok\nok"),
    ("assign A9 A1 0", "error bad-block"),
    ("assign A1 A9 1 1 02", "error bad-id"),
    ("assign A1 A9 1 ", "error bad-id"),
    ("assign A1 A9 3 1 1", "error repeated"),
    ("assign A1 A1 1 2 3", "error absent"),
    ("assign A1 A1 1 2", "error no-room"),
    ("unassigned", "entry 1 - a\nentry 2 - b\nend 2"),
    ("commit", "ok 1"),
  ]))
}

// ## `assign FIRST LAST unassigned` (R18)

test "all the working entries without a number get one, by ascending ID" {
  with_files([], () => {
    expect_answers([
      ("begin\nput 30 - Moss\nput 4 - Salt  crystals\nput 12 - Fern", "ok\nok\nok\nok"),
      ("put 7 BIO-8 Yeast\nput 8 CHE-1 Rust\ncommit", "ok\nok\nok 1"),
      ("begin\nnext BIO-8 BIO-99", "ok\nnumber BIO-9"),
      (
        "assign bio-8 bio-99 unassigned",
        "moved 4 - BIO-9\nmoved 12 - BIO-10\nmoved 30 - BIO-11\nend 3",
      ),
      ("unassigned\ncommit", "end 0\nok 2"),
      (
        "dump",
        "entry 4 BIO-9 Salt  crystals\nentry 7 BIO-8 Yeast\nentry 8 CHE-1 Rust\n"
          + "entry 12 BIO-10 Fern\nentry 30 BIO-11 Moss\nend 5",
      ),
    ])

    expect_answers([
      ("block BIO-8 BIO-99", "BIO-8 7\nBIO-9 4\nBIO-10 12\nBIO-11 30\nend 4"),
      ("begin\nassign BIO-8 BIO-11 unassigned\ncommit", "ok\nend 0\nok 2"),
      ("begin\nput 2 - Algae\nput 8 - Rust\nput 50 - Kelp\ndel 50", "ok\nok\nok\nok\nok"),
      ("assign BIO-8 BIO-99 unassigned", "moved 2 - BIO-12\nmoved 8 - BIO-13\nend 2"),
      ("find CHE-1", "none"),
      ("abort\nget 8\nget 2", "ok\nentry 8 CHE-1 Rust\nnone"),
      ("next BIO-8 BIO-99", "number BIO-12"),
    ])
  })
}

test "no entry gets a number if the block runs out before they all have one" {
  with_files([], () => expect_answers([
    ("begin\nput 1 P-08 Lens", "ok\nok"),
    ("put 2 - Prism\nput 3 - Magnet\nput 4 - Pulley", "ok\nok\nok"),
    ("assign P-08 P-10 unassigned", "error no-room"),
    ("unassigned", "entry 2 - Prism\nentry 3 - Magnet\nentry 4 - Pulley\nend 3"),
    ("assign P-08 P-08 unassigned", "error no-room"),
    ("assign P-08 P-11 unassigned", "moved 2 - P-09\nmoved 3 - P-10\nmoved 4 - P-11\nend 3"),
    ("next P-08 P-11\ncommit", "none\nok 1"),
  ]))
}

test "a number that other entries share is no obstacle until the commit" {
  with_files([], () => expect_answers([
    ("begin\nput 1 CHE-1 Rust\nput 2 CHE-1 Soap", "ok\nok\nok"),
    ("put 999999999 - Moss\nput 3 - Fern", "ok\nok"),
    (
      "assign 0000000000000000 9999999999999999 unassigned",
      "moved 3 - 0000000000000000\nmoved 999999999 - 0000000000000001\nend 2",
    ),
    ("find CHE-1", "ids 1 2"),
    ("commit\ndump", "error duplicate CHE-1 1 2\nend 0"),
  ]))
}

test "the word unassigned only stands for the IDs if it's alone and in lower case" {
  with_files([], () => expect_answers([
    ("assign BIO-1 BIO-99 unassigned", "error no-transaction"),
    ("assign BIO-1 BIO-99", "error missing"),
    ("begin", "ok"),
    ("assign BIO_1 BIO-99 unassigned", "error bad-number"),
    ("assign BIO-9 BIO-1 unassigned", "error bad-block"),
    ("assign BIO-1 BIO-99 unassigned", "end 0"),
    ("put 1 - Moss", "ok"),
    ("assign BIO-1 BIO-99", "error missing"),
    ("assign BIO-1 BIO-99 UNASSIGNED", "error bad-id"),
    ("assign BIO-1 BIO-99 unassigned 1", "error bad-id"),
    ("assign BIO-1 BIO-99 1 unassigned", "error bad-id"),
    ("assign BIO-1 BIO-99 unassigned unassigned", "error bad-id"),
    ("assign BIO-1 BIO-99 unassigned ", "error bad-id"),
    ("get 1", "entry 1 - Moss"),
    ("assign BIO-1 BIO-99 unassigned", "moved 1 - BIO-1\nend 1"),
  ]))
}

// ## The folder's files, and the failures that end the driver (R10 to R12)

const base_at_seq_7 = "B\t7\t1\nE\t1\tBIO-1\tMoss\nZ\ta373f29a\n"

test "commits go on from the same records and SEQ after a restart or a checkpoint" {
  with_files([], () => {
    expect_answers([
      ("begin\nput 1 A-1 Moss\nput 2 A-3 Fern", "ok\nok\nok"),
      ("put 3 - Salt\nput 4 - Rust", "ok\nok"),
      ("assign A-1 A-3 unassigned", "error no-room"),
      ("unassigned", "entry 3 - Salt\nentry 4 - Rust\nend 2"),
      ("assign A-1 A-9 unassigned", "moved 3 - A-2\nmoved 4 - A-4\nend 2"),
      ("commit\nbegin\ndel 1", "ok 1\nok\nok"),
    ])

    expect_answers([
      ("list", "A-1 1\nA-2 3\nA-3 2\nA-4 4\nend 4"),
      ("checkpoint\ncheckpoint", "ok\nok"),
      ("begin\ndel 2\ncommit\ncheckpoint", "ok\nok\nok 2\nok"),
      ("begin\nput 5 A-3 Kelp\ncommit", "ok\nok\nok 3"),
    ])
  })
}

test "commits go on from a base that has no log" {
  with_files([("d/base", base_at_seq_7)], () => expect_answers([
    ("begin\nput 2 BIO-2 Fern\ncommit", "ok\nok\nok 8"),
    ("begin\ndel 1\ncommit", "ok\nok\nok 9"),
    ("list", "BIO-2 2\nend 1"),
  ]))
}

test "log lines that the base has are skipped, and a later one takes its SEQ even with no effect" {
  skipped = "T\t6\t1\tD\t9\t225916be\nT\t7\t2\tP\t2\tA\tx\tP\t3\tA\tx\ta7b9e668\n"
  log = skipped + "T\t8\t1\tP\t1\tBIO-1\tMoss\ta16e34ae\n"
  with_files([("d/base", base_at_seq_7), ("d/log", log)], () => expect_answers([
    ("dump", "entry 1 BIO-1 Moss\nend 1"),
    ("begin\ncommit", "ok\nok 8"),
    ("begin\nput 2 A Fern\ncommit", "ok\nok\nok 9"),
  ]))
}

test "a torn write is dropped and reported once, and work goes on" {
  with_files([("d/log", "T\t1\t1\tP\t1")], () => {
    expect_answers(
      [("list\nbegin\nput 1 A x\ncommit", "end 0\nok\nok\nok 1")],
      stderr: "torn: dropped 9 bytes\n",
    )

    expect_answers([("list", "A 1\nend 1")])
  })
}

test "commits and checkpoints are kept after opening has tidied what a kill left" {
  files: [(Str, [u8])] = [
    ("d/base", "B\t1\t1\nE\t1\tBIO-1\tMoss\nZ\t3eaff989\n"),
    (
      "d/log",
      "T\t1\t1\tP\t1\tBIO-1\tMoss\t596d2c43\nT\t2\t1\tP\t2\tBIO-2\tFern\te26a0e30\nT\t3\t1",
    ),
    ("d/base.new", "B\t2"),
  ]

  with_files(files, () => {
    expect_answers(
      [
        ("begin\nput 3 BIO-3 Salt\ncommit\ncheckpoint", "ok\nok\nok 3\nok"),
        ("begin\ndel 1\ncommit", "ok\nok\nok 4"),
      ],
      stderr: "torn: dropped 5 bytes\n",
    )

    expect_answers([("dump", "entry 2 BIO-2 Fern\nentry 3 BIO-3 Salt\nend 2")])
  })
}

test "wrong arguments, or a folder that won't open, end the driver with one line and an exit code" {
  files: [(Str, [u8])] = [
    ("d/log", "junk\n"),
    ("file", "x"),
    ("e/base", "junk\n"),
    ("f/log/inside", ""),
    // The log ends below the base's SEQ.
    ("short/base", base_at_seq_7),
    ("short/log", "T\t5\t1\tP\t1\t-\tMoss\t4201e8f2\nT\t6\t1\tP\t1\tBIO-1\tMoss\tb8432627\n"),
    // The base holds a number twice, and the log is damaged too.
    ("both/base", "B\t2\t2\nE\t1\tBIO-1\tMoss\nE\t2\tBIO-1\tFern\nZ\td972cb55\n"),
    ("both/log", "junk\n"),
  ]

  (arguments, exit_code, message) = each(
    ("d", 3, "damaged log line 1"),
    ("file", 2, "bad folder"),
    ("", 2, "usage: missing folder"),
    ("d e", 2, "usage: one folder only"),
    ("no/parent", 2, "bad folder"),
    ("e", 3, "damaged base"),
    ("f", 4, "io log"),
    ("short", 3, "damaged log line 2"),
    ("both", 3, "damaged base"),
  )

  with_files(files, () => {
    expect run_command(arguments, input: "list\n")
      == CommandResult { exit_code, stderr: "{message}\n" }
  })
}

test "a write that fails ends the driver, with no answer" {
  (input, stdout, stderr) = each(
    ("begin\nput 1 A x\ncommit\nlist\n", "ok\nok\n", "io log\n"),
    ("checkpoint\nlist\n", "", "io base.new\n"),
  )

  with_files([], () => {
    expect_answers([])
    main_host().edit_disk(disk => { disk.free_bytes = 3 })
    expect run_command("d", input: input) == CommandResult { exit_code: 4, stdout, stderr }
    expect_answers([("dump", "end 0")])
  })
}
