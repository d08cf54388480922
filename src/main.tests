// These tests run the real main on a simulated machine.
import server/scenarios { CommandResult, becomes_true, main_host, run_command, start_command }

with scenarios

fn with_files(files: [(Str, [u8])], scene: fn()) {
  scenarios.run(main, autostart: false, files: files, scene)
}

// Runs the driver on the folder d. Each step is a line of input, and the lines of its answer.
fn expect_answers(steps: [(Text, Text)], stderr: Str = "") {
  input = steps.map(((line, _)) => "{line}\n").join("")
  stdout = steps.map(((_, answer)) => if answer == "" { "" } else { "{answer}\n" }).join("")
  expect run_command("d", input: input) == CommandResult { stdout, stderr }
}

test "the given examples that share a folder" {
  with_files([], () => {
    expect_answers([
      ("begin\nput 1 bio-1 Moss\nput 2 BIO-2 Fern\ncommit", "ok\nok\nok\nok 1"),
      ("begin\nput 1 BIO-2 Moss\nfind bio-2", "ok\nok\nids 1 2"),
      ("put 2 BIO-1 Fern\ncommit", "ok\nok 2"),
      ("list", "BIO-1 2\nBIO-2 1\nend 2"),
    ])

    expect_answers([
      ("list", "BIO-1 2\nBIO-2 1\nend 2"),
      ("begin\nput 3 CHE-1 Salt\nput 1 CHE-1 Moss", "ok\nok\nok"),
      ("commit", "error duplicate CHE-1 1 3"),
      ("get 3\nget 1", "none\nentry 1 BIO-2 Moss"),
      ("abort", "error no-transaction"),
      ("list", "BIO-1 2\nBIO-2 1\nend 2"),
    ])

    expect_answers([
      ("checkpoint", "ok"),
      ("begin\ndel 2\nput 4 - Late  entry\nput 5 - Later\ncommit", "ok\nok\nok\nok\nok 3"),
      ("begin\nput 9 Z Lost", "ok\nok"),
    ])

    expect_answers([
      ("dump", "entry 1 BIO-2 Moss\nentry 4 - Late  entry\nentry 5 - Later\nend 3"),
      ("list\nfind BIO-1", "BIO-2 1\nend 1\nnone"),
      ("begin\nput 4 - Late  entry\ncommit", "ok\nok\nok 3"),
    ])
  })
}

test "the given example of the least duplicate" {
  with_files([], () => expect_answers([
    ("begin\nput 9 B x\nput 7 B x\nput 8 B x\nput 1 C x\nput 2 C x", "ok\nok\nok\nok\nok\nok"),
    ("commit\ndump", "error duplicate B 7 8\nend 0"),
  ]))
}

test "the given example of ranges" {
  with_files([], () => expect_answers([
    ("begin\nput 1 AB x\nput 2 A1 x\nput 3 A-1 x\nput 4 A x", "ok\nok\nok\nok\nok"),
    ("range a-1 A1", "A-1 3\nA1 2\nend 2"),
    ("range B A", "end 0"),
    ("list", "A 4\nA-1 3\nA1 2\nAB 1\nend 4"),
    ("abort\nlist", "ok\nend 0"),
  ]))
}

test "the given example of errors" {
  with_files([], () => expect_answers([
    ("put 1 A x", "error no-transaction"),
    ("begin", "ok"),
    ("put 01 A x", "error bad-id"),
    ("put 1 A", "error missing"),
    ("put 1 -A x", "error bad-number"),
    ("put 1 A ", "error bad-title"),
    ("del 1", "error absent"),
    ("get 1 2", "error extra"),
    ("begin", "error in-transaction"),
    ("checkpoint", "error in-transaction"),
    ("jump", "error unknown"),
    ("", ""),
    ("find -", "error bad-number"),
    ("commit", "ok 0"),
  ]))
}

test "the given examples of a torn write" {
  with_files([("d/log", "T\t1\t1\tP\t1")], () => {
    expect_answers(
      [("list\nbegin\nput 1 A x\ncommit", "end 0\nok\nok\nok 1")],
      stderr: "torn: dropped 9 bytes\n",
    )

    expect_answers([("list", "A 1\nend 1")])
  })
}

test "the given examples of failures that end the driver, and the others" {
  files: [(Str, [u8])] = [
    ("d/log", "junk\n"),
    ("file", "x"),
    ("e/base", "junk\n"),
    ("f/log/inside", ""),
  ]

  (arguments, exit_code, message) = each(
    ("d", 3, "damaged log line 1"),
    ("file", 2, "bad folder"),
    ("", 2, "usage: missing folder"),
    ("d e", 2, "usage: one folder only"),
    ("no/parent", 2, "bad folder"),
    ("e", 3, "damaged base"),
    ("f", 4, "io log"),
  )

  with_files(files, () => {
    expect run_command(arguments, input: "list\n")
      == CommandResult { exit_code, stderr: "{message}\n" }
  })
}

test "the first failure that applies is answered" {
  with_files([], () => expect_answers([
    (" \n list\nLIST\nlist\r\n\u{feff}list", "error unknown\n".repeat(4) + "error unknown"),
    ("put\nput 1 A\ndel\nrange A", "error missing\n".repeat(3) + "error missing"),
    ("commit \ndel 1 \nlist x\nrange A  B", "error extra\n".repeat(3) + "error extra"),
    ("put   \ndel x", "error no-transaction\nerror no-transaction"),
    ("begin\nbegin x", "ok\nerror extra"),
    ("put   \nget \ndel 0", "error bad-id\nerror bad-id\nerror bad-id"),
    ("put 1  \nrange A \nrange - A", "error bad-number\nerror bad-number\nerror bad-number"),
    ("put 1 A x\r", "error bad-title"),
    ("put 1 -  \nget 1", "ok\nentry 1 -  "),
  ]))
}

test "bytes that aren't UTF-8 come before any other failure, and the last LF is optional" {
  // These are a stray byte, an overlong form, a surrogate and a character past U+10FFFF.
  bad: List<u8> = each([0xff], [0xc0, 0x80], [0xed, 0xa0, 0x80], [0xf4, 0x90, 0x80, 0x80])
  with_files([], () => {
    expect run_command("d", input: concat(["jump ", bad, "\nlist"]))
      == CommandResult { stdout: "error bad-text\nend 0\n" }
  })
}

test "after the last SEQ, a commit is full and its transaction stays open" {
  with_files([("d/base", "B\t999999999999999998\t0\nZ\t9adb13a9\n")], () => {
    expect_answers([("begin\nput 1 A x\ncommit", "ok\nok\nok 999999999999999999")])
    expect_answers([
      ("begin\nput 2 B x\ncommit\nget 2", "ok\nok\nerror full\nentry 2 B x"),
      ("del 2\ncommit", "ok\nok 999999999999999999"),
      ("begin\nput 2 A x\ncommit", "ok\nok\nerror duplicate A 1 2"),
    ])
  })
}

test "each answer comes before the next line is read" {
  with_files([], () => {
    process = start_command("d")
    process.type_text("begin\n")
    expect becomes_true(1s, () => process.stdout() == "ok\n")
    process.close_input()
    expect process.wait_for_exit(1s) == 0
  })
}

test "a write that fails ends the driver, with no answer" {
  (input, stdout, stderr) = each(
    ("begin\nput 1 A x\ncommit\nlist\n", "ok\nok\n", "io log\n"),
    ("checkpoint\nlist\n", "", "io base.new\n"),
  )

  with_files([], () => {
    expect_answers([])
    main_host().edit_disk(disk => { disk.free_bytes = 3 })
    expect run_command("d", input: input) == CommandResult { exit_code: 4, stdout, stderr }
    expect_answers([("dump", "end 0")])
  })
}

test "unassigned shows the working entries that have no number, by ID" {
  with_files([], () => expect_answers([
    ("unassigned\nunassigned x", "end 0\nerror extra"),
    ("begin\nput 10 - Moss\nput 9 - Fern\nput 2 A Salt\ncommit", "ok\nok\nok\nok\nok 1"),
    ("begin\nput 2 - Salt\nput 9 B Fern", "ok\nok\nok"),
    ("unassigned", "entry 2 - Salt\nentry 10 - Moss\nend 2"),
    ("abort\nunassigned", "ok\nentry 9 - Fern\nentry 10 - Moss\nend 2"),
  ]))
}

test "block and next go in counting order, and see the working records" {
  with_files([], () => expect_answers([
    ("begin\nput 1 B10 x\nput 3 B9 x\nput 4 B09 x\ncommit", "ok\nok\nok\nok\nok 1"),
    ("next b9 B99\nnext B9 B10\nnext B8 B10", "number B11\nnone\nnumber B8"),
    ("begin\nput 2 B9 x\nblock B2 b10", "ok\nok\nB9 2\nB9 3\nB10 1\nend 3"),
    ("del 1\ndel 3\nnext B9 B10", "ok\nok\nnumber B10"),
    ("abort\nblock B2 B10", "ok\nB9 3\nB10 1\nend 2"),
  ]))
}

test "assign doesn't free a number that's shared with an entry that isn't listed" {
  with_files([], () => expect_answers([
    ("begin\nput 1 A1 a\nput 2 A1 b\nput 3 A3 c\nput 4 A3 d", "ok\nok\nok\nok\nok"),
    ("assign A1 A3 1 3", "error no-room"),
    ("assign A1 A3 1", "moved 1 A1 A2\nend 1"),
    ("assign A1 A3 2 1", "end 0"),
    ("commit", "error duplicate A3 3 4"),
  ]))
}
