// Kills, power cuts, failing disks and cut logs (R13, P6).
import sim
import server/scenarios { CommandResult, main_host, read_file_bytes, run_command, write_file }
import ./main

with scenarios

// Four commits, each of several changes. After each is the answer to `dump` and `list`.
const commits: List<Text> = [
  "begin\nput 1 A Moss\nput 2 B Fern\ncommit\n",
  "begin\nput 1 B Moss\nput 2 A Fern\ncommit\n",
  "begin\ndel 1\nput 3 B Fougère\ncommit\n",
  "begin\nput 2 - Fern\nput 4 A Salt\ncommit\n",
]

const states: List<Text> = [
  "end 0\nend 0\n",
  "entry 1 A Moss\nentry 2 B Fern\nend 2\nA 1\nB 2\nend 2\n",
  "entry 1 B Moss\nentry 2 A Fern\nend 2\nA 2\nB 1\nend 2\n",
  "entry 2 A Fern\nentry 3 B Fougère\nend 2\nA 2\nB 3\nend 2\n",
  "entry 2 - Fern\nentry 3 B Fougère\nentry 4 A Salt\nend 3\nA 4\nB 3\nend 2\n",
]

// Reopens the folder, expects the state after a whole number of commits, and returns that number.
fn commits_found() -> Int {
  reopened = run_command("d", input: "dump\nlist\nbegin\ncommit\n")
  expect reopened.exit_code == 0
  for seq, state in states {
    if reopened.stdout == "{state}ok\nok {seq}\n" { return seq }
  }

  panic("that's no committed state: {reopened.stdout}")
}

fn expect_to_finish(found: Int) {
  expect run_command("d", input: commits[found..].join("")).exit_code == 0
  expect commits_found() == commits.size
}

// Runs the driver under faults. `seq` is the folder's SEQ at the start.
//
// One chain of faults can't be survived: if the log's sync fails and its line is never cut back,
// the next run can't tell that line from a saved one, and no sync will keep it through a power cut.
// So where errors and power cuts come together, that one line is made to read as it is on the disk.
// With only one of those kinds, it's left to read back.
fn run_with_faults(input: Str, seq: Int = 0) -> CommandResult {
  left_out: List<sim.FaultKind> = each([], [:error], [:power_loss])
  stopped = simulate(except: left_out, () => run_command("d", input: input))

  unacknowledged = "\nT\t{seq + stopped.stdout.count("ok ") + 1}\t"
  if left_out.is_empty()
      and concat(["\n", read_file_bytes("d/log") else []]).contains(unacknowledged) {
    main_host().edit_disk(disk => if disk.has_lost_writes() { disk.drop_cache() })
  }

  stopped
}

test "whatever fails, no acknowledged commit is lost and none is half there" {
  scenarios.run(main.main, autostart: false, () => {
    input = "{commits[0]}checkpoint\n{commits[1]}{commits[2]}checkpoint\n{commits[3]}"
    stopped = run_with_faults(input)
    acknowledged = stopped.stdout.count("ok ")

    found = commits_found()
    expect acknowledged <= found <= acknowledged + 1
    expect read_file_bytes("d/base.new") is none
    expect_to_finish(found)
  })
}

test "whatever fails while a torn write is being dropped, nothing else is lost" {
  scenarios.run(main.main, autostart: false, () => {
    expect run_command("d", input: commits[0]).exit_code == 0
    write_file("d/log", concat([read_file_bytes("d/log") else panic("no log"), "T\t2\t"]))
    write_file("d/base.new", "B\t1")
    stopped = run_with_faults(commits[1], seq: 1)

    found = commits_found()
    expect 1 + stopped.stdout.count("ok ") <= found <= 2
    expect_to_finish(found)
  })
}

test "a log that's cut at any byte gives the commits before the cut" {
  set_time_limit(120s)

  // The log has all four lines, as if a checkpoint at this SEQ had never emptied it.
  base_seq = each(0, 2)
  scenarios.run(main.main, autostart: false, () => {
    expect run_command("d", input: commits[..base_seq].join("") + "checkpoint\n").exit_code == 0
    expect run_command("whole", input: commits.join("")).exit_code == 0
    log = read_file_bytes("whole/log") else panic("no log")

    for size in 0..=log.size {
      whole_lines = log[..size].count(byte => byte == '\n')
      if whole_lines < base_seq { continue }
      write_file("d/log", log[..size])
      expect commits_found() == whole_lines
      expect_to_finish(whole_lines)
      expect read_file_bytes("d/log") == log
    }
  })
}
