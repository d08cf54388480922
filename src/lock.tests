// A folder has one holder at a time (R19). test/sharing.sh tries that with real processes.
import file_details
import tasks
import server/scenarios { CommandResult, HostProcess, becomes_true, run_command, start_command }
import ./folder { BadFolder, FolderInUse, IoFailure }
import ./formats { Damage }
import ./helpers { add_entry }
import ./main
import ./registry { Registry }

// ## Taking the lock, and letting it go

test "a folder that's in use is refused before it's checked or tidied" with folder {
  _holder = Registry.open("d")
  Fs.write_file("d/log", each("junk\n", "torn"))
  Fs.write_file("d/base.new", "B")
  before = copy Fs.files
  expect Registry.open("d") fails FolderInUse {}
  expect Fs.files == before
}

test "a folder that the system can't lock is a bad one, and isn't tidied" with folder {
  Fs.write_file("d/log", "torn")
  Fs.has_flock = false
  expect Registry.open("d") fails BadFolder {}
  expect Fs.files["d/log"] == "torn".bytes
}

test "a failed opening lets go of the folder, but a failed write doesn't" with folder {
  Fs.write_file("d/log", "junk\n")
  expect Registry.open("d") fails Damage.log_line(1)

  Fs.write_file("d/log", "")
  var registry = Registry.open("d")
  Fs.failing_syncs = 1
  expect add_entry(edit registry, 1) fails IoFailure.log
  expect Registry.open("d") fails FolderInUse {}
}

test "a folder can be opened again once it's closed, which drops an open transaction" with folder {
  var first = Registry.open("d")
  expect add_entry(edit first, 1) == 1
  first.begin()
  first.delete(1)
  expect Registry.open("d") fails FolderInUse {}

  first.close()
  expect Fs.open_count() == 0
  expect Registry.open("d").find("N1") == [1]
}

// ## Several users in one program

type Turn = commit | checkpoint | let_go

fn expect_entries_up_to(last_id: Int) {
  expect Registry.open("d").list().map(((_, id)) => id) == List.filled_by(last_id, at => at + 1)
}

test "an opening is refused exactly while another holds the folder, and no answered commit is lost"
    with folder {
  set_time_limit(120s)
  var seq = 0

  // The folder is new, or has a line in the log, or has one that a killed checkpoint left there.
  start = each(0..3)
  if start > 0 {
    var earlier = Registry.open("d")
    seq = add_entry(edit earlier, 1)
    log = copy Fs.files["d/log"]
    if start == 2 { earlier.checkpoint() }
    Fs.write_file("d/log", log)
  }

  file_details.make_symlink("d", "link")
  paths: [Path; 2] = ["d", "link"]
  var registries: List<Registry?> = [none, none]
  for round in 0..5 {
    who = if round == 0 { 0 } else { each(0, 1) }
    if registries[1 - who] is not none {
      files = copy Fs.files
      expect Registry.open(paths[who]) fails FolderInUse {}
      expect Fs.files == files
      continue
    }

    var registry = registries[who].take() else Registry.open(paths[who])
    match each(Turn.all) {
      :commit => {
        seq += 1
        expect add_entry(edit registry, seq) == seq
      }
      :checkpoint => registry.checkpoint()
      :let_go => continue
    }

    registries[who] = registry
  }

  registries.clear()
  expect_entries_up_to(seq)
}

fn open_when_free() -> Registry {
  loop {
    return Registry.open("d") catch FolderInUse(_) {
      _ = tasks.sleep(1ms)
      continue
    }
  }
}

test "tasks that all want the folder at once get it one at a time" with folder {
  seqs = tasks.map([1, 2, 3, 4], id => {
    var registry = open_when_free()
    _ = tasks.sleep(5ms)
    seq = add_entry(edit registry, id)
    registry.checkpoint()
    seq
  })

  expect seqs.sorted() == [1, 2, 3, 4]
  expect_entries_up_to(4)
}

// ## Two drivers on a simulated machine

fn commit_of(id: Int) -> Text { "begin\nput {id} BIO-{id} Moss\ncommit\n" }

// Gives a running driver more input, and waits for its answers.
fn type_and_expect(driver: HostProcess, input: Str, answers: Str) {
  expected = driver.stdout() + answers
  driver.type_text(input)
  expect becomes_true(1s, () => driver.stdout() == expected)
}

const in_use = CommandResult { exit_code: 5, stderr: "folder in use\n" }

test "a second driver is refused until the first has been killed" with scenarios {
  scenarios.run(main.main, autostart: false, () => {
    first = start_command("d")
    type_and_expect(first, commit_of(1), "ok\nok\nok 1\n")
    expect run_command("d", input: "list\n") == in_use
    type_and_expect(first, commit_of(2), "ok\nok\nok 2\n")

    first.signal(:kill)
    _ = first.wait_for_exit(1s)
    expect run_command("d", input: "list\n")
      == CommandResult { stdout: "BIO-1 1\nBIO-2 2\nend 2\n" }
  })
}

test "two drivers that commit at the same moment lose nothing, whether the folder is new or not"
    with scenarios {
  is_new = each(false, true)
  scenarios.run(main.main, autostart: false, () => {
    if not is_new { expect run_command("d", input: commit_of(3)).exit_code == 0 }
    scenarios.check_concurrent(
      "d",
      "d",
      busy: ["folder in use"],
      first_input: commit_of(1) + "checkpoint\n",
      second_input: commit_of(2),
    )
  })
}
