// A disk error or a kill in one run, and then a power cut in the next. The search in crashes.tests
// seldom has two faults, so these try every such pair of moments.
import system { FakeDisk }
import ./entry { Record }
import ./folder { BadFolder, IoFailure }
import ./registry { Registry }

with Fs, Disk, FileInfo, FileControl = FakeDisk.new()

const last_seq = 4

// These are more than a whole run makes, which a test below checks.
const call_limit = 90
const change_limit = 35

// Commit `seq` swaps the numbers of entries 1 and 2. Its line in the log is as long as no other's.
fn record_at(seq: Int, id: Int) -> Record {
  Record { number: "N{(seq + id) % 2}", title: "x".repeat(seq) }
}

// Expects the state after the known commit or the next, and returns its SEQ.
fn expect_whole(edit registry: Registry, known: Int) -> Int {
  registry.begin()
  seq = registry.commit()
  expect known <= seq <= known + 1
  for id in [1, 2] {
    expect registry.get(id) == if seq == 0 { none } else { some(record_at(seq, id)) }
  }

  seq
}

// Makes the commits that the folder lacks, with a checkpoint after every second one. `known` is the
// last SEQ that has been acknowledged or shown.
fn carry_on(edit known: Int) {
  var registry = Registry.open("d")
  known = expect_whole(edit registry, known)
  for seq in known + 1..=last_seq {
    registry.begin()
    for id in [1, 2] { registry.put(id, record_at(seq, id)) }
    answer = registry.commit()
    if Disk.has_snapshot() { return }  // The kill came before this answer.
    expect answer == seq
    known = seq
    if seq % 2 == 0 { registry.checkpoint() }
  }
}

// Damage isn't caught here, so it fails the test.
fn try_to_carry_on(edit known: Int) {
  carry_on(edit known) catch IoFailure(_) | BadFolder(_) {}
}

fn expect_to_outlast_power_cuts(edit known: Int) {
  Disk.power_loss_after = each(0..change_limit)
  try_to_carry_on(edit known)
  Disk.restart(each(0..6))

  carry_on(edit known)
  expect known == last_seq
  Disk.restart(0)
  carry_on(edit known)
}

test "the limits reach past the end of a run" {
  var known = 0
  Fs.failing_calls = [call_limit - 1]
  carry_on(edit known)
  expect not Fs.failing_calls.is_empty() and Disk.changes_tried < change_limit
}

test "a power cut after any disk error loses nothing that was acknowledged or shown" {
  set_time_limit(120s)
  var known = 0
  Fs.failing_calls = [each(0..call_limit)]
  try_to_carry_on(edit known)
  Fs.failing_calls = []
  Disk.lose_added_bytes()
  expect_to_outlast_power_cuts(edit known)
}

test "a power cut after any kill loses nothing that was acknowledged or shown" {
  set_time_limit(120s)
  var known = 0
  Disk.snapshot_at = each(0..change_limit)
  carry_on(edit known)
  with Fs, Disk, FileInfo, FileControl = Disk.at_snapshot() {
    expect_to_outlast_power_cuts(edit known)
  }
}
