// Two registries that are open on one folder, and take turns.
import system { FakeDisk }
import ./entry { Record }
import ./folder { IoFailure }
import ./registry { Registry }

with Fs, Disk, FileInfo, FileControl = FakeDisk.new()

type Turn = commit | checkpoint | reopen

// Every commit adds an entry, and its line in the log is as long as any other's.
fn add_entry(edit registry: Registry, id: Int) -> Int {
  registry.begin()
  registry.put(id, Record { number: "N{id}", title: "x" })
  registry.commit()
}

test "whoever has seen the last write may write, and no answered commit is lost" {
  set_time_limit(120s)
  var seq = 0

  // The folder is new, or has a line in the log, or has one that a killed checkpoint left there.
  start = each(0..3)
  if start > 0 {
    var earlier = Registry.open("d")
    seq = add_entry(edit earlier, 1)
    log = copy Fs.files["d/log"]
    if start == 2 { earlier.checkpoint() }
    Fs.write_file("d/log", log)
  }

  var registries = [Registry.open("d"), Registry.open("d")], is_current = [true, true]
  for round in 0..5 {
    who = if round == 0 { 0 } else { each(0, 1) }
    turn = each(Turn.all)
    edit registry = registries[who]
    if turn is :reopen {
      registry = Registry.open("d")
      is_current[who] = true
    } else if is_current[who] {
      if turn is :commit {
        seq += 1
        expect add_entry(edit registry, seq) == seq
      } else {
        registry.checkpoint()
      }

      is_current[1 - who] = false
    } else {
      files = copy Fs.files
      if turn is :commit {
        expect add_entry(edit registry, 9) fails IoFailure(_)
        registry.abort()
      } else {
        expect registry.checkpoint() fails IoFailure(_)
      }

      expect Fs.files == files
    }
  }

  expect Registry.open("d").list().map(((_, id)) => id) == List.filled_by(seq, at => at + 1)
}
