// Several users of one folder, in one program.
import file_details
import system { FakeDisk }
import tasks
import ./folder { FolderInUse }
import ./helpers { add_entry }
import ./registry { Registry }

with Fs, Disk, FileInfo, FileControl = FakeDisk.new()

type Turn = commit | checkpoint | let_go

fn expect_entries_up_to(last_id: Int) {
  expect Registry.open("d").list().map(((_, id)) => id) == List.filled_by(last_id, at => at + 1)
}

test "an opening is refused exactly while another holds the folder, and no answered commit is lost" {
  set_time_limit(120s)
  var seq = 0

  // The folder is new, or has a line in the log, or has one that a killed checkpoint left there.
  start = each(0..3)
  if start > 0 {
    var earlier = Registry.open("d")
    seq = add_entry(edit earlier, 1)
    log = copy Fs.files["d/log"]
    if start == 2 { earlier.checkpoint() }
    Fs.write_file("d/log", log)
  }

  file_details.make_symlink("d", "link")
  paths: [Path; 2] = ["d", "link"]
  var registries: List<Registry?> = [none, none]
  for round in 0..5 {
    who = if round == 0 { 0 } else { each(0, 1) }
    if registries[1 - who] is not none {
      files = copy Fs.files
      expect Registry.open(paths[who]) fails FolderInUse {}
      expect Fs.files == files
      continue
    }

    var registry = registries[who].take() else Registry.open(paths[who])
    match each(Turn.all) {
      :commit => {
        seq += 1
        expect add_entry(edit registry, seq) == seq
      }
      :checkpoint => registry.checkpoint()
      :let_go => continue
    }

    registries[who] = registry
  }

  registries.clear()
  expect_entries_up_to(seq)
}

fn open_when_free() -> Registry {
  loop {
    return Registry.open("d") catch FolderInUse(_) {
      _ = tasks.sleep(1ms)
      continue
    }
  }
}

test "tasks that all want the folder at once get it one at a time" {
  seqs = tasks.map([1, 2, 3, 4], id => {
    var registry = open_when_free()
    _ = tasks.sleep(5ms)
    seq = add_entry(edit registry, id)
    registry.checkpoint()
    seq
  })

  expect seqs.sorted() == [1, 2, 3, 4]
  expect_entries_up_to(4)
}
