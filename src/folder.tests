import system { FakeDisk }
import ./entry { Id, Record }

with Fs, Disk, FileInfo, FileControl = FakeDisk.new()

fn addition(id: Id) -> NetChanges {
  Map.of_pairs([(id, some(Record { number: none, title: "x" }))])
}

// The log's line for commit number `id`, which adds that ID.
fn line(id: Id) -> Text { formats.log_line(id, addition(id)) }

test "opening makes the folder, but no file and no parent" {
  expect open("d").state.seq == 0
  expect Fs.is_folder("d") and Fs.files.is_empty()
  expect open("missing/d") fails BadFolder {}
  Fs.files["file"] = []
  expect open("file") fails BadFolder {}
}

test "appended commits outlast a power cut" {
  var opened = open("d")
  opened.folder.append(1, addition(1))
  opened.folder.append(2, addition(2))
  Disk.restart(each(0..10))
  expect Fs.files["d/log"] == (line(1) + line(2)).bytes
  expect open("d").state.records.keys() == [1, 2]
}

test "opening drops a torn write and an unfinished checkpoint" {
  torn = line(2).trim_suffix("\n")
  Fs.write_file("d/log", line(1) + torn)
  Fs.write_file("d/base.new", "B")
  opened = open("d")
  expect opened.state.seq == 1 and opened.torn_bytes == torn.size
  expect Fs.files.keys() == ["d/log"] and Fs.files["d/log"] == line(1).bytes
}

test "a log with two names still has its torn write dropped, and nothing else" {
  Fs.write_file("d/log", line(1) + "torn")
  file_details.make_hard_link("d/log", "twin")
  expect open("d").state.records.keys() == [1]
  expect io.read_text("twin") == line(1)
}

test "damage leaves every file as it was" {
  Fs.write_file("d/log", line(1) + line(3) + "torn")
  Fs.write_file("d/base.new", "B")
  before = copy Fs.files
  expect open("d") fails Damage.log_line(2)
  expect Fs.files == before
}

test "a base that's empty or has a torn end is damaged" {
  Fs.write_file("d/base", each("", "B\t0\t0\nZ\t3e2b7476", "B\t0\t0\nZ\t3e2b7476\nx"))
  expect open("d") fails Damage.base
}

test "a file that can't be read isn't taken for a missing one" {
  (name, failure) = each(("d/log", IoFailure.log), ("d/base", IoFailure.base))
  Fs.write_file(name, "")
  Fs.denied = [name]
  expect open("d") fails IoFailure(found) and found == failure
}

test "a base that's a link to nothing isn't taken for an empty registry" {
  io.make_folders("d/disk")
  file_details.make_symlink("disk/base", "d/base")
  expect open("d") fails IoFailure.base
}

type NotAFile = nothing | folder | pipe

test "a data file's name that leads to anything but a file is a failure, and changes nothing" {
  (name, failure) = each(("log", IoFailure.log), ("base", IoFailure.base))
  (found, is_linked) = (each(NotAFile.all), each(true, false))
  if found is :nothing and not is_linked { return }

  Fs.write_file("d/base.new", "B")
  path: Path = if is_linked { "d/target" } else { "d/{name}" }
  if is_linked { file_details.make_symlink("target", "d/{name}") }
  match found {
    :nothing => {}
    :folder => io.make_folders(path)
    :pipe => file_details.make_pipe(path, 0o666)
  }

  before = copy Fs.files
  expect open("d") fails IoFailure(named) and named == failure
  expect Fs.files == before
}

test "a link to a file in the folder is followed" {
  write_both_files()
  name: Str = each("log", "base")
  io.rename("d/{name}", "d/target")
  file_details.make_symlink("target", "d/{name}")
  expect open("d").state.records.keys() == [1, 2, 3, 4]
}

test "a commit that fails is cut from the log, and nothing more is written" {
  var opened = open("d")
  opened.folder.append(1, addition(1))
  if each(true, false) { Fs.free_bytes = 5 } else { Fs.failing_syncs = 1 }
  expect opened.folder.append(2, addition(2)) fails :log

  Fs.free_bytes = 1000
  expect opened.folder.append(2, addition(2)) fails :log
  expect opened.folder.checkpoint(opened.state) fails :log
  expect Fs.files["d/log"] == line(1).bytes
}

test "a checkpoint moves the commits to the base, and the log goes on from there" {
  Fs.write_file("d/log", line(1) + line(2))
  var opened = open("d")
  opened.folder.checkpoint(opened.state)
  expect Fs.files.keys().sorted() == ["d/base", "d/log"] and Fs.files["d/log"].is_empty()

  opened.folder.append(3, addition(3))
  expect Fs.files["d/log"] == line(3).bytes
  _ = take opened
  expect open("d").state.records.keys() == [1, 2, 3]
}

test "a power cut in a checkpoint does no damage, even after a line that was never forced" {
  var first = open("d")
  first.folder.append(1, addition(1))
  _ = take first
  io.open_to_write("d/log").add(line(2))

  var second = open("d")
  Disk.power_loss_after = each(0..12)
  second.folder.checkpoint(second.state) catch _ {}
  Disk.restart(each(0..10))

  opened = open("d")
  state = opened.state
  expect state.records.has(1) and state.records.size == state.seq
}

test "a checkpoint that can't be written leaves the base and the log" {
  Fs.write_file("d/log", line(1))
  var opened = open("d")
  Fs.free_bytes = 5
  expect opened.folder.checkpoint(opened.state) fails :new_base
  expect not Fs.files.has("d/base") and Fs.files["d/log"] == line(1).bytes
}

test "after a failed sync, the next run's commits outlast a power cut" {
  var first = open("d")
  first.folder.append(1, addition(1))
  Fs.failing_syncs = 1
  expect first.folder.append(2, addition(9)) fails :log
  _ = take first

  var second = open("d")
  second.folder.append(2, addition(2))
  Disk.restart(each(0..10))
  expect Fs.files["d/log"] == (line(1) + line(2)).bytes
}

// Cutting the line off closes the log's handle, but the failed folder keeps it until it's dropped.
test "dropping a folder whose commit failed closes its own files, and none that were opened since" {
  var failed = open("d")
  failed.folder.append(1, addition(1))
  if each(true, false) { Fs.free_bytes = 5 } else { Fs.failing_syncs = 1 }
  expect failed.folder.append(2, addition(2)) fails :log

  Fs.free_bytes = 1000
  var other = open("e")
  other.folder.append(1, addition(1))
  _ = take failed
  other.folder.append(2, addition(2))
  expect Fs.files["e/log"] == (line(1) + line(2)).bytes
  expect open("e") fails FolderInUse {}

  _ = take other
  expect Fs.open_count() == 0
}

// These make a line of the log that spans many blocks of the disk.
fn long_additions() -> NetChanges {
  Map.of(
    List.filled_by(50, at => at + 2),
    id => (Id(id), some(Record { number: none, title: "x".repeat(200) })),
  )
}

test "a long line that a power cut has torn is dropped, or is damage if its LF got through" {
  var opened = open("d")
  opened.folder.append(1, addition(1))
  Disk.power_loss_after = 1  // That's between the write and the sync.
  expect opened.folder.append(2, long_additions()) fails :log
  Disk.restart(each(0..40))

  rest = copy (Fs.files["d/log"].strip_prefix(line(1)) else panic("the first commit is lost"))
  if rest == formats.log_line(2, long_additions()).bytes {
    expect open("d").state.records.size == 51
  } else if rest.has('\n') {
    expect open("d") fails Damage.log_line(2)
  } else {
    expect open("d").state.records.keys() == [1]
  }
}

test "a power cut in a checkpoint does no damage to a long log" {
  var opened = open("d")
  opened.folder.append(1, long_additions())
  opened.folder.append(2, addition(1))
  _ = take opened
  opened = open("d")
  Disk.power_loss_after = each(0..16)
  opened.folder.checkpoint(opened.state) catch _ {}
  Disk.restart(each(0..40))
  expect open("d").state.records.size == 51
}

// Entries 1 and 2 are in the base, and 3 and 4 in the log.
fn write_both_files() {
  Fs.write_file("d/log", line(1) + line(2))
  var opened = open("d")
  opened.folder.checkpoint(opened.state)
  Fs.write_file("d/log", line(3) + line(4))
  Fs.write_file("d/base.new", "B")
}

// The file with the byte at `at` left out, doubled, made a TAB or an LF, or with one bit flipped.
fn damaged_copies(good: [u8], at: Size) -> List<List<u8>> {
  byte = good[at]
  flips: List<List<u8>> = List.filled_by(8, bit => [byte ^ u8(1 << bit)])
  others: List<List<u8>> = [[], [byte, byte], ['\t'], ['\n']]
  (flips + others)
    .map(bytes => concat([good[..at], bytes, good[at + 1..]]))
    .filter(file => file != good)
}

fn expect_damage(name: Str, contents: [u8], damage: Damage) {
  Fs.write_file(name, contents)
  before = copy Fs.files
  expect open("d") fails Damage(found) and found == damage
  expect Fs.files == before
}

test "a base that's cut or changed at any byte is reported, and left as it is" {
  write_both_files()
  good = copy Fs.files["d/base"]
  for at in 0..good.size {
    expect_damage("d/base", good[..at], :base)
    for bad in damaged_copies(good, at) { expect_damage("d/base", bad, :base) }
  }
}

test "a log that's changed inside any line names that line, and is left as it is" {
  write_both_files()
  good = copy Fs.files["d/log"]
  for at in 0..good.size {
    if good[at] == '\n' { continue }
    damage = Damage.log_line(1 + good[..at].count(byte => byte == '\n'))
    for bad in damaged_copies(good, at) { expect_damage("d/log", bad, damage) }
  }
}

test "a log that has gone on from a base is damaged without it" {
  write_both_files()
  io.remove("d/base")
  expect open("d") fails Damage.log_line(1)
}

test "a log that can't be forced on opening is named" {
  Fs.write_file("d/log", each("", line(1), line(1) + "torn"))
  Fs.failing_syncs = 1
  expect open("d") fails IoFailure.log
}

test "each sync that fails in a checkpoint names its file, and stops the writing" {
  // These are the syncs of base.new, of the rename's file and its folder, and of the emptied log.
  (working_syncs, failure) =
    each((0, IoFailure.new_base), (1, IoFailure.base), (2, IoFailure.base), (3, IoFailure.log))
  var opened = open("d")
  opened.folder.append(1, addition(1))
  _ = take opened
  opened = open("d")
  Fs.syncs_before_failure = working_syncs
  expect opened.folder.checkpoint(opened.state) fails IoFailure(found) and found == failure

  Fs.syncs_before_failure = none
  expect opened.folder.append(2, addition(2)) fails IoFailure(found) and found == failure
  _ = take opened
  expect open("d").state.records.keys() == [1]
}
