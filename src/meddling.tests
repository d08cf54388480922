// Someone changes, copies or links the files of an open folder (R20, R21), after each short history
// of its use.
import file_details
import io
import system { FakeDisk, FileTime }
import ./folder { IoFailure }
import ./helpers { add_entry }
import ./registry { Registry }

with Fs, Disk, FileInfo, FileControl = FakeDisk.new()

type Write = commit | checkpoint
type Step = write(Write) | reopen | reopen_torn

// A commit adds one entry.
fn write(edit registry: Registry, kind: Write) {
  match kind {
    :checkpoint => registry.checkpoint()
    :commit => {
      id = registry.list().size + 1
      seq = add_entry(edit registry, id)
      expect seq == id
    }
  }
}

// Between them, these histories leave each file missing, as it was found, or as it was written.
fn each_open_registry() -> Registry {
  var registry = Registry.open("d")
  for _ in 0..3 {
    step: Step = each(:write(:commit), :write(:checkpoint), :reopen, :reopen_torn)
    if step is :write(kind) {
      write(edit registry, kind)
    } else {
      registry.close()
      if step is :reopen_torn { io.open_to_write("d/log").add("T") }
      registry = Registry.open("d")
    }
  }

  registry
}

fn expect_refusal(take registry: Registry, failure: IoFailure) {
  before = (copy Fs.files, io.list("d"))
  expect write(edit registry, each(Write.all)) fails IoFailure(found) and found == failure
  expect (copy Fs.files, io.list("d")) == before
}

fn expect_to_write(take registry: Registry) {
  write(edit registry, each(Write.all))
  shown = registry.list()
  registry.close()
  expect Registry.open("d").list() == shown
}

type Appearance = file | folder | link_to_nothing
type Alteration = removed | moved_aside | replaced | grown | overwritten | backdated

// Makes a missing file appear. One that's there is changed in just one respect.
fn alter_each_way(path: Path) {
  some(was) = io.stat(path) else {
    match each(Appearance.all) {
      :file => io.save(path, "")
      :folder => io.make_folders(path)
      :link_to_nothing => file_details.make_symlink("nowhere", path)
    }

    return
  }

  match each(Alteration.all) {
    :removed => io.remove(path)
    :moved_aside => io.rename(path, "aside")
    :replaced => {
      file_details.copy_with_times(path, "aside")
      io.remove(path)
      file_details.copy_with_times("aside", path)
    }
    :grown => {
      io.open_to_write(path).add("x")
      file_details.set_times(path, was.modified, was.modified)
    }
    :overwritten => {
      io.open_to_write(path).write_at(0, "x".repeat(was.size))
      later = FileTime.from_nanos((was.modified.to_nanos() else panic("it's this century")) + 1)
      file_details.set_times(path, later, later)
    }
    :backdated => file_details.set_times(path, FileTime.from_seconds(0), was.modified)
  }
}

test "a write is refused once either file has been altered, and the base is named first" {
  registry = each_open_registry()
  (alters_base, alters_log) = each((true, false), (false, true), (true, true))
  if alters_base { alter_each_way("d/base") }
  if alters_log { alter_each_way("d/log") }
  expect_refusal(registry, if alters_base { :base } else { :log })
}

test "a write is refused in a folder that has taken the place of the locked one" {
  registry = each_open_registry()
  is_copied = each(true, false)
  io.rename("d", "aside")
  io.make_folders("d")
  for name in io.list_names("aside") {
    if is_copied {
      file_details.copy_with_times("aside/{name}", "d/{name}")
    } else {
      io.rename("aside/{name}", "d/{name}")
    }
  }

  expect_refusal(registry, if is_copied and io.exists("d/base") { :base } else { :log })
}

test "no write changes a hard-linked copy, and only a shared log stops one" {
  var registry = each_open_registry()
  if io.exists("d/log") and each(false, true) {
    io.rename("d/log", "d/target")
    file_details.make_symlink("target", "d/log")
  }

  io.make_folders("twin")
  for entry in io.list("d") {
    if entry.stat.kind is :file and each(true, false) {
      file_details.make_hard_link("d/{entry.name}", "twin/{entry.name}")
    }
  }

  if each(false, true) {
    shown = registry.list()
    registry.close()
    registry = Registry.open("d")
    expect registry.list() == shown
  }

  names = io.list_names("twin")
  before = names.map(name => io.read("twin/{name}"))
  is_log_shared = names.has("log") or names.has("target")
  if is_log_shared { expect_refusal(registry, :log) } else { expect_to_write(registry) }
  expect names.map(name => io.read("twin/{name}")) == before
}

type Harmless = copied | made_private | moved_and_put_back

test "a write is kept after what leaves the files as they were" {
  registry = each_open_registry()
  harmless = each(Harmless.all)
  for name in io.list_names("d") {
    path: Path = "d/{name}"
    match harmless {
      :copied => file_details.copy_with_times(path, "{path}.bak")
      :made_private => file_details.chmod(path, 0o600)
      :moved_and_put_back => {
        io.rename(path, "aside")
        io.rename("aside", path)
      }
    }
  }

  expect_to_write(registry)
}

test "reads, and a commit of no change, don't look at the files" {
  var registry = Registry.open("d")
  write(edit registry, :commit)
  alter_each_way("d/log")
  registry.begin()
  expect registry.commit() == 1 and registry.find("N1") == [1]
}
