import system { FakeDisk }

with Fs, Disk, FileInfo, FileControl = FakeDisk.new()

fn with_moss_and_fern() -> Registry {
  var registry = Registry.open("d")
  registry.begin()
  registry.put(1, Record { number: "BIO-1", title: "Moss" })
  registry.put(2, Record { number: "BIO-2", title: "Fern" })
  expect registry.commit() == 1
  registry
}

test "numbers may be swapped within a transaction (example 1)" {
  var registry = with_moss_and_fern()
  registry.begin()
  registry.put(1, Record { number: "BIO-2", title: "Moss" })
  expect registry.find("BIO-2") == [1, 2]
  registry.put(2, Record { number: "BIO-1", title: "Fern" })
  expect registry.commit() == 2
  registry.close()
  expect Registry.open("d").find("BIO-2") == [1]
}

test "a refused commit drops the whole transaction, and writes nothing (example 2)" {
  var registry = with_moss_and_fern()
  files = copy Fs.files
  registry.begin()
  registry.put(3, Record { number: "CHE-1", title: "Salt" })
  registry.put(1, Record { number: "CHE-1", title: "Moss" })
  expect registry.commit() fails Refusal.duplicate(Conflict {
    number: "CHE-1",
    first: 1,
    second: 3,
  })

  expect not registry.is_in_transaction and Fs.files == files
  expect registry.get(3) is none and registry.get(1)?.number == "BIO-1"
}

test "the log stays consecutive if a checkpoint didn't get to empty it (example 3)" {
  var registry = with_moss_and_fern()
  log = copy Fs.files["d/log"]
  registry.checkpoint()
  registry.close()
  Fs.write_file("d/log", log)

  registry = Registry.open("d")
  registry.begin()
  registry.delete(1)
  expect registry.commit() == 2
  registry.close()
  expect Fs.files["d/log"].starts_with(log) and Registry.open("d").list().size == 1
}

test "the library refuses an operation at the wrong time" {
  var registry = with_moss_and_fern()
  expect registry.put(3, Record { number: none, title: "x" }) fails Refusal.no_transaction
  expect registry.delete(1) fails Refusal.no_transaction
  expect registry.commit() fails Refusal.no_transaction
  expect registry.abort() fails Refusal.no_transaction

  registry.begin()
  registry.delete(1)
  expect registry.begin() fails Refusal.in_transaction
  expect registry.checkpoint() fails Refusal.in_transaction
  expect registry.delete(1) fails Refusal.absent
  expect registry.is_in_transaction and registry.get(1) is none
}

test "a commit that can't be saved doesn't become current" {
  var registry = with_moss_and_fern()
  registry.begin()
  registry.delete(1)
  Fs.failing_syncs = 1
  expect registry.commit() fails folder.IoFailure.log
  registry.abort()
  expect registry.get(1) is not none
  registry.close()
  expect Registry.open("d").get(1) is not none
}

// This is README.md's example.
fn reopen(take fair: Registry, path: Path) -> Registry {
  fair.close()
  Registry.open(path)
}

test "a registry whose write has failed can write again once it's reopened" {
  var registry = with_moss_and_fern()
  Fs.failing_syncs = 1
  expect registry.checkpoint() fails IoFailure.new_base

  registry = reopen(registry, "d")
  registry.checkpoint()
  expect registry.list().size == 2 and Fs.files["d/log"].is_empty()
}

fn biology(last: Number) -> Block { Block.between("BIO-1", last) else panic("it's a good block") }

test "an assign that's refused, or has no IDs, changes nothing" {
  var registry = with_moss_and_fern()
  expect registry.assign(biology("BIO-9"), [1]) fails Refusal.no_transaction

  registry.begin()
  pairs = registry.list()
  expect registry.assign(biology("BIO-9"), [2, 3, 2]) fails Refusal.repeated
  expect registry.assign(biology("BIO-9"), [2, 1, 3]) fails Refusal.absent
  expect registry.assign(biology("BIO-1"), [2, 1]) fails Refusal.no_room
  expect registry.assign(biology("BIO-1"), []) == []
  expect registry.is_in_transaction and registry.list() == pairs
}

test "a pack that's refused changes nothing, and one with room pushes later entries up" {
  var registry = with_moss_and_fern()
  expect registry.pack(biology("BIO-9")) fails Refusal.no_transaction

  registry.begin()
  registry.put(3, Record { number: "BIO-1", title: "Salt" })
  pairs = registry.list()
  expect registry.pack(biology("BIO-2")) fails Refusal.no_room
  expect registry.is_in_transaction and registry.list() == pairs
  expect registry.pack(biology("BIO-3"))
    == [Move { id: 3, from: "BIO-1", to: "BIO-2" }, Move { id: 2, from: "BIO-2", to: "BIO-3" }]
}

test "the unassigned entries are numbered all together, or not at all" {
  var registry = with_moss_and_fern()
  expect registry.assign_unassigned(biology("BIO-9")) fails Refusal.no_transaction

  registry.begin()
  expect registry.assign_unassigned(biology("BIO-2")) == []

  registry.put(10, Record { number: none, title: "Salt" })
  registry.put(9, Record { number: none, title: "Rust" })
  pairs = registry.list()
  expect registry.assign_unassigned(biology("BIO-3")) fails Refusal.no_room
  expect registry.is_in_transaction and registry.list() == pairs
  expect registry.assign_unassigned(biology("BIO-4"))
    == [Move { id: 9, from: none, to: "BIO-3" }, Move { id: 10, from: none, to: "BIO-4" }]
}

test "the unassigned entries step over a number that's held, so the commit isn't refused" {
  var registry = with_moss_and_fern()
  registry.begin()
  registry.put(1, Record { number: none, title: "Moss" })
  registry.put(3, Record { number: none, title: "Salt" })
  expect registry.assign_unassigned(biology("BIO-2")) fails Refusal.no_room
  expect registry.assign_unassigned(biology("BIO-3"))
    == [Move { id: 1, from: none, to: "BIO-1" }, Move { id: 3, from: none, to: "BIO-3" }]

  expect registry.commit() == 2 and registry.find("BIO-2") == [2]
}
