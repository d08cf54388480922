// The library that a registrar's application calls: entries with unique project numbers, kept in a
// folder. A Registry has its folder to itself until it's closed or dropped.
part numbering

import ./block { Block }
import ./committed { State }
import ./entry { Change, Id, Number, Record, Seq }
import ./folder { Folder, IoFailure, Opened }
import ./index { Conflict, Pair, has_number, is_ascending }
import ./transaction { NumberRange, Transaction }

// Why an operation was refused. Only `duplicate` changes anything: it ends the transaction (R8).
pub type Refusal =
  | no_transaction
  | in_transaction
  | absent
  | duplicate(Conflict)
  | full
  | repeated
  | no_room

pub unique type Registry {
  folder: Folder,
  state: State,
  // It's empty outside a transaction, so that reads through it see the committed records.
  working: Transaction = Transaction.new(),
  pub readonly is_in_transaction: Bool = false,
  pub readonly torn_bytes: Size,  // How many bytes of a torn write were dropped on opening.
}
  claim @is_in_transaction or @working.changes.is_empty()
  // R5: Only a commit changes the committed state.
  claim every pub method except [commit] { identical(@state, old @state) }

// `get` gives the same for every ID.
pub spec fn shows_the_same(now: Registry, was: Registry) -> Bool {
  every id: Id { now.get(id) == was.get(id) }
}

// `get` gives `record` for `id`, and the same for every other ID.
pub spec fn shows_one_change(now: Registry, was: Registry, id: Id, record: Record?) -> Bool {
  now.get(id) == record and every other: Id { other == id or now.get(other) == was.get(other) }
}

// `get` shows both IDs with this number.
pub spec fn Registry.shows_clash(self, number: Number, a: Id, b: Id) -> Bool {
  a != b and has_number(@get(a), number) and has_number(@get(b), number)
}

pub spec fn Registry.shows_duplicate(self) -> Bool {
  any number: Number, a: Id, b: Id { @shows_clash(number, a, b) }
}

// The conflict is the least number that `get` shows twice, with its two lowest holders, ascending.
pub spec fn Registry.shows_least_conflict(self, found: Conflict) -> Bool {
  found.first < found.second
    and @shows_clash(found.number, found.first, found.second)
    and (every id: Id {
      if has_number(@get(id), found.number) { id == found.first or id >= found.second }
    })
    and every number: Number, a: Id, b: Id {
      if @shows_clash(number, a, b) { found.number <= number }
    }
}

// `get` shows something other than the committed records.
pub spec fn Registry.shows_changes(self) -> Bool {
  any id: Id { @get(id) != @state.records.get(id) }
}

// Opens the folder, and creates it if it's absent. Fails with FolderInUse if it's open already.
pub fn Registry.open(path: Path) -> Registry {
  claim if succeeds { not result.is_in_transaction }
  claim if succeeds {
    any folder.open returned opened { identical(result.state, opened.state) }
  }

  Opened { folder: files, state, torn_bytes } = take folder.open(path)
  Registry { folder: files, state, torn_bytes }
}

// Lets go of the folder, so that it can be opened again. An open transaction is dropped.
pub fn Registry.close(take self) { _ = take self }

pub fn Registry.begin(edit self) {
  claim if old @is_in_transaction { fails Refusal.in_transaction } else { succeeds }
  claim @is_in_transaction and shows_the_same(self, old self)

  if @is_in_transaction { fail Refusal.in_transaction }
  @is_in_transaction = true
}

// Inserts or wholly replaces an entry. Its number may be another's until the commit.
pub fn Registry.put(edit self, id: Id, take record: Record) {
  claim if old @is_in_transaction {
    succeeds and @is_in_transaction and shows_one_change(self, old self, id, old record)
  } else {
    fails Refusal.no_transaction and identical(self, old self)
  }

  if not @is_in_transaction { fail Refusal.no_transaction }
  @working.apply(Change { id, record })
}

pub fn Registry.delete(edit self, id: Id) {
  claim if not old @is_in_transaction {
    fails Refusal.no_transaction and identical(self, old self)
  } else if (old self).get(id) is none {
    fails Refusal.absent and identical(self, old self)
  } else {
    succeeds and @is_in_transaction and shows_one_change(self, old self, id, none)
  }

  if not @is_in_transaction { fail Refusal.no_transaction }
  if @get(id) is none { fail Refusal.absent }
  @working.apply(Change { id, record: none })
}

// Returns the SEQ, once the changes are on storage. After an IoFailure, from this or from a
// checkpoint, every later write fails too, until the folder is opened again.
pub fn Registry.commit(edit self) -> Seq {
  spec was = old self

  claim (fails Refusal.no_transaction) == not was.is_in_transaction

  // R6: It refuses exactly when the reads showed two IDs with the same number.
  claim (fails Refusal.duplicate(_)) == was.shows_duplicate()
  claim if fails Refusal.duplicate(conflict) { was.shows_least_conflict(conflict) }

  // The limit is SPEC.md's, and not `max_seq`, so that a slip in the constant breaks the proof.
  claim (fails Refusal.full)
    == (not was.shows_duplicate()
      and was.shows_changes()
      and was.state.seq == 999_999_999_999_999_999)

  // Nothing else refuses it.
  claim if fails Refusal(refusal) { refusal is :no_transaction | :duplicate(_) | :full }

  // R7: What the reads showed is now committed.
  claim if succeeds { not @is_in_transaction and shows_the_same(self, was) }

  claim if succeeds {
    result == @state.seq and result == was.state.seq + if was.shows_changes() { 1 } else { 0 }
  }

  // R6, R8: Otherwise nothing is, and only a duplicate ends the transaction.
  claim if fails { identical(@state, was.state) }
  claim if fails Refusal.duplicate(_) {
    not @is_in_transaction
  } else if fails {
    @is_in_transaction == was.is_in_transaction and shows_the_same(self, was)
  }

  // R7: It only succeeds with changes once they're in the log, and a refusal writes nothing.
  claim if succeeds and was.shows_changes() { Folder.append returned _ }
  claim if fails Refusal(_) { Folder.append never called }
  claim (fails IoFailure(_)) == (Folder.append failed _)
  claim Folder.append.calls.size <= 1
  claim never uses files except [Folder.append]

  // R7: What's logged is the next SEQ, and just the records that the reads showed as changed.
  claim before Folder.append(_, seq, net) {
    was.shows_changes() and seq == was.state.seq + 1 and every id: Id {
      net.get(id) == if was.get(id) == was.state.records.get(id) { none } else { some(was.get(id)) }
    }
  }

  if not @is_in_transaction { fail Refusal.no_transaction }
  outcome = @state.commit(@working.changes, (seq, net) => @folder.append(seq, net))
  if outcome is not :full { @end_transaction() }

  match outcome {
    :done => @state.seq
    :duplicate(conflict) => fail Refusal.duplicate(conflict)
    :full => fail Refusal.full
  }
}

pub fn Registry.abort(edit self) {
  claim if old @is_in_transaction { succeeds } else { fails Refusal.no_transaction }
  claim not @is_in_transaction

  if not @is_in_transaction { fail Refusal.no_transaction }
  @end_transaction()
}

fn Registry.end_transaction(edit self) {
  @working = Transaction.new()
  @is_in_transaction = false
}

pub fn Registry.checkpoint(edit self) {
  claim @is_in_transaction == old @is_in_transaction and shows_the_same(self, old self)
  claim (fails Refusal.in_transaction) == old @is_in_transaction
  claim if fails Refusal(refusal) { refusal is :in_transaction }
  claim (fails IoFailure(_)) == (Folder.checkpoint failed _)

  // R10: It saves the committed state, and never in a transaction.
  claim before Folder.checkpoint(_, state) {
    identical(state, old @state) and not old @is_in_transaction
  }

  claim if succeeds { Folder.checkpoint returned _ }

  if @is_in_transaction { fail Refusal.in_transaction }
  @folder.checkpoint(@state)
}

pub fn Registry.get(self, id: Id) -> Record? {
  // R5: Outside a transaction, it's the committed record.
  claim if not @is_in_transaction { result == @state.records.get(id) }

  @working.record(@state, id)
}

// Every holder of the number, ascending. There can only be several inside a transaction.
pub fn Registry.find(self, number: Number) -> List<Id> {
  claim every id: Id { result.has(id) == has_number(@get(id), number) }
  claim is_ascending(result)

  @range(number, number).map(((_, id)) => id)
}

// Every index pair, by number and then by ID.
pub fn Registry.list(self) -> List<Pair> {
  claim every number: Number, id: Id { result.has((number, id)) == has_number(@get(id), number) }
  claim is_ascending(result)

  // Outside a transaction, no number is listed twice.
  claim if not @is_in_transaction {
    every j in 0..result.size {
      every i in 0..j { result[i].0 != result[j].0 }
    }
  }

  @working.pairs(@state, none)
}

// As `list`, for the numbers from `low` to `high`, both included.
pub fn Registry.range(self, low: Number, high: Number) -> List<Pair> {
  claim every number: Number, id: Id {
    result.has((number, id)) == (has_number(@get(id), number) and low <= number <= high)
  }

  claim is_ascending(result)

  @working.pairs(@state, NumberRange { low, high })
}

// Passes each entry to `visit`, by ascending ID, and returns how many there were.
pub fn Registry.dump<E>(self, visit: fn(Id, Record) fails E) -> Size {
  claim before call_visit(id, record, _) {
    @get(id) == record and every call_visit(earlier, _, _) returned _ { earlier < id }
  }

  claim if succeeds {
    every id: Id { @get(id) is none or call_visit(id) returned _ }
  }

  claim if succeeds { result == call_visit.calls.size }

  @visit_each(@working.ids(@state), visit)
}

// As `dump`, for the entries that have no number.
pub fn Registry.unassigned<E>(self, visit: fn(Id, Record) fails E) -> Size {
  claim before call_visit(id, record, _) {
    @get(id) == record
      and record.number is none
      and every call_visit(earlier, _, _) returned _ { earlier < id }
  }

  claim if succeeds {
    every id: Id { not @is_unassigned(id) or call_visit(id) returned _ }
  }

  claim if succeeds { result == call_visit.calls.size }

  @visit_each(@unassigned_ids(), visit)
}

// The entry exists, and has no number.
pub spec fn Registry.is_unassigned(self, id: Id) -> Bool {
  @get(id) is some(record) and record.number is none
}

// The IDs of the unassigned entries, ascending.
fn Registry.unassigned_ids(self) -> List<Id> {
  claim every id: Id { result.has(id) == @is_unassigned(id) }
  claim is_ascending(result)

  var ids = @working.ids(@state)
  ids.retain(id => @get(id)?.number is none)
  ids
}

fn Registry.visit_each<E>(self, ids: [Id], visit: fn(Id, Record) fails E) -> Size {
  proved require is_ascending(ids)

  for at, id in ids {
    invariant every call_visit(earlier, _, _) returned _ { at == ids.size or earlier < ids[at] }
    invariant every done in ids[..at] { call_visit(done) returned _ }

    call_visit(id, @get(id) else panic("each working ID has a record"), visit)
  }

  ids.size
}

// A claim can't name the calls of a parameter, so `visit_each` makes them through this.
fn call_visit<E>(id: Id, record: Record, visit: fn(Id, Record) fails E) { visit(id, record) }
