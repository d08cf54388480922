// The library that a registrar's application calls: entries with unique project numbers, kept in a
// folder. Only one process may use a folder at once.
import ./committed { State }
import ./entry { Change, Id, Number, Record, Seq }
import ./folder { Folder, Opened }
import ./index { Conflict, Pair, has_number, is_ascending }
import ./transaction { NumberRange, Transaction }

// Why an operation was refused. Only `duplicate` changes anything: it ends the transaction (R8).
pub type Refusal = no_transaction | in_transaction | absent | duplicate(Conflict) | full

pub unique type Registry {
  folder: Folder,
  state: State,
  // It's empty outside a transaction, so that reads through it see the committed records.
  working: Transaction = Transaction.new(),
  pub readonly is_in_transaction: Bool = false,
  pub readonly torn_bytes: Size,  // How many bytes of a torn write were dropped on opening.
}
  claim @is_in_transaction or @working.changes.is_empty()

// Opens the folder, and creates it if it's absent.
pub fn Registry.open(path: Path) -> Registry {
  Opened { folder: files, state, torn_bytes } = take folder.open(path)
  Registry { folder: files, state, torn_bytes }
}

pub fn Registry.begin(edit self) {
  if @is_in_transaction { fail Refusal.in_transaction }
  @is_in_transaction = true
}

// Inserts or wholly replaces an entry. Its number may be another's until the commit.
pub fn Registry.put(edit self, id: Id, take record: Record) {
  if not @is_in_transaction { fail Refusal.no_transaction }
  @working.apply(Change { id, record })
}

pub fn Registry.delete(edit self, id: Id) {
  if not @is_in_transaction { fail Refusal.no_transaction }
  if @get(id) is none { fail Refusal.absent }
  @working.apply(Change { id, record: none })
}

// Returns the SEQ, once the changes are on storage. After an IoFailure, from this or from a
// checkpoint, every later write fails too, until the folder is opened again.
pub fn Registry.commit(edit self) -> Seq {
  if not @is_in_transaction { fail Refusal.no_transaction }
  outcome = @state.commit(@working.changes, (seq, net) => @folder.append(seq, net))
  if outcome is not :full { @end_transaction() }

  match outcome {
    :done => @state.seq
    :duplicate(conflict) => fail Refusal.duplicate(conflict)
    :full => fail Refusal.full
  }
}

pub fn Registry.abort(edit self) {
  if not @is_in_transaction { fail Refusal.no_transaction }
  @end_transaction()
}

fn Registry.end_transaction(edit self) {
  @working = Transaction.new()
  @is_in_transaction = false
}

pub fn Registry.checkpoint(edit self) {
  if @is_in_transaction { fail Refusal.in_transaction }
  @folder.checkpoint(@state)
}

pub fn Registry.get(self, id: Id) -> Record? {
  // R5: Outside a transaction, it's the committed record.
  claim if not @is_in_transaction { result == @state.records.get(id) }

  @working.record(@state, id)
}

// Every holder of the number, ascending. There can only be several inside a transaction.
pub fn Registry.find(self, number: Number) -> List<Id> {
  claim every id: Id { result.has(id) == has_number(@get(id), number) }
  claim every j in 0..result.size {
    every i in 0..j { result[i] < result[j] }
  }

  @range(number, number).map(((_, id)) => id)
}

// Every index pair, by number and then by ID.
pub fn Registry.list(self) -> List<Pair> {
  claim every number: Number, id: Id { result.has((number, id)) == has_number(@get(id), number) }
  claim is_ascending(result)

  // Outside a transaction, no number is listed twice.
  claim if not @is_in_transaction {
    every j in 0..result.size {
      every i in 0..j { result[i].0 != result[j].0 }
    }
  }

  @working.pairs(@state, none)
}

// As `list`, for the numbers from `low` to `high`, both included.
pub fn Registry.range(self, low: Number, high: Number) -> List<Pair> {
  claim every number: Number, id: Id {
    result.has((number, id)) == (has_number(@get(id), number) and low <= number <= high)
  }

  claim is_ascending(result)

  @working.pairs(@state, NumberRange { low, high })
}

// Passes each entry to `visit`, by ascending ID, and returns how many there were.
pub fn Registry.dump<E>(self, visit: fn(Id, Record) fails E) -> Size {
  claim before call_visit(id, record, _) {
    @get(id) == record and every call_visit(earlier, _, _) returned _ { earlier < id }
  }

  claim if succeeds {
    every id: Id { @get(id) is none or call_visit(id) returned _ }
  }

  claim if succeeds { result == call_visit.calls.size }

  ids = @working.ids(@state)
  for at, id in ids {
    invariant call_visit.calls.size == at
    invariant every call_visit(earlier, _, _) returned _ { at == ids.size or earlier < ids[at] }
    invariant every done in ids[..at] { call_visit(done) returned _ }

    call_visit(id, @get(id) else panic("each working ID has a record"), visit)
  }

  ids.size
}

// A claim can't name the calls of a parameter, so `dump` makes them through this.
fn call_visit<E>(id: Id, record: Record, visit: fn(Id, Record) fails E) { visit(id, record) }
