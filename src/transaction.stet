// A transaction's working records (R5). It holds only its own changes, and reads lay them over the
// committed state, so beginning or dropping one costs nothing however many entries there are.
import sorted { Entry, SortedMap }
import ./committed { State, applied }
import ./entry { Change, Id, Number, Record, max_id }
import ./index { Pair, has_number, is_ascending }

pub type Transaction {
  pub readonly changes: List<Change> = [],               // The latest one to each ID.
  positions: Map<Id, Size> = Map(),                      // Where each ID is in `changes`.
  written_pairs: SortedMap<Pair, ()> = SortedMap.new(),  // The index pairs of `changes`.
}
  claim every id, at in @positions { at < @changes.size and @changes[at].id == id }
  claim every at, change in @changes { @positions.get(change.id) == at }
  claim @written_pairs.is_valid()
  claim every number: Number, id: Id {
    @written_pairs.has((number, id))
      == (@positions.get(id) is some(at) and has_number(@changes[at].record, number))
  }

// Both ends are included.
pub data NumberRange { low: Number, high: Number }

// Every number is in range if there's no range.
pub spec fn is_in_range(number: Number, range: NumberRange?) -> Bool {
  if range is some(NumberRange { low, high }) { low <= number <= high }
}

pub fn Transaction.new() -> Transaction {
  claim result.changes.is_empty()

  Transaction {}
}

pub fn Transaction.apply(edit self, take change: Change) {
  // That ID gets the new record, and every other keeps the one that it had.
  claim every state: State, other: Id {
    @record(state, other)
      == if other == old change.id { old change.record } else { (old self).record(state, other) }
  }

  id = change.id
  earlier = @positions.get(id)
  if earlier is some(at) and @changes[at].record?.number is some(number) {
    _ = @written_pairs.remove((number, id))
  }

  if change.record?.number is some(number) { _ = @written_pairs.put((number, id), ()) }
  if earlier is some(at) {
    @changes[at] = change
  } else {
    @positions[id] = @changes.size
    @changes.push(change)
  }
}

pub fn Transaction.record(self, state: State, id: Id) -> Record? {
  // A read shows the record that a commit of `changes` would check.
  claim result == applied(state.records, @changes, id)

  proof only_change_is_applied(state.records, @changes, id, @positions.get(id))
  if @positions.get(id) is some(at) { @changes[at].record } else { state.records.get(id) }
}

// An ID that's changed only at `position`, or nowhere, ends up with that change or its old record.
proof fn only_change_is_applied(
  records: Map<Id, Record>,
  changes: [Change],
  id: Id,
  position: Size?,
) {
  require if position is some(at) { at < changes.size and changes[at].id == id }
  require every at, change in changes { change.id != id or position == at }
  claim applied(records, changes, id)
    == if position is some(at) { changes[at].record } else { records.get(id) }

  if changes.last() is some(last) and last.id != id {
    only_change_is_applied(records, changes[..changes.size - 1], id, position)
  }
}

// The IDs of the working records, ascending.
pub fn Transaction.ids(self, state: State) -> List<Id> {
  claim is_ascending(result)
  claim every id: Id { result.has(id) == (@record(state, id) is not none) }

  var ids = state.records.keys()
  ids.retain(id => not @positions.has(id))
  for at, change in @changes {
    invariant every id: Id {
      ids.has(id)
        == (@record(state, id) is not none
          and (if @positions.get(id) is some(position) { position < at }))
    }

    invariant every j in 0..ids.size {
      every i in 0..j { ids[i] != ids[j] }
    }

    if change.record is not none { ids.push(change.id) }
  }

  ids.sort()
  ids
}

// The working index pairs in order, which are all of them if there's no range.
pub fn Transaction.pairs(self, state: State, range: NumberRange?) -> List<Pair> {
  claim is_ascending(result)
  claim every number: Number, id: Id {
    result.has((number, id))
      == (has_number(@record(state, id), number) and is_in_range(number, range))
  }

  var pairs = @kept_pairs(state, range) + @new_pairs(range)
  pairs.sort()
  pairs
}

// The committed pairs of the IDs that the transaction hasn't changed.
fn Transaction.kept_pairs(self, state: State, range: NumberRange?) -> List<Pair> {
  claim is_ascending(result)
  claim every number: Number, id: Id {
    result.has((number, id))
      == (state.holders.get(number) == id and not @positions.has(id) and is_in_range(number, range))
  }

  var holders = state.holders.iter()
  if range is some(NumberRange { low, high }) { holders = holders.at_least(low).at_most(high) }

  spec all = holders.entries()
  prove sorted.is_ascending(all)
  prove every holder in all {
    state.holders.get(holder.key) == holder.value and is_in_range(holder.key, range)
  }

  prove every number: Number, id: Id {
    if state.holders.get(number) == id and is_in_range(number, range) {
      all.has(Entry { key: number, value: id })
    }
  }

  var pairs = List<Pair>()
  spec var done = 0
  for holder in copy holders {
    invariant 0 <= done <= all.size and _rest.entries() == all[done..]
    invariant is_ascending(pairs)
    invariant every pair in pairs { done == all.size or pair.0 < all[done].key }
    invariant every number: Number, id: Id {
      pairs.has((number, id))
        == (all[..done].has(Entry { key: number, value: id }) and not @positions.has(id))
    }

    if not @positions.has(holder.value) { pairs.push((holder.key, holder.value)) }
    spec done += 1
  }

  pairs
}

// The pairs of the records that the transaction has written.
fn Transaction.new_pairs(self, range: NumberRange?) -> List<Pair> {
  claim is_ascending(result)
  claim every pair: Pair {
    result.has(pair) == (@written_pairs.has(pair) and is_in_range(pair.0, range))
  }

  var written = @written_pairs.iter()
  if range is some(NumberRange { low, high }) {
    written = written.at_least((low, 1)).at_most((high, max_id))
  }

  spec all = written.entries()
  prove sorted.is_ascending(all)
  prove every item in all {
    @written_pairs.has(item.key) and is_in_range(item.key.0, range)
  }

  prove every pair: Pair {
    if @written_pairs.has(pair) and is_in_range(pair.0, range) {
      any item in all { item.key == pair }
    }
  }

  written.map((pair, _) => pair)
}
