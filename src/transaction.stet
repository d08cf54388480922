// A transaction's working records (R5). It holds only its own changes, and reads lay them over the
// committed state, so beginning or dropping one costs nothing however many entries there are.
import sorted { SortedMap }
import ./committed { State }
import ./entry { Change, Id, Number, Record, max_id }
import ./index { Pair }

pub type Transaction {
  pub readonly changes: List<Change> = [],               // The latest one to each ID.
  positions: Map<Id, Size> = Map(),                      // Where each ID is in `changes`.
  written_pairs: SortedMap<Pair, ()> = SortedMap.new(),  // The index pairs of `changes`.
}

// Both ends are included.
pub data NumberRange { low: Number, high: Number }

pub fn Transaction.new() -> Transaction { Transaction {} }

pub fn Transaction.apply(edit self, take change: Change) {
  id = change.id
  earlier = @positions.get(id)
  if earlier is some(at) and @changes[at].record?.number is some(number) {
    _ = @written_pairs.remove((number, id))
  }

  if change.record?.number is some(number) { _ = @written_pairs.put((number, id), ()) }
  if earlier is some(at) {
    @changes[at] = change
  } else {
    @positions[id] = @changes.size
    @changes.push(change)
  }
}

pub fn Transaction.record(self, state: State, id: Id) -> Record? {
  if @positions.get(id) is some(at) { @changes[at].record } else { state.records.get(id) }
}

// The IDs of the working records, ascending.
pub fn Transaction.ids(self, state: State) -> List<Id> {
  var ids = state.records.keys()
  ids.retain(id => not @positions.has(id))
  for change in @changes {
    if change.record is not none { ids.push(change.id) }
  }

  ids.sort()
  ids
}

// The working index pairs in order, which are all of them if there's no range.
pub fn Transaction.pairs(self, state: State, range: NumberRange?) -> List<Pair> {
  var kept = state.holders.iter(), written = @written_pairs.iter()
  if range is some(NumberRange { low, high }) {
    kept = kept.at_least(low).at_most(high)
    written = written.at_least((low, 1)).at_most((high, max_id))
  }

  var pairs = List<Pair>()
  for holder in copy kept {
    if not @positions.has(holder.value) { pairs.push((holder.key, holder.value)) }
  }

  for pair in copy written { pairs.push(pair.key) }
  pairs.sort()
  pairs
}
