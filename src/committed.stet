// The committed state, and the only ways to change it. Nothing here touches a file.
import sorted { SortedMap }
import ./entry { Change, Id, Number, Record, Seq, max_seq }
import ./index { Conflict, Pair, has_number }

pub type State {
  pub readonly records: Map<Id, Record>,
  pub readonly holders: SortedMap<Number, Id>,  // The index, in order of number.
  pub readonly seq: Seq,
}
  claim @holders.is_valid()
  // The index matches the records.
  claim every number: Number, id: Id {
    (@holders.get(number) == id) == has_number(@records.get(id), number)
  }
  // No two committed entries hold the same number.
  claim every number: Number, a: Id, b: Id {
    if has_number(@records.get(a), number) and has_number(@records.get(b), number) { a == b }
  }

// The new record, or none for a deletion, of each ID whose record changes.
pub type NetChanges = Map<Id, Record?>

// An acceptance gives the resulting records by how they differ from the committed ones, so that a
// check takes time for the changes alone.
pub type Verdict = accepted(NetChanges) | refused(Conflict)

// How a commit ends. `full` means that it needs a SEQ and there's none left.
pub type Outcome = done | duplicate(Conflict) | full

// The record of `id` after applying the changes in order.
pub spec fn applied(records: Map<Id, Record>, changes: [Change], id: Id) -> Record? {
  last = changes.last() else return records.get(id)
  if last.id == id { last.record } else { applied(records, changes[..changes.size - 1], id) }
}

// `id` holds the number after the changes.
pub spec fn holds(records: Map<Id, Record>, changes: [Change], id: Id, number: Number) -> Bool {
  has_number(applied(records, changes, id), number)
}

// No two IDs hold the same number after the changes.
pub spec fn leaves_unique(records: Map<Id, Record>, changes: [Change]) -> Bool {
  every number: Number, a: Id, b: Id {
    if holds(records, changes, a, number) and holds(records, changes, b, number) { a == b }
  }
}

pub spec fn changes_nothing(records: Map<Id, Record>, changes: [Change]) -> Bool {
  every id: Id { applied(records, changes, id) == records.get(id) }
}

// The conflict names the least number that's held twice after the changes, and its two lowest
// holders in ascending order.
pub spec fn is_least_conflict(
  records: Map<Id, Record>,
  changes: [Change],
  found: Conflict,
) -> Bool {
  found.first < found.second
    and holds(records, changes, found.first, found.number)
    and holds(records, changes, found.second, found.number)
    and (every id: Id {
      if holds(records, changes, id, found.number) { id == found.first or id >= found.second }
    })
    and every number: Number, a: Id, b: Id {
      if a != b and holds(records, changes, a, number) and holds(records, changes, b, number) {
        found.number <= number
      }
    }
}

// The record of `id` after the net changes.
pub spec fn resulting(records: Map<Id, Record>, net: NetChanges, id: Id) -> Record? {
  if net.get(id) is some(record) { record } else { records.get(id) }
}

// `net` has the final record of each ID that the changes leave different, and no other ID.
pub spec fn are_net_changes(records: Map<Id, Record>, changes: [Change], net: NetChanges) -> Bool {
  every id: Id {
    resulting(records, net, id) == applied(records, changes, id)
      and net.has(id) == (applied(records, changes, id) != records.get(id))
  }
}

// R11: There's a change, only existing entries are deleted, and numbers are left unique.
pub spec fn can_replay(records: Map<Id, Record>, changes: [Change]) -> Bool {
  changes.size > 0
    and (every change in changes { change.record is not none or records.has(change.id) })
    and leaves_unique(records, changes)
}

pub fn State.empty() -> State {
  claim result.records.is_empty() and result.seq == 0

  State { records: Map(), holders: SortedMap.new(), seq: 0 }
}

// Builds the index for saved records. Returns none if two of them hold the same number.
pub fn State.restore(take records: Map<Id, Record>, seq: Seq) -> State? {
  claim (result is not none) == leaves_unique(old records, [])
  claim if result is some(state) { identical(state.records, old records) and state.seq == seq }

  pairs = index.pairs_of(records)
  if index.least_conflict(pairs) is not none { return none }

  var holders = SortedMap<Number, Id>.new()
  for at, (number, id) in pairs {
    invariant holders.is_valid()
    invariant every held: Number, holder: Id {
      (holders.get(held) == holder) == pairs[..at].has((held, holder))
    }

    _ = holders.put(number, id)
  }

  State { records, holders, seq }
}

// The commit check. A later change to an ID replaces an earlier one.
pub fn State.check(self, changes: [Change]) -> Verdict {
  // P1: It accepts exactly when no two IDs end up with the same number.
  claim (result is :accepted(_)) == leaves_unique(@records, changes)

  // P1, R7: An acceptance gives the resulting records, by naming just the IDs whose record differs.
  claim if result is :accepted(net) { are_net_changes(@records, changes, net) }

  // P2: A refusal gives the least conflict.
  claim if result is :refused(conflict) { is_least_conflict(@records, changes, conflict) }

  net = net_changes(@records, changes)
  if index.least_conflict(@pairs_at_risk(net)) is some(conflict) { return :refused(conflict) }
  :accepted(net)
}

// The commit step. If the records would change, `save` first gets the new SEQ and the net changes,
// and they only become current if it succeeds.
pub fn State.commit<E>(edit self, changes: [Change], save: fn(Seq, NetChanges) fails E) -> Outcome {
  spec was = old self

  // P3: It refuses exactly when the check does, and with the same conflict.
  claim if succeeds {
    (result is :duplicate(_)) == not leaves_unique(was.records, changes)
  }

  claim if succeeds and result is :duplicate(conflict) {
    is_least_conflict(was.records, changes, conflict)
  }

  // P3: A refusal leaves the state unchanged, as does a failed save.
  claim if fails or result is not :done { identical(self, was) }

  // P3: Otherwise the records are those from applying the changes.
  claim if succeeds and result is :done {
    every id: Id { @records.get(id) == applied(was.records, changes, id) }
  }

  // P3: SEQ rises by one exactly when the records differ from before.
  claim if succeeds and result is :done {
    @seq == if changes_nothing(was.records, changes) { was.seq } else { was.seq + 1 }
  }

  // It's only full if it needs a SEQ past the limit. This claim and the next take that limit from
  // SPEC.md, and not from `max_seq`, so that a slip in the constant breaks the proof.
  claim if succeeds and result is :full {
    was.seq == 999_999_999_999_999_999 and not changes_nothing(was.records, changes)
  }

  // R7: It saves once if the records are to change, and otherwise not at all.
  claim call_save.calls.size
    == if leaves_unique(was.records, changes)
        and not changes_nothing(was.records, changes)
        and was.seq < 999_999_999_999_999_999 {
          1
        } else {
          0
        }

  // R7: What it saves is the next SEQ and the net changes.
  claim before call_save(seq, net, _) {
    seq == was.seq + 1 and are_net_changes(was.records, changes, net)
  }

  // It fails exactly when the save does.
  claim fails == (call_save failed _)

  match @check(changes) {
    :refused(conflict) => return :duplicate(conflict)
    :accepted(net) => if not net.is_empty() {
      if @seq == max_seq { return :full }
      call_save(@seq + 1, net, save)
      @advance(net)
    }
  }

  :done
}

// A claim can't name the calls of a parameter, so `commit` makes them through this.
fn call_save<E>(seq: Seq, net: NetChanges, save: fn(Seq, NetChanges) fails E) { save(seq, net) }

// Applies a line of the log, which takes the next SEQ even if it leaves the records as they were.
// Returns false if R11 rules the line out.
pub fn State.replay(edit self, changes: [Change]) -> Bool {
  require @seq < max_seq
  spec was = old self

  claim result == can_replay(was.records, changes)
  claim if result {
    @seq == was.seq + 1 and every id: Id { @records.get(id) == applied(was.records, changes, id) }
  } else {
    identical(self, was)
  }

  if changes.is_empty() { return false }
  if changes.any(change => change.record is none and not @records.has(change.id)) { return false }
  :accepted(net) = @check(changes) else return false
  @advance(net)
  true
}

// Makes accepted changes current, under the next SEQ.
fn State.advance(edit self, net: NetChanges) {
  require @seq < max_seq
  proved require every number: Number, a: Id, b: Id {
    if has_number(resulting(@records, net, a), number)
        and has_number(resulting(@records, net, b), number) {
      a == b
    }
  }

  claim every id: Id { @records.get(id) == resulting(old @records, net, id) }
  claim @seq == old @seq + 1

  spec before = @records

  // Every old number is freed before any is given out, since two entries may be swapping theirs.
  for id, _ in net {
    invariant @holders.is_valid()
    invariant every number: Number, holder: Id {
      (@holders.get(number) == holder)
        == (has_number(before.get(holder), number) and (not net.has(holder) or _rest.has(holder)))
    }

    if @records.get(id)?.number is some(number) { _ = @holders.remove(number) }
  }

  for id, change in net {
    invariant @holders.is_valid()
    invariant every other: Id {
      @records.get(other)
        == if _rest.has(other) { before.get(other) } else { resulting(before, net, other) }
    }

    invariant every number: Number, holder: Id {
      (@holders.get(number) == holder)
        == (has_number(resulting(before, net, holder), number) and not _rest.has(holder))
    }

    if change is some(record) {
      if record.number is some(number) { _ = @holders.put(number, id) }
      @records[id] = record
    } else {
      _ = @records.swap_remove(id)
    }
  }

  @seq += 1
}

fn net_changes(records: Map<Id, Record>, changes: [Change]) -> NetChanges {
  claim are_net_changes(records, changes, result)

  var net = NetChanges()
  for at, change in changes {
    invariant every id: Id {
      resulting(records, net, id) == applied(records, changes[..at], id)
    }

    invariant every id: Id {
      net.has(id) == (resulting(records, net, id) != records.get(id))
    }

    if change.record == records.get(change.id) {
      _ = net.swap_remove(change.id)
    } else {
      net[change.id] = change.record
    }
  }

  net
}

// Returns, sorted, the resulting pairs of each number that the changes give out. The committed
// numbers are unique, so no other number can end up with two holders.
fn State.pairs_at_risk(self, net: NetChanges) -> List<Pair> {
  claim every j in 0..result.size {
    every i in 0..j { result[i] <= result[j] }
  }

  claim every pair in result { has_number(resulting(@records, net, pair.1), pair.0) }
  claim every number: Number, a: Id, b: Id {
    if a != b
        and has_number(resulting(@records, net, a), number)
        and has_number(resulting(@records, net, b), number) {
      result.has((number, a))
    }
  }

  var pairs = List<Pair>()
  for id, record in net {
    invariant every pair in pairs { has_number(resulting(@records, net, pair.1), pair.0) }
    invariant every number: Number, done: Id {
      if net.has(done)
          and not _rest.has(done)
          and has_number(resulting(@records, net, done), number) {
        pairs.has((number, done))
          and (if @holders.get(number) is some(holder) {
            net.has(holder) or pairs.has((number, holder))
          })
      }
    }

    number = record?.number else continue
    pairs.push((number, id))
    if @holders.get(number) is some(holder) and not net.has(holder) { pairs.push((number, holder)) }
  }

  pairs.sort()
  pairs
}
