import ./helpers { put }

fn delete(id: Id) -> Change { Change { id, record: none } }

// Entries 1, 2 and so on hold these numbers.
fn restored(numbers: [Number?], seq: Seq = 7) -> State? {
  var records = Map<Id, Record>()
  for at, number in numbers { records[at + 1] = Record { number, title: "x" } }
  State.restore(records, seq)
}

fn with_a_and_b(seq: Seq = 7) -> State { restored(["A", "B"], seq) else panic("they're unique") }

fn changed_ids(verdict: Verdict) -> List<Id>? {
  if verdict is :accepted(net) { net.keys().sorted() } else { none }
}

test "restoring builds the index, and refuses a number that's held twice" {
  expect restored(["B", none, "A", none]) is some(state) and state.holders.values() == [3, 1]
  expect restored(["B", "A", "B"]) is none
}

test "numbers may be swapped, or taken from an entry that's deleted or unassigned" {
  expect changed_ids(with_a_and_b().check([put(1, "B"), put(2, "A")])) == [1, 2]
  expect changed_ids(with_a_and_b().check([put(3, "A"), each(delete(1), put(1, none))])) == [1, 3]
}

test "changes that come to nothing aren't net changes" {
  changes = [put(1, "B"), put(3, "C"), delete(2), put(1, "A"), delete(3), put(2, "B")]
  expect changed_ids(with_a_and_b().check(changes)) == []
}

test "an entry that wasn't changed counts among the lowest holders" {
  changes = [put(9, "C"), put(8, "C"), put(5, "B"), put(4, "B")]
  expect with_a_and_b().check(changes) == :refused(Conflict { number: "B", first: 2, second: 4 })
}

test "a commit saves its net changes, and then moves the records, the index and SEQ on" {
  var state = with_a_and_b(), saved = List<(Seq, List<Id>)>()
  changes = [put(1, "B"), put(2, "A"), put(3, "C"), delete(3)]
  expect state.commit(changes, (seq, net) => saved.push((seq, net.keys().sorted()))) == :done
  expect saved == [(8, [1, 2])]
  expect state.seq == 8 and state.holders.values() == [2, 1] and state.records[1].number == "B"
}

test "at the last SEQ, a duplicate comes before full, and a commit of nothing still succeeds" {
  var state = with_a_and_b(seq: max_seq)
  expect state.commit([put(3, "A")], (_, _) => panic("saved")) is :duplicate(_)
  expect state.commit([put(3, "C")], (_, _) => panic("saved")) == :full
  expect state.commit([put(1, "A")], (_, _) => panic("saved")) == :done
  expect state.seq == max_seq and state.records.size == 2
}

type NotSaved {}

test "a commit that can't be saved changes nothing" {
  var state = with_a_and_b()
  expect state.commit([delete(1)], (_, _) => fail NotSaved {}) fails NotSaved {}
  expect state.seq == 7 and state.records.size == 2
}

test "a replayed line has a change, deletes only what exists and leaves numbers unique" {
  var state = with_a_and_b()
  expect not state.replay([]) and not state.replay([delete(3)]) and not state.replay([put(3, "A")])
  expect state.replay([put(1, "A")]) and state.seq == 8
  expect state.replay([delete(1), put(2, "A")]) and state.holders.values() == [2]
}
