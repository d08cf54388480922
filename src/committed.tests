fn put(id: Id, number: Number?) -> Change { Change { id, record: Record { number, title: "x" } } }

fn delete(id: Id) -> Change { Change { id, record: none } }

// Entries 1, 2 and so on hold these numbers.
fn restored(numbers: [Number?], seq: Seq = 7) -> State? {
  var records = Map<Id, Record>()
  for at, number in numbers { records[at + 1] = Record { number, title: "x" } }
  State.restore(records, seq)
}

fn with_a_and_b(seq: Seq = 7) -> State { restored(["A", "B"], seq) else panic("they're unique") }

fn changed_ids(verdict: Verdict) -> List<Id>? {
  if verdict is :accepted(net) { net.keys().sorted() } else { none }
}

test "restoring builds the index, and refuses a number that's held twice" {
  expect restored(["B", none, "A", none]) is some(state) and state.holders.values() == [3, 1]
  expect restored(["B", "A", "B"]) is none
}

test "numbers may be swapped, or taken from an entry that's deleted or unassigned" {
  expect changed_ids(with_a_and_b().check([put(1, "B"), put(2, "A")])) == [1, 2]
  expect changed_ids(with_a_and_b().check([put(3, "A"), each(delete(1), put(1, none))])) == [1, 3]
}

test "changes that come to nothing aren't net changes" {
  changes = [put(1, "B"), put(3, "C"), delete(2), put(1, "A"), delete(3), put(2, "B")]
  expect changed_ids(with_a_and_b().check(changes)) == []
}

test "an entry that wasn't changed counts among the lowest holders" {
  changes = [put(9, "C"), put(8, "C"), put(5, "B"), put(4, "B")]
  expect with_a_and_b().check(changes) == :refused(Conflict { number: "B", first: 2, second: 4 })
}
