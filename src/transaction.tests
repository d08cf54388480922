import ./helpers { put }

fn committed_state() -> State {
  var state = State.empty()
  expect state.replay([put(2, "A"), put(4, "B"), put(6, "C")])
  state
}

fn transaction_of(changes: [Change]) -> Transaction {
  var transaction = Transaction.new()
  for change in changes { transaction.apply(change) }
  transaction
}

test "reads see the latest change to each ID, over the committed records" {
  state = committed_state()
  working = transaction_of([put(3, "Z"), put(2, none), Change { id: 4, record: none }, put(3, "D")])
  expected: List<Pair> = [("C", 6), ("D", 3)]
  expect working.pairs(state, none) == expected
  expect working.ids(state) == [2, 3, 6]
  expect working.record(state, 3)?.number == "D" and working.record(state, 6)?.number == "C"
  expect working.record(state, 4) is none
  expect working.changes.size == 3
}

test "a range has both its ends, and every holder of a duplicate" {
  state = committed_state()
  working = transaction_of([put(max_id, "B"), put(1, "B"), put(5, "B-"), put(3, "A")])
  expected: List<Pair> = [("B", 1), ("B", 4), ("B", max_id)]
  expect working.pairs(state, NumberRange { low: "B", high: "B" }) == expected
  expect working.pairs(state, NumberRange { low: "C", high: "A" }).is_empty()
}
