fn numbered(numbers: [Number?]) -> Map<Id, Record> {
  var records = Map<Id, Record>()
  for at, number in reverse numbers { records[at + 1] = Record { number, title: "x" } }
  records
}

test "pairs go by number, with hyphen before digits before letters, and then by ID" {
  expected: List<Pair> = [("A", 5), ("A-1", 4), ("A1", 2), ("AB", 1), ("AB", 6)]
  expect pairs_of(numbered(["AB", "A1", none, "A-1", "A", "AB"])) == expected
}

test "the conflict is the least number, with its two lowest holders" {
  pairs = pairs_of(numbered(["C", "C", "A", "B", "B", "B"]))
  expect least_conflict(pairs) == Conflict { number: "B", first: 4, second: 5 }
}

test "unassigned entries, leading zeros and a repeated pair make no conflict" {
  expect least_conflict([]) is none
  expect least_conflict(pairs_of(numbered([none, none, "B-1", "B-01"]))) is none
  expect least_conflict([("A", 1), ("A", 1)]) is none
}
