// Index pairs: building them from records, and finding a number that's held twice.
import ./entry { Id, Number, Record }

// A number and an ID that holds it. Tuples compare part by part, so `<` is the order of R4.
pub type Pair = (Number, Id)

// A number that's held twice or more, with its two lowest holders.
pub data Conflict { number: Number, first: Id, second: Id }

pub spec fn has_number(record: Record?, number: Number) -> Bool {
  record is some(found) and found.number == number
}

// Each item is less than every later one, so none is there twice.
pub spec fn is_ascending<T: Exact + Ordered>(items: [T]) -> Bool {
  every j in 0..items.size {
    every i in 0..j { items[i] < items[j] }
  }
}

// The index builder.
pub fn pairs_of(records: Map<Id, Record>) -> List<Pair> {
  // P4: The pairs are in order, and each is there once.
  claim is_ascending(result)

  // P4: A pair is there exactly when the record of that ID has that number.
  claim every number: Number, id: Id {
    result.has((number, id)) == has_number(records.get(id), number)
  }

  var pairs = List<Pair>()
  for id, record in records {
    invariant every number: Number, other: Id {
      pairs.has((number, other))
        == (has_number(records.get(other), number) and not _rest.has(other))
    }

    invariant every j in 0..pairs.size {
      every i in 0..j { pairs[i] != pairs[j] }
    }

    if record.number is some(number) { pairs.push((number, id)) }
  }

  pairs.sort()
  pairs
}

// Returns the least conflict among sorted pairs. A pair that's repeated doesn't count as one.
pub fn least_conflict(pairs: [Pair]) -> Conflict? {
  proved require every j in 0..pairs.size {
    every i in 0..j { pairs[i] <= pairs[j] }
  }

  claim if result is none {
    every a in pairs {
      every b in pairs { a.0 != b.0 or a.1 == b.1 }
    }
  }

  claim if result is some(Conflict { number, first, second }) {
    first < second and pairs.has((number, first)) and pairs.has((number, second))
  }

  claim if result is some(conflict) {
    every a in pairs {
      every b in pairs { a.0 != b.0 or a.1 == b.1 or conflict.number <= a.0 }
    }
  }

  claim if result is some(Conflict { number, first, second }) {
    every pair in pairs { pair.0 != number or pair.1 == first or pair.1 >= second }
  }

  for at in 1..pairs.size {
    invariant every j in 0..min(at, pairs.size) {
      every i in 0..j { pairs[i].0 != pairs[j].0 or pairs[i].1 == pairs[j].1 }
    }

    (number, first) = pairs[at - 1]
    (next_number, second) = pairs[at]
    if number == next_number and first != second { return Conflict { number, first, second } }
  }

  none
}
