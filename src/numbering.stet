// The registry's operations on a block of numbers. They only see and change the working records.
part of registry

// An entry whose number has changed. `from` is none if it had no number.
pub data Move { id: Id, from: Number?, to: Number }

pub spec fn Registry.number_of(self, id: Id) -> Number? { @get(id)?.number }

// The place of the entry's number in the block, or -1 if it has none there.
pub spec fn Registry.place_in(self, block: Block, id: Id) -> Int {
  if @number_of(id) is some(number) { block.place(number) } else { -1 }
}

// No entry holds the number, unless it's one of `leaving`.
pub spec fn Registry.is_free(self, number: Number, leaving: [Id]) -> Bool {
  every id: Id {
    if has_number(@get(id), number) { leaving.has(id) }
  }
}

pub spec fn are_distinct<T: Exact + Equal>(items: [T]) -> Bool {
  every j in 0..items.size {
    every i in 0..j { items[i] != items[j] }
  }
}

// Each of these entries has a number in the block that no other entry holds.
pub spec fn Registry.shows_own_numbers(self, block: Block, ids: [Id]) -> Bool {
  every id in ids {
    @place_in(block, id) >= 0
      and every other: Id { other == id or @number_of(other) != @number_of(id) }
  }
}

// Even if these entries gave up their numbers, too few would be free in the block to give each one.
pub spec fn Registry.shows_no_room(self, block: Block, ids: [Id]) -> Bool {
  every numbers: List<Number> {
    if are_distinct(numbers)
        and every number in numbers { block.has(number) and @is_free(number, ids) } {
      numbers.size < ids.size
    }
  }
}

// Every free number of the block comes after those of these entries.
pub spec fn Registry.shows_none_free_before(self, block: Block, ids: [Id]) -> Bool {
  every free: Number {
    if block.has(free) and @is_free(free, []) {
      every id in ids { @place_in(block, id) < block.place(free) }
    }
  }
}

// `get` gives the same titles, and the same records but for these entries.
pub spec fn only_renumbers(now: Registry, was: Registry, ids: [Id]) -> Bool {
  every id: Id {
    if ids.has(id) { now.get(id)?.title == was.get(id)?.title } else { now.get(id) == was.get(id) }
  }
}

// R17: There's a move for just the entries whose number differs.
pub spec fn are_the_moves(moves: [Move], now: Registry, was: Registry) -> Bool {
  (every move in moves {
    move.from == was.number_of(move.id)
      and move.to == now.number_of(move.id)
      and move.from != move.to
  })
    and every id: Id {
      now.number_of(id) == was.number_of(id) or any move in moves { move.id == id }
    }
}

spec fn counts_up(numbers: [Number], block: Block) -> Bool {
  every j in 0..numbers.size {
    every i in 0..j { block.place(numbers[i]) < block.place(numbers[j]) }
  }
}

pub spec fn are_in_counting_order(moves: [Move], block: Block) -> Bool {
  every j in 0..moves.size {
    every i in 0..j { block.place(moves[i].to) < block.place(moves[j].to) }
  }
}

// As `list`, for the block's numbers, in counting order and then by ID.
pub fn Registry.block(self, block: Block) -> List<Pair> {
  claim every number: Number, id: Id {
    result.has((number, id)) == (has_number(@get(id), number) and block.has(number))
  }

  claim every j in 0..result.size {
    every i in 0..j {
      (block.place(result[i].0), result[i].1) < (block.place(result[j].0), result[j].1)
    }
  }

  (low, high) = block.bounds()
  var pairs = @range(low, high)
  pairs.retain(((number, _)) => block.place_of(number) is not none)
  prove is_ascending(pairs)

  // A longer run of digits counts later, and runs of one length are in order already.
  pairs.sort_by(((number, _)) => number.size)
  prove every a: Number, b: Number {
    if block.has(a) and block.has(b) {
      (block.place(a) < block.place(b)) == (a.size < b.size or (a.size == b.size and a < b))
    }
  } by {
    block.counts_by_size_then_text(a, b)
  }

  pairs
}

// The block's earliest free number. It isn't reserved.
pub fn Registry.next(self, block: Block) -> Number? {
  claim if result is some(number) { block.has(number) and @is_free(number, []) }

  // It never passes over a free number.
  claim every free: Number {
    if block.has(free) and @is_free(free, []) {
      result is some(number) and block.place(number) <= block.place(free)
    }
  }

  @free_numbers(block, 1, leaving: Set()).first()
}

// R15: The entries give up their numbers, and then each in turn takes the block's earliest free
// one. Returns the moves in counting order.
pub fn Registry.assign(edit self, block: Block, ids: [Id]) -> List<Move> {
  spec was = old self

  claim if not was.is_in_transaction {
    fails Refusal.no_transaction
  } else if not are_distinct(ids) {
    fails Refusal.repeated
  } else if any id in ids { was.get(id) is none } {
    fails Refusal.absent
  } else {
    succeeds or fails Refusal.no_room
  }

  // There's only no room if there's no way to give each of them a number.
  claim if fails Refusal.no_room { was.shows_no_room(block, ids) }

  claim if fails { identical(self, was) }
  claim if succeeds { @is_in_transaction and only_renumbers(self, was, ids) }
  claim if succeeds { @shows_own_numbers(block, ids) }
  claim if succeeds {
    are_the_moves(result, self, was) and are_in_counting_order(result, block)
  }

  // They take their numbers in the order listed, and no free number is left before any of them.
  claim if succeeds {
    every j in 0..ids.size {
      every i in 0..j { @place_in(block, ids[i]) < @place_in(block, ids[j]) }
    }
  }

  claim if succeeds { @shows_none_free_before(block, ids) }

  if not @is_in_transaction { fail Refusal.no_transaction }

  var listed = Set<Id>()
  for at, id in ids {
    invariant every other: Id { listed.has(other) == ids[..at].has(other) }
    invariant are_distinct(ids[..at])

    if listed.has(id) { fail Refusal.repeated }
    _ = listed.add(id)
  }

  if ids.any(id => @get(id) is none) { fail Refusal.absent }
  numbers = @free_numbers(block, ids.size, leaving: listed)
  prove every number: Number { @is_free(number, ids) == @is_free(number, listed.keys()) }
  if numbers.size < ids.size {
    prove every others: List<Number> {
      if are_distinct(others)
          and every number in others { block.has(number) and was.is_free(number, ids) } {
        others.size <= numbers.size
      }
    } by {
      pigeonhole(others, number => number, numbers)
    }

    fail Refusal.no_room
  }

  @renumber(ids, numbers)
}

// R18: As `assign`, for the entries that `unassigned` shows. Their numbers are one run, unless it
// has to step over a number that's held.
pub fn Registry.assign_unassigned(edit self, block: Block) -> List<Move> {
  spec was = old self
  spec ids = was.unassigned_ids()

  claim if not was.is_in_transaction {
    fails Refusal.no_transaction
  } else if ids.is_empty() {
    succeeds and result.is_empty()
  } else {
    succeeds or fails Refusal.no_room
  }

  // There's only no room if fewer numbers are free than entries are unassigned.
  claim if fails Refusal.no_room { was.shows_no_room(block, ids) }

  claim if fails { identical(self, was) }

  // No entry is left unassigned, one that had a number keeps it, and no title changes.
  claim if succeeds {
    every id: Id {
      not @is_unassigned(id)
        and (was.is_unassigned(id) or @get(id) == was.get(id))
        and @get(id)?.title == was.get(id)?.title
    }
  }

  claim if succeeds { @is_in_transaction and @shows_own_numbers(block, ids) }
  claim if succeeds {
    are_the_moves(result, self, was) and are_in_counting_order(result, block)
  }

  // They take their numbers by ascending ID, and no free number is left before any of them.
  claim if succeeds {
    every a: Id, b: Id {
      if was.is_unassigned(a) and was.is_unassigned(b) and a < b {
        @place_in(block, a) < @place_in(block, b)
      }
    }
  }

  claim if succeeds { @shows_none_free_before(block, ids) }

  @assign(block, @unassigned_ids())
}

// R16: The entries that `block` shows take the block's numbers from its first on, in that order.
// Returns the moves in counting order.
pub fn Registry.pack(edit self, block: Block) -> List<Move> {
  spec was = old self
  spec shown = was.block(block).map(((_, id)) => id)

  claim if not was.is_in_transaction {
    fails Refusal.no_transaction
  } else if shown.size > block.size {
    fails Refusal.no_room
  } else {
    succeeds
  }

  claim if fails { identical(self, was) }
  claim if succeeds { @is_in_transaction and only_renumbers(self, was, shown) }
  claim if succeeds { @shows_own_numbers(block, shown) }
  claim if succeeds {
    are_the_moves(result, self, was) and are_in_counting_order(result, block)
  }

  claim if succeeds {
    every at, id in shown { @place_in(block, id) == at }
  }

  // No free number is left before one that's held.
  claim if succeeds {
    every free: Number, id: Id {
      if block.has(free) and @is_free(free, []) { @place_in(block, id) < block.place(free) }
    }
  }

  if not @is_in_transaction { fail Refusal.no_transaction }

  ids = @block(block).map(((_, id)) => id)
  if ids.size > block.size { fail Refusal.no_room }
  prove every id: Id { ids.has(id) == (was.place_in(block, id) >= 0) }
  numbers = List.filled_by(ids.size, place => block.number_at(place))
  moves = @renumber(ids, numbers)
  prove every at, id in ids { @place_in(block, id) == at }
  prove every id: Id {
    if @place_in(block, id) >= 0 {
      @place_in(block, id) < ids.size and ids[@place_in(block, id)] == id
    }
  }

  prove every free: Number {
    if 0 <= block.place(free) < ids.size { has_number(@get(ids[block.place(free)]), free) }
  }

  moves
}

// The block's `count` earliest numbers that nobody but `leaving` holds, or all of them if there are
// fewer. Each number that it looks at is either held or returned, so the rest cost no time.
fn Registry.free_numbers(self, block: Block, count: Size, leaving: Set<Id>) -> List<Number> {
  claim result.size <= count
  claim every number in result { block.has(number) and @is_free(number, leaving.keys()) }
  claim counts_up(result, block)

  claim every number: Number {
    if block.has(number) and @is_free(number, leaving.keys()) and not result.has(number) {
      result.size == count and every found in result { block.place(found) < block.place(number) }
    }
  }

  var free = List<Number>()
  for place in 0..block.size {
    invariant every number in free {
      0 <= block.place(number) < place and @is_free(number, leaving.keys())
    }

    invariant counts_up(free, block)

    invariant every number: Number {
      if 0 <= block.place(number) < place and @is_free(number, leaving.keys()) { free.has(number) }
    }

    if free.size == count { break }
    number = block.number_at(place)
    if @find(number).all(holder => leaving.has(holder)) { free.push(number) }
  }

  free
}

// Gives each entry the number at the same position, and returns the moves in that order.
fn Registry.renumber(edit self, ids: [Id], numbers: [Number]) -> List<Move> {
  proved require @is_in_transaction and are_distinct(ids) and ids.size == numbers.size
  spec was = old self

  claim @is_in_transaction and only_renumbers(self, was, ids) and are_the_moves(result, self, was)
  claim every at, id in ids { @number_of(id) == numbers[at] }
  claim every block: Block {
    if counts_up(numbers, block) { are_in_counting_order(result, block) }
  }

  var moves = List<Move>()
  for at, id in ids {
    invariant @is_in_transaction and identical(@state, was.state)
    invariant only_renumbers(self, was, ids[..at]) and are_the_moves(moves, self, was)
    invariant every i in 0..at { @number_of(ids[i]) == numbers[i] }
    invariant every move in moves { numbers[..at].has(move.to) }
    invariant every block: Block {
      if counts_up(numbers, block) { are_in_counting_order(moves, block) }
    }

    record = @get(id) else panic("only working entries are renumbered")
    if record.number != numbers[at] {
      moves.push(Move { id, from: record.number, to: numbers[at] })
      @working.apply(Change { id, record: Record { ..record, number: numbers[at] } })
    }
  }

  moves
}
