// The registry's operations on a block of numbers. They only see and change the working records.
part of registry

// An entry whose number has changed. `from` is none if it had no number.
pub data Move { id: Id, from: Number?, to: Number }

// As `list`, for the block's numbers, in counting order and then by ID.
pub fn Registry.block(self, block: Block) -> List<Pair> {
  (low, high) = block.bounds()
  var pairs = @range(low, high)
  pairs.retain(((number, _)) => block.place_of(number) is not none)

  // A longer run of digits counts later, and runs of one length are in order already.
  pairs.sort_by(((number, _)) => number.size)
  pairs
}

// The block's earliest free number. It isn't reserved.
pub fn Registry.next(self, block: Block) -> Number? {
  @free_numbers(block, 1, leaving: Set()).first()
}

// R15: The entries give up their numbers, and then each in turn takes the block's earliest free
// one. Returns the moves in counting order.
pub fn Registry.assign(edit self, block: Block, ids: [Id]) -> List<Move> {
  if not @is_in_transaction { fail Refusal.no_transaction }

  var listed = Set<Id>()
  for id in ids {
    if listed.has(id) { fail Refusal.repeated }
    _ = listed.add(id)
  }

  if ids.any(id => @get(id) is none) { fail Refusal.absent }
  numbers = @free_numbers(block, ids.size, leaving: listed)
  if numbers.size < ids.size { fail Refusal.no_room }
  @renumber(ids, numbers)
}

// R16: The entries that `block` shows take the block's numbers from its first on, in that order.
// Returns the moves in counting order.
pub fn Registry.pack(edit self, block: Block) -> List<Move> {
  if not @is_in_transaction { fail Refusal.no_transaction }

  ids = @block(block).map(((_, id)) => id)
  if ids.size > block.size { fail Refusal.no_room }
  @renumber(ids, List.filled_by(ids.size, place => block.number_at(place)))
}

// The block's `count` earliest numbers that nobody but `leaving` holds, or all of them if there are
// fewer. Each number that it looks at is either held or returned, so the rest cost no time.
fn Registry.free_numbers(self, block: Block, count: Size, leaving: Set<Id>) -> List<Number> {
  var free = List<Number>()
  for place in 0..block.size {
    if free.size == count { break }
    number = block.number_at(place)
    if @find(number).all(holder => leaving.has(holder)) { free.push(number) }
  }

  free
}

// Gives each entry the number at the same position, and returns the moves in that order.
fn Registry.renumber(edit self, ids: [Id], numbers: [Number]) -> List<Move> {
  var moves = List<Move>()
  for at, id in ids {
    record = @get(id) else panic("only working entries are renumbered")
    if record.number != numbers[at] {
      moves.push(Move { id, from: record.number, to: numbers[at] })
      @working.apply(Change { id, record: Record { ..record, number: numbers[at] } })
    }
  }

  moves
}
