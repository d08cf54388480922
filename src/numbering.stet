// The registry's operations on a block of numbers. They only see and change the working records.
part of registry

// As `list`, for the block's numbers, in counting order and then by ID.
pub fn Registry.block(self, block: Block) -> List<Pair> {
  (low, high) = block.bounds()
  var pairs = @range(low, high)
  pairs.retain(((number, _)) => block.place_of(number) is not none)

  // A longer run of digits counts later, and runs of one length are in order already.
  pairs.sort_by(((number, _)) => number.size)
  pairs
}

// The block's earliest free number. It isn't reserved.
pub fn Registry.next(self, block: Block) -> Number? {
  for place in 0..block.size {
    number = block.number_at(place)
    if @find(number).is_empty() { return number }
  }

  none
}
