fn block_of(first: Number, last: Number) -> Block {
  Block.between(first, last) else panic("it's a good block")
}

fn numbers_of(first: Number, last: Number) -> List<Number> {
  block = block_of(first, last)
  List.filled_by(block.size, place => block.number_at(place))
}

test "counting adds one to the final run of digits, padded to its length" {
  expect numbers_of("BIO-08", "BIO-11") == ["BIO-08", "BIO-09", "BIO-10", "BIO-11"]
  expect numbers_of("A1-99", "A1-101") == ["A1-99", "A1-100", "A1-101"]
  expect numbers_of("000", "002") == ["000", "001", "002"]
  expect numbers_of("9", "10") == ["9", "10"]
  expect numbers_of("B7", "B7") == ["B7"]
}

test "a block is bad if FIRST doesn't end in a digit, or counting never reaches LAST" {
  ends: (Number, Number) = each(
    ("A", "A"),
    ("A", "A1"),
    ("1-", "1-2"),
    ("A1", "A"),
    ("A2", "A1"),
    ("A1", "B9"),
    ("A1", "AA9"),
    ("A1", "A-2"),
    ("A1", "A9A"),
    ("A1", "A09"),
    ("A01", "A9"),
    ("A01", "A010"),
    ("1-1", "2-1"),
  )

  expect Block.between(ends.0, ends.1) is none
}

test "only the spellings that counting gives are in a block" {
  block = block_of("BIO-08", "BIO-100")
  expect block.place_of("BIO-08") == 0 and block.place_of("BIO-100") == 92
  outside: Number = each("BIO-8", "BIO-009", "BIO-09A", "BIO-07", "BIO-101", "BIO-", "BIO--9", "09")
  expect block.place_of(outside) is none
}

test "a block can span sixteen digits" {
  block = block_of("0", "9999999999999999")
  expect block.size == 10_000_000_000_000_000
  expect block.number_at(block.size - 1) == "9999999999999999"
  expect block.place_of("9999999999999999") == block.size - 1
}

test "each of a block's numbers is at its place, and within the bounds" {
  first: Number = each("A0", "A8", "A00", "A08", "A95", "A007")
  block = block_of(first, each("A100", "A999", "A1002"))
  (low, high) = block.bounds()
  for place in 0..block.size {
    number = block.number_at(place)
    expect block.place_of(number) == place and low <= number <= high
  }
}
