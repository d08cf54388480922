// A block of project numbers, in counting order (R14). It's kept as its two ends, so its size costs
// nothing.
part proofs/block

import ./entry { Number }

// What a number's final run of digits can be worth.
type Value = Int where 0 <= it <= 9_999_999_999_999_999

pub type Block {
  prefix: Text,  // What precedes FIRST's final run of digits.
  width: Size,   // The length of that run.
  start: Value,  // Its value.
  pub readonly size: Size,
}
  claim @size >= 1 and @start + @size <= 10_000_000_000_000_000

const digits = ascii_set("0123456789")

// R14: What counting from `first` gives after some steps, if `first` ends in a digit.
pub spec fn counted(first: [u8], steps: Int) -> [u8] {
  at = (first.find_last_where(byte => byte is not '0'..='9') else -1) + 1
  first[..at] + zero_padded(value_of_digits(first[at..], 10) + steps, first.size - at)
}

// The number is the block's, and `place` steps from FIRST.
pub spec fn Block.has_at(self, number: Number, place: Int) -> Bool {
  0 <= place < @size and number.bytes == @prefix.bytes + zero_padded(@start + place, @width)
}

// The number's place, or -1 if it's outside the block.
pub spec fn Block.place(self, number: Number) -> Int {
  opaque

  claim result >= -1
  claim result == -1 or @has_at(number, result)
  claim every place: Int {
    if @has_at(number, place) { result == place }
  } by {
    number_reads_back(@start + place, @width)
  }

  if number.size < @prefix.size { return -1 }
  place = value_of_digits(number.bytes[@prefix.size..], 10) - @start
  if @has_at(number, place) { place } else { -1 }
}

pub spec fn Block.has(self, number: Number) -> Bool { @place(number) >= 0 }

// Counting makes a number longer, or else later in the order of R4.
pub proof fn Block.counts_by_size_then_text(self, a: Number, b: Number) {
  require @has(a), @has(b)
  claim (@place(a) < @place(b)) == (a.size < b.size or (a.size == b.size and a < b))

  if @place(a) < @place(b) {
    counting_ascends(@prefix, @width, @start + @place(a), @start + @place(b))
  }

  if @place(b) < @place(a) {
    counting_ascends(@prefix, @width, @start + @place(b), @start + @place(a))
  }
}

// Returns none if `first` doesn't end in a digit, or counting from it never reaches `last` exactly.
pub fn Block.between(first: Number, last: Number) -> Block? {
  claim if result is none and first[first.size - 1].is_digit() {
    every steps: Size { last.bytes != counted(first, steps) }
  }

  claim if result is some(block) {
    first[first.size - 1].is_digit()
      and block.has_at(first, 0)
      and block.has_at(last, block.size - 1)
  }

  claim if result is some(block) {
    every number: Number, place: Int {
      block.has_at(number, place)
        == (0 <= place < block.size and number.bytes == counted(first, place))
    }
  }

  prefix = first.trim_end_chars(digits)
  width = first.size - prefix.size
  spec run = first.bytes[prefix.size..]
  proof if width > 0 { run_is_padded_value(run) }
  proof run_fits(run)

  start = try value_of(first, prefix, width)
  end = try value_of(last, prefix, width)
  if end < start { return none }
  Block { prefix, width, start, size: end - start + 1 }
}

// The value that `number` spells as `prefix` and then digits that are padded to `width`.
fn value_of(number: Number, prefix: Str, width: Size) -> Value? {
  claim every value: Int {
    (result == value) == (value >= 0 and number.bytes == prefix.bytes + zero_padded(value, width))
  }

  prove every value: Int {
    if value >= 0 and number.bytes == prefix.bytes + zero_padded(value, width) {
      number.strip_prefix(prefix) is some(run) and run.parse_digits(10) == value
    }
  }

  run = try number.strip_prefix(prefix)
  value = try run.parse_digits(10)
  if run == value.zero_pad(width) { value } else { none }
}

// The number that counting reaches in `place` steps from FIRST.
pub fn Block.number_at(self, place: Int) -> Number {
  require 0 <= place < @size
  claim every number: Number { (@place(number) == place) == (number == result) }
  claim @place(result) == place

  @prefix + (@start + place).zero_pad(@width)
}

// How many steps from FIRST the number is, or none if it's outside the block.
pub fn Block.place_of(self, number: Number) -> Size? {
  claim (result else -1) == @place(number)

  place = (try value_of(number, @prefix, @width)) - @start
  if 0 <= place < @size { place } else { none }
}

// Two numbers that have all of the block's between them in the order of R4, among others.
pub fn Block.bounds(self) -> (Number, Number) {
  claim every number: Number {
    if @has(number) { result.0 <= number <= result.1 }
  }

  (first, last) = (@number_at(0), @number_at(@size - 1))
  prove every number: Number, place: Int {
    if @has_at(number, place) {
      first.size <= number.size <= last.size
        and (first.size != last.size or first <= number <= last)
    }
  } by {
    if place > 0 { counting_ascends(@prefix, @width, @start, @start + place) }
    if place < @size - 1 {
      counting_ascends(@prefix, @width, @start + place, @start + @size - 1)
    }
  }

  if first.size == last.size { return (first, last) }

  // The two orders differ once the run grows: 10 comes before 8, and 99 after 100.
  nines = "9".repeat(last.size - @prefix.size)
  prove every number: Number, place: Int {
    if @has_at(number, place) {
      not number.bytes.less(@prefix.bytes + ['0'])
        and not (@prefix.bytes + nines.bytes).less(number.bytes)
    }
  } by {
    number_reads_back(@start + place, @width)
    nines_are_greatest(@prefix, zero_padded(@start + place, @width), nines)
  }

  (@prefix + "0", @prefix + nines)
}
