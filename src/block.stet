// A block of project numbers, in counting order (R14). It's kept as its two ends, so its size costs
// nothing.
import ./entry { Number }

// What a number's final run of digits can be worth.
type Value = Int where 0 <= it <= 9_999_999_999_999_999

pub type Block {
  prefix: Text,  // What precedes FIRST's final run of digits.
  width: Size,   // The length of that run.
  start: Value,  // Its value.
  pub readonly size: Size,
}

const digits = ascii_set("0123456789")

// Returns none if `first` doesn't end in a digit, or counting from it never reaches `last` exactly.
pub fn Block.between(first: Number, last: Number) -> Block? {
  prefix = first.trim_end_chars(digits)
  width = first.size - prefix.size
  start = try value_of(first, prefix, width)
  end = try value_of(last, prefix, width)
  if end < start { return none }
  Block { prefix, width, start, size: end - start + 1 }
}

// The value that `number` spells as `prefix` and then digits that are padded to `width`.
fn value_of(number: Number, prefix: Str, width: Size) -> Value? {
  run = try number.strip_prefix(prefix)
  value = try run.parse_digits(10)
  if run == value.zero_pad(width) { value } else { none }
}

// The number that counting reaches in `place` steps from FIRST.
pub fn Block.number_at(self, place: Int) -> Number {
  require 0 <= place < @size

  @prefix + (@start + place).zero_pad(@width)
}

// How many steps from FIRST the number is, or none if it's outside the block.
pub fn Block.place_of(self, number: Number) -> Size? {
  place = (try value_of(number, @prefix, @width)) - @start
  if 0 <= place < @size { place } else { none }
}

// Two numbers that have all of the block's between them in the order of R4, among others.
pub fn Block.bounds(self) -> (Number, Number) {
  (first, last) = (@number_at(0), @number_at(@size - 1))
  if first.size == last.size { return (first, last) }

  // The two orders differ once the run grows: 10 comes before 8, and 99 after 100.
  (@prefix + "0", @prefix + "9".repeat(last.size - @prefix.size))
}
