// How zero-padded digits relate to their values, for the claims on a Block.
part of block

spec fn is_digits(run: [u8]) -> Bool {
  every byte in run { '0' <= byte <= '9' }
}

// Runs of one length compare as their values do.
proof fn runs_sort_by_value(a: [u8], b: [u8]) {
  require a.size == b.size, is_digits(a), is_digits(b)
  claim a.less(b) == (value_of_digits(a, 10) < value_of_digits(b, 10))
  claim (a == b) == (value_of_digits(a, 10) == value_of_digits(b, 10))

  if a.size > 0 {
    at = a.size - 1
    runs_sort_by_value(a[..at], b[..at])
    if a[..at] == b[..at] { less_past(a, b, at) } else { less_before(a, b, at) }
  }
}

proof fn greater_is_no_shorter(a: Int, b: Int) {
  require 0 <= a <= b
  claim decimal(a).size <= decimal(b).size

  if a >= 10 { greater_is_no_shorter(a / 10, b / 10) }
}

// A run of digits is how its own value is padded to its length.
proof fn run_is_padded_value(run: [u8]) {
  require run.size > 0, is_digits(run)
  claim run == zero_padded(value_of_digits(run, 10), run.size)

  if run.size > 1 { run_is_padded_value(run[..run.size - 1]) }
}

proof fn run_fits(run: [u8]) {
  require run.size <= 16, is_digits(run)
  claim value_of_digits(run, 10) < 10.power(run.size) <= 10_000_000_000_000_000

  if run.size > 0 { run_fits(run[..run.size - 1]) }
}

// Counting makes a number longer, or else later in the order of R4.
proof fn counting_ascends(prefix: [u8], width: Int, a: Value, b: Value) {
  require a < b
  claim zero_padded(a, width).size <= zero_padded(b, width).size
  claim if zero_padded(a, width).size == zero_padded(b, width).size {
    (prefix + zero_padded(a, width)).less(prefix + zero_padded(b, width))
  }

  greater_is_no_shorter(a, b)
  number_reads_back(a, width)
  number_reads_back(b, width)
  if zero_padded(a, width).size == zero_padded(b, width).size {
    runs_sort_by_value(zero_padded(a, width), zero_padded(b, width))
  }
}

proof fn nines_are_greatest(prefix: [u8], run: [u8], nines: [u8]) {
  require is_digits(run), run.size <= nines.size, every byte in nines { byte == '9' }
  claim not (prefix + nines).less(prefix + run)

  if run.size > 0 and run[0] == '9' { nines_are_greatest(prefix + ['9'], run[1..], nines[1..]) }
}
