// What an entry is made of (R1 to R3), and how each part is read from text.

pub const max_id = 999_999_999
pub const max_seq = 999_999_999_999_999_999
const max_number_bytes = 16
const max_title_bytes = 200

// What stands in place of the number of an entry that has none.
pub const no_number_text = "-"

pub type Id = Int where 1 <= it <= max_id

// How many commits have changed the records.
pub type Seq = Int where 0 <= it <= max_seq

// A project number. Text's `<` compares byte by byte, which is the order that R4 asks for.
pub type Number = Text where is_number(it)

pub type Title = Text where is_title(it)

// What's kept for an ID.
pub data Record { number: Number?, title: Title }

// Gives an ID a new record, or deletes its entry if `record` is none.
pub data Change { id: Id, record: Record? }

fn is_number(text: Str) -> Bool {
  1 <= text.size <= max_number_bytes
    and text[0] != '-'
    and text.bytes.all(byte => byte is 'A'..='Z' | '0'..='9' | '-')
}

fn is_title(text: Str) -> Bool {
  1 <= text.size <= max_title_bytes and text.bytes.all(byte => byte >= 0x20 and byte != 0x7f)
}

// Reads a decimal integer that has no sign and no leading zero.
pub fn parse_integer(text: Str) -> Int? {
  if text.size > 1 and text[0] == '0' { return none }
  Int.of(try text.parse_digits(10))
}

pub fn parse_id(text: Str) -> Id? { Id.of(try parse_integer(text)) }

pub fn parse_seq(text: Str) -> Seq? { Seq.of(try parse_integer(text)) }

// Reads a number as a person gives it, in either case.
pub fn parse_number(text: Str) -> Number? { Number.of(text.upper_ascii()) }

pub fn parse_title(text: Str) -> Title? { Title.of(text) }

// The number as answers and files show it.
pub fn Record.number_text(self) -> Str {
  if @number is some(number) { number } else { no_number_text }
}
