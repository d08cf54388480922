// The driver against a simple model of two tables (P7), across restarts and checkpoints (P5). The
// model is written from the spec, and calls none of the program's code. It also says what bytes
// the files hold.
import random
import server/scenarios { CommandResult, read_file, run_command, write_file }
import ./main

// There are few IDs, numbers and titles, so that steps often meet.
table SomeId | value: Int {
  two        | 2
  nine       | 9
  ten        | 10
  last       | 999_999_999
}

table SomeNumber | text: Str {
  a              | "A"
  lower_a        | "a"
  hyphen         | "A-1"
  digit          | "A1"
  zero           | "0"
}

table SomeTitle | text: Str {
  plain         | "Moss"
  spaced        | " Fougère  2 "
}

// First words, of which the last three are no command.
const first_words: List<Text> = [
  "begin", "put", "del", "commit", "abort", "get", "find", "list", "range", "dump", "checkpoint",
  "unassigned", "block", "next", "assign", "pack", "", "PUT", "list\r",
]

// Words on both sides of each limit on an ID, a number and a title, the one that can stand for the
// IDs, and one that isn't UTF-8.
const odd_words: List<List<u8>> = utf8_words([
  "",
  "0",
  "2",
  "02",
  "+2",
  "999999999",
  "1000000000",
  "18446744073709551618",
  "-",
  "-A",
  "a",
  "A_",
  "z-".repeat(8),
  "A".repeat(17),
  "ß",
  "é".repeat(100),
  "é".repeat(100) + "x",
  "x\t",
  "\u{7f}",
  "\u{80}",
  "unassigned",
]) + [[0xc3]]

fn utf8_words(words: [Text]) -> List<List<u8>> { words.map(word => copy word.bytes) }

type FirstWord = Int where 0 <= it < first_words.size
type OddWord = Int where 0 <= it < odd_words.size

type Step =
  | begin
  | put(SomeId, SomeNumber?, SomeTitle)
  | del(SomeId)
  | commit
  | abort
  | get(SomeId)
  | find(SomeNumber)
  | list
  | range(SomeNumber, SomeNumber)
  | dump
  | checkpoint
  | unassigned
  | words(FirstWord, List<OddWord>)  // Most of these are malformed.
  | bytes(List<u8>)

fn Step.line(self) -> List<u8> {
  text: Text = match self {
    :words(first, others) =>
      return concat([first_words[first], others.flat_map(at => concat([" ", odd_words[at]]))])
    :bytes(bytes) => return bytes
    :put(id, number, title) => "put {id.value} {number?.text else "-"} {title.text}"
    :del(id) => "del {id.value}"
    :get(id) => "get {id.value}"
    :find(number) => "find {number.text}"
    :range(low, high) => "range {low.text} {high.text}"
    :begin | :commit | :abort | :list | :dump | :checkpoint | :unassigned =>
      "{self}".trim_prefix(":")
  }

  text.into_bytes()
}

data Row { id: Int, number: Text, title: Text }

// Both tables are in order of ID.
type Model {
  committed: List<Row> = [],
  working: List<Row>? = none,
  seq: Int = 0,
  log: Text? = none,
  base: Text? = none,
}

fn crc_of(text: Str) -> Text {
  var crc: u32 = 0xffff_ffff
  for byte in text.bytes {
    crc ^= u32(byte)
    for _ in 0..8 {
      crc = if (crc & 1) == 1 { (crc >> 1) ^ 0xedb8_8320 } else { crc >> 1 }
    }
  }

  Int(~crc).hex(8)
}

expect crc_of("123456789") == "cbf43926"

fn Row.fields(self) -> Text { "{@id}\t{@number}\t{@title}" }

fn log_line_for(seq: Int, was: [Row], now: [Row]) -> Text {
  puts = now.filter(row => not was.has(row)).map(row => (row.id, "P\t{row.fields()}"))
  gone = was.filter(row => now.all(other => other.id != row.id))
  changes = (puts + gone.map(row => (row.id, "D\t{row.id}"))).sorted()
  body = "T\t{seq}\t{changes.size}\t{changes.map(((_, change)) => change).join("\t")}"
  "{body}\t{crc_of(body)}\n"
}

fn base_for(seq: Int, rows: [Row]) -> Text {
  body = "B\t{seq}\t{rows.size}\n{rows.map(row => "E\t{row.fields()}\n").join("")}"
  "{body}Z\t{crc_of(body)}\n"
}

fn pairs_in(rows: [Row]) -> List<(Text, Int)> {
  rows.filter(row => row.number != "-").map(row => (row.number, row.id)).sorted()
}

fn counted(lines: [Text]) -> Text { (lines + ["end {lines.size}"]).join("\n") }

fn Row.line(self) -> Text { "entry {@id} {@number} {@title}" }

table argument_count(command: Str) -> Int? {
  "put" or "assign"                      => 3
  "range" or "block" or "next" or "pack" => 2
  "del" or "get" or "find"               => 1
  "begin" or "commit" or "abort" or "list" or "dump" or "checkpoint" or "unassigned" => 0
  else                                   => none
}

data Wrong { word: Text }

fn as_id(word: Str) -> Int {
  is_id = 1 <= word.size <= 9 and word[0] != '0' and word.bytes.all(byte => byte.is_digit())
  if not is_id { fail Wrong { word: "bad-id" } }
  word.to_int() else panic("it's all digits")
}

fn as_number(word: Str) -> Text {
  is_number = 1 <= word.size <= 16
    and not word.starts_with("-")
    and word.bytes.all(byte => byte is 'a'..='z' | 'A'..='Z' | '0'..='9' | '-')
  if not is_number { fail Wrong { word: "bad-number" } }
  word.upper_ascii()
}

fn as_title(text: Str) -> Text {
  has_control = text.char_list().any(char => Int(char) is 0..=0x1f | 0x7f)
  if text.is_empty() or text.size > 200 or has_control { fail Wrong { word: "bad-title" } }
  text
}

// A block. The model counts on the text itself, and never works out what a run of digits is worth.
data Ends { first: Text, last: Text }

fn as_block(first: Str, last: Str) -> Ends {
  ends = Ends { first: as_number(first), last: as_number(last) }
  if not ends.reaches(ends.last) { fail Wrong { word: "bad-block" } }
  ends
}

fn run_start(number: Str) -> Int {
  (number.bytes.find_last_where(byte => not byte.is_digit()) else -1) + 1
}

fn counting_key(number: Str) -> (Int, Text) { (number.size, number) }

// Counting from FIRST comes to this number, if it isn't stopped at LAST.
fn Ends.reaches(self, number: Str) -> Bool {
  at = run_start(@first)
  at < @first.size
    and run_start(number) == at
    and number[..at] == @first[..at]
    and counting_key(number) >= counting_key(@first)
    and (number.size == @first.size or number[at] != '0')
}

fn Ends.has(self, number: Str) -> Bool {
  @reaches(number) and counting_key(number) <= counting_key(@last)
}

fn plus_one(number: Str) -> Text {
  kept = number.trim_end_chars("9")
  zeros = "0".repeat(number.size - kept.size)
  if run_start(kept) == kept.size { return "{kept}1{zeros}" }
  "{kept[..kept.size - 1]}{Char(kept[kept.size - 1] + 1)}{zeros}"
}

expect plus_one("A09") == "A10" and plus_one("A-99") == "A-100" and plus_one("9") == "10"

fn Ends.pairs(self, rows: [Row]) -> List<(Text, Int)> {
  pairs_in(rows).filter(pair => @has(pair.0)).sorted_by(pair => (counting_key(pair.0), pair.1))
}

fn Ends.earliest_free(self, rows: [Row]) -> Text? {
  var number = copy @first
  while rows.any(row => row.number == number) {
    if number == @last { return none }
    number = plus_one(number)
  }

  number
}

fn with_number(rows: [Row], ids: [Int], number: Str) -> List<Row> {
  rows.map(row => if ids.has(row.id) { Row { ..row, number } } else { row })
}

fn assigned(rows: [Row], ends: Ends, ids: [Int]) -> List<Row> {
  if ids.any(id => ids.count(other => other == id) > 1) { fail Wrong { word: "repeated" } }
  if ids.any(id => rows.all(row => row.id != id)) { fail Wrong { word: "absent" } }

  var now = with_number(rows, ids, "-")
  for id in ids {
    now = with_number(now, [id], ends.earliest_free(now) else fail Wrong { word: "no-room" })
  }

  now
}

// R18: The first takes what `next` gives, and each other the number after the one before, stepping
// over any that's held.
fn with_unassigned_numbered(rows: [Row], ends: Ends) -> List<Row> {
  var now = copy rows, next = ends.earliest_free(rows)
  for row in rows.filter(row => row.number == "-") {
    number = next else fail Wrong { word: "no-room" }
    now = with_number(now, [row.id], number)
    rest = Ends { ..ends, first: plus_one(number) }
    next = if number == ends.last { none } else { rest.earliest_free(rows) }
  }

  now
}

fn packed(rows: [Row], ends: Ends) -> List<Row> {
  var now = copy rows, number = copy ends.first
  for (_, id) in ends.pairs(rows) {
    if not ends.has(number) { fail Wrong { word: "no-room" } }
    now = with_number(now, [id], number)
    number = plus_one(number)
  }

  now
}

// Returns all that's printed for a line.
fn Model.answer(edit self, line: [u8]) -> Text {
  if line.is_empty() { return "" }
  answer = @perform(line) catch wrong { "error {wrong.word}" }
  "{answer}\n"
}

fn Model.perform(edit self, line: [u8]) -> Text {
  words = (line.utf8() else fail Wrong { word: "bad-text" }).split(' ').list()
  command = words[0]
  count = argument_count(command) else fail Wrong { word: "unknown" }
  if words.size - 1 < count { fail Wrong { word: "missing" } }
  if words.size - 1 > count and command is not "put" | "assign" { fail Wrong { word: "extra" } }
  if command is "put" | "del" | "assign" | "pack" | "commit" | "abort" and @working is none {
    fail Wrong { word: "no-transaction" }
  }

  if command is "begin" | "checkpoint" and @working is not none {
    fail Wrong { word: "in-transaction" }
  }

  rows = copy (@working else @committed)
  match command {
    "begin" => @working = rows
    "abort" => @working = none
    "checkpoint" => {
      @base = base_for(@seq, rows)
      @log = ""
    }
    "put" => {
      id = as_id(words[1])
      number: Text = if words[2] == "-" { "-" } else { as_number(words[2]) }
      row = Row { id, number, title: as_title(words[3..].join(" ")) }
      @working = (rows.filter(other => other.id != id) + [row]).sorted_by(other => other.id)
    }
    "del" => {
      id = as_id(words[1])
      if rows.all(row => row.id != id) { fail Wrong { word: "absent" } }
      @working = rows.filter(row => row.id != id)
    }
    "commit" => return @commit(rows)
    "get" => {
      id = as_id(words[1])
      return rows.first_where(row => row.id == id)?.line() else "none"
    }
    "find" => {
      number = as_number(words[1])
      ids = rows.filter(row => row.number == number).map(row => "{row.id}")
      return if ids.is_empty() { "none" } else { "ids {ids.join(" ")}" }
    }
    "list" => return counted(pairs_in(rows).map(((number, id)) => "{number} {id}"))
    "range" => {
      (low, high) = (as_number(words[1]), as_number(words[2]))
      inside = pairs_in(rows).filter(pair => low <= pair.0 <= high)
      return counted(inside.map(((number, id)) => "{number} {id}"))
    }
    "dump" => return counted(rows.map(row => row.line()))
    "unassigned" => return counted(rows.filter(row => row.number == "-").map(row => row.line()))
    "block" => {
      inside = as_block(words[1], words[2]).pairs(rows)
      return counted(inside.map(((number, id)) => "{number} {id}"))
    }
    "next" => {
      number = as_block(words[1], words[2]).earliest_free(rows) else return "none"
      return "number {number}"
    }
    "assign" => {
      ends = as_block(words[1], words[2])
      if words[3..] is ["unassigned"] {
        return @report_moves(rows, with_unassigned_numbered(rows, ends))
      }

      return @report_moves(rows, assigned(rows, ends, words[3..].map(word => as_id(word))))
    }
    "pack" => return @report_moves(rows, packed(rows, as_block(words[1], words[2])))
    else => panic("it has no count of arguments")
  }

  "ok"
}

// Makes `now` the working table, and says how it differs.
fn Model.report_moves(edit self, was: [Row], now: [Row]) -> Text {
  @working = now
  moved = List.filled_by(was.size, at => (was[at], now[at])).filter(pair => pair.0 != pair.1)
  in_order = moved.sorted_by(pair => counting_key(pair.1.number))
  counted(in_order.map(((from, to)) => "moved {from.id} {from.number} {to.number}"))
}

fn Model.commit(edit self, rows: [Row]) -> Text {
  for (number, _) in pairs_in(rows) {
    if rows.filter(row => row.number == number) is [first, second, ..] {
      @working = none
      fail Wrong { word: "duplicate {number} {first.id} {second.id}" }
    }
  }

  if rows != @committed {
    if @seq == 999_999_999_999_999_999 { fail Wrong { word: "full" } }
    @seq += 1
    @log = (@log else "") + log_line_for(@seq, @committed, rows)
  }

  @committed = rows
  @working = none
  "ok {@seq}"
}

// Each run is a new process on the same folder, which begins by listing what it found there.
fn expect_agreement(runs: [List<Step>], first_seq: Int = 0) {
  scenarios.run(main.main, autostart: false, () => {
    var model = Model { seq: first_seq }
    if first_seq > 0 {
      model.base = base_for(first_seq, [])
      write_file("d/base", base_for(first_seq, []))
    }

    for steps in runs + [[]] {
      input = ([Step.list, :dump] + steps).flat_map(step => concat([step.line(), "\n"]))
      var stdout = ""
      for line in input.split('\n') { stdout.add(model.answer(line)) }

      expect run_command("d", input: input) == CommandResult { stdout }
      expect read_file("d/log") == model.log and read_file("d/base") == model.base
      expect read_file("d/base.new") is none
      model.working = none
    }
  })
}

type Runs = List<List<Step>> where it.size <= 4

test "any operations agree with the model" (runs: Runs) with scenarios { expect_agreement(runs) }

fn pick<T: Copy + Owned>(edit rng: random.Rng, choices: [T]) -> T {
  choices[rng.below(choices.size)]
}

// Favors transactions that change something, which generated steps seldom make.
fn busy_step(edit rng: random.Rng) -> Step {
  id = pick(edit rng, SomeId.all)
  number = pick(edit rng, SomeNumber.all)
  put = Step.put(id, if rng.below(5) == 0 { none } else { number }, pick(edit rng, SomeTitle.all))
  range = Step.range(number, pick(edit rng, SomeNumber.all))
  others: List<Step> = [
    :abort,
    :get(id),
    :find(number),
    :list,
    range,
    :dump,
    :checkpoint,
    :unassigned,
  ]
  common: List<Step> = [:begin, :begin, put, put, put, :del(id), :commit]
  if rng.below(3) == 0 { pick(edit rng, others) } else { pick(edit rng, common) }
}

test "long, busy runs agree with the model" (seed: Int) with scenarios {
  var rng = random.new(seed)
  expect_agreement(List.filled_by(4, _ => List.filled_by(100, _ => busy_step(edit rng))))
}

test "busy runs that use up the last SEQs agree with the model" (seed: Int) with scenarios {
  var rng = random.new(seed)
  runs = List.filled_by(2, _ => List.filled_by(100, _ => busy_step(edit rng)))
  expect_agreement(runs, first_seq: 999_999_999_999_999_996)
}

// Gives `count` entries their own numbers, which `shift` rotates among them. IDs and numbers come
// in different orders, and have different lengths.
fn renumbering(count: Int, shift: Int) -> List<Text> {
  List.filled_by(
    count,
    at => "put {1 + at * 7919 % count * 97} n{(at + shift) % count} {"é".repeat(1 + at % 100)}",
  )
}

// A step on the entries that `renumbering` makes, or on new ones.
fn wide_line(edit rng: random.Rng, count: Int) -> Text {
  id = 1 + rng.below(count + count / 4) * 97
  number = "N{rng.below(count * 8)}"
  lines: List<Text> = [
    "begin",
    "begin",
    "put {id} {number} x",
    "put {id} - x",
    "del {id}",
    "commit",
    "get {id}",
    "find N{rng.below(count)}",
    "range {number} N{rng.below(count)}",
    "block N{rng.below(count)} {number}",
    "next N{rng.below(count)} {number}",
    "assign N{rng.below(count)} {number} {id} {1 + rng.below(count) * 97}",
    "assign N{rng.below(count)} {number} unassigned",
    "pack N{rng.below(count)} {number}",
  ]

  pick(edit rng, lines)
}

test "runs on hundreds of entries agree with the model" (seed: Int) with scenarios {
  set_time_limit(120s)

  // That's more than one block of the index, and more than one piece of the base.
  count = 600
  var rng = random.new(seed)
  runs: List<List<Text>> = List.filled_by(2, _ => {
    wide = List.filled_by(2, _ => List.filled_by(25, _ => wide_line(edit rng, count)))
    ["begin"]
      + renumbering(count, rng.below(count))
      + ["list", "commit"]
      + wide[0]
      + ["abort", "checkpoint"]
      + wide[1]
  })

  expect_agreement(runs.map(lines => lines.map(line => Step.bytes(copy line.bytes))))
}

// A number near where its run of digits grows, or now and then one that only looks like that.
fn near_number(edit rng: random.Rng, prefix: Str, around: Int) -> Text {
  value = max(around - 4 + rng.below(8), 0)
  if rng.below(5) > 0 { return "{prefix}{value}" }
  odd: List<Text> = ["0{value}", "00{value}", "{value}0", "{value}A", "-{value}", "1-{value}", ""]
  prefix + pick(edit rng, odd)
}

// A step on a few entries, which crowd a few small blocks that overlap.
fn block_line(edit rng: random.Rng, prefix: Str, around: Int) -> Text {
  numbers = List.filled_by(3, _ => near_number(edit rng, prefix, around))
  ends = numbers[1..].sorted_by(number => counting_key(number)).join(" ")
  id = 7 + rng.below(6)
  ids = List.filled_by(1 + rng.below(3), _ => "{7 + rng.below(6)}").join(" ")
  lines: List<Text> = [
    "begin",
    "begin",
    "put {id} {numbers[0]} Title {id}",
    "put {id} {numbers[0]} Other {id}",
    "put {id} {numbers[0]} x",
    "put {id} - Late {id}",
    "put {id} - x",
    pick(edit rng, ["del {id}", "abort", "unassigned", "dump"]),
    "commit",
    "block {ends}",
    "next {ends}",
    "assign {ends} {id}",
    "assign {ends} {ids}",
    "assign {ends} unassigned",
    "pack {ends}",
  ]

  pick(edit rng, lines)
}

test "runs on crowded blocks agree with the model" (seed: Int) with scenarios {
  var rng = random.new(seed)
  prefix: Text = pick(edit rng, ["", "0", "b-", "B0", "7-"])
  around = pick(edit rng, [1, 10, 100, 10_000_000_000_000])
  expect_agreement(List.filled_by(2, _ => List.filled_by(200, _ => {
    Step.bytes(block_line(edit rng, prefix, around).into_bytes())
  })))
}

test "malformed lines among busy ones agree with the model" (seed: Int) with scenarios {
  var rng = random.new(seed)
  expect_agreement(List.filled_by(2, _ => List.filled_by(200, _ => {
    if rng.below(2) == 0 { return busy_step(edit rng) }
    :words(
      rng.below(first_words.size),
      List.filled_by(rng.below(5), _ => rng.below(odd_words.size)),
    )
  })))
}

// Every list of up to `most` odd words.
fn odd_word_lists(most: Int) -> List<List<OddWord>> {
  var lists: List<List<OddWord>> = [[]]
  if most == 0 { return lists }
  for rest in odd_word_lists(most - 1) {
    for word in 0..odd_words.size { lists.push(rest + [word]) }
  }

  lists
}

test "each first word with any odd arguments agrees with the model" with scenarios {
  set_time_limit(120s)
  first: FirstWord = each(0..first_words.size)
  lists = odd_word_lists(if first_words[first] is "put" | "assign" { 3 } else { 2 })
  outside = lists.flat_map(others => [Step.words(first, others), :abort])
  inside = lists.flat_map(others => [Step.begin, :words(first, others)])
  expect_agreement([outside, inside + [:dump, :commit]])
}

test "each byte in an ID, a number or a title agrees with the model" with scenarios {
  (before, after) =
    each(("put ", " A x"), ("put 1", " - x"), ("put 1 ", " x"), ("put 1 A", " x"), ("put 1 A ", ""))
  var steps: List<Step> = [:begin]
  for byte in 0..=255 {
    steps += [:bytes(concat([before, [u8(byte)], after])), :dump]
  }

  expect_agreement([steps + [:commit]])
}
