// The driver against a simple model of two tables (P7), across restarts and checkpoints (P5). The
// model is written from the spec, and calls none of the program's code. It also says what bytes
// the files hold.
import random
import server/scenarios { CommandResult, read_file, run_command }
import ./main

// There are few IDs, numbers and titles, so that steps often meet.
table SomeId | value: Int {
  two        | 2
  nine       | 9
  ten        | 10
  last       | 999_999_999
}

table SomeNumber | text: Str {
  a              | "A"
  lower_a        | "a"
  hyphen         | "A-1"
  digit          | "A1"
  zero           | "0"
}

table SomeTitle | text: Str {
  plain         | "Moss"
  spaced        | " Fougère  2 "
}

type Step =
  | begin
  | put(SomeId, SomeNumber?, SomeTitle)
  | del(SomeId)
  | commit
  | abort
  | get(SomeId)
  | find(SomeNumber)
  | list
  | range(SomeNumber, SomeNumber)
  | dump
  | checkpoint

fn Step.line(self) -> Text {
  match self {
    :put(id, number, title) => "put {id.value} {number?.text else "-"} {title.text}"
    :del(id) => "del {id.value}"
    :get(id) => "get {id.value}"
    :find(number) => "find {number.text}"
    :range(low, high) => "range {low.text} {high.text}"
    :begin | :commit | :abort | :list | :dump | :checkpoint => "{self}".trim_prefix(":")
  }
}

data Row { id: Int, number: Text, title: Text }

// Both tables are in order of ID.
type Model {
  committed: List<Row> = [],
  working: List<Row>? = none,
  seq: Int = 0,
  log: Text? = none,
  base: Text? = none,
}

fn crc_of(text: Str) -> Text {
  var crc: u32 = 0xffff_ffff
  for byte in text.bytes {
    crc ^= u32(byte)
    for _ in 0..8 {
      crc = if (crc & 1) == 1 { (crc >> 1) ^ 0xedb8_8320 } else { crc >> 1 }
    }
  }

  Int(~crc).hex(8)
}

expect crc_of("123456789") == "cbf43926"

fn Row.fields(self) -> Text { "{@id}\t{@number}\t{@title}" }

fn log_line_for(seq: Int, was: [Row], now: [Row]) -> Text {
  puts = now.filter(row => not was.has(row)).map(row => (row.id, "P\t{row.fields()}"))
  gone = was.filter(row => now.all(other => other.id != row.id))
  changes = (puts + gone.map(row => (row.id, "D\t{row.id}"))).sorted()
  body = "T\t{seq}\t{changes.size}\t{changes.map(((_, change)) => change).join("\t")}"
  "{body}\t{crc_of(body)}\n"
}

fn base_for(seq: Int, rows: [Row]) -> Text {
  body = "B\t{seq}\t{rows.size}\n{rows.map(row => "E\t{row.fields()}\n").join("")}"
  "{body}Z\t{crc_of(body)}\n"
}

fn pairs_in(rows: [Row]) -> List<(Text, Int)> {
  rows.filter(row => row.number != "-").map(row => (row.number, row.id)).sorted()
}

fn counted(lines: [Text]) -> Text { (lines + ["end {lines.size}"]).join("\n") }

fn Row.line(self) -> Text { "entry {@id} {@number} {@title}" }

fn Model.answer(edit self, step: Step) -> Text {
  if step is :put(_, _, _) | :del(_) | :commit | :abort and @working is none {
    return "error no-transaction"
  }

  if step is :begin | :checkpoint and @working is not none { return "error in-transaction" }

  rows = copy (@working else @committed)
  pairs = pairs_in(rows)
  match step {
    :begin => @working = rows
    :abort => @working = none
    :checkpoint => {
      @base = base_for(@seq, rows)
      @log = ""
    }
    :put(id, number, title) => {
      row = Row { id: id.value, number: (number?.text else "-").upper_ascii(), title: title.text }
      @working = (rows.filter(other => other.id != row.id) + [row]).sorted_by(other => other.id)
    }
    :del(id) => {
      if rows.all(row => row.id != id.value) { return "error absent" }
      @working = rows.filter(row => row.id != id.value)
    }
    :commit => {
      @working = none
      for (number, _) in pairs {
        if rows.filter(row => row.number == number) is [first, second, ..] {
          return "error duplicate {number} {first.id} {second.id}"
        }
      }

      if rows != @committed {
        @seq += 1
        @log = (@log else "") + log_line_for(@seq, @committed, rows)
      }

      @committed = rows
      return "ok {@seq}"
    }
    :get(id) => return rows.first_where(row => row.id == id.value)?.line() else "none"
    :find(number) => {
      ids = rows.filter(row => row.number == number.text.upper_ascii()).map(row => "{row.id}")
      return if ids.is_empty() { "none" } else { "ids {ids.join(" ")}" }
    }
    :list => return counted(pairs.map(((number, id)) => "{number} {id}"))
    :range(low, high) => {
      inside = pairs.filter(pair => low.text.upper_ascii() <= pair.0 <= high.text.upper_ascii())
      return counted(inside.map(((number, id)) => "{number} {id}"))
    }
    :dump => return counted(rows.map(row => row.line()))
  }

  "ok"
}

// Each run is a new process on the same folder, which begins by listing what it found there.
fn expect_agreement(runs: [List<Step>]) {
  scenarios.run(main.main, autostart: false, () => {
    var model = Model {}
    for steps in runs + [[]] {
      var input = "", stdout = ""
      for step in [Step.list, :dump] + steps {
        input.add("{step.line()}\n")
        stdout.add("{model.answer(step)}\n")
      }

      expect run_command("d", input: input) == CommandResult { stdout }
      expect read_file("d/log") == model.log and read_file("d/base") == model.base
      expect read_file("d/base.new") is none
      model.working = none
    }
  })
}

type Runs = List<List<Step>> where it.size <= 4

test "any operations agree with the model" (runs: Runs) with scenarios { expect_agreement(runs) }

fn pick<T: Copy + Owned>(edit rng: random.Rng, choices: [T]) -> T {
  choices[rng.below(choices.size)]
}

// Favors transactions that change something, which generated steps seldom make.
fn busy_step(edit rng: random.Rng) -> Step {
  id = pick(edit rng, SomeId.all)
  number = pick(edit rng, SomeNumber.all)
  put = Step.put(id, if rng.below(5) == 0 { none } else { number }, pick(edit rng, SomeTitle.all))
  range = Step.range(number, pick(edit rng, SomeNumber.all))
  others: List<Step> = [:abort, :get(id), :find(number), :list, range, :dump, :checkpoint]
  common: List<Step> = [:begin, :begin, put, put, put, :del(id), :commit]
  if rng.below(3) == 0 { pick(edit rng, others) } else { pick(edit rng, common) }
}

test "long, busy runs agree with the model" (seed: Int) with scenarios {
  var rng = random.new(seed)
  expect_agreement(List.filled_by(4, _ => List.filled_by(100, _ => busy_step(edit rng))))
}
