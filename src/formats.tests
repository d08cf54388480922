// A log line with the right CRC. Its fields are given with spaces between them.
fn signed(fields: Str) -> Text {
  body = fields.replace(" ", "\t")
  "{body}\t{checksum_text(crc.crc32(0, body))}"
}

fn replayed(base_seq: Seq, lines: [Text]) -> State {
  var reader = LogReader.new(State.restore(Map(), base_seq) else panic("it's empty"))
  for line in lines { reader.add_line(signed(line)) }
  reader.finish()
}

expect checksum_text(crc.crc32(0, "123456789")) == "cbf43926"

test "a log line has its changes by ascending ID" {
  var net = NetChanges()
  net[10] = Record { number: "B-1", title: "Fougère" }
  net[2] = none
  net[4] = Record { number: none, title: "Late  entry" }
  expect log_line(3, net) == "T\t3\t3\tD\t2\tP\t4\t-\tLate  entry\tP\t10\tB-1\tFougère\t4eb975b2\n"
}

test "a log line reads back" (seq: Seq, net: NetChanges) {
  changes = net.keys().sorted().map(id => Change { id, record: net[id] })
  expect parse_log_line(log_line(seq, net).trim_suffix("\n")) == LoggedCommit { seq, changes }
}

test "a line with any byte changed is refused" {
  line = signed("T 1 2 P 1 A x D 2")
  expect parse_log_line(line) is not none
  for at in 0..line.size {
    for flipped in 1..=255 {
      var damaged = copy line.bytes
      damaged[at] ^= u8(flipped)
      expect parse_log_line(damaged) is none
    }
  }
}

test "a line of the wrong form is damage, even if its CRC is right and the base has it" {
  line = each(
    "",
    "T",
    "T 1",
    "X 1 1 D 1",
    "T 01 1 D 1",
    "T 1 01 D 1",
    "T 1 2 D 1",
    "T 1 0 D 1",
    "T 1 99999999999999999999 D 1",
    "T 1 1 D 0",
    "T 1 1 D 1 ",
    "T 1 1 X 1",
    "T 1 2 D 2 D 1",
    "T 1 2 D 1 D 1",
    "T 1 1 P 1 A",
    "T 1 1 P 1 A ",
    "T 1 1 P 1 a x",
    "T 1 1 P 1  x",
    "T 1 1 P 1 A x\r",
  )

  expect replayed(each(0, 1), [line]) fails :log_line(1)
}

test "lines that the base has are skipped, whatever they change" {
  state = replayed(7, ["T 5 0", "T 6 1 D 9", "T 7 2 P 1 A x P 2 A x", "T 8 1 P 3 A x"])
  expect state.seq == 8 and state.records.keys() == [3]
}

test "an applied line has a change, deletes only what exists and leaves numbers unique" {
  line = each("T 2 0", "T 2 1 D 9", "T 2 1 P 2 A x")
  expect replayed(0, ["T 1 1 P 1 A x", line]) fails :log_line(2)
}

test "the log's SEQs are consecutive, and meet the base's" {
  expect replayed(7, []).seq == 7
  expect replayed(7, ["T 8 1 P 1 A x"]).seq == 8
  expect replayed(7, ["T 9 1 P 1 A x"]) fails :log_line(1)
  expect replayed(0, ["T 0 1 P 1 A x"]) fails :log_line(1)
  expect replayed(7, ["T 7 0", each("T 7 0", "T 9 1 P 1 A x")]) fails :log_line(2)
  expect replayed(7, ["T 5 0", "T 6 0"]) fails :log_line(2)
  expect replayed(entry.max_seq, ["T 1000000000000000000 1 P 1 A x"]) fails :log_line(1)
}

fn base_bytes(state: State) -> List<u8> {
  var bytes = List<u8>()
  write_base(state, piece => bytes.extend(piece))
  bytes
}

fn read_base(bytes: [u8]) -> State {
  var reader = BaseReader.new()
  for line in (bytes.strip_suffix("\n") else panic("a base ends in LF")).split('\n') {
    reader.add_line(line)
  }

  reader.finish()
}

// A base with the right CRC. Its fields are given with spaces between them, and lines with commas.
fn signed_base(lines: Str) -> Text {
  body = lines.replace(" ", "\t").replace(",", "\n") + "\n"
  "{body}Z\t{checksum_text(crc.crc32(0, body))}\n"
}

test "a base has its entries by ascending ID" {
  var records = Map<Id, Record>()
  records[10] = Record { number: "B-1", title: "Fougère" }
  records[4] = Record { number: none, title: "Late  entry" }
  expect base_bytes(State.restore(records, 7) else panic("they're unique"))
    == "B\t7\t2\nE\t4\t-\tLate  entry\nE\t10\tB-1\tFougère\nZ\t1a71a788\n".bytes
}

test "a base reads back, even one of several pieces" {
  var records = Map<Id, Record>()
  for id in 1..=each(0, 1, 1000) {
    records[id] = Record { number: "N{id}", title: "x".repeat(200) }
  }

  state = read_base(base_bytes(State.restore(records, entry.max_seq) else panic("they're unique")))
  expect state.records == records and state.holders.size == records.size
  expect state.seq == entry.max_seq
}

test "a base of the wrong form is damage, even if its CRC is right" {
  lines = each(
    "B 1",
    "B 1 0 ",
    "B 01 0",
    "B 1000000000000000000 0",
    "B 1 1",
    "B 1 0,E 1 A x",
    "B 1 0,B 1 0",
    "B 1 1,E 1 a x",
    "B 1 1,E 1 A x y",
    "B 1 2,E 2 A x,E 1 B x",
    "B 1 1,E 1 A x,E 1 B x",
    "B 1 2,E 1 A x,E 1 B x",
    "B 1 2,E 1 A x,E 2 A x",
  )

  expect read_base(signed_base(lines)) fails :base
}

test "a base is damaged unless it ends with its CRC" {
  good = signed_base("B 1 1,E 1 A x")
  expect read_base(good) succeeds
  expect read_base(good.replace("x", "y")) fails :base
  expect read_base("B\t1\t0\n") fails :base
  expect read_base(good + "\n") fails :base
  expect read_base(good.bytes.replace("x", [0xff])) fails :base
  expect read_base(signed_base(good.trim_suffix("\n"))) fails :base
}
