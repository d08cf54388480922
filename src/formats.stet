// The bytes of the data files, and the checks that R11 makes of them. Nothing here touches a file.
import crc
import ./committed { NetChanges, State, applied, can_replay }
import ./entry { Change, Id, Number, Record, Seq, parse_id, parse_integer, parse_seq, parse_title }

pub type Damage = base | log_line(Int)

Damage is Shown {
  fn text(self) -> LogLine {
    match self {
      :base => "damaged base"
      :log_line(line_number) => "damaged log line {line_number}"
    }
  }
}

fn checksum_text(checksum: u32) -> Text { Int(checksum).hex(8) }

fn entry_fields(id: Id, record: Record) -> Text { "{id}\t{record.number_text()}\t{record.title}" }

// Unlike a person's number, a saved one has to be in capitals already.
fn parse_record(number: Str, title: Str) -> Record? {
  assigned: Number? = if number == entry.no_number_text { none } else { try Number.of(number) }
  Record { number: assigned, title: try parse_title(title) }
}

// The log's line for a commit, with its LF.
pub fn log_line(seq: Seq, net: NetChanges) -> Text {
  var line = "T\t{seq}\t{net.size}"
  for id in net.keys().sorted() {
    line.add(if net[id] is some(record) { "\tP\t{entry_fields(id, record)}" } else { "\tD\t{id}" })
  }

  checksum = crc.crc32(0, line)
  line.add("\t{checksum_text(checksum)}\n")
  line
}

data LoggedCommit { seq: Seq, changes: List<Change> }

// Returns none unless the line, without its LF, has the right form, values and CRC.
fn parse_log_line(line: [u8]) -> LoggedCommit? {
  (body, checksum) = (try line.utf8()).cut_last('\t')
  if checksum != checksum_text(crc.crc32(0, body)) { return none }

  var fields = body.split('\t')
  if fields.next() != "T" { return none }
  seq = try parse_seq(try fields.next())
  count = try parse_integer(try fields.next())

  var changes = List<Change>()
  while fields.next() is some(kind) {
    id = try parse_id(try fields.next())
    if changes.last() is some(previous) and previous.id >= id { return none }
    record: Record? = match kind {
      "P" => try parse_record(try fields.next(), try fields.next())
      "D" => none
      else => return none
    }

    changes.push(Change { id, record })
  }

  if changes.size != count { return none }
  LoggedCommit { seq, changes }
}

// R11: The first SEQ is from 1 to the base's plus 1, and each other is one above the one before.
spec fn are_in_sequence(seqs: [Seq], base_seq: Seq) -> Bool {
  (if seqs.first() is some(first) { 1 <= first <= base_seq + 1 })
    and every at in 1..seqs.size { seqs[at] == seqs[at - 1] + 1 }
}

// Replays a log over the base's state, a whole line at a time.
pub type LogReader {
  state: State,
  last_seq: Seq? = none,
  line_count: Int = 0,
  base_seq: ProofOnly<Seq>,
  seqs: ProofOnly<List<Seq>> = proof_only([]),  // Those of the lines that have been accepted.
}
  claim are_in_sequence(@seqs, @base_seq)
  claim @last_seq == @seqs.last() and @line_count == @seqs.size
  claim @state.seq == max(@base_seq, @last_seq else 0)

pub fn LogReader.new(take base: State) -> LogReader {
  claim identical(result.state, old base) and result.seqs.is_empty()

  LogReader { base_seq: proof_only(base.seq), state: base }
}

pub fn LogReader.add_line(edit self, line: [u8]) {
  spec was = old self

  // R11: A line is accepted exactly when it's well formed and in sequence, and either the base has
  // it or it can be applied.
  claim succeeds
    == (parse_log_line(line) is some(LoggedCommit { seq, changes })
      and are_in_sequence(was.seqs + [seq], was.base_seq)
      and (seq <= was.base_seq or can_replay(was.state.records, changes)))

  claim if fails Damage(damage) {
    damage is :log_line(number) and number == was.seqs.size + 1 and identical(self, was)
  }

  // R11: It's applied exactly when its SEQ is above the base's.
  claim if succeeds and parse_log_line(line) is some(LoggedCommit { seq, changes }) {
    @seqs == was.seqs + [seq]
      and @base_seq == was.base_seq
      and if seq <= was.base_seq {
        identical(@state, was.state)
      } else {
        every id: Id {
          @state.records.get(id) == applied(was.state.records, changes, id)
        }
      }
  }

  damage = Damage.log_line(@line_count + 1)
  LoggedCommit { seq, changes } = parse_log_line(line) else fail damage

  is_in_sequence = if @last_seq is some(last) {
    seq == last + 1
  } else {
    1 <= seq <= @state.seq + 1
  }

  if not is_in_sequence { fail damage }

  // A kill during a checkpoint can leave lines that the base already has.
  if seq > @state.seq and not @state.replay(changes) { fail damage }

  @last_seq = seq
  @line_count += 1
  @seqs = proof_only(@seqs + [seq])
}

pub fn LogReader.finish(take self) -> State {
  spec was = old self

  // R11: The last line's SEQ is at least the base's, or else that line is damage.
  claim if was.seqs.last() is some(last) and last < was.base_seq {
    fails Damage.log_line(number) and number == was.seqs.size
  } else {
    succeeds and identical(result, was.state)
  }

  // The next commit's SEQ is one above the log's last, so the log stays in sequence.
  claim if succeeds { result.seq == (was.seqs.last() else was.base_seq) }

  if @last_seq is some(last) and last < @state.seq { fail Damage.log_line(@line_count) }
  @state
}

const base_piece_bytes = 65_536

// Passes the bytes of a base to `add`, a piece at a time.
pub fn write_base<E>(state: State, add: fn([u8]) fails E) {
  var piece = "B\t{state.seq}\t{state.records.size}\n", checksum: u32 = 0
  for id in state.records.keys().sorted() {
    piece.add("E\t{entry_fields(id, state.records[id])}\n")
    if piece.size >= base_piece_bytes {
      checksum = crc.crc32(checksum, piece)
      add(piece)
      piece.clear()
    }
  }

  checksum = crc.crc32(checksum, piece)
  piece.add("Z\t{checksum_text(checksum)}\n")
  add(piece)
}

data BaseHeader { seq: Seq, entry_count: Int }

fn parse_base_header(line: Str) -> BaseHeader? {
  ["B", seq, count] = line.split('\t').list() else return none
  BaseHeader { seq: try parse_seq(seq), entry_count: try parse_integer(count) }
}

fn parse_base_entry(line: Str) -> (Id, Record)? {
  ["E", id, number, title] = line.split('\t').list() else return none
  (try parse_id(id), try parse_record(number, title))
}

// Reads a base, a whole line at a time.
pub type BaseReader {
  header: BaseHeader? = none,
  records: Map<Id, Record> = Map(),
  last_id: Id? = none,
  checksum: u32 = 0,
  has_ended: Bool = false,
}

pub fn BaseReader.new() -> BaseReader { BaseReader {} }

pub fn BaseReader.add_line(edit self, line: [u8]) {
  text = line.utf8() else fail Damage.base
  if @header is none {
    @header = parse_base_header(text) else fail Damage.base
  } else if @header?.entry_count != @records.size {
    (id, record) = parse_base_entry(text) else fail Damage.base
    if @last_id is some(last) and last >= id { fail Damage.base }
    @records[id] = record
    @last_id = id
  } else {
    if @has_ended or text != "Z\t{checksum_text(@checksum)}" { fail Damage.base }
    @has_ended = true
  }

  @checksum = crc.crc32(crc.crc32(@checksum, line), "\n")
}

pub fn BaseReader.finish(take self) -> State {
  header = @header else fail Damage.base
  if not @has_ended { fail Damage.base }
  State.restore(@records, header.seq) else fail Damage.base
}
