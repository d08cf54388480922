// The driver's language: one line in, and its answer out.
import io
import ./block { Block }
import ./entry { Id, Number, Record }
import ./folder
import ./index { Conflict, Pair }
import ./registry { Move, Refusal, Registry }

// With `takes_rest`, the last argument is the rest of the line, spaces included.
table Command | argument_count: Int | needs_transaction: Bool | takes_rest: Bool {
  begin       | 0                   | false                   | false
  put         | 3                   | true                    | true
  del         | 1                   | true                    | false
  commit      | 0                   | true                    | false
  abort       | 0                   | true                    | false
  get         | 1                   | false                   | false
  find        | 1                   | false                   | false
  list        | 0                   | false                   | false
  range       | 2                   | false                   | false
  dump        | 0                   | false                   | false
  checkpoint  | 0                   | false                   | false
  unassigned  | 0                   | false                   | false
  block       | 2                   | false                   | false
  next        | 2                   | false                   | false
  assign      | 3                   | true                    | true
  pack        | 2                   | true                    | false
}

// R18: In `assign`, this stands for the IDs of all the unassigned entries.
const all_unassigned_word = "unassigned"

// What can be wrong with a line itself.
table Mistake | word: Str {
  bad_text    | "bad-text"
  unknown     | "unknown"
  missing     | "missing"
  extra       | "extra"
  bad_id      | "bad-id"
  bad_number  | "bad-number"
  bad_title   | "bad-title"
  bad_block   | "bad-block"
}

// The line that ends an answer. Only an answer that ends with a count has lines before it.
type LastLine = ok | not_found | end(count: Size) | other(Text)

// Carries out a line, which has no LF, and passes each line of its answer to `print`.
pub fn answer(edit registry: Registry, line: [u8], print: fn([u8]) fails io.Error) {
  if line.is_empty() { return }
  {
    (command, arguments) = split_command(line)
    match perform(edit registry, command, arguments, print) {
      :ok => print("ok\n")
      :not_found => print("none\n")
      :end(count) => print("end {count}\n")
      :other(text) => print(text)
    }
  } catch failure {
    match failure {
      Mistake(mistake) => print("error {mistake.word}\n")
      Refusal(refusal) => print("error {refusal_words(refusal)}\n")
      folder.IoFailure(file) => fail file
      io.Error(lost) => fail lost
    }
  }
}

// Returns the command with exactly as many arguments as it takes.
fn split_command(line: [u8]) -> (Command, List<Str>) {
  text = line.utf8() else fail Mistake.bad_text
  (name, after_name) = text.cut(' ')
  command = Command.from_name(name) else fail Mistake.unknown

  var arguments = List<Str>(), rest = after_name
  for position in 1..=command.argument_count {
    remaining = rest else fail Mistake.missing
    is_rest = command.takes_rest and position == command.argument_count
    (argument, after) = if is_rest { (remaining, none) } else { remaining.cut(' ') }
    arguments.push(argument)
    rest = after
  }

  if rest is not none { fail Mistake.extra }
  (command, arguments)
}

// Carries out a command. It returns the last line of the answer, and prints any before that.
fn perform(
  edit registry: Registry,
  command: Command,
  arguments: [Str],
  print: fn([u8]) fails io.Error,
) -> LastLine {
  // The registry checks this too, but it has to be answered ahead of a malformed argument.
  if command.needs_transaction and not registry.is_in_transaction { fail Refusal.no_transaction }

  match command {
    :begin => {
      registry.begin()
      :ok
    }
    :put => {
      registry.put(read_id(arguments[0]), read_record(arguments[1], arguments[2]))
      :ok
    }
    :del => {
      registry.delete(read_id(arguments[0]))
      :ok
    }
    :abort => {
      registry.abort()
      :ok
    }
    :checkpoint => {
      registry.checkpoint()
      :ok
    }
    :commit => :other("ok {registry.commit()}\n")
    :get => {
      id = read_id(arguments[0])
      if registry.get(id) is some(record) { :other(entry_line(id, record)) } else { :not_found }
    }
    :find => {
      ids = registry.find(read_number(arguments[0]))
      if ids.is_empty() { :not_found } else { :other(holders_line(ids)) }
    }
    :next => {
      free = registry.next(read_block(arguments))
      if free is some(number) { :other("number {number}\n") } else { :not_found }
    }
    :dump => :end(registry.dump((id, record) => print(entry_line(id, record))))
    :unassigned => :end(registry.unassigned((id, record) => print(entry_line(id, record))))
    :list => print_pairs(registry.list(), print)
    :range =>
      print_pairs(registry.range(read_number(arguments[0]), read_number(arguments[1])), print)
    :block => print_pairs(registry.block(read_block(arguments)), print)
    :assign => print_moves(assign(edit registry, read_block(arguments), arguments[2]), print)
    :pack => print_moves(registry.pack(read_block(arguments)), print)
  }
}

fn assign(edit registry: Registry, numbers: Block, ids: Str) -> List<Move> {
  if ids == all_unassigned_word {
    registry.assign_unassigned(numbers)
  } else {
    registry.assign(numbers, read_ids(ids))
  }
}

fn read_id(word: Str) -> Id { entry.parse_id(word) else fail Mistake.bad_id }

fn read_ids(words: Str) -> List<Id> { words.split(' ').map(word => read_id(word)) }

fn read_number(word: Str) -> Number { entry.parse_number(word) else fail Mistake.bad_number }

// FIRST and LAST are the first two arguments of each command on a block.
fn read_block(arguments: [Str]) -> Block {
  Block.between(read_number(arguments[0]), read_number(arguments[1])) else fail Mistake.bad_block
}

fn read_record(number_word: Str, title: Str) -> Record {
  number: Number? = if number_word == entry.no_number_text {
    none
  } else {
    read_number(number_word)
  }

  Record { number, title: entry.parse_title(title) else fail Mistake.bad_title }
}

fn entry_line(id: Id, record: Record) -> Text {
  "entry {id} {record.number_text()} {record.title}\n"
}

fn holders_line(ids: [Id]) -> Text { "ids {ids.map(id => "{id}").join(" ")}\n" }

fn print_pairs(pairs: [Pair], print: fn([u8]) fails io.Error) -> LastLine {
  for (number, id) in pairs { print("{number} {id}\n") }
  :end(pairs.size)
}

fn print_moves(moves: [Move], print: fn([u8]) fails io.Error) -> LastLine {
  for move in moves {
    print("moved {move.id} {move.from else entry.no_number_text} {move.to}\n")
  }

  :end(moves.size)
}

fn refusal_words(refusal: Refusal) -> Text {
  match refusal {
    :no_transaction => "no-transaction"
    :in_transaction => "in-transaction"
    :absent => "absent"
    :duplicate(Conflict { number, first, second }) => "duplicate {number} {first} {second}"
    :full => "full"
    :repeated => "repeated"
    :no_room => "no-room"
  }
}
