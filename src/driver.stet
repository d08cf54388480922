// The driver's language: one line in, and its answer out.
import io
import ./block { Block }
import ./entry { Id, Number, Record }
import ./folder
import ./index { Conflict, Pair }
import ./registry { Move, Refusal, Registry }

table Command | argument_count: Int | needs_transaction: Bool {
  begin       | 0                   | false
  put         | 3                   | true
  del         | 1                   | true
  commit      | 0                   | true
  abort       | 0                   | true
  get         | 1                   | false
  find        | 1                   | false
  list        | 0                   | false
  range       | 2                   | false
  dump        | 0                   | false
  checkpoint  | 0                   | false
  unassigned  | 0                   | false
  block       | 2                   | false
  next        | 2                   | false
  assign      | 3                   | true
  pack        | 2                   | true
}

// R18: In `assign`, this stands for the IDs of all the unassigned entries.
const all_unassigned_word = "unassigned"

// What can be wrong with a line itself.
table Mistake | word: Str {
  bad_text    | "bad-text"
  unknown     | "unknown"
  missing     | "missing"
  extra       | "extra"
  bad_id      | "bad-id"
  bad_number  | "bad-number"
  bad_title   | "bad-title"
  bad_block   | "bad-block"
}

// Carries out a line, which has no LF, and passes each line of its answer to `print`.
pub fn answer(edit registry: Registry, line: [u8], print: fn([u8]) fails io.Error) {
  if line.is_empty() { return }
  {
    (command, arguments) = split_command(line)
    perform(edit registry, command, arguments, print)
  } catch failure {
    match failure {
      Mistake(mistake) => print("error {mistake.word}\n")
      Refusal(refusal) => print("error {refusal_words(refusal)}\n")
      folder.IoFailure(file) => fail file
      io.Error(lost) => fail lost
    }
  }
}

// Returns the command with exactly as many arguments as it takes. The title of `put` and the IDs of
// `assign` are each one argument, which is the rest of the line.
fn split_command(line: [u8]) -> (Command, List<Str>) {
  text = line.utf8() else fail Mistake.bad_text
  (name, after_name) = text.cut(' ')
  command = Command.from_name(name) else fail Mistake.unknown

  var arguments = List<Str>(), rest = after_name
  for position in 1..=command.argument_count {
    remaining = rest else fail Mistake.missing
    is_rest = command is :put | :assign and position == command.argument_count
    (argument, after) = if is_rest { (remaining, none) } else { remaining.cut(' ') }
    arguments.push(argument)
    rest = after
  }

  if rest is not none { fail Mistake.extra }
  (command, arguments)
}

fn perform(
  edit registry: Registry,
  command: Command,
  arguments: [Str],
  print: fn([u8]) fails io.Error,
) {
  // The registry checks this too, but it has to be answered ahead of a malformed argument.
  if command.needs_transaction and not registry.is_in_transaction { fail Refusal.no_transaction }

  match command {
    :begin => registry.begin()
    :put => registry.put(read_id(arguments[0]), read_record(arguments[1], arguments[2]))
    :del => registry.delete(read_id(arguments[0]))
    :abort => registry.abort()
    :checkpoint => registry.checkpoint()
    :commit => return print("ok {registry.commit()}\n")
    :get => {
      id = read_id(arguments[0])
      return print(if registry.get(id) is some(record) { entry_line(id, record) } else { "none\n" })
    }
    :find => return print(holders_line(registry.find(read_number(arguments[0]))))
    :list => return print_pairs(registry.list(), print)
    :range => {
      return print_pairs(
        registry.range(read_number(arguments[0]), read_number(arguments[1])),
        print,
      )
    }
    :dump => {
      count = registry.dump((id, record) => print(entry_line(id, record)))
      return print("end {count}\n")
    }
    :unassigned => {
      count = registry.unassigned((id, record) => print(entry_line(id, record)))
      return print("end {count}\n")
    }
    :block => return print_pairs(registry.block(read_block(arguments[0], arguments[1])), print)
    :next => {
      free = registry.next(read_block(arguments[0], arguments[1]))
      return print(if free is some(number) { "number {number}\n" } else { "none\n" })
    }
    :assign => {
      numbers = read_block(arguments[0], arguments[1])
      moves = if arguments[2] == all_unassigned_word {
        registry.assign_unassigned(numbers)
      } else {
        registry.assign(numbers, read_ids(arguments[2]))
      }

      return print_moves(moves, print)
    }
    :pack => return print_moves(registry.pack(read_block(arguments[0], arguments[1])), print)
  }

  print("ok\n")
}

fn read_id(word: Str) -> Id { entry.parse_id(word) else fail Mistake.bad_id }

fn read_ids(words: Str) -> List<Id> { words.split(' ').map(word => read_id(word)) }

fn read_number(word: Str) -> Number { entry.parse_number(word) else fail Mistake.bad_number }

fn read_block(first: Str, last: Str) -> Block {
  Block.between(read_number(first), read_number(last)) else fail Mistake.bad_block
}

fn read_record(number_word: Str, title: Str) -> Record {
  number: Number? = if number_word == entry.no_number_text {
    none
  } else {
    read_number(number_word)
  }

  Record { number, title: entry.parse_title(title) else fail Mistake.bad_title }
}

fn entry_line(id: Id, record: Record) -> Text {
  "entry {id} {record.number_text()} {record.title}\n"
}

fn holders_line(ids: [Id]) -> Text {
  if ids.is_empty() { "none\n" } else { "ids {ids.map(id => "{id}").join(" ")}\n" }
}

fn print_pairs(pairs: [Pair], print: fn([u8]) fails io.Error) {
  for (number, id) in pairs { print("{number} {id}\n") }
  print("end {pairs.size}\n")
}

fn print_moves(moves: [Move], print: fn([u8]) fails io.Error) {
  for move in moves {
    print("moved {move.id} {move.from else entry.no_number_text} {move.to}\n")
  }

  print("end {moves.size}\n")
}

fn refusal_words(refusal: Refusal) -> Text {
  match refusal {
    :no_transaction => "no-transaction"
    :in_transaction => "in-transaction"
    :absent => "absent"
    :duplicate(Conflict { number, first, second }) => "duplicate {number} {first} {second}"
    :full => "full"
    :repeated => "repeated"
    :no_room => "no-room"
  }
}
