// main FOLDER
//
// Opens the folder, and answers the operations on standard input, one a line.
import io
import system
import ./driver
import ./folder { BadFolder, FolderInUse, IoFailure }
import ./formats { Damage }
import ./registry { Registry }

// R5, R9: Once the folder is open, only a commit or a checkpoint changes a file.
claim never uses files except [files.read, Registry.open, Registry.commit, Registry.checkpoint]

fn run(path: Path) {
  var registry = Registry.open(path)
  if registry.torn_bytes > 0 { Log.line("torn: dropped {registry.torn_bytes} bytes") }

  var input = io.stdin()
  while input.read_until('\n') is some(line) {
    // This flushes the answer before the next line is read.
    io.with_stdout(print => driver.answer(edit registry, line, print))
  }
}

fn main() -> u8 {
  arguments = Env.args()
  if arguments.is_empty() { return io.report(2, "usage: missing folder") }
  [path] = arguments else return io.report(2, "usage: one folder only")

  run("{path}") catch failure {
    return match failure {
      BadFolder(bad) => io.report(2, "{bad}")
      Damage(damage) => io.report(3, "{damage}")
      IoFailure(file) => io.report(4, "{file}")
      FolderInUse(in_use) => io.report(5, "{in_use}")
      io.Error(stream) => io.report(4, "io {system.unquoted_line(stream.path)}")
    }
  }

  0
}
