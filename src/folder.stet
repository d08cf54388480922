// The folder and its data files. This is the only module that touches them.
import file_details
import io
import system
import unix
import ./committed { NetChanges, State }
import ./entry { Seq }
import ./formats { BaseReader, Damage, LogReader }

// The path isn't a folder and can't be made one, or the system can't keep others out of it.
pub data BadFolder {}

BadFolder is Shown {
  fn text(self) -> LogLine { "bad folder" }
}

// The folder is open already, in this program or another.
pub data FolderInUse {}

FolderInUse is Shown {
  fn text(self) -> LogLine { "folder in use" }
}

// The data file that couldn't be read, written or forced.
pub type IoFailure = log | base | new_base

IoFailure is Shown {
  fn text(self) -> LogLine {
    match self {
      :log => "io log"
      :base => "io base"
      :new_base => "io base.new"
    }
  }
}

data Paths { folder: Path, log: Path, base: Path, new_base: Path }

fn Paths.new(folder: Path) -> Paths {
  Paths { folder, log: "{folder}/log", base: "{folder}/base", new_base: "{folder}/base.new" }
}

// An open file or folder, with its metadata as the program last found or left it. While it's open,
// no later file can get its inode and be taken for it.
//
// A close fails after a failed sync, and the runtime would print a warning if it made that close
// itself. The cleanup ignores the result, since no write counts until it has been forced.
unique type HeldFile { file: io.File, id: system.FileId, last_seen: unix.Metadata }
  cleanup system.Disk.close(id)

fn HeldFile.new(take file: io.File) -> HeldFile {
  HeldFile { id: file.handle.id(), last_seen: file_details.metadata_of(file), file }
}

// Forces the program's own writes to storage, and notes how they left the file, so that they aren't
// taken for someone else's.
fn HeldFile.force(edit self) {
  @file.sync()
  @last_seen = file_details.metadata_of(@file)
}

// R20. None stands for a missing file. Permissions and the other times are left out, since `chmod`
// and `cp` may change them.
fn is_unchanged(found: unix.Metadata?, last_seen: unix.Metadata?) -> Bool {
  now = found else return last_seen is none
  was = last_seen else return false
  now.is_same_file(was) and now.size == was.size and now.modified == was.modified
}

// The log isn't opened for writing until it has to be, so a run that only reads creates no file.
type LogHandle = missing | read_only(HeldFile) | writable(HeldFile)

fn LogHandle.held(self) -> read HeldFile? {
  match self {
    :missing => none
    :read_only(held) | :writable(held) => held
  }
}

// Returns the file to write to. The first call opens it, and creates it if it's missing.
fn LogHandle.for_writing(edit self, paths: Paths) -> edit HeldFile fails io.Error {
  if self is not :writable(_) {
    // The run that made the folder may have been killed before it did this.
    io.sync_parent(paths.folder)
    self = :writable(HeldFile.new(io.open_to_write(paths.log)))
  }

  if edit self is :writable(held) { held } else { panic("it has just been made writable") }
}

type LogFile {
  handle: LogHandle,
  size: Size,  // Where the last whole line ends.
}

fn LogFile.new(take found: HeldFile?, size: Size) -> LogFile {
  LogFile { handle: if take found is some(held) { :read_only(held) } else { :missing }, size }
}

// Adds a line and forces it to storage. After a failure, the log can't be written again.
fn LogFile.add_line(edit self, paths: Paths, line: Str) {
  edit held = @handle.for_writing(paths)
  {
    held.file.write_at(@size, line)
    held.force()
  } catch failure {
    // `resize` wouldn't work after a failed sync. If this fails too, reopening finds the line whole
    // or torn.
    cut = system.Disk.truncate_and_reopen(held.file.handle, @size)
    if cut is :ok(reopened) { _ = system.Disk.close(reopened) }
    fail failure
  }

  @size += line.size
}

fn LogFile.cut_to(edit self, paths: Paths, size: Size) {
  edit held = @handle.for_writing(paths)
  held.file.resize(size)
  held.force()
  @size = size
}

// R20. The test of the size catches a log that was resized during the last write.
fn LogFile.matches(self, found: unix.Metadata?) -> Bool {
  is_unchanged(found, @handle.held()?.last_seen) and (found?.size else 0) == @size
}

pub unique type Folder {
  paths: Paths,
  lock: HeldFile,  // Every other opening is refused until this is dropped.
  base: HeldFile?,
  log: LogFile,
  // After a failed write, what the files hold isn't known, so nothing more is written to them.
  failure: IoFailure? = none,
}

pub data Opened { folder: Folder, state: State, torn_bytes: Size }

spec fn has_locked() -> Bool {
  last unix.FileControl.flock(_, mode) returned :done and mode is :exclusive
}

// Creates the folder if it's absent, and recovers the committed state from it (R11, R12).
pub fn open(path: Path) -> Opened {
  // It only succeeds once the system has given it the folder to itself. Until then it doesn't look
  // at a data file, since another holder could be changing it.
  claim if succeeds { has_locked() }
  claim before open_data_file(_) { has_locked() }
  claim before Folder.tidy(_, _) { has_locked() }

  // No file is changed until all the checks have passed.
  claim before Folder.tidy(_, _) { LogReader.finish returned _ }
  claim never uses files except [files.read, make_if_absent, lock_folder, Folder.tidy]

  // No damage is passed over, and the state is the one that the log's reader ended with.
  claim before Folder.tidy(_, _) {
    BaseReader.add_line never failed
      and BaseReader.finish never failed
      and LogReader.add_line never failed
  }

  claim if succeeds {
    last LogReader.finish returned state and identical(result.state, state)
  }

  make_if_absent(path) catch _ { fail BadFolder {} }
  lock = lock_folder(path)
  paths = Paths.new(path)
  base = open_data_file(paths.base) catch _ { fail IoFailure.base }
  base_state = read_base(base) catch io.Error(_) { fail IoFailure.base }

  log = open_data_file(paths.log) catch _ { fail IoFailure.log }
  var reader = LogReader.new(base_state)
  extent = read_log(log, edit reader) catch io.Error(_) { fail IoFailure.log }

  state = reader.finish()
  var folder = Folder { paths, lock, base, log: LogFile.new(log, extent.whole_bytes) }
  folder.tidy(is_torn: extent.torn_bytes > 0)
  Opened { folder, state, torn_bytes: extent.torn_bytes }
}

fn make_if_absent(path: Path) {
  if io.stat(path)?.kind == :folder { return }

  // Another opening may have just made it. If it isn't a folder, locking it fails.
  file_details.make_folder(path, 0o777) catch io.Error { reason: :exists, .. } {}
}

// The lock is on the folder itself, so it needs no file, holds by any path, and ends with the
// process. `io.lock` takes the same one, but would add the clock and randomness to SPEC.md's Reach.
fn lock_folder(path: Path) -> HeldFile {
  // R19: Locking makes and changes no file.
  claim never uses files except [files.read, io.Folder.open_to_edit, unix.FileControl.flock]

  handle = io.Folder.open_to_edit(path).into_handle() catch _ { fail BadFolder {} }
  folder = HeldFile.new(io.File.of(handle, path.display())) catch _ { fail BadFolder {} }
  match unix.FileControl.flock(folder.file.handle, :exclusive) {
    :done => folder
    :failed(:busy) => fail FolderInUse {}
    :failed(_) => fail BadFolder {}
  }
}

fn read_base(base: HeldFile?) -> State {
  some(held) = base else return State.empty()
  var reader = BaseReader.new()
  extent = read_lines(held.file, line => reader.add_line(line))
  if extent.torn_bytes > 0 { fail Damage.base }
  reader.finish()
}

fn read_log(log: HeldFile?, edit reader: LogReader) -> Extent {
  some(held) = log else return Extent { whole_bytes: 0, torn_bytes: 0 }
  read_lines(held.file, line => reader.add_line(line))
}

// Opens a data file to read it, or returns none if it's missing.
fn open_data_file(path: Path) -> HeldFile? {
  // A file only counts as missing if nothing has its name, not even a link.
  claim if succeeds and result is none { file_details.metadata(follow: false) returned none }

  if find_data_file(path) is none { return none }
  HeldFile.new(file_details.open_regular_file(path))
}

// Describes what a data file's name leads to, or returns none if nothing has that name.
fn find_data_file(path: Path) -> unix.Metadata? {
  named = try file_details.metadata(path, follow: false)
  if named.kind is not :link { return named }
  file_details.metadata(path, follow: true) else fail io.error(path, :missing)
}

// How many of a file's bytes come up to its last LF, and how many after it.
data Extent { whole_bytes: Size, torn_bytes: Size }

// Passes each whole line to `add_line`, without its LF.
fn read_lines(file: io.File, add_line: fn([u8]) fails Damage) -> Extent {
  var reader = file.reader()
  var whole_bytes: Size = 0
  while reader.read_until('\n') is some(line) {
    has_line_feed = reader.position() > whole_bytes + line.size
    if not has_line_feed { return Extent { whole_bytes, torn_bytes: line.size } }
    add_line(line)
    whole_bytes = reader.position()
  }

  Extent { whole_bytes, torn_bytes: 0 }
}

// Settles what a kill left unfinished.
fn Folder.tidy(edit self, is_torn: Bool) {
  claim if succeeds { old @log.handle is :missing or io.File.sync returned _ }

  // R12: It only cuts a log that's torn, and only at its recorded end.
  claim before io.File.resize(_, size) { is_torn and size == old @log.size }
  claim if succeeds {
    @log.size == old @log.size and (not is_torn or io.File.resize returned _)
  }

  // A whole last line may never have been forced. It's about to be shown and built on, so a power
  // cut mustn't take it away. Even an empty log is forced: if a power cut undid a checkpoint's
  // emptying of it, the next line would lie on top of the old ones.
  {
    if is_torn {
      @log.cut_to(@paths, @log.size)
    } else if @log.handle.held() is some(held) {
      held.file.sync()
    }
  } catch _ {
    fail IoFailure.log
  }

  {
    if io.exists(@paths.new_base) { io.remove(@paths.new_base) }
  } catch _ {
    fail IoFailure.new_base
  }
}

// Adds a commit to the log (R7).
pub fn Folder.append(edit self, seq: Seq, net: NetChanges) {
  // R20: No file is touched until the folder has passed its check.
  claim before LogFile.add_line(_, _, _) { Folder.check_may_write returned _ }
  claim before io.open_to_write(_, _, _) { Folder.check_may_write returned _ }
  claim before io.File.write_at(_, _, _) { Folder.check_may_write returned _ }

  // It only succeeds once the line has been written and then forced to storage.
  claim if succeeds { io.File.sync returned _ }
  claim before io.File.sync(_) { io.File.write_at returned _ }

  // It writes the commit's line once, where the last whole line ends.
  claim io.File.write_at.calls.size <= 1
  claim before io.File.write_at(_, at, bytes) {
    at == old @log.size and bytes == formats.log_line(seq, net)
  }

  claim if succeeds { @log.size == old @log.size + formats.log_line(seq, net).size }

  // If the write or the sync fails, it tries to cut that line off, and nothing else.
  claim after io.File.write_at failed _ { system.Disk.truncate_and_reopen called }
  claim after io.File.sync failed _ { system.Disk.truncate_and_reopen called }
  claim before system.Disk.truncate_and_reopen(_, size) { size == old @log.size }
  claim io.File.resize never called
  claim if succeeds { system.Disk.truncate_and_reopen never called }

  // After a failure, nothing more is written.
  claim fails == (@failure is not none)
  claim if old @failure is not none { fails and io.File.write_at never called }

  @check_may_write()
  @log.add_line(@paths, formats.log_line(seq, net)) catch _ { fail @stop_writing(:log) }
}

// Saves the state as the base, and empties the log (R10).
pub fn Folder.checkpoint(edit self, state: State) {
  // R20: No file is touched until the folder has passed its check.
  claim before io.create_new(_, _) { Folder.check_may_write returned _ }

  // The base is only replaced by a file that has been forced to storage, and the log is only
  // emptied after a rename that forces the folder.
  claim before io.rename(_, _, _) { io.File.sync returned _ }
  claim before io.File.resize(_, _) { io.rename(durable: true) returned _ }

  // That sync comes after the whole state has been written.
  claim before io.rename(_, _, _) {
    (any formats.write_base(written, _) returned _ { identical(written, state) })
      and after io.File.add returned _ { io.File.sync returned _ }
  }

  // It only succeeds once the emptied log has been forced too.
  claim if succeeds { @log.size == 0 and io.File.resize(size: 0) returned _ }
  claim if succeeds {
    after io.File.resize returned _ { io.File.sync returned _ }
  }

  // After a failure, nothing more is written.
  claim fails == (@failure is not none)
  claim if old @failure is not none { fails and io.create_new never called }

  @check_may_write()
  {
    draft = HeldFile.new(io.create_new(@paths.new_base, replacing: @paths.base))
    formats.write_base(state, piece => draft.file.add(piece))
    draft.file.sync()
  } catch _ {
    fail @stop_writing(:new_base)
  }

  // The rename forces the folder too.
  io.rename(@paths.new_base, @paths.base) catch _ { fail @stop_writing(:base) }
  @base = open_data_file(@paths.base) catch _ { fail @stop_writing(:base) }
  @log.cut_to(@paths, 0) catch _ { fail @stop_writing(:log) }
}

// Fails after an earlier failure, or if someone else has changed or linked the files (R20, R21), or
// displaced the folder. A write could then be lost on reopening, or undo commits that aren't this
// program's.
fn Folder.check_may_write(edit self) {
  claim never uses files except [files.read]

  if @failure is some(earlier) { fail earlier }

  base = find_data_file(@paths.base) catch _ { fail @stop_writing(:base) }
  if not is_unchanged(base, @base?.last_seen) { fail @stop_writing(:base) }

  log = find_data_file(@paths.log) catch _ { fail @stop_writing(:log) }
  if not @log.matches(log) { fail @stop_writing(:log) }

  // R21: Unlike the base, the log is written in place, so a write would show under its other names.
  if log is some(found) and found.links > 1 { fail @stop_writing(:log) }

  is_displaced = @is_displaced() catch _ { fail @stop_writing(:log) }
  if is_displaced { fail @stop_writing(:log) }
}

// Another folder has taken this one's path. The lock keeps nobody out of that, whatever it holds.
fn Folder.is_displaced(self) -> Bool {
  file_details.metadata(@paths.folder, follow: true) is some(found)
    and not found.is_same_file(@lock.last_seen)
}

fn Folder.stop_writing(edit self, failure: IoFailure) -> IoFailure {
  @failure = failure
  failure
}
