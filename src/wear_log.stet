// The wear log's file, which every fixture adds a row to after each cycle.
import error
import io
import semaphore
import system { Disk }
import tasks
import unix { Process }
import ./sealed_file { SealedFile }
import ./wear_row { Entry, header }

// A write waits for the disk, so the fixtures take turns. This has one permit.
pub shared port WriteLock = semaphore.Semaphore

// Holds the open file between writes. A write that fails doesn't put it back, so no row ever
// follows a lost or torn one.
pub shared port Shelf = OpenLog { take_out, put_back }

pub type OpenLog { file: SealedFile? }

fn OpenLog.take_out(edit self) -> SealedFile? { @file.take() }

fn OpenLog.put_back(edit self, take file: SealedFile) { @file = file }

// A log that this run has to itself, and hasn't changed. Any bytes past `whole_size` are a torn
// row. Its seal is of the log as it will be once it has begun.
pub type HeldLog { file: SealedFile, pub readonly whole_size: Size }

// Opens a new or empty file, and keeps other runs out of it. A second run's rows would start again
// from cycle 1, so it fails if the file has anything in it but the header.
pub fn open(path: Path) -> HeldLog {
  claim never uses files except [files.read, io.open_appender]
  claim if succeeds and result.file.appender.size > 0 {
    result.file.appender.size == header.size
      and any io.File.read_exact(_, at, _) returned found { at == 0 and found == header.bytes }
  }

  claim if succeeds { result.whole_size == result.file.appender.size }

  appender = io.open_appender(path, wait: 0s)
  if appender.size > 0 and not has_only_header(appender) { fail io.error(path, :exists) }
  refuse_if_printed_to(path)
  HeldLog { whole_size: appender.size, file: SealedFile.new(appender, header) }
}

pub data Reopened { log: HeldLog, contents: List<u8> }

// Opens an earlier run's log, keeps other runs out of it, and reads it.
pub fn reopen(path: Path) -> Reopened {
  claim never uses files except [files.read, io.open_appender]
  claim before io.open_appender { io.stat returned some(_) }
  claim if succeeds {
    any io.File.read_all(_) returned found { found == result.contents and found.size > 0 }
  }

  // Only what follows the last line ending counts as torn.
  claim if succeeds {
    every at, byte in result.contents { byte != '\n' or at < result.log.whole_size }
  }

  // Opening a missing log would create it, even through a link.
  if io.stat(path) is none { fail io.error(path, :missing) }
  appender = io.open_appender(path, wait: 0s)
  refuse_if_printed_to(path)

  contents = appender.file.read_all()
  if contents.is_empty() {
    fail error.other("{path.display()} is empty, so there's nothing to resume")
  }

  whole_size = if contents.find_last('\n') is some(at) { at + 1 } else { 0 }
  log = HeldLog { file: SealedFile.new(appender, contents[..whole_size]), whole_size }
  Reopened { log, contents }
}

fn has_only_header(log: io.Appender) -> Bool {
  log.size == header.size and log.file.read_exact(0, header.size) == header.bytes
}

// A warning that landed among the rows would stop every fixture.
fn refuse_if_printed_to(path: Path) {
  is_printed_to = (io.is_same_file(path, "/dev/stdout")
      or io.is_same_file(path, "/dev/stderr")) catch _ {
    false  // An output that can't be looked up is no reason to refuse the run.
  }

  if is_printed_to {
    fail error.other("the log is also where this command prints")
  }
}

// A run that was killed may not have synced its last row, which a power cut could still lose.
pub fn HeldLog.close_unchanged(take self) {
  claim never uses files except [files.read, io.Appender.sync]
  claim if succeeds { io.Appender.sync returned _ }

  var file = take @file
  file.appender.sync()
}

// Saves the header unless it's there, and removes any torn row. It fails if the disk is full.
pub fn HeldLog.begin(take self) -> OpenLog {
  // It writes only the header, and only to a file that has nothing in it.
  claim never uses files except [files.read, io.Appender.add, io.Appender.sync, io.Appender.cut_to]
  claim before io.Appender.add(log, bytes) {
    log.size == 0 and bytes == header.bytes and io.Appender.add never called
  }

  // It removes only a torn row, and only once the rest is on the disk.
  claim before io.Appender.cut_to(_, size) {
    size == @whole_size and size < @file.appender.size and io.Appender.sync returned _
  }

  is_torn = @file.appender.size > @whole_size
  var file = take @file
  if file.appender.size == 0 {
    file.appender.add(header)
  } else if not can_grow(file.appender) {
    fail file.appender.file.error(:full)
  }

  // A run that was killed may not have synced its last row. If a power cut lost that row, the next
  // run would take the cycle after it for a new one, and could zap it again.
  file.appender.sync()
  if is_torn { remove_torn_row(file, @whole_size) } else { OpenLog { file } }
}

// A refused run leaves the log as it was. So this fails only if the row is still there, and after
// any other failure it returns a log that takes no rows.
fn remove_torn_row(take file: SealedFile, whole_size: Size) -> OpenLog {
  claim if fails {
    any io.File.size(_) returned size { size > whole_size }
  }

  {
    file.appender.cut_to(whole_size)
    Log.line("matecycle: removed a torn row from the end of the log")
    file.appender.sync()
  } catch e {
    is_still_there = (file.appender.file.size() > whole_size) catch _ { false }
    if is_still_there { fail e }
    report("matecycle: the wear log failed as its torn row was removed", e)
    return OpenLog { file: none }
  }

  OpenLog { file }
}

// This asks, since a trial write could leave the log changed by a run that's then refused.
fn can_grow(log: io.Appender) -> Bool {
  if Disk.free_space(log.file.handle) is :ok(0) { return false }
  not (Process.resource_limit(:file_size) is :ok(limit, _) and limit <= log.size)
}

// Returns true once the entry is on the disk. A cancel doesn't stop it, as the cycle has been run.
pub fn record(entry: Entry) -> Bool {
  claim before append(appended) { appended == entry and append never called }
  claim result == append returned true

  tasks.uncanceled(forever, () => semaphore.with_permit(WriteLock, () => append(entry))) catch e {
    match e {
      io.Error(failure) => report("matecycle: can't write the wear log", failure)
      tasks.CancelReason(reason) => Log.line("matecycle: can't write the wear log: {reason}")
    }

    false
  }
}

fn append(entry: Entry) -> Bool {
  // It writes this entry's row once, and nothing else.
  claim before io.Appender.add(_, bytes) {
    io.Appender.add never called
      and any wear_row.format(written, _) returned text { written == entry and bytes == text.bytes }
  }

  // The row is on the disk before it's confirmed, and before any other can follow it.
  claim (succeeds and result) == Shelf.put_back called
  claim before Shelf.put_back(_) {
    io.Appender.add returned _ and after io.Appender.add returned _ { io.Appender.sync returned _ }
  }

  var file = Shelf.take_out() else return false
  file.add(wear_row.format(entry, "{Clock.now()}"))
  file.appender.sync()
  Shelf.put_back(file)
  true
}

// Prints a failure of the log, with the warning that it calls for. A run uses the file no more
// after a failure, so it warns at most once.
pub fn report(context: LogLine, failure: io.Error) {
  Log.line("{context}: {failure}")
  if failure.reason is :changed {
    Log.line("matecycle: if the log has lost rows, resuming will zap those cycles again")
  }
}
