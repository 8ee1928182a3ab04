// The wear log, a CSV file that every fixture adds a row to after each cycle.
import csv
import error
import io
import semaphore
import tasks
import ./plan { Count, Milliohms, Name }

const header = "time,fixture,cycle,milliohms,discharge\n"

// A contact that has worn through has no resistance to measure.
pub type Reading = milliohms(Milliohms) | open_circuit

pub Reading is Shown {
  fn text(self) -> Text {
    match self {
      :milliohms(amount) => amount.text()
      :open_circuit => "open_circuit"
    }
  }
}

// What became of a cycle's discharge.
pub type Discharge = not_due | delivered | ground_open | skipped

pub data Entry { fixture: Name, cycle: Count, reading: Reading, discharge: Discharge }

// A write waits for the disk, so the fixtures take turns. This has one permit.
pub shared port Line = semaphore.Semaphore

// Holds the open file between writes. A write that fails doesn't put it back, so no row ever
// follows a lost or torn one.
pub shared port Shelf = OpenLog { take_out, put_back }

pub type OpenLog { file: io.Appender? }

fn OpenLog.take_out(edit self) -> io.Appender? { @file.take() }

fn OpenLog.put_back(edit self, take file: io.Appender) { @file = file }

// A log that this run has to itself, and hasn't written to.
pub type EmptyLog { file: io.Appender }

// Opens a new or empty file, and keeps other runs out of it. A second run's rows would start again
// from cycle 1, so it fails if the file has anything in it.
pub fn open(path: Path) -> EmptyLog {
  claim if succeeds { result.file.size == 0 }

  file = io.open_appender(path, wait: 0s)
  if file.size > 0 { fail io.error(path, :exists) }
  if is_printed_to(path) {
    fail error.other("the log is also where this command prints")
  }

  EmptyLog { file }
}

// A warning that landed among the rows would stop every fixture.
fn is_printed_to(path: Path) -> Bool {
  (io.is_same_file(path, "/dev/stdout") or io.is_same_file(path, "/dev/stderr")) catch _ {
    false  // An output that can't be looked up is no reason to refuse the run.
  }
}

// Saves the header, and so fails if the disk is already full.
pub fn EmptyLog.begin(take self) -> OpenLog {
  claim before io.Appender.add(_, bytes) { bytes == header.bytes and io.Appender.add never called }

  var file = take @file
  file.add(header)
  file.sync()
  OpenLog { file }
}

// Returns true once the entry is on the disk. A cancel doesn't stop it, as the cycle has been run.
pub fn record(entry: Entry) -> Bool {
  claim before append(appended) { appended == entry and append never called }
  claim result == append returned true

  tasks.uncanceled(forever, () => semaphore.with_permit(Line, () => append(entry))) catch e {
    Log.line("matecycle: can't write the wear log: {e}")
    false
  }
}

fn append(entry: Entry) -> Bool {
  // It writes this entry's row once, and nothing else.
  claim before io.Appender.add(_, bytes) {
    io.Appender.add never called
      and any row(written, _) returned text { written == entry and bytes == text.bytes }
  }

  // The row is on the disk before it's confirmed, and before any other can follow it.
  claim (succeeds and result) == Shelf.put_back called
  claim before Shelf.put_back(_) {
    io.Appender.add returned _ and after io.Appender.add returned _ { io.Appender.sync returned _ }
  }

  var file = Shelf.take_out() else return false
  file.add(row(entry, Clock.now()))
  file.sync()
  Shelf.put_back(file)
  true
}

// The last cell is always a word, so that a reader can spot a row that a power cut has torn.
fn row(entry: Entry, now: Moment) -> Text {
  var writer = csv.Writer.for_people(',', line_ending: :lf)
  writer.write_row([
    "{now}",
    entry.fixture,
    "{entry.cycle}",
    "{entry.reading}",
    entry.discharge.name,
  ])
  writer.take_text()
}
