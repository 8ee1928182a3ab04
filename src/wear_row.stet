// The format of the wear log: a header, and then a row of CSV for each cycle.
import csv
import time
import ./plan { Count, Milliohms, Name }

pub const header = "time,fixture,cycle,milliohms,discharge\n"

// A contact that has worn through has no resistance to measure.
pub type Reading = milliohms(Milliohms) | open_circuit

pub Reading is Shown {
  fn text(self) -> Text {
    match self {
      :milliohms(amount) => amount.text()
      :open_circuit => "open_circuit"
    }
  }
}

// The log and the jigs each have a word of their own for an open circuit.
pub fn Reading.parse(text: Str, open_word: Str) -> Reading? {
  if text == open_word { return :open_circuit }
  amount = try Milliohms.read(text)
  if amount < 0 { none } else { :milliohms(amount) }
}

// What became of a cycle's discharge. It's unknown if an earlier run may have given it.
pub type Discharge = not_due | delivered | ground_open | skipped | unknown

pub data Entry { fixture: Name, cycle: Count, reading: Reading, discharge: Discharge }

// The last cell is always a word, so that a reader can spot a row that a power cut has torn.
pub fn format(entry: Entry, written_at: Str) -> Text {
  var writer = csv.Writer.for_people(',', line_ending: :lf)
  writer.write_row([
    written_at,
    entry.fixture,
    "{entry.cycle}",
    "{entry.reading}",
    entry.discharge.name,
  ])
  writer.take_text()
}

// Reads a line without its LF. It returns none unless `format` would write exactly that line.
pub fn parse(line: [u8]) -> Entry? {
  text = try line.utf8()
  rows = csv.rows(text, ',') catch _ { return none }
  [[written_at, name, cycle, reading, discharge]] = rows else return none
  entry = Entry {
    fixture: try Name.of(csv.unescape_formula(name)),
    cycle: try Count.of(try cycle.to_int()),
    reading: try Reading.parse(reading, open_word: "open_circuit"),
    discharge: try Discharge.from_name(discharge),
  }

  if is_time(written_at) and format(entry, written_at) == "{text}\n" { entry } else { none }
}

// A time is in UTC, to three or six places.
fn is_time(cell: Str) -> Bool {
  moment = time.parse(cell) else return false
  shortest = "{moment}"
  cell == shortest or (moment.micros() % 1000 == 0 and cell == shortest.replace("Z", "000Z"))
}
