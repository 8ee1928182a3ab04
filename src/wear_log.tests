import file_details
import system { FakeDisk }
import unix { FakeProcess }
import ./helpers/logs { saved_rows }

with Fs, Disk, FileInfo, FileControl = FakeDisk.new(),
  Line = semaphore.Semaphore.new(1),
  Process = FakeProcess.new()

fn entry(fixture: Name, cycle: Count) -> Entry {
  Entry { fixture, cycle, reading: :milliohms(12.5), discharge: :not_due }
}

test "a row has the time, the fixture, the cycle, the reading and the discharge" {
  expect row(entry("usb-a", 7), "{Moment.epoch()}")
    == "1970-01-01T00:00:00.000Z,usb-a,7,12.500,not_due\n"

  worn = Entry { fixture: "lot 4, left", cycle: 8, reading: :open_circuit, discharge: :ground_open }
  expect row(worn, "{Moment.epoch()}")
    == "1970-01-01T00:00:00.000Z,\"lot 4, left\",8,open_circuit,ground_open\n"
}

// Otherwise two fixtures' rows could be taken for one's, with every cycle number twice.
test "a row reads back as its entry, so different names stay different" (written: Entry) {
  expect_read_back(written)
}

test "names that need quoting or escaping read back" {
  expect_read_back(
    entry(each("=a", "'=a", "''=a", "'a", "-5 kr", "a,=b", "a,'=b", `a"b`, " a "), 1)
  )
}

fn expect_read_back(written: Entry) {
  text = row(written, "{Moment.epoch()}")
  rows = csv.rows(text, ',')
  expect text.count("\n") == 1 and text.ends_with("\n") and rows.size == 1
  expect rows[0][1..].map(cell => csv.unescape_formula(cell))
    == [written.fixture, "{written.cycle}", "{written.reading}", written.discharge.name]
}

test "any row that a run writes is parsed as its entry" (written: Entry, micros: u32) {
  line = row(written, "{Moment.epoch() + 1us * Int(micros)}").trim_suffix("\n")

  // A jig's negative reading never reaches the log.
  is_negative = written.reading is :milliohms(amount) and amount < 0
  expect parse_row(line) == if is_negative { none } else { written }
}

test "a name that needs quoting or escaping is parsed as itself" {
  written =
    entry(each("=a", "'=a", "''=a", "'a", "-12V", "-5", "a,=b", "a,'=b", `a"b`, " a ", "é@"), 1)
  expect parse_row(row(written, "{Moment.epoch()}").trim_suffix("\n")) == written
}

const good_row = "2027-01-07T08:13:27.213617Z,a,7,12.500,not_due"

test "a row's time has three places or six" {
  expect parse_row(good_row.replace("617", each("617", "000", ""))) == entry("a", 7)
}

const row_mistakes: List<(Text, Text)> = [
  (good_row, ""),
  ("2027", "\u{feff}2027"),
  ("not_due", "not_due\r"),
  ("not_due", "not_due,"),
  (",not_due", ""),
  ("not_due", "not_du"),
  ("not_due", "NOT_DUE"),
  ("01-07", "02-30"),
  ("T", " "),
  ("Z", "+00:00"),
  (".213617", ""),
  ("617", "617000"),
  (",a,", ",,"),
  (",a,", `,"a",`),
  (",a,", `,"a,`),
  (",a,", ",=a,"),
  (",a,", ", a,"),
  (",a,", ",a\u{0},"),
  (",7,", ",0,"),
  (",7,", ",07,"),
  (",7,", ",+7,"),
  (",7,", ",99999999999999999999,"),
  ("12.500", "12.5"),
  ("12.500", "012.500"),
  ("12.500", "-0.000"),
  ("12.500", "OPEN"),
  ("12.500", ""),
]

test "a row that's nearly as a run writes it isn't parsed" {
  (good, bad) = row_mistakes[each(0..row_mistakes.size)]
  expect parse_row(good_row.replace(good, bad)) is none
}

expect parse_row(good_row.bytes.replace(",a,", [',', 0xff, ','])) is none

test "the header is written once, before the first row" {
  with Shelf = open("wear.csv").begin() {
    expect io.read_text("wear.csv") == "time,fixture,cycle,milliohms,discharge\n"
    expect record(entry("a", 1)) and record(entry("a", 2))
  }

  lines = io.read_text("wear.csv").lines().map(line => copy line)
  expect lines.size == 3 and lines[0] == "time,fixture,cycle,milliohms,discharge"
}

const header_line = logs.header

type Cut = Int where 0 <= it <= header_line.size

// The file has the header line, less its last bytes, and then other bytes.
test "a file is taken exactly if it's empty or just the header line, and else is left untouched" (
  cut: Cut,
  rest: List<u8>,
) {
  found = concat([header_line.bytes[..header_line.size - cut], rest])
  io.save("wear.csv", found)
  if found.is_empty() or found == header_line.bytes {
    with Shelf = open("wear.csv").begin() { expect record(entry("a", 1)) }
    text = io.read_text("wear.csv")
    expect text.starts_with(header_line)
      and text.lines().size == 2
      and saved_rows("a") == ["1,12.500,not_due"]
  } else {
    expect open("wear.csv") fails io.Error { reason: :exists, .. }
    expect io.read("wear.csv") == found
  }
}

test "a file that's nearly the header line is refused" {
  found = each(
    header_line.upper_ascii(),
    header_line.trim(),
    header_line.replace("\n", "\r"),
    header_line.replace("\n", "\r\n"),
    header_line + "\n",
    header_line + header_line,
    header_line + "2027-01-07T08:13:27.213617Z,a,1,10.001,not_due\n",
  )

  io.save("wear.csv", found)
  expect open("wear.csv") fails io.Error { reason: :exists, .. }
  expect io.read_text("wear.csv") == found
}

test "a log with just its header can't begin if it may not grow" {
  io.save("wear.csv", header_line)
  Process.limits[:file_size] = (each(0, header_line.size), 1000)
  expect open("wear.csv").begin() fails io.Error { reason: :full, .. }
}

test "a log with just its header can't begin if it has been added to since it was opened" {
  io.save("wear.csv", header_line)
  log = open("wear.csv")
  io.open_to_write("wear.csv").add("a note\n")
  expect log.begin() fails io.Error { reason: :changed, .. }
}

test "whatever the disk does, beginning leaves a log with just its header as it was" {
  io.save("wear.csv", header_line)
  simulate(() => {
    _ = open("wear.csv").begin() catch _ { return }
  })

  expect io.read_text("wear.csv") == header_line
}

test "a log that has rows, or is in use, is refused" {
  with Shelf = open("wear.csv").begin() {
    expect open("wear.csv") fails io.Error { reason: :busy, .. }
    expect record(entry("a", 1))
  }

  expect open("wear.csv") fails io.Error { reason: :exists, .. }
  expect saved_rows("a") == ["1,12.500,not_due"]
}

test "whatever the disk does, each confirmed row is kept and no row follows a gap" {
  names: List<Name> = ["a", "b", "c"]
  confirmed = with Shelf = open("wear.csv").begin() {
    // These callers carry on after a failure, which a fixture wouldn't.
    simulate(() => tasks.map(names, name => [1, 2, 3].count(cycle => record(entry(name, cycle)))))
  }

  for at, name in names {
    rows = saved_rows(name)
    expect rows.size >= confirmed[at]
    for place, saved in rows { expect saved == "{place + 1},12.500,not_due" }
  }
}

test "reopening refuses a log that's missing, empty or in use, and creates nothing" {
  expect reopen("wear.csv") fails io.Error { reason: :missing, .. }
  expect not io.exists("wear.csv")

  io.save("wear.csv", "")
  expect reopen("wear.csv") fails error.Error { .. }
  with Shelf = open("wear.csv").begin() {
    expect reopen("wear.csv") fails io.Error { reason: :busy, .. }
  }
}

const one_row = header_line + good_row + "\n"

test "a torn row stays until the log begins, and new rows then follow the whole ones" (
  tail: List<u8>,
) {
  whole = each(header_line, one_row)
  found = concat([whole, each("", good_row), tail.filter(byte => byte != '\n')])
  io.save("wear.csv", found)
  Reopened { log, contents } = reopen("wear.csv")
  expect contents == found and io.read("wear.csv") == found

  with Shelf = log.begin() {
    expect io.read_text("wear.csv") == whole
    expect record(entry("b", 1))
  }

  expect io.read_text("wear.csv").starts_with(whole) and saved_rows("b") == ["1,12.500,not_due"]
}

test "whatever the disk does, a log that fails to begin keeps even its torn row" {
  io.save("wear.csv", one_row + "2027")
  begun: OpenLog? = simulate(() => reopen("wear.csv").log.begin() catch _ { return none })
  text = io.read_text("wear.csv")
  match begun {
    none => expect text == one_row + "2027"
    some(OpenLog { file: some(_) }) => expect text == one_row

    // The disk failed during the cut, so no row may follow it.
    some(OpenLog { file: none }) => expect text == one_row or text == one_row + "2027"
  }
}

test "a row that's added after the log was read isn't cut off as torn" {
  io.save("wear.csv", one_row + "2027")
  Reopened { log, .. } = reopen("wear.csv")
  io.open_to_write("wear.csv").add("\n")
  expect log.begin() fails io.Error { reason: :changed, .. }
  expect io.read_text("wear.csv") == one_row + "2027\n"
}

// Begins a new log, or one that an earlier run left like this.
fn begin_on(found: Str) -> OpenLog {
  io.save("wear.csv", found)
  if found.size <= header_line.size {
    open("wear.csv").begin()
  } else {
    reopen("wear.csv").log.begin()
  }
}

// Writes over the log in place, a moment later. As `cp -p` does, it may put the file's time back.
fn save_in_place(contents: [u8], keeps_time: Bool) {
  _ = tasks.sleep(10ms)
  file = io.open_to_write("wear.csv")
  modified = file.stat().modified
  file.write_at(0, contents)
  file.resize(contents.size)
  if keeps_time { file_details.set_times("wear.csv", modified, modified) }
}

type Rows = Int where 0 <= it <= 3

test "no row is added once the log's bytes differ from those that the run left in it" (
  rows: Rows,
  at: u8,
  byte: u8,
  keeps_time: Bool,
) {
  with Shelf = begin_on(each("", header_line, one_row, one_row + "2027")) {
    for cycle in 1..=rows { expect record(entry("b", cycle)) }
    left = io.read("wear.csv")
    var saved = copy left
    place = Int(at) % left.size
    match each(0..4) {
      0 => saved[place] = byte
      1 => saved.swap(place, Int(byte) % left.size)
      2 => saved.truncate(place)
      else => saved.insert(place, byte)
    }

    if saved == left { return }
    save_in_place(saved, keeps_time)
    expect not record(entry("b", rows + 1)) and not record(entry("c", 1))
    expect io.read("wear.csv") == saved
  }
}

// A run's first row waits while the log is read, and each waits while it's synced.
test "a save that comes while a row is waiting for the disk is noticed by the next" {
  with Shelf = begin_on("") {
    cycle: Count = each(1, 2)
    if cycle == 2 { expect record(entry("a", 1)) }
    _ = tasks.all(
      () => record(entry("a", cycle)),
      () => Fs.write_file("wear.csv", Fs.files["wear.csv"].replace("time", "Time")),
    )

    expect io.read_text("wear.csv").starts_with("Time") and not record(entry("a", cycle + 1))
  }
}

test "a log that's read, copied, linked or touched goes on taking rows" {
  with Shelf = begin_on(each("", header_line, one_row, one_row + "2027")) {
    expect record(entry("b", 1))
    _ = tasks.sleep(1s)
    now = system.FileTime.of(Clock.now())
    match each(0..5) {
      0 => _ = io.read("wear.csv")
      1 => io.copy_file("wear.csv", "copy.csv")
      2 => file_details.make_hard_link("wear.csv", "link.csv")
      3 => file_details.chmod("wear.csv", 0o600)
      else => file_details.set_times("wear.csv", now, now)
    }

    expect record(entry("b", 2))

    // Later rows don't read the log, so they don't get slower as it grows.
    reads = Disk.read_at.calls.size
    for cycle in 3..=5 { expect record(entry("b", cycle)) }
    expect Disk.read_at.calls.size == reads and saved_rows("b").size == 5
  }
}
