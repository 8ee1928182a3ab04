import file_details
import system { FakeDisk }
import unix { FakeProcess }
import ./helpers/logs { saved_rows }
import ./plan { Count, Name }
import ./wear_row { entry, good_row }

with Fs, Disk, FileInfo, FileControl = FakeDisk.new(),
  WriteLock = semaphore.Semaphore.new(1),
  Process = FakeProcess.new()

test "the header is written once, before the first row" {
  with Shelf = open("wear.csv").begin() {
    expect io.read_text("wear.csv") == "time,fixture,cycle,milliohms,discharge\n"
    expect record(entry("a", 1)) and record(entry("a", 2))
  }

  lines = io.read_text("wear.csv").lines().map(line => copy line)
  expect lines.size == 3 and lines[0] == "time,fixture,cycle,milliohms,discharge"
}

type Cut = Int where 0 <= it <= logs.header.size

// The file has the header line, less its last bytes, and then other bytes.
test "a file is taken exactly if it's empty or just the header line, and else is left untouched" (
  cut: Cut,
  rest: List<u8>,
) {
  found = concat([logs.header.bytes[..logs.header.size - cut], rest])
  io.save("wear.csv", found)
  if found.is_empty() or found == logs.header.bytes {
    with Shelf = open("wear.csv").begin() { expect record(entry("a", 1)) }
    text = io.read_text("wear.csv")
    expect text.starts_with(logs.header)
      and text.lines().size == 2
      and saved_rows("a") == ["1,12.500,not_due"]
  } else {
    expect open("wear.csv") fails io.Error { reason: :exists, .. }
    expect io.read("wear.csv") == found
  }
}

test "a file that's nearly the header line is refused" {
  found = each(
    logs.header.upper_ascii(),
    logs.header.trim(),
    logs.header.replace("\n", "\r"),
    logs.header.replace("\n", "\r\n"),
    logs.header + "\n",
    logs.header + logs.header,
    logs.header + "2027-01-07T08:13:27.213617Z,a,1,10.001,not_due\n",
  )

  io.save("wear.csv", found)
  expect open("wear.csv") fails io.Error { reason: :exists, .. }
  expect io.read_text("wear.csv") == found
}

test "a log with just its header can't begin if it may not grow" {
  io.save("wear.csv", logs.header)
  Process.limits[:file_size] = (each(0, logs.header.size), 1000)
  expect open("wear.csv").begin() fails io.Error { reason: :full, .. }
}

test "a log with just its header can't begin if it has been added to since it was opened" {
  io.save("wear.csv", logs.header)
  log = open("wear.csv")
  io.open_to_write("wear.csv").add("a note\n")
  expect log.begin() fails io.Error { reason: :changed, .. }
}

test "whatever the disk does, beginning leaves a log with just its header as it was" {
  io.save("wear.csv", logs.header)
  simulate(() => {
    _ = open("wear.csv").begin() catch _ { return }
  })

  expect io.read_text("wear.csv") == logs.header
}

test "a log that has rows, or is in use, is refused" {
  with Shelf = open("wear.csv").begin() {
    expect open("wear.csv") fails io.Error { reason: :busy, .. }
    expect record(entry("a", 1))
  }

  expect open("wear.csv") fails io.Error { reason: :exists, .. }
  expect saved_rows("a") == ["1,12.500,not_due"]
}

test "whatever the disk does, each confirmed row is kept and no row follows a gap" {
  names: List<Name> = ["a", "b", "c"]
  confirmed = with Shelf = open("wear.csv").begin() {
    // These callers carry on after a failure, which a fixture wouldn't.
    simulate(() => tasks.map(names, name => [1, 2, 3].count(cycle => record(entry(name, cycle)))))
  }

  for at, name in names {
    rows = saved_rows(name)
    expect rows.size >= confirmed[at]
    for place, saved in rows { expect saved == "{place + 1},12.500,not_due" }
  }
}

test "reopening refuses a log that's missing, empty or in use, and creates nothing" {
  expect reopen("wear.csv") fails io.Error { reason: :missing, .. }
  expect not io.exists("wear.csv")

  io.save("wear.csv", "")
  expect reopen("wear.csv") fails error.Error { .. }
  with Shelf = open("wear.csv").begin() {
    expect reopen("wear.csv") fails io.Error { reason: :busy, .. }
  }
}

const one_row = logs.header + good_row + "\n"

test "a torn row stays until the log begins, and new rows then follow the whole ones" (
  tail: List<u8>,
) {
  whole = each(logs.header, one_row)
  found = concat([whole, each("", good_row), tail.filter(byte => byte != '\n')])
  io.save("wear.csv", found)
  Reopened { log, contents } = reopen("wear.csv")
  expect contents == found and io.read("wear.csv") == found

  with Shelf = log.begin() {
    expect io.read_text("wear.csv") == whole
    expect record(entry("b", 1))
  }

  expect io.read_text("wear.csv").starts_with(whole) and saved_rows("b") == ["1,12.500,not_due"]
}

test "whatever the disk does, a log that fails to begin keeps even its torn row" {
  io.save("wear.csv", one_row + "2027")
  begun: OpenLog? = simulate(() => reopen("wear.csv").log.begin() catch _ { return none })
  text = io.read_text("wear.csv")
  match begun {
    none => expect text == one_row + "2027"
    some(OpenLog { file: some(_) }) => expect text == one_row

    // The disk failed during the cut, so no row may follow it.
    some(OpenLog { file: none }) => expect text == one_row or text == one_row + "2027"
  }
}

test "a row that's added after the log was read isn't cut off as torn" {
  io.save("wear.csv", one_row + "2027")
  Reopened { log, .. } = reopen("wear.csv")
  io.open_to_write("wear.csv").add("\n")
  expect log.begin() fails io.Error { reason: :changed, .. }
  expect io.read_text("wear.csv") == one_row + "2027\n"
}

// Begins a new log, or one that an earlier run left like this.
fn begin_on(found: Str) -> OpenLog {
  io.save("wear.csv", found)
  if found.size <= logs.header.size {
    open("wear.csv").begin()
  } else {
    reopen("wear.csv").log.begin()
  }
}

// Writes over the log in place, a moment later. As `cp -p` does, it may put the file's time back.
fn save_in_place(contents: [u8], keeps_time: Bool) {
  _ = tasks.sleep(10ms)
  file = io.open_to_write("wear.csv")
  modified = file.stat().modified
  file.write_at(0, contents)
  file.resize(contents.size)
  if keeps_time { file_details.set_times("wear.csv", modified, modified) }
}

type Rows = Int where 0 <= it <= 3

test "no row is added once the log's bytes differ from those that the run left in it" (
  rows: Rows,
  at: u8,
  byte: u8,
  keeps_time: Bool,
) {
  with Shelf = begin_on(each("", logs.header, one_row, one_row + "2027")) {
    for cycle in 1..=rows { expect record(entry("b", cycle)) }
    left = io.read("wear.csv")
    var saved = copy left
    place = Int(at) % left.size
    match each(0..4) {
      0 => saved[place] = byte
      1 => saved.swap(place, Int(byte) % left.size)
      2 => saved.truncate(place)
      else => saved.insert(place, byte)
    }

    if saved == left { return }
    save_in_place(saved, keeps_time)
    expect not record(entry("b", rows + 1)) and not record(entry("c", 1))
    expect io.read("wear.csv") == saved
  }
}

// A run's first row waits while the log is read, and each waits while it's synced.
test "a save that comes while a row is waiting for the disk is noticed by the next" {
  with Shelf = begin_on("") {
    cycle: Count = each(1, 2)
    if cycle == 2 { expect record(entry("a", 1)) }
    _ = tasks.all(
      () => record(entry("a", cycle)),
      () => Fs.write_file("wear.csv", Fs.files["wear.csv"].replace("time", "Time")),
    )

    expect io.read_text("wear.csv").starts_with("Time") and not record(entry("a", cycle + 1))
  }
}

test "a log that's read, copied, linked or touched goes on taking rows" {
  with Shelf = begin_on(each("", logs.header, one_row, one_row + "2027")) {
    expect record(entry("b", 1))
    _ = tasks.sleep(1s)
    now = system.FileTime.of(Clock.now())
    match each(0..5) {
      0 => _ = io.read("wear.csv")
      1 => io.copy_file("wear.csv", "copy.csv")
      2 => file_details.make_hard_link("wear.csv", "link.csv")
      3 => file_details.chmod("wear.csv", 0o600)
      else => file_details.set_times("wear.csv", now, now)
    }

    expect record(entry("b", 2))

    // Later rows don't read the log, so they don't get slower as it grows.
    reads = Disk.read_at.calls.size
    for cycle in 3..=5 { expect record(entry("b", cycle)) }
    expect Disk.read_at.calls.size == reads and saved_rows("b").size == 5
  }
}
