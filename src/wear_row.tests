pub fn entry(fixture: Name, cycle: Count) -> Entry {
  Entry { fixture, cycle, reading: :milliohms(12.5), discharge: :not_due }
}

fn expect_read_back(written: Entry) {
  text = format(written, "{Moment.epoch()}")
  rows = csv.rows(text, ',')
  expect text.count("\n") == 1 and text.ends_with("\n") and rows.size == 1
  expect rows[0][1..].map(cell => csv.unescape_formula(cell))
    == [written.fixture, "{written.cycle}", "{written.reading}", written.discharge.name]
}

test "a row has the time, the fixture, the cycle, the reading and the discharge" {
  expect format(entry("usb-a", 7), "{Moment.epoch()}")
    == "1970-01-01T00:00:00.000Z,usb-a,7,12.500,not_due\n"

  worn = Entry { fixture: "lot 4, left", cycle: 8, reading: :open_circuit, discharge: :ground_open }
  expect format(worn, "{Moment.epoch()}")
    == "1970-01-01T00:00:00.000Z,\"lot 4, left\",8,open_circuit,ground_open\n"
}

// Otherwise two fixtures' rows could be taken for one's, with every cycle number twice.
test "a row reads back as its entry, so different names stay different" (written: Entry) {
  expect_read_back(written)
}

test "names that need quoting or escaping read back" {
  expect_read_back(
    entry(each("=a", "'=a", "''=a", "'a", "-5 kr", "a,=b", "a,'=b", `a"b`, " a "), 1)
  )
}

test "any row that a run writes is parsed as its entry" (written: Entry, micros: u32) {
  line = format(written, "{Moment.epoch() + 1us * Int(micros)}").trim_suffix("\n")

  // A jig's negative reading never reaches the log.
  is_negative = written.reading is :milliohms(amount) and amount < 0
  expect parse(line) == if is_negative { none } else { written }
}

test "a name that needs quoting or escaping is parsed as itself" {
  written =
    entry(each("=a", "'=a", "''=a", "'a", "-12V", "-5", "a,=b", "a,'=b", `a"b`, " a ", "é@"), 1)
  expect parse(format(written, "{Moment.epoch()}").trim_suffix("\n")) == written
}

pub const good_row = "2027-01-07T08:13:27.213617Z,a,7,12.500,not_due"

test "a row's time has three places or six" {
  expect parse(good_row.replace("617", each("617", "000", ""))) == entry("a", 7)
}

const row_mistakes: List<(Text, Text)> = [
  (good_row, ""),
  ("2027", "\u{feff}2027"),
  ("not_due", "not_due\r"),
  ("not_due", "not_due,"),
  (",not_due", ""),
  ("not_due", "not_du"),
  ("not_due", "NOT_DUE"),
  ("01-07", "02-30"),
  ("T", " "),
  ("Z", "+00:00"),
  (".213617", ""),
  ("617", "617000"),
  (",a,", ",,"),
  (",a,", `,"a",`),
  (",a,", `,"a,`),
  (",a,", ",=a,"),
  (",a,", ", a,"),
  (",a,", ",a\u{0},"),
  (",7,", ",0,"),
  (",7,", ",07,"),
  (",7,", ",+7,"),
  (",7,", ",99999999999999999999,"),
  ("12.500", "12.5"),
  ("12.500", "012.500"),
  ("12.500", "-0.000"),
  ("12.500", "OPEN"),
  ("12.500", ""),
]

test "a row that's nearly as a run writes it isn't parsed" {
  (good, bad) = row_mistakes[each(0..row_mistakes.size)]
  expect parse(good_row.replace(good, bad)) is none
}

expect parse(good_row.bytes.replace(",a,", [',', 0xff, ','])) is none
