// Writes and reads wear logs for the tests, with none of the real code.
import io

pub const header = "time,fixture,cycle,milliohms,discharge\n"

// Returns a log with these rows, each given from its fixture's name on.
pub fn log_of(rows: [Text]) -> Text {
  header + rows.map(row => "2027-01-07T08:13:10.213617Z,{row}\n").join("")
}

// In this log of the good plan, usb-b is finished, and usb-a has a torn row.
pub const whole_log = log_of([
  "usb-b,1,10.001,not_due", "usb-a,1,10.001,not_due", "usb-b,2,10.002,not_due",
  "usb-a,2,10.002,delivered", "usb-b,3,10.003,delivered",
])

pub const torn_log = whole_log + "2027-01-07T08:13:11.213617Z,usb-a,3,99.000,not_due"

// Returns a fixture's rows, each from its cycle on, and leaves out a torn row. Give the name as the
// log has it, with any quotes.
pub fn rows_of(log: Str, name: Str) -> List<Text> {
  (whole_rows, some(_)) = log.cut_last('\n') else return []
  whole_rows.lines().filter_map(line => copy try (try line.cut(',').1).strip_prefix("{name},"))
}

// Returns a fixture's rows in wear.csv, on a test's own disk.
pub fn saved_rows(name: Str) -> List<Text> { rows_of(io.read_text("wear.csv"), name) }
