// Writes and reads wear logs for the tests, with none of the real code.
import io

pub const header = "time,fixture,cycle,milliohms,discharge\n"

// Returns a log with these rows, each given from its fixture's name on.
pub fn log_of(rows: [Text]) -> Text {
  header + rows.map(row => "2027-01-07T08:13:10.213617Z,{row}\n").join("")
}

// Returns a fixture's rows, each from its cycle on, and leaves out a torn row. Give the name as the
// log has it, with any quotes.
pub fn rows_of(log: Str, name: Str) -> List<Text> {
  (whole_rows, some(_)) = log.cut_last('\n') else return []
  whole_rows.lines().filter_map(line => copy try (try line.cut(',').1).strip_prefix("{name},"))
}

// Returns a fixture's rows in wear.csv, on a test's own disk.
pub fn saved_rows(name: Str) -> List<Text> { rows_of(io.read_text("wear.csv"), name) }
