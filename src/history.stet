// Checks the log of a run that's being resumed, and works out from it where each fixture stands.
import ./outcome { Outcome }
import ./plan { Count, Fixture, Name }
import ./wear_log { Entry }

pub type Problem =
  | wrong_header
  | bad_row
  | unknown_name(Name)
  | out_of_order(Entry, expected: Int)
  | past_total(Entry, total: Count)
  | was_due(Entry)
  | was_not_due(Entry)

pub Problem is Shown {
  fn text(self) -> LogLine {
    match self {
      :wrong_header => "it isn't a wear log's header, ending in LF"
      :bad_row => "it isn't a row as this program writes them"
      :unknown_name(name) => "the plan has no fixture named {name}"
      :out_of_order(entry, expected) =>
        "fixture {entry.fixture} has cycle {entry.cycle} where its cycle {expected} should be"
      :past_total(entry, total) =>
        "fixture {entry.fixture} has cycle {entry.cycle}, past its total of {total}"
      :was_due(entry) =>
        "fixture {entry.fixture} has not_due at cycle {entry.cycle}, but a discharge is due"
      :was_not_due(entry) =>
        "fixture {entry.fixture} has {entry.discharge.name} at cycle {entry.cycle}, but none is due"
    }
  }
}

// The header is line 1.
pub data BadLine { number: Int, problem: Problem }

pub BadLine is Shown {
  fn text(self) -> LogLine { "line {@number} of the log: {@problem}" }
}

// Returns each fixture's outcome so far, in the plan's order. What follows the last LF is left out.
pub fn read(fixtures: [Fixture], log: [u8]) -> List<Outcome> {
  if not log.starts_with(wear_log.header) { fail BadLine { number: 1, problem: :wrong_header } }
  lines = log.split('\n').list()
  replay(fixtures, lines[1..lines.size - 1])
}

fn replay(fixtures: [Fixture], rows: [[u8]]) -> List<Outcome> {
  var outcomes = fixtures.map(fixture => Outcome.new(fixture))
  for at, row in rows {
    add_row(edit outcomes, row) catch problem { fail BadLine { number: at + 2, problem } }
  }

  outcomes
}

fn add_row(edit outcomes: [Outcome], row: [u8]) {
  entry = wear_log.parse_row(row) else fail Problem.bad_row
  at = outcomes.find_where(outcome => outcome.fixture.name == entry.fixture)
    else fail Problem.unknown_name(entry.fixture)
  add_entry(edit outcomes[at], entry)
}

fn add_entry(edit outcome: Outcome, entry: Entry) {
  expected = outcome.cycles_run + 1
  if entry.cycle != expected { fail Problem.out_of_order(entry, expected) }
  if entry.cycle > outcome.fixture.cycles { fail Problem.past_total(entry, outcome.fixture.cycles) }

  is_due = outcome.fixture.is_discharge_due(entry.cycle)
  if is_due and entry.discharge is :not_due { fail Problem.was_due(entry) }
  if not is_due and entry.discharge is not :not_due { fail Problem.was_not_due(entry) }

  outcome.add_discharge(entry.cycle, entry.discharge)
  outcome.add_reading(entry.cycle, entry.reading)
  outcome.add_missed(entry.cycle, entry.discharge)
}
