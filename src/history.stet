// Checks the log of a run that's being resumed, and works out from it where each fixture stands.
import system { unquoted_line }
import ./fixture { is_past_limit }
import ./outcome { Outcome }
import ./plan { Count, Fixture, Name }
import ./wear_row { Entry }

pub type Problem =
  | wrong_header
  | bad_row
  | unknown_name(Name)
  | out_of_order(Entry, expected: Int)
  | past_total(Entry, total: Count)
  | was_due(Entry)
  | was_not_due(Entry)

pub Problem is Shown {
  fn text(self) -> LogLine {
    message: Text = match self {
      :wrong_header => "it isn't a wear log's header, ending in LF"
      :bad_row => "it isn't a row as this program writes them"
      :unknown_name(name) => "the plan has no fixture named {name}"
      :out_of_order(entry, expected) =>
        "fixture {entry.fixture} has cycle {entry.cycle} where its cycle {expected} should be"
      :past_total(entry, total) =>
        "fixture {entry.fixture} has cycle {entry.cycle}, past its total of {total}"
      :was_due(entry) =>
        "fixture {entry.fixture} has not_due at cycle {entry.cycle}, but a discharge is due"
      :was_not_due(entry) =>
        "fixture {entry.fixture} has {entry.discharge.name} at cycle {entry.cycle}, but none is due"
    }

    unquoted_line(message)
  }
}

// The header is line 1.
pub data BadLine { number: Int, problem: Problem }

pub BadLine is Shown {
  fn text(self) -> LogLine { "line {@number} of the log: {@problem}" }
}

// Returns each fixture's outcome so far, in the plan's order. What follows the last LF is left out.
pub fn read(fixtures: [Fixture], log: [u8]) -> List<Outcome> {
  proved require plan.are_distinct(fixtures)
  claim if succeeds { result.size == fixtures.size }
  claim if succeeds {
    every at, outcome in result {
      outcome.fixture == fixtures[at]
        and outcome.can_go_on()
        and not outcome.is_left_out
        and is_as_logged(outcome)
    }
  }

  if not log.starts_with(wear_row.header) { fail BadLine { number: 1, problem: :wrong_header } }
  lines = log.split('\n').list()
  replay(fixtures, lines[1..lines.size - 1])
}

fn replay(fixtures: [Fixture], rows: [[u8]]) -> List<Outcome> {
  proved require plan.are_distinct(fixtures)
  claim if succeeds {
    result.size == fixtures.size and wear_row.parse.calls.size == rows.size
  }

  claim if succeeds {
    every at, outcome in result {
      outcome.fixture == fixtures[at]
        and outcome.can_go_on()
        and not outcome.is_left_out
        and is_as_logged(outcome)
    }
  }

  // No row is passed over as nobody's.
  claim if succeeds {
    every wear_row.parse(_) returned found {
      any planned in fixtures { found?.fixture == planned.name }
    }
  }

  // Each row is read once, in order.
  claim before wear_row.parse(line) { rows.get(wear_row.parse.calls.size) == line }

  // Names differ, so a row is only one fixture's.
  prove every i in 0..fixtures.size {
    every j in 0..fixtures.size { i == j or fixtures[i].name != fixtures[j].name }
  }

  var outcomes = fixtures.map(fixture => Outcome.new(fixture))
  for at, row in rows {
    add_row(edit outcomes, row) catch problem { fail BadLine { number: at + 2, problem } }
  }

  outcomes
}

fn add_row(edit outcomes: [Outcome], row: [u8]) {
  entry = wear_row.parse(row) else fail Problem.bad_row
  at = outcomes.find_where(outcome => outcome.fixture.name == entry.fixture)
    else fail Problem.unknown_name(entry.fixture)
  add_entry(edit outcomes[at], entry)
}

fn add_entry(edit outcome: Outcome, entry: Entry) {
  // A row is taken exactly if it's the fixture's next, and its discharge fits the plan.
  claim succeeds
    == (entry.cycle == old outcome.cycles_run + 1
      and entry.cycle <= outcome.fixture.cycles
      and (entry.discharge is not :not_due) == outcome.fixture.is_discharge_due(entry.cycle))

  claim outcome.fixture == old outcome.fixture and outcome.stopped == old outcome.stopped
  claim outcome.is_left_out == old outcome.is_left_out
  claim if succeeds {
    outcome.cycles_run == entry.cycle
      and (outcome.drift is not none)
        == (old outcome.drift is not none or is_past_limit(entry.reading, outcome.fixture))
      and (outcome.withheld_at.size > 0)
        == (old outcome.withheld_at.size > 0 or entry.discharge is :ground_open)
      and (outcome.missed is not none)
        == (old outcome.missed is not none or entry.discharge is :skipped | :unknown)
  }

  expected = outcome.cycles_run + 1
  if entry.cycle != expected { fail Problem.out_of_order(entry, expected) }
  if entry.cycle > outcome.fixture.cycles { fail Problem.past_total(entry, outcome.fixture.cycles) }

  is_due = outcome.fixture.is_discharge_due(entry.cycle)
  if is_due and entry.discharge is :not_due { fail Problem.was_due(entry) }
  if not is_due and entry.discharge is not :not_due { fail Problem.was_not_due(entry) }

  outcome.count_if_delivered_or_withheld(entry.cycle, entry.discharge)
  outcome.count_cycle(entry.cycle, entry.reading)
  outcome.count_if_skipped_or_unknown(entry.cycle, entry.discharge)
}

pub spec fn is_as_logged(outcome: Outcome) -> Bool {
  is_at_last_row(outcome) and has_logged_marks(outcome)
}

spec fn is_at_last_row(outcome: Outcome) -> Bool {
  name = outcome.fixture.name
  every wear_row.parse(_) returned found {
    found is some(entry) and (entry.fixture != name or entry.cycle <= outcome.cycles_run)
  }
    and (outcome.cycles_run > 0) == any wear_row.parse(_) returned some(entry) {
      entry.fixture == name and entry.cycle == outcome.cycles_run
    }
}

// The outcome has each mark exactly if one of its fixture's rows calls for it.
spec fn has_logged_marks(outcome: Outcome) -> Bool {
  name = outcome.fixture.name
  (outcome.drift is not none) == any wear_row.parse(_) returned some(entry) {
    entry.fixture == name and is_past_limit(entry.reading, outcome.fixture)
  }
    and (outcome.withheld_at.size > 0) == any wear_row.parse(_) returned some(entry) {
      entry.fixture == name and entry.discharge is :ground_open
    }
    and (outcome.missed is not none) == any wear_row.parse(_) returned some(entry) {
      entry.fixture == name and entry.discharge is :skipped | :unknown
    }
}
