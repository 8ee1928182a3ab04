// What the technician reads after a run.
import ./outcome { Outcome }

pub fn text(outcomes: [Outcome], is_resumed: Bool = false) -> Text {
  finished = outcomes.count(outcome => is_finished(outcome))
  cycles = outcomes.sum(outcome => outcome.cycles_run).with_noun("cycle", "cycles")
  delivered = outcomes.sum(outcome => outcome.delivered).with_noun("discharge", "discharges")
  missed = section("Discharges skipped or in doubt", outcomes.filter_map(missed_line))
  left_out = outcomes.filter_map(left_out_line)

  "Fixtures finished: {finished} of {outcomes.size} ({cycles}, {delivered})\n"
    + section("Drifted past their limit", outcomes.filter_map(drift_line))
    + section("Discharges withheld for an open ground", outcomes.filter_map(withheld_line))
    + (if is_resumed { missed } else { "" })
    + section("Stopped early", outcomes.filter_map(stop_line))
    + (if left_out.is_empty() { "" } else { section("Left out of this run", left_out) })
}

pub fn exit_code(outcomes: [Outcome]) -> u8 {
  claim (result == 0) == every outcome in outcomes {
    outcome.stopped is none
      and (not outcome.is_left_out or outcome.cycles_run == outcome.fixture.cycles)
      and outcome.drift is none
      and outcome.withheld_at.size == 0
      and outcome.missed is none
  }

  claim (result == 3) == any outcome in outcomes {
    outcome.stopped is not none
      or (outcome.is_left_out and outcome.cycles_run != outcome.fixture.cycles)
  }

  claim result is 0 | 1 | 3

  if outcomes.any(outcome => not is_finished(outcome)) { return 3 }
  if outcomes.any(outcome => outcome.drift is not none or outcome.withheld_at.size > 0) { return 1 }
  if outcomes.any(outcome => outcome.missed is not none) { return 1 }
  0
}

// A fixture that's left out is finished only if earlier runs finished it.
fn is_finished(outcome: Outcome) -> Bool {
  if outcome.is_left_out and not outcome.has_run_every_cycle() { return false }
  outcome.stopped is none
}

fn section(title: Str, lines: [Text]) -> Text {
  if lines.is_empty() { "{title}: none\n" } else { "{title}:\n  {lines.join("\n  ")}\n" }
}

fn drift_line(outcome: Outcome) -> Text? {
  drift = try outcome.drift
  readings = drift.readings.with_noun("reading", "readings")
  "{outcome.fixture.name}: {readings} above {outcome.fixture.limit_milliohms} milliohms, "
    + "first at cycle {drift.first_cycle}, worst {drift.worst}"
}

fn withheld_line(outcome: Outcome) -> Text? {
  first = try outcome.withheld_at.first()
  "{outcome.fixture.name}: {outcome.withheld_at.size}, first at cycle {first}"
}

fn missed_line(outcome: Outcome) -> Text? {
  missed = try outcome.missed
  "{outcome.fixture.name}: {missed.skipped} skipped, {missed.unknown} unknown, "
    + "first at cycle {missed.first_cycle}"
}

fn stop_line(outcome: Outcome) -> Text? {
  stopped = try outcome.stopped
  "{outcome.fixture.name}: at cycle {stopped.cycle} of {outcome.fixture.cycles}, {stopped.reason}"
}

fn left_out_line(outcome: Outcome) -> Text? {
  if outcome.is_left_out { "{outcome.fixture.name}" } else { none }
}
