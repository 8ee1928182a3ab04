// What happened to one fixture in a run, and in any that it resumes.
import ./plan { Count, Fixture, Milliohms }
import ./wear_row { Discharge, Reading }

// Why a fixture stopped early, and how that left the cycle that it was in. A turn is its turn at
// the tester.
pub table Stop               | message: LogLine {
  interrupted_before_cycle   | "the run was interrupted before that cycle"
  interrupted_before_turn    | "the run was interrupted, so its discharge was skipped"
  tester_failed_before_cycle | "the tester had failed before that cycle"
  tester_failed_before_turn  | "the tester had failed, so its discharge was skipped"
  tester_failed_in_turn      | "the tester failed, and may have fired. TREAT THE MATED PINS AS LIVE"
  insert_failed              | "the jig didn't confirm the insert"
  withdraw_failed            | "the jig didn't confirm the withdrawal"
  log_failed                 | "that cycle was run, but couldn't be logged"
}

pub Stop is Shown {
  fn text(self) -> LogLine { @message }
}

pub data Stopped { cycle: Count, reason: Stop }

// The readings that were past the limit.
pub data Drift { first_cycle: Count, readings: Count, worst: Reading }

// The rows whose discharge was skipped or is in doubt.
pub data Missed { first_cycle: Count, skipped: Int = 0, unknown: Int = 0 }

pub type Outcome {
  pub readonly fixture: Fixture,
  pub readonly cycles_run: Int = 0,
  pub readonly delivered: Int = 0,
  pub readonly withheld_at: List<Count> = [],
  pub readonly drift: Drift? = none,
  pub readonly missed: Missed? = none,
  pub readonly stopped: Stopped? = none,
  pub readonly is_left_out: Bool = false,
}
  claim @cycles_run >= 0

pub fn Outcome.new(take fixture: Fixture) -> Outcome { Outcome { fixture } }

// Before a run, this means that the log has a row for every cycle.
pub fn Outcome.has_run_every_cycle(self) -> Bool { @cycles_run == @fixture.cycles }

pub fn Outcome.needs_jig(self) -> Bool { not @is_left_out and not @has_run_every_cycle() }

pub spec fn Outcome.can_go_on(self) -> Bool { @stopped is none and @cycles_run <= @fixture.cycles }

// The two differ in nothing but whether they're left out.
pub spec fn Outcome.has_history_of(self, other: Outcome) -> Bool {
  self == Outcome { ..other, is_left_out: @is_left_out }
}

// The tester has confirmed these, so they're counted even if their cycle gets no row.
pub fn Outcome.count_if_delivered_or_withheld(edit self, cycle: Count, discharge: Discharge) {
  match discharge {
    :delivered => @delivered += 1
    :ground_open => @withheld_at.push(cycle)
    :not_due | :skipped | :unknown => {}
  }
}

// These are counted only once they have a row.
pub fn Outcome.count_if_skipped_or_unknown(edit self, cycle: Count, discharge: Discharge) {
  if discharge is not :skipped | :unknown { return }
  var missed = @missed else Missed { first_cycle: cycle }
  if discharge is :skipped { missed.skipped += 1 } else { missed.unknown += 1 }
  @missed = missed
}

// Counts the cycle as run, and its reading as drift if that's past the limit.
pub fn Outcome.count_cycle(edit self, cycle: Count, reading: Reading) {
  @cycles_run = cycle
  if not is_above(reading, @fixture.limit_milliohms) { return }
  if edit @drift is some(drift) {
    drift.readings += 1
    if drift.worst is :milliohms(worst) and is_above(reading, worst) { drift.worst = reading }
  } else {
    @drift = Drift { first_cycle: cycle, readings: 1, worst: reading }
  }
}

pub fn Outcome.stop(edit self, cycle: Count, reason: Stop) { @stopped = Stopped { cycle, reason } }

pub fn Outcome.leave_out(edit self) { @is_left_out = true }

fn is_above(reading: Reading, limit: Milliohms) -> Bool {
  match reading {
    :milliohms(amount) => amount > limit
    :open_circuit => true
  }
}
