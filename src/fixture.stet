// Runs the fixtures' cycles, each fixture in a task of its own.
import semaphore
import system { unquoted_line }
import tasks
import ./interlock { Interlock, Latch }
import ./outcome { Outcome, Stop }
import ./plan { Count, Fixture, Relay }
import ./tester { Tester }
import ./wear_log
import ./wear_row { Discharge, Entry, Reading }

pub port Jigs {
  insert(relay: Relay, cycle: Count) within 1m -> done | failed

  // Measures the mated contacts, and then pulls them apart.
  withdraw(relay: Relay, cycle: Count) within 1m -> measured(Reading) | failed
}

// Runs every fixture at once, each from its outcome so far, and returns their outcomes in the same
// order. The tester's relays have to be open. After a cancel, each finishes its cycle and stops.
pub fn run_all(starts: [Outcome], is_resumed: Bool, take log: wear_log.OpenLog) -> List<Outcome> {
  // A fixture's claims are about its own jig and its own rows, so no other may share those.
  proved require plan.are_distinct(starts.map(start => start.fixture))
  proved require every start in starts { start.can_go_on() }

  // Each fixture is run once, and the outcomes are the ones that those runs gave.
  claim if succeeds { run.calls.size == starts.size and result.size == starts.size }

  claim every at, outcome in result {
    outcome.fixture == starts[at].fixture and run(starts[at], is_resumed) returned outcome
  }

  claim every at, outcome in result { keeps_marks(starts[at], outcome) }
  claim every at, outcome in result { outcome.is_left_out == starts[at].is_left_out }

  with tester.Queue = semaphore.Semaphore.new(1),
      Interlock = Latch.new(),
      wear_log.WriteLock = semaphore.Semaphore.new(1),
      wear_log.Shelf = log {
    tasks.map(starts, start => run(start, is_resumed))
  }
}

fn run(start: Outcome, is_resumed: Bool) -> Outcome {
  proved require start.can_go_on()

  // A fixture that's left out gets no command and no row, and stays as its log had it.
  claim result.is_left_out == start.is_left_out
  claim if start.is_left_out { run_cycle never called and result == start }

  // The entries count on from the log's, and none is sent after one that the log didn't take.
  claim before wear_log.record(entry) {
    entry.fixture == start.fixture.name
      and entry.cycle == start.cycles_run + wear_log.record.calls.size + 1
      and wear_log.record never returned false
  }

  // No cycle is run twice or left out, and none begins until the one before it has been logged.
  claim before run_cycle(planned, cycle, may_be_repeat, _) {
    planned == start.fixture
      and cycle == start.cycles_run + run_cycle.calls.size + 1
      and cycle == start.cycles_run + wear_log.record.calls.size + 1
      and cycle <= start.fixture.cycles
      and may_be_repeat == (is_resumed and run_cycle never called)
      and wear_log.record never returned false
  }

  // An earlier run can't have got further than one cycle past its last row. So a resumed fixture is
  // zapped only once it has saved a row of its own, in a cycle that no other run has reached.
  claim before tester.discharge(_) { not is_resumed or wear_log.record returned true }

  // A fixture that isn't reported as stopped or left out has had every cycle logged.
  claim if result.stopped is none and not result.is_left_out {
    start.cycles_run + wear_log.record.calls.size == start.fixture.cycles
      and wear_log.record never returned false
  }

  // The jig stays still after a turn that may have left the tester switched to it.
  claim before Jigs.insert(_, _) { tester.discharge never returned :failed(_) }
  claim before Jigs.withdraw(_, _) { tester.discharge never returned :failed(_) }

  // It's reported as drifted exactly when it had been, or gave a reading that's past its limit.
  claim (result.drift is not none)
    == (start.drift is not none
      or any Jigs.withdraw(_, _) returned answer {
        answer is :measured(reading) and is_past_limit(reading, start.fixture)
      })

  // The same goes for a discharge that's withheld, and one that's logged as skipped or unknown.
  claim (result.withheld_at.size > 0)
    == (start.withheld_at.size > 0 or Tester.check_ground returned :open)
  claim (result.missed is not none)
    == (start.missed is not none
      or any wear_log.record(entry) returned true { entry.discharge is :skipped | :unknown })

  // It's reported as stopped if it asked for a discharge and missed it in any other way.
  claim if result.stopped is none {
    tester.discharge never returned :canceled | :locked_out | :failed(_)
  }

  // The reason for a stop is true, and no other reason hides the warning that the pins may be live.
  claim if result.stopped is some(stopped) { has_happened(stopped.reason) }
  claim (result.stopped?.reason is some(:tester_failed_in_turn))
    == tester.discharge returned :failed(_)

  // The tester's failure stops no fixture that has no discharge left.
  claim if result.stopped is some(stopped)
      and stopped.reason is :tester_failed_before_cycle | :tester_failed_before_turn {
    start.fixture.has_discharge_from(stopped.cycle)
  }

  claim result.fixture == start.fixture and keeps_marks(start, result)

  if start.is_left_out { return start }

  fixture = start.fixture
  var outcome = start
  for done in start.cycles_run..fixture.cycles {
    cycle = done + 1
    may_be_repeat = is_resumed and done == start.cycles_run
    run_cycle(fixture, cycle, may_be_repeat, edit outcome) catch stop {
      outcome.stop(cycle, stop)
      warn(fixture, "stopped at cycle {cycle}: {stop}")
      break
    }
  }

  outcome
}

// A cycle that may be a repeat may already have been zapped, by a run that didn't live to log it.
fn run_cycle(fixture: Fixture, cycle: Count, may_be_repeat: Bool, edit outcome: Outcome) {
  // It asks for a discharge only when one is due, once, and while the pins are mated.
  claim before tester.discharge(relay) {
    relay == fixture.relay
      and fixture.is_discharge_due(cycle)
      and not may_be_repeat
      and tester.discharge never called
      and Jigs.insert(relay, cycle) returned :done
      and Jigs.withdraw never called
  }

  // No other cycle is finished without asking for the discharge that's due.
  claim before Jigs.withdraw(_, _) {
    tester.discharge returned _ or not fixture.is_discharge_due(cycle) or may_be_repeat
  }

  // Once the tester has failed, it begins only if no discharge is still to come.
  claim before Jigs.insert(_, _) {
    Interlock.is_tripped returned false or not fixture.has_discharge_from(cycle)
  }

  // It moves only its own jig, in and then out, once each, and under this cycle's number.
  claim before Jigs.insert(relay, number) {
    relay == fixture.relay and number == cycle and Jigs.insert never called
  }

  claim before Jigs.withdraw(relay, number) {
    relay == fixture.relay
      and number == cycle
      and Jigs.insert returned :done
      and Jigs.withdraw never called
  }

  // The row has this cycle's reading from the jig, and what happened in this cycle's turn.
  claim before wear_log.record(entry) {
    entry.fixture == fixture.name
      and entry.cycle == cycle
      and Jigs.withdraw returned :measured(entry.reading)
      and is_what_happened(entry.discharge, fixture.is_discharge_due(cycle))
  }

  // The outcome counts what the tester answered, whatever fails afterwards.
  claim outcome.withheld_at
    == if Tester.check_ground returned :open {
      old outcome.withheld_at + [cycle]
    } else {
      old outcome.withheld_at
    }

  claim outcome.delivered == old outcome.delivered + if Tester.fire returned :done { 1 } else { 0 }

  if tasks.is_canceled() { fail Stop.interrupted_before_cycle }

  // Going on would bring it to a discharge that can't be given, and is never made up.
  if Interlock.is_tripped() and fixture.has_discharge_from(cycle) {
    fail Stop.tester_failed_before_cycle
  }

  :done =
    tasks.uncanceled(forever, () => Jigs.insert(fixture.relay, cycle)) else fail Stop.insert_failed

  is_due = fixture.is_discharge_due(cycle)
  turn: tester.Turn? = if is_due and not may_be_repeat {
    tester.discharge(fixture.relay)
  } else {
    none
  }

  discharge: Discharge = match turn {
    none => if is_due { :unknown } else { :not_due }
    some(:delivered | :failed(:delivered)) => :delivered
    some(:ground_open | :failed(:ground_open)) => :ground_open
    some(:canceled | :locked_out) => :skipped
    some(:failed(:unknown)) => fail Stop.tester_failed_in_turn
  }

  outcome.count_if_delivered_or_withheld(cycle, discharge)
  if discharge is :ground_open {
    warn(fixture, "has an open ground at cycle {cycle}, so it wasn't zapped")
  }

  if discharge is :unknown {
    warn(fixture, "may already have been zapped at cycle {cycle}, so it wasn't now")
  }

  // The pins may be live, so they stay mated.
  if turn is some(:failed(_)) { fail Stop.tester_failed_in_turn }

  :measured(reading) = tasks.uncanceled(forever, () => Jigs.withdraw(fixture.relay, cycle))
    else fail Stop.withdraw_failed
  outcome.count_cycle(cycle, reading)
  if not wear_log.record(Entry { fixture: fixture.name, cycle, reading, discharge }) {
    fail Stop.log_failed
  }

  outcome.count_if_skipped_or_unknown(cycle, discharge)

  // More cycles would wear out the sample without the discharges that its plan calls for.
  if turn is some(:locked_out) { fail Stop.tester_failed_before_turn }
  if turn is some(:canceled) { fail Stop.interrupted_before_turn }
}

fn warn(fixture: Fixture, what: Str) { Log.line(unquoted_line("matecycle: {fixture.name} {what}")) }

pub spec fn is_past_limit(reading: Reading, fixture: Fixture) -> Bool {
  not (reading is :milliohms(amount) and amount <= fixture.limit_milliohms)
}

spec fn keeps_marks(start: Outcome, outcome: Outcome) -> Bool {
  (outcome.drift is not none or start.drift is none)
    and (outcome.withheld_at.size > 0 or start.withheld_at.size == 0)
    and (outcome.missed is not none or start.missed is none)
}

spec fn is_what_happened(discharge: Discharge, is_due: Bool) -> Bool {
  match discharge {
    :not_due => not is_due and tester.discharge never called
    :delivered => tester.discharge returned :delivered
    :ground_open => tester.discharge returned :ground_open
    :skipped => tester.discharge returned :canceled | :locked_out
    :unknown => is_due and tester.discharge never called
  }
}

spec fn has_happened(reason: Stop) -> Bool {
  match reason {
    :interrupted_before_cycle => true  // A claim can't ask whether a task was canceled.
    :interrupted_before_turn => tester.discharge returned :canceled
    :insert_failed => any Jigs.insert(_, _) returned answer { answer is not :done }
    :withdraw_failed => any Jigs.withdraw(_, _) returned answer { answer is not :measured(_) }
    :tester_failed_in_turn => tester.discharge returned :failed(_)
    :tester_failed_before_turn => tester.discharge returned :locked_out
    :tester_failed_before_cycle => Interlock.is_tripped returned true
    :log_failed => wear_log.record returned false
  }
}
