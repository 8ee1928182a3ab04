import concurrency_check
import io
import sim { always }
import system { FakeDisk }
import unix { FakeProcess, Process }
import ./fakes { FakeLab }
import ./helpers/logs { saved_rows }
import ./outcome { Drift, Missed, Stopped }
import ./tester { Tester }

with Tester, Jigs = FakeLab {},
  Fs, Disk, FileInfo, FileControl = FakeDisk.new(),
  Process = FakeProcess.new()

fn planned(relay: Relay, cycles: Count, discharge_every: Count) -> Fixture {
  Fixture { name: "f{relay}", relay, cycles, discharge_every, limit_milliohms: 30 }
}

fn new_starts(fixtures: [Fixture]) -> List<Outcome> {
  fixtures.map(fixture => Outcome.new(fixture))
}

fn run_plan(fixtures: [Fixture]) -> List<Outcome> {
  run_all(new_starts(fixtures), false, wear_log.open("wear.csv").begin())
}

test "an open ground withholds one discharge, and the fixture carries on" {
  Tester.grounds[1] = [false]
  fixture = planned(1, 5, 2)
  outcome = run_plan([fixture])[0]
  expect saved_rows(fixture.name) == [
    "1,10.000,not_due", "2,10.000,ground_open", "3,10.000,not_due", "4,10.000,delivered",
    "5,10.000,not_due",
  ]
  expect Tester.zapped_cycles == [(1, 4)]
  expect outcome.withheld_at == [2] and outcome.delivered == 1 and outcome.stopped is none
}

// Resumes a fixture that has run this many cycles, with a log of just the new rows.
fn resume_after(cycles_run: Int, fixture: Fixture) -> Outcome {
  var start = Outcome.new(fixture)
  for cycle in 1..=cycles_run { start.count_cycle(cycle, :milliohms(10)) }
  run_all([start], true, wear_log.open("wear.csv").begin())[0]
}

test "a discharge that's due in a resumed fixture's first cycle isn't given, or made up" {
  fixture = planned(1, 6, 2)
  outcome = resume_after(1, fixture)
  expect saved_rows(fixture.name) == [
    "2,10.000,unknown", "3,10.000,not_due", "4,10.000,delivered", "5,10.000,not_due",
    "6,10.000,delivered",
  ]
  expect Tester.zapped_cycles == [(1, 4), (1, 6)] and Tester.select.calls.size == 2
  expect outcome.missed == Missed { first_cycle: 2, unknown: 1 }
  expect outcome.cycles_run == 6 and outcome.delivered == 2 and outcome.stopped is none
}

test "a discharge in any later cycle of a resumed fixture is given" {
  fixture = planned(1, 4, 2)
  expect resume_after(2, fixture).missed is none
  expect saved_rows(fixture.name) == ["3,10.000,not_due", "4,10.000,delivered"]
}

test "a resumed fixture with no rows may have been zapped at cycle 1" {
  fixture = planned(1, 2, 1)
  _ = resume_after(0, fixture)
  expect saved_rows(fixture.name) == ["1,10.000,unknown", "2,10.000,delivered"]
    and Tester.zapped_cycles == [(1, 2)]
}

test "a fixture that's left out gets no command and no row, and the other runs as usual" {
  absent = planned(1, 4, 1)
  present = planned(2, 2, 2)
  var starts = new_starts([absent, present])
  starts[0].leave_out()
  outcomes = run_all(starts, each(false, true), wear_log.open("wear.csv").begin())
  expect Jigs.insert(1) never called and Jigs.withdraw(1) never called
  expect Tester.select(1) never called and Tester.zapped_cycles == [(2, 2)]
  expect saved_rows(absent.name).is_empty()
    and saved_rows(present.name) == ["1,10.000,not_due", "2,10.000,delivered"]
  expect outcomes[0] == starts[0] and not outcomes[1].is_left_out
}

test "a discharge in doubt isn't counted if its cycle gets no row" {
  Jigs.withdraw.answer_next(:failed)
  outcome = resume_after(1, planned(1, 6, 2))
  expect outcome.stopped == Stopped { cycle: 2, reason: :withdraw_failed }
  expect outcome.missed is none and outcome.cycles_run == 1
}

test "fixtures cycle at the same time" {
  sim.set_max_delay(0ms)
  start = Clock.monotonic()
  outcomes = run_plan(List.filled_by(40, relay => planned(relay, 10, 11)))
  expect outcomes.all(outcome => outcome.cycles_run == 10)
  expect Clock.monotonic() - start < 7s  // One fixture alone takes 6 s.
}

test "drift starts at the first reading above the limit, and isn't undone by a good one" {
  Jigs.readings[1] = [:milliohms(30), :milliohms(30.001), :milliohms(45), :milliohms(31)]
  Jigs.readings[2] = [:open_circuit, :milliohms(99)]
  Jigs.readings[3] = [:milliohms(30)]
  outcomes = run_plan([planned(1, 5, 9), planned(2, 5, 9), planned(3, 5, 9)])
  expect outcomes[0].drift == Drift { first_cycle: 2, readings: 3, worst: :milliohms(45) }
  expect outcomes[1].drift == Drift { first_cycle: 1, readings: 2, worst: :open_circuit }
  expect outcomes[2].drift is none
}

test "a jig that fails stops only its own fixture" {
  Jigs.insert.answer_next(:timed_out)
  outcomes = run_plan([planned(1, 3, 1), planned(2, 3, 1)])
  expect outcomes[0].stopped == Stopped { cycle: 1, reason: :insert_failed }
  expect outcomes[1].stopped is none and Tester.zaps == [2, 2, 2]
}

test "if the tester fails, its fixture stays mated and those with a discharge left stop" {
  Tester.release.answer_next(:failed)
  fixtures = [planned(1, 5, 1), planned(2, 5, 3), planned(3, 5, 6), planned(4, 5, 1)]
  outcomes = run_plan(fixtures)
  expect outcomes[0].stopped == Stopped { cycle: 1, reason: :tester_failed_in_turn }
  expect outcomes[1].stopped == Stopped { cycle: 2, reason: :tester_failed_before_cycle }
  expect outcomes[2].stopped is none
  expect outcomes[3].stopped == Stopped { cycle: 1, reason: :tester_failed_before_turn }
  expect saved_rows(fixtures[1].name) == ["1,10.000,not_due"]
    and saved_rows(fixtures[3].name) == ["1,10.000,skipped"]
  expect Jigs.mated_in_cycle.keys() == [1] and Tester.is_safe()
}

test "after a cancel at any time, every jig ends withdrawn, with its last cycle logged" {
  sim.set_max_delay(0ms)
  fixtures = [planned(1, 9, 1), planned(2, 9, 1), planned(3, 9, 2)]
  outcomes = tasks.limit_waits(50ms * each(1..40), () => run_plan(fixtures))
  expect Jigs.mated_in_cycle.is_empty() and Tester.closed_relays.is_empty()
  for outcome in outcomes {
    expect outcome.stopped?.reason is some(:interrupted_before_cycle | :interrupted_before_turn)
    expect saved_rows(outcome.fixture.name).size == outcome.cycles_run
  }
}

test "whatever fails, the hardware is safe at every step and the log has no gaps" {
  Tester.open_in_cycles = [(1, 2), (2, 2)]
  fixtures = [planned(1, 3, 1), planned(2, 2, 2), planned(3, 3, 2)]
  var log: wear_log.OpenLog? = wear_log.open("wear.csv").begin()
  outcomes = always(
    () => Tester.is_safe(),
    () => simulate(
      () => run_all(new_starts(fixtures), false, log.take() else panic("this runs once"))
    ),
  )

  // Each discharge hit mated pins, in a cycle when one was due, and none hit twice.
  expect Tester.zapped_cycles.size == Tester.zaps.size
  expect Set.of(Tester.zapped_cycles).size == Tester.zaps.size
  expect Tester.zapped_cycles.all(zap => [(1, 1), (1, 3), (3, 2)].has(zap))
  for outcome in outcomes {
    rows = saved_rows(outcome.fixture.name)
    for at, row in rows {
      expect row.starts_with("{at + 1},")
      expect row.ends_with("delivered") == Tester.zapped_cycles.has((outcome.fixture.relay, at + 1))
    }

    if outcome.stopped is none { expect rows.size == outcome.fixture.cycles }
  }
}

type Small = Int where 1 <= it <= 8
data Sample { cycles: Small, interval: Small, grounds: List<Bool>, milliohms: List<u8> }
type Samples = List<Sample> where it.size <= 5

test "matches a model that runs one fixture at a time" (samples: Samples) {
  var fixtures = List<Fixture>()
  for relay, sample in samples {
    fixtures.push(planned(relay, sample.cycles, sample.interval))
    Tester.grounds[relay] = sample.grounds
    Jigs.readings[relay] =
      sample.milliohms.map(n => Reading.milliohms(plan.Milliohms.units(Int(n) * 1000)))
  }

  outcomes = always(() => Tester.is_safe(), () => run_plan(fixtures))
  for relay, sample in samples {
    var rows = List<Text>(), zapped = List<Int>(), checks = 0
    for cycle in 1..=sample.cycles {
      cells = "{cycle},{sample.milliohms.get(cycle - 1) else 10}.000"
      if cycle < (checks + 1) * sample.interval {
        rows.push("{cells},not_due")
        continue
      }

      is_grounded = sample.grounds.get(checks) else true
      checks += 1
      rows.push(if is_grounded { "{cells},delivered" } else { "{cells},ground_open" })
      if is_grounded { zapped.push(cycle) }
    }

    outcome = outcomes[relay]
    expect saved_rows(fixtures[relay].name) == rows
    expect Tester.zapped_cycles.filter(zap => zap.0 == relay).map(zap => Int(zap.1)) == zapped
    expect outcome.delivered == zapped.size and outcome.withheld_at.size == checks - zapped.size

    past_limit = sample.milliohms.first_items(sample.cycles).count(n => n > 30)
    expect (outcome.drift?.readings else 0) == past_limit
  }
}

// Each is a fixture's total and its interval.
type Schedules = [(Small, Small); 4]

test "from the moment that the tester fails, only fixtures with no discharge left begin a cycle" (
  schedules: Schedules,
) {
  sim.set_max_delay(0ms)
  Tester.release_delay_ms = 1300  // Cycles come up while a failed turn tries to open the relays.

  // The first check is too old, so the first turn has seven commands. Its second check may be too.
  (failing, is_too_old) = (each(0..11), each(false, true))
  Tester.check_delays_ms = if is_too_old { [5001, 5001] } else { [5001] }
  Tester.failing_command = failing

  outcomes =
    run_plan(List.filled_by(4, relay => planned(relay, schedules[relay].0, schedules[relay].1)))
  failed_at = Tester.answered_at.get(if is_too_old { min(failing, 4) } else { failing })
  for relay, (total, interval) in schedules {
    var last_due = 0
    while last_due + interval <= total { last_due += interval }

    for cycle in 1..=last_due {
      if Jigs.began_at.get((relay, cycle)) is some(began) and failed_at is some(failed) {
        expect began <= failed
      }
    }

    // Nor does a fixture stop unless the tester has failed and it has a discharge left.
    if outcomes[relay].stopped is some(stopped) {
      expect failed_at is not none and stopped.cycle <= last_due
    } else {
      expect saved_rows(outcomes[relay].fixture.name).size == total
    }
  }
}

// A cycle touches shared things at two moments: its turn at the tester, and its row in the log.
type Step = turn(Relay, Count) | row(Relay, Count)

// One tester and one log, used a step at a time.
data Sequence {
  zaps: List<(Relay, Count)> = [],
  rows: List<Text> = [],
  turns: Map<Relay, Int> = Map(),
  last_rows: Map<Relay, Int> = Map(),
}

// Takes the step, and returns whether the fixture was ready for it. Only fixture 1's second ground
// check reads open.
fn Sequence.take_step(edit self, step: Step) -> Bool {
  match step {
    :turn(relay, cycle) => {
      if (relay, cycle) != (1, 2) { @zaps.push((relay, cycle)) }
      @turns[relay] = cycle
      (@last_rows.get(relay) else 0) == cycle - 1
    }
    :row(relay, cycle) => {
      discharge = if (relay, cycle) == (1, 2) { "ground_open" } else { "delivered" }
      @rows.push("f{relay},{cycle},10.000,{discharge}")
      @last_rows[relay] = cycle
      @turns.get(relay) == cycle
    }
  }
}

fn recorded_cycles(fixture: Fixture) -> List<concurrency_check.Call<Step, Bool>> {
  var calls = List<concurrency_check.Call<Step, Bool>>()
  pace = concurrency_check.Timing { gaps: [0ms, 50ms, 700ms] }
  for cycle in 1..=fixture.cycles {
    call = concurrency_check.call(Step.turn(fixture.relay, cycle), pace, _ => {
      var outcome = Outcome.new(fixture)
      run_cycle(fixture, cycle, false, edit outcome) catch _ { return false }
      true
    })

    calls.append(call.split([:turn(fixture.relay, cycle), :row(fixture.relay, cycle)]))
  }

  calls
}

test "the tester and the log saw the cycles of fixtures that ran at once in some sequential order" {
  Tester.grounds[1] = [true, false]
  calls = with tester.Queue = semaphore.Semaphore.new(1),
      Interlock = Latch.new(),
      wear_log.WriteLock = semaphore.Semaphore.new(1),
      wear_log.Shelf = wear_log.open("wear.csv").begin() {
    concurrency_check.merge(
      simulate(only: [], () => tasks.map_index(3, relay => recorded_cycles(planned(relay, 3, 1))))
    )
  }

  zaps = Tester.zapped_cycles
  rows =
    io.read_text("wear.csv").lines()[1..].map(line => copy (line.cut(',').1 else panic("no time")))
  expect calls.all(call => call.result == true) and zaps.size == 8 and rows.size == 9
  violation = concurrency_check.find_violation(Sequence {}, calls, (model, call) => {
    model.take_step(call.request)
      and model.zaps == zaps.first_items(model.zaps.size)
      and model.rows == rows.first_items(model.rows.size)
  })

  expect violation is none
}
