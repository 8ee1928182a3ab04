import csv
import io
import sim { always }
import system { FakeDisk }
import ./fakes { FakeLab }
import ./outcome { Drift, Stopped }
import ./tester { Tester }

with Tester, Jigs = FakeLab {}, Fs, Disk, FileInfo, FileControl = FakeDisk.new()

fn planned(relay: Relay, cycles: Count, discharge_every: Count) -> Fixture {
  Fixture { name: "f{relay}", relay, cycles, discharge_every, limit_milliohms: 30 }
}

fn run_plan(fixtures: [Fixture]) -> List<Outcome> { run_all(fixtures, wear_log.open("wear.csv")) }

// Returns a fixture's whole rows, each as its cycle and discharge.
fn logged(fixture: Fixture) -> List<Text> {
  text = io.read_text("wear.csv")
  (whole_rows, some(_)) = text.cut_last('\n') else return []
  rows = csv.rows(whole_rows, ',').filter(cells => cells[1] == fixture.name)
  rows.map(cells => "{cells[2]} {cells[4]}")
}

test "an open ground withholds one discharge, and the fixture carries on" {
  Tester.grounds[1] = [false]
  fixture = planned(1, 5, 2)
  outcome = run_plan([fixture])[0]
  expect logged(fixture) == ["1 not_due", "2 ground_open", "3 not_due", "4 delivered", "5 not_due"]
  expect Tester.zapped_cycles == [(1, 4)]
  expect outcome.withheld_at == [2] and outcome.delivered == 1 and outcome.stopped is none
}

test "fixtures cycle at the same time" {
  sim.set_max_delay(0ms)
  start = Clock.monotonic()
  outcomes = run_plan(List.filled_by(40, relay => planned(relay, 10, 11)))
  expect outcomes.all(outcome => outcome.cycles_run == 10)
  expect Clock.monotonic() - start < 7s  // One fixture alone takes 6 s.
}

test "drift starts at the first reading above the limit, and isn't undone by a good one" {
  Jigs.readings[1] = [:milliohms(30), :milliohms(30.001), :milliohms(45), :milliohms(31)]
  Jigs.readings[2] = [:open_circuit, :milliohms(99)]
  Jigs.readings[3] = [:milliohms(30)]
  outcomes = run_plan([planned(1, 5, 9), planned(2, 5, 9), planned(3, 5, 9)])
  expect outcomes[0].drift == Drift { first_cycle: 2, readings: 3, worst: :milliohms(45) }
  expect outcomes[1].drift == Drift { first_cycle: 1, readings: 2, worst: :open_circuit }
  expect outcomes[2].drift is none
}

test "a jig that fails stops only its own fixture" {
  Jigs.insert.answer_next(:timed_out)
  outcomes = run_plan([planned(1, 3, 1), planned(2, 3, 1)])
  expect outcomes[0].stopped == Stopped { cycle: 1, reason: :insert_failed }
  expect outcomes[1].stopped is none and Tester.zaps == [2, 2, 2]
}

test "if the tester fails, its fixture stays mated and the others stop at their next discharge" {
  Tester.release.answer_next(:failed)
  fixtures = [planned(1, 5, 1), planned(2, 5, 3), planned(3, 5, 6)]
  outcomes = run_plan(fixtures)
  expect outcomes[0].stopped == Stopped { cycle: 1, reason: :tester_failed }
  expect outcomes[1].stopped == Stopped { cycle: 3, reason: :tester_locked_out }
  expect outcomes[2].stopped is none
  expect logged(fixtures[1]) == ["1 not_due", "2 not_due", "3 skipped"]
  expect Jigs.mated_in_cycle.keys() == [1] and Tester.is_safe()
}

test "after a cancel at any time, every jig ends withdrawn, with its last cycle logged" {
  sim.set_max_delay(0ms)
  fixtures = [planned(1, 9, 1), planned(2, 9, 1), planned(3, 9, 2)]
  outcomes = tasks.limit_waits(50ms * each(1..40), () => run_plan(fixtures))
  expect Jigs.mated_in_cycle.is_empty() and Tester.closed_relays.is_empty()
  for outcome in outcomes {
    expect outcome.stopped?.reason is some(:interrupted | :interrupted_in_line)
    expect logged(outcome.fixture).size == outcome.cycles_run
  }
}
