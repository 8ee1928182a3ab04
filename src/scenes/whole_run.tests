// A new run from start to end: its log, its discharges, its summary and its exit code.
import fake_net
import sim { always }
import server/scenarios { CommandResult, run_command }
import /src/helpers/plans { Planned, good_plan, plan_of, usb_a, usb_b }
import /src/helpers/samples { Sample, expected_of, expected_summary, mount, wiring }
import /src/main { logged, new_bench, new_run, with_plan }
import /src/stand_in/bench { Bench, Hardware }

with Bench = new_bench()

test "a plan is run, logged and summarized" with scenarios {
  with_plan(plan_of([usb_a, Planned { ..usb_b, limit: "10.001" }]), () => {
    expect run_command(new_run) == CommandResult {
      exit_code: 1,
      stdout: """
        Fixtures finished: 2 of 2 (7 cycles, 2 discharges)
        Drifted past their limit:
          usb-b: 2 readings above 10.001 milliohms, first at cycle 2, worst 10.003
        Discharges withheld for an open ground:
          usb-b: 1, first at cycle 3
        Stopped early: none

        """,
      stderr: "matecycle: usb-b has an open ground at cycle 3, so it wasn't zapped\n",
    }

    expect logged("usb-a")
      == ["1,10.001,not_due", "2,10.002,delivered", "3,10.003,not_due", "4,10.004,delivered"]
    expect logged("usb-b") == ["1,10.001,not_due", "2,10.002,not_due", "3,10.003,ground_open"]
    expect Bench.zaps() == [(1, 2), (1, 4)] and Bench.hazards() == 0 and Bench.is_at_rest()
  })
}

test "a ground that comes and goes is checked again for each discharge" with scenarios {
  Bench.set_grounds(1, [true, false])
  Bench.set_grounds(2, [false, true])
  with_plan(plan_of([Planned { ..usb_a, cycles: 6 }, Planned { ..usb_b, cycles: 6 }]), () => {
    ended = run_command(new_run)
    expect ended.exit_code == 1
    expect ended.stdout.contains("usb-a: 1, first at cycle 4\n  usb-b: 1, first at cycle 3\n")
    expect logged("usb-a").filter(row => not row.ends_with("not_due"))
      == ["2,10.002,delivered", "4,10.004,ground_open", "6,10.006,delivered"]
    expect logged("usb-b").filter(row => not row.ends_with("not_due"))
      == ["3,10.003,ground_open", "6,10.006,delivered"]
    expect Bench.zaps().sorted() == [(1, 2), (1, 6), (2, 6)] and Bench.hazards() == 0
  })
}

test "contacts that have worn through count as drifted"
    with scenarios, Bench = Hardware.new([], open_circuits: [1]) {
  with_plan(good_plan, () => {
    ended = run_command(new_run)
    expect ended.exit_code == 1 and logged("usb-a")[0] == "1,open_circuit,not_due"
    expect ended.stdout.contains("usb-a: 4 readings above 30.000 milliohms, first at cycle 1")
  })
}

test "the log, the zaps, the summary and the exit code match a model" (samples: [Sample; 3])
    with scenarios {
  with_plan(mount(samples), () => {
    ended = run_command(new_run)
    var is_clean = true
    for at, sample in samples {
      expected = expected_of(sample)
      zaps = Bench.zaps().filter(zap => zap.0 == wiring[at].0)
      expect logged("f{at}") == expected.rows
      expect zaps.map(zap => zap.1) == expected.zapped_cycles
      if expected.drifted_cycles.size + expected.withheld_cycles.size > 0 { is_clean = false }
    }

    expect ended.stdout == expected_summary(samples)
    expect ended.exit_code == if is_clean { 0 } else { 1 }
    expect Bench.hazards() == 0 and Bench.is_at_rest()
  })
}

test "whatever fails, nothing unsafe is done, the log has no gaps, and a new run works"
    with scenarios {
  with_plan(good_plan, () => {
    ended = always(() => Bench.hazards() == 0, () => simulate(() => run_command(new_run)))
    for name in ["usb-a", "usb-b"] {
      for at, row in logged(name) { expect row.starts_with("{at + 1},") }
    }

    if ended.exit_code == 1 {
      expect logged("usb-a").size == 4 and logged("usb-b").size == 3
    }

    expect Bench.zaps().size <= 2 and Bench.zaps().all(zap => zap is (1, 2) | (1, 4))

    // A device that never heard the first run hang up is busy until its keepalive gives up.
    fake_net.reset_connections()
    expect run_command("plan.json again.csv").exit_code == 1
    expect Bench.hazards() == 0 and Bench.is_at_rest()
  })
}
