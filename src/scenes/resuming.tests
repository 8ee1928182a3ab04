// Going on with --resume, after any kind of stop.
import sim { always }
import server/scenarios { CommandResult, read_file, run_command, start_command, write_file }
import /src/helpers/logs { header, torn_log, whole_log }
import /src/helpers/plans { Planned, lone_plan, nowhere, plan_of, usb_a, usb_b }
import /src/helpers/samples { Sample, expect_finished, logged_discharges, mount, zapped_samples }
import /src/helpers/stops { Interruptions, interrupt, let_devices_settle }
import /src/main { logged, new_bench, new_run, resume, with_plan }
import /src/stand_in/bench { Bench }

with Bench = new_bench()

test "a fixture whose jig failed goes on from that cycle, which isn't zapped again" with scenarios {
  Bench.set_answer(:jig(1), "WITHDRAW 2", "ERROR")
  with_plan(lone_plan(1, cycles: 6, interval: 2), () => {
    expect run_command(new_run).exit_code == 3 and Bench.zaps() == [(1, 2)]
    first_log = read_file("wear.csv") else ""

    Bench.set_answer(:jig(1), "WITHDRAW 2", "10.002")
    expect run_command(resume) == CommandResult {
      exit_code: 1,
      stdout: """
        Fixtures finished: 1 of 1 (6 cycles, 2 discharges)
        Drifted past their limit: none
        Discharges withheld for an open ground: none
        Discharges skipped or in doubt:
          f1: 0 skipped, 1 unknown, first at cycle 2
        Stopped early: none

        """,
      stderr: "matecycle: f1 may already have been zapped at cycle 2, so it wasn't now\n",
    }

    expect (read_file("wear.csv") else "").starts_with(first_log)
    expect logged("f1") == [
      "1,10.001,not_due", "2,10.002,unknown", "3,10.003,not_due", "4,10.004,delivered",
      "5,10.005,not_due", "6,10.006,delivered",
    ]
    expect Bench.zaps() == [(1, 2), (1, 4), (1, 6)] and Bench.hazards() == 0 and Bench.is_at_rest()
  })
}

test "a log with just its header is resumed from cycle 1, which isn't zapped again" with scenarios {
  Bench.set_answer(:jig(1), "WITHDRAW 1", "ERROR")
  with_plan(lone_plan(1, cycles: 2), () => {
    expect run_command(new_run).exit_code == 3 and read_file("wear.csv") == header

    Bench.set_answer(:jig(1), "WITHDRAW 1", "10")
    expect run_command(resume).exit_code == 1
    expect logged("f1") == ["1,10.000,unknown", "2,10.002,delivered"]
    expect Bench.zaps() == [(1, 1), (1, 2)]
  })
}

test "a torn row is removed and run again, and a finished fixture's jig may be off" with scenarios {
  address: Text = each(usb_b.address, nowhere)
  with_plan(plan_of([usb_a, Planned { ..usb_b, address }]), () => {
    write_file("wear.csv", torn_log)
    ended = run_command(resume)
    expect ended.exit_code == 0 and ended.stdout.contains("2 of 2 (7 cycles, 3 discharges)")
    expect ended.stderr == "matecycle: removed a torn row from the end of the log\n"
    expect (read_file("wear.csv") else "").starts_with(whole_log)
    expect logged("usb-a")[2..] == ["3,10.003,not_due", "4,10.004,delivered"]
    expect Bench.answer_as_jig(2) never called and Bench.zaps() == [(1, 4)]
  })
}

test "however often a run is stopped and resumed, it ends as the model says" (
  samples: [Sample; 3],
  interruptions: Interruptions,
) with scenarios {
  with_plan(mount(samples), () => {
    var first_cycles = Set<(Int, Int)>()
    for earlier_runs, interruption in interruptions {
      found = read_file("wear.csv") else ""
      process = start_command(if earlier_runs == 0 { new_run } else { resume })
      interrupt(process, interruption)
      _ = process.wait_for_exit(1m)
      let_devices_settle()
      expect (read_file("wear.csv") else "").starts_with(found.cut_last('\n').0)
      for at in 0..3 { first_cycles.add((at, logged("f{at}").size + 1)) }
    }

    expect_finished(samples, run_command(resume))
    for at, sample in samples {
      for done, word in logged_discharges(at) {
        is_due = (done + 1) % sample.interval == 0
        expect (word == "unknown") == (is_due and first_cycles.has((at, done + 1)))
      }
    }
  })
}

test "whatever fails in a run or in resuming it, it can be finished with no cycle zapped twice"
    with scenarios {
  is_resumed = each(false, true)
  with_plan(mount(zapped_samples), () => {
    write_file("wear.csv", if is_resumed { header + "2027-01-07T08:13:" } else { header })
    always(
      () => Bench.hazards() == 0 and Set.of(Bench.zaps()).size == Bench.zaps().size,
      () => {
        _ = simulate(() => run_command(if is_resumed { resume } else { new_run }))
        let_devices_settle()
        expect_finished(zapped_samples, run_command(resume))
      },
    )
  })
}
