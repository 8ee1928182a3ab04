// Leaving fixtures out with --without, and picking them up later.
import sim { always }
import server/scenarios { CommandResult, read_file, run_command, start_command, write_file }
import /src/helpers/logs { log_of }
import /src/helpers/plans {
  Mistake, Planned, good_plan, nowhere, offline_plan, plan_of, plan_with, usb_a, usb_b,
}
import /src/helpers/samples { Sample, expect_finished, mount, wiring, zapped_samples }
import /src/helpers/stops { Interruption, interrupt, let_devices_settle }
import /src/main { expect_refused, logged, new_bench, new_run, resume, with_plan }
import /src/plan
import /src/stand_in/bench { Bench }

with Bench = new_bench()

// Counts the commands that this relay's jig has had, and those to the tester that named it.
fn commands_for(relay: plan.Relay) -> Int {
  Bench.answer_as_jig.calls.count(call => call.args.relay == relay)
    + Bench.answer_as_tester.calls.count(call => call.args.command.ends_with(" {relay}"))
}

fn is_untouched(relay: plan.Relay) -> Bool { commands_for(relay) == 0 }

const trio: List<Planned> = [
  Planned { name: "usb-a", cycles: 2, interval: 2 },
  Planned { name: "lot 4, left", cycles: 1, interval: 5 },
  Planned { name: "hdmi", cycles: 2, interval: 1 },
]

const trio_log = log_of([
  "hdmi,1,10.000,delivered",
  "usb-a,1,10.001,not_due",
  `"lot 4, left",1,30.000,not_due`,
  "usb-a,2,10.002,delivered",
  "hdmi,2,10.004,delivered",
])

// A run of three samples that leaves out one or two, by their places in the plan.
type Place = Int where 0 <= it <= 2
data Shift { left_out: [Place; 2], interruption: Interruption? }
type Shifts = List<Shift> where 1 <= it.size <= 3

// Changes whenever a sample gets a command or a row.
fn traces_of(at: Place) -> (Int, List<Text>) { (commands_for(wiring[at].0), logged("f{at}")) }

test "a fixture sits a new run out, whether or not its jig is there, and is resumed later"
    with scenarios {
  address: Text = each(usb_b.address, nowhere)
  with_plan(plan_of([usb_a, Planned { ..usb_b, address }]), () => {
    expect run_command("--without usb-b plan.json wear.csv") == CommandResult {
      exit_code: 3,
      stdout: """
        Fixtures finished: 1 of 2 (4 cycles, 2 discharges)
        Drifted past their limit: none
        Discharges withheld for an open ground: none
        Stopped early: none
        Left out of this run:
          usb-b

        """,
    }

    expect is_untouched(2) and logged("usb-b").is_empty() and logged("usb-a").size == 4

    write_file("plan.json", good_plan)
    ended = run_command(resume)
    expect ended.exit_code == 1 and ended.stdout.contains("2 of 2 (7 cycles, 2 discharges)")
    expect ended.stdout.ends_with("Stopped early: none\n")
    expect logged("usb-b") == ["1,10.001,not_due", "2,10.002,not_due", "3,10.003,ground_open"]
    expect Bench.zaps() == [(1, 2), (1, 4)] and Bench.hazards() == 0 and Bench.is_at_rest()
  })
}

test "a resumed run goes on without a dead jig, and still reports what its rows had"
    with scenarios {
  with_plan(plan_of([Planned { ..usb_a, address: nowhere }, usb_b]), () => {
    rows = log_of(["usb-a,1,31.000,not_due", "usb-b,1,10.001,not_due", "usb-a,2,10.002,skipped"])
    write_file("wear.csv", rows + "2027-01-07T08:13:11.213617Z,usb-a,3,")
    expect run_command(resume).exit_code == 2

    ended = run_command("--without usb-a {resume}")
    expect ended.exit_code == 3 and ended.stderr.contains("removed a torn row")
    expect ended.stdout == """
      Fixtures finished: 1 of 2 (5 cycles, 0 discharges)
      Drifted past their limit:
        usb-a: 1 reading above 30.000 milliohms, first at cycle 1, worst 31.000
      Discharges withheld for an open ground:
        usb-b: 1, first at cycle 3
      Discharges skipped or in doubt:
        usb-a: 1 skipped, 0 unknown, first at cycle 2
      Stopped early: none
      Left out of this run:
        usb-a

      """
    expect (read_file("wear.csv") else "").starts_with(rows)
    expect is_untouched(1) and logged("usb-a").size == 2 and logged("usb-b").size == 3
  })
}

test "naming a finished fixture only adds it to the list" with scenarios {
  with_plan(offline_plan(trio), () => {
    write_file("wear.csv", trio_log)
    expect run_command("--resume --without 'lot 4, left' plan.json wear.csv") == CommandResult {
      stdout: """
        Fixtures finished: 3 of 3 (5 cycles, 3 discharges)
        Drifted past their limit: none
        Discharges withheld for an open ground: none
        Discharges skipped or in doubt: none
        Stopped early: none
        Left out of this run:
          lot 4, left

        """,
    }
  })
}

test "the list has each name once, in the plan's order, and is only about that run" with scenarios {
  usual = """
    Fixtures finished: 3 of 3 (5 cycles, 3 discharges)
    Drifted past their limit:
      lot 4, left: 1 reading above 30.000 milliohms, first at cycle 1, worst 30.001
    Discharges withheld for an open ground: none
    Discharges skipped or in doubt: none
    Stopped early: none

    """
  with_plan(offline_plan(trio), () => {
    write_file("wear.csv", trio_log.replace("30.000", "30.001"))
    expect run_command("--resume --without hdmi --without usb-a --without hdmi plan.json wear.csv")
      == CommandResult { exit_code: 1, stdout: usual + "Left out of this run:\n  usb-a\n  hdmi\n" }
    expect run_command(resume) == CommandResult { exit_code: 1, stdout: usual }
  })
}

test "any name can be left out, even one that looks like an option" with scenarios {
  name = each("-north", "--resume", "-12V", " b ", "a=b", "Ω 4, left")
  with_plan(plan_of([usb_a, Planned { ..usb_b, name }]), () => {
    ended = run_command("--without '{name}' plan.json wear.csv")
    expect ended.exit_code == 3 and ended.stdout.ends_with("Left out of this run:\n  {name}\n")
    expect is_untouched(2) and logged("usb-a").size == 4
  })
}

test "the names to leave out are judged before the log or any device" with scenarios {
  (names, message) = each(
    ("--without usb-a --without usb", "no fixture named 'usb' to"),
    (`--without '1/4" jack'`, `1/4" jack`),
    ("--without usb-b --without usb-a", "every fixture is left out"),
  )

  with_plan(good_plan, () => {
    found: Text? = each(none, "not a log")
    if found is some(text) { write_file("wear.csv", text) }
    expect_refused("{names} {each(resume, new_run)}", message)
    expect read_file("wear.csv") == found
    expect Bench.answer_as_tester never called and Bench.answer_as_jig never called
  })
}

test "the plan's entry for a fixture that's left out is still checked" with scenarios {
  mistake = each(Mistake.no_interval, :negative_limit, :no_port, :same_relay)
  with_plan(plan_with(mistake), () => {
    expect_refused("--without usb-b {new_run}", mistake.message)
    expect read_file("wear.csv") is none and Bench.answer_as_tester never called
  })
}

test "a run that leaves fixtures out is refused for its names, its log or its tester"
    with scenarios {
  with_plan(offline_plan(trio), () => {
    expect_refused("--without HDMI {new_run}", "HDMI")
    expect_refused(resume, "no such file")
    expect_refused("--without hdmi {new_run}", "tester")

    write_file("wear.csv", trio_log)
    expect_refused(
      "--without hdmi --without usb-a --without 'lot 4, left' {resume}",
      "every fixture is left out",
    )

    write_file("wear.csv", log_of([
      "hdmi,1,10.000,delivered",
      `"lot 4, left",1,30.000,not_due`,
      "usb-a,2,10.002,delivered",
      "hdmi,2,10.004,delivered",
    ]))
    expect_refused("--without usb-a {resume}", "line 4")
  })
}

test "whichever fixtures sit each run out, they're left alone, and can all be finished" (
  samples: [Sample; 3],
  shifts: Shifts,
) with scenarios {
  with_plan(mount(samples), () => {
    for earlier_runs, shift in shifts {
      traces = shift.left_out.map(at => traces_of(at))
      options = shift.left_out.map(at => "--without f{at} ").join("")
      process = start_command(options + if earlier_runs == 0 { new_run } else { resume })
      if shift.interruption is some(interruption) { interrupt(process, interruption) }
      exit_code = process.wait_for_exit(10m)
      let_devices_settle()
      expect shift.left_out.map(at => traces_of(at)) == traces
      if shift.interruption is not none { continue }

      var finished = 0, listed = ""
      for at in 0..3 {
        is_finished = logged("f{at}").size == samples[at].readings.size
        if is_finished { finished += 1 }
        if shift.left_out.has(at) { listed.add("  f{at}\n") } else { expect is_finished }
      }

      expect (exit_code == 3) == (finished < 3)
      expect process.stdout().starts_with("Fixtures finished: {finished} of 3 (")
      expect process.stdout().ends_with("Stopped early: none\nLeft out of this run:\n{listed}")
    }

    expect_finished(samples, run_command(resume))
  })
}

test "whatever fails, a fixture that's left out is left alone, and can be finished later"
    with scenarios {
  with_plan(mount(zapped_samples), () => {
    write_file("wear.csv", log_of(["f0,1,1.000,skipped"]) + "2027-01-07T08:13:")
    always(
      () => Bench.hazards() == 0 and Bench.zaps().all(zap => zap.0 != wiring[0].0),
      () => {
        _ = simulate(() => run_command("--without f0 {resume}"))
        let_devices_settle()
      },
    )

    expect traces_of(0) == (0, ["1,1.000,skipped"])
    expect_finished(zapped_samples, run_command(resume))
  })
}
