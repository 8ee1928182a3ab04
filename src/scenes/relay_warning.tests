// A run that contacts no device warns if it leaves a fixture unfinished, whose relay may be closed.
import fake_net
import server/scenarios { CommandResult, read_file, run_command, start_command, wait, write_file }
import /src/helpers/logs { log_of, torn_log }
import /src/helpers/plans { Planned, good_plan, offline_plan, plan_of, usb_a, usb_b }
import /src/helpers/samples { Sample, mount }
import /src/main { new_bench, new_run, resume, with_plan }
import /src/stand_in/bench { Bench }

with Bench = new_bench()

const relay_warning = "matecycle: the tester wasn't contacted, so a relay may still be closed\n"

test "if all the others are finished, no device is contacted and a torn row stays" with scenarios {
  with_plan(good_plan, () => {
    write_file("wear.csv", torn_log)
    ended = run_command("--without usb-a {resume}")
    expect ended.exit_code == 3 and ended.stderr == relay_warning
    expect ended.stdout.contains("1 of 2 (5 cycles, 2 discharges)")
    expect ended.stdout.ends_with("Stopped early: none\nLeft out of this run:\n  usb-a\n")
    expect Bench.answer_as_tester never called and Bench.answer_as_jig never called
    expect read_file("wear.csv") == torn_log
  })
}

test "leaving out the fixture that the tester failed at warns that its relay may be closed"
    with scenarios {
  Bench.set_grounds(2, [true])
  with_plan(plan_of([Planned { ..usb_a, cycles: 1 }, usb_b]), () => {
    process = start_command(new_run)
    while Bench.answer_as_tester("GROUND 2") never called { wait(100ms) }
    wait(500ms)  // The tester is carrying out FIRE.
    fake_net.reset_connections()
    expect process.wait_for_exit(5m) == 3 and not Bench.is_at_rest()

    ended = run_command("--without usb-b {resume}")
    expect ended.exit_code == 3 and ended.stdout.contains("Stopped early: none\n")
    expect ended.stderr == relay_warning
  })
}

test "the warning of a closed relay changes neither the summary nor the exit code" with scenarios {
  with_plan(
    offline_plan([
      Planned { name: "usb-a", cycles: 2, interval: 9 },
      Planned { name: "hdmi", cycles: 6, interval: 4 },
    ]),
    () => {
      write_file("wear.csv", log_of([
        "usb-a,1,10.000,not_due", "hdmi,1,10.000,not_due", "usb-a,2,10.001,not_due",
        "hdmi,2,10.002,not_due", "hdmi,3,10.003,not_due",
      ]))
      expect run_command("--without hdmi {resume}") == CommandResult {
        exit_code: 3,
        stdout: """
          Fixtures finished: 1 of 2 (5 cycles, 0 discharges)
          Drifted past their limit: none
          Discharges withheld for an open ground: none
          Discharges skipped or in doubt: none
          Stopped early: none
          Left out of this run:
            hdmi

          """,
        stderr: relay_warning,
      }
    },
  )
}

test "a fixture that's left out with no rows gets the warning too" with scenarios {
  with_plan(
    offline_plan([
      Planned { name: "usb-a", cycles: 2, interval: 2 },
      Planned { name: `1/4" jack`, cycles: 3, interval: 1 },
    ]),
    () => {
      write_file("wear.csv", log_of(["usb-a,1,10.000,not_due", "usb-a,2,30.001,delivered"]))
      expect run_command(`--without '1/4" jack' ` + resume) == CommandResult {
        exit_code: 3,
        stdout: """
          Fixtures finished: 1 of 2 (2 cycles, 1 discharge)
          Drifted past their limit:
            usb-a: 1 reading above 30.000 milliohms, first at cycle 2, worst 30.001
          Discharges withheld for an open ground: none
          Discharges skipped or in doubt: none
          Stopped early: none
          Left out of this run:
            1/4" jack

          """,
        stderr: relay_warning,
      }
    },
  )
}

// Only an unfinished fixture's relay can have been left closed.
test "a run with an unfinished fixture opens the relays or else warns, and no other warns"
    with scenarios {
  rows_logged = [each(0, 2), each(0, 1, 2), each(1, 2)]
  options = each("", "--without f0", "--without f1 --without f2")
  sample = Sample { readings: [1, 1], interval: 3, limit: 2, grounds: [true] }
  with_plan(mount([sample, sample, sample]), () => {
    var rows = List<Text>()
    for at, count in rows_logged {
      for cycle in 1..=count { rows.push("f{at},{cycle},1.000,not_due") }
    }

    write_file("wear.csv", log_of(rows))
    ended = run_command("{options} {resume}")
    may_be_closed = rows.size < 6 and Bench.answer_as_tester("RELEASE") never called
    expect ended.stderr == if may_be_closed { relay_warning } else { "" }
  })
}
