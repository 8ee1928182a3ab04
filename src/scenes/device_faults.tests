// A tester or a jig that fails during a run.
import fake_net
import server/scenarios { run_command, start_command, wait }
import /src/helpers/plans { Planned, good_plan, plan_of, usb_a }
import /src/main {
  bad_answers, greeted_by, listen, logged, new_bench, new_run, resume, with_plan, with_tester,
}
import /src/stand_in/bench { Bench }

with Bench = new_bench()

test "a tester that gives a bad answer isn't switched again, and its fixture stays mated"
    with scenarios {
  command = each("SELECT 1", "GROUND 1", "FIRE 1", "RELEASE")
  answer = bad_answers[each(0..bad_answers.size)]
  with_plan(good_plan, () => {
    process = start_command(new_run)
    wait(greeted_by + 500ms)
    Bench.set_answer(:tester, command, answer)
    expect process.wait_for_exit(5m) == 3
    expect process.stdout().contains("usb-a: at cycle 2 of 4, the tester failed")
    expect logged("usb-a").size == 1 and logged("usb-b").last() == "3,10.003,skipped"
    expect Bench.zaps() == if command is "FIRE 1" | "RELEASE" { [(1, 2)] } else { [] }
    expect Bench.hazards() == 0 and not Bench.is_at_rest()
  })
}

test "a tester that goes silent in a turn leaves that fixture mated" with scenarios {
  with_plan(good_plan, () => {
    process = start_command(new_run)
    wait(greeted_by + 4s)  // The tester has been switched to usb-a.
    expect fake_net.silence_connections(7000) == 1
    expect process.wait_for_exit(5m) == 3
    expect process.stdout().contains("usb-a: at cycle 2 of 4, the tester failed")
    expect process.stdout().contains("usb-b: at cycle 3 of 3, the tester had failed")
    expect logged("usb-a").size == 1 and logged("usb-b").last() == "3,10.003,skipped"
    expect Bench.hazards() == 0 and Bench.zaps().is_empty() and not Bench.is_at_rest()
  })
}

test "what a turn found is reported even if the relays then fail to open" with scenarios {
  is_grounded = each(false, true)
  Bench.set_grounds(1, [is_grounded])
  with_plan(good_plan, () => {
    process = start_command(new_run)
    wait(greeted_by + 500ms)
    Bench.set_answer(:tester, "RELEASE", "ERROR")
    expect process.wait_for_exit(5m) == 3
    expect process.stdout().contains("usb-a: at cycle 2 of 4, the tester failed")
    if is_grounded {
      expect process.stdout().contains("(4 cycles, 1 discharge)")
    } else {
      expect process.stdout().contains("for an open ground:\n  usb-a: 1, first at cycle 2\n")
      expect process.stderr().contains("usb-a has an open ground at cycle 2")
    }

    expect logged("usb-a").size == 1 and Bench.hazards() == 0 and not Bench.is_at_rest()
  })
}

test "a tester's failure doesn't cost another fixture its later discharge" with scenarios {
  Bench.set_answer(:tester, "SELECT 1", "ERROR")
  text = plan_of([
    Planned { ..usb_a, cycles: 10, interval: 5 },
    Planned { name: "hdmi", cycles: 60, interval: 50, relay: 0, address: "127.0.0.1:7003" },
  ])

  with_tester(() => bench.serve(:tester, listen(7000), 500ms), text, () => {
    stopped = run_command(new_run)
    expect stopped.exit_code == 3 and logged("hdmi").size == 5
    expect stopped.stdout.ends_with(
      "\n  hdmi: at cycle 6 of 60, the tester had failed before that cycle\n"
    )

    Bench.set_answer(:tester, "SELECT 1", "OK")
    expect run_command(resume).exit_code == 1 and logged("hdmi")[49] == "50,10.050,delivered"
    expect Bench.zaps() == [(1, 10), (0, 50)] and Bench.hazards() == 0 and Bench.is_at_rest()
  })
}

test "a jig that gives a bad answer gets no row for that cycle, and the other one finishes"
    with scenarios {
  (command, reason) = each(("INSERT 2", "insert"), ("WITHDRAW 2", "withdrawal"))
  Bench.set_answer(:jig(1), command, bad_answers[each(0..bad_answers.size)])
  with_plan(good_plan, () => {
    ended = run_command(new_run)
    expect ended.exit_code == 3
    expect ended.stdout.contains("usb-a: at cycle 2 of 4, the jig didn't confirm the {reason}")
    expect logged("usb-a").size == 1 and logged("usb-b").size == 3
    expect Bench.zaps() == if reason == "insert" { [] } else { [(1, 2)] }
    expect Bench.hazards() == 0
  })
}
