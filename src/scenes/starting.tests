// What a new run checks before any jig moves: the plan, then the log, and then the devices.
import server/scenarios { CommandResult, read_file, run_command, set_disk_fault, write_file }
import /src/helpers/logs { header }
import /src/helpers/plans {
  Mistake, Planned, good_plan, lone_plan, nowhere, plan_of, plan_with, usb_a, usb_b,
}
import /src/main {
  bad_answers, expect_refused, has_moved_a_jig, listen, logged, new_bench, new_run, with_no_devices,
  with_plan, with_tester,
}
import /src/stand_in/bench { Bench }

with Bench = new_bench()

test "a mistake in the plan is named, and nothing is run" with scenarios {
  mistake = each(Mistake.all)
  with_plan(plan_with(mistake), () => {
    expect_refused(new_run, mistake.message)
    expect (read_file("wear.csv") else "") == "" and Bench.is_at_rest() and Bench.zaps().is_empty()
  })
}

test "fixtures can't share relay 0, even with another between them" with scenarios {
  text = plan_of([
    Planned { ..usb_a, relay: 0 },
    usb_b,
    Planned { name: "dp", cycles: 2, interval: 1, relay: 0, address: "127.0.0.1:7003" },
  ])

  with_plan(text, () => expect_refused(new_run, "two fixtures are on relay 0"))
}

test "a lone fixture's interval can't be 0" with scenarios {
  with_plan(
    lone_plan(1, cycles: 3, interval: 0),
    () => expect_refused(new_run, "discharge_every must be at least 1"),
  )
}

test "the names and the log are judged before any device is tried" with scenarios {
  row = "2027-01-07T08:13:27.213617Z,a,1,10.001,not_due\n"
  cases: List<(List<Text>, Text?, Text)> = [
    (["a"], header, "tester"),
    (["a"], header + row, "exists"),
    (["a"], header.trim(), "exists"),
    (["a"], header.upper_ascii(), "exists"),
    (["a", "a "], none, "named"),
    (["  usb a", "hdmi", "usb a "], none, "named"),
    (["7", "007", " usb a", "usb  a"], none, "tester"),
  ]

  (names, log, reason) = cases[each(0..cases.size)]
  fixtures = names.map(name => Planned { name, cycles: 3, interval: 2 })
  with_no_devices(fixtures, log, () => expect_refused(new_run, reason))
}

test "a log that's the plan or its folder is refused as just that" with scenarios {
  (arguments, reason) = each(
    ("plan.json .", `".": it's a folder`),
    ("--resume lab/plan.json lab", `"lab": it's a folder`),
    ("plan.json plan.json", "the log is also the plan"),
    ("--resume plan.json ./plan.json", "the log is also the plan"),
  )

  with_plan(good_plan, () => {
    write_file("lab/plan.json", good_plan)
    expect run_command(arguments) == CommandResult { exit_code: 2, stderr: "matecycle: {reason}\n" }
    expect read_file("plan.json") == good_plan and Bench.answer_as_tester never called
  })
}

test "a log that has rows is left alone" with scenarios {
  with_plan(good_plan, () => {
    expect run_command(new_run).exit_code == 1
    first_log = read_file("wear.csv")
    refused = run_command(new_run)
    expect refused.exit_code == 2
    expect refused.stderr.contains("exists") and refused.stderr.contains("use --resume")
    expect run_command("plan.json plan.json").exit_code == 2
    expect read_file("wear.csv") == first_log and read_file("plan.json") == good_plan
  })
}

test "a run that stopped before its first row can be tried again" with scenarios {
  Bench.set_answer(:jig(1), "INSERT 1", "ERROR")
  with_plan(lone_plan(1, cycles: 1), () => {
    expect run_command(new_run).exit_code == 3 and read_file("wear.csv") == header

    Bench.set_answer(:jig(1), "INSERT 1", "OK")
    expect run_command(new_run).exit_code == 0
    log = read_file("wear.csv") else ""
    expect log.starts_with(header) and log.lines().size == 2
    expect logged("f1") == ["1,10.001,delivered"]
  })
}

test "no jig moves if the log can't be written from the start" with scenarios {
  with_plan(good_plan, () => {
    found = each("", header)
    write_file("wear.csv", found)
    set_disk_fault(:full)
    expect_refused(new_run, "the disk is full")
    expect not has_moved_a_jig() and read_file("wear.csv") == found

    set_disk_fault(:ok)
    expect run_command(new_run).exit_code == 1 and logged("usb-a").size == 4
  })
}

test "a run that a device refuses leaves a log with just its header as it was" with scenarios {
  (plan_text, connections, message) = each(
    (plan_of([usb_a, usb_b], tester: nowhere), 1, "the tester isn't ready"),
    (plan_of([usb_a, Planned { ..usb_b, address: nowhere }]), 1, "usb-b isn't ready"),
    (good_plan, 2, "more than one connection"),
  )

  with_tester(() => bench.serve(:tester, listen(7000), 1s, connections), plan_text, () => {
    write_file("wear.csv", header)
    expect_refused(new_run, message)
    expect not has_moved_a_jig() and read_file("wear.csv") == header
  })
}

test "no jig moves unless the tester confirms that every relay is open" with scenarios {
  Bench.set_answer(:tester, "RELEASE", bad_answers[each(0..bad_answers.size)])
  with_plan(good_plan, () => {
    expect run_command(new_run).exit_code == 2
    expect Bench.answer_as_jig never called
  })
}

test "a relay that an earlier run left closed is opened before any jig moves" with scenarios {
  _ = Bench.answer_as_tester("SELECT 2")
  with_plan(plan_of([usb_a, Planned { ..usb_b, cycles: 2 }]), () => {
    expect run_command(new_run).exit_code == 0
    expect Bench.hazards() == 0
  })
}
