// A fixture's name is spelled the same in the summary and in every message.
import unicode
import server/scenarios { read_file, run_command, write_file }
import /src/helpers/logs { header, log_of }
import /src/helpers/plans { Planned, nowhere, plan_of, usb_a, usb_b }
import /src/main { expect_refused, logged, new_bench, new_run, resume, with_no_devices, with_plan }
import /src/plan
import /src/stand_in/bench { Bench }

with Bench = new_bench()

// Resumes a log with a plan of just this fixture.
fn expect_named(fixture: Planned, log: Str, message: Str) {
  write_file("plan.json", plan_of([fixture]))
  write_file("wear.csv", log)
  expect run_command(resume).stderr.contains(message)
}

// Brings about every warning and refusal that names a fixture.
fn expect_spelled(name: plan.Name) {
  Bench.set_grounds(1, [false])
  Bench.set_answer(:jig(1), "WITHDRAW 3", "ERROR")
  fixture = Planned { name, cycles: 4, interval: 1 }
  with_plan(plan_of([fixture]), () => {
    ended = run_command(new_run)
    expect ended.stdout.contains("\n  {name}: at cycle 3 of 4")
    expect ended.stderr.contains("matecycle: {name} has an open ground at cycle 1")
    expect ended.stderr.contains("matecycle: fixture {name} failed at")
    expect ended.stderr.contains("matecycle: {name} stopped at cycle 3")
    expect run_command(resume).stderr.contains("matecycle: {name} may already have been zapped")

    log = read_file("wear.csv") else ""
    (cells, some(discharge)) = log.lines()[1].cut_last(',') else panic("a row has cells")
    not_due_row = "{cells},{discharge.replace("ground_open", "not_due")}\n"
    expect_named(Planned { ..fixture, address: nowhere }, log, "fixture {name} isn't ready")
    expect_named(Planned { ..fixture, cycles: 1 }, log, "fixture {name} has cycle 2, past")
    expect_named(Planned { ..fixture, interval: 2 }, log, "fixture {name} has ground_open at")
    expect_named(fixture, header + not_due_row, "fixture {name} has not_due at")
    expect_named(fixture, log + not_due_row, "fixture {name} has cycle 1 where")
    expect_named(
      Planned { ..fixture, name: name + "2" },
      log,
      "the plan has no fixture named {name}\n",
    )

    write_file("plan.json", plan_of([Planned { ..usb_a, name }, Planned { ..usb_b, name }]))
    expect run_command(resume).stderr.contains("two fixtures are named {unicode.trim(name)}\n")
    expect "{plan.Problem.unknown_name(name)}".contains("named '{name}' to leave out")
  })
}

test "a lone name keeps its spaces" with scenarios {
  with_plan(plan_of([usb_a, Planned { ..usb_b, name: " usb-b " }]), () => {
    expect run_command(new_run).stdout.contains(":\n   usb-b : 1, first at cycle 3")
    expect logged(`" usb-b "`).size == 3  // CSV quotes a cell with spaces at its ends.
  })
}

test "a refusal spells a name with a quote in it as the summary does" with scenarios {
  fixtures = [
    Planned { name: "usb-a", cycles: 2, interval: 2 },
    Planned { name: `1/4" jack`, cycles: 3, interval: 1 },
  ]

  with_no_devices(fixtures, log_of([`"1/4"" jack",2,10.000,delivered`]), () => {
    expect_refused(resume, `line 2 of the log: fixture 1/4" jack has cycle 2`)
  })
}

test "every message spells any name as the summary does" (name: plan.Name) with scenarios {
  expect_spelled(name)
}

test "every message spells an awkward name as the summary does" with scenarios {
  expect_spelled(
    each(`1/4" jack`, `{"a": 1}`, `a\x22`, " lot 4, left ", "Ω\u{a0}=", "n".repeat(2000))
  )
}
