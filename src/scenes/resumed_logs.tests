// What --resume makes of a log before any jig moves: those that it refuses, and finished ones.
import server/scenarios { CommandResult, read_file, run_command, set_disk_fault, write_file }
import /src/helpers/logs { header, log_of, torn_log }
import /src/helpers/plans { Planned, good_plan, nowhere, plan_of, usb_a, usb_b }
import /src/main {
  expect_refused, has_moved_a_jig, listen, new_bench, resume, with_no_devices, with_plan,
  with_tester,
}
import /src/stand_in/bench { Bench }

with Bench = new_bench()

const clean_log = log_of(["a,1,10.001,not_due", "a,2,30.000,delivered", "a,3,10.003,not_due"])

const usb_and_hdmi: List<Planned> = [
  Planned { name: "usb-a", cycles: 3, interval: 2, limit: "12.5" },
  Planned { name: "hdmi", cycles: 2, interval: 1, limit: "9.001" },
]

// Each fixture's worst reading equals its limit.
const usb_and_hdmi_log = log_of([
  "usb-a,1,12.000,not_due", "hdmi,1,9.000,delivered", "usb-a,2,12.500,delivered",
  "hdmi,2,9.001,delivered", "usb-a,3,12.250,not_due",
])

// Resumes these fixtures with no devices to reach, and checks that the log is left as it was.
fn resume_offline(fixtures: [Planned], log: Text, check: fn(CommandResult)) {
  with_no_devices(fixtures, log, () => {
    check(run_command(resume))
    expect read_file("wear.csv") == log
  })
}

test "a log that's missing or empty is named, and nothing is created" with scenarios {
  with_plan(good_plan, () => {
    found: Text? = each(none, "")
    if found is some(text) { write_file("wear.csv", text) }
    expect_refused(resume, "wear.csv")
    expect read_file("wear.csv") == found and Bench.answer_as_tester never called
  })
}

test "a log to resume is judged before any device is tried" with scenarios {
  gappy = log_of([
    "a,1,10.001,not_due", "b,1,10.000,not_due", "a,2,30.000,delivered", "b,3,10.000,not_due",
  ])

  a = Planned { name: "a", cycles: 3, interval: 2 }
  cases: List<(List<Planned>, Text?, Text)> = [
    ([a], clean_log.trim(), "tester"),
    ([a, Planned { name: "b", cycles: 3, interval: 5 }], gappy, "line 5"),
    ([Planned { ..a, cycles: 6, interval: 3 }], clean_log, "line 3"),
    ([Planned { ..a, name: "A", cycles: 6 }], clean_log, "line 2"),
    ([a], header.trim(), "line 1"),
    ([a], none, "wear.csv"),
  ]

  (fixtures, log, reason) = cases[each(0..cases.size)]
  with_no_devices(fixtures, log, () => expect_refused(resume, reason))
}

test "a log that's empty, past a total or saved from a spreadsheet is refused" with scenarios {
  (cycles, log, reason): (Int, Text, Text) = each(
    (3, "", "nothing to resume"),
    (2, usb_and_hdmi_log, "line 6 of the log: fixture usb-a has cycle 3, past its total of 2"),
    (3, usb_and_hdmi_log.replace("\n", "\r\n"), "line 1 of the log"),
    (
      3,
      usb_and_hdmi_log.replace("12.500", "12.5"),
      "line 4 of the log: it isn't a row as this program writes them",
    ),
  )

  fixtures = [Planned { ..usb_and_hdmi[0], cycles }, usb_and_hdmi[1]]
  with_no_devices(fixtures, log, () => expect_refused(resume, reason))
}

test "a resumed run that's refused leaves even a torn row" with scenarios {
  (plan_text, connections, message) = each(
    (plan_of([usb_a, usb_b], tester: nowhere), 1, "the tester isn't ready"),
    (plan_of([Planned { ..usb_a, address: nowhere }, usb_b]), 1, "usb-a isn't ready"),
    (good_plan, 2, "more than one connection"),
    (good_plan, 1, "the disk is full"),
  )

  with_tester(() => bench.serve(:tester, listen(7000), 1s, connections), plan_text, () => {
    write_file("wear.csv", torn_log)
    if message == "the disk is full" { set_disk_fault(:full) }
    refused = run_command(resume)
    expect refused.exit_code == 2 and refused.stderr.contains(message)
    expect not refused.stderr.contains("torn")
    expect not has_moved_a_jig() and read_file("wear.csv") == torn_log
  })
}

test "if every fixture is finished, no device is contacted and a torn row stays" with scenarios {
  with_plan(plan_of([Planned { ..usb_a, cycles: 2 }, usb_b]), () => {
    write_file("wear.csv", torn_log)
    set_disk_fault(each(:ok, :full), optional: true)
    ended = run_command(resume)
    expect ended.exit_code == 0 and ended.stderr == ""
    expect ended.stdout.contains("2 of 2 (5 cycles, 2 discharges)")
    expect Bench.answer_as_tester never called and Bench.answer_as_jig never called
    expect read_file("wear.csv") == torn_log
  })
}

test "a finished log that's clean exits with 0" with scenarios {
  resume_offline([Planned { name: "a", cycles: 3, interval: 2 }], clean_log, ended => {
    expect ended == CommandResult {
      stdout: """
        Fixtures finished: 1 of 1 (3 cycles, 1 discharge)
        Drifted past their limit: none
        Discharges withheld for an open ground: none
        Discharges skipped or in doubt: none
        Stopped early: none

        """,
    }
  })
}

test "a finished log's summary has all that went wrong in it" with scenarios {
  log = """
    time,fixture,cycle,milliohms,discharge
    "2027-01-07T08:13:10.213617Z","'-12V","1","10.000","not_due"
    2027-01-07T08:13:11.213617Z,"lot 4, left",1,12.500,delivered
    2027-01-07T08:13:12.213617Z,b,1,9.000,not_due
    "2027-01-07T08:13:13.213617Z","'-12V","2","open_circuit","ground_open"
    2027-01-07T08:13:14.213617Z,"lot 4, left",2,12.501,unknown
    2027-01-07T08:13:15.213617Z,"lot 4, left",3,100.000,skipped
    "2027-01-07T08:13:16.213617Z","'-12V","3","31.000","not_due"
    2027-01-07T08:13:17.213617Z,"lot 4, left",4,13.000,unknown
    "2027-01-07T08:13:18.213617Z","'-12V","4","29.000","delivered"

    """
  fixtures = [
    Planned { name: "lot 4, left", cycles: 4, interval: 1, limit: "12.5" },
    Planned { name: "-12V", cycles: 4, interval: 2 },
    Planned { name: "b", cycles: 1, interval: 5 },
  ]
  resume_offline(fixtures, log, ended => {
    expect ended == CommandResult {
      exit_code: 1,
      stdout: """
        Fixtures finished: 3 of 3 (9 cycles, 2 discharges)
        Drifted past their limit:
          lot 4, left: 3 readings above 12.500 milliohms, first at cycle 2, worst 100.000
          -12V: 2 readings above 30.000 milliohms, first at cycle 2, worst open_circuit
        Discharges withheld for an open ground:
          -12V: 1, first at cycle 2
        Discharges skipped or in doubt:
          lot 4, left: 1 skipped, 2 unknown, first at cycle 2
        Stopped early: none

        """,
    }
  })
}

test "a finished log with a skipped discharge exits with 1" with scenarios {
  resume_offline(
    [Planned { name: "a", cycles: 2, interval: 2 }],
    log_of(["a,1,10.001,not_due", "a,2,10.002,skipped"]),
    ended => {
      expect ended == CommandResult {
        exit_code: 1,
        stdout: """
          Fixtures finished: 1 of 1 (2 cycles, 0 discharges)
          Drifted past their limit: none
          Discharges withheld for an open ground: none
          Discharges skipped or in doubt:
            a: 1 skipped, 0 unknown, first at cycle 2
          Stopped early: none

          """,
      }
    },
  )
}

test "a finished log is judged by this plan's limits, and not by its torn row" with scenarios {
  (limit, exit_code, drifted) = each(
    ("12.5", 0, " none"),
    ("12", 1, "\n  usb-a: 2 readings above 12.000 milliohms, first at cycle 2, worst 12.500"),
  )

  log = usb_and_hdmi_log + "2027-01-07T08:13:16.213617Z,usb-a,4,99.000,ground_open"
  resume_offline([Planned { ..usb_and_hdmi[0], limit }, usb_and_hdmi[1]], log, ended => {
    expect ended == CommandResult {
      exit_code,
      stdout: """
        Fixtures finished: 2 of 2 (5 cycles, 3 discharges)
        Drifted past their limit:{drifted}
        Discharges withheld for an open ground: none
        Discharges skipped or in doubt: none
        Stopped early: none

        """,
    }
  })
}
