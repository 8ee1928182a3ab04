// These tests run the real main on a simulated machine.
import server/scenarios { CommandResult, run_command }

const good_plan = """
  \{"tester": "127.0.0.1:7000", "fixtures": [
    \{"name": "usb-a", "relay": 1, "cycles": 4, "discharge_every": 2, "limit_milliohms": 30,
      "address": "127.0.0.1:7001"},
    \{"name": "usb-b", "relay": 2, "cycles": 3, "discharge_every": 3, "limit_milliohms": 20.5,
      "address": "127.0.0.1:7002"}
  ]}
  """

fn with_plan(text: Str, scene: fn()) {
  scenarios.run(main, autostart: false, files: [("plan.json", text)], scene)
}

test "a good plan is read" with scenarios {
  with_plan(good_plan, () => {
    expect run_command("plan.json") == CommandResult { stdout: "The plan has 2 fixtures.\n" }
  })
}

table Mistake    | good: Str              | bad: Str               | message: Str {
  no_cycles      | `"cycles": 4`          | `"cycles": 0`          | ":2: cycles must be at least 1"
  no_interval    | `"discharge_every": 3` | `"discharge_every": 0` | ":4: discharge_every must be at least 1"
  negative_limit | "20.5"                 | "-1"                   | ":4: limit_milliohms must be at least 0"
  misspelled     | "discharge_every"      | "discharge_evry"       | "discharge_evry"
  blank_name     | "usb-a"                | " "                    | "can't be blank"
  two_lines      | "usb-a"                | `usb\na`               | "can't have control characters"
  no_port        | ":7002"                | ""                     | `"127.0.0.1" isn't an address`
  same_name      | "usb-b"                | "usb-a"                | "two fixtures are named usb-a"
  same_relay     | `"relay": 2`           | `"relay": 1`           | "two fixtures are on relay 1"
}

test "a mistake in the plan is named" with scenarios {
  mistake = each(Mistake.all)
  with_plan(good_plan.replace(mistake.good, mistake.bad), () => {
    refused = run_command("plan.json")
    expect refused.exit_code == 2 and refused.stderr.contains(mistake.message)
  })
}
