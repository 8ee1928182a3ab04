// Plans for the tests of the whole command. Only `plan_of` writes a plan's JSON.
import json

// A fixture's entry in a plan. Its types allow the mistakes that a technician could make.
pub data Planned {
  name: Text,
  cycles: Int,
  interval: Int,
  limit: Text = "30",
  relay: Int = 1,
  address: Text = "127.0.0.1:7001",
}

// Nothing listens here.
pub const nowhere = "127.0.0.1:7009"

// The first fixture begins on line 2, and each takes two lines.
pub fn plan_of(fixtures: [Planned], tester: Str = "127.0.0.1:7000") -> Text {
  entries = fixtures.map(fixture => {
    Planned { name, cycles, interval, limit, relay, address } = fixture
    """
      \{"cycles": {cycles}, "discharge_every": {interval}, "limit_milliohms": {limit},
        "name": {json.encode(name)}, "relay": {relay}, "address": "{address}"}
      """
  })

  """
    \{"tester": "{tester}", "fixtures": [
    {entries.join(",\n")}
    ]}
    """
}

pub const usb_a = Planned { name: "usb-a", cycles: 4, interval: 2 }

pub const usb_b = Planned {
  name: "usb-b",
  cycles: 3,
  interval: 3,
  limit: "20.5",
  relay: 2,
  address: "127.0.0.1:7002",
}

pub const good_plan = plan_of([usb_a, usb_b])

// A plan of one fixture, which is named for its relay.
pub fn lone_plan(relay: Int, cycles: Int = 20, interval: Int = 1) -> Text {
  address = "127.0.0.1:{7000 + relay}"
  plan_of([Planned { name: "f{relay}", cycles, interval, relay, address }])
}

// Gives each fixture a relay of its own, and every device an address where nothing listens.
pub fn offline_plan(fixtures: [Planned]) -> Text {
  wired = List.filled_by(fixtures.size, at => Planned {
    ..fixtures[at],
    relay: at + 1,
    address: "127.0.0.1:{at + 2}",
  })

  plan_of(wired, tester: "127.0.0.1:1")
}

// Mistakes in the good plan, and what the refusal of each says.
pub table Mistake | message: Str {
  no_cycles       | ":2: cycles must be at least 1"
  no_interval     | ":4: discharge_every must be at least 1"
  negative_limit  | ":4: limit_milliohms must be at least 0"
  misspelled      | "discharge_evry"
  blank_name      | "can't be blank"
  two_lines       | "can't have control characters"
  no_port         | `"127.0.0.1" isn't an address`
  wrong_relay     | "usb-b isn't ready: its answer to RELAY is 2, and should be 3"
  same_jig        | "usb-b isn't ready"
  no_jig          | "usb-b isn't ready"
  no_tester       | "the tester isn't ready"
  same_name       | "two fixtures are named usb-a"
  stray_space     | "two fixtures are named usb-a"
  same_relay      | "two fixtures are on relay 1"
}

pub fn plan_with(mistake: Mistake) -> Text {
  var first = usb_a, second = usb_b
  match mistake {
    :no_cycles => first.cycles = 0
    :no_interval => second.interval = 0
    :negative_limit => second.limit = "-1"
    :misspelled => return good_plan.replace("discharge_every", "discharge_evry")
    :blank_name => first.name = " "
    :two_lines => first.name = "usb\na"
    :no_port => second.address = "127.0.0.1"
    :wrong_relay => second.relay = 3
    :same_jig => second.address = first.address
    :no_jig => second.address = nowhere
    :no_tester => return plan_of([first, second], tester: nowhere)
    :same_name => second.name = "usb-a"
    :stray_space => second.name = "usb-a "
    :same_relay => second.relay = first.relay
  }

  plan_of([first, second])
}
