// Plans for the tests of the whole command. Only `plan_of` writes a plan's JSON.
import json

// A fixture's entry in a plan. Its types allow the mistakes that a technician could make.
pub data Planned {
  name: Text,
  cycles: Int,
  interval: Int,
  limit: Text = "30",
  relay: Int = 1,
  address: Text = "127.0.0.1:7001",
}

// Nothing listens here.
pub const nowhere = "127.0.0.1:7009"

// The first fixture begins on line 2, and each takes two lines.
pub fn plan_of(fixtures: [Planned], tester: Str = "127.0.0.1:7000") -> Text {
  entries = fixtures.map(fixture => {
    Planned { name, cycles, interval, limit, relay, address } = fixture
    """
      \{"cycles": {cycles}, "discharge_every": {interval}, "limit_milliohms": {limit},
        "name": {json.encode(name)}, "relay": {relay}, "address": "{address}"}
      """
  })

  """
    \{"tester": "{tester}", "fixtures": [
    {entries.join(",\n")}
    ]}
    """
}

pub const usb_a = Planned { name: "usb-a", cycles: 4, interval: 2 }

pub const usb_b = Planned {
  name: "usb-b",
  cycles: 3,
  interval: 3,
  limit: "20.5",
  relay: 2,
  address: "127.0.0.1:7002",
}

pub const good_plan = plan_of([usb_a, usb_b])

// A plan of one fixture, which is named for its relay.
pub fn lone_plan(relay: Int, cycles: Int = 20, interval: Int = 1) -> Text {
  address = "127.0.0.1:{7000 + relay}"
  plan_of([Planned { name: "f{relay}", cycles, interval, relay, address }])
}

// Gives each fixture a relay of its own, and every device an address where nothing listens.
pub fn offline_plan(fixtures: [Planned]) -> Text {
  wired = List.filled_by(fixtures.size, at => Planned {
    ..fixtures[at],
    relay: at + 1,
    address: "127.0.0.1:{at + 2}",
  })

  plan_of(wired, tester: "127.0.0.1:1")
}
