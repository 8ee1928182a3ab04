fn fixture(name: Name, relay: Relay, cycles: Count = 1, discharge_every: Count = 1) -> Fixture {
  Fixture { name, relay, cycles, discharge_every, limit_milliohms: 30 }
}

fn due_cycles(cycles: Count, discharge_every: Count) -> List<Int> {
  var due = List<Int>()
  for cycle in -20..=20 {
    if fixture("a", 1, cycles, discharge_every).is_discharge_due(cycle) { due.push(cycle) }
  }

  due
}

test due_cycles {
  10, 5 => [5, 10]
  9, 5  => [5]
  3, 1  => [1, 2, 3]
  4, 4  => [4]
  4, 5  => []
}

test "the largest total and interval work" {
  largest = Int.max_value()
  expect fixture("a", 1, largest, largest).is_discharge_due(largest)
  expect not fixture("a", 1, largest, largest).is_discharge_due(largest - 1)
  expect fixture("a", 1, largest, largest).has_discharge_from(largest)
  expect not fixture("a", 1, largest, largest - 1).has_discharge_from(largest)
}

test "fixtures need names and relays of their own" {
  expect check([fixture("a", 1), fixture("b", 2)]) succeeds
  expect check([]) fails :no_fixtures
  expect check([fixture("a", 1), fixture("b", 2), fixture("a", 3)]) fails :same_name("a")
  expect check([fixture("a", 1), fixture("b", 2), fixture("c", 1)]) fails :same_relay(1)
}

fn accepts(names: List<Name>) -> Bool {
  check(List.filled_by(names.size, at => fixture(names[at], at))) catch _ { return false }
  true
}

test accepts {
  ["a", "a "]                      => false
  ["  usb a", "hdmi", "usb a "]    => false
  ["a", "a\u{a0}"]                 => false
  ["7", "007", " usb a", "usb  a"] => true
  ["a", "A"]                       => true
}

test "only the plan's exact names can be left out, and not all of them" {
  fixtures = [fixture("a", 1), fixture(" b", 2)]
  expect check_left_out(fixtures, []) succeeds
  expect check_left_out(fixtures, ["a", "a"]) succeeds
  expect check_left_out(fixtures, [" b"]) succeeds
  expect check_left_out(fixtures, [" b", "a"]) fails :all_left_out
  expect check_left_out(fixtures, ["a", " b", "c", "d"]) fails :unknown_name("c")

  near_miss = each("A", "a ", "b", "")
  expect check_left_out(fixtures, [near_miss]) fails :unknown_name(_)
}
