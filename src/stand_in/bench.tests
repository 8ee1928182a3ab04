with Bench = Hardware.new([2])

test "a safe cycle is answered by the protocol" {
  expect Bench.answer_as_jig(1, "RELAY") == "1"
  expect Bench.answer_as_jig(1, "INSERT 250") == "OK"
  expect Bench.answer_as_tester("SELECT 1") == "OK"
  expect Bench.answer_as_tester("GROUND 1") == "CLOSED"
  expect Bench.answer_as_tester("FIRE 1") == "OK"
  expect Bench.answer_as_tester("RELEASE") == "OK"
  expect Bench.answer_as_jig(1, "WITHDRAW 250") == "10.250"
  expect Bench.zaps() == [(1, 250)] and Bench.hazards() == 0 and Bench.is_at_rest()
}

test "a command that a device doesn't have gets no answer" {
  expect Bench.answer_as_tester("INSERT 1") is none
  expect Bench.answer_as_jig(1, "RELEASE") is none
}

test "each kind of hazard is noticed" {
  _ = Bench.answer_as_jig(2, "INSERT 1")
  commands =
    each("SELECT 1,SELECT 2", "SELECT 2,GROUND 2,FIRE 2", "SELECT 1,GROUND 1,FIRE 1", "SELECT 3")

  for command in commands.split(',') { _ = Bench.answer_as_tester(command) }
  _ = Bench.answer_as_jig(3, "INSERT 1")
  expect Bench.hazards() == 1
}

test "the tester refuses to check or fire at a relay that isn't closed" {
  _ = Bench.answer_as_jig(1, "INSERT 1")
  _ = Bench.answer_as_tester("SELECT 1")
  _ = Bench.answer_as_tester("GROUND 1")
  expect Bench.answer_as_tester(each("GROUND 3", "FIRE 3")) is none
  expect Bench.hazards() == 1 and Bench.zaps().is_empty()
}

test "a withdrawal from another jig, or for another cycle, is noticed" {
  _ = Bench.answer_as_jig(1, "INSERT 5")
  (relay, cycle) = each((1, 4), (1, 6), (2, 5))
  _ = Bench.answer_as_jig(relay, "WITHDRAW {cycle}")
  expect Bench.hazards() == 1
}

test "a ground can change from one check to the next" {
  Bench.set_grounds(1, [true, false])
  _ = Bench.answer_as_tester("SELECT 1")
  for expected in ["CLOSED", "OPEN", "CLOSED"] {
    expect Bench.answer_as_tester("GROUND 1") == expected
  }
}

test "a zap can't rely on a check that a later one overturned, or on one from an earlier turn" {
  Bench.set_grounds(1, [true, false])
  _ = Bench.answer_as_jig(1, "INSERT 1")
  commands = each("SELECT 1,GROUND 1,GROUND 1,FIRE 1", "SELECT 1,GROUND 1,RELEASE,SELECT 1,FIRE 1")
  for command in commands.split(',') { _ = Bench.answer_as_tester(command) }
  expect Bench.hazards() == 1
}
