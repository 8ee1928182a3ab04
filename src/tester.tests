import sim { always }
import unix { FakeProcess }
import ./fakes { FakeLab }
import ./interlock { Latch }

with Tester = FakeLab {},
  Queue = semaphore.Semaphore.new(1),
  Interlock = Latch.new(),
  Process = FakeProcess.new()

test "the ground is checked again for each discharge" {
  Tester.grounds[1] = [true, false, true]
  expect [discharge(1), discharge(1), discharge(1)] == [:delivered, :ground_open, :delivered]
  expect Tester.zaps == [1, 1] and Tester.closed_relays.is_empty()
}

test "a ground check with no clear answer doesn't count as closed" {
  Tester.check_ground.answer_next(each(:failed, :timed_out, :malformed, :cut_short(:closed)))
  expect discharge(1) is :failed(:unknown)
  expect Tester.fire never called
  expect Tester.closed_relays.is_empty()
}

// Runs a turn whose ground checks each take so many milliseconds, and read closed if true. Returns
// how it ended, the number of checks and the number of discharges.
fn timed_turn(checks: [(Int, Bool)]) -> (Turn, Int, Int) {
  sim.set_max_delay(0ms)
  Tester.check_delays_ms = checks.map(check => check.0)
  Tester.grounds[1] = checks.map(check => check.1)
  turn = discharge(1)
  expect Tester.closed_relays.is_empty()
  (turn, Tester.check_ground.calls.size, Tester.zaps.size)
}

test timed_turn {
  [(5000, true)]                  => (:delivered, 1, 1)
  [(5001, true), (5000, true)]    => (:delivered, 2, 1)
  [(5001, true), (0, false)]      => (:ground_open, 2, 0)
  [(5001, true), (5001, true)]    => (:failed(:unknown), 2, 0)
  [(50_000, false)]               => (:ground_open, 1, 0)
  [(5001, true), (50_000, false)] => (:ground_open, 2, 0)
}

test "a fixture keeps its turn while the tester is switched to it again" {
  sim.set_max_delay(0ms)
  Tester.check_delays_ms = [5001]
  expect tasks.map_index(2, relay => discharge(relay)) == [:delivered, :delivered]
  expect Tester.select.calls.map(call => call.args.relay) == [0, 0, 1] and Tester.is_safe()
}

test "there's no second check unless RELEASE and SELECT are confirmed, and neither is sent again" {
  Tester.check_delays_ms = [5001]
  selects = each(1, 2)
  if selects == 1 {
    Tester.release.answer_next(:timed_out)
  } else {
    Tester.select.answer_next(:done)
    Tester.select.answer_next(:timed_out)
  }

  expect discharge(1) is :failed(:unknown) and discharge(2) is :locked_out
  expect Tester.check_ground.calls.size == 1 and Tester.fire never called
  expect Tester.select.calls.size == selects and Tester.release.calls.size == selects
}

test "the time that the machine is asleep counts toward a check's age" {
  sim.set_max_delay(0ms)
  Tester.check_delays_ms = [1000]
  Tester.grounds[1] = [true, false]
  (turn, _) = tasks.all(
    () => discharge(1),
    () => {
      _ = tasks.sleep(500ms)
      Process.time_asleep = 1h
    },
  )

  expect turn is :ground_open and Tester.zaps.is_empty()
}

test "after a command that isn't confirmed, the tester is never switched again" {
  match each(0..3) {
    0 => Tester.select.answer_next(:timed_out)
    1 => Tester.fire.answer_next(:timed_out)
    else => Tester.release.answer_next(:timed_out)
  }

  expect discharge(1) is :failed(_)
  expect discharge(2) is :locked_out
  expect Tester.select.calls.size == 1
}

test "a cancel lets the current turn finish, and starts no other" {
  sim.set_max_delay(0ms)
  turns = tasks.limit_waits(10ms, () => tasks.map_index(3, relay => discharge(relay)))
  expect turns == [:delivered, :canceled, :canceled]
  expect Tester.zaps == [0] and Tester.closed_relays.is_empty()
}

test "after a cancel, no turn begins even if the tester is free" {
  turn = tasks.limit_waits(10ms, () => {
    _ = tasks.sleep(1s)
    discharge(1)
  })

  expect turn is :canceled
  expect Tester.select never called
}

test "fixtures get the tester in the order that they asked for it" {
  sim.set_max_delay(0ms)
  asks_after = [30ms, 0ms, 40ms, 10ms, 20ms]  // A turn takes 120 ms, so four of them have to wait.
  tasks.each_index(5, relay => {
    _ = tasks.sleep(asks_after[relay])
    _ = discharge(relay)
  })

  expect Tester.zaps == [1, 3, 4, 0, 2]
}

test "in any order, fixtures that come at once each get their turn" {
  Tester.grounds[1] = [false]
  turns = always(
    () => Tester.is_safe(),
    () => simulate(only: [], () => tasks.map_index(3, relay => discharge(relay))),
  )

  expect turns == [:delivered, :ground_open, :delivered]
  expect Tester.zaps.sorted() == [0, 2]
}

test "whatever fails, one fixture is switched in at a time, and none with an open ground is hit" {
  Tester.grounds[1] = [false]
  turns = always(
    () => Tester.is_safe(),
    () => simulate(() => tasks.map_index(3, relay => discharge(relay))),
  )

  for relay, turn in turns {
    zaps = Tester.zaps.count(reached => reached == relay)
    expect match turn {
      :delivered | :failed(:delivered) => zaps == 1
      :failed(:unknown) => zaps <= 1
      :ground_open | :failed(:ground_open) | :canceled | :locked_out => zaps == 0
    }
  }
}

test "the interlock keeps fixtures apart even if they jump the line" {
  turns = always(
    () => Tester.is_safe(),
    () => simulate(only: [], () => tasks.map_index(3, relay => take_turn(relay))),
  )

  expect turns.has(:delivered) and turns.all(turn => turn is :delivered | :locked_out)
  expect Tester.zaps.size == turns.count(turn => turn is :delivered)
}
