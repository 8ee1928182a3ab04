import ./plan { Fixture, Name }

fn clean(name: Name) -> Outcome {
  var outcome =
    Outcome.new(Fixture { name, relay: 1, cycles: 3, discharge_every: 1, limit_milliohms: 30 })
  outcome.count_if_delivered_or_withheld(1, :delivered)
  outcome.count_cycle(1, :milliohms(30))
  outcome
}

test "a clean run says so" {
  expect text([clean("a")]) == """
    Fixtures finished: 1 of 1 (1 cycle, 1 discharge)
    Drifted past their limit: none
    Discharges withheld for an open ground: none
    Stopped early: none

    """
  expect exit_code([clean("a")]) == 0
}

test "each fixture is listed under everything that happened to it" {
  var worn = clean("worn"), loose = clean("loose")
  worn.count_cycle(2, :milliohms(30.5))
  loose.count_if_delivered_or_withheld(2, :ground_open)
  loose.count_cycle(2, :open_circuit)
  loose.stop(3, :insert_failed)
  expect text([worn, clean("good"), loose]) == """
    Fixtures finished: 2 of 3 (5 cycles, 3 discharges)
    Drifted past their limit:
      worn: 1 reading above 30.000 milliohms, first at cycle 2, worst 30.500
      loose: 1 reading above 30.000 milliohms, first at cycle 2, worst open_circuit
    Discharges withheld for an open ground:
      loose: 1, first at cycle 2
    Stopped early:
      loose: at cycle 3 of 3, the jig didn't confirm the insert

    """
  expect exit_code([clean("good"), worn]) == 1
  expect exit_code([worn, loose]) == 3
}

test "a withheld discharge alone isn't a clean run" {
  var loose = clean("loose")
  loose.count_if_delivered_or_withheld(2, :ground_open)
  expect exit_code([loose]) == 1
}

test "a resumed run's summary also lists the discharges that were skipped or are in doubt" {
  var gappy = clean("gappy")
  gappy.count_if_skipped_or_unknown(2, :unknown)
  gappy.count_if_skipped_or_unknown(3, :skipped)
  gappy.count_if_skipped_or_unknown(4, :unknown)
  expect text([clean("good"), gappy], is_resumed: true) == """
    Fixtures finished: 2 of 2 (2 cycles, 2 discharges)
    Drifted past their limit: none
    Discharges withheld for an open ground: none
    Discharges skipped or in doubt:
      gappy: 1 skipped, 2 unknown, first at cycle 2
    Stopped early: none

    """
  expect text([clean("good")], is_resumed: true).contains("skipped or in doubt: none\n")
  expect not text([gappy]).contains("in doubt")
}

test "a discharge that was skipped or is in doubt isn't a clean run" {
  var gappy = clean("gappy")
  gappy.count_if_skipped_or_unknown(2, each(:skipped, :unknown))
  expect exit_code([gappy]) == 1

  gappy.stop(3, :insert_failed)
  expect exit_code([gappy]) == 3
}

fn left_out_after(cycles_run: Int, name: Name) -> Outcome {
  var outcome = clean(name)
  for cycle in 2..=cycles_run { outcome.count_cycle(cycle, :milliohms(30)) }
  outcome.leave_out()
  outcome
}

test "fixtures that were left out are listed last, with all that's known of them above" {
  var worn = left_out_after(1, "worn")
  worn.count_cycle(2, :milliohms(30.5))
  expect text([worn, clean("good"), left_out_after(3, "done")]) == """
    Fixtures finished: 2 of 3 (6 cycles, 3 discharges)
    Drifted past their limit:
      worn: 1 reading above 30.000 milliohms, first at cycle 2, worst 30.500
    Discharges withheld for an open ground: none
    Stopped early: none
    Left out of this run:
      worn
      done

    """
}

test "a fixture that was left out changes the exit code only if it's unfinished" {
  expect exit_code([clean("good"), left_out_after(2, "away")]) == 3
  expect exit_code([clean("good"), left_out_after(3, "done")]) == 0

  var gappy = left_out_after(3, "gappy")
  gappy.count_if_skipped_or_unknown(2, :unknown)
  expect exit_code([clean("good"), gappy]) == 1
}
