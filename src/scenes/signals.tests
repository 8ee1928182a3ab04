// Ctrl-C, SIGTERM and SIGHUP, and the notice that they bring.
import unix { SignalKind }
import server/scenarios { start_command, wait }
import /src/helpers/plans { Planned, lone_plan, plan_of, usb_a, usb_b }
import /src/main { greeted_by, logged, new_bench, new_run, with_plan }
import /src/stand_in/bench { Bench }

with Bench = new_bench()

const stop_notice = "matecycle: stopping. The fixtures are finishing their cycles. "
  + "A second Ctrl-C can leave the tester switched to mated pins.\n"

table StopSignal | kind: SignalKind | exit_code: Int {
  int            | :int             | 130
  term           | :term            | 143
  hup            | :hup             | 129
}

// These reach from the tester's greeting, through the second connection, into the third cycle.
type Tenths = Int where 1 <= it <= 200

test "a signal lets each fixture finish its cycle, and the summary is still printed"
    with scenarios {
  exit_code = each(129, 130, 143)
  with_plan(plan_of([Planned { ..usb_a, cycles: 400 }, usb_b]), () => {
    process = start_command(new_run)
    wait(greeted_by + 1s * each(0..12))
    process.signal(match exit_code {
      129 => :hup
      130 => :int
      else => :term
    })

    expect process.wait_for_exit(10s) == exit_code
    expect process.stdout().contains("of 400, the run was interrupted")

    rows = logged("usb-a").size + logged("usb-b").size
    expect process.stdout().contains("({rows} cycles")
    expect Bench.hazards() == 0 and Bench.is_at_rest()
  })
}

test "Ctrl-C in a turn warns against a second one" with scenarios {
  with_plan(lone_plan(1), () => {
    process = start_command(new_run)
    wait(6500ms)  // The tester has been switched to the fixture.
    process.signal(:int)
    wait(100ms)
    expect process.stderr() == stop_notice
    expect process.wait_for_exit(10s) == 130 and logged("f1") == ["1,10.001,delivered"]
  })
}

test "whenever the first signal comes, the notice is printed at once, and never again" (
  signal: StopSignal,
  after: Tenths,
  is_repeated: Bool,
) with scenarios {
  with_plan(plan_of([Planned { ..usb_a, cycles: 400 }, usb_b]), () => {
    process = start_command(new_run)
    wait(100ms * after)
    expect not process.stderr().contains(stop_notice)
    process.signal(signal.kind)
    wait(50ms)
    expect process.stderr().contains(stop_notice)

    if is_repeated { process.signal(signal.kind) }
    expect process.wait_for_exit(10s) == signal.exit_code
    expect process.stderr().count(stop_notice) == 1
    expect Bench.hazards() == 0 and Bench.is_at_rest()
  })
}
