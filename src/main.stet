import cli
import io
import settings
import sockets
import tasks
import ./devices
import ./fixture { Jigs }
import ./interlock { Interlock, Key, Latch }
import ./notice
import ./outcome { Outcome }
import ./plan
import ./summary
import ./tester { Tester }
import ./wear_log

// There's no way around the functions whose claims keep the rules.
claim never uses Tester except [tester.take_turn]
claim never uses Interlock except [tester.take_turn]
claim never uses tester.take_turn except [tester.discharge]
claim never uses tester.discharge except [fixture.run_cycle]
claim never uses Jigs except [fixture.run_cycle]
claim never uses devices.Link.ask except [devices.connect, Tester, Jigs]
claim never uses network except [devices.connect, devices.Link.ask, notice.print]
claim never uses wear_log.record except [fixture.run_cycle]
claim never uses wear_log.append except [wear_log.record]
claim never uses wear_log.Shelf except [wear_log.append]
claim never uses files except [files.read, wear_log.open, wear_log.HeldLog.begin, wear_log.append]
claim never uses fixture.run_cycle except [fixture.run]
claim never uses fixture.run except [fixture.run_all]

// There's only one key, and the tester gets no command that it doesn't record.
claim before Latch.new { Latch.new never called }
claim never uses Tester.select except [Key.select]
claim never uses Tester.check_ground except [Key.check_ground]
claim never uses Tester.fire except [Key.fire]
claim never uses Tester.release except [Key.release]

// Runs the plan's fixtures at once, logs every cycle, and prints a summary.
data Options {
  plan: cli.File,  // the plan, in JSON
  log: cli.File,   // the wear log to write, which has to be new or empty
}

Options is cli.Cli { plan as "PLAN", log as "LOG" }

fn run(options: Options) -> List<Outcome> {
  // It fails only before any jig has moved, and none moves until every device has been greeted.
  claim fails == fixture.run_all never called
  claim before fixture.run_all(starts, _, _) {
    any devices.connect(lab) returned _ { starts.map(start => start.fixture) == lab.fixtures() }
  }

  // Nor does any move until the log has been synced, and has taken a write or has room for one.
  claim before fixture.run_all {
    (io.Appender.add returned _ or wear_log.can_grow returned true) and io.Appender.sync returned _
  }

  // A run that's refused has written nothing, unless it was refused as it began the log.
  claim if fails { wear_log.HeldLog.begin never returned _ }

  claim if succeeds { fixture.run_all returned result }

  lab = settings.load(() => plan.read(cli.given<Options>().plan.path()))

  // This comes first, so that a command that's started twice doesn't reach the devices again.
  empty_log = wear_log.open(options.log.path())
  (real_tester, real_jigs) = devices.connect(lab)

  // This comes last, so that a run that can't start leaves the log empty for the next try.
  log = empty_log.begin()
  starts = lab.fixtures().map(planned => Outcome.new(planned))
  with Tester = real_tester, Jigs = real_jigs { fixture.run_all(starts, false, log) }
}

fn run_and_report(options: Options) -> u8 {
  claim run.calls.size == 1
  claim (result == 2) == run failed _

  // It prints the run's summary, and the exit code is the run's unless that summary was lost.
  claim every run(_) returned outcomes {
    if io.write_stdout failed _ {
      result == 3
    } else {
      result == summary.exit_code(outcomes) and io.printed() == summary.text(outcomes).bytes
    }
  }

  outcomes = run(options) catch e { return io.report(2, "matecycle: {e}") }
  tasks.uncanceled(forever, () => io.write_stdout(summary.text(outcomes))) catch e {
    return io.report(3, "matecycle: the summary was lost: {e}")
  }

  summary.exit_code(outcomes)
}

fn main() -> u8 {
  options = cli.read<Options>("matecycle") catch e { return cli.report(e) }

  // The fixtures get as long as they need to finish their cycles, as each command has a time limit.
  (exit_code, received) = sockets.until_signal(
    [:int, :term, :hup],
    forever,
    () => notice.on_cancel(() => run_and_report(options)),
  )
  if received is some(signal) { Signals.exit_with_signal(signal) }
  exit_code
}
