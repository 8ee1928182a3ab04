import cli
import io
import settings
import sockets
import tasks
import ./devices
import ./fixture { Jigs }
import ./interlock { Interlock, Key, Latch }
import ./notice
import ./opening
import ./outcome { Outcome }
import ./plan { Fixture }
import ./roster
import ./summary
import ./tester { Tester }
import ./wear_log
import ./wear_row

// There's no way around the functions whose claims keep the rules.
claim never uses Tester except [tester.take_turn]
claim never uses Interlock except [tester.take_turn, Interlock.is_tripped]
claim never uses tester.take_turn except [tester.discharge]
claim never uses tester.discharge except [fixture.run_cycle]
claim never uses Jigs except [fixture.run_cycle]
claim never uses devices.Link.ask except [devices.connect, Tester, Jigs]
claim never uses network except [devices.connect, devices.Link.ask, notice.print]
claim never uses wear_log.record except [fixture.run_cycle]
claim never uses wear_log.append except [wear_log.record]
claim never uses wear_log.Shelf except [wear_log.append]

claim never uses files except [
  files.read,
  wear_log.open,
  wear_log.reopen,
  wear_log.HeldLog.close_unchanged,
  wear_log.HeldLog.begin,
  wear_log.append,
]

claim never uses fixture.run_cycle except [fixture.run]
claim never uses fixture.run except [fixture.run_all]

// There's only one key, and the tester gets no command that it doesn't record.
claim before Latch.new { Latch.new never called }
claim never uses Tester.select except [Key.select]
claim never uses Tester.check_ground except [Key.check_ground]
claim never uses Tester.fire except [Key.fire]
claim never uses Tester.release except [Key.release]

// Runs the plan's fixtures at once, logs every cycle, and prints a summary.
data Options {
  plan: cli.File,  // the plan, in JSON
  log: cli.File,  // the wear log to write, which has to be new or empty without --resume
  resume: Bool,  // go on from each fixture's last row in the log
  without: List<cli.AnyText>,  // leave this fixture out of the run
}

Options is cli.Cli { plan as "PLAN", log as "LOG", without as "--without NAME" }

spec fn is_named(planned: Fixture, options: Options) -> Bool {
  any name in options.without { name.text() == planned.name }
}

spec fn is_taking_part(relay: plan.Relay, options: Options) -> Bool {
  any plan.read(_) returned lab {
    every station in lab.stations {
      station.fixture.relay != relay or not is_named(station.fixture, options)
    }
  }
}

// Each fixture is as its log left it, and is left out exactly if it's named.
spec fn are_marked(starts: [Outcome], logged: [Outcome], options: Options) -> Bool {
  starts.size == logged.size and every at, start in starts {
    start.has_history_of(logged[at]) and start.is_left_out == is_named(start.fixture, options)
  }
}

spec fn hides_no_row(outcome: Outcome) -> Bool {
  every wear_row.parse(_) returned found {
    if found is some(entry) and entry.fixture == outcome.fixture.name {
      (outcome.drift is not none or not fixture.is_past_limit(entry.reading, outcome.fixture))
        and (outcome.withheld_at.size > 0 or entry.discharge is not :ground_open)
        and (outcome.missed is not none or entry.discharge is not :skipped | :unknown)
    }
  }
}

// Its claims are in four groups: leaving fixtures out, resuming, the devices and the log.
fn run(options: Options) -> List<Outcome> {
  // Leaving out: the log isn't opened, nor any device contacted, unless the plan has each name that
  // was given, and one more.
  claim before opening.open_log(_, _, fixtures) {
    plan.can_leave_out(fixtures, options.without.map(name => name.text()))
  }

  // A fixture is marked as left out exactly if it's named.
  claim if succeeds {
    every outcome in result { outcome.is_left_out == is_named(outcome.fixture, options) }
  }

  // Whatever the marks say, its jig isn't contacted, no row has its name, and no move or turn has
  // its relay.
  claim before devices.connect(lab) {
    every station in lab.stations { not is_named(station.fixture, options) }
  }

  claim before wear_log.record(entry) {
    every name in options.without { name.text() != entry.fixture }
  }

  claim before Jigs.insert(relay, _) { is_taking_part(relay, options) }
  claim before Jigs.withdraw(relay, _) { is_taking_part(relay, options) }
  claim before tester.discharge(relay) { is_taking_part(relay, options) }

  // It warns exactly if it leaves a fixture unfinished without having opened the relays.
  claim warn_of_closed_relay called
    == (succeeds
      and devices.connect never called
      and any outcome in result { outcome.is_left_out and not outcome.has_run_every_cycle() })

  // Resuming: each of the plan's fixtures starts where its log left it.
  claim before opening.open_log(_, is_resumed, fixtures) {
    is_resumed == options.resume and any plan.read(_) returned lab { fixtures == lab.fixtures() }
  }

  claim before fixture.run_all(starts, is_resumed, _) {
    is_resumed == options.resume
      and any opening.open_log returned opened { are_marked(starts, opened.outcomes, options) }
  }

  // The outcomes are the run's, unless the log shows that there was nothing left to run.
  claim if succeeds {
    fixture.run_all returned result
      or (options.resume
        and wear_log.HeldLog.begin never called
        and any opening.open_log returned opened { are_marked(result, opened.outcomes, options) }
        and every outcome in result { outcome.has_run_every_cycle() or outcome.is_left_out })
  }

  // Whatever happens in this run, no drift or missed discharge that was in the log is hidden.
  claim if succeeds and options.resume {
    every outcome in result { hides_no_row(outcome) }
  }

  // The devices: it fails only before any jig has moved, and none moves until it has been greeted.
  claim if fails { fixture.run_all never called }
  claim before fixture.run_all(starts, _, _) {
    any devices.connect(lab) returned _ {
      every start in starts {
        start.has_run_every_cycle() or start.is_left_out or roster.has_station(lab, start.fixture)
      }
    }
  }

  // A finished fixture's jig isn't contacted, and if all are finished then nothing is.
  claim before devices.connect(lab) {
    lab.stations.size > 0 and any opening.open_log returned opened {
      every station in lab.stations { roster.is_unfinished(station.fixture, opened.outcomes) }
    }
  }

  // The log: no jig moves until it has been synced, and has taken a write or has room for one.
  claim before fixture.run_all {
    (io.Appender.add returned _ or wear_log.can_grow returned true) and io.Appender.sync returned _
  }

  // A run that's refused has written nothing, unless it was refused as it began the log.
  claim if fails { wear_log.HeldLog.begin never returned _ }

  opening.check_paths(options.plan.path(), options.log.path())
  lab = settings.load(() => plan.read(cli.given<Options>().plan.path()))
  left_out = options.without.map(name => name.text())
  plan.check_left_out(lab.fixtures(), left_out)

  // This comes first, so that a command that's started twice doesn't reach the devices again.
  opened = opening.open_log(options.log.path(), options.resume, lab.fixtures())
  starts = roster.leave_out(opened.outcomes, left_out)
  if not starts.any(start => start.needs_jig()) {
    opened.log.close_unchanged()
    if starts.any(start => not start.has_run_every_cycle()) { warn_of_closed_relay() }
    return starts
  }

  (real_tester, real_jigs) = devices.connect(roster.needed_part(lab, starts))

  // This comes last, so that a run that can't start leaves the log as it was for the next try.
  log = opened.log.begin()
  with Tester = real_tester, Jigs = real_jigs { fixture.run_all(starts, options.resume, log) }
}

// An earlier run may have ended in a turn of a fixture that's now left out.
fn warn_of_closed_relay() {
  Log.line("matecycle: the tester wasn't contacted, so a relay may still be closed")
}

fn run_and_report(options: Options) -> u8 {
  claim run.calls.size == 1
  claim (result == 2) == run failed _

  // It prints the run's summary, and the exit code is the run's unless that summary was lost.
  claim every run(_) returned outcomes {
    if io.write_stdout failed _ {
      result == 3
    } else {
      result == summary.exit_code(outcomes)
        and io.printed() == summary.text(outcomes, options.resume).bytes
    }
  }

  outcomes = run(options) catch e {
    match e {
      io.Error(failure) => wear_log.report("matecycle", failure)
      else => Log.line("matecycle: {e}")
    }

    return 2
  }

  tasks.uncanceled(forever, () => io.write_stdout(summary.text(outcomes, options.resume))) catch e {
    return io.report(3, "matecycle: the summary was lost: {e}")
  }

  summary.exit_code(outcomes)
}

fn main() -> u8 {
  options = cli.read<Options>("matecycle") catch e { return cli.report(e) }

  // The fixtures get as long as they need to finish their cycles, as each command has a time limit.
  (exit_code, received) = sockets.until_signal(
    [:int, :term, :hup],
    forever,
    () => notice.on_cancel(() => run_and_report(options)),
  )
  if received is some(signal) { Signals.exit_with_signal(signal) }
  exit_code
}
