// Nothing is fired on a ground check that's too old, or on a repeat of an earlier answer.
import net
import streams
import tasks
import server/scenarios { HostProcess, run_command, start_command, wait }
import /src/helpers/plans { good_plan, lone_plan }
import /src/main { listen, logged, new_bench, new_run, next_client, with_plan, with_tester }
import /src/stand_in/bench { Bench }

with Bench = new_bench()

// Suspends the run just after it has sent its first GROUND, which the tester then answers.
fn suspend_in_ground_check() -> HostProcess {
  process = start_command(new_run)
  wait(6500ms)
  process.signal(:stop)
  expect Bench.answer_as_tester("GROUND 1") never called
  wait(1s)
  expect Bench.answer_as_tester("GROUND 1") called
  process
}

// A slow answer takes 5.5 s. A repeat of its line comes 50 ms after it.
data Quirk { is_slow: Bool = false, is_repeated: Bool = false }

// Plays a tester whose first answers after its greeting have these quirks.
fn serve_quirky(quirks: [Quirk]) {
  listener: net.Conn? = listen(7000)
  answer_quirkily(next_client(listener), quirks) catch _ {}  // A run may hang up at a repeat.
}

fn answer_quirkily(client: net.Conn, quirks: [Quirk]) {
  var lines = streams.LineReader.new(1024), answered = 0
  while client.next_line(edit lines) {
    quirk = quirks.get(answered - 1) else Quirk {}
    command = lines.line().utf8_lossy()
    line = "{command} {Bench.answer_as_tester(command) else "ERROR"}\n"
    _ = tasks.sleep(if quirk.is_slow { 5500ms } else { 50ms })
    client.add(line)
    answered += 1
    if quirk.is_repeated {
      _ = tasks.sleep(50ms)
      client.add(line)
    }
  }
}

test "a ground that opens while the run is suspended isn't zapped" with scenarios {
  with_plan(lone_plan(1, cycles: 1), () => {
    process = suspend_in_ground_check()
    Bench.set_grounds(1, [false])
    wait(20s)
    process.signal(:cont)
    exit_code = process.wait_for_exit(1m)
    expect Bench.zaps().is_empty()
    expect exit_code == 1 and logged("f1") == ["1,10.001,ground_open"]
    expect Bench.hazards() == 0 and Bench.is_at_rest()
  })
}

test "a ground that's still closed after a pause is zapped once" with scenarios {
  with_plan(lone_plan(1, cycles: 1), () => {
    process = suspend_in_ground_check()
    wait(20s)
    process.signal(:cont)
    expect process.wait_for_exit(1m) == 0 and logged("f1") == ["1,10.001,delivered"]
    expect Bench.answer_as_tester.calls.map(call => call.args.command).first_items(8)
      == ["RELEASE", "SELECT 1", "GROUND 1", "RELEASE", "SELECT 1", "GROUND 1", "FIRE 1", "RELEASE"]
    expect Bench.zaps() == [(1, 1)] and Bench.hazards() == 0
  })
}

test "a tester whose ground checks are both too old has failed" with scenarios {
  with_tester(() => bench.serve(:tester, listen(7000), 6s), good_plan, () => {
    ended = run_command(new_run)
    expect ended.exit_code == 3
    expect ended.stderr.contains("both ground checks of relay 1 were over 5 seconds old")
    expect ended.stdout.contains("usb-a: at cycle 2 of 4, the tester failed")
    expect logged("usb-a").size == 1 and logged("usb-b").last() == "3,10.003,skipped"
    expect Bench.zaps().is_empty() and Bench.hazards() == 0 and not Bench.is_at_rest()
  })
}

test "a slow CLOSED that's repeated isn't taken for the second check's answer" with scenarios {
  Bench.set_grounds(1, [true, false])
  quirks = [Quirk {}, Quirk { is_slow: true, is_repeated: true }]
  with_tester(() => serve_quirky(quirks), lone_plan(1, cycles: 1), () => {
    ended = run_command(new_run)
    expect Bench.zaps().is_empty() and Bench.hazards() == 0
    expect Bench.answer_as_tester.calls.map(call => call.args.command)
      == ["RELEASE", "SELECT 1", "GROUND 1", "RELEASE"]
    expect ended.exit_code == 3 and ended.stdout.contains("f1: at cycle 1 of 1, the tester failed")
    expect ended.stderr.contains("the tester failed at RELEASE") and logged("f1").is_empty()
  })
}

test "whichever answer is slow and whichever is repeated, the repeat is a wrong answer"
    with scenarios {
  (slow, repeated) = (each(0..8), each(0..7))
  Bench.set_grounds(1, [each(true, false), each(true, false)])
  quirks = List.filled_by(8, at => Quirk { is_slow: at == slow, is_repeated: at == repeated })
  with_tester(() => serve_quirky(quirks), lone_plan(1, cycles: 3), () => {
    ended = run_command(new_run)
    expect Bench.hazards() == 0

    // The command that gets the repeat fails, and only an attempt to open the relays follows it.
    commands = Bench.answer_as_tester.calls.map(call => call.args.command)[1..]
    expect commands[repeated + 2..]
      == if commands[repeated + 1] == "RELEASE" { [] } else { ["RELEASE"] }
    expect ended.exit_code == 3 and ended.stdout.contains("TREAT THE MATED PINS AS LIVE")
  })
}
