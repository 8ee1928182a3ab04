// Two runs never share a log or a tester.
import net
import tasks
import server/scenarios { read_file, run_command, start_command, wait, write_file }
import /src/helpers/logs { header }
import /src/helpers/plans { Planned, good_plan, lone_plan, plan_of, usb_a, usb_b }
import /src/main {
  expect_refused, greeted_by, has_moved_a_jig, listen, logged, new_bench, new_run, next_client,
  resume, with_plan, with_tester,
}
import /src/stand_in/bench { Bench }

with Bench = new_bench()

// What a tester does with a second connection.
type Welcome = refuses | closes | answers(after: Duration, line: Text)

const harmless_welcomes: List<Welcome> = [
  :refuses,
  :closes,
  :answers(2100ms, "RELEASE OK\n"),
  :answers(0s, "RELEASE BUSY\n"),
  :answers(0s, "OK\n"),
  :answers(0s, "RELEASE OK"),
]

fn serve_with(welcome: Welcome) {
  var listener: net.Conn? = listen(7000)
  first = next_client(listener)
  if welcome is :refuses { listener = none }
  _ = tasks.all(
    () => bench.answer_commands(:tester, first, 1s),
    () => {
      if welcome is :refuses { return }
      second = next_client(listener)
      :answers(delay, line) = welcome else return
      expect second.next() == "RELEASE\n".bytes
      _ = tasks.sleep(delay)
      second.add(line) catch _ {}  // A late answer finds the connection closed.
    },
  ) catch _ {
    return
  }
}

test "a second run gets neither the log nor the tester" with scenarios {
  with_plan(plan_of([Planned { ..usb_a, cycles: 10 }, usb_b]), () => {
    first = start_command(new_run)
    wait(500ms)
    expect run_command(each(new_run, "plan.json other.csv")).exit_code == 2
    expect first.wait_for_exit(1m) == 1
    expect logged("usb-a").size == 10 and Bench.hazards() == 0
  })
}

test "a log that another run is using can't be resumed" with scenarios {
  with_plan(good_plan, () => {
    write_file("wear.csv", header)
    first = start_command(each(new_run, resume))
    wait(each(500ms, greeted_by + 2500ms))
    refused = run_command(resume)
    expect refused.exit_code == 2 and refused.stderr.contains("wear.csv")
    expect first.wait_for_exit(1m) == 1
    expect logged("usb-a").size == 4 and logged("usb-b").size == 3 and Bench.hazards() == 0
  })
}

test "two runs can't share a tester that serves two connections" with scenarios {
  with_tester(
    () => bench.serve(:tester, listen(7000), 1s, max_connections: 2),
    lone_plan(1),
    () => {
      write_file("other.json", lone_plan(2))
      first = start_command(new_run)
      wait(1500ms)
      second = start_command("other.json other.csv")
      exit_codes = [first.wait_for_exit(10m), second.wait_for_exit(10m)]
      expect Bench.hazards() == 0 and not has_moved_a_jig()
      expect exit_codes == [2, 2]
      expect first.stderr().contains("the tester serves more than one connection")
      expect read_file("wear.csv") == "" and read_file("other.csv") == ""
    },
  )
}

test "a tester is refused if it confirms RELEASE on a second connection within 2 s" with scenarios {
  welcome = Welcome.answers(each(0s, 1900ms), each("RELEASE OK\n", "RELEASE OK\r\n"))
  with_tester(() => serve_with(welcome), good_plan, () => {
    expect_refused(new_run, "serves more than one connection")
    expect not has_moved_a_jig() and read_file("wear.csv") == ""
  })
}

test "a run goes on, with no warning, if a second connection gets anything else" with scenarios {
  welcome = harmless_welcomes[each(0..harmless_welcomes.size)]
  with_tester(() => serve_with(welcome), lone_plan(1), () => {
    ended = run_command(new_run)
    expect ended.exit_code == 0 and ended.stderr == ""
    expect Bench.zaps().size == 20 and Bench.hazards() == 0
  })
}
