// Runs the real main on a simulated machine, beside the stand-in's devices. The tests that do so
// are in scenes/, which has a file for each subject.
import net
import server/scenarios { read_file, run_command, write_file }
import ./helpers/logs { rows_of }
import ./helpers/plans { Planned, offline_plan }
import ./stand_in/bench { Bench, Hardware }

pub const new_run = "plan.json wear.csv"
pub const resume = "--resume plan.json wear.csv"

// Each of the good plan's three devices takes a second to answer, and the second connection to the
// tester waits for two.
pub const greeted_by = 5500ms

// None of these is a good answer to any command of a cycle.
pub const bad_answers: List<Text> = [
  "", "ERROR", "ok", "OK OK", "closed", "-1", "OK\nOK", "CLOSED\nOPEN",
]

// The ground of usb-b is open.
pub fn new_bench() -> Hardware { Hardware.new([2]) }

pub fn listen(number: Int) -> net.Conn {
  port = net.Port.of(number) else panic("that's a port")
  net.listen("127.0.0.1", port) catch e { panic("can't listen: {e}") }
}

pub fn next_client(listener: net.Conn?) -> net.Conn {
  some(:ok(client)) = listener?.next_client() else panic("nobody connected")
  client
}

fn serve_tester() { bench.serve(:tester, listen(7000), 1s) }

fn serve_jigs() {
  relays: List<plan.Relay> = [1, 2, 0]
  tasks.each_index(3, at => bench.serve(:jig(relays[at]), listen(7001 + at), 1s))
}

pub fn with_tester(serve: concurrent fn(), plan_text: Str, scene: fn()) {
  scenarios.run(
    main,
    autostart: false,
    files: [("plan.json", plan_text)],
    beside: () => { _ = tasks.all(serve_jigs, serve) },
    scene,
  )
}

pub fn with_plan(text: Str, scene: fn()) { with_tester(serve_tester, text, scene) }

// Starts with this log, and a plan none of whose devices can be reached.
pub fn with_no_devices(fixtures: [Planned], log: Text?, scene: fn()) {
  with_plan(offline_plan(fixtures), () => {
    if log is some(found) { write_file("wear.csv", found) }
    scene()
  })
}

// Returns a fixture's rows in wear.csv, on the simulated machine.
pub fn logged(name: Str) -> List<Text> { rows_of(read_file("wear.csv") else "", name) }

pub fn has_moved_a_jig() -> Bool {
  Bench.answer_as_jig.calls.any(call => call.args.command != "RELAY")
}

// A refused run gives its reason, prints no summary, and leaves the log as it was. Only a new run
// may leave an empty log where there was none.
pub fn expect_refused(arguments: Str, reason: Str) {
  found = read_file("wear.csv")
  refused = run_command(arguments)
  expect refused.exit_code == 2 and refused.stdout == "" and refused.stderr.contains(reason)

  left = read_file("wear.csv")
  expect left == found or (found is none and left == "" and not arguments.contains("--resume"))
}
