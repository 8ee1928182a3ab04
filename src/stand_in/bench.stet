// Plays the lab's tester and jigs, by the protocol in README.md. Like simple hardware, it does
// whatever it can, and it reports each command that was unsafe or named the wrong relay or cycle.
import net
import streams
import tasks
import /src/plan { Milliohms, Relay }

pub shared port Bench = Hardware {
  answer_as_tester,
  answer_as_jig,
  set_grounds,
  set_answer,
  preset_answer,
  zaps,
  hazards,
  is_at_rest,
}

// What a relay's ground checks read in turn, over and over, where true is closed.
pub type Grounds = List<Bool> where it.size > 0

pub type Hardware {
  grounds: Map<Relay, Grounds>,
  open_circuits: Set<Relay>,
  preset_answers: Map<(Device, Text), Text> = Map(),
  checks_made: Map<Relay, Int> = Map(),
  closed_relays: Set<Relay> = Set(),
  known_grounded: Set<Relay> = Set(),
  mated_in_cycle: Map<Relay, Int> = Map(),
  zapped: List<(Relay, Int)> = [],
  hazard_count: Int = 0,
}

pub fn Hardware.new(open_grounds: [Relay], open_circuits: [Relay] = []) -> Hardware {
  var hardware = Hardware { grounds: Map(), open_circuits: Set.of(open_circuits) }
  for relay in open_grounds { hardware.set_grounds(relay, [false]) }
  hardware
}

fn Hardware.set_grounds(edit self, relay: Relay, take grounds: Grounds) {
  @grounds[relay] = grounds
}

// The device will still carry out the command, but will give this answer.
fn Hardware.set_answer(edit self, device: Device, command: Str, answer: Str) {
  @preset_answers[(device, command)] = answer
}

fn Hardware.preset_answer(self, device: Device, command: Str) -> Text? {
  @preset_answers.get((device, command))
}

// The relay and the cycle of each discharge so far.
fn Hardware.zaps(self) -> List<(Relay, Int)> { @zapped }

fn Hardware.hazards(self) -> Int { @hazard_count }

fn Hardware.is_at_rest(self) -> Bool { @closed_relays.is_empty() and @mated_in_cycle.is_empty() }

fn Hardware.answer_as_tester(edit self, command: Str) -> Text? {
  if command == "RELEASE" {
    @closed_relays = Set()
    @known_grounded = Set()  // A check is only good for the turn that it's made in.
    return "OK"
  }

  (verb, number) = try parse(command)
  relay = try Relay.of(number)
  if verb is "GROUND" | "FIRE" and not @closed_relays.has(relay) {
    @report_hazard("a command named a relay that isn't closed")
    return none
  }

  match verb {
    "SELECT" => {
      @closed_relays.add(relay)
      if @closed_relays.size > 1 { @report_hazard("two relays are closed") }
    }
    "GROUND" => {
      if not @check_ground(relay) {
        @known_grounded.swap_remove(relay)
        return "OPEN"
      }

      @known_grounded.add(relay)
      return "CLOSED"
    }
    "FIRE" => for reached in @closed_relays.keys() { @zap(reached) }
    else => return none
  }

  "OK"
}

fn Hardware.check_ground(edit self, relay: Relay) -> Bool {
  earlier_checks = @checks_made.get(relay) else 0
  @checks_made.increment(relay)
  grounds = @grounds.get(relay) else return true
  grounds[earlier_checks % grounds.size]
}

fn Hardware.zap(edit self, relay: Relay) {
  if not @known_grounded.swap_remove(relay) { @report_hazard("a zap had no good ground check") }
  cycle = @mated_in_cycle.get(relay) else return @report_hazard("a zap hit unmated pins")
  @zapped.push((relay, cycle))
}

// Every contact starts at 10 milliohms, and gains one in each thousand cycles.
fn Hardware.answer_as_jig(edit self, relay: Relay, command: Str) -> Text? {
  if command == "RELAY" { return "{relay}" }
  (verb, cycle) = try parse(command)
  if @closed_relays.has(relay) { @report_hazard("a jig moved while its relay was closed") }
  match verb {
    "INSERT" => {
      @mated_in_cycle[relay] = cycle
      "OK"
    }
    "WITHDRAW" => {
      if @mated_in_cycle.swap_remove(relay) != cycle {
        @report_hazard("a withdrawal didn't follow its own cycle's insert")
      }

      if @open_circuits.has(relay) { return "OPEN" }
      Milliohms.units(try cycle.checked_add(10_000)).text()
    }
    else => none
  }
}

fn Hardware.report_hazard(edit self, what: LogLine) {
  @hazard_count += 1
  Log.line("UNSAFE: {what}")
}

fn parse(command: Str) -> (Str, Int)? {
  (verb, number) = command.cut(' ')
  (verb, try (try number).to_int())
}

pub type Device = tester | jig(Relay)

// Serves until it's canceled. Each command takes `delay`. The protocol allows only one connection
// at a time.
pub fn serve(device: Device, listener: net.Conn, delay: Duration, max_connections: Int = 1) {
  tasks.workers(
    max_tasks: max_connections,
    () => listener.next_client(),
    client => {
      answer_commands(device, client, delay) catch e { Log.line("lost a connection: {e}") }
    },
  )
}

pub fn answer_commands(device: Device, client: net.Conn, delay: Duration) {
  var lines = streams.LineReader.new(1024)
  while client.next_line(edit lines) {
    if delay > 0s and tasks.sleep(delay) is not :woke { return }
    command = lines.line().utf8_lossy()
    answer = match device {
      :tester => Bench.answer_as_tester(command)
      :jig(relay) => Bench.answer_as_jig(relay, command)
    }

    client.add("{command} {Bench.preset_answer(device, command) else answer else "ERROR"}\n")
  }
}
