// The real tester and jigs, which speak the line protocol in README.md.
import error
import net
import settings { Peer }
import system { unquoted_line }
import tasks
import ./fixture { Jigs }
import ./plan { Count, Milliohms, Plan, Relay }
import ./tester { Tester }
import ./wear_row { Reading }

const greeting_time = 10s

// How long a second connection to the tester gets to open, and then to be answered.
const probe_time = 2s

// Far more than any answer needs. It keeps a device that babbles from filling the memory.
const max_answer_bytes = 1024

// A connection to one device. Only one task at a time may use it.
type Link { name: LogLine, connection: net.Conn }

// Sends a command and returns its answer. A device repeats the command before the answer, so a late
// answer to one command can't be taken for the next one's.
fn Link.ask(self, command: Str) -> Text {
  claim before net.Conn.add(_, line) { line == "{command}\n".bytes and net.Conn.add never called }
  claim if succeeds {
    net.Conn.add returned _ and parse_answer(command, _) returned some(result)
  }

  @connection.add("{command}\n")
  var received = List<u8>()
  while not received.has('\n') and received.size <= max_answer_bytes {
    received.append(@connection.next() else fail error.other("it closed the connection"))
  }

  text = received.utf8_lossy()
  parse_answer(command, text) else fail error.other("it answered {text}")
}

// Returns none unless `received` is exactly one line, which begins with the command.
fn parse_answer(command: Str, received: Str) -> Text? {
  claim if result is some(answer) {
    received == "{command} {answer}\n" or received == "{command} {answer}\r\n"
  }

  (line, some("")) = received.cut('\n') else return none
  copy try line.trim_suffix("\r").strip_prefix("{command} ")
}

// Returns what `read` makes of a command's answer. If there's none, it logs why.
fn Link.request<T: Owned>(self, command: Str, read: fn(Str) -> T?) -> T? {
  {
    answer = @ask(command)
    read(answer) else fail error.other("it answered {answer}")
  } catch e {
    Log.line("matecycle: {@name} failed at {command}: {e}")
    none
  }
}

fn Link.confirm(self, command: Str) -> Bool {
  @request(command, answer => if answer == "OK" { true } else { none }) is not none
}

// The command was sent once, to this device, and nothing else was sent.
spec fn has_asked(link: Link, command: Str) -> Bool {
  Link.ask.calls.size == 1 and Link.ask(link, command) called
}

pub type RealTester { link: Link }

pub RealTester is Tester {
  fn select(self, relay: Relay) -> Tester.select {
    claim has_asked(@link, "SELECT {relay}")
    claim (result is :done) == Link.ask returned "OK"

    if @link.confirm("SELECT {relay}") { :done } else { :failed }
  }

  fn check_ground(self, relay: Relay) -> Tester.check_ground {
    claim has_asked(@link, "GROUND {relay}")
    claim (result is :closed) == Link.ask returned "CLOSED"
    claim (result is :open) == Link.ask returned "OPEN"

    @link.request("GROUND {relay}", parse_ground) else :failed
  }

  fn fire(self, relay: Relay) -> Tester.fire {
    claim has_asked(@link, "FIRE {relay}")
    claim (result is :done) == Link.ask returned "OK"

    if @link.confirm("FIRE {relay}") { :done } else { :failed }
  }

  fn release(self) -> Tester.release {
    claim has_asked(@link, "RELEASE")
    claim (result is :done) == Link.ask returned "OK"

    if @link.confirm("RELEASE") { :done } else { :failed }
  }
}

table parse_ground(answer: Str) -> Tester.check_ground? {
  "CLOSED" => :closed
  "OPEN"   => :open
  else     => none
}

pub type RealJigs { links: Map<Relay, Link> }

pub RealJigs is Jigs {
  fn insert(self, relay: Relay, cycle: Count) -> Jigs.insert {
    claim @links.get(relay) is some(link) and has_asked(link, "INSERT {cycle}")
    claim (result is :done) == Link.ask returned "OK"

    if @link(relay).confirm("INSERT {cycle}") { :done } else { :failed }
  }

  fn withdraw(self, relay: Relay, cycle: Count) -> Jigs.withdraw {
    claim @links.get(relay) is some(link) and has_asked(link, "WITHDRAW {cycle}")
    claim if result is :measured(reading) {
      any Link.ask(_, _) returned answer { is_reading_of(reading, answer) }
    }

    :measured(@link(relay).request("WITHDRAW {cycle}", parse_reading) else return :failed)
  }
}

fn RealJigs.link(self, relay: Relay) -> read Link {
  @links.get(relay) else panic("every fixture in the plan has been connected")
}

fn parse_reading(answer: Str) -> Reading? { Reading.parse(answer, open_word: "OPEN") }

spec fn is_reading_of(reading: Reading, answer: Str) -> Bool {
  match reading {
    :milliohms(amount) => amount >= 0 and Milliohms.read(answer) == amount
    :open_circuit => answer == "OPEN"
  }
}

// Connects to every device, and moves none of the jigs.
pub fn connect(lab: Plan) -> (RealTester, RealJigs) {
  claim if succeeds { Link.ask(result.0.link, "RELEASE") returned "OK" }
  claim if succeeds {
    any greet_tester(at) returned link { at == lab.tester and link == result.0.link }
  }

  claim if succeeds {
    every relay, link in result.1.links { Link.ask(link, "RELAY") returned "{relay}" }
  }

  claim if succeeds {
    every station in lab.stations { result.1.links.has(station.fixture.relay) }
  }

  claim before Link.ask(_, command) { command is "RELEASE" | "RELAY" }

  tester_link = greet_tester(lab.tester)

  // If the plan had a jig's relay wrong, its discharges would go to some other fixture.
  var links = Map<Relay, Link>()
  for station in lab.stations {
    relay = station.fixture.relay
    name = unquoted_line("fixture {station.fixture.name}")
    links[relay] = greet(name, station.jig, "RELAY", "{relay}")
  }

  (RealTester { link: tester_link }, RealJigs { links })
}

fn greet_tester(address: Peer) -> Link {
  // It's tried on a second connection too, once it has confirmed a command on the first.
  claim if succeeds { net.connect.calls.size == 2 }
  claim before net.connect(host, port) {
    host == address.host
      and port == address.port
      and (net.connect never called or Link.ask returned "OK")
  }

  claim if succeeds {
    after net.connect returned _ { Link.ask(_, "RELEASE") called }
  }

  // It's accepted only if the connection that's kept is the only one that it obeyed.
  claim if succeeds {
    every Link.ask(link, _) returned answer { answer != "OK" or link == result }
  }

  // A run that was killed may have left a relay closed.
  link = greet("the tester", address, "RELEASE", "OK")

  // Only the tester can keep two runs apart. If it doesn't, one's discharge can reach the other's
  // open ground.
  if obeys_another_connection(address) {
    fail error.other("the tester serves more than one connection, so another run could share it")
  }

  link
}

// A good tester refuses the connection, closes it or leaves it waiting, so no failure is logged.
fn obeys_another_connection(address: Peer) -> Bool {
  {
    connection = tasks.limit_waits(probe_time, () => net.connect(address.host, address.port))
    link = Link { name: "the tester", connection }
    tasks.limit_waits(probe_time, () => link.ask("RELEASE")) == "OK"
  } catch _ {
    false
  }
}

fn greet(name: LogLine, address: Peer, command: Str, expected: Str) -> Link {
  {
    link = Link { name, connection: net.connect(address.host, address.port) }
    answer = tasks.limit_waits(greeting_time, () => link.ask(command))
    if answer != expected {
      fail error.other("its answer to {command} is {answer}, and should be {expected}")
    }

    link
  } catch e {
    fail error.other("{name} isn't ready: {e}")
  }
}
