// The technician's plan: which fixtures to run, for how long, and when each is due a discharge.
import format
import json { Json }
import settings { Peer }
import system { Setting, unquoted_line }
import unicode

pub type Milliohms = Decimal(3)
pub type Resistance = Milliohms where it >= 0
pub type Count = Int where it >= 1

// A name has to fit on one line of the log and the summary. So it's safe to print as it is, and a
// message that has one goes through `unquoted_line`. Pass that the whole phrase, since it escapes
// a text that begins like JSON.
pub type Name = Text
  where not it.is_blank(), "can't be blank",
    not it.char_list().any(char => char.is_unsafe_to_print()), "can't have control characters"

// The number of the relay that switches the tester to a fixture. No two fixtures share one, so it
// also identifies the fixture.
pub type Relay = Int where it >= 0

pub data Fixture is Json {
  name: Name,
  relay: Relay,
  cycles: Count,
  discharge_every: Count,
  limit_milliohms: Resistance,
}

pub data Plan { tester: Peer, stations: List<Station> }

pub fn Plan.fixtures(self) -> List<Fixture> {
  claim result.size == @stations.size
  claim every at, station in @stations { result[at] == station.fixture }

  @stations.map(station => station.fixture)
}

// A fixture, and the address of its jig.
pub data Station { fixture: Fixture, jig: Peer }

// The plan as it's written.
data PlanFile is Json { tester: Setting, fixtures: List<FixtureEntry> }
data FixtureEntry is Json { address: Setting, fixture: format.Flat<Fixture> }

pub fn Fixture.is_discharge_due(self, cycle: Int) -> Bool {
  claim result == (cycle <= @cycles and any n: Int { n >= 1 and cycle == n * @discharge_every })

  1 <= cycle <= @cycles and cycle % @discharge_every == 0
}

// Whether a discharge is due at this cycle or at a later one.
pub fn Fixture.has_discharge_from(self, cycle: Count) -> Bool {
  claim result == any due: Int { due >= cycle and @is_discharge_due(due) }

  last_due = @cycles - @cycles % @discharge_every
  prove last_due == 0 or @is_discharge_due(last_due)
  cycle <= last_due
}

pub type Problem =
  | no_fixtures
  | same_name(Text)
  | same_relay(Relay)
  | bad_address(Text)
  | unknown_name(Text)
  | all_left_out

pub Problem is Shown {
  fn text(self) -> LogLine {
    match self {
      :no_fixtures => "the plan has no fixtures"
      :same_name(name) => unquoted_line("two fixtures are named {name}")
      :same_relay(relay) => "two fixtures are on relay {relay}"
      :bad_address(address) => "{address} isn't an address of the form HOST:PORT"
      :unknown_name(name) => unquoted_line("the plan has no fixture named '{name}' to leave out")
      :all_left_out => "every fixture is left out"
    }
  }
}

// Call this inside `settings.load`, which lets the program connect to the plan's addresses.
pub fn read(file: Path) -> Plan {
  claim if succeeds { are_distinct(result.fixtures()) }

  written = settings.read_json<PlanFile>(file)
  stations = written.fixtures.map(entry => Station {
    fixture: entry.fixture.value,
    jig: parse_address(entry.address),
  })

  check(stations.map(station => station.fixture))
  Plan { tester: parse_address(written.tester), stations }
}

fn parse_address(address: Setting) -> Peer {
  settings.parse_peer(address) else fail Problem.bad_address("{address}")
}

// Fails unless the log can tell the fixtures apart by name, and the tester by relay.
fn check(fixtures: [Fixture]) {
  claim succeeds == (fixtures.size > 0 and are_distinct(fixtures))

  if fixtures.is_empty() { fail Problem.no_fixtures }
  for at, fixture in fixtures {
    name = unicode.trim(fixture.name)
    for earlier in fixtures[..at] {
      if unicode.trim(earlier.name) == name { fail Problem.same_name(name) }
      if earlier.relay == fixture.relay { fail Problem.same_relay(fixture.relay) }
    }
  }
}

// Fails unless each name is exactly a fixture's, and some fixture isn't named.
pub fn check_left_out(fixtures: [Fixture], names: [Text]) {
  claim succeeds == can_leave_out(fixtures, names)

  for name in names {
    if not fixtures.any(fixture => fixture.name == name) { fail Problem.unknown_name(name) }
  }

  if fixtures.all(fixture => names.has(fixture.name)) { fail Problem.all_left_out }
}

pub spec fn can_leave_out(fixtures: [Fixture], names: [Text]) -> Bool {
  every name in names {
    any fixture in fixtures { fixture.name == name }
  }
    and any fixture in fixtures {
      every name in names { fixture.name != name }
    }
}

// Names that differ only by spaces at their ends are the same name.
pub spec fn are_distinct(fixtures: [Fixture]) -> Bool {
  every i in 0..fixtures.size {
    every j in 0..i {
      unicode.trim(fixtures[j].name) != unicode.trim(fixtures[i].name)
        and fixtures[j].relay != fixtures[i].relay
    }
  }
}
