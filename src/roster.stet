// Works out which of the plan's fixtures take part in a run.
import ./outcome { Outcome }
import ./plan { Fixture, Plan, Station }

// Returns where each fixture starts, which is where its log left it.
pub fn leave_out(logged: [Outcome], names: [Text]) -> List<Outcome> {
  proved require every start in logged { not start.is_left_out }
  claim result.size == logged.size
  claim every at, start in result {
    start.has_history_of(logged[at]) and start.is_left_out == names.has(start.fixture.name)
  }

  var starts = copy logged
  for edit start in starts {
    if names.has(start.fixture.name) { start.leave_out() }
  }

  starts
}

// Returns the plan with only the devices that the run needs. The jig of a fixture that's finished
// or left out may be switched off.
pub fn needed_part(lab: Plan, starts: [Outcome]) -> Plan {
  proved require starts.size == lab.stations.size
  proved require every at, start in starts { start.fixture == lab.stations[at].fixture }
  claim result.tester == lab.tester
  claim every start in starts {
    start.has_run_every_cycle() or start.is_left_out or has_station(result, start.fixture)
  }

  claim every station in result.stations {
    lab.stations.has(station)
      and is_unfinished(station.fixture, starts)
      and any start in starts { start.fixture == station.fixture and not start.is_left_out }
  }

  var stations = List<Station>()
  for at, station in lab.stations {
    if starts[at].needs_jig() { stations.push(station) }
  }

  Plan { tester: lab.tester, stations }
}

pub spec fn has_station(lab: Plan, planned: Fixture) -> Bool {
  any station in lab.stations { station.fixture == planned }
}

pub spec fn is_unfinished(planned: Fixture, starts: [Outcome]) -> Bool {
  any start in starts { start.fixture == planned and not start.has_run_every_cycle() }
}
