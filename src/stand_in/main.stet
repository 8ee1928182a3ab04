import cli
import io
import net
import settings
import tasks
import /src/plan { Relay }
import ./bench { Bench, Device, Hardware }

// Stands in for the tester and the jigs of a plan, at their ports on 127.0.0.1, until it's stopped.
data Options {
  plan: cli.File,             // the plan, in JSON
  open_ground: List<Relay>,   // a relay whose ground reads open
  loose_ground: List<Relay>,  // a relay whose ground reads open at every second check
  open_circuit: List<Relay>,  // a relay whose fixture's contacts have worn through
  delay: Duration = 0s,       // how long each command takes
}

Options is cli.Cli {
  plan as "PLAN",
  open_ground as "--open-ground RELAY",
  loose_ground as "--loose-ground RELAY",
  open_circuit as "--open-circuit RELAY"
}

fn run(options: Options) {
  loaded = settings.load(() => plan.read(cli.given<Options>().plan.path()))
  var devices = List<(Device, net.Conn)>()
  devices.push((:tester, net.listen("127.0.0.1", loaded.tester.port)))
  for station in loaded.stations {
    devices.push((:jig(station.fixture.relay), net.listen("127.0.0.1", station.jig.port)))
  }

  Console.print("ready")
  with Bench = Hardware.new(options.open_ground, options.open_circuit) {
    for relay in options.loose_ground { Bench.set_grounds(relay, [true, false]) }
    _ = tasks.map(devices, ((device, listener)) => bench.serve(device, listener, options.delay))
  }
}

fn main() -> u8 {
  options = cli.read<Options>("stand_in") catch e { return cli.report(e) }
  run(options) catch e { return io.report(2, "stand_in: {e}") }
  0
}
