import cli
import io
import settings
import ./plan { Plan }

// Checks a plan for the lab's fixtures.
data Options {
  plan: cli.File,  // the plan, in JSON
}

Options is cli.Cli { plan as "PLAN" }

fn read_plan() -> Plan {
  settings.load(() => plan.read(cli.given<Options>().plan.path()))
}

fn main() -> u8 {
  _ = cli.read<Options>("matecycle") catch e { return cli.report(e) }
  loaded = read_plan() catch e { return io.report(2, "matecycle: {e}") }
  Console.print("The plan has {loaded.stations.size.with_noun("fixture", "fixtures")}.")
  0
}
