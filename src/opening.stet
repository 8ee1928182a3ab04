// Opens the wear log for a new or a resumed run, before any device is contacted.
import error
import io
import ./history
import ./outcome { Outcome }
import ./plan { Fixture }
import ./wear_log { HeldLog }

// The log, and what its rows say of each fixture, in the plan's order.
pub data Opened { log: HeldLog, outcomes: List<Outcome> }

// The runtime won't read a plan from where the program may write, and says only that it's denied.
// A path that can't be looked up here is reported when it's opened.
pub fn check_paths(plan_path: Path, log_path: Path) {
  is_folder = (io.stat(log_path)?.kind is some(:folder)) catch _ { false }
  if is_folder { fail io.error(log_path, :is_folder) }

  is_plan = is_same_place(plan_path, log_path) catch _ { false }
  if is_plan { fail error.other("the log is also the plan") }
}

fn is_same_place(first: Path, second: Path) -> Bool {
  if io.exists(first) { return io.is_same_file(first, second) }
  io.is_within(first, second) and io.is_within(second, first)
}

pub fn open_log(path: Path, is_resumed: Bool, fixtures: [Fixture]) -> Opened {
  proved require plan.are_distinct(fixtures)
  claim if succeeds { result.outcomes.size == fixtures.size }
  claim if succeeds {
    every at, start in result.outcomes {
      start.fixture == fixtures[at] and start.can_go_on() and not start.is_left_out
    }
  }

  claim if succeeds and is_resumed {
    every start in result.outcomes { history.is_as_logged(start) }
  }

  claim before history.read(_, contents) {
    any wear_log.reopen(_) returned reopened { contents == reopened.contents }
  }

  claim if succeeds and not is_resumed {
    wear_log.open returned _
      and every start in result.outcomes { start == Outcome.new(start.fixture) }
  }

  if is_resumed {
    wear_log.Reopened { log, contents } = wear_log.reopen(path)
    return Opened { log, outcomes: history.read(fixtures, contents) }
  }

  log = wear_log.open(path) catch io.Error { reason: :exists, .. } {
    fail error.other("{io.error(path, :exists)}. To go on with a run that stopped, use --resume")
  }

  Opened { log, outcomes: fixtures.map(planned => Outcome.new(planned)) }
}
