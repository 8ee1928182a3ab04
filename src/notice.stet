// Tells the technician that a signal has been heard, so that they don't press Ctrl-C again.
import exec { Exec }
import net { Net }
import system
import tasks

const text = "matecycle: stopping. The fixtures are finishing their cycles. "
  + "A second Ctrl-C can leave the tester switched to mated pins."

// Runs `work`, and prints the notice as soon as that's canceled.
pub fn on_cancel(work: fn() -> u8) -> u8 {
  finished = tasks.Notify.new()
  (exit_code, _) = tasks.all(
    () => {
      code = work()
      finished.wake_all()
      code
    },
    () => {
      _ = finished.wait()
      if tasks.is_canceled() { print() }
    },
  )

  exit_code
}

// If nobody is reading standard error, `Log.line` holds up every fixture, even one in its turn, so
// it's only a last resort. This write waits in its own task, and gives up so that the run can end.
fn print() {
  // It counts as using the network, but it can't reach a device.
  claim never uses network except [Net.write]
  claim before Net.write(to, _) { Exec.standard_stream(:error) returned :ok(to) }

  :ok(stream) = Exec.standard_stream(:error) else return Log.line(system.unquoted_line(text))
  _ = tasks.uncanceled(1s, () => Net.write(stream, "{text}\n"))
}
