// The lab's one discharge tester, which the fixtures take turns at.
import semaphore
import tasks
import unix { Process }
import ./interlock { Interlock, Key }
import ./plan { Relay }

// How long a closed ground is good for, from when its check was sent.
const max_check_age_nanos = 5_000_000_000

// A command that isn't confirmed may still have been carried out, or may be later.
pub port Tester {
  // Closes one relay. The relay bank doesn't open the others by itself.
  select(relay: Relay) within 1m -> done | failed
  check_ground(relay: Relay) within 1m -> closed | open | failed
  fire(relay: Relay) within 1m -> done | failed

  // Opens every relay.
  release() within 1m -> done | failed
}

// The fixtures wait for the tester here, in the order that they came. It has one permit. The queue
// only keeps order: its permit comes back however a turn ends, and safety rests on the interlock.
pub shared port Queue = semaphore.Semaphore

// What the tester confirmed about a discharge.
pub type Finding = delivered | ground_open | unknown

pub type Turn =
  | delivered
  | ground_open      // The discharge was withheld.
  | canceled         // The run was stopped before this turn came.
  | locked_out       // An earlier turn went wrong, so the tester wasn't used.
  | failed(Finding)  // The tester may still be switched to this fixture.

// What a ground check found. One that's too old read closed, but can't be fired on.
type Ground = closed | open | too_old

// Where in its turn the tester failed.
type Fault = before_release | in_release(Finding)

// Waits for the tester, and discharges into the fixture's mated pins if its ground is closed.
pub fn discharge(relay: Relay) -> Turn {
  claim take_turn.calls.size <= 1
  claim every take_turn(target) returned turn { target == relay and turn == result }
  claim (result is :canceled) == take_turn never called

  // A turn that has begun is finished, so that a cancel doesn't leave a relay closed.
  semaphore.with_permit(Queue, () => tasks.uncanceled(forever, () => take_turn(relay))) catch _ {
    :canceled
  }
}

fn take_turn(relay: Relay) -> Turn {
  // It fires only at this fixture, while it's switched to it, and after a good ground check.
  claim before Tester.fire(target) {
    target == relay and last Tester.check_ground(relay) returned :closed
  }

  // That check is timed from before it's sent to after it's answered, by a clock that counts every
  // pause, and it isn't over 5 seconds old.
  claim before Process.read_clock(which) { which is :since_boot }
  claim before Tester.check_ground(_) {
    Process.read_clock.calls.size == 2 * Tester.check_ground.calls.size + 1
  }

  claim before Tester.fire(_) {
    Process.read_clock.calls.size == 2 * Tester.check_ground.calls.size
      and after Tester.check_ground(_) returned _ { Process.read_clock called }
      and is_last_check_fresh()
  }

  // Each check has a SELECT of its own, and a RELEASE comes between the two.
  claim before Tester.check_ground(_) {
    Tester.select.calls.size == Tester.check_ground.calls.size + 1
      and Tester.release.calls.size == Tester.check_ground.calls.size
      and not has_unconfirmed_command()
  }

  claim before Tester.fire(_) { Tester.release.calls.size == Tester.select.calls.size - 1 }
  claim Tester.fire.calls.size
    == if last Tester.check_ground returned :closed and is_last_check_fresh() { 1 } else { 0 }

  // The ground is checked a second time exactly when the first check read closed and was too old,
  // and the tester then confirmed RELEASE and SELECT.
  claim Tester.check_ground.calls.size <= 2
  claim before Tester.check_ground(_) { Tester.fire never called }
  claim (Tester.select.calls.size == 2)
    == (is_too_old(0) and Tester.release.calls.get(0)?.result is some(:done))
  claim (Tester.check_ground.calls.size == 2) == (Tester.select.calls.get(1)?.result is some(:done))

  // It holds the interlock throughout, and frees that only when every relay is open again.
  claim before Tester.select(target) {
    target == relay and Interlock.reserve returned some(_) and Interlock.free never called
  }

  claim Tester.select.calls.size <= 2 and Tester.release.calls.size == Tester.select.calls.size
  claim before Interlock.free {
    Interlock.reserve returned some(_)
      and after Tester.select(_) returned _ { Tester.release returned :done }
  }

  // A turn that lets its jig move again has freed the interlock, and so has left every relay open.
  claim (result is :delivered | :ground_open) == Interlock.free called

  // It trips the interlock exactly if the tester fails, and before it sends anything more.
  claim Interlock.trip called == (result is :failed(_))
  claim before Tester.release {
    Interlock.trip called == (has_unconfirmed_command() or is_too_old(1))
  }

  // The result says what happened.
  claim (result is :delivered)
    == (Tester.fire returned :done and last Tester.release returned :done)
  claim (result is :ground_open)
    == (Tester.check_ground returned :open and last Tester.release returned :done)
  claim (result is :delivered | :failed(:delivered)) == Tester.fire returned :done
  claim (result is :ground_open | :failed(:ground_open)) == Tester.check_ground returned :open
  claim (result is :locked_out) == Interlock.reserve returned none
  claim (result is :failed(_)) == (has_unconfirmed_command() or is_too_old(1))
  claim result is not :canceled
  claim if result is not :delivered | :failed(_) { Tester.fire never called }
  claim if result is :locked_out { Tester.select never called }

  var key = Interlock.reserve() else return :locked_out
  turn = fire_if_grounded(edit key, relay) catch fault {
    // The other fixtures are told first, as RELEASE may take a minute.
    Interlock.trip()
    match fault {
      :before_release => {
        _ = key.release()
        return :failed(:unknown)
      }

      // A command that fails is never sent again.
      :in_release(finding) => return :failed(finding)
    }
  }

  Interlock.free(take key)
  turn
}

// Sends a turn's commands, up to its last RELEASE. It stops as soon as the tester fails.
fn fire_if_grounded(edit key: Key, relay: Relay) -> Turn {
  proved require key.is_at_rest()

  var ground = select_and_check(edit key, relay)
  if ground is :too_old {
    // The turn starts over, so that a repeat of the old answer can't pass for the new one.
    if key.release() is not :done { fail Fault.in_release(:unknown) }
    ground = select_and_check(edit key, relay)
  }

  match ground {
    :closed => {
      if key.fire(relay) is not :done { fail Fault.before_release }
      if key.release() is not :done { fail Fault.in_release(:delivered) }
      :delivered
    }
    :open => {
      if key.release() is not :done { fail Fault.in_release(:ground_open) }
      :ground_open
    }
    :too_old => {
      Log.line(
        "matecycle: both ground checks of relay {relay} were over 5 seconds old, too old to fire on"
      )
      fail Fault.before_release
    }
  }
}

fn select_and_check(edit key: Key, relay: Relay) -> Ground {
  proved require key.is_at_rest()

  if key.select(relay) is not :done { fail Fault.before_release }

  // Unlike `Clock.monotonic`, this clock keeps counting while the machine is asleep.
  sent_at = Process.read_clock(:since_boot)
  match key.check_ground(relay) {
    :closed => {
      age = Process.read_clock(:since_boot) - sent_at
      if age > max_check_age_nanos { :too_old } else { :closed }
    }
    :open => :open
    :failed | :timed_out | :canceled | :malformed | :cut_short(_) => fail Fault.before_release
  }
}

// The clock's last two readings, which are in nanoseconds, are at most 5 seconds apart.
spec fn is_last_check_fresh() -> Bool {
  readings = Process.read_clock.calls
  readings.size >= 2
    and readings[readings.size - 2].result is some(sent_at)
    and readings[readings.size - 1].result is some(now)
    and now - sent_at <= 5_000_000_000
}

// The turn's first or second ground check read closed, and was then found to be too old.
spec fn is_too_old(check: Int) -> Bool {
  Tester.check_ground.calls.get(check)?.result is some(:closed)
    and Process.read_clock.calls.get(2 * check)?.result is some(sent_at)
    and Process.read_clock.calls.get(2 * check + 1)?.result is some(now)
    and now - sent_at > 5_000_000_000
}

spec fn has_unconfirmed_command() -> Bool {
  any Tester.select(_) returned answer { answer is not :done }
    or any Tester.check_ground(_) returned answer { answer is not :closed | :open }
    or any Tester.fire(_) returned answer { answer is not :done }
    or any Tester.release returned answer { answer is not :done }
}
