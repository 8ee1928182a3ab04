// Fake hardware for the tests. It does as it's told, safe or not, and remembers what that did.
import sim
import ./fixture { Jigs }
import ./plan { Count, Relay }
import ./tester { Tester }
import ./wear_row { Reading }

pub shared type FakeLab {
  // What each fixture's next ground checks read, where true is closed. After those it's closed.
  pub grounds: Map<Relay, List<Bool>> = Map(),
  pub open_in_cycles: List<(Relay, Count)> = [],  // Every check in these cycles reads open.
  pub check_delays_ms: List<Int> = [],  // How long the next ground checks take to be answered.
  pub closed_relays: Set<Relay> = Set(),
  pub known_grounded: Set<Relay> = Set(),  // Their most recent ground check read closed.
  pub zaps: List<Relay> = [],
  pub has_zapped_open_ground: Bool = false,

  pub answered_at: List<MonotonicTime> = [],  // When each of the tester's commands was answered.
  pub failing_command: Int? = none,  // The place in that list of one that it doesn't confirm.
  pub release_delay_ms: Int = 0,

  // What each fixture's next measurements read. After those it's 10 milliohms.
  pub readings: Map<Relay, List<Reading>> = Map(),
  pub mated_in_cycle: Map<Relay, Count> = Map(),
  pub began_at: Map<(Relay, Count), MonotonicTime> = Map(),
  pub zapped_cycles: List<(Relay, Count)> = [],
  pub has_moved_live_jig: Bool = false,

  // A command named a cycle that its jig wasn't in, or some relay other than the last one selected.
  // That one may be open again, since a command that timed out can arrive after the release.
  pub has_misnamed: Bool = false,
  pub last_selected: Relay? = none,
}

pub FakeLab is Jigs {
  fn insert(edit self, relay: Relay, cycle: Count) -> Jigs.insert {
    if @closed_relays.has(relay) { @has_moved_live_jig = true }
    @mated_in_cycle[relay] = cycle
    @began_at[(relay, cycle)] = Clock.monotonic()
    Sim.delay(300)
    if sim.should_fail("insert") { :failed } else { :done }
  }

  fn withdraw(edit self, relay: Relay, cycle: Count) -> Jigs.withdraw {
    if @closed_relays.has(relay) { @has_moved_live_jig = true }
    if @mated_in_cycle.swap_remove(relay) != cycle { @has_misnamed = true }
    Sim.delay(300)
    if sim.should_fail("withdraw") { return :failed }
    edit coming = @readings.get_or_insert(relay, [])
    :measured(if coming.is_empty() { :milliohms(10) } else { coming.remove(0) })
  }
}

pub FakeLab is Tester {
  fn select(edit self, relay: Relay) -> Tester.select {
    @closed_relays.add(relay)
    @last_selected = relay
    if @fails_after(20) or sim.should_fail("select") { :failed } else { :done }
  }

  fn check_ground(edit self, relay: Relay) -> Tester.check_ground {
    if @last_selected != relay { @has_misnamed = true }
    delay_ms = if @check_delays_ms.is_empty() { 0 } else { @check_delays_ms.remove(0) }
    if @fails_after(delay_ms) or sim.should_fail("check_ground") { return :failed }
    edit readings = @grounds.get_or_insert(relay, [])
    is_open = @mated_in_cycle.get(relay) is some(cycle) and @open_in_cycles.has((relay, cycle))
    if not is_open and (readings.is_empty() or readings.remove(0)) {
      @known_grounded.add(relay)
      return :closed
    }

    @known_grounded.swap_remove(relay)
    :open
  }

  // A discharge goes wherever the relays lead, whichever fixture the command names.
  fn fire(edit self, relay: Relay) -> Tester.fire {
    if @last_selected != relay { @has_misnamed = true }
    for reached in @closed_relays {
      @zaps.push(reached)
      if @mated_in_cycle.get(reached) is some(cycle) { @zapped_cycles.push((reached, cycle)) }
      if not @known_grounded.has(reached) { @has_zapped_open_ground = true }
    }

    if @fails_after(100) or sim.should_fail("fire") { :failed } else { :done }
  }

  fn release(edit self) -> Tester.release {
    if @fails_after(@release_delay_ms) or sim.should_fail("release") { return :failed }
    @closed_relays = Set()
    :done
  }
}

// Delays the tester's answer, and returns whether this is the command that it doesn't confirm.
fn FakeLab.fails_after(edit self, delay_ms: Int) -> Bool {
  @answered_at.push(Clock.monotonic() + 1ms * delay_ms)
  if delay_ms > 0 { Sim.delay(delay_ms) }
  @failing_command == @answered_at.size - 1
}

pub fn FakeLab.is_safe(self) -> Bool {
  not @has_zapped_open_ground
    and @closed_relays.size <= 1
    and not @has_moved_live_jig
    and not @has_misnamed
}
