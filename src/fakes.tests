// Fake hardware for the tests. It does as it's told, safe or not, and remembers what that did.
import sim
import ./plan { Relay }
import ./tester { Tester }

pub shared type FakeLab {
  // What each fixture's next ground checks read, where true is closed. After those it's closed.
  pub grounds: Map<Relay, List<Bool>> = Map(),
  pub closed_relays: Set<Relay> = Set(),
  pub known_grounded: Set<Relay> = Set(),  // Their most recent ground check read closed.
  pub zaps: List<Relay> = [],
  pub has_zapped_open_ground: Bool = false,
}

pub FakeLab is Tester {
  fn select(edit self, relay: Relay) -> Tester.select {
    @closed_relays.add(relay)
    Sim.delay(20)
    if sim.should_fail("select") { :failed } else { :done }
  }

  fn check_ground(edit self, relay: Relay) -> Tester.check_ground {
    if sim.should_fail("check_ground") { return :failed }
    edit readings = @grounds.get_or_insert(relay, [])
    if readings.is_empty() or readings.remove(0) {
      @known_grounded.add(relay)
      return :closed
    }

    @known_grounded.swap_remove(relay)
    :open
  }

  // A discharge goes wherever the relays lead, whichever fixture the command names.
  fn fire(edit self, _relay: Relay) -> Tester.fire {
    for reached in @closed_relays {
      @zaps.push(reached)
      if not @known_grounded.has(reached) { @has_zapped_open_ground = true }
    }

    Sim.delay(100)
    if sim.should_fail("fire") { :failed } else { :done }
  }

  fn release(edit self) -> Tester.release {
    if sim.should_fail("release") { return :failed }
    @closed_relays = Set()
    :done
  }
}

pub fn FakeLab.is_safe(self) -> Bool { not @has_zapped_open_ground and @closed_relays.size <= 1 }
