// Keeps the tester's rules across all the fixtures at once.
//
// A claim about calls sees only one task's. So every command goes through a key, which passes from
// turn to turn and records, for proofs, what all of them have done. A key can't be copied, only
// `Latch.new` makes one, and main's claims allow one call of that and no way around the key.
import ./plan { Relay }
import ./tester { Tester }

// Holds the key between turns. A turn that went wrong can't give it back, so no other gets it.
pub port Interlock {
  reserve() -> Key?
    claim if result is some(key) { key.is_at_rest() }

  free(take key: Key)
    proved require key.is_at_rest()

  // Tells every fixture that the tester has failed. Nothing undoes it.
  trip()
  is_tripped() readonly -> Bool
}

pub shared type Latch { key: Key?, has_tripped: Bool = false }
  claim if @key is some(key) { key.is_at_rest() }

// Every relay has to be open.
pub fn Latch.new() -> Latch {
  claim result.key is not none and not result.has_tripped

  Latch { key: Key {} }
}

pub Latch is Interlock {
  fn reserve(edit self) -> Key? {
    claim (result is none) == (old @key is none)
    claim @key is none and @has_tripped == old @has_tripped

    @key.take()
  }

  fn free(edit self, take key: Key) {
    claim @key is not none and @has_tripped == old @has_tripped

    @key = key
  }

  fn trip(edit self) {
    claim @has_tripped

    @has_tripped = true
  }

  fn is_tripped(self) -> Bool {
    claim result == @has_tripped

    @has_tripped
  }
}

pub type Command = select | check_ground | fire | release

pub unique type Key {
  // Each relay that has been selected, by any fixture, and isn't known to have opened since.
  pub readonly may_be_closed: ProofOnly<List<Relay>> = proof_only([]),

  // The relay of the latest ground check, if that read closed and nothing has been sent since.
  pub readonly grounded: ProofOnly<Relay?> = proof_only(none),

  // Some command wasn't confirmed, and so may yet be carried out at any time.
  pub readonly is_in_doubt: ProofOnly<Bool> = proof_only(false),

  // An answer is known only by the command that it names. So no command may follow one of its own
  // kind, or a line that the tester repeats could pass for the next answer. A run begins with
  // RELEASE.
  pub readonly last_sent: ProofOnly<Command> = proof_only(:release),
}
  // The tester is switched to at most one fixture at a time.
  claim @may_be_closed.size <= 1

pub spec fn Key.is_at_rest(self) -> Bool {
  @may_be_closed.size == 0 and not @is_in_doubt and @last_sent is :release
}

pub fn Key.select(edit self, relay: Relay) -> Tester.select {
  proved require @is_at_rest()
  proved require @last_sent is not :select
  claim @last_sent is :select
  claim Tester.select.calls.size == 1 and Tester.select(relay) returned result
  claim @may_be_closed == old @may_be_closed + [relay]
  claim @grounded is none and @is_in_doubt == (result is not :done)

  answer = Tester.select(relay)
  @last_sent = proof_only(:select)
  @may_be_closed = proof_only(@may_be_closed + [relay])
  @grounded = proof_only(none)
  @is_in_doubt = proof_only(answer is not :done)
  answer
}

pub fn Key.check_ground(edit self, relay: Relay) -> Tester.check_ground {
  proved require @may_be_closed == [relay] and not @is_in_doubt
  proved require @last_sent is not :check_ground
  claim @last_sent is :check_ground
  claim Tester.check_ground.calls.size == 1 and Tester.check_ground(relay) returned result
  claim @may_be_closed == old @may_be_closed
  claim if result is :closed { @grounded == relay } else { @grounded is none }
  claim @is_in_doubt == (result is not :closed | :open)

  answer = Tester.check_ground(relay)
  @last_sent = proof_only(:check_ground)
  @grounded = proof_only(if answer is :closed { relay } else { none })
  @is_in_doubt = proof_only(answer is not :closed | :open)
  answer
}

pub fn Key.fire(edit self, relay: Relay) -> Tester.fire {
  // Whichever fixture the discharge can reach, its most recent ground check read closed.
  proved require every reached in @may_be_closed { @grounded == reached }
  proved require @may_be_closed == [relay] and not @is_in_doubt
  proved require @last_sent is not :fire
  claim @last_sent is :fire
  claim Tester.fire.calls.size == 1 and Tester.fire(relay) returned result
  claim @may_be_closed == old @may_be_closed
  claim @grounded is none and @is_in_doubt == (result is not :done)

  answer = Tester.fire(relay)
  @last_sent = proof_only(:fire)
  @grounded = proof_only(none)
  @is_in_doubt = proof_only(answer is not :done)
  answer
}

pub fn Key.release(edit self) -> Tester.release {
  proved require @last_sent is not :release
  claim @last_sent is :release
  claim Tester.release.calls.size == 1 and Tester.release returned result
  claim @grounded is none and @is_in_doubt == (old @is_in_doubt or result is not :done)
  claim @may_be_closed == if @is_in_doubt { old @may_be_closed } else { [] }

  answer = Tester.release()
  @last_sent = proof_only(:release)
  @grounded = proof_only(none)
  @is_in_doubt = proof_only(@is_in_doubt or answer is not :done)
  @may_be_closed = proof_only(if @is_in_doubt { @may_be_closed } else { [] })
  answer
}
