// Generated samples, and a model of what a run of them should leave behind.
import server/scenarios { CommandResult }
import ./plans { Planned, plan_of }
import /src/main { logged }
import /src/plan
import /src/stand_in/bench { Bench }

// Readings are whole milliohms from 0 to 4, and 5 stands for an open circuit.
pub type Level = Int where 0 <= it <= 5
pub type Levels = List<Level> where 1 <= it.size <= 7
pub type Interval = Int where 1 <= it <= 4
pub type Limit = Int where 0 <= it <= 4
pub data Sample { readings: Levels, interval: Interval, limit: Limit, grounds: bench.Grounds }

pub const zapped_samples: List<Sample> = [
  Sample { readings: [1, 3, 1, 1], interval: 1, limit: 2, grounds: [true] },
  Sample { readings: [1, 1, 1], interval: 1, limit: 2, grounds: [false, true] },
  Sample { readings: [1, 5], interval: 2, limit: 2, grounds: [true] },
]

// No fixture's relay is its place in the plan, so the two can't be mixed up unnoticed.
pub const wiring: List<(plan.Relay, Int)> = [(2, 7002), (0, 7003), (1, 7001)]

// Puts the samples on the bench, and returns their plan.
pub fn mount(samples: [Sample]) -> Text {
  var fixtures = List<Planned>()
  for at, sample in samples {
    (relay, port) = wiring[at]
    Bench.set_grounds(relay, sample.grounds)
    for done, level in sample.readings {
      Bench.set_answer(
        :jig(relay),
        "WITHDRAW {done + 1}",
        if level == 5 { "OPEN" } else { "{level}" },
      )
    }

    fixtures.push(Planned {
      name: "f{at}",
      cycles: sample.readings.size,
      interval: sample.interval,
      limit: "{sample.limit}",
      relay,
      address: "127.0.0.1:{port}",
    })
  }

  plan_of(fixtures)
}

fn shown(level: Level) -> Text {
  if level == 5 { "open_circuit" } else { "{level}.000" }
}

// What one fixture should leave behind. It's worked out from README.md, with none of the real code.
pub data Expected {
  rows: List<Text> = [],
  zapped_cycles: List<Int> = [],
  withheld_cycles: List<Int> = [],
  drifted_cycles: List<Int> = [],
}

pub fn expected_of(sample: Sample) -> Expected {
  var expected = Expected {}, checks = 0
  for at, level in sample.readings {
    cycle = at + 1
    var discharge = "not_due"
    if cycle == (checks + 1) * sample.interval {
      if sample.grounds[checks % sample.grounds.size] {
        discharge = "delivered"
        expected.zapped_cycles.push(cycle)
      } else {
        discharge = "ground_open"
        expected.withheld_cycles.push(cycle)
      }

      checks += 1
    }

    if level > sample.limit { expected.drifted_cycles.push(cycle) }
    expected.rows.push("{cycle},{shown(level)},{discharge}")
  }

  expected
}

pub fn expected_summary(samples: [Sample]) -> Text {
  var drifted = "", withheld = "", cycles = 0, zaps = 0
  for at, sample in samples {
    expected = expected_of(sample)
    cycles += expected.rows.size
    zaps += expected.zapped_cycles.size
    if expected.drifted_cycles.first() is some(first) {
      count = expected.drifted_cycles.size.with_noun("reading", "readings")
      worst = shown(sample.readings.max() else panic("there's a reading"))
      drifted.add("\n  f{at}: {count} above {sample.limit}.000 milliohms, ")
      drifted.add("first at cycle {first}, worst {worst}")
    }

    if expected.withheld_cycles.first() is some(first) {
      withheld.add("\n  f{at}: {expected.withheld_cycles.size}, first at cycle {first}")
    }
  }

  """
    Fixtures finished: 3 of 3 ({cycles} cycles, {zaps.with_noun("discharge", "discharges")})
    Drifted past their limit:{if drifted == "" { " none" } else { drifted }}
    Discharges withheld for an open ground:{if withheld == "" { " none" } else { withheld }}
    Stopped early: none

    """
}

// Returns each of a fixture's rows' last cell.
pub fn logged_discharges(at: Int) -> List<Text> {
  logged("f{at}").map(row => copy (row.cut_last(',').1 else panic("a row has cells")))
}

// Checks a resumed run that finished against the samples and what the bench saw, by README.md's
// rules. Which discharges were missed depends on the stops, so that's taken from the log.
pub fn expect_finished(samples: [Sample], ended: CommandResult) {
  var drifted = "", withheld = "", missed = "", cycles = 0, delivered = 0
  for at, sample in samples {
    words = logged_discharges(at)
    expect words.size == sample.readings.size
    for done, word in words {
      cycle = done + 1
      expect logged("f{at}")[done] == "{cycle},{shown(sample.readings[done])},{word}"
      expect (word == "not_due") == (cycle % sample.interval != 0)
      zaps = Bench.zaps().count(zap => zap.0 == wiring[at].0 and zap.1 == cycle)
      match word {
        "delivered" => expect zaps == 1
        "unknown" => expect zaps <= 1
        else => expect zaps == 0
      }
    }

    cycles += words.size
    delivered += words.count(word => word == "delivered")
    if sample.readings.find_where(level => level > sample.limit) is some(first) {
      count = sample.readings.count(level => level > sample.limit).with_noun("reading", "readings")
      worst = shown(sample.readings.max() else panic("there's a reading"))
      drifted.add("\n  f{at}: {count} above {sample.limit}.000 milliohms, ")
      drifted.add("first at cycle {first + 1}, worst {worst}")
    }

    if words.find("ground_open") is some(first) {
      count = words.count(word => word == "ground_open")
      withheld.add("\n  f{at}: {count}, first at cycle {first + 1}")
    }

    if words.find_where(word => word is "skipped" | "unknown") is some(first) {
      missed.add("\n  f{at}: {words.count(word => word == "skipped")} skipped, ")
      missed.add("{words.count(word => word == "unknown")} unknown, first at cycle {first + 1}")
    }
  }

  expect ended.stdout == """
    Fixtures finished: 3 of 3 ({cycles} cycles, {delivered.with_noun("discharge", "discharges")})
    Drifted past their limit:{if drifted == "" { " none" } else { drifted }}
    Discharges withheld for an open ground:{if withheld == "" { " none" } else { withheld }}
    Discharges skipped or in doubt:{if missed == "" { " none" } else { missed }}
    Stopped early: none

    """
  expect ended.exit_code == if drifted + withheld + missed == "" { 0 } else { 1 }
  expect Bench.hazards() == 0
}
