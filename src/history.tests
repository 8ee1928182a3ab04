import ./outcome { Drift, Missed }

const fixtures: List<Fixture> = [
  Fixture { name: "a", relay: 1, cycles: 4, discharge_every: 2, limit_milliohms: 30 },
  Fixture { name: "-12V", relay: 2, cycles: 3, discharge_every: 1, limit_milliohms: 10 },
  Fixture { name: "new", relay: 3, cycles: 3, discharge_every: 1, limit_milliohms: 10 },
]

// Its times aren't in order.
const good_log = """
  time,fixture,cycle,milliohms,discharge
  2027-01-07T08:13:15.213617Z,a,1,30.000,not_due
  "2027-01-07T08:13:14.213617Z","'-12V","1","10.001","ground_open"
  2027-01-07T08:13:13.213617Z,a,2,20.000,delivered
  "2027-01-07T08:13:12.213617Z","'-12V","2","open_circuit","skipped"
  "2027-01-07T08:13:11.213617Z","'-12V","3","9.000","unknown"

  """

test "each fixture's outcome so far comes from its own rows" {
  [a, minus, new] = read(fixtures, good_log) else panic("there are three")
  expect a.cycles_run == 2 and a.delivered == 1 and a.drift is none and a.missed is none
  expect minus.cycles_run == 3 and minus.delivered == 0 and minus.withheld_at == [1]
  expect minus.drift == Drift { first_cycle: 1, readings: 2, worst: :open_circuit }
  expect minus.missed == Missed { first_cycle: 2, skipped: 1, unknown: 1 }
  expect new == Outcome.new(fixtures[2])
}

test "whatever follows the last line ending doesn't count" (tail: List<u8>) {
  whole_looking = each("", "2027-01-07T08:13:16.213617Z,a,3,99.000,not_due")
  torn = concat([good_log, whole_looking, tail.filter(byte => byte != '\n')])
  expect read(fixtures, torn) == read(fixtures, good_log)
}

table Damage  | good: Str   | bad: Str       | line: Int | why: Str {
  header      | "milliohms" | "ohms"         | 1         | "header"
  marked      | "time"      | "\u{feff}time" | 1         | "header"
  crlf        | "\n"        | "\r\n"         | 1         | "header"
  no_ending   | "\n"        | ""             | 1         | "header"
  blank_line  | "not_due\n" | "not_due\n\n"  | 3         | "isn't a row"
  blank_last  | "own\"\n"   | "own\"\n\n"    | 7         | "isn't a row"
  unmarked    | "'-12V"     | "-12V"         | 3         | "isn't a row"
  capital     | ",a,"       | ",A,"          | 2         | "no fixture named A"
  stray_space | `12V"`      | `12V "`        | 3         | "no fixture named"
  late_start  | ",a,1,"     | ",a,3,"        | 2         | "cycle 3 where its cycle 1 should be"
  gap         | ",a,2,"     | ",a,4,"        | 4         | "cycle 4 where its cycle 2 should be"
  repeat      | `"3"`       | `"2"`          | 6         | "cycle 2 where its cycle 3 should be"
  was_due     | "delivered" | "not_due"      | 4         | "a discharge is due"
}

test "a log is refused at its first bad line" {
  damage = each(Damage.all)
  log = good_log.replace(damage.good, damage.bad)
  message = refusal(fixtures, if damage is :no_ending { log } else { log + "a later bad line\n" })
  expect message.starts_with("line {damage.line} ") and message.contains(damage.why)
}

test "only not_due can stand where no discharge is due" {
  word = each("delivered", "ground_open", "skipped", "unknown")
  expect refusal(fixtures, good_log.replace("not_due", word))
    == "line 2 of the log: fixture a has {word} at cycle 1, but none is due"
}

test "a total can be changed to any that the rows don't pass" {
  cycles: Count = each(1, 2, 3, 4, 1000)
  changed = [fixtures[0], Fixture { ..fixtures[1], cycles }]
  if cycles < 3 {
    expect read(changed, good_log) fails BadLine { problem: :past_total(_, _), .. }
    expect refusal(changed, good_log).starts_with("line {cycles + 4} ")
  } else {
    expect read(changed, good_log)[1].cycles_run == 3
  }
}

test "any bytes after the header are read or refused" (rest: List<u8>) {
  _ = read(fixtures, concat([wear_row.header, rest])) catch bad {
    expect 2 <= bad.number <= 1 + rest.count(byte => byte == '\n')
    return
  }
}

fn refusal(planned: [Fixture], log: Str) -> Text {
  _ = read(planned, log) catch bad { return "{bad}" }
  panic("the log was accepted")
}
