# matecycle
Drives a lab's connector fixtures through their insert and withdraw cycles, all at once. They share
one discharge tester and one wear log. At the end it prints which fixtures drifted past their
resistance limit.

    matecycle PLAN LOG

**It hasn't met real hardware.** The protocol below is this program's own, so read the open
questions in NOTES.md first.

## Try it
`stand_in` plays the tester and the jigs on this machine. Build both programs:

    stet build -o tmp/matecycle
    stet build src/stand_in/main.stet -o tmp/stand_in

Leave this running in one terminal:

    tmp/stand_in example/plan.json --open-ground 3

And run the plan in another:

    tmp/matecycle example/plan.json tmp/wear.csv

It warns of each open ground as it goes, and then prints:

    Fixtures finished: 3 of 3 (6,000 cycles, 7 discharges)
    Drifted past their limit:
      usb-b: 500 readings above 12.500 milliohms, first at cycle 2501, worst 13.000
    Discharges withheld for an open ground:
      hdmi: 2, first at cycle 400
    Stopped early: none

| Exit code | Meaning |
|-|-|
| 0 | Every fixture finished within its limit, and got every discharge. |
| 1 | Every fixture finished, but one drifted or had a discharge withheld. |
| 2 | The plan, the log or a device wasn't usable. No jig has moved. |
| 3 | A fixture stopped early, or the summary couldn't be printed. |

Ctrl-C lets each fixture finish its cycle, and prints the summary. A second Ctrl-C ends the program
at once, which can leave the tester switched to a fixture until the next run starts.

## The plan
[example/plan.json](example/plan.json) is a whole one. It has the `tester`'s HOST:PORT, and a list
of `fixtures`, each with these fields:

| Field | Meaning |
|-|-|
| `name` | What the log and the summary call it. No two can be the same. |
| `address` | Its jig's HOST:PORT. |
| `relay` | The relay that switches the tester to it. No two can be the same. |
| `cycles` | Its total, at least 1. |
| `discharge_every` | Its interval, at least 1. For no discharges, make it more than the total. |
| `limit_milliohms` | The highest good reading, with up to three decimal places. |

## The wear log
LOG has to be a new or empty file. Each finished cycle adds a row of CSV, with the time in UTC:

    time,fixture,cycle,milliohms,discharge
    2027-01-07T08:13:27.213617Z,usb-a,1,10.001,not_due

`milliohms` is a number or `open_circuit`. `discharge` is `not_due`, `delivered`, `ground_open`
(withheld) or `skipped` (the run was interrupted, or the tester had failed). You can read the log
during a run, but moving it or saving over it stops every fixture.

## The devices' protocol
Each device listens on TCP, and keeps one connection open for the whole run. The tester must serve
only one connection at a time, and should use keepalives to drop a dead one. A command is one line.
Once the device has carried it out, it answers with one line: the command again, a space and the
answer, as in `GROUND 3 CLOSED`. Anything else, or a minute of silence, is a failure.

| Device | Command | What it does | Answer |
|-|-|-|-|
| jig | `RELAY` | Says which relay it's wired to. | the number |
| jig | `INSERT cycle` | Mates the pins, unless they already are. | `OK` |
| jig | `WITHDRAW cycle` | Measures the contacts, and then parts them. | milliohms to at most three places, or `OPEN` |
| tester | `SELECT relay` | Closes that relay. | `OK` |
| tester | `GROUND relay` | Checks that fixture's ground. | `CLOSED` or `OPEN` |
| tester | `FIRE relay` | Discharges once. | `OK` |
| tester | `RELEASE` | Opens every relay. | `OK` |

A cycle is `INSERT`, then a turn at the tester if a discharge is due, and then `WITHDRAW`. A turn is
`SELECT`, `GROUND`, `FIRE` if the ground is closed, and `RELEASE`.

## What's proved
- In a turn, the tester is told to fire only after that fixture's latest ground check in that turn
  read closed, and then exactly once. Only a turn can use the tester's operations.
- A turn closes at most one relay, only while it holds the interlock, and frees the interlock only
  after the tester has confirmed that every relay is open. Two turns can't hold it at once.
- A discharge is due exactly at the positive multiples of the interval, up to the total. A cycle
  asks for one only when it's due and the pins are mated, and isn't finished without asking.
- A jig gets no more commands once the tester has failed in its turn.
- Each fixture hands the log its cycles as 1, 2, 3 and so on, and hands it none after one that
  wasn't saved. One that isn't marked as stopped has had all of its cycles accepted.
- A fixture is marked as drifted exactly when its jig gave a reading past its limit. The code chosen
  for a run is 0 exactly when no fixture is marked as drifted, stopped or having a discharge withheld.

## What's only tested
- That those rules add up when many fixtures run at once: the tester is never switched to two, no
  open ground is zapped, and no jig moves while it's switched in. Simulations check this at every
  step, with lost and late commands, kills and a failing disk, and check that the tester and the log
  saw the cycles in some sequential order.
- Reading the plan, sending each command's line and reading its answer, opening the relays at the
  start, writing the log's rows to disk, counting discharges, the summary's text, and Ctrl-C.

Against the stand-in, 48 fixtures of 5,000 cycles each took about a minute and 14 MB.
