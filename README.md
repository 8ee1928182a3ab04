# matecycle
matecycle runs a durability test on many connector fixtures at once. Each fixture is a motorized jig
that mates a plug with a socket thousands of times. At set cycles the lab's one discharge tester is
switched to a fixture, checks its ground, and zaps the mated pins only if that ground is closed.
Every cycle's contact resistance goes to a wear log, and a summary at the end names the fixtures
that drifted past their limit.

**It hasn't met real hardware.** [The protocol](#the-devices-protocol) is this program's own, so
check the devices against it first.

## Try it
A second program, `stand_in`, plays the tester and the jigs. Build both, and leave the stand-in
running, with an open ground on relay 3:

    stet build -o tmp/matecycle
    stet build src/stand_in/main.stet -o tmp/stand_in
    tmp/stand_in example/plan.json --open-ground 3

Once it prints `ready`, run the example plan in another terminal:

    tmp/matecycle example/plan.json tmp/wear.csv

It warns of each open ground as it goes, and then prints:

    Fixtures finished: 3 of 3 (6,000 cycles, 7 discharges)
    Drifted past their limit:
      usb-b: 500 readings above 12.500 milliohms, first at cycle 2501, worst 13.000
    Discharges withheld for an open ground:
      hdmi: 2, first at cycle 400
    Stopped early: none

## Running a plan

    matecycle [--resume] [--without NAME]... PLAN LOG

PLAN is a JSON file like [example/plan.json](example/plan.json). It has the `tester`'s HOST:PORT and
a list of `fixtures`, each with these fields:

| Field | Meaning |
|-|-|
| `name` | What the log and the summary call it. No two can be the same, or differ only by spaces at their ends. |
| `address` | Its jig's HOST:PORT. |
| `relay` | The relay that switches the tester to it. No two can be the same. |
| `cycles` | Its total, at least 1. |
| `discharge_every` | Its interval, at least 1. A discharge is due at each multiple, up to the total. |
| `limit_milliohms` | The highest good reading, with up to three decimal places. |

For no discharges, make the interval far above any total, such as 1000000000, since raising a total
later can bring one due.

For a new test, LOG has to be new, empty or exactly the header line below. It can't be a folder, the
plan, or a file that the command's output is redirected to. Each finished cycle adds a row of CSV,
with the time in UTC:

    time,fixture,cycle,milliohms,discharge
    2027-01-07T08:13:27.213617Z,usb-a,1,10.001,not_due

`milliohms` is a number or `open_circuit`. `discharge` is `not_due`, `delivered`, `ground_open`
(withheld), `skipped` (the run was interrupted, or the tester had failed) or `unknown` (an earlier
run may have given it). A missed discharge is never made up. A fixture keeps cycling after it drifts
or its ground reads open.

| Exit code | Meaning |
|-|-|
| 0 | Every fixture finished within its limit, and got every discharge. |
| 1 | Every fixture finished, but one drifted or had a discharge withheld, skipped or in doubt. |
| 2 | The run was refused for its plan, a name to leave out, its log or a device. No jig has moved. |
| 3 | A fixture stopped early or was left out unfinished, or the summary couldn't be printed. |

## When a run stops early
**Ctrl-C, SIGTERM or SIGHUP** prints a notice, lets each fixture finish its cycle, prints the
summary, and ends the program by that signal. **A second Ctrl-C ends it at once, and can leave the
tester switched to mated pins.** They stay so until a later run reaches the tester, which one that's
refused or has no cycles to run may not do.

**If a jig fails,** only its own fixture stops, and that cycle gets no row.

**If the tester fails,** it isn't switched again in that run. The fixture whose turn it was stays
mated, and that cycle gets no row. **Treat its pins as live.** Each of the others finishes the cycle
that it's in. One that was waiting for a discharge logs it as `skipped` and stops. One with a
discharge still to come stops too, so that resuming can give it unless it's due in the very next
cycle. One with none left runs to its total.

**If the log is moved or saved over,** even with one digit changed, the run notices at the next row.
Every fixture stops after the cycle that it's in, which gets no row, and the run warns `if the log
has lost rows, resuming will zap those cycles again`. Reading or copying the log is safe.

**Keep the summary of a run that stopped.** Drift or an open ground in a cycle that got no row is
only in that run's summary.

## Resuming a run
With `--resume`, each fixture goes on from the cycle after its last row, or from 1 if it has none,
in the same log. The summary covers the whole log by the present plan's limits, but `Stopped early`
is about this run alone.

- **Resume after any stop, even one that left no rows.** Without `--resume`, a log that has only its
  header starts a new test, which can zap a fixture at cycle 1 again. If the log is refused as empty
  and nothing has emptied it, no jig has moved, so start again without `--resume`.
- **Resume only the latest log, with the same samples in the jigs.** The program can check neither,
  and from an older copy it runs and zaps cycles again. If the log was moved or saved over, first
  put back a copy in which each fixture has a row for every cycle before the one that
  `Stopped early` gives.
- **Don't change an interval between runs,** since that can hide a discharge that got no row. You
  may raise a total, change a limit, address or relay, or add a fixture.
- **Don't save the log from a spreadsheet.** Before any device is contacted, the log is refused if
  it's missing or empty, or at the first line that isn't as the program writes it or doesn't fit the
  plan's names, totals and intervals.

A cycle that got no row is repeated, so each stop may mate a sample once more than the log shows.
That cycle may also have been zapped. So a discharge that's due in a fixture's first cycle of a
resumed run isn't given, and is logged as `unknown`, even after a clean stop or for a fixture that
has never run.

A power cut or a failing disk can leave a torn row, which is anything after the last line ending. It
doesn't count, and is removed with a message just before the jigs start. A finished fixture's jig
isn't contacted. If no fixture has anything to run, no device is, and the log is left as it is.

To try it with the stand-in, keep the rows of a run that was cut off in cycle 500. The summary then
lists usb-a's discharge at that cycle as in doubt.

    awk -F, 'NR == 1 || $3 < 500' tmp/wear.csv > tmp/stopped.csv
    tmp/matecycle --resume example/plan.json tmp/stopped.csv

## Leaving a fixture out
While a jig is away for repair, keep it in the plan and add `--without NAME`, with its exact name.
You can give the option for several fixtures, but not for all. The whole plan and log are still
checked, and the summary still has all that the log says of those fixtures, and lists them under
`Left out of this run`. A later `--resume` picks them up:

    tmp/matecycle --without hdmi example/plan.json tmp/partial.csv
    tmp/matecycle --resume example/plan.json tmp/partial.csv

If only fixtures that are left out have cycles to run, no relay is opened, and the run warns `the
tester wasn't contacted, so a relay may still be closed`. **Check the tester before you touch those
jigs.**

## The devices' protocol
Each device listens on TCP, and keeps one connection open for the whole run. **Each must serve only
one connection at a time,** and should use keepalives to drop a dead one. The tester should open its
relays when its connection drops, but the program doesn't rely on that.

A command is one line. Once the device has carried it out, it answers with one line, which has the
command again, a space and the answer, as in `GROUND 3 CLOSED`. Anything else, or a minute of
silence, is a failure.

| Device | Command | What it does | Answer |
|-|-|-|-|
| jig | `RELAY` | Says which relay it's wired to. | the number |
| jig | `INSERT cycle` | Mates the pins, unless they already are. | `OK` |
| jig | `WITHDRAW cycle` | Measures the contacts, and then parts them. | milliohms to at most three places, or `OPEN` |
| tester | `SELECT relay` | Closes that relay. | `OK` |
| tester | `GROUND relay` | Checks that fixture's ground. | `CLOSED` or `OPEN` |
| tester | `FIRE relay` | Discharges once. | `OK` |
| tester | `RELEASE` | Opens every relay. | `OK` |

A run begins by sending the tester `RELEASE`, and then sends it again on a second connection. The
run is refused if that one is confirmed within 2 seconds, since another run could share the tester.
Each jig is then asked for its relay.

A cycle is `INSERT`, a turn at the tester if a discharge is due, and `WITHDRAW`. A turn is `SELECT`,
`GROUND`, `FIRE` if the ground is closed, and `RELEASE`.

A closed ground is good for 5 seconds from when `GROUND` was sent, counting any time that the run is
suspended or the machine is asleep. `OPEN` counts at any age. If a closed ground is too old to fire
on, the turn starts over with `RELEASE`, `SELECT` and `GROUND`. If that one is too old as well,
nothing is fired and the tester has failed, so it has to answer `GROUND` in under 5 seconds.

### What the stand-in watches
The stand-in prints `UNSAFE` for these, and nothing else:
- Two relays are closed at once.
- `GROUND` or `FIRE` names a relay that isn't closed.
- A discharge has no closed ground check of its own in that turn, or reaches unmated pins.
- A jig moves while its relay is closed.
- A `WITHDRAW` doesn't follow its own cycle's `INSERT`.

So it doesn't report a discharge in a cycle that's due none, a second one in a cycle, or a check
that's too old. `tmp/stand_in --help` lists its options, such as a loose ground and slow devices.

## What the program can't catch
**A ground can open after it's checked.** `FIRE` may be sent up to 5 seconds later, and arrives
later still if the run is held up just after it has checked the age, or if the network or the tester
delays it. Only a tester that checks the ground as it fires closes that gap.

**A tester can repeat an old answer.** A repeat is usually a wrong answer to the next command, and
the tester has then failed. But one that's held back until the same command is next waiting passes
for its answer. An old `GROUND 1 CLOSED` can then get an open ground zapped, and an old `RELEASE OK`
can let a jig move while its relay is closed.

**Only the devices can keep two runs apart.** The jigs aren't checked for this, and the second
connection misses a tester that does any of these:
- It has no connection to spare just then, as when it takes exactly two and two runs start together.
- It takes over 2 seconds to answer there. If it carries out that `RELEASE` during a turn, a
  discharge that's logged as delivered may also reach nothing.
- It lets another run in later, or takes commands at another address or from its own panel.

**A few saves over the log go unnoticed.** One is a save that no row follows, and another is a save
in place that changes no byte. A save in place that keeps the size is also missed in these cases:
- It comes while a row is being written, or within a tick of the disk's clock after it. A tick is a
  few milliseconds at most on most disks, and 2 seconds on FAT.
- It doesn't move the file's times, as can happen through a memory mapping or on a network disk.

## What's proved
`stet prove --thorough` checks the proofs. They're about one run, in any order and whichever
commands fail, and cover what it tells the devices and what it hands to the log and the summary.

**The tester**
- It's switched to at most one fixture at a time. No relay is closed until it has confirmed that the
  last one is open. Once it fails to confirm a command, none is closed again.
- It's told to fire only at the one relay that's closed, as the next command after that relay's
  ground check. That happens exactly when the turn's last check read closed and was found to be at
  most 5 seconds old, and at most once in a turn.
- The ground is checked a second time exactly when the first check read closed but was too old, and
  the tester then confirmed `RELEASE` and `SELECT`. There's no third check.
- Once the fixtures have started, it never gets the same command twice in a row.
- Its failure is made known to every fixture before that turn sends anything more.

**Each fixture**
- It's run once, and shares its name and its relay with no other.
- It asks for one discharge, with its pins mated, in each cycle that it finishes and that's a
  multiple of its interval, and in no cycle that isn't due one. The exception is a resumed run, in
  which it doesn't ask until it has saved a row.
- Its jig is told to insert and then to withdraw, under that cycle's number. Once the tester has
  been switched to it, the jig stays still until the tester confirms that every relay is open.
- Its cycles go to the log one by one, from 1 or from the one after its last row, each with its own
  reading and what became of its discharge. Each row is synced before the next cycle begins.
- While it has a discharge still to come, it begins a cycle only after finding that the tester
  hasn't failed. With none left, it's never stopped for another fixture's failed turn.
- It's left out exactly if `--without` names it. Then its jig isn't contacted, it gets no turn, and
  no new row has its name.

**What the summary is told**
- A fixture has drifted exactly when its jig gave a reading past its limit. It had a discharge
  withheld exactly when the tester found its ground open, and one skipped or in doubt exactly when
  it saved such a row. In a resumed run, the log's rows count for all three.
- It has stopped if it asked for a discharge and missed it for any reason but an open ground. One
  that's neither stopped nor left out has a saved row for every cycle.
- Its pins may be live exactly when the tester failed in its turn. If a stop is blamed on the jig,
  the tester or the log, that one did fail.

**The command**
- The log isn't opened unless each name to leave out is the plan's and some fixture is left in.
- No jig moves until the tester has confirmed `RELEASE`, a second connection has been tried and
  hasn't confirmed it, each jig that's needed has named the plan's relay, and the log is synced.
- Finished fixtures' jigs aren't contacted, and no device is if there's nothing to run. The warning
  of a closed relay is called for exactly when such a run isn't refused and leaves a fixture
  unfinished.
- Each command is sent once, as the line in the protocol's table, on its own device's connection.
  Only `OK` confirms one, and only `CLOSED` counts as a closed ground.
- A new run accepts only a log that's empty or just the header. Before the fixtures start, nothing
  is added to a log that isn't empty, and nothing but a torn row is cut, once the rest is synced.
- A log to resume is refused if a row's name isn't in the plan or it's past its total. The check of
  a row accepts it exactly if it's its fixture's next cycle, is within the total, and says `not_due`
  just where no discharge is due.
- Unless a signal ends the program, the exit code is the one in the table, given what the summary is
  told.

The proofs take the devices at their word, and don't cover
[what the program can't catch](#what-the-program-cant-catch). Nor do they say that a run gets
anywhere, since one that was refused or always interrupted would meet them. Those about all the
fixtures' turns together rest on one record of the tester's commands, and rely on `Latch.new` being
the only code in src/interlock.stet that starts one.

## What's only tested
`stet test --thorough --scripts` runs the tests. Those of the whole command are in src/scenes/, with
a file for each subject, and the scripts in test/ try the built program. They compare whole runs
with a model, and check the rules as the hardware sees them, with lost, late, bad and repeated
answers, kills, power cuts and a failing disk. These things are tested but not proved:
- A run finishes, and accepts a good log, answer or reading.
- The plan, the command line, the log's rows and the devices' answers are read correctly. The rows,
  the summary with its counts and cycle numbers, and the messages are written correctly.
- No cycle is zapped twice over several runs. That holds only if each later run resumes the latest
  log, and the disk keeps what it has synced.
- One fixture can't move another's jig or put a gap in its rows, and nothing waits between a
  fixture's look at the tester and its `INSERT`.
- Every row of a resumed log is checked, so a gap is refused. A torn row does get removed, and a
  fixture that was left out is picked up later.
- The header is saved before any jig moves, a full disk is refused, a failed write leaves no gap,
  and moving the log or saving over it stops the run.
- Turns come in order, the second connection gets its 2 seconds, a second run is refused, and a
  signal stops the run as described.

Against the stand-in, 48 fixtures of 5,000 cycles each took about a minute and 14 MB. Checking their
log of 240,000 rows to resume it took 0.3 seconds and 20 MB.
