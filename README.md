# matecycle
Drives a lab's connector fixtures through their insert and withdraw cycles, all at once. They share
one discharge tester and one wear log. At the end it prints which fixtures drifted past their
resistance limit.

    matecycle PLAN LOG
    matecycle --resume PLAN LOG
    matecycle [--resume] --without NAME PLAN LOG

**It hasn't met real hardware.** The protocol below is this program's own, so check the devices
against it first.

## Try it
`stand_in` plays the tester and the jigs on this machine. Build both programs:

    stet build -o tmp/matecycle
    stet build src/stand_in/main.stet -o tmp/stand_in

Leave this running in one terminal:

    tmp/stand_in example/plan.json --open-ground 3

It also has `--loose-ground RELAY`, for a ground that's open at every second check, and it prints
`UNSAFE` for any command that breaks a rule. Run the plan in another terminal:

    tmp/matecycle example/plan.json tmp/wear.csv

It warns of each open ground as it goes, and then prints:

    Fixtures finished: 3 of 3 (6,000 cycles, 7 discharges)
    Drifted past their limit:
      usb-b: 500 readings above 12.500 milliohms, first at cycle 2501, worst 13.000
    Discharges withheld for an open ground:
      hdmi: 2, first at cycle 400
    Stopped early: none

| Exit code | Meaning |
|-|-|
| 0 | Every fixture finished within its limit, and got every discharge. |
| 1 | Every fixture finished, but one drifted or had a discharge withheld, skipped or in doubt. |
| 2 | The plan, a name to leave out, the log or a device wasn't usable. No jig has moved. |
| 3 | A fixture stopped early or was left out unfinished, or the summary couldn't be printed. |

Ctrl-C, SIGTERM or SIGHUP prints a notice at once, lets each fixture finish its cycle, and prints
the summary. A second Ctrl-C ends the program at once, which can leave the tester switched to mated
pins. They stay so until a later run reaches the tester, and one that's refused or has no cycles to
run may not.

## If the tester fails
It isn't switched again in that run. The fixture whose turn it was stays mated, and that cycle gets
no row. **Treat its pins as live.** Of the others:
- One that has begun a cycle that's due a discharge finishes it, logs it as `skipped`, and stops.
- One with a discharge still to come finishes the cycle that it's in, and begins no other. So
  `--resume` can still give that discharge, unless it's due in the very next cycle. Its line is like
  `hdmi: at cycle 6 of 60, the tester had failed before that cycle`.
- One with no discharge left runs to its total.

## Resuming a run
After a jig fault, Ctrl-C or a power cut, add `--resume`. Each fixture goes on from the cycle after
its last row, or from 1 if it has none, in the same log. A resumed run can itself be resumed.

**Go on with `--resume` after a stop, even one that left no rows, so long as the log still has every
row that was written.** Without it, a log that has only its header starts a new test, which can zap
a fixture at cycle 1 again. If the log is refused as empty and nothing has emptied it, the run
stopped before any jig moved, so start it again without `--resume`.

**If the log was moved or saved over, put back a copy with all its rows first.** A run that finds
this warns `if the log has lost rows, resuming will zap those cycles again`. Each fixture should
have a row for every cycle before the one that `Stopped early` gives. `--resume` itself can't tell
that the last rows are gone.

To try it, leave the stand-in running, and copy the rows that a run would have left if it had been
cut off in cycle 500. Or start the stand-in with `--delay 5ms`, and stop a new run with Ctrl-C.

    awk -F, 'NR == 1 || $3 < 500' tmp/wear.csv > tmp/stopped.csv
    tmp/matecycle --resume example/plan.json tmp/stopped.csv

It warns that usb-a may already have been zapped at cycle 500, and then prints:

    Fixtures finished: 3 of 3 (6,000 cycles, 6 discharges)
    Drifted past their limit:
      usb-b: 500 readings above 12.500 milliohms, first at cycle 2501, worst 13.000
    Discharges withheld for an open ground:
      hdmi: 2, first at cycle 400
    Discharges skipped or in doubt:
      usb-a: 0 skipped, 1 unknown, first at cycle 500
    Stopped early: none

- **The log is checked first,** before any device is contacted. It's refused if it's missing or has
  no bytes, or at the first line that isn't as the program writes it or doesn't fit the plan's
  names, totals and intervals. So don't save it from a spreadsheet. Between runs you may raise a
  total, change a limit, address or relay, or add a fixture.
- **A torn row,** which is anything after the last line ending, doesn't count. It's removed just
  before the jigs start, with a message.
- **A discharge that's due in a fixture's first cycle isn't given,** since that cycle may have been
  zapped and not logged. Its row says `unknown`. No missed discharge is made up.
- **A finished fixture's jig isn't contacted.** If all are finished, no device is, and the log is
  left as it is.
- **The summary** covers the whole log and this run, by this plan's limits. `Stopped early` is about
  this run alone.

Its limits:
- It trusts that the log is the latest. From an older copy, cycles would be run and zapped again.
- It trusts that the samples in the jigs are the same ones.
- A cycle that got no row is repeated, so each stop may mate a sample once more than the log shows.

## Leaving a fixture out
While a jig is away for repair, keep it in the plan and add `--without NAME`. That fixture is never
contacted, switched to or zapped, and gets no row. The others run as usual. It works with or without
`--resume`, and you can give it once for each fixture. With the stand-in still running:

    tmp/matecycle --without hdmi example/plan.json tmp/partial.csv

It prints:

    Fixtures finished: 2 of 3 (5,000 cycles, 7 discharges)
    Drifted past their limit:
      usb-b: 500 readings above 12.500 milliohms, first at cycle 2501, worst 13.000
    Discharges withheld for an open ground: none
    Stopped early: none
    Left out of this run:
      hdmi

When the jig is back, a `--resume` that doesn't leave it out picks it up like any other:

    tmp/matecycle --resume example/plan.json tmp/partial.csv

- **NAME is exactly a name in the plan,** and at least one fixture has to be left in. Otherwise the
  run is refused before the log is opened or any device is contacted.
- **The whole plan and the whole log are still checked,** and the summary still has all that the log
  says of a fixture that's left out.
- **The exit code is 3 while that fixture has cycles to run,** even if the others all finish. Naming
  a finished one only adds it to the list.
- **If all the others are finished,** no device is contacted, and the log is left as it is. So no
  relay is opened either. If a fixture that's left out has cycles to run, it warns `the tester
  wasn't contacted, so a relay may still be closed`. Check the tester before you touch that jig.

## The plan
[example/plan.json](example/plan.json) is a whole one. It has the `tester`'s HOST:PORT, and a list
of `fixtures`, each with these fields:

| Field | Meaning |
|-|-|
| `name` | What the log and the summary call it. No two can be the same, or differ only by spaces at their ends. |
| `address` | Its jig's HOST:PORT. |
| `relay` | The relay that switches the tester to it. No two can be the same. |
| `cycles` | Its total, at least 1. |
| `discharge_every` | Its interval, at least 1. For no discharges, make it more than the total. |
| `limit_milliohms` | The highest good reading, with up to three decimal places. |

## The wear log
Without `--resume`, LOG has to be a new or empty file, and one with exactly the header line below
and its LF counts as empty. It can't be a folder, the plan, or a file that the command's output is
redirected to. Each finished cycle adds a row of CSV, with the time in UTC:

    time,fixture,cycle,milliohms,discharge
    2027-01-07T08:13:27.213617Z,usb-a,1,10.001,not_due

`milliohms` is a number or `open_circuit`. `discharge` is `not_due`, `delivered`, `ground_open`
(withheld), `skipped` (the run was interrupted, or the tester had failed) or `unknown` (an earlier
run may have given it).

### Moving the log or saving over it
You can read or copy the log during a run. Moving it or saving over it, even in place with one digit
changed, is noticed at the next row. Every fixture then stops after the cycle that it's in, which
gets no row. See [Resuming a run](#resuming-a-run) before you go on.

Each row looks at the log's name, size and times, and the log is read again only if its times have
moved. So these saves aren't noticed:
- One in place that leaves every byte as it was.
- One that no row follows, as the run ends or stops for another reason.
- One in place that keeps the size, and comes while a row is being written or within a tick of the
  disk's clock after it. A tick is at most a few milliseconds on most disks, and 2 seconds on FAT.
- One in place that keeps the size and doesn't move the times, as can happen through a memory
  mapping or from another machine on a network disk.

## The devices' protocol
Each device listens on TCP, and keeps one connection open for the whole run. Each must serve
only one connection at a time, and should use keepalives to drop a dead one. A command is one line.
Once the device has carried it out, it answers with one line: the command again, a space and the
answer, as in `GROUND 3 CLOSED`. Anything else, or a minute of silence, is a failure.

The tester should open its relays when its connection drops, but the program doesn't rely on that.

| Device | Command | What it does | Answer |
|-|-|-|-|
| jig | `RELAY` | Says which relay it's wired to. | the number |
| jig | `INSERT cycle` | Mates the pins, unless they already are. | `OK` |
| jig | `WITHDRAW cycle` | Measures the contacts, and then parts them. | milliohms to at most three places, or `OPEN` |
| tester | `SELECT relay` | Closes that relay. | `OK` |
| tester | `GROUND relay` | Checks that fixture's ground. | `CLOSED` or `OPEN` |
| tester | `FIRE relay` | Discharges once. | `OK` |
| tester | `RELEASE` | Opens every relay. | `OK` |

A cycle is `INSERT`, then a turn at the tester if a discharge is due, and then `WITHDRAW`. A turn is
`SELECT`, `GROUND`, `FIRE` if the ground is closed, and `RELEASE`.

### How long a ground check is good for
A closed ground is good for 5 seconds from when its `GROUND` was sent, counting any time that the
run is suspended or the machine is asleep. If it's older when `FIRE` would be sent, the fixture
keeps its turn, and the tester has to confirm `RELEASE` and `SELECT` again. `GROUND` is then sent
once more, and the new answer decides. If that's closed and too old as well, nothing is fired and
the tester counts as failed, so it has to answer `GROUND` in under 5 seconds. `OPEN` counts at any
age.

A gap remains. The ground can open within those 5 seconds. And `FIRE` still arrives late if the run
is suspended or held up just after it has checked the age, or if the network or the tester delays
it. Only a tester that checks the ground as it fires closes that gap.

### A tester that repeats an answer
The tester never gets the same command twice in a row, so a line that it repeats is a wrong answer
to the next command, and the tester has failed.

An answer doesn't say which turn or check it's from. So a repeat can't be caught in time if it's
held back past the answers in between, and comes just when the same command is next waiting for
its answer, in that turn or a later one. An old `GROUND 1 CLOSED` can then get an open ground
zapped, and an old `RELEASE OK` can let a jig move while its relay is closed.

### One connection at a time
Only the devices can keep two runs apart. A run begins by sending the tester `RELEASE`. Once that's
confirmed, it opens a second connection and sends `RELEASE` there too. If that's confirmed within
2 seconds, the run is refused. Otherwise it closes the second connection and goes on.

This only catches a tester that plainly serves two. It can't catch:
- One that has no connection to spare just then. If it takes exactly two, and two runs start at the
  same moment, each finds the other in its way and both go on.
- One that takes over 2 seconds to answer there. If it carries out that `RELEASE` during a turn,
  a discharge that's logged as delivered may also reach nothing.
- One that lets another run in later, or takes commands at another address or from its own panel.
- A jig that serves more than one connection. The jigs aren't checked.

## What's proved
The proofs are about one run: what it tells the devices, and what it hands to the log and the
summary. **Reading the plan, the command line and the log's rows, and printing the rows and the
summary, are only tested.** So where a fixture is *marked* below, it's proved that the summary is
given that fact, and only tested that it prints it.

**The tester,** with all the fixtures running, in any order and whichever commands fail:
- It's switched to at most one fixture at a time. No relay is closed until it has confirmed that the
  last one is open. Once it fails to confirm a command, none is closed again in that run.
- It's told to fire only at the one relay that's closed, and only as the next command after that
  relay's ground check read closed.
- It's told to fire at most once in a turn, and exactly when the turn's last ground check read
  closed and was then found to be at most 5 seconds old.
- The ground is checked a second time exactly when the first check read closed but was too old, and
  the tester then confirmed `RELEASE` and `SELECT`. It's never checked a third time.
- Once the fixtures have started, it never gets the same command twice in a row.

**Each fixture's cycles:**
- It's run once, and shares its name and its relay with no other. Spaces at the ends of a name don't
  make it another.
- A discharge is due exactly at the positive multiples of the interval, up to the total.
- It asks for a discharge only when one is due and its pins are mated, and only once in that cycle.
  It finishes no such cycle without asking, except its first of a resumed run, which never asks.
- Its jig is told to insert and then to withdraw, under that cycle's number. Once the tester has been
  switched to it, the jig stays still until the tester confirms that every relay is open.
- Its cycles go to the log one by one, from 1 or from the one after its last row. Each has the
  reading that its own jig gave in that cycle, and what became of that cycle's discharge.
- No cycle begins until the row of the one before has been written and synced to the disk.
- While it has a discharge still to come, it begins a cycle only after finding that the tester
  hasn't failed. A failure is made known to every fixture before that turn sends anything more. That
  nothing waits between the look and the `INSERT` is only tested.
- It's never stopped for another fixture's failed turn if it has no discharge left.

**Each fixture is marked:**
- As drifted, exactly when its jig gave a reading past its limit, or the log had one.
- As having a discharge withheld, exactly when the tester found its ground open, or the log said so.
- As having a discharge skipped or in doubt, exactly when it saved such a row, or the log had one.
- As stopped, if it asked for a discharge and missed it for any reason but an open ground. One
  that's neither stopped nor left out has a saved row for every cycle.
- With the warning about live pins, exactly when the tester failed in its turn, by not confirming a
  command or by two ground checks that were too old. If a stop is blamed on the jig, the tester or
  the log, that one did fail.

**The command:**
- No jig moves until the tester has confirmed `RELEASE`, and each jig that has cycles to run has
  named the plan's relay, unless it's left out.
- No jig moves until a second connection to the tester has been tried, and sent `RELEASE` if it
  opened. The run is refused if that's confirmed. Waiting 2 seconds for it is only tested.
- No jig moves until the log has been synced. That its header is saved by then, and that a full disk
  is refused, are only tested.
- Without `--resume`, a log is accepted only if it's empty or just the header line. Before the
  fixtures start, nothing is added to a log that isn't empty.
- Each command is sent once, as the line in the table above, on its own device's connection. Only
  the answer `OK` confirms one, and only `CLOSED` counts as a closed ground.
- Unless a signal ends the program, the exit code is the first of these that fits:
  - 2 if the run couldn't start, and then no jig has moved.
  - 3 if a fixture is marked as stopped or is left out unfinished, or the summary was lost.
  - 1 if a fixture is marked for drift, or for a discharge that was withheld, skipped or in doubt.
  - 0 otherwise.

**With `--resume`:**
- The log is refused if a row names a fixture that isn't in the plan, or is past its total.
- The check of a row accepts it exactly if it's its fixture's next cycle, is within the total, and
  says `not_due` just where no discharge is due. That every row gets this check, so that a log with
  a gap is refused, is only tested.
- A fixture isn't zapped until it has saved a row in this run.
- Whatever happens in the run, a fixture stays marked for any drift, and any withheld, skipped or
  unknown discharge, that its rows had.
- Only unfinished fixtures' jigs are contacted. If there are none, no device is.
- Nothing but a torn row is cut from the log, and only once the rest has been synced. That a torn
  row does get removed is only tested.

**With `--without`:**
- A fixture is left out exactly if it's named. So without the option, none is.
- Its jig isn't contacted, it gets no turn at the tester, and no new row has its name. If all the
  others are finished, no device is contacted.
- The warning of a closed relay is called for exactly when a run that isn't refused contacts no
  device, and a fixture that's left out has cycles to run. Printing it is only tested.
- The log isn't opened, and no device is contacted, unless each name is exactly one of the plan's
  and at least one fixture is left in.

## Where the proofs stop
- They take the devices at their word: that `RELEASE OK` means that every relay is open, that a jig
  is wired to the relay that it names, that an answer isn't a repeat of an earlier one, and that
  nothing else commands them.
- They don't cover the time from the check of a ground's age until the discharge, in which the
  ground can open.
- That no cycle is zapped twice over several runs is only tested. It holds only if each later run
  uses `--resume` on the latest log, and the disk keeps what it has synced.
- That no jig moves while it's switched in, and that no fixture's rows have a gap, are proved for
  each fixture by itself. That the other fixtures can't upset this, as they have different relays
  and names, is only tested.
- They don't say that a run gets anywhere. One that was refused, or always interrupted, would meet
  them.
- The tester's first two rules and its last are proved of a record of its commands
  (src/interlock.stet), which every turn has to use. They rely on `Latch.new` being the only code in
  that file that starts such a record. No other module can start or copy one, and `Latch.new` is
  proved to run at most once.

## What's only tested
- That a run finishes, with the right log, discharges, summary and exit code. The whole command is
  compared with a model, on generated plans whose grounds and readings change from cycle to cycle.
- The rules again, as the hardware sees them. Simulations check at every step, with lost and late
  commands, kills and a failing disk, and check that the tester and the log saw the cycles in some
  sequential order. Other tests have the devices give bad answers to the commands of a cycle, and
  the tester repeat its answers.
- Resuming: splitting the log into rows and parsing them, the refusals and their line numbers, and
  runs that are stopped, killed or lose power at any point and are then finished.
- Leaving fixtures out: reading the names, the refusals' messages, the summary's list, and that the
  others finish and a later run picks the fixture up, with stops and faults at any point.
- That moving the log or saving over it stops the run, and that reading or copying it doesn't.
- That a good log, answer or reading is accepted. The proofs would allow a run to stop at one.
- Reading the plan, gathering an answer's bytes from the connection, the text of the log's rows and
  of the summary, the summary's counts and cycle numbers, what's on the disk after a failed write,
  the warnings, the order of turns, a second run, and Ctrl-C and its notice.

Against the stand-in, 48 fixtures of 5,000 cycles each took about a minute and 14 MB. Checking
their log of 240,000 rows to resume it took 0.3 seconds and 20 MB.
