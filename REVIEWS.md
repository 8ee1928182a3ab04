# Reviews

## 2027-01-07, at 7db98f0
**No bug found.** The built program was run against a separate fake lab that watched for unsafe
commands. Tried:
- Names with quotes, commas, formula signs, odd Unicode or the look of an option, through a run,
  `--without` and `--resume`. Readings and plan numbers at their edges, and in odd forms.
- Answers that were split, doubled, wrong or 6 to 65 s late, and a wait of 100 s for the tester.
- Signals during the greeting and in a turn, `nohup`, a closed terminal, Ctrl-S and a suspension of
  over a minute, and outputs that were closed or full.
- A log that was moved, removed, emptied, added to, doubled, torn, linked, in use or at a size limit.
- 30 drawn plans, each run 14 times with a kill or a signal, device faults and drawn fixtures left
  out, and then finished. No cycle was zapped twice, no rows had a gap, and no fixture that was left
  out was touched.
- 300 fixtures at once, and resuming from 4.8 million rows, which took 4 s.

Not tried: real hardware, a real power cut and a disk that's really full.

### Gaps for the owner to decide
README.md or NOTES.md allows each of these, so none is counted as a bug. Each was seen, and could
hurt a user. The worst is first.

1. **Two runs can share a tester that takes exactly two connections.** Two runs of one plan started
   together, each with its own log and `--without` the other's fixture. Both passed the check for a
   second connection. `FIRE 1` arrived while relay 2 was closed too, and its ground was open. That
   fixture's summary said that its discharge was withheld. Such a tester breaks the protocol, but
   `--without` makes a second run of the same plan more tempting. Does the real tester serve just one?
2. **A `FIRE` that's held up is still taken as good.** The tester carried it out 20 s after the
   ground check, and the run exited with 0 and no warning. Can the tester check the ground as it
   fires? If not, should a `FIRE` that's confirmed so late be reported?
3. **Resuming a log that was saved over zaps cycles again, and reports a clean test.** With 12 cycles
   and an interval of 3, the log was copied in cycle 2, and saved back in cycle 8, as a text editor
   would. The run stopped, as it should. `--resume`, which README.md advises after any stop, zapped
   cycles 3 and 6 again, and exited with 0 and "4 discharges". The sample had had 6. Should that stop
   warn against resuming?
4. **An emptied log looks like a run that never began.** After a run, `--resume PLAN LOG > LOG` was
   refused, but the shell had emptied the log. README.md says that an empty log means that no jig
   moved, and to start again. Doing so zapped cycle 2 again. Should that advice be qualified?
5. **Drift or an open ground that got no row is missing from the final summary.** A jig read `OPEN`
   in cycle 3 just as the log was moved, and that run's summary showed the drift. With the log put
   back, `--resume` repeated the cycle, got a good reading, and exited with 0 and no drift. Likewise,
   an open ground followed by a failed `WITHDRAW` is later reported only as `unknown`, and not at all
   while that fixture is left out. NOTES.md says so of the ground, but not of the drift. Is it enough
   that the earlier summary had them?
6. **One stop can cost nearly every fixture a discharge, for good.** With 24 fixtures due at the same
   cycle, one Ctrl-C in the first turn left 23 `skipped`. One dropped tester connection left 23
   `skipped` and 1 `unknown`. The summary says so, but `--resume` makes none up, though a skipped one
   is known not to have been given. Should a fixture that's waiting get its discharge on resuming?
7. **A fixture that has only ever been left out loses a discharge that's due at cycle 1.** With an
   interval of 1, `--resume` warned that it "may already have been zapped", and exited with 1, though
   its jig had never been contacted. Is that acceptable?

## 2027-01-07, second review, at 0dc4c38
**One small bug found.** The built program was run against a new fake lab, on what the review above
left out. Tried:
- 168 runs with an error set up for the log's system calls, once or from then on: a full disk, a
  failed sync, cut, lock or look-up. Each was then finished, with no gap and no second zap.
- A write, a sync or a warning that stalled for 70 s, and a suspension that long during `FIRE`.
- Ctrl-C with both outputs on one file, pipe, socket or terminal, and with standard error unread.
- A log that was touched, given a hard link or saved in place, both during a run and as one resumed.
  A log that's a pipe, a device, a folder, a dangling link or the plan itself.
- Plans with repeated, unknown or missing keys, shared or swapped addresses, IPv6 and host names, a
  plan from a pipe, and one that's edited between runs. About 40 forms of the command line.
- 3 million short names made of quotes, separators and formula signs, and every microsecond of a
  second as a row's time. All were read back as they were written.
- 2,000 fixtures through SIGTERM, a resume without half of them, and a last resume. The limit on open
  files, at its edge. The order of 100 turns. README.md's examples.

Not tried: real hardware and a real power cut. The full disk was an injected error.

### Bug: saving over the log goes unnoticed if its size stays the same
- **Input:** one fixture with 20 cycles and an interval of 5. While its jig is carrying out
  `INSERT 12`, sort the log in place, worst reading and latest cycle first:
  `sort -t, -k4,4nr -k3,3nr -o wear.csv wear.csv`. A plain `sort -o` does it too, and so does saving
  in place with one digit changed. No row may be added between the read and the save, which is
  likeliest with slow jigs.
- **Right answer:** the fixture stops at cycle 12, and the run exits with 3. README.md says of the log
  that "moving it or saving over it stops every fixture". That's what happens if a sorted copy is
  renamed over it.
- **What it did:** it ran all 20 cycles, printed a clean summary and no warning, and exited with 0.
  The log had cycles 11 down to 1, then the header, and then 12 to 20. `--resume` refuses that log at
  line 1. Nothing unsafe was sent.

### More gaps for the owner to decide
Each was seen, and none is counted as a bug. The worst is first, and the numbers go on from above.

8. **A tester that's slow and repeats an answer gets an open ground zapped.** It answered `GROUND 1`
   with `CLOSED` after 5.5 s, and sent that line again 50 ms later. The repeat was taken as the answer
   to the second check, so `FIRE 1` was sent, though that check read `OPEN`. The run then stopped with
   the warning about live pins. Such a tester breaks the protocol, but the two checks of a turn are
   the same line, so their answers can't be told apart. Can the real tester ever repeat a line?
9. **`--resume --without` can leave the tester switched to mated pins, and not say so.** The tester's
   connection dropped at `FIRE` with the relay closed, and the other fixture had finished. Resuming
   without the stopped fixture contacted no device, as the ticket asks, and printed
   `Stopped early: none`. The relay was still closed, and that's the jig that someone is about to take
   away. It's the same after a second Ctrl-C, which README.md says lasts "until the next run starts".
   Should a run that contacts nothing say that it hasn't opened the relays?
10. **Raising a total can start zapping a sample that was meant to get no discharges.** README.md says
    to make the interval more than the total for that, and also that a total may be raised. With an
    interval of 8 and the total raised from 5 to 20, `--resume` zapped cycles 8 and 16, and exited
    with 0. That's SPEC.md's rule. Should README.md advise an interval far above any total?
11. **Changing an interval can hide a discharge.** A run with an interval of 4 was killed just after
    it zapped cycle 4. The interval was changed to 6, which the three rows still fit. `--resume`
    logged cycle 4 as `not_due`, and exited with 0 and "2 discharges". The sample had had 3.
    README.md doesn't list the interval among the allowed changes. Should it warn against that one?
12. **The stand-in doesn't print `UNSAFE` for every broken rule,** as README.md suggests. It said
    nothing of two discharges in one cycle that was due none, each after a good ground check. Should
    README.md say which rules it watches?

## 2027-01-07, the owner's decisions
The second review's bug has been fixed, and gaps 3, 8 and 9 have been dealt with as README.md now
says. So has the part of gap 6 in which a failed tester costs a discharge to fixtures that haven't
begun that cycle. The other gaps are accepted.
