# Reviews

## 2027-01-07, at 7db98f0
**No bug found.** The built program was run against a separate fake lab that watched for unsafe
commands. Tried:
- Names with quotes, commas, formula signs, odd Unicode or the look of an option, through a run,
  `--without` and `--resume`. Readings and plan numbers at their edges, and in odd forms.
- Answers that were split, doubled, wrong or 6 to 65 s late, and a wait of 100 s for the tester.
- Signals during the greeting and in a turn, `nohup`, a closed terminal, Ctrl-S and a suspension of
  over a minute, and outputs that were closed or full.
- A log that was moved, removed, emptied, added to, doubled, torn, linked, in use or at a size limit.
- 30 drawn plans, each run 14 times with a kill or a signal, device faults and drawn fixtures left
  out, and then finished. No cycle was zapped twice, no rows had a gap, and no fixture that was left
  out was touched.
- 300 fixtures at once, and resuming from 4.8 million rows, which took 4 s.

Not tried: real hardware, a real power cut and a disk that's really full.

### Gaps for the owner to decide
README.md or NOTES.md allows each of these, so none is counted as a bug. Each was seen, and could
hurt a user. The worst is first.

1. **Two runs can share a tester that takes exactly two connections.** Two runs of one plan started
   together, each with its own log and `--without` the other's fixture. Both passed the check for a
   second connection. `FIRE 1` arrived while relay 2 was closed too, and its ground was open. That
   fixture's summary said that its discharge was withheld. Such a tester breaks the protocol, but
   `--without` makes a second run of the same plan more tempting. Does the real tester serve just one?
2. **A `FIRE` that's held up is still taken as good.** The tester carried it out 20 s after the
   ground check, and the run exited with 0 and no warning. Can the tester check the ground as it
   fires? If not, should a `FIRE` that's confirmed so late be reported?
3. **Resuming a log that was saved over zaps cycles again, and reports a clean test.** With 12 cycles
   and an interval of 3, the log was copied in cycle 2, and saved back in cycle 8, as a text editor
   would. The run stopped, as it should. `--resume`, which README.md advises after any stop, zapped
   cycles 3 and 6 again, and exited with 0 and "4 discharges". The sample had had 6. Should that stop
   warn against resuming?
4. **An emptied log looks like a run that never began.** After a run, `--resume PLAN LOG > LOG` was
   refused, but the shell had emptied the log. README.md says that an empty log means that no jig
   moved, and to start again. Doing so zapped cycle 2 again. Should that advice be qualified?
5. **Drift or an open ground that got no row is missing from the final summary.** A jig read `OPEN`
   in cycle 3 just as the log was moved, and that run's summary showed the drift. With the log put
   back, `--resume` repeated the cycle, got a good reading, and exited with 0 and no drift. Likewise,
   an open ground followed by a failed `WITHDRAW` is later reported only as `unknown`, and not at all
   while that fixture is left out. NOTES.md says so of the ground, but not of the drift. Is it enough
   that the earlier summary had them?
6. **One stop can cost nearly every fixture a discharge, for good.** With 24 fixtures due at the same
   cycle, one Ctrl-C in the first turn left 23 `skipped`. One dropped tester connection left 23
   `skipped` and 1 `unknown`. The summary says so, but `--resume` makes none up, though a skipped one
   is known not to have been given. Should a fixture that's waiting get its discharge on resuming?
7. **A fixture that has only ever been left out loses a discharge that's due at cycle 1.** With an
   interval of 1, `--resume` warned that it "may already have been zapped", and exited with 1, though
   its jig had never been contacted. Is that acceptable?
