# Notes

## Open questions
None.

## Rules that must always hold
1. No discharge reaches a fixture whose most recent ground check reads open, and none is sent on a
   check that's found to be over 5 seconds old.
2. The tester is switched to at most one fixture at a time.
3. A jig never moves while the tester may be switched to it, so only mated pins are zapped.
4. A discharge is due at cycle c exactly when c is a positive multiple of the fixture's interval
   and no more than its total. No fixture is zapped at any other cycle, or twice in one, however
   often a run is stopped, killed and resumed.
5. Once the tester has failed, no fixture begins a cycle while it has a discharge still to come.
6. Each fixture's rows in the wear log carry cycle numbers that rise by one with no gaps, however
   often a run is stopped, killed and resumed.
7. No byte that's already in the log ever changes, except that a resumed run that isn't refused
   removes a torn row.
8. A run that's refused moves no jig.
9. A fixture that's left out is never contacted, switched to or zapped, and gets no row.
10. The summary names every fixture that drifted past its limit and no other, and never passes off
    a stopped fixture or a missed discharge as a clean run. A resumed run's covers the whole log.

## Other rules
### Names
- A name can't be blank or have control characters. In the log, one that a spreadsheet would run as
  a formula gets a ' in front.
- When the plan's names are compared, any Unicode space at an end is ignored, such as a no-break
  space.
- Warnings and refusals spell a name as the summary does. Only the refusal of a name to leave out
  puts quotes around it.
- The word after `--without` is always the name, even if it starts with a dash. If several names
  aren't in the plan, the refusal gives the first.

### Starting a run
- A log that's a folder or the plan, by any name or link, is refused before the plan is read.
- Each device that the run needs gets 10 s to connect and 10 s to answer its first command.
- The second connection to the tester gets 2 s to open, before its `RELEASE` is sent. A tester that
  leaves it waiting delays the start, and may carry out that `RELEASE` once the run has ended.
- The log gets its header once every device has answered. A run that's refused before then leaves a
  new log as an empty file.
- A log that already has its header is refused if its disk has no free space, or it may not grow.
- A log that's moved or changed while the devices are being greeted refuses the run, with the
  warning about lost rows.
- A run that's refused doesn't warn that a relay may still be closed, even if it contacted nothing.

### Cycles and failures
- Fixtures get the tester in the order that they asked for it, and wait with their pins mated.
- An open circuit is past any limit, and a negative reading is a failure of the jig.
- A command that fails is never sent again, since it may have been carried out. That includes the
  `RELEASE` between two ground checks.
- A connection to the tester that drops between turns is found only in the next turn.
- If a row can't be saved, every fixture stops after the cycle that it's in.
- Once a run has saved a row, touching the log, linking to it or changing its permissions doesn't
  stop the run. The next row waits while the log is read through, as a run's first row does.

### Signals
- After a signal, a turn at the tester that has begun is finished, and no other begins.
- A signal that comes while the devices are being greeted gets the notice too, and no jig moves.
- If standard error stops taking text, as after Ctrl-S, the next warning pauses every fixture until
  it's read. The notice of a signal doesn't, and is dropped if it can't be printed within 1 s.

### Resuming
- A log whose header has no line ending is refused at line 1.
- A row is accepted only if its quotes, digits and LF are as the program writes them. A time has
  three or six decimal places.
- The log has to be opened for writing, locked and synced, even if every fixture is finished or left
  out.
- A torn row is removed whichever fixture's it was. Once it's removed the run isn't refused, so a
  disk that fails just then stops each fixture after one cycle.

### The summary
- A discharge that the tester confirmed is counted even if its cycle gets no row. One that's skipped
  or unknown is counted only once its row is saved.
- If both a signal and a failed tester keep a cycle from beginning, the summary gives the signal.
- A fixture whose last cycle is logged as `skipped` stopped early in that run, and is finished in
  the next.
- A fixture that's left out counts as finished only if the log has all its cycles, and is never
  listed as stopped early.
