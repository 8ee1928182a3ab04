# Notes

## Open questions
None.

## Rules that must always hold
1. No discharge reaches a fixture whose most recent ground check reads open.
2. The tester is switched to at most one fixture at a time.
3. A discharge is due at cycle c exactly when c is a positive multiple of the fixture's interval
   and no more than its total. No fixture is zapped at any other cycle, or twice in one.
4. Each fixture's entries in the wear log carry cycle numbers that rise by one with no gaps.
5. A jig never moves while the tester may be switched to it, so only mated pins are zapped.
6. The summary names every fixture that drifted past its limit and no other, and never passes off
   a stopped fixture or a withheld discharge as a clean run.
7. No discharge is sent on a ground check that's found to be over 5 seconds old.
8. A run that's refused moves no jig, and changes no byte of an existing log.
9. However often a run is stopped, killed and resumed, no fixture is zapped twice in one cycle, and
   its rows rise by one with no gaps.
10. A resumed run's summary never hides drift or a missed discharge that's in the log.
11. No byte that's already in the log ever changes, except that a resumed run removes a torn row.
12. A fixture that's left out is never contacted, switched to or zapped, and gets no row.
13. Without `--without`, no fixture is left out, and the summary has no section for that.
14. Once the tester has failed, no fixture begins a cycle while it has a discharge still to come.

## Other rules
- A log that's a folder or the plan, by any name or link, is refused before the plan is read.
- No jig moves unless every device that the run needs answers at the start. Each gets 10 s to
  connect and 10 s to answer.
- The second connection to the tester gets 2 s to open, and its `RELEASE` gets 2 s more. A tester
  that leaves it waiting delays the start by that long, and may carry it out once the run has ended.
- The log gets its header once every device has answered, and no jig moves unless that's saved.
  A run that's refused before then leaves a new log as an empty file.
- A log that already has its header is refused if its disk has no free space, or it may not grow.
- A run opens every relay before any jig moves, and refuses a jig whose relay isn't the one in the
  plan.
- A run that's refused doesn't warn that a relay may still be closed, even if it contacted nothing.
- A command that fails is never sent again, since it may have been carried out. That includes the
  `RELEASE` between two ground checks.
- A jig that fails stops only its own fixture. The cycle that it was in gets no row.
- The tester has failed from the moment that a command isn't confirmed or a second ground check is
  too old, without waiting for that turn's `RELEASE`. A connection that drops between turns is
  found only in the next turn.
- If both a signal and a failed tester keep a cycle from beginning, the summary gives the signal.
- An open ground or a discharge that the tester confirmed is in the summary, even if its cycle gets
  no row.
- Fixtures get the tester in the order that they asked for it, and wait with their pins mated.
- An open ground withholds that one discharge, which is never made up. The fixture keeps cycling.
- A limit is absolute, and a reading that equals it isn't past it.
- A fixture that drifts keeps cycling to its total. An open circuit is past any limit, and a
  negative reading is a failure of the jig.
- A row is on the disk before its fixture starts another cycle. If a row can't be saved, every
  fixture stops after the cycle that it's in. A power cut or a failing disk can tear the last row.
- A log that's moved or changed while the devices are being greeted refuses the run, with the same
  warning about lost rows.
- Once a run has saved a row, touching the log, linking to it or changing its permissions doesn't
  stop the run. The next row waits while the log is read through, as a run's first row does.
- After Ctrl-C, SIGTERM or SIGHUP, a turn at the tester that has begun is finished, and no other
  begins. The program then ends by that signal.
- If standard error stops taking text, as after Ctrl-S, the next warning pauses every fixture until
  it's read. The notice of a signal doesn't, and is dropped if it can't be printed within 1 s.
- A signal that comes while the devices are being greeted gets the same notice, and no jig moves.
- A name can't be blank or have control characters. In the log, one that a spreadsheet would run as
  a formula gets a ' in front.
- Warnings and refusals spell a name as the summary does. Only the refusal of a name to leave out
  puts quotes around it.
- When names are compared, any Unicode space at an end is left out, such as a no-break space.
- `--resume` refuses a log of no bytes as empty, and one whose header has no line ending at line 1.
- A row is as the program writes them only if its quotes, digits and LF are, so a log that a
  spreadsheet has saved is usually refused. A time has three or six decimal places.
- `--resume` has to open the log for writing, lock it and sync it, even if every fixture is
  finished or left out.
- A discharge that's due in a fixture's first cycle of a resumed run is `unknown` even after a clean
  stop, and even if the fixture was only just added to the plan or has been left out of every run.
- A torn row stays if every fixture is finished or left out. Otherwise it's removed, whoever's it
  was. Once it's removed the run isn't refused, so a disk that fails just then stops each fixture
  after one cycle, as a row that can't be saved does.
- A skipped or unknown discharge is counted once its row is saved. An open ground or a discharge
  that got no row is only in that run's summary, and its cycle is logged as `unknown` on resuming.
- A fixture whose last cycle is logged as `skipped` stopped early in that run, and is finished in
  the next.
- A run without `--resume` is a new test, even on a log that has just its header. So it can zap a
  fixture with an interval of 1 at cycle 1 again.
- A fixture that's left out is still in the summary, with all that the log has of it. It counts as
  finished only if the log has all its cycles, and is never listed as stopped early.
- The word after `--without` is always the name, even if it starts with a dash. If several names
  aren't in the plan, the refusal gives the first.
