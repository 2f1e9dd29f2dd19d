# Notes

## Rules that must always hold
1. Every call ends as answered, abandoned or still waiting, and is counted once.
2. An agent takes one call at a time, only on a topic they know, and only picks up during their shift.
3. A call that's abandoned, however soon, or is still waiting counts against the target, and against
   every promise that covers it.
4. A roster that misses the target or any promise is labeled as failing and exits with 1, and the
   search doesn't end on one that one more agent would make pass.
5. Every choice is tested on the same callers, and the same plan and seed give the same report.
6. The shift that's added is the one that helps most, and no shift gets more agents than it has.
7. A passing roster has no spare agent.
8. Taking agents off never turns a pass into a failure, and never leaves a topic that expects calls
   with nobody who knows it. Nor does it leave a topic with nobody on duty at a moment when it
   expects calls and had someone.
9. The printed roster is the current one, changed by just the steps that the report lists. The verdict
   and the line about the current roster each give that roster's own result, on the same callers.
10. The report names every promise and half hour that was missed, and every promised half hour that
    expects calls but had none.
11. A range for a share always leaves room for one more of its busiest half hours going wholly badly,
    or wholly well.

## Other rules
These are the ones that neither SPEC.md nor README.md gives.

### The plan
- Hours may run past midnight, and `08:00-08:00` is 24 hours. A shift is refused if its hours overlap,
  or if none are while the lines are open.
- A shift's length includes its hours while the lines are closed, but not its breaks. That goes for
  the roster's total, the cut per hour and every ranking by hours.
- Names are compared exactly.
- The message for too many current agents gives the limit, and names the `current` that takes the plan
  over it. A number too long for 64 bits is just "out of range".
- Expected calls are a topic's `calls`, or for the day or a promise with no topic, those of all topics
  added together. Call-backs are never expected.

### Calls
- A wait of exactly the target's or a promise's time counts, and a caller whose patience ends just as
  an agent comes free is answered.
- The wait of a call that's still waiting at closing ends there.
- A call-back is a new call, counted in the half hour that it arrives, and the first call stays
  abandoned. It takes the same handling time, with fresh patience. One due after closing isn't made.
- When several agents are free, the one with the fewest topics takes the call, and then the one
  whose shift is listed first.
- Agents finish a call that runs into a break or past their shift. The break isn't made up.

### Adding shifts
- A shift helps if it cuts the waiting, or if it raises the share, or with promises cuts the
  shortfall. So one that only shortens waits may be added on the way to a pass, even with a cut that's
  below zero.
- Cuts are compared exactly. Equal shares or cuts go to less waiting, then shorter hours, then the
  plan's order.
- The shortfall is an exact sum, in which nothing lacks less than zero. Two promises may cover the
  same calls, and each then adds to it.

### Spare agents
- Who is spare is judged afresh after each one goes.
- If nobody called on the trial days, the share there is no lower.
- A topic is known by an agent whatever their hours. An agent on a break isn't on duty, but one on a
  call is.
- Among equal hours, the first to go is the one who leaves the better share on the trial days, even
  with promises. Then it's less waiting on those days, and then the shift that's listed last.

### The report
- If nobody calls on any of the report's days, there's no verdict, and the exit code is 2.
- The verdict goes by the measured share, so a narrow pass stands. If its printed range includes the
  target, the report says so, unless a promise is missed.
- A failing report says "Adding more of the available shifts didn't lead to a pass." If every
  available agent is on its roster, it says "There are no more agents to add."
- The Current column and the current roster's line are only there if some shift's `current` is above
  0. The line says "passes" only if that roster meets the target and keeps every promise.
- Steps are numbered from 1, first those added and then those taken off, each with the report days'
  figures after it. Current agents aren't steps, and an agent who was added and later taken off is in
  both tables. A table with no steps is left out.
- In the table of topics, Agents counts everyone on the roster who knows the topic.
- In "Promises kept", a half-hourly promise counts once, and only if no half hour was missed.
- A promise's rows are in order from opening. Its lowest half hour is one with calls, by exact shares,
  and the earliest on a tie. An "untested" row has dashes for figures, and a promise with no other row
  shows "All day" and dashes, with no mark.
- A run that takes over two seconds shows its steps on standard error, if that's a terminal. That
  includes agents taken off. Their numbers go back if the roster is cut back and tried further on the
  report's days.

### Ranges
- A share of prompt calls is rounded down, and a range outward. It's the printed range that includes
  the target or a promise's percent, even at one end.
- A range needs calls on two days, so a row with calls on only one is never "narrow".
- For the day, a topic or a whole-day promise, the busiest half hour has the row's mean calls on the
  days that had any, times the largest fraction of its expected calls that's in one half hour.
- A range for Wait reaches further up than down, and is left out if nobody waited.
