# Notes

## Open questions about the spec
None.

## Rules that must always hold
1. Every call ends as answered, abandoned or still waiting, and is counted once.
2. An agent takes one call at a time.
3. An agent only takes calls on a topic they know, and only picks up during their shift.
4. A call that's abandoned, however soon, or is still waiting counts against the target, and against
   every promise that covers it.
5. A roster that misses the target or any promise is labeled as failing and exits with 1, and the
   search doesn't end on one that one more agent would make pass.
6. Every choice is tested on the same callers, and the same plan and seed give the same report.
7. The shift that's added is the one that helps most, and no shift gets more agents than it has.
8. A passing roster has no spare agent.
9. Taking agents off never turns a pass into a failure, and never leaves a topic that expects calls
   with nobody who knows it. Nor does it leave a topic with nobody on duty at a moment when it
   expects calls and had someone.
10. The printed roster is the current one, changed by just the steps that the report lists, and the
    verdict is that roster's own.
11. The report names every promise and half hour that was missed, and every promised half hour that
    expects calls but had none.
12. The line about the current roster gives that roster's own result, on the same callers as the
    verdict.
13. A range for a share always leaves room for one more of its busiest half hours going wholly badly,
    or wholly well.

## Other rules
- The target is for the whole day. Half hours and topics that fall short are marked, but only fail
  the roster if they miss a promise.
- The wait of a call that's still waiting at closing ends there.
- A call-back is a new call, counted in the half hour that it arrives. The first call stays abandoned.
- A call-back takes the same handling time, with fresh patience. One due after closing isn't made.
- A wait of exactly the target's time is prompt, and a caller whose patience ends just as an agent
  comes free is answered.
- When several agents are free, the one with the fewest topics takes the call, and then the one
  whose shift is listed first.
- Agents finish a call that runs into a break or past their shift. The break isn't made up.
- Each day starts with an empty queue, even if the lines are open around the clock.
- Hours may run past midnight, and `08:00-08:00` is 24 hours. Hours while the lines are closed count
  toward the roster's total, but a shift with no open hours is refused.
- The verdict goes by the measured share, so a narrow pass stands. If its printed range includes the
  target, even at one end, the report says so, unless a promise is missed.
- Without promises, the shift with the best share is added, and length only breaks ties. Those with
  equal shares are ranked by less waiting, then shorter hours, then the plan's order.
- A shift that only shortens waits may be added on the way to a pass. If there's no pass, a roster
  without promises is cut back to the last step that set a new best share in its trial.
- With or without promises, a failing report says "Adding more of the available shifts didn't lead
  to a pass." If every available agent is on its roster, it says "There are no more agents to add."
- Spare agents are taken off a passing roster one at a time, and a failing one is left as it is. An
  agent is spare if all of these hold without them, and that's judged afresh after each one goes:
  - The roster still passes on the report's days.
  - On the trial days, its share either meets the target or is no lower than it was with them. If
    nobody called on those days, it's no lower. With promises, the test is instead that the shortfall
    on those days is no greater.
  - Each of their topics that expects calls, in any half hour, is still known by someone on the
    roster, whatever that agent's hours.
  - At every moment of their hours, each of their topics that expects calls in that half hour has
    someone else on duty who knows it. An agent on a break isn't on duty, but one on a call is.
    Only the plan's `calls` are expected, so call-backs aren't.
- The spare agent with the longest hours goes first, counting any while the lines are closed. Ties go
  to the one whose going leaves the better share on the trial days, then less waiting on those days,
  and then to the shift that's listed last.
- The table of shifts that were added includes those taken off later. "Spare agents taken off"
  carries on its step numbers, with the report days' figures once each agent has gone. It's left out
  if nobody was taken off. The rest of the report describes the final roster.
- A share of prompt calls is rounded down, and a range outward. A range needs calls on two days.
- For the day, a topic or a whole-day promise, the busiest half hour has the row's mean calls on the
  days that had any, times the largest fraction of its expected calls that's in one half hour. A
  row's expected calls are its topic's `calls`, or else those of all topics added together.
- A range for Wait reaches further up than down, and is left out if nobody waited. It goes by the
  days played, and doesn't allow for a bad day that wasn't seen. README.md gives that limit.
- In the table of topics, Agents counts everyone on the roster who knows the topic.
- If nobody calls on any of the report's days, there's no verdict, and the exit code is 2.
- A run that takes over two seconds shows its steps on standard error, if that's a terminal. That
  includes agents taken off. Their numbers go back if the roster is cut back and tried further on the
  report's days.

With promises:
- A promise is kept if at least its percent of the calls that it covers count, on the report's days,
  without rounding. A promise or half hour without calls is kept. A wait of exactly its time counts.
- Promises' names are compared exactly, as topics' and shifts' are. Two promises may cover the same
  calls, and each then adds to the shortfall.
- The shortfall is the exact sum of what the target and each promise, or each of its half hours,
  lack: their percent of their calls less those that count, and never less than zero.
- A shift helps if it cuts the shortfall or the waiting. On the trial days, the one with the biggest
  cut per hour is added, compared exactly. Its hours include any while the lines are closed, but not
  its breaks. On the report's days, the biggest cut wins. On both, ties go to less waiting, then
  shorter hours, then the plan's order.
- A shift that cuts the waiting but adds to the shortfall still helps, and its cut is below zero.
- If there's no pass, the roster is cut back to the earliest one with the least shortfall on the
  trial days.
- Spare agents go in the same order as without promises, so ties go by the share of prompt calls and
  not by the shortfall.
- In "Promises kept", a half-hourly promise counts once, and only if no half hour was missed.
- In the table of promises, a half-hourly one has a row for each half hour missed, in order from
  opening. If none was, it shows its lowest half hour with calls, by exact shares, and the earliest on
  a tie.
- Each of its half hours that expects calls, but had none on the report's days, has a row of dashes
  marked "untested". Those join its other rows, in order from opening. A whole-day promise that
  expects calls but had none is "untested" too. Expected calls are the same as for a range.
- A promise with no other row shows "All day" and dashes, with no mark.
- A kept row is "narrow" if its printed range includes the percent promised, even at one end. A row
  with calls on only one day has no range, so it's never "narrow".

With a current roster, which a plan has if any shift's `current` is above 0:
- A shift's `available` includes its current agents, so a `current` above it is bad input.
- More than 10,000 current agents in all is bad input. The message gives the limit, and names the
  `current` that takes the plan over it. A number too long for 64 bits is just "out of range".
- The search starts from the current roster, and adds nothing if that passes on the report's days.
- A failing roster is cut back no further than the current one, so it keeps every current agent.
- Current agents can be spare, by the same test and in the same order as those who were added.
- Current agents aren't steps. The first shift added is step 1. If none was, that table is left out,
  and the first agent taken off is step 1.
- The line about the current roster follows the count of calls. It says "passes" only if that roster
  meets the target and keeps every promise, and with promises it ends with how many it kept.
- The roster's table has a row for every shift with current agents, even if they were all taken off.
  Its heading counts only the final roster.
