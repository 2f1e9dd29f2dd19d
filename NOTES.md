# Notes

## Open questions about the spec
- **Does the target apply to the whole day, or to each half hour?** The spec speaks of one share of
  calls, so the verdict is on the whole day. Half hours and topics that fall short are marked, but
  don't fail the roster.
- **Should a long shift have to earn its hours?** The spec gives no costs, so the shift that raises
  the share most is added, whatever its length. Length only breaks ties.
- **Should a pass have to be clear of luck?** The search stops once the measured share meets the
  target, and warns if the range includes it. It could go on until the whole range is above the
  target, which on the example often takes one more agent at `--days 20`.
- **Should a passing roster lose the agents who only shortened waits?** They stay, since they answer
  calls that would be left waiting. Taking them off gives a smaller roster with the same share.
- **Should ranges for Wait allow for a bad day that wasn't seen?** They go by the days played, so
  they hold too seldom where waits are rare but long, and a row in which nobody waited has none.
  Assuming one day of very long waits would mend both, but make some ranges five times as wide.

## Rules that must always hold
1. Every call ends as answered, abandoned or still waiting, and is counted once.
2. An agent takes one call at a time.
3. An agent only takes calls on a topic they know, and only picks up during their shift.
4. A caller who hangs up counts against the target, however soon they hang up.
5. A roster that misses the target is labeled as failing, and the search doesn't end on one that one
   more agent would make pass.
6. Every choice is tested on the same callers, and the same plan and seed give the same report.
7. The shift that's added is the one that helps most, and no shift gets more agents than it has.

## Other rules
- A call that's still waiting at closing counts against the target, and its wait ends there.
- A call-back is a new call, counted in the half hour that it arrives. The first call stays abandoned.
- A call-back takes the same handling time, with fresh patience. One due after closing isn't made.
- A wait of exactly the target's time is prompt, and a caller whose patience ends just as an agent
  comes free is answered.
- When several agents are free, the one with the fewest topics takes the call, and then the one
  whose shift is listed first.
- Agents finish a call that runs into a break or past their shift. The break isn't made up.
- Each day starts with an empty queue, even if the lines are open around the clock.
- Hours may run past midnight, and `08:00-08:00` is 24 hours. Hours while the lines are closed count
  toward the roster's total, but a shift with no open hours is refused.
- The verdict goes by the measured share. If its printed range includes the target, even at one end,
  the report says so.
- Shifts with equal shares are ranked by less waiting, then shorter hours, then the plan's order.
- A shift that only shortens waits may be added on the way to the target. If the target isn't
  reached, the roster is cut back to the last step that set a new best share in its trial.
- A share of prompt calls is rounded down, and a range outward. A range needs calls on two days.
- A range for Wait reaches further up than down, and is left out if nobody waited.
- In the table of topics, Agents counts everyone on the roster who knows the topic.
- If nobody calls on any of the report's days, there's no verdict, and the exit code is 2.
- A run that takes over two seconds shows its steps on standard error, if that's a terminal. Their
  numbers go back if the roster is cut back and tried further on the report's days.
