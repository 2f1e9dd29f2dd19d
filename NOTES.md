# Notes

## Open questions about the spec
- **Does the target apply to the whole day, or to each half hour?** The spec speaks of one share of
  calls, so the verdict is on the whole day. Half hours and topics that fall short are marked, but
  don't fail the roster.
- **Should a long shift have to earn its hours?** The spec gives no costs, so the shift that raises
  the share most is added, whatever its length. Length only breaks ties.

## Rules that must always hold
1. Every call ends as answered, abandoned or still waiting, and is counted once.
2. An agent takes one call at a time.
3. An agent only takes calls on a topic they know, and only picks up during their shift.
4. A caller who hangs up counts against the target, however soon they hang up.
5. A roster that misses the target is labeled as failing.
6. Every choice is tested on the same callers, and the same plan and seed give the same report.
7. The shift that's added is the one that helps most, and no shift gets more agents than it has.
