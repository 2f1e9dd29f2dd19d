# Reviews

## 2027-01-07, at fb54164

**No bug found.** There are five things for the owner to decide, below.

### What was tried
- The owner's 23 cases, which all match.
- 30,000 drawn plans with current rosters, half with promises, at 2 to 100 days. They had breaks,
  hours past midnight, no patience, endless patience and 99% call-backs. None crashed. The printed
  roster was always the current one changed by the printed steps. Run again on its own, each final
  and current roster gave the same result, no pass had a spare agent, and no failure was one agent
  short of a pass.
- A separate simulation with a real queue, on the current roster of examples/current.json. It gave
  66.0% prompt and a wait of 22.0 s over 600 days, against the program's 65.8% and 22.3 s over 5,000.
- The edges of `current`, `percent`, the times, the hours and the options. Names with line breaks,
  escapes and other scripts. Plans that were empty, cut short, doubled, in UTF-16 or had a key twice.
- A plan through a link and a pipe, the report piped back in, a full disk, a closed output and one core.
- Size: a million calls a day with 1,998 current agents took 3 s at `--days 4`. With 8,000 calls and
  24 shifts, going from 144 current agents to 75 took 53 s at the default 100 days.

### For the owner to decide
Each follows README.md or NOTES.md, but could hurt a user. All use the default options unless they
say otherwise.

1. **Taking off spare agents can leave a topic with no calls answered.** A topic counts as known by
   anyone on the roster, whatever their hours. Here the current roster passes at 96.91%. Both agents
   of the outage desk are taken off, since the day shift knows the topic, though it goes home before
   the first outage call. The report says PASSING at 80.13%. Its row for outage shows 5 agents, 0.0
   of 7.9 calls answered, and the usual "low". Should a topic keep someone who is on duty when its
   calls come?

   ```json
   {"opens": "16:00", "target": {"percent": 80, "within_seconds": 20},
    "topics": [
     {"name": "help", "calls": [30, 30, 30, 30], "handling_seconds": 240, "patience_seconds": 90},
     {"name": "outage", "calls": [0, 0, 4, 4], "handling_seconds": 240, "patience_seconds": 90}],
    "shifts": [
     {"name": "day", "hours": ["09:00-17:00"], "topics": ["help", "outage"], "available": 8, "current": 8},
     {"name": "late", "hours": ["17:00-21:00"], "topics": ["help"], "available": 8, "current": 8},
     {"name": "outage desk", "hours": ["17:00-01:00"], "topics": ["outage"], "available": 2, "current": 2}]}
   ```

2. **A roster can fail when two more of the available agents would pass.** The search only looks one
   agent ahead. This plan ends FAILING with 0, 8 and 7 agents, and "Adding more of the available
   shifts didn't lead to a pass." With `"current": 2` on s1, it ends PASSING with as many agents: 2, 6
   and 7. It's rare: 10 of the 30,000 drawn plans failed where using every agent would pass, and 1 of
   25,000 at 100 days. Should the search try further before it gives up?

   ```json
   {"opens": "08:00", "target": {"percent": 80, "within_seconds": 120},
    "topics": [
     {"name": "t0", "calls": [8.7, 10.4, 20.8, 11.1], "handling_seconds": 120, "patience_seconds": 600},
     {"name": "t1", "calls": [10.3, 7.7, 19.2, 13.2], "handling_seconds": 300, "patience_seconds": 0}],
    "shifts": [
     {"name": "s1", "hours": ["08:00-10:00"], "topics": ["t0"], "available": 8, "current": 0},
     {"name": "s2", "hours": ["08:00-08:15", "08:30-10:00"], "topics": ["t1", "t0"], "available": 8, "current": 8},
     {"name": "s3", "hours": ["08:00-08:45", "09:00-10:00"], "topics": ["t0", "t1"], "available": 8, "current": 6}],
    "promises": [{"name": "p0", "percent": 100, "within_seconds": 20, "topic": "t0", "each_half_hour": true}]}
   ```

3. **A failing report can understate what one more agent would do,** since its roster is cut back by
   the trial days but its figures are for the report's. Should the report say so?
   - This plan gets 7 agents and "Promises kept: 0 of 2", with steady at 84.54%. An eighth agent
     keeps steady. README.md warns of this, but the report doesn't.

     ```json
     {"opens": "09:00", "target": {"percent": 80, "within_seconds": 20},
      "topics": [
       {"name": "billing", "calls": [20, 35, 30, 12.5], "handling_seconds": 240, "patience_seconds": 90},
       {"name": "sales", "calls": [1, 1, 1, 1], "handling_seconds": 240, "patience_seconds": 90}],
      "shifts": [{"name": "full", "hours": ["09:00-11:00"], "topics": ["billing"], "available": 20}],
      "promises": [{"name": "sales", "percent": 50, "topic": "sales"},
       {"name": "steady", "percent": 85, "within_seconds": 20, "each_half_hour": true}]}
     ```
   - "Adding more of the available shifts didn't raise the share" is only true of the trial days. In
     the owner's own case, src/cases/further_shifts_fail.json at `--days 5 --seed 6`, one more agent
     takes the printed 73.52% to 76.47%.

4. **Ranges for Wait are labeled 95% but can hold less often.** With 5 calls a half hour for four
   hours, 20-minute calls, callers who never hang up and 7 agents, most half hours' ranges held the
   long-run wait 85 to 89% of the time at `--days 20`, over 400 seeds. At 100 days it was 92 to 96%.
   README.md gives this limit, but the report doesn't. Should it?

5. **`current` has no limit,** as NOTES.md asks. On a plan of one shift and 100 calls a day, 1,000
   current agents took 2 s, and 100,000 were stopped after 30 s. With 2^56 the program runs out of
   memory and exits with 102. `available` has to be as large, so one typing slip can't cause this.

### What README.md calls proved
Five slips were planted in a copy, one at a time, and `stet prove` passed with each. The committed
code has none of them, and README.md now calls these parts only tested.
- A day's total counts every answered call as prompt, however late.
- A roster's results come from one trial day played over and over, and not from the report's days.
- A roster's results come from playing half of its agents.
- The shifts are tried on the wrong set of days.
- A shift's cut is measured from the best roster so far, and not from the latest one.

## 2027-01-07, at 9029b94

**One bug found,** in the confidence ranges. There are three more things for the owner to decide.

### What was tried
This review looked where the one above didn't.
- A separate program with a real queue and its own search, written from NOTES.md and given the same
  callers. On 3,434 drawn plans it agreed on the verdict, the roster, every step, the current
  roster's result, the promises' rows, and each half hour's and topic's figures. Ranges weren't
  compared. The plans had up to 25 shifts or 48 half hours, and calls and patience of a millisecond,
  which make ties.
- How often the ranges for Prompt hold for the whole day and for a topic, on flat and peaked days.
- The roster for examples/promises.json from 60 seeds, each played again on 2,000 other days. Three
  then failed, and each of their reports had warned that the pass was narrow.
- The gaps that NOTES.md names: the empty queue each day, half hours without calls, and the cut-back.
- Misspelled keys, wrong types, huge and tiny times, a byte order mark with CRLF, odd file names,
  options in any order, extreme seeds, closed input, and progress on a terminal.
- Size: 500 topics took 0.4 s, and the example at `--days 10000` took 27 s. With 5,000 calls a day,
  92 agents listed as a shift each took 88 s, against 6 s as seven shifts, for the same share.

### The bug: whole-day ranges for Prompt are too narrow when calls come in a rush
Run this with `--days 20 --seed 7`:

```json
{"opens": "09:00", "target": {"percent": 99, "within_seconds": 20},
 "topics": [{"name": "tickets", "calls": [300, 0, 0, 0, 0, 0, 0, 0, 0, 0, 0, 0, 0, 0, 0, 0],
  "handling_seconds": 240, "patience_seconds": 600}],
 "shifts": [{"name": "desk", "hours": ["09:00-17:00"], "topics": ["tickets"], "available": 50, "current": 50}]}
```

**The right answer.** README.md says that the ranges "always leave room for one more half hour that
goes wholly badly". Every half hour with calls has about 300 of them, and one more with none prompt
would take these 6,082 calls to 95.0%. So the day's range should reach down that far, and the report
should say "It includes the target, so other days could go either way."

**What it did.** It gives the same calls two different ranges, and passes the roster with no warning.
That roster really misses the target: it gets 98.43% at `--days 200000`.

    PASSING: 99.78% of calls were answered within 20 s. The target is 99%.
    The 95% confidence range is 99.4-100.0%.
    ...
    09:00      50.0  304.1     303.8        0.3      0.0   99.7%  95.0-100.0%  0.2 s  0.0-0.7 s
    All day          304.1     303.8        0.3      0.0   99.7%  99.4-100.0%  0.2 s  0.0-0.7 s

- The topic's row has the narrow range too. So does a whole-day promise of 99% in 20 s, which then
  isn't marked "narrow".
- Half hours without calls change the range. With `"calls": [300, 0]` the same callers get
  97.3-100.0%, and the warning. It doesn't take zeros, though: with 5 in place of each, it's
  99.5-100.0% and no warning, where the long-run share is 98.74%.
- It matters on few days. Over 1,000 seeds, the day's range held the long-run share 67% of the time at
  5 days, 80% at 10, 88% at 20 and 95% at the default 100. The range for 09:00 held it about 98% of
  the time at each. At 20 days, 29 of the seeds passed this roster with no warning.

### For the owner to decide
Each follows README.md or NOTES.md, but could hurt a user. The five above are still open.

6. **A promise can be "kept" in a half hour when nobody is on duty for it,** if no call happened to
   come. Here an alarm call is expected after 10:30 on one day in 100, and could never be answered.
   The report says PASSING and "Promises kept: 1 of 1", and the promise's row is for 09:30. With
   `--seed 3` it fails, with 10:30 at 0.00%. It passed on 85 of 200 seeds. Should the report name a
   promised half hour that expects calls but had none?

   ```json
   {"opens": "09:00", "target": {"percent": 80, "within_seconds": 20},
    "topics": [
     {"name": "help", "calls": [20, 20, 20, 20], "handling_seconds": 240, "patience_seconds": 90},
     {"name": "alarm", "calls": [0.1, 0.1, 0.1, 0.01], "handling_seconds": 240, "patience_seconds": 90}],
    "shifts": [
     {"name": "desk", "hours": ["09:00-11:00"], "topics": ["help"], "available": 8},
     {"name": "alarm", "hours": ["09:00-10:30"], "topics": ["alarm"], "available": 3}],
    "promises": [{"name": "alarms", "percent": 90, "topic": "alarm", "each_half_hour": true}]}
   ```

7. **A center that never closes gets a better result if `opens` is in its busy hours,** since each day
   starts with an empty queue and every agent free. Take 60 calls a half hour from 09:00 to 17:00 and
   10 otherwise, 1,200 s of handling, 3,600 s of patience and a target of 80% in 20 s. Give it 10
   current agents on 00:00-24:00 and 34 on 09:00-17:00, with no more available. At `--days 2000` it
   gets 76.19% (75.7-76.7%) when written from 00:00, and 78.61% (78.2-79.0%) when written from 13:00.
   Only NOTES.md gives the rule. Should README.md say to start such a plan at its quietest time?

8. **A failing roster can have many agents who add almost nothing.** In examples/weekday.json, make
   every `available` 999, and add a topic that no shift knows, with 15 calls each half hour, 240 s of
   handling and 90 s of patience. The report gives 54 agents for 76.98%, where 30 had reached 76.1%.
   Its last 15 steps all read 76.9%. The reason that it gives is "Adding more of the available shifts
   didn't raise the share", and only the last table shows the topic with no agents. Should the
   cut-back ignore tiny gains, or the report name such a topic at the top?
