#!/bin/sh
# Times the built program on a large center, and on the most calls that a plan may have.
set -eu

# Prints a 24-hour plan with this many calls a day, topics, shifts and agents for each shift.
plan() {
  awk -v calls="$1" -v topics="$2" -v shifts="$3" -v available="$4" 'BEGIN {
    printf "{\"opens\": \"00:00\", \"target\": {\"percent\": 80, \"within_seconds\": 20},"
    printf "\"topics\": ["
    for (t = 0; t < topics; t++) {
      printf "%s{\"name\": \"t%d\", \"calls\": [", (t ? "," : ""), t
      for (p = 0; p < 48; p++) printf "%s%d", (p ? "," : ""), calls / topics / 48
      printf "], \"handling_seconds\": 240, \"patience_seconds\": 90,"
      printf "\"call_back\": {\"percent\": 40, \"after_seconds\": 600}}"
    }
    printf "], \"shifts\": ["
    for (s = 0; s < shifts; s++) {
      start = int(s * 24 / shifts)
      printf "%s{\"name\": \"s%d\", \"available\": %d,", (s ? "," : ""), s, available
      printf "\"hours\": [\"%02d:00-%02d:00\"],", start, (start + 8) % 24
      printf "\"topics\": [\"t%d\", \"t%d\"]}", s % topics, (s + 1) % topics
    }
    print "]}"
  }'
}

# Runs plan.json for this many days, and checks the exit code and that the calls add up.
run() {
  started=$(date +%s)
  code=0
  "$PROGRAM" plan.json --days "$2" > report || code=$?
  [ "$code" = "$3" ]
  grep '^In ' report | tr -d , | awk '{ adds_up = $8 > 0 && $8 == $10 + $12 + $15 } END { exit !adds_up }'
  echo "$1 took $(( $(date +%s) - started )) s"
}

plan 8000 4 24 20 > plan.json
run "8,000 calls a day and 24 shifts" 4 0

plan 1000000 2 2 1 > plan.json
run "a million calls a day" 2 1

# Three agents shorten the waits on one topic but never clear its queue, so two of them are spare.
calls=$(awk 'BEGIN { for (p = 0; p < 48; p++) printf "%s10416", (p ? "," : "") }')
cat > plan.json <<END
{
  "opens": "00:00",
  "target": { "percent": 20, "within_seconds": 20 },
  "topics": [
    { "name": "a", "calls": [$calls], "handling_seconds": 0.8, "patience_seconds": 50000 },
    { "name": "b", "calls": [$calls], "handling_seconds": 1.2, "patience_seconds": 50000 }
  ],
  "shifts": [
    { "name": "a", "hours": ["00:00-00:00"], "topics": ["a"], "available": 3 },
    { "name": "b", "hours": ["00:00-00:00"], "topics": ["b"], "available": 9 }
  ]
}
END
run "a million calls a day, with spare agents" 2 0
grep -q '^Spare agents taken off' report
grep -q '^a  *00:00-00:00  *a  *1  *3$' report

# Adds two half-hourly promises and a whole-day one to the plan on standard input.
with_promises() {
  sed 's/"target"/"promises": [\
    { "name": "steady", "percent": 70, "within_seconds": 20, "each_half_hour": true },\
    { "name": "first", "percent": 80, "topic": "t0", "each_half_hour": true },\
    { "name": "answered", "percent": 90 }\
  ], &/'
}

plan 8000 4 24 20 | with_promises > plan.json
run "8,000 calls a day and 24 shifts, with promises" 4 0
grep -q 'Promises kept: 3 of 3\.$' report

plan 1000000 2 2 1 | with_promises > plan.json
run "a million calls a day, with promises" 2 1
grep -q 'Promises kept: 0 of 3\.$' report
[ "$(grep -c ' missed$' report)" = $((48 + 48 + 1)) ]

# Gives every shift of the plan on standard input this many current agents.
with_current() { sed "s/\"available\"/\"current\": $1, &/g"; }

plan 8000 4 24 20 | with_current 6 > plan.json
run "8,000 calls a day and 24 shifts, from too many agents" 4 0
grep -q '^The current roster (144 agents, 1152\.0 hours a day) passes' report
grep -q '^Spare agents taken off' report
[ "$(grep -c '^Shifts in the order' report)" = 0 ]

plan 1000000 2 2 1000 | with_current 999 | with_promises > plan.json
run "a million calls a day, from 1,998 agents" 2 1
grep -q '^The current roster (1,998 agents, 15984\.0 hours a day) fails' report

# The most current agents that a plan may have. No half hour is left with nobody on duty.
plan 96 2 3 3334 | with_current 3333 | sed 's/"current": 3333/"current": 3334/' > plan.json
run "10,000 current agents, nearly all spare" 2 0
grep -q '^The current roster (10,000 agents, 80000\.0 hours a day) passes' report
[ "$(grep -c '^[0-9][0-9]:[03]0  *0\.0 ' report)" = 0 ]
