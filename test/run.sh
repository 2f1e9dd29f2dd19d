#!/bin/sh
# Runs the built program on the example plans, as README.md shows them.
set -eu

plan="$(dirname "$0")/../examples/weekday.json"
cp "$plan" plan.json

"$PROGRAM" plan.json > report
grep -q '^PASSING: 81\.27% ' report
[ "$(grep -c '^[0-9][0-9]:[03]0 ' report)" = 20 ]

# The report is the same on one core as on many.
if command -v taskset > /dev/null && taskset -c 0 true 2> /dev/null; then
  taskset -c 0 "$PROGRAM" - < plan.json | cmp - report
fi

# The example with promises.
cp "$(dirname "$0")/../examples/promises.json" promises.json
"$PROGRAM" promises.json > report
grep -q '^PASSING: 82.70% .* Promises kept: 2 of 2\.$' report

# And the one with a current roster.
cp "$(dirname "$0")/../examples/current.json" current.json
"$PROGRAM" current.json > report
grep -q '^The current roster (14 agents, 105\.0 hours a day) fails at 65\.81%\.$' report

# A target that these shifts can't reach.
sed 's/"percent": 80/"percent": 99/' plan.json > strict.json
code=0
"$PROGRAM" strict.json --days 20 > report || code=$?
[ "$code" = 1 ]
grep -q '^FAILING' report

# A report that can't be written isn't taken for a pass.
if [ -c /dev/full ]; then
  code=0
  "$PROGRAM" plan.json --days 20 > /dev/full 2> errors || code=$?
  [ "$code" = 3 ]
fi
