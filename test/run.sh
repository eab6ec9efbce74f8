#!/bin/sh
# Runs the built program, $PROGRAM, on the real clock. It starts in an empty folder.
set -eu

echo '{"lookahead_hours": 48, "vessels": {"Skua": {}}, "drills": {"fire": {"interval_days": 30}}}' > plan
echo '{"at": "2020-01-01T00:00:00Z", "vessel": "Skua", "event": "join", "person": "Ann"}' > log
drill='"vessel": "Skua", "event": "drill", "drill": "fire", "attendees": ["Ann"]'
echo "{\"at\": \"2020-01-01T00:00:00Z\", $drill}" >> log

# With no --at, the departure is now, and that drill lapsed long ago.
code=0
"$PROGRAM" plan log Skua > out || code=$?
test "$code" = 1
grep -qF 'Ann  now  training lapsed at 2020-01-31T00:00:00Z' out

echo "{\"at\": \"$(date -u +%Y-%m-%dT00:00:00Z)\", $drill}" >> log
"$PROGRAM" plan - Skua < log > out
grep -q '^Skua may sail at' out
