#!/usr/bin/env python3
"""Runs the built program on ten years of a fleet's log: 20 vessels, 40 aboard each, 8 sailings a day.

It runs that log again with every drill's sheet entered two days late, and a copy of the first one
ten years late. Then it books the drills for a roster of 20,000 lines that carries on from there.
"""
import collections
import datetime
import json
import os
import subprocess

VESSELS = [f"Ferry {number}" for number in range(20)]
DRILLS = ["fire", "abandon ship", "flooding"]
CREW_SIZE, DAYS, ROSTER_DAYS, SAILINGS = 40, 3650, 100, 8

drill = {
    "interval_days": 30,
    "duties": ["hose"],
    "credits_sisters": True,
    "turnover": {"above": {"percent": 25}, "grace_hours": 24},
}
with open("plan", "w") as plan:
    vessels = {name: {"class": "Island", "duties": {"hose": 2}} for name in VESSELS}
    json.dump({"lookahead_hours": 48, "vessels": vessels, "drills": dict.fromkeys(DRILLS, drill)}, plan)

with open("log", "w") as log, open("roster", "w") as roster:
    for day in range(DAYS + ROSTER_DAYS):
        file = log if day < DAYS else roster
        date = datetime.date(2017, 1, 1) + datetime.timedelta(days=day)
        for vessel in VESSELS:
            def record(event, **fields):
                print(json.dumps({"at": f"{date}T08:00:00Z", "vessel": vessel, "event": event, **fields}), file=file)

            # Each day, a new hire relieves whoever has been aboard longest.
            crew = [f"{vessel} hand {number}" for number in range(day, day + CREW_SIZE)]
            if day > 0:
                record("leave", person=f"{vessel} hand {day - 1}")
            for person in crew if day == 0 else crew[-1:]:
                record("join", person=person, duties=["hose"])
            for name in DRILLS if day % 7 == 0 and day < DAYS else []:
                record("drill", drill=name, attendees=crew)
            for _ in range(SAILINGS):
                record("sail")

last_day = datetime.date(2017, 1, 1) + datetime.timedelta(days=DAYS - 1)
start = f"{last_day}T09:00:00Z"
command = [os.environ["PROGRAM"], "plan", "log", "--at", start]
result = subprocess.run(command + [VESSELS[-1]], capture_output=True, text=True)
assert (result.returncode, result.stderr) == (1, ""), result

# Only the two who were hired since the last drills are called.
called = {line.split("  ")[1] for line in result.stdout.splitlines() if line.startswith("  ")}
assert called == {f"{VESSELS[-1]} hand {DAYS + CREW_SIZE - back}" for back in (2, 3)}, result.stdout

# Late sheets go by the crew at the drill, so those two are still called, and nobody is warned of.
with open("log") as log, open("late log", "w") as late_log:
    waiting = collections.deque()
    for line in log:
        while waiting and waiting[0]["at"] in line:
            print(json.dumps(waiting.popleft()), file=late_log)
        if '"drill"' in line:
            event = json.loads(line)
            entered = datetime.date.fromisoformat(event["at"][:10]) + datetime.timedelta(days=2)
            waiting.append({**event, "at": f"{entered}T08:00:00Z", "held": event["at"]})
        else:
            late_log.write(line)

    crew = [f"{VESSELS[-1]} hand {number}" for number in range(CREW_SIZE)]
    first = {"event": "drill", "drill": DRILLS[0], "held": "2017-01-01T08:00:00Z", "attendees": crew}
    print(json.dumps({"at": start, "vessel": VESSELS[-1], **first}), file=late_log)

late = subprocess.run([command[0], "plan", "late log", VESSELS[-1], "--at", start], capture_output=True, text=True)
assert (late.returncode, late.stdout, late.stderr) == (1, result.stdout, ""), late

result = subprocess.run(command + ["--roster", "roster"], capture_output=True, text=True)
assert (result.returncode, result.stderr) == (1, ""), result.stderr

# Each day's new hire needs every drill before the first sailing, and the other sailings need none.
holds = [
    f"Hold before {vessel} sails at {last_day + datetime.timedelta(days=day + 1)}T08:00:00Z: {name}"
    for day in range(ROSTER_DAYS) for vessel in VESSELS for name in DRILLS
]
sailings = ROSTER_DAYS * len(VESSELS) * SAILINGS
summary = f"After {start}: sailings {sailings}, drills to hold {len(holds)}, stopped 0."
assert [part.split("\n")[0] for part in result.stdout.split("\n\n")] == [summary] + holds
