#!/usr/bin/env python3
"""Runs the built program on ten years of a fleet's log: 20 vessels, 40 aboard each, 8 sailings a day."""
import datetime
import json
import os
import subprocess

VESSELS = [f"Ferry {number}" for number in range(20)]
DRILLS = ["fire", "abandon ship", "flooding"]
CREW_SIZE, DAYS, SAILINGS = 40, 3650, 8

drill = {
    "interval_days": 30,
    "duties": ["hose"],
    "credits_sisters": True,
    "turnover": {"above": {"percent": 25}, "grace_hours": 24},
}
with open("plan", "w") as plan:
    vessels = {name: {"class": "Island", "duties": {"hose": 2}} for name in VESSELS}
    json.dump({"lookahead_hours": 48, "vessels": vessels, "drills": dict.fromkeys(DRILLS, drill)}, plan)

with open("log", "w") as log:
    for day in range(DAYS):
        date = datetime.date(2017, 1, 1) + datetime.timedelta(days=day)
        for vessel in VESSELS:
            def record(event, **fields):
                print(json.dumps({"at": f"{date}T08:00:00Z", "vessel": vessel, "event": event, **fields}), file=log)

            # Each day, a new hire relieves whoever has been aboard longest.
            crew = [f"{vessel} hand {number}" for number in range(day, day + CREW_SIZE)]
            if day > 0:
                record("leave", person=f"{vessel} hand {day - 1}")
            for person in crew if day == 0 else crew[-1:]:
                record("join", person=person, duties=["hose"])
            for name in DRILLS if day % 7 == 0 else []:
                record("drill", drill=name, attendees=crew)
            for _ in range(SAILINGS):
                record("sail")

command = [os.environ["PROGRAM"], "plan", "log", VESSELS[-1], "--at", f"{date}T09:00:00Z"]
result = subprocess.run(command, capture_output=True, text=True)
assert (result.returncode, result.stderr) == (1, ""), result

# Only the two who were hired since the last drills are called.
called = {line.split("  ")[1] for line in result.stdout.splitlines() if line.startswith("  ")}
assert called == set(crew[-2:]), result.stdout
