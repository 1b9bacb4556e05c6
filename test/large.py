#!/usr/bin/env python3
"""Runs each report on a county's atlas: 1,000 squares and 20,000 outings, in mid-season."""
import json
import os
import random
import subprocess
import tempfile
from datetime import datetime, timedelta

folder = tempfile.TemporaryDirectory()
os.chdir(folder.name)

random.seed(1)
squares = [f"S{number}" for number in range(1000)]
days = [datetime(2027, 4, 1) + timedelta(day) for day in range(122)]


def past_span():
    minute = random.choice([300, 1150]) + random.randrange(150)
    start = random.choice(days[:50]) + timedelta(minutes=minute)
    end = start + timedelta(minutes=random.randrange(10, 150))
    return f"{start:%Y-%m-%d %H:%M},{end:%Y-%m-%d %H:%M}"


def write(name, lines):
    with open(name, "w") as file:
        file.write("\n".join(lines) + "\n")


def report(command):
    arguments = [os.environ["PROGRAM"], command, ".", "--now", "2027-05-21 12:00"]
    return subprocess.check_output(arguments, text=True, timeout=60)


write("protocol.json", [json.dumps({
    "time_zone": "Europe/London",
    "squares": squares,
    "days_apart": 7,
    "seasons": {
        "early": {"first": "2027-04-01", "last": "2027-05-31"},
        "late": {"first": "2027-06-01", "last": "2027-07-31"},
    },
    "windows": {
        "dawn": {"from": "sunrise-30", "to": "sunrise+180"},
        "dusk": {"from": "sunset-60", "to": "sunset+60"},
    },
    "targets": [
        {"name": f"{season} {'/'.join(windows)}", "seasons": [season], "windows": windows,
         "minutes": minutes}
        for season in ["early", "late"]
        for windows, minutes in [(["dawn"], 120), (["dusk"], 60), (["dawn", "dusk"], 300)]
    ],
})])
write("sun.csv", ["square,date,sunrise,sunset"] + [f",{day.date()},05:30,20:30" for day in days])
write("weather.csv", ["square,start,end"] + [f",{past_span()}" for _ in range(30)])
write("outings.csv", ["square,observer,start,end"]
      + [f"{square},Ann,{past_span()}" for square in squares for _ in range(20)])

assert report("outings").count("\n") == 1 + 20_000
assert report("visits").count(" of 6 targets met") == 1000

# The late season hasn't begun, so every square can still be visited on its last day.
sections = report("remaining").split("\n\n")
assert sections[0] == "Finished: none" and len(sections) == 1 + 1000
assert all("2027-07-31" in section for section in sections[1:])
