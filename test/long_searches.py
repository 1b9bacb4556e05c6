#!/usr/bin/env python3
"""Runs the atlases whose searches are longest, against the clock and their known answers."""
import hashlib
import json
import os
import random
import shutil
import subprocess
import tempfile
from datetime import datetime, timedelta
from pathlib import Path

example = Path(__file__).resolve().parent.parent / "example"
folder = tempfile.TemporaryDirectory()
os.chdir(folder.name)


def start_atlas(squares):
    shutil.copytree(example, ".", dirs_exist_ok=True)
    protocol = json.loads(Path("protocol.json").read_text())
    protocol["squares"] = [f"SK{number}" for number in range(squares)]
    protocol["windows"]["day"] = {"from": "sunrise+200", "to": "sunset-120"}
    return protocol


def write(name, lines):
    Path(name).write_text("\n".join(lines) + "\n")


def four_years(minutes, seed=1, squares=100):
    """Eight targets, each spread over four years. A square has 20 outings from the first."""
    protocol = start_atlas(squares)
    years, parts = range(2027, 2031), {"early": ("04-01", "05-31"), "late": ("06-01", "07-31")}
    protocol["windows"]["night"] = {"from": "sunset+90", "to": "sunset+210"}
    protocol["seasons"] = {
        f"{part}{year}": {"first": f"{year}-{first}", "last": f"{year}-{last}"}
        for year in years for part, (first, last) in parts.items()
    }
    protocol["targets"] = [
        {"name": f"{part} {window}", "seasons": [f"{part}{year}" for year in years],
         "windows": [window], "minutes": minutes}
        for part in parts for window in protocol["windows"]
    ]
    write("protocol.json", [json.dumps(protocol)])
    days = [datetime(year, 4, 1) + timedelta(day) for year in years for day in range(122)]
    write("sun.csv", ["square,date,sunrise,sunset"] + [f",{day:%F},05:30,20:30" for day in days])

    random.seed(seed)
    rows = ["square,observer,start,end"]
    for number in range(20 * squares):
        minute = random.choice([300, 660, 1170, 1320]) + random.randrange(90)
        start = random.choice(days[:122]) + timedelta(minutes=minute)
        end = start + timedelta(minutes=random.randint(20, 120))
        rows.append(f"SK{number % squares},V{number % squares},{start:%F %R},{end:%F %R}")
    write("outings.csv", rows)


def short_free_times(seed=1, squares=100, days_apart=2):
    """Six 5-hour targets in one year, and 15 free times of 30 to 120 minutes for each square."""
    protocol = start_atlas(squares)
    protocol["days_apart"] = days_apart
    protocol["targets"] = [
        {"name": f"{season} {window}", "seasons": [season], "windows": [window], "minutes": 300}
        for season in protocol["seasons"] for window in protocol["windows"]
    ]
    write("protocol.json", [json.dumps(protocol)])

    random.seed(seed)
    rows = ["square,observer,start,end"]
    for number in range(15 * squares):
        minute = random.choice([300, 660, 1120]) + random.randrange(150)
        start = datetime(2027, 4, 1) + timedelta(days=random.randrange(61), minutes=minute)
        end = start + timedelta(minutes=random.randint(30, 120))
        rows.append(f",V{number % 25},{start:%F %R},{end:%F %R}")
    write("free.csv", rows)


def report(command, date):
    # Each takes a few seconds at most. The limit leaves room for a slow or busy machine.
    arguments = [os.environ["PROGRAM"], command, ".", "--now", f"{date} 12:00"]
    return subprocess.run(arguments, capture_output=True, text=True, timeout=40, check=True).stdout


def digest(text):
    return hashlib.sha256(text.encode()).hexdigest()[:16]


four_years(180)
lines = report("remaining", "2027-08-01").splitlines()
assert lines[2] == "SK0: 3 of 8 targets met; 6 more visits can finish it"
assert [line[8:31].rstrip() for line in lines[4:10]] == [
    "2028-04-01  early night", "2028-04-08  early dusk", "2028-04-15  early dusk",
    "2028-06-01  late night", "2028-06-08  late dusk", "2028-06-15  late dawn",
]

# The digests are of what a plain search printed, in many minutes.
four_years(120)
assert report("remaining", "2027-08-01").count("can finish it") == 100
assert digest(report("rota", "2027-08-01")) == "6d377d7889651c29"

short_free_times()
assert digest(report("rota", "2027-03-31")) == "076f4a52c134ae4f"

# The same holds for other outings and free times, and at any point in the atlas: before it begins,
# between seasons, and when it's too late for some targets.
for seed, date in enumerate(["2027-03-01", "2027-06-10", "2029-01-01", "2030-05-10"], start=2):
    four_years(random.Random(seed).randint(120, 210), seed, squares=25)
    assert report("remaining", date).count(" of 8 targets met") == 25
    assert report("rota", date).count("\nSK") == 25

for seed, days_apart in enumerate([1, 3, 7], start=2):
    short_free_times(seed, squares=30, days_apart=days_apart)
    assert report("rota", "2027-03-31").count("\nSK") == 30
