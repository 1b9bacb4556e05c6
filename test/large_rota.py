#!/usr/bin/env python3
"""Draws up a rota for the example's protocol, with 800 squares, 200 volunteers and 5,000 rows."""
import json
import os
import random
import shutil
import subprocess
import tempfile
from datetime import datetime, timedelta
from pathlib import Path

folder = tempfile.TemporaryDirectory()
shutil.copytree(Path(__file__).resolve().parent.parent / "example", folder.name, dirs_exist_ok=True)
os.chdir(folder.name)

random.seed(1)
protocol = json.loads(Path("protocol.json").read_text())
protocol["squares"] = [f"SK{number}" for number in range(800)]
Path("protocol.json").write_text(json.dumps(protocol))


def free_row(number, lengths):
    minute = random.choice([280, 380, 1140]) + random.randrange(150)
    start = datetime(2027, 4, 1) + timedelta(days=random.randrange(61), minutes=minute)
    end = start + timedelta(minutes=random.choice(lengths))
    return f",V{number % 200},{start:%Y-%m-%d %H:%M},{end:%Y-%m-%d %H:%M}\n"


def rota(*options):
    arguments = [os.environ["PROGRAM"], "rota", ".", "--now", "2027-03-31 12:00", *options]
    return subprocess.check_output(arguments, text=True, timeout=10).split("\n\n")


# The most work is before the season, with every row for any square. Short rows make a square need
# many trips, and long ones give it many to choose from.
for lengths in [range(20, 60), range(60, 300), range(1440, 60 * 1440)]:
    rows = [free_row(number, lengths) for number in range(5000)]
    Path("free.csv").write_text("square,observer,start,end\n" + "".join(rows))
    trips, standings = rota()
    assert len(trips.splitlines()) > 2000
    assert len(standings.splitlines()) == 1 + 800

    gone = [f"V{number}" for number in range(0, 200, 2)]
    left, standings = rota(*[f"--without={name}" for name in gone])
    assert 1 < len(left.splitlines()) < len(trips.splitlines())
    assert set(gone).isdisjoint(left.split())
    assert len(standings.splitlines()) == 1 + 800
