"""What the timing scripts share: a folder of the organizer's files, drawn rows, and the command."""
import json
import os
import random
import shutil
import subprocess
import tempfile
from datetime import datetime, timedelta
from pathlib import Path

EXAMPLE = Path(__file__).resolve().parent.parent / "example"

HEADERS = {
    "sun.csv": "square,date,sunrise,sunset",
    "weather.csv": "square,start,end",
    "outings.csv": "square,observer,start,end",
    "free.csv": "square,observer,start,end",
}


class Atlas:
    """A temporary folder, which starts as a copy of the example."""

    def __init__(self):
        self.temporary = tempfile.TemporaryDirectory()
        self.folder = Path(self.temporary.name)
        shutil.copytree(EXAMPLE, self.folder, dirs_exist_ok=True)

    def write_protocol(self, protocol):
        (self.folder / "protocol.json").write_text(json.dumps(protocol))

    def write_rows(self, name, rows):
        (self.folder / name).write_text("\n".join([HEADERS[name], *rows]) + "\n")

    def write_steady_sun(self, days):
        self.write_rows("sun.csv", [f",{day:%F},05:30,20:30" for day in days])

    def report(self, command, date, *options, seconds):
        """Returns what the command prints as of noon. It must succeed within the time given."""
        arguments = [os.environ["PROGRAM"], command, self.folder, "--now", f"{date} 12:00"]
        return subprocess.check_output([*arguments, *options], text=True, timeout=seconds)


def example_protocol(squares):
    protocol = json.loads((EXAMPLE / "protocol.json").read_text())
    protocol["squares"] = [f"SK{number}" for number in range(squares)]
    return protocol


def days_from_april(count, year=2027):
    return [datetime(year, 4, 1) + timedelta(day) for day in range(count)]


def draw_span(days, starts, spread, lengths):
    """Returns a row's start and end, less than `spread` minutes after one of a day's `starts`."""
    minute = random.choice(starts) + random.randrange(spread)
    start = random.choice(days) + timedelta(minutes=minute)
    end = start + timedelta(minutes=random.choice(lengths))
    return f"{start:%F %R},{end:%F %R}"
