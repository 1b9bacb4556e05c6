#!/usr/bin/env python3
"""Runs each report on a county's atlas: 1,000 squares and 20,000 outings, in mid-season."""
import random

from atlases import Atlas, days_from_april, draw_span

random.seed(1)
atlas = Atlas()
squares = [f"S{number}" for number in range(1000)]
days = days_from_april(122)


def past_span():
    return draw_span(days[:50], [300, 1150], 150, range(10, 150))


def report(command):
    return atlas.report(command, "2027-05-21", seconds=60)


atlas.write_protocol({
    "time_zone": "Europe/London",
    "squares": squares,
    "days_apart": 7,
    "seasons": {
        "early": {"first": "2027-04-01", "last": "2027-05-31"},
        "late": {"first": "2027-06-01", "last": "2027-07-31"},
    },
    "windows": {
        "dawn": {"from": "sunrise-30", "to": "sunrise+180"},
        "dusk": {"from": "sunset-60", "to": "sunset+60"},
    },
    "targets": [
        {"name": f"{season} {'/'.join(windows)}", "seasons": [season], "windows": windows,
         "minutes": minutes}
        for season in ["early", "late"]
        for windows, minutes in [(["dawn"], 120), (["dusk"], 60), (["dawn", "dusk"], 300)]
    ],
})
atlas.write_steady_sun(days)
atlas.write_rows("weather.csv", [f",{past_span()}" for _ in range(30)])
atlas.write_rows("outings.csv", [
    f"{square},Ann,{past_span()}" for square in squares for _ in range(20)
])

assert report("outings").count("\n") == 1 + 20_000
assert report("visits").count(" of 6 targets met") == 1000

# The late season hasn't begun, so every square can still be visited on its last day.
sections = report("remaining").split("\n\n")
assert sections[0] == "Finished: none" and len(sections) == 1 + 1000
assert all("2027-07-31" in section for section in sections[1:])
