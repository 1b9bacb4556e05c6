#!/usr/bin/env python3
"""Runs the atlases whose searches are longest, against the clock and their known answers."""
import hashlib
import random

from atlases import Atlas, days_from_april, draw_span, example_protocol

DAY = {"from": "sunrise+200", "to": "sunset-120"}
NIGHT = {"from": "sunset+90", "to": "sunset+210"}


def four_years(minutes, seed=1, squares=100):
    """Eight targets, each spread over four years. A square has 20 outings from the first."""
    atlas, protocol = Atlas(), example_protocol(squares)
    years, parts = range(2027, 2031), {"early": ("04-01", "05-31"), "late": ("06-01", "07-31")}
    protocol["windows"].update(day=DAY, night=NIGHT)
    protocol["seasons"] = {
        f"{part}{year}": {"first": f"{year}-{first}", "last": f"{year}-{last}"}
        for year in years for part, (first, last) in parts.items()
    }
    protocol["targets"] = [
        {"name": f"{part} {window}", "seasons": [f"{part}{year}" for year in years],
         "windows": [window], "minutes": minutes}
        for part in parts for window in protocol["windows"]
    ]
    atlas.write_protocol(protocol)
    days = [day for year in years for day in days_from_april(122, year)]
    atlas.write_steady_sun(days)

    random.seed(seed)
    atlas.write_rows("outings.csv", [
        f"SK{number},V{number},{draw_span(days[:122], [300, 660, 1170, 1320], 90, range(20, 121))}"
        for _ in range(20) for number in range(squares)
    ])
    return atlas


def short_free_times(seed=1, squares=100, days_apart=2):
    """Six 5-hour targets in one year, and 15 free times of 30 to 120 minutes for each square."""
    atlas, protocol = Atlas(), example_protocol(squares)
    protocol["windows"].update(day=DAY)
    protocol["days_apart"] = days_apart
    protocol["targets"] = [
        {"name": f"{season} {window}", "seasons": [season], "windows": [window], "minutes": 300}
        for season in protocol["seasons"] for window in protocol["windows"]
    ]
    atlas.write_protocol(protocol)

    random.seed(seed)
    days = days_from_april(61)
    atlas.write_rows("free.csv", [
        f",V{number % 25},{draw_span(days, [300, 660, 1120], 150, range(30, 121))}"
        for number in range(15 * squares)
    ])
    return atlas


def report(atlas, command, date):
    # Each takes a few seconds at most. The limit leaves room for a slow or busy machine.
    return atlas.report(command, date, seconds=40)


def digest(text):
    return hashlib.sha256(text.encode()).hexdigest()[:16]


lines = report(four_years(180), "remaining", "2027-08-01").splitlines()
assert lines[2] == "SK0: 3 of 8 targets met; 6 more visits can finish it"
assert [line[8:31].rstrip() for line in lines[4:10]] == [
    "2028-04-01  early night", "2028-04-08  early dusk", "2028-04-15  early dusk",
    "2028-06-01  late night", "2028-06-08  late dusk", "2028-06-15  late dawn",
]

# The digests are of what a plain search printed, in many minutes.
atlas = four_years(120)
assert report(atlas, "remaining", "2027-08-01").count("can finish it") == 100
assert digest(report(atlas, "rota", "2027-08-01")) == "6d377d7889651c29"
assert digest(report(short_free_times(), "rota", "2027-03-31")) == "076f4a52c134ae4f"

# The same holds for other outings and free times, and at any point in the atlas: before it begins,
# between seasons, and when it's too late for some targets.
for seed, date in enumerate(["2027-03-01", "2027-06-10", "2029-01-01", "2030-05-10"], start=2):
    atlas = four_years(random.Random(seed).randint(120, 210), seed, squares=25)
    assert report(atlas, "remaining", date).count(" of 8 targets met") == 25
    assert report(atlas, "rota", date).count("\nSK") == 25

for seed, days_apart in enumerate([1, 3, 7], start=2):
    atlas = short_free_times(seed, squares=30, days_apart=days_apart)
    assert report(atlas, "rota", "2027-03-31").count("\nSK") == 30
