#!/usr/bin/env python3
"""Draws up a rota for the example's protocol, with 800 squares, 200 volunteers and 5,000 rows."""
import random

from atlases import Atlas, days_from_april, draw_span, example_protocol

random.seed(1)
atlas = Atlas()
atlas.write_protocol(example_protocol(squares=800))
days = days_from_april(61)


def rota(*options):
    return atlas.report("rota", "2027-03-31", *options, seconds=10).split("\n\n")


# The most work is before the season, with every row for any square. Short rows make a square need
# many trips, and long ones give it many to choose from.
for lengths in [range(20, 60), range(60, 300), range(1440, 60 * 1440)]:
    atlas.write_rows("free.csv", [
        f",V{number % 200},{draw_span(days, [280, 380, 1140], 150, lengths)}"
        for number in range(5000)
    ])
    trips, standings = rota()
    assert len(trips.splitlines()) > 2000
    assert len(standings.splitlines()) == 1 + 800

    gone = [f"V{number}" for number in range(0, 200, 2)]
    left, standings = rota(*[f"--without={name}" for name in gone])
    assert 1 < len(left.splitlines()) < len(trips.splitlines())
    assert set(gone).isdisjoint(left.split())
    assert len(standings.splitlines()) == 1 + 800
