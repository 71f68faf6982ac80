#!/usr/bin/env python3
"""Totals a million readings by day and by month, and checks every row against Python's own integers
and time zones, which it asks for the date at each quarter of an hour."""
import csv
import os
import random
import subprocess
from collections import Counter
from datetime import datetime
from decimal import Context, Decimal
from zoneinfo import ZoneInfo

READINGS = 250_000  # For each place.
FIRST = 1_420_070_400  # 2015-01-01
TICK = 900
MARGIN = 33 * 86400
EXACT = Context(prec=100)

# The zone, its tzOffset, and its rules. Santiago changes at midnight, and relies on --zone.
PLACES = [
    ("America/Los_Angeles", -28800, "360E2000", "B40E2000"),
    ("Europe/London", 0, "3E0E1000", "AE0E2000"),
    ("Australia/Adelaide", 34200, "A40E2000", "440E3000"),
    ("America/Santiago", -14400, "00000000", "00000000"),
]

rng = random.Random(1)
entries, expected = [], {"day": [], "month": []}


def add_entry(kind, fields, **links):
    tags = "".join(f'<link rel="{rel}" href="{href}"/>'
                   for rel, hrefs in links.items() for href in hrefs)
    entries.append(f"<entry>{tags}<content><{kind}>{fields}</{kind}></content></entry>\n")


def draw_readings():
    """Most follow one another, but some come after a gap, and some last for days."""
    start = FIRST
    for _ in range(READINGS):
        start += TICK * rng.randint(1, 300) if rng.random() < 0.001 else 0
        duration = TICK * rng.randint(97, 300) if rng.random() < 0.001 else TICK
        yield start, duration, rng.randint(-2**70, 2**70) // 10 ** rng.randint(0, 22)
        start += duration


def expect_totals(point, zone, readings):
    end = readings[-1][0] + readings[-1][1]
    dates = {second: datetime.fromtimestamp(second, zone).date().isoformat()
             for second in range(FIRST - MARGIN, end + MARGIN, TICK)}
    for span, width in [("day", 10), ("month", 7)]:
        ticks = Counter(date[:width] for date in dates.values())
        sums, counts, covered, outside = Counter(), Counter(), Counter(), Counter()
        for start, duration, value in readings:
            own = dates[start][:width]
            sums[own] += value
            counts[own] += 1
            for second in range(start, start + duration, TICK):
                covered[dates[second][:width]] += 1
                outside[own] += dates[second][:width] != own

        first, last = min(covered), max(covered)
        for period in sorted(period for period in ticks if first <= period <= last):
            value = f"{Decimal(sums[period]).scaleb(-9, EXACT).normalize(EXACT):f}"
            seconds = [ticks[period], ticks[period] - covered[period], outside[period]]
            expected[span].append(
                [point, "", "", f"{point}/Meter", period, value if counts[period] else "", "Wh", "",
                 str(counts[period])] + [str(count * TICK) for count in seconds])


add_entry("ReadingType", "<accumulationBehaviour>4</accumulationBehaviour><uom>72</uom>"
          "<powerOfTenMultiplier>-9</powerOfTenMultiplier>", self=["Type"])
for number, (zone, standard, start_rule, end_rule) in enumerate(PLACES):
    point = f"Point{number}"
    add_entry("UsagePoint", "", self=[point], related=[f"{point}/Meter", f"{point}/Clocks"])
    add_entry("LocalTimeParameters",
              f"<dstEndRule>{end_rule}</dstEndRule><dstOffset>3600</dstOffset>"
              f"<dstStartRule>{start_rule}</dstStartRule><tzOffset>{standard}</tzOffset>",
              self=[f"{point}/Clocks"])
    add_entry("MeterReading", "", self=[f"{point}/Meter"], related=["Type"])
    readings = list(draw_readings())
    for at in range(0, READINGS, 100):
        add_entry("IntervalBlock", "".join(
            f"<IntervalReading><timePeriod><duration>{duration}</duration><start>{start}</start>"
            f"</timePeriod><value>{value}</value></IntervalReading>\n"
            for start, duration, value in readings[at:at + 100]), up=[f"{point}/Meter"])
    expect_totals(point, ZoneInfo(zone), readings)

rng.shuffle(entries)
with open("feed.xml", "w") as file:
    file.write(f'<feed xmlns="http://www.w3.org/2005/Atom">\n{"".join(entries)}</feed>\n')

for span, expected_rows in expected.items():
    command = [os.environ["PROGRAM"], "--zone", "America/Santiago", "--totals", span, "feed.xml"]
    table = subprocess.run(command, stdout=subprocess.PIPE, text=True, check=True).stdout
    found = list(csv.reader(table.splitlines()))[1:]
    assert len(found) == len(expected_rows), (len(found), len(expected_rows))
    for row, expected_row in zip(found, expected_rows):
        assert row == expected_row, (row, expected_row)
