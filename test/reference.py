#!/usr/bin/env python3
"""Converts two large, shuffled, overlapping downloads, and checks every row against Python's own
decimals and time zones, with and without --kilo. An argument sets how many days of 15-minute
readings each meter has."""
import csv
import os
import random
import subprocess
import sys
from datetime import datetime, timezone
from decimal import Decimal
from zoneinfo import ZoneInfo

DAYS = int(sys.argv[1]) if len(sys.argv) > 1 else 400
FIRST = 1_672_531_200  # 2023-01-01

# The zone, its tzOffset, and its rules. Halifax has none, and relies on --zone.
PLACES = [
    ("America/Los_Angeles", -28800, "360E2000", "B40E2000"),
    ("Europe/London", 0, "3E0E1000", "AE0E2000"),
    ("Australia/Adelaide", 34200, "A40E2000", "440E3000"),
    ("America/Halifax", -14400, "00000000", "00000000"),
]
UNITS = [(72, "Wh"), (169, "therm")]

rng = random.Random(1)
shared, blocks, expected = [], [], []


def entry(kind, fields, **links):
    tags = "".join(f'<link rel="{rel}" href="https://utility.example/{href}"/>'
                   for rel, hrefs in links.items() for href in hrefs)
    content = f'<content><{kind} xmlns="http://naesb.org/espi">{fields}</{kind}></content>'
    return f"<entry>{tags}{content}</entry>\n"


def add_meter(point, meter, zone, uom, unit):
    power = rng.randint(-12, 12)
    reading_type = f"ReadingType/{len(shared)}"
    fields = f"<powerOfTenMultiplier>{power}</powerOfTenMultiplier><uom>{uom}</uom>"
    shared.append(entry("ReadingType", fields, self=[reading_type], up=["ReadingType"]))
    shared.append(entry("MeterReading", "", self=[meter], up=[f"{point}/MeterReading"],
                        related=[f"{meter}/IntervalBlock", reading_type]))

    for day in range(DAYS):
        fields = ""
        for start in range(FIRST + day * 86400, FIRST + (day + 1) * 86400, 900):
            value = rng.randint(-2**47, 2**47) // 10 ** rng.randint(0, 15)
            fields += (f"<IntervalReading><timePeriod><duration>900</duration><start>{start}</start>"
                       f"</timePeriod><value>{value}</value></IntervalReading>\n")
            utc = datetime.fromtimestamp(start, timezone.utc)
            expected.append((f"https://utility.example/{meter}", f"{utc:%Y-%m-%dT%H:%M:%SZ}",
                             utc.astimezone(zone).isoformat(), "900",
                             f"{Decimal(value).scaleb(power).normalize():f}", unit))
        blocks.append((day, entry("IntervalBlock", fields, up=[f"{meter}/IntervalBlock"])))


for number, (zone, standard, start_rule, end_rule) in enumerate(PLACES):
    point, settings = f"UsagePoint/{number}", f"LocalTimeParameters/{number}"
    shared.append(entry("UsagePoint", "", self=[point], related=[f"{point}/MeterReading", settings]))
    shared.append(entry("LocalTimeParameters",
                        f"<dstEndRule>{end_rule}</dstEndRule><dstOffset>3600</dstOffset>"
                        f"<dstStartRule>{start_rule}</dstStartRule><tzOffset>{standard}</tzOffset>",
                        self=[settings]))
    for index, (uom, unit) in enumerate(UNITS):
        add_meter(point, f"{point}/MeterReading/{index}", ZoneInfo(zone), uom, unit)

for name, days in [("early.xml", range(DAYS * 2 // 3)), ("late.xml", range(DAYS // 2, DAYS))]:
    entries = shared + [block for day, block in blocks if day in days]
    rng.shuffle(entries)
    with open(name, "w") as file:
        file.write(f'<feed xmlns="http://www.w3.org/2005/Atom">\n{"".join(entries)}</feed>\n')


def in_kilo(row):
    *others, value, unit = row
    if unit != "Wh":
        return row
    thousands = (Decimal(value) / 1000).normalize()
    return (*others, f"{thousands:.{max(3, -thousands.as_tuple().exponent)}f}", "kWh")


for options, expected_rows in [([], expected), (["--kilo"], [in_kilo(row) for row in expected])]:
    command = [os.environ["PROGRAM"], *options, "--zone", "America/Halifax", "late.xml", "early.xml"]
    table = subprocess.run(command, stdout=subprocess.PIPE, text=True, check=True).stdout
    columns = ["meter_reading", "start_utc", "start_local", "duration_seconds", "value", "unit"]
    found = [tuple(row[column] for column in columns) for row in csv.DictReader(table.splitlines())]

    assert len(found) == len(expected_rows), (len(found), len(expected_rows))
    for row, expected_row in zip(found, expected_rows):
        assert row == expected_row, (row, expected_row)
