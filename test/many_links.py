#!/usr/bin/env python3
"""An entry that names each of its blocks or meter readings must not take quadratic time."""
import os
import subprocess

BLOCKS = 100_000


def entry(own, related, content):
    links = "".join(f'<link rel="related" href="{href}"/>' for href in related)
    return f'<entry><link rel="self" href="{own}"/>{links}<content>{content}</content></entry>\n'


def block(hour):
    period = f"<timePeriod><duration>3600</duration><start>{hour * 3600}</start></timePeriod>"
    reading = f"<IntervalReading>{period}<value>1</value></IntervalReading>"
    return entry(f"IntervalBlock/{hour}", [], f"<IntervalBlock>{reading}</IntervalBlock>")


def check(entries, rows):
    table = subprocess.run([os.environ["PROGRAM"], "--zone", "UTC", "-"], text=True, check=True,
                           input=f"<feed>{''.join(entries)}</feed>", stdout=subprocess.PIPE, timeout=40)
    assert table.stdout.count("\n") == rows + 1


reading_type = entry("T", [], "<ReadingType><uom>72</uom></ReadingType>")
blocks = [block(hour) for hour in range(BLOCKS)]
check([
    entry("P", ["M"], "<UsagePoint/>"),
    entry("M", ["T"] + [f"IntervalBlock/{hour}" for hour in range(BLOCKS)], "<MeterReading/>"),
    reading_type,
] + blocks, BLOCKS)

meters = [entry(f"M{hour}", ["T", f"IntervalBlock/{hour}"], "<MeterReading/>") for hour in range(BLOCKS)]
check([entry("P", [f"M{hour}" for hour in range(BLOCKS)], "<UsagePoint/>"), reading_type] + meters + blocks,
      BLOCKS)
