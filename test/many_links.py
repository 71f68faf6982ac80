#!/usr/bin/env python3
"""No entry that's linked to many others may take quadratic time, whichever end has the links."""
import os
import subprocess

BLOCKS = 100_000

FIELDS = {
    "UsagePoint": "",
    "MeterReading": "",
    "ReadingType": "<uom>72</uom>",
    "LocalTimeParameters": "<tzOffset>0</tzOffset><dstOffset>0</dstOffset>",
    "IntervalBlock": "<IntervalReading><timePeriod><duration>1</duration><start>{number}</start>"
                     "</timePeriod><value>1</value></IntervalReading>",
}
PARENTS = {
    "MeterReading": "UsagePoint",
    "LocalTimeParameters": "UsagePoint",
    "ReadingType": "MeterReading",
    "IntervalBlock": "MeterReading",
}


def feed(shared):
    """There's one entry of each kind in `shared`, and one for each block of the other kinds. Every
    link is given at both of its ends."""
    def key(kind, number):
        return kind, 0 if kind in shared else number

    related = {}
    for number in range(BLOCKS):
        for child, parent in PARENTS.items():
            related.setdefault(key(child, number), set()).add(key(parent, number))
            related.setdefault(key(parent, number), set()).add(key(child, number))

    entries = []
    for (kind, number), others in related.items():
        links = "".join(f'<link rel="related" href="{other}/{at}"/>' for other, at in sorted(others))
        content = f"<content><{kind}>{FIELDS[kind].format(number=number)}</{kind}></content>"
        entries.append(f'<entry><link rel="self" href="{kind}/{number}"/>{links}{content}</entry>\n')
    return f"<feed>{''.join(entries)}</feed>"


for shared in [
    ["ReadingType", "LocalTimeParameters", "UsagePoint", "MeterReading"],
    ["ReadingType", "LocalTimeParameters", "UsagePoint"],
    ["ReadingType", "LocalTimeParameters"],
]:
    table = subprocess.run([os.environ["PROGRAM"], "-"], input=feed(shared), text=True, check=True,
                           stdout=subprocess.PIPE, timeout=40)
    assert table.stdout.count("\n") == BLOCKS + 1, shared
