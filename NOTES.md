# Notes

## Rules that must always hold
README.md gives their only exceptions, under "Limits".

1. Each reading gets the unit and multiplier that its own links lead to, whatever order the entries
   come in. A broken or ambiguous link is reported, and never guessed at.
2. A number is read whole or reported, and a multiplier is never lost silently for its namespace. No
   digit is ever rounded or dropped, by scaling, by a sum or by `--kilo`.
3. A clock change never loses or doubles usage, for daily readings as for hourly ones, and I can
   tell the two autumn hours apart.
4. Overlapping downloads never make me count the same usage twice. No two rows of one meter share
   any time.
5. A reading is never replaced by, or taken for a repeat of, one with another title or service.
6. No reading goes missing without my being told. I can tell the meter and start of each one that
   conflicts or is shortened, however the feed is laid out.
7. With `--totals`, each row of the interval table is in exactly one total, that of its own series
   and local date or month, or is reported as left out.
8. A period shows no missing time only if its series' readings cover all of it, whatever the clocks
   do.
9. With `--kilo`, a table has the same rows in the same order, and only `value` and `unit` differ. A
   value is divided by 1000 just when its unit gains the `k`, and only once.
10. A feed's line endings never change the table, the messages or the exit code.

## Other rules

### Reading a feed
- CR LF and a lone CR are each read as one LF. A CR that's written as `&#13;` is read as a CR.
- Elements in Atom's namespace or in none are read as ESPI's. Those in other namespaces are skipped,
  and any readings in them are reported.
- An IntervalReading inside another is reported and left out. The outer one is still used.
- An `IntervalReading` start tag that's written as text counts whatever its prefix is bound to, and
  even if the text puts it in a comment. Its entry gets one error, with no count of readings.
- A title is all its text, without the white space at its ends. That includes tags that are escaped
  or in CDATA, even with `type="html"`. A real tag leaves nothing, so `a<br/>b` is `ab`.
- A ReadingType with no `powerOfTenMultiplier` means no scaling. If its only one is in a skipped
  namespace, it's invalid.
- A number or a daylight-saving rule with an element inside is treated as `x` would be there. So
  it's only reported where it's needed, which an `intervalLength` seldom is. Comments and CDATA are
  allowed.
- A value may have a decimal point, though the standard only has whole numbers.
- A start has to be in the years 1000 to 9998, so one in milliseconds is reported.
- Readings with no `timePeriod` follow one another from the block's start, but only if none in the
  block has one and, at `intervalLength` each, they fill its `interval` exactly.

### Links and names
- An entry belongs to another if the parent's `related` link is the child's `self` or `up`, or the
  child's `up` or `related` link is the parent's `self`. Addresses have to match exactly, once an
  absolute `xml:base` is applied. A file whose base can't be made absolute is refused.
- The links that count are a block's to a MeterReading or ReadingType, a MeterReading's to a
  UsagePoint or ReadingType, and a UsagePoint's to LocalTimeParameters. A broken one costs the
  readings, except that the last only costs their local times, and is a warning with `--zone`.
- A block's `up` to `…/MeterReading/ID/IntervalBlock` is never broken if `…/MeterReading/ID` is any
  `self` of the block's own meter.
- A block that links to a ReadingType other than its MeterReading's is left out.
- An entry that's repeated with the same links and meaning counts once. Two that differ are
  ambiguous if a link leads to both, though MeterReadings may share an `up`. If a UsagePoint links
  to a `self` that MeterReadings share, all are left out, whatever their other links. That error is
  on the UsagePoint's line, and is only given if one of them has a block.
- A usage point or meter reading that leads down to no data gets a warning, as does an empty feed.
- An entry with no `self` link is named by its Atom id, or else by its file and line, as in
  `a.xml:7`. The second entry on that line is `a.xml:7#2`. With several files, having neither is
  only an error if a block's links lead to the entry. If both its UsagePoint and its MeterReading
  are unnamed, each is reported, and the UsagePoint has the count.

### Overlaps
- Of equal readings in several files, the last file's row is the one that's written. In one block
  they conflict, since they may be the two autumn hours with one stamp.
- `--prefer-later` comes before conflicts, so a reading counts as replaced even if the one that
  replaces it is then left out.
- Titles and services are compared as they're read. An empty one only equals another empty one.
- Readings with the same meter and start, on one line of one file, share a message if it says the
  same of each. An error then has their count.

### Daily readings
- A reading is daily if it's stated as 86400 seconds. The one that shortens it may be in any block
  or file, and have another title or service. Both need a local time, from the feed or from
  `--zone`, or else they conflict.
- Shortening comes before repeats, conflicts and `--prefer-later`. Each copy of a reading goes by
  its own local time, and gets its own warning even if it's then repeated, replaced or left out.
- If files disagree about the clocks, so that several readings could end a short day, the earliest
  does. One that starts no later than the day itself never does.

### Time settings
- A feed's daylight-saving rule names the time on the wall just before the change.
- There's no daylight saving if `dstOffset` is 0 or both rules are `FFFFFFFF`. If the rules are just
  absent, local times are unknown.
- A `dstOffset` is usable if it's there once, is a whole number, and leaves summer time less than a
  day from UTC.
- `--zone` refuses a POSIX rule with summer time but no dates.
- If a feed has a usable `tzOffset` but no usable rules, the zone's offsets at noon UTC on 15
  January and 15 July have to be `tzOffset` and `tzOffset + dstOffset`, in either order. With no
  usable `dstOffset`, the lower has to be `tzOffset`. Otherwise a warning says "doesn't fit --zone",
  and the zone is still used. That's checked in each UTC year in which one of the usage point's
  readings starts, even one that then conflicts, but not one that's damaged or badly linked.
- Files' time settings are compared by the usage point's address, whatever its title, and even if it
  has no readings. It gets one warning, which names two files that disagree. Unusable settings and
  `--zone` aren't compared, nor are two in one file. A rule for the last Sunday differs from one for
  a Sunday on or after a date, even if they always agree.

### Totals
- Series come in the order of their earliest rows in the interval table.
- A period is all the time that the local calendar shows it. So it's two stretches if the clocks go
  back across midnight, and a date that they skip, such as 2011-12-30 in Samoa, has no total.
- A reading covers its `duration_seconds`, so one of no length is added up but covers nothing. If it
  and the next in its series both have 86400 there, and start at the same clock time on successive
  dates, it covers all the time up to the next.
- A reading that runs past the year 9999 has periods there too, under the same yearly rules.
- Rows that can't be added up get one error for each meter and reason, with their count, at the
  first such row of the interval table. Each accumulation or unit is a reason of its own, and a row
  has just one reason. Its accumulation and unit come before a missing local time, and if both are
  at fault, both are named.

### Writing the table
- Text that a spreadsheet would run as a formula gets a `'` before it.
- `--kilo` goes by the unit alone, so a period with no readings has the new unit too. Each value has
  its own number of places, so one long value doesn't lengthen the rest of its column.
