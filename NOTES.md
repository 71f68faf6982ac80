# Notes

## Rules that must always hold
1. Each reading gets the unit and multiplier that its own links lead to, whatever order the entries
   come in.
2. Scaling is exact. No digit is ever rounded or dropped.
3. A broken or ambiguous link is reported, and never guessed at. README.md gives this rule's
   limits.
4. A clock change never loses or doubles usage, for daily readings as for hourly ones, and I can
   tell the two autumn hours apart. It has two limits:
   - A daily reading whose usual time the clocks skip, and a weekly one across the spring change,
     are reported conflicts. So may be a part day after that change, and daily readings with no
     `timePeriod` across it.
   - Two autumn hours with one stamp can't be told from a repeat if they're equal and in separate
     blocks, and `--prefer-later` may replace both.
5. Overlapping downloads never make me count the same usage twice. No two rows of one meter share
   any time.
6. No reading goes missing without my being told. It has two limits:
   - Readings that are written as text outside an entry's content, escaped twice or in base64 aren't
     reported.
   - Misspelled tags and `<content src>` are skipped silently.
7. A reading is never replaced by, or taken for a repeat of, one with another title or service.
8. With `--totals`, each row of the interval table is in exactly one total, that of its own series
   and local date or month, or is reported as left out. Sums never round.
9. A period shows no missing time only if its series' readings cover all of it, whatever the clocks
   do.
10. With `--kilo`, a table has the same rows in the same order, and only `value` and `unit` differ.
11. A value is divided by 1000 just when its unit gains the `k`, and only once.
12. A number is read whole or reported, and a multiplier is never lost silently for its namespace.
13. I can tell the meter and start of every reading that conflicts or is shortened, however the feed
    is laid out.
14. A feed's line endings never change the table, the messages or the exit code.

## Other rules
- An entry belongs to another if the parent's `related` link is the child's `self` or `up`, or the
  child's `up` or `related` link is the parent's `self`. An absolute `xml:base` is applied first,
  and a file whose base can't be made absolute is refused.
- A link of the form `…/KIND/ID` that leads nowhere is an error even if another link works. That
  goes for a block's link to a MeterReading or ReadingType, a MeterReading's to a UsagePoint or
  ReadingType, and a UsagePoint's to LocalTimeParameters. With `--zone`, the last is a warning.
- A block's `up` of the form `…/MeterReading/ID/IntervalBlock` that leads nowhere is an error too,
  unless `…/MeterReading/ID` is a `self` of the block's own meter.
- Links between other kinds of entry, such as a block's to a UsagePoint, are ignored.
- A block that links to a ReadingType other than its MeterReading's is left out.
- A usage point or meter reading that leads down to no data gets a warning, as does an empty feed.
- An entry that's repeated with the same links and meaning counts once. Two that differ are
  ambiguous if a link leads to both.
- Two MeterReadings that differ are both ambiguous if a UsagePoint links to a `self` that they
  share, whatever their other links. The error is on the UsagePoint's line, and is only given if
  one of them has a block. They may share an `up`.
- An entry with no `self` link is named by its Atom id, or else by its file and line, as in
  `a.xml:7`. The second entry on that line is `a.xml:7#2`.
- With several files, a UsagePoint or MeterReading with no `self` link and no id is only an error if
  a block's links lead to it. If both are unnamed, each is reported, and the UsagePoint has the
  count.
- Elements in Atom's namespace or in none are read as ESPI's. Those in other namespaces are skipped,
  and any readings in them are reported.
- A tag that's written as text counts whatever its prefix is bound to, and even if the text puts it
  in a comment. Its error has no count of readings.
- An IntervalReading inside another is reported and left out. The outer one is still used.
- A ReadingType with no `powerOfTenMultiplier` means no scaling. If its only one is in a skipped
  namespace, it's invalid.
- A number or a daylight-saving rule with an element inside is treated as `x` would be there. So
  it's only reported where it's needed, which an `intervalLength` seldom is. Comments and CDATA are
  allowed.
- A value may have a decimal point, though the standard only has whole numbers.
- A start has to be in the years 1000 to 9998, so one in milliseconds is reported.
- Readings with no `timePeriod` follow one another from the block's start, but only if none in the
  block has one and, at `intervalLength` each, they fill its `interval` exactly.
- Two readings for the same time in one block are a conflict even if they're equal, since they may
  be the two autumn hours with one stamp.
- Of equal readings in several files, the last file's row is the one that's written.
- `--prefer-later` only replaces a reading that has the same start, length, unit, flow,
  accumulation, title and service. That comes before conflicts, so a reading counts as replaced even
  if the one that replaces it is then left out.
- Titles and services are compared as they're read for the table, so white space at a title's ends
  doesn't count. Two empty ones are the same.
- A CR that's written as `&#13;` is no line ending, and stays a CR.
- Tags that are escaped or in CDATA are part of a title's text, even with `type="html"`. Nothing is
  put in the place of a real tag, so `a<br/>b` is `ab`.
- A daily reading's successor may have another title or service, so an account can be renamed on
  the day that the clocks go forward.
- Each copy of a daily reading is shortened by its own local time, and gets its own warning even if
  it's then repeated, replaced or left out. A copy with no local time keeps 86400, and so conflicts.
- Readings with the same meter and start, on one line of one file, share a message if it says the
  same of each. An error then has their count.
- If files disagree about the clocks, so that several readings could end a short day, the earliest
  does. One that starts no later than the day itself never does.
- A feed's daylight-saving rule names the time on the wall just before the change.
- There's no daylight saving if `dstOffset` is 0 or both rules are `FFFFFFFF`. If the rules are just
  absent, local times are unknown.
- There's a warning if `--zone` is used, and if it disagrees with a feed's settings.
- A `dstOffset` is usable if it's there once, is a whole number, and leaves summer time less than a
  day from UTC. `--zone` is checked against each usage point's offsets in the years of its own
  readings, even ones that then conflict, but not ones that are damaged or badly linked.
- Files' time settings are compared by the usage point's address, whatever its title, and even if it
  has no readings. Unusable settings and `--zone` aren't compared, nor are two in one file. A rule
  for the last Sunday differs from one for a Sunday on or after a date, even if they always agree.
- `--zone` refuses `UTC-6`, whose sign POSIX reverses, and a POSIX rule with summer time but no
  dates.
- Text that a spreadsheet would run as a formula gets a `'` before it.
- A row that can't be added up is counted under one reason. Its accumulation and unit come before a
  missing local time, and if both are at fault, both are named. Each accumulation or unit is a
  reason of its own. The "first" such row is the first in the interval table.
- If the clocks go back across midnight, a date's period is both stretches of time that show it.
- A date that the clocks skip altogether, such as 2011-12-30 in Samoa, has no total.
- A reading of no length is added to the period that it starts in, and covers nothing.
- A daily reading only covers the time up to the next if both have 86400 as `duration_seconds`, so
  neither may be a shortened one.
- A reading that runs past the year 9999 has periods there too, under the same yearly rules.
- `--kilo` shows Wh, VAh, VArh, W, VA and VAr in thousands, with three decimal places, or as many
  more as it takes to keep every digit. It never rounds. Each value has its own number of places, so
  one long value doesn't lengthen the rest of its column.
